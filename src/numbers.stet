// Keeps a number from being dialed for two requests at once. A call that came in has no number, and
// one for a captioner alone doesn't count, since a captioning service has many lines.
part of desk

// The numbers that are ringing or answered.
fn Desk.numbers_in_use(self) -> Set<Text> {
  claim every number: Text {
    result.has(number) == any request in @line { request.is_using(number) }
  }

  var numbers = Set<Text>()
  for request in @line { numbers.extend(request.numbers_in_use()) }
  numbers
}

// Each number that's yet to be dialed in an attempt, with that request's ticket. If several need
// it, it stays with the one that it was `reserved_before` for, or else goes to the earliest place.
fn Desk.reserved_numbers(self, reserved_before: Map<Text, Size> = Map()) -> Map<Text, Size> {
  claim every request in @line {
    every number: Text {
      if request.stage is :dialing(_, _) and request.has_to_dial(number) { result.has(number) }
    }
  }

  claim every number, ticket in result {
    any request in @line {
      request.place.ticket == ticket
        and request.stage is :dialing(_, _)
        and request.has_to_dial(number)
    }
  }

  var reserved = Map<Text, Size>()
  for request in @line {
    if request.stage is not :dialing(_, _) { continue }
    ticket = request.place.ticket
    for number in request.numbers_to_dial() {
      if not reserved.has(number) or reserved_before.get(number) == ticket {
        reserved[number] = ticket
      }
    }
  }

  reserved
}

// The numbers that are in use or reserved.
fn Desk.taken_numbers(self) -> Set<Text> {
  claim every number: Text {
    result.has(number) == any request in @line { request.has_taken(number) }
  }

  var numbers = @numbers_in_use()
  numbers.extend(@reserved_numbers().keys())
  numbers
}

// Ends each attempt that has come to need another's number, as it may with new details, and returns
// their positions. `reserved_before` is what was reserved as the step began.
fn Desk.give_way(
  edit self,
  reserved_before: Map<Text, Size>,
  edit orders: List<Order>,
) -> Set<Size> {
  proved require are_quiet(orders)
  claim are_quiet(orders) and are_numbers_apart(@line)
  claim are_same_requests(old @line, @line) and leaves_tries_untouched(old @line, @line)
  claim identical(self, Desk { ..old self, line: @line })
  claim every at in result { at < @line.size }
  claim every at, request in @line {
    if result.has(at) {
      has_given_way(request, (old @line)[at])
    } else {
      request == (old @line)[at]
    }
  }

  // No attempt is ended unless a number that it has to dial is in use, or is in another attempt.
  claim every at in result { has_clash(at, old @line) }

  (in_use, reserved) = (@numbers_in_use(), @reserved_numbers(reserved_before))
  var stopped = Set<Size>()
  for at in 0..@line.size {
    invariant are_same_requests(old @line, @line) and leaves_tries_untouched(old @line, @line)
    invariant every i in stopped { i < at and has_clash(i, old @line) }
    invariant every i, request in @line {
      if stopped.has(i) {
        has_given_way(request, (old @line)[i])
      } else {
        request == (old @line)[i]
      }
    }

    invariant every request in @line[..at] {
      every number: Text {
        if request.stage is :dialing(_, _) and request.has_to_dial(number) {
          not in_use.has(number) and reserved.get(number) == request.place.ticket
        }
      }
    }

    if @line[at].stage is not :dialing(_, _) { continue }
    ticket = @line[at].place.ticket
    if @line[at].numbers_to_dial()
        .any(number => in_use.has(number) or reserved.get(number) != ticket) {
      @line[at].call_off_attempt(edit orders)
      stopped.add(at)
    }
  }

  stopped
}

// The positions of those who get no turn in this step because of a number: the ones that were just
// `stopped`, and any that would have to dial one that's taken, or that an earlier place is to dial.
fn Desk.find_waiting_for_number(self, stopped: Set<Size>, now: Now) -> Set<Size> {
  proved require are_numbers_apart(@line)
  claim every at in stopped { result.has(at) }
  claim may_all_dial(@line, result, now)

  // Nobody else has to wait.
  claim every at in result {
    stopped.has(at)
      or (at < @line.size and @line[at].stage is :waiting and has_to_wait(at, @line, result, now))
  }

  var taken = @taken_numbers(), waiting_for_number = copy stopped
  for at, request in @line {
    invariant every i in stopped { waiting_for_number.has(i) }
    invariant every i in waiting_for_number {
      stopped.has(i)
        or (i < at
          and @line[i].stage is :waiting
          and has_to_wait(i, @line, waiting_for_number, now))
    }

    invariant every number: Text {
      taken.has(number)
        == ((any other in @line { other.has_taken(number) })
          or any i in 0..at { is_to_dial(i, number, @line, waiting_for_number, now) })
    }

    invariant every i in 0..at {
      every number: Text {
        if is_to_dial(i, number, @line, waiting_for_number, now) and @line[i].stage is :waiting {
          (every other in @line { not other.has_taken(number) })
            and every j in 0..i { not is_to_dial(j, number, @line, waiting_for_number, now) }
        }
      }
    }

    if request.stage is not :waiting or stopped.has(at) or not request.can_be_gathered(now) {
      continue
    }

    wanted = request.numbers_to_dial()
    if wanted.any(number => taken.has(number)) {
      waiting_for_number.add(at)
    } else {
      taken.extend(wanted)
    }
  }

  waiting_for_number
}
