// Keeps a number from being dialed for two requests at once. A call that came in has no number, and
// one for a captioner alone doesn't count, since a captioning service has many lines.
part of desk

// Those that are ringing or answered.
fn Desk.numbers_in_use(self) -> Set<Text> {
  var numbers = Set<Text>()
  for request in @line { numbers.extend(request.numbers_in_use()) }
  numbers
}

// Each number that's yet to be dialed in an attempt, with that request's ticket. If several need
// it, it stays with the one that `had` it, or else goes to the earliest place.
fn Desk.reserved_numbers(self, had: Map<Text, Size> = Map()) -> Map<Text, Size> {
  var reserved = Map<Text, Size>()
  for request in @line {
    if request.stage is not :dialing(_, _) { continue }
    ticket = request.place.ticket
    for number in request.numbers_to_dial() {
      if not reserved.has(number) or had.get(number) == ticket { reserved[number] = ticket }
    }
  }

  reserved
}

fn Desk.taken_numbers(self) -> Set<Text> {
  var numbers = @numbers_in_use()
  numbers.extend(@reserved_numbers().keys())
  numbers
}

// Ends each attempt that has come to need another's number, as it may with new details, and returns
// their positions. `had` is what was reserved as the step began.
fn Desk.give_way(edit self, had: Map<Text, Size>, edit orders: List<Order>) -> Set<Size> {
  (in_use, reserved) = (@numbers_in_use(), @reserved_numbers(had))
  var stopped = Set<Size>()
  for at in 0..@line.size {
    if @line[at].stage is not :dialing(_, _) { continue }
    ticket = @line[at].place.ticket
    if @line[at].numbers_to_dial()
        .any(number => in_use.has(number) or reserved.get(number) != ticket) {
      @line[at].call_off(edit orders)
      stopped.add(at)
    }
  }

  stopped
}

// The positions of those who get no turn in this step because of a number: the ones that were just
// `stopped`, and any that would have to dial one that's taken, or that an earlier place is to dial.
fn Desk.kept_back(self, stopped: Set<Size>, now: Now) -> Set<Size> {
  var taken = @taken_numbers(), kept_back = copy stopped
  for at, request in @line {
    if request.stage is not :waiting or stopped.has(at) or not request.can_be_gathered(now) {
      continue
    }

    wanted = request.numbers_to_dial()
    if wanted.any(number => taken.has(number)) { kept_back.add(at) } else { taken.extend(wanted) }
  }

  kept_back
}
