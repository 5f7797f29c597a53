// The rules about the whole line, in the words that the desk's claims use. Their terms for a single
// request are spec functions beside its code, and those for misses are in tries.stet. None of this
// is ever run.
part of desk

spec fn dismisses(event: Event, caller: Str) -> Bool {
  event is :helped(who) | :cancel(who) and who.caller == caller
}

spec fn is_kept(was: Request, line: [Request]) -> Bool {
  any request in line {
    request.place == was.place and (request.is_owed_a_callback() or not was.is_owed_a_callback())
  }
}

spec fn keeps_places(before: [Request], after: [Request], accepted: [Event]) -> Bool {
  every was in before {
    is_kept(was, after) or any event in accepted { dismisses(event, was.place.caller) }
  }
}

// A callback stays owed, at the same place, until its caller cancels, or is helped by the adviser
// whom they were put through to.
spec fn keeps_promises(before: [Request], after: [Request], happened: [Event]) -> Bool {
  every was in before {
    if was.is_owed_a_callback() {
      is_kept(was, after) or any event in happened {
        dismisses(event, was.place.caller) and (event is :cancel(_) or was.stage is :talking(_, _))
      }
    }
  }
}

// Those who are still in line as a step's events begin. A closing drops nobody but those who hung
// up without a callback.
spec fn Desk.staying(self, policy: Policy, now: Now) -> [Request] {
  is_closing =
    @open_day is some(day) and (day != now.date or not hours.is_agreed([policy.open], now.second))
  @line.filter(request => not (is_closing and has_hung_up(request)))
}

spec fn has_hung_up(request: Request) -> Bool {
  request.stage is :waiting
    and request.parties[0].leg is :idle
    and request.parties[0].contact is none
}

// Whether the event can't be true. It's none for a first callback, which is refused for its hours.
// A newer one can't be, since that would leave the old hours in force.
spec fn is_impossible(event: Event, line: [Request]) -> Bool? {
  match event {
    :call(call) => line.first_where(request => request.has_call(call.call)) is some(owner)
      and owner.place.caller != call.caller
    :callback(callback) => if is_owed(callback.caller, line) { false } else { none }
    :postpone(asked) => not is_owed(asked.caller, line) or any request in line {
      request.place.caller == asked.caller and request.stage is :talking(_, _)
    }
    :cancel(who) => not any request in line { request.place.caller == who.caller }
    :helped(who) | :cut_off(who) => not any request in line {
      request.place.caller == who.caller and request.stage is :talking(_, _)
    }
    :free(who) => any request in line {
      request.stage is :talking(adviser, _) and adviser == who.adviser
    }
    :answered(_) | :ended(_) | :away(_) => false
  }
}

// A callback, a postponement or a cancellation is answered after whatever else it brings, except
// that `ask_hours` follows its `queued`.
spec fn ends_by_confirming(given: [Order], event: Event) -> Bool {
  match event {
    :callback(Callback { caller, .. }) | :postpone(Postpone { caller, .. }) => {
      after = if given.last() is some(:ask_hours(_)) { 1 } else { 0 }
      given.get(given.size - 1 - after) is some(:queued(queued)) and queued.caller == caller
    }
    :cancel(who) => given.last() is some(:canceled(canceled)) and canceled.caller == who.caller
    else => true
  }
}

spec fn is_owed(caller: Str, line: [Request]) -> Bool {
  any request in line {
    request.place.caller == caller and request.parties[0].contact is not none
  }
}

// Each order to dial or connect is about a request in the line, whose state bears it out.
pub spec fn are_borne_out(given: [Order], line: [Request], now: Now) -> Bool {
  every order in given {
    if order.begins_a_call() {
      any request in line { request.bears_out(order, now) }
    }
  }
}

// Each call that's being dialed has an adviser of its own, who is on duty.
spec fn have_own_advisers(line: [Request], advisers: Team) -> Bool {
  (every request in line {
    if request.stage is :dialing(adviser, _) { advisers.is_on_duty(adviser) }
  })
    and every j in 0..line.size {
      every i in 0..j {
        if line[i].stage is :dialing(a, _) and line[j].stage is :dialing(b, _) { a != b }
      }
    }
}

// A turn that has come has a free adviser waiting for it, and whoever is put through takes one.
spec fn turns_are_real(given: [Order], line: [Request], advisers: Team) -> Bool {
  (every request in line {
    if request.stage is :dialing(adviser, is_promised) { is_promised == advisers.is_free(adviser) }
  })
    and every order in given {
      if order is :connect(connection) { not advisers.is_free(connection.adviser) }
    }
}

spec fn is_silent(line: [Request]) -> Bool {
  every request in line { request.stage is not :dialing(_, _) }
}

// Whoever has an adviser had the same one, at the same stage, before.
spec fn gives_no_turn(before: [Request], after: [Request]) -> Bool {
  every request in after {
    request.stage is :waiting or any was in before {
      was.place == request.place and request.stage.is_still(was.stage)
    }
  }
}

// Whoever was being dialed still is, if they're still in line.
spec fn ends_no_attempt(before: [Request], after: [Request]) -> Bool {
  every request in after {
    every was in before {
      if was.place == request.place and was.stage is :dialing(_, _) { request.stage == was.stage }
    }
  }
}

// Nobody has left the line, been given a turn or had an attempt ended.
spec fn keeps_stages(before: [Request], after: [Request]) -> Bool {
  every at, request in after {
    (request.stage is :waiting and not (at < before.size and before[at].stage is :dialing(_, _)))
      or (at < before.size
        and request.place == before[at].place
        and request.stage.is_still(before[at].stage))
  }
}

// The request at that position could have had a turn now, and hasn't got one. Those at the
// positions in `waiting_for_number` couldn't have.
spec fn is_passed_over(at: Int, line: [Request], waiting_for_number: Set<Size>, now: Now) -> Bool {
  0 <= at < line.size
    and line[at].can_take_a_turn(now)
    and not line[at].has_turn()
    and not waiting_for_number.has(at)
}

// When somebody's turn comes, nobody ahead of them is passed over, whether holding or called back.
// The exception is a call that was already being dialed, which may pass one that isn't yet.
spec fn go_in_order(
  before: [Request],
  after: [Request],
  waiting_for_number: Set<Size>,
  now: Now,
) -> Bool {
  every j in 0..after.size {
    every i in 0..j {
      if after[j].has_turn() and is_passed_over(i, after, waiting_for_number, now) {
        any was in before {
          was.place == after[j].place
            and (was.has_turn() or (was.stage is :dialing(_, _) and after[i].stage is :waiting))
        }
      }
    }
  }
}

spec fn was_promised(request: Request, before: [Request]) -> Bool {
  any was in before {
    was.place == request.place and was.stage is :dialing(_, true)
  }
}

// If somebody's turn has come and they lose it, though they can still be reached, then nobody
// behind them has one, except those who had been put through already.
spec fn keep_turns(
  before: [Request],
  after: [Request],
  waiting_for_number: Set<Size>,
  now: Now,
) -> Bool {
  every j in 0..after.size {
    every i in 0..j {
      if after[j].has_turn()
          and is_passed_over(i, after, waiting_for_number, now)
          and was_promised(after[i], before) {
        any was in before { was.place == after[j].place and was.stage is :talking(_, _) }
      }
    }
  }
}

// Nobody is passed over while a free adviser isn't set aside for anybody.
spec fn wastes_nobody(
  line: [Request],
  advisers: Team,
  waiting_for_number: Set<Size>,
  now: Now,
) -> Bool {
  every name: Text {
    if advisers.is_free(name)
        and any at in 0..line.size { is_passed_over(at, line, waiting_for_number, now) } {
      any request in line { request.stage is :dialing(adviser, _) and adviser == name }
    }
  }
}

// Who may be made to wait for a number: somebody who has to dial one that another request has
// taken, or that an earlier place is about to dial.
spec fn has_to_wait(at: Int, line: [Request], waiting_for_number: Set<Size>, now: Now) -> Bool {
  0 <= at < line.size and any number: Text {
    line[at].has_to_dial(number) and any i, other in line {
      other.has_taken(number) or (i < at and is_to_dial(i, number, line, waiting_for_number, now))
    }
  }
}

// The request at that position would dial the number, if it had an adviser.
spec fn is_to_dial(
  at: Int,
  number: Str,
  line: [Request],
  waiting_for_number: Set<Size>,
  now: Now,
) -> Bool {
  0 <= at < line.size
    and line[at].can_take_a_turn(now)
    and not waiting_for_number.has(at)
    and line[at].has_to_dial(number)
}

// Whose attempt may be called off over a number: somebody who has to dial one that's in use, or
// that's yet to be dialed in another attempt.
spec fn has_clash(at: Int, line: [Request]) -> Bool {
  0 <= at < line.size and any number: Text {
    line[at].has_to_dial(number) and any i, other in line {
      other.is_using(number) or (i != at and other.has_taken(number))
    }
  }
}

// No number that's yet to be dialed in an attempt is another request's too.
spec fn are_numbers_apart(line: [Request]) -> Bool {
  opaque
  every i, request in line {
    every j, other in line {
      every number: Text {
        if i != j and request.stage is :dialing(_, _) and request.has_to_dial(number) {
          not other.has_taken(number)
        }
      }
    }
  }
}

// No number that has just been dialed is another request's too, unless it's for a captioner alone.
spec fn dial_nobody_elses(given: [Order], line: [Request]) -> Bool {
  opaque
  every order in given {
    if order is :dial(dial) {
      any i, request in line {
        request.place.caller == dial.caller and every j, other in line {
          if i != j and request.is_using(dial.phone) { not other.has_taken(dial.phone) }
        }
      }
    }
  }
}

// Each request has its place, its people, their phones and hours, and its time, as it had.
spec fn are_same_requests(before: [Request], after: [Request]) -> Bool {
  after.size == before.size and every at, request in after {
    request.place == before[at].place
      and request.has_same_people(before[at])
      and request.not_before == before[at].not_before
  }
}

// The phones and hours of one of the people on a caller's request.
spec data Entry { caller: Text, role: Role, contact: Contact }

spec fn is_on_record(entry: Entry, line: [Request]) -> Bool {
  any request in line {
    request.place.caller == entry.caller and request.lists(entry.role, entry.contact)
  }
}

// Whether the event gives that entry or takes it back. It's none if it does neither.
spec fn says_of(entry: Entry, event: Event) -> Bool? {
  match event {
    :callback(callback) if callback.caller == entry.caller => if entry.role is :caller {
      entry.contact.phone == callback.phone
        and (match entry.contact.other_phone {
          some(other) => callback.other_phone == other and other != callback.phone
          none => callback.other_phone is none or callback.other_phone == callback.phone
        })
        and entry.contact.hours == callback.hours
        and entry.contact.answer_seconds == callback.answer_seconds
    } else {
      request.names(try callback.helpers, entry.role, entry.contact)
    }
    :call(call) if call.caller == entry.caller and entry.role is not :caller =>
      request.names(try call.helpers, entry.role, entry.contact)
    else => if dismisses(event, entry.caller) { false } else { none }
  }
}

spec fn records_people(event: Event, before: [Request], after: [Request]) -> Bool {
  every entry: Entry {
    is_on_record(entry, after) == (says_of(entry, event) else is_on_record(entry, before))
  }
}

spec fn was_last_given(entry: Entry, before: [Request], accepted: [Event]) -> Bool {
  event = accepted.last() else return is_on_record(entry, before)
  says_of(entry, event) else was_last_given(entry, before, accepted[..accepted.size - 1])
}

// A time before which a caller doesn't want anybody rung.
spec data Asked { caller: Text, not_before: LocalMinute }

spec fn is_time_on_record(asked: Asked, line: [Request]) -> Bool {
  any request in line {
    request.place.caller == asked.caller and request.not_before == asked.not_before
  }
}

// Whether the event asks for that time or takes it back. It's none if it does neither.
spec fn says_of_time(asked: Asked, event: Event) -> Bool? {
  match event {
    :callback(callback) if callback.caller == asked.caller =>
      callback.not_before == asked.not_before
    :postpone(later) if later.caller == asked.caller => later.not_before == asked.not_before
    else => if dismisses(event, asked.caller) { false } else { none }
  }
}

spec fn was_last_asked(asked: Asked, before: [Request], accepted: [Event]) -> Bool {
  event = accepted.last() else return is_time_on_record(asked, before)
  says_of_time(asked, event) else was_last_asked(asked, before, accepted[..accepted.size - 1])
}

// The people, phones, hours and times on record are those that were last given, and no others.
spec fn follows_news(before: [Request], after: [Request], accepted: [Event]) -> Bool {
  (every entry: Entry {
    is_on_record(entry, after) == was_last_given(entry, before, accepted)
  })
    and every asked: Asked {
      is_time_on_record(asked, after) == was_last_asked(asked, before, accepted)
    }
}

// The line opens in this step, which starts a new day of tries.
spec fn Desk.is_opening(self, policy: Policy, now: Now) -> Bool {
  hours.is_agreed([policy.open], now.second) and @open_day != now.date
}

spec fn may_start_afresh(event: Event, caller: Str) -> Bool {
  (event is :call(call) and call.caller == caller)
    or (event is :callback(callback) and callback.caller == caller)
}

// A caller gets no try back, and only a miss changes which number is next, unless they've called in
// or given their details.
spec fn gives_no_try_back(before: [Request], after: [Request], happened: [Event]) -> Bool {
  every request in after {
    (any event in happened { may_start_afresh(event, request.place.caller) }) or any was in before {
      was.place == request.place and request.parties[0].tries.forget_nothing(was.parties[0].tries)
    }
  }
}

// Nobody has joined or left the line, and no caller has had a miss or a drop taken off their
// record.
spec fn callers_forget_nothing(before: [Request], after: [Request]) -> Bool {
  after.size == before.size and every at, request in after {
    request.parties[0].tries.forget_nothing(before[at].parties[0].tries)
  }
}

// Nobody has joined or left the line, and no party's misses, drop or tries have changed at all.
spec fn leaves_tries_untouched(before: [Request], after: [Request]) -> Bool {
  after.size == before.size
    and every at, request in after { tries.are_untouched(request.parties, before[at].parties) }
}

// An adviser is on duty from an accepted `free` until an `away`.
spec fn last_said_free(name: Str, before: Team, accepted: [Event]) -> Bool {
  event = accepted.last() else return before.is_on_duty(name)
  if event is :free(who) | :away(who) and who.adviser == name { return event is :free(_) }
  last_said_free(name, before, accepted[..accepted.size - 1])
}

spec fn follows_advisers(before: Team, after: Team, accepted: [Event]) -> Bool {
  every name: Text {
    after.is_on_duty(name) == last_said_free(name, before, accepted)
  }
}

// Whoever is new to the line has a later ticket than any that had been given.
spec fn adds_at_back(before: Desk, after: Desk) -> Bool {
  after.tickets_given >= before.tickets_given and every request in after.line {
    request.place.ticket > before.tickets_given
      or any was in before.line { was.place == request.place }
  }
}
