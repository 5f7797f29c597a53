// What each stage of dispatch hands to the next, and why the rules in rules.stet follow from that.
// None of this is ever run.
part of desk

// A review only ever ends an attempt, and it keeps the turn of whoever can still be reached.
spec fn only_end_attempts(before: [Request], after: [Request], now: Now) -> Bool {
  after.size == before.size and every at, request in after {
    (request.stage.is_still(before[at].stage)
        or (request.stage is :waiting and before[at].stage is :dialing(_, _)))
      and if before[at].stage is :dialing(_, true) and request.can_take_a_turn(now) {
        request.stage is :dialing(_, true)
      }
  }
}

// Every request has been reviewed, and none that waits for a number is being dialed.
spec fn are_ready_for_turns(line: [Request], waiting_for_number: Set<Size>, now: Now) -> Bool {
  every at, request in line {
    request.rings_in_hours(now)
      and request.waits_until_asked(now)
      and if waiting_for_number.has(at) {
        request.stage is :waiting
      } else if request.stage is :waiting and request.can_take_a_turn(now) {
        phones.are_shared(request.parties, now)
      } else {
        true
      }
  }
}

// Each standing is true of its request, and promises are kept from the front of the line.
spec fn stand_as(
  line: [Request],
  standings: [Standing],
  waiting_for_number: Set<Size>,
  now: Now,
) -> Bool {
  standings.size == line.size
    and keeps_first_promises(standings, line)
    and (every at, request in line {
      (standings[at] is :dialed | :promised) == (request.stage is :dialing(_, _))
        and (standings[at] is not :promised or request.has_turn())
        and (standings[at] is :unreachable
          or (request.can_take_a_turn(now) and not waiting_for_number.has(at)))
    })
    and every at, request in line {
      if request.can_take_a_turn(now)
          and not waiting_for_number.has(at)
          and standings[at] is :unreachable {
        every later in at..standings.size { standings[later] is :unreachable }
      }
    }
}

// Nobody who could take a turn stands as unreachable, as they may after closing.
spec fn all_take_part(
  line: [Request],
  standings: [Standing],
  waiting_for_number: Set<Size>,
  now: Now,
) -> Bool {
  standings.size == line.size and every at, request in line {
    if request.can_take_a_turn(now) and not waiting_for_number.has(at) {
      standings[at] is not :unreachable
    }
  }
}

spec fn is_served(request: Request, adviser: OnDuty) -> Bool {
  request.has_turn() == (adviser.outlook is :free(_))
    and if request.stage is :dialing(name, _) | :talking(name, _) { name == adviser.name }
}

spec fn keeps_first_promises(standings: [Standing], line: [Request]) -> Bool {
  standings.size <= line.size and every j in 0..standings.size {
    every i in 0..j {
      if standings[j] is :promised and line[i].stage is :dialing(_, true) {
        standings[i] is :promised
      }
    }
  }
}

// The list has each free adviser, before any other, and nobody twice or who isn't on duty.
spec fn are_on_duty(advisers: [OnDuty], staff: Team) -> Bool {
  team.has_free_first(advisers)
    and advisers.all_distinct(adviser => adviser.name)
    and (every adviser in advisers {
      staff.is_on_duty(adviser.name)
        and (adviser.outlook is :free(_)) == staff.is_free(adviser.name)
    })
    and every name: Text {
      if staff.is_free(name) {
        any adviser in advisers { adviser.name == name }
      }
    }
}

spec fn connect_only_the_free(given: [Order], before: Team) -> Bool {
  every order in given {
    if order is :connect(connection) { before.is_free(connection.adviser) }
  }
}

spec fn stands_still(request: Request, was: Request) -> Bool {
  request.stage == was.stage
    and request.parties == was.parties
    and request.not_before == was.not_before
}

// The request's attempt has been called off, and nothing else has happened to its parties.
spec fn has_given_way(request: Request, was: Request) -> Bool {
  was.stage is :dialing(_, _)
    and request.stage is :waiting
    and phones.have_only_hung_up(request.parties, was.parties)
}

// The request got no turn, so any attempt that it had has been called off.
spec fn is_left_out(request: Request, was: Request) -> Bool {
  if was.stage is :dialing(_, _) { has_given_way(request, was) } else { stands_still(request, was) }
}

// Each turn went to the adviser at the same position, and everybody else was left out.
spec fn are_served(
  before: [Request],
  after: [Request],
  in_turn: [Size],
  advisers: [OnDuty],
) -> Bool {
  after.size == before.size
    and in_turn.size <= advisers.size
    and (every turn, at in in_turn { at < after.size and is_served(after[at], advisers[turn]) })
    and every at, request in after { in_turn.has(at) or is_left_out(request, before[at]) }
}

// Whoever is passed over could be reached before the turns were given. A later place only gets a
// turn ahead of them if it was being dialed and they aren't, and never if they had been promised
// one.
spec fn pass_over_fairly(
  before: [Request],
  after: [Request],
  waiting_for_number: Set<Size>,
  now: Now,
) -> Bool {
  after.size == before.size
    and (every at in 0..after.size {
      if is_passed_over(at, after, waiting_for_number, now) { before[at].can_take_a_turn(now) }
    })
    and (every j in 0..after.size {
      every i in 0..j {
        if after[j].has_turn()
            and not before[j].has_turn()
            and is_passed_over(i, after, waiting_for_number, now) {
          before[j].stage is :dialing(_, _) and after[i].stage is :waiting
        }
      }
    })
    and every j in 0..after.size {
      every i in 0..j {
        if after[j].has_turn()
            and is_passed_over(i, after, waiting_for_number, now)
            and before[i].stage is :dialing(_, true) {
          before[j].stage is :talking(_, _)
        }
      }
    }
}

proof fn turns_are_fair(
  before: [Request],
  after: [Request],
  standings: [Standing],
  in_turn: [Size],
  advisers: [OnDuty],
  waiting_for_number: Set<Size>,
  now: Now,
) {
  require stand_as(before, standings, waiting_for_number, now)
  require turns.are_in_order(in_turn, standings) and team.has_free_first(advisers)
  require are_served(before, after, in_turn, advisers)
  require every at in in_turn { before[at].can_take_a_turn(now) }
  claim pass_over_fairly(before, after, waiting_for_number, now)

  prove every turn, at in in_turn {
    if after[at].has_turn() {
      every earlier in in_turn[..turn] { after[earlier].has_turn() }
    }
  }

  // Whoever was promised an adviser gets one before anybody behind them.
  prove every turn, j in in_turn {
    every i in 0..j {
      if before[i].stage is :dialing(_, true) { in_turn[..turn].has(i) }
    }
  }
}

// If somebody is passed over while the line is open, every free adviser was given to a turn.
proof fn no_adviser_is_left_over(
  before: [Request],
  after: [Request],
  standings: [Standing],
  in_turn: [Size],
  advisers: [OnDuty],
  waiting_for_number: Set<Size>,
  now: Now,
) {
  require pass_over_fairly(before, after, waiting_for_number, now)
  require are_served(before, after, in_turn, advisers) and team.has_free_first(advisers)
  require turns.leave_nobody_out(in_turn, standings, advisers.size)
  claim if all_take_part(before, standings, waiting_for_number, now)
      and any at in 0..after.size { is_passed_over(at, after, waiting_for_number, now) } {
    every turn, adviser in advisers { adviser.outlook is not :free(_) or turn < in_turn.size }
  }
}

// The line as it was before dispatch, after the review, once numbers were settled, and at the end.
proof fn places_are_respected(
  before: [Request],
  reviewed: [Request],
  settled: [Request],
  after: [Request],
  waiting_for_number: Set<Size>,
  now: Now,
) {
  require are_same_requests(before, after) and only_end_attempts(before, reviewed, now)
  require settled.size == reviewed.size and every at, request in settled {
    request == reviewed[at] or (waiting_for_number.has(at) and has_given_way(request, reviewed[at]))
  }

  require pass_over_fairly(settled, after, waiting_for_number, now)
  require every j in 0..before.size {
    every i in 0..j { before[i].place.ticket < before[j].place.ticket }
  }

  claim go_in_order(before, after, waiting_for_number, now)
  claim keep_turns(before, after, waiting_for_number, now)
}

// Whichever of those who needn't wait for a number get an adviser, none will dial another's number.
spec fn may_all_dial(line: [Request], waiting_for_number: Set<Size>, now: Now) -> Bool {
  opaque
  every i in 0..line.size {
    every j, other in line {
      every number: Text {
        if i != j and is_to_dial(i, number, line, waiting_for_number, now) {
          not other.is_using(number) and not is_to_dial(j, number, line, waiting_for_number, now)
        }
      }
    }
  }
}

// Since `before`, only those who could dial have begun to, and on the numbers that they had.
spec fn take_only_their_own(
  before: [Request],
  after: [Request],
  waiting_for_number: Set<Size>,
  now: Now,
) -> Bool {
  opaque
  after.size == before.size and every at, request in after {
    every number: Text {
      (if request.is_using(number) {
        before[at].is_using(number) or is_to_dial(at, number, before, waiting_for_number, now)
      })
        and if request.stage is :dialing(_, _) and request.has_to_dial(number) {
          is_to_dial(at, number, before, waiting_for_number, now)
        }
    }
  }
}

spec fn dial_only_new_numbers(given: [Order], before: [Request], after: [Request]) -> Bool {
  every order in given {
    if order is :dial(dial) {
      any at, request in after {
        request.place.caller == dial.caller
          and at < before.size
          and not before[at].is_using(dial.phone)
      }
    }
  }
}

proof fn numbers_stay_apart(
  given: [Order],
  before: [Request],
  after: [Request],
  waiting_for_number: Set<Size>,
  now: Now,
) {
  require may_all_dial(before, waiting_for_number, now)
    and take_only_their_own(before, after, waiting_for_number, now)
  require dial_only_new_numbers(given, before, after)
  claim are_numbers_apart(after) and dial_nobody_elses(given, after)
}
