// A request's parties, taken by phone. Those who have the same number share one call.
import ./hours { Now }
import ./party { Party, Retries }

// Each call once, in the order of the parties.
pub fn calls_of(parties: [Party]) -> List<Text> {
  claim are_calls_of(result, parties)

  var calls = List<Text>()
  for party in parties {
    if party.call() is some(call) { calls.push_unique(call) }
  }

  calls
}

pub spec fn are_calls_of(calls: [Text], parties: [Party]) -> Bool {
  calls.size <= parties.size
    and (every at, call in calls {
      not calls[..at].has(call) and any party in parties { party.call() == call }
    })
    and every at, party in parties {
      if party.call() is some(own) {
        any i, call in calls { i <= at and call == own }
      }
    }
}

// A miss is counted against the first party on the call, so a phone's are those of all who have it.
pub fn misses_on(parties: [Party], phone: Str?) -> Size {
  claim result == misses_of(parties, phone)

  parties.sum(party => if party.has_phone(phone) { party.misses_today } else { 0 })
}

spec fn misses_of(parties: [Party], phone: Str?) -> Int {
  parties.sum(party => if party.has_phone(phone) { party.misses_today } else { 0 })
}

// Whether the numbers draw on the same tries, as the caller's two do.
pub fn share_tries(caller: Party, a: Str?, b: Str?) -> Bool {
  a is not none and (a == b or (caller.has_phone(a) and caller.has_phone(b)))
}

// How many of the day's tries have been used at the party's phone.
pub fn tries_used(parties: [Party], party: Party) -> Size {
  proved require parties.size >= 1
  claim result == tries_of(parties, party.contact?.phone)

  parties.sum(other => {
    if share_tries(parties[0], party.contact?.phone, other.contact?.phone) {
      other.misses_today
    } else {
      0
    }
  })
}

// The misses of everybody who has the phone, or either of the caller's if it's one of those.
pub spec fn tries_of(parties: [Party], phone: Str?) -> Int {
  caller = parties.first() else return 0
  parties.sum(other => {
    draws_on_them = if caller.has_phone(phone) {
      caller.has_phone(other.contact?.phone)
    } else {
      other.contact is some(contact) and contact.phone == phone
    }

    if draws_on_them { other.misses_today } else { 0 }
  })
}

// Just those are out of tries whose tries the misses on record have used up.
pub spec fn are_counted(parties: [Party], retries: Retries) -> Bool {
  opaque
  every party in parties {
    party.is_out_of_tries == (tries_of(parties, party.contact?.phone) >= retries.tries_per_day)
  }
}

pub spec fn count_alike(a: [Party], b: [Party]) -> Bool {
  a.size == b.size and every at, party in a { party.counts_as(b[at]) }
}

pub spec fn have_same_tries(a: [Party], b: [Party]) -> Bool {
  count_alike(a, b) and every at, party in a { party.is_out_of_tries == b[at].is_out_of_tries }
}

pub proof fn same_tries(a: [Party], b: [Party], phone: Str?) {
  require count_alike(a, b)
  claim tries_of(a, phone) == tries_of(b, phone)
}

pub proof fn stay_counted(a: [Party], b: [Party], retries: Retries) {
  require have_same_tries(a, b) and are_counted(b, retries)
  claim are_counted(a, retries)
}

// How long the party's phone has to ring for their own sake.
pub fn time_needed(parties: [Party], party: Party) -> Duration {
  claim result == need_of(parties, party)

  party.ring_time(misses_on(parties, party.next_phone()))
}

pub spec fn need_of(parties: [Party], party: Party) -> Duration {
  claim result >= 0s

  contact = party.contact else return 0s
  misses = min(misses_of(parties, party.next_phone()), Int.max_value())
  1s * (2 * contact.answer_seconds + 30) + 1m * misses
}

// How long it has to ring for the slowest of those who have yet to be rung there.
pub fn ring_time(parties: [Party], party: Party) -> Duration {
  claim result >= 0s
  claim result == 0s
    or any other in parties { other.leg is :idle and result == need_of(parties, other) }

  misses = misses_on(parties, party.next_phone())
  var longest = 0s
  for other in parties {
    if other.leg is :idle and other.next_phone() == party.next_phone() {
      longest = max(longest, other.ring_time(misses))
    }
  }

  longest
}

// The party's number has no call yet, and everybody there may be rung for that long.
pub fn may_dial(parties: [Party], party: Party, length: Duration, now: Now) -> Bool {
  parties.all(other => {
    other.number() != party.number() or (other.leg is :idle and other.may_ring_for(length, now))
  })
}

// The first party on a call that was dialed to this one's number.
pub fn find_call_to(parties: [Party], party: Party) -> Size? {
  number = try party.number()
  parties.find_where(other => other.leg is not :idle and other.number() == number)
}

// Nobody who could be rung is left off a call that their number already has.
pub spec fn are_shared(parties: [Party], now: Now) -> Bool {
  opaque
  every party in parties {
    every other in parties {
      if party.leg is :idle
          and party.may_be_rung_until(now, now.moment)
          and other.number() == party.number() {
        other.leg is :idle
      }
    }
  }
}

pub spec fn have_only_hung_up(a: [Party], b: [Party]) -> Bool {
  a.size == b.size and every at, party in a { party.is_as_before(b[at]) }
}

// Hanging up leaves each phone's misses as they were.
pub proof fn same_misses(a: [Party], b: [Party], phone: Str?) {
  require have_only_hung_up(a, b)
  claim misses_of(a, phone) == misses_of(b, phone)
}
