// A request's parties, taken by phone. Those who have the same number share one call.
import ./hours { Now }
import ./party { Party }
import ./tries

// Each call once, in the order of the parties.
pub fn calls_of(parties: [Party]) -> List<Text> {
  claim are_calls_of(result, parties)

  var calls = List<Text>()
  for party in parties {
    if party.call() is some(call) { calls.push_unique(call) }
  }

  calls
}

pub spec fn are_calls_of(calls: [Text], parties: [Party]) -> Bool {
  calls.size <= parties.size
    and (every at, call in calls {
      not calls[..at].has(call) and any party in parties { party.call() == call }
    })
    and every at, party in parties {
      if party.call() is some(own) {
        any i, call in calls { i <= at and call == own }
      }
    }
}

// How long the party's phone has to ring for their own sake.
pub fn own_ring_length(parties: [Party], party: Party) -> Duration {
  claim result == ring_needed_by(parties, party)

  party.ring_length_after(tries.misses_on(parties, party.next_phone()))
}

pub spec fn ring_needed_by(parties: [Party], party: Party) -> Duration {
  claim result >= 0s

  contact = party.contact else return 0s
  misses = min(tries.total_misses_on(parties, party.next_phone()), Int.max_value())
  1s * (2 * contact.answer_seconds + 30) + 1m * misses
}

// How long the party's phone has to ring for the slowest of those who have yet to be rung there.
pub fn shared_ring_length(parties: [Party], party: Party) -> Duration {
  claim result >= 0s
  claim result == 0s or any other in parties {
    other.leg is :idle and result == ring_needed_by(parties, other)
  }

  misses = tries.misses_on(parties, party.next_phone())
  var longest = 0s
  for other in parties {
    if other.leg is :idle and other.next_phone() == party.next_phone() {
      longest = max(longest, other.ring_length_after(misses))
    }
  }

  longest
}

// The party's number has no call yet, and everybody there may be rung for that long.
pub fn may_dial(parties: [Party], party: Party, length: Duration, now: Now) -> Bool {
  parties.all(other => {
    other.number() != party.number() or (other.leg is :idle and other.may_ring_for(length, now))
  })
}

// The first party on a call that was dialed to this one's number.
pub fn find_call_to(parties: [Party], party: Party) -> Size? {
  number = try party.number()
  parties.find_where(other => other.leg is not :idle and other.number() == number)
}

// Nobody who could be rung is left off a call that their number already has.
pub spec fn are_shared(parties: [Party], now: Now) -> Bool {
  opaque
  every party in parties {
    every other in parties {
      if party.leg is :idle
          and party.may_be_rung_until(now, now.moment)
          and other.number() == party.number() {
        other.leg is :idle
      }
    }
  }
}

pub spec fn have_only_hung_up(a: [Party], b: [Party]) -> Bool {
  a.size == b.size and every at, party in a { party.is_as_before(b[at]) }
}
