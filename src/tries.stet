// Misses, drops and the day's tries: each party's record of them, and how a request's parties draw
// on the same tries. A miss is a call of ours that somebody didn't come to. A drop is a call of
// ours to the caller that ended in mid-conversation.
import bytes { Bytes }
import ./hours { Now }
import ./orders { Missed, Order }
import ./party { Party }

pub data Retries { tries_per_day: Int, pause: Duration }

// One party's record, since it last started again.
pub type Tries {
  pub readonly misses: Size = 0,
  pub readonly last_missed: Text? = none,    // the number of the last of those misses
  pub readonly rests_until: Moment? = none,  // the end of the pause after it
  pub readonly has_dropped: Bool = false,
  // This depends on other parties' misses too, so `recount` works it out at every step.
  pub readonly are_used_up: Bool = false,
}

pub Tries is Bytes

// It's blank, unless it's being read from a line that an earlier version saved.
pub fn Tries.new(
  misses: Size = 0,
  take last_missed: Text? = none,
  rests_until: Moment? = none,
  has_dropped: Bool = false,
  are_used_up: Bool = false,
) -> Tries {
  Tries { misses, last_missed, rests_until, has_dropped, are_used_up }
}

// The party isn't between tries or out of them.
pub fn Tries.allow_a_ring(self, now: Now) -> Bool {
  not (@are_used_up or (@rests_until is some(end) and now.moment < end))
}

// Forgets the misses, the pause and the drop.
pub fn Tries.start_again(edit self) { self = Tries { are_used_up: @are_used_up } }

// Starts again as the line opens, but only ends the pause of somebody who was out of tries.
pub fn Tries.begin_day(edit self) {
  rests_until = if @are_used_up { none } else { @rests_until }
  @start_again()
  @rests_until = rests_until
}

// Counts a miss on `number` against the party at that position, and tells the switch.
pub fn count_miss(
  edit parties: [Party],
  at: Size,
  number: Text?,
  caller: Str,
  retries: Retries,
  now: Now,
  edit orders: List<Order>,
) {
  claim every order in orders { order is :missed(_) or (old orders).has(order) }

  retry_after = now.moment + retries.pause
  edit record = parties[at].tries
  record.misses += 1
  record.last_missed = number
  record.rests_until = retry_after
  recount(edit parties, retries)
  orders.push(:missed(Missed { caller, role: parties[at].role, retry_after, number }))
  if parties[at].tries.are_used_up { withdraw_retries(parties, number, caller, edit orders) }
}

// A drop may be a bad line or an answering machine, which look alike. So the caller's first costs
// nothing, and each later one is a miss on the `number` that was dialed.
pub fn count_drop(
  edit parties: [Party],
  number: Text,
  caller: Str,
  retries: Retries,
  now: Now,
  edit orders: List<Order>,
) {
  if parties[0].tries.has_dropped {
    count_miss(edit parties, 0, number, caller, retries, now, edit orders)
  }

  parties[0].tries.has_dropped = true
}

// The number's tries are used up, so none of this step's misses at those tries has a retry.
fn withdraw_retries(parties: [Party], number: Str?, caller: Str, edit orders: List<Order>) {
  claim every order in orders { order is :missed(_) or (old orders).has(order) }

  for edit order in orders {
    if edit order is :missed(missed)
        and missed.caller == caller
        and share_tries(parties[0], missed.number, number) {
      missed.retry_after = none
    }
  }
}

// Works out who is out of tries, from the misses on record.
pub fn recount(edit parties: [Party], retries: Retries) {
  claim are_counted(parties, retries)
  claim add_up_alike(parties, old parties)

  for at in 0..parties.size {
    invariant add_up_alike(parties, old parties)

    // Marking one party changes nobody's total, so the order doesn't matter.
    proof totals_agree(parties, old parties, parties[at].contact?.phone)
    used = tries_used(parties, parties[at])
    parties[at].tries.are_used_up = used >= retries.tries_per_day
  }
}

// A miss is counted against the first party on the call, so a phone's are those of all who have it.
pub fn misses_on(parties: [Party], phone: Str?) -> Size {
  claim result == total_misses_on(parties, phone)

  parties.sum(party => if party.has_phone(phone) { party.tries.misses } else { 0 })
}

// How many of the day's tries have been used at the party's phone.
fn tries_used(parties: [Party], party: Party) -> Size {
  proved require parties.size >= 1
  claim result == total_tries_used(parties, party.contact?.phone)

  parties.sum(other => {
    if share_tries(parties[0], party.contact?.phone, other.contact?.phone) {
      other.tries.misses
    } else {
      0
    }
  })
}

// Whether the numbers draw on the same tries, as the caller's two do.
fn share_tries(caller: Party, a: Str?, b: Str?) -> Bool {
  a is not none and (a == b or (caller.has_phone(a) and caller.has_phone(b)))
}

// The rest of this file is the words that claims use about tries. None of it is ever run.

pub spec fn total_misses_on(parties: [Party], phone: Str?) -> Int {
  parties.sum(party => if party.has_phone(phone) { party.tries.misses } else { 0 })
}

// The misses of everybody who has the phone, or either of the caller's if it's one of those.
spec fn total_tries_used(parties: [Party], phone: Str?) -> Int {
  caller = parties.first() else return 0
  parties.sum(other => {
    draws_on_them = if caller.has_phone(phone) {
      caller.has_phone(other.contact?.phone)
    } else {
      other.contact is some(contact) and contact.phone == phone
    }

    if draws_on_them { other.tries.misses } else { 0 }
  })
}

// Just those are out of tries whose tries the misses on record have used up.
pub spec fn are_counted(parties: [Party], retries: Retries) -> Bool {
  opaque
  every party in parties {
    party.tries.are_used_up
      == (total_tries_used(parties, party.contact?.phone) >= retries.tries_per_day)
  }
}

// The first try is on `phone`. With two numbers, no try is on the one that was just missed.
pub spec fn is_right_number(party: Party, number: Str) -> Bool {
  contact = party.contact else return false
  missed = party.tries.last_missed else return number == contact.phone
  if contact.other_phone is some(other) and other != contact.phone {
    number != missed
  } else {
    true
  }
}

// No miss or drop is on record, though a pause may go on.
pub spec fn Tries.are_fresh(self) -> Bool {
  @misses == 0 and @last_missed is none and not @has_dropped
}

// The count of misses, the number of the last and the pause after it are as they were.
pub spec fn Tries.have_same_misses(self, was: Tries) -> Bool {
  @misses == was.misses and @last_missed == was.last_missed and @rests_until == was.rests_until
}

pub spec fn Tries.have_same_misses_and_drop(self, was: Tries) -> Bool {
  @have_same_misses(was) and @has_dropped == was.has_dropped
}

// A call to `number` has been added as a miss. Whichever number that is, it used up a try.
pub spec fn Tries.have_one_more_miss(self, was: Tries, number: Str?) -> Bool {
  @last_missed == number and @misses == was.misses + 1 and @has_dropped == was.has_dropped
}

// Misses or a drop may have been added, but none has been taken off the record.
pub spec fn Tries.forget_nothing(self, was: Tries) -> Bool {
  (@has_dropped or not was.has_dropped) and (@have_same_misses(was) or @misses > was.misses)
}

// Every party has the numbers and the whole record that they had, down to being out of tries.
pub spec fn are_untouched(parties: [Party], before: [Party]) -> Bool {
  parties.size == before.size and every at, party in parties {
    party.contact == before[at].contact and party.tries == before[at].tries
  }
}

// The two lists agree in all that the totals go by: each party's numbers and count of misses.
spec fn add_up_alike(a: [Party], b: [Party]) -> Bool {
  a.size == b.size and every at, party in a {
    party.contact == b[at].contact and party.tries.misses == b[at].tries.misses
  }
}

proof fn totals_agree(a: [Party], b: [Party], phone: Str?) {
  require add_up_alike(a, b)
  claim total_tries_used(a, phone) == total_tries_used(b, phone)
  claim total_misses_on(a, phone) == total_misses_on(b, phone)
}

pub proof fn stay_counted(parties: [Party], before: [Party], retries: Retries) {
  require are_untouched(parties, before) and are_counted(before, retries)
  claim are_counted(parties, retries)
}
