// Brings a request up to date with the clock and the latest events, before any turns are given.
part of request

// Works out who is out of tries, gives up on phones that have rung for long enough, puts people on
// the calls that their numbers have, and calls off an attempt that's postponed or can't succeed.
pub fn Request.review(edit self, retries: Retries, now: Now, edit orders: List<Order>) {
  claim if are_quiet(old orders) { are_quiet(orders) }
  claim @rings_in_hours(now) and @waits_until_asked(now)
  claim tries.are_counted(@parties, retries)
  claim if (old self).has_turn() and @can_take_a_turn(now) { @stage == old @stage }
  claim if @stage is :waiting and @can_take_a_turn(now) { phones.are_shared(@parties, now) }

  // A ring of the caller's that has run out is a miss, unless the request is postponed.
  spec was = (old @parties)[0]
  spec has_run_out = was.leg is :ringing(ringing) and now.moment >= ringing.until
  claim if has_run_out and not (old self).is_too_soon(now) {
    @parties[0].tries.have_one_more_miss(was.tries, was.number())
  } else {
    @parties[0].tries.have_same_misses_and_drop(was.tries)
  }

  // Since the last step, misses may have been forgotten, or have gone with a helper.
  tries.recount(edit @parties, retries)
  if @stage is :talking(_, _) { return }

  // This has to come first, or a ring could count as a miss, and the caller could join a helper's
  // call.
  if @is_postponed(now) { return @call_off_attempt(edit orders) }
  @give_up_on_spent_rings(retries, now, edit orders)
  @share_calls(now, edit orders)
  @call_off_if_hopeless(now, edit orders)
}

// Each phone that has rung for as long as it was ordered to is hung up, and is a miss.
fn Request.give_up_on_spent_rings(edit self, retries: Retries, now: Now, edit orders: List<Order>) {
  proved require tries.are_counted(@parties, retries)
  claim tries.are_counted(@parties, retries)
  claim if are_quiet(old orders) { are_quiet(orders) }
  claim every party in @parties {
    if party.leg is :ringing(ringing) { now.moment < ringing.until }
  }

  spec was = (old @parties)[0]
  spec has_run_out = was.leg is :ringing(ringing) and now.moment >= ringing.until
  claim if has_run_out {
    @parties[0].tries.have_one_more_miss(was.tries, was.number())
  } else {
    @parties[0].tries.have_same_misses_and_drop(was.tries)
  }

  for at in 0..@parties.size {
    invariant every i in 0..at {
      if @parties[i].leg is :ringing(ringing) { now.moment < ringing.until }
    }

    invariant at > 0 or @parties[0].leg == was.leg
    invariant if at > 0 and has_run_out {
      @parties[0].tries.have_one_more_miss(was.tries, was.number())
    } else {
      @parties[0].tries.have_same_misses_and_drop(was.tries)
    }

    if @parties[at].leg is :ringing(ringing) and now.moment >= ringing.until {
      number = copy ringing.dialed
      @hang_up_call_of(at, edit orders)
      tries.count_miss(edit @parties, at, number, @place.caller, retries, now, edit orders)
    }
  }
}

// Somebody may come to be needed at a number that already has a call, as a new helper is, or a
// caller who hangs up their own. They join it. A ring that they can't join is stopped, to be dialed
// again for all of them.
fn Request.share_calls(edit self, now: Now, edit orders: List<Order>) {
  claim if are_quiet(old orders) { are_quiet(orders) }
  claim every party in @parties {
    party.leg is :idle or any was in old @parties { was.leg == party.leg }
  }

  claim if @stage is :waiting { phones.are_shared(@parties, now) }

  for at in 0..@parties.size {
    if @parties[at].leg is not :idle { continue }
    first = phones.find_call_to(@parties, @parties[at]) else continue
    leg = copy @parties[first].leg

    // The caller isn't hung up on just because a new helper is slower.
    is_too_short = first > 0
      and leg is :ringing(ringing)
      and ringing.until - ringing.since < phones.own_ring_length(@parties, @parties[at])
    if not is_too_short { @parties[at].join(leg, now) }
    if @parties[at].leg is :idle and leg is :ringing(_) { @hang_up_call_of(first, edit orders) }
  }
}

// Calls off an attempt if somebody who is needed can no longer be rung, or no call is left.
fn Request.call_off_if_hopeless(edit self, now: Now, edit orders: List<Order>) {
  proved require every party in @parties {
    if party.leg is :ringing(ringing) { now.moment < ringing.until }
  }

  proved require if @stage is :waiting { phones.are_shared(@parties, now) }
  claim if are_quiet(old orders) { are_quiet(orders) }
  claim phones.have_only_hung_up(@parties, old @parties)
  claim @rings_in_hours(now) and @waits_until_asked(now)
  claim if (old self).has_turn() and @can_take_a_turn(now) { @stage == old @stage }
  claim if @stage is :waiting and @can_take_a_turn(now) { phones.are_shared(@parties, now) }

  if @stage is not :dialing(_, _) { return }
  can_go_on = not @is_postponed(now) and @parties.all(party => match party.leg {
    :idle => party.may_ring_for(phones.shared_ring_length(@parties, party), now)
    :ringing(_) => party.may_ring_for(0s, now)
    :on_line(_) => true
  })

  // With no call left there's nothing to see through, but a turn that has come is kept.
  is_abandoned = not @has_turn() and @parties.all(party => party.leg is :idle)
  spec before = @parties
  if not can_go_on or is_abandoned { @call_off_attempt(edit orders) }

  // Hanging up changes nobody's ring time, so whoever couldn't be rung still can't be.
  prove every party in before {
    phones.ring_needed_by(@parties, party) == phones.ring_needed_by(before, party)
  }

  prove if @is_reachable(now) {
    every party in @parties {
      if party.leg is :idle { party.may_be_rung_until(now, now.moment) }
    }
  }

  prove if not can_go_on { not @is_reachable(now) }
}

// Every phone that's ringing is within the hours on record, and hasn't rung for longer than
// ordered.
pub spec fn Request.rings_in_hours(self, now: Now) -> Bool {
  every party in @parties {
    if party.leg is :ringing(ringing) { party.has_agreed_to(now) and now.moment <= ringing.until }
  }
}

// While it's too soon, no adviser is kept for it, and so no phone is ringing.
pub spec fn Request.waits_until_asked(self, now: Now) -> Bool {
  @stage is not :dialing(_, _) or not @is_too_soon(now)
}
