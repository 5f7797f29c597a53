// Whether a request can take a turn, when each of its phones is rung, and putting it through.
part of request

// A phone may be answered sooner than usual, so the aim is a little after the adviser is due.
const margin = 15s

// A party is rung this long before their last chance, which could fall between two steps.
const leeway = 10s

// The quicker parties are rung later, so their hours have to last as long as the slowest one's
// ring.
pub fn Request.can_be_gathered(self, now: Now) -> Bool {
  claim result == @is_reachable(now)

  if @is_postponed(now) { return false }
  var longest = 0s
  for at, party in @parties {
    invariant longest >= 0s
    invariant every done in @parties[..at] {
      if done.leg is :idle { phones.ring_needed_by(@parties, done) <= longest }
    }

    invariant longest == 0s or any done in @parties {
      done.leg is :idle and phones.ring_needed_by(@parties, done) == longest
    }

    if party.leg is :idle {
      longest = max(longest, phones.own_ring_length(@parties, party))
    }
  }

  @parties.all(party => party.leg is not :idle or party.may_ring_for(longest, now))
}

// It isn't too soon, and everyone is on a call, or may be rung now for as long as any of the others
// would have to be.
spec fn Request.is_reachable(self, now: Now) -> Bool {
  not @is_too_soon(now) and every party in @parties {
    every other in @parties {
      if party.leg is :idle and other.leg is :idle {
        party.may_be_rung_until(now, now.moment + phones.ring_needed_by(@parties, other))
      }
    }
  }
}

pub spec fn Request.can_take_a_turn(self, now: Now) -> Bool {
  @stage is :dialing(_, _) or (@stage is :waiting and @is_reachable(now))
}

// Moves the request on, given the adviser whose turn it has. It's put through if everyone is ready,
// and otherwise each phone is rung when that should bring its owner there as the adviser is free.
pub fn Request.proceed(
  edit self,
  adviser: OnDuty,
  history: History,
  now: Now,
  edit orders: List<Order>,
) {
  proved require @stage is not :waiting or phones.are_shared(@parties, now)
  proved require not @is_too_soon(now)
  claim not @is_too_soon(now)
  claim if @stage is :dialing(name, _) { name == adviser.name }
  claim if (old self).rings_in_hours(now) { @rings_in_hours(now) }
  claim if (old self).can_take_a_turn(now) {
    @has_turn() == (adviser.outlook is :free(_))
      and if @stage is :talking(name, _) { name == adviser.name }
  }

  claim every order in orders {
    not order.begins_a_call() or (old orders).has(order) or @bears_out(order, now)
  }

  claim @has_same_numbers(old self)
  claim every order in orders {
    if order is :dial(dial) {
      (old orders).has(order) or not (old self).is_using(dial.phone)
    }
  }

  if adviser.outlook is :free(_) and @parties.all(party => party.leg is :on_line(_)) {
    return @connect(adviser.name, history, now, edit orders)
  }

  if @stage is :dialing(_, _) {
    @set_aside(adviser, edit orders)
  } else if adviser.outlook is :unknown {
    return
  }

  meeting = @meeting_time(adviser.outlook, history, now)
  is_under_way =
    @stage is :dialing(_, _) or @parties.any(party => is_due(party, meeting, history, now))
  for at in 0..@parties.size {
    invariant if @stage is :dialing(name, is_promised) {
      name == adviser.name and is_promised == (adviser.outlook is :free(_))
    }

    invariant not @is_too_soon(now)
    invariant (@stage is :talking(_, _)) == (old @stage is :talking(_, _))
      or @stage is :dialing(_, _)
    invariant if @stage is :waiting { @parties == old @parties and old @stage is :waiting }
    invariant if @stage is :waiting and (old self).is_reachable(now) {
      every done in @parties[..at] { not is_due(done, meeting, history, now) }
    }

    invariant @has_same_numbers(old self)

    // Once anybody is rung, the others' rings are put off only as long as their hours allow.
    party = @parties[at]
    if party.leg is not :idle { continue }
    needed = phones.shared_ring_length(@parties, party)
    is_last_chance = is_under_way and not party.may_ring_for(needed + leeway, now)
    if not (is_last_chance or is_due(party, meeting, history, now)) { continue }

    // Somebody who has proved slower than they said gets a longer ring, if their hours have room.
    generous = max(needed, history.time_to_answer(party) * 2)
    length = if phones.may_dial(@parties, party, generous, now) { generous } else { needed }
    if phones.may_dial(@parties, party, length, now) {
      @set_aside(adviser, edit orders)
      @dial(at, length, now, edit orders)
    }
  }
}

// They have yet to be rung, and wouldn't pick up before the meeting if they were rung now.
fn is_due(party: Party, meeting: Moment, history: History, now: Now) -> Bool {
  party.leg is :idle and now.moment + history.time_to_answer(party) >= meeting
}

// The soonest that the adviser and every party are likely to be there together.
fn Request.meeting_time(self, outlook: Outlook, history: History, now: Now) -> Moment {
  // With a free adviser, the slowest party is rung at once.
  claim if outlook is :free(_)
      and @stage is :waiting
      and any party in @parties { party.leg is :idle } {
    any party in @parties { is_due(party, result, history, now) }
  }

  var meeting = if outlook is :due(moment) { moment + margin } else { now.moment }
  for party in @parties {
    rung_at = match party.leg {
      :idle => now.moment
      :ringing(ringing) => ringing.since
      :on_line(_) => continue
    }

    meeting = max(meeting, rung_at + history.time_to_answer(party))
  }

  meeting
}

fn Request.set_aside(edit self, adviser: OnDuty, edit orders: List<Order>) {
  if not (@stage is :dialing(name, _) and name == adviser.name) {
    orders.push(:set_aside(SetAside { caller: @place.caller, adviser: adviser.name }))
  }

  @stage = :dialing(adviser.name, adviser.outlook is :free(_))
}

// Rings the party's number, for everybody who shares it.
fn Request.dial(edit self, at: Size, length: Duration, now: Now, edit orders: List<Order>) {
  proved require at < @parties.size and @parties[at].has_agreed_to(now)
  proved require every party in @parties {
    if party.number() == @parties[at].number() {
      party.leg is :idle and party.may_be_rung_until(now, now.moment + length)
    }
  }

  proved require @stage is :dialing(_, _) and not @is_too_soon(now)

  // The order names that party's phone, and the adviser who is set aside.
  claim orders.size == (old orders).size + 1
  claim orders[..orders.size - 1] == old orders and @bears_out(orders[orders.size - 1], now)
  claim every i, party in @parties {
    was = (old @parties)[i]
    party == was
      or (was.leg is :idle
        and party.number() == was.number()
        and was.number() == (old @parties)[at].number()
        and party.has_agreed_to(now)
        and party.leg is :ringing(ringing)
        and ringing.until >= now.moment)
  }

  claim orders.last() is some(:dial(order))
    and order.phone == (old @parties)[at].next_phone()
    and order.adviser == @adviser_set_aside()

  :dialing(adviser, _) = @stage else panic("an adviser is set aside before anybody is dialed")
  @dials += 1
  call = "{events.dialed_prefix}{@place.ticket}-{@dials}"
  phone = copy @parties[at].number() else panic("only somebody who has agreed to it is dialed")
  first = @parties.first_where(party => party.number() == phone) else panic("they're one of them")
  orders.push(:dial(Dial {
    call,
    phone,
    role: first.role,
    caller: @place.caller,
    adviser,
    ring_until: now.moment + length,
  }))

  for edit party in @parties {
    if party.number() == phone { party.ring(call, length, now) }
  }
}

fn Request.connect(edit self, adviser: Str, history: History, now: Now, edit orders: List<Order>) {
  proved require every party in @parties { party.leg is :on_line(_) }
  claim orders.last() is some(:connect(order)) and phones.are_calls_of(order.calls, @parties)

  :on_line(caller) = @parties[0].leg else panic("everyone is on the line")
  orders.push(:connect(Connect {
    caller: @place.caller,
    adviser,
    calls: phones.calls_of(@parties),
    kind: if events.is_dialed(caller.call) { :callback } else { :live },
    waited_seconds: now.since(@place.since).round_down(1s),
    held_seconds: now.since(caller.since).round_down(1s),
    previous_adviser: history.last_adviser(@place.caller),
  }))

  @stage = :talking(adviser, Conversation {})
}

// What has to be true of a request, once a phone has been rung for it or it has been put through.
pub spec fn Request.bears_out(self, order: Order, now: Now) -> Bool {
  match order {
    :dial(dial) => dial.caller == @place.caller
      and @stage is :dialing(adviser, _)
      and adviser == dial.adviser
      and not @is_too_soon(now)
      and (any party in @parties { is_rung_by(party, dial, now) and party.role == dial.role })
      and every party in @parties {
        if party.number() == dial.phone { is_rung_by(party, dial, now) }
      }
    :connect(connection) => connection.caller == @place.caller
      and @stage is :talking(adviser, _)
      and adviser == connection.adviser
      and phones.are_calls_of(connection.calls, @parties)
      and (every party in @parties { party.leg is :on_line(_) })
      and (connection.kind is :callback) == connection.calls[0].starts_with(events.dialed_prefix)
    else => false
  }
}

// The order names the right phone of theirs, they aren't between tries or out of them, the whole
// ring is in their hours, and it's on record as ringing.
spec fn is_rung_by(party: Party, dial: Dial, now: Now) -> Bool {
  party.contact is some(contact)
    and (contact.phone == dial.phone or contact.other_phone == dial.phone)
    and tries.is_right_number(party, dial.phone)
    and party.may_be_rung_until(now, dial.ring_until)
    and party.leg is :ringing(ringing)
    and ringing.call == dial.call
    and ringing.dialed == dial.phone
    and ringing.until == dial.ring_until
}
