// What becomes of a request's calls, as they're answered, end or are hung up.
part of request

pub fn Request.call_answered(edit self, call: Str, edit history: History, now: Now) {
  first = @parties.first_where(party => party.call() == call) else return

  // News that comes after the ring should have stopped says nothing about how long they took.
  if first.leg is :ringing(ringing)
      and now.moment <= ringing.until
      and first.number() is some(phone) {
    history.note_pickup(phone, now.since(ringing.since))
  }

  for edit party in @parties {
    if party.call() == call { party.pick_up(now) }
  }
}

pub fn Request.call_ended(
  edit self,
  call: Str,
  retries: Retries,
  now: Now,
  edit orders: List<Order>,
) {
  spec was = (old @parties)[0]
  claim if was.call() == call
      and was.leg is :ringing(_) | :on_line(OnLine { is_miss_if_ended: true, .. })
      and @stage is :dialing(_, _)
      and not @is_too_soon(now) {
    @parties[0].tries.have_one_more_miss(was.tries, was.number())
  } else {
    @parties[0].tries.have_same_misses_and_drop(was.tries)
  }

  claim @lost_number()
    == if @stage is :talking(_, _) and was.call() == call {
      was.number()
    } else {
      (old self).lost_number()
    }

  at = @parties.find_where(party => party.call() == call) else return
  is_miss = @parties[at].leg is not :on_line(OnLine { is_miss_if_ended: false, .. })
  number = copy @parties[at].number()
  @forget_call(call)
  if at == 0 and edit @stage is :talking(_, conversation) { conversation.lost_number = number }
  if is_miss and @stage is :dialing(_, _) and not @is_postponed(now) {
    tries.count_miss(edit @parties, at, number, @place.caller, retries, now, edit orders)
  }
}

// Ends an attempt. A caller who is on the line may go on holding, with whoever shares their call.
pub fn Request.call_off_attempt(edit self, edit orders: List<Order>) {
  claim @stage is not :dialing(_, _)
  claim if are_quiet(old orders) { are_quiet(orders) }
  claim phones.have_only_hung_up(@parties, old @parties)

  if @stage is not :dialing(_, _) { return }
  for at in 0..@parties.size {
    party = @parties[at]
    if party.leg is :ringing(_) or party.call() != @parties[0].call() {
      @hang_up_call_of(at, edit orders)
    }
  }

  @stage = :waiting
  orders.push(:release(Release { caller: @place.caller }))
}

// Ends any attempt, and hangs up on a caller who is holding too.
pub fn Request.hang_up_every_call(edit self, edit orders: List<Order>) {
  claim if are_quiet(old orders) { are_quiet(orders) }

  @call_off_attempt(edit orders)
  for at in 0..@parties.size { @hang_up_call_of(at, edit orders) }
  @stage = :waiting
}

// Ends the party's call, for everybody who shares it.
fn Request.hang_up_call_of(edit self, at: Size, edit orders: List<Order>) {
  claim @parties[at].leg is :idle
  claim every i, party in @parties { party.is_as_before((old @parties)[i]) }

  call = copy @parties[at].call() else return
  orders.push(:hang_up(HangUp { call }))
  @forget_call(call)
}

fn Request.forget_call(edit self, call: Str) {
  for edit party in @parties {
    if party.call() == call { party.forget_call() }
  }
}

// No order to hang up the call has been added.
pub spec fn spares(call: Str, before: [Order], after: [Order]) -> Bool {
  every order in after {
    if order is :hang_up(ended) and ended.call == call { before.has(order) }
  }
}
