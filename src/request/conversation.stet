// How a conversation breaks off, and what's left of it after a restart.
part of request

// What has to be known when a conversation breaks off. It's part of the stage, so it ends with it.
pub data Conversation {
  is_inherited: Bool = false,  // It began under an earlier worker.
  // The caller's own call, if it was put through before a restart. The order may have been lost,
  // and then they're still holding on it.
  call_in_doubt: Text? = none,
  lost_number: Text? = none,  // the number that we dialed the caller on, if that call has ended
}

spec fn Request.is_inherited(self) -> Bool {
  @stage is :talking(_, conversation) and conversation.is_inherited
}

spec fn Request.lost_number(self) -> Text? {
  if @stage is :talking(_, conversation) { conversation.lost_number } else { none }
}

// Whether it's the call that they were last known to be on.
pub fn Request.knows_call(self, call: Str) -> Bool {
  @has_call(call) or (@stage is :talking(_, conversation) and conversation.call_in_doubt == call)
}

// Goes back to waiting from a conversation. Everyone is hung up on, except a caller whom the switch
// has said, since a restart, to be holding.
pub fn Request.end_conversation_and_hang_up(edit self, edit orders: List<Order>) {
  claim if are_quiet(old orders) { are_quiet(orders) }

  :talking(_, conversation) = @stage else return
  @end_conversation_sparing(copy conversation.call_in_doubt, edit orders)
}

// Goes back to waiting after a `cut_off`. The caller goes on holding, with whoever shares their
// call. An inherited conversation is hung up, since its calls may have ended while no worker was
// there to hear of it.
pub fn Request.end_conversation_and_hold(
  edit self,
  retries: Retries,
  now: Now,
  edit orders: List<Order>,
) {
  proved require @stage is :talking(_, _)
  claim if are_quiet(old orders) { are_quiet(orders) }
  claim @holds_on(old self, old orders, orders)

  // The first drop costs nothing, and each later one is a miss on the number that was dialed.
  spec was = (old @parties)[0].tries
  spec is_drop = (old self).lost_number() is not none and not (old self).is_inherited()
  claim @parties[0].tries.has_dropped == (is_drop or was.has_dropped)
  claim if is_drop and was.has_dropped {
    @parties[0].tries.misses == was.misses + 1
      and @parties[0].tries.last_missed == (old self).lost_number()
  } else {
    @parties[0].tries.have_same_misses(was)
  }

  :talking(_, conversation) = copy @stage else panic("only a conversation is cut off")
  if conversation.is_inherited { return @end_conversation_and_hang_up(edit orders) }

  if conversation.lost_number is some(number) {
    tries.count_drop(edit @parties, number, @place.caller, retries, now, edit orders)
  }

  @parties[0].hold_again(now)
  @end_conversation_sparing(copy @parties[0].call(), edit orders)
}

// If the caller was on a call in a conversation that this worker began, they still are.
pub spec fn Request.holds_on(self, was: Request, before: [Order], after: [Order]) -> Bool {
  :on_line(had) = was.parties[0].leg else return true
  was.is_inherited()
    or (@parties[0].leg is :on_line(has)
      and has.call == had.call
      and spares(had.call, before, after))
}

// Goes back to waiting, and hangs up every call but the one that's `spared`.
fn Request.end_conversation_sparing(edit self, spared: Text?, edit orders: List<Order>) {
  proved require @stage is :talking(_, _)

  for at in 0..@parties.size {
    if @parties[at].call() != spared { @hang_up_call_of(at, edit orders) }
  }

  @stage = :waiting
}

// For when the worker won't hear what becomes of the calls. Those that it dialed are hung up, and
// one that the caller made is left to the switch. A conversation goes on.
pub fn Request.hand_over_to_next_worker(edit self, edit orders: List<Order>) {
  claim if are_quiet(old orders) { are_quiet(orders) }
  claim @stage is not :dialing(_, _)

  if @parties[0].call() is some(call) and not events.is_dialed(call) {
    if edit @stage is :talking(_, conversation) { conversation.call_in_doubt = call }
    @parties[0].forget_call()
  }

  if edit @stage is :talking(_, conversation) {
    conversation.is_inherited = true
  } else {
    @hang_up_every_call(edit orders)
  }
}
