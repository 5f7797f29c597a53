// The whole state of the line, and how each event changes it. Nothing here reads a clock or a pipe.
part dispatch, dispatch_proof, numbers, calendar, rules

import bytes { Bytes }
import json
import time
import ./earliest
import ./events { Call, Callback, Event, Helper, Postpone }
import ./history { History }
import ./hours { LocalMinute, Now, Window }
import ./orders {
  AskHours, Canceled, HangUp, Obstacle, Order, Queued, Refused, Role, Talk, are_quiet,
}
import ./party { Contact }
import ./phones
import ./report { Owed, Report, Tally }
import ./request { Place, Request }
import ./team { OnDuty, Team }
import ./tries { Retries }
import ./turns { Standing }

pub data Policy { open: Window, retries: Retries }

pub type Desk {
  pub readonly line: List<Request> = [],  // from front to back
  tickets_given: Size = 0,
  team: Team = Team.new(),
  history: History = History.new(),
  open_day: time.Date? = none,  // It's none while the line is closed.
  tally: Tally = Tally {},      // since the last closing
  pub readonly last_report: Report? = none,
}
  // The line is in order of arrival, and nobody is in it twice.
  claim every request in @line { request.place.ticket <= @tickets_given }
  // allow(slow-guard): it only runs as the saved line is read, and takes under a second for 10,000.
  claim every at, later in @line {
    every earlier in @line[..at] {
      earlier.place.ticket < later.place.ticket and earlier.place.caller != later.place.caller
    }
  }

  // Whoever has been put through is with an adviser of the team.
  claim every request in @line {
    if request.stage is :talking(adviser, _) { @team.has(adviser) }
  }

table Refusal     | reason: Str {
  not_in_line     | "that caller has no request"
  not_talking     | "that caller isn't with an adviser"
  not_owed        | "that caller isn't owed a callback"
  put_through     | "that caller is with an adviser"
  still_talking   | "that adviser is with a caller, until `helped` or `cut_off`"
  call_in_use     | "that call belongs to somebody else"
  no_common_hours | "the line is never open at a time when everyone may be rung"
}

pub Desk is Bytes

pub fn Desk.new() -> Desk { Desk {} }

// Takes in what has happened since the last step, if anything has, and says what to do now. All of
// the events come before any decision, so that none is made on news that's already out of date.
pub fn Desk.step(edit self, happened: [Event], policy: Policy, now: Now) -> List<Order> {
  claim keeps_promises(old @line, @line, happened)
  claim any Desk.take_in(_) returned accepted {
    keeps_places((old self).staying(policy, now), @line, accepted)
      and follows_news((old self).staying(policy, now), @line, accepted)
      and follows_advisers(old @team, @team, accepted)
  }

  claim adds_at_back(old self, self)
  claim (old self).is_opening(policy, now) or gives_no_try_back(old @line, @line, happened)
  claim are_borne_out(result, @line, now)
  claim have_own_advisers(@line, @team)
  claim turns_are_real(result, @line, @team)
  claim every request in @line { request.rings_in_hours(now) }
  claim every request in @line { request.waits_until_asked(now) }
  claim every request in @line { tries.are_counted(request.parties, policy.retries) }
  claim are_numbers_apart(@line) and dial_nobody_elses(result, @line)
  claim any Desk.find_waiting_for_number(_) returned waiting_for_number {
    go_in_order(old @line, @line, waiting_for_number, now)
      and keep_turns(old @line, @line, waiting_for_number, now)
      and if hours.is_agreed([policy.open], now.second) {
        wastes_nobody(@line, @team, waiting_for_number, now)
      }
  }

  var orders = List<Order>()
  reserved_before = @reserved_numbers()
  _ = @take_in(happened, policy, now, edit orders)
  @dispatch(reserved_before, policy, now, edit orders)
  for order in orders { count(edit @tally, order) }
  orders
}

// The last step before the worker ends. It begins nothing, and reports on the day so far.
pub fn Desk.stop(edit self, happened: [Event], policy: Policy, now: Now) -> List<Order> {
  claim keeps_promises(old @line, @line, happened)
  claim any Desk.take_in(_) returned accepted {
    keeps_places((old self).staying(policy, now), @line, accepted)
      and follows_news((old self).staying(policy, now), @line, accepted)
  }

  claim adds_at_back(old self, self)
  claim (old self).is_opening(policy, now) or gives_no_try_back(old @line, @line, happened)
  claim are_quiet(result) and is_silent(@line)

  var orders = List<Order>()
  _ = @take_in(happened, policy, now, edit orders)
  for order in orders { count(edit @tally, order) }
  orders.push(:report(@report_so_far(policy, now)))
  for edit request in @line { request.hand_over_to_next_worker(edit orders) }
  orders
}

// Takes over from an earlier worker, which may have crashed before its last orders got out. Every
// place is kept, but the switch has to say again who is holding and who is free.
pub fn Desk.resume(edit self) -> List<Order> {
  claim are_same_requests(old @line, @line)
  claim leaves_tries_untouched(old @line, @line)
  claim are_quiet(result) and is_silent(@line)
  claim every name: Text { not @team.is_on_duty(name) }

  var orders = List<Order>()
  @team.set_all_away()
  for edit request in @line {
    request.hand_over_to_next_worker(edit orders)
    if request.stage is :talking(adviser, _) {
      orders.push(:ask_outcome(Talk { caller: request.place.caller, adviser }))
    }
  }

  orders
}

// For the proofs, it returns the events that weren't refused.
fn Desk.take_in(
  edit self,
  happened: [Event],
  policy: Policy,
  now: Now,
  edit orders: List<Order>,
) -> ProofOnly<List<Event>> {
  claim every event in result { happened.has(event) }
  claim Desk.handle failed _ or result == happened
  claim keeps_promises(old @line, @line, happened)
  claim keeps_places((old self).staying(policy, now), @line, result)
  claim follows_news((old self).staying(policy, now), @line, result)
  claim follows_advisers(old @team, @team, result)
  claim (old self).is_opening(policy, now) or gives_no_try_back(old @line, @line, happened)
  claim adds_at_back(old self, self)
  claim if are_quiet(old orders) { are_quiet(orders) }
  claim gives_no_turn(old @line, @line)
  claim ends_no_attempt(old @line, @line)
  claim (@open_day is not none) == hours.is_agreed([policy.open], now.second)

  @follow_calendar(policy, now, edit orders)
  spec var accepted: List<Event> = []
  for at, event in happened {
    invariant every taken in accepted { happened.has(taken) }
    invariant Desk.handle failed _ or accepted == happened[..at]
    invariant keeps_promises(old @line, @line, happened)
    invariant keeps_places((old self).staying(policy, now), @line, accepted)
    invariant follows_news((old self).staying(policy, now), @line, accepted)
    invariant follows_advisers(old @team, @team, accepted)
    invariant adds_at_back(old self, self)
    invariant (old self).is_opening(policy, now) or gives_no_try_back(old @line, @line, happened)
    invariant gives_no_turn(old @line, @line)
    invariant ends_no_attempt(old @line, @line)

    @handle(event, policy, now, edit orders) catch refusal {
      orders.push(:refused(Refused { event: json.encode(event), reason: refusal.reason }))
      continue
    }

    spec accepted = accepted + [event]
  }

  proof_only(accepted)
}

fn Desk.handle(edit self, event: Event, policy: Policy, now: Now, edit orders: List<Order>) {
  // Hanging up, choosing a callback and calling again all leave a caller where they were.
  claim every was in old @line { dismisses(event, was.place.caller) or is_kept(was, @line) }

  claim if succeeds { records_people(event, old @line, @line) }
  claim if succeeds {
    every asked: Asked {
      is_time_on_record(asked, @line)
        == (says_of_time(asked, event) else is_time_on_record(asked, old @line))
    }
  }

  // Being cut off costs nobody the call that they're on.
  claim if event is :cut_off(who) {
    @line.size == old @line.size and every at, was in old @line {
      if was.place.caller == who.caller { @line[at].holds_on(was, old orders, orders) }
    }
  }

  // The switch repeats whatever isn't confirmed.
  claim if succeeds { ends_by_confirming(orders, event) }

  claim if succeeds { follows_advisers(old @team, @team, [event]) }
  claim gives_no_try_back(old @line, @line, [event])
  claim adds_at_back(old self, self)

  // First callbacks aside, just what can't be true is refused. No refusal changes anything.
  claim if is_impossible(event, old @line) is some(is_wrong) { fails == is_wrong }
  claim if fails { identical(self, old self) and orders == old orders }
  claim if are_quiet(old orders) { are_quiet(orders) }
  claim gives_no_turn(old @line, @line)
  claim ends_no_attempt(old @line, @line)

  match event {
    :call(call) => @take_call(call, now, edit orders)
    :callback(callback) => @take_callback(callback, policy, now, edit orders)
    :postpone(asked) => @postpone(asked, policy, now, edit orders)
    :cancel(who) => @cancel(who.caller, now, edit orders)
    :answered(which) => match @find_call(which.call) {
      some(at) => @line[at].call_answered(which.call, edit @history, now)
      // It was picked up just as we gave up on it.
      none => orders.push(:hang_up(HangUp { call: which.call }))
    }
    :ended(which) => if @find_call(which.call) is some(at) {
      @line[at].call_ended(which.call, policy.retries, now, edit orders)
    }
    :helped(who) => @finish(who.caller, now)
    :cut_off(who) => {
      at = @find(who.caller) else fail Refusal.not_in_line
      :talking(adviser, _) = @line[at].stage else fail Refusal.not_talking
      @team.end_call(adviser, false, now)
      @line[at].end_conversation_and_hold(policy.retries, now, edit orders)
    }
    :free(who) => {
      if @line.any(request => request.is_talking_to(who.adviser)) { fail Refusal.still_talking }
      @team.set_free(who.adviser, now)
    }
    :away(who) => @team.set_away(who.adviser)
  }
}

fn Desk.find(self, caller: Str) -> Size? {
  @line.find_where(request => request.place.caller == caller)
}

fn Desk.find_call(self, call: Str) -> Size? { @line.find_where(request => request.has_call(call)) }

fn Desk.owes_a_callback(self, caller: Str) -> Bool {
  @find(caller) is some(at) and @line[at].is_owed_a_callback()
}

// Returns the caller's position, which is at the back only if they had none.
fn Desk.join(edit self, caller: Str, now: Now) -> Size {
  if @find(caller) is some(at) { return at }
  @tickets_given += 1
  @line.push(Request.new(Place { caller, ticket: @tickets_given, since: now.moment }))
  @line.size - 1
}

fn Desk.take_call(edit self, call: Call, now: Now, edit orders: List<Order>) {
  claim if are_quiet(old orders) { are_quiet(orders) }
  claim keeps_stages(old @line, @line)
  claim if succeeds { records_people(:call(call), old @line, @line) }

  known = @find_call(call.call)
  if known is not none and known != @find(call.caller) { fail Refusal.call_in_use }
  at = @join(call.caller, now)
  if not @line[at].knows_call(call.call) { @end_any_conversation(at, now, edit orders) }
  @line[at].call_in(call.call, now, edit orders)
  if call.helpers is some(helpers) { @line[at].set_helpers(helpers, edit orders) }
  @confirm(at, none, edit orders)
}

fn Desk.take_callback(
  edit self,
  callback: Callback,
  policy: Policy,
  now: Now,
  edit orders: List<Order>,
) {
  claim if are_quiet(old orders) { are_quiet(orders) }
  claim keeps_stages(old @line, @line)
  claim if succeeds { records_people(:callback(callback), old @line, @line) }

  Callback { caller, phone, hours, answer_seconds, helpers, not_before, .. } = callback
  other_phone = if callback.other_phone == phone { none } else { callback.other_phone }
  contact = Contact { phone, other_phone, hours, answer_seconds }
  var contacts: List<Contact> = [contact]
  if helpers is some(named) {
    contacts.append(named.map(helper => request.contact_of(helper)))
  } else if @find(caller) is some(known) {
    contacts.append(@line[known].parties[1..].filter_map(helper => helper.contact))
  }

  // Refusing somebody who is already owed a callback would leave their old hours in force.
  soonest = earliest.find(contacts, policy.open, earliest.start(not_before, now))
  if soonest is none and not @owes_a_callback(caller) { fail Refusal.no_common_hours }
  at = @join(caller, now)
  @end_any_conversation(at, now, edit orders)
  @line[at].agree(contact, edit orders)
  @line[at].postpone(not_before)
  if helpers is some(named) { @line[at].set_helpers(named, edit orders) }
  @say_when(at, soonest, edit orders)
}

fn Desk.postpone(edit self, asked: Postpone, policy: Policy, now: Now, edit orders: List<Order>) {
  claim if are_quiet(old orders) { are_quiet(orders) }
  claim keeps_stages(old @line, @line)

  at = @find(asked.caller) else fail Refusal.not_in_line
  if not @line[at].is_owed_a_callback() { fail Refusal.not_owed }
  if @line[at].stage is :talking(_, _) { fail Refusal.put_through }
  @line[at].postpone(asked.not_before)
  @say_when(at, @line[at].earliest(policy.open, now), edit orders)
}

fn Desk.say_when(self, at: Size, soonest: LocalMinute?, edit orders: List<Order>) {
  @confirm(at, soonest, edit orders)
  if soonest is none {
    orders.push(:ask_hours(AskHours { caller: @line[at].place.caller }))
  }
}

fn Desk.confirm(self, at: Size, soonest: LocalMinute?, edit orders: List<Order>) {
  Place { caller, ticket, .. } = @line[at].place
  ahead =
    @line[..at].count(request => request.stage is not :talking(_, _) and not request.has_left())
  orders.push(:queued(Queued { caller, ticket, ahead, earliest: soonest }))
}

// If the request had been put through, it goes back to waiting at the place that it had.
fn Desk.end_any_conversation(edit self, at: Size, now: Now, edit orders: List<Order>) {
  if @line[at].stage is :talking(adviser, _) {
    @team.end_call(adviser, false, now)
    @line[at].end_conversation_and_hang_up(edit orders)
  }
}

fn Desk.cancel(edit self, caller: Str, now: Now, edit orders: List<Order>) {
  at = @find(caller) else fail Refusal.not_in_line
  @end_any_conversation(at, now, edit orders)
  @line[at].hang_up_every_call(edit orders)
  _ = @line.remove(at)
  orders.push(:canceled(Canceled { caller }))
}

fn Desk.finish(edit self, caller: Str, now: Now) {
  at = @find(caller) else fail Refusal.not_in_line
  :talking(adviser, _) = @line[at].stage else fail Refusal.not_talking
  @team.end_call(adviser, true, now)
  @history.note_help(caller, adviser)
  _ = @line.remove(at)
}
