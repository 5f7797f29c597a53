// One caller's wish for help: the people who have to be on the call, and how far it has got.
import bytes { Bytes }
import ./earliest
import ./events { Helper }
import ./history { History }
import ./hours { LocalMinute, Now, Window }
import ./orders {
  Connect, Dial, HangUp, Missed, Obstacle, Offer, Order, Release, Role, SetAside, are_quiet,
}
import ./party { Contact, OnLine, Party, Retries }
import ./phones
import ./team { Opening, Outlook }

// A phone may be answered sooner than usual, so the aim is a little after the adviser is due.
const margin = 15s

// A party is rung this long before their last chance, which could fall between two steps.
const leeway = 10s

// Tickets count up, so a lower one is an earlier place.
pub data Place { caller: Text, ticket: Size, since: Moment }

pub type Stage =
  | waiting
  | dialing(adviser: Text, is_promised: Bool)  // It's promised once its turn has come.
  | talking(adviser: Text)

// A live caller and a callback are the same thing. They differ only in whether the caller's phone
// is on the line, or has yet to be rung.
pub type Request {
  pub readonly place: Place,
  pub readonly parties: Parties,
  pub readonly stage: Stage = :waiting,
  dials: Size = 0,
  explained: Obstacle? = none,  // what the caller has been told on their present call
  // The caller's own call, if it was put through before a restart. The order may have been lost,
  // and then they're still holding on it.
  call_in_doubt: Text? = none,
  pub readonly is_inherited: Bool = false,  // The conversation began under an earlier worker.
  // The number that we dialed the caller on, if that call has ended during the conversation.
  pub readonly lost_number: Text? = none,
  pub readonly not_before: LocalMinute? = none,
}
  // No phone rings unless an adviser is set aside.
  claim every party in @parties {
    if party.leg is :ringing(_) { @stage is :dialing(_, _) }
  }

  // The caller comes first, and the rest are helpers.
  claim every at, party in @parties { (party.role is :caller) == (at == 0) }

  // Only two methods change who is needed, or their phones and hours.
  claim every method except [agree, set_helpers] { @has_same_people(old self) }

  // Only `postpone` changes the time that was asked for.
  claim every method except [postpone] { @not_before == old @not_before }

  // Nothing changes the caller's tries, or their next number, but a miss, a drop or a fresh start.
  claim every method except [call_ended, cut_off, review, miss, call_in, agree, begin_day] {
    @parties[0].has_same_misses((old @parties)[0])
  }

  // The same goes for who is out of tries, except that helpers' misses go with them.
  claim every pub method except [
    call_ended,
    cut_off,
    review,
    call_in,
    agree,
    begin_day,
    set_helpers,
  ] { phones.have_same_tries(@parties, old @parties) }

  // Only `proceed` gives it an adviser.
  claim every pub method except [proceed] { @stage is :waiting or @stage == old @stage }

  // Only a worker's end makes a conversation an inherited one.
  claim every method except [let_go] { old @is_inherited or not @is_inherited }

  // Nothing that happens to a request moves it, or takes back a callback that was promised.
  claim every method { @place == old @place }
  claim every method {
    if (old self).is_owed_a_callback() { @is_owed_a_callback() }
  }

type Parties = List<Party> where it.size >= 1

pub Request is Bytes

pub fn Request.new(take place: Place) -> Request {
  Request { place, parties: [Party.new(:caller, none)] }
}

pub spec fn Request.has_same_people(self, other: Request) -> Bool {
  @parties.size == other.parties.size and every at, party in @parties {
    party.role == other.parties[at].role and party.contact == other.parties[at].contact
  }
}

pub spec fn Request.lists(self, role: Role, contact: Contact) -> Bool {
  any party in @parties { party.role == role and party.contact == contact }
}

pub spec fn names(helpers: [Helper], role: Role, contact: Contact) -> Bool {
  any helper in helpers {
    (role is :relative) == (helper.role is :relative)
      and (role is :captioner) == (helper.role is :captioner)
      and contact.phone == helper.phone
      and contact.other_phone is none
      and contact.hours == helper.hours
      and contact.answer_seconds == helper.answer_seconds
  }
}

pub fn Request.is_owed_a_callback(self) -> Bool { @parties[0].contact is not none }

pub fn Request.earliest(self, open: Window, now: Now) -> LocalMinute? {
  earliest.find(@parties.filter_map(party => party.contact), open, earliest.start(@not_before, now))
}

// The clock shows an earlier time than the caller asked for, and they aren't on the line.
pub spec fn Request.is_too_soon(self, now: Now) -> Bool {
  @not_before is some(asked)
    and now.second < asked.number * 60
    and @parties[0].leg is not :on_line(_)
}

fn Request.is_held_back(self, now: Now) -> Bool {
  claim result == @is_too_soon(now)

  asked = @not_before else return false
  now.minute().number < asked.number and @parties[0].leg is not :on_line(_)
}

// They hung up without asking for a callback. Their place is kept in case they call again.
pub fn Request.has_left(self) -> Bool {
  @stage is :waiting and @parties[0].leg is :idle and not @is_owed_a_callback()
}

pub fn Request.adviser_set_aside(self) -> Text? {
  if @stage is :dialing(adviser, _) { adviser } else { none }
}

pub fn Request.has_call(self, call: Str) -> Bool { @parties.any(party => party.call() == call) }

// The number is ringing or answered for somebody other than a captioner.
pub spec fn Request.is_using(self, number: Str) -> Bool {
  any party in @parties {
    party.role is not :captioner and party.leg is not :idle and party.number() == number
  }
}

// Somebody other than a captioner has yet to be rung there.
pub spec fn Request.has_to_dial(self, number: Str) -> Bool {
  any party in @parties {
    party.role is not :captioner and party.leg is :idle and party.number() == number
  }
}

pub spec fn Request.has_taken(self, number: Str) -> Bool {
  @is_using(number) or (@stage is :dialing(_, _) and @has_to_dial(number))
}

pub spec fn Request.has_same_numbers(self, was: Request) -> Bool {
  @parties.size == was.parties.size
    and every at, party in @parties { party.has_same_number(was.parties[at]) }
}

pub fn Request.numbers_in_use(self) -> List<Text> {
  claim every number: Text { result.has(number) == @is_using(number) }

  @parties.filter_map(party => if party.leg is :idle { none } else { party.private_number() })
}

pub fn Request.numbers_to_dial(self) -> List<Text> {
  claim every number: Text { result.has(number) == @has_to_dial(number) }

  @parties.filter_map(party => if party.leg is :idle { party.private_number() } else { none })
}

// Whether it's the call that they were last known to be on.
pub fn Request.knows_call(self, call: Str) -> Bool { @has_call(call) or @call_in_doubt == call }

pub fn Request.call_in(edit self, call: Str, now: Now, edit orders: List<Order>) {
  claim if (old @parties)[0].call() == call {
    @parties[0].has_same_misses((old @parties)[0])
  } else {
    @parties[0].has_no_misses()
  }

  if not @has_call(call) { @explained = none }
  if @parties[0].call() == call { return }
  @hang_up(0, edit orders)
  @parties[0].call_in(call, now)
}

pub fn Request.agree(edit self, take contact: Contact, edit orders: List<Order>) {
  claim every role: Role {
    every listed: Contact {
      @lists(role, listed)
        == if role is :caller { listed == contact } else { (old self).lists(role, listed) }
    }
  }

  claim if (old @parties)[0].contact == contact {
    @parties[0].has_same_misses((old @parties)[0])
  } else {
    @parties[0].has_no_misses()
  }

  if @parties[0].leg is :ringing(_) and @parties[0].contact != contact { @hang_up(0, edit orders) }
  @parties[0].agree(contact)
}

// If that holds the request back, the next review calls off any attempt.
pub fn Request.postpone(edit self, not_before: LocalMinute?) {
  claim @not_before == not_before

  @not_before = not_before
  @parties[0].excuse()
}

// A helper who was already needed carries on as before, whether ringing or resting after a miss. A
// call goes on while anybody who is still needed shares it.
pub fn Request.set_helpers(edit self, helpers: [Helper], edit orders: List<Order>) {
  claim @parties[0] == (old @parties)[0]
  claim if @parties[0].call() is some(call) { spares(call, old orders, orders) }
  claim if are_quiet(old orders) { are_quiet(orders) }
  claim every role: Role {
    every listed: Contact {
      @lists(role, listed)
        == if role is :caller {
          (old self).lists(role, listed)
        } else {
          names(helpers, role, listed)
        }
    }
  }

  var former = copy @parties[1..], parties: List<Party> = [@parties[0]]
  for helper in helpers {
    invariant every party in parties[1..] {
      party.contact is some(contact) and names(helpers, party.role, contact)
    }

    fresh = helper_party(helper)
    if parties.any(party => is_same_person(party, fresh)) { continue }
    kept = former.find_where(party => is_same_person(party, fresh))
    parties.push(if kept is some(at) { former.remove(at) } else { fresh })
  }

  @parties = parties
  for call in phones.calls_of(former) {
    if not @has_call(call) { orders.push(:hang_up(HangUp { call })) }
  }
}

// No order to hang up the call has been added.
pub spec fn spares(call: Str, before: [Order], after: [Order]) -> Bool {
  every order in after {
    if order is :hang_up(ended) and ended.call == call { before.has(order) }
  }
}

pub fn contact_of(helper: Helper) -> Contact {
  Contact { phone: helper.phone, hours: helper.hours, answer_seconds: helper.answer_seconds }
}

fn helper_party(helper: Helper) -> Party {
  role: Role = match helper.role {
    :relative => :relative
    :captioner => :captioner
  }

  Party.new(role, contact_of(helper))
}

fn is_same_person(a: Party, b: Party) -> Bool { a.role == b.role and a.contact == b.contact }

pub fn Request.call_ended(
  edit self,
  call: Str,
  retries: Retries,
  now: Now,
  edit orders: List<Order>,
) {
  spec was = (old @parties)[0]
  claim if was.call() == call
      and was.leg is :ringing(_) | :on_line(OnLine { is_miss_if_ended: true, .. })
      and @stage is :dialing(_, _)
      and not @is_too_soon(now) {
    @parties[0].has_missed(was)
  } else {
    @parties[0].has_same_misses(was)
  }

  claim @lost_number
    == if @stage is :talking(_) and was.call() == call { was.number() } else { old @lost_number }

  at = @parties.find_where(party => party.call() == call) else return
  is_miss = @parties[at].leg is not :on_line(OnLine { is_miss_if_ended: false, .. })
  number = copy @parties[at].number()
  @forget_call(call)
  if at == 0 and @stage is :talking(_) { @lost_number = number }
  if is_miss and @stage is :dialing(_, _) and not @is_held_back(now) {
    @miss(at, number, retries, now, edit orders)
  }
}

// Ends the party's call, for everybody who shares it.
fn Request.hang_up(edit self, at: Size, edit orders: List<Order>) {
  claim @parties[at].leg is :idle
  claim every i, party in @parties { party.is_as_before((old @parties)[i]) }

  call = copy @parties[at].call() else return
  orders.push(:hang_up(HangUp { call }))
  @forget_call(call)
}

fn Request.forget_call(edit self, call: Str) {
  for edit party in @parties {
    if party.call() == call { party.forget_call() }
  }
}

fn Request.miss(
  edit self,
  at: Size,
  number: Text?,
  retries: Retries,
  now: Now,
  edit orders: List<Order>,
) {
  claim every order in orders { order is :missed(_) or (old orders).has(order) }

  retry_after = now.moment + retries.pause
  @parties[at].miss(number, retry_after)
  @count_tries(retries)
  orders.push(:missed(Missed {
    caller: @place.caller,
    role: @parties[at].role,
    retry_after,
    number,
  }))

  if @parties[at].is_out_of_tries { @withdraw_retries(number, edit orders) }
}

// The number's tries are used up, so none of this step's misses at those tries has a retry.
fn Request.withdraw_retries(self, number: Str?, edit orders: List<Order>) {
  claim every order in orders { order is :missed(_) or (old orders).has(order) }

  for edit order in orders {
    if edit order is :missed(missed)
        and missed.caller == @place.caller
        and phones.share_tries(@parties[0], missed.number, number) {
      missed.retry_after = none
    }
  }
}

fn Request.count_tries(edit self, retries: Retries) {
  claim phones.are_counted(@parties, retries)
  claim phones.count_alike(@parties, old @parties)

  for at in 0..@parties.size {
    invariant phones.count_alike(@parties, old @parties)
    invariant every done in @parties[..at] {
      done.is_out_of_tries
        == (phones.tries_of(old @parties, done.contact?.phone) >= retries.tries_per_day)
    }

    proof phones.same_tries(@parties, old @parties, @parties[at].contact?.phone)
    used = phones.tries_used(@parties, @parties[at])
    @parties[at].note_tries(used, retries)
  }
}

// Every phone that's ringing is within the hours on record, and hasn't rung for longer than
// ordered.
pub spec fn Request.rings_in_hours(self, now: Now) -> Bool {
  every party in @parties {
    if party.leg is :ringing(ringing) { party.has_agreed_to(now) and now.moment <= ringing.until }
  }
}

// While it's too soon, no adviser is kept for it, and so no phone is ringing.
pub spec fn Request.waits_until_asked(self, now: Now) -> Bool {
  @stage is not :dialing(_, _) or not @is_too_soon(now)
}

// Somebody may come to be needed at a number that already has a call, as a new helper is, or a
// caller who hangs up their own. They join it. A ring that they can't join is stopped, to be dialed
// again for all of them.
fn Request.share_calls(edit self, now: Now, edit orders: List<Order>) {
  claim if are_quiet(old orders) { are_quiet(orders) }
  claim every party in @parties {
    party.leg is :idle or any was in old @parties { was.leg == party.leg }
  }

  claim if @stage is :waiting { phones.are_shared(@parties, now) }

  for at in 0..@parties.size {
    if @parties[at].leg is not :idle { continue }
    first = phones.find_call_to(@parties, @parties[at]) else continue
    leg = copy @parties[first].leg

    // The caller isn't hung up on just because a new helper is slower.
    is_too_short = first > 0
      and leg is :ringing(ringing)
      and ringing.until - ringing.since < phones.time_needed(@parties, @parties[at])
    if not is_too_short { @parties[at].join(leg, now) }
    if @parties[at].leg is :idle and leg is :ringing(_) { @hang_up(first, edit orders) }
  }
}

// Gives up on phones that have rung for long enough, puts people on the calls that their numbers
// have, and gives up on an attempt that can't succeed.
pub fn Request.review(edit self, retries: Retries, now: Now, edit orders: List<Order>) {
  claim if are_quiet(old orders) { are_quiet(orders) }
  claim @rings_in_hours(now) and @waits_until_asked(now)
  claim phones.are_counted(@parties, retries)
  claim if (old self).has_turn() and @can_take_a_turn(now) { @stage == old @stage }
  claim if @stage is :waiting and @can_take_a_turn(now) { phones.are_shared(@parties, now) }

  // A ring of the caller's that has run out is a miss, unless the request is held back.
  spec was = (old @parties)[0]
  spec has_run_out = was.leg is :ringing(ringing) and now.moment >= ringing.until
  claim if has_run_out and not (old self).is_too_soon(now) {
    @parties[0].has_missed(was)
  } else {
    @parties[0].has_same_misses(was)
  }

  // Since the last step, misses may have been forgotten, or have gone with a helper.
  @count_tries(retries)
  if @stage is :talking(_) { return }

  // This can't wait for the check below, or a ring could count as a miss, and the caller could join
  // a helper's call.
  if @is_held_back(now) { return @call_off(edit orders) }
  for at in 0..@parties.size {
    invariant every i in 0..at {
      if @parties[i].leg is :ringing(ringing) { now.moment < ringing.until }
    }

    invariant at > 0 or @parties[0].leg == was.leg
    invariant phones.are_counted(@parties, retries)
    invariant if at > 0 and has_run_out {
      @parties[0].has_missed(was)
    } else {
      @parties[0].has_same_misses(was)
    }

    if @parties[at].leg is :ringing(ringing) and now.moment >= ringing.until {
      number = copy ringing.dialed
      @hang_up(at, edit orders)
      @miss(at, number, retries, now, edit orders)
    }
  }

  @share_calls(now, edit orders)
  if @stage is :waiting { return }
  can_go_on = not @is_held_back(now) and @parties.all(party => match party.leg {
    :idle => party.may_ring_for(phones.ring_time(@parties, party), now)
    :ringing(_) => party.may_ring_for(0s, now)
    :on_line(_) => true
  })

  // With no call left there's nothing to see through, but a turn that has come is kept.
  is_abandoned = not @has_turn() and @parties.all(party => party.leg is :idle)
  spec before = @parties
  if not can_go_on or is_abandoned { @call_off(edit orders) }

  // Hanging up changes nobody's ring time, so whoever couldn't be rung still can't be.
  prove every party in before {
    phones.need_of(@parties, party) == phones.need_of(before, party)
  } by {
    phones.same_misses(@parties, before, party.next_phone())
  }

  prove every at, party in @parties {
    phones.need_of(@parties, party) == phones.need_of(before, before[at])
  }

  prove if @is_reachable(now) {
    every party in @parties {
      if party.leg is :idle { party.may_be_rung_until(now, now.moment) }
    }
  }

  prove if not can_go_on { not @is_reachable(now) }
}

// Ends an attempt. A caller who is on the line may go on holding, with whoever shares their call.
pub fn Request.call_off(edit self, edit orders: List<Order>) {
  claim @stage is not :dialing(_, _)
  claim if are_quiet(old orders) { are_quiet(orders) }
  claim phones.have_only_hung_up(@parties, old @parties)

  if @stage is not :dialing(_, _) { return }
  for at in 0..@parties.size {
    party = @parties[at]
    if party.leg is :ringing(_) or party.call() != @parties[0].call() { @hang_up(at, edit orders) }
  }

  @stage = :waiting
  orders.push(:release(Release { caller: @place.caller }))
}

pub fn Request.hang_up_all(edit self, edit orders: List<Order>) {
  claim if are_quiet(old orders) { are_quiet(orders) }

  @call_off(edit orders)
  for at in 0..@parties.size { @hang_up(at, edit orders) }
  @stage = :waiting
}

// Goes back to waiting from a conversation. Everyone is hung up on, except a caller whom the switch
// has said, since a restart, to be holding.
pub fn Request.break_off(edit self, edit orders: List<Order>) {
  claim if are_quiet(old orders) { are_quiet(orders) }

  @leave_adviser(copy @call_in_doubt, edit orders)
}

// The same, but the caller goes on holding, with whoever shares their call. That's not so for an
// inherited conversation, since its calls may have ended while no worker was there to hear of it.
pub fn Request.cut_off(edit self, retries: Retries, now: Now, edit orders: List<Order>) {
  claim if are_quiet(old orders) { are_quiet(orders) }
  claim @holds_on(old self, old orders, orders)

  // The first drop costs nothing, and each later one is a miss on the number that was dialed.
  spec was = (old @parties)[0]
  spec is_drop = old @lost_number is not none and not old @is_inherited
  claim @parties[0].has_dropped == (is_drop or was.has_dropped)
  claim if is_drop and was.has_dropped {
    @parties[0].misses_today == was.misses_today + 1 and @parties[0].last_missed == old @lost_number
  } else {
    @parties[0].has_missed_no_more(was)
  }

  if @is_inherited { return @break_off(edit orders) }

  // This is a drop: a bad line or an answering machine, which look alike.
  if copy @lost_number is some(number) {
    if @parties[0].has_dropped { @miss(0, number, retries, now, edit orders) }
    @parties[0].note_drop()
  }

  @parties[0].hold_again(now)
  @leave_adviser(copy @parties[0].call(), edit orders)
}

// If the caller was on a call in a conversation that this worker began, they still are.
pub spec fn Request.holds_on(self, was: Request, before: [Order], after: [Order]) -> Bool {
  :on_line(had) = was.parties[0].leg else return true
  was.is_inherited
    or (@parties[0].leg is :on_line(has)
      and has.call == had.call
      and spares(had.call, before, after))
}

fn Request.leave_adviser(edit self, spared: Text?, edit orders: List<Order>) {
  if @stage is not :talking(_) { return }
  for at in 0..@parties.size {
    if @parties[at].call() != spared { @hang_up(at, edit orders) }
  }

  @call_in_doubt = none
  @lost_number = none
  @is_inherited = false
  @stage = :waiting
}

// For when the worker won't hear what becomes of the calls. Those that it dialed are hung up, and
// one that the caller made is left to the switch. A conversation goes on.
pub fn Request.let_go(edit self, edit orders: List<Order>) {
  claim if are_quiet(old orders) { are_quiet(orders) }
  claim @stage is not :dialing(_, _)

  if @parties[0].call() is some(call) and not events.is_dialed(call) {
    if @stage is :talking(_) { @call_in_doubt = call }
    @parties[0].forget_call()
  }

  if @stage is :talking(_) { @is_inherited = true } else { @hang_up_all(edit orders) }
}

pub fn Request.begin_day(edit self) {
  claim @parties[0].has_no_misses()

  for edit party in @parties { party.begin_day() }
}

// Tells a caller who is holding, once, that they'd be holding in vain.
pub fn Request.explain(edit self, obstacle: Obstacle?, edit orders: List<Order>) {
  is_holding = @stage is :waiting and @parties[0].leg is :on_line(_)
  to_explain = if is_holding { obstacle } else { none }
  if to_explain is some(reason) and to_explain != @explained {
    orders.push(:offer_callback(Offer { caller: @place.caller, reason }))
  }

  @explained = to_explain
}

// It isn't too soon, and everyone is on a call, or may be rung now for as long as any of the others
// would have to be.
spec fn Request.is_reachable(self, now: Now) -> Bool {
  not @is_too_soon(now) and every party in @parties {
    every other in @parties {
      if party.leg is :idle and other.leg is :idle {
        party.may_be_rung_until(now, now.moment + phones.need_of(@parties, other))
      }
    }
  }
}

pub spec fn Request.can_take_a_turn(self, now: Now) -> Bool {
  @stage is :dialing(_, _) or (@stage is :waiting and @is_reachable(now))
}

// It has been put through, or a free adviser is waiting while its phones ring.
pub fn Request.has_turn(self) -> Bool { @stage is :talking(_) | :dialing(_, true) }

// The quicker parties are rung later, so their hours have to last as long as the slowest one's
// ring.
pub fn Request.can_be_gathered(self, now: Now) -> Bool {
  claim result == @is_reachable(now)

  if @is_held_back(now) { return false }
  var longest = 0s
  for at, party in @parties {
    invariant longest >= 0s
    invariant every done in @parties[..at] {
      if done.leg is :idle { phones.need_of(@parties, done) <= longest }
    }

    invariant longest == 0s or any done in @parties {
      done.leg is :idle and phones.need_of(@parties, done) == longest
    }

    if party.leg is :idle { longest = max(longest, phones.time_needed(@parties, party)) }
  }

  @parties.all(party => party.leg is not :idle or party.may_ring_for(longest, now))
}

// What has to be true of a request, once a phone has been rung for it or it has been put through.
pub spec fn Request.bears_out(self, order: Order, now: Now) -> Bool {
  match order {
    :dial(dial) => dial.caller == @place.caller
      and @stage is :dialing(adviser, _)
      and adviser == dial.adviser
      and not @is_too_soon(now)
      and (any party in @parties { is_rung_by(party, dial, now) and party.role == dial.role })
      and every party in @parties {
        if party.number() == dial.phone { is_rung_by(party, dial, now) }
      }
    :connect(connection) => connection.caller == @place.caller
      and @stage is :talking(adviser)
      and adviser == connection.adviser
      and phones.are_calls_of(connection.calls, @parties)
      and (every party in @parties { party.leg is :on_line(_) })
      and (connection.kind is :callback) == connection.calls[0].starts_with(events.dialed_prefix)
    else => false
  }
}

// The order names the right phone of theirs, they aren't between tries or out of them, the whole
// ring is in their hours, and it's on record as ringing.
spec fn is_rung_by(party: Party, dial: Dial, now: Now) -> Bool {
  party.contact is some(contact)
    and (contact.phone == dial.phone or contact.other_phone == dial.phone)
    and party.is_right_to_try(dial.phone)
    and party.may_be_rung_until(now, dial.ring_until)
    and party.leg is :ringing(ringing)
    and ringing.call == dial.call
    and ringing.dialed == dial.phone
    and ringing.until == dial.ring_until
}

// Moves the request on, given the adviser whose turn it has. It's put through if everyone is ready,
// and otherwise each phone is rung when that should bring its owner there as the adviser is free.
pub fn Request.proceed(
  edit self,
  opening: Opening,
  history: History,
  now: Now,
  edit orders: List<Order>,
) {
  proved require @stage is not :waiting or phones.are_shared(@parties, now)
  proved require not @is_too_soon(now)
  claim not @is_too_soon(now)
  claim if @stage is :dialing(adviser, _) { adviser == opening.adviser }
  claim if (old self).rings_in_hours(now) { @rings_in_hours(now) }
  claim if (old self).can_take_a_turn(now) {
    @has_turn() == (opening.outlook is :free(_))
      and if @stage is :talking(adviser) { adviser == opening.adviser }
  }

  claim every order in orders {
    not order.begins_a_call() or (old orders).has(order) or @bears_out(order, now)
  }

  claim @has_same_numbers(old self)
  claim every order in orders {
    if order is :dial(dial) {
      (old orders).has(order) or not (old self).is_using(dial.phone)
    }
  }

  if opening.outlook is :free(_) and @parties.all(party => party.leg is :on_line(_)) {
    return @connect(opening.adviser, history, now, edit orders)
  }

  if @stage is :dialing(_, _) {
    @set_aside(opening, edit orders)
  } else if opening.outlook is :unknown {
    return
  }

  meeting = @meeting_time(opening.outlook, history, now)
  is_under_way =
    @stage is :dialing(_, _) or @parties.any(party => is_due(party, meeting, history, now))
  for at in 0..@parties.size {
    invariant if @stage is :dialing(adviser, is_promised) {
      adviser == opening.adviser and is_promised == (opening.outlook is :free(_))
    }

    invariant if (old self).rings_in_hours(now) { @rings_in_hours(now) }
    invariant not @is_too_soon(now)
    invariant (@stage is :talking(_)) == (old @stage is :talking(_)) or @stage is :dialing(_, _)
    invariant if @stage is :waiting { @parties == old @parties and old @stage is :waiting }
    invariant if @stage is :waiting and (old self).is_reachable(now) {
      every done in @parties[..at] { not is_due(done, meeting, history, now) }
    }

    invariant every order in orders {
      not order.begins_a_call()
        or (old orders).has(order)
        or (order is :dial(_) and @bears_out(order, now))
    }

    invariant @has_same_numbers(old self)
    invariant every order in orders {
      if order is :dial(dial) {
        (old orders).has(order) or not (old self).is_using(dial.phone)
      }
    }

    // Once anybody is rung, the others' rings are put off only as long as their hours allow.
    party = @parties[at]
    if party.leg is not :idle { continue }
    needed = phones.ring_time(@parties, party)
    is_last_chance = is_under_way and not party.may_ring_for(needed + leeway, now)
    if not (is_last_chance or is_due(party, meeting, history, now)) { continue }

    // Somebody who has proved slower than they said gets a longer ring, if their hours have room.
    generous = max(needed, history.time_to_answer(party) * 2)
    length = if phones.may_dial(@parties, party, generous, now) { generous } else { needed }
    if phones.may_dial(@parties, party, length, now) {
      @set_aside(opening, edit orders)
      @dial(at, length, now, edit orders)
    }
  }
}

// They have yet to be rung, and wouldn't pick up before the meeting if they were rung now.
fn is_due(party: Party, meeting: Moment, history: History, now: Now) -> Bool {
  party.leg is :idle and now.moment + history.time_to_answer(party) >= meeting
}

// The soonest that the adviser and every party are likely to be there together.
fn Request.meeting_time(self, outlook: Outlook, history: History, now: Now) -> Moment {
  // With a free adviser, the slowest party is rung at once.
  claim if outlook is :free(_)
      and @stage is :waiting
      and any party in @parties { party.leg is :idle } {
    any party in @parties { is_due(party, result, history, now) }
  }

  var meeting = if outlook is :due(moment) { moment + margin } else { now.moment }
  for party in @parties {
    rung_at = match party.leg {
      :idle => now.moment
      :ringing(ringing) => ringing.since
      :on_line(_) => continue
    }

    meeting = max(meeting, rung_at + history.time_to_answer(party))
  }

  meeting
}

fn Request.set_aside(edit self, opening: Opening, edit orders: List<Order>) {
  if not (@stage is :dialing(adviser, _) and adviser == opening.adviser) {
    orders.push(:set_aside(SetAside { caller: @place.caller, adviser: opening.adviser }))
  }

  @stage = :dialing(opening.adviser, opening.outlook is :free(_))
}

// Rings the party's number, for everybody who shares it.
fn Request.dial(edit self, at: Size, length: Duration, now: Now, edit orders: List<Order>) {
  proved require at < @parties.size and @parties[at].has_agreed_to(now)
  proved require every party in @parties {
    if party.number() == @parties[at].number() {
      party.leg is :idle and party.may_be_rung_until(now, now.moment + length)
    }
  }

  proved require @stage is :dialing(_, _) and not @is_too_soon(now)

  // The order names that party's phone, and the adviser who is set aside.
  claim orders.size == (old orders).size + 1
  claim orders[..orders.size - 1] == old orders and @bears_out(orders[orders.size - 1], now)
  claim every i, party in @parties {
    was = (old @parties)[i]
    party == was
      or (was.leg is :idle
        and party.number() == was.number()
        and was.number() == (old @parties)[at].number()
        and party.has_agreed_to(now)
        and party.leg is :ringing(ringing)
        and ringing.until >= now.moment)
  }

  claim orders.last() is some(:dial(order))
    and order.phone == (old @parties)[at].next_phone()
    and order.adviser == @adviser_set_aside()

  :dialing(adviser, _) = @stage else panic("an adviser is set aside before anybody is dialed")
  @dials += 1
  call = "{events.dialed_prefix}{@place.ticket}-{@dials}"
  phone = copy @parties[at].number() else panic("only somebody who has agreed to it is dialed")
  first = @parties.first_where(party => party.number() == phone) else panic("they're one of them")
  orders.push(:dial(Dial {
    call,
    phone,
    role: first.role,
    caller: @place.caller,
    adviser,
    ring_until: now.moment + length,
  }))

  for edit party in @parties {
    if party.number() == phone { party.ring(call, length, now) }
  }
}

fn Request.connect(edit self, adviser: Str, history: History, now: Now, edit orders: List<Order>) {
  proved require every party in @parties { party.leg is :on_line(_) }
  claim orders.last() is some(:connect(order)) and phones.are_calls_of(order.calls, @parties)

  :on_line(caller) = @parties[0].leg else panic("everyone is on the line")
  orders.push(:connect(Connect {
    caller: @place.caller,
    adviser,
    calls: phones.calls_of(@parties),
    kind: if events.is_dialed(caller.call) { :callback } else { :live },
    waited_seconds: now.since(@place.since).round_down(1s),
    held_seconds: now.since(caller.since).round_down(1s),
    previous_adviser: history.last_adviser(@place.caller),
  }))

  @stage = :talking(adviser)
}

pub fn Request.call_answered(edit self, call: Str, edit history: History, now: Now) {
  first = @parties.first_where(party => party.call() == call) else return

  // News that comes after the ring should have stopped says nothing about how long they took.
  if first.leg is :ringing(ringing)
      and now.moment <= ringing.until
      and first.number() is some(phone) {
    history.note_pickup(phone, now.since(ringing.since))
  }

  for edit party in @parties {
    if party.call() == call { party.pick_up(now) }
  }
}
