// One caller's wish for help: the people who have to be on the call, and how far it has got.
part request/calls, request/conversation, request/dialing, request/review, request/version_1

import bytes { Bytes }
import ./earliest
import ./events { Helper }
import ./history { History }
import ./hours { LocalMinute, Now, Window }
import ./orders {
  Connect, Dial, HangUp, Obstacle, Offer, Order, Release, Role, SetAside, are_quiet,
}
import ./party { Contact, OnLine, Party }
import ./phones
import ./team { OnDuty, Outlook }
import ./tries { Retries }

// Tickets count up, so a lower one is an earlier place.
pub data Place { caller: Text, ticket: Size, since: Moment }

pub type Stage =
  | waiting
  | dialing(adviser: Text, is_promised: Bool)  // It's promised once its turn has come.
  | talking(adviser: Text, conversation: Conversation)

// It's the same stage with the same adviser, whatever has been noted about a conversation since.
pub spec fn Stage.is_still(self, was: Stage) -> Bool {
  if self is :talking(adviser, _) {
    was is :talking(former, _) and former == adviser
  } else {
    self == was
  }
}

// A live caller and a callback are the same thing. They differ only in whether the caller's phone
// is on the line, or has yet to be rung.
pub type Request {
  pub readonly place: Place,
  pub readonly parties: Parties,
  pub readonly stage: Stage = :waiting,
  dials: Size = 0,
  explained: Obstacle? = none,  // what the caller has been told on their present call
  pub readonly not_before: LocalMinute? = none,
}
  // No phone rings unless an adviser is set aside.
  claim every party in @parties {
    if party.leg is :ringing(_) { @stage is :dialing(_, _) }
  }

  // The caller comes first, and the rest are helpers.
  claim every at, party in @parties { (party.role is :caller) == (at == 0) }

  // Only two methods change who is needed, or their phones and hours.
  claim every method except [agree, set_helpers] { @has_same_people(old self) }

  // Only `postpone` changes the time that was asked for.
  claim every method except [postpone] { @not_before == old @not_before }

  // Nothing changes the caller's tries, or their next number, but a miss, a drop or a fresh start.
  claim every method except [
    call_ended,
    end_conversation_and_hold,
    review,
    give_up_on_spent_rings,
    call_in,
    agree,
    begin_day,
  ] {
    @parties[0].tries.have_same_misses_and_drop((old @parties)[0].tries)
  }

  // Anybody's record, or their being out of tries, changes only by a miss, a drop, a fresh start or
  // a change of helpers.
  claim every pub method except [
    call_ended,
    end_conversation_and_hold,
    review,
    call_in,
    agree,
    begin_day,
    set_helpers,
  ] { tries.are_untouched(@parties, old @parties) }

  // Only `proceed` gives it an adviser.
  claim every pub method except [proceed] { @stage is :waiting or @stage.is_still(old @stage) }

  // Only a worker's end makes a conversation an inherited one.
  claim every method except [hand_over_to_next_worker] {
    (old self).is_inherited() or not @is_inherited()
  }

  // Nothing that happens to a request moves it, or takes back a callback that was promised.
  claim every method { @place == old @place }
  claim every method {
    if (old self).is_owed_a_callback() { @is_owed_a_callback() }
  }

type Parties = List<Party> where it.size >= 1

pub Request is Bytes {
  version = 2
  fn upgrade(take old: RequestV1) -> Request { from_version_1(old) }
}

pub fn Request.new(take place: Place) -> Request {
  Request { place, parties: [Party.new(:caller, none)] }
}

pub spec fn Request.has_same_people(self, other: Request) -> Bool {
  @parties.size == other.parties.size and every at, party in @parties {
    party.role == other.parties[at].role and party.contact == other.parties[at].contact
  }
}

pub spec fn Request.lists(self, role: Role, contact: Contact) -> Bool {
  any party in @parties { party.role == role and party.contact == contact }
}

pub spec fn names(helpers: [Helper], role: Role, contact: Contact) -> Bool {
  any helper in helpers {
    (role is :relative) == (helper.role is :relative)
      and (role is :captioner) == (helper.role is :captioner)
      and contact.phone == helper.phone
      and contact.other_phone is none
      and contact.hours == helper.hours
      and contact.answer_seconds == helper.answer_seconds
  }
}

pub fn Request.is_owed_a_callback(self) -> Bool { @parties[0].contact is not none }

pub fn Request.earliest(self, open: Window, now: Now) -> LocalMinute? {
  earliest.find(@parties.filter_map(party => party.contact), open, earliest.start(@not_before, now))
}

// The clock shows an earlier time than the caller asked for, and they aren't on the line.
pub spec fn Request.is_too_soon(self, now: Now) -> Bool {
  @not_before is some(asked)
    and now.second < asked.number * 60
    and @parties[0].leg is not :on_line(_)
}

fn Request.is_postponed(self, now: Now) -> Bool {
  claim result == @is_too_soon(now)

  asked = @not_before else return false
  now.minute().number < asked.number and @parties[0].leg is not :on_line(_)
}

// They hung up without asking for a callback. Their place is kept in case they call again.
pub fn Request.has_left(self) -> Bool {
  // Every `queued` asks this of the whole line, and in a long one most are owed a callback.
  @stage is :waiting and not @is_owed_a_callback() and @parties[0].leg is :idle
}

pub fn Request.adviser_set_aside(self) -> Text? {
  if @stage is :dialing(adviser, _) { adviser } else { none }
}

pub fn Request.is_talking_to(self, name: Str) -> Bool {
  @stage is :talking(adviser, _) and adviser == name
}

pub fn Request.has_call(self, call: Str) -> Bool { @parties.any(party => party.call() == call) }

// The number is ringing or answered for somebody other than a captioner.
pub spec fn Request.is_using(self, number: Str) -> Bool {
  any party in @parties {
    party.role is not :captioner and party.leg is not :idle and party.number() == number
  }
}

// Somebody other than a captioner has yet to be rung there.
pub spec fn Request.has_to_dial(self, number: Str) -> Bool {
  any party in @parties {
    party.role is not :captioner and party.leg is :idle and party.number() == number
  }
}

pub spec fn Request.has_taken(self, number: Str) -> Bool {
  @is_using(number) or (@stage is :dialing(_, _) and @has_to_dial(number))
}

pub spec fn Request.has_same_numbers(self, was: Request) -> Bool {
  @parties.size == was.parties.size
    and every at, party in @parties { party.has_same_number(was.parties[at]) }
}

pub fn Request.numbers_in_use(self) -> List<Text> {
  claim every number: Text { result.has(number) == @is_using(number) }

  @parties.filter_map(party => if party.leg is :idle { none } else { party.private_number() })
}

pub fn Request.numbers_to_dial(self) -> List<Text> {
  claim every number: Text { result.has(number) == @has_to_dial(number) }

  @parties.filter_map(party => if party.leg is :idle { party.private_number() } else { none })
}

pub fn Request.call_in(edit self, call: Str, now: Now, edit orders: List<Order>) {
  claim if (old @parties)[0].call() == call {
    @parties[0].tries.have_same_misses_and_drop((old @parties)[0].tries)
  } else {
    @parties[0].tries.are_fresh()
  }

  if not @has_call(call) { @explained = none }
  if @parties[0].call() == call { return }
  @hang_up_call_of(0, edit orders)
  @parties[0].call_in(call, now)
}

pub fn Request.agree(edit self, take contact: Contact, edit orders: List<Order>) {
  claim every role: Role {
    every listed: Contact {
      @lists(role, listed)
        == if role is :caller { listed == contact } else { (old self).lists(role, listed) }
    }
  }

  claim if (old @parties)[0].contact == contact {
    @parties[0].tries.have_same_misses_and_drop((old @parties)[0].tries)
  } else {
    @parties[0].tries.are_fresh()
  }

  if @parties[0].leg is :ringing(_) and @parties[0].contact != contact {
    @hang_up_call_of(0, edit orders)
  }

  @parties[0].agree(contact)
}

// If it's now too soon, the next review calls off any attempt.
pub fn Request.postpone(edit self, not_before: LocalMinute?) {
  claim @not_before == not_before

  @not_before = not_before
  @parties[0].excuse()
}

// A helper who was already needed carries on as before, whether ringing or resting after a miss. A
// call goes on while anybody who is still needed shares it.
pub fn Request.set_helpers(edit self, helpers: [Helper], edit orders: List<Order>) {
  claim @parties[0] == (old @parties)[0]
  claim if @parties[0].call() is some(call) { spares(call, old orders, orders) }
  claim if are_quiet(old orders) { are_quiet(orders) }
  claim every role: Role {
    every listed: Contact {
      @lists(role, listed)
        == if role is :caller {
          (old self).lists(role, listed)
        } else {
          names(helpers, role, listed)
        }
    }
  }

  var former = copy @parties[1..], parties: List<Party> = [@parties[0]]
  for helper in helpers {
    invariant every party in parties[1..] {
      party.contact is some(contact) and names(helpers, party.role, contact)
    }

    fresh = helper_party(helper)
    if parties.any(party => is_same_person(party, fresh)) { continue }
    kept = former.find_where(party => is_same_person(party, fresh))
    parties.push(if kept is some(at) { former.remove(at) } else { fresh })
  }

  @parties = parties
  for call in phones.calls_of(former) {
    if not @has_call(call) { orders.push(:hang_up(HangUp { call })) }
  }
}

pub fn contact_of(helper: Helper) -> Contact {
  Contact { phone: helper.phone, hours: helper.hours, answer_seconds: helper.answer_seconds }
}

fn helper_party(helper: Helper) -> Party {
  role: Role = match helper.role {
    :relative => :relative
    :captioner => :captioner
  }

  Party.new(role, contact_of(helper))
}

fn is_same_person(a: Party, b: Party) -> Bool { a.role == b.role and a.contact == b.contact }

pub fn Request.begin_day(edit self) {
  claim @parties[0].tries.are_fresh()

  for edit party in @parties { party.tries.begin_day() }
}

// Tells a caller who is holding, once, that they'd be holding in vain.
pub fn Request.explain(edit self, obstacle: Obstacle?, edit orders: List<Order>) {
  is_holding = @stage is :waiting and @parties[0].leg is :on_line(_)
  to_explain = if is_holding { obstacle } else { none }
  if to_explain is some(reason) and to_explain != @explained {
    orders.push(:offer_callback(Offer { caller: @place.caller, reason }))
  }

  @explained = to_explain
}

// It has been put through, or a free adviser is waiting while its phones ring.
pub fn Request.has_turn(self) -> Bool { @stage is :talking(_, _) | :dialing(_, true) }
