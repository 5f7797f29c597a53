// Watches the events and the orders, and checks the rules in README.md and NOTES.md. It keeps its
// own books, and calls none of the desk's logic. Its local time is UTC.
import json
import time
import ./desk { Policy }
import ./events { Callback, Event, Helper }
import ./hours { LocalMinute, Window }
import ./orders { Connect, Dial, Order, Role }
import ./party { Contact }

// A call. Each party who shares it has a copy.
data Phone {
  call: Text,
  number: Text? = none,        // if it was dialed
  held_since: Moment? = none,  // if they've been holding since they were cut off
  ring_length: Duration = 0s,
  rings_until: Moment? = none,
  is_miss_if_ended: Bool = false,
}

// A caller or a helper.
data Party {
  role: Role,
  contact: Contact? = none,
  phone: Phone? = none,
  misses: Int = 0,
  drops: Int = 0,
  is_other_next: Bool = false,
  rests_until: Moment = Moment.epoch(),
}

data Person {
  name: Text,
  ticket: Int,
  parties: List<Party> = [Party { role: :caller }],
  not_before: LocalMinute? = none,
  adviser: Text? = none,  // who is set aside, or is talking to them
  is_talking: Bool = false,
  talked_through_restart: Bool = false,
  call_in_doubt: Text? = none,   // their own, which was put through before a restart
  had_turn: Bool = false,        // at the end of the last step
  put_through_on: Text? = none,  // the number, if the caller was dialed for this conversation
}

// A `missed` order, and the number that it's about.
data Miss { caller: Text, role: Role, number: Text, retry_after: Moment? }

// The orders that the present step has to give.
data Due {
  tickets: List<(Text, Int, Int?)> = [],  // each with the number of its `earliest`
  unsuited: List<Text> = [],              // the callers who have to be asked for other hours
  cancellations: List<Text> = [],
  hang_ups: List<Text> = [],
  misses: List<Miss> = [],
  refusals: List<Text> = [],
  questions: List<Text> = [],  // the callers whose outcome has to be asked for
}

pub type Referee {
  policy: Policy,
  line: List<Person> = [],
  tickets: Int = 0,
  open_day: time.Date? = none,
  on_duty: Set<Text> = Set(),
  free: Set<Text> = Set(),
  due: Due = Due {},
  // who had to wait for a number, as this step's turns were given
  waiting_for_number: Set<Text> = Set(),
  pub readonly early_dials: Int = 0,        // those that were made before the adviser was free
  pub readonly other_dials: Int = 0,        // those to a caller's other phone
  pub readonly later_drops: Int = 0,        // those that were misses
  pub readonly withdrawn_retries: Int = 0,  // misses that came with the last of the same tries
  pub readonly clashes: Int = 0,            // attempts that came to need somebody else's number
  // Callers who could have joined a helper's call, until a ring ran out with their last try.
  pub readonly joins_lost_to_last_try: Int = 0,
  // Attempts that came to need a number, and went ahead because the one that had it ended.
  pub readonly numbers_freed_in_time: Int = 0,
}

pub fn Referee.new(policy: Policy) -> Referee { Referee { policy } }

pub fn Referee.watch(edit self, happened: [Event], given: [Order], now: Moment) {
  @follow_calendar(given, now)
  for event in happened {
    if @is_wrong(event, now) { @due.refusals.push(json.encode(event)) } else { @hear(event, now) }
  }

  for at in 0..@line.size { @share_calls(at, now) }
  before = copy self
  turns = given.find_where(order => order is :set_aside(_) | :dial(_) | :connect(_)) else given.size
  for order in given[..turns] { @obey(order, now) }
  @find_waiting_for_number(before, now)
  for order in given[turns..] { @obey(order, now) }
  @check_numbers()
  @check_misses(given)
  expect @due == Due {}
  @check_advisers(now)
  @check_places(before, now)
  @check_turns(before, now)
  @count_freed_numbers(before, now)
  for at in 0..@line.size { @line[at].had_turn = @has_turn(@line[at]) }
}

// A new worker knows of no adviser and of nobody holding, and ends the calls that were dialed.
pub fn Referee.watch_restart(edit self, given: [Order], now: Moment) {
  (@on_duty, @free) = (Set(), Set())
  for at in 0..@line.size {
    if @line[at].parties[0].phone is some(phone) and not phone.call.starts_with("out-") {
      if @line[at].is_talking { @line[at].call_in_doubt = phone.call }
      @line[at].parties[0].phone = none
    }

    if @line[at].is_talking {
      @due.questions.push(@line[at].name)
      @line[at].talked_through_restart = true
      continue
    }

    for index in 0..@line[at].parties.size { @must_hang_up(at, index) }
  }

  for order in given { @obey(order, now) }
  expect @due == Due {}
  @check_advisers(now)
}

// A closing comes before the events of its step.
fn Referee.follow_calendar(edit self, given: [Order], now: Moment) {
  today = if is_within([@policy.open], now, now) { some(time.date(now)) } else { none }
  has_closed = @open_day is not none and @open_day != today
  expect given.count(order => order is :report(_)) == if has_closed { 1 } else { 0 }
  if has_closed {
    owed = @line.filter(person => person.is_owed() and not person.is_talking)
    expect given[0] is :report(closing)
      and closing.owed.map(each_owed => (each_owed.caller, each_owed.earliest?.number))
        == owed.map(person => (person.name, @earliest(person, now)))
    @line.retain(person => not person.has_left())
  }

  if today is not none and today != @open_day {
    for at in 0..@line.size {
      (person, policy) = (copy @line[at], copy @policy)
      for edit member in @line[at].parties {
        if not person.has_tries(member, policy) { member.rests_until = Moment.epoch() }
        (member.misses, member.drops, member.is_other_next) = (0, 0, false)
      }
    }
  }

  @open_day = today
}

fn Referee.find(self, name: Str) -> Size? { @line.find_where(person => person.name == name) }

fn Referee.position(self, name: Str) -> Size { @find(name) else panic("{name} isn't in line") }

// The positions of the person, and of the first party who is on it.
fn Referee.find_call(self, call: Str) -> (Size, Size)? {
  for at, person in @line {
    if person.parties.find_where(member => member.phone?.call == call) is some(index) {
      return (at, index)
    }
  }

  none
}

// Whether the event has to be refused. The books are then left as they are.
fn Referee.is_wrong(self, event: Event, now: Moment) -> Bool {
  match event {
    :call(call) => @find_call(call.call) is some((at, _)) and @line[at].name != call.caller
    :callback(callback) => not (@find(callback.caller) is some(at) and @line[at].is_owed())
      and @earliest(@asking(callback), now) is none
    :postpone(asked) =>
      not (@find(asked.caller) is some(at) and @line[at].is_owed() and not @line[at].is_talking)
    :cancel(who) => @find(who.caller) is none
    :helped(who) | :cut_off(who) => not (@find(who.caller) is some(at) and @line[at].is_talking)
    :free(who) => @line.any(person => person.is_talking and person.adviser == who.adviser)
    :answered(_) | :ended(_) | :away(_) => false
  }
}

// The caller as they would be, if their callback were taken.
fn Referee.asking(self, callback: Callback) -> Person {
  var parties: List<Party> = [Party { role: :caller, contact: contact_in(callback) }]
  if callback.helpers is some(named) {
    parties.append(named.map(as_party))
  } else if @find(callback.caller) is some(at) {
    parties.append(@line[at].parties[1..])
  }

  Person { name: callback.caller, ticket: 0, parties, not_before: callback.not_before }
}

// Tries each minute of a week, after which the hours repeat. No test here gives a later date.
fn Referee.earliest(self, person: Person, now: Moment) -> Int? {
  contacts = person.parties.filter_map(member => member.contact)
  ring = 2s * (contacts.map(contact => contact.answer_seconds).max() else 0) + 30s
  from = max(now.seconds() / 60, person.not_before?.number else 0)
  for minute in from..from + 7 * 1440 {
    start = Moment.from_seconds(minute * 60)
    if is_within([@policy.open], start, start)
        and contacts.all(contact => is_within(contact.hours, start, start + ring)) {
      return minute
    }
  }

  none
}

fn Referee.must_say_when(edit self, at: Size, now: Moment) {
  person = copy @line[at]
  earliest = @earliest(person, now)
  @due.tickets.push((person.name, person.ticket, earliest))
  if earliest is none { @due.unsuited.push(person.name) }
}

fn contact_in(callback: Callback) -> Contact {
  Callback { phone, other_phone, hours, answer_seconds, .. } = callback
  if other_phone == phone { return Contact { phone, hours, answer_seconds } }
  Contact { phone, other_phone, hours, answer_seconds }
}

fn Referee.hear(edit self, event: Event, now: Moment) {
  match event {
    :call(call) => {
      at = @join(call.caller, call.helpers)
      @due.tickets.push((call.caller, @line[at].ticket, none))
      if @find_call(call.call) is none {
        if @line[at].call_in_doubt != call.call { @stop_talking(at) }
        @must_hang_up(at, 0)
        contact = @line[at].parties[0].contact
        @line[at].parties[0] = Party { role: :caller, contact, phone: Phone { call: call.call } }
      }
    }
    :callback(callback) => {
      at = @join(callback.caller, callback.helpers)
      @stop_talking(at)
      @agree(at, contact_in(callback))
      @line[at].not_before = callback.not_before
      @must_say_when(at, now)
    }
    :postpone(asked) => {
      at = @position(asked.caller)
      @line[at].not_before = asked.not_before
      edit caller = @line[at].parties[0]
      if caller.is_on_line() and edit caller.phone is some(phone) { phone.is_miss_if_ended = false }
      @must_say_when(at, now)
    }
    :cancel(who) => {
      at = @position(who.caller)
      for index in 0..@line[at].parties.size { @must_hang_up(at, index) }
      _ = @line.remove(at)
      @due.cancellations.push(who.caller)
    }
    :helped(who) => _ = @line.remove(@position(who.caller))
    :cut_off(who) => @cut_off(@position(who.caller), now)
    :answered(which) => if @find_call(which.call) is some((at, _)) {
      for edit member in @line[at].parties {
        if edit member.phone is some(phone) and phone.call == which.call {
          phone.rings_until = none
        }
      }
    } else {
      @due.hang_ups.push(which.call)
    }
    :ended(which) => if @find_call(which.call) is some((at, index)) {
      phone = @line[at].end_call(index)
      is_attempt = @line[at].is_dialed() and not @line[at].is_put_off(now)
      if phone?.is_miss_if_ended == true and is_attempt { @miss(at, index, phone?.number, now) }
    }
    :free(who) => {
      @on_duty.add(who.adviser)
      @free.add(who.adviser)
    }
    :away(who) => {
      @on_duty.swap_remove(who.adviser)
      @free.swap_remove(who.adviser)
    }
  }
}

fn Referee.join(edit self, name: Str, helpers: List<Helper>?) -> Size {
  if @find(name) is none {
    @tickets += 1
    @line.push(Person { name, ticket: @tickets })
  }

  at = @position(name)
  named = helpers else return at
  var parties: List<Party> = [@line[at].parties[0]]
  for helper in named {
    fresh = as_party(helper)
    parties.push_unique(@line[at].parties.first_where(member => member.is_same(fresh)) else fresh)
  }

  for index in 0..@line[at].parties.size {
    call = copy @line[at].parties[index].phone?.call
    if not parties.any(member => member.phone?.call == call) { @must_hang_up(at, index) }
  }

  @line[at].parties = parties
  at
}

fn as_party(helper: Helper) -> Party {
  Helper { role, phone, hours, answer_seconds } = helper
  Party {
    role: if role is :relative { :relative } else { :captioner },
    contact: Contact { phone, hours, answer_seconds },
  }
}

fn Referee.agree(edit self, at: Size, contact: Contact) {
  caller = copy @line[at].parties[0]
  if caller.contact != contact {
    if not caller.is_on_line() { @must_hang_up(at, 0) }
    @line[at].parties[0] = Party { role: :caller, contact }
  }

  if caller.is_on_line() and caller.phone is some(phone) {
    @line[at].parties[0].phone = Phone { ..phone, is_miss_if_ended: false }
  }
}

// The caller goes on holding, with whoever shares their call. If we dialed it and it has ended,
// that's a drop.
fn Referee.cut_off(edit self, at: Size, now: Moment) {
  if @line[at].talked_through_restart { return @stop_talking(at) }
  if edit @line[at].parties[0].phone is some(phone) {
    (phone.held_since, phone.is_miss_if_ended) = (now, false)
  } else if copy @line[at].put_through_on is some(number) {
    @line[at].parties[0].drops += 1
    if @line[at].parties[0].drops > 1 {
      @miss(at, 0, number, now)
      @later_drops += 1
    }
  }

  @stop_talking(at, copy @line[at].parties[0].phone?.call)
}

fn Referee.stop_talking(edit self, at: Size, holding_on: Text? = none) {
  if not @line[at].is_talking { return }
  spared = @line[at].call_in_doubt.take() else holding_on
  for index in 0..@line[at].parties.size {
    if @line[at].parties[index].phone?.call != spared { @must_hang_up(at, index) }
  }

  edit person = @line[at]
  (person.is_talking, person.had_turn, person.adviser) = (false, false, none)
  person.talked_through_restart = false
}

// Whoever is needed at a number that already has a call is on that call, if they may be rung. A
// ring that doesn't suit them has to stop, but isn't too short for a helper if it's the caller's.
fn Referee.share_calls(edit self, at: Size, now: Moment) {
  if @line[at].is_talking { return }

  // Every call has to end if the request is put off, and none is a miss.
  if @line[at].is_put_off(now) {
    for index in 0..@line[at].parties.size { @must_hang_up(at, index) }
  }

  caller_had_tries = @line[at].has_tries(@line[at].parties[0], @policy)

  // A ring that has run out comes first, since it may have used the last of somebody's tries.
  for index in 0..@line[at].parties.size {
    phone = copy @line[at].parties[index].phone else continue
    if phone.rings_until is some(until) and now >= until {
      @must_hang_up(at, index)
      @miss(at, index, phone.number, now)
    }
  }

  for index in 0..@line[at].parties.size {
    person = copy @line[at]
    member = person.parties[index]
    if member.phone is not none { continue }
    first = person.find_number(member.next_number() else continue) else continue
    phone = person.parties[first].phone else panic("that number has a call")
    if index == 0 and caller_had_tries and not person.has_tries(member, @policy) {
      @joins_lost_to_last_try += 1
    }

    until = phone.rings_until else {
      if @may_ring(person, member, now, now) { @line[at].parties[index].phone = phone }
      continue
    }

    is_long_enough = first == 0 or phone.ring_length >= person.own_ring_length(member)
    if is_long_enough and @may_ring(person, member, now, until) {
      @line[at].parties[index].phone = phone
    } else {
      @must_hang_up(at, first)
    }
  }
}

fn Referee.must_hang_up(edit self, at: Size, index: Size) {
  if @line[at].end_call(index) is some(phone) { @due.hang_ups.push(phone.call) }
}

fn Referee.miss(edit self, at: Size, index: Size, dialed: Text?, now: Moment) {
  number = dialed else panic("only a call that was dialed is missed")
  edit member = @line[at].parties[index]
  member.misses += 1
  member.is_other_next = member.numbers().size == 2 and number == member.numbers()[0]
  member.rests_until = now + @policy.retries.pause
  person = copy @line[at]
  missed = person.parties[index]
  @due.misses.push(Miss {
    caller: person.name,
    role: missed.role,
    number,
    retry_after: missed.rests_until,
  })

  if person.has_tries(missed, @policy) { return }
  spent = @due.misses.size - 1
  for position, edit miss in @due.misses {
    if miss.caller != person.name or not person.drawing_with(number).has(miss.number) { continue }
    if position < spent and miss.retry_after is not none { @withdrawn_retries += 1 }
    miss.retry_after = none
  }
}

// This waits for the end of the step, since a later miss can take away an earlier one's retry.
fn Referee.check_misses(edit self, given: [Order]) {
  told = given.filter_map(order => {
    :missed(missed) = order else return none
    some((missed.caller, missed.role, missed.retry_after))
  })

  expect told == @due.misses.map(miss => (miss.caller, miss.role, miss.retry_after))
  @due.misses.clear()
}

fn Referee.obey(edit self, order: Order, now: Moment) {
  match order {
    :queued(queued) =>
      expect @due.tickets.remove(0) == (queued.caller, queued.ticket, queued.earliest?.number)
    :ask_hours(asked) => expect @due.unsuited.remove(0) == asked.caller
    :canceled(canceled) => expect @due.cancellations.remove(0) == canceled.caller
    :set_aside(kept) => @line[@position(kept.caller)].adviser = kept.adviser
    :release(released) => if @find(released.caller) is some(at) {
      (@line[at].adviser, @line[at].had_turn) = (none, false)
    }
    :dial(dial) => @check_dial(dial, now)
    :hang_up(hung_up) => @check_hang_up(hung_up.call)
    :connect(connection) => @check_connection(connection, now)
    :refused(refused) => expect @due.refusals.remove(0) == refused.event
    :ask_outcome(talk) => expect @due.questions.remove(0) == talk.caller
    :missed(_) | :offer_callback(_) | :report(_) => {}
  }
}

fn Referee.check_dial(edit self, dial: Dial, now: Moment) {
  at = @position(dial.caller)
  expect @line[at].adviser == dial.adviser and @on_duty.has(dial.adviser)
  expect @find_call(dial.call) is none and not @line[at].is_put_off(now)
  if not @free.has(dial.adviser) { @early_dials += 1 }

  // The number has no call yet, and this one is for everybody there who isn't on another.
  person = copy @line[at]
  if dial.role is :caller and person.parties[0].is_other_next { @other_dials += 1 }
  expect person.find_number(dial.phone) is none
  expect person.parties.first_where(member => member.awaits(dial.phone))?.role == dial.role
  for index, member in person.parties {
    if not member.awaits(dial.phone) { continue }
    expect member.role is :captioner or not @is_anothers(dial.phone, person)
    expect dial.ring_until >= now + person.own_ring_length(member)
    expect @may_ring(person, member, now, dial.ring_until)
    @line[at].parties[index].phone = Phone {
      call: dial.call,
      number: dial.phone,
      ring_length: dial.ring_until - now,
      rings_until: dial.ring_until,
      is_miss_if_ended: true,
    }
  }
}

fn Referee.check_hang_up(edit self, call: Str) {
  if @due.hang_ups.find_where(due => due == call) is some(found) {
    _ = @due.hang_ups.remove(found)
    return
  }

  (at, index) = @find_call(call) else panic("there's no call {call} to hang up")
  expect index > 0 or not @line[at].parties[0].is_on_line()
  _ = @line[at].end_call(index)
}

fn Referee.check_connection(edit self, connection: Connect, now: Moment) {
  expect @free.swap_remove(connection.adviser)
  edit person = @line[@position(connection.caller)]
  expect person.parties.all(member => member.is_on_line())
  expect connection.calls == Set.of(person.parties.filter_map(member => member.phone?.call)).keys()
  expect (connection.kind is :callback) == connection.calls[0].starts_with("out-")
  if person.parties[0].phone?.held_since is some(since) {
    expect connection.held_seconds.seconds() == max(now - since, 0s).seconds()
  }

  (person.adviser, person.is_talking) = (connection.adviser, true)
  person.put_through_on = person.parties[0].phone?.number
}

fn Referee.is_anothers(self, number: Str, person: Person) -> Bool {
  @line.any(other => other.name != person.name and other.has_taken(number))
}

fn Referee.needs_anothers(self, person: Person) -> Bool {
  person.numbers_to_dial().any(number => @is_anothers(number, person))
}

// Whether the attempt would go on if no other request needed its numbers.
fn Referee.may_go_on(self, person: Person, now: Moment) -> Bool {
  (person.had_turn or person.parties.any(member => member.phone is not none))
    and not person.is_put_off(now)
    and person.parties.all(member => {
      there = person.parties.filter(
        other => other.phone is none and other.next_number() == member.next_number()
      )
      ring = if member.phone is none {
        there.map(other => person.own_ring_length(other)).max()
      } else {
        none
      }

      member.is_on_line() or @may_ring(person, member, now, now + (ring else 0s))
    })
}

// The callers whose attempts need another's number, once those that end anyway have ended.
fn Referee.clashing(self, now: Moment) -> List<Text> {
  var books = copy self
  for edit person in books.line {
    if not person.is_dialed() or @may_go_on(person, now) { continue }
    held = if person.parties[0].is_on_line() { copy person.parties[0].phone?.call } else { none }
    person.adviser = none
    for edit member in person.parties {
      if member.phone?.call != held { member.phone = none }
    }
  }

  books.line
    .filter(person => person.is_dialed() and books.needs_anothers(person))
    .map(person => person.name)
}

// A request waits if its attempt has just ended over a number, if another has one of its numbers,
// or if an earlier one that needn't wait wants one too.
fn Referee.find_waiting_for_number(edit self, before: Referee, now: Moment) {
  var waiting_for_number = Set<Text>(), wanted = Set<Text>()
  clashing = before.clashing(now)
  for person in @line {
    if person.adviser is not none { continue }
    if clashing.has(person.name) {
      waiting_for_number.add(person.name)
    } else if @may_gather(person, now) {
      numbers = person.numbers_to_dial()
      if @needs_anothers(person) or numbers.any(number => wanted.has(number)) {
        waiting_for_number.add(person.name)
      } else {
        wanted.extend(numbers)
      }
    }
  }

  @waiting_for_number = waiting_for_number
  @clashes += clashing.size
}

fn Referee.count_freed_numbers(edit self, before: Referee, now: Moment) {
  for at, was in before.line {
    has_gone_ahead = was.is_dialed() and @line[at].adviser is not none
    if has_gone_ahead and before.needs_anothers(was) and not before.clashing(now).has(was.name) {
      @numbers_freed_in_time += 1
    }
  }
}

// No adviser is kept for somebody who would have to dial a number that's another's.
fn Referee.check_numbers(self) {
  for person in @line {
    if person.is_dialed() {
      expect not (@waiting_for_number.has(person.name) or @needs_anothers(person))
    }
  }
}

fn Referee.check_advisers(self, now: Moment) {
  kept = @line.filter(person => person.is_dialed()).filter_map(person => person.adviser)
  expect Set.of(kept).size == kept.size and kept.all(adviser => @on_duty.has(adviser))
  for person in @line {
    expect not (person.is_dialed() and person.is_put_off(now))
    for member in person.parties {
      until = member.phone?.rings_until else continue
      expect person.is_dialed() and now < until and @may_ring(person, member, now, now)
    }
  }

  // Nobody waits while an adviser has nothing to do.
  if @open_day is not none and @free.any(adviser => not kept.has(adviser)) {
    expect @line.all(person => not @is_passed_over(person, now))
  }
}

// When somebody's turn comes, everyone ahead of them who could be helped has had theirs. The one
// exception is a call that was already being dialed, when there aren't advisers enough for both.
// So nobody is dialed early unless there are enough.
fn Referee.check_places(self, before: Referee, now: Moment) {
  dialed = @line.count(person => person.is_dialed())
  served = @line.count(person => person.is_talking) - before.line.count(person => person.is_talking)
  for at, person in @line {
    if person.adviser is none or person.had_turn { continue }
    undialed_ahead = @line[..at].count(ahead => ahead.adviser is none and @is_ready(ahead, now))
    are_enough = dialed + served + undialed_ahead <= @on_duty.size
    if before.line[at].adviser is none { expect are_enough }
    if @has_turn(person) and are_enough {
      expect not @line[..at].any(ahead => @is_passed_over(ahead, now))
    }
  }
}

// Whoever loses a turn, and could still be helped, doesn't lose it to anybody behind them.
fn Referee.check_turns(self, before: Referee, now: Moment) {
  for at, person in @line {
    if not (before.line[at].had_turn and @is_passed_over(person, now)) { continue }
    for later in at + 1..@line.size {
      expect before.line[later].is_talking or not @has_turn(@line[later])
    }
  }
}

fn Referee.has_turn(self, person: Person) -> Bool {
  person.is_talking or (person.adviser is some(adviser) and @free.has(adviser))
}

fn Referee.is_passed_over(self, person: Person, now: Moment) -> Bool {
  not @has_turn(person) and (person.is_dialed() or @is_ready(person, now))
}

fn Referee.is_ready(self, person: Person, now: Moment) -> Bool {
  @may_gather(person, now) and not @waiting_for_number.has(person.name)
}

// Everyone who has yet to be rung may be, for as long as the slowest of them needs.
fn Referee.may_gather(self, person: Person, now: Moment) -> Bool {
  to_ring = person.parties.filter(member => member.phone is none)
  longest = to_ring.map(member => person.own_ring_length(member)).max() else 0s
  not person.is_put_off(now)
    and to_ring.all(member => @may_ring(person, member, now, now + longest))
}

fn Referee.may_ring(self, person: Person, member: Party, now: Moment, until: Moment) -> Bool {
  member.contact is some(contact)
    and person.has_tries(member, @policy)
    and now >= member.rests_until
    and is_within(contact.hours, now, until)
}

fn Person.is_owed(self) -> Bool { @parties[0].contact is not none }
fn Person.is_dialed(self) -> Bool { @adviser is not none and not @is_talking }

fn Person.is_put_off(self, now: Moment) -> Bool {
  @not_before is some(asked)
    and now < Moment.from_seconds(asked.number * 60)
    and not @parties[0].is_on_line()
}

fn Person.has_left(self) -> Bool {
  not @is_owed() and @adviser is none and @parties[0].phone is none
}

// Those that aren't for a captioner alone.
fn Person.numbers_to_dial(self) -> List<Text> {
  to_ring = @parties.filter(member => member.phone is none and member.role is not :captioner)
  to_ring.filter_map(member => member.next_number())
}

fn Person.has_taken(self, number: Str) -> Bool {
  @parties.any(member => member.role is not :captioner and member.phone?.number == number)
    or (@is_dialed() and @numbers_to_dial().has(number))
}

// The first party who is on a call that was dialed to the number.
fn Person.find_number(self, number: Str) -> Size? {
  @parties.find_where(member => member.phone?.number == number)
}

// Takes the party's call from everybody who is on it.
fn Person.end_call(edit self, index: Size) -> Phone? {
  ended = try copy @parties[index].phone
  for edit member in @parties {
    if member.phone?.call == ended.call { member.phone = none }
  }

  ended
}

// The misses of everybody who has any of the numbers.
fn Person.misses_on(self, numbers: [Text]) -> Int {
  @parties.filter(other => other.numbers().any(own => numbers.has(own))).sum(other => other.misses)
}

// The numbers that draw on the same tries as this one.
fn Person.drawing_with(self, number: Str) -> List<Text> {
  callers = @parties[0].numbers()
  if callers.has(number) { callers } else { [number] }
}

// It goes by the misses on the books, and not by who made the last of them.
fn Person.has_tries(self, member: Party, policy: Policy) -> Bool {
  number = member.contact?.phone else return true
  @misses_on(@drawing_with(number)) < policy.retries.tries_per_day
}

fn Person.own_ring_length(self, member: Party) -> Duration {
  misses = @misses_on([member.next_number() else return 30s])
  2s * (member.contact?.answer_seconds else 0) + 30s + 1m * misses
}

fn Party.numbers(self) -> List<Text> {
  contact = @contact else return []
  if contact.other_phone is some(other) { [contact.phone, other] } else { [contact.phone] }
}

fn Party.next_number(self) -> Text? {
  @numbers().get(if @is_other_next { 1 } else { 0 })
}

fn Party.awaits(self, number: Str) -> Bool { @phone is none and @next_number() == number }
fn Party.is_same(self, other: Party) -> Bool { @role == other.role and @contact == other.contact }
fn Party.is_on_line(self) -> Bool { @phone is some(phone) and phone.rings_until is none }

fn is_within(agreed: [Window], from: Moment, to: Moment) -> Bool {
  every minute in from.seconds() / 60..=to.seconds() / 60 {
    agreed.any(window => window.from <= minute % 1440 < window.to and is_on(window, minute / 1440))
  }
}

fn is_on(window: Window, day: Int) -> Bool {
  match window.days {
    :daily => true
    :dated(only) => day == only
    :weekly(first, last) => {
      weekday = time.Date.from_day_number(day).weekday() - 1
      if first <= last { first <= weekday <= last } else { not (last < weekday < first) }
    }
  }
}
