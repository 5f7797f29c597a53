// Watches the events and the orders, and checks the rules in NOTES.md. It keeps its own books, and
// calls none of the desk's logic.
import time
import ./events { Event, Helper }
import ./hours { Window }
import ./orders { Connect, Dial, Order }

// Every phone in these tests has its ring over within this time.
const longest_ring = 15m

data Person {
  name: Text,
  ticket: Int? = none,
  phone: Text? = none,
  hours: List<Window> = [],
  helpers: List<Helper> = [],
  adviser: Text? = none,  // who is set aside, or is talking to them
  is_talking: Bool = false,
  had_turn: Bool = false,  // at the end of the last step
  rests_until: Moment = Moment.epoch(),
}

data Phone { caller: Text, is_callers: Bool, is_ringing: Bool }

pub type Referee {
  open: Window,
  line: List<Person> = [],
  phones: Map<Text, Phone> = Map(),
  on_duty: Set<Text> = Set(),
  free: Set<Text> = Set(),
  pub readonly early_dials: Int = 0,  // those that were made before the adviser was free
}

pub fn Referee.new(open: Window) -> Referee { Referee { open } }

pub fn Referee.watch(edit self, happened: [Event], given: [Order], now: Moment) {
  // A closing comes before the events of its step.
  if given.first() is some(:report(closing)) {
    owed = @line.filter(person => person.phone is not none and not person.is_talking)
    expect closing.owed.map(each_owed => each_owed.caller) == owed.map(person => person.name)
    gone = @line.filter(person => @has_left(person)).map(person => person.name)
    @line.retain(person => not gone.has(person.name))
  }

  for event in happened { @hear(event) }
  before = copy self
  for order in given { @obey(order, now) }
  @check_advisers(now)
  @check_places(before, now)
  for at in 0..@line.size { @line[at].had_turn = @has_turn(@line[at]) }
}

fn Referee.person(self, name: Str) -> edit Person {
  @line.first_where(person => person.name == name) else panic("{name} isn't in line")
}

fn Referee.join(edit self, name: Str, helpers: List<Helper>?) {
  if not @line.any(person => person.name == name) { @line.push(Person { name }) }
  @stop_talking(name)
  if helpers is some(named) { @person(name).helpers = named }
}

fn Referee.stop_talking(edit self, name: Str) {
  edit person = @person(name)
  if person.is_talking {
    (person.is_talking, person.had_turn, person.adviser) = (false, false, none)
  }
}

fn Referee.hear(edit self, event: Event) {
  match event {
    :call(call) => {
      @join(call.caller, call.helpers)
      @phones[call.call] = Phone { caller: call.caller, is_callers: true, is_ringing: false }
    }
    :callback(callback) => {
      @join(callback.caller, callback.helpers)
      @person(callback.caller).phone = callback.phone
      @person(callback.caller).hours = callback.hours
    }
    :cancel(who) => @line.retain(person => person.name != who.caller)
    :helped(who) => {
      @line.retain(person => person.name != who.caller)
      @phones.retain((_, phone) => phone.caller != who.caller)
    }
    :cut_off(who) => @stop_talking(who.caller)
    :answered(which) => if edit @phones.get(which.call) is some(phone) { phone.is_ringing = false }
    :ended(which) => _ = @phones.swap_remove(which.call)
    :free(who) => {
      @on_duty.add(who.adviser)
      @free.add(who.adviser)
    }
    :away(who) => {
      @on_duty.swap_remove(who.adviser)
      @free.swap_remove(who.adviser)
    }
  }
}

fn Referee.obey(edit self, order: Order, now: Moment) {
  match order {
    :queued(queued) => {
      edit person = @person(queued.caller)
      expect person.ticket is none or person.ticket == queued.ticket
      person.ticket = queued.ticket
    }
    :set_aside(kept) => @person(kept.caller).adviser = kept.adviser
    :release(released) => for edit person in @line {
      if person.name == released.caller { person.adviser = none }
    }
    :dial(dial) => @check_dial(dial, now)
    :hang_up(hung_up) => _ = @phones.swap_remove(hung_up.call)
    :missed(missed) => {
      edit person = @person(missed.caller)
      person.rests_until = max(person.rests_until, missed.retry_after else (now + 24h))
    }
    :connect(connection) => @check_connection(connection)
    :refused(refused) => panic("{refused.event} was refused: {refused.reason}")
    :offer_callback(_) | :ask_outcome(_) | :report(_) => {}
  }
}

fn Referee.check_dial(edit self, dial: Dial, now: Moment) {
  person = @person(dial.caller)
  helper = person.helpers.first_where(helper => helper.phone == dial.phone)
  expect helper is not none or person.phone == dial.phone
  expect is_within(helper?.hours else person.hours, now, dial.ring_until)
  expect person.adviser == dial.adviser and @on_duty.has(dial.adviser)
  expect not @phones.has(dial.call)
  if not @free.has(dial.adviser) { @early_dials += 1 }
  @phones[dial.call] = Phone { caller: dial.caller, is_callers: helper is none, is_ringing: true }
}

fn Referee.check_connection(edit self, connection: Connect) {
  expect @free.swap_remove(connection.adviser)
  expect connection.calls.size == 1 + @person(connection.caller).helpers.size
  for call in connection.calls {
    expect @phones[call].caller == connection.caller and not @phones[call].is_ringing
  }

  @person(connection.caller).adviser = connection.adviser
  @person(connection.caller).is_talking = true
}

fn Referee.check_advisers(self, now: Moment) {
  kept = @line.filter(person => not person.is_talking).filter_map(person => person.adviser)
  expect Set.of(kept).size == kept.size and kept.all(adviser => @on_duty.has(adviser))
  for _, phone in @phones {
    if phone.is_ringing { expect @person(phone.caller).adviser is not none }
  }

  // Nobody waits while an adviser has nothing to do.
  if is_within([@open], now, now) and @free.any(adviser => not kept.has(adviser)) {
    expect @line.all(person => not @is_ready(person, now) or @has_turn(person))
  }
}

// When somebody's turn comes, everyone ahead of them who could be helped has had theirs. The one
// exception is a call that was already being dialed, when there aren't advisers enough for both.
fn Referee.check_places(self, before: Referee, now: Moment) {
  dialed = before.line.count(person => person.adviser is not none and not person.is_talking)
  for at, person in @line {
    was = before.line[at]
    if not @has_turn(person) or was.had_turn { continue }
    undialed_ahead =
      before.line[..at].count(ahead => ahead.adviser is none and not @has_left(ahead))
    if was.adviser is not none and dialed + undialed_ahead > @on_duty.size { continue }
    expect @line[..at].all(ahead => not @is_ready(ahead, now) or @has_turn(ahead))
  }
}

fn Referee.has_turn(self, person: Person) -> Bool {
  person.is_talking or (person.adviser is some(adviser) and @free.has(adviser))
}

fn Referee.is_on_line(self, person: Person) -> Bool {
  @phones.any(
    (_, phone) => phone.caller == person.name and phone.is_callers and not phone.is_ringing
  )
}

fn Referee.has_left(self, person: Person) -> Bool {
  person.phone is none and person.adviser is none and not @is_on_line(person)
}

fn Referee.is_ready(self, person: Person, now: Moment) -> Bool {
  now >= person.rests_until
    and (@is_on_line(person) or is_within(person.hours, now, now + longest_ring))
    and person.helpers.all(helper => is_within(helper.hours, now, now + longest_ring))
}

fn is_within(agreed: [Window], from: Moment, to: Moment) -> Bool {
  midnight = time.date(from).start_of_day()
  agreed.any(window => midnight + 1m * window.from <= from and to < midnight + 1m * window.to)
}
