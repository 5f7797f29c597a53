// One person who has to be on a call: when they may be rung, and what their phone is doing.
import bytes { Bytes }
import ./events { AnswerSeconds }
import ./hours { Now, Window }
import ./orders { HangUp, Order, Role }

// How to reach somebody who has agreed to be rung.
pub data Contact { phone: Text, hours: List<Window>, answer_seconds: AnswerSeconds }

pub data Retries { tries_per_day: Int, pause: Duration }

pub data Ringing { call: Text, since: Moment, until: Moment }
pub data OnLine { call: Text, since: Moment, is_miss_if_ended: Bool }
pub type Leg = idle | ringing(Ringing) | on_line(OnLine)

type Rest = over | until(Moment) | until_tomorrow

pub type Party {
  pub readonly role: Role,
  pub readonly contact: Contact?,  // A caller has none until they ask for a callback.
  pub readonly leg: Leg = :idle,
  pub readonly misses_today: Size = 0,
  rest: Rest = :over,
}

pub Party is Bytes
pub OnLine is Bytes { is_miss_if_ended as "was_dialed" }

pub fn Party.new(role: Role, take contact: Contact?) -> Party { Party { role, contact } }

// Long enough for somebody who is having a slow day.
pub fn Contact.ring_time(self) -> Duration { 2s * @answer_seconds + 30s }

// Whether there's a time, while the line is open, when all of these may be rung. If there is, the
// first one is when the line opens or when somebody's hours begin.
pub fn can_meet(contacts: [Contact], open: Window) -> Bool {
  longest = contacts.map(contact => contact.ring_time()).max() else return true
  starts = [open.from] + contacts.flat_map(contact => contact.hours.map(window => window.from))
  starts.any(minute => {
    open.from <= minute < open.to
      and contacts.all(contact => hours.cover_for(contact.hours, minute * 60, longest.seconds()))
  })
}

// Each retry rings for longer, in case they were on their way when the last one stopped.
pub fn Party.ring_time(self) -> Duration {
  claim result >= 0s
  claim if @contact is some(contact) {
    result == 1s * (2 * contact.answer_seconds + 30) + 1m * @misses_today
  }

  contact = @contact else return 0s
  contact.ring_time() + 1m * @misses_today
}

pub spec fn Party.has_agreed_to(self, now: Now) -> Bool {
  @contact is some(contact) and hours.is_agreed(contact.hours, now.second)
}

pub spec fn Party.has_agreed_until(self, now: Now, until: Moment) -> Bool {
  @contact is some(contact)
    and until >= now.moment
    and hours.is_agreed_until(contact.hours, now, until)
}

// They aren't between tries, and all of the ring would be in their hours.
pub spec fn Party.may_be_rung_until(self, now: Now, until: Moment) -> Bool {
  @has_agreed_until(now, until) and (@rest is :over or (@rest is :until(end) and end <= now.moment))
}

// Whether their phone may ring from now until `length` later.
pub fn Party.may_ring_for(self, length: Duration, now: Now) -> Bool {
  claim if result { @has_agreed_to(now) }
  claim if length >= 0s { result == @may_be_rung_until(now, now.moment + length) }

  contact = @contact else return false
  is_rested = match @rest {
    :over => true
    :until(moment) => now.moment >= moment
    :until_tomorrow => false
  }

  is_rested and hours.cover_until(contact.hours, now, now.moment + length)
}

pub fn Party.call(self) -> Str? {
  match @leg {
    :idle => none
    :ringing(ringing) => ringing.call
    :on_line(on_line) => on_line.call
  }
}

pub fn Party.ring(edit self, call: Str, length: Duration, now: Now) {
  @leg = :ringing(Ringing { call, since: now.moment, until: now.moment + length })
}

pub fn Party.pick_up(edit self, now: Now) {
  if @leg is :ringing(ringing) {
    @leg = :on_line(OnLine { call: ringing.call, since: now.moment, is_miss_if_ended: true })
  }
}

// They've called us, so any other call of theirs is given up, and their misses are forgotten.
pub fn Party.call_in(edit self, call: Str, now: Now, edit orders: List<Order>) {
  if @call() == call { return }
  @hang_up(edit orders)
  @leg = :on_line(OnLine { call, since: now.moment, is_miss_if_ended: false })
  @forget_misses()
}

// Takes their newest word on where and when to ring them.
pub fn Party.agree(edit self, take contact: Contact, edit orders: List<Order>) {
  // Hanging up after asking for a callback isn't a miss.
  if @leg is :on_line(on_line) {
    @leg = :on_line(OnLine { ..on_line, is_miss_if_ended: false })
  }

  if @contact == contact { return }
  if @leg is :ringing(_) { @hang_up(edit orders) }
  @contact = contact
  @forget_misses()
}

pub fn Party.hang_up(edit self, edit orders: List<Order>) {
  if @call() is some(call) { orders.push(:hang_up(HangUp { call })) }
  @forget_call()
}

pub fn Party.forget_call(edit self) { @leg = :idle }

// Returns when they may be rung again, or none if that isn't today.
pub fn Party.miss(edit self, retries: Retries, now: Now) -> Moment? {
  @misses_today += 1
  if @misses_today >= retries.tries_per_day {
    @rest = :until_tomorrow
    return none
  }

  @rest = :until(now.moment + retries.pause)
  now.moment + retries.pause
}

pub fn Party.begin_day(edit self) {
  @misses_today = 0
  if @rest is :until_tomorrow { @rest = :over }
}

fn Party.forget_misses(edit self) {
  @misses_today = 0
  @rest = :over
}
