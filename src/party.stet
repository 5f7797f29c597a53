// One person who has to be on a call: when they may be rung, and what their phone is doing.
part party/version_1

import bytes { Bytes }
import ./events { AnswerSeconds }
import ./hours { Now, Window }
import ./orders { Role }
import ./tries { Tries }

// How to reach somebody who has agreed to be rung.
pub data Contact {
  phone: Text,
  other_phone: Text? = none,  // Only a caller may have one, and it's never the same as `phone`.
  hours: List<Window>,
  answer_seconds: AnswerSeconds,
}

pub data Ringing {
  call: Text,
  since: Moment,
  until: Moment,
  dialed: Text? = none,  // the number, which stays the same if an opening changes which is next
}

pub data OnLine {
  call: Text,
  since: Moment,
  is_miss_if_ended: Bool,
  dialed: Text? = none,  // the number, which a caller may since have replaced with another
}

pub type Leg = idle | ringing(Ringing) | on_line(OnLine)

pub type Party {
  pub readonly role: Role,
  pub readonly contact: Contact?,  // A caller has none until they ask for a callback.
  pub readonly leg: Leg = :idle,
  pub tries: Tries = Tries.new(),
}

pub Party is Bytes {
  version = 2
  fn upgrade(take old: PartyV1) -> Party { from_version_1(old) }
}

pub OnLine is Bytes { is_miss_if_ended as "was_dialed" }

pub fn Party.new(role: Role, take contact: Contact?) -> Party { Party { role, contact } }

// Long enough for somebody who is having a slow day.
pub fn Contact.first_ring_length(self) -> Duration { 2s * @answer_seconds + 30s }

// Each retry rings for longer, in case they were on their way when the last one stopped.
pub fn Party.ring_length_after(self, misses: Size) -> Duration {
  claim result >= 0s
  claim if @contact is some(contact) {
    result == 1s * (2 * contact.answer_seconds + 30) + 1m * misses
  }

  contact = @contact else return 0s
  contact.first_ring_length() + 1m * misses
}

pub spec fn Party.has_agreed_to(self, now: Now) -> Bool {
  @contact is some(contact) and hours.is_agreed(contact.hours, now.second)
}

pub spec fn Party.has_agreed_until(self, now: Now, until: Moment) -> Bool {
  @contact is some(contact)
    and until >= now.moment
    and hours.is_agreed_until(contact.hours, now, until)
}

// They aren't between tries or out of them, and all of the ring would be in their hours.
pub spec fn Party.may_be_rung_until(self, now: Now, until: Moment) -> Bool {
  @has_agreed_until(now, until)
    and not @tries.are_used_up
    and if @tries.rests_until is some(end) { end <= now.moment }
}

// Whether their phone may ring from now until `length` later.
pub fn Party.may_ring_for(self, length: Duration, now: Now) -> Bool {
  claim if result { @has_agreed_to(now) }
  claim if length >= 0s { result == @may_be_rung_until(now, now.moment + length) }

  contact = @contact else return false
  if not @tries.allow_a_ring(now) { return false }
  hours.cover_until(contact.hours, now, now.moment + length)
}

pub fn Party.call(self) -> Str? {
  match @leg {
    :idle => none
    :ringing(ringing) => ringing.call
    :on_line(on_line) => on_line.call
  }
}

pub fn Party.has_phone(self, phone: Str?) -> Bool {
  @contact is some(contact)
    and phone is some(number)
    and (contact.phone == number or contact.other_phone == number)
}

// The number for their next try. Somebody who has two is rung on the one that wasn't just missed.
pub fn Party.next_phone(self) -> Str? {
  contact = try @contact
  if contact.other_phone is some(other) and @tries.last_missed == contact.phone { return other }
  contact.phone
}

// The number that they're on, or would be rung on. It's none while they're on a call that came in,
// since that could be from any phone.
pub fn Party.number(self) -> Str? {
  match @leg {
    :idle => @next_phone()
    :ringing(ringing) => ringing.dialed
    :on_line(on_line) => on_line.dialed
  }
}

// Their number, if no other request may use it at once. A captioning service has many lines.
pub fn Party.private_number(self) -> Text? {
  if @role is :captioner { none } else { @number() }
}

pub fn Party.ring(edit self, call: Str, length: Duration, now: Now) {
  @leg =
    :ringing(Ringing { call, since: now.moment, until: now.moment + length, dialed: @next_phone() })
}

pub fn Party.pick_up(edit self, now: Now) {
  if @leg is :ringing(ringing) {
    @leg = :on_line(OnLine {
      call: ringing.call,
      since: now.moment,
      is_miss_if_ended: true,
      dialed: ringing.dialed,
    })
  }
}

// Puts them on a call that their number already has, if they may be rung for what's left of it.
pub fn Party.join(edit self, take leg: Leg, now: Now) {
  left = if leg is :ringing(ringing) { ringing.until - now.moment } else { 0s }
  if @may_ring_for(left, now) { @leg = leg }
}

// Their conversation broke off. They did come to the phone, so hanging up now isn't a miss.
pub fn Party.hold_again(edit self, now: Now) {
  if @leg is :on_line(on_line) {
    @leg = :on_line(OnLine { ..on_line, since: now.moment, is_miss_if_ended: false })
  }
}

// They've called us, so their misses are forgotten.
pub fn Party.call_in(edit self, call: Str, now: Now) {
  @leg = :on_line(OnLine { call, since: now.moment, is_miss_if_ended: false })
  @tries.start_again()
}

// Takes their newest word on where and when to ring them.
pub fn Party.agree(edit self, take contact: Contact) {
  @excuse()
  if @contact == contact { return }
  @contact = contact
  @tries.start_again()
}

// They've asked to be called back, so hanging up the call that they're on isn't a miss.
pub fn Party.excuse(edit self) {
  if @leg is :on_line(on_line) {
    @leg = :on_line(OnLine { ..on_line, is_miss_if_ended: false })
  }
}

pub fn Party.forget_call(edit self) { @leg = :idle }

// At most, they've been rung on the number that was next.
pub spec fn Party.has_same_number(self, was: Party) -> Bool {
  @role == was.role and @number() == was.number() and (@leg is not :idle or was.leg is :idle)
}

// At most, their call has ended.
pub spec fn Party.is_as_before(self, was: Party) -> Bool {
  self == was or self == Party { ..was, leg: :idle }
}
