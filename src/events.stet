// What the switch tells the worker: one JSON object on each line, named by its field "event".
import json { Json }
import ./hours { LocalMinute, Window }

// The id of a caller, an adviser or a call, or a phone number. These are compared exactly.
pub type Name = Text where not it.is_blank(), "can't be blank"

// The worker's ids for the calls that it dials begin with this, so the switch's own may not.
pub const dialed_prefix = "out-"

pub fn is_dialed(call: Str) -> Bool { call.starts_with(dialed_prefix) }

type IncomingCall = Name where not it.starts_with(dialed_prefix), "can't begin with out-"
pub type AgreedHours = List<Window> where not it.is_empty(), "can't be empty"

// How long somebody says that they need to reach the phone.
pub type AnswerSeconds = Int where 0 <= it <= 3600

pub const usual_answer_seconds = 45

pub type Event =
  | call(Call)          // Somebody has called, and is holding.
  | callback(Callback)  // Somebody has agreed to be called back.
  | postpone(Postpone)  // Somebody who is owed a callback doesn't want it before a certain time.
  | cancel(Caller)      // They no longer need help.
  | answered(CallId)    // A call that the worker dialed was picked up.
  | ended(CallId)       // A call was hung up, busy or didn't go through.
  | helped(Caller)      // Their conversation is over, and the adviser is writing notes.
  | cut_off(Caller)     // Their conversation never began, or broke off.
  | free(Adviser)       // An adviser is ready for a caller.
  | away(Adviser)       // An adviser takes no more callers for now.

pub Event is Json { tag = :member("event") }

// In both of these, a request keeps the helpers that it had if `helpers` is left out.
pub data Call { caller: Name, call: IncomingCall, helpers: List<Helper>? = none }

pub data Callback {
  caller: Name,
  phone: Name,
  other_phone: Name? = none,  // Leaving it out removes an earlier one.
  hours: AgreedHours,
  answer_seconds: AnswerSeconds = usual_answer_seconds,
  helpers: List<Helper>? = none,
  not_before: LocalMinute? = none,  // Leaving it out clears an earlier one.
}

pub data Postpone { caller: Name, not_before: LocalMinute }

pub type HelperRole = relative | captioner

// Somebody whom a caller needs on the call.
pub data Helper {
  role: HelperRole,
  phone: Name,
  hours: AgreedHours,
  answer_seconds: AnswerSeconds = usual_answer_seconds,
}

pub data Caller { caller: Name }
pub data CallId { call: Name }
pub data Adviser { adviser: Name }

// An unknown field is refused, since a misspelled "helpers" would leave somebody off the call.
pub fn parse(line: [u8]) -> Event { json.decode_strict<Event>(line) }
