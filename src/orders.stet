// What the worker tells the switch: one JSON object on each line, named by its field "order".
import json { Json }
import time
import ./hours { LocalMinute }
import ./report { Report }

pub type Order =
  | queued(Queued)       // A call, a callback or a postponement has been recorded.
  | ask_hours(AskHours)  // That callback has no time that suits everyone.
  | canceled(Canceled)   // A cancellation has been recorded.
  | set_aside(SetAside)  // This adviser is now the one who is kept for the caller.
  | release(Release)     // No adviser is kept for the caller any more.
  | dial(Dial)
  | hang_up(HangUp)
  | missed(Missed)         // Somebody who was dialed didn't come to the phone, or didn't stay.
  | offer_callback(Offer)  // The caller is holding, and can't be put through for now.
  | connect(Connect)
  | refused(Refused)   // An event was ignored.
  | ask_outcome(Talk)  // After a restart: send `helped` or `cut_off` once this call is over.
  | report(Report)

pub Order is Json { tag = :member("order") }

pub spec fn Order.begins_a_call(self) -> Bool { self is :dial(_) | :connect(_) }

// Nobody is rung or put through.
pub spec fn are_quiet(orders: [Order]) -> Bool {
  every order in orders { not order.begins_a_call() }
}

pub type Role = caller | relative | captioner

// `earliest` is none after a `call`, or if no time suits everyone.
pub data Queued { caller: Text, ticket: Int, ahead: Int, earliest: LocalMinute? = none }

pub data AskHours { caller: Text }
pub data Canceled { caller: Text }
pub data SetAside { caller: Text, adviser: Text }
pub data Release { caller: Text }

pub data Dial {
  call: Text,
  phone: Text,
  role: Role,
  caller: Text,
  adviser: Text,
  // The switch must drop an order that reaches it after this, when the agreed hours may be over.
  ring_until: Moment,
}

pub data HangUp { call: Text }

// `retry_after` is none if this miss, or one that comes with it, used the last of the same tries.
// The number tells the worker which tries those are, and isn't sent.
pub data Missed { caller: Text, role: Role, retry_after: Moment?, number: Text? = none }

pub Missed is Json { skip number }

pub type Obstacle = closed | helper_unavailable
pub data Offer { caller: Text, reason: Obstacle }

pub type Kind = live | callback

pub data Connect {
  caller: Text,
  adviser: Text,
  calls: List<Text>,
  kind: Kind,
  waited_seconds: time.Seconds,  // since the caller first joined the line
  held_seconds: time.Seconds,    // since they last called, picked up or were cut off
  previous_adviser: Text?,
}

pub data Talk { caller: Text, adviser: Text }

pub data Refused { event: Text, reason: Text }

pub fn to_lines(orders: [Order]) -> Text { orders.map(order => json.encode(order) + "\n").join("") }

test "each order is one line" {
  orders: List<Order> = [:hang_up(HangUp { call: "a\nb" }), :release(Release { caller: "ann" })]
  expect to_lines(orders).lines()
    == [`{"order":"hang_up","call":"a\nb"}`, `{"order":"release","caller":"ann"}`]
}
