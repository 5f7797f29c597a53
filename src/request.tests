import ./helpers { at, windows }
import ./orders { Missed }

const retries = Retries { tries_per_day: 3, pause: 10m }

fn son(hours: Str) -> Helper {
  Helper { role: :relative, phone: "0202", hours: windows(hours) }
}

fn callback_for_ann(helpers: [Helper]) -> Request {
  var request = Request.new(Place { caller: "ann", ticket: 1, since: at("09:00").moment })
  var orders = List<Order>()
  request.agree(
    Contact { phone: "0101", hours: windows("09:00-12:00"), answer_seconds: 90 },
    edit orders,
  )
  request.set_helpers(helpers, edit orders)
  request
}

// Ann and her son have both been ringing since 10:00.
fn ringing_both() -> Request {
  var request = callback_for_ann([son("10:00-11:00")])
  request.stage = :dialing("kim", true)
  request.parties[0].ring("out-1-1", 210s, at("10:00"))
  request.parties[1].ring("out-1-2", 2m, at("10:00"))
  request
}

test "a call can only be gathered in hours that everyone has agreed to" {
  request = callback_for_ann([son("10:00-11:00")])
  expect not request.can_be_gathered(at("09:59")) and request.can_be_gathered(at("10:00"))
  expect request.can_be_gathered(at("10:56")) and not request.can_be_gathered(at("10:57"))
}

test "a helper who doesn't answer ends the attempt, and the caller may go on holding" {
  var request = ringing_both(), orders = List<Order>()
  request.parties[0].pick_up(at("10:01"))
  request.review(retries, at("10:01", 59s), edit orders)
  expect orders.is_empty()
  request.review(retries, at("10:02"), edit orders)
  expect orders == [
    :hang_up(HangUp { call: "out-1-2" }),
    :missed(Missed {
      caller: "ann",
      role: :relative,
      retry_after: at("10:12").moment,
      number: "0202",
    }),
    :release(Release { caller: "ann" }),
  ]
  expect request.has_call("out-1-1") and not request.can_be_gathered(at("10:11"))
}

test "when the caller's phone is busy, the helper isn't left ringing" {
  var request = ringing_both(), orders = List<Order>()
  request.call_ended("out-1-1", retries, at("10:00"), edit orders)
  request.review(retries, at("10:00"), edit orders)
  expect orders.has(:hang_up(HangUp { call: "out-1-2" })) and request.stage is :waiting
}

test "a clock that jumps out of the agreed hours stops the ringing" {
  var request = ringing_both(), orders = List<Order>()
  request.review(retries, at("09:01"), edit orders)
  expect not request.has_call("out-1-1") and not request.has_call("out-1-2")
}

test "calling in stops the ringing, and saying so twice changes nothing" {
  var request = ringing_both(), orders = List<Order>()
  request.call_in("c2", at("10:01"), edit orders)
  request.call_in("c2", at("10:02"), edit orders)
  expect orders == [:hang_up(HangUp { call: "out-1-1" })]
  expect request.parties[0].leg
    == :on_line(OnLine { call: "c2", since: at("10:01").moment, is_miss_if_ended: false })
}

test "new hours stop a ring that the old ones allowed" {
  var request = ringing_both(), orders = List<Order>()
  mornings = copy request.parties[0].contact else panic("she has asked for a callback")
  request.agree(mornings, edit orders)
  expect orders.is_empty()
  request.agree(Contact { ..mornings, hours: windows("14:00-15:00") }, edit orders)
  expect orders == [:hang_up(HangUp { call: "out-1-1" })]
  expect not request.can_be_gathered(at("10:00"))
}

test "a helper who is named again keeps ringing, and one who is dropped stops" {
  var request = ringing_both(), orders = List<Order>()
  request.set_helpers([son("10:00-11:00"), son("10:00-11:00")], edit orders)
  expect orders.is_empty() and request.parties.size == 2 and request.has_call("out-1-2")
  request.set_helpers([], edit orders)
  expect orders == [:hang_up(HangUp { call: "out-1-2" })] and request.parties.size == 1
}

// Gives the request its turn every second for five minutes from 10:00, and says who is rung when.
fn dial_times(take request: Request, outlook: Outlook, history: History) -> List<Text> {
  var times = List<Text>()
  for second in 0..300 {
    var orders = List<Order>()
    request.proceed(OnDuty { name: "kim", outlook }, history, at("10:00", 1s * second), edit orders)
    for order in orders {
      if order is :dial(dial) { times.push("{dial.role.name} {second}") }
    }
  }

  times
}

test "each party is rung so as to pick up just after the adviser is due" {
  request = callback_for_ann([son("10:00-11:00")])
  expect dial_times(request, :due(at("10:04").moment), History.new())
    == ["caller 165", "relative 210"]
}

test "with a free adviser the slowest is rung at once, and the others so as to meet them" {
  request = callback_for_ann([son("10:00-11:00")])
  expect dial_times(request, :free(at("09:00").moment), History.new())
    == ["caller 0", "relative 45"]
}

test "nobody is rung ahead of an adviser whose finish can't be guessed" {
  expect dial_times(callback_for_ann([]), :unknown, History.new()) == []
}

test "how long a phone really took counts for more than what its owner said" {
  var history = History.new(), earlier = ringing_both()
  earlier.call_answered("out-1-1", edit history, at("10:02"))
  expect dial_times(callback_for_ann([]), :due(at("10:04").moment), history) == ["caller 135"]
}

test "a call is put through only when the adviser and every party are there" {
  var request = ringing_both(), history = History.new(), orders = List<Order>()
  free_kim = OnDuty { name: "kim", outlook: :free(at("09:00").moment) }
  request.call_answered("out-1-1", edit history, at("10:01"))
  request.proceed(free_kim, history, at("10:01"), edit orders)
  request.call_answered("out-1-2", edit history, at("10:01", 5s))
  request.proceed(OnDuty { ..free_kim, outlook: :unknown }, history, at("10:01", 5s), edit orders)
  expect orders.is_empty()
  request.proceed(free_kim, history, at("10:01", 9s), edit orders)
  expect orders == [
    :connect(Connect {
      caller: "ann",
      adviser: "kim",
      calls: ["out-1-1", "out-1-2"],
      kind: :callback,
      waited_seconds: 61m + 9s,
      held_seconds: 9s,
      previous_adviser: none,
    }),
  ]
}

test "a phone that took longer than its usual ring is rung for longer" {
  var history = History.new(), request = callback_for_ann([]), orders = List<Order>()
  history.note_pickup("0101", 4m)
  free_kim = OnDuty { name: "kim", outlook: :free(at("09:00").moment) }
  request.proceed(free_kim, history, at("10:00"), edit orders)
  expect orders[1] is :dial(dial) and dial.ring_until == at("10:08").moment
}

test "the longer ring is only given while it fits in the agreed hours" {
  (start, until) = each(("11:51", at("11:59")), ("11:52", at("11:55", 30s)))
  var history = History.new(), request = callback_for_ann([]), orders = List<Order>()
  history.note_pickup("0101", 4m)
  free_kim = OnDuty { name: "kim", outlook: :free(at("09:00").moment) }
  request.proceed(free_kim, history, at(start), edit orders)
  expect orders[1] is :dial(dial) and dial.ring_until == until.moment
}

test "news of a pickup that comes after the ring was over teaches nothing" {
  var history = History.new(), earlier = ringing_both()
  earlier.call_answered("out-1-1", edit history, at("10:04"))
  expect history.time_to_answer(earlier.parties[0]) == 90s
}
