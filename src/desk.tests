// Plays short scenes at a desk. The tests here are about what it refuses. The rest are in
// desk_tests/, by topic, and share these helpers.
import ./events { Adviser, CallId, Caller }
import ./helpers { at, minute, windows }
import ./orders { Connect }

// A desk and its clock. Each method returns the orders that were given, in short.
pub data Scene { desk: Desk = Desk.new(), passed: Duration = 0s }

pub fn policy() -> Policy {
  Policy { open: windows("09:00-17:00")[0], retries: Retries { tries_per_day: 2, pause: 10m } }
}

pub fn Scene.now(self) -> Now { at("10:00", @passed) }

pub fn Scene.tell(edit self, happened: [Event]) -> Text {
  @desk.step(happened, policy(), @now()).filter_map(order => in_short(order)).join(", ")
}

// Each step's orders come after the number of seconds into the wait.
pub fn Scene.wait(edit self, length: Duration) -> Text {
  var told = List<Text>()
  for second in 1..=length.seconds() {
    @passed += 1s
    given = @tell([])
    if given != "" { told.push("{second}: {given}") }
  }

  told.join("; ")
}

// The calls that the events have joined with an adviser.
pub fn Scene.connected_by(edit self, happened: [Event]) -> Connect {
  [:connect(connection)] = @desk.step(happened, policy(), @now()) else panic("nothing else happens")
  connection
}

// As though the phone had once been picked up after so long.
pub fn Scene.learn_pickup(edit self, phone: Str, after: Duration) {
  @desk.history.note_pickup(phone, after)
}

pub fn Scene.callers(self) -> Text { @desk.line.map(request => request.place.caller).join(" ") }

pub fn Scene.report(self) -> Report { @desk.report_so_far(policy(), @now()) }

fn in_short(order: Order) -> Text? {
  match order {
    :queued(_) => none
    :ask_hours(asked) => "ask {asked.caller} for hours"
    :canceled(canceled) => "canceled {canceled.caller}"
    :set_aside(kept) => "keep {kept.adviser} for {kept.caller}"
    :release(released) => "release {released.caller}"
    :dial(dial) => "dial {dial.phone} as {dial.call}"
    :hang_up(hung_up) => "hang up {hung_up.call}"
    :missed(missed) => "missed {missed.role.name}"
    :offer_callback(offer) => "tell {offer.caller} {offer.reason.name}"
    :connect(connect) => "connect {connect.caller} to {connect.adviser}"
    :refused(refused) => "refused: {refused.reason}"
    :ask_outcome(talk) => "ask about {talk.caller}"
    :report(closing) => "report {closing.owed.size} owed"
  }
}

// Saves the desk and reads it back for a new worker, and returns that worker's first orders.
pub fn restart(edit saved: Desk) -> List<Order> {
  saved = bytes.try_decode<Desk>(bytes.encode(saved)) else panic("the line reads back")
  saved.resume()
}

// Unless a test says otherwise, a caller's name is also their phone number and their call's id.
pub fn call(caller: Str, helpers: List<Helper>? = none, id: Str? = none) -> Event {
  :call(Call { caller, call: id else caller, helpers })
}

// `phones` may be two numbers, as in "home, mobile". `not_before` is a time on the first day.
pub fn callback(
  caller: Str,
  hours: Str = "09:00-17:00",
  helpers: List<Helper>? = none,
  phones: Str? = none,
  answer_seconds: Int = 60,
  not_before: Str? = none,
) -> Event {
  (phone, other_phone) = (phones else caller).cut_text(", ")
  :callback(Callback {
    caller,
    phone,
    other_phone,
    hours: windows(hours),
    answer_seconds,
    helpers,
    not_before: not_before.map(clock => minute("2027-01-11 {clock}")),
  })
}

pub fn captioner(hours: Str = "09:00-17:00") -> Helper {
  Helper { role: :captioner, phone: "captions", hours: windows(hours), answer_seconds: 10 }
}

pub fn relative(phone: Str, hours: Str = "09:00-17:00", answer_seconds: Int = 60) -> Helper {
  Helper { role: :relative, phone, hours: windows(hours), answer_seconds }
}

pub fn postpone(caller: Str, clock: Str) -> Event {
  :postpone(Postpone { caller, not_before: minute("2027-01-11 {clock}") })
}

pub fn cancel(caller: Str) -> Event { :cancel(Caller { caller }) }
pub fn answered(id: Str) -> Event { :answered(CallId { call: id }) }
pub fn ended(id: Str) -> Event { :ended(CallId { call: id }) }
pub fn helped(caller: Str) -> Event { :helped(Caller { caller }) }
pub fn cut_off(caller: Str) -> Event { :cut_off(Caller { caller }) }
pub fn free(adviser: Str) -> Event { :free(Adviser { adviser }) }
pub fn away(adviser: Str) -> Event { :away(Adviser { adviser }) }

// Kim's calls take five minutes, and she has just begun one with Zed.
pub fn with_kim_busy() -> Scene {
  var scene = Scene {}
  _ = scene.tell([call("zed"), free("kim")])
  for _ in 0..3 {
    scene.passed += 5m
    _ = scene.tell([helped("zed"), free("kim"), call("zed")])
  }

  scene
}

// Kim's and Lee's calls take five minutes, and they have just begun theirs with Zed and Yan.
pub fn with_kim_and_lee_busy() -> Scene {
  var scene = Scene {}
  _ = scene.tell([call("zed"), free("kim"), call("yan"), free("lee")])
  for _ in 0..3 {
    scene.passed += 5m
    _ = scene.tell([
      helped("zed"),
      helped("yan"),
      free("kim"),
      free("lee"),
      call("zed"),
      call("yan"),
    ])
  }

  scene
}

// Ann's husband is on her own phone, and that and her captioner's are both ringing.
pub fn with_shared_phone() -> Scene {
  var scene = Scene {}
  slow_captioner = Helper { ..captioner(), answer_seconds: 60 }
  happened = [callback("ann", helpers: [relative("ann"), slow_captioner]), free("kim")]
  dials = scene.desk.step(happened, policy(), scene.now()).filter_map(order => {
    if order is :dial(dial) { some("{dial.call} {dial.phone} {dial.role.name}") } else { none }
  })

  expect dials == ["out-1-1 ann caller", "out-1-2 captions captioner"]
  scene
}

// Ann has been called back with her captioner, and put through to Kim.
pub fn with_ann_called_back() -> Scene {
  var scene = with_shared_phone()
  expect scene.tell([answered("out-1-1"), answered("out-1-2")]) == "connect ann to kim"
  scene
}

test "news that can't be true is refused" {
  var scene = Scene {}
  _ = scene.tell([call("ann"), call("bob"), free("kim")])
  expect scene.tell([free("kim")]) == "refused: {Refusal.still_talking.reason}"
  expect scene.tell([helped("bob")]) == "refused: {Refusal.not_talking.reason}"
  expect scene.tell([helped("cy")]) == "refused: {Refusal.not_in_line.reason}"
  expect scene.tell([call("cy", id: "bob")]) == "refused: {Refusal.call_in_use.reason}"
  expect scene.tell([call("ann")]) == "" and scene.callers() == "ann bob"
}

test "a callback that could never be made is refused, and the caller keeps their place" {
  var scene = Scene {}
  refusal = "refused: {Refusal.no_common_hours.reason}"
  _ = scene.tell([call("ann", [captioner("09:00-11:00")])])
  expect scene.tell([callback("ann", "11:00-12:00")]) == refusal
  expect scene.tell([callback("bob", "17:00-20:00")]) == refusal
  expect scene.tell([callback("bob", "12:00-12:02")]) == refusal
  expect scene.tell([callback("bob", "09:00-12:00", [captioner("11:58-13:00")])]) == refusal
  expect scene.callers() == "ann"
  expect scene.tell([callback("bob", "09:00-12:00", [captioner("11:57-13:00")])]) == ""
}

test "postponing is only for somebody who is owed a callback, and isn't with an adviser" {
  var scene = with_ann_called_back()
  _ = scene.tell([call("bob")])
  expect scene.tell([postpone("ann", "14:00")]) == "refused: {Refusal.put_through.reason}"
  expect scene.tell([postpone("bob", "14:00")]) == "refused: {Refusal.not_owed.reason}"
  expect scene.tell([postpone("cy", "14:00")]) == "refused: {Refusal.not_in_line.reason}"
}
