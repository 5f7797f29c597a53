import random
import ./events { Adviser, CallId, Caller }
import ./helpers { at, minute, windows }
import ./orders { Connect }

// A desk and its clock. Each method returns the orders that were given, in short.
type Scene { desk: Desk = Desk.new(), passed: Duration = 0s }

fn Scene.now(self) -> Now { at("10:00", @passed) }

fn policy() -> Policy {
  Policy { open: windows("09:00-17:00")[0], retries: Retries { tries_per_day: 2, pause: 10m } }
}

fn Scene.tell(edit self, happened: [Event]) -> Text {
  @desk.step(happened, policy(), @now()).filter_map(order => in_short(order)).join(", ")
}

// Each step's orders come after the number of seconds into the wait.
fn Scene.wait(edit self, length: Duration) -> Text {
  var told = List<Text>()
  for second in 1..=length.seconds() {
    @passed += 1s
    given = @tell([])
    if given != "" { told.push("{second}: {given}") }
  }

  told.join("; ")
}

fn Scene.callers(self) -> Text { @desk.line.map(request => request.place.caller).join(" ") }

fn in_short(order: Order) -> Text? {
  match order {
    :queued(_) => none
    :ask_hours(asked) => "ask {asked.caller} for hours"
    :canceled(canceled) => "canceled {canceled.caller}"
    :set_aside(kept) => "keep {kept.adviser} for {kept.caller}"
    :release(released) => "release {released.caller}"
    :dial(dial) => "dial {dial.phone} as {dial.call}"
    :hang_up(hung_up) => "hang up {hung_up.call}"
    :missed(missed) => "missed {missed.role.name}"
    :offer_callback(offer) => "tell {offer.caller} {offer.reason.name}"
    :connect(connect) => "connect {connect.caller} to {connect.adviser}"
    :refused(refused) => "refused: {refused.reason}"
    :ask_outcome(talk) => "ask about {talk.caller}"
    :report(closing) => "report {closing.owed.size} owed"
  }
}

// Unless a test says otherwise, a caller's name is also their phone number and their call's id.
fn call(caller: Str, helpers: List<Helper>? = none, id: Str? = none) -> Event {
  :call(Call { caller, call: id else caller, helpers })
}

// `phones` may be two numbers, as in "home, mobile". `not_before` is a time on the first day.
fn callback(
  caller: Str,
  hours: Str = "09:00-17:00",
  helpers: List<Helper>? = none,
  phones: Str? = none,
  answer_seconds: Int = 60,
  not_before: Str? = none,
) -> Event {
  (phone, other_phone) = (phones else caller).cut_text(", ")
  :callback(Callback {
    caller,
    phone,
    other_phone,
    hours: windows(hours),
    answer_seconds,
    helpers,
    not_before: not_before.map(clock => minute("2027-01-11 {clock}")),
  })
}

fn captioner(hours: Str = "09:00-17:00") -> Helper {
  Helper { role: :captioner, phone: "captions", hours: windows(hours), answer_seconds: 10 }
}

fn answered(id: Str) -> Event { :answered(CallId { call: id }) }
fn ended(id: Str) -> Event { :ended(CallId { call: id }) }
fn cancel(caller: Str) -> Event { :cancel(Caller { caller }) }
fn helped(caller: Str) -> Event { :helped(Caller { caller }) }
fn free(adviser: Str) -> Event { :free(Adviser { adviser }) }
fn away(adviser: Str) -> Event { :away(Adviser { adviser }) }

test "somebody who chose a callback is helped before a later caller who holds" {
  var scene = Scene {}
  expect scene.tell([call("ann"), call("bob"), callback("ann"), ended("ann")]) == ""
  expect scene.tell([free("kim")]) == "keep kim for ann, dial ann as out-1-1"
  expect scene.wait(70s) == ""
  expect scene.tell([answered("out-1-1")]) == "connect ann to kim"
  expect scene.tell([helped("ann"), free("kim")]) == "connect bob to kim"
}

test "calling again keeps one request at the earlier place, even after just hanging up" {
  var scene = Scene {}
  _ = scene.tell([call("ann"), ended("ann"), callback("bob"), call("cy")])
  again: List<Event> = [call("bob"), callback("bob"), call("ann", id: "again")]
  expect scene.desk.step(again, policy(), scene.now()).last()
    == :queued(Queued { caller: "ann", ticket: 1, ahead: 0 })
  expect scene.callers() == "ann bob cy"
  expect scene.tell([free("kim")]) == "connect ann to kim"
}

test "calling in while being rung uses the adviser who was set aside" {
  var scene = Scene {}
  _ = scene.tell([callback("ann"), call("bob"), free("kim")])
  expect scene.tell([call("ann")]) == "hang up out-1-1, connect ann to kim"
  expect scene.tell([answered("out-1-1")]) == "hang up out-1-1"
}

test "a place is kept outside the agreed hours, and is first when they begin" {
  var scene = Scene {}
  expect scene.tell([callback("ann", "10:05-11:00"), call("bob"), call("cy"), free("kim")])
    == "connect bob to kim"
  expect scene.wait(5m) == ""
  expect scene.tell([helped("bob"), free("kim")]) == "keep kim for ann, dial ann as out-1-1"
}

test "an unanswered call is tried again, and is still owed after the day's last try" {
  var scene = Scene {}
  _ = scene.tell([callback("ann"), free("kim")])
  expect scene.wait(1h).split_text("; ").list() == [
    "150: hang up out-1-1, missed caller, release ann",
    "750: keep kim for ann, dial ann as out-1-2",
    "960: hang up out-1-2, missed caller, release ann",
  ]
  expect scene.callers() == "ann"
}

test "a live caller's captioner is dialed, and they're told once if there's none to be had" {
  var scene = Scene {}
  with_captions = call("ann", [captioner()])
  expect scene.tell([with_captions, free("kim")]) == "keep kim for ann, dial captions as out-1-1"
  expect scene.tell([ended("out-1-1")])
    == "missed captioner, release ann, tell ann helper_unavailable"
  expect scene.wait(10m) == "600: keep kim for ann, dial captions as out-1-2"
  expect scene.tell([answered("out-1-2")]) == "connect ann to kim"
}

test "the adviser who helped before takes over, if they come free while the phone rings" {
  var scene = Scene {}
  _ = scene.tell([call("ann"), free("kim")])
  expect scene.tell([helped("ann"), callback("ann"), free("lee")])
    == "keep lee for ann, dial ann as out-2-1"
  expect scene.tell([call("bob"), free("kim")]) == "keep kim for ann, connect bob to lee"
  expect scene.tell([answered("out-2-1")]) == "connect ann to kim"
}

// Kim's calls take five minutes, and she has just begun one with Zed.
fn with_kim_busy() -> Scene {
  var scene = Scene {}
  _ = scene.tell([call("zed"), free("kim")])
  for _ in 0..3 {
    scene.passed += 5m
    _ = scene.tell([helped("zed"), free("kim"), call("zed")])
  }

  scene
}

// Kim's and Lee's calls take five minutes, and they have just begun theirs with Zed and Yan.
fn with_kim_and_lee_busy() -> Scene {
  var scene = Scene {}
  _ = scene.tell([call("zed"), free("kim"), call("yan"), free("lee")])
  for _ in 0..3 {
    scene.passed += 5m
    _ = scene.tell([
      helped("zed"),
      helped("yan"),
      free("kim"),
      free("lee"),
      call("zed"),
      call("yan"),
    ])
  }

  scene
}

test "a slow answerer is rung before the adviser finishes, and holds if the call overruns" {
  var scene = with_kim_busy()
  _ = scene.tell([callback("ann"), call("bob")])
  expect scene.wait(5m) == "255: keep kim for ann, dial ann as out-5-1"
  expect scene.tell([answered("out-5-1")]) == "" and scene.wait(1m) == ""
  expect scene.tell([helped("zed"), free("kim")]) == "connect ann to kim"
}

test "an adviser who comes free first goes to the earlier callback, and not to a later caller" {
  var scene = with_kim_busy()
  _ = scene.tell([callback("ann"), call("bob")])
  _ = scene.wait(260s)
  expect scene.tell([free("lee")]) == "keep lee for ann"
  expect scene.tell([helped("zed"), free("kim")]) == "connect bob to kim"
}

test "when an adviser goes away another takes over, or else the ringing stops" {
  var scene = Scene {}
  _ = scene.tell([callback("ann"), free("kim"), free("lee")])
  expect scene.tell([away("kim")]) == "keep lee for ann"
  expect scene.tell([away("lee")]) == "hang up out-1-1, release ann"
  expect scene.tell([free("kim")]) == "keep kim for ann, dial ann as out-1-2"
}

test "asking for a callback just as the call is put through keeps the place" {
  var scene = Scene {}
  _ = scene.tell([call("ann"), call("bob"), free("kim")])
  expect scene.tell([callback("ann"), ended("ann")]) == "hang up ann"
  expect scene.tell([free("kim")]) == "keep kim for ann, dial ann as out-1-1"
}

test "a caller who is cut off goes back to their place, and one who cancels leaves" {
  var scene = Scene {}
  _ = scene.tell([call("ann"), callback("ann"), call("bob"), free("kim")])
  expect scene.tell([ended("ann"), cut_off("ann"), free("kim")])
    == "keep kim for ann, dial ann as out-1-1"
  expect scene.tell([cancel("ann")])
    == "hang up out-1-1, release ann, canceled ann, connect bob to kim"
  expect scene.callers() == "bob"
}

test "news that can't be true is refused" {
  var scene = Scene {}
  _ = scene.tell([call("ann"), call("bob"), free("kim")])
  expect scene.tell([free("kim")]) == "refused: {Refusal.still_talking.reason}"
  expect scene.tell([helped("bob")]) == "refused: {Refusal.not_talking.reason}"
  expect scene.tell([helped("cy")]) == "refused: {Refusal.not_in_line.reason}"
  expect scene.tell([call("cy", id: "bob")]) == "refused: {Refusal.call_in_use.reason}"
  expect scene.tell([call("ann")]) == "" and scene.callers() == "ann bob"
}

test "a callback that could never be made is refused, and the caller keeps their place" {
  var scene = Scene {}
  refusal = "refused: {Refusal.no_common_hours.reason}"
  _ = scene.tell([call("ann", [captioner("09:00-11:00")])])
  expect scene.tell([callback("ann", "11:00-12:00")]) == refusal
  expect scene.tell([callback("bob", "17:00-20:00")]) == refusal
  expect scene.tell([callback("bob", "12:00-12:02")]) == refusal
  expect scene.tell([callback("bob", "09:00-12:00", [captioner("11:58-13:00")])]) == refusal
  expect scene.callers() == "ann"
  expect scene.tell([callback("bob", "09:00-12:00", [captioner("11:57-13:00")])]) == ""
}

test "at closing a ring is seen through, holders are told, and callbacks are first next day" {
  var scene = Scene { passed: 6h + 59m }
  _ = scene.tell([callback("ann", "09:00-18:00"), callback("bob"), call("cy"), call("dee")])
  expect scene.tell([ended("dee"), free("kim")]) == "keep kim for ann, dial ann as out-1-1"
  expect scene.wait(1m) == "60: report 2 owed, tell cy closed"
  expect scene.tell([answered("out-1-1")]) == "connect ann to kim"
  expect scene.tell([helped("ann"), free("kim"), callback("cy"), ended("cy")]) == ""
  expect scene.callers() == "bob cy"
  scene.passed = 23h
  expect scene.tell([call("eve")]) == "keep kim for bob, dial bob as out-2-1"
}

test "a new day brings new tries" {
  var scene = Scene {}
  _ = scene.tell([callback("ann"), free("kim")])
  _ = scene.wait(1h)
  scene.passed = 24h
  expect scene.tell([]) == "report 1 owed, keep kim for ann, dial ann as out-1-3"
}

test "the closing report has the connections, the waits and what's owed" {
  var scene = Scene {}
  _ = scene.tell([
    call("ann"),
    callback("bob"),
    call("cy"),
    callback("dee", "09:00-09:30", [captioner()]),
  ])
  scene.passed = 1m
  _ = scene.tell([free("kim"), ended("cy")])
  scene.passed = 4m
  _ = scene.tell([helped("ann"), free("kim"), call("ann")])
  scene.passed = 5m
  _ = scene.tell([answered("out-2-1")])
  scene.passed = 10m
  _ = scene.tell([helped("bob"), free("kim"), call("eve")])
  scene.passed = 7h
  expect scene.tell([]) == "report 1 owed, tell eve closed"
  expect scene.desk.last_report?.text() == """
    Report for 2027-01-11, at closing
                           calls  mean wait  longest
    Connected live             2      3m30s    6m00s
    Connected by callback      1      5m00s    5m00s
      after picking up         1      0m00s    0m00s
    Same adviser as before: 1 of 1
    Phones dialed: 1, of which missed: 0
    Still holding: 1
    Hung up without a callback: 1
    Callbacks still owed: 1
    ticket  caller  phone  helpers  misses  earliest          hours
         4  dee     dee          1       0  2027-01-12 09:00  09:00-09:30

    """
  expect scene.desk.report_so_far(policy(), scene.now()).tally == Tally {}
}

test "the report points out a callback that new helpers have made impossible" {
  var scene = Scene {}
  late_captions = call("ann", [captioner("15:00-16:00")])
  _ = scene.tell([callback("ann", "09:00-12:00"), late_captions, ended("ann")])
  expect scene.desk.report_so_far(policy(), scene.now()).text().contains("no time suits everyone")
}

test "helpers who are named just as the call is put through are still recorded" {
  var scene = Scene {}
  _ = scene.tell([call("ann"), free("kim")])
  expect scene.tell([call("ann", [captioner()])]) == ""
  _ = scene.tell([cut_off("ann")])
  expect scene.tell([call("ann"), free("kim")]) == "keep kim for ann, dial captions as out-1-1"
}

test "a promise ends when its adviser goes away, so the next free one goes to an earlier place" {
  var scene = Scene {}
  _ = scene.tell([call("zed"), free("lee"), callback("ann", "10:01-11:00"), callback("bob")])
  expect scene.tell([free("kim")]) == "keep kim for bob, dial bob as out-3-1"
  expect scene.wait(1m) == ""
  expect scene.tell([away("kim"), free("max")])
    == "keep max for ann, dial ann as out-2-1, keep lee for bob"
}

test "the adviser who is preferred is the one who helped last" {
  var scene = Scene {}
  _ = scene.tell([call("ann"), free("kim")])
  expect scene.tell([helped("ann"), call("ann"), free("lee")]) == "connect ann to lee"
  expect scene.tell([helped("ann"), free("kim"), free("lee"), call("ann")]) == "connect ann to lee"
}

test "those who have hung up or been put through aren't counted as ahead" {
  var scene = Scene {}
  _ = scene.tell([call("ann"), call("bob"), ended("bob"), callback("cy"), free("kim")])
  expect scene.desk.step([call("dee")], policy(), scene.now())
    == [:queued(Queued { caller: "dee", ticket: 4, ahead: 1 })]
}

test "conversations that broke off don't get anybody rung early" {
  var scene = Scene {}
  _ = scene.tell([call("zed"), free("kim")])
  for _ in 0..3 {
    scene.passed += 5m
    _ = scene.tell([cut_off("zed"), free("kim"), call("zed")])
  }

  expect scene.tell([callback("ann")]) == "" and scene.wait(5m) == ""
}

test "somebody who calls again after closing is told again" {
  var scene = Scene { passed: 8h }
  expect scene.tell([call("ann")]) == "tell ann closed"
  expect scene.tell([ended("ann"), call("ann", id: "again")]) == "tell ann closed"
}

test "a miss in a worker's last step is in its report" {
  var scene = Scene {}
  _ = scene.tell([callback("ann"), free("kim")])
  expect scene.desk.stop([ended("out-1-1")], policy(), scene.now())[1] is :report(last)
    and last.tally.misses == 1
}

test "if no worker is running at closing, only those with a callback keep their places" {
  var scene = Scene {}
  _ = scene.tell([call("ann"), callback("bob")])
  _ = scene.desk.resume()
  scene.passed = 7h
  _ = scene.tell([call("ann")])
  expect scene.callers() == "bob ann"
}

test "when an adviser goes away, it's the latest turn that gives way" {
  var scene = Scene {}
  _ = scene.tell([callback("ann"), callback("bob"), free("kim"), free("lee")])
  expect scene.tell([away("kim")]) == "hang up out-2-1, release bob, keep lee for ann"
}

test "giving a new phone while being rung doesn't lose the turn" {
  var scene = Scene {}
  _ = scene.tell([callback("zed", "10:01-11:00"), callback("ann"), callback("bob")])
  _ = scene.tell([free("kim"), free("lee")])
  _ = scene.wait(1m)
  mobile = callback("ann", phones: "mobile", answer_seconds: 45)
  expect scene.tell([mobile]) == "hang up out-2-1, dial mobile as out-2-2"
}

test "a quick helper is rung before their hours run out, once the caller's phone is ringing" {
  var scene = Scene {}
  son = relative("son", "09:00-11:00")

  // He has picked up at once before.
  _ = scene.tell([callback("ann", helpers: [son]), free("kim")])
  _ = scene.tell([answered("out-1-2")])
  _ = scene.wait(1m)
  _ = scene.tell([answered("out-1-1")])
  scene.passed = 57m
  expect scene.tell([helped("ann"), callback("ann", helpers: [son]), call("bob"), free("kim")])
    == "keep kim for ann, dial ann as out-2-1"
  expect scene.wait(1m).ends_with("dial son as out-2-2")
  expect scene.tell([answered("out-2-1"), answered("out-2-2")]) == "connect ann to kim"
}

// Ann has up to two helpers, and any of them may share a phone. Each has their own pace and their
// own hours, which may be about to end, and Kim may finish early or late. Returns whether Ann was
// put through.
fn gather(seed: Int) -> Bool {
  var rng = random.new(seed), scene = with_kim_busy()
  people = List.filled_by(rng.between(1, 3), n => Helper {
    role: :relative,
    phone: "phone {if rng.chance(0.3) { 0 } else { n }}",
    hours: windows(if rng.chance(0.5) { "09:00-17:00" } else { "09:00-10:{rng.between(19, 28)}" }),
    answer_seconds: [0, 10, 45, 90][rng.below(4)],
  })

  for person in people {
    if rng.chance(0.7) {
      scene.desk.history.note_pickup(person.phone, 1s * rng.below(200))
    }
  }

  Helper { phone, hours, answer_seconds, .. } = people[0]
  helpers = copy people[1..]
  finish = rng.below(480)
  var agenda: List<(Int, Event)> = [
    (0, :callback(Callback { caller: "ann", phone, hours, answer_seconds, helpers })),
    (finish, helped("zed")),
    (finish + rng.below(60), free("kim")),
  ]

  var has_rung = false
  for second in 0..1800 {
    now = scene.now()
    happened = agenda.filter(((due, _)) => due == second).map(((_, event)) => event)
    for order in scene.desk.step(happened, policy(), now) {
      expect order is not :hang_up(_) | :release(_)
      if order is :connect(_) { return true }
      if order is :dial(dial) {
        has_rung = true
        ring = (dial.ring_until - now.moment).seconds()
        agenda.push((second + rng.between(1, ring - 1), answered(dial.call)))
      }
    }

    scene.passed += 1s
  }

  expect not has_rung
  false
}

test "once a phone is rung, the call is put through if everybody picks up" (seed: u32) {
  _ = gather(seed)
}

test "that's so in a fixed set of attempts, most of which begin" {
  var connected = 0
  for seed in 0..400 {
    if gather(seed) { connected += 1 }
  }

  expect connected >= 200
}

test "a callback still counts as one if a helper is added after picking up" {
  var scene = Scene {}
  _ = scene.tell([callback("ann"), free("kim")])
  _ = scene.tell([answered("out-1-1"), callback("ann", helpers: [captioner()])])
  expect scene.tell([answered("out-1-2")]) == "connect ann to kim"
  expect (scene.desk.tally.callbacks.count, scene.desk.tally.live.count) == (1, 0)
}

test "if advisers run short, a phone that was rung early passes an earlier caller who is holding" {
  var scene = with_kim_and_lee_busy()
  _ = scene.tell([call("ann"), callback("bob")])
  expect scene.wait(5m) == "255: keep lee for bob, dial bob as out-10-1"
  expect scene.tell([away("lee")]) == "keep kim for bob"
  expect scene.tell([helped("zed"), free("kim"), answered("out-10-1")]) == "connect bob to kim"
}

fn relative(phone: Str, hours: Str = "09:00-17:00", answer_seconds: Int = 60) -> Helper {
  Helper { role: :relative, phone, hours: windows(hours), answer_seconds }
}

fn Scene.report(self) -> Report { @desk.report_so_far(policy(), @now()) }

// The calls that the events have joined with an adviser.
fn Scene.connected_by(edit self, happened: [Event]) -> Connect {
  [:connect(connection)] = @desk.step(happened, policy(), @now()) else panic("nothing else happens")
  connection
}

// Ann's husband is on her own phone, and that and her captioner's are both ringing.
fn with_shared_phone() -> Scene {
  var scene = Scene {}
  slow_captioner = Helper { ..captioner(), answer_seconds: 60 }
  happened = [callback("ann", helpers: [relative("ann"), slow_captioner]), free("kim")]
  dials = scene.desk.step(happened, policy(), scene.now()).filter_map(order => {
    if order is :dial(dial) { some("{dial.call} {dial.phone} {dial.role.name}") } else { none }
  })

  expect dials == ["out-1-1 ann caller", "out-1-2 captions captioner"]
  scene
}

test "answering a shared phone puts everyone there on the line" {
  var scene = with_shared_phone()
  expect scene.tell([answered("out-1-1")]) == ""
  expect scene.connected_by([answered("out-1-2")]).calls == ["out-1-1", "out-1-2"]
}

test "a shared phone's miss is reported and counted once" {
  var scene = with_shared_phone()
  expect scene.tell([ended("out-1-1")]) == "missed caller, hang up out-1-2, release ann"
  expect scene.report().tally.misses == 1 and scene.report().owed[0].misses_today == 1
}

test "a shared phone is rung only in the hours that everyone there agreed to" {
  var scene = Scene {}
  happened = [callback("ann", "09:00-10:18", [relative("ann", "10:01-11:00", 90)]), free("kim")]
  expect scene.tell(happened) == ""

  // The retry would ring for 270 seconds from 10:14:30, which Ann's hours have no room for.
  expect scene.wait(1h).split_text("; ").list() == [
    "60: keep kim for ann, dial ann as out-1-1",
    "270: hang up out-1-1, missed caller, release ann",
  ]
}

test "a shared phone gets one phone's tries, and each rings for a minute longer" {
  var scene = Scene {}
  _ = scene.tell([callback("ann", helpers: [relative("ann", answer_seconds: 90)]), free("kim")])
  expect scene.wait(1h).split_text("; ").list() == [
    "210: hang up out-1-1, missed caller, release ann",
    "810: keep kim for ann, dial ann as out-1-2",
    "1080: hang up out-1-2, missed caller, release ann",
  ]
}

test "helpers who share a phone are dialed once, in the first one's role" {
  var scene = Scene {}
  helpers = [captioner(), relative("captions")]
  expect scene.tell([call("ann", helpers), free("kim")])
    == "keep kim for ann, dial captions as out-1-1"
  expect scene.tell([ended("out-1-1")])
    == "missed captioner, release ann, tell ann helper_unavailable"
}

test "the caller's call goes on when a helper who shares it is dropped or replaced" {
  var scene = with_shared_phone()
  if each(false, true) { _ = scene.tell([answered("out-1-1")]) }
  slower = relative("ann", answer_seconds: 300)
  expect scene.tell([callback("ann", helpers: [slower, relative("son", answer_seconds: 300)])])
    .starts_with("hang up out-1-2")
  expect scene.desk.line[0].parties[1].call() == "out-1-1"
  expect not scene.tell([callback("ann", helpers: [])]).contains("hang up out-1-1")
  expect scene.desk.line[0].has_call("out-1-1")
}

test "but it stops ringing if a helper there withdraws those hours" {
  var scene = with_shared_phone()
  expect scene.tell([callback("ann", helpers: [relative("ann", "14:00-15:00")])])
    == "hang up out-1-2, hang up out-1-1, release ann"
}

test "when another helper misses, those on the caller's phone go on holding with them" {
  var scene = with_shared_phone()
  expect scene.tell([answered("out-1-1"), ended("out-1-2")])
    == "missed captioner, release ann, tell ann helper_unavailable"
  expect scene.wait(10m) == "600: keep kim for ann, dial captions as out-1-3"
}

test "a number that has been answered isn't dialed again, even once the caller has given another" {
  var scene = with_shared_phone()
  quick = relative("ann", answer_seconds: 5)
  mobile = callback("ann", helpers: [quick], phones: "mobile", answer_seconds: 45)
  expect scene.tell([answered("out-1-1"), mobile]) == "hang up out-1-2, connect ann to kim"
}

test "a helper on the phone of a caller who rang us is dialed, and the caller may then join them" {
  var scene = Scene {}
  expect scene.tell([call("ann"), callback("ann", helpers: [relative("ann")]), free("kim")])
    == "keep kim for ann, dial ann as out-1-1"
  expect scene.tell([ended("ann")]) == ""
  expect scene.connected_by([answered("out-1-1")]).calls == ["out-1-1"]
}

test "a ring that's too short for a caller who would join it is begun again" {
  var scene = Scene {}
  quick = relative("ann", answer_seconds: 5)
  _ = scene.tell([call("ann"), callback("ann", helpers: [quick]), free("kim")])
  expect scene.tell([ended("ann")]) == "hang up out-1-1, dial ann as out-1-2"
}

fn cut_off(caller: Str) -> Event { :cut_off(Caller { caller }) }

test "a caller who is cut off goes on holding at their place, until their call ends" {
  var scene = Scene {}
  expect scene.tell([call("bob"), call("cy"), free("kim")]) == "connect bob to kim"
  scene.passed = 1m
  expect scene.tell([cut_off("bob")]) == ""
  scene.passed = 3m
  if each(false, true) {
    expect scene.tell([ended("bob"), free("lee")]) == "connect cy to lee"
    return
  }

  again = scene.connected_by([free("lee")])
  expect (again.caller, again.adviser, again.kind) == ("bob", "lee", :live)
  expect again.calls == ["bob"] and again.held_seconds == 2m
}

// Ann has been called back with her captioner, and put through to Kim.
fn with_ann_called_back() -> Scene {
  var scene = with_shared_phone()
  expect scene.tell([answered("out-1-1"), answered("out-1-2")]) == "connect ann to kim"
  scene
}

test "a caller who was called back and cut off holds too, and only their helper is rung again" {
  var scene = with_ann_called_back()
  expect scene.tell([cut_off("ann")]) == "hang up out-1-2"
  expect scene.tell([free("lee")]) == "keep lee for ann, dial captions as out-1-3"
  again = scene.connected_by([answered("out-1-3")])
  expect again.calls == ["out-1-1", "out-1-3"] and again.kind is :callback
}

test "hanging up after being cut off isn't a miss, so it doesn't cost the turn" {
  var scene = with_ann_called_back()
  _ = scene.tell([cut_off("ann"), call("bob"), free("lee")])
  expect scene.tell([ended("out-1-1")]) == "dial ann as out-1-4"
}

test "a conversation from before a restart is hung up when it's cut off, but the next one isn't" {
  var scene = with_ann_called_back()
  _ = scene.desk.resume()
  expect scene.tell([cut_off("ann")]) == "hang up out-1-1, hang up out-1-2"
  _ = scene.tell([free("lee")])
  expect scene.tell([answered("out-1-3"), answered("out-1-4")]) == "connect ann to lee"
  expect scene.tell([cut_off("ann")]) == "hang up out-1-4"
}

test "a caller whose new helper can't make their hours stays owed, and is first once they can" {
  var scene = Scene {}
  _ = scene.tell([callback("ann", "09:00-12:00"), call("bob")])
  expect scene.tell([callback("ann", "09:00-12:00", [captioner("15:00-16:00")])])
    == "ask ann for hours"
  expect not scene.report().owed[0].has_common_hours
  expect scene.tell([callback("ann", "09:00-12:00", [captioner()]), free("kim")])
    == "keep kim for ann, dial ann as out-1-1"
}

test "each report works out afresh when a callback could first be made" {
  var scene = Scene {}
  _ = scene.tell([callback("ann", "09:00-11:00, 14:00-15:00")])
  (passed, expected) =
    each((59s, "2027-01-11 10:00"), (1h, "2027-01-11 14:00"), (5h, "2027-01-12 09:00"))

  scene.passed = passed
  expect scene.report().text().ends_with("  {expected}  09:00-11:00, 14:00-15:00\n")
}

test "nobody is rung on a day that they didn't agree to, and their place counts on one that they did" {
  var scene = Scene {}
  ann = if each(false, true) {
    callback("ann", "Tue 09:00-17:00")
  } else {
    callback("ann", helpers: [captioner("Tue 09:00-17:00")])
  }

  expect scene.tell([ann, call("bob"), call("cy"), free("kim")]) == "connect bob to kim"
  scene.passed = 24h
  expect scene.tell([helped("bob"), free("kim")])
    == "report 1 owed, keep kim for ann, dial ann as out-1-1"
}

test "somebody whose dates have all gone by stays owed, and isn't rung" {
  var scene = Scene {}
  _ = scene.tell([callback("ann", "2027-01-11 09:00-17:00")])
  scene.passed = 7 * 24h
  expect scene.tell([free("kim")]) == "report 1 owed"
  expect scene.report()
    .text()
    .ends_with("  -         2027-01-11 09:00-17:00 (no time suits everyone)\n")
}

test "others go past until the time that was asked for, and then the old place counts" {
  var scene = Scene {}
  expect scene.tell([callback("ann", not_before: "10:05"), call("bob"), call("cy"), free("kim")])
    == "connect bob to kim"
  expect scene.wait(5m) == ""
  expect scene.tell([helped("bob"), free("kim")]) == "keep kim for ann, dial ann as out-1-1"
}

test "nobody is rung ahead of that time for an adviser who is due" {
  var scene = with_kim_busy()
  _ = scene.tell([callback("ann", not_before: "10:20")])
  expect scene.wait(5m) == ""
  expect scene.tell([helped("zed"), free("kim")]) == "keep kim for ann, dial ann as out-5-1"
}

test "a callback without a time clears the earlier one, and a past time holds nothing back" {
  var scene = Scene {}
  expect scene.tell([callback("ann", not_before: "14:00"), free("kim")]) == ""
  expect scene.tell([
    each(
      callback("ann"),
      callback("ann", not_before: "10:00"),
      callback("ann", not_before: "09:00"),
    ),
  ]) == "keep kim for ann, dial ann as out-1-1"
}

test "a later time calls off an attempt, and neither a busy phone nor a spent ring is then a miss" {
  var scene = with_shared_phone()
  scene.passed = 150s
  expect scene.tell([callback("ann", not_before: "14:00"), ended("out-1-2")])
    == "hang up out-1-1, release ann"
  expect scene.report().owed[0].misses_today == 0
}

test "a caller who hangs up before their time doesn't join a helper's call to their number" {
  var scene = Scene {}
  expect scene.tell([
    call("ann"),
    callback("ann", helpers: [relative("ann")], not_before: "14:00"),
    free("kim"),
  ]) == "keep kim for ann, dial ann as out-1-1"
  expect scene.tell([answered("out-1-1"), ended("ann")]) == "hang up out-1-1, release ann"
}

test "a clock that's set back to before the time holds the request back again" {
  var scene = Scene {}
  _ = scene.tell([callback("ann", not_before: "10:00"), free("kim")])
  scene.passed = -1s
  expect scene.tell([]) == "hang up out-1-1, release ann"
}

fn postpone(caller: Str, clock: Str) -> Event {
  :postpone(Postpone { caller, not_before: minute("2027-01-11 {clock}") })
}

test "postponing is only for somebody who is owed a callback, and isn't with an adviser" {
  var scene = with_ann_called_back()
  _ = scene.tell([call("bob")])
  expect scene.tell([postpone("ann", "14:00")]) == "refused: {Refusal.put_through.reason}"
  expect scene.tell([postpone("bob", "14:00")]) == "refused: {Refusal.not_owed.reason}"
  expect scene.tell([postpone("cy", "14:00")]) == "refused: {Refusal.not_in_line.reason}"
}

test "changing only the time leaves the misses, and the pause after one" {
  var scene = Scene {}
  _ = scene.tell([callback("ann"), free("kim")])
  expect scene.tell([ended("out-1-1")]) == "missed caller, release ann"
  expect scene.tell([each(postpone("ann", "10:05"), callback("ann", not_before: "10:05"))]) == ""
  expect scene.wait(1h).split_text("; ").list() == [
    "600: keep kim for ann, dial ann as out-1-2",
    "810: hang up out-1-2, missed caller, release ann",
  ]
}

test "a caller who postpones and stays on the line is put through" {
  var scene = with_shared_phone()
  expect scene.tell([answered("out-1-1"), postpone("ann", "14:00")]) == ""
  expect scene.tell([answered("out-1-2")]) == "connect ann to kim"

  // The time applies again once they've gone.
  expect scene.tell([ended("out-1-1"), cut_off("ann"), free("kim")]) == "hang up out-1-2"
}

test "hanging up the call on which they postponed isn't a miss, even once the time has come" {
  var scene = with_shared_phone()
  _ = scene.tell([answered("out-1-1"), postpone("ann", "10:01")])
  scene.passed = 1m
  expect scene.tell([ended("out-1-1")]) == "dial ann as out-1-3"
}

// Ann didn't answer at home, and her mobile has just begun to ring.
fn with_mobile_ringing() -> Scene {
  var scene = Scene {}
  _ = scene.tell([callback("ann", phones: "home, mobile"), free("kim")])
  expect scene.wait(750s).ends_with("750: keep kim for ann, dial mobile as out-1-2")
  scene
}

test "the same details again, a postponement and a call-off all leave the other phone next" {
  var scene = with_mobile_ringing()
  expect scene.tell([callback("ann", phones: "home, mobile")]) == ""
  expect scene.tell([each(postpone("ann", "10:13"), away("kim"))]) == "hang up out-1-2, release ann"
  scene.passed = 13m
  expect scene.tell([free("kim")]) == "keep kim for ann, dial mobile as out-1-3"
}

test "so does being cut off on it" {
  var scene = with_mobile_ringing()
  expect scene.tell([answered("out-1-2")]) == "connect ann to kim"
  expect scene.tell([ended("out-1-2"), cut_off("ann"), free("kim")])
    == "keep kim for ann, dial mobile as out-1-3"
}

test "calling in or changing either number starts again from the first" {
  var scene = with_mobile_ringing()
  (happened, first) = each<(List<Event>, Text)>(
    ([call("ann"), ended("ann")], "home"),
    ([callback("ann", phones: "home, work")], "home"),
    ([callback("ann", phones: "home, home")], "home"),
    ([callback("ann", phones: "mobile, home")], "mobile"),
  )

  expect scene.tell(happened) == "hang up out-1-2, dial {first} as out-1-3"
  expect scene.report().owed[0].misses_today == 0
}

test "adding another phone is a change of details, unless it's the same number" {
  var scene = Scene {}
  _ = scene.tell([callback("ann", phones: "home"), free("kim")])
  _ = scene.tell([ended("out-1-1")])
  expect scene.tell([callback("ann", phones: "home, home")]) == ""
  expect scene.tell([callback("ann", phones: "home, mobile")])
    == "keep kim for ann, dial home as out-1-2"
}

test "a new day begins with the first number" {
  var scene = with_mobile_ringing()
  _ = scene.tell([away("kim")])
  scene.passed = 24h
  expect scene.tell([free("kim")]) == "report 1 owed, keep kim for ann, dial home as out-1-3"
}

test "a ring that spans midnight stays on its number, and a miss there is followed by the other" {
  var scene = Scene { passed: 13h + 49m }
  all_day = Policy { ..policy(), open: windows("00:00-24:00")[0] }
  var agenda: List<(Duration, List<Event>)> = [
    (0s, [callback("ann", "00:00-24:00", phones: "home, mobile"), free("kim")]),
    (0s, [ended("out-1-1")]),
    (10m, []),

    // It's midnight, and a relative at home can't join the ring on her mobile.
    (
      1m,
      [
        callback(
          "ann",
          "00:00-24:00",
          [relative("home", "00:00-24:00", 300)],
          phones: "home, mobile",
        ),
      ],
    ),
    (0s, [callback("ann", "00:00-24:00", [], phones: "home, mobile")]),
  ]

  if each(false, true) { agenda.push((0s, [answered("out-1-2"), ended("out-1-2")])) }
  agenda.extend([(3m, []), (10m, [])])
  var dialed = List<Text>()
  for (later, happened) in agenda {
    scene.passed += later
    for order in scene.desk.step(happened, all_day, scene.now()) {
      if order is :dial(dial) { dialed.push("{dial.role.name} {dial.phone}") }
    }
  }

  expect dialed == ["caller home", "caller mobile", "relative home", "caller home"]
  expect scene.report().owed[0].misses_today == 1
}

test "a pickup is learned for the number that was rung, and times only that number's rings" {
  var scene = with_mobile_ringing()
  scene.passed += 200s
  _ = scene.tell([answered("out-1-2")])
  _ = scene.tell([helped("ann"), callback("ann", phones: "home, mobile"), free("kim")])
  expect scene.wait(1h).split_text("; ").list() == [
    "150: hang up out-2-1, missed caller, release ann",
    "750: keep kim for ann, dial mobile as out-2-2",
    "1150: hang up out-2-2, missed caller, release ann",
  ]
}

test "a helper at one of the numbers shares the call only when that one is rung" {
  var scene = Scene {}
  (number, first, second) = each(
    ("home", "dial home as out-1-1", "dial mobile as out-1-2, dial home as out-1-3"),
    ("mobile", "dial home as out-1-1, dial mobile as out-1-2", "dial mobile as out-1-3"),
  )

  expect scene.tell([
    callback("ann", helpers: [relative(number)], phones: "home, mobile"),
    free("kim"),
  ]) == "keep kim for ann, {first}"
  _ = scene.tell([ended("out-1-1")])
  expect scene.wait(10m) == "600: keep kim for ann, {second}"

  // Each number that's rung is Ann's, so it gets the minute more.
  expect scene.wait(209s) == ""
  if number == "home" { _ = scene.tell([answered("out-1-2")]) }
  expect scene.connected_by([answered("out-1-3")]).calls.size
    == if number == "home" { 2 } else { 1 }
}

test "a slow helper lengthens only the ring that they share" {
  var scene = Scene {}
  _ = scene.tell([
    callback("ann", helpers: [relative("home", answer_seconds: 90)], phones: "home, mobile"),
    free("kim"),
  ])
  expect scene.wait(1h).split_text("; ").list() == [
    "210: hang up out-1-1, missed caller, release ann",
    "810: keep kim for ann, dial home as out-1-2",
    "840: dial mobile as out-1-3",
    "1050: hang up out-1-3, missed caller, hang up out-1-2, release ann",
  ]
}

test "a helper's miss on either number uses one of the same tries, and doesn't change the next" {
  var scene = Scene {}
  _ = scene.tell([
    callback("ann", helpers: [relative("mobile")], phones: "home, mobile"),
    free("kim"),
  ])
  expect scene.tell([ended("out-1-2")]) == "missed relative, hang up out-1-1, release ann"

  // Only the mobile has been missed, so only it rings for longer.
  expect scene.wait(1h).split_text("; ").list() == [
    "600: keep kim for ann, dial home as out-1-3, dial mobile as out-1-4",
    "750: hang up out-1-3, missed caller, hang up out-1-4, release ann",
  ]
}

// Ann's phone is picked up and put through, and then the call drops.
fn Scene.drop(edit self, id: Str) -> Text {
  expect @tell([answered(id)]) == "connect ann to kim"
  @tell([ended(id), cut_off("ann"), free("kim")])
}

// Ann has had her first drop, and is being rung again as out-1-2.
fn with_one_drop() -> Scene {
  var scene = Scene {}
  _ = scene.tell([callback("ann"), free("kim")])
  expect scene.drop("out-1-1") == "keep kim for ann, dial ann as out-1-2"
  scene
}

test "a second drop is a miss, even after a restart or the same details again" {
  var scene = with_one_drop()
  scene.desk = bytes.try_decode<Desk>(bytes.encode(scene.desk)) else panic("the line reads back")
  _ = scene.desk.resume()
  _ = scene.tell([callback("ann"), free("kim")])
  expect scene.drop("out-1-3") == "missed caller"
  expect scene.wait(10m) == "600: keep kim for ann, dial ann as out-1-4"
}

test "drops start again at opening, on calling in and with new details" {
  var scene = with_one_drop()
  _ = scene.tell([away("kim")])
  (passed, happened) = each<(Duration, List<Event>)>(
    (24h, []),
    (0s, [call("ann"), ended("ann")]),
    (0s, [callback("ann", "09:00-16:00")]),
  )

  scene.passed = passed
  _ = scene.tell(happened + [free("kim")])
  expect scene.drop("out-1-3") == "keep kim for ann, dial ann as out-1-4"
  expect scene.drop("out-1-4") == "missed caller"
}

test "it's no drop if the conversation is from before a restart, or the call ends afterwards" {
  var scene = with_one_drop()
  _ = scene.tell([answered("out-1-2")])
  (before, after) = each<(List<Event>?, List<Event>)>(
    ([], [ended("out-1-2"), cut_off("ann")]),
    ([ended("out-1-2")], [cut_off("ann")]),
    (none, [cut_off("ann"), ended("out-1-2")]),
  )

  if before is some(happened) {
    _ = scene.tell(happened)
    _ = scene.desk.resume()
  }

  expect scene.tell(after + [free("kim")]) == "keep kim for ann, dial ann as out-1-3"
  expect scene.drop("out-1-3") == "missed caller"
}

test "nor if it's a helper's own call that ends, or one that the caller made" {
  var scene = Scene {}
  _ = scene.tell([callback("ann", helpers: [captioner()]), call("ann"), free("kim")])
  for n in 1..=4 {
    id = "out-1-{n}"
    expect scene.tell([answered(id)]) == "connect ann to kim"
    expect scene.tell([ended(id), cut_off("ann"), free("kim")])
      == "keep kim for ann, dial captions as out-1-{n + 1}"
  }

  _ = scene.tell([answered("out-1-5")])
  _ = scene.tell([ended("ann"), cut_off("ann")])
  expect not scene.desk.line[0].parties[0].has_dropped
}

// Ann has missed at home, and her relative there has just used the last try.
fn with_tries_used() -> Scene {
  var scene = Scene {}
  _ = scene.tell([
    callback("ann", helpers: [relative("home")], phones: "home, mobile"),
    free("kim"),
  ])
  _ = scene.tell([ended("out-1-1")])
  _ = scene.wait(10m)
  expect scene.tell([ended("out-1-3")]) == "missed relative, hang up out-1-2, release ann"
  scene
}

test "when tries come back, the pause after a miss that still counts goes on" {
  var scene = with_tries_used()
  expect scene.tell([call("ann")]) == "tell ann helper_unavailable"
  expect scene.wait(10m) == "600: keep kim for ann, dial home as out-1-4"
}

test "but the pause after a miss that has gone doesn't" {
  var scene = with_tries_used()
  expect scene.tell([callback("ann", helpers: [], phones: "home, mobile")])
    == "keep kim for ann, dial mobile as out-1-4"
}

test "only misses at the same tries lose their retry, whether they're busy or run out" {
  var scene = Scene {}
  _ = scene.tell([
    callback("ann", helpers: [relative("son"), relative("mobile")], phones: "home, mobile"),
    free("kim"),
  ])
  scene.passed = 150s
  busy = each<List<Event>>([], [ended("out-1-2")], [ended("out-1-1"), ended("out-1-2")])
  misses = scene.desk.step(busy, policy(), scene.now()).filter_map(order => {
    if order is :missed(missed) { some((missed.number else "", missed.retry_after)) } else { none }
  })

  expect misses.sorted_by(((number, _)) => number[..])
    == [("home", none), ("mobile", none), ("son", scene.now().moment + 10m)]
}

test "a phone is another's until their call has ended, been hung up or been helped" {
  var scene = Scene {}
  _ = scene.tell([callback("ann"), callback("bob", phones: "ann"), free("kim"), free("lee")])
  expect scene.tell([answered("out-1-1")]) == "connect ann to kim"
  if each(false, true) {
    _ = scene.desk.resume()
    expect scene.tell([free("lee")]) == ""
  }

  last = each(ended("out-1-1"), helped("ann"), cancel("ann"))
  expect scene.tell([last]).ends_with("keep lee for bob, dial ann as out-2-1")
}

test "so is one that a caller holds on after being cut off, even for an earlier place" {
  var scene = Scene {}
  _ = scene.tell([
    callback("ann", not_before: "10:01"),
    callback("bob", phones: "ann"),
    free("kim"),
  ])
  _ = scene.tell([answered("out-2-1")])
  scene.passed = 1m
  expect scene.tell([cut_off("bob"), free("lee")]) == "connect bob to lee"
}

// Bob's slow relative is ringing, and his own phone at home is yet to be dialed.
fn Scene.ring_bobs_relative(edit self) {
  bob = callback("bob", helpers: [relative("son", answer_seconds: 120)], phones: "home")
  expect @tell([bob, free("lee")]).ends_with("keep lee for bob, dial son as out-2-1")
}

test "a number that's yet to be dialed in an attempt is kept for it" {
  var scene = Scene {}
  _ = scene.tell([callback("ann", not_before: "14:00")])
  scene.ring_bobs_relative()
  expect scene.tell([callback("ann", phones: "home"), free("kim")]) == ""
  expect scene.wait(1m) == "60: dial home as out-2-2"
}

test "an attempt that comes to need another's number is called off, and that's no miss" {
  var scene = Scene {}
  _ = scene.tell([callback("ann"), free("kim")])
  scene.ring_bobs_relative()
  expect scene.tell([callback("ann", phones: each("home", "son")), call("cy")])
    == "hang up out-1-1, release ann, connect cy to kim"
  expect scene.callers() == "ann bob cy" and scene.report().tally.misses == 0
}

test "whoever was waiting for the phone that it leaves is next" {
  var scene = Scene {}
  _ = scene.tell([callback("ann"), free("kim")])
  scene.ring_bobs_relative()
  _ = scene.tell([callback("cy", phones: "ann"), call("dee")])
  expect scene.tell([callback("ann", helpers: [relative("son")])])
    == "hang up out-1-1, release ann, keep kim for cy, dial ann as out-3-1"
}

test "a slow answerer isn't rung ahead of an earlier place on the same phone" {
  var scene = with_kim_and_lee_busy()
  _ = scene.tell([callback("ann"), callback("bob", phones: "ann", answer_seconds: 200)])
  expect scene.wait(5m) == "255: keep kim for ann, dial ann as out-9-1"
}

test "a caller who holds for a relative on that phone is told once the other's callback begins" {
  var scene = Scene {}
  bob = call("bob", [relative("ann")])
  expect scene.tell([callback("ann"), bob]) == ""
  expect scene.tell([free("kim"), free("lee")])
    == "tell bob helper_unavailable, keep kim for ann, dial ann as out-1-1"
  expect scene.wait(1m) == ""
  expect scene.tell([ended("out-1-1")])
    == "missed caller, release ann, keep kim for bob, dial ann as out-2-1"
}

test "a call that came in is exempt, and so is a captioner's unless somebody shares it" {
  var scene = Scene {}
  _ = scene.tell([callback("ann"), call("ann"), free("kim")])
  expect scene.tell([callback("bob", helpers: [captioner()], phones: "ann"), free("lee")])
    == "keep lee for bob, dial ann as out-2-1"
  _ = scene.wait(50s)
  expect scene.tell([callback("cy", helpers: [captioner()], phones: "captions"), free("max")])
    == "keep max for cy, dial captions as out-3-1"
  expect scene.tell([callback("dee", phones: "captions"), free("nat")]) == ""
}
