// Misses, the day's tries, and which of a caller's two numbers is next.
import ../desk {
  Policy, Scene, answered, away, call, callback, cut_off, ended, free, helped, policy, postpone,
  relative,
}
import ../events { Event }
import ../helpers { windows }

// Ann didn't answer at home, and her mobile has just begun to ring.
fn with_mobile_ringing() -> Scene {
  var scene = Scene {}
  _ = scene.tell([callback("ann", phones: "home, mobile"), free("kim")])
  expect scene.wait(750s).ends_with("750: keep kim for ann, dial mobile as out-1-2")
  scene
}

// Ann has missed at home, and her relative there has just used the last try.
fn with_tries_used() -> Scene {
  var scene = Scene {}
  _ = scene.tell([
    callback("ann", helpers: [relative("home")], phones: "home, mobile"),
    free("kim"),
  ])
  _ = scene.tell([ended("out-1-1")])
  _ = scene.wait(10m)
  expect scene.tell([ended("out-1-3")]) == "missed relative, hang up out-1-2, release ann"
  scene
}

test "an unanswered call is tried again, and is still owed after the day's last try" {
  var scene = Scene {}
  _ = scene.tell([callback("ann"), free("kim")])
  expect scene.wait(1h).split_text("; ").list() == [
    "150: hang up out-1-1, missed caller, release ann",
    "750: keep kim for ann, dial ann as out-1-2",
    "960: hang up out-1-2, missed caller, release ann",
  ]
  expect scene.callers() == "ann"
}

test "a new day brings new tries" {
  var scene = Scene {}
  _ = scene.tell([callback("ann"), free("kim")])
  _ = scene.wait(1h)
  scene.passed = 24h
  expect scene.tell([]) == "report 1 owed, keep kim for ann, dial ann as out-1-3"
}

test "the same details again, a postponement and a call-off all leave the other phone next" {
  var scene = with_mobile_ringing()
  expect scene.tell([callback("ann", phones: "home, mobile")]) == ""
  expect scene.tell([each(postpone("ann", "10:13"), away("kim"))]) == "hang up out-1-2, release ann"
  scene.passed = 13m
  expect scene.tell([free("kim")]) == "keep kim for ann, dial mobile as out-1-3"
}

test "being cut off on the other phone leaves it next" {
  var scene = with_mobile_ringing()
  expect scene.tell([answered("out-1-2")]) == "connect ann to kim"
  expect scene.tell([ended("out-1-2"), cut_off("ann"), free("kim")])
    == "keep kim for ann, dial mobile as out-1-3"
}

test "calling in or changing either number starts again from the first" {
  var scene = with_mobile_ringing()
  (happened, first) = each<(List<Event>, Text)>(
    ([call("ann"), ended("ann")], "home"),
    ([callback("ann", phones: "home, work")], "home"),
    ([callback("ann", phones: "home, home")], "home"),
    ([callback("ann", phones: "mobile, home")], "mobile"),
  )

  expect scene.tell(happened) == "hang up out-1-2, dial {first} as out-1-3"
  expect scene.report().owed[0].misses_today == 0
}

test "adding another phone is a change of details, unless it's the same number" {
  var scene = Scene {}
  _ = scene.tell([callback("ann", phones: "home"), free("kim")])
  _ = scene.tell([ended("out-1-1")])
  expect scene.tell([callback("ann", phones: "home, home")]) == ""
  expect scene.tell([callback("ann", phones: "home, mobile")])
    == "keep kim for ann, dial home as out-1-2"
}

test "a new day begins with the first number" {
  var scene = with_mobile_ringing()
  _ = scene.tell([away("kim")])
  scene.passed = 24h
  expect scene.tell([free("kim")]) == "report 1 owed, keep kim for ann, dial home as out-1-3"
}

test "a ring that spans midnight stays on its number, and a miss there is followed by the other" {
  var scene = Scene { passed: 13h + 49m }
  all_day = Policy { ..policy(), open: windows("00:00-24:00")[0] }
  relative_at_home = relative("home", "00:00-24:00", 300)
  var agenda: List<(Duration, List<Event>)> = [
    (0s, [callback("ann", "00:00-24:00", phones: "home, mobile"), free("kim")]),
    (0s, [ended("out-1-1")]),
    (10m, []),

    // It's midnight, and a relative at home can't join the ring on her mobile.
    (1m, [callback("ann", "00:00-24:00", [relative_at_home], phones: "home, mobile")]),
    (0s, [callback("ann", "00:00-24:00", [], phones: "home, mobile")]),
  ]

  if each(false, true) { agenda.push((0s, [answered("out-1-2"), ended("out-1-2")])) }
  agenda.extend([(3m, []), (10m, [])])
  var dialed = List<Text>()
  for (later, happened) in agenda {
    scene.passed += later
    for order in scene.desk.step(happened, all_day, scene.now()) {
      if order is :dial(dial) { dialed.push("{dial.role.name} {dial.phone}") }
    }
  }

  expect dialed == ["caller home", "caller mobile", "relative home", "caller home"]
  expect scene.report().owed[0].misses_today == 1
}

test "a pickup is learned for the number that was rung, and times only that number's rings" {
  var scene = with_mobile_ringing()
  scene.passed += 200s
  _ = scene.tell([answered("out-1-2")])
  _ = scene.tell([helped("ann"), callback("ann", phones: "home, mobile"), free("kim")])
  expect scene.wait(1h).split_text("; ").list() == [
    "150: hang up out-2-1, missed caller, release ann",
    "750: keep kim for ann, dial mobile as out-2-2",
    "1150: hang up out-2-2, missed caller, release ann",
  ]
}

test "a helper at one of the caller's two numbers shares the call only when that one is rung" {
  var scene = Scene {}
  (number, first, second) = each(
    ("home", "dial home as out-1-1", "dial mobile as out-1-2, dial home as out-1-3"),
    ("mobile", "dial home as out-1-1, dial mobile as out-1-2", "dial mobile as out-1-3"),
  )

  expect scene.tell([
    callback("ann", helpers: [relative(number)], phones: "home, mobile"),
    free("kim"),
  ]) == "keep kim for ann, {first}"
  _ = scene.tell([ended("out-1-1")])
  expect scene.wait(10m) == "600: keep kim for ann, {second}"

  // Each number that's rung is Ann's, so it gets the minute more.
  expect scene.wait(209s) == ""
  if number == "home" { _ = scene.tell([answered("out-1-2")]) }
  expect scene.connected_by([answered("out-1-3")]).calls.size
    == if number == "home" { 2 } else { 1 }
}

test "a slow helper lengthens only the ring that they share" {
  var scene = Scene {}
  _ = scene.tell([
    callback("ann", helpers: [relative("home", answer_seconds: 90)], phones: "home, mobile"),
    free("kim"),
  ])
  expect scene.wait(1h).split_text("; ").list() == [
    "210: hang up out-1-1, missed caller, release ann",
    "810: keep kim for ann, dial home as out-1-2",
    "840: dial mobile as out-1-3",
    "1050: hang up out-1-3, missed caller, hang up out-1-2, release ann",
  ]
}

test "a helper's miss on either number uses one of the same tries, and doesn't change the next" {
  var scene = Scene {}
  _ = scene.tell([
    callback("ann", helpers: [relative("mobile")], phones: "home, mobile"),
    free("kim"),
  ])
  expect scene.tell([ended("out-1-2")]) == "missed relative, hang up out-1-1, release ann"

  // Only the mobile has been missed, so only it rings for longer.
  expect scene.wait(1h).split_text("; ").list() == [
    "600: keep kim for ann, dial home as out-1-3, dial mobile as out-1-4",
    "750: hang up out-1-3, missed caller, hang up out-1-4, release ann",
  ]
}

test "when tries come back, the pause after a miss that still counts goes on" {
  var scene = with_tries_used()
  expect scene.tell([call("ann")]) == "tell ann helper_unavailable"
  expect scene.wait(10m) == "600: keep kim for ann, dial home as out-1-4"
}

test "when a helper who missed is dropped, the pause after that miss goes too" {
  var scene = with_tries_used()
  expect scene.tell([callback("ann", helpers: [], phones: "home, mobile")])
    == "keep kim for ann, dial mobile as out-1-4"
}

test "only misses at the same tries lose their retry, whether they're busy or run out" {
  var scene = Scene {}
  _ = scene.tell([
    callback("ann", helpers: [relative("son"), relative("mobile")], phones: "home, mobile"),
    free("kim"),
  ])
  scene.passed = 150s
  busy = each<List<Event>>([], [ended("out-1-2")], [ended("out-1-1"), ended("out-1-2")])
  misses = scene.desk.step(busy, policy(), scene.now()).filter_map(order => {
    if order is :missed(missed) { some((missed.number else "", missed.retry_after)) } else { none }
  })

  expect misses.sorted_by(((number, _)) => number[..])
    == [("home", none), ("mobile", none), ("son", scene.now().moment + 10m)]
}
