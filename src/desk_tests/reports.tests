// Opening, closing, agreed days and the reports.
import ../desk { Scene, answered, call, callback, captioner, ended, free, helped, policy, restart }
import ../report { Tally }

test "at closing a ring is seen through, holders are told, and callbacks are first next day" {
  var scene = Scene { passed: 6h + 59m }
  _ = scene.tell([callback("ann", "09:00-18:00"), callback("bob"), call("cy"), call("dee")])
  expect scene.tell([ended("dee"), free("kim")]) == "keep kim for ann, dial ann as out-1-1"
  expect scene.wait(1m) == "60: report 2 owed, tell cy closed"
  expect scene.tell([answered("out-1-1")]) == "connect ann to kim"
  expect scene.tell([helped("ann"), free("kim"), callback("cy"), ended("cy")]) == ""
  expect scene.callers() == "bob cy"
  scene.passed = 23h
  expect scene.tell([call("eve")]) == "keep kim for bob, dial bob as out-2-1"
}

test "somebody who calls again after closing is told again" {
  var scene = Scene { passed: 8h }
  expect scene.tell([call("ann")]) == "tell ann closed"
  expect scene.tell([ended("ann"), call("ann", id: "again")]) == "tell ann closed"
}

test "if no worker is running at closing, only those with a callback keep their places" {
  var scene = Scene {}
  _ = scene.tell([call("ann"), callback("bob")])
  _ = restart(edit scene.desk)
  scene.passed = 7h
  _ = scene.tell([call("ann")])
  expect scene.callers() == "bob ann"
}

test "the closing report has the connections, the waits and what's owed" {
  var scene = Scene {}
  _ = scene.tell([
    call("ann"),
    callback("bob"),
    call("cy"),
    callback("dee", "09:00-09:30", [captioner()]),
  ])
  scene.passed = 1m
  _ = scene.tell([free("kim"), ended("cy")])
  scene.passed = 4m
  _ = scene.tell([helped("ann"), free("kim"), call("ann")])
  scene.passed = 5m
  _ = scene.tell([answered("out-2-1")])
  scene.passed = 10m
  _ = scene.tell([helped("bob"), free("kim"), call("eve")])
  scene.passed = 7h
  expect scene.tell([]) == "report 1 owed, tell eve closed"
  expect scene.desk.last_report?.text() == """
    Report for 2027-01-11, at closing
                           calls  mean wait  longest
    Connected live             2      3m30s    6m00s
    Connected by callback      1      5m00s    5m00s
      after picking up         1      0m00s    0m00s
    Same adviser as before: 1 of 1
    Phones dialed: 1, of which missed: 0
    Still holding: 1
    Hung up without a callback: 1
    Callbacks still owed: 1
    ticket  caller  phone  helpers  misses  earliest          hours
         4  dee     dee          1       0  2027-01-12 09:00  09:00-09:30

    """
  expect scene.report().tally == Tally {}
}

test "a callback still counts as one if a helper is added after picking up" {
  var scene = Scene {}
  _ = scene.tell([callback("ann"), free("kim")])
  _ = scene.tell([answered("out-1-1"), callback("ann", helpers: [captioner()])])
  expect scene.tell([answered("out-1-2")]) == "connect ann to kim"
  expect (scene.report().tally.callbacks.count, scene.report().tally.live.count) == (1, 0)
}

test "a miss in a worker's last step is in its report" {
  var scene = Scene {}
  _ = scene.tell([callback("ann"), free("kim")])
  expect scene.desk.stop([ended("out-1-1")], policy(), scene.now())[1] is :report(last)
    and last.tally.misses == 1
}

test "the report points out a callback that new helpers have made impossible" {
  var scene = Scene {}
  late_captions = call("ann", [captioner("15:00-16:00")])
  _ = scene.tell([callback("ann", "09:00-12:00"), late_captions, ended("ann")])
  expect scene.report().text().contains("no time suits everyone")
}

test "a caller whose new helper can't make their hours stays owed, and is first once they can" {
  var scene = Scene {}
  _ = scene.tell([callback("ann", "09:00-12:00"), call("bob")])
  expect scene.tell([callback("ann", "09:00-12:00", [captioner("15:00-16:00")])])
    == "ask ann for hours"
  expect not scene.report().owed[0].has_common_hours
  expect scene.tell([callback("ann", "09:00-12:00", [captioner()]), free("kim")])
    == "keep kim for ann, dial ann as out-1-1"
}

test "each report works out afresh when a callback could first be made" {
  var scene = Scene {}
  _ = scene.tell([callback("ann", "09:00-11:00, 14:00-15:00")])
  (passed, expected) =
    each((59s, "2027-01-11 10:00"), (1h, "2027-01-11 14:00"), (5h, "2027-01-12 09:00"))

  scene.passed = passed
  expect scene.report().text().ends_with("  {expected}  09:00-11:00, 14:00-15:00\n")
}

test "nobody is rung on a day that they didn't agree to, and their place counts on one that they did" {
  var scene = Scene {}
  ann = if each(false, true) {
    callback("ann", "Tue 09:00-17:00")
  } else {
    callback("ann", helpers: [captioner("Tue 09:00-17:00")])
  }

  expect scene.tell([ann, call("bob"), call("cy"), free("kim")]) == "connect bob to kim"
  scene.passed = 24h
  expect scene.tell([helped("bob"), free("kim")])
    == "report 1 owed, keep kim for ann, dial ann as out-1-1"
}

test "somebody whose dates have all gone by stays owed, and isn't rung" {
  var scene = Scene {}
  _ = scene.tell([callback("ann", "2027-01-11 09:00-17:00")])
  scene.passed = 7 * 24h
  expect scene.tell([free("kim")]) == "report 1 owed"
  expect scene.report()
    .text()
    .ends_with("  -         2027-01-11 09:00-17:00 (no time suits everyone)\n")
}
