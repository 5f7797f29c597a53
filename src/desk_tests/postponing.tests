// Callers who ask not to be rung before a certain time.
import ../desk {
  Scene, answered, call, callback, cut_off, ended, free, helped, postpone, relative, with_kim_busy,
  with_shared_phone,
}

test "others go past until the time that was asked for, and then the old place counts" {
  var scene = Scene {}
  expect scene.tell([callback("ann", not_before: "10:05"), call("bob"), call("cy"), free("kim")])
    == "connect bob to kim"
  expect scene.wait(5m) == ""
  expect scene.tell([helped("bob"), free("kim")]) == "keep kim for ann, dial ann as out-1-1"
}

test "nobody is rung ahead of `not_before` for an adviser who is due" {
  var scene = with_kim_busy()
  _ = scene.tell([callback("ann", not_before: "10:20")])
  expect scene.wait(5m) == ""
  expect scene.tell([helped("zed"), free("kim")]) == "keep kim for ann, dial ann as out-5-1"
}

test "a callback without `not_before` clears the earlier one, and a past time holds nothing back" {
  var scene = Scene {}
  expect scene.tell([callback("ann", not_before: "14:00"), free("kim")]) == ""
  expect scene.tell([
    each(
      callback("ann"),
      callback("ann", not_before: "10:00"),
      callback("ann", not_before: "09:00"),
    ),
  ]) == "keep kim for ann, dial ann as out-1-1"
}

test "a later `not_before` calls off an attempt, and no busy phone or spent ring is then a miss" {
  var scene = with_shared_phone()
  scene.passed = 150s
  expect scene.tell([callback("ann", not_before: "14:00"), ended("out-1-2")])
    == "hang up out-1-1, release ann"
  expect scene.report().owed[0].misses_today == 0
}

test "a caller who hangs up before their time doesn't join a helper's call to their number" {
  var scene = Scene {}
  expect scene.tell([
    call("ann"),
    callback("ann", helpers: [relative("ann")], not_before: "14:00"),
    free("kim"),
  ]) == "keep kim for ann, dial ann as out-1-1"
  expect scene.tell([answered("out-1-1"), ended("ann")]) == "hang up out-1-1, release ann"
}

test "a clock that's set back to before `not_before` postpones the request again" {
  var scene = Scene {}
  _ = scene.tell([callback("ann", not_before: "10:00"), free("kim")])
  scene.passed = -1s
  expect scene.tell([]) == "hang up out-1-1, release ann"
}

test "changing only `not_before` leaves the misses, and the pause after one" {
  var scene = Scene {}
  _ = scene.tell([callback("ann"), free("kim")])
  expect scene.tell([ended("out-1-1")]) == "missed caller, release ann"
  expect scene.tell([each(postpone("ann", "10:05"), callback("ann", not_before: "10:05"))]) == ""
  expect scene.wait(1h).split_text("; ").list() == [
    "600: keep kim for ann, dial ann as out-1-2",
    "810: hang up out-1-2, missed caller, release ann",
  ]
}

test "a caller who postpones and stays on the line is put through" {
  var scene = with_shared_phone()
  expect scene.tell([answered("out-1-1"), postpone("ann", "14:00")]) == ""
  expect scene.tell([answered("out-1-2")]) == "connect ann to kim"

  // The time applies again once they've gone.
  expect scene.tell([ended("out-1-1"), cut_off("ann"), free("kim")]) == "hang up out-1-2"
}

test "hanging up the call on which they postponed isn't a miss, even once the time has come" {
  var scene = with_shared_phone()
  _ = scene.tell([answered("out-1-1"), postpone("ann", "10:01")])
  scene.passed = 1m
  expect scene.tell([ended("out-1-1")]) == "dial ann as out-1-3"
}
