// Different requests that have to take turns on one number.
import ../desk {
  Scene, answered, call, callback, cancel, captioner, cut_off, ended, free, helped, relative,
  restart, with_kim_and_lee_busy,
}

// Bob's slow relative is ringing, and his own phone at home is yet to be dialed.
fn Scene.ring_bobs_relative(edit self) {
  bob = callback("bob", helpers: [relative("son", answer_seconds: 120)], phones: "home")
  expect @tell([bob, free("lee")]).ends_with("keep lee for bob, dial son as out-2-1")
}

test "a phone is another's until their call has ended, been hung up or been helped" {
  var scene = Scene {}
  _ = scene.tell([callback("ann"), callback("bob", phones: "ann"), free("kim"), free("lee")])
  expect scene.tell([answered("out-1-1")]) == "connect ann to kim"
  if each(false, true) {
    _ = restart(edit scene.desk)
    expect scene.tell([free("lee")]) == ""
  }

  last = each(ended("out-1-1"), helped("ann"), cancel("ann"))
  expect scene.tell([last]).ends_with("keep lee for bob, dial ann as out-2-1")
}

test "a phone that a caller holds on after being cut off stays theirs, even against an earlier place" {
  var scene = Scene {}
  _ = scene.tell([
    callback("ann", not_before: "10:01"),
    callback("bob", phones: "ann"),
    free("kim"),
  ])
  _ = scene.tell([answered("out-2-1")])
  scene.passed = 1m
  expect scene.tell([cut_off("bob"), free("lee")]) == "connect bob to lee"
}

test "a number that's yet to be dialed in an attempt is kept for it" {
  var scene = Scene {}
  _ = scene.tell([callback("ann", not_before: "14:00")])
  scene.ring_bobs_relative()
  expect scene.tell([callback("ann", phones: "home"), free("kim")]) == ""
  expect scene.wait(1m) == "60: dial home as out-2-2"
}

test "an attempt that comes to need another's number is called off, and that's no miss" {
  var scene = Scene {}
  _ = scene.tell([callback("ann"), free("kim")])
  scene.ring_bobs_relative()
  expect scene.tell([callback("ann", phones: each("home", "son")), call("cy")])
    == "hang up out-1-1, release ann, connect cy to kim"
  expect scene.callers() == "ann bob cy" and scene.report().tally.misses == 0
}

test "when an attempt gives way over a number, whoever was waiting for its own phone is next" {
  var scene = Scene {}
  _ = scene.tell([callback("ann"), free("kim")])
  scene.ring_bobs_relative()
  _ = scene.tell([callback("cy", phones: "ann"), call("dee")])
  expect scene.tell([callback("ann", helpers: [relative("son")])])
    == "hang up out-1-1, release ann, keep kim for cy, dial ann as out-3-1"
}

test "a slow answerer isn't rung ahead of an earlier place on the same phone" {
  var scene = with_kim_and_lee_busy()
  _ = scene.tell([callback("ann"), callback("bob", phones: "ann", answer_seconds: 200)])
  expect scene.wait(5m) == "255: keep kim for ann, dial ann as out-9-1"
}

test "a caller who holds for a relative on another's phone is told once that callback begins" {
  var scene = Scene {}
  bob = call("bob", [relative("ann")])
  expect scene.tell([callback("ann"), bob]) == ""
  expect scene.tell([free("kim"), free("lee")])
    == "tell bob helper_unavailable, keep kim for ann, dial ann as out-1-1"
  expect scene.wait(1m) == ""
  expect scene.tell([ended("out-1-1")])
    == "missed caller, release ann, keep kim for bob, dial ann as out-2-1"
}

test "a call that came in takes no number from others, nor does one for a captioner alone" {
  var scene = Scene {}
  _ = scene.tell([callback("ann"), call("ann"), free("kim")])
  expect scene.tell([callback("bob", helpers: [captioner()], phones: "ann"), free("lee")])
    == "keep lee for bob, dial ann as out-2-1"
  _ = scene.wait(50s)
  expect scene.tell([callback("cy", helpers: [captioner()], phones: "captions"), free("max")])
    == "keep max for cy, dial captions as out-3-1"
  expect scene.tell([callback("dee", phones: "captions"), free("nat")]) == ""
}
