// Places in line, and who gets which adviser.
import ../desk {
  Scene, answered, away, call, callback, ended, free, helped, policy, with_kim_and_lee_busy,
  with_kim_busy,
}
import ../events { Event }
import ../orders { Queued }

test "somebody who chose a callback is helped before a later caller who holds" {
  var scene = Scene {}
  expect scene.tell([call("ann"), call("bob"), callback("ann"), ended("ann")]) == ""
  expect scene.tell([free("kim")]) == "keep kim for ann, dial ann as out-1-1"
  expect scene.wait(70s) == ""
  expect scene.tell([answered("out-1-1")]) == "connect ann to kim"
  expect scene.tell([helped("ann"), free("kim")]) == "connect bob to kim"
}

test "calling again keeps one request at the earlier place, even after just hanging up" {
  var scene = Scene {}
  _ = scene.tell([call("ann"), ended("ann"), callback("bob"), call("cy")])
  again: List<Event> = [call("bob"), callback("bob"), call("ann", id: "again")]
  expect scene.desk.step(again, policy(), scene.now()).last()
    == :queued(Queued { caller: "ann", ticket: 1, ahead: 0 })
  expect scene.callers() == "ann bob cy"
  expect scene.tell([free("kim")]) == "connect ann to kim"
}

test "calling in while being rung uses the adviser who was set aside" {
  var scene = Scene {}
  _ = scene.tell([callback("ann"), call("bob"), free("kim")])
  expect scene.tell([call("ann")]) == "hang up out-1-1, connect ann to kim"
  expect scene.tell([answered("out-1-1")]) == "hang up out-1-1"
}

test "a place is kept outside the agreed hours, and is first when they begin" {
  var scene = Scene {}
  expect scene.tell([callback("ann", "10:05-11:00"), call("bob"), call("cy"), free("kim")])
    == "connect bob to kim"
  expect scene.wait(5m) == ""
  expect scene.tell([helped("bob"), free("kim")]) == "keep kim for ann, dial ann as out-1-1"
}

test "asking for a callback just as the call is put through keeps the place" {
  var scene = Scene {}
  _ = scene.tell([call("ann"), call("bob"), free("kim")])
  expect scene.tell([callback("ann"), ended("ann")]) == "hang up ann"
  expect scene.tell([free("kim")]) == "keep kim for ann, dial ann as out-1-1"
}

test "giving a new phone while being rung doesn't lose the turn" {
  var scene = Scene {}
  _ = scene.tell([callback("zed", "10:01-11:00"), callback("ann"), callback("bob")])
  _ = scene.tell([free("kim"), free("lee")])
  _ = scene.wait(1m)
  mobile = callback("ann", phones: "mobile", answer_seconds: 45)
  expect scene.tell([mobile]) == "hang up out-2-1, dial mobile as out-2-2"
}

test "those who have hung up or been put through aren't counted as ahead" {
  var scene = Scene {}
  _ = scene.tell([call("ann"), call("bob"), ended("bob"), callback("cy"), free("kim")])
  expect scene.desk.step([call("dee")], policy(), scene.now())
    == [:queued(Queued { caller: "dee", ticket: 4, ahead: 1 })]
}

test "the adviser who helped before takes over, if they come free while the phone rings" {
  var scene = Scene {}
  _ = scene.tell([call("ann"), free("kim")])
  expect scene.tell([helped("ann"), callback("ann"), free("lee")])
    == "keep lee for ann, dial ann as out-2-1"
  expect scene.tell([call("bob"), free("kim")]) == "keep kim for ann, connect bob to lee"
  expect scene.tell([answered("out-2-1")]) == "connect ann to kim"
}

test "the adviser who is preferred is the one who helped last" {
  var scene = Scene {}
  _ = scene.tell([call("ann"), free("kim")])
  expect scene.tell([helped("ann"), call("ann"), free("lee")]) == "connect ann to lee"
  expect scene.tell([helped("ann"), free("kim"), free("lee"), call("ann")]) == "connect ann to lee"
}

test "an adviser who comes free first goes to the earlier callback, and not to a later caller" {
  var scene = with_kim_busy()
  _ = scene.tell([callback("ann"), call("bob")])
  _ = scene.wait(260s)
  expect scene.tell([free("lee")]) == "keep lee for ann"
  expect scene.tell([helped("zed"), free("kim")]) == "connect bob to kim"
}

test "when an adviser goes away another takes over, or else the ringing stops" {
  var scene = Scene {}
  _ = scene.tell([callback("ann"), free("kim"), free("lee")])
  expect scene.tell([away("kim")]) == "keep lee for ann"
  expect scene.tell([away("lee")]) == "hang up out-1-1, release ann"
  expect scene.tell([free("kim")]) == "keep kim for ann, dial ann as out-1-2"
}

test "when an adviser goes away, it's the latest turn that gives way" {
  var scene = Scene {}
  _ = scene.tell([callback("ann"), callback("bob"), free("kim"), free("lee")])
  expect scene.tell([away("kim")]) == "hang up out-2-1, release bob, keep lee for ann"
}

test "a promise ends when its adviser goes away, so the next free one goes to an earlier place" {
  var scene = Scene {}
  _ = scene.tell([call("zed"), free("lee"), callback("ann", "10:01-11:00"), callback("bob")])
  expect scene.tell([free("kim")]) == "keep kim for bob, dial bob as out-3-1"
  expect scene.wait(1m) == ""
  expect scene.tell([away("kim"), free("max")])
    == "keep max for ann, dial ann as out-2-1, keep lee for bob"
}

test "if advisers run short, a phone that was rung early passes an earlier caller who is holding" {
  var scene = with_kim_and_lee_busy()
  _ = scene.tell([call("ann"), callback("bob")])
  expect scene.wait(5m) == "255: keep lee for bob, dial bob as out-10-1"
  expect scene.tell([away("lee")]) == "keep kim for bob"
  expect scene.tell([helped("zed"), free("kim"), answered("out-10-1")]) == "connect bob to kim"
}
