// Conversations that break off, and which of those are drops.
import ../desk {
  Scene, answered, away, call, callback, cancel, captioner, cut_off, ended, free, restart,
  with_ann_called_back,
}
import ../events { Event }

// Ann's phone is picked up and put through, and then the call drops.
fn Scene.drop(edit self, id: Str) -> Text {
  expect @tell([answered(id)]) == "connect ann to kim"
  @tell([ended(id), cut_off("ann"), free("kim")])
}

// Ann has had her first drop, and is being rung again as out-1-2.
fn with_one_drop() -> Scene {
  var scene = Scene {}
  _ = scene.tell([callback("ann"), free("kim")])
  expect scene.drop("out-1-1") == "keep kim for ann, dial ann as out-1-2"
  scene
}

test "a caller who is cut off goes back to their place, and one who cancels leaves" {
  var scene = Scene {}
  _ = scene.tell([call("ann"), callback("ann"), call("bob"), free("kim")])
  expect scene.tell([ended("ann"), cut_off("ann"), free("kim")])
    == "keep kim for ann, dial ann as out-1-1"
  expect scene.tell([cancel("ann")])
    == "hang up out-1-1, release ann, canceled ann, connect bob to kim"
  expect scene.callers() == "bob"
}

test "a caller who is cut off goes on holding at their place, until their call ends" {
  var scene = Scene {}
  expect scene.tell([call("bob"), call("cy"), free("kim")]) == "connect bob to kim"
  scene.passed = 1m
  expect scene.tell([cut_off("bob")]) == ""
  scene.passed = 3m
  if each(false, true) {
    expect scene.tell([ended("bob"), free("lee")]) == "connect cy to lee"
    return
  }

  again = scene.connected_by([free("lee")])
  expect (again.caller, again.adviser, again.kind) == ("bob", "lee", :live)
  expect again.calls == ["bob"] and again.held_seconds == 2m
}

test "a caller who was called back and cut off holds too, and only their helper is rung again" {
  var scene = with_ann_called_back()
  expect scene.tell([cut_off("ann")]) == "hang up out-1-2"
  expect scene.tell([free("lee")]) == "keep lee for ann, dial captions as out-1-3"
  again = scene.connected_by([answered("out-1-3")])
  expect again.calls == ["out-1-1", "out-1-3"] and again.kind is :callback
}

test "hanging up after being cut off isn't a miss, so it doesn't cost the turn" {
  var scene = with_ann_called_back()
  _ = scene.tell([cut_off("ann"), call("bob"), free("lee")])
  expect scene.tell([ended("out-1-1")]) == "dial ann as out-1-4"
}

test "a conversation from before a restart is hung up when it's cut off, but the next one isn't" {
  var scene = with_ann_called_back()
  _ = restart(edit scene.desk)
  expect scene.tell([cut_off("ann")]) == "hang up out-1-1, hang up out-1-2"
  _ = scene.tell([free("lee")])
  expect scene.tell([answered("out-1-3"), answered("out-1-4")]) == "connect ann to lee"
  expect scene.tell([cut_off("ann")]) == "hang up out-1-4"
}

test "a second drop is a miss, even after a restart or the same details again" {
  var scene = with_one_drop()
  _ = restart(edit scene.desk)
  _ = scene.tell([callback("ann"), free("kim")])
  expect scene.drop("out-1-3") == "missed caller"
  expect scene.wait(10m) == "600: keep kim for ann, dial ann as out-1-4"
}

test "drops start again at opening, on calling in and with new details" {
  var scene = with_one_drop()
  _ = scene.tell([away("kim")])
  (passed, happened) = each<(Duration, List<Event>)>(
    (24h, []),
    (0s, [call("ann"), ended("ann")]),
    (0s, [callback("ann", "09:00-16:00")]),
  )

  scene.passed = passed
  _ = scene.tell(happened + [free("kim")])
  expect scene.drop("out-1-3") == "keep kim for ann, dial ann as out-1-4"
  expect scene.drop("out-1-4") == "missed caller"
}

test "it's no drop if the conversation is from before a restart, or the call ends afterwards" {
  var scene = with_one_drop()
  _ = scene.tell([answered("out-1-2")])
  (before, after) = each<(List<Event>?, List<Event>)>(
    ([], [ended("out-1-2"), cut_off("ann")]),
    ([ended("out-1-2")], [cut_off("ann")]),
    (none, [cut_off("ann"), ended("out-1-2")]),
  )

  if before is some(happened) {
    _ = scene.tell(happened)
    _ = restart(edit scene.desk)
  }

  expect scene.tell(after + [free("kim")]) == "keep kim for ann, dial ann as out-1-3"
  expect scene.drop("out-1-3") == "missed caller"
}

test "it's no drop if a helper's own call ends, or one that the caller made" {
  var scene = Scene {}
  _ = scene.tell([callback("ann", helpers: [captioner()]), call("ann"), free("kim")])
  for n in 1..=4 {
    id = "out-1-{n}"
    expect scene.tell([answered(id)]) == "connect ann to kim"
    expect scene.tell([ended(id), cut_off("ann"), free("kim")])
      == "keep kim for ann, dial captions as out-1-{n + 1}"
  }

  _ = scene.tell([answered("out-1-5")])
  _ = scene.tell([ended("ann"), cut_off("ann")])
  expect not scene.desk.line[0].parties[0].tries.has_dropped
}
