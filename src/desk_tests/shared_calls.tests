// Parties of one request who are at the same number, and so share one call.
import ../desk {
  Scene, answered, call, callback, captioner, ended, free, relative, with_shared_phone,
}

test "answering a shared phone puts everyone there on the line" {
  var scene = with_shared_phone()
  expect scene.tell([answered("out-1-1")]) == ""
  expect scene.connected_by([answered("out-1-2")]).calls == ["out-1-1", "out-1-2"]
}

test "a shared phone's miss is reported and counted once" {
  var scene = with_shared_phone()
  expect scene.tell([ended("out-1-1")]) == "missed caller, hang up out-1-2, release ann"
  expect scene.report().tally.misses == 1 and scene.report().owed[0].misses_today == 1
}

test "a shared phone is rung only in the hours that everyone there agreed to" {
  var scene = Scene {}
  happened = [callback("ann", "09:00-10:18", [relative("ann", "10:01-11:00", 90)]), free("kim")]
  expect scene.tell(happened) == ""

  // The retry would ring for 270 seconds from 10:14:30, which Ann's hours have no room for.
  expect scene.wait(1h).split_text("; ").list() == [
    "60: keep kim for ann, dial ann as out-1-1",
    "270: hang up out-1-1, missed caller, release ann",
  ]
}

test "a shared phone gets one phone's tries, and each rings for a minute longer" {
  var scene = Scene {}
  _ = scene.tell([callback("ann", helpers: [relative("ann", answer_seconds: 90)]), free("kim")])
  expect scene.wait(1h).split_text("; ").list() == [
    "210: hang up out-1-1, missed caller, release ann",
    "810: keep kim for ann, dial ann as out-1-2",
    "1080: hang up out-1-2, missed caller, release ann",
  ]
}

test "helpers who share a phone are dialed once, in the first one's role" {
  var scene = Scene {}
  helpers = [captioner(), relative("captions")]
  expect scene.tell([call("ann", helpers), free("kim")])
    == "keep kim for ann, dial captions as out-1-1"
  expect scene.tell([ended("out-1-1")])
    == "missed captioner, release ann, tell ann helper_unavailable"
}

test "the caller's call goes on when a helper who shares it is dropped or replaced" {
  var scene = with_shared_phone()
  if each(false, true) { _ = scene.tell([answered("out-1-1")]) }
  slower = relative("ann", answer_seconds: 300)
  expect scene.tell([callback("ann", helpers: [slower, relative("son", answer_seconds: 300)])])
    .starts_with("hang up out-1-2")
  expect scene.desk.line[0].parties[1].call() == "out-1-1"
  expect not scene.tell([callback("ann", helpers: [])]).contains("hang up out-1-1")
  expect scene.desk.line[0].has_call("out-1-1")
}

test "a shared phone stops ringing if a helper there withdraws those hours" {
  var scene = with_shared_phone()
  expect scene.tell([callback("ann", helpers: [relative("ann", "14:00-15:00")])])
    == "hang up out-1-2, hang up out-1-1, release ann"
}

test "when another helper misses, those on the caller's phone go on holding with them" {
  var scene = with_shared_phone()
  expect scene.tell([answered("out-1-1"), ended("out-1-2")])
    == "missed captioner, release ann, tell ann helper_unavailable"
  expect scene.wait(10m) == "600: keep kim for ann, dial captions as out-1-3"
}

test "a number that has been answered isn't dialed again, even once the caller has given another" {
  var scene = with_shared_phone()
  quick = relative("ann", answer_seconds: 5)
  mobile = callback("ann", helpers: [quick], phones: "mobile", answer_seconds: 45)
  expect scene.tell([answered("out-1-1"), mobile]) == "hang up out-1-2, connect ann to kim"
}

test "a helper on the phone of a caller who rang us is dialed, and the caller may then join them" {
  var scene = Scene {}
  expect scene.tell([call("ann"), callback("ann", helpers: [relative("ann")]), free("kim")])
    == "keep kim for ann, dial ann as out-1-1"
  expect scene.tell([ended("ann")]) == ""
  expect scene.connected_by([answered("out-1-1")]).calls == ["out-1-1"]
}

test "a ring that's too short for a caller who would join it is begun again" {
  var scene = Scene {}
  quick = relative("ann", answer_seconds: 5)
  _ = scene.tell([call("ann"), callback("ann", helpers: [quick]), free("kim")])
  expect scene.tell([ended("ann")]) == "hang up out-1-1, dial ann as out-1-2"
}
