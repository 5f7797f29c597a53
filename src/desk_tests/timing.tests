// When each phone is rung, so that everybody is there as the adviser comes free.
import random
import ../desk {
  Scene, answered, call, callback, captioner, cut_off, ended, free, helped, policy, relative,
  with_kim_busy,
}
import ../events { Callback, Event, Helper }
import ../helpers { windows }

// Ann has up to two helpers, and any of them may share a phone. Each has their own pace and their
// own hours, which may be about to end, and Kim may finish early or late. Returns whether Ann was
// put through.
fn gather(seed: Int) -> Bool {
  var rng = random.new(seed), scene = with_kim_busy()
  people = List.filled_by(rng.between(1, 3), n => Helper {
    role: :relative,
    phone: "phone {if rng.chance(0.3) { 0 } else { n }}",
    hours: windows(if rng.chance(0.5) { "09:00-17:00" } else { "09:00-10:{rng.between(19, 28)}" }),
    answer_seconds: [0, 10, 45, 90][rng.below(4)],
  })

  for person in people {
    if rng.chance(0.7) { scene.learn_pickup(person.phone, 1s * rng.below(200)) }
  }

  Helper { phone, hours, answer_seconds, .. } = people[0]
  helpers = copy people[1..]
  finish = rng.below(480)
  var agenda: List<(Int, Event)> = [
    (0, :callback(Callback { caller: "ann", phone, hours, answer_seconds, helpers })),
    (finish, helped("zed")),
    (finish + rng.below(60), free("kim")),
  ]

  var has_rung = false
  for second in 0..1800 {
    now = scene.now()
    happened = agenda.filter(((due, _)) => due == second).map(((_, event)) => event)
    for order in scene.desk.step(happened, policy(), now) {
      expect order is not :hang_up(_) | :release(_)
      if order is :connect(_) { return true }
      if order is :dial(dial) {
        has_rung = true
        ring = (dial.ring_until - now.moment).seconds()
        agenda.push((second + rng.between(1, ring - 1), answered(dial.call)))
      }
    }

    scene.passed += 1s
  }

  expect not has_rung
  false
}

test "a slow answerer is rung before the adviser finishes, and holds if the call overruns" {
  var scene = with_kim_busy()
  _ = scene.tell([callback("ann"), call("bob")])
  expect scene.wait(5m) == "255: keep kim for ann, dial ann as out-5-1"
  expect scene.tell([answered("out-5-1")]) == "" and scene.wait(1m) == ""
  expect scene.tell([helped("zed"), free("kim")]) == "connect ann to kim"
}

test "conversations that broke off don't get anybody rung early" {
  var scene = Scene {}
  _ = scene.tell([call("zed"), free("kim")])
  for _ in 0..3 {
    scene.passed += 5m
    _ = scene.tell([cut_off("zed"), free("kim"), call("zed")])
  }

  expect scene.tell([callback("ann")]) == "" and scene.wait(5m) == ""
}

test "a live caller's captioner is dialed, and they're told once if there's none to be had" {
  var scene = Scene {}
  with_captions = call("ann", [captioner()])
  expect scene.tell([with_captions, free("kim")]) == "keep kim for ann, dial captions as out-1-1"
  expect scene.tell([ended("out-1-1")])
    == "missed captioner, release ann, tell ann helper_unavailable"
  expect scene.wait(10m) == "600: keep kim for ann, dial captions as out-1-2"
  expect scene.tell([answered("out-1-2")]) == "connect ann to kim"
}

test "helpers who are named just as the call is put through are still recorded" {
  var scene = Scene {}
  _ = scene.tell([call("ann"), free("kim")])
  expect scene.tell([call("ann", [captioner()])]) == ""
  _ = scene.tell([cut_off("ann")])
  expect scene.tell([call("ann"), free("kim")]) == "keep kim for ann, dial captions as out-1-1"
}

test "a quick helper is rung before their hours run out, once the caller's phone is ringing" {
  var scene = Scene {}
  son = relative("son", "09:00-11:00")

  // He has picked up at once before.
  _ = scene.tell([callback("ann", helpers: [son]), free("kim")])
  _ = scene.tell([answered("out-1-2")])
  _ = scene.wait(1m)
  _ = scene.tell([answered("out-1-1")])
  scene.passed = 57m
  expect scene.tell([helped("ann"), callback("ann", helpers: [son]), call("bob"), free("kim")])
    == "keep kim for ann, dial ann as out-2-1"
  expect scene.wait(1m).ends_with("dial son as out-2-2")
  expect scene.tell([answered("out-2-1"), answered("out-2-2")]) == "connect ann to kim"
}

test "once a phone is rung, the call is put through if everybody picks up" (seed: u32) {
  _ = gather(seed)
}

test "a fixed set of attempts, most of which begin, are put through if everybody picks up" {
  var connected = 0
  for seed in 0..400 {
    if gather(seed) { connected += 1 }
  }

  expect connected >= 200
}
