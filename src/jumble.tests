// Events in any order, whether or not they make sense, among a few callers and advisers. Unlike a
// simulated day, this has them collide within a step, at closing and at the end of the agreed
// hours.
import random
import ./desk { Desk, Policy, restart }
import ./events { Adviser, Call, CallId, Callback, Caller, Event, Helper, Postpone }
import ./helpers { at, windows }
import ./orders { Order }
import ./tries { Retries }
import ./referee { Referee }
import ./hours { LocalMinute, Now, Window }

// Each of these leaves fewer phones to ring in the ordinary way, so only some runs have it.
data Extras {
  has_days: Bool = false,  // hours on certain days, and postponements
  has_other_phones: Bool = false,
  has_bad_lines: Bool = false,
}

// When a run's steps come. It covers the same stretch of each day, in gaps that are drawn from
// these.
data Timetable { start: Str, length: Duration, days: Int, gaps: List<Duration> }

// A seed's run depends on the order of the draws, so changing that loses the seeds that are kept.
type Dice { rng: random.Rng, extras: Extras, dialed: List<Text> = [] }

const house_phones: List<Text> = ["home", "mobile", "son", "work"]
const household: List<Text> = ["ann", "bob", "cy", "dee"]

fn Dice.pick<T: Copy>(edit self, choices: [T]) -> T { choices[@rng.below(choices.size)] }

fn Dice.hours(edit self) -> List<Window> {
  if @rng.chance(0.05) { return windows("19:00-20:00") }
  if @extras.has_days and @rng.chance(0.15) {
    return windows(@pick([
      "Tue 00:00-24:00",
      "Wed-Mon 09:00-09:30, Tue 09:20-11:00",
      "2027-01-11 09:00-24:00, 2027-01-12 00:00-09:30",
    ]))
  }

  windows(@pick([
    "00:00-24:00",
    "00:00-24:00",
    "09:00-09:12",
    "09:05-09:08, 09:08-09:20, 09:40-10:10",
  ]))
}

// Any of a request's parties may be at home.
fn Dice.phone(edit self, own: Str) -> Text {
  if @rng.chance(0.4) { "home" } else { own }
}

// It may be the same as their first, or a helper's.
fn Dice.other_phone(edit self) -> Text? {
  if @extras.has_other_phones and @rng.chance(0.8) {
    @pick(["mobile", "home", "son"])
  } else {
    none
  }
}

fn Dice.helpers(edit self) -> List<Helper>? {
  if @rng.chance(0.5) { return none }
  var named = List<Helper>()
  for (role, own) in [(events.HelperRole.relative, "son"), (:relative, "aunt"), (:captioner, "c")] {
    if @rng.chance(0.2) {
      phone = @phone(own)
      named.push(Helper { role, phone, hours: @hours(), answer_seconds: @pick([5, 70]) })
    }
  }

  named
}

// A time that has gone by, one that's about to come, or one tomorrow.
fn Dice.not_before(edit self, now: Now) -> LocalMinute {
  LocalMinute { number: now.minute().number + @pick([-60, 0, 1, 2, 10, 24 * 60]) }
}

fn Dice.event(edit self, now: Now) -> Event {
  caller = @pick(["ann", "bob", "cy", "dee", "eve"])
  adviser = @pick(["kim", "lee", "max"])
  incoming = if @rng.chance(0.8) { "from {caller}" } else { "shared" }
  dialed = @pick(["out-0-0"] + @dialed.last_items(3))
  match @rng.below(if @extras.has_days { 22 } else { 20 }) {
    0..=1 => :call(Call { caller, call: incoming, helpers: @helpers() })
    2..=3 => :callback(Callback {
      caller,
      phone: @phone(caller),
      other_phone: @other_phone(),
      hours: @hours(),
      answer_seconds: @pick([0, 60]),
      helpers: @helpers(),
      not_before: if @extras.has_days and @rng.chance(0.2) { @not_before(now) } else { none },
    })
    4 => :cancel(Caller { caller })
    5..=7 => :answered(CallId { call: dialed })
    8 => :ended(CallId { call: dialed })
    9..=10 => :ended(CallId { call: incoming })
    11..=14 => :helped(Caller { caller })
    15 => :cut_off(Caller { caller })
    16..=18 => :free(Adviser { adviser })
    19 => :away(Adviser { adviser })
    else => :postpone(Postpone { caller, not_before: @not_before(now) })
  }
}

// What a bad line makes of the order. Most phones are picked up, and most conversations break off,
// with any of their calls ending before the `cut_off` or after it.
fn Dice.bad_line(edit self, order: Order) -> List<Event> {
  if @rng.chance(0.2) { return [] }
  match order {
    :dial(dial) => [:answered(CallId { call: dial.call })]
    :connect(connection) => {
      var happened = connection.calls.map(call => Event.ended(CallId { call }))
      happened.retain(_ => @rng.chance(0.8))
      position = if @rng.chance(0.8) { happened.size } else { 0 }
      happened.insert(position, :cut_off(Caller { caller: connection.caller }))
      happened + [:free(Adviser { adviser: connection.adviser })]
    }
    else => []
  }
}

fn Dice.house_helpers(edit self) -> List<Helper>? {
  if @rng.chance(0.6) { return none }
  List.filled_by(@pick([0, 1, 1, 2]), _ => Helper {
    role: if @rng.chance(0.7) { :relative } else { :captioner },
    phone: @pick(house_phones),
    hours: windows("00:00-24:00"),
    answer_seconds: @pick([5, 60, 60]),
  })
}

// Everybody is in all day, but they have only four phones among them, and most calls are missed.
fn Dice.house_event(edit self, callers: [Text]) -> Event {
  caller = @pick(callers)
  adviser = @pick(["kim", "lee", "max"])
  dialed = @pick(["out-0-0"] + @dialed.last_items(3))
  match @rng.below(24) {
    0 => :call(Call { caller, call: "from {caller}", helpers: @house_helpers() })
    1..=2 => :callback(Callback {
      caller,
      phone: @pick(house_phones),
      other_phone: @other_phone(),
      hours: windows("00:00-24:00"),
      answer_seconds: @pick([5, 60, 60]),
      helpers: @house_helpers(),
    })
    3..=6 => :answered(CallId { call: dialed })
    7..=14 => :ended(CallId { call: dialed })
    15..=16 => :ended(CallId { call: "from {caller}" })
    17..=18 => :helped(Caller { caller })
    19 => :cut_off(Caller { caller })
    20..=22 => :free(Adviser { adviser })
    else => :away(Adviser { adviser })
  }
}

// Takes a desk through the timetable with events that are drawn, and has the referee watch.
fn play(
  edit dice: Dice,
  policy: Policy,
  timetable: Timetable,
  draw_event: fn(edit Dice, Now) -> Event,
) -> Referee {
  var state = Desk.new(), judge = Referee.new(policy), replies = List<Event>()
  for day in 0..timetable.days {
    var passed = 24h * day
    while passed < 24h * day + timetable.length {
      passed += dice.pick(timetable.gaps)
      now = at(timetable.start, passed)
      if dice.rng.chance(0.01) { judge.watch_restart(restart(edit state), now.moment) }

      var happened = List.filled_by(dice.pick([0, 1, 1, 2, 6]), _ => draw_event(edit dice, now))
      while not replies.is_empty() and dice.rng.chance(0.8) { happened.push(replies.remove(0)) }
      given = state.step(happened, policy, now)
      judge.watch(happened, given, now.moment)
      for order in given {
        if order is :dial(dial) { dice.dialed.push(dial.call) }
        if dice.extras.has_bad_lines { replies.append(dice.bad_line(order)) }
      }
    }
  }

  judge
}

// Three mornings, on which the clock is sometimes set back.
fn play_mornings(seed: Int, extras: Extras = Extras {}) -> Referee {
  var dice = Dice { rng: random.new(seed), extras }
  opening_hours = ["09:00-10:00", "00:00-24:00", "Wed-Mon 00:00-24:00"]
  policy = Policy {
    open: windows(dice.pick(opening_hours[..if extras.has_days { 3 } else { 2 }]))[0],
    retries: Retries { tries_per_day: dice.pick([1, 3]), pause: dice.pick([1s, 2m]) },
  }

  gaps: List<Duration> = [0s, 300ms, 1s, 9700ms, 20s, 45s, 2m, -30s]
  timetable = Timetable { start: "08:58", length: 75m, days: 3, gaps }
  play(edit dice, policy, timetable, (edit drawn, now) => drawn.event(now))
}

// An evening in one household, until well past midnight.
fn play_evening(seed: Int, callers: [Text]) -> Referee {
  var dice = Dice { rng: random.new(seed), extras: Extras { has_other_phones: true } }
  policy = Policy {
    open: windows("00:00-24:00")[0],
    retries: Retries { tries_per_day: dice.pick([2, 3, 4]), pause: dice.pick([1s, 2m]) },
  }

  timetable = Timetable { start: "22:00", length: 3h, days: 1, gaps: [0s, 1s, 1s, 20s, 4m] }
  play(edit dice, policy, timetable, (edit drawn, _) => drawn.house_event(callers))
}

test "the rules hold whatever the switch says" (seed: u32) {
  extras = Extras {
    has_days: each(false, true),
    has_other_phones: each(false, true),
    has_bad_lines: each(false, true),
  }

  _ = play_mornings(seed, extras)
}

test "the rules hold in a fixed set of mornings, in which many phones are rung early" {
  set_time_limit(120s)
  var early_dials = 0
  for seed in 0..300 { early_dials += play_mornings(seed).early_dials }
  expect early_dials >= 100
}

test "the rules hold in a fixed set of mornings with days and postponements" {
  set_time_limit(120s)
  var early_dials = 0
  for seed in 0..500 {
    early_dials += play_mornings(seed, Extras { has_days: true }).early_dials
  }

  expect early_dials >= 50
}

test "the rules hold in a fixed set of mornings where callers have two numbers" {
  set_time_limit(120s)
  var other_dials = 0
  for seed in 0..300 {
    extras = Extras { has_days: seed % 3 == 0, has_other_phones: true }
    other_dials += play_mornings(seed, extras).other_dials
  }

  expect other_dials >= 500
}

test "the rules hold in a fixed set of mornings with bad lines and answering machines" {
  set_time_limit(120s)
  var later_drops = 0
  for seed in 0..200 {
    extras = Extras {
      has_days: seed % 3 == 0,
      has_other_phones: seed % 2 == 0,
      has_bad_lines: true,
    }

    later_drops += play_mornings(seed, extras).later_drops
  }

  expect later_drops >= 500
}

test "tries go by the misses that still count, whoever shares a phone" (seed: u32) {
  _ = play_evening(seed, ["ann"])
}

test "a caller doesn't join a helper's call as another's ring runs out with her last try" {
  expect play_evening(4001745438, ["ann"]).joins_lost_to_last_try >= 1
}

test "tries hold in a fixed set of evenings, in which many misses come with the last try" {
  set_time_limit(120s)
  var withdrawn_retries = 0
  for seed in 0..1000 {
    withdrawn_retries += play_evening(seed, ["ann"]).withdrawn_retries
  }

  expect withdrawn_retries >= 100
}

test "no phone is dialed for two callers at once, and others go past" (seed: u32) {
  _ = play_evening(seed, household)
}

test "nobody waits for the number of an attempt that ends in the same step" {
  expect play_evening(3997760, household).numbers_freed_in_time >= 1
}

test "numbers are kept apart in a fixed set of evenings, in which many attempts clash" {
  set_time_limit(120s)
  var clashes = 0
  for seed in 0..2000 { clashes += play_evening(seed, household).clashes }
  expect clashes >= 1000
}
