// Events in any order, whether or not they make sense, among a few callers and advisers. Unlike a
// simulated day, this has them collide within a step, at closing and at the end of the agreed
// hours.
import random
import ./desk { Desk, Policy, restart }
import ./events { Adviser, Call, CallId, Callback, Caller, Event, Helper, Postpone }
import ./helpers { at, windows }
import ./orders { Order }
import ./party { Retries }
import ./referee { Referee }
import ./hours { LocalMinute, Now, Window }

// Days and postponements leave fewer phones to ring, so they have runs of their own. So do other
// phones, and bad lines.
type Dice { rng: random.Rng, has_days: Bool, has_other_phones: Bool, dialed: List<Text> = [] }

fn Dice.pick<T: Copy>(edit self, choices: [T]) -> T { choices[@rng.below(choices.size)] }

fn Dice.hours(edit self) -> List<Window> {
  if @rng.chance(0.05) { return windows("19:00-20:00") }
  if @has_days and @rng.chance(0.15) {
    return windows(@pick([
      "Tue 00:00-24:00",
      "Wed-Mon 09:00-09:30, Tue 09:20-11:00",
      "2027-01-11 09:00-24:00, 2027-01-12 00:00-09:30",
    ]))
  }

  windows(@pick([
    "00:00-24:00",
    "00:00-24:00",
    "09:00-09:12",
    "09:05-09:08, 09:08-09:20, 09:40-10:10",
  ]))
}

// Any of a request's parties may be at home.
fn Dice.phone(edit self, own: Str) -> Text {
  if @rng.chance(0.4) { "home" } else { own }
}

// It may be the same as their first, or a helper's.
fn Dice.other_phone(edit self) -> Text? {
  if @has_other_phones and @rng.chance(0.8) { @pick(["mobile", "home", "son"]) } else { none }
}

fn Dice.helpers(edit self) -> List<Helper>? {
  if @rng.chance(0.5) { return none }
  var named = List<Helper>()
  for (role, own) in [(events.HelperRole.relative, "son"), (:relative, "aunt"), (:captioner, "c")] {
    if @rng.chance(0.2) {
      phone = @phone(own)
      named.push(Helper { role, phone, hours: @hours(), answer_seconds: @pick([5, 70]) })
    }
  }

  named
}

// A time that has gone by, one that's about to come, or one tomorrow.
fn Dice.not_before(edit self, now: Now) -> LocalMinute {
  LocalMinute { number: now.minute().number + @pick([-60, 0, 1, 2, 10, 24 * 60]) }
}

fn Dice.event(edit self, now: Now) -> Event {
  caller = @pick(["ann", "bob", "cy", "dee", "eve"])
  adviser = @pick(["kim", "lee", "max"])
  incoming = if @rng.chance(0.8) { "from {caller}" } else { "shared" }
  dialed = @pick(["out-0-0"] + @dialed.last_items(3))
  match @rng.below(if @has_days { 22 } else { 20 }) {
    0..=1 => :call(Call { caller, call: incoming, helpers: @helpers() })
    2..=3 => :callback(Callback {
      caller,
      phone: @phone(caller),
      other_phone: @other_phone(),
      hours: @hours(),
      answer_seconds: @pick([0, 60]),
      helpers: @helpers(),
      not_before: if @has_days and @rng.chance(0.2) { @not_before(now) } else { none },
    })
    4 => :cancel(Caller { caller })
    5..=7 => :answered(CallId { call: dialed })
    8 => :ended(CallId { call: dialed })
    9..=10 => :ended(CallId { call: incoming })
    11..=14 => :helped(Caller { caller })
    15 => :cut_off(Caller { caller })
    16..=18 => :free(Adviser { adviser })
    19 => :away(Adviser { adviser })
    else => :postpone(Postpone { caller, not_before: @not_before(now) })
  }
}

// What a bad line makes of the order. Most phones are picked up, and most conversations break off,
// with any of their calls ending before the `cut_off` or after it.
fn Dice.bad_line(edit self, order: Order) -> List<Event> {
  if @rng.chance(0.2) { return [] }
  match order {
    :dial(dial) => [:answered(CallId { call: dial.call })]
    :connect(connection) => {
      var happened = connection.calls.map(call => Event.ended(CallId { call }))
      happened.retain(_ => @rng.chance(0.8))
      position = if @rng.chance(0.8) { happened.size } else { 0 }
      happened.insert(position, :cut_off(Caller { caller: connection.caller }))
      happened + [:free(Adviser { adviser: connection.adviser })]
    }
    else => []
  }
}

fn play(
  seed: Int,
  has_days: Bool,
  has_other_phones: Bool = false,
  has_bad_lines: Bool = false,
) -> Referee {
  var dice = Dice { rng: random.new(seed), has_days, has_other_phones }
  openings = ["09:00-10:00", "00:00-24:00", "Wed-Mon 00:00-24:00"]
  policy = Policy {
    open: windows(dice.pick(openings[..if has_days { 3 } else { 2 }]))[0],
    retries: Retries { tries_per_day: dice.pick([1, 3]), pause: dice.pick([1s, 2m]) },
  }

  var state = Desk.new(), judge = Referee.new(policy), replies = List<Event>()
  for day in 0..3 {
    var passed = 24h * day
    while passed < 24h * day + 75m {
      // The clock is sometimes set back.
      passed += dice.pick([0s, 300ms, 1s, 9700ms, 20s, 45s, 2m, -30s])
      now = at("08:58", passed)
      if dice.rng.chance(0.01) { judge.watch_restart(restart(edit state), now.moment) }

      var happened = List.filled_by(dice.pick([0, 1, 1, 2, 6]), _ => dice.event(now))
      while not replies.is_empty() and dice.rng.chance(0.8) { happened.push(replies.remove(0)) }
      given = state.step(happened, policy, now)
      judge.watch(happened, given, now.moment)
      for order in given {
        if order is :dial(dial) { dice.dialed.push(dial.call) }
        if has_bad_lines { replies.append(dice.bad_line(order)) }
      }
    }
  }

  judge
}

test "the rules hold whatever the switch says" (seed: u32) {
  _ = play(seed, each(false, true), each(false, true), each(false, true))
}

test "they hold in a fixed set of runs, in which many phones are rung early" {
  set_time_limit(120s)
  var early_dials = 0
  for seed in 0..300 { early_dials += play(seed, false).early_dials }
  expect early_dials >= 100
}

test "and in a fixed set with days and postponements" {
  set_time_limit(120s)
  var early_dials = 0
  for seed in 0..500 { early_dials += play(seed, true).early_dials }
  expect early_dials >= 50
}

test "and in a fixed set where callers have two numbers" {
  set_time_limit(120s)
  var other_dials = 0
  for seed in 0..300 { other_dials += play(seed, seed % 3 == 0, true).other_dials }
  expect other_dials >= 500
}

test "and in a fixed set with bad lines and answering machines" {
  set_time_limit(120s)
  var later_drops = 0
  for seed in 0..200 {
    later_drops += play(seed, seed % 3 == 0, seed % 2 == 0, true).later_drops
  }

  expect later_drops >= 500
}

const house_phones: List<Text> = ["home", "mobile", "son", "work"]

fn Dice.house_helpers(edit self) -> List<Helper>? {
  if @rng.chance(0.6) { return none }
  List.filled_by(@pick([0, 1, 1, 2]), _ => Helper {
    role: if @rng.chance(0.7) { :relative } else { :captioner },
    phone: @pick(house_phones),
    hours: windows("00:00-24:00"),
    answer_seconds: @pick([5, 60, 60]),
  })
}

// Everybody is in all day, but they have only four phones among them, and most calls are missed.
fn Dice.house_event(edit self, callers: [Text]) -> Event {
  caller = @pick(callers)
  adviser = @pick(["kim", "lee", "max"])
  dialed = @pick(["out-0-0"] + @dialed.last_items(3))
  match @rng.below(24) {
    0 => :call(Call { caller, call: "from {caller}", helpers: @house_helpers() })
    1..=2 => :callback(Callback {
      caller,
      phone: @pick(house_phones),
      other_phone: @other_phone(),
      hours: windows("00:00-24:00"),
      answer_seconds: @pick([5, 60, 60]),
      helpers: @house_helpers(),
    })
    3..=6 => :answered(CallId { call: dialed })
    7..=14 => :ended(CallId { call: dialed })
    15..=16 => :ended(CallId { call: "from {caller}" })
    17..=18 => :helped(Caller { caller })
    19 => :cut_off(Caller { caller })
    20..=22 => :free(Adviser { adviser })
    else => :away(Adviser { adviser })
  }
}

// An evening in one household, until well past midnight.
fn play_house(seed: Int, callers: [Text]) -> Referee {
  var dice = Dice { rng: random.new(seed), has_days: false, has_other_phones: true }
  policy = Policy {
    open: windows("00:00-24:00")[0],
    retries: Retries { tries_per_day: dice.pick([2, 3, 4]), pause: dice.pick([1s, 2m]) },
  }

  var state = Desk.new(), judge = Referee.new(policy), passed = 0s
  while passed < 3h {
    passed += dice.pick([0s, 1s, 1s, 20s, 4m])
    now = at("22:00", passed)
    if dice.rng.chance(0.01) { judge.watch_restart(restart(edit state), now.moment) }

    happened = List.filled_by(dice.pick([0, 1, 1, 2, 6]), _ => dice.house_event(callers))
    given = state.step(happened, policy, now)
    judge.watch(happened, given, now.moment)
    for order in given {
      if order is :dial(dial) { dice.dialed.push(dial.call) }
    }
  }

  judge
}

test "tries go by the misses that still count, whoever shares a phone" (seed: u32) {
  _ = play_house(seed, ["ann"])
}

test "a caller doesn't join a helper's call as another's ring runs out with her last try" {
  _ = play_house(4001745438, ["ann"])
}

test "tries hold in a fixed set of evenings, in which many misses come with the last try" {
  set_time_limit(120s)
  var withdrawn_retries = 0
  for seed in 0..1000 {
    withdrawn_retries += play_house(seed, ["ann"]).withdrawn_retries
  }

  expect withdrawn_retries >= 100
}

const household: List<Text> = ["ann", "bob", "cy", "dee"]

test "no phone is dialed for two callers at once, and others go past" (seed: u32) {
  _ = play_house(seed, household)
}

test "nobody waits for the number of an attempt that ends in the same step" {
  _ = play_house(3997760, household)
}

test "numbers are kept apart in a fixed set of evenings, in which many attempts clash" {
  set_time_limit(120s)
  var clashes = 0
  for seed in 0..2000 { clashes += play_house(seed, household).clashes }
  expect clashes >= 1000
}
