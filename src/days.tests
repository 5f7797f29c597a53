// Whole days on a made-up switch, with the referee watching every step.
import ./desk { Desk, Policy, restart }
import ./helpers { at, windows }
import ./orders { Order }
import ./tries { Retries }
import ./referee { Referee }
import ./switch { Habits, Switch }

// Runs the desk for `length` from each of the starting times, and returns its orders.
fn rehearse(
  habits: Habits,
  seed: Int,
  open: Str,
  starts: [Duration],
  length: Duration,
) -> (List<Order>, Referee) {
  policy = Policy { open: windows(open)[0], retries: Retries { tries_per_day: 3, pause: 5m } }
  var state = Desk.new(), judge = Referee.new(policy), all_given = List<Order>()
  var phones = Switch.new(habits, seed, at("09:00"))
  for start in starts {
    for second in 0..length.seconds() {
      now = at("09:00", start + 1s * second)
      if habits.seconds_between_restarts is some(period) and second % period == period - 1 {
        leftovers = restart(edit state)
        judge.watch_restart(leftovers, now.moment)
        phones.obey(leftovers, now)
        phones.restart(now)
        all_given.append(leftovers)
      }

      happened = phones.tick(now)
      given = state.step(happened, policy, now)
      if not (happened.is_empty() and given.is_empty()) or second % 60 == 0 {
        judge.watch(happened, given, now.moment)
      }

      phones.obey(given, now)
      all_given.append(given)
    }
  }

  (all_given, judge)
}

test "the rules hold through two troubled days" {
  set_time_limit(120s)
  habits = Habits {
    advisers: each(1, 3, 6),
    people: each(8, 40),
    seconds_between_calls: 100,
    mishap_chance: 0.25,
  }

  (given, _) = rehearse(habits, each(0..4), "09:00-12:00", [0h, 24h], 200m)
  expect given.count(order => order is :report(_)) == 2
  expect not given.any(order => order is :refused(_))
  expect given.count(order => order is :connect(_)) >= 20
}

test "the rules hold through restarts and refused events" {
  set_time_limit(120s)
  habits = Habits {
    advisers: each(1, 3),
    people: 20,
    seconds_between_calls: 100,
    mishap_chance: 0.25,
    nonsense_chance: 0.005,
    seconds_between_restarts: each(431, 1801),
  }

  (given, _) = rehearse(habits, each(0..2), "09:00-12:00", [0h, 24h], 200m)
  expect given.count(order => order is :refused(_)) >= 100
  expect given.count(order => order is :ask_outcome(_)) >= 3
  expect given.count(order => order is :connect(_)) >= 20
}

test "with one adviser, people are helped in the order that they called, whoever hangs up" {
  habits = Habits {
    advisers: 1,
    people: 1_000_000,
    seconds_between_calls: 200,
    callback_chance: each(0.0, 0.5, 1.0),
  }

  (given, _) = rehearse(habits, each(0..3), "09:00-17:00", [0h], 4h)
  var arrived = List<Text>(), helped = List<Text>()
  for order in given {
    if order is :queued(queued) { arrived.push_unique(queued.caller) }
    if order is :connect(connection) { helped.push(connection.caller) }
  }

  expect helped.size >= 20 and helped == arrived[..helped.size]
}

test "on a busy day many phones are rung early, and yet few who pick up have to hold" {
  set_time_limit(120s)
  habits = Habits { advisers: 4, people: 300, seconds_between_calls: 105 }
  (given, judge) = rehearse(habits, each(0..3), "09:00-17:00", [0h], 8h)
  var held = List<Duration>()
  for order in given {
    if order is :connect(connection) and connection.kind is :callback {
      held.push(connection.held_seconds)
    }
  }

  expect held.size >= 100
  expect judge.early_dials * 2 >= given.count(order => order is :dial(_))
  expect held.count(wait => wait == 0s) * 100 >= held.size * 75
  expect held.count(wait => wait <= 15s) * 100 >= held.size * 90
}
