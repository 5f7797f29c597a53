import random
import ./weekdays { Days }
import ./helpers { minute, windows }

// Everybody takes the usual 45 seconds, so a ring lasts for two minutes.
fn earliest_for(everyone: [Str], open: Str, from: Str) -> Text {
  contacts =
    everyone.map(hours => Contact { phone: "1", hours: windows(hours), answer_seconds: 45 })
  find(contacts, windows(open)[0], minute(from)).map(found => "{found}") else "never"
}

test "the earliest minute has the line open, and room for a ring in everyone's hours" {
  (from, expected) = each(
    ("2099-03-05 07:00", "2099-03-05 09:30"),
    ("2099-03-05 09:57", "2099-03-05 09:57"),
    ("2099-03-05 09:58", "2099-03-05 14:00"),
    ("2099-03-05 14:59", "2099-03-05 14:59"),
    ("2099-03-05 15:00", "2099-03-06 09:30"),
    ("9999-12-31 15:00", "never"),
  )

  expect earliest_for(["14:00-16:00, 08:00-10:00", "09:30-18:00"], "09:00-15:00", from) == expected
}

test "a quick party's hours need room for the slowest one's ring" {
  quick = Contact { phone: "1", hours: windows("09:00-09:05, 10:00-10:06"), answer_seconds: 0 }
  slow = Contact { phone: "2", hours: windows("00:00-24:00"), answer_seconds: 135 }
  expect find([quick, slow], slow.hours[0], minute("2099-03-05 00:00"))
    == minute("2099-03-05 10:00")
}

test "the earliest minute may be a whole week away, and there's none if the days never meet" {
  thursday = "2099-03-05 10:00"
  expect earliest_for(["Thu 09:00-10:00"], "00:00-24:00", thursday) == "2099-03-12 09:00"
  expect earliest_for(["09:00-10:00"], "Sat-Mon 00:00-24:00", thursday) == "2099-03-07 09:00"
  expect earliest_for(["Sat-Sun 09:00-10:00"], "Mon-Fri 00:00-24:00", thursday) == "never"
  expect earliest_for(["Mon 09:00-10:00", "Tue 09:00-10:00"], "00:00-24:00", thursday) == "never"
}

test "a date is found however far off it is, unless it has gone by" {
  today = "2027-01-11 10:00"
  expect earliest_for(["9999-12-31 09:00-10:00"], "00:00-24:00", today) == "9999-12-31 09:00"
  expect earliest_for(["2027-01-10 09:00-11:00"], "00:00-24:00", today) == "never"
  expect earliest_for(["2099-03-07 09:00-10:00"], "Mon-Fri 00:00-24:00", today) == "never"
  expect earliest_for(["23:59-24:00, 2099-03-06 00:00-00:05"], "00:00-24:00", today)
    == "2099-03-05 23:59"
}

// Hours that often begin or end near midnight. Their dates are among a few, two weeks apart.
fn some_window(edit rng: random.Rng, first_day: Int) -> Window {
  edges = [0, 1, 3, 60, 600, 603, 1380, 1438, 1439, 1440]
  start = rng.below(edges.size - 1)
  days: Days = match rng.below(5) {
    0 => :daily
    1..=2 => :weekly(rng.below(7), rng.below(7))
    else => :dated(first_day + 14 * rng.below(2) + rng.between(-1, 1))
  }

  Window { days, from: edges[start], to: edges[rng.between(start + 1, edges.size - 1)] }
}

test "the earliest minute is the one that trying each in turn finds" {
  var rng = random.new(1), found = 0, far = 0
  for _ in 0..3000 {
    first_day = rng.between(-20, 20)
    open = if rng.chance(0.6) {
      windows("00:00-24:00")[0]
    } else {
      some_window(edit rng, first_day)
    }

    contacts = List.filled_by(rng.between(1, 3), _ => Contact {
      phone: "1",
      hours: List.filled_by(rng.between(1, 4), _ => some_window(edit rng, first_day)),
      answer_seconds: [0, 15, 45, 3600][rng.below(4)],
    })

    from = first_day * 1440 + [0, 2, 601, 1439][rng.below(4)]
    ring = 2 * (contacts.map(contact => contact.answer_seconds).max() else 0) + 30
    var expected: Int? = none
    for tried in from..from + 24 * 1440 {
      if hours.cover([open], tried * 60)
          and contacts.all(contact => hours.cover_for(contact.hours, tried * 60, ring)) {
        expected = tried
        break
      }
    }

    expect find(contacts, open, LocalMinute { number: from })?.number == expected
    if expected is some(number) {
      found += 1
      if number > from + 8 * 1440 { far += 1 }
    }
  }

  expect 1000 <= found <= 2500 and far >= 100
}
