import ./helpers { minute, windows }

// Everybody takes the usual 45 seconds, so a ring lasts for two minutes.
fn earliest_for(everyone: [Str], open: Str, from: Str) -> Text {
  contacts =
    everyone.map(hours => Contact { phone: "1", hours: windows(hours), answer_seconds: 45 })
  find(contacts, windows(open)[0], minute(from)).map(found => "{found}") else "never"
}

test "the earliest minute has the line open, and room for a ring in everyone's hours" {
  (from, expected) = each(
    ("2099-03-05 07:00", "2099-03-05 09:30"),
    ("2099-03-05 09:57", "2099-03-05 09:57"),
    ("2099-03-05 09:58", "2099-03-05 14:00"),
    ("2099-03-05 14:59", "2099-03-05 14:59"),
    ("2099-03-05 15:00", "2099-03-06 09:30"),
    ("9999-12-31 15:00", "never"),
  )

  expect earliest_for(["14:00-16:00, 08:00-10:00", "09:30-18:00"], "09:00-15:00", from) == expected
}

test "a quick party's hours need room for the slowest one's ring" {
  quick = Contact { phone: "1", hours: windows("09:00-09:05, 10:00-10:06"), answer_seconds: 0 }
  slow = Contact { phone: "2", hours: windows("00:00-24:00"), answer_seconds: 135 }
  expect find([quick, slow], slow.hours[0], minute("2099-03-05 00:00"))
    == minute("2099-03-05 10:00")
}

test "it may be a whole week away, and there's none if the days never meet" {
  thursday = "2099-03-05 10:00"
  expect earliest_for(["Thu 09:00-10:00"], "00:00-24:00", thursday) == "2099-03-12 09:00"
  expect earliest_for(["09:00-10:00"], "Sat-Mon 00:00-24:00", thursday) == "2099-03-07 09:00"
  expect earliest_for(["Sat-Sun 09:00-10:00"], "Mon-Fri 00:00-24:00", thursday) == "never"
  expect earliest_for(["Mon 09:00-10:00", "Tue 09:00-10:00"], "00:00-24:00", thursday) == "never"
}
