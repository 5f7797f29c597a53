import zone

// Those among the seven days from a Monday that the text names, by the calendar's own names.
fn days_in(text: Str, monday: time.Date) -> Text {
  days = Days.read(text) else return "unreadable"
  week = monday.through(monday.plus_days(6) else panic("that's a date"))
  week
    .filter(date => days.has(date.day_number()))
    .map(date => zone.format("%a", date.start_of_day()))
    .join(" ")
}

test "a range has both of its ends, and may wrap" {
  monday = time.Date.parse(each("1969-12-22", "2099-03-02")) else panic("that's a date")
  for name in names { expect days_in(name, monday) == name }
  expect days_in("Mon-Fri", monday) == "Mon Tue Wed Thu Fri"
  expect days_in("Sat-Mon", monday) == "Mon Sat Sun"
  expect days_in("Wed-Tue", monday) == "Mon Tue Wed Thu Fri Sat Sun"
}

test "a date is for that day alone, and has to exist" {
  monday = time.Date.parse("2099-03-02") else panic("that's a date")
  expect days_in("2099-03-05", monday) == "Thu" and days_in("2099-03-12", monday) == ""
  expect days_in("2096-02-29", monday) == ""
  text = each("2099-02-29", "2099-3-5", "2099-13-01", "2099-03-05-2099-03-06")
  expect Days.read(text) is none
}

test "only the weekdays' short names are read, and a range has two that differ" {
  text = each("tue", "TUE", "Tues", "Tue-Tue", "Mon-", "-Fri", "Mon-Wed-Fri", "Mon,Tue", "")
  expect Days.read(text) is none
}
