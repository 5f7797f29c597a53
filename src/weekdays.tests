import time
import zone

// Those among the seven days from a Monday that the text names, by the calendar's own names.
fn days_in(text: Str, monday: time.Date) -> Text {
  days = Days.read(text) else return "unreadable"
  week = monday.through(monday.plus_days(6) else panic("that's a date"))
  week
    .filter(date => days.has(date.day_number()))
    .map(date => zone.format("%a", date.start_of_day()))
    .join(" ")
}

test "a range has both of its ends, and may wrap" {
  monday = time.Date.parse(each("1969-12-22", "2099-03-02")) else panic("that's a date")
  for name in names { expect days_in(name, monday) == name }
  expect days_in("Mon-Fri", monday) == "Mon Tue Wed Thu Fri"
  expect days_in("Sat-Mon", monday) == "Mon Sat Sun"
  expect days_in("Wed-Tue", monday) == "Mon Tue Wed Thu Fri Sat Sun"
}

test "only those names are read, and a range has two that differ" {
  text = each("tue", "TUE", "Tues", "Tue-Tue", "Mon-", "-Fri", "Mon-Wed-Fri", "Mon,Tue", "")
  expect Days.read(text) is none
}
