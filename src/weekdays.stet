// The days that an entry in somebody's hours is for.
import time

const names: [Str] = ["Mon", "Tue", "Wed", "Thu", "Fri", "Sat", "Sun"]

pub type Weekday = Int where 0 <= it < 7  // Monday is 0.

pub type Days =
  | daily
  | weekly(first: Weekday, last: Weekday)  // It may wrap, and a single day is both of its ends.
  | dated(day: time.DayNumber)

// Reads Tue, Mon-Fri or 2027-03-01.
pub fn Days.read(text: Str) -> Days? {
  if time.Date.parse(text) is some(date) { return :dated(date.day_number()) }
  (start, end) = text.cut('-')
  first = try read_weekday(start)
  if end is none { return :weekly(first, first) }
  last = try read_weekday(try end)
  if first == last { none } else { :weekly(first, last) }
}

fn read_weekday(text: Str) -> Weekday? { Weekday.of(try names.find(text)) }

// What's written before the times.
pub fn Days.prefix(self) -> Text {
  match self {
    :daily => ""
    :weekly(first, last) if first == last => "{names[first]} "
    :weekly(first, last) => "{names[first]}-{names[last]} "
    :dated(day) => "{time.Date.from_day_number(day)} "
  }
}

// Day 0 is 1 January 1970, which was a Thursday.
pub spec fn Days.include(self, day: Int) -> Bool {
  weekday = (day + 3).floor_mod(7)
  match self {
    :daily => true
    :weekly(first, last) if first <= last => first <= weekday <= last
    :weekly(first, last) => weekday >= first or weekday <= last
    :dated(only) => day == only
  }
}

pub fn Days.has(self, day: Int) -> Bool {
  claim result == @include(day)

  match self {
    :daily => true
    :weekly(first, last) => (day + 3 - first).floor_mod(7) <= (last - first).floor_mod(7)
    :dated(only) => day == only
  }
}
