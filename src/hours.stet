// The local time, and the days and hours that somebody has agreed to.
import time
import zone { Zone }
import ./weekdays { Days }

pub const minutes_per_day = 24 * 60

// Local days, minutes and seconds are numbered from the start of 1970 on the local calendar, as
// though the clocks never changed. These are the minutes of the years 0 to 9999.
const first_minute = time.min_millis / 60_000
pub const last_minute = time.max_millis / 60_000

pub type LocalSecond = Int where first_minute * 60 <= it < (last_minute + 1) * 60

// One instant, and what the local calendar and clock show then.
pub data Now { moment: Moment, date: time.Date, second: LocalSecond, next_change: ClockChange? }

// When the clocks are next put forward or back, and what they show then.
pub data ClockChange { seconds_away: Size, second: LocalSecond } where seconds_away >= 1

pub fn Now.at(moment: Moment, local_zone: Zone) -> Now {
  local = local_zone.to_local(moment)
  next_change = local_zone.next_change(moment).map(change => ClockChange {
    seconds_away: change.seconds() - moment.seconds(),
    second: second_of(local_zone.to_local(change)),
  })

  Now { moment, date: local.date, second: second_of(local), next_change }
}

fn second_of(local: zone.LocalTime) -> LocalSecond {
  local.date.day_number() * minutes_per_day * 60 + local.time.ms_since_midnight() / 1000
}

// The wall clock can be set back, and no time is taken to have passed if it was.
pub fn Now.since(self, earlier: Moment) -> Duration { max(@moment - earlier, 0s) }

// A minute on the local calendar and clock, written as 2027-03-01 09:00.
pub data LocalMinute { number: Int } where first_minute <= number <= last_minute

pub fn LocalMinute.of(number: Int) -> LocalMinute? {
  if first_minute <= number <= last_minute { LocalMinute { number } } else { none }
}

pub fn Now.minute(self) -> LocalMinute { LocalMinute { number: @second.floor_div(60) } }

pub LocalMinute is Shown {
  fn text(self) -> Text {
    date = time.Date.from_day_number(@number.floor_div(minutes_per_day))
    "{date} {clock_text(@number.floor_mod(minutes_per_day))}"
  }
}

pub LocalMinute is FromText {
  misfit = "must be a date and a time, such as 2027-03-01 09:00"

  fn read(text: Str) -> LocalMinute? {
    (date, clock) = text.cut(' ')
    day = (try time.Date.parse(date)).day_number()
    minute = try parse_clock(try clock)
    if minute < minutes_per_day { LocalMinute.of(day * minutes_per_day + minute) } else { none }
  }
}

// A part of some days, written as 09:00-12:30, Mon-Fri 09:00-12:30 or 2027-03-01 09:00-12:30. It
// counts minutes from midnight, and leaves out `to`.
pub data Window { days: Days = :daily, from: Int, to: Int } where 0 <= from < to <= minutes_per_day

pub Window is Shown {
  fn text(self) -> Text { "{@days.prefix()}{clock_text(@from)}-{clock_text(@to)}" }
}

pub Window is FromText {
  misfit = "must be hours within one day, such as 09:00-12:30 or Mon-Fri 09:00-12:30"

  fn read(text: Str) -> Window? {
    (first_word, rest) = text.cut(' ')
    days: Days = if rest is none { :daily } else { try Days.read(first_word) }
    (start, end) = (rest else first_word).cut('-')
    from = try parse_clock(start)
    to = try parse_clock(try end)
    if 0 <= from < to <= minutes_per_day { Window { days, from, to } } else { none }
  }
}

fn clock_text(minute: Int) -> Text { "{(minute / 60).zero_pad(2)}:{(minute % 60).zero_pad(2)}" }

fn parse_clock(text: Str) -> Int? {
  if text.size != 5 { return none }
  if text == "24:00" { return minutes_per_day }
  (try time.TimeOfDay.parse(text)).ms_since_midnight() / 60_000
}

pub spec fn is_agreed(hours: [Window], second: Int) -> Bool {
  any window in hours {
    window.days.include(second.floor_div(24 * 60 * 60))
      and window.from * 60 <= second.floor_mod(24 * 60 * 60) < window.to * 60
  }
}

// Each second on the clock is agreed, from `start` until so many seconds later.
pub spec fn is_agreed_for(hours: [Window], start: Int, seconds: Int) -> Bool {
  every second in start..=start + seconds { is_agreed(hours, second) }
}

// Each second is agreed, from now until a moment. If the clocks change before then, it goes by what
// they show.
pub spec fn is_agreed_until(hours: [Window], now: Now, until: Moment) -> Bool {
  seconds = until.seconds() - now.moment.seconds()
  if now.next_change is some(change) and seconds >= change.seconds_away {
    is_agreed_for(hours, now.second, change.seconds_away - 1)
      and is_agreed_for(hours, change.second, seconds - change.seconds_away)
  } else {
    is_agreed_for(hours, now.second, seconds)
  }
}

pub fn cover(hours: [Window], second: Int) -> Bool {
  claim result == is_agreed(hours, second)

  has_minute(hours, second.floor_div(60))
}

// Whether the hours last without a break from `start` until `seconds` later, even past midnight.
pub fn cover_for(hours: [Window], start: Int, seconds: Int) -> Bool {
  claim if result { is_agreed(hours, start) }
  claim if seconds >= 0 { result == is_agreed_for(hours, start, seconds) }

  if not cover(hours, start) { return false }
  for minute in start.floor_div(60) + 1..=(start + seconds).floor_div(60) {
    invariant every second in start..minute * 60 { is_agreed(hours, second) }

    if not has_minute(hours, minute) {
      prove not is_agreed(hours, minute * 60)
      return false
    }

    prove every second in minute * 60..minute * 60 + 60 { is_agreed(hours, second) }
  }

  true
}

// Whether the hours last without a break from now until a moment, even if the clocks change.
pub fn cover_until(hours: [Window], now: Now, until: Moment) -> Bool {
  claim if result { is_agreed(hours, now.second) }
  claim if until >= now.moment { result == is_agreed_until(hours, now, until) }

  seconds = until.seconds() - now.moment.seconds()
  if now.next_change is some(change) and seconds >= change.seconds_away {
    cover_for(hours, now.second, change.seconds_away - 1)
      and cover_for(hours, change.second, seconds - change.seconds_away)
  } else {
    cover_for(hours, now.second, seconds)
  }
}

fn has_minute(hours: [Window], minute: Int) -> Bool {
  (day, of_day) = (minute.floor_div(minutes_per_day), minute.floor_mod(minutes_per_day))
  hours.any(window => window.from <= of_day < window.to and window.days.has(day))
}
