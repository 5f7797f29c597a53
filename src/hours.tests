import ./helpers { at, london, windows }

test "a window reads back from its text" (window: Window) {
  expect Window.read("{window}") == window
}

test "hours that are backward, empty or misspelled are refused" {
  text = each("17:00-09:00", "09:00-09:00", "9:00-17:00", "09:00", "09:00-24:01", "09:60-11:00", "")
  expect Window.read(text) is none
}

test "days come first, and then one space" {
  text = each(
    "Tue",
    "Tue ",
    "Tue  09:00-17:00",
    "Tue\t09:00-17:00",
    " 09:00-17:00",
    "09:00-17:00 Tue",
    "Mon Tue 09:00-17:00",
    "Tue 09:00-17:00 ",
  )
  expect Window.read(text) is none
}

test "a minute reads back from its text" (written: LocalMinute) {
  expect LocalMinute.read("{written}") == written
}

test "a minute that no calendar or clock shows, or that's written another way, is refused" {
  text = each(
    "2099-02-29 14:00",
    "2099-03-05 24:00",
    "2099-03-05 14:00:00",
    "2099-03-05T14:00",
    "2099-03-05  14:00",
    "2099-3-5 14:00",
    "2099-03-05",
    "14:00",
  )

  expect LocalMinute.read(text) is none
}

test "a window has its first second, and not its end" {
  morning = windows("09:00-12:00")
  expect not cover(morning, 9 * 3600 - 1) and cover(morning, 9 * 3600)
  expect cover(morning, 12 * 3600 - 1) and not cover(morning, 12 * 3600)
  expect not cover([], 10 * 3600)
}

test "a stretch of time may cross windows that touch, but no gap" {
  expect cover_for(windows("10:00-11:00, 09:00-10:00"), 10 * 3600 - 30, 300)
  expect not cover_for(windows("09:00-10:00, 10:01-11:00"), 10 * 3600 - 30, 300)
  expect cover_for(windows("00:00-24:00"), 24 * 3600 - 30, 300)
  expect not cover_for(windows("20:00-24:00"), 24 * 3600 - 30, 300)
}

test "a stretch of time may cross midnight only into a day that's agreed too" {
  monday_night = at("23:59").second
  expect not cover_for(windows("Mon 00:00-24:00"), monday_night, 120)
  expect cover_for(windows("Mon 23:00-24:00, Tue 00:00-01:00"), monday_night, 120)
  expect not cover_for(windows("Tue 23:00-24:00, Wed 00:00-01:00"), monday_night, 120)
}

test "a stretch is covered when each of its seconds is" (
  hours: List<Window>,
  start: LocalSecond,
  seconds: u8,
) {
  var is_covered = true
  for passed in 0..=Int(seconds) {
    (day, second) = ((start + passed).floor_div(86_400), (start + passed).floor_mod(86_400))
    if not hours.any(w => w.days.has(day) and w.from * 60 <= second < w.to * 60) {
      is_covered = false
    }
  }

  expect cover_for(hours, start, seconds) == is_covered
}

test "hours go by the local clock, in summer too" {
  moment = time.parse("2027-06-30T23:30:00Z") else panic("that's a time")
  now = Now.at(moment, london())
  expect "{now.date}" == "2027-07-01" and "{now.minute()}" == "2027-07-01 00:30"
}

test "around a change of the clocks, a stretch is covered when the zone says so at each second" {
  change = time.parse(each("2027-03-28T01:00:00Z", "2027-10-31T01:00:00Z")) else panic("a time")
  hours = windows(each("00:00-01:00", "00:58-01:00, 02:00-02:01", "01:00-01:01, 01:59-02:00"))
  local_zone = london()
  for lead in [121s, 61s, 60s, 1s, 300ms, 0s, -1s] {
    now = Now.at(change - lead, local_zone)
    var is_covered = true
    for passed in 0..200 {
      until = now.moment + 1s * passed
      minute = local_zone.to_local(until).time.ms_since_midnight() / 60_000
      if not hours.any(w => w.from <= minute < w.to) { is_covered = false }
      expect cover_until(hours, now, until) == is_covered
    }
  }
}

test "if the clocks go back at midnight, the day before has to be agreed" {
  // Saturday's 24:00 becomes its 23:00.
  chile = zone.parse_posix("<-04>4<-03>,M9.1.6/24,M4.1.6/24") else panic("that's a zone")
  now = Now.at(time.parse("2027-04-04T02:59:00Z") else panic("that's a time"), chile)
  expect cover_until(windows("Sat 23:00-24:00"), now, now.moment + 2m)
  expect not cover_until(windows("Sat 23:30-24:00, Sun 00:00-24:00"), now, now.moment + 2m)
}
