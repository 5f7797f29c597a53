// Why the search can skip the minutes that it does. None of this is ever run.
part of earliest

spec fn has_all(windows: [Window], contacts: [Contact], open: Window) -> Bool {
  windows.has(open) and every contact in contacts {
    every window in contact.hours { windows.has(window) }
  }
}

spec fn begins_at(windows: [Window], minute: Int) -> Bool {
  any window in windows {
    window.days.include(minute.floor_div(minutes_per_day))
      and window.from == minute.floor_mod(minutes_per_day)
  }
}

// A ring that begins on that day could use a date.
spec fn is_near_a_date(windows: [Window], day: Int) -> Bool {
  any window in windows { window.days is :dated(dated) and day <= dated <= day + 1 }
}

spec fn are_enough(days: [Int], windows: [Window], first_day: Int) -> Bool {
  (every day in first_day..first_day + 8 { days.has(day) }) and every window in windows {
    if window.days is :dated(day) and day > first_day { days.has(day - 1) and days.has(day) }
  }
}

// The minute is one that the search would look at, if it came to those days.
spec fn is_tried(minute: Int, days: [Int], windows: [Window]) -> Bool {
  begins_at(windows, minute) and days.has(minute.floor_div(minutes_per_day))
}

// A minute that's skipped has room only if the minute before it has, or the one a week before.
proof fn only_starts_matter(
  contacts: [Contact],
  open: Window,
  windows: [Window],
  days: [Int],
  from: Int,
  to: Int,
) {
  decreases to - from
  require has_all(windows, contacts, open) and not has_room(contacts, open, from)
  require are_enough(days, windows, from.floor_div(minutes_per_day))
  require every minute in from + 1..to {
    if is_tried(minute, days, windows) { not has_room(contacts, open, minute) }
  }

  claim has_no_room(contacts, open, from, to)

  minute = to - 1
  if minute > from {
    only_starts_matter(contacts, open, windows, days, from, minute)
    if has_room(contacts, open, minute) {
      if not begins_at(windows, minute) {
        room_a_minute_before(contacts, open, windows, minute)
      } else {
        room_a_week_before(contacts, open, windows, minute)
      }
    }
  }
}

proof fn room_a_minute_before(contacts: [Contact], open: Window, windows: [Window], minute: Int) {
  require has_all(windows, contacts, open) and has_room(contacts, open, minute)
  require not begins_at(windows, minute)
  claim has_room(contacts, open, minute - 1)
}

proof fn room_a_week_before(contacts: [Contact], open: Window, windows: [Window], minute: Int) {
  require has_all(windows, contacts, open) and has_room(contacts, open, minute)
  require not is_near_a_date(windows, minute.floor_div(minutes_per_day))
  claim has_room(contacts, open, minute - 7 * minutes_per_day)

  prove every contact in contacts {
    every other in contacts {
      hours.is_agreed_for(
        contact.hours,
        (minute - 7 * minutes_per_day) * 60,
        2 * other.answer_seconds + 30,
      )
    }
  } by {
    agreed_a_week_before(contact.hours, minute, 2 * other.answer_seconds + 30)
  }
}

proof fn agreed_a_week_before(agreed: [Window], minute: Int, seconds: Int) {
  require seconds < minutes_per_day * 60 and hours.is_agreed_for(agreed, minute * 60, seconds)
  require not is_near_a_date(agreed, minute.floor_div(minutes_per_day))
  claim hours.is_agreed_for(agreed, (minute - 7 * minutes_per_day) * 60, seconds)

  start = (minute - 7 * minutes_per_day) * 60
  prove every second in start..=start + seconds { hours.is_agreed(agreed, second) }
}
