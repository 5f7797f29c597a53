// When a callback could first be made, going by nothing but people's hours and the line's.
part earliest_proof

import ./hours { LocalMinute, Now, Window, minutes_per_day }
import ./party { Contact }

// The present minute, or `not_before` if that's later.
pub fn start(not_before: LocalMinute?, now: Now) -> LocalMinute {
  if not_before is some(asked) and asked.number > now.minute().number {
    asked
  } else {
    now.minute()
  }
}

// The first minute, from `from` on, that suits everyone.
pub fn find(contacts: [Contact], open: Window, from: LocalMinute) -> LocalMinute? {
  claim if result is some(found) {
    found.number >= from.number and has_room(contacts, open, found.number)
  }

  claim has_no_room(contacts, open, from.number, result?.number else (hours.last_minute + 1))

  ring = contacts.map(contact => contact.first_ring_length()).max() else 0s
  if suits(contacts, open, ring, from.number) { return from }

  // Any later one is a minute at which the line opens, or somebody's hours begin.
  windows = [open] + contacts.flat_map(contact => contact.hours)
  first_day = from.number.floor_div(minutes_per_day)
  days = days_to_try(windows, first_day)
  for done, day in days {
    invariant every minute: Int {
      if minute > from.number and is_tried(minute, days[..done], windows) {
        not has_room(contacts, open, minute)
      }
    }

    starts = starts_on(windows, day)
    for tried, minute in starts {
      invariant every earlier in starts[..tried] {
        earlier <= from.number or not has_room(contacts, open, earlier)
      }

      if minute > from.number and suits(contacts, open, ring, minute) {
        proof only_starts_matter(contacts, open, windows, days, from.number, minute)
        return LocalMinute.of(minute)
      }
    }
  }

  proof only_starts_matter(contacts, open, windows, days, from.number, hours.last_minute + 1)
  none
}

spec fn has_no_room(contacts: [Contact], open: Window, from: Int, to: Int) -> Bool {
  every minute in from..to { not has_room(contacts, open, minute) }
}

// As the minute starts, the line is open, and each party's hours have room for anybody's first
// ring.
spec fn has_room(contacts: [Contact], open: Window, minute: Int) -> Bool {
  hours.is_agreed([open], minute * 60) and every contact in contacts {
    every other in contacts {
      hours.is_agreed_for(contact.hours, minute * 60, 2 * other.answer_seconds + 30)
    }
  }
}

// Weekdays repeat, so after a week only a date can make a difference: on its own day, or to a ring
// that begins the night before.
fn days_to_try(windows: [Window], first_day: Int) -> List<Int> {
  claim every j in 0..result.size {
    every i in 0..j { result[i] < result[j] }
  }

  claim are_enough(result, windows, first_day)

  var days = List.filled_by(8, passed => first_day + passed)
  for window in windows {
    if window.days is :dated(day) and day > first_day { days.extend([day - 1, day]) }
  }

  days.sort()
  days.dedup()
  days
}

fn starts_on(windows: [Window], day: Int) -> List<Int> {
  claim every j in 0..result.size {
    every i in 0..j { result[i] < result[j] }
  }

  claim every minute in result { minute.floor_div(minutes_per_day) == day }
  claim every window in windows {
    if window.days.include(day) { result.has(day * minutes_per_day + window.from) }
  }

  var starts = List<Int>()
  for window in windows {
    if window.days.has(day) { starts.push(day * minutes_per_day + window.from) }
  }

  starts.sort()
  starts.dedup()
  starts
}

fn suits(contacts: [Contact], open: Window, ring: Duration, minute: Int) -> Bool {
  proved require every contact in contacts { ring.seconds() >= 2 * contact.answer_seconds + 30 }
  proved require contacts.is_empty()
    or any contact in contacts { ring.seconds() == 2 * contact.answer_seconds + 30 }
  claim result == has_room(contacts, open, minute)

  hours.cover([open], minute * 60)
    and contacts.all(contact => hours.cover_for(contact.hours, minute * 60, ring.seconds()))
}
