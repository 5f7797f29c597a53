// When a callback could first be made, going by nothing but people's hours and the line's.
import ./hours { LocalMinute, Now, Window, minutes_per_day }
import ./party { Contact }

// The present minute, or `not_before` if that's later.
pub fn start(not_before: LocalMinute?, now: Now) -> LocalMinute {
  if not_before is some(asked) and asked.number > now.minute().number {
    asked
  } else {
    now.minute()
  }
}

// The first minute, from `from` on, that suits everyone.
pub fn find(contacts: [Contact], open: Window, from: LocalMinute) -> LocalMinute? {
  claim if result is some(found) {
    found.number >= from.number and has_room(contacts, open, found.number)
  }

  ring = contacts.map(contact => contact.ring_time()).max() else 0s
  if suits(contacts, open, ring, from.number) { return from }

  // Any later one is a minute at which the line opens, or somebody's hours begin.
  windows = [open] + contacts.flat_map(contact => contact.hours)
  for day in days_to_try(windows, from.number.floor_div(minutes_per_day)) {
    var starts = windows
      .filter(window => window.days.has(day))
      .map(window => day * minutes_per_day + window.from)
      .sorted()
    starts.dedup()
    for minute in starts {
      if minute > from.number and suits(contacts, open, ring, minute) {
        return LocalMinute.of(minute)
      }
    }
  }

  none
}

// As the minute starts, the line is open, and each party's hours have room for anybody's first
// ring.
spec fn has_room(contacts: [Contact], open: Window, minute: Int) -> Bool {
  hours.is_agreed([open], minute * 60) and every contact in contacts {
    every other in contacts {
      hours.is_agreed_for(contact.hours, minute * 60, 2 * other.answer_seconds + 30)
    }
  }
}

// Weekdays repeat, so after a week only a date can make a difference: on its own day, or to a ring
// that begins the night before.
fn days_to_try(windows: [Window], first_day: Int) -> List<Int> {
  var days = List.filled_by(8, passed => first_day + passed)
  for window in windows {
    if window.days is :dated(day) and day > first_day { days.extend([day - 1, day]) }
  }

  days.sort()
  days.dedup()
  days
}

// As the minute starts, the line is open and everyone's hours have room for the ring.
fn suits(contacts: [Contact], open: Window, ring: Duration, minute: Int) -> Bool {
  hours.cover([open], minute * 60)
    and contacts.all(contact => hours.cover_for(contact.hours, minute * 60, ring.seconds()))
}
