// When a callback could first be made, going by nothing but people's hours and the line's.
import ./hours { LocalMinute, Window, minutes_per_day }
import ./party { Contact }

// The first minute, from `from` on, that suits everyone.
pub fn find(contacts: [Contact], open: Window, from: LocalMinute) -> LocalMinute? {
  ring = contacts.map(contact => contact.ring_time()).max() else 0s
  if suits(contacts, open, ring, from.number) { return from }

  // Any later one is a minute at which the line opens, or somebody's hours begin.
  windows = [open] + contacts.flat_map(contact => contact.hours)
  first_day = from.number.floor_div(minutes_per_day)
  for day in first_day..=first_day + 7 {
    var starts = windows
      .filter(window => window.days.has(day))
      .map(window => day * minutes_per_day + window.from)
      .sorted()
    starts.dedup()
    for minute in starts {
      if minute > from.number and suits(contacts, open, ring, minute) {
        return LocalMinute.of(minute)
      }
    }
  }

  none
}

// As the minute starts, the line is open and everyone's hours have room for the ring.
fn suits(contacts: [Contact], open: Window, ring: Duration, minute: Int) -> Bool {
  hours.cover([open], minute * 60)
    and contacts.all(contact => hours.cover_for(contact.hours, minute * 60, ring.seconds()))
}
