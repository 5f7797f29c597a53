// Values that the tests of several modules share.
import time
import zone { Zone }
import ./hours { LocalMinute, Now, Window }

// The time on the tests' first day, which is a Monday, in UTC, and then `later` after that.
pub fn at(clock: Str, later: Duration = 0s) -> Now {
  moment = time.parse("2027-01-11T{clock}:00Z") else panic("that's a time of day")
  Now.at(moment + later, Zone.new_utc())
}

pub fn windows(text: Str) -> List<Window> {
  text.split_text(", ").map(entry => Window.read(entry) else panic("that's a window"))
}

pub fn minute(text: Str) -> LocalMinute { LocalMinute.read(text) else panic("that's a minute") }

pub fn london() -> Zone {
  zone.parse_posix("GMT0BST,M3.5.0/1,M10.5.0") else panic("that's a zone")
}
