// The day's connections and waits, and the callbacks that are still owed.
import time
import unicode
import ./hours { LocalMinute, Window }

pub data Waits {
  count: Size = 0,
  total_seconds: time.Seconds = 0s,
  longest_seconds: time.Seconds = 0s,
}

pub fn Waits.add(edit self, wait: Duration) {
  @count += 1
  @total_seconds += wait
  @longest_seconds = max(@longest_seconds, wait)
}

pub data Tally {
  live: Waits = Waits {},          // from joining the line until being put through
  callbacks: Waits = Waits {},     // the same, for those who were called back
  after_pickup: Waits = Waits {},  // from picking up a callback until being put through
  returning: Size = 0,             // connections of callers who had been helped before
  same_adviser: Size = 0,          // and those of them that went to the same adviser
  dials: Size = 0,
  misses: Size = 0,
}

pub data Owed {
  caller: Text,
  ticket: Int,
  since: Moment,
  phone: Text,
  other_phone: Text? = none,
  hours: List<Window>,
  helpers: Size,
  misses_today: Size,
  // New hours, new helpers or new opening hours can leave no time that suits everyone.
  has_common_hours: Bool,
  earliest: LocalMinute? = none,
}

pub data Report {
  date: time.Date,
  is_final: Bool,  // It was made at closing.
  tally: Tally,
  holding: Size,
  hung_up: Size,  // callers who left without a callback, and haven't called again
  owed: List<Owed>,
}

pub fn Report.text(self) -> Text {
  tally = @tally
  rows: List<List<Text>> = [
    ["", "calls", "mean wait", "longest"],
    waits_row("Connected live", tally.live),
    waits_row("Connected by callback", tally.callbacks),
    waits_row("  after picking up", tally.after_pickup),
  ]
  when = if @is_final { "at closing" } else { "so far" }
  lines: List<Text> = [
    "Report for {@date}, {when}",
    unicode.format_table(rows, [:left, :right, :right, :right]).trim_end(),
    "Same adviser as before: {tally.same_adviser} of {tally.returning}",
    "Phones dialed: {tally.dials}, of which missed: {tally.misses}",
    "Still holding: {@holding}",
    "Hung up without a callback: {@hung_up}",
    "Callbacks still owed: {@owed.size}",
  ]
  lines.join("\n") + "\n" + owed_table(@owed)
}

fn waits_row(title: Str, waits: Waits) -> List<Text> {
  if waits.count == 0 { return [title, "0", "-", "-"] }
  mean = waits.total_seconds / waits.count
  [title, "{waits.count}", minutes_text(mean), minutes_text(waits.longest_seconds)]
}

fn minutes_text(wait: Duration) -> Text {
  "{wait.seconds() / 60}m{(wait.seconds() % 60).zero_pad(2)}s"
}

fn owed_table(all_owed: [Owed]) -> Text {
  if all_owed.is_empty() { return "" }
  var rows: List<List<Text>> = [
    ["ticket", "caller", "phone", "helpers", "misses", "earliest", "hours"],
  ]
  for owed in all_owed {
    var agreed = owed.hours.map(window => "{window}").join(", ")
    if not owed.has_common_hours { agreed += " (no time suits everyone)" }
    rows.push([
      "{owed.ticket}",
      owed.caller,
      if owed.other_phone is some(other) { "{owed.phone}, {other}" } else { owed.phone },
      "{owed.helpers}",
      "{owed.misses_today}",
      owed.earliest.map(minute => "{minute}") else "-",
      agreed,
    ])
  }

  unicode.format_table(rows, [:right, :left, :left, :right, :right])
}
