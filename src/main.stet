// callback-line: holds callers' places after they hang up, and times each return call.
import cli
import error
import io
import sockets
import system
import zone
import ./desk { Policy }
import ./hours { Now, Window }
import ./ledger
import ./tries { Retries }
import ./worker

// Holds callers' places after they hang up, and calls them back when an adviser will be free.
type Command =
  | run(folder: cli.File, Run)  // read the switch's events, and write its orders
  | report(folder: cli.File)    // print the last closing report, and how things stand now

data Run {
  // the line's opening hours, such as "Mon-Fri 09:00-17:00"
  open: OpeningHours = Window { from: 0, to: 24 * 60 },
  tries: TriesPerDay = 3,    // how often a phone may be missed in a day
  retry_after: Pause = 10m,  // how long to wait after a miss
}

type OpeningHours = Window where it.days is not :dated(_), "can't have a date"
type TriesPerDay = Int where it >= 1, "must be at least 1"
type Pause = Duration where it >= 1s, "must be at least 1s"

Command is cli.Cli

Run is cli.Cli {
  open as "--open HOURS"
  retry_after as "--retry-after DURATION"
}

// How long the last orders have to get out, after a signal.
const grace = 10s

fn run(folder: Path, options: Run) {
  // The worker goes by the machine's time zone.
  claim before zone.local(rules) { last system.time_zone returned found and rules == found }
  claim before worker.run(_, _, given) {
    last zone.local returned found and identical(given, found)
  }

  local_zone = zone.local(system.time_zone())
  policy = Policy {
    open: options.open,
    retries: Retries { tries_per_day: options.tries, pause: options.retry_after },
  }

  io.make_private_folders(folder)
  home = ledger.Home.open(folder) catch io.Error { reason: :busy, .. } {
    fail error.other("another worker is using that folder")
  }

  // This failure is passed out as a value, so that it exits with 1 even after a signal.
  (is_replaced, received) = sockets.until_signal([:int, :term, :hup], grace, () => {
    worker.run(home, policy, local_zone) catch ledger.Replaced(_) { return true }
    false
  })

  if is_replaced { fail ledger.Replaced {} }

  // Events may be left unread, so this mustn't look like the end of the input.
  if received is some(signal) { Signals.exit_with_signal(signal) }
}

fn print_reports(folder: Path) {
  saved = ledger.load(folder) else fail error.other("no worker has used that folder")
  now = Now.at(Clock.now(), zone.local(system.time_zone()))
  if saved.desk.last_report is some(closing) { io.write_stdout(closing.text() + "\n") }
  io.write_stdout(saved.desk.report_so_far(saved.policy, now).text())
}

fn main() -> u8 {
  command = cli.read<Command>("callback-line") catch e { return cli.report(e) }
  {
    match command {
      :run(folder, options) => run(folder.path(), options)
      :report(folder) => print_reports(folder.path())
    }
  } catch e {
    return io.report(1, "callback-line: {e}")
  }

  0
}
