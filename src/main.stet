// callback-line: holds callers' places after they hang up, and times each return call.
import cli
import io
import sockets
import system
import zone
import ./desk { Policy }
import ./hours { Window }
import ./party { Retries }
import ./worker

// Holds callers' places after they hang up, and calls them back when an adviser will be free.
type Command =
  | run(Run)  // read the switch's events, and write its orders

data Run {
  open: Window = Window { from: 0, to: 24 * 60 },  // the line's opening hours
  tries: Tries = 3,                                // how often a phone may be missed in a day
  retry_after: Pause = 10m,                        // how long to wait after a miss
}

type Tries = Int where it >= 1, "must be at least 1"
type Pause = Duration where it >= 1s, "must be at least 1s"

Command is cli.Cli

Run is cli.Cli {
  open as "--open HH:MM-HH:MM"
  retry_after as "--retry-after DURATION"
}

// How long the last orders have to get out, after a signal.
const grace = 10s

fn run(options: Run) -> u8 {
  local_zone = zone.local(system.time_zone()) catch e { return io.report(2, "callback-line: {e}") }
  policy = Policy {
    open: options.open,
    retries: Retries { tries_per_day: options.tries, pause: options.retry_after },
  }

  // A signal is the usual way to stop a worker, so it isn't a failure.
  (exit_code, _) = sockets.until_signal([:int, :term, :hup], grace, () => {
    worker.run(policy, local_zone) catch e { return io.report(1, "callback-line: {e}") }
    0
  })

  exit_code
}

fn main() -> u8 {
  command = cli.read<Command>("callback-line") catch e { return cli.report(e) }
  match command {
    :run(options) => run(options)
  }
}
