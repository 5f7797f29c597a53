// The event loop. It listens to the switch, watches the clock and waits for a signal, all at once.
import io
import streams
import system
import tasks
import zone { Zone }
import ./desk { Desk, Policy }
import ./events { Event }
import ./hours { Now }
import ./ledger { Home, Ledger }
import ./orders { Order, Refused }

// How often the clock is looked at while the switch says nothing.
const tick = 1s

pub data InputBroke {}

InputBroke is Shown {
  fn text(self) -> LogLine { "the events can't be read" }
}

// What the switch has said since the last step.
type News { events: List<Event> = [], refusals: List<Order> = [], is_last: Bool = false }

// Works until the events end or the task is canceled, and then stops every phone that's ringing.
pub fn run(home: Home, policy: Policy, local_zone: Zone) {
  claim never uses Stdout except [commit]

  // No step is taken until the last worker's advisers and calls have been let go of.
  claim before Desk.step(_) { Desk.resume returned _ }

  // Whoever is rung or put through, the line that's saved bears it out at the latest local time.
  claim before Now.at(moment, used) {
    last Clock.now returned moment and identical(used, local_zone)
  }

  claim before commit(_, saved, given) {
    orders.are_quiet(given)
      or (last Now.at returned now and desk.are_borne_out(given, saved.desk.line, now))
  }

  // `report` goes by the opening hours that are saved.
  claim before ledger.save(_, saved) { saved.policy == policy }

  var state = ledger.load(home.path) else Ledger { desk: Desk.new(), policy }
  state.policy = policy
  var lines = streams.LineReader.new(system.no_limit)
  leftovers = state.endings.map(ending => ending.order()) + state.desk.resume()
  commit(home, edit state, leftovers)
  loop {
    news = listen(edit lines)
    now = Now.at(Clock.now(), local_zone)
    if news.is_last {
      given = state.desk.stop(news.events, policy, now)
      return commit(home, edit state, news.refusals + given)
    }

    given = news.refusals + state.desk.step(news.events, policy, now)
    if not (given.is_empty() and news.events.is_empty()) { commit(home, edit state, given) }
  }
}

fn listen(edit lines: streams.LineReader) -> News {
  claim if succeeds { orders.are_quiet(result.refusals) }

  var chunk = List<u8>(), has_ended = false
  match tasks.limit_waits(tick, () => Stdin.read(65_536)) {
    :ok(bytes) => chunk = bytes
    :closed => has_ended = true
    :timed_out | :canceled => {}
    :failed(_) | :malformed => fail InputBroke {}
  }

  var news = News { is_last: has_ended or tasks.is_canceled() }
  while (lines.next_from_buffer(edit chunk, has_ended) catch _ { panic("lines have no limit") }) {
    line = lines.line()
    if line.trim().is_empty() { continue }
    event = events.parse(line) catch e {
      news.refusals.push(:refused(Refused { event: line.utf8_lossy(), reason: "{e}" }))
      continue
    }

    news.events.push(event)
  }

  news
}

// A signal doesn't cut this short.
fn commit(home: Home, edit state: Ledger, given: [Order]) {
  // Nobody is told that they have a place until it would survive a power cut.
  claim before io.write_stdout(_) { ledger.save(_, _) returned _ }
  claim before io.write_stdout(text) { text == orders.to_lines(given) }

  // The whole ledger is saved as it was handed over, but for the endings among these orders.
  claim before ledger.save(_, saved) {
    identical(saved, Ledger { ..old state, endings: saved.endings })
      and saved.endings == given.filter_map(order => ledger.ending_of(order))
  }

  state.endings = given.filter_map(order => ledger.ending_of(order))
  tasks.uncanceled(forever, () => {
    ledger.save(home, state)
    io.write_stdout(orders.to_lines(given))
  })
}
