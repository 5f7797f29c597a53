// What the switch has on its board, going by the events that it sent and the orders that it heard.
import json
import ./events { Call, Caller, Event }
import ./orders { Order }

pub data Board {
  holding: Map<Text, Text> = Map(),  // the calls that came in and aren't put through, and whose
  dialed: Set<Text> = Set(),  // calls that the worker dialed, and hasn't put through or hung up
  kept: Set<Text> = Set(),  // callers who have an adviser set aside
  talking: Map<Text, Text> = Map(),  // callers who have been put through, and on which call
  unbegun: List<Text> = [],  // callers who were asked about, but were never put through
  unanswered: List<Event> = [],  // those that have had no `queued`, `canceled` or `refused` yet
}

pub fn Board.note(edit self, line: Str) {
  event = json.decode<Event>(line)
  if asker(event) is not none { @unanswered.push(event) }
  match event {
    :call(call) => @holding[call.call] = call.caller
    :ended(which) => @end(which.call)
    :helped(who) => _ = @talking.swap_remove(who.caller)
    :cut_off(who) => if @talking.swap_remove(who.caller) is some(call) {
      if events.is_dialed(call) { @dialed.add(call) } else { @holding[call] = who.caller }
    }
    else => {}
  }
}

// Whose event it is, if it gets an answer.
fn asker(event: Event) -> Text? {
  match event {
    :call(call) => call.caller
    :callback(callback) => callback.caller
    :postpone(asked) => asked.caller
    :cancel(who) => who.caller
    else => none
  }
}

fn is_answer_to(event: Event, order: Order) -> Bool {
  match order {
    :queued(queued) => event is not :cancel(_) and asker(event) == queued.caller
    :canceled(canceled) => event is :cancel(_) and asker(event) == canceled.caller
    :refused(refused) => refused.event == json.encode(event)
    else => false
  }
}

pub fn Board.obey(edit self, given: [Order]) {
  for order in given {
    if @unanswered.find_where(event => is_answer_to(event, order)) is some(at) {
      _ = @unanswered.remove(at)
    }

    match order {
      :dial(dial) => _ = @dialed.add(dial.call)
      :hang_up(hung_up) => @end(hung_up.call)
      :set_aside(kept) => _ = @kept.add(kept.caller)
      :release(released) => _ = @kept.swap_remove(released.caller)
      :connect(connection) => {
        for call in connection.calls { @end(call) }
        @kept.swap_remove(connection.caller)
        @talking[connection.caller] = connection.calls[0]
      }
      :ask_outcome(talk) => if not @talking.has(talk.caller) {
        @kept.swap_remove(talk.caller)
        @unbegun.push(talk.caller)
      }
      else => {}
    }
  }
}

fn Board.end(edit self, call: Str) {
  @dialed.swap_remove(call)
  _ = @holding.swap_remove(call)
}

// What README.md has the switch tell a new worker first. Each is unanswered again once it's noted.
pub fn Board.take_repeats(edit self) -> List<Text> {
  replace(edit @unanswered, [])
    .filter(event => event is not :call(_))
    .map(event => json.encode(event))
}

// What it has the switch say after that.
pub fn Board.news(self) -> List<Text> {
  calls = @holding.map((call, caller) => Event.call(Call { caller, call }))
  outcomes = @unbegun.map(caller => Event.cut_off(Caller { caller }))
  (calls + outcomes).map(event => json.encode(event))
}
