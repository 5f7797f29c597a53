// What the switch has on its board, going by the events that it sent and the orders that it heard.
import json
import ./events { Call, Caller, Event }
import ./orders { Order }

pub data Board {
  holding: Map<Text, Text> = Map(),  // the calls that came in and aren't put through, and whose
  dialed: Set<Text> = Set(),  // calls that the worker dialed, and hasn't put through or hung up
  kept: Set<Text> = Set(),  // callers who have an adviser set aside
  talking: Map<Text, Text> = Map(),  // callers who have been put through, and on which call
  unbegun: List<Text> = [],  // callers who were asked about, but were never put through
}

pub fn Board.note(edit self, line: Str) {
  match json.decode<Event>(line) {
    :call(call) => @holding[call.call] = call.caller
    :ended(which) => @end(which.call)
    :helped(who) => _ = @talking.swap_remove(who.caller)
    :cut_off(who) => if @talking.swap_remove(who.caller) is some(call) {
      if events.is_dialed(call) { @dialed.add(call) } else { @holding[call] = who.caller }
    }
    else => {}
  }
}

pub fn Board.obey(edit self, given: [Order]) {
  for order in given {
    match order {
      :dial(dial) => _ = @dialed.add(dial.call)
      :hang_up(hung_up) => @end(hung_up.call)
      :set_aside(kept) => _ = @kept.add(kept.caller)
      :release(released) => _ = @kept.swap_remove(released.caller)
      :connect(connection) => {
        for call in connection.calls { @end(call) }
        @kept.swap_remove(connection.caller)
        @talking[connection.caller] = connection.calls[0]
      }
      :ask_outcome(talk) => if not @talking.has(talk.caller) {
        @kept.swap_remove(talk.caller)
        @unbegun.push(talk.caller)
      }
      else => {}
    }
  }
}

fn Board.end(edit self, call: Str) {
  @dialed.swap_remove(call)
  _ = @holding.swap_remove(call)
}

// What README.md has the switch tell a new worker.
pub fn Board.news(self) -> List<Text> {
  calls = @holding.map((call, caller) => Event.call(Call { caller, call }))
  outcomes = @unbegun.map(caller => Event.cut_off(Caller { caller }))
  (calls + outcomes).map(event => json.encode(event))
}
