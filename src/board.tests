// What the switch has on its board, going by the events that it sent and the orders that it heard.
import json
import ./events { Event }
import ./orders { Order }

pub data Board {
  dialed: Set<Text> = Set(),   // calls that the worker dialed, and hasn't put through or hung up
  kept: Set<Text> = Set(),     // callers who have an adviser set aside
  talking: Set<Text> = Set(),  // callers who have been put through
  unbegun: List<Text> = [],    // callers who were asked about, but were never put through
}

pub fn Board.note(edit self, line: Str) {
  match json.decode<Event>(line) {
    :ended(which) => _ = @dialed.swap_remove(which.call)
    :helped(who) | :cut_off(who) => _ = @talking.swap_remove(who.caller)
    else => {}
  }
}

pub fn Board.obey(edit self, given: [Order]) {
  for order in given {
    match order {
      :dial(dial) => _ = @dialed.add(dial.call)
      :hang_up(hung_up) => _ = @dialed.swap_remove(hung_up.call)
      :set_aside(kept) => _ = @kept.add(kept.caller)
      :release(released) => _ = @kept.swap_remove(released.caller)
      :connect(connection) => {
        @dialed.retain(call => not connection.calls.has(call))
        @kept.swap_remove(connection.caller)
        @talking.add(connection.caller)
      }
      :ask_outcome(talk) => if not @talking.has(talk.caller) {
        @kept.swap_remove(talk.caller)
        @unbegun.push(talk.caller)
      }
      else => {}
    }
  }
}

// What README.md has the switch tell a new worker.
pub fn Board.news(self) -> List<Text> {
  @unbegun.map(caller => json.encode(Event.cut_off(events.Caller { caller })))
}
