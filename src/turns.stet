// Who gets which adviser. Nothing here can tell a caller who is holding from one who chose a
// callback, so that choice can't cost anybody a turn.
import ./team { OnDuty }

pub type Standing =
  | unreachable  // Somebody who is needed can't be rung now. The request keeps its place.
  | waiting
  | dialed    // Phones have been rung, so it has to keep an adviser, though not a certain one.
  | promised  // Phones have been rung, and its turn has come: a free adviser is waiting for it.

// Takes the line's standings from front to back, and returns the positions of those who get an
// adviser. The first gets the one who is free soonest, and so on.
pub fn in_turn(standings: [Standing], on_duty: Size) -> List<Size> {
  claim every at in result { at < standings.size and standings[at] is not :unreachable }
  claim every turn, at in result { not result[..turn].has(at) }

  // Nobody who is being dialed is left out, and nobody else is while there's an adviser to spare.
  claim every at, standing in standings {
    if standing is :dialed | :promised { result.has(at) }
  }

  claim result.size >= on_duty
    or every at, standing in standings { standing is :unreachable or result.has(at) }

  // Nobody gets a turn before an earlier place that can be reached, unless their phones have
  // already been rung.
  claim every turn, at in result {
    if standings[at] is :waiting {
      every ahead in 0..at {
        standings[ahead] is :unreachable or result[..turn].has(ahead)
      }
    }
  }

  // Among those who get a turn, only a promise puts a later place first, and only if the earlier
  // one has none.
  claim every turn, at in result {
    every later in result[turn..] {
      later >= at or (standings[at] is :promised and standings[later] is not :promised)
    }
  }

  var turns = List<Size>()
  for at, standing in standings {
    invariant every t in turns { t < at and standings[t] is :promised }
    invariant every i in 0..at {
      if standings[i] is :promised { turns.has(i) }
    }

    if standing is :promised { turns.push(at) }
  }

  var spare = on_duty - turns.size - standings.count(standing => standing is :dialed)
  for at, standing in standings {
    invariant every t in turns {
      t < standings.size
        and (standings[t] is :promised or (t < at and standings[t] is not :unreachable))
    }

    invariant every i, s in standings {
      if s is :promised or (i < at and (s is :dialed or (s is :waiting and spare > 0))) {
        turns.has(i)
      }
    }

    invariant spare + turns.size + standings[at..].count(s => s is :dialed) == on_duty

    if standing is :dialed {
      turns.push(at)
    } else if standing is :waiting and spare > 0 {
      turns.push(at)
      spare -= 1
    }
  }

  turns
}

// The turns that there are advisers for. Some who are being dialed lose theirs if one has gone
// away.
pub fn with_an_adviser(standings: [Standing], on_duty: Size) -> List<Size> {
  claim result.size <= on_duty and leave_nobody_out(result, standings, on_duty)
  claim are_in_order(result, standings)

  var turns = in_turn(standings, on_duty)
  turns.truncate(on_duty)
  turns
}

// Everybody who can be reached has a turn, unless the advisers have run out.
pub spec fn leave_nobody_out(turns: [Size], standings: [Standing], on_duty: Int) -> Bool {
  turns.size >= on_duty
    or every at, standing in standings { standing is :unreachable or turns.has(at) }
}

// Each turn is for a different place that can be reached, and comes after those of the earlier
// places that it has to follow. Among those who get a turn, only a promise puts a later place
// first.
pub spec fn are_in_order(turns: [Size], standings: [Standing]) -> Bool {
  every turn, at in turns {
    at < standings.size
      and standings[at] is not :unreachable
      and not turns[..turn].has(at)
      and (every ahead in 0..at {
        if must_follow(standings[at], standings[ahead]) { turns[..turn].has(ahead) }
      })
      and every later in turns[turn..] { later >= at or standings[at] is :promised }
  }
}

// A later place only has a turn without an earlier one's coming first if it has got further.
spec fn must_follow(later: Standing, earlier: Standing) -> Bool {
  match earlier {
    :unreachable => false
    :waiting => later is :waiting
    :dialed => later is not :promised
    :promised => true
  }
}

// Trades free advisers among the turns, to give each the one that it wishes for. Where two wish for
// the same, the earlier turn wins. Whoever had a free adviser still has one.
pub fn grant_wishes(edit advisers: [OnDuty], wishes: [Text?]) {
  claim is_permutation(advisers, old advisers)
  claim every turn, adviser in advisers {
    (adviser.outlook is :free(_)) == ((old advisers)[turn].outlook is :free(_))
  }

  for turn, wish in wishes.first_items(advisers.size) {
    wished = advisers.find_where(adviser => adviser.name == wish) else continue
    is_taken = wished < turn and wishes[wished] == wish
    if not is_taken
        and advisers[turn].outlook is :free(_)
        and advisers[wished].outlook is :free(_) {
      advisers.swap(turn, wished)
    }
  }
}
