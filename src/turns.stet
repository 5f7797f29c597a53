// Who gets which adviser. Nothing here can tell a caller who is holding from one who chose a
// callback, so that choice can't cost anybody a turn.
import ./team { Opening }

pub type Standing =
  | unreachable  // Somebody who is needed can't be rung now. The request keeps its place.
  | waiting
  | dialed    // Phones have been rung, so it has to keep an adviser, though not a certain one.
  | promised  // The same, and its turn has come: a free adviser is waiting for it.

// Takes the line's standings from front to back, and returns the positions of those who get an
// adviser. The first gets the one who is free soonest, and so on.
pub fn in_turn(standings: [Standing], on_duty: Size) -> List<Size> {
  var turns = List<Size>()
  for at, standing in standings {
    if standing is :promised { turns.push(at) }
  }

  var spare = on_duty - standings.count(standing => standing is :dialed | :promised)
  for at, standing in standings {
    if standing is :dialed {
      turns.push(at)
    } else if standing is :waiting and spare > 0 {
      turns.push(at)
      spare -= 1
    }
  }

  turns
}

// Trades free advisers among the turns, to give each the one that it wishes for. Where two wish for
// the same, the earlier turn wins. Whoever had a free adviser still has one.
pub fn grant_wishes(edit openings: [Opening], wishes: [Text?]) {
  for turn, wish in wishes.first_items(openings.size) {
    wished = openings.find_where(opening => opening.adviser == wish) else continue
    is_taken = wished < turn and wishes[wished] == wish
    if not is_taken
        and openings[turn].outlook is :free(_)
        and openings[wished].outlook is :free(_) {
      openings.swap(turn, wished)
    }
  }
}
