fn free(name: Str) -> OnDuty { OnDuty { name, outlook: :free(Moment.epoch()) } }
fn busy(name: Str) -> OnDuty { OnDuty { name, outlook: :unknown } }

fn after_wishes(take advisers: List<OnDuty>, wishes: List<Text?>) -> Text {
  grant_wishes(edit advisers, wishes)
  advisers.map(adviser => adviser.name).join(" ")
}

test "turns go from the front, past those who can't be reached" {
  expect in_turn([:waiting, :unreachable, :waiting, :waiting], 2) == [0, 2]
  expect in_turn([:waiting], 0) == []
  expect in_turn([], 3) == []
}

test "being dialed keeps an adviser, but doesn't jump the line" {
  expect in_turn([:waiting, :dialed], 2) == [0, 1]
  expect in_turn([:waiting, :waiting, :dialed], 2) == [0, 2]
}

test "a free adviser isn't taken from somebody who is walking to the phone" {
  expect in_turn([:waiting, :promised], 2) == [1, 0]
}

test "a wish is granted among free advisers" {
  expect after_wishes([free("kim"), free("lee"), free("max")], ["max"]) == "max lee kim"
  expect after_wishes([free("kim"), free("lee")], [none, "kim"]) == "lee kim"
  expect after_wishes([free("kim"), free("lee")], ["lee", "lee"]) == "lee kim"
  expect after_wishes([free("kim"), free("lee")], ["kim", "kim"]) == "kim lee"
}

test "a wish that can't be granted moves nobody" {
  expect after_wishes([free("kim"), free("lee"), free("max")], ["kim", "kim", "kim"])
    == "kim lee max"
}

test "a wish never trades a free adviser for a busy one" {
  expect after_wishes([free("kim"), busy("lee")], ["lee", "kim", "kim"]) == "kim lee"
}

table Wish | adviser: Text? {
  nobody   | none
  kim      | "kim"
  lee      | "lee"
  max      | "max"
}

test "each free adviser goes to the first turn that wishes for them" (a: Wish, b: Wish, c: Wish) {
  wishes: List<Text?> = [a.adviser, b.adviser, c.adviser]
  var advisers: List<OnDuty> = [free("kim"), free("lee"), free("max")]
  grant_wishes(edit advisers, wishes)
  for name in ["kim", "lee", "max"] {
    if wishes.find_where(wish => wish == name) is some(turn) { expect advisers[turn].name == name }
  }
}
