import ./helpers { at }

// Kim's last three calls each took five minutes, and one more for the notes.
fn team_that_knows_kim() -> Team {
  var team = Team.new()
  team.set_free("kim", at("09:00"))
  for start in ["09:00", "09:10", "09:20"] {
    team.begin_call("kim", at(start))
    team.end_call("kim", true, at(start, 5m))
    team.set_free("kim", at(start, 6m))
  }

  team
}

test "a call is expected to last as long as the adviser's others, unless it overruns" {
  var team = team_that_knows_kim()
  team.begin_call("kim", at("10:00"))
  expect team.on_duty(at("10:01"))[0].outlook == :due(at("10:06").moment)
  expect team.on_duty(at("10:06"))[0].outlook == :unknown
}

test "once the conversation is over, only the notes are left" {
  var team = team_that_knows_kim()
  team.begin_call("kim", at("10:00"))
  team.end_call("kim", true, at("10:02"))
  expect team.on_duty(at("10:02"))[0].outlook == :due(at("10:03").moment)
}

test "free advisers come first, then those who are due, and nobody who is away" {
  var team = team_that_knows_kim()
  for name in ["new", "gone", "lee"] { team.set_free(name, at("09:59")) }
  team.set_free("max", at("09:30"))
  team.set_free("max", at("10:00"))
  for name in ["new", "kim", "gone"] { team.begin_call(name, at("10:00")) }
  team.set_away("gone")
  team.end_call("gone", true, at("10:01"))
  expect team.on_duty(at("10:01")).map(adviser => adviser.name) == ["max", "lee", "kim", "new"]
}
