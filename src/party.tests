import time
import ./helpers { at, london, windows }
import ./orders { Order }
import ./tries { Retries }

const twice = Retries { tries_per_day: 2, pause: 10m }

fn mornings() -> Contact {
  Contact { phone: "0101", hours: windows("09:00-12:00"), answer_seconds: 60 }
}

fn Party.may_ring(self, now: Now) -> Bool { @may_ring_for(@ring_length_after(@tries.misses), now) }

test "a phone is only rung if the whole ring fits in the agreed hours" {
  ann = Party.new(:caller, mornings())
  expect ann.ring_length_after(0) == 150s
  expect not ann.may_ring(at("08:59", 59s)) and ann.may_ring(at("09:00"))
  expect ann.may_ring(at("11:57")) and not ann.may_ring(at("11:58"))
  expect not Party.new(:caller, none).may_ring(at("10:00"))
}

test "a retry comes after a pause and rings for longer, until the day's tries are used up" {
  var parties = [Party.new(:caller, mornings())], orders = List<Order>()
  tries.count_miss(edit parties, 0, "0101", "ann", twice, at("10:00"), edit orders)
  expect not parties[0].may_ring(at("10:09")) and parties[0].may_ring(at("10:10"))
  expect parties[0].ring_length_after(parties[0].tries.misses) == 210s
  tries.count_miss(edit parties, 0, "0101", "ann", twice, at("10:15"), edit orders)
  expect not parties[0].may_ring(at("11:00"))
}

test "a ring can't overrun the agreed hours by a part of a second" {
  ann = Party.new(:caller, mornings())
  expect ann.may_ring_for(239s + 400ms, at("11:56", 500ms))
  expect not ann.may_ring_for(239s + 900ms, at("11:56", 500ms))
}

test "a ring has to fit the agreed hours when the clocks change in the middle of it" {
  (moment, agreed, fits) = each(
    ("2027-03-28T00:59:00Z", "00:00-01:30", false),  // 01:00 becomes 02:00.
    ("2027-03-28T00:59:00Z", "00:00-01:00, 02:00-03:00", true),
    ("2027-10-31T00:59:00Z", "01:30-09:00", false),  // 02:00 becomes 01:00.
    ("2027-10-31T00:59:00Z", "01:00-02:00", true),
  )

  now = Now.at(time.parse(moment) else panic("that's a time"), london())
  expect Party.new(:caller, Contact { ..mornings(), hours: windows(agreed) }).may_ring(now) == fits
}
