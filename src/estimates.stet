// Guesses how long something will take from how long it took lately.
import bytes { Bytes }

const samples_kept = 50

// With fewer samples than this to go by, a wrong guess would leave a caller listening to silence.
const samples_needed = 3

pub type Recent { lengths: List<Duration> = [] }
  claim every length in @lengths { length >= 0s }

pub Recent is Bytes

pub fn Recent.new() -> Recent { Recent {} }

pub fn Recent.add(edit self, length: Duration) {
  proved require length >= 0s

  if @lengths.size >= samples_kept { _ = @lengths.remove(0) }
  @lengths.push(length)
}

// The middle length, or the shorter of the middle two.
pub fn Recent.typical(self) -> Duration? {
  if @lengths.is_empty() { return none }
  @lengths.sorted()[(@lengths.size - 1) / 2]
}

// The whole length of something that has already lasted for `elapsed`. Of the recent ones that
// lasted longer than that, four in five were over by then. It errs on the long side, because it's
// better for an adviser to wait for a slow answerer than the other way around.
pub fn Recent.likely_length(self, elapsed: Duration) -> Duration? {
  longer = @lengths.filter(length => length > elapsed).sorted()
  if longer.size < samples_needed { return none }
  longer[(longer.size * 4).ceil_div(5) - 1]
}

fn recent_minutes(minutes: [Size]) -> Recent { Recent { lengths: minutes.map(n => 1m * n) } }

test "the guess grows as a call outlasts the short ones, until there's too little to go by" {
  calls = recent_minutes([9, 2, 3, 1, 4, 20, 5, 6, 8, 7])
  expect calls.likely_length(0s) == 8m
  expect calls.likely_length(5m) == 9m
  expect calls.likely_length(7m) == 20m
  expect calls.likely_length(8m) is none
}

test "one odd sample doesn't move the typical length" {
  expect recent_minutes([]).typical() is none
  expect recent_minutes([2, 30, 1]).typical() == 2m
}

test "old samples are forgotten" {
  var calls = recent_minutes(List.filled(50, 60))
  for _ in 0..50 { calls.add(1m) }
  expect calls.likely_length(0s) == 1m
}
