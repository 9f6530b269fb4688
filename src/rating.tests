const usual = Standards {}

fn averaging(score: Percent, deliveries: Size) -> Tally {
  Tally { deliveries, points: score.units * 100 * deliveries }
}

test "a score that's exactly on a threshold meets it" {
  expect usual.rate(averaging(95, 5)) == :preferred
  expect usual.rate(averaging(94.99, 5)) == :approved
  expect usual.rate(averaging(80, 5)) == :approved
  expect usual.rate(averaging(79.99, 5)) == :probation
}

test "a score that's one point short isn't rounded up" {
  tally = Tally { deliveries: 5, points: 4_749_999 }
  expect tally.score() == 94.99 and usual.rate(tally) == :approved
}

test "too few deliveries are unrated, however good or bad they were" {
  expect usual.rate(averaging(each(0, 100), each(0..5))) == :unrated
  expect averaging(0, 0).score() is none
}

test "the perfect deliveries that are needed to move up" {
  expect usual.next_step(averaging(90, 10)) == :perfect_deliveries(10)
  expect usual.next_step(averaging(0, 5)) == :perfect_deliveries(20)
  expect usual.next_step(averaging(94.99, 5)) == :perfect_deliveries(1)
  expect usual.next_step(averaging(95, 5)) == :at_top
}

test "an unrated supplier needs both the minimum and the score for approved" {
  expect usual.next_step(averaging(0, 0)) == :perfect_deliveries(5)
  expect usual.next_step(averaging(100, 3)) == :perfect_deliveries(2)
  expect usual.next_step(averaging(50, 4)) == :perfect_deliveries(6)
}

test "a threshold of 100 can't be reached once a point is lost" {
  strict = Standards { preferred: 100 }
  expect strict.next_step(averaging(99.99, 5)) == :out_of_reach
  expect strict.next_step(averaging(100, 5)) == :at_top
}
