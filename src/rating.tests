const usual = Standards {}

fn averaging(score: Percent, deliveries: Size) -> Tally {
  Tally { deliveries, points: score.units * 100 * deliveries }
}

test "a score that's exactly on a threshold meets it" {
  expect usual.rate(averaging(95, 5)) == :preferred
  expect usual.rate(averaging(94.99, 5)) == :approved
  expect usual.rate(averaging(80, 5)) == :approved
  expect usual.rate(averaging(79.99, 5)) == :probation
}

test "a score that's one point short isn't rounded up" {
  tally = Tally { deliveries: 5, points: 4_749_999 }
  expect tally.score() == 94.99 and usual.rate(tally) == :approved
}

test "too few deliveries are unrated, however good or bad they were" {
  expect usual.rate(averaging(each(0, 100), each(0..5))) == :unrated
  expect averaging(0, 0).score() is none
}

test "the perfect deliveries that are needed to move up" {
  expect usual.next_step(averaging(90, 10)) == :perfect_deliveries(10)
  expect usual.next_step(averaging(0, 5)) == :perfect_deliveries(20)
  expect usual.next_step(averaging(94.99, 5)) == :perfect_deliveries(1)
  expect usual.next_step(averaging(95, 5)) == :at_top
}

test "an unrated supplier needs both the minimum and the score for approved" {
  expect usual.next_step(averaging(0, 0)) == :perfect_deliveries(5)
  expect usual.next_step(averaging(100, 3)) == :perfect_deliveries(2)
  expect usual.next_step(averaging(50, 4)) == :perfect_deliveries(6)
}

test "a threshold of 100 can't be reached once a point is lost" {
  strict = Standards { preferred: 100 }
  expect strict.next_step(averaging(99.99, 5)) == :out_of_reach
  expect strict.next_step(averaging(100, 5)) == :at_top
}

const floor_of_90 = Standards { floor: 90 }

// The total of a measure that averages `figure`.
fn total(figure: Percent, deliveries: Size) -> Int { figure.units * deliveries }

test "a measure that equals the floor passes, and one that's a hundredth short in all doesn't" {
  tally = averaging(each(80, 99), 5)
  expect floor_of_90.rate(tally, total(90, 5)) == usual.rate(tally)
  expect not floor_of_90.is_floored(tally, total(90, 5))
  expect floor_of_90.rate(tally, total(90, 5) - 1) == :probation
  expect floor_of_90.is_floored(tally, total(90, 5) - 1)
}

test "the floor isn't the reason for a low score or for too few deliveries" {
  for (tally, rated) in [
    (averaging(79.99, 5), Rating.probation),
    (averaging(99, 4), Rating.unrated),
  ] {
    expect floor_of_90.rate(tally, 0) == rated and not floor_of_90.is_floored(tally, 0)
  }
}

test "a caller that leaves the measures out can't get past a floor" {
  expect floor_of_90.rate(averaging(100, 5)) == :probation
}

test "moving up takes the floor, the score and the minimum, whichever is furthest" {
  expect floor_of_90.next_step(averaging(each(80, 96), 5), total(50, 5)) == :perfect_deliveries(20)
  expect floor_of_90.next_step(averaging(70, 5), total(50, 5)) == :perfect_deliveries(20)
  expect floor_of_90.next_step(averaging(80, 2), total(50, 2)) == :perfect_deliveries(8)
  expect floor_of_90.next_step(averaging(99, 1), total(80, 1)) == :perfect_deliveries(4)
  expect floor_of_90.next_step(averaging(92, 5), total(90, 5)) == :perfect_deliveries(3)
  expect Standards { floor: 10 }.next_step(averaging(0, 5), 0) == :perfect_deliveries(20)
}

test "a floor of 100 can't be reached once a measure has lost anything" {
  strict = Standards { floor: 100 }
  count: Size = each(4, 5)
  expect strict.next_step(averaging(100, count), total(100, count) - 1) == :out_of_reach
  expect strict.next_step(averaging(100, 5), total(100, 5)) == :at_top
  expect strict.next_step(averaging(0, 0), 0) == :perfect_deliveries(5)
}
