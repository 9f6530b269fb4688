const usual = Standards {}

// `weakest` is the average of the weakest measure.
fn averaging(score: Percent, deliveries: Size, weakest: Percent = 0) -> Tally {
  Tally {
    deliveries,
    points: score.units * 100 * deliveries,
    weakest_points: weakest.units * 100 * deliveries,
  }
}

test "a score that's exactly on a threshold meets it" {
  expect usual.rate(averaging(95, 5)) == :preferred
  expect usual.rate(averaging(94.99, 5)) == :approved
  expect usual.rate(averaging(80, 5)) == :approved
  expect usual.rate(averaging(79.99, 5)) == :probation
}

test "a score that's one point short isn't rounded up" {
  tally = Tally { deliveries: 5, points: 4_749_999, weakest_points: 0 }
  expect tally.score() == 94.99 and usual.rate(tally) == :approved
}

test "too few deliveries are unrated, however good or bad they were" {
  expect usual.rate(averaging(each(0, 100), each(0..5))) == :unrated
  expect averaging(0, 0).score() is none
}

test "the perfect deliveries that are needed to move up" {
  expect usual.next_step(averaging(90, 10)) == :perfect_deliveries(10)
  expect usual.next_step(averaging(0, 5)) == :perfect_deliveries(20)
  expect usual.next_step(averaging(94.99, 5)) == :perfect_deliveries(1)
  expect usual.next_step(averaging(95, 5)) == :at_top
}

test "an unrated supplier needs both the minimum and the score for approved" {
  expect usual.next_step(averaging(0, 0)) == :perfect_deliveries(5)
  expect usual.next_step(averaging(100, 3)) == :perfect_deliveries(2)
  expect usual.next_step(averaging(50, 4)) == :perfect_deliveries(6)
}

test "a threshold of 100 can't be reached once a point is lost" {
  strict = Standards { preferred: 100 }
  expect strict.next_step(averaging(99.99, 5)) == :out_of_reach
  expect strict.next_step(averaging(100, 5)) == :at_top
}

const floor_of_90 = Standards { floor: 90 }

// One delivery has lost a hundredth of a percent more on the weakest measure.
fn a_hundredth_short(tally: Tally) -> Tally {
  Tally { ..tally, weakest_points: tally.weakest_points - 100 }
}

test "a measure that equals the floor passes, and one that's a hundredth short in all doesn't" {
  tally = averaging(each(80, 99), 5, weakest: 90)
  expect floor_of_90.rate(tally) == usual.rate(tally)
  expect not floor_of_90.is_floored(tally)
  expect floor_of_90.rate(a_hundredth_short(tally)) == :probation
  expect floor_of_90.is_floored(a_hundredth_short(tally))
}

test "the floor isn't the reason for a low score or for too few deliveries" {
  for (tally, rated) in [
    (averaging(79.99, 5, weakest: 0), Rating.probation),
    (averaging(99, 4, weakest: 0), Rating.unrated),
  ] {
    expect floor_of_90.rate(tally) == rated and not floor_of_90.is_floored(tally)
  }
}

test "a perfect score doesn't get a measure of 0 past a floor" {
  expect floor_of_90.rate(averaging(100, 5, weakest: 0)) == :probation
}

test "moving up takes the floor, the score and the minimum, whichever is furthest" {
  expect floor_of_90.next_step(averaging(each(80, 96), 5, weakest: 50)) == :perfect_deliveries(20)
  expect floor_of_90.next_step(averaging(70, 5, weakest: 50)) == :perfect_deliveries(20)
  expect floor_of_90.next_step(averaging(80, 2, weakest: 50)) == :perfect_deliveries(8)
  expect floor_of_90.next_step(averaging(99, 1, weakest: 80)) == :perfect_deliveries(4)
  expect floor_of_90.next_step(averaging(92, 5, weakest: 90)) == :perfect_deliveries(3)
  expect Standards { floor: 10 }.next_step(averaging(0, 5, weakest: 0)) == :perfect_deliveries(20)
}

test "a floor of 100 can't be reached once a measure has lost anything" {
  strict = Standards { floor: 100 }
  count: Size = each(4, 5)
  expect strict.next_step(a_hundredth_short(averaging(100, count, weakest: 100))) == :out_of_reach
  expect strict.next_step(averaging(100, 5, weakest: 100)) == :at_top
  expect strict.next_step(averaging(0, 0, weakest: 0)) == :perfect_deliveries(5)
}
