// Turns a supplier's points into a rating, and says how far it is from the next one.

pub type Hundredths = Decimal(2)
pub type Percent = Hundredths where 0 <= it <= 100, "has to be from 0 to 100"
pub type Minimum = Int where it >= 1, "has to be at least 1"

// What each rating takes: the lowest score for it, the fewest deliveries that can be rated, and the
// floor, which each measure has to reach for preferred or approved.
pub data Standards {
  preferred: Percent = 95,
  approved: Percent = 80,
  minimum_deliveries: Minimum = 5,
  floor: Percent = 0,
} where approved < preferred, "the score for approved has to be below the score for preferred"

// `rank` says what counts as moving up. Being rated and put on probation doesn't.
pub table Rating | rank: Int | title: Str {
  unrated        | 0         | "unrated"
  probation      | 0         | "on probation"
  approved       | 1         | "approved"
  preferred      | 2         | "preferred"
}

// What a perfect delivery earns.
pub const full_points = 1_000_000
const points_per_hundredth = 100

// A supplier's deliveries in a period, and the points that they earned.
pub data Tally { deliveries: Size, points: Int } where 0 <= points <= deliveries * full_points

// The way up from a rating.
pub type NextStep =
  | at_top
  | perfect_deliveries(Int)  // This many more would move the supplier up.
  | out_of_reach             // It takes a score or a measure of 100, and that has lost points.

// The average of the deliveries' scores. It's rounded down, so it never shows a threshold as met
// when it isn't.
pub fn Tally.score(self) -> Percent? {
  claim (result is none) == (@deliveries == 0)
  claim if result is some(score) {
    score.units * @deliveries * full_points
      <= @points * 10_000
      < (score.units + 1) * @deliveries * full_points
  }

  if @deliveries == 0 { return none }
  Hundredths.units(@points / (@deliveries * points_per_hundredth))
}

// The rating that the score alone earns, in exact arithmetic.
pub spec fn rating_for(standards: Standards, deliveries: Int, points: Int) -> Rating {
  if deliveries < standards.minimum_deliveries { return :unrated }
  if points * 10_000 >= standards.preferred.units * deliveries * full_points { return :preferred }
  if points * 10_000 >= standards.approved.units * deliveries * full_points { return :approved }
  :probation
}

// The rating that the rules give. Here and below, `weakest` is the lowest of the three measures'
// totals over the deliveries, in hundredths of a percent.
pub spec fn rating_with_floor(
  standards: Standards,
  deliveries: Int,
  points: Int,
  weakest: Int,
) -> Rating {
  by_score = rating_for(standards, deliveries, points)
  if by_score is :unrated or weakest >= standards.floor.units * deliveries {
    by_score
  } else {
    :probation
  }
}

// Whether `more` perfect deliveries would earn a higher rating than the supplier has now.
pub spec fn moves_up(standards: Standards, tally: Tally, weakest: Int, more: Int) -> Bool {
  now = rating_with_floor(standards, tally.deliveries, tally.points, weakest)
  later = rating_with_floor(
    standards,
    tally.deliveries + more,
    tally.points + more * full_points,
    weakest + more * 10_000,
  )
  later.rank > now.rank
}

pub spec fn is_right_step(
  standards: Standards,
  tally: Tally,
  weakest: Int,
  step: NextStep,
) -> Bool {
  is_preferred = rating_with_floor(standards, tally.deliveries, tally.points, weakest) is :preferred
  match step {
    :perfect_deliveries(needed) => needed >= 1 and every more in 0..=Int.max_value() {
      moves_up(standards, tally, weakest, more) == (more >= needed)
    }
    :at_top | :out_of_reach => (step is :at_top) == is_preferred
      and every more in 0..=Int.max_value() { not moves_up(standards, tally, weakest, more) }
  }
}

// `weakest` may be left out if there's no floor. Under a floor, that counts as a measure of 0.
pub fn Standards.rate(self, tally: Tally, weakest: Int = 0) -> Rating {
  claim result == rating_with_floor(self, tally.deliveries, tally.points, weakest)
  claim (result is :unrated) == (tally.deliveries < @minimum_deliveries)

  if @is_floored(tally, weakest) { :probation } else { @rate_by_score(tally) }
}

// Whether the floor is all that keeps the supplier from being preferred or approved.
pub fn Standards.is_floored(self, tally: Tally, weakest: Int) -> Bool {
  claim result
    == (rating_with_floor(self, tally.deliveries, tally.points, weakest)
      != rating_for(self, tally.deliveries, tally.points))

  @rate_by_score(tally) is :approved | :preferred
    and tally.of_measure(weakest).shortfall(@floor) > 0
}

fn Standards.rate_by_score(self, tally: Tally) -> Rating {
  claim result == rating_for(self, tally.deliveries, tally.points)

  if tally.deliveries < @minimum_deliveries { return :unrated }
  if tally.shortfall(@preferred) <= 0 { return :preferred }
  if tally.shortfall(@approved) <= 0 { :approved } else { :probation }
}

// Apart from the floor, nobody is shown a score that meets a threshold beside a rating that
// doesn't, or the reverse.
pub proof fn score_agrees_with_rating(standards: Standards, tally: Tally) {
  require tally.deliveries >= standards.minimum_deliveries

  spec rated = rating_for(standards, tally.deliveries, tally.points)
  claim if tally.score() returns some(score) {
    (rated is :preferred) == (score >= standards.preferred)
      and (rated is :probation) == (score < standards.approved)
  }
}

// Without a floor, the measures make no difference to a rating, and so none to the way up.
pub proof fn without_a_floor_the_score_decides(standards: Standards, tally: Tally, weakest: Int) {
  require standards.floor == 0, weakest >= 0

  claim rating_with_floor(standards, tally.deliveries, tally.points, weakest)
    == rating_for(standards, tally.deliveries, tally.points)
}

pub fn Standards.next_step(self, tally: Tally, weakest: Int = 0) -> NextStep {
  claim is_right_step(self, tally, weakest, result)

  target = match @rate(tally, weakest) {
    :unrated | :probation => @approved
    :approved => @preferred
    :preferred => return :at_top
  }

  for_score = tally.perfect_deliveries_to_reach(target) else return :out_of_reach

  // A perfect delivery adds the same to each measure, so the weakest is the last to reach the
  // floor.
  for_floor =
    tally.of_measure(weakest).perfect_deliveries_to_reach(@floor) else return :out_of_reach
  :perfect_deliveries(max(max(for_score, for_floor), @minimum_deliveries - tally.deliveries))
}

// The same deliveries, if all the weight were on a measure that adds up to `total` hundredths.
fn Tally.of_measure(self, total: Int) -> Tally {
  Tally { deliveries: @deliveries, points: total * points_per_hundredth }
}

// How many points are missing for an average of `target`. It's negative if there are some to spare.
fn Tally.shortfall(self, target: Percent) -> Int {
  target.units * points_per_hundredth * @deliveries - @points
}

fn Tally.perfect_deliveries_to_reach(self, target: Percent) -> Int? {
  shortfall = @shortfall(target)
  if shortfall <= 0 { return 0 }

  // A perfect delivery makes up only what it earns above the target.
  gain = full_points - target.units * points_per_hundredth
  if gain == 0 { none } else { shortfall.ceil_div(gain) }
}
