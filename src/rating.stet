// Turns a supplier's points into a rating, and says how far it is from the next one.

pub type Hundredths = Decimal(2)
pub type Percent = Hundredths where 0 <= it <= 100, "has to be from 0 to 100"
pub type Minimum = Int where it >= 1, "has to be at least 1"

// What each rating takes: the lowest score for it, the fewest deliveries that can be rated, and the
// floor, which each measure has to reach for preferred or approved.
pub data Standards {
  preferred: Percent = 95,
  approved: Percent = 80,
  minimum_deliveries: Minimum = 5,
  floor: Percent = 0,
} where approved < preferred, "the score for approved has to be below the score for preferred"

// `rank` says what counts as moving up. Being rated and put on probation doesn't.
pub table Rating | rank: Int | title: Str {
  unrated        | 0         | "unrated"
  probation      | 0         | "on probation"
  approved       | 1         | "approved"
  preferred      | 2         | "preferred"
}

// What a perfect delivery earns.
pub const full_points = 1_000_000
pub const points_per_hundredth = 100

// A supplier's deliveries in a period, and the points that they earned. `weakest_points` are those
// of its weakest measure alone, on the same scale, and are what the floor judges.
pub data Tally { deliveries: Size, points: Int, weakest_points: Int }
  where 0 <= points <= deliveries * full_points, 0 <= weakest_points <= deliveries * full_points

// The way up from a rating.
pub type NextStep =
  | at_top
  | perfect_deliveries(Int)  // This many more would move the supplier up.
  | out_of_reach             // It takes a score or a measure of 100, and that has lost points.

// The average of the deliveries' scores. It's rounded down, so it never shows a threshold as met
// when it isn't.
pub fn Tally.score(self) -> Percent? {
  claim (result is none) == (@deliveries == 0)
  claim if result is some(score) {
    score.units * @deliveries * full_points
      <= @points * 10_000
      < (score.units + 1) * @deliveries * full_points
  }

  if @deliveries == 0 { return none }
  Hundredths.units(@points / (@deliveries * points_per_hundredth))
}

// The rating that the score alone earns, in exact arithmetic.
pub spec fn rating_by_score(standards: Standards, deliveries: Int, points: Int) -> Rating {
  if deliveries < standards.minimum_deliveries { return :unrated }
  if points * 10_000 >= standards.preferred.units * deliveries * full_points { return :preferred }
  if points * 10_000 >= standards.approved.units * deliveries * full_points { return :approved }
  :probation
}

// The rating that the rules give, floor included.
pub spec fn earned_rating(
  standards: Standards,
  deliveries: Int,
  points: Int,
  weakest_points: Int,
) -> Rating {
  by_score = rating_by_score(standards, deliveries, points)
  meets_floor = weakest_points * 10_000 >= standards.floor.units * deliveries * full_points
  if by_score is :unrated or meets_floor { by_score } else { :probation }
}

// Whether `more` perfect deliveries would earn a higher rating than the supplier has now.
pub spec fn moves_up(standards: Standards, tally: Tally, more: Int) -> Bool {
  now = earned_rating(standards, tally.deliveries, tally.points, tally.weakest_points)
  later = earned_rating(
    standards,
    tally.deliveries + more,
    tally.points + more * full_points,
    tally.weakest_points + more * full_points,
  )
  later.rank > now.rank
}

pub spec fn is_right_step(standards: Standards, tally: Tally, step: NextStep) -> Bool {
  now = earned_rating(standards, tally.deliveries, tally.points, tally.weakest_points)
  match step {
    :perfect_deliveries(needed) => needed >= 1
      and every more in 0..=Int.max_value() { moves_up(standards, tally, more) == (more >= needed) }
    :at_top | :out_of_reach => (step is :at_top) == (now is :preferred)
      and every more in 0..=Int.max_value() { not moves_up(standards, tally, more) }
  }
}

pub fn Standards.rate(self, tally: Tally) -> Rating {
  claim result == earned_rating(self, tally.deliveries, tally.points, tally.weakest_points)
  claim (result is :unrated) == (tally.deliveries < @minimum_deliveries)

  if @is_floored(tally) { :probation } else { @rate_by_score(tally) }
}

// Whether the floor is all that keeps the supplier from being preferred or approved.
pub fn Standards.is_floored(self, tally: Tally) -> Bool {
  claim result
    == (earned_rating(self, tally.deliveries, tally.points, tally.weakest_points)
      != rating_by_score(self, tally.deliveries, tally.points))

  @rate_by_score(tally) is :approved | :preferred
    and shortfall(tally.weakest_points, tally.deliveries, @floor) > 0
}

fn Standards.rate_by_score(self, tally: Tally) -> Rating {
  claim result == rating_by_score(self, tally.deliveries, tally.points)

  if tally.deliveries < @minimum_deliveries { return :unrated }
  if shortfall(tally.points, tally.deliveries, @preferred) <= 0 { return :preferred }
  if shortfall(tally.points, tally.deliveries, @approved) <= 0 { :approved } else { :probation }
}

// Apart from the floor, nobody is shown a score that meets a threshold beside a rating that
// doesn't, or the reverse.
pub proof fn score_agrees_with_rating(standards: Standards, tally: Tally) {
  require tally.deliveries >= standards.minimum_deliveries

  spec rated = rating_by_score(standards, tally.deliveries, tally.points)
  claim if tally.score() returns some(score) {
    (rated is :preferred) == (score >= standards.preferred)
      and (rated is :probation) == (score < standards.approved)
  }
}

// Without a floor, the measures make no difference to a rating, and so none to the way up.
pub proof fn without_a_floor_the_score_decides(standards: Standards, tally: Tally) {
  require standards.floor == 0

  claim earned_rating(standards, tally.deliveries, tally.points, tally.weakest_points)
    == rating_by_score(standards, tally.deliveries, tally.points)
}

pub fn Standards.next_step(self, tally: Tally) -> NextStep {
  claim is_right_step(self, tally, result)

  target = match @rate(tally) {
    :unrated | :probation => @approved
    :approved => @preferred
    :preferred => return :at_top
  }

  for_score = perfect_to_reach(tally.points, tally.deliveries, target) else return :out_of_reach

  // A perfect delivery adds the same to each measure, so the weakest is the last to reach the
  // floor.
  for_floor =
    perfect_to_reach(tally.weakest_points, tally.deliveries, @floor) else return :out_of_reach
  :perfect_deliveries(max(max(for_score, for_floor), @minimum_deliveries - tally.deliveries))
}

// How many points are missing for an average of `target`. It's negative if there are some to spare.
fn shortfall(points: Int, deliveries: Size, target: Percent) -> Int {
  target.units * points_per_hundredth * deliveries - points
}

// The perfect deliveries that would bring the average up to `target`, or none if no number would.
fn perfect_to_reach(points: Int, deliveries: Size, target: Percent) -> Int? {
  missing = shortfall(points, deliveries, target)
  if missing <= 0 { return 0 }

  // A perfect delivery makes up only what it earns above the target.
  gain = full_points - target.units * points_per_hundredth
  if gain == 0 { none } else { missing.ceil_div(gain) }
}
