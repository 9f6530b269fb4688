// Divides one receipt's units among the open promises that it reaches.
import ./records { Units }

// An open promise, by its position among the deliveries. `room` is the good units that would make
// it full. The `firm` ones weren't cancelled by the due date, and the rest are waiting units.
pub data Opening { at: Int, room: Units, firm: Units } where firm <= room

// Which of a promise's open units count: those that are firm, or all, with the waiting ones.
pub type Tier = firm | all

pub fn Opening.room_in(self, tier: Tier) -> Units {
  if tier is :firm { @firm } else { @room }
}

// The claims use this in place of `room_in`, so that a slip in one isn't in both.
pub spec fn Opening.units_in(self, tier: Tier) -> Int {
  if tier is :firm { @firm } else { @room }
}

pub spec fn firm_total(openings: [Opening]) -> Int { openings.sum(one => Int(one.firm)) }

pub spec fn room_total(openings: [Opening]) -> Int { openings.sum(one => Int(one.room)) }

pub spec fn total_in(tier: Tier, openings: [Opening]) -> Int {
  if tier is :firm { firm_total(openings) } else { room_total(openings) }
}

// An opening takes a unit only once those before it have their units in `tier`. It takes any other
// only once all have those, and the ones before it are full.
pub spec fn takes_in_turn(openings: [Opening], taken: [Units], units: Int, tier: Tier) -> Bool {
  taken.size == openings.size and every second, part in taken {
    is_past_tier = part > openings[second].units_in(tier)
    part <= openings[second].room
      and (not is_past_tier
        or (total_in(tier, openings) < units and room_total(openings[..second]) < units))
      and every first, other in openings {
        (if is_past_tier or (part > 0 and first < second) { taken[first] >= other.units_in(tier) })
          and if is_past_tier and first < second { taken[first] == other.room }
      }
  }
}

// What each of the openings takes of `units` good ones. All their units in `tier` are filled in
// turn, and only then the rest.
pub fn portions(openings: [Opening], units: Units, tier: Tier) -> List<Units> {
  claim takes_in_turn(openings, result, units, tier)
  claim result.sum() == min(units, room_total(openings))
  claim result.sum() == units or every i, opening in openings { result[i] == opening.room }

  var taken = List<Units>(), left = units
  for at, opening in openings {
    invariant taken.size == at and left == units - taken.sum()
    invariant left == max(units - total_in(tier, openings[..at]), 0)
    invariant every i, part in taken {
      part <= openings[i].units_in(tier) and (left == 0 or part == openings[i].units_in(tier))
    }

    part = min(left, opening.room_in(tier))
    taken.push(part)
    left -= part
  }

  for at, opening in openings {
    invariant takes_in_turn(openings, taken, units, tier) and left == units - taken.sum()
    invariant left == max(
      units
        - total_in(tier, openings)
        - room_total(openings[..at])
        + total_in(tier, openings[..at]),
      0,
    )
    invariant left == 0 or every i, one in openings {
      taken[i] == if i < at { Int(one.room) } else { one.units_in(tier) }
    }

    part = min(left, opening.room - opening.room_in(tier))
    taken[at] += part
    left -= part
  }

  taken
}

// Shares out `rejected` units in proportion to `weights`. It's the running total that's rounded up,
// so that the shares add up exactly.
pub fn shares(rejected: Units, weights: [Units]) -> List<Units> {
  proved require weights.sum() > 0
  claim result.size == weights.size and result.sum() == rejected

  // Each share is less than one unit away from its exact proportion.
  claim every at, share in result {
    -weights.sum() < share * weights.sum() - rejected * weights[at] < weights.sum()
  }

  total = weights.sum(weight => Int(weight))
  var borne = List<Units>(), weighed = 0, shared = 0
  for at, weight in weights {
    invariant borne.size == at and shared == borne.sum() and weighed == weights[..at].sum()
    invariant (shared - 1) * total < rejected * weighed <= shared * total
    invariant every i, share in borne { -total < share * total - rejected * weights[i] < total }

    weighed += weight
    running = rejected.mul_div(weighed, total, :ceiling) else panic("the weights aren't all 0")
    borne.push(running - shared)
    shared = running
  }

  borne
}
