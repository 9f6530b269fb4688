// Measures how complete, punctual and defect-free a delivery was, and weighs those into points.
import ./matching { Delivery, punctual_units }
import ./rating { Hundredths, Percent, full_points, points_per_hundredth }
import ./records { Units }

pub type Weight = Int where 0 <= it <= 100, "has to be from 0 to 100"

// How much each measure counts, in percent.
pub data Weights { complete: Weight = 30, punctual: Weight = 40, defect_free: Weight = 30 }
  where complete + punctual + defect_free == 100, "the weights have to add up to 100"

pub data Measures {
  complete: Percent,     // good units, of those that were promised
  punctual: Percent,     // good units that arrived by the due date, of those that were promised
  defect_free: Percent,  // good units, of those that arrived
}

// A share in hundredths of a percent, rounded down.
pub spec fn exact_share(part: Int, whole: Int) -> Int {
  if whole <= 0 { 0 } else { part * 10_000 / whole }
}

// The points that the rules give a delivery.
pub spec fn points_for(delivery: Delivery, weights: Weights) -> Int {
  promised = delivery.commitment.promise.quantity
  arrived = delivery.accepted + delivery.fills.sum(fill => fill.rejected)
  weights.complete * exact_share(delivery.accepted, promised)
    + weights.punctual * exact_share(punctual_units(delivery), promised)
    + weights.defect_free * exact_share(delivery.accepted, arrived)
}

// The totals that the rules give each measure, in hundredths of a percent.
pub spec fn complete_total(deliveries: [Delivery]) -> Int {
  deliveries.sum(one => exact_share(one.accepted, one.commitment.promise.quantity))
}

pub spec fn punctual_total(deliveries: [Delivery]) -> Int {
  deliveries.sum(one => exact_share(punctual_units(one), one.commitment.promise.quantity))
}

pub spec fn defect_free_total(deliveries: [Delivery]) -> Int {
  deliveries.sum(
    one => exact_share(one.accepted, one.accepted + one.fills.sum(fill => fill.rejected))
  )
}

// The points that the rules give the weakest measure, which is the one with the smallest total.
pub spec fn weakest_points_for(deliveries: [Delivery]) -> Int {
  100 * min(
    min(complete_total(deliveries), punctual_total(deliveries)),
    defect_free_total(deliveries),
  )
}

// The figures are the averages of the deliveries' measures, rounded down.
pub spec fn are_averages(figures: Measures?, deliveries: [Delivery]) -> Bool {
  shown = figures else return deliveries.size == 0
  deliveries.size > 0
    and shown.complete.units == complete_total(deliveries) / deliveries.size
    and shown.punctual.units == punctual_total(deliveries) / deliveries.size
    and shown.defect_free.units == defect_free_total(deliveries) / deliveries.size
}

// If nothing arrived, all three are 0, so that shipping nothing never beats shipping something.
pub fn measure(delivery: Delivery) -> Measures {
  claim result.complete.units
    == exact_share(delivery.accepted, delivery.commitment.promise.quantity)
  claim result.punctual.units
    == exact_share(punctual_units(delivery), delivery.commitment.promise.quantity)
  claim result.defect_free.units
    == exact_share(delivery.accepted, delivery.accepted + delivery.fills.sum(fill => fill.rejected))

  promised = delivery.commitment.promise.quantity
  Measures {
    complete: share(delivery.accepted, promised),
    punctual: share(delivery.on_time(), promised),
    defect_free: share(delivery.accepted, delivery.accepted + delivery.rejected()),
  }
}

// It's rounded down, so that one bad unit in a million still isn't perfect.
fn share(part: Units, whole: Units) -> Percent {
  require part <= whole
  claim (result == 100) == (part == whole and whole > 0)
  claim result.units == exact_share(part, whole)

  if whole == 0 { return 0 }
  Hundredths.units(part.mul_div(10_000, whole, :floor) else panic("a share is at most 100%"))
}

pub fn Weights.points(self, measures: Measures) -> Int {
  claim 0 <= result <= full_points
  claim if measures == Measures { complete: 100, punctual: 100, defect_free: 100 } {
    result == full_points
  }

  @complete * measures.complete.units
    + @punctual * measures.punctual.units
    + @defect_free * measures.defect_free.units
}

// Each delivery counts the same, since units of different items can't be compared.
pub fn average(measured: [Measures]) -> Measures? {
  if measured.is_empty() { return none }
  Measures {
    complete: measured.sum(one => one.complete).div(measured.size, :floor),
    punctual: measured.sum(one => one.punctual).div(measured.size, :floor),
    defect_free: measured.sum(one => one.defect_free).div(measured.size, :floor),
  }
}

// The points that the deliveries would earn if all the weight were on their weakest measure. An
// average won't do, since it's rounded, and the number of deliveries to reach the floor is exact.
pub fn weakest_points(measured: [Measures]) -> Int {
  complete = measured.sum(one => one.complete.units)
  punctual = measured.sum(one => one.punctual.units)
  defect_free = measured.sum(one => one.defect_free.units)
  min(min(complete, punctual), defect_free) * points_per_hundredth
}
