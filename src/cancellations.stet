// Tells the cancelled units that are excused from those that are charged to the supplier.
part rules/cancellations

import time { Date }
import ./charges { Charges }
import ./matching { Commitment, Delivery }
import ./records { Cancellation, Promise, PromiseId, Units }

// What became of one promise's cancelled units.
pub data Cancelled {
  commitment: Commitment,  // as it was before any were cancelled
  excused: Units,
  charged: Units,
  had_come: Units,  // in charged rows, but delivered all the same
}

fn is_excused(row: Cancellation, due: Date) -> Bool { row.cause is :buyer and row.date <= due }

// `rows` are the cancellations of this promise.
fn excused_units(owed: Commitment, rows: [Cancellation]) -> Units {
  rows.sum(row => if is_excused(row, owed.due.on_time_by) { Int(row.quantity) } else { 0 })
}

fn charges_for(owed: Commitment, rows: [Cancellation]) -> Charges {
  claim every day: Date {
    result.units_before(day) == charged_before(day, owed.due.on_time_by, rows)
  }

  claim result.units_through(owed.due.on_time_by) == charged_by_due_date(owed.due.on_time_by, rows)

  Charges.of(rows.filter(row => not is_excused(row, owed.due.on_time_by)))
}

// Takes the excused units off each promise, charges it with the others, and drops the promises that
// have nothing left.
pub fn apply_cancellations(
  take promised: List<Commitment>,
  cancellations: [Cancellation],
) -> List<Commitment> {
  proved require promised.all_distinct(owed => owed.promise.id())
  proved require every owed in promised { has_right_charges(owed, []) }
  claim result.all_distinct(owed => owed.promise.id())
  claim every owed in result { has_right_charges(owed, cancellations) }
  claim every owed in result {
    any first in old promised { differs_only_by_cancellations(owed, first, cancellations) }
  }

  claim every first in old promised {
    units_left(first.promise, first.due.on_time_by, cancellations) == 0
      or any owed in result { owed.promise.id() == first.promise.id() }
  }

  if cancellations.is_empty() { return promised }  // This saves copying them all.
  by_promise = cancellations.group_by(row => row.promise_id())
  var kept = List<Commitment>()
  for at, owed in promised {
    invariant kept.all_distinct(one => one.promise.id())
    invariant every one in kept { has_right_charges(one, cancellations) }
    invariant every one in kept {
      any first in promised[..at] { differs_only_by_cancellations(one, first, cancellations) }
    }

    invariant every first in promised[..at] {
      units_left(first.promise, first.due.on_time_by, cancellations) == 0
        or any one in kept { one.promise.id() == first.promise.id() }
    }

    rows = by_promise.get(owed.promise.id()) else []
    prove rows == cancellations.filter(row => row.promise_id() == owed.promise.id())
    quantity = owed.promise.quantity - excused_units(owed, rows)
    prove quantity == units_left(owed.promise, owed.due.on_time_by, cancellations)
    if quantity == 0 { continue }
    charges = charges_for(owed, rows)
    kept.push(Commitment { ..owed, promise: Promise { ..owed.promise, quantity }, charges })
  }

  kept
}

// The promises that have any cancellation, unchanged.
pub fn select_cancelled(promised: [Commitment], cancellations: [Cancellation]) -> List<Commitment> {
  ids = Set.of(cancellations.map(row => row.promise_id()))
  promised.filter(owed => ids.has(owed.promise.id()))
}

// Has a row for each promise in `cancelled`, by supplier, order, line and installment.
pub fn cancelled_units(
  cancelled: [Commitment],
  cancellations: [Cancellation],
  deliveries: [Delivery],
) -> List<Cancelled> {
  by_promise = cancellations.group_by(row => row.promise_id())
  var charged_by_promise = Map<PromiseId, Units>()
  for delivery in deliveries {
    if delivery.charged() > 0 {
      charged_by_promise[delivery.commitment.promise.id()] = delivery.charged()
    }
  }

  cancelled.sorted_by(owed => owed.place_in_list()).map(owed => {
    rows = by_promise.get(owed.promise.id()) else panic("the promise has cancellations")
    charged = charged_by_promise.get(owed.promise.id()) else 0
    Cancelled {
      commitment: owed,
      excused: excused_units(owed, rows),
      charged,
      had_come: charges_for(owed, rows).total() - charged,
    }
  })
}
