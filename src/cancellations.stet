// Tells the cancelled units that are excused from those that are charged to the supplier.
import time { Date }
import ./charges { Charges }
import ./matching { Commitment, Delivery, Units }
import ./records { Cancellation, Promise, PromiseId }

// What became of one promise's cancelled units.
pub data Cancelled {
  commitment: Commitment,  // as it was before any were cancelled
  excused: Units,
  charged: Units,
  had_come: Units,  // in charged rows, but delivered all the same
}

fn is_excused(row: Cancellation, due: Date) -> Bool { row.cause is :buyer and row.date <= due }

// `rows` are the cancellations of this promise.
fn excused_units(owed: Commitment, rows: [Cancellation]) -> Units {
  rows.sum(row => if is_excused(row, owed.due.on_time_by) { Int(row.quantity) } else { 0 })
}

fn charges_for(owed: Commitment, rows: [Cancellation]) -> Charges {
  Charges.of(rows.filter(row => not is_excused(row, owed.due.on_time_by)))
}

// Takes the excused units off each promise, charges it with the others, and drops the promises that
// have nothing left.
pub fn apply_cancellations(
  take promised: List<Commitment>,
  cancellations: [Cancellation],
) -> List<Commitment> {
  if cancellations.is_empty() { return promised }  // This saves copying them all.
  by_promise = cancellations.group_by(row => row.promise_id())
  var kept = List<Commitment>()
  for owed in take promised {
    rows = by_promise.get(owed.promise.id()) else []
    quantity = owed.promise.quantity - excused_units(owed, rows)
    if quantity == 0 { continue }
    charges = charges_for(owed, rows)
    kept.push(Commitment { ..owed, promise: Promise { ..owed.promise, quantity }, charges })
  }

  kept
}

pub fn with_cancellations(
  promised: [Commitment],
  cancellations: [Cancellation],
) -> List<Commitment> {
  ids = Set.of(cancellations.map(row => row.promise_id()))
  promised.filter(owed => ids.has(owed.promise.id()))
}

// Has a row for each promise in `cancelled`, by supplier, order, line and installment.
pub fn cancelled_units(
  cancelled: [Commitment],
  cancellations: [Cancellation],
  deliveries: [Delivery],
) -> List<Cancelled> {
  by_promise = cancellations.group_by(row => row.promise_id())
  var charged_by_promise = Map<PromiseId, Units>()
  for delivery in deliveries {
    if delivery.charged() > 0 {
      charged_by_promise[delivery.commitment.promise.id()] = delivery.charged()
    }
  }

  cancelled
    .sorted_by(
      owed => (
        owed.supplier[..],
        owed.promise.order[..],
        owed.promise.line,
        owed.promise.installment,
      )
    )
    .map(owed => {
      rows = by_promise.get(owed.promise.id()) else panic("the promise has cancellations")
      charged = charged_by_promise.get(owed.promise.id()) else 0
      Cancelled {
        commitment: owed,
        excused: excused_units(owed, rows),
        charged,
        had_come: charges_for(owed, rows).total() - charged,
      }
    })
}
