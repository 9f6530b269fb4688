// Tells the cancelled units that are excused from those that are charged to the supplier.
import time { Date }
import ./charges { Charges }
import ./matching { Commitment, Units }
import ./records { Cancellation, Promise, Quantity }

fn is_excused(row: Cancellation, due: Date) -> Bool { row.cause is :buyer and row.date <= due }

// `rows` are the cancellations of this promise.
fn excused_units(owed: Commitment, rows: [Cancellation]) -> Units {
  rows.sum(row => if is_excused(row, owed.due.on_time_by) { Int(row.quantity) } else { 0 })
}

fn charges_for(owed: Commitment, rows: [Cancellation]) -> Charges {
  Charges.of(rows.filter(row => not is_excused(row, owed.due.on_time_by)))
}

// Takes the excused units off each promise, charges it with the others, and drops the promises that
// have nothing left.
pub fn apply_cancellations(
  take promised: List<Commitment>,
  cancellations: [Cancellation],
) -> List<Commitment> {
  by_promise = cancellations.group_by(row => row.promise_id())
  var kept = List<Commitment>()
  for owed in take promised {
    rows = by_promise.get(owed.promise.id()) else []
    quantity = owed.promise.quantity - excused_units(owed, rows)
    if quantity == 0 { continue }
    charges = charges_for(owed, rows)
    kept.push(Commitment { ..owed, promise: Promise { ..owed.promise, quantity }, charges })
  }

  kept
}

pub fn with_cancellations(
  promised: [Commitment],
  cancellations: [Cancellation],
) -> List<Commitment> {
  ids = Set.of(cancellations.map(row => row.promise_id()))
  promised.filter(owed => ids.has(owed.promise.id()))
}
