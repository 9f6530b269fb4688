// Tells the cancelled units that are excused from those that are charged to the supplier.
import time { Date }
import ./matching { Commitment, Units }
import ./records { Cancellation, Promise, Quantity }

fn is_excused(row: Cancellation, due: Date) -> Bool { row.cause is :buyer and row.date <= due }

// `rows` are the cancellations of this promise.
fn excused_units(owed: Commitment, rows: [Cancellation]) -> Units {
  rows.sum(row => if is_excused(row, owed.due.on_time_by) { Int(row.quantity) } else { 0 })
}

// Takes the excused units off each promise, and drops those that have nothing left.
pub fn apply_cancellations(
  take promised: List<Commitment>,
  cancellations: [Cancellation],
) -> List<Commitment> {
  by_promise = cancellations.group_by(row => row.promise_id())
  var kept = List<Commitment>()
  for owed in take promised {
    rows = by_promise.get(owed.promise.id()) else []
    quantity = owed.promise.quantity - excused_units(owed, rows)
    if quantity == 0 { continue }
    kept.push(Commitment { ..owed, promise: Promise { ..owed.promise, quantity } })
  }

  kept
}

pub fn with_cancellations(
  promised: [Commitment],
  cancellations: [Cancellation],
) -> List<Commitment> {
  ids = Set.of(cancellations.map(row => row.promise_id()))
  promised.filter(owed => ids.has(owed.promise.id()))
}
