// What cancellations do to a promise, in terms of the rows that were loaded.
part of cancellations

pub spec fn rows_for(promise: PromiseId, cancellations: [Cancellation]) -> [Cancellation] {
  cancellations.filter(row => row.promise_id() == promise)
}

// Only what the buyer cancelled for its own reasons, by the due date, comes off a promise.
pub spec fn units_left(promise: Promise, due: Date, cancellations: [Cancellation]) -> Int {
  promise.quantity
    - rows_for(promise.id(), cancellations)
      .sum(row => if row.cause is :buyer and row.date <= due { Int(row.quantity) } else { 0 })
}

// The units of the other rows that are dated before `day`.
pub spec fn charged_before(day: Date, due: Date, rows: [Cancellation]) -> Int {
  rows.sum(row => if (row.cause is :supplier or row.date > due) and row.date < day {
    Int(row.quantity)
  } else {
    0
  })
}

pub spec fn charged_by_due_date(due: Date, rows: [Cancellation]) -> Int {
  rows.sum(row => if row.cause is :supplier and row.date <= due { Int(row.quantity) } else { 0 })
}

pub spec fn has_right_charges(owed: Commitment, cancellations: [Cancellation]) -> Bool {
  due = owed.due.on_time_by
  rows = rows_for(owed.promise.id(), cancellations)
  owed.charges.units_through(due) == charged_by_due_date(due, rows) and every day: Date {
    owed.charges.units_before(day) == charged_before(day, due, rows)
  }
}

pub spec fn is_promise_less_excused(
  owed: Commitment,
  promise: Promise,
  cancellations: [Cancellation],
) -> Bool {
  owed.promise.id() == promise.id()
    and owed.promise.date == promise.date
    and owed.promise.quantity == units_left(promise, owed.due.on_time_by, cancellations)
}

// It has the first one's supplier, item and dates, and its promise less the excused units.
pub spec fn differs_only_by_cancellations(
  owed: Commitment,
  first: Commitment,
  cancellations: [Cancellation],
) -> Bool {
  is_promise_less_excused(owed, first.promise, cancellations)
    and (owed.supplier, owed.item, owed.due) == (first.supplier, first.item, first.due)
}
