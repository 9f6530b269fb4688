import ./helpers { day, ordered, promised, received }
import ./matching { Commitment, trace_receipts }
import ./records { Quantity, Receipt, Rejection }
import ./schedule { Due }

// Measures a promise for day 10.
fn measured(quantity: Quantity, receipts: [Receipt], rejections: [Rejection] = []) -> Measures {
  due = Due { on_time_by: day(10), wanted_by: day(10) }
  commitment = Commitment { promise: promised(quantity, 10), supplier: "Acme", item: "bolt", due }
  measure(trace_receipts([ordered(quantity)], [commitment], receipts, rejections).deliveries[0])
}

fn percents(complete: Percent, punctual: Percent, defect_free: Percent) -> Measures {
  Measures { complete, punctual, defect_free }
}

test "an early or punctual delivery is perfect, and a late one isn't" {
  expect measured(10, [received("R1", 10, each(1, 10))]) == percents(100, 100, 100)
  expect measured(10, [received("R1", 10, 11)]) == percents(100, 0, 100)
}

test "a partial delivery earns its share" {
  expect measured(10, [received("R1", 6, 10), received("R2", 3, 11)]) == percents(90, 60, 100)
}

test "a rejected unit is a defect even once it's replaced" {
  receipts = [received("R1", 10, 10), received("R2", 2, 11)]
  expect measured(10, receipts, [Rejection { receipt: "R1", quantity: 2 }])
    == percents(100, 80, 83.33)
}

test "a delivery that never came earns nothing" { expect measured(10, []) == percents(0, 0, 0) }

test "one bad unit shows, however large the delivery" {
  most = Int.max_value()
  expect measured(most, [received("R1", most, 10)], [Rejection { receipt: "R1", quantity: 1 }])
    == percents(99.99, 99.99, 99.99)
}

test "each weight applies to its own measure" {
  weights = Weights { complete: 20, punctual: 30, defect_free: 50 }
  expect weights.points(percents(90, 60, 10)) == 410_000
}

test "averages are rounded down" {
  expect average([percents(100, 100, 0), percents(99.99, 50, 1)]) == percents(99.99, 75, 0.5)
  expect average([]) is none
}
