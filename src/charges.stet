// The cancellations that are charged to one promise. They're kept by date with running totals,
// since every receipt asks about them.
import time { Date }
import ./records { Cancellation, Quantity }

data Step { date: Date, units: Quantity, total: Int }

pub type Charges { steps: List<Step> }

pub fn Charges.of(rows: [Cancellation]) -> Charges {
  var steps = List<Step>(), total = 0
  for row in rows.sorted_by(row => (row.date, row.quantity)) {
    total += row.quantity
    steps.push(Step { date: row.date, units: row.quantity, total })
  }

  Charges { steps }
}

pub fn Charges.total(self) -> Int { @steps.last()?.total else 0 }

// The units of the rows that are dated before `day`.
pub fn Charges.before(self, day: Date) -> Int {
  count = @steps.partition_point(step => step.date < day)
  if count == 0 { 0 } else { @steps[count - 1].total }
}
