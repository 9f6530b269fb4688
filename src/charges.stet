// The cancellations that are charged to one promise. They're kept by date with running totals,
// since every receipt asks about them.
import time { Date }
import ./records { Cancellation, Quantity }

data Step { date: Date, units: Quantity, total: Int }

pub type Charges { steps: List<Step> }
  claim is_running_total(@steps)

spec fn is_running_total(steps: [Step]) -> Bool {
  every at, step in steps {
    step.total == steps[..at + 1].sum(done => Int(done.units))
      and every earlier in steps[..at] { earlier.date <= step.date }
  }
}

// The units of the rows that are dated before `day`.
pub spec fn Charges.units_before(self, day: Date) -> Int {
  claim result >= 0

  @steps.sum(step => if step.date < day { Int(step.units) } else { 0 })
}

// The units of the rows that are dated on or before `day`.
pub spec fn Charges.units_through(self, day: Date) -> Int {
  claim result >= 0

  @steps.sum(step => if step.date <= day { Int(step.units) } else { 0 })
}

pub proof fn charges_only_grow(charges: Charges, day: Date, later: Date) {
  about charges.units_before(day), charges.units_before(later)
  claim if day <= later { charges.units_before(day) <= charges.units_before(later) }
}

pub fn Charges.of(rows: [Cancellation]) -> Charges {
  claim every day: Date {
    result.units_before(day) == rows.sum(row => if row.date < day { Int(row.quantity) } else { 0 })
  }

  claim every day: Date {
    result.units_through(day)
      == rows.sum(row => if row.date <= day { Int(row.quantity) } else { 0 })
  }

  var steps = List<Step>(), total = 0
  by_date = rows.sorted_by(row => (row.date, row.quantity))
  for at, row in by_date {
    invariant is_running_total(steps) and total == steps.sum(step => Int(step.units))
    invariant steps.size == at and every i, step in steps {
      step.date == by_date[i].date and step.units == by_date[i].quantity
    }

    invariant every day: Date {
      steps.sum(step => if step.date < day { Int(step.units) } else { 0 })
        == by_date[..at].sum(done => if done.date < day { Int(done.quantity) } else { 0 })
    }

    invariant every day: Date {
      steps.sum(step => if step.date <= day { Int(step.units) } else { 0 })
        == by_date[..at].sum(done => if done.date <= day { Int(done.quantity) } else { 0 })
    }

    total += row.quantity
    steps.push(Step { date: row.date, units: row.quantity, total })
  }

  Charges { steps }
}

pub fn Charges.total(self) -> Int { @steps.last()?.total else 0 }

pub fn Charges.before(self, day: Date) -> Int {
  claim result == @units_before(day)

  count = @steps.partition_point(step => step.date < day)
  if count == 0 { 0 } else { @steps[count - 1].total }
}

pub fn Charges.through(self, day: Date) -> Int {
  claim result == @units_through(day)

  count = @steps.partition_point(step => step.date <= day)
  if count == 0 { 0 } else { @steps[count - 1].total }
}
