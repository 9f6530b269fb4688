// Short ways to write records in tests, and to review them. Unless a test says otherwise, they're
// about bolts on line 1 of order A, from Acme.
import time { Date }
import ./rating { Minimum, Standards }
import ./records { Cancellation, DateChange, OrderLine, Party, Promise, Quantity, Receipt, Records }
import ./report
import ./scorecard { Period, Review, Scorecard, Terms }

// Day 1 is 2026-10-01.
pub fn day(number: Int) -> Date {
  Date { year: 2026, month: 10, day: 1 }.plus_days(number - 1) else panic("that's a near date")
}

pub fn ordered(
  quantity: Quantity,
  order: Str = "A",
  line: Int = 1,
  supplier: Str = "Acme",
  item: Str = "bolt",
) -> OrderLine {
  OrderLine { order, line, supplier, item, quantity }
}

pub fn promised(
  quantity: Quantity,
  for_day: Int,
  order: Str = "A",
  line: Int = 1,
  installment: Int = 1,
) -> Promise {
  Promise { order, line, installment, quantity, date: day(for_day) }
}

pub fn moved(asked_by: Party, on_day: Int, to_day: Int, installment: Int = 1) -> DateChange {
  DateChange {
    order: "A",
    line: 1,
    installment,
    asked_by,
    asked_on: day(on_day),
    new_date: day(to_day),
  }
}

pub fn received(
  receipt: Str,
  quantity: Quantity,
  on_day: Int,
  order: Str = "A",
  item: Str = "bolt",
) -> Receipt {
  Receipt { receipt, date: day(on_day), order, item, quantity }
}

pub fn cancelled(
  cause: Party,
  quantity: Quantity,
  on_day: Int,
  installment: Int = 1,
) -> Cancellation {
  Cancellation { order: "A", line: 1, installment, cause, date: day(on_day), quantity }
}

// Ten bolts were promised for day 10, and came on day 20.
pub fn came_late(changes: List<DateChange> = []) -> Records {
  Records {
    lines: [ordered(10)],
    promises: [promised(10, 10)],
    changes,
    receipts: [received("R1", 10, 20)],
  }
}

// Adds an order for ten bolts on day 10, of which `arrived` came on that day.
pub fn add_order(edit loaded: Records, order: Str, supplier: Str, arrived: Int) {
  loaded.lines.push(ordered(10, order, supplier: supplier))
  loaded.promises.push(promised(10, 10, order))
  if arrived > 0 {
    loaded.receipts.push(received("R{order}", arrived, 10, order))
  }
}

pub fn over_days(first: Int, last: Int, minimum: Minimum = 1) -> Terms {
  Terms {
    period: Period { first: day(first), last: day(last) },
    standards: Standards { minimum_deliveries: minimum },
  }
}

pub const quarter = over_days(1, 92)

pub fn reviewed(loaded: Records, terms: Terms = quarter) -> Review {
  scorecard.review(loaded, terms)
}

pub fn only_card(loaded: Records, terms: Terms = quarter) -> Scorecard {
  [card] = reviewed(loaded, terms).scorecards else panic("the test has one supplier")
  card
}

// The rows of the printed trace for the receipts that had come by `last`.
pub fn trace_through(last: Date, found: Review) -> List<Text> {
  rows = report.trace_table(found.traced).lines().map(row => Text(row))
  rows[1..].filter(row => row.split(',').list()[1] <= "{last}")
}
