// What the buyer's postponements do to receipts and periods. schedule.tests has the cases of how a
// due date is worked out.
import time { Date }
import ./generator {
  Cut, Owed, Truck, last_day, promises_of_one_item, records_of, terms_with, trucks_of_one_item,
}
import ./helpers { day }
import ./model { deadline_of, run_dock }
import ./report
import ./scorecard { Period, Review, Terms, review }

test "a supplier that ships each promise on its due date loses no points" (owed: List<Owed>) {
  trucks = owed.map(one => Truck {
    order: one.order,
    line: one.line,
    quantity: one.quantity,
    defects: 0,
    day: deadline_of(one),
  })

  for card in review(records_of(owed, trucks), terms_with(1)).scorecards {
    expect card.tally.points == card.tally.deliveries * 1_000_000
  }
}

fn punctual_by_due_date(owed: [Owed], trucks: [Truck]) -> Map<Date, Int> {
  var punctual = Map<Date, Int>()
  for delivery in review(records_of(owed, trucks), terms_with(1)).traced.deliveries {
    punctual.get_or_insert(delivery.commitment.due.on_time_by, 0) += delivery.on_time()
  }

  punctual
}

// Promises that are due on the same day are counted together, since either may have been meant.
test "postponements after the due date cost no punctual unit" (
  drawn: List<Owed>,
  trucks: List<Truck>,
) {
  owed = promises_of_one_item(drawn)
  came = trucks_of_one_item(trucks)
  in_time = owed.map(one => Owed {
    ..one,
    moves: one.moves.filter(move => move.on_day <= deadline_of(one)),
  })

  punctual = punctual_by_due_date(owed, came)
  for date, units in punctual_by_due_date(in_time, came) {
    expect punctual.get(date) is some(kept) and kept >= units
  }
}

// The rows of one of the printed report's tables, with single spaces.
fn printed_rows(title: Str, found: Review, period: Period) -> List<Text> {
  printed = report.scorecards(found, period, 0)
  (_, some(rest)) = printed.cut_text("\n{title}\n") else return []
  rows = rest.cut_text("\n\n").0.lines()
  expect rows.size > 1
  rows[1..].map(row => row.words().list().join(" "))
}

test "each delivery that was promised by the period's end is counted or listed as postponed" (
  owed: List<Owed>,
  trucks: List<Truck>,
  cuts: List<Cut>,
) {
  period = Period { first: day(1), last: day(last_day) }
  found = review(records_of(owed, trucks, cuts), Terms { period })
  accounts = run_dock(owed, trucks, cuts).accounts.filter(account => account.owed.day <= last_day)
  listed = printed_rows("Postponed past the period", found, period)
  expect found.scorecards.sum(card => card.tally.deliveries) + listed.size == accounts.size

  // The list is the same whenever the period begins.
  expected = accounts
    .filter(account => account.wanted > last_day)
    .sorted_by(
      one => (one.owed.order.supplier, one.owed.order.name, one.owed.line.number, one.installment)
    )
    .map(account => {
      one = account.owed
      place = "{one.order.supplier} {one.order.name} {one.line.number}/{account.installment}"
      "{place} {one.line.item} {day(one.day)} {day(account.wanted)}"
    })

  last_only = Period { ..period, first: period.last }
  shorter = review(records_of(owed, trucks, cuts), Terms { period: last_only })
  expect listed == expected
    and printed_rows("Postponed past the period", shorter, last_only) == expected
}
