// What the buyer's postponements do to receipts and periods. schedule.tests has the cases of how a
// due date is worked out.
import time { Date }
import server/scenarios
import ./command { Rows, at_quarter_end, printed, run_on }
import ./generator {
  Cut, Owed, Truck, last_day, promises_of_one_item, records_of, terms_with, trucks_of_one_item,
}
import ./helpers {
  came_late, day, moved, only_card, ordered, over_days, promised, received, reviewed,
}
import ./model { deadline_of, run_dock }
import ./rating { Tally, full_points }
import ./records { Quantity, Records, Rejection }
import ./report
import ./scorecard { Period, Review, Terms, review }

test "the same late delivery is excused by the buyer's date, and not by the supplier's" {
  expect only_card(came_late()).tally.score() == 60
  expect only_card(came_late([moved(:supplier, 2, 20)])) == only_card(came_late())
  expect only_card(came_late([moved(:buyer, 2, 20)])).rating == :preferred
}

test "a delivery counts in the period when it's wanted, which only the buyer can move" {
  expect only_card(came_late(), over_days(10, 10)).tally.deliveries == 1
  expect only_card(came_late(), each(over_days(1, 9), over_days(11, 30))).tally.deliveries == 0
  expect only_card(came_late([moved(:supplier, 2, 99)])).tally.deliveries == 1
  expect only_card(came_late([moved(:buyer, each(2, 15), 99)])).tally.deliveries == 0
}

test "a postponed promise doesn't take the receipt of one that's due before it" {
  loaded = Records {
    lines: [ordered(20)],
    promises: [promised(10, 10), promised(10, 20, installment: 2)],
    changes: [moved(:buyer, each(2, 15), 99)],
    receipts: [received("R1", 10, 20)],
  }

  expect only_card(loaded).tally
    == Tally { deliveries: 1, points: full_points, weakest_points: full_points }
}

// Ten bolts were promised for day 10, and `arrived` came then. Ten more were promised for day 20,
// and came then. On day 15, the buyer postponed the first ten to day 30.
fn postponed_afterward(arrived: Quantity) -> Records {
  Records {
    lines: [ordered(20)],
    promises: [promised(10, 10), promised(10, 20, installment: 2)],
    changes: [moved(:buyer, 15, 30)],
    receipts: [received("R1", arrived, 10), received("R2", 10, 20)],
  }
}

fn punctual_by_installment(loaded: Records) -> List<(Int, Int)> {
  reviewed(loaded).traced.deliveries
    .map(delivery => (delivery.commitment.promise.installment, Int(delivery.on_time())))
    .sorted()
}

test "postponing a promise that was already met changes nothing" {
  loaded = postponed_afterward(10)
  terms = over_days(1, each(10, 92))
  expect punctual_by_installment(loaded) == [(1, 10), (2, 10)]
  expect review(loaded, terms) == review(Records { ..loaded, changes: [] }, terms)
}

test "a promise that was short keeps its punctual units when it's postponed past the next" {
  rejected = Records {
    ..postponed_afterward(10),
    rejections: [Rejection { receipt: "R1", quantity: 1 }],
  }

  expect punctual_by_installment(each(postponed_afterward(9), rejected)) == [(1, 9), (2, 10)]
}

test "a promise that came on time stays punctual while an earlier one is put off" {
  loaded = Records {
    lines: [ordered(30)],
    promises: [
      promised(10, 10),
      promised(10, 20, installment: 2),
      promised(10, 30, installment: 3),
    ],
    changes: [moved(:buyer, 12, 40), moved(:buyer, 25, 50, installment: 2)],
    receipts: [received("R1", 10, 20), received("R2", 10, 30), received("R3", 10, 40)],
  }

  expect punctual_by_installment(loaded) == [(1, 0), (2, 10), (3, 10)]
}

test "a late postponement is judged even if what's due is more than an Int holds" {
  most = Int.max_value()
  loaded = Records {
    lines: [ordered(most), ordered(most, line: 2)],
    promises: [promised(most, 10), promised(most, 10, line: 2)],
    changes: [moved(:buyer, 15, 99)],
    receipts: [received("R1", most, 10)],
  }

  expect only_card(loaded).tally
    == Tally { deliveries: 1, points: full_points, weakest_points: full_points }
}

test "deliveries that we postponed past the period are listed, even with --worst 0" with scenarios {
  at_quarter_end(() => {
    good = [1, 2, 3, 4].map(n => "G{n}")
    lines: List<Text> = ["A,1,Acme,bolt,100", "B,1,Acme,nut,200"]
    promises: List<Text> = ["A,1,1,100,2026-12-01", "B,1,1,100,2026-12-20", "B,1,2,100,2027-01-20"]
    spare: List<Text> = ["R9,2026-11-03,G1,bolt,5"]
    outcome = run_on("--worst 0", Rows {
      lines: good.map(order => "{order},1,Acme,bolt,100") + lines,
      promises: good.map(order => "{order},1,1,100,2026-11-02") + promises,
      receipts: good.map(order => "R{order},2026-11-02,{order},bolt,100") + spare,
      cancellations: ["B,1,1,supplier,2026-12-22,100"],
      changes: [
        "A,1,1,buyer,2026-11-20,2062-12-08", "A,1,1,buyer,2026-11-21,2026-12-08",
        "B,1,1,buyer,2026-12-21,2027-01-05", "B,1,2,buyer,2026-12-21,2027-02-05",
      ],
    })

    expect outcome == printed("""
      Deliveries due from 2026-10-01 to 2026-12-31

      Supplier  Rating   Deliveries   Score  Complete  Punctual  Defect-free  To move up
      Acme      unrated           4  100.00   100.00%   100.00%      100.00%  1 perfect delivery

      Cancelled units
      Supplier  Order  Line  Item  Excused  Charged  Had come
      Acme      B      1/1   nut         0      100         0

      Postponed past the period
      Supplier  Order  Line  Item  Promised    Wanted
      Acme      A      1/1   bolt  2026-12-01  2062-12-08
      Acme      B      1/1   nut   2026-12-20  2027-01-05

      Units that went to no order line
      Receipt  Date        Order  Item  Units  Why
      R9       2026-11-03  G1     bolt      5  more than was ordered
      """)
  })
}

test "after a skipped truck, a late postponement moves one that came on time out of the period"
    with scenarios {
  at_quarter_end(() => {
    outcome = run_on("--minimum 1 --worst 0", Rows {
      lines: ["A,1,Acme,bolt,100", "B,1,Borg,bolt,200"],
      promises: ["A,1,1,100,2026-12-01", "B,1,1,100,2026-11-24", "B,1,2,100,2026-12-01"],
      receipts: ["R1,2026-12-01,A,bolt,100", "R2,2026-12-01,B,bolt,100"],
      cancellations: ["B,1,1,supplier,2026-11-24,100"],
      changes: ["A,1,1,buyer,2026-12-05,2027-01-10", "B,1,2,buyer,2026-12-05,2027-01-10"],
    })

    expect outcome == printed("""
      Deliveries due from 2026-10-01 to 2026-12-31

      Supplier  Rating        Deliveries   Score  Complete  Punctual  Defect-free  To move up
      Acme      preferred              1  100.00   100.00%   100.00%      100.00%  -
      Borg      on probation           1    0.00     0.00%     0.00%        0.00%  4 perfect deliveries

      Cancelled units
      Supplier  Order  Line  Item  Excused  Charged  Had come
      Borg      B      1/1   bolt        0      100         0

      Postponed past the period
      Supplier  Order  Line  Item  Promised    Wanted
      Borg      B      1/2   bolt  2026-12-01  2027-01-10
      """)
  })
}

test "a supplier that ships each promise on its due date loses no points" (owed: List<Owed>) {
  trucks = owed.map(one => Truck {
    order: one.order,
    line: one.line,
    quantity: one.quantity,
    defects: 0,
    day: deadline_of(one),
  })

  for card in review(records_of(owed, trucks), terms_with(1)).scorecards {
    expect card.tally.points == card.tally.deliveries * 1_000_000
  }
}

fn punctual_by_due_date(owed: [Owed], trucks: [Truck]) -> Map<Date, Int> {
  var punctual = Map<Date, Int>()
  for delivery in review(records_of(owed, trucks), terms_with(1)).traced.deliveries {
    punctual.get_or_insert(delivery.commitment.due.on_time_by, 0) += delivery.on_time()
  }

  punctual
}

// Promises that are due on the same day are counted together, since either may have been meant.
test "postponements after the due date cost no punctual unit" (
  drawn: List<Owed>,
  trucks: List<Truck>,
) {
  owed = promises_of_one_item(drawn)
  came = trucks_of_one_item(trucks)
  in_time = owed.map(one => Owed {
    ..one,
    moves: one.moves.filter(move => move.on_day <= deadline_of(one)),
  })

  punctual = punctual_by_due_date(owed, came)
  for date, units in punctual_by_due_date(in_time, came) {
    expect punctual.get(date) is some(kept) and kept >= units
  }
}

// The rows of one of the printed report's tables, with single spaces.
fn printed_rows(title: Str, found: Review, period: Period) -> List<Text> {
  printed = report.scorecards(found, period, 0)
  (_, some(rest)) = printed.cut_text("\n{title}\n") else return []
  rows = rest.cut_text("\n\n").0.lines()
  expect rows.size > 1
  rows[1..].map(row => row.words().list().join(" "))
}

test "each delivery that was promised by the period's end is counted or listed as postponed" (
  owed: List<Owed>,
  trucks: List<Truck>,
  cuts: List<Cut>,
) {
  period = Period { first: day(1), last: day(last_day) }
  found = review(records_of(owed, trucks, cuts), Terms { period })
  accounts = run_dock(owed, trucks, cuts).accounts.filter(account => account.owed.day <= last_day)
  listed = printed_rows("Postponed past the period", found, period)
  expect found.scorecards.sum(card => card.tally.deliveries) + listed.size == accounts.size

  // The list is the same whenever the period begins.
  expected = accounts
    .filter(account => account.wanted > last_day)
    .sorted_by(
      one => (one.owed.order.supplier, one.owed.order.name, one.owed.line.number, one.installment)
    )
    .map(account => {
      one = account.owed
      place = "{one.order.supplier} {one.order.name} {one.line.number}/{account.installment}"
      "{place} {one.line.item} {day(one.day)} {day(account.wanted)}"
    })

  last_only = Period { ..period, first: period.last }
  shorter = review(records_of(owed, trucks, cuts), Terms { period: last_only })
  expect listed == expected
    and printed_rows("Postponed past the period", shorter, last_only) == expected
}
