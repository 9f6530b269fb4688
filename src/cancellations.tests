// Excused and charged cancellations. Those that are charged by the due date have more tests in
// waiting_units.tests.
import server/scenarios
import ./command { Rows, at_quarter_end, printed, refusal, run_on, weekly_order }
import ./generator {
  Cut, Owed, Truck, promises_of_one_item, records_of, terms_with, trucks_of_one_item,
}
import ./helpers {
  cancelled, day, moved, only_card, ordered, over_days, promised, received, reviewed, trace_through,
}
import ./model { deadline_of }
import ./rating { Percent }
import ./records { Party, Records, Rejection }
import ./schedule { Due }
import ./scorecard { Review, review }

fn score(loaded: Records) -> Percent? { only_card(loaded).tally.score() }

// The third of 13 weekly trucks, for day 21, never came.
fn third_truck_skipped(cancellations: List<Cancellation>) -> Records {
  Records { ..weekly_order(first_day: 7, skipped: 3).records(), cancellations }
}

// Ten bolts were promised for day 10, and eight came then.
fn came_short(cancellations: List<Cancellation>) -> Records {
  Records {
    lines: [ordered(10)],
    promises: [promised(10, 10)],
    receipts: [received("R1", 8, 10)],
    cancellations,
  }
}

test "a truck that we call off in time is no delivery, and later ones meet their own promises" {
  expect score(third_truck_skipped([])) == 61.53
  card = only_card(third_truck_skipped([cancelled(:buyer, 100, 15, installment: 3)]))
  expect card.tally.deliveries == 12 and card.tally.score() == 100
}

test "only our own cancellation is excused, and only up to the due date" {
  expect score(came_short([cancelled(:buyer, 2, each(1, 10))])) == 100
  expect score(came_short([each(cancelled(:buyer, 2, 11), cancelled(:supplier, 2, 1))])) == 86
}

test "only a postponement that we asked for in time gives us longer to cancel" {
  loaded = came_short([cancelled(:buyer, 2, 20)])
  expect score(Records { ..loaded, changes: [moved(:buyer, 10, 20)] }) == 100
  unexcused = each(moved(:buyer, 11, 20), moved(:supplier, 5, 20))
  expect score(Records { ..loaded, changes: [unexcused] }) == 86
}

test "a supplier with nothing left keeps its card, and what it ships is surplus" {
  found = reviewed(came_short([cancelled(:buyer, 5, 2), cancelled(:buyer, 5, 2)]))
  expect found.scorecards.map(card => "{card.supplier} {card.tally.deliveries}") == ["Acme 0"]
  expect found.traced.unapplied.map(part => "{part.units} {part.reason.name}") == ["8 surplus"]
}

test "a truck that the supplier skipped costs it that delivery alone" {
  card = only_card(third_truck_skipped([cancelled(:supplier, 100, 21, installment: 3)]))
  expect card.tally.deliveries == 13 and card.tally.score() == 92.30
}

// Eight of the ten bolts for day 10 came early, and ten more are promised for day 30. A receipt of
// four, with one rejected, comes on `on_day`. Gives the good and rejected units of each promise.
pub fn units_after(cancellations: List<Cancellation>, on_day: Int) -> List<Text> {
  loaded = Records {
    lines: [ordered(20)],
    promises: [promised(10, 10), promised(10, 30, installment: 2)],
    receipts: [received("R1", 8, 9), received("R2", 4, on_day)],
    rejections: [Rejection { receipt: "R2", quantity: 1 }],
    cancellations,
  }

  reviewed(loaded).traced.deliveries.map(one => "{one.accepted}+{one.rejected()}")
}

test "units that are charged after the due date take receipts through the row's date" {
  expect units_after([cancelled(each(Party.all), 2, 11)], 10) == ["10+1", "1+0"]
  expect units_after([cancelled(each(Party.all), 2, 15)], 15) == ["10+1", "1+0"]
  expect units_after([cancelled(each(Party.all), 2, 15)], 16) == ["8+0", "3+1"]
}

test "each charged row counts from its own day, and the promise keeps what it has" {
  cancellations: List<Cancellation> = [cancelled(:buyer, 9, 20), cancelled(:supplier, 1, 12)]
  expect units_after(cancellations, 20) == ["9+1", "2+0"]
  expect units_after(cancellations, 21) == ["8+0", "3+1"]
}

test "a receipt for an order that was closed short is surplus, even if it's rejected" {
  var loaded = came_short([cancelled(:supplier, 2, 10)])
  loaded.receipts.push(received("R2", 2, 11))
  loaded.rejections.push(Rejection { receipt: "R2", quantity: each(1, 2) })
  expect score(loaded) == 86
  expect reviewed(loaded).traced.unapplied.map(part => "{part.units} {part.reason.name}")
    == ["2 surplus"]
}

test "cancellations are listed in the period of the due date, whenever the promise is wanted" {
  loaded = Records {
    ..came_short([cancelled(:buyer, each(2, 10), 1)]),
    changes: [moved(:buyer, 5, 20), moved(:buyer, 25, 40)],
  }

  expect reviewed(loaded, over_days(20, 20)).cancelled.size == 1
  expect reviewed(loaded, over_days(1, 19)).cancelled.is_empty()
    and reviewed(loaded, over_days(21, 92)).cancelled.is_empty()
}

// The second of five weekly trucks never came.
fn second_truck_skipped(cancellations: List<Text>) -> Rows {
  Rows { ..weekly_order("PO-1", weeks: 5, first_day: 5, skipped: 2), cancellations }
}

test "promises that we cancel whole and in time are no deliveries" with scenarios {
  at_quarter_end(() => {
    var rows = second_truck_skipped([
      "PO-2,1,1,buyer,2026-10-15,20", "PO-2,1,1,buyer,2026-10-15,20",
      "PO-1,1,2,buyer,2026-10-06,100",
    ])

    rows.lines.push("PO-2,1,Borg,cover,40")
    rows.promises.push("PO-2,1,1,40,2026-11-10")
    rows.receipts.push("R9,2026-11-10,PO-2,cover,40")
    outcome = run_on("", rows)
    expect outcome == printed("""
      Deliveries due from 2026-10-01 to 2026-12-31

      Supplier  Rating   Deliveries   Score  Complete  Punctual  Defect-free  To move up
      Acme      unrated           4  100.00   100.00%   100.00%      100.00%  1 perfect delivery
      Borg      unrated           0       -         -         -            -  5 perfect deliveries

      Cancelled units
      Supplier  Order  Line  Item   Excused  Charged  Had come
      Acme      PO-1   1/2   bolt       100        0         0
      Borg      PO-2   1/1   cover       40        0         0

      Units that went to no order line
      Receipt  Date        Order  Item   Units  Why
      R9       2026-11-10  PO-2   cover     40  more than was ordered
      """)
  })
}

test "a skipped truck is charged, and later trucks meet their own promises" with scenarios {
  at_quarter_end(() => {
    outcome = run_on("", second_truck_skipped(["PO-1,1,2,supplier,2026-10-12,100"]))
    expect outcome == printed("""
      Deliveries due from 2026-10-01 to 2026-12-31

      Supplier  Rating    Deliveries  Score  Complete  Punctual  Defect-free  To move up
      Acme      approved           5  80.00    80.00%    80.00%       80.00%  15 perfect deliveries

      Orders that hurt Acme most
        PO-1 cost 20.00 of the score
          line 1/2, 100 x bolt due 2026-10-12: 100 cancelled

      Cancelled units
      Supplier  Order  Line  Item  Excused  Charged  Had come
      Acme      PO-1   1/2   bolt        0      100         0
      """)
  })
}

test "a cancellation is excused up to the due date, as we postponed it" with scenarios {
  at_quarter_end(() => {
    outcome = run_on("--minimum 1", Rows {
      lines: [
        "PO-1,1,Acme,bolt,100", "PO-2,1,Borg,bolt,100", "PO-3,1,Cole,bolt,100",
        "PO-4,1,Dent,bolt,100",
      ],
      promises: [
        "PO-1,1,1,100,2026-10-10", "PO-2,1,1,100,2026-10-10", "PO-3,1,1,100,2026-10-10",
        "PO-4,1,1,100,2026-10-10",
      ],
      receipts: [
        "R1,2026-10-10,PO-1,bolt,80", "R2,2026-10-10,PO-2,bolt,80", "R3,2026-10-10,PO-3,bolt,80",
        "R4,2026-10-10,PO-4,bolt,80",
      ],
      cancellations: [
        "PO-1,1,1,buyer,2026-10-10,20", "PO-2,1,1,buyer,2026-10-11,20",
        "PO-3,1,1,buyer,2026-10-20,20", "PO-4,1,1,buyer,2026-10-15,20",
      ],
      changes: ["PO-3,1,1,buyer,2026-10-05,2026-10-20", "PO-4,1,1,supplier,2026-10-05,2026-10-20"],
    })

    expect outcome == printed("""
      Deliveries due from 2026-10-01 to 2026-12-31

      Supplier  Rating     Deliveries   Score  Complete  Punctual  Defect-free  To move up
      Acme      preferred           1  100.00   100.00%   100.00%      100.00%  -
      Cole      preferred           1  100.00   100.00%   100.00%      100.00%  -
      Borg      approved            1   86.00    80.00%    80.00%      100.00%  2 perfect deliveries
      Dent      approved            1   86.00    80.00%    80.00%      100.00%  2 perfect deliveries

      Orders that hurt Borg most
        PO-2 cost 14.00 of the score
          line 1/1, 100 x bolt due 2026-10-10: 20 cancelled

      Orders that hurt Dent most
        PO-4 cost 14.00 of the score
          line 1/1, 100 x bolt due 2026-10-10: 20 cancelled
            the supplier slipped to 2026-10-20

      Cancelled units
      Supplier  Order  Line  Item  Excused  Charged  Had come
      Acme      PO-1   1/1   bolt       20        0         0
      Borg      PO-2   1/1   bolt        0       20         0
      Cole      PO-3   1/1   bolt       20        0         0
      Dent      PO-4   1/1   bolt        0       20         0
      """)
  })
}

test "cancelled units are listed for the period, even with --worst 0" with scenarios {
  at_quarter_end(() => {
    outcome = run_on("--minimum 1 --worst 0", Rows {
      lines: ["PO-1,1,Acme,bolt,100", "PO-1,2,Acme,nut,50", "PO-1,10,Acme,pin,30"],
      promises: [
        "PO-1,1,1,100,2026-10-10", "PO-1,2,1,25,2026-11-10", "PO-1,2,2,25,2027-01-05",
        "PO-1,10,1,30,2026-12-01",
      ],
      receipts: [
        "R1,2026-10-20,PO-1,bolt,70", "R2,2026-10-21,PO-1,bolt,30", "R3,2026-11-10,PO-1,nut,25",
        "R4,2026-12-01,PO-1,pin,30",
      ],
      cancellations: [
        "PO-1,10,1,buyer,2026-12-05,30", "PO-1,1,1,buyer,2026-10-20,50",
        "PO-1,2,1,supplier,2026-11-01,25", "PO-1,2,2,buyer,2026-12-01,25",
      ],
    })

    expect outcome == printed("""
      Deliveries due from 2026-10-01 to 2026-12-31

      Supplier  Rating    Deliveries  Score  Complete  Punctual  Defect-free  To move up
      Acme      approved           3  83.66    90.00%    66.66%      100.00%  7 perfect deliveries

      Cancelled units
      Supplier  Order  Line  Item  Excused  Charged  Had come
      Acme      PO-1   1/1   bolt        0       30        20
      Acme      PO-1   2/1   nut         0        0        25
      Acme      PO-1   10/1  pin         0        0        30

      Units that went to no order line
      Receipt  Date        Order  Item  Units  Why
      R2       2026-10-21  PO-1   bolt     30  more than was ordered
      """)
  })
}

test "the trace shows receipts passing a promise that was closed short" with scenarios {
  at_quarter_end(() => {
    outcome = run_on("--trace", Rows {
      lines: ["PO-1,1,Acme,bolt,200"],
      promises: ["PO-1,1,1,100,2026-10-10", "PO-1,1,2,100,2026-11-10"],
      receipts: [
        "R1,2026-10-10,PO-1,bolt,60", "R2,2026-10-25,PO-1,bolt,30", "R3,2026-11-10,PO-1,bolt,90",
      ],
      cancellations: ["PO-1,1,1,supplier,2026-10-12,30", "PO-1,1,2,buyer,2026-10-12,10"],
      rejections: ["R2,4"],
    })

    expect outcome == printed("""
      receipt,date,order,item,line,installment,due,accepted,rejected,unapplied
      R1,2026-10-10,PO-1,bolt,1,1,2026-10-10,60,0,0
      R2,2026-10-25,PO-1,bolt,1,1,2026-10-10,10,2,0
      R2,2026-10-25,PO-1,bolt,1,2,2026-11-10,16,2,0
      R3,2026-11-10,PO-1,bolt,1,2,2026-11-10,74,0,0
      R3,2026-11-10,PO-1,bolt,,,,0,0,16
      """)
  })
}

test "cancellations that contradict the promises are refused" with scenarios {
  at_quarter_end(() => {
    expect run_on("", second_truck_skipped([
      "PO-1,1,2,buyer,2026-10-06,60", "PO-1,1,2,supplier,2026-10-14,41",
    ])) == refusal(1, "more units of order PO-1 line 1 installment 2 were cancelled than promised")
    expect run_on("", second_truck_skipped(["PO-7,1,1,buyer,2026-10-06,10"])) == refusal(
      1,
      "there's a cancellation for order PO-7 line 1 installment 1, but no such promise",
    )
  })
}

// The records as they'd be if the excused units had never been ordered.
fn never_ordered(owed: [Owed], trucks: [Truck], cuts: [Cut]) -> Records {
  var loaded = records_of(owed, trucks, cuts)
  for row in replace(edit loaded.cancellations, []) {
    if row.cause is :supplier or row.date > day(deadline_of(owed[row.installment])) {
      loaded.cancellations.push(row)
      continue
    }

    line = loaded.lines.find_where(one => one.order == row.order and one.line == row.line)
      else panic("the row has a line")
    if loaded.lines[line].quantity > row.quantity {
      loaded.lines[line].quantity -= row.quantity
    } else {
      _ = loaded.lines.remove(line)
    }

    at = loaded.promises.find_where(one => one.installment == row.installment)
      else panic("the row has a promise")
    if loaded.promises[at].quantity > row.quantity {
      loaded.promises[at].quantity -= row.quantity
    } else {
      _ = loaded.promises.remove(at)
      loaded.changes.retain(change => change.installment != row.installment)
    }
  }

  loaded
}

test "excused units leave every score as if they had never been ordered" (
  drawn: List<Owed>,
  trucks: List<Truck>,
  cuts: List<Cut>,
) {
  for (owed, came) in [(drawn, trucks), (promises_of_one_item(drawn), trucks_of_one_item(trucks))] {
    found = review(records_of(owed, came, cuts), terms_with(2))
    smaller = never_ordered(owed, came, cuts)
    expected = review(smaller, terms_with(2))
    expect found.traced.deliveries == expected.traced.deliveries
    expect found.scorecards.filter(
      card => smaller.lines.any(line => line.supplier == card.supplier)
    ) == expected.scorecards
  }
}

fn measured_against(found: Review) -> List<(Promise, Due)> {
  found.traced.deliveries.map(one => (one.commitment.promise, one.commitment.due))
}

fn check_charged_rows(owed: [Owed], trucks: [Truck], cuts: [Cut]) {
  loaded = records_of(owed, trucks, cuts)
  found = review(loaded, terms_with(1))
  for at, row in loaded.cancellations {
    due = day(deadline_of(owed[row.installment]))
    if row.cause is :buyer and row.date <= due { continue }
    var others = copy loaded
    _ = others.cancellations.remove(at)
    without = review(others, terms_with(1))
    last = if row.date > due { row.date } else { due }
    expect measured_against(found) == measured_against(without)
    if row.date > due or trucks.all(truck => truck.bad() == truck.quantity) {
      expect trace_through(last, found) == trace_through(last, without)
    }
  }
}

test "a charged row shrinks nothing that's due, and a late one moves no receipt that had come" (
  drawn: List<Owed>,
  trucks: List<Truck>,
  cuts: List<Cut>,
) {
  check_charged_rows(promises_of_one_item(drawn), trucks_of_one_item(trucks), cuts)
}

test "no charged row moves a wholly rejected receipt that had come" (
  drawn: List<Owed>,
  trucks: List<Truck>,
  cuts: List<Cut>,
) {
  rejected = trucks_of_one_item(trucks).map(truck => Truck { ..truck, defects: truck.quantity })
  check_charged_rows(promises_of_one_item(drawn), rejected, cuts)
}
