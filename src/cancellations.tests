// Excused and charged cancellations. Those that are charged by the due date have more tests in
// waiting_units.tests.
import ./command { weekly_order }
import ./generator {
  Cut, Owed, Truck, promises_of_one_item, records_of, terms_with, trucks_of_one_item,
}
import ./helpers {
  cancelled, day, moved, only_card, ordered, over_days, promised, received, reviewed, trace_through,
}
import ./model { deadline_of }
import ./rating { Percent }
import ./records { Party, Records, Rejection }
import ./schedule { Due }
import ./scorecard { Review, review }

fn score(loaded: Records) -> Percent? { only_card(loaded).tally.score() }

// The third of 13 weekly trucks, for day 21, never came.
fn third_truck_skipped(cancellations: List<Cancellation>) -> Records {
  Records { ..weekly_order(first_day: 7, skipped: 3).records(), cancellations }
}

// Ten bolts were promised for day 10, and eight came then.
fn came_short(cancellations: List<Cancellation>) -> Records {
  Records {
    lines: [ordered(10)],
    promises: [promised(10, 10)],
    receipts: [received("R1", 8, 10)],
    cancellations,
  }
}

test "a truck that we call off in time is no delivery, and later ones meet their own promises" {
  expect score(third_truck_skipped([])) == 61.53
  card = only_card(third_truck_skipped([cancelled(:buyer, 100, 15, installment: 3)]))
  expect card.tally.deliveries == 12 and card.tally.score() == 100
}

test "only our own cancellation is excused, and only up to the due date" {
  expect score(came_short([cancelled(:buyer, 2, each(1, 10))])) == 100
  expect score(came_short([each(cancelled(:buyer, 2, 11), cancelled(:supplier, 2, 1))])) == 86
}

test "only a postponement that we asked for in time gives us longer to cancel" {
  loaded = came_short([cancelled(:buyer, 2, 20)])
  expect score(Records { ..loaded, changes: [moved(:buyer, 10, 20)] }) == 100
  unexcused = each(moved(:buyer, 11, 20), moved(:supplier, 5, 20))
  expect score(Records { ..loaded, changes: [unexcused] }) == 86
}

test "a supplier with nothing left keeps its card, and what it ships is surplus" {
  found = reviewed(came_short([cancelled(:buyer, 5, 2), cancelled(:buyer, 5, 2)]))
  expect found.scorecards.map(card => "{card.supplier} {card.tally.deliveries}") == ["Acme 0"]
  expect found.traced.unapplied.map(part => "{part.units} {part.reason.name}") == ["8 surplus"]
}

test "a truck that the supplier skipped costs it that delivery alone" {
  card = only_card(third_truck_skipped([cancelled(:supplier, 100, 21, installment: 3)]))
  expect card.tally.deliveries == 13 and card.tally.score() == 92.30
}

// Two trucks were promised for day 10, and one came. A third came on its own day, day 20.
fn punctual_after_cancelling(installment: Int) -> List<Int> {
  loaded = Records {
    lines: [ordered(30)],
    promises: [
      promised(10, 10),
      promised(10, 10, installment: 2),
      promised(10, 20, installment: 3),
    ],
    receipts: [received("R1", 10, 10), received("R3", 10, 20)],
    cancellations: [cancelled(:supplier, 10, 10, installment)],
  }

  reviewed(loaded).traced.deliveries.map(one => Int(one.on_time()))
}

test "of two trucks that are due on the same day, either may be the one that's cancelled" {
  expect punctual_after_cancelling(2) == [10, 0, 10]
  expect punctual_after_cancelling(1) == [0, 10, 10]
}

// Eight of the ten bolts for day 10 came early, and ten more are promised for day 30. A receipt of
// four, with one rejected, comes on `on_day`. Gives the good and rejected units of each promise.
fn units_after(cancellations: List<Cancellation>, on_day: Int) -> List<Text> {
  loaded = Records {
    lines: [ordered(20)],
    promises: [promised(10, 10), promised(10, 30, installment: 2)],
    receipts: [received("R1", 8, 9), received("R2", 4, on_day)],
    rejections: [Rejection { receipt: "R2", quantity: 1 }],
    cancellations,
  }

  reviewed(loaded).traced.deliveries.map(one => "{one.accepted}+{one.rejected()}")
}

test "units that are charged by the due date wait for those of a later promise" {
  expect units_after([cancelled(:supplier, 2, each(5, 10))], each(10, 11)) == ["8+0", "3+1"]
}

test "units that are charged after the due date take receipts through the row's date" {
  expect units_after([cancelled(each(Party.all), 2, 11)], 10) == ["10+1", "1+0"]
  expect units_after([cancelled(each(Party.all), 2, 15)], 15) == ["10+1", "1+0"]
  expect units_after([cancelled(each(Party.all), 2, 15)], 16) == ["8+0", "3+1"]
}

test "each charged row counts from its own day, and the promise keeps what it has" {
  cancellations: List<Cancellation> = [cancelled(:buyer, 9, 20), cancelled(:supplier, 1, 12)]
  expect units_after(cancellations, 20) == ["9+1", "2+0"]
  expect units_after(cancellations, 21) == ["8+0", "3+1"]
}

// Had the receipt been good, its fifth unit would have gone to the cancelled promise, unless a
// third one was open.
test "cancelled units bear rejected ones in their usual turn, if the receipt would reach them" {
  has_third = each(false, true)
  var loaded = Records {
    lines: [ordered(if has_third { 8 } else { 5 })],
    promises: [promised(1, 1), promised(4, 2, installment: 2)],
    receipts: [received("R1", 5, 1)],
    rejections: [Rejection { receipt: "R1", quantity: 1 }],
    cancellations: [cancelled(:supplier, 1, 1)],
  }

  if has_third { loaded.promises.push(promised(3, 11, installment: 3)) }
  units = reviewed(loaded).traced.deliveries.map(one => "{one.accepted}+{one.rejected()}")
  expect units.join(" ") == if has_third { "0+0 4+1 0+0" } else { "0+1 4+0" }
}

test "a receipt for an order that was closed short is surplus, even if it's rejected" {
  var loaded = came_short([cancelled(:supplier, 2, 10)])
  loaded.receipts.push(received("R2", 2, 11))
  loaded.rejections.push(Rejection { receipt: "R2", quantity: each(1, 2) })
  expect score(loaded) == 86
  expect reviewed(loaded).traced.unapplied.map(part => "{part.units} {part.reason.name}")
    == ["2 surplus"]
}

test "cancellations are listed in the period of the due date, whenever the promise is wanted" {
  loaded = Records {
    ..came_short([cancelled(:buyer, each(2, 10), 1)]),
    changes: [moved(:buyer, 5, 20), moved(:buyer, 25, 40)],
  }

  expect reviewed(loaded, over_days(20, 20)).cancelled.size == 1
  expect reviewed(loaded, over_days(1, 19)).cancelled.is_empty()
    and reviewed(loaded, over_days(21, 92)).cancelled.is_empty()
}

// The records as they'd be if the excused units had never been ordered.
fn never_ordered(owed: [Owed], trucks: [Truck], cuts: [Cut]) -> Records {
  var loaded = records_of(owed, trucks, cuts)
  for row in replace(edit loaded.cancellations, []) {
    if row.cause is :supplier or row.date > day(deadline_of(owed[row.installment])) {
      loaded.cancellations.push(row)
      continue
    }

    line = loaded.lines.find_where(one => one.order == row.order and one.line == row.line)
      else panic("the row has a line")
    if loaded.lines[line].quantity > row.quantity {
      loaded.lines[line].quantity -= row.quantity
    } else {
      _ = loaded.lines.remove(line)
    }

    at = loaded.promises.find_where(one => one.installment == row.installment)
      else panic("the row has a promise")
    if loaded.promises[at].quantity > row.quantity {
      loaded.promises[at].quantity -= row.quantity
    } else {
      _ = loaded.promises.remove(at)
      loaded.changes.retain(change => change.installment != row.installment)
    }
  }

  loaded
}

test "excused units leave every score as if they had never been ordered" (
  drawn: List<Owed>,
  trucks: List<Truck>,
  cuts: List<Cut>,
) {
  for (owed, came) in [(drawn, trucks), (promises_of_one_item(drawn), trucks_of_one_item(trucks))] {
    found = review(records_of(owed, came, cuts), terms_with(2))
    smaller = never_ordered(owed, came, cuts)
    expected = review(smaller, terms_with(2))
    expect found.traced.deliveries == expected.traced.deliveries
    expect found.scorecards.filter(
      card => smaller.lines.any(line => line.supplier == card.supplier)
    ) == expected.scorecards
  }
}

fn measured_against(found: Review) -> List<(Promise, Due)> {
  found.traced.deliveries.map(one => (one.commitment.promise, one.commitment.due))
}

fn check_charged_rows(owed: [Owed], trucks: [Truck], cuts: [Cut]) {
  loaded = records_of(owed, trucks, cuts)
  found = review(loaded, terms_with(1))
  for at, row in loaded.cancellations {
    due = day(deadline_of(owed[row.installment]))
    if row.cause is :buyer and row.date <= due { continue }
    var others = copy loaded
    _ = others.cancellations.remove(at)
    without = review(others, terms_with(1))
    last = if row.date > due { row.date } else { due }
    expect measured_against(found) == measured_against(without)
    if row.date > due or trucks.all(truck => truck.bad() == truck.quantity) {
      expect trace_through(last, found) == trace_through(last, without)
    }
  }
}

test "a charged row shrinks nothing that's due, and a late one moves no receipt that had come" (
  drawn: List<Owed>,
  trucks: List<Truck>,
  cuts: List<Cut>,
) {
  check_charged_rows(promises_of_one_item(drawn), trucks_of_one_item(trucks), cuts)
}

test "no charged row moves a wholly rejected receipt that had come" (
  drawn: List<Owed>,
  trucks: List<Truck>,
  cuts: List<Cut>,
) {
  rejected = trucks_of_one_item(trucks).map(truck => Truck { ..truck, defects: truck.quantity })
  check_charged_rows(promises_of_one_item(drawn), rejected, cuts)
}
