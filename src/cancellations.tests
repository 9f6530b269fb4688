import ./command { weekly_order }
import ./helpers { cancelled, moved, only_card, ordered, over_days, promised, received, reviewed }
import ./rating { Percent }
import ./records { Party, Records, Rejection }

fn score(loaded: Records) -> Percent? { only_card(loaded).tally.score() }

// The third of 13 weekly trucks, for day 21, never came.
fn third_truck_skipped(cancellations: List<Cancellation>) -> Records {
  Records { ..weekly_order(first_day: 7, skipped: 3).records(), cancellations }
}

// Ten bolts were promised for day 10, and eight came then.
fn came_short(cancellations: List<Cancellation>) -> Records {
  Records {
    lines: [ordered(10)],
    promises: [promised(10, 10)],
    receipts: [received("R1", 8, 10)],
    cancellations,
  }
}

test "a truck that we call off in time is no delivery, and later ones meet their own promises" {
  expect score(third_truck_skipped([])) == 61.53
  card = only_card(third_truck_skipped([cancelled(:buyer, 100, 15, installment: 3)]))
  expect card.tally.deliveries == 12 and card.tally.score() == 100
}

test "only our own cancellation is excused, and only up to the due date" {
  expect score(came_short([cancelled(:buyer, 2, each(1, 10))])) == 100
  expect score(came_short([each(cancelled(:buyer, 2, 11), cancelled(:supplier, 2, 1))])) == 86
}

test "only a postponement that we asked for in time gives us longer to cancel" {
  loaded = came_short([cancelled(:buyer, 2, 20)])
  expect score(Records { ..loaded, changes: [moved(:buyer, 10, 20)] }) == 100
  unexcused = each(moved(:buyer, 11, 20), moved(:supplier, 5, 20))
  expect score(Records { ..loaded, changes: [unexcused] }) == 86
}

test "a supplier with nothing left keeps its card, and what it ships is surplus" {
  found = reviewed(came_short([cancelled(:buyer, 5, 2), cancelled(:buyer, 5, 2)]))
  expect found.scorecards.map(card => "{card.supplier} {card.tally.deliveries}") == ["Acme 0"]
  expect found.traced.unapplied.map(part => "{part.units} {part.reason.name}") == ["8 surplus"]
}

test "a truck that the supplier skipped costs it that delivery alone" {
  card = only_card(third_truck_skipped([cancelled(:supplier, 100, 21, installment: 3)]))
  expect card.tally.deliveries == 13 and card.tally.score() == 92.30
}

// Two trucks were promised for day 10, and one came. A third came on its own day, day 20.
fn punctual_after_cancelling(installment: Int) -> List<Int> {
  loaded = Records {
    lines: [ordered(30)],
    promises: [
      promised(10, 10),
      promised(10, 10, installment: 2),
      promised(10, 20, installment: 3),
    ],
    receipts: [received("R1", 10, 10), received("R3", 10, 20)],
    cancellations: [cancelled(:supplier, 10, 10, installment)],
  }

  reviewed(loaded).traced.deliveries.map(one => Int(one.on_time()))
}

test "of two trucks that are due on the same day, either may be the one that's cancelled" {
  expect punctual_after_cancelling(2) == [10, 0, 10]
  expect punctual_after_cancelling(1) == [0, 10, 10]
}

// Eight of the ten bolts for day 10 came early, and ten more are promised for day 30. A receipt of
// four, with one rejected, comes on `on_day`. Gives the good and rejected units of each promise.
fn units_after(cancellations: List<Cancellation>, on_day: Int) -> List<Text> {
  loaded = Records {
    lines: [ordered(20)],
    promises: [promised(10, 10), promised(10, 30, installment: 2)],
    receipts: [received("R1", 8, 9), received("R2", 4, on_day)],
    rejections: [Rejection { receipt: "R2", quantity: 1 }],
    cancellations,
  }

  reviewed(loaded).traced.deliveries.map(one => "{one.accepted}+{one.rejected()}")
}

test "units that are charged by the due date wait for those of a later promise" {
  expect units_after([cancelled(:supplier, 2, each(5, 10))], each(10, 11)) == ["8+0", "3+1"]
}

test "units that are charged after the due date take receipts through the row's date" {
  expect units_after([cancelled(each(Party.all), 2, 11)], 10) == ["10+1", "1+0"]
  expect units_after([cancelled(each(Party.all), 2, 15)], 15) == ["10+1", "1+0"]
  expect units_after([cancelled(each(Party.all), 2, 15)], 16) == ["8+0", "3+1"]
}

test "each charged row counts from its own day, and the promise keeps what it has" {
  cancellations: List<Cancellation> = [cancelled(:buyer, 9, 20), cancelled(:supplier, 1, 12)]
  expect units_after(cancellations, 20) == ["9+1", "2+0"]
  expect units_after(cancellations, 21) == ["8+0", "3+1"]
}

// Had the receipt been good, its fifth unit would have gone to the cancelled promise, unless a
// third one was open.
test "cancelled units bear rejected ones in their usual turn, if the receipt would reach them" {
  has_third = each(false, true)
  var loaded = Records {
    lines: [ordered(if has_third { 8 } else { 5 })],
    promises: [promised(1, 1), promised(4, 2, installment: 2)],
    receipts: [received("R1", 5, 1)],
    rejections: [Rejection { receipt: "R1", quantity: 1 }],
    cancellations: [cancelled(:supplier, 1, 1)],
  }

  if has_third { loaded.promises.push(promised(3, 11, installment: 3)) }
  units = reviewed(loaded).traced.deliveries.map(one => "{one.accepted}+{one.rejected()}")
  expect units.join(" ") == if has_third { "0+0 4+1 0+0" } else { "0+1 4+0" }
}

test "a receipt for an order that was closed short is surplus, even if it's rejected" {
  var loaded = came_short([cancelled(:supplier, 2, 10)])
  loaded.receipts.push(received("R2", 2, 11))
  loaded.rejections.push(Rejection { receipt: "R2", quantity: each(1, 2) })
  expect score(loaded) == 86
  expect reviewed(loaded).traced.unapplied.map(part => "{part.units} {part.reason.name}")
    == ["2 surplus"]
}

test "cancellations are listed in the period of the due date, whenever the promise is wanted" {
  loaded = Records {
    ..came_short([cancelled(:buyer, each(2, 10), 1)]),
    changes: [moved(:buyer, 5, 20), moved(:buyer, 25, 40)],
  }

  expect reviewed(loaded, over_days(20, 20)).cancelled.size == 1
  expect reviewed(loaded, over_days(1, 19)).cancelled.is_empty()
    and reviewed(loaded, over_days(21, 92)).cancelled.is_empty()
}
