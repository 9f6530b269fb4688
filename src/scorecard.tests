import ./helpers { moved, only_card, ordered, over_days, promised, quarter, received, reviewed }

// Ten bolts were promised for day 10, and came on day 20.
fn came_late(changes: List<records.DateChange> = []) -> Records {
  Records {
    lines: [ordered(10)],
    promises: [promised(10, 10)],
    changes,
    receipts: [received("R1", 10, 20)],
  }
}

// Adds an order for ten bolts on day 10, of which `arrived` came on that day.
fn Records.add_order(edit self, order: Str, supplier: Str, arrived: Int) {
  @lines.push(ordered(10, order, supplier: supplier))
  @promises.push(promised(10, 10, order))
  if arrived > 0 { @receipts.push(received("R{order}", arrived, 10, order)) }
}

test "the same late delivery is excused by the buyer's date, and not by the supplier's" {
  expect only_card(came_late()).tally.score() == 60
  expect only_card(came_late([moved(:supplier, 2, 20)])) == only_card(came_late())
  expect only_card(came_late([moved(:buyer, 2, 20)])).rating == :preferred
}

test "a delivery counts in the period when it's wanted, which only the buyer can move" {
  expect only_card(came_late(), over_days(10, 10)).tally.deliveries == 1
  expect only_card(came_late(), each(over_days(1, 9), over_days(11, 30))).tally.deliveries == 0
  expect only_card(came_late([moved(:supplier, 2, 99)])).tally.deliveries == 1
  expect only_card(came_late([moved(:buyer, each(2, 15), 99)])).tally.deliveries == 0
}

test "a postponed promise doesn't take the receipt of one that's due before it" {
  loaded = Records {
    lines: [ordered(20)],
    promises: [promised(10, 10), promised(10, 20, installment: 2)],
    changes: [moved(:buyer, each(2, 15), 99)],
    receipts: [received("R1", 10, 20)],
  }

  expect only_card(loaded).tally
    == Tally { deliveries: 1, points: full_points, weakest_points: full_points }
}

// Ten bolts were promised for day 10, and `arrived` came then. Ten more were promised for day 20,
// and came then. On day 15, the buyer postponed the first ten to day 30.
fn postponed_afterward(arrived: records.Quantity) -> Records {
  Records {
    lines: [ordered(20)],
    promises: [promised(10, 10), promised(10, 20, installment: 2)],
    changes: [moved(:buyer, 15, 30)],
    receipts: [received("R1", arrived, 10), received("R2", 10, 20)],
  }
}

fn punctual_by_installment(loaded: Records) -> List<(Int, Int)> {
  reviewed(loaded).traced.deliveries
    .map(delivery => (delivery.commitment.promise.installment, Int(delivery.on_time())))
    .sorted()
}

test "postponing a promise that was already met changes nothing" {
  loaded = postponed_afterward(10)
  terms = over_days(1, each(10, 92))
  expect punctual_by_installment(loaded) == [(1, 10), (2, 10)]
  expect review(loaded, terms) == review(Records { ..loaded, changes: [] }, terms)
}

test "a promise that was short keeps its punctual units when it's postponed past the next" {
  rejected = Records {
    ..postponed_afterward(10),
    rejections: [records.Rejection { receipt: "R1", quantity: 1 }],
  }

  expect punctual_by_installment(each(postponed_afterward(9), rejected)) == [(1, 9), (2, 10)]
}

test "a promise that came on time stays punctual while an earlier one is put off" {
  loaded = Records {
    lines: [ordered(30)],
    promises: [
      promised(10, 10),
      promised(10, 20, installment: 2),
      promised(10, 30, installment: 3),
    ],
    changes: [moved(:buyer, 12, 40), moved(:buyer, 25, 50, installment: 2)],
    receipts: [received("R1", 10, 20), received("R2", 10, 30), received("R3", 10, 40)],
  }

  expect punctual_by_installment(loaded) == [(1, 0), (2, 10), (3, 10)]
}

test "a late postponement is judged even if what's due is more than an Int holds" {
  most = Int.max_value()
  loaded = Records {
    lines: [ordered(most), ordered(most, line: 2)],
    promises: [promised(most, 10), promised(most, 10, line: 2)],
    changes: [moved(:buyer, 15, 99)],
    receipts: [received("R1", most, 10)],
  }

  expect only_card(loaded).tally
    == Tally { deliveries: 1, points: full_points, weakest_points: full_points }
}

test "a rejection counts even if its replacement came that day, with an id that sorts first" {
  loaded = Records {
    ..came_late(),
    receipts: [received("R9", 10, 10), received(each("R90", "R10"), 10, 10)],
    rejections: [records.Rejection { receipt: "R9", quantity: 10 }],
  }

  expect only_card(loaded).tally.score() == 85
}

test "splitting a shipment doesn't help to reach the minimum" {
  loaded = Records { ..came_late(), receipts: [received("R1", 5, 9), received("R2", 5, 10)] }
  card = only_card(loaded, over_days(1, 92, minimum: 2))
  expect card.rating == :unrated and card.next_step == :perfect_deliveries(1)
}

test "the orders that hurt most come first, and perfect ones are left out" {
  var loaded = Records {}
  for (order, arrived) in [("D", 5), ("A", 10), ("C", 0), ("B", 5)] {
    loaded.add_order(order, "Acme", arrived)
  }

  card = only_card(loaded)
  expect card.tally.score() == 57.5
  expect card.losses.map(loss => "{loss.order} {loss.cost}") == ["C 25.00", "B 8.75", "D 8.75"]
}

test "orders are ranked by what they lost, even where their costs round to the same" {
  var loaded = Records {}
  for (order, arrived) in [("A", 9_998), ("B", 9_997)] {
    loaded.lines.push(ordered(10_000, order))
    loaded.promises.push(promised(10_000, 10, order))
    loaded.receipts.push(received("R{order}", arrived, 10, order))
  }

  expect only_card(loaded).losses.map(loss => "{loss.order} {loss.cost}") == ["B 0.01", "A 0.01"]
}

test "the best suppliers come first, and the unrated last" {
  var loaded = Records {}
  for at, (supplier, arrived) in [("Dent", 0), ("Cole", 8), ("Borg", 10)] {
    for order in ["A{at}", "B{at}"] { loaded.add_order(order, supplier, arrived) }
  }

  loaded.add_order("C", "Acme", 10)
  cards = review(loaded, over_days(1, 92, minimum: 2)).scorecards
  expect cards.map(card => "{card.supplier} {card.rating.name}")
    == ["Borg preferred", "Cole approved", "Dent probation", "Acme unrated"]
}

// The three deliveries are 100%, 100% and 0% punctual, which is shown as 66.66%.
test "the floor goes by the figure that's shown, and the way up by the exact one" {
  var loaded = came_late()
  for order in ["B", "C"] { loaded.add_order(order, "Acme", 10) }
  var terms = quarter
  terms.standards.floor = 66.66
  expect only_card(loaded, terms) == only_card(loaded)
  terms.standards.floor = 66.67
  expect only_card(loaded, terms).rating == :probation and only_card(loaded, terms).is_floored

  // Three times 66.66% and one of 100% would fall short of 75%.
  terms.standards.floor = 75
  expect only_card(loaded, terms).next_step == :perfect_deliveries(1)
}

test "conflicting records get no review, and no records get an empty one" {
  expect reviewed(Records { lines: [ordered(1)] }) fails :underpromised(_)
  expect reviewed(Records {}).scorecards.is_empty()
}
