// The cards of a review: the minimum, the orders that hurt most, and the order of the suppliers.
import ./helpers {
  add_order, came_late, only_card, ordered, over_days, promised, received, reviewed,
}

test "splitting a shipment doesn't help to reach the minimum" {
  loaded = Records { ..came_late(), receipts: [received("R1", 5, 9), received("R2", 5, 10)] }
  card = only_card(loaded, over_days(1, 92, minimum: 2))
  expect card.rating == :unrated and card.next_step == :perfect_deliveries(1)
}

test "the orders that hurt most come first, and perfect ones are left out" {
  var loaded = Records {}
  for (order, arrived) in [("D", 5), ("A", 10), ("C", 0), ("B", 5)] {
    add_order(edit loaded, order, "Acme", arrived)
  }

  card = only_card(loaded)
  expect card.tally.score() == 57.5
  expect card.losses.map(loss => "{loss.order} {loss.cost}") == ["C 25.00", "B 8.75", "D 8.75"]
}

test "orders are ranked by what they lost, even where their costs round to the same" {
  var loaded = Records {}
  for (order, arrived) in [("A", 9_998), ("B", 9_997)] {
    loaded.lines.push(ordered(10_000, order))
    loaded.promises.push(promised(10_000, 10, order))
    loaded.receipts.push(received("R{order}", arrived, 10, order))
  }

  expect only_card(loaded).losses.map(loss => "{loss.order} {loss.cost}") == ["B 0.01", "A 0.01"]
}

test "the best suppliers come first, and the unrated last" {
  var loaded = Records {}
  for at, (supplier, arrived) in [("Dent", 0), ("Cole", 8), ("Borg", 10)] {
    for order in ["A{at}", "B{at}"] { add_order(edit loaded, order, supplier, arrived) }
  }

  add_order(edit loaded, "C", "Acme", 10)
  cards = review(loaded, over_days(1, 92, minimum: 2)).scorecards
  expect cards.map(card => "{card.supplier} {card.rating.name}")
    == ["Borg preferred", "Cole approved", "Dent probation", "Acme unrated"]
}

test "conflicting records get no review, and no records get an empty one" {
  expect reviewed(Records { lines: [ordered(1)] }) fails :underpromised(_)
  expect reviewed(Records {}).scorecards.is_empty()
}
