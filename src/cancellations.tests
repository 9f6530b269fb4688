import ./helpers { cancelled, day, moved, ordered, promised, received }
import ./records { Records, Rejection }
import ./scorecard { Period, Review, Terms }
import ./rating

fn reviewed(loaded: Records, first: Int = 1, last: Int = 92) -> Review {
  scorecard.review(loaded, Terms { period: Period { first: day(first), last: day(last) } })
}

fn score(loaded: Records) -> rating.Percent? { reviewed(loaded).scorecards[0].tally.score() }

// Ten bolts were promised for each of 13 weeks. The third truck, for day 21, never came.
fn weekly(cancellations: List<Cancellation>) -> Records {
  var loaded = Records { lines: [ordered(130)], cancellations }
  for week in 1..=13 {
    loaded.promises.push(promised(10, 7 * week, installment: week))
    if week != 3 { loaded.receipts.push(received("R{week}", 10, 7 * week)) }
  }

  loaded
}

// Ten bolts were promised for day 10, and eight came then.
fn came_short(cancellations: List<Cancellation>) -> Records {
  Records {
    lines: [ordered(10)],
    promises: [promised(10, 10)],
    receipts: [received("R1", 8, 10)],
    cancellations,
  }
}

test "a truck that we call off in time is no delivery, and later ones meet their own promises" {
  expect score(weekly([])) == 61.53
  card = reviewed(weekly([cancelled(:buyer, 10, 15, installment: 3)])).scorecards[0]
  expect card.tally.deliveries == 12 and card.tally.score() == 100
}

test "only our own cancellation is excused, and only up to the due date" {
  expect score(came_short([cancelled(:buyer, 2, each(1, 10))])) == 100
  expect score(came_short([each(cancelled(:buyer, 2, 11), cancelled(:supplier, 2, 1))])) == 86
}

test "only a postponement that we asked for in time gives us longer to cancel" {
  loaded = came_short([cancelled(:buyer, 2, 20)])
  expect score(Records { ..loaded, changes: [moved(:buyer, 10, 20)] }) == 100
  unexcused = each(moved(:buyer, 11, 20), moved(:supplier, 5, 20))
  expect score(Records { ..loaded, changes: [unexcused] }) == 86
}

test "a supplier with nothing left keeps its card, and what it ships is surplus" {
  found = reviewed(came_short([cancelled(:buyer, 5, 2), cancelled(:buyer, 5, 2)]))
  expect found.scorecards.map(card => "{card.supplier} {card.tally.deliveries}") == ["Acme 0"]
  expect found.traced.unapplied.map(part => "{part.units} {part.reason.name}") == ["8 surplus"]
}
