import ./agreement { real_card }
import ./generator {
  Cut, Owed, Truck, promises_of_one_item, records_of, terms_with, trucks_of_one_item,
}
import ./helpers { day, ordered, promised, received }
import ./records { Records }
import ./scorecard { review }

fn owed(
  quantity: Quantity,
  by_day: Int,
  order: Str = "A",
  line: Int = 1,
  item: Str = "bolt",
) -> Commitment {
  Commitment {
    promise: promised(quantity, by_day, order, line),
    supplier: "Acme",
    item,
    due: Due { on_time_by: day(by_day), wanted_by: day(by_day) },
  }
}

// Gives each delivery as "A1: R1 4+1", for order A line 1, with 4 accepted and 1 rejected from R1.
fn traced(
  commitments: [Commitment],
  receipts: [Receipt],
  rejections: [Rejection] = [],
) -> List<Text> {
  lines = commitments.map(
    one => ordered(one.promise.quantity, one.promise.order, one.promise.line, item: one.item)
  )
  found = trace_receipts(lines, commitments, receipts, rejections)
  applied = found.deliveries.map(delivery => {
    promise = delivery.commitment.promise
    fills = delivery.fills.map(fill => " {fill.receipt.receipt} {fill.accepted}+{fill.rejected}")
    "{promise.order}{promise.line}:{fills.join(",")}"
  })

  applied + found.unapplied.map(part => "{part.reason.name}: {part.receipt.receipt} {part.units}")
}

fn rejecting(quantity: Quantity) -> Rejection { Rejection { receipt: "R1", quantity } }

test "receipts fill promises in the order of their dates, however they're listed" {
  expect traced(
    [owed(10, 20), owed(10, 10, line: 2)],
    [received("R1", 9, 12), received("R2", 6, 8)],
  ) == ["A2: R2 6+0, R1 4+0", "A1: R1 5+0"]
}

test "ties go to the lower line, and to the lower receipt" {
  expect traced(
    [owed(5, 10, line: 10), owed(5, 10, line: 2)],
    [received("R2", 5, 8), received("R1", 5, 8)],
  ) == ["A2: R1 5+0", "A10: R2 5+0"]
}

test "a receipt goes only to its own order and item" {
  commitments = [owed(5, 1, order: "B"), owed(5, 1, line: 2, item: "nut"), owed(5, 10)]
  expect traced(commitments, [received("R1", 8, 8), received("R2", 1, 9)])
    == ["A1: R1 5+0", "A2:", "B1:", "surplus: R1 3", "surplus: R2 1"]
  expect traced(commitments, [received("R1", 8, 8, item: "cog"), received("R2", 1, 9, order: "C")])
    == ["A1:", "A2:", "B1:", "not_ordered: R1 8", "not_ordered: R2 1"]
  expect traced([], [received("R1", 8, 8)]) == ["not_ordered: R1 8"]
}

test "a replacement goes to the promise whose units were rejected" {
  receipts = [received("R1", 10, 10), received("R2", 3, 15)]
  expect traced([owed(10, 10), owed(10, 20, line: 2)], receipts, [rejecting(1), rejecting(2)])
    == ["A1: R1 7+3, R2 3+0", "A2:"]
}

test "rejected units are spread over the promises that they would have filled" {
  expect traced([owed(10, 10), owed(10, 20, line: 2)], [received("R1", 20, 10)], [rejecting(14)])
    == ["A1: R1 6+7", "A2: R1 0+7"]
}

test "rejected units are shared exactly, however many there are" {
  most = Int.max_value()
  commitments = [owed(most / 2, 10), owed(most, 20, line: 2)]
  expect traced(commitments, [received("R1", most, 10)], [rejecting(most - 1)])
    == ["A1: R1 1+{most / 2}", "A2: R1 0+{most / 2}"]
}

test "spare units don't hide defects" {
  expect traced([owed(10, 10)], [received("R1", 13, 10)], [rejecting(2)])
    == ["A1: R1 10+2", "surplus: R1 1"]
}

test "a delivery counts its punctual, rejected and missing units" {
  receipts = [received("R1", 5, 10), received("R2", 3, 11)]
  delivery = trace_receipts([ordered(10)], [owed(10, 10)], receipts, [rejecting(1)]).deliveries[0]
  expect (delivery.on_time(), delivery.rejected(), delivery.missing()) == (4, 1, 3)
}

test "the order of the rows doesn't matter" (
  owed: List<Owed>,
  trucks: List<Truck>,
  cuts: List<Cut>,
) {
  loaded = records_of(owed, trucks, cuts)
  reversed = Records {
    lines: loaded.lines.reversed(),
    promises: loaded.promises.reversed(),
    changes: loaded.changes.reversed(),
    receipts: loaded.receipts.reversed(),
    rejections: loaded.rejections.reversed(),
    cancellations: loaded.cancellations.reversed(),
  }

  expect review(reversed, terms_with(2)) == review(loaded, terms_with(2))
}

// A receipt's id is its truck's position.
test "the receipts' ids don't change any card" (
  drawn: List<Owed>,
  trucks: List<Truck>,
  cuts: List<Cut>,
) {
  owed = promises_of_one_item(drawn)
  came = trucks_of_one_item(trucks)
  first = review(records_of(owed, came, cuts), terms_with(1))
  renamed = review(records_of(owed, came.reversed(), cuts), terms_with(1))
  expect renamed.scorecards.map(card => real_card(card))
    == first.scorecards.map(card => real_card(card))
}
