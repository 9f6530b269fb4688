import ./helpers { cancelled, moved, ordered, promised, received }

fn sound() -> Records {
  Records {
    lines: [ordered(10)],
    promises: [promised(4, 5), promised(6, 9, installment: 2)],
    changes: [moved(:buyer, 1, 7)],
    receipts: [received("R1", 4, 5)],
    rejections: [
      Rejection { receipt: "R1", quantity: 1 },
      Rejection { receipt: "R1", quantity: 3 },
    ],
  }
}

pub fn complaint(loaded: Records) -> Text {
  loaded.validate() catch conflict { return "{conflict}" }
  "none"
}

test "records that fit together are accepted, and so are none at all" {
  expect complaint(sound()) == "none"
  expect complaint(Records {}) == "none"
}

test "an order has one supplier, and each of its lines is listed once" {
  expect complaint(Records { lines: [ordered(1), ordered(2)] }) == "order A line 1 is listed twice"
  expect complaint(Records { lines: [ordered(1), ordered(1, line: 2, supplier: "Borg")] })
    == "order A has more than one supplier"
}

test "a line's promises add up to what was ordered" {
  expect complaint(Records { ..sound(), lines: [ordered(9)] })
    == "the promises for order A line 1 add up to more than was ordered"
  expect complaint(Records { ..sound(), lines: [ordered(11)] })
    == "the promises for order A line 1 add up to less than was ordered"
  expect Records { lines: [ordered(1)] }.validate() fails :underpromised(_)
  expect complaint(Records { ..sound(), lines: [] })
    == "there's a promise for order A line 1, but no such order line"
}

test "a second promise can't stand in for a change of date" {
  expect complaint(Records { ..sound(), promises: [promised(10, 5), promised(10, 20)] })
    == "order A line 1 installment 1 is promised twice; a new date goes in the changes"
}

test "a change has to name a promise" {
  expect complaint(Records { ..sound(), changes: [moved(each(Party.all), 1, 7, installment: 3)] })
    == "there's a new date for order A line 1 installment 3, but no such promise"
}

test "a receipt can't be loaded twice" {
  expect complaint(Records { receipts: [received("R1", 4, 5), received("R1", 4, 5)] })
    == "receipt R1 is listed twice"
}

test "the received units have to be countable" {
  huge = received("R1", Int.max_value(), 5)
  expect complaint(Records { receipts: [huge] }) == "none"
  expect complaint(Records { receipts: [huge, received("R2", 1, 5)] })
    == "the receipts add up to more than 9,223,372,036,854,775,807 units"
}

test "only units that were received can be rejected" {
  expect complaint(Records { ..sound(), receipts: [] })
    == "there's a rejection for receipt R1, but no such receipt"
  expect complaint(Records { ..sound(), receipts: [received("R1", 3, 5)] })
    == "more units of receipt R1 were rejected than received"
}

test "a cancellation has to name a promise" {
  cancellations: List<Cancellation> = [cancelled(each(Party.all), 1, 2, installment: 3)]
  expect complaint(Records { ..sound(), cancellations })
    == "there's a cancellation for order A line 1 installment 3, but no such promise"
}

test "a promise's cancellations add up, even identical ones, and can't exceed it" {
  half = cancelled(:buyer, 2, 2)
  expect complaint(Records { ..sound(), cancellations: [half, half] }) == "none"
  extra = cancelled(each(Party.all), each(1, Int.max_value()), 20)
  expect complaint(Records { ..sound(), cancellations: [half, half, extra] })
    == "more units of order A line 1 installment 1 were cancelled than promised"
}
