import ./helpers { day, moved, promised }

// Each test is about a promise for day 10.
fn due_after(changes: [DateChange]) -> Due { due(day(10), buyer_requests(changes)) }

fn slip_after(changes: [DateChange]) -> Date? {
  promise = promised(1, 10)
  slips([promise], changes).get(promise.id())
}

fn due_on(number: Int) -> Due { Due { on_time_by: day(number), wanted_by: day(number) } }

test "a supplier's new date doesn't move the due date, either way" {
  expect due_after([moved(:supplier, 2, each(5, 10, 20))]) == due_on(10)
}

test "a buyer can postpone up to the day that it's due" {
  expect due_after([moved(:buyer, each(2, 10), 20)]) == due_on(20)
}

test "a postponement can be postponed again, whatever order they're listed in" {
  expect due_after([moved(:buyer, 15, 30), moved(:buyer, 2, 20)]) == due_on(30)
}

test "postponing a late delivery doesn't excuse it" {
  expect due_after([moved(:supplier, 2, 15), moved(:buyer, 11, 20)])
    == Due { on_time_by: day(10), wanted_by: day(20) }
  expect due_after([moved(:buyer, 2, 12), moved(:buyer, 13, 20), moved(:buyer, 14, 30)])
    == Due { on_time_by: day(12), wanted_by: day(30) }
}

test "a buyer can't bring a date forward" {
  expect due_after([moved(:buyer, 2, 5)]) == due_on(10)
  expect due_after([moved(:buyer, 2, 20), moved(:buyer, 3, 12)]) == due_on(20)
}

test "a slip is the furthest date that the supplier gave" {
  expect slip_after([moved(:supplier, 2, 20), moved(:supplier, 3, 15)]) == day(20)
  expect slip_after([moved(:supplier, 2, each(5, 10))]) is none
}

test "confirming the buyer's date isn't a slip, but going past it or asking first is" {
  expect slip_after([moved(:supplier, each(2, 3), 20), moved(:buyer, 2, 20)]) is none
  expect slip_after([moved(:buyer, 2, 20), moved(:supplier, 3, 21)]) == day(21)
  expect slip_after([moved(:supplier, 1, 20), moved(:buyer, 2, 20)]) == day(20)
}
