// Units that were charged by their due date, which wait behind all others of their order and item.
import ./generator { Cut, Day, Owed, Truck, cuts_of, promises_of_one_item, records_of, terms_with }
import ./model { deadline_of }
import ./scorecard { review }

// Each truck brings what's left of its promise, on its due date or on an earlier day that's drawn.
test "what's cancelled by its due date, for any cause, makes no other truck late" (
  drawn: List<Owed>,
  drawn_cuts: List<Cut>,
  days: List<Day>,
) {
  owed = promises_of_one_item(drawn)
  if owed.is_empty() { return }
  cuts = drawn_cuts.map(cut => Cut {
    ..cut,
    day: min(cut.day, deadline_of(owed[Int(cut.promise) % owed.size])),
  })

  shipped = List.filled_by(
    owed.size,
    at => owed[at].quantity - cuts_of(owed, at, cuts).sum(cut => cut.quantity),
  )
  var trucks = List<Truck>()
  for at, quantity in shipped {
    due = deadline_of(owed[at])
    came = min(days.get(at) else due, due)
    if quantity > 0 {
      trucks.push(Truck { order: :a, line: :first, quantity, defects: 0, day: came })
    }
  }

  for delivery in review(records_of(owed, trucks, cuts), terms_with(1)).traced.deliveries {
    expect delivery.on_time() == shipped[delivery.commitment.promise.installment]
    expect delivery.missing() == delivery.charged()
  }
}
