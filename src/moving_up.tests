// The perfect deliveries that a supplier needs to move up, and the units that it still owes.
// rating.tests has the cases of the arithmetic.
import ./generator {
  Cut, Floor, Minimum, Owed, Truck, last_day, promises_of_one_item, records_of, terms_with,
  trucks_of_one_item, with_own_trucks,
}
import ./helpers { day, ordered, promised, received, trace_through }
import ./records { Records }
import ./report
import ./scorecard { Period, Review, Terms, review }

// Adds orders to `loaded` that came whole, sound and on their day.
fn with_perfect_deliveries(loaded: Records, supplier: Str, count: Int) -> Records {
  var longer = copy loaded
  for number in 0..count {
    order = "perfect {number}"
    longer.lines.push(ordered(3, order, supplier: supplier))
    longer.promises.push(promised(3, last_day, order))
    longer.receipts.push(received(order, 3, last_day, order))
  }

  longer
}

fn check_ways_up(loaded: Records, terms: Terms) {
  for card in review(loaded, terms).scorecards {
    :perfect_deliveries(needed) = card.next_step else continue
    for count in [needed - 1, needed] {
      cards = review(with_perfect_deliveries(loaded, card.supplier, count), terms).scorecards
      later = cards.first_where(other => other.supplier == card.supplier)
        else panic("it still has orders")
      has_moved_up = later.rating != card.rating and later.rating is :approved | :preferred
      expect has_moved_up == (count == needed)
    }
  }
}

test "making the quoted perfect deliveries moves a supplier up, and one fewer doesn't" (
  owed: List<Owed>,
  trucks: List<Truck>,
  minimum: Minimum,
  floor: Floor,
) {
  check_ways_up(records_of(owed, trucks), terms_with(minimum))
  check_ways_up(records_of(owed, with_own_trucks(owed, trucks)), terms_with(minimum, floor))
}

// The units that the printed summary says its first supplier still owes.
fn printed_as_owed(found: Review, period: Period) -> Int {
  row = report.scorecards(found, period, 0).lines()[3].words().list()
  if row.last() != "owed)" { return 0 }
  row[row.size - 4].trim_prefix("(").replace(",", "").to_int() else panic("it's a count")
}

// The manager reads the row out to the supplier, which then ships just that, on the same order.
test "the units that a row says are owed, and then the trucks that it quotes, move a supplier up" (
  drawn: List<Owed>,
  trucks: List<Truck>,
  cuts: List<Cut>,
  minimum: Minimum,
) {
  terms = Terms { ..terms_with(minimum), period: Period { first: day(1), last: day(11) } }
  var loaded = records_of(promises_of_one_item(drawn), trucks_of_one_item(trucks), cuts)
  before = review(loaded, terms)
  [card] = before.scorecards else return
  :perfect_deliveries(needed) = card.next_step else return

  owed = printed_as_owed(before, terms.period)
  if owed > 0 { loaded.receipts.push(received("owed", owed, 10, "a")) }
  loaded.lines.push(ordered(3 * needed, "a", 4, card.supplier))
  for number in 0..needed {
    loaded.promises.push(promised(3, 11, "a", 4, number))
    loaded.receipts.push(received("perfect {number}", 3, 11, "a"))
  }

  // A promise is open from the start. If the new ones change where an old receipt went, they're no
  // longer just perfect deliveries on top of the old ones.
  after = review(loaded, terms)
  if trace_through(day(9), after) != trace_through(day(9), before) { return }
  expect after.scorecards[0].rating.rank > card.rating.rank
  if owed > 0 { expect after.traced.unapplied == before.traced.unapplied }
}
