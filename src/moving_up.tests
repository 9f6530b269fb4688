// The perfect deliveries that a supplier needs to move up, and the units that it still owes.
// rating.tests has the cases of the arithmetic.
import server/scenarios
import ./command { Rows, at_quarter_end, printed, run_on, weekly_order }
import ./generator {
  Cut, Floor, Minimum, Owed, Truck, last_day, promises_of_one_item, records_of, terms_with,
  trucks_of_one_item, with_own_trucks,
}
import ./helpers { day, ordered, promised, received, trace_through }
import ./records { Records }
import ./report
import ./scorecard { Period, Review, Terms, review }

test "a way up says how many of the period's units are still owed" with scenarios {
  at_quarter_end(() => {
    var rows = weekly_order()
    rows.receipts[0] = "R1,2026-10-01,A,bolt,40"
    rows.lines += ["B,1,Borg,bolt,1500", "C,1,Cole,bolt,200"]
    rows.promises += ["B,1,1,1500,2026-11-02", "C,1,1,100,2026-11-02", "C,1,2,100,2027-01-05"]
    rows.receipts.push("R14,2026-11-02,C,bolt,99")
    rows.cancellations.push("B,1,1,supplier,2026-11-09,300")
    outcome = run_on("--worst 0", rows)
    expect outcome == printed("""
      Deliveries due from 2026-10-01 to 2026-12-31

      Supplier  Rating        Deliveries  Score  Complete  Punctual  Defect-free  To move up
      Acme      on probation          13  74.61    95.38%    40.00%      100.00%  4 perfect deliveries (60 units still owed)
      Borg      unrated                1   0.00     0.00%     0.00%        0.00%  4 perfect deliveries (1,200 units still owed)
      Cole      unrated                1  99.30    99.00%    99.00%      100.00%  4 perfect deliveries (1 unit still owed)

      Cancelled units
      Supplier  Order  Line  Item  Excused  Charged  Had come
      Borg      B      1/1   bolt        0      300         0
      """)
  })
}

test "equal scores are listed by name, and a threshold of 100 is out of reach for both"
    with scenarios {
  at_quarter_end(() => {
    outcome = run_on("--preferred 100.00 --minimum 2 --worst 0", Rows {
      lines: ["A,1,Cole,bolt,200", "B,1,Borg,bolt,200", "C,1,Acme,bolt,100", "D,1,Dent,bolt,200"],
      promises: [
        "A,1,1,100,2026-10-01", "A,1,2,100,2026-12-31", "B,1,1,100,2026-10-01",
        "B,1,2,100,2026-12-31", "D,1,1,100,2026-10-01", "D,1,2,100,2026-12-31",
        "C,1,1,100,2026-11-02",
      ],
      receipts: [
        "R1,2026-10-01,A,bolt,100", "R2,2027-01-04,A,bolt,100", "R3,2026-10-02,B,bolt,200",
        "R4,2026-11-02,C,bolt,100", "R5,2026-09-28,D,bolt,200",
      ],
    })

    expect outcome == printed("""
      Deliveries due from 2026-10-01 to 2026-12-31

      Supplier  Rating     Deliveries   Score  Complete  Punctual  Defect-free  To move up
      Dent      preferred           2  100.00   100.00%   100.00%      100.00%  -
      Borg      approved            2   80.00   100.00%    50.00%      100.00%  out of reach
      Cole      approved            2   80.00   100.00%    50.00%      100.00%  out of reach
      Acme      unrated             1  100.00   100.00%   100.00%      100.00%  1 perfect delivery
      """)
  })
}

// Adds orders to `loaded` that came whole, sound and on their day.
fn with_perfect_deliveries(loaded: Records, supplier: Str, count: Int) -> Records {
  var longer = copy loaded
  for number in 0..count {
    order = "perfect {number}"
    longer.lines.push(ordered(3, order, supplier: supplier))
    longer.promises.push(promised(3, last_day, order))
    longer.receipts.push(received(order, 3, last_day, order))
  }

  longer
}

fn check_ways_up(loaded: Records, terms: Terms) {
  for card in review(loaded, terms).scorecards {
    :perfect_deliveries(needed) = card.next_step else continue
    for count in [needed - 1, needed] {
      cards = review(with_perfect_deliveries(loaded, card.supplier, count), terms).scorecards
      later = cards.first_where(other => other.supplier == card.supplier)
        else panic("it still has orders")
      has_moved_up = later.rating != card.rating and later.rating is :approved | :preferred
      expect has_moved_up == (count == needed)
    }
  }
}

test "making the quoted perfect deliveries moves a supplier up, and one fewer doesn't" (
  owed: List<Owed>,
  trucks: List<Truck>,
  minimum: Minimum,
  floor: Floor,
) {
  check_ways_up(records_of(owed, trucks), terms_with(minimum))
  check_ways_up(records_of(owed, with_own_trucks(owed, trucks)), terms_with(minimum, floor))
}

// The units that the printed summary says its first supplier still owes.
fn printed_as_owed(found: Review, period: Period) -> Int {
  row = report.scorecards(found, period, 0).lines()[3].words().list()
  if row.last() != "owed)" { return 0 }
  row[row.size - 4].trim_prefix("(").replace(",", "").to_int() else panic("it's a count")
}

// The manager reads the row out to the supplier, which then ships just that, on the same order.
test "the units that a row says are owed, and then the trucks that it quotes, move a supplier up" (
  drawn: List<Owed>,
  trucks: List<Truck>,
  cuts: List<Cut>,
  minimum: Minimum,
) {
  terms = Terms { ..terms_with(minimum), period: Period { first: day(1), last: day(11) } }
  var loaded = records_of(promises_of_one_item(drawn), trucks_of_one_item(trucks), cuts)
  before = review(loaded, terms)
  [card] = before.scorecards else return
  :perfect_deliveries(needed) = card.next_step else return

  owed = printed_as_owed(before, terms.period)
  if owed > 0 { loaded.receipts.push(received("owed", owed, 10, "a")) }
  loaded.lines.push(ordered(3 * needed, "a", 4, card.supplier))
  for number in 0..needed {
    loaded.promises.push(promised(3, 11, "a", 4, number))
    loaded.receipts.push(received("perfect {number}", 3, 11, "a"))
  }

  // A promise is open from the start. If the new ones change where an old receipt went, they're no
  // longer just perfect deliveries on top of the old ones.
  after = review(loaded, terms)
  if trace_through(day(9), after) != trace_through(day(9), before) { return }
  expect after.scorecards[0].rating.rank > card.rating.rank
  if owed > 0 { expect after.traced.unapplied == before.traced.unapplied }
}
