import ./generator { Cut, Owed, Truck, records_of, terms_with }
import ./helpers { cancelled, moved, ordered, promised, quarter, received, reviewed }
import ./records { Records, Rejection }
import ./scorecard { review }

// The first receipt is all rejected, and its replacement comes late and with spares, after the
// buyer has put it off. The last receipt is for an item that nobody ordered.
fn troubled() -> Review {
  loaded = Records {
    lines: [ordered(10)],
    promises: [promised(10, 10)],
    changes: [moved(:buyer, 15, 20)],
    receipts: [received("R1", 4, 10), received("R2", 12, 20), received("R3", 5, 21, item: "cog")],
    rejections: [Rejection { receipt: "R1", quantity: 4 }],
  }

  reviewed(loaded)
}

test "the trace has a row for every part of a receipt, with the date that it was judged by" {
  expect trace_table(troubled().traced).lines()[1..] == [
    "R1,2026-10-10,A,bolt,1,1,2026-10-10,0,4,0",
    "R2,2026-10-20,A,bolt,1,1,2026-10-10,10,0,0",
    "R2,2026-10-20,A,bolt,,,,0,0,2",
    "R3,2026-10-21,A,cog,,,,0,0,5",
  ]
}

test "the report lists all the unapplied units, and mentions more orders only if there are any" {
  expect scorecards(troubled(), quarter.period, worst: 1).lines()[5..] == [
    "Orders that hurt Acme most",
    "  A cost 48.57 of the score",
    "    line 1/1, 10 x bolt due 2026-10-10: 10 late, 4 rejected",
    "      the buyer postponed it to 2026-10-20 after its due date had passed",
    "",
    "Units that went to no order line",
    "Receipt  Date        Order  Item  Units  Why",
    "R2       2026-10-20  A      bolt      2  more than was ordered",
    "R3       2026-10-21  A      cog       5  no line has that order and item",
  ]
}

test "the units that are still owed may be more than an Int holds" {
  most = Int.max_value()
  loaded = Records {
    lines: [ordered(most), ordered(most, line: 2)],
    promises: [promised(most, 10), promised(most, 10, line: 2)],
  }

  expect scorecards(reviewed(loaded), quarter.period, worst: 0)
    .ends_with("8 perfect deliveries (18,446,744,073,709,551,614 units still owed)\n")
}

test "charged units are shown as cancelled, and their section comes before the unapplied units" {
  loaded = Records {
    lines: [ordered(12)],
    promises: [promised(12, 10)],
    receipts: [received("R1", 5, 10), received("R2", 4, 20)],
    cancellations: [cancelled(:buyer, 2, 1), cancelled(:supplier, 6, 12)],
  }

  found = reviewed(loaded)
  expect scorecards(found, quarter.period, worst: 1).lines()[7..] == [
    "    line 1/1, 10 x bolt due 2026-10-10: 5 cancelled",
    "",
    "Cancelled units",
    "Supplier  Order  Line  Item  Excused  Charged  Had come",
    "Acme      A      1/1   bolt        2        5         1",
    "",
    "Units that went to no order line",
    "Receipt  Date        Order  Item  Units  Why",
    "R2       2026-10-20  A      bolt      4  more than was ordered",
  ]
}

test "the printed trace shows every unit that was received" (
  owed: List<Owed>,
  trucks: List<Truck>,
  cuts: List<Cut>,
) {
  loaded = records_of(owed, trucks, cuts)
  printed = trace_table(review(loaded, terms_with(1)).traced)
  var shown = Map<Text, Int>()
  for row in printed.lines()[1..] {
    cells = row.split(',').list()
    for cell in cells[7..] {
      shown.get_or_insert(cells[0], 0) += cell.to_int()
        else panic("the last three cells are counts")
    }
  }

  expect shown == Map.of(loaded.receipts, one => (Text(one.receipt), Int(one.quantity)))
}
