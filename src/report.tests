import server/scenarios
import ./command { Rows, at_quarter_end, printed, run_on }
import ./generator { Cut, Owed, Truck, records_of, terms_with }
import ./helpers { cancelled, moved, ordered, promised, quarter, received, reviewed }
import ./records { Records, Rejection }
import ./scorecard { review }

// The first receipt is all rejected, and its replacement comes late and with spares, after the
// buyer has put it off. The last receipt is for an item that nobody ordered.
fn troubled() -> Review {
  loaded = Records {
    lines: [ordered(10)],
    promises: [promised(10, 10)],
    changes: [moved(:buyer, 15, 20)],
    receipts: [received("R1", 4, 10), received("R2", 12, 20), received("R3", 5, 21, item: "cog")],
    rejections: [Rejection { receipt: "R1", quantity: 4 }],
  }

  reviewed(loaded)
}

test "the trace has a row for every part of a receipt, with the date that it was judged by" {
  expect trace_table(troubled().traced).lines()[1..] == [
    "R1,2026-10-10,A,bolt,1,1,2026-10-10,0,4,0",
    "R2,2026-10-20,A,bolt,1,1,2026-10-10,10,0,0",
    "R2,2026-10-20,A,bolt,,,,0,0,2",
    "R3,2026-10-21,A,cog,,,,0,0,5",
  ]
}

test "the report lists all the unapplied units, and mentions more orders only if there are any" {
  expect scorecards(troubled(), quarter.period, worst: 1).lines()[5..] == [
    "Orders that hurt Acme most",
    "  A cost 48.57 of the score",
    "    line 1/1, 10 x bolt due 2026-10-10: 10 late, 4 rejected",
    "      the buyer postponed it to 2026-10-20 after its due date had passed",
    "",
    "Units that went to no order line",
    "Receipt  Date        Order  Item  Units  Why",
    "R2       2026-10-20  A      bolt      2  more than was ordered",
    "R3       2026-10-21  A      cog       5  no line has that order and item",
  ]
}

test "the units that are still owed may be more than an Int holds" {
  most = Int.max_value()
  loaded = Records {
    lines: [ordered(most), ordered(most, line: 2)],
    promises: [promised(most, 10), promised(most, 10, line: 2)],
  }

  expect scorecards(reviewed(loaded), quarter.period, worst: 0)
    .ends_with("8 perfect deliveries (18,446,744,073,709,551,614 units still owed)\n")
}

test "charged units are shown as cancelled, and their section comes before the unapplied units" {
  loaded = Records {
    lines: [ordered(12)],
    promises: [promised(12, 10)],
    receipts: [received("R1", 5, 10), received("R2", 4, 20)],
    cancellations: [cancelled(:buyer, 2, 1), cancelled(:supplier, 6, 12)],
  }

  found = reviewed(loaded)
  expect scorecards(found, quarter.period, worst: 1).lines()[7..] == [
    "    line 1/1, 10 x bolt due 2026-10-10: 5 cancelled",
    "",
    "Cancelled units",
    "Supplier  Order  Line  Item  Excused  Charged  Had come",
    "Acme      A      1/1   bolt        2        5         1",
    "",
    "Units that went to no order line",
    "Receipt  Date        Order  Item  Units  Why",
    "R2       2026-10-20  A      bolt      4  more than was ordered",
  ]
}

test "a delivery's faults are missing, cancelled, late and rejected, in that order" with scenarios {
  at_quarter_end(() => {
    outcome = run_on("--minimum 1", Rows {
      lines: ["PO-1,1,Acme,bolt,120"],
      promises: ["PO-1,1,1,120,2026-10-10"],
      receipts: ["R1,2026-10-10,PO-1,bolt,60", "R2,2026-10-15,PO-1,bolt,20"],
      cancellations: ["PO-1,1,1,buyer,2026-10-02,20", "PO-1,1,1,supplier,2026-10-20,15"],
      rejections: ["R2,5"],
    })

    expect outcome == printed("""
      Deliveries due from 2026-10-01 to 2026-12-31

      Supplier  Rating        Deliveries  Score  Complete  Punctual  Defect-free  To move up
      Acme      on probation           1  74.62    75.00%    60.00%       93.75%  1 perfect delivery (10 units still owed)

      Orders that hurt Acme most
        PO-1 cost 25.38 of the score
          line 1/1, 100 x bolt due 2026-10-10: 10 missing, 15 cancelled, 15 late, 5 rejected

      Cancelled units
      Supplier  Order  Line  Item  Excused  Charged  Had come
      Acme      PO-1   1/1   bolt       20       15         0
      """)
  })
}

test "a delivery's notes give a postponement, a slip and a late postponement, in that order"
    with scenarios {
  at_quarter_end(() => {
    outcome = run_on("--minimum 1", Rows {
      lines: ["A,1,Acme,bolt,100"],
      promises: ["A,1,1,100,2026-10-05"],
      receipts: ["R1,2026-10-25,A,bolt,100", "R2,2026-10-25,A,nut,7"],
      changes: [
        "A,1,1,buyer,2026-10-01,2026-10-12", "A,1,1,supplier,2026-10-10,2026-10-20",
        "A,1,1,buyer,2026-10-15,2026-10-25",
      ],
    })

    expect outcome == printed("""
      Deliveries due from 2026-10-01 to 2026-12-31

      Supplier  Rating        Deliveries  Score  Complete  Punctual  Defect-free  To move up
      Acme      on probation           1  60.00   100.00%     0.00%      100.00%  1 perfect delivery

      Orders that hurt Acme most
        A cost 40.00 of the score
          line 1/1, 100 x bolt due 2026-10-12: 100 late
            the buyer postponed it from 2026-10-05
            the supplier slipped to 2026-10-20
            the buyer postponed it to 2026-10-25 after its due date had passed

      Units that went to no order line
      Receipt  Date        Order  Item  Units  Why
      R2       2026-10-25  A      nut       7  no line has that order and item
      """)
  })
}

test "the printed trace shows every unit that was received" (
  owed: List<Owed>,
  trucks: List<Truck>,
  cuts: List<Cut>,
) {
  loaded = records_of(owed, trucks, cuts)
  printed = trace_table(review(loaded, terms_with(1)).traced)
  var shown = Map<Text, Int>()
  for row in printed.lines()[1..] {
    cells = row.split(',').list()
    for cell in cells[7..] {
      shown.get_or_insert(cells[0], 0) += cell.to_int()
        else panic("the last three cells are counts")
    }
  }

  expect shown == Map.of(loaded.receipts, one => (Text(one.receipt), Int(one.quantity)))
}
