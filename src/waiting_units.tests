// Units that were charged by their due date, which wait behind all others of their order and item.
import server/scenarios
import ./cancellations { units_after }
import ./command { Rows, at_quarter_end, printed, run_on, weekly_order }
import ./generator { Cut, Day, Owed, Truck, cuts_of, promises_of_one_item, records_of, terms_with }
import ./helpers { cancelled, ordered, promised, received, reviewed }
import ./model { deadline_of }
import ./records { Records, Rejection }
import ./scorecard { review }

// Two trucks were promised for day 10, and one came. A third came on its own day, day 20.
fn punctual_after_cancelling(installment: Int) -> List<Int> {
  loaded = Records {
    lines: [ordered(30)],
    promises: [
      promised(10, 10),
      promised(10, 10, installment: 2),
      promised(10, 20, installment: 3),
    ],
    receipts: [received("R1", 10, 10), received("R3", 10, 20)],
    cancellations: [cancelled(:supplier, 10, 10, installment)],
  }

  reviewed(loaded).traced.deliveries.map(one => Int(one.on_time()))
}

test "of two trucks that are due on the same day, either may be the one that's cancelled" {
  expect punctual_after_cancelling(2) == [10, 0, 10]
  expect punctual_after_cancelling(1) == [0, 10, 10]
}

test "units that are charged by the due date wait for those of a later promise" {
  expect units_after([cancelled(:supplier, 2, each(5, 10))], each(10, 11)) == ["8+0", "3+1"]
}

// Had the receipt been good, its fifth unit would have gone to the cancelled promise, unless a
// third one was open.
test "waiting units bear rejected ones in their usual turn, if the receipt would reach them" {
  has_third = each(false, true)
  var loaded = Records {
    lines: [ordered(if has_third { 8 } else { 5 })],
    promises: [promised(1, 1), promised(4, 2, installment: 2)],
    receipts: [received("R1", 5, 1)],
    rejections: [Rejection { receipt: "R1", quantity: 1 }],
    cancellations: [cancelled(:supplier, 1, 1)],
  }

  if has_third { loaded.promises.push(promised(3, 11, installment: 3)) }
  units = reviewed(loaded).traced.deliveries.map(one => "{one.accepted}+{one.rejected()}")
  expect units.join(" ") == if has_third { "0+0 4+1 0+0" } else { "0+1 4+0" }
}

test "a truck that we postponed past a cancelled one meets its own promise" with scenarios {
  at_quarter_end(() => {
    var rows = weekly_order(skipped: 3)
    rows.cancellations.push("A,1,3,supplier,2026-10-15,100")
    rows.changes.push("A,1,2,buyer,2026-10-07,2026-10-16")
    rows.receipts[1] = "R2,2026-10-14,A,bolt,100"
    outcome = run_on("", rows)
    expect outcome == printed("""
      Deliveries due from 2026-10-01 to 2026-12-31

      Supplier  Rating    Deliveries  Score  Complete  Punctual  Defect-free  To move up
      Acme      approved          13  92.30    92.30%    92.30%       92.30%  7 perfect deliveries

      Orders that hurt Acme most
        A cost 7.69 of the score
          line 1/3, 100 x bolt due 2026-10-15: 100 cancelled

      Cancelled units
      Supplier  Order  Line  Item  Excused  Charged  Had come
      Acme      A      1/3   bolt        0      100         0
      """)
  })
}

// A has units to spare, B has a tie, C is wholly rejected, and D is cancelled a day too late.
test "units that are cancelled by their due date take only what's spare" with scenarios {
  at_quarter_end(() => {
    outcome = run_on("--trace", Rows {
      lines: ["A,1,Acme,bolt,200", "B,1,Acme,bolt,200", "C,1,Acme,bolt,200", "D,1,Acme,bolt,200"],
      promises: [
        "A,1,1,100,2026-10-15", "A,1,2,100,2026-10-22", "B,1,1,100,2026-10-15",
        "B,1,2,100,2026-10-15", "C,1,1,100,2026-10-15", "C,1,2,100,2026-10-22",
        "D,1,1,100,2026-10-15", "D,1,2,100,2026-10-22",
      ],
      receipts: [
        "R1,2026-10-15,A,bolt,170", "R2,2026-10-15,B,bolt,100", "R3,2026-10-15,C,bolt,100",
        "R4,2026-10-22,C,bolt,100", "R5,2026-10-15,D,bolt,100",
      ],
      cancellations: [
        "A,1,1,supplier,2026-10-15,40", "B,1,1,supplier,2026-10-15,100",
        "C,1,1,supplier,2026-10-15,100", "D,1,1,supplier,2026-10-16,100",
      ],
      rejections: ["R3,100"],
    })

    expect outcome == printed("""
      receipt,date,order,item,line,installment,due,accepted,rejected,unapplied
      R1,2026-10-15,A,bolt,1,1,2026-10-15,70,0,0
      R1,2026-10-15,A,bolt,1,2,2026-10-22,100,0,0
      R2,2026-10-15,B,bolt,1,2,2026-10-15,100,0,0
      R3,2026-10-15,C,bolt,1,1,2026-10-15,0,100,0
      R4,2026-10-22,C,bolt,1,2,2026-10-22,100,0,0
      R5,2026-10-15,D,bolt,1,1,2026-10-15,100,0,0
      """)
  })
}

test "rejected units stay with their truck only if they're cancelled after its due date"
    with scenarios {
  at_quarter_end(() => {
    outcome = run_on("--trace", Rows {
      lines: ["A,1,Acme,bolt,200", "B,1,Acme,bolt,200"],
      promises: [
        "A,1,1,100,2026-10-15", "A,1,2,100,2026-10-22", "B,1,1,100,2026-10-15",
        "B,1,2,100,2026-10-22",
      ],
      receipts: [
        "R1,2026-10-15,A,bolt,100", "R2,2026-10-22,A,bolt,100", "R3,2026-10-15,B,bolt,100",
        "R4,2026-10-22,B,bolt,100",
      ],
      cancellations: ["A,1,1,supplier,2026-10-15,40", "B,1,1,supplier,2026-10-16,40"],
      rejections: ["R1,40", "R3,40"],
    })

    expect outcome == printed("""
      receipt,date,order,item,line,installment,due,accepted,rejected,unapplied
      R1,2026-10-15,A,bolt,1,1,2026-10-15,60,24,0
      R1,2026-10-15,A,bolt,1,2,2026-10-22,0,16,0
      R2,2026-10-22,A,bolt,1,2,2026-10-22,100,0,0
      R3,2026-10-15,B,bolt,1,1,2026-10-15,60,40,0
      R4,2026-10-22,B,bolt,1,2,2026-10-22,100,0,0
      """)
  })
}

// Each truck brings what's left of its promise, on its due date or on an earlier day that's drawn.
test "what's cancelled by its due date, for any cause, makes no other truck late" (
  drawn: List<Owed>,
  drawn_cuts: List<Cut>,
  days: List<Day>,
) {
  owed = promises_of_one_item(drawn)
  if owed.is_empty() { return }
  cuts = drawn_cuts.map(cut => Cut {
    ..cut,
    day: min(cut.day, deadline_of(owed[Int(cut.promise) % owed.size])),
  })

  shipped = List.filled_by(
    owed.size,
    at => owed[at].quantity - cuts_of(owed, at, cuts).sum(cut => cut.quantity),
  )
  var trucks = List<Truck>()
  for at, quantity in shipped {
    due = deadline_of(owed[at])
    came = min(days.get(at) else due, due)
    if quantity > 0 {
      trucks.push(Truck { order: :a, line: :first, quantity, defects: 0, day: came })
    }
  }

  for delivery in review(records_of(owed, trucks, cuts), terms_with(1)).traced.deliveries {
    expect delivery.on_time() == shipped[delivery.commitment.promise.installment]
    expect delivery.missing() == delivery.charged()
  }
}
