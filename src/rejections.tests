// Which promises bear a receipt's rejected units. matching.tests has the smallest cases.
import server/scenarios
import ./command { Rows, at_quarter_end, printed, run_on, weekly_order }
import ./generator {
  Cut, Day, Owed, Truck, promises_of_one_item, records_of, terms_with, trucks_of_one_item,
}
import ./helpers { came_late, day, only_card, received }
import ./matching { Commitment, trace_receipts }
import ./records { Records, Rejection }
import ./scorecard { review }

test "a rejection counts even if its replacement came that day, with an id that sorts first" {
  loaded = Records {
    ..came_late(),
    receipts: [received("R9", 10, 10), received(each("R90", "R10"), 10, 10)],
    rejections: [Rejection { receipt: "R9", quantity: 10 }],
  }

  expect only_card(loaded).tally.score() == 85
}

test "rejected units count in this period, even if the order goes on in the next" with scenarios {
  at_quarter_end(() => {
    orders = [1, 2, 3, 4, 5]
    outcome = run_on("--floor 90 --worst 1", Rows {
      lines: orders.map(n => "P{n},1,Acme,bolt,200"),
      promises: orders.map(n => "P{n},1,1,100,2026-12-01")
        + orders.map(n => "P{n},1,2,100,2027-01-05"),
      receipts: orders.map(n => "R{n},2026-12-01,P{n},bolt,120"),
      rejections: orders.map(n => "R{n},20"),
    })

    expect outcome == printed("""
      Deliveries due from 2026-10-01 to 2026-12-31

      Supplier  Rating                Deliveries  Score  Complete  Punctual  Defect-free  To move up
      Acme      on probation (floor)           5  95.64   100.00%   100.00%       85.47%  3 perfect deliveries

      Orders that hurt Acme most
        P1 cost 0.87 of the score
          line 1/1, 100 x bolt due 2026-12-01: 17 rejected
        and 4 more orders
      """)
  })
}

test "a receipt that's half rejected is half defect-free for every promise" with scenarios {
  at_quarter_end(() => {
    rows = Rows {
      ..weekly_order(),
      receipts: ["R1,2026-10-01,A,bolt,2600"],
      rejections: ["R1,1300"],
    }

    outcome = run_on("--floor 90 --worst 0", rows)
    expect outcome == printed("""
      Deliveries due from 2026-10-01 to 2026-12-31

      Supplier  Rating                Deliveries  Score  Complete  Punctual  Defect-free  To move up
      Acme      on probation (floor)          13  85.00   100.00%   100.00%       50.00%  52 perfect deliveries
      """)
  })
}

test "shares of rejected units are rounded up in turn, and an empty one has no row" with scenarios {
  at_quarter_end(() => {
    outcome = run_on("--trace", Rows {
      lines: ["A,1,Acme,bolt,30", "B,1,Acme,bolt,200", "C,1,Acme,bolt,40"],
      promises: [
        "A,1,1,10,2026-10-01", "A,1,2,10,2026-10-08", "A,1,3,10,2026-10-15", "B,1,1,100,2026-10-01",
        "B,1,2,100,2026-10-08", "C,1,1,10,2026-10-01", "C,1,2,30,2026-10-08",
      ],
      receipts: ["R1,2026-10-01,A,bolt,30", "R2,2026-10-01,B,bolt,101", "R3,2026-10-01,C,bolt,100"],
      rejections: ["R1,4", "R2,1", "R3,20"],
    })

    expect outcome == printed("""
      receipt,date,order,item,line,installment,due,accepted,rejected,unapplied
      R1,2026-10-01,A,bolt,1,1,2026-10-01,10,2,0
      R1,2026-10-01,A,bolt,1,2,2026-10-08,10,1,0
      R1,2026-10-01,A,bolt,1,3,2026-10-15,6,1,0
      R2,2026-10-01,B,bolt,1,1,2026-10-01,100,1,0
      R3,2026-10-01,C,bolt,1,1,2026-10-01,10,5,0
      R3,2026-10-01,C,bolt,1,2,2026-10-08,30,15,0
      R3,2026-10-01,C,bolt,,,,0,0,40
      """)
  })
}

test "a day's rejected receipt is taken first, and one that finds the order full is spare"
    with scenarios {
  at_quarter_end(() => {
    outcome = run_on("--trace", Rows {
      lines: ["A,1,Acme,bolt,100"],
      promises: ["A,1,1,100,2026-10-05"],
      receipts: ["R1,2026-10-05,A,bolt,100", "R2,2026-10-05,A,bolt,100", "R3,2026-10-06,A,bolt,50"],
      rejections: ["R2,60", "R2,40", "R3,50"],
    })

    expect outcome == printed("""
      receipt,date,order,item,line,installment,due,accepted,rejected,unapplied
      R2,2026-10-05,A,bolt,1,1,2026-10-05,0,100,0
      R1,2026-10-05,A,bolt,1,1,2026-10-05,100,0,0
      R3,2026-10-06,A,bolt,,,,0,0,50
      """)
  })
}

fn defects_by(last: Day, owed: [Owed], trucks: [Truck]) -> Int {
  review(
    records_of(promises_of_one_item(owed), trucks_of_one_item(trucks)),
    terms_with(1),
  ).traced.deliveries
    .flat_map(delivery => delivery.fills)
    .filter(fill => fill.receipt.date <= day(last))
    .sum(fill => fill.rejected)
}

test "a sound receipt hides no defect of its own day or an earlier one" (
  owed: List<Owed>,
  trucks: List<Truck>,
  extra: Truck,
) {
  sound: List<Truck> = [Truck { ..extra, defects: 0 }]
  expect defects_by(extra.day, owed, sound + trucks) == defects_by(extra.day, owed, trucks)
}

// What each promise takes of `truck`, which comes after `earlier`, as its good and rejected units.
fn parts_of(truck: Truck, owed: [Commitment], earlier: [Truck]) -> List<(Int, Int)> {
  loaded = records_of([], earlier + [truck])
  trace_receipts([], owed, loaded.receipts, loaded.rejections).deliveries.map(delivery => {
    fills = delivery.fills.filter(fill => fill.receipt.date == day(truck.day))
    expect fills.size <= 1 and fills.all(fill => fill.accepted + fill.rejected > 0)
    (fills.sum(fill => fill.accepted), fills.sum(fill => fill.rejected))
  })
}

// The dates are settled once, since a sound truck could make a late postponement needless.
test "each promise bears its share of a receipt's rejected units, and good units stay put" (
  drawn: List<Owed>,
  trucks: List<Truck>,
  cuts: List<Cut>,
  last: Truck,
) {
  truck = Truck { ..last, order: :a, line: :first }
  earlier = trucks_of_one_item(trucks).filter(one => one.day < truck.day)
  found = review(records_of(promises_of_one_item(drawn), earlier + [truck], cuts), terms_with(1))
  owed = found.traced.deliveries.map(delivery => delivery.commitment)
  bad = truck.bad()
  good = truck.quantity - bad
  parts = parts_of(truck, owed, earlier)
  if_sound = parts_of(Truck { ..truck, defects: 0 }, owed, earlier).map(part => part.0)
  total = if_sound.sum()
  expect parts.sum(part => part.1) == if total == 0 { 0 } else { bad }

  // A wholly rejected truck also reaches the cancelled units that a sound one would pass.
  is_waiting = owed.any(
    one => day(truck.day) <= one.due.on_time_by and one.charges.through(one.due.on_time_by) > 0
  )
  if good == 0 and is_waiting { return }
  for at, (_, rejected) in parts {
    expect total == 0 or (rejected * total - bad * if_sound[at]).abs() < total
  }

  if good > 0 {
    without_bad = parts_of(Truck { ..truck, quantity: good, defects: 0 }, owed, earlier)
    expect parts.map(part => part.0) == without_bad.map(part => part.0)
  }
}
