// The floor under the measures. rating.tests has the cases of its arithmetic.
import server/scenarios { CommandResult }
import ./command { Rows, at_quarter_end, printed, refusal, run_on }
import ./generator { Cut, Floor, Owed, Truck, records_of, terms_with, with_own_trucks }
import ./helpers { add_order, came_late, only_card, quarter }
import ./scorecard { Scorecard, review }

// The three deliveries are 100%, 100% and 0% punctual, which is shown as 66.66%.
test "the floor goes by the figure that's shown, and the way up by the exact one" {
  var loaded = came_late()
  for order in ["B", "C"] { add_order(edit loaded, order, "Acme", 10) }
  var terms = quarter
  terms.standards.floor = 66.66
  expect only_card(loaded, terms) == only_card(loaded)
  terms.standards.floor = 66.67
  expect only_card(loaded, terms).rating == :probation and only_card(loaded, terms).is_floored

  // Three times 66.66% and one of 100% would fall short of 75%.
  terms.standards.floor = 75
  expect only_card(loaded, terms).next_step == :perfect_deliveries(1)
}

const five_dates: List<Text> = [
  "2026-10-05", "2026-10-19", "2026-11-02", "2026-11-16", "2026-11-30",
]

// Five orders for 100 units each, PO-N01 to PO-N05, which are due on `five_dates`.
data Vendor {
  name: Text,
  item: Text,
  number: Int,
  arrived: List<Int> = [100, 100, 100, 100, 100],
  dates: List<Text> = five_dates,
  rejected: Int = 0,  // of each receipt
}

const late_once = Vendor {
  name: "Acme",
  item: "bolt",
  number: 1,
  dates: ["2026-10-05", "2026-10-19", "2026-11-05", "2026-11-16", "2026-11-30"],
}

const overships = Vendor {
  name: "Borg",
  item: "housing",
  number: 2,
  arrived: [125, 125, 125, 125, 125],
  rejected: 25,
}

const flawless = Vendor { name: "Elm", item: "cap", number: 5 }

fn run_vendors(options: Str, vendors: [Vendor]) -> CommandResult {
  var rows = Rows {}
  for vendor in vendors {
    for at, arrived in vendor.arrived {
      id = "{vendor.number}0{at + 1}"
      rows.lines.push("PO-{id},1,{vendor.name},{vendor.item},100")
      rows.promises.push("PO-{id},1,1,100,{five_dates[at]}")
      if arrived > 0 {
        rows.receipts.push("R-{id},{vendor.dates[at]},PO-{id},{vendor.item},{arrived}")
      }

      if vendor.rejected > 0 { rows.rejections.push("R-{id},{vendor.rejected}") }
    }
  }

  run_on(options, rows)
}

test "a measure below the floor puts a supplier on probation, and its row says why" with scenarios {
  at_quarter_end(() => {
    expect run_vendors("--floor 87.50", [late_once]) == printed("""
      Deliveries due from 2026-10-01 to 2026-12-31

      Supplier  Rating                Deliveries  Score  Complete  Punctual  Defect-free  To move up
      Acme      on probation (floor)           5  92.00   100.00%    80.00%      100.00%  3 perfect deliveries

      Orders that hurt Acme most
        PO-103 cost 8.00 of the score
          line 1/1, 100 x bolt due 2026-11-02: 100 late
      """)
  })
}

test "a measure that equals the floor passes, and one that's just below it doesn't" with scenarios {
  at_quarter_end(() => {
    expect run_vendors("--floor 80 --worst 1", [overships]) == printed("""
      Deliveries due from 2026-10-01 to 2026-12-31

      Supplier  Rating    Deliveries  Score  Complete  Punctual  Defect-free  To move up
      Borg      approved           5  94.00   100.00%   100.00%       80.00%  1 perfect delivery

      Orders that hurt Borg most
        PO-201 cost 1.20 of the score
          line 1/1, 100 x housing due 2026-10-05: 25 rejected
        and 4 more orders
      """)
    expect run_vendors("--floor 80.01 --worst 1", [overships]) == printed("""
      Deliveries due from 2026-10-01 to 2026-12-31

      Supplier  Rating                Deliveries  Score  Complete  Punctual  Defect-free  To move up
      Borg      on probation (floor)           5  94.00   100.00%   100.00%       80.00%  1 perfect delivery

      Orders that hurt Borg most
        PO-201 cost 1.20 of the score
          line 1/1, 100 x housing due 2026-10-05: 25 rejected
        and 4 more orders
      """)
  })
}

test "suppliers are still listed by score under a floor" with scenarios {
  at_quarter_end(() => {
    short = Vendor { name: "Cole", item: "seal", number: 3, arrived: [100, 50, 100, 100, 100] }
    expect run_vendors("--floor 82 --worst 0", [overships, short, flawless]) == printed("""
      Deliveries due from 2026-10-01 to 2026-12-31

      Supplier  Rating                Deliveries   Score  Complete  Punctual  Defect-free  To move up
      Elm       preferred                      5  100.00   100.00%   100.00%      100.00%  -
      Borg      on probation (floor)           5   94.00   100.00%   100.00%       80.00%  1 perfect delivery
      Cole      approved                       5   93.00    90.00%    90.00%      100.00%  2 perfect deliveries (50 units still owed)
      """)
  })
}

test "the floor counts a measure with no weight, and isn't blamed for a low score" with scenarios {
  at_quarter_end(() => {
    late_and_short = Vendor {
      ..late_once,
      arrived: [100, 100, 100, 40, 100],
      dates: ["2026-10-05", "2026-10-21", "2026-11-02", "2026-11-16", "2026-11-30"],
    }

    skips = Vendor { name: "Dent", item: "die", number: 4, arrived: [100, 0, 100, 0, 100] }
    options = "--floor 70 --complete 50 --punctual 0 --defect-free 50"
    expect run_vendors(options, [late_and_short, skips]) == printed("""
      Deliveries due from 2026-10-01 to 2026-12-31

      Supplier  Rating                Deliveries  Score  Complete  Punctual  Defect-free  To move up
      Acme      on probation (floor)           5  94.00    88.00%    68.00%      100.00%  1 perfect delivery (60 units still owed)
      Dent      on probation                   5  60.00    60.00%    60.00%       60.00%  5 perfect deliveries (200 units still owed)

      Orders that hurt Acme most
        PO-104 cost 6.00 of the score
          line 1/1, 100 x bolt due 2026-11-16: 60 missing

      Orders that hurt Dent most
        PO-402 cost 20.00 of the score
          line 1/1, 100 x die due 2026-10-19: 100 missing
        PO-404 cost 20.00 of the score
          line 1/1, 100 x die due 2026-11-16: 100 missing
      """)
  })
}

test "a flawless supplier meets a floor of 100" with scenarios {
  at_quarter_end(() => {
    expect run_vendors("--floor 100", [flawless]) == printed("""
      Deliveries due from 2026-10-01 to 2026-12-31

      Supplier  Rating     Deliveries   Score  Complete  Punctual  Defect-free  To move up
      Elm       preferred           5  100.00   100.00%   100.00%      100.00%  -
      """)
  })
}

test "the floor doesn't change the trace" with scenarios {
  at_quarter_end(() => {
    expect run_vendors("--floor 87.50 --trace", [late_once]) == printed("""
      receipt,date,order,item,line,installment,due,accepted,rejected,unapplied
      R-101,2026-10-05,PO-101,bolt,1,1,2026-10-05,100,0,0
      R-102,2026-10-19,PO-102,bolt,1,1,2026-10-19,100,0,0
      R-103,2026-11-05,PO-103,bolt,1,1,2026-11-02,100,0,0
      R-104,2026-11-16,PO-104,bolt,1,1,2026-11-16,100,0,0
      R-105,2026-11-30,PO-105,bolt,1,1,2026-11-30,100,0,0
      """)
  })
}

test "a floor that isn't a percentage with at most two decimals exits with 2" with scenarios {
  at_quarter_end(() => {
    for floor in ["100.01", "-0.01"] {
      expect run_vendors("--floor {floor}", [flawless])
        == refusal(2, "--floor: has to be from 0 to 100 (see --help)")
    }

    for floor in ["87.501", "80%", "high"] {
      expect run_vendors("--floor {floor}", [flawless])
        == refusal(2, "--floor has to be a number with at most 2 decimal places (see --help)")
    }
  })
}

test "the floor changes nothing in a review but the ratings and the ways up" (
  owed: List<Owed>,
  trucks: List<Truck>,
  cuts: List<Cut>,
  floor: Floor,
) {
  loaded = records_of(owed, with_own_trucks(owed, trucks), cuts)
  plain = review(loaded, terms_with(1))
  var found = review(loaded, terms_with(1, floor))
  for at, before in plain.scorecards {
    edit card = found.scorecards[at]
    if not card.is_floored { expect card.rating == before.rating }
    card = Scorecard {
      ..card,
      rating: before.rating,
      next_step: before.next_step,
      is_floored: false,
    }
  }

  expect found == plain
}
