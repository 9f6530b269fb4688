// These tests run the real main on a simulated machine.
import tasks
import server/scenarios { CommandResult, run_command, start_command, write_file }
import ./command { Rows, at_quarter_end, printed, refusal, run_on, weekly_order }
import ./helpers { quarter, reviewed }

const example = embed "../example/"
const example_report: Str = embed "../test/example.out"
const uncancelled_report: Str = embed "../test/uncancelled.out"
const example_quarter = "example --from 2026-10-01 --to 2026-12-31"

// The machine has a copy of example/.
fn with_example(scene: fn()) {
  at_quarter_end(() => {
    for (name, contents) in example { write_file("example/{name}", contents) }
    scene()
  })
}

// The supplier's row of the summary, with single spaces.
fn row(supplier: Str, arguments: Str) -> Text {
  output = run_command(arguments).stdout
  line = output.lines().first_where(line => line.starts_with(supplier)) else return "no row"
  line.words().list().join(" ")
}

test "the example's report" with scenarios {
  with_example(() => {
    expect run_command(example_quarter) == CommandResult { stdout: example_report }
  })
}

test "the cancellations may be left out, or have no rows" with scenarios {
  with_example(() => {
    for (name, contents) in example {
      if name != "cancellations.csv" { write_file("five/{name}", contents) }
    }

    if each(false, true) {
      write_file("five/cancellations.csv", "order,line,installment,cause,date,quantity\n")
    }

    expect run_command("five --from 2026-10-01 --to 2026-12-31")
      == CommandResult { stdout: uncancelled_report }
  })
}

test "cancellations that are there but can't be read are an error" with scenarios {
  with_example(() => {
    write_file("example/cancellations.csv", "")
    expect run_command(example_quarter) == refusal(1, "cancellations.csv: there's no column order")
    write_file("example/cancellations.csv", [u8(0xff)])
    expect run_command(example_quarter)
      == refusal(2, "\"example/cancellations.csv\": it isn't UTF-8 text")
  })
}

test "the options set the weights, the thresholds and the minimum" with scenarios {
  with_example(() => {
    expect row(
      "Cole",
      "{example_quarter} --complete 90 --punctual 10 --defect-free 0 --approved 77.2",
    )
      == "Cole Plastics approved 5 77.20 80.00% 52.00% 80.00% 18 perfect deliveries (50 units still owed)"
    expect row("Dent", "{example_quarter} --minimum 1")
      == "Dent Tooling preferred 1 100.00 100.00% 100.00% 100.00% -"
    expect row("Borg", "{example_quarter} --preferred 100").ends_with("out of reach")
    expect row("Cole", "{example_quarter} --floor 100").ends_with("out of reach")
    expect row("Dent", "example --from 2026-10-01 --to 2026-10-31 --minimum 1")
      == "Dent Tooling unrated 0 - - - - 1 perfect delivery"
  })
}

test "--worst limits the orders that are shown" with scenarios {
  with_example(() => {
    output = run_command("{example_quarter} --worst 1").stdout
    expect output.contains("PO-201") and not output.contains("PO-202")
    expect output.contains("  and 1 more order\n")
    expect not run_command("{example_quarter} --worst 0").stdout.contains("hurt")
  })
}

test "--trace shows where each receipt went" with scenarios {
  with_example(() => {
    rows = run_command("{example_quarter} --trace").stdout.lines().map(line => Text(line))
    expect rows[0] == "receipt,date,order,item,line,installment,due,accepted,rejected,unapplied"
    expect rows.filter(line => ["R-08", "R-12", "R-15"].any(id => line.starts_with(id))) == [
      "R-15,2026-12-03,PO-101,bolt,1,3,2026-12-04,1000,0,0",
      "R-08,2026-11-13,PO-202,cover,2,1,2026-11-16,72,8,0",
      "R-12,2026-11-23,PO-301,cap,1,2,2026-11-09,200,0,0",
      "R-12,2026-11-23,PO-301,cap,1,3,2026-12-01,500,0,0",
      "R-15,2026-12-03,PO-101,bolt,,,,0,0,50",
    ]
  })
}

test "a period that hasn't ended gets a warning" with scenarios {
  with_example(() => {
    outcome = run_command("example --from 2026-10-01 --to 2027-01-01")
    expect outcome.exit_code == 0 and outcome.stdout.contains("Acme")
    expect outcome.stderr.starts_with("scorecard: warning: --to is in the future")
  })
}

test "options that contradict each other exit with 2" with scenarios {
  with_example(() => {
    expect run_command("example --from 2026-10-02 --to 2026-10-01")
      == refusal(2, "--from is after --to (see --help)")
    expect run_command("{example_quarter} --complete 31")
      == refusal(2, "--complete, --punctual and --defect-free have to add up to 100 (see --help)")
    expect run_command("{example_quarter} --approved 95")
      == refusal(2, "--approved has to be below --preferred (see --help)")
  })
}

test "a missing table exits with 2, and bad records with 1" with scenarios {
  with_example(() => {
    expect run_command("other --from 2026-10-01 --to 2026-12-31")
      == refusal(2, "\"other/lines.csv\": no such file or folder")
    write_file("example/rejections.csv", "receipt,quantity\nR-08,81\n")
    expect run_command(example_quarter)
      == refusal(1, "more units of receipt R-08 were rejected than received")
    write_file("example/rejections.csv", "receipt,quantity\nR-08,-1\n")
    expect run_command(example_quarter)
      == refusal(1, "rejections.csv: quantity: has to be at least 1, on line 2")
  })
}

test "a name can't steer the terminal" with scenarios {
  with_example(() => {
    for (name, contents) in example {
      write_file("example/{name}", contents.replace("Cole", "\u{1b}[2J").replace("PO-", "\u{1b}"))
    }

    outcome = run_command(example_quarter + each("", " --trace"))
    expect outcome.exit_code == 0 and not outcome.stdout.contains("\u{1b}")
  })
}

// Changes one byte of one of the example's tables, or cuts the table off there.
test "damaged input is reviewed or refused" (which: u8, position: u16, new_byte: u8?) {
  var files = Map.of(example, ((name, contents)) => (Text(name), copy contents))
  edit damaged = files.get(example[Int(which) % example.size].0) else panic("it's there")
  at = Int(position) % damaged.size
  if new_byte is some(byte) { damaged[at] = byte } else { damaged.truncate(at) }

  _ = tasks.isolated(limits: tasks.Limits { cpu: :total(1s), memory: 1 << 28 }, () => {
    loaded = tables.read_all(_ => true, source => files[source.file_name()].utf8_lossy()) catch _ {
      return 0
    }

    review = reviewed(loaded, Terms { period: quarter.period }) catch _ { return 0 }
    report.scorecards(review, quarter.period, 3).size
  })
}

test "a reader that goes away ends the tool with 141" with scenarios {
  with_example(() => {
    process = start_command(example_quarter)
    process.close_output()
    expect process.wait_for_exit(1m) == 141
  })
}

// The second of five weekly trucks never came.
fn second_truck_skipped(cancellations: List<Text>) -> Rows {
  Rows { ..weekly_order("PO-1", weeks: 5, first_day: 5, skipped: 2), cancellations }
}

test "promises that we cancel whole and in time are no deliveries" with scenarios {
  at_quarter_end(() => {
    var rows = second_truck_skipped([
      "PO-2,1,1,buyer,2026-10-15,20", "PO-2,1,1,buyer,2026-10-15,20",
      "PO-1,1,2,buyer,2026-10-06,100",
    ])

    rows.lines.push("PO-2,1,Borg,cover,40")
    rows.promises.push("PO-2,1,1,40,2026-11-10")
    rows.receipts.push("R9,2026-11-10,PO-2,cover,40")
    outcome = run_on("", rows)
    expect outcome == printed("""
      Deliveries due from 2026-10-01 to 2026-12-31

      Supplier  Rating   Deliveries   Score  Complete  Punctual  Defect-free  To move up
      Acme      unrated           4  100.00   100.00%   100.00%      100.00%  1 perfect delivery
      Borg      unrated           0       -         -         -            -  5 perfect deliveries

      Cancelled units
      Supplier  Order  Line  Item   Excused  Charged  Had come
      Acme      PO-1   1/2   bolt       100        0         0
      Borg      PO-2   1/1   cover       40        0         0

      Units that went to no order line
      Receipt  Date        Order  Item   Units  Why
      R9       2026-11-10  PO-2   cover     40  more than was ordered
      """)
  })
}

test "a skipped truck is charged, and later trucks meet their own promises" with scenarios {
  at_quarter_end(() => {
    outcome = run_on("", second_truck_skipped(["PO-1,1,2,supplier,2026-10-12,100"]))
    expect outcome == printed("""
      Deliveries due from 2026-10-01 to 2026-12-31

      Supplier  Rating    Deliveries  Score  Complete  Punctual  Defect-free  To move up
      Acme      approved           5  80.00    80.00%    80.00%       80.00%  15 perfect deliveries

      Orders that hurt Acme most
        PO-1 cost 20.00 of the score
          line 1/2, 100 x bolt due 2026-10-12: 100 cancelled

      Cancelled units
      Supplier  Order  Line  Item  Excused  Charged  Had come
      Acme      PO-1   1/2   bolt        0      100         0
      """)
  })
}

test "a cancellation is excused up to the due date, as we postponed it" with scenarios {
  at_quarter_end(() => {
    outcome = run_on("--minimum 1", Rows {
      lines: [
        "PO-1,1,Acme,bolt,100", "PO-2,1,Borg,bolt,100", "PO-3,1,Cole,bolt,100",
        "PO-4,1,Dent,bolt,100",
      ],
      promises: [
        "PO-1,1,1,100,2026-10-10", "PO-2,1,1,100,2026-10-10", "PO-3,1,1,100,2026-10-10",
        "PO-4,1,1,100,2026-10-10",
      ],
      receipts: [
        "R1,2026-10-10,PO-1,bolt,80", "R2,2026-10-10,PO-2,bolt,80", "R3,2026-10-10,PO-3,bolt,80",
        "R4,2026-10-10,PO-4,bolt,80",
      ],
      cancellations: [
        "PO-1,1,1,buyer,2026-10-10,20", "PO-2,1,1,buyer,2026-10-11,20",
        "PO-3,1,1,buyer,2026-10-20,20", "PO-4,1,1,buyer,2026-10-15,20",
      ],
      changes: ["PO-3,1,1,buyer,2026-10-05,2026-10-20", "PO-4,1,1,supplier,2026-10-05,2026-10-20"],
    })

    expect outcome == printed("""
      Deliveries due from 2026-10-01 to 2026-12-31

      Supplier  Rating     Deliveries   Score  Complete  Punctual  Defect-free  To move up
      Acme      preferred           1  100.00   100.00%   100.00%      100.00%  -
      Cole      preferred           1  100.00   100.00%   100.00%      100.00%  -
      Borg      approved            1   86.00    80.00%    80.00%      100.00%  2 perfect deliveries
      Dent      approved            1   86.00    80.00%    80.00%      100.00%  2 perfect deliveries

      Orders that hurt Borg most
        PO-2 cost 14.00 of the score
          line 1/1, 100 x bolt due 2026-10-10: 20 cancelled

      Orders that hurt Dent most
        PO-4 cost 14.00 of the score
          line 1/1, 100 x bolt due 2026-10-10: 20 cancelled
            the supplier slipped to 2026-10-20

      Cancelled units
      Supplier  Order  Line  Item  Excused  Charged  Had come
      Acme      PO-1   1/1   bolt       20        0         0
      Borg      PO-2   1/1   bolt        0       20         0
      Cole      PO-3   1/1   bolt       20        0         0
      Dent      PO-4   1/1   bolt        0       20         0
      """)
  })
}

test "a delivery's faults are missing, cancelled, late and rejected, in that order" with scenarios {
  at_quarter_end(() => {
    outcome = run_on("--minimum 1", Rows {
      lines: ["PO-1,1,Acme,bolt,120"],
      promises: ["PO-1,1,1,120,2026-10-10"],
      receipts: ["R1,2026-10-10,PO-1,bolt,60", "R2,2026-10-15,PO-1,bolt,20"],
      cancellations: ["PO-1,1,1,buyer,2026-10-02,20", "PO-1,1,1,supplier,2026-10-20,15"],
      rejections: ["R2,5"],
    })

    expect outcome == printed("""
      Deliveries due from 2026-10-01 to 2026-12-31

      Supplier  Rating        Deliveries  Score  Complete  Punctual  Defect-free  To move up
      Acme      on probation           1  74.62    75.00%    60.00%       93.75%  1 perfect delivery (10 units still owed)

      Orders that hurt Acme most
        PO-1 cost 25.38 of the score
          line 1/1, 100 x bolt due 2026-10-10: 10 missing, 15 cancelled, 15 late, 5 rejected

      Cancelled units
      Supplier  Order  Line  Item  Excused  Charged  Had come
      Acme      PO-1   1/1   bolt       20       15         0
      """)
  })
}

test "cancelled units are listed for the period, even with --worst 0" with scenarios {
  at_quarter_end(() => {
    outcome = run_on("--minimum 1 --worst 0", Rows {
      lines: ["PO-1,1,Acme,bolt,100", "PO-1,2,Acme,nut,50", "PO-1,10,Acme,pin,30"],
      promises: [
        "PO-1,1,1,100,2026-10-10", "PO-1,2,1,25,2026-11-10", "PO-1,2,2,25,2027-01-05",
        "PO-1,10,1,30,2026-12-01",
      ],
      receipts: [
        "R1,2026-10-20,PO-1,bolt,70", "R2,2026-10-21,PO-1,bolt,30", "R3,2026-11-10,PO-1,nut,25",
        "R4,2026-12-01,PO-1,pin,30",
      ],
      cancellations: [
        "PO-1,10,1,buyer,2026-12-05,30", "PO-1,1,1,buyer,2026-10-20,50",
        "PO-1,2,1,supplier,2026-11-01,25", "PO-1,2,2,buyer,2026-12-01,25",
      ],
    })

    expect outcome == printed("""
      Deliveries due from 2026-10-01 to 2026-12-31

      Supplier  Rating    Deliveries  Score  Complete  Punctual  Defect-free  To move up
      Acme      approved           3  83.66    90.00%    66.66%      100.00%  7 perfect deliveries

      Cancelled units
      Supplier  Order  Line  Item  Excused  Charged  Had come
      Acme      PO-1   1/1   bolt        0       30        20
      Acme      PO-1   2/1   nut         0        0        25
      Acme      PO-1   10/1  pin         0        0        30

      Units that went to no order line
      Receipt  Date        Order  Item  Units  Why
      R2       2026-10-21  PO-1   bolt     30  more than was ordered
      """)
  })
}

test "the trace shows receipts passing a promise that was closed short" with scenarios {
  at_quarter_end(() => {
    outcome = run_on("--trace", Rows {
      lines: ["PO-1,1,Acme,bolt,200"],
      promises: ["PO-1,1,1,100,2026-10-10", "PO-1,1,2,100,2026-11-10"],
      receipts: [
        "R1,2026-10-10,PO-1,bolt,60", "R2,2026-10-25,PO-1,bolt,30", "R3,2026-11-10,PO-1,bolt,90",
      ],
      cancellations: ["PO-1,1,1,supplier,2026-10-12,30", "PO-1,1,2,buyer,2026-10-12,10"],
      rejections: ["R2,4"],
    })

    expect outcome == printed("""
      receipt,date,order,item,line,installment,due,accepted,rejected,unapplied
      R1,2026-10-10,PO-1,bolt,1,1,2026-10-10,60,0,0
      R2,2026-10-25,PO-1,bolt,1,1,2026-10-10,10,2,0
      R2,2026-10-25,PO-1,bolt,1,2,2026-11-10,16,2,0
      R3,2026-11-10,PO-1,bolt,1,2,2026-11-10,74,0,0
      R3,2026-11-10,PO-1,bolt,,,,0,0,16
      """)
  })
}

test "cancellations that contradict the promises are refused" with scenarios {
  at_quarter_end(() => {
    expect run_on("", second_truck_skipped([
      "PO-1,1,2,buyer,2026-10-06,60", "PO-1,1,2,supplier,2026-10-14,41",
    ])) == refusal(1, "more units of order PO-1 line 1 installment 2 were cancelled than promised")
    expect run_on("", second_truck_skipped(["PO-7,1,1,buyer,2026-10-06,10"])) == refusal(
      1,
      "there's a cancellation for order PO-7 line 1 installment 1, but no such promise",
    )
  })
}

const five_dates: List<Text> = [
  "2026-10-05", "2026-10-19", "2026-11-02", "2026-11-16", "2026-11-30",
]

// Five orders for 100 units each, PO-N01 to PO-N05, which are due on `five_dates`.
data Vendor {
  name: Text,
  item: Text,
  number: Int,
  arrived: List<Int> = [100, 100, 100, 100, 100],
  dates: List<Text> = five_dates,
  rejected: Int = 0,  // of each receipt
}

const late_once = Vendor {
  name: "Acme",
  item: "bolt",
  number: 1,
  dates: ["2026-10-05", "2026-10-19", "2026-11-05", "2026-11-16", "2026-11-30"],
}

const overships = Vendor {
  name: "Borg",
  item: "housing",
  number: 2,
  arrived: [125, 125, 125, 125, 125],
  rejected: 25,
}

const flawless = Vendor { name: "Elm", item: "cap", number: 5 }

fn run_vendors(options: Str, vendors: [Vendor]) -> CommandResult {
  var rows = Rows {}
  for vendor in vendors {
    for at, arrived in vendor.arrived {
      id = "{vendor.number}0{at + 1}"
      rows.lines.push("PO-{id},1,{vendor.name},{vendor.item},100")
      rows.promises.push("PO-{id},1,1,100,{five_dates[at]}")
      if arrived > 0 {
        rows.receipts.push("R-{id},{vendor.dates[at]},PO-{id},{vendor.item},{arrived}")
      }

      if vendor.rejected > 0 { rows.rejections.push("R-{id},{vendor.rejected}") }
    }
  }

  run_on(options, rows)
}

test "a measure below the floor puts a supplier on probation, and its row says why" with scenarios {
  at_quarter_end(() => {
    expect run_vendors("--floor 87.50", [late_once]) == printed("""
      Deliveries due from 2026-10-01 to 2026-12-31

      Supplier  Rating                Deliveries  Score  Complete  Punctual  Defect-free  To move up
      Acme      on probation (floor)           5  92.00   100.00%    80.00%      100.00%  3 perfect deliveries

      Orders that hurt Acme most
        PO-103 cost 8.00 of the score
          line 1/1, 100 x bolt due 2026-11-02: 100 late
      """)
  })
}

test "a measure that equals the floor passes, and one that's just below it doesn't" with scenarios {
  at_quarter_end(() => {
    expect run_vendors("--floor 80 --worst 1", [overships]) == printed("""
      Deliveries due from 2026-10-01 to 2026-12-31

      Supplier  Rating    Deliveries  Score  Complete  Punctual  Defect-free  To move up
      Borg      approved           5  94.00   100.00%   100.00%       80.00%  1 perfect delivery

      Orders that hurt Borg most
        PO-201 cost 1.20 of the score
          line 1/1, 100 x housing due 2026-10-05: 25 rejected
        and 4 more orders
      """)
    expect run_vendors("--floor 80.01 --worst 1", [overships]) == printed("""
      Deliveries due from 2026-10-01 to 2026-12-31

      Supplier  Rating                Deliveries  Score  Complete  Punctual  Defect-free  To move up
      Borg      on probation (floor)           5  94.00   100.00%   100.00%       80.00%  1 perfect delivery

      Orders that hurt Borg most
        PO-201 cost 1.20 of the score
          line 1/1, 100 x housing due 2026-10-05: 25 rejected
        and 4 more orders
      """)
  })
}

test "suppliers are still listed by score under a floor" with scenarios {
  at_quarter_end(() => {
    short = Vendor { name: "Cole", item: "seal", number: 3, arrived: [100, 50, 100, 100, 100] }
    expect run_vendors("--floor 82 --worst 0", [overships, short, flawless]) == printed("""
      Deliveries due from 2026-10-01 to 2026-12-31

      Supplier  Rating                Deliveries   Score  Complete  Punctual  Defect-free  To move up
      Elm       preferred                      5  100.00   100.00%   100.00%      100.00%  -
      Borg      on probation (floor)           5   94.00   100.00%   100.00%       80.00%  1 perfect delivery
      Cole      approved                       5   93.00    90.00%    90.00%      100.00%  2 perfect deliveries (50 units still owed)
      """)
  })
}

test "the floor counts a measure with no weight, and isn't blamed for a low score" with scenarios {
  at_quarter_end(() => {
    late_and_short = Vendor {
      ..late_once,
      arrived: [100, 100, 100, 40, 100],
      dates: ["2026-10-05", "2026-10-21", "2026-11-02", "2026-11-16", "2026-11-30"],
    }

    skips = Vendor { name: "Dent", item: "die", number: 4, arrived: [100, 0, 100, 0, 100] }
    options = "--floor 70 --complete 50 --punctual 0 --defect-free 50"
    expect run_vendors(options, [late_and_short, skips]) == printed("""
      Deliveries due from 2026-10-01 to 2026-12-31

      Supplier  Rating                Deliveries  Score  Complete  Punctual  Defect-free  To move up
      Acme      on probation (floor)           5  94.00    88.00%    68.00%      100.00%  1 perfect delivery (60 units still owed)
      Dent      on probation                   5  60.00    60.00%    60.00%       60.00%  5 perfect deliveries (200 units still owed)

      Orders that hurt Acme most
        PO-104 cost 6.00 of the score
          line 1/1, 100 x bolt due 2026-11-16: 60 missing

      Orders that hurt Dent most
        PO-402 cost 20.00 of the score
          line 1/1, 100 x die due 2026-10-19: 100 missing
        PO-404 cost 20.00 of the score
          line 1/1, 100 x die due 2026-11-16: 100 missing
      """)
  })
}

test "a flawless supplier meets a floor of 100" with scenarios {
  at_quarter_end(() => {
    expect run_vendors("--floor 100", [flawless]) == printed("""
      Deliveries due from 2026-10-01 to 2026-12-31

      Supplier  Rating     Deliveries   Score  Complete  Punctual  Defect-free  To move up
      Elm       preferred           5  100.00   100.00%   100.00%      100.00%  -
      """)
  })
}

test "the floor doesn't change the trace" with scenarios {
  at_quarter_end(() => {
    expect run_vendors("--floor 87.50 --trace", [late_once]) == printed("""
      receipt,date,order,item,line,installment,due,accepted,rejected,unapplied
      R-101,2026-10-05,PO-101,bolt,1,1,2026-10-05,100,0,0
      R-102,2026-10-19,PO-102,bolt,1,1,2026-10-19,100,0,0
      R-103,2026-11-05,PO-103,bolt,1,1,2026-11-02,100,0,0
      R-104,2026-11-16,PO-104,bolt,1,1,2026-11-16,100,0,0
      R-105,2026-11-30,PO-105,bolt,1,1,2026-11-30,100,0,0
      """)
  })
}

test "a floor of 100 is out of reach with any flaw, and one of 0 changes nothing" with scenarios {
  with_example(() => {
    expect row("Borg", "{example_quarter} --floor 100")
      == "Borg Castings on probation (floor) 5 90.65 100.00% 78.00% 98.18% out of reach"
    expect run_command("{example_quarter} --floor 0") == CommandResult { stdout: example_report }
  })
}

test "a floor that isn't a percentage with at most two decimals exits with 2" with scenarios {
  at_quarter_end(() => {
    for floor in ["100.01", "-0.01"] {
      expect run_vendors("--floor {floor}", [flawless])
        == refusal(2, "--floor: has to be from 0 to 100 (see --help)")
    }

    for floor in ["87.501", "80%", "high"] {
      expect run_vendors("--floor {floor}", [flawless])
        == refusal(2, "--floor has to be a number with at most 2 decimal places (see --help)")
    }
  })
}

test "rejected units count in this period, even if the order goes on in the next" with scenarios {
  at_quarter_end(() => {
    orders = [1, 2, 3, 4, 5]
    outcome = run_on("--floor 90 --worst 1", Rows {
      lines: orders.map(n => "P{n},1,Acme,bolt,200"),
      promises: orders.map(n => "P{n},1,1,100,2026-12-01")
        + orders.map(n => "P{n},1,2,100,2027-01-05"),
      receipts: orders.map(n => "R{n},2026-12-01,P{n},bolt,120"),
      rejections: orders.map(n => "R{n},20"),
    })

    expect outcome == printed("""
      Deliveries due from 2026-10-01 to 2026-12-31

      Supplier  Rating                Deliveries  Score  Complete  Punctual  Defect-free  To move up
      Acme      on probation (floor)           5  95.64   100.00%   100.00%       85.47%  3 perfect deliveries

      Orders that hurt Acme most
        P1 cost 0.87 of the score
          line 1/1, 100 x bolt due 2026-12-01: 17 rejected
        and 4 more orders
      """)
  })
}

test "a receipt that's half rejected is half defect-free for every promise" with scenarios {
  at_quarter_end(() => {
    rows = Rows {
      ..weekly_order(),
      receipts: ["R1,2026-10-01,A,bolt,2600"],
      rejections: ["R1,1300"],
    }

    outcome = run_on("--floor 90 --worst 0", rows)
    expect outcome == printed("""
      Deliveries due from 2026-10-01 to 2026-12-31

      Supplier  Rating                Deliveries  Score  Complete  Punctual  Defect-free  To move up
      Acme      on probation (floor)          13  85.00   100.00%   100.00%       50.00%  52 perfect deliveries
      """)
  })
}

test "shares of rejected units are rounded up in turn, and an empty one has no row" with scenarios {
  at_quarter_end(() => {
    outcome = run_on("--trace", Rows {
      lines: ["A,1,Acme,bolt,30", "B,1,Acme,bolt,200", "C,1,Acme,bolt,40"],
      promises: [
        "A,1,1,10,2026-10-01", "A,1,2,10,2026-10-08", "A,1,3,10,2026-10-15", "B,1,1,100,2026-10-01",
        "B,1,2,100,2026-10-08", "C,1,1,10,2026-10-01", "C,1,2,30,2026-10-08",
      ],
      receipts: ["R1,2026-10-01,A,bolt,30", "R2,2026-10-01,B,bolt,101", "R3,2026-10-01,C,bolt,100"],
      rejections: ["R1,4", "R2,1", "R3,20"],
    })

    expect outcome == printed("""
      receipt,date,order,item,line,installment,due,accepted,rejected,unapplied
      R1,2026-10-01,A,bolt,1,1,2026-10-01,10,2,0
      R1,2026-10-01,A,bolt,1,2,2026-10-08,10,1,0
      R1,2026-10-01,A,bolt,1,3,2026-10-15,6,1,0
      R2,2026-10-01,B,bolt,1,1,2026-10-01,100,1,0
      R3,2026-10-01,C,bolt,1,1,2026-10-01,10,5,0
      R3,2026-10-01,C,bolt,1,2,2026-10-08,30,15,0
      R3,2026-10-01,C,bolt,,,,0,0,40
      """)
  })
}

test "a truck that we postponed past a cancelled one meets its own promise" with scenarios {
  at_quarter_end(() => {
    var rows = weekly_order(skipped: 3)
    rows.cancellations.push("A,1,3,supplier,2026-10-15,100")
    rows.changes.push("A,1,2,buyer,2026-10-07,2026-10-16")
    rows.receipts[1] = "R2,2026-10-14,A,bolt,100"
    outcome = run_on("", rows)
    expect outcome == printed("""
      Deliveries due from 2026-10-01 to 2026-12-31

      Supplier  Rating    Deliveries  Score  Complete  Punctual  Defect-free  To move up
      Acme      approved          13  92.30    92.30%    92.30%       92.30%  7 perfect deliveries

      Orders that hurt Acme most
        A cost 7.69 of the score
          line 1/3, 100 x bolt due 2026-10-15: 100 cancelled

      Cancelled units
      Supplier  Order  Line  Item  Excused  Charged  Had come
      Acme      A      1/3   bolt        0      100         0
      """)
  })
}

// A has units to spare, B has a tie, C is wholly rejected, and D is cancelled a day too late.
test "units that are cancelled by their due date take only what's spare" with scenarios {
  at_quarter_end(() => {
    outcome = run_on("--trace", Rows {
      lines: ["A,1,Acme,bolt,200", "B,1,Acme,bolt,200", "C,1,Acme,bolt,200", "D,1,Acme,bolt,200"],
      promises: [
        "A,1,1,100,2026-10-15", "A,1,2,100,2026-10-22", "B,1,1,100,2026-10-15",
        "B,1,2,100,2026-10-15", "C,1,1,100,2026-10-15", "C,1,2,100,2026-10-22",
        "D,1,1,100,2026-10-15", "D,1,2,100,2026-10-22",
      ],
      receipts: [
        "R1,2026-10-15,A,bolt,170", "R2,2026-10-15,B,bolt,100", "R3,2026-10-15,C,bolt,100",
        "R4,2026-10-22,C,bolt,100", "R5,2026-10-15,D,bolt,100",
      ],
      cancellations: [
        "A,1,1,supplier,2026-10-15,40", "B,1,1,supplier,2026-10-15,100",
        "C,1,1,supplier,2026-10-15,100", "D,1,1,supplier,2026-10-16,100",
      ],
      rejections: ["R3,100"],
    })

    expect outcome == printed("""
      receipt,date,order,item,line,installment,due,accepted,rejected,unapplied
      R1,2026-10-15,A,bolt,1,1,2026-10-15,70,0,0
      R1,2026-10-15,A,bolt,1,2,2026-10-22,100,0,0
      R2,2026-10-15,B,bolt,1,2,2026-10-15,100,0,0
      R3,2026-10-15,C,bolt,1,1,2026-10-15,0,100,0
      R4,2026-10-22,C,bolt,1,2,2026-10-22,100,0,0
      R5,2026-10-15,D,bolt,1,1,2026-10-15,100,0,0
      """)
  })
}

test "a way up says how many of the period's units are still owed" with scenarios {
  at_quarter_end(() => {
    var rows = weekly_order()
    rows.receipts[0] = "R1,2026-10-01,A,bolt,40"
    rows.lines += ["B,1,Borg,bolt,1500", "C,1,Cole,bolt,200"]
    rows.promises += ["B,1,1,1500,2026-11-02", "C,1,1,100,2026-11-02", "C,1,2,100,2027-01-05"]
    rows.receipts.push("R14,2026-11-02,C,bolt,99")
    rows.cancellations.push("B,1,1,supplier,2026-11-09,300")
    outcome = run_on("--worst 0", rows)
    expect outcome == printed("""
      Deliveries due from 2026-10-01 to 2026-12-31

      Supplier  Rating        Deliveries  Score  Complete  Punctual  Defect-free  To move up
      Acme      on probation          13  74.61    95.38%    40.00%      100.00%  4 perfect deliveries (60 units still owed)
      Borg      unrated                1   0.00     0.00%     0.00%        0.00%  4 perfect deliveries (1,200 units still owed)
      Cole      unrated                1  99.30    99.00%    99.00%      100.00%  4 perfect deliveries (1 unit still owed)

      Cancelled units
      Supplier  Order  Line  Item  Excused  Charged  Had come
      Borg      B      1/1   bolt        0      300         0
      """)
  })
}

test "a no-break space after a supplier's name doesn't split it in two" with scenarios {
  at_quarter_end(() => {
    good = [1, 2, 3, 4, 5].map(n => "G{n}")
    failed = [1, 2, 3, 4].map(n => "PO-{n}")
    outcome = run_on("", Rows {
      lines: good.map(order => "{order},1,Acme,bolt,100")
        + failed.map(order => "{order},1,Acme\u{a0},bolt,100"),
      promises: (good + failed).map(order => "{order},1,1,100,2026-11-02"),
      receipts: good.map(order => "R{order},2026-11-02,{order},bolt,100"),
    })

    expect outcome == refusal(
      1,
      `supplier Acme has spellings that look alike: "Acme" on order G1, "Acme<U+00A0>" on order PO-1`,
    )
  })
}

test "deliveries that we postponed past the period are listed, even with --worst 0" with scenarios {
  at_quarter_end(() => {
    good = [1, 2, 3, 4].map(n => "G{n}")
    lines: List<Text> = ["A,1,Acme,bolt,100", "B,1,Acme,nut,200"]
    promises: List<Text> = ["A,1,1,100,2026-12-01", "B,1,1,100,2026-12-20", "B,1,2,100,2027-01-20"]
    spare: List<Text> = ["R9,2026-11-03,G1,bolt,5"]
    outcome = run_on("--worst 0", Rows {
      lines: good.map(order => "{order},1,Acme,bolt,100") + lines,
      promises: good.map(order => "{order},1,1,100,2026-11-02") + promises,
      receipts: good.map(order => "R{order},2026-11-02,{order},bolt,100") + spare,
      cancellations: ["B,1,1,supplier,2026-12-22,100"],
      changes: [
        "A,1,1,buyer,2026-11-20,2062-12-08", "A,1,1,buyer,2026-11-21,2026-12-08",
        "B,1,1,buyer,2026-12-21,2027-01-05", "B,1,2,buyer,2026-12-21,2027-02-05",
      ],
    })

    expect outcome == printed("""
      Deliveries due from 2026-10-01 to 2026-12-31

      Supplier  Rating   Deliveries   Score  Complete  Punctual  Defect-free  To move up
      Acme      unrated           4  100.00   100.00%   100.00%      100.00%  1 perfect delivery

      Cancelled units
      Supplier  Order  Line  Item  Excused  Charged  Had come
      Acme      B      1/1   nut         0      100         0

      Postponed past the period
      Supplier  Order  Line  Item  Promised    Wanted
      Acme      A      1/1   bolt  2026-12-01  2062-12-08
      Acme      B      1/1   nut   2026-12-20  2027-01-05

      Units that went to no order line
      Receipt  Date        Order  Item  Units  Why
      R9       2026-11-03  G1     bolt      5  more than was ordered
      """)
  })
}

test "a delivery's notes give a postponement, a slip and a late postponement, in that order"
    with scenarios {
  at_quarter_end(() => {
    outcome = run_on("--minimum 1", Rows {
      lines: ["A,1,Acme,bolt,100"],
      promises: ["A,1,1,100,2026-10-05"],
      receipts: ["R1,2026-10-25,A,bolt,100", "R2,2026-10-25,A,nut,7"],
      changes: [
        "A,1,1,buyer,2026-10-01,2026-10-12", "A,1,1,supplier,2026-10-10,2026-10-20",
        "A,1,1,buyer,2026-10-15,2026-10-25",
      ],
    })

    expect outcome == printed("""
      Deliveries due from 2026-10-01 to 2026-12-31

      Supplier  Rating        Deliveries  Score  Complete  Punctual  Defect-free  To move up
      Acme      on probation           1  60.00   100.00%     0.00%      100.00%  1 perfect delivery

      Orders that hurt Acme most
        A cost 40.00 of the score
          line 1/1, 100 x bolt due 2026-10-12: 100 late
            the buyer postponed it from 2026-10-05
            the supplier slipped to 2026-10-20
            the buyer postponed it to 2026-10-25 after its due date had passed

      Units that went to no order line
      Receipt  Date        Order  Item  Units  Why
      R2       2026-10-25  A      nut       7  no line has that order and item
      """)
  })
}

test "after a skipped truck, a late postponement moves one that came on time out of the period"
    with scenarios {
  at_quarter_end(() => {
    outcome = run_on("--minimum 1 --worst 0", Rows {
      lines: ["A,1,Acme,bolt,100", "B,1,Borg,bolt,200"],
      promises: ["A,1,1,100,2026-12-01", "B,1,1,100,2026-11-24", "B,1,2,100,2026-12-01"],
      receipts: ["R1,2026-12-01,A,bolt,100", "R2,2026-12-01,B,bolt,100"],
      cancellations: ["B,1,1,supplier,2026-11-24,100"],
      changes: ["A,1,1,buyer,2026-12-05,2027-01-10", "B,1,2,buyer,2026-12-05,2027-01-10"],
    })

    expect outcome == printed("""
      Deliveries due from 2026-10-01 to 2026-12-31

      Supplier  Rating        Deliveries   Score  Complete  Punctual  Defect-free  To move up
      Acme      preferred              1  100.00   100.00%   100.00%      100.00%  -
      Borg      on probation           1    0.00     0.00%     0.00%        0.00%  4 perfect deliveries

      Cancelled units
      Supplier  Order  Line  Item  Excused  Charged  Had come
      Borg      B      1/1   bolt        0      100         0

      Postponed past the period
      Supplier  Order  Line  Item  Promised    Wanted
      Borg      B      1/2   bolt  2026-12-01  2027-01-10
      """)
  })
}

test "rejected units stay with their truck only if they're cancelled after its due date"
    with scenarios {
  at_quarter_end(() => {
    outcome = run_on("--trace", Rows {
      lines: ["A,1,Acme,bolt,200", "B,1,Acme,bolt,200"],
      promises: [
        "A,1,1,100,2026-10-15", "A,1,2,100,2026-10-22", "B,1,1,100,2026-10-15",
        "B,1,2,100,2026-10-22",
      ],
      receipts: [
        "R1,2026-10-15,A,bolt,100", "R2,2026-10-22,A,bolt,100", "R3,2026-10-15,B,bolt,100",
        "R4,2026-10-22,B,bolt,100",
      ],
      cancellations: ["A,1,1,supplier,2026-10-15,40", "B,1,1,supplier,2026-10-16,40"],
      rejections: ["R1,40", "R3,40"],
    })

    expect outcome == printed("""
      receipt,date,order,item,line,installment,due,accepted,rejected,unapplied
      R1,2026-10-15,A,bolt,1,1,2026-10-15,60,24,0
      R1,2026-10-15,A,bolt,1,2,2026-10-22,0,16,0
      R2,2026-10-22,A,bolt,1,2,2026-10-22,100,0,0
      R3,2026-10-15,B,bolt,1,1,2026-10-15,60,40,0
      R4,2026-10-22,B,bolt,1,2,2026-10-22,100,0,0
      """)
  })
}

test "a day's rejected receipt is taken first, and one that finds the order full is spare"
    with scenarios {
  at_quarter_end(() => {
    outcome = run_on("--trace", Rows {
      lines: ["A,1,Acme,bolt,100"],
      promises: ["A,1,1,100,2026-10-05"],
      receipts: ["R1,2026-10-05,A,bolt,100", "R2,2026-10-05,A,bolt,100", "R3,2026-10-06,A,bolt,50"],
      rejections: ["R2,60", "R2,40", "R3,50"],
    })

    expect outcome == printed("""
      receipt,date,order,item,line,installment,due,accepted,rejected,unapplied
      R2,2026-10-05,A,bolt,1,1,2026-10-05,0,100,0
      R1,2026-10-05,A,bolt,1,1,2026-10-05,100,0,0
      R3,2026-10-06,A,bolt,,,,0,0,50
      """)
  })
}

test "equal scores are listed by name, and a threshold of 100 is out of reach for both"
    with scenarios {
  at_quarter_end(() => {
    outcome = run_on("--preferred 100.00 --minimum 2 --worst 0", Rows {
      lines: ["A,1,Cole,bolt,200", "B,1,Borg,bolt,200", "C,1,Acme,bolt,100", "D,1,Dent,bolt,200"],
      promises: [
        "A,1,1,100,2026-10-01", "A,1,2,100,2026-12-31", "B,1,1,100,2026-10-01",
        "B,1,2,100,2026-12-31", "D,1,1,100,2026-10-01", "D,1,2,100,2026-12-31",
        "C,1,1,100,2026-11-02",
      ],
      receipts: [
        "R1,2026-10-01,A,bolt,100", "R2,2027-01-04,A,bolt,100", "R3,2026-10-02,B,bolt,200",
        "R4,2026-11-02,C,bolt,100", "R5,2026-09-28,D,bolt,200",
      ],
    })

    expect outcome == printed("""
      Deliveries due from 2026-10-01 to 2026-12-31

      Supplier  Rating     Deliveries   Score  Complete  Punctual  Defect-free  To move up
      Dent      preferred           2  100.00   100.00%   100.00%      100.00%  -
      Borg      approved            2   80.00   100.00%    50.00%      100.00%  out of reach
      Cole      approved            2   80.00   100.00%    50.00%      100.00%  out of reach
      Acme      unrated             1  100.00   100.00%   100.00%      100.00%  1 perfect delivery
      """)
  })
}

test "a direction mark, a soft hyphen or another case in a name isn't refused" with scenarios {
  at_quarter_end(() => {
    outcome = run_on("--trace", Rows {
      lines: [
        "A,1,Acme,bolt,10",
        "B,1,Acme\u{200e},bolt,10",
        "C,1,Ac\u{ad}me,bolt,10",
        "D,1,ACME,bolt,10",
      ],
      promises: [
        "A,1,1,10,2026-10-05", "B,1,1,10,2026-10-05", "C,1,1,10,2026-10-05", "D,1,1,10,2026-10-05",
      ],
      receipts: [
        "R1,2026-10-05,A,bolt,10", "R2,2026-10-05,B,bolt,10", "R3,2026-10-05,C,bolt,10",
        "R4,2026-10-05,D,bolt,10",
      ],
    })

    expect outcome == printed("""
      receipt,date,order,item,line,installment,due,accepted,rejected,unapplied
      R1,2026-10-05,A,bolt,1,1,2026-10-05,10,0,0
      R2,2026-10-05,B,bolt,1,1,2026-10-05,10,0,0
      R3,2026-10-05,C,bolt,1,1,2026-10-05,10,0,0
      R4,2026-10-05,D,bolt,1,1,2026-10-05,10,0,0
      """)
  })
}

test "cancellations that lack a column exit with 1" with scenarios {
  with_example(() => {
    write_file(
      "example/cancellations.csv",
      "order,line,installment,date,quantity\nA,1,1,2026-10-02,10\n",
    )
    expect run_command(example_quarter) == refusal(1, "cancellations.csv: there's no column cause")
  })
}

test "no other table may be left out" with scenarios {
  with_example(() => {
    missing: Str =
      each("lines.csv", "promises.csv", "changes.csv", "receipts.csv", "rejections.csv")
    for (name, contents) in example {
      if name != missing { write_file("five/{name}", contents) }
    }

    expect run_command("five --from 2026-10-01 --to 2026-12-31")
      == refusal(2, "\"five/{missing}\": no such file or folder")
  })
}
