// The command's options, files and exit codes, tried on a copy of example/.
import tasks
import server/scenarios { CommandResult, run_command, start_command, write_file }
import ./command { at_quarter_end, refusal }
import ./helpers { quarter, reviewed }

const example = embed "../example/"
const example_report: Str = embed "../test/example.out"
const uncancelled_report: Str = embed "../test/uncancelled.out"
const example_quarter = "example --from 2026-10-01 --to 2026-12-31"

// The machine has a copy of example/.
fn with_example(scene: fn()) {
  at_quarter_end(() => {
    for (name, contents) in example { write_file("example/{name}", contents) }
    scene()
  })
}

test "the example's report" with scenarios {
  with_example(() => {
    expect run_command(example_quarter) == CommandResult { stdout: example_report }
  })
}

test "the cancellations may be left out, or have no rows" with scenarios {
  with_example(() => {
    for (name, contents) in example {
      if name != "cancellations.csv" { write_file("five/{name}", contents) }
    }

    if each(false, true) {
      write_file("five/cancellations.csv", "order,line,installment,cause,date,quantity\n")
    }

    expect run_command("five --from 2026-10-01 --to 2026-12-31")
      == CommandResult { stdout: uncancelled_report }
  })
}

test "cancellations that are there but can't be read are an error" with scenarios {
  with_example(() => {
    write_file("example/cancellations.csv", "")
    expect run_command(example_quarter) == refusal(1, "cancellations.csv: there's no column order")
    write_file("example/cancellations.csv", [u8(0xff)])
    expect run_command(example_quarter)
      == refusal(2, "\"example/cancellations.csv\": it isn't UTF-8 text")
  })
}

test "cancellations that lack a column exit with 1" with scenarios {
  with_example(() => {
    write_file(
      "example/cancellations.csv",
      "order,line,installment,date,quantity\nA,1,1,2026-10-02,10\n",
    )
    expect run_command(example_quarter) == refusal(1, "cancellations.csv: there's no column cause")
  })
}

test "no other table may be left out" with scenarios {
  with_example(() => {
    missing: Str =
      each("lines.csv", "promises.csv", "changes.csv", "receipts.csv", "rejections.csv")
    for (name, contents) in example {
      if name != missing { write_file("five/{name}", contents) }
    }

    expect run_command("five --from 2026-10-01 --to 2026-12-31")
      == refusal(2, "\"five/{missing}\": no such file or folder")
  })
}

// The supplier's row of the summary, with single spaces.
fn row(supplier: Str, arguments: Str) -> Text {
  output = run_command(arguments).stdout
  line = output.lines().first_where(line => line.starts_with(supplier)) else return "no row"
  line.words().list().join(" ")
}

test "the options set the weights, the thresholds and the minimum" with scenarios {
  with_example(() => {
    expect row(
      "Cole",
      "{example_quarter} --complete 90 --punctual 10 --defect-free 0 --approved 77.2",
    )
      == "Cole Plastics approved 5 77.20 80.00% 52.00% 80.00% 18 perfect deliveries (50 units still owed)"
    expect row("Dent", "{example_quarter} --minimum 1")
      == "Dent Tooling preferred 1 100.00 100.00% 100.00% 100.00% -"
    expect row("Borg", "{example_quarter} --preferred 100").ends_with("out of reach")
    expect row("Cole", "{example_quarter} --floor 100").ends_with("out of reach")
    expect row("Dent", "example --from 2026-10-01 --to 2026-10-31 --minimum 1")
      == "Dent Tooling unrated 0 - - - - 1 perfect delivery"
  })
}

test "a floor of 100 is out of reach with any flaw, and one of 0 changes nothing" with scenarios {
  with_example(() => {
    expect row("Borg", "{example_quarter} --floor 100")
      == "Borg Castings on probation (floor) 5 90.65 100.00% 78.00% 98.18% out of reach"
    expect run_command("{example_quarter} --floor 0") == CommandResult { stdout: example_report }
  })
}

test "--worst limits the orders that are shown" with scenarios {
  with_example(() => {
    output = run_command("{example_quarter} --worst 1").stdout
    expect output.contains("PO-201") and not output.contains("PO-202")
    expect output.contains("  and 1 more order\n")
    expect not run_command("{example_quarter} --worst 0").stdout.contains("hurt")
  })
}

test "--trace shows where each receipt went" with scenarios {
  with_example(() => {
    rows = run_command("{example_quarter} --trace").stdout.lines().map(line => Text(line))
    expect rows[0] == "receipt,date,order,item,line,installment,due,accepted,rejected,unapplied"
    expect rows.filter(line => ["R-08", "R-12", "R-15"].any(id => line.starts_with(id))) == [
      "R-15,2026-12-03,PO-101,bolt,1,3,2026-12-04,1000,0,0",
      "R-08,2026-11-13,PO-202,cover,2,1,2026-11-16,72,8,0",
      "R-12,2026-11-23,PO-301,cap,1,2,2026-11-09,200,0,0",
      "R-12,2026-11-23,PO-301,cap,1,3,2026-12-01,500,0,0",
      "R-15,2026-12-03,PO-101,bolt,,,,0,0,50",
    ]
  })
}

test "a period that hasn't ended gets a warning" with scenarios {
  with_example(() => {
    outcome = run_command("example --from 2026-10-01 --to 2027-01-01")
    expect outcome.exit_code == 0 and outcome.stdout.contains("Acme")
    expect outcome.stderr.starts_with("scorecard: warning: --to is in the future")
  })
}

test "options that contradict each other exit with 2" with scenarios {
  with_example(() => {
    expect run_command("example --from 2026-10-02 --to 2026-10-01")
      == refusal(2, "--from is after --to (see --help)")
    expect run_command("{example_quarter} --complete 31")
      == refusal(2, "--complete, --punctual and --defect-free have to add up to 100 (see --help)")
    expect run_command("{example_quarter} --approved 95")
      == refusal(2, "--approved has to be below --preferred (see --help)")
  })
}

test "a missing table exits with 2, and bad records with 1" with scenarios {
  with_example(() => {
    expect run_command("other --from 2026-10-01 --to 2026-12-31")
      == refusal(2, "\"other/lines.csv\": no such file or folder")
    write_file("example/rejections.csv", "receipt,quantity\nR-08,81\n")
    expect run_command(example_quarter)
      == refusal(1, "more units of receipt R-08 were rejected than received")
    write_file("example/rejections.csv", "receipt,quantity\nR-08,-1\n")
    expect run_command(example_quarter)
      == refusal(1, "rejections.csv: quantity: has to be at least 1, on line 2")
  })
}

test "a name can't steer the terminal" with scenarios {
  with_example(() => {
    for (name, contents) in example {
      write_file("example/{name}", contents.replace("Cole", "\u{1b}[2J").replace("PO-", "\u{1b}"))
    }

    outcome = run_command(example_quarter + each("", " --trace"))
    expect outcome.exit_code == 0 and not outcome.stdout.contains("\u{1b}")
  })
}

// Changes one byte of one of the example's tables, or cuts the table off there.
test "damaged input is reviewed or refused" (which: u8, position: u16, new_byte: u8?) {
  var files = Map.of(example, ((name, contents)) => (Text(name), copy contents))
  edit damaged = files.get(example[Int(which) % example.size].0) else panic("it's there")
  at = Int(position) % damaged.size
  if new_byte is some(byte) { damaged[at] = byte } else { damaged.truncate(at) }

  _ = tasks.isolated(limits: tasks.Limits { cpu: :total(1s), memory: 1 << 28 }, () => {
    loaded = tables.read_all(_ => true, source => files[source.file_name()].utf8_lossy()) catch _ {
      return 0
    }

    review = reviewed(loaded, Terms { period: quarter.period }) catch _ { return 0 }
    report.scorecards(review, quarter.period, 3).size
  })
}

test "a reader that goes away ends the tool with 141" with scenarios {
  with_example(() => {
    process = start_command(example_quarter)
    process.close_output()
    expect process.wait_for_exit(1m) == 141
  })
}
