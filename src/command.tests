// Helpers for tests that run the real main on a simulated machine.
import server/scenarios { CommandResult, move_clock, run_command, write_file }
import ./helpers { day }
import ./main
import ./records { Records }
import ./tables { Table }

// The machine has no files, and its clock is on the quarter's last day.
pub fn at_quarter_end(scene: fn()) {
  scenarios.run(main.main, autostart: false, () => {
    move_clock(day(92).start_of_day() - Clock.now())
    scene()
  })
}

// The rows of a folder's tables, without their headers.
pub data Rows {
  lines: List<Text> = [],
  promises: List<Text> = [],
  changes: List<Text> = [],
  receipts: List<Text> = [],
  rejections: List<Text> = [],
  cancellations: List<Text> = [],
}

fn Rows.text_of(self, source: Table) -> Text {
  match source {
    :lines => table_text("order,line,supplier,item,quantity", @lines)
    :promises => table_text("order,line,installment,quantity,date", @promises)
    :changes => table_text("order,line,installment,asked_by,asked_on,new_date", @changes)
    :receipts => table_text("receipt,date,order,item,quantity", @receipts)
    :rejections => table_text("receipt,quantity", @rejections)
    :cancellations => table_text("order,line,installment,cause,date,quantity", @cancellations)
  }
}

fn table_text(header: Str, rows: [Text]) -> Text {
  "{header}\n" + rows.map(row => "{row}\n").join("")
}

pub fn Rows.records(self) -> Records { tables.read_all(_ => true, source => @text_of(source)) }

// Runs the quarter's review on tables with these rows.
pub fn run_on(options: Str, rows: Rows) -> CommandResult {
  for source in Table.all { write_file("q4/{source.file_name()}", rows.text_of(source)) }
  run_command("q4 --from 2026-10-01 --to 2026-12-31 {options}".trim())
}

pub fn printed(text: Str) -> CommandResult { CommandResult { stdout: "{text}\n" } }

pub fn refusal(exit_code: u8, message: Str) -> CommandResult {
  CommandResult { exit_code, stderr: "scorecard: {message}\n" }
}

// An order from Acme for a truck of 100 bolts each week. Each truck comes on its due date, except
// in the week that's `skipped`, and its receipt is numbered like its week.
pub fn weekly_order(
  order: Str = "A",
  weeks: Int = 13,
  first_day: Int = 1,
  skipped: Int? = none,
) -> Rows {
  var rows = Rows { lines: ["{order},1,Acme,bolt,{100 * weeks}"] }
  for week in 1..=weeks {
    date = day(first_day + 7 * (week - 1))
    rows.promises.push("{order},1,{week},100,{date}")
    if skipped != week { rows.receipts.push("R{week},{date},{order},bolt,100") }
  }

  rows
}
