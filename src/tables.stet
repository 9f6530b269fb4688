// Reads records from CSV, with one table for each kind. Columns are named after the records'
// fields, and any others are ignored.
import csv
import ./records { Cancellation, DateChange, OrderLine, Promise, Receipt, Records, Rejection }

// The tables that have to be there.
pub type Table = lines | promises | changes | receipts | rejections

pub fn Table.file_name(self) -> Text { "{@name}.csv" }

pub data BadTable { source: Table, problem: Text }

pub BadTable is Shown {
  fn text(self) -> Text { "{@source.file_name()}: {@problem}" }
}

// This table is optional, so it isn't a Table, which `read_records` would ask its callers for.
pub const cancellations_file: Str = "cancellations.csv"

pub data BadCancellations { problem: Text }

pub BadCancellations is Shown {
  fn text(self) -> Text { "{cancellations_file}: {@problem}" }
}

// Reads all but the cancellations. `text_of` gives a table's text, and its failures are passed on.
pub fn read_records<E>(text_of: fn(Table) -> Text fails E) -> Records {
  Records {
    lines: decode<OrderLine>(:lines, text_of(:lines)),
    promises: decode<Promise>(:promises, text_of(:promises)),
    changes: decode<DateChange>(:changes, text_of(:changes)),
    receipts: decode<Receipt>(:receipts, text_of(:receipts)),
    rejections: decode<Rejection>(:rejections, text_of(:rejections)),
  }
}

pub fn read_cancellations(text: Str) -> List<Cancellation> {
  rows_of<Cancellation>(text) catch e { fail BadCancellations { problem: e.problem } }
}

fn decode<T: csv.Csv + Owned>(source: Table, text: Str) -> List<T> {
  rows_of<T>(text) catch e { fail BadTable { source, problem: e.problem } }
}

data BadText { problem: Text }

fn rows_of<T: csv.Csv + Owned>(text: Str) -> List<T> {
  // Otherwise an export that failed, or that has no header, could pass for a table with no rows.
  header = csv.named_reader(text, ',').names catch e { fail BadText { problem: "{e}" } }
  for column in csv.column_names<T>() {
    if not header.any(name => name.trim() == column) {
      fail BadText { problem: "there's no column {column}" }
    }
  }

  csv.decode<T>(text, ',', csv.RecordOptions { trim_cells: true }) catch e {
    fail BadText { problem: "{e}" }
  }
}
