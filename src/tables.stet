// Reads records from CSV, with one table for each kind. Columns are named after the records'
// fields, and any others are ignored.
import csv
import ./records { DateChange, OrderLine, Promise, Receipt, Records, Rejection }

pub type Table = lines | promises | changes | receipts | rejections

pub fn Table.file_name(self) -> Text { "{@name}.csv" }

pub data BadTable { source: Table, problem: Text }

pub BadTable is Shown {
  fn text(self) -> Text { "{@source.file_name()}: {@problem}" }
}

// `text_of` gives a table's text, and its failures are passed on.
pub fn read_records<E>(text_of: fn(Table) -> Text fails E) -> Records {
  Records {
    lines: decode<OrderLine>(:lines, text_of(:lines)),
    promises: decode<Promise>(:promises, text_of(:promises)),
    changes: decode<DateChange>(:changes, text_of(:changes)),
    receipts: decode<Receipt>(:receipts, text_of(:receipts)),
    rejections: decode<Rejection>(:rejections, text_of(:rejections)),
  }
}

fn decode<T: csv.Csv + Owned>(source: Table, text: Str) -> List<T> {
  // Otherwise an export that failed, or that has no header, could pass for a table with no rows.
  header = csv.named_reader(text, ',').names catch e { fail BadTable { source, problem: "{e}" } }
  for column in csv.column_names<T>() {
    if not header.any(name => name.trim() == column) {
      fail BadTable { source, problem: "there's no column {column}" }
    }
  }

  csv.decode<T>(text, ',', csv.RecordOptions { trim_cells: true }) catch e {
    fail BadTable { source, problem: "{e}" }
  }
}
