// Reads records from CSV, with one table for each kind. Columns are named after the records'
// fields, and any others are ignored.
import csv
import ./records { Cancellation, DateChange, OrderLine, Promise, Receipt, Records, Rejection }

pub table Table | is_required: Bool {
  lines         | true
  promises      | true
  changes       | true
  receipts      | true
  rejections    | true
  cancellations | false
}

pub fn Table.file_name(self) -> Text { "{@name}.csv" }

pub data BadTable { source: Table, problem: Text }

pub BadTable is Shown {
  fn text(self) -> Text { "{@source.file_name()}: {@problem}" }
}

// Reads every table. `exists` is asked about each one that may be left out, and `text_of` gives a
// table's text. Their failures are passed on.
pub fn read_all<E>(
  exists: fn(Table) -> Bool fails E,
  text_of: fn(Table) -> Text fails E,
) -> Records {
  Records {
    lines: read_table<OrderLine>(:lines, exists, text_of),
    promises: read_table<Promise>(:promises, exists, text_of),
    changes: read_table<DateChange>(:changes, exists, text_of),
    receipts: read_table<Receipt>(:receipts, exists, text_of),
    rejections: read_table<Rejection>(:rejections, exists, text_of),
    cancellations: read_table<Cancellation>(:cancellations, exists, text_of),
  }
}

// Reads only the required tables.
pub fn read_records<E>(text_of: fn(Table) -> Text fails E) -> Records {
  read_all(_ => false, text_of)
}

pub fn read_cancellations(text: Str) -> List<Cancellation> {
  decode<Cancellation>(:cancellations, text)
}

fn read_table<T: csv.Csv + Owned, E>(
  source: Table,
  exists: fn(Table) -> Bool fails E,
  text_of: fn(Table) -> Text fails E,
) -> List<T> {
  if source.is_required or exists(source) { decode<T>(source, text_of(source)) } else { [] }
}

fn decode<T: csv.Csv + Owned>(source: Table, text: Str) -> List<T> {
  // Otherwise an export that failed, or that has no header, could pass for a table with no rows.
  header = csv.named_reader(text, ',').names catch e { fail BadTable { source, problem: "{e}" } }
  for column in csv.column_names<T>() {
    if not header.any(name => name.trim() == column) {
      fail BadTable { source, problem: "there's no column {column}" }
    }
  }

  csv.decode<T>(text, ',', csv.RecordOptions { trim_cells: true }) catch e {
    fail BadTable { source, problem: "{e}" }
  }
}
