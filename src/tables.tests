import ./helpers { cancelled, moved, ordered, promised, received }

table sample(source: Table) -> Str {
  :lines         => "order,line,supplier,item,quantity\nA,1,Acme,bolt,10\n"
  :promises      => "order,line,installment,quantity,date\nA,1,1,10,2026-10-10\n"
  :changes       => "order,line,installment,asked_by,asked_on,new_date\nA,1,1,buyer,2026-10-02,2026-10-20\n"
  :receipts      => "receipt,date,order,item,quantity\nR1,2026-10-20,A,bolt,10\n"
  :rejections    => "receipt,quantity\nR1,2\n"
  :cancellations => "order,line,installment,cause,date,quantity\nA,1,1,supplier,2026-10-02,3\n"
}

fn read_with(replaced: Table, text: Str) -> Records {
  read_all(_ => true, source => Text(if source == replaced { text } else { sample(source) }))
}

fn complaint(replaced: Table, text: Str) -> Text {
  _ = read_with(replaced, text) catch e { return "{e}" }
  "none"
}

test "each table is read into its records" {
  expect read_all(_ => true, source => Text(sample(source))) == Records {
    lines: [ordered(10)],
    promises: [promised(10, 10)],
    changes: [moved(:buyer, 2, 20)],
    receipts: [received("R1", 10, 20)],
    rejections: [Rejection { receipt: "R1", quantity: 2 }],
    cancellations: [cancelled(:supplier, 3, 2)],
  }
}

test "only the cancellations may be left out, and read_records never asks for them" {
  whole = read_all(_ => true, source => Text(sample(source)))
  expect read_all(_ => false, source => Text(sample(source)))
    == Records { ..whole, cancellations: [] }

  var loaded = read_records(source => {
    expect source != :cancellations
    Text(sample(source))
  })

  loaded.cancellations = read_cancellations(sample(:cancellations))
  expect loaded == whole
}

test "a spreadsheet's export can have other columns, in any order" {
  text =
    "\u{feff}supplier, order ,note,line,item,quantity\r\n\"Acme, Inc.\", A ,rush,00010,bolt, 5\r\n"
  expect read_with(:lines, text).lines == [ordered(5, line: 10, supplier: "Acme, Inc.")]
}

test "a table may have no rows, but it needs its header" {
  expect read_with(:rejections, "receipt,quantity\n").rejections.is_empty()
  expect complaint(:rejections, each("", "R1,2\n")) == "rejections.csv: there's no column receipt"
}

test "a bad row is refused, with its place" {
  expect complaint(:rejections, "receipt,quantity\nR1,0\n")
    == "rejections.csv: quantity: has to be at least 1, on line 2"
  expect complaint(:rejections, "receipt,quantity\nR1,1.5\n")
    == "rejections.csv: quantity: must be a whole number, on line 2"
  expect complaint(:rejections, "receipt,quantity\n ,1\n")
    == "rejections.csv: receipt: can't be blank, on line 2"
  expect complaint(:rejections, "receipt,quantity\nR1,1,000\n")
    == "rejections.csv: a row has a different number of cells than the header, on line 2"
  expect complaint(:changes, sample(:changes).replace("buyer", "carrier"))
    == "changes.csv: asked_by: must be one of the allowed values (buyer, supplier), on line 2"
  expect complaint(:promises, sample(:promises).replace("10-10", "02-30"))
    .starts_with("promises.csv: date: must be a date")
}

test "cancellations are read like the other tables" {
  header = "order,line,installment,cause,date,quantity\n"
  expect read_cancellations("{header} A ,1,1,supplier,2026-10-02,3\n")
    == [cancelled(:supplier, 3, 2)]
  expect read_cancellations(header).is_empty()
  expect read_cancellations("") fails BadTable {
    source: :cancellations,
    problem: "there's no column order",
  }

  row = each("A,1,1,buyer,2026-10-02,0", "A,1,1,carrier,2026-10-02,1", "A,1,1,buyer,,1")
  expect read_cancellations("{header}{row}\n") fails BadTable { source: :cancellations, .. }
}
