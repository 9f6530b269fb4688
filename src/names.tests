// Which suppliers' names are refused for looking alike.
import server/scenarios
import ./command { Rows, at_quarter_end, printed, refusal, run_on }
import ./helpers { ordered, promised }
import ./records { OrderLine, Records, complaint }

// A piece of a name. The pieces with the same `look` can't be told apart on a page.
table Piece        | text: Str  | look: Str {
  capital          | "U"        | "U"
  letter           | "u"        | "u"
  accent           | "\u{308}"  | ":"
  composed         | "\u{fc}"   | "u:"
  decomposed       | "u\u{308}" | "u:"
  space            | " "        | " "
  tab              | "\t"       | " "
  next_line        | "\u{85}"   | " "
  no_break_space   | "\u{a0}"   | " "
  line_separator   | "\u{2028}" | " "
  wide_space       | "\u{3000}" | " "
  zero_width_space | "\u{200b}" | ""
  non_joiner       | "\u{200c}" | ""
  joiner           | "\u{200d}" | ""
  word_joiner      | "\u{2060}" | ""
  byte_order_mark  | "\u{feff}" | ""
}

fn check_names(one: [Piece], other: [Piece]) {
  names = [one, other].map(pieces => pieces.map(piece => piece.text).join(""))
  looks =
    [one, other].map(pieces => pieces.map(piece => piece.look).join("").words().list().join(" "))
  if names.any(name => name.is_blank()) { return }
  loaded = Records {
    lines: [ordered(1, "A", supplier: names[0]), ordered(1, "B", supplier: names[1])],
    promises: [promised(1, 5, "A"), promised(1, 5, "B")],
  }

  expect (complaint(loaded) != "none") == (names[0] != names[1] and looks[0] == looks[1])
}

test "two suppliers are refused exactly when their names differ and look the same" (
  before: List<Piece>,
  after: List<Piece>,
) {
  for one in Piece.all {
    check_names(before + [one] + after, before + after)
    for other in Piece.all {
      check_names(before + [one] + after, before + [other] + after)
    }
  }
}

test "every spelling of a name is reported with an order, even if one order has two" {
  lines: List<OrderLine> = [
    ordered(1, "A", supplier: "Gr\u{fc}n AG"),
    ordered(1, "A", line: 2, supplier: "Gru\u{308}n AG"),
    ordered(1, "B", supplier: "Gr\u{fc}n AG"),
    ordered(1, "C", supplier: "Gr\u{fc}n ag"),
    ordered(1, "D", supplier: "Gr\u{fc}n  AG"),
  ]

  expect complaint(Records { lines })
    == "supplier Gr\u{fc}n AG has spellings that look alike: "
      + `"Gr<U+00FC>n AG" on order A, "Gru<U+0308>n AG" on order A, "Gr<U+00FC>n  AG" on order D`
}

test "a no-break space after a supplier's name doesn't split it in two" with scenarios {
  at_quarter_end(() => {
    good = [1, 2, 3, 4, 5].map(n => "G{n}")
    failed = [1, 2, 3, 4].map(n => "PO-{n}")
    outcome = run_on("", Rows {
      lines: good.map(order => "{order},1,Acme,bolt,100")
        + failed.map(order => "{order},1,Acme\u{a0},bolt,100"),
      promises: (good + failed).map(order => "{order},1,1,100,2026-11-02"),
      receipts: good.map(order => "R{order},2026-11-02,{order},bolt,100"),
    })

    expect outcome == refusal(
      1,
      `supplier Acme has spellings that look alike: "Acme" on order G1, "Acme<U+00A0>" on order PO-1`,
    )
  })
}

test "a direction mark, a soft hyphen or another case in a name isn't refused" with scenarios {
  at_quarter_end(() => {
    outcome = run_on("--trace", Rows {
      lines: [
        "A,1,Acme,bolt,10",
        "B,1,Acme\u{200e},bolt,10",
        "C,1,Ac\u{ad}me,bolt,10",
        "D,1,ACME,bolt,10",
      ],
      promises: [
        "A,1,1,10,2026-10-05", "B,1,1,10,2026-10-05", "C,1,1,10,2026-10-05", "D,1,1,10,2026-10-05",
      ],
      receipts: [
        "R1,2026-10-05,A,bolt,10", "R2,2026-10-05,B,bolt,10", "R3,2026-10-05,C,bolt,10",
        "R4,2026-10-05,D,bolt,10",
      ],
    })

    expect outcome == printed("""
      receipt,date,order,item,line,installment,due,accepted,rejected,unapplied
      R1,2026-10-05,A,bolt,1,1,2026-10-05,10,0,0
      R2,2026-10-05,B,bolt,1,1,2026-10-05,10,0,0
      R3,2026-10-05,C,bolt,1,1,2026-10-05,10,0,0
      R4,2026-10-05,D,bolt,1,1,2026-10-05,10,0,0
      """)
  })
}
