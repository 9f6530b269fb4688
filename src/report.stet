// Writes a review as text for people.
import csv
import printf
import time { Date }
import unicode
import ./cancellations { Cancelled }
import ./matching { Commitment, Delivery, Trace, Unapplied }
import ./records { PromiseId, Receipt }
import ./scorecard { Period, Review, Scorecard }

// Shows at most `worst` orders for each supplier.
pub fn scorecards(review: Review, period: Period, worst: Size) -> Text {
  var sections: List<Text> = [
    "Deliveries due from {period.first} to {period.last}\n",
    summary(review.scorecards),
  ]
  for card in review.scorecards {
    if worst > 0 and not card.losses.is_empty() {
      sections.push(worst_orders(card, review.slips, worst))
    }
  }

  if not review.cancelled.is_empty() { sections.push(cancelled_table(review.cancelled)) }
  if not review.postponed.is_empty() { sections.push(postponed_table(review.postponed)) }
  if not review.traced.unapplied.is_empty() { sections.push(unapplied(review.traced.unapplied)) }
  sections.join("\n")
}

fn summary(cards: [Scorecard]) -> Text {
  var rows: List<List<Text>> = [
    [
      "Supplier", "Rating", "Deliveries", "Score", "Complete", "Punctual", "Defect-free",
      "To move up",
    ],
  ]

  for card in cards {
    rating = card.rating.title + if card.is_floored { " (floor)" } else { "" }
    var row: List<Text> = [card.supplier, rating, "{card.tally.deliveries}"]
    if card.tally.score() is some(score) and card.measures is some(measures) {
      row += ["{score}", "{measures.complete}%", "{measures.punctual}%", "{measures.defect_free}%"]
    } else {
      row += ["-", "-", "-", "-"]
    }

    row.push(match card.next_step {
      :at_top => "-"
      :out_of_reach => "out of reach"
      :perfect_deliveries(count) => way_up(count, card.still_owed)
    })

    rows.push(row)
  }

  unicode.format_table(rows, [:left, :left, :right, :right, :right, :right, :right])
}

fn way_up(deliveries: Int, still_owed: i128) -> Text {
  quoted = deliveries.with_noun("perfect delivery", "perfect deliveries")
  if still_owed == 0 { return quoted }
  noun = if still_owed == 1 { "unit" } else { "units" }
  "{quoted} ({still_owed.text().with_commas()} {noun} still owed)"
}

fn worst_orders(card: Scorecard, slips: Map<PromiseId, Date>, worst: Size) -> Text {
  var lines: List<Text> = ["Orders that hurt {card.supplier} most"]
  for loss in card.losses.first_items(worst) {
    lines.push("  {loss.order} cost {loss.cost} of the score")
    for delivery in loss.deliveries {
      lines.push("    {what_was_owed(delivery)}: {faults(delivery)}")
      for note in date_notes(delivery, slips) { lines.push("      {note}") }
    }
  }

  if card.losses.size > worst {
    lines.push("  and {(card.losses.size - worst).with_noun("more order", "more orders")}")
  }

  // Names come from the files, and mustn't be able to forge a line or steer a terminal.
  lines.map(line => "{printf.replace_control_chars(line)}\n").join("")
}

fn what_was_owed(delivery: Delivery) -> Text {
  owed = delivery.commitment
  "line {owed.promise.line}/{owed.promise.installment}, {owed.promise.quantity} x {owed.item} due {owed.due.on_time_by}"
}

fn faults(delivery: Delivery) -> Text {
  counts = [
    (Int(delivery.still_owed()), "missing"),
    (Int(delivery.charged()), "cancelled"),
    (delivery.accepted - delivery.on_time(), "late"),
    (Int(delivery.rejected()), "rejected"),
  ]

  counts.filter(((units, _)) => units > 0).map(((units, fault)) => "{units} {fault}").join(", ")
}

fn date_notes(delivery: Delivery, slips: Map<PromiseId, Date>) -> List<Text> {
  promise = delivery.commitment.promise
  due = delivery.commitment.due
  var notes = List<Text>()
  if due.on_time_by > promise.date { notes.push("the buyer postponed it from {promise.date}") }
  if slips.get(promise.id()) is some(date) { notes.push("the supplier slipped to {date}") }
  if due.wanted_by > due.on_time_by {
    notes.push("the buyer postponed it to {due.wanted_by} after its due date had passed")
  }

  notes
}

fn cancelled_table(promises: [Cancelled]) -> Text {
  var rows: List<List<Text>> = [
    ["Supplier", "Order", "Line", "Item", "Excused", "Charged", "Had come"],
  ]
  for units in promises {
    rows.push(
      promise_cells(units.commitment) + ["{units.excused}", "{units.charged}", "{units.had_come}"]
    )
  }

  "Cancelled units\n"
    + unicode.format_table(rows, [:left, :left, :left, :left, :right, :right, :right])
}

fn postponed_table(promises: [Commitment]) -> Text {
  var rows: List<List<Text>> = [["Supplier", "Order", "Line", "Item", "Promised", "Wanted"]]
  for owed in promises {
    rows.push(promise_cells(owed) + ["{owed.promise.date}", "{owed.due.wanted_by}"])
  }

  "Postponed past the period\n" + unicode.format_table(rows, [])
}

fn promise_cells(owed: Commitment) -> List<Text> {
  [owed.supplier, owed.promise.order, "{owed.promise.line}/{owed.promise.installment}", owed.item]
}

fn unapplied(parts: [Unapplied]) -> Text {
  var rows: List<List<Text>> = [["Receipt", "Date", "Order", "Item", "Units", "Why"]]
  for part in parts {
    rows.push(receipt_cells(part.receipt) + ["{part.units}", part.reason.text])
  }

  "Units that went to no order line\n"
    + unicode.format_table(rows, [:left, :left, :left, :left, :right])
}

// A CSV table of where each receipt's units went, for checking a scorecard with the supplier. The
// units that no promise took come last.
pub fn trace_table(traced: Trace) -> Text {
  var out = csv.Writer.for_people(',', line_ending: :lf)
  out.write_row([
    "receipt", "date", "order", "item", "line", "installment", "due", "accepted", "rejected",
    "unapplied",
  ])
  for delivery in traced.deliveries {
    owed = delivery.commitment
    for fill in delivery.fills {
      out.write_row(
        receipt_cells(fill.receipt) + [
          "{owed.promise.line}",
          "{owed.promise.installment}",
          "{owed.due.on_time_by}",
          "{fill.accepted}",
          "{fill.rejected}",
          "0",
        ]
      )
    }
  }

  for part in traced.unapplied {
    out.write_row(receipt_cells(part.receipt) + ["", "", "", "0", "0", "{part.units}"])
  }

  out.take_text()
}

fn receipt_cells(receipt: Receipt) -> List<Text> {
  cells: List<Text> = [receipt.receipt, "{receipt.date}", receipt.order, receipt.item]
  cells.map(cell => printf.replace_control_chars(cell))
}
