# Supplier Delivery Scorecard

A library, with a small command, that rates suppliers on complete, punctual and defect-free
deliveries. It traces partial receipts to order lines, sets aside the delays that the buyer caused,
and rates each supplier preferred, approved or on probation. It also lists the orders that hurt most,
and the number of perfect deliveries that are needed to move up.

## The command

    stet build
    tmp/main example --from 2026-10-01 --to 2026-12-31
    tmp/main example --from 2026-10-01 --to 2026-12-31 --trace

The first run prints [this report](test/example.out), and the second a CSV table of where each receipt
went. `--help` lists the options for the weights, the thresholds and the minimum. It exits with 1 for
bad records, 2 for a wrong option or a file that can't be read, and 3 if output was lost.

The folder has five CSV tables, as [example/](example) does. Each needs its header, even if it has no
rows, and other columns are ignored. Dates are written as 2026-10-01, and quantities are whole units.

| File | Columns | A row is |
|-|-|-|
| lines.csv | order, line, supplier, item, quantity | an order line |
| promises.csv | order, line, installment, quantity, date | a quantity, and the date for which it was **first** promised. A line's promises add up to its quantity |
| changes.csv | order, line, installment, asked_by, asked_on, new_date | a new date, asked for by the `buyer` or the `supplier` |
| receipts.csv | receipt, date, order, item, quantity | one item at the dock, with an id of its own |
| rejections.csv | receipt, quantity | units of a receipt that were rejected |

Load each order's whole history, including what falls outside the period. If your purchasing system
overwrites a promised date, export the original one, since an overwritten date can't be detected.

## The library

`review`, in src/scorecard.stet, is the entry point, and does no input or output. Build the `Records`
of src/records.stet yourself, or read them from CSV. This is a whole program, as a file in src/:

```stet
import io
import time { Date }
import ./scorecard { Period, Terms, review }
import ./tables

fn main() {
  loaded = tables.read_records(source => io.read_text("example/{source.file_name()}"))
  first = Date { year: 2026, month: 10, day: 1 }
  last = Date { year: 2026, month: 12, day: 31 }
  for card in review(loaded, Terms { period: Period { first, last } }).scorecards {
    Console.print("{card.supplier}: {card.rating.title}")
  }
}
```

## How a rating is worked out

1. **Due dates.** A delivery is one promise. It's due on the date that was first promised, or on a
   later one that the buyer asked for before it was late. A supplier's new date is only reported.
2. **Receipts.** Taken by date, each fills the open promises for its order and item, starting with the
   one that's wanted first. Rejected units count as defects, and leave the promise open.
3. **Measures.** *Complete* is the share of the promised units that came and were accepted. *Punctual*
   is the share that did so by the due date. *Defect-free* is the accepted share of what arrived. By
   default they weigh 30%, 40% and 30%.
4. **Rating.** The score is the average over the deliveries that were wanted in the period. By default,
   95 is preferred, 80 is approved, and a supplier with fewer than 5 deliveries is unrated.

[NOTES.md](NOTES.md) has the finer rules, and the open questions.

## What's proved, and what's tested

These are proved for every review that the library returns:
- Each receipt's units add up exactly to those applied to promises plus those listed as unapplied, so
  none is applied twice or lost.
- No promise gets more good units than were promised, or any from another order or item.
- Adding, altering or removing a supplier's changes of date leaves every scorecard the same.
- Every supplier in the trace has a scorecard, which is unrated exactly when it has fewer deliveries in
  the period than the minimum. Otherwise its rating is the one that its points earn.
- The quoted number of perfect deliveries is enough to move up, and no smaller number is.

It's also proved of the due-date rule that it allows all the time that the buyer asked for before the
delivery was late, and gives no date but the promised one or one that the buyer asked for.

The rest is only tested. Which promise a unit goes to, that each promise becomes one delivery with its
own supplier and postponements, the points, and the orders that hurt most are compared with a
unit-by-unit model. Examples cover which records are refused, the slips that are reported, reading
CSV and the printed report. Overflow is checked at run time.

The tests run 100,000 promises through the built program. A million, with two million receipts, took
about 9 seconds and 2.7 GB.
