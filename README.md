# Supplier Delivery Scorecard

A library, with a small command, that rates suppliers on complete, punctual and defect-free
deliveries. It traces partial receipts to order lines, sets aside the delays that the buyer caused,
and rates each supplier preferred, approved or on probation. It also lists the orders that hurt most,
and the number of perfect deliveries that are needed to move up.

## The command

    stet build
    tmp/main example --from 2026-10-01 --to 2026-12-31
    tmp/main example --from 2026-10-01 --to 2026-12-31 --trace

The first run prints [this report](test/example.out), and the second a CSV table of where each receipt
went. `--help` lists the options for the weights, the thresholds, the floor and the minimum. It exits
with 1 for bad records, 2 for a wrong option or a file that can't be read, and 3 if output was lost.

The folder has five CSV tables, and may have a sixth of cancellations, as [example/](example) does.
Each needs its header, even if it has no rows. Other columns are ignored, but no two may have the same
name. Dates are written as 2026-10-01, and quantities are whole units.

| File | Columns | A row is |
|-|-|-|
| lines.csv | order, line, supplier, item, quantity | an order line |
| promises.csv | order, line, installment, quantity, date | a quantity, and the date for which it was **first** promised. A line's promises add up to its quantity |
| changes.csv | order, line, installment, asked_by, asked_on, new_date | a new date, asked for by the `buyer` or the `supplier` |
| receipts.csv | receipt, date, order, item, quantity | one item at the dock, with an id of its own |
| rejections.csv | receipt, quantity | units of a receipt that were rejected |
| cancellations.csv | order, line, installment, cause, date, quantity | units of a promise that you cancelled on that date, because of the `buyer` or the `supplier`. A promise's rows add up |

Spell each supplier's name in one way. Two names that differ only in white space, in how an accent is
encoded or in one of the five invisible characters under "Limits" are refused as bad records. Case
matters, so Acme and ACME are two suppliers.

Load each order's whole history, including what falls outside the period. If your purchasing system
overwrites a promised date, export the original one, since an overwritten date can't be detected.

**If the supplier skipped a truck,** or one came short and won't be made up, cancel the missing units on
their due date, with the cause `supplier`, so that later trucks meet their own promises. Otherwise each
of them first fills the promise before its own, late. A row with a later date doesn't move the trucks
that had come by then. If the cancelled truck came after all, remove its row, or its units go to later
promises first. "Had come" in the report shows what cancelled units still took.

**If you rejected units that won't be replaced,** cancel them in the same way, but date the row the day
after the due date, or the day that the truck came if that's later. This keeps the defects with that
truck.

**Don't record your acceptance of a supplier's slip as the buyer's change,** or it excuses the slip.
Record it as asked by the `supplier`.

### Limits
- Tiny deliveries weigh like large ones, so many small installments can lift a rating.
- Receipts' dates aren't questioned. A mistyped year can make a late truck punctual.
- A rejected receipt that finds the order full costs nothing. It's listed as more than was ordered.
- If a truck is partly rejected and those units are cancelled on its due date, the next promise bears
  some of the defects. Dating the row the day after keeps them with that truck.
- After a skipped truck, a postponement that you ask for late can move a delivery that came on time out
  of the period. It's then listed under "Postponed past the period".
- Only U+200B, U+200C, U+200D, U+2060 and U+FEFF count as invisible in a name. So a direction mark or a
  soft hyphen isn't refused, and still splits a supplier in two.
- Repeated rejections add up, as cancellations do, so a row that's exported twice counts twice.
- A cancellations.csv that's there but can't be read is an error. File names must match exactly, so
  where case matters, `Cancellations.csv` is ignored.
- A table can't be a link to a file outside its folder.

## The library

`review`, in src/scorecard.stet, is the entry point, and does no input or output. Build the `Records`
of src/records.stet yourself, or read them from CSV. `read_records` reads only the five tables that
have to be there. This is a whole program, as a file in src/:

```stet
import io
import time { Date }
import ./scorecard { Period, Terms, review }
import ./tables

fn main() {
  var loaded = tables.read_records(source => io.read_text("example/{source.file_name()}"))
  loaded.cancellations = tables.read_cancellations(io.read_text("example/cancellations.csv"))
  first = Date { year: 2026, month: 10, day: 1 }
  last = Date { year: 2026, month: 12, day: 31 }
  for card in review(loaded, Terms { period: Period { first, last } }).scorecards {
    Console.print("{card.supplier}: {card.rating.title}")
  }
}
```

To set a floor, give the `Terms` a `standards: Standards { floor: 85 }`, from src/rating.stet. A card
that's on probation only because of it has the rating `:probation`, and `is_floored` is true.

## How a rating is worked out

1. **Due dates.** A delivery is one promise. It's due on the date that was first promised, or on a
   later one that the buyer asked for before it was late. A supplier's new date is only reported. If the
   buyer asks once it's late, it's *wanted* on the new date, but stays due on the old one.
2. **Cancellations.** Units that the buyer cancels for its own reasons, by the due date, are *excused*:
   they come off the promise from the start, and a promise with nothing left is no delivery. Any
   others are *charged*: they stay due, but once both the cancellation's date and the due date have
   passed, the promise needs that many fewer to be full. Units that are charged by the due date are
   *waiting* units: they come behind all other open units of their order and item. Through that date,
   they take only what would otherwise be surplus, in the promises' usual turn.
3. **Receipts.** Taken by date, each fills the open promises for its order and item, starting with the
   one whose turn is first. A promise's turn is its due date until that has passed, and then the date
   that it's wanted. Rejected units fill nothing. They count as defects of the promises that would have
   taken the receipt had it all been good, in proportion to what each would have taken.
4. **Measures.** *Complete* is the share of the promised units that came and were accepted. *Punctual*
   is the share that did so by the due date. *Defect-free* is the accepted share of what arrived,
   leaving out surplus. By default they weigh 30%, 40% and 30%.
5. **Rating.** The score is the average over the deliveries that were wanted in the period. By default,
   95 is preferred, 80 is approved, and a supplier with fewer than 5 deliveries is unrated. Those that
   were first promised by the period's last day, and are wanted after it, are listed under "Postponed
   past the period".
6. **Floor.** `--floor N` keeps two good measures from hiding a bad one. N is a percentage from 0 to
   100, with at most two decimals, and is 0 by default. A supplier whose Complete, Punctual or
   Defect-free figure is below it, as its row shows them, can't be preferred or approved. A figure that
   equals the floor passes, and a measure with a weight of 0 counts too. If the score alone would have
   made it preferred or approved, its rating reads `on probation (floor)`. It's still listed by score,
   and the perfect deliveries that it needs to move up also bring every measure to the floor.
7. **Moving up.** If the period's deliveries have missing units that weren't cancelled, the number of
   perfect deliveries comes with them, as in `4 perfect deliveries (60 units still owed)`. Later trucks
   on that order and item fill those first, so a full, punctual truck may not be a perfect delivery
   until they're made up or cancelled.

[NOTES.md](NOTES.md) has the finer rules.

## What's proved, and what's tested

These are proved of `review`, for every call that returns. Its claims are in src/scorecard.stet, and
most of the terms that they use are in src/rules/.
- **Records.** They're refused exactly when they contradict each other in a way that NOTES.md lists. Which
  names look alike is only tested.
- **Promises.** Each one that was loaded is exactly one delivery, with its line's supplier and item,
  unless all its units are excused. Its quantity, here and below, is what was promised less the excused
  units, so a charged cancellation never shrinks what it's measured against.
- **Charged cancellations.** Each lowers what its promise needs to be full, from the day after its own
  date or the due date, whichever is later. A promise that's full takes no unit, good or rejected, and
  none takes more good units than it needs on the day that they come.
- **Due dates.** A delivery gets all the time that the buyer asked for before it was late, and not a
  day more. It's wanted on the latest date that was promised or that the buyer asked for, or on its due
  date if all that was due of that order and item had come by then.
- **Units.** Each receipt's units add up exactly to those applied to promises plus those listed as
  unapplied. Units are listed only if every promise for their order and item ends up full. No rejected
  unit is credited as a good one, and if any of a receipt is applied, all its rejected units count as
  defects.
- **Matching.** No promise gets more good units than its quantity, or another order's or item's units.
  None gets a good unit on a day when one with an earlier turn is left open, except for waiting units.
  For as long as a promise is open, the promises for its order and item are credited with exactly the
  good units that have come.
- **Waiting units,** which are those that were charged by their due date, get no good unit on a day when
  a unit of that order and item is left open that isn't waiting, or that has an earlier turn.
- **The buyer's delays.** Whatever the buyer asked for, the good units that had come by a promise's due
  date are punctual for it, apart from those that other promises were due by then. A promise that the
  buyer postponed in time is fully punctual if enough had come by the new date for it and for those
  ahead of it. Those are the promises that are wanted no later, and the punctual units of earlier ones
  that were put off past it. Both rules leave out waiting units, which needn't be punctual, and don't
  count as due or as ahead. Units that were charged after their due date still do.
- **The supplier's dates.** Adding, altering or removing them leaves every scorecard the same.
- **Cards.** Every supplier with an order line has exactly one, and nobody else has any. It counts the
  supplier's deliveries that were wanted in the period, its points are the sum of their weighted
  measures, and its three figures are the averages of those measures, rounded down.
- **Ratings.** A supplier is unrated exactly when it has fewer deliveries than the minimum. Otherwise
  it gets the rating that its score earns, unless one of its three figures is below the floor.
- **The floor.** No supplier is preferred or approved with a figure below it. A rated one is on
  probation instead, and its card gives the floor as the reason exactly when its score would have
  earned more. Raising the floor changes no score, no figure and nothing in the trace, and never raises
  a rating.
- **Moving up.** The quoted number of perfect deliveries is enough for a higher rating, floor included,
  and no smaller number is. An unrated supplier has to reach approved. If no number is quoted, the
  supplier is preferred, or none would be enough.

**Defects are only partly proved.** The arithmetic in src/portions.stet is: shares of rejected units add
up exactly, and each is within one of its proportion. That they go by what each promise would have
taken, and are rounded up in turn, is only tested. So is that a wholly rejected receipt counts against an
open promise, and isn't listed as surplus. The Defect-free figure depends on all of that, and so do the
score and whether the floor is met.

The proofs start at the `Records` and end at the `Review`. They can't tell if an export overwrote a
promised date. They don't rule out a panic: overflow, and lookups in records that were validated, are
checked at run time.

The rest is only tested:
- **Against a unit-by-unit model,** on generated records: where rejected units go, which receipts'
  units are the spare ones and the reason that's given, the orders that hurt most and their costs, the
  order of the cards, the slips, the units still owed, and the rows and numbers under "Cancelled units"
  and "Postponed past the period".
- **On generated records:** that the order of the rows doesn't matter, that receipts' ids change no
  score, that a sound receipt hides no defect of its own day, and that the printed trace shows every
  unit. Also that late postponements cost no punctual unit, if nothing is cancelled. That each promise
  bears its share of a receipt's rejected units, going by what it takes when that receipt is sound. That
  shipping what's still owed, and then the quoted trucks on the same order, moves a supplier up, unless
  their promises change where an old receipt went. And that just the names that look alike are refused.
- **On generated cancellations:** that excused units leave every score as if they had never been
  ordered, and that one that's dated after the due date moves no receipt that had come by its date.
  Also that a truck that's cancelled by its due date makes no other one late, if each of those comes
  by its own due date.
- **By examples:** reading CSV, the options, the exit codes, which conflict is reported, and the
  printed report, with its `on probation (floor)`.

The tests run 100,000 promises through the built program. A million, with two million receipts, took
6 to 13 seconds and 2.8 to 3.8 GB, the most if every promise was postponed after its due date. A
million with two million cancellations and a million receipts took about 10 seconds.
