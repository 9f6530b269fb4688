# Supplier Delivery Scorecard

This program helps a purchasing manager prepare a quarterly review of suppliers. From the orders, the
promised dates and the dock's receipts, it works out how complete, punctual and defect-free each
supplier's deliveries were, and sets aside the delays that the buyer caused. It rates each supplier
preferred, approved or on probation, lists the orders that hurt most, and says how many perfect
deliveries it would take to move up. It's a library, with a small command that drives it.

## Running a review

From the top of this project, build the command, and review the records in [example/](example):

    stet build
    tmp/main example --from 2026-10-01 --to 2026-12-31

The report begins with this summary:

    Deliveries due from 2026-10-01 to 2026-12-31

    Supplier        Rating        Deliveries   Score  Complete  Punctual  Defect-free  To move up
    Acme Fasteners  preferred              5  100.00   100.00%   100.00%      100.00%  -
    Borg Castings   approved               5   90.65   100.00%    78.00%       98.18%  5 perfect deliveries
    Cole Plastics   on probation           5   68.80    80.00%    52.00%       80.00%  3 perfect deliveries (50 units still owed)
    Dent Tooling    unrated                1  100.00   100.00%   100.00%      100.00%  4 perfect deliveries

[The rest of it](test/example.out) shows the orders that hurt each supplier most, the cancelled units,
and the units that went to no order line. Add `--trace` to get a CSV table of where each receipt went
instead. `--help` lists the options for the weights, the thresholds, the floor and the minimum. The
command exits with 1 for bad records, 2 for a wrong option or a file that can't be read, and 3 if output
was lost.

## Preparing your records

Put five CSV tables in a folder, and a sixth if you have cancellations. Each needs its header, even if
it has no rows. Other columns are ignored, but no two may have the same name. Dates are written as
2026-10-01, and quantities are whole units.

| File | Columns | A row is |
|-|-|-|
| lines.csv | order, line, supplier, item, quantity | an order line |
| promises.csv | order, line, installment, quantity, date | a quantity, and the date for which it was **first** promised. A line's promises add up to its quantity |
| changes.csv | order, line, installment, asked_by, asked_on, new_date | a new date, asked for by the `buyer` or the `supplier` |
| receipts.csv | receipt, date, order, item, quantity | one item at the dock, with an id of its own |
| rejections.csv | receipt, quantity | units of a receipt that were rejected |
| cancellations.csv | order, line, installment, cause, date, quantity | units of a promise that you cancelled on that date, because of the `buyer` or the `supplier`. A promise's rows add up |

Spell each supplier's name in one way. Two names that differ only in white space, in how an accent is
encoded or in one of the five invisible characters under "Limits" are refused as bad records. Case
matters, so Acme and ACME are two suppliers.

Load each order's whole history, including what falls outside the period. If your purchasing system
overwrites a promised date, export the original one, since an overwritten date can't be detected.

**If the supplier skipped a truck,** or one came short and won't be made up, cancel the missing units on
their due date, with the cause `supplier`, so that later trucks meet their own promises. Otherwise each
of them first fills the promise before its own, late. A row with a later date doesn't move the trucks
that had come by then. If the cancelled truck came after all, remove its row, or its units go to later
promises first. "Had come" in the report shows what cancelled units still took.

**If you rejected units that won't be replaced,** cancel them in the same way, but date the row the day
after the due date, or the day that the truck came if that's later. This keeps the defects with that
truck.

**Don't record your acceptance of a supplier's slip as the buyer's change,** or it excuses the slip.
Record it as asked by the `supplier`.

## How a rating is worked out

1. **Due dates.** A delivery is one promise. It's due on the date that was first promised, or on a
   later one that the buyer asked for before it was late. A supplier's new date is only reported. If the
   buyer asks once it's late, it's *wanted* on the new date, but stays due on the old one.
2. **Cancellations.** Units that the buyer cancels for its own reasons, by the due date, are *excused*:
   they come off the promise from the start, and a promise with nothing left is no delivery. Any
   others are *charged*: they stay due, but once both the cancellation's date and the due date have
   passed, the promise needs that many fewer to be full. Units that are charged by the due date are
   *waiting* units: they come behind all other open units of their order and item. Through that date,
   they take only what would otherwise be surplus, in the promises' usual turn.
3. **Receipts.** Taken by date, each fills the open promises for its order and item, starting with the
   one whose turn is first. A promise's turn is its due date until that has passed, and then the date
   that it's wanted. Rejected units fill nothing. They count as defects of the promises that would have
   taken the receipt had it all been good, in proportion to what each would have taken.
4. **Measures.** *Complete* is the share of the promised units that came and were accepted. *Punctual*
   is the share that did so by the due date. *Defect-free* is the accepted share of what arrived,
   leaving out surplus. By default they weigh 30%, 40% and 30%.
5. **Rating.** The score is the average over the deliveries that were wanted in the period. By default,
   95 is preferred, 80 is approved, and a supplier with fewer than 5 deliveries is unrated. Those that
   were first promised by the period's last day, and are wanted after it, are listed under "Postponed
   past the period".
6. **Floor.** `--floor N` keeps two good measures from hiding a bad one. N is a percentage from 0 to
   100, with at most two decimals, and is 0 by default. A supplier whose Complete, Punctual or
   Defect-free figure is below it, as its row shows them, can't be preferred or approved. A figure that
   equals the floor passes, and a measure with a weight of 0 counts too. If the score alone would have
   made it preferred or approved, its rating reads `on probation (floor)`. It's still listed by score,
   and the perfect deliveries that it needs to move up also bring every measure to the floor.
7. **Moving up.** If the period's deliveries have missing units that weren't cancelled, the number of
   perfect deliveries comes with them, as in `4 perfect deliveries (60 units still owed)`. Later trucks
   on that order and item fill those first, so a full, punctual truck may not be a perfect delivery
   until they're made up or cancelled.

[NOTES.md](NOTES.md) has the finer rules.

## Limits

- Every delivery weighs the same, whatever its size, so many small installments can lift a rating.
- Receipts' dates aren't questioned. A mistyped year can make a late truck punctual.
- A rejected receipt that finds the order full costs nothing. It's listed as more than was ordered.
- If a truck is partly rejected and those units are cancelled on its due date, the next promise bears
  some of the defects. Dating the row the day after keeps them with that truck.
- After a skipped truck, a postponement that you ask for late can move a delivery that came on time out
  of the period. It's then listed under "Postponed past the period".
- Only U+200B, U+200C, U+200D, U+2060 and U+FEFF count as invisible in a name. So a direction mark or a
  soft hyphen isn't refused, and still splits a supplier in two.
- Repeated rejections add up, as cancellations do, so a row that's exported twice counts twice.
- A cancellations.csv that's there but can't be read is an error. File names must match exactly, so
  where case matters, `Cancellations.csv` is ignored.
- A table can't be a link to a file outside its folder.
- A million promises, with two million receipts or cancellations, take up to about 13 seconds and 4 GB.

## The library

`review`, in src/scorecard.stet, is the entry point, and does no input or output. Build the `Records`
of src/records.stet yourself, or read them from CSV. `read_records` reads only the five tables that
have to be there, and `read_all` also reads the cancellations if they exist. This is a whole program, as
a file in src/:

```stet
import io
import time { Date }
import ./scorecard { Period, Terms, review }
import ./tables

fn main() {
  var loaded = tables.read_records(source => io.read_text("example/{source.file_name()}"))
  loaded.cancellations = tables.read_cancellations(io.read_text("example/cancellations.csv"))
  first = Date { year: 2026, month: 10, day: 1 }
  last = Date { year: 2026, month: 12, day: 31 }
  for card in review(loaded, Terms { period: Period { first, last } }).scorecards {
    Console.print("{card.supplier}: {card.rating.title}")
  }
}
```

To set a floor, give the `Terms` a `standards: Standards { floor: 85 }`, from src/rating.stet. A card
that's on probation only because of it has the rating `:probation`, and `is_floored` is true.

## What's proved, and what's tested

The compiler proves these things of every review that the library returns:
- Records that contradict each other are refused, and no others are.
- Every received unit is either applied to one promise or listed as unapplied, and no rejected unit is
  credited as good. No promise gets more good units than it needs, or another order's or item's.
- Due dates, cancellations and the order in which promises get good units follow steps 1 to 3 above,
  except that a late postponement changes nothing if all that was due had already come.
- Whatever the buyer asked for, the good units that came by a promise's due date are punctual for it,
  apart from those that other promises were due by then. Waiting units needn't be punctual.
- A supplier's own changes of date leave every scorecard the same.
- Each supplier has one card. Its figures, score and rating follow steps 4 to 6 from the units that its
  promises were given, and it's unrated exactly when it has too few deliveries.
- Nobody is preferred or approved below the floor. Raising the floor changes no score or figure, and
  never raises a rating.
- The quoted number of perfect deliveries, added to the period's, is enough to move up, and no smaller
  number is. If none is quoted, the supplier is preferred, or no number would be enough.

**Which promises bear rejected units is only tested.** It's proved that the shares add up, and that each
is within one of its proportion. That they go by what each promise would have taken, and that a wholly
rejected receipt counts against an open promise, are tested. The Defect-free figure depends on that, and
so do the score and whether the floor is met.

The proofs don't cover reading CSV, the options, the exit codes or the printed report, which are tested.
Nor do they rule out a crash, since overflow and lookups are checked as the program runs. These are also
only tested, mostly on random records, and many against a slow model that moves one unit at a time:
- which names look alike, and which conflict is reported
- which receipts' units are the unapplied ones, and why
- the orders that hurt most, the slips, the units still owed, the lists of cancelled and postponed
  promises, and the order of the suppliers
- that the order of the rows doesn't matter, that excused units leave every score as if they had never
  been ordered, and that a cancellation dated after the due date moves no receipt that had come

## Changing the program

The claims on `review` are in src/scorecard.stet, and most of the terms that they use are in src/rules/.
A rule's tests are in the file in src/ that's named for it, such as floor.tests or postponements.tests.
They share helpers.tests for writing records, generator.tests for drawing them at random, and
command.tests for running the command. The slow model is model.tests. The scripts in test/ run the built
program, on up to 100,000 promises. To check everything, run:

    stet prove --thorough
    stet test --thorough --scripts
