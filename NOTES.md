# Notes

These rules use the terms of README.md's "How a rating is worked out".

## Rules that must always hold
1. Every received unit is applied to at most one order line, and none goes missing: what no line takes
   is listed.
2. No promise is credited with more good units than were promised, or with another order's or another
   item's.
3. Each promise bears its share of a receipt's rejected units, to within one.
4. A supplier can't improve its rating by moving its own promised date.
5. A supplier isn't marked late for a delay that the buyer asked for in time. Whatever the buyer asked
   for afterward, the good units that had come by a promise's due date are punctual for it, apart from
   those that other promises were due by then. Waiting units are the exception, by rule 6.
6. Excused units leave every score exactly as if they had never been ordered, and charged units never
   shrink what the supplier is measured against. Waiting units take no good unit while other units of
   their order and item are open. A cancellation that's dated after the due date never changes where a
   receipt went that had come by its date.
7. A supplier with fewer deliveries than the minimum is left unrated, and every other is rated.
8. No supplier is preferred or approved while one of its measures is below the floor, and otherwise its
   score decides. The floor changes no score or measure, and never raises a rating.
9. The quoted number of perfect deliveries is enough to move up, and one fewer isn't.

## Other rules
### Records
- Names and ids are compared exactly, once the spaces around a CSV cell are dropped.
- Two different supplier names look alike if they're equal once the five invisible characters are
  dropped, each run of Unicode white space becomes one space, the ends are trimmed, and accents are
  composed (NFC). The error gives the name, and each of its spellings with an order. In a spelling, all
  but printable ASCII is written like `<U+00A0>`.
- Records that contradict each other stop the whole review: supplier names that look alike, a repeated
  line, promise or receipt, an order with two suppliers, promises that don't add up to their line, a
  promise, change, rejection or cancellation for something that isn't there, more units rejected than
  received or cancelled than promised, or more received in all than a 64-bit number holds.
- A table that's cut short inside its last number is read as it stands, with no warning.

### Dates
- An early delivery is punctual. There are no days of grace, and a day late is as bad as a month.
- A receipt that comes after the period still counts toward a delivery that was wanted in it.
- The buyer can't take a postponement back: a request for an earlier date changes nothing. So a mistyped
  year moves the delivery out of the period until that row is removed.
- A postponement that's asked for after the due date moves the delivery to the period in which it's
  wanted, so one that a review has already counted is counted again in the next. But it changes nothing
  if all that was due of that order and item, charged units included, had come by the due date.
- A promise that's postponed after its units came keeps them only if they came by its due date, and the
  buyer asked after that date. Otherwise they go to the promise that's now wanted first, which can lower
  the score.
- A supplier's date is reported as a slip only if it's later than any date that was promised, or that
  the buyer had asked for by that day.

### Receipts
- Promises whose turns are on the same day are filled by the date that they're wanted, then by line,
  and then by installment. The order of the rows never matters.
- Of a day's receipts, those with rejections are taken first: the most rejected units, and then the
  smallest receipt. The rest are taken by id, compared as text. No score depends on a receipt's id.
- Going through the promises in their usual turn, even those with waiting units, the running total of
  their shares of a receipt's rejected units is rounded up. A promise that gets no unit of a receipt has
  no row for it in the trace.
- A receipt's rejected units all count toward defects, but its spare good ones don't. So 1,000 for a
  promise of 10, with 10 rejected, are 50% defect-free.
- No unit waits for a receipt that's wholly rejected: through the due date, it reaches waiting units in
  their promise's usual turn.
- Surplus units, and receipts for an order and item that no line has, are listed whatever their date,
  and affect no score.

### Cancellations
- If all of a promise is excused, its supplier keeps its card, and a receipt for its order and item that
  nothing takes is "more than was ordered".
- A charged promise keeps the units that it has, and once it's full, receipts pass it, rejected units too.
  The report shows the total of its charged rows as cancelled, and not as missing, or the units that it
  never got, if fewer. The rest of that total "had come".

### Ratings
- A delivery for which nothing arrived scores 0 on all three measures.
- Each delivery's measures, and the averages, are rounded down to a hundredth of a percent. What an
  order cost is rounded to the nearest hundredth.
- The perfect deliveries are counted on top of this period's. An unrated supplier has to reach the
  minimum, approved and the floor. One that only the floor holds down moves up as soon as it meets it, to
  whichever rating its score then earns. A threshold or a floor of 100 is out of reach once the score or
  a measure is below it.
- A promise is open from the start, so one that's added to an order can change where an old receipt's
  units went, including rejected ones that had cost nothing. The quoted number doesn't foresee that.

### The command and its report
- The thresholds and the floor are read by their value, so 87.500 is 87.5, and 87.501 is refused.
- If `--to` is after today in UTC, the command warns that deliveries not yet due count as missing.
- Suppliers are listed by score and then name, with the unrated last, by name. An unrated supplier's
  measures are still shown. Orders that hurt equally are listed by id.
- The units that are still owed are shown only beside a number, and not beside "-" or "out of reach".
  They're counted after every receipt and cancellation, even those after the period.
- "Cancelled units" has a row for each promise that has cancellations and whose due date is in the
  period. So if the buyer postponed a promise after its due date, its row can be in an earlier report
  than its score.
- "Postponed past the period" includes a delivery that was first promised in an earlier period, or that
  has come or was charged, but not a promise that's wholly excused.
- Both of those lists are sorted by supplier, order, line and installment, and are shown even with
  `--worst 0`, unless they're empty.
