# Notes

## Open questions about the spec
1. Should more characters count as invisible in a name? Only the five that are listed below do. So
   `Acme` with a direction mark (U+200E) or a soft hyphen (U+00AD) is still a second supplier.
2. Should a partly rejected truck reach its own cancelled units, as a wholly rejected one does? Of 100, we
   reject 40, and cancel those on the due date. Had all been good, 40 would have gone to the next promise,
   so that one bears 16 of the defects, even if it's in the next period.
3. Should units that were cancelled by their due date still count as due when we judge whether a late
   postponement was needless? They do. So after a skipped truck, a later one that came on time can still
   be postponed out of the period. It's then listed.

## Rules that must always hold
1. Every unit that we received is applied to at most one order line, and none goes missing: what no
   line takes is listed.
2. No promise is credited with more good units than were promised, or with another order's or
   another item's.
3. A supplier can't improve its rating by moving its own promised date.
4. A supplier isn't marked late for a delay that we asked for in time.
5. A supplier with fewer deliveries than the minimum is left unrated, and every other is rated.
6. The number of perfect deliveries that we quote is enough to move up, and one fewer isn't.
7. The good units that had come by a promise's due date are punctual for it, apart from those that
   other promises were due by then, whatever we asked for afterward. Units that were cancelled by their
   due date are the exception, by rule 14.
8. Units that we cancel in time, for our own reasons, leave every score exactly as if they had never
   been ordered.
9. Any other cancellation never shrinks what the supplier is measured against. One that's dated after
   the due date never changes where a receipt went that had come by its date.
10. No supplier is preferred or approved while one of its measures is below the floor.
11. The floor changes no score or measure, and never raises a rating.
12. Without a floor, the score and the minimum alone decide a rating and the way up.
13. Each promise bears its share of a receipt's rejected units, to within one.
14. Units cancelled by their due date take no good unit while other units of that order and item are
    open.

## Other rules
- A delivery is one promise, a quantity for a date. So a supplier can't reach the minimum by splitting
  a shipment over many trucks, and can't stay unrated by shipping nothing.
- Every delivery weighs the same, whatever its size, since there are no prices.
- An early delivery is punctual. There are no days of grace, and a day late is as bad as a month.
- A receipt that comes after the period still counts toward a delivery that was wanted in it.
- A delivery for which nothing arrived scores 0 on all three measures.
- A date that we ask for by the due date is a postponement, even if the supplier slipped to it first.
- We can't take a postponement back: a request for an earlier date changes nothing. A mistyped year
  moves the delivery out of the period, and into "Postponed past the period", until that row is removed.
- A postponement doesn't excuse a date that was already missed. It still moves the delivery to the
  period in which we want it, so one that a review has already counted is counted again in the next.
- A postponement that's asked for after the due date changes nothing, not even the period, if all that
  was due of that order and item had come by that date. Charged units count as due for this.
- A promise that's postponed after its units came keeps them only if they came by its due date, and we
  asked after that date. Otherwise they go to the promise that's now wanted first, which can lower
  the score.
- A supplier's date is reported as a slip only if it's later than any date that was promised, or that
  the buyer had asked for by that day.
- Promises whose turns are on the same day are filled by the date that they're wanted, then by line,
  and then by installment. The order of the rows never matters.
- Of a day's receipts, those with rejections are taken first: the most rejected units, and then the
  smallest receipt. The rest are taken by id, compared as text. No score depends on a receipt's id.
- Going through the promises in turn, the running total of their shares of a receipt's rejected units is
  rounded up. A promise that gets no unit of a receipt has no row for it in the trace.
- Rejected units don't fulfill a promise, so a rejection can cost on all three measures.
- A receipt's rejected units all count toward defects, but its spare good ones don't. So 1,000 for a
  promise of 10, with 10 rejected, are 50% defect-free. A receipt that finds the order already full
  counts for nothing, even if it's rejected.
- Surplus units, and receipts for an order and item that no line has, are listed whatever their date,
  and affect no score.
- A cancellation is excused if its cause is the buyer and it's dated by the promise's due date. Its
  units come off the promise from the start, and every other rule speaks of the quantity that's left.
- A promise with nothing left is no delivery. Its supplier keeps its card, and a receipt for its order
  and item that nothing takes is "more than was ordered".
- Any other cancellation is charged, and its units stay due. From the day after its date or the due
  date, whichever is later, the promise needs that many fewer good units to be full. It keeps what it
  has, and once it's full, receipts pass it, rejected units too.
- A wholly rejected receipt reaches cancelled units in their promise's usual turn, through the due date.
  One that's partly rejected is shared as if it were good, so it reaches them last. Either way, the
  shares are rounded in the promises' usual turn.
- A promise's charged units are the total of its charged rows, or the units that it never got, if
  fewer. The rest of that total "had come". Charged units are shown as cancelled, and not as missing.
- "Cancelled units" has a row for each promise that has cancellations and whose due date is in the
  period, by supplier, order, line and installment. It's shown even with `--worst 0`, unless it's empty.
  So if we postponed a promise after its due date, its row can be in an earlier report than its score.
- "Postponed past the period" has a row for each delivery that was first promised on or before the
  period's last day, even in an earlier period, and is wanted after it. That includes one that has come
  or was charged, but not a promise that's wholly excused. It's sorted like "Cancelled units", and is
  shown even with `--worst 0`, unless it's empty.
- Each delivery's measures, and the averages, are rounded down to a hundredth of a percent. What an
  order cost is rounded to the nearest hundredth.
- To move up, an unrated supplier has to reach both the minimum and approved. The perfect deliveries
  are counted on top of this period's. A threshold of 100 is out of reach once a point is lost.
- The units that are still owed are shown only beside a number, and not beside "-" or "out of reach".
  They're counted after every receipt and cancellation, even those after the period.
- A promise is open from the start, so one that's added to an order can change where an old receipt's
  units went, including rejected ones that had cost nothing. The number that we quote doesn't foresee that.
- The perfect deliveries that we quote also lift every measure to the floor, for an unrated supplier
  too. One that only the floor holds down moves up as soon as they do, to whichever rating its score
  then earns. A floor of 100 is out of reach once a measure is below it.
- A supplier with fewer deliveries than the minimum stays unrated, even if it's below the floor.
- `--floor` is read by its value, as the thresholds are, so 87.500 is 87.5, and 87.501 is refused.
- Suppliers are listed by score and then name, with the unrated last, by name. An unrated supplier's
  measures are still shown. Orders that hurt equally are listed by id.
- Names and ids are compared exactly, once the spaces around a CSV cell are dropped.
- Two different supplier names look alike if they're equal once U+200B, U+200C, U+200D, U+2060 and U+FEFF
  are dropped, each run of Unicode white space becomes one space, the ends are trimmed, and accents are
  composed (NFC). Case matters. The error gives the name, and each of its spellings with an order. In a
  spelling, all but printable ASCII is written like `<U+00A0>`.
- Records that contradict each other stop the whole review: supplier names that look alike, a repeated
  line, promise or receipt, an order with two suppliers, promises that don't add up to their line, a
  promise, change, rejection or cancellation for something that isn't there, more units rejected than
  received or cancelled than promised, or more received in all than a 64-bit number holds.
- A promise's cancellations add up, even identical ones. cancellations.csv may be left out, but one
  that's there and can't be read is an error.
- A table that's cut short inside its last number is read as it stands, with no warning.
- If `--to` is after today in UTC, the command warns that deliveries not yet due count as missing.
