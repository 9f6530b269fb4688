# Notes

## Open questions about the spec
- **Should units stay with a promise that's postponed after they came?** Here they do only if they
  came by its due date, and we asked after that date. Otherwise they go to the promise that's now
  wanted first. Say 10 come early, we put that promise off in time until after the next one, for 100,
  and those 100 come late. The 10 count toward the 100, both promises are late, and the score is 62
  where it would have been 80. Likewise, a promise that came late and is then postponed gives its
  units to the next, and can leave the period. Keeping the units would instead penalize a supplier
  that counted on them to cover the next promise.
- **Is our date a postponement if the supplier slipped to it first?** Here it is, if we ask before the
  due date. So don't record the acceptance of a slip as the buyer's change, or it excuses the slip.
- **Can we take a postponement back?** Here we can't: a request for an earlier date changes nothing. A
  mistyped year moves the delivery out of the period until that row is removed.
- **How should surplus count toward defects?** Here a receipt's rejected units all count, but its
  spare good ones don't. So 1,000 for a promise of 10, with 10 rejected, are 50% defect-free and not
  99%. A receipt that finds the order already full counts for nothing, even if it's rejected.
- **What is a delivery?** Here it's one promise, a quantity for a date, that fell due in the period.
  So a supplier can't reach the minimum by splitting a shipment over many trucks, and can't stay
  unrated by shipping nothing.
- **Which weights, thresholds and minimum?** The spec gives none. The defaults are 30% complete, 40%
  punctual and 30% defect-free, preferred from 95, approved from 80, and a minimum of 5 deliveries.
  Each can be set.
- **Does a postponement excuse a date that was already missed?** Here it doesn't, since the buyer
  didn't cause that delay. It still moves the delivery to the period in which the buyer wants it, so
  one that's postponed after a review has counted it is counted again in the next.
- **Do rejected units fulfill a promise?** Here they don't. The promise stays open for their
  replacements, so a rejection can cost on all three measures.

## Rules that must always hold
1. Every unit that we received is applied to at most one order line, and none goes missing: what no
   line takes is listed.
2. No promise is credited with more good units than were promised, or with another order's or
   another item's.
3. A supplier can't improve its rating by moving its own promised date.
4. A supplier isn't marked late for a delay that we asked for in time.
5. A supplier with fewer deliveries than the minimum is left unrated, and every other is rated.
6. The number of perfect deliveries that we quote is enough to move up, and one fewer isn't.
7. The good units that had come by a promise's due date are punctual for it, apart from those that
   other promises were due by then, whatever we asked for afterward.

## Other rules
- Every delivery weighs the same, whatever its size, since there are no prices.
- An early delivery is punctual. There are no days of grace, and a day late is as bad as a month.
- A receipt that comes after the period still counts toward a delivery that was wanted in it.
- A delivery for which nothing arrived scores 0 on all three measures.
- A postponement that's asked for after the due date changes nothing, not even the period, if all that
  was due of that order and item had come by that date.
- A supplier's date is reported as a slip only if it's later than any date that was promised, or that
  the buyer had asked for by that day.
- Promises whose turns are on the same day are filled by the date that they're wanted, then by line,
  and then by installment. The order of the rows never matters.
- Of a day's receipts, those with rejections are taken first: the most rejected units, and then the
  smallest receipt. The rest are taken by id, compared as text. No score depends on a receipt's id.
- A receipt's good units are applied first, and its rejected ones go where they would have gone next.
  The last promise for that order and item takes any that are left, unless it was already full.
- Surplus units, and receipts for an order and item that no line has, are listed whatever their date,
  and affect no score.
- Each delivery's measures, and the averages, are rounded down to a hundredth of a percent. What an
  order cost is rounded to the nearest hundredth.
- To move up, an unrated supplier has to reach both the minimum and approved. The perfect deliveries
  are counted on top of this period's. A threshold of 100 is out of reach once a point is lost.
- Suppliers are listed by score and then name, with the unrated last, by name. An unrated supplier's
  measures are still shown. Orders that hurt equally are listed by id.
- Names and ids are compared exactly, once the spaces around a CSV cell are dropped.
- Records that contradict each other stop the whole review: a repeated line, promise or receipt, an
  order with two suppliers, promises that don't add up to their line, a promise, change or rejection
  for something that isn't there, more units rejected than received, or more received in all than a
  64-bit number holds.
- If `--to` is after today in UTC, the command warns that deliveries not yet due count as missing.
