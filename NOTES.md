# Notes

## Open questions about the spec
- **What is a delivery?** Here it's one promise, a quantity for a date, that fell due in the period.
  So a supplier can't reach the minimum by splitting a shipment over many trucks, and can't stay
  unrated by shipping nothing.
- **Which weights, thresholds and minimum?** The spec gives none. The defaults are 30% complete, 40%
  punctual and 30% defect-free, preferred from 95, approved from 80, and a minimum of 5 deliveries.
  Each can be set.
- **Does a postponement excuse a date that was already missed?** Here it doesn't, since the buyer
  didn't cause that delay. It still moves the delivery to the period in which the buyer wants it.
- **Do rejected units fulfill a promise?** Here they don't. The promise stays open for their
  replacements, so a rejection can cost on all three measures.

## Rules that must always hold
1. Every unit that we received is applied to at most one order line, and none goes missing: what no
   line takes is listed.
2. No promise is credited with more good units than were promised, or with another order's or
   another item's.
3. A supplier can't improve its rating by moving its own promised date.
4. A supplier isn't marked late for a delay that we asked for in time.
5. A supplier with fewer deliveries than the minimum is left unrated, and every other is rated.
6. The number of perfect deliveries that we quote is enough to move up, and one fewer isn't.
