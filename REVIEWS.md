# Reviews

## 2027-01-07, of 73d7db9 (the floor)

**No bug found.** Every answer that I got follows the rules in NOTES.md and the tickets. Some of those
rules can mislead, and they're listed below for the owner.

### What I tried
- A separate model, written from the rules, on 20,000 random suppliers with ties, postponements,
  rejections and cancellations, and random weights, thresholds, floors, minimums and periods. Every
  row of the summary, the rows' order and the units in the trace agreed with the built program.
- 23 spellings of `--floor`, and README.md's library example with a floor.
- Odd CSV: byte order marks, line endings, encodings, repeated and padded columns, blank rows, a table
  pasted twice or cut short, odd numbers and dates, control characters in names, and quantities of
  2^63 - 1. Also a broken link and a full disk. Nothing panicked.
- 300,000 suppliers, and one order of 200,000 postponed promises, took 3 s each. Time is quadratic for
  one open promise ahead of 20,000 cancelled ones, with 20,000 wholly rejected receipts (6 s), but I
  can't see a real order like that.

### For the owner to decide, worst first
"The weekly order" is one line of 1,300, in 13 installments of 100, due each week from 2026-10-01.
Each truck comes on its due date unless I say otherwise. The period is 2026-10-01 to 2026-12-31.

1. **A cancelled truck can still make every later one late, and our own postponement can cause it.**
   In the weekly order, truck 3 is skipped, and cancelled as README.md says
   (`A,1,3,supplier,2026-10-15,100`). Truck 2, due on 10-08, comes on 10-14. That scores **89.23,
   approved**. Now add that we had asked for the delay in time (`A,1,2,buyer,2026-10-07,2026-10-16`).
   It scores **61.53, on probation**, with 15.38% punctual: truck 2 is credited to the cancelled
   promise, and trucks 4 to 13 are all late. The only sign is 100 under "Had come".
   - It's the same if we ask late, on 10-09. With no postponement and truck 2 on time, truck 4 coming
     early, on 10-15, turns 92.30 into 64.61.
   - If two promises are due on the same day, postponing one of them late changes which is filled last.
     So the one that was right to cancel becomes the wrong one.
   - The ticket on cancellations requires this, since a charged promise takes receipts as usual through
     its due date. But it goes against the aim of rule 4 in NOTES.md, and README.md said that it was
     tested not to happen. Should a cancelled promise yield to open ones, or pass on what "had come"?
2. **Rejected units can get past the floor.** Each of these is rated preferred:
   - Five orders each have 100 due on 2026-12-01 and 100 on 2027-01-05. For the first, 120 come, and we
     reject 20, as in the floor's ticket. Defect-free is **100.00%**, which passes `--floor 100`. The
     rejected units are charged to next quarter's promises.
   - For the weekly order, 2,600 come on the first day, and we reject **half**. Defect-free is
     **92.85%**, which passes `--floor 90`. All the rejected units are charged to the last promise.
   - Five orders of 100 are filled on time, and 20 more for each come a day later and are rejected.
     Defect-free is 100.00%. They're listed as "more than was ordered", with no word of the rejection.

   Should a receipt's rejected units count against the promises that its good units filled?
3. **A rejected truck that isn't replaced makes every later one late.** In the weekly order, reject all
   of truck 1. That scores 54.23, with 0.00% punctual. Cancelling it on its due date gives 92.30, but
   cancelling it on 10-09, after truck 2 came, changes nothing. README.md gives that advice only for a
   skipped truck. Should it cover rejected and short ones too?
4. **A mistyped year can leave a failing supplier unrated.** Of five deliveries, one never comes. We
   postpone it to 2062-12-08, and correct that to 2026-12-08 the next day. The row reads unrated, with
   4 deliveries and 100.00, and the report doesn't mention the fifth. Should it list the deliveries that
   were postponed out of the period?
5. **Some faults in an export change a rating with no warning.** Rows that are repeated in
   rejections.csv or cancellations.csv count twice. A file named `Cancellations.csv` is ignored where
   case matters. A receipts.csv that's cut inside its last number is read, so 10 becomes 1. Is a warning
   wanted for any of these?
