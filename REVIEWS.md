# Reviews

The owner has answered the questions of both reviews below. Five answers were changed, and the rest are
settled as built. NOTES.md and README.md have today's rules, so the figures here may no longer apply.

## 2027-01-07, of 73d7db9 (the floor)

**No bug found.** Every answer that I got follows the rules in NOTES.md and the tickets. Some of those
rules can mislead, and they're listed below for the owner.

### What I tried
- A separate model, written from the rules, on 20,000 random suppliers with ties, postponements,
  rejections and cancellations, and random weights, thresholds, floors, minimums and periods. Every
  row of the summary, the rows' order and the units in the trace agreed with the built program.
- 23 spellings of `--floor`, and README.md's library example with a floor.
- Odd CSV: byte order marks, line endings, encodings, repeated and padded columns, blank rows, a table
  pasted twice or cut short, odd numbers and dates, control characters in names, and quantities of
  2^63 - 1. Also a broken link and a full disk. Nothing panicked.
- 300,000 suppliers, and one order of 200,000 postponed promises, took 3 s each. Time is quadratic for
  one open promise ahead of 20,000 cancelled ones, with 20,000 wholly rejected receipts (6 s), but I
  can't see a real order like that.

### For the owner to decide, worst first
"The weekly order" is one line of 1,300, in 13 installments of 100, due each week from 2026-10-01.
Each truck comes on its due date unless I say otherwise. The period is 2026-10-01 to 2026-12-31.

1. **A cancelled truck can still make every later one late, and our own postponement can cause it.**
   In the weekly order, truck 3 is skipped, and cancelled as README.md says
   (`A,1,3,supplier,2026-10-15,100`). Truck 2, due on 10-08, comes on 10-14. That scores **89.23,
   approved**. Now add that we had asked for the delay in time (`A,1,2,buyer,2026-10-07,2026-10-16`).
   It scores **61.53, on probation**, with 15.38% punctual: truck 2 is credited to the cancelled
   promise, and trucks 4 to 13 are all late. The only sign is 100 under "Had come".
   - It's the same if we ask late, on 10-09. With no postponement and truck 2 on time, truck 4 coming
     early, on 10-15, turns 92.30 into 64.61.
   - If two promises are due on the same day, postponing one of them late changes which is filled last.
     So the one that was right to cancel becomes the wrong one.
   - The ticket on cancellations requires this, since a charged promise takes receipts as usual through
     its due date. But it goes against the aim of rule 4 in NOTES.md, and README.md said that it was
     tested not to happen. Should a cancelled promise yield to open ones, or pass on what "had come"?
2. **Rejected units can get past the floor.** Each of these is rated preferred:
   - Five orders each have 100 due on 2026-12-01 and 100 on 2027-01-05. For the first, 120 come, and we
     reject 20, as in the floor's ticket. Defect-free is **100.00%**, which passes `--floor 100`. The
     rejected units are charged to next quarter's promises.
   - For the weekly order, 2,600 come on the first day, and we reject **half**. Defect-free is
     **92.85%**, which passes `--floor 90`. All the rejected units are charged to the last promise.
   - Five orders of 100 are filled on time, and 20 more for each come a day later and are rejected.
     Defect-free is 100.00%. They're listed as "more than was ordered", with no word of the rejection.

   Should a receipt's rejected units count against the promises that its good units filled?
3. **A rejected truck that isn't replaced makes every later one late.** In the weekly order, reject all
   of truck 1. That scores 54.23, with 0.00% punctual. Cancelling it on its due date gives 92.30, but
   cancelling it on 10-09, after truck 2 came, changes nothing. README.md gives that advice only for a
   skipped truck. Should it cover rejected and short ones too?
4. **A mistyped year can leave a failing supplier unrated.** Of five deliveries, one never comes. We
   postpone it to 2062-12-08, and correct that to 2026-12-08 the next day. The row reads unrated, with
   4 deliveries and 100.00, and the report doesn't mention the fifth. Should it list the deliveries that
   were postponed out of the period?
5. **Some faults in an export change a rating with no warning.** Rows that are repeated in
   rejections.csv or cancellations.csv count twice. A file named `Cancellations.csv` is ignored where
   case matters. A receipts.csv that's cut inside its last number is read, so 10 becomes 1. Is a warning
   wanted for any of these?

## 2027-01-07, of 97d54a4 (a second look, at the same code)

**No bug found.** I looked where the review above didn't, and its five questions are still open. The
answers below follow NOTES.md too, but could mislead.

### What I tried
- The rest of the report, against a separate model, on 10,000 random suppliers: the orders that hurt
  most, with their costs, faults and notes on dates, `--worst`, "Cancelled units", the units that went
  to no line, and the trace. They all agreed.
- 20,000 suppliers that met every due date, through chains of postponements, late ones, excused
  cancellations, early trucks and spares. Each scored 100.00.
- One change at a time, on 4,000 suppliers. A slip never changed a score. On orders with no changes,
  rejections or cancellations, a later or smaller truck, or one rejected unit, never raised one. With
  them it sometimes did, as in 7 below.
- Odd folder names, links, a folder inside another, the trace fed back as receipts, repeated and
  extreme options, and names with quotes, formulas, line breaks, and wide or right-to-left text.
- The library with no records, the years 0 and 9999, and the largest numbers. Nothing panicked.
- 300,000 postponements of one promise, 100,000 wholly rejected receipts on one order, and 100,000
  orders under `--worst`. Each took under 2 s.

### For the owner to decide, worst first
The period and "the weekly order" are as above. A "good order" is one of 100 that came on time.

1. **The deliveries that we quote may never move a supplier up.** In the weekly order, truck 1 brings
   only 40. The row reads 74.61, on probation, "4 perfect deliveries". Add four installments of 100 to
   that order, due from 12-25 to 12-28, each of which comes in full on its day. It reads **74.94, on
   probation, "5 perfect deliveries"**. With 500 of them, in a longer period, it's 75.96. Each truck
   first makes up the 60, so none counts as perfect. Four good orders do reach approved, and so do the
   four trucks if the first brings 60 more. Rule 6 in NOTES.md holds only in that sense, and the
   manager would tell the supplier something else. Should the report say that open units come first?
2. **A supplier can raise its rating with tiny deliveries,** since each weighs the same.
   - A line of 1,000 is promised as 19 installments of 1 and one of 981. The 19 come on time, and the
     981 never come. That's **95.00, preferred, 95.00% complete**, and passes `--floor 95`.
   - Five good orders, and two of 1,000 that never come, score 71.42, on probation. If one unit of each
     comes 50 days late, it's **80.00, approved**, and 100.00% defect-free.

   Should the installments of one line weigh by their size?
3. **An invisible character splits a supplier in two.** Acme has five good orders, and four that never
   came: 55.55, on probation. If its name ends in a no-break space (U+00A0) on those four lines, there
   are two rows that both read `Acme`: **100.00, preferred**, and 0.00, unrated. A zero-width space,
   or the two ways to encode `ü`, also give two rows. Should names that look alike get a warning?
4. **A failure that's closed in this quarter can be scored in the next.** There are four good orders,
   and 100 due on 12-20 that we cancel on 12-22, with the cause `supplier`. That's 80.00, approved. If
   we had first postponed them on 12-21, to 2027-01-05, it's **unrated, with 100.00**, above a row of
   100 charged units. The zero goes to January, when nothing was wanted any more. Should a promise
   that's closed stay in the period of its due date?
5. **A receipt's date is never questioned.** There are four good orders, and 100 due on 2026-12-20 that
   come on 2027-01-05: 92.00, approved. With January's usual slip, 2026-01-05, it's **100.00,
   preferred**. A receipt dated 2062-01-05 counts as having come. Is a warning wanted for one that's
   in the future, or many months early? There's none either when `--to` is today, though what's due
   later today counts as missing.
6. **A table can't be a link to a file outside its folder.** With `lines.csv` as a link to
   `../all/lines.csv`, as when quarters share an export, the command exits with 2 and "access is
   denied", after advice on editing package.stet. The file is readable. Links within the folder work,
   and so does a link to the folder. Should it be allowed, or README.md say so?
7. **Rejecting more can raise a score.** There are four good orders, and one of 100 that gets two
   receipts on its due date: 41, all rejected, and 140, with 40 rejected. That's 97.31, and 91.04%
   defect-free. If the second is 142, with 42 rejected, it's **98.22, and 94.08%**. It's now taken first
   and fills the order, so the 41 are "more than was ordered". This is close to 2 in the review above.
