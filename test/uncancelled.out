Deliveries due from 2026-10-01 to 2026-12-31

Supplier        Rating        Deliveries   Score  Complete  Punctual  Defect-free  To move up
Acme Fasteners  preferred              5  100.00   100.00%   100.00%      100.00%  -
Borg Castings   approved               5   90.65   100.00%    78.00%       98.18%  5 perfect deliveries
Cole Plastics   on probation           5   68.80    80.00%    52.00%       80.00%  3 perfect deliveries (200 units still owed)
Dent Tooling    unrated                1  100.00   100.00%   100.00%      100.00%  4 perfect deliveries

Orders that hurt Borg Castings most
  PO-201 cost 8.00 of the score
    line 1/2, 100 x housing due 2026-11-09: 100 late
      the supplier slipped to 2026-11-19
  PO-202 cost 1.35 of the score
    line 2/1, 80 x cover due 2026-11-16: 8 late, 8 rejected

Orders that hurt Cole Plastics most
  PO-302 cost 28.00 of the score
    line 1/1, 200 x seal due 2026-10-20: 200 late
      the buyer postponed it to 2026-10-30 after its due date had passed
    line 1/2, 200 x seal due 2026-12-15: 200 missing
      the supplier slipped to 2027-01-20
  PO-301 cost 3.20 of the score
    line 1/2, 500 x cap due 2026-11-09: 200 late
      the buyer postponed it from 2026-11-02
      the supplier slipped to 2026-11-23

Units that went to no order line
Receipt  Date        Order   Item  Units  Why
R-15     2026-12-03  PO-101  bolt     50  more than was ordered
