order,line,installment,asked_by,asked_on,new_date
PO-101,1,2,buyer,2026-10-28,2026-11-18
PO-201,1,2,supplier,2026-11-02,2026-11-19
PO-301,1,2,buyer,2026-10-20,2026-11-09
PO-301,1,2,supplier,2026-11-05,2026-11-23
PO-302,1,1,buyer,2026-10-23,2026-10-30
PO-302,1,2,supplier,2026-12-10,2027-01-20
