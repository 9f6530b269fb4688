order,line,installment,quantity,date
PO-101,1,1,1000,2026-10-09
PO-101,1,2,1000,2026-11-06
PO-101,1,3,1000,2026-12-04
PO-102,1,1,1000,2026-10-16
PO-102,1,2,1000,2026-11-20
PO-201,1,1,100,2026-10-12
PO-201,1,2,100,2026-11-09
PO-201,1,3,100,2026-12-07
PO-202,1,1,80,2026-11-16
PO-202,2,1,80,2026-11-16
PO-301,1,1,500,2026-10-05
PO-301,1,2,500,2026-11-02
PO-301,1,3,500,2026-12-01
PO-302,1,1,200,2026-10-20
PO-302,1,2,200,2026-12-15
PO-401,1,1,2,2026-11-25
