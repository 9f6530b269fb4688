receipt,date,order,item,quantity
R-01,2026-10-05,PO-301,cap,500
R-02,2026-10-08,PO-101,bolt,1000
R-03,2026-10-12,PO-201,housing,100
R-04,2026-10-15,PO-102,nut,1200
R-05,2026-10-30,PO-302,seal,200
R-06,2026-11-09,PO-301,cap,300
R-07,2026-11-13,PO-202,flange,80
R-08,2026-11-13,PO-202,cover,80
R-09,2026-11-18,PO-101,bolt,1000
R-10,2026-11-19,PO-201,housing,100
R-11,2026-11-20,PO-102,nut,800
R-12,2026-11-23,PO-301,cap,700
R-13,2026-11-24,PO-401,die,2
R-14,2026-11-27,PO-202,cover,8
R-15,2026-12-03,PO-101,bolt,1050
R-16,2026-12-07,PO-201,housing,100
