order,line,installment,cause,date,quantity
PO-301,1,2,buyer,2026-11-23,200
PO-302,1,2,buyer,2026-12-01,50
PO-302,1,2,supplier,2026-12-15,100
