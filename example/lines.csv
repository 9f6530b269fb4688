order,line,supplier,item,quantity
PO-101,1,Acme Fasteners,bolt,3000
PO-102,1,Acme Fasteners,nut,2000
PO-201,1,Borg Castings,housing,300
PO-202,1,Borg Castings,flange,80
PO-202,2,Borg Castings,cover,80
PO-301,1,Cole Plastics,cap,1500
PO-302,1,Cole Plastics,seal,400
PO-401,1,Dent Tooling,die,2
