receipt,quantity
R-08,8
