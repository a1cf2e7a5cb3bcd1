employee,kind,position,start,end,name
114,acting,POL-1,2026-11-02,2027-02-26,
116,loan,,2026-09-01,2027-08-31,
