truck,start,end,category,work_order
T01,2026-03-31 17:20,2026-04-01 02:10,engine,OT-4411
T01,2026-03-31 19:00,2026-03-31 21:30,crane,OT-4411
T01,2026-03-31 23:30,2026-04-01 00:30,parts,OT-4411
T02,2026-03-31 10:00,2026-03-31 12:00,service,OT-4409
T02,2026-04-01 06:30,open,accident,OT-4415
