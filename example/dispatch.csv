truck,start,end,category
T01,2026-03-31 08:00,2026-03-31 17:00,hauling
T01,2026-03-31 17:00,2026-03-31 20:00,undiagnosed
T01,2026-03-31 20:00,2026-04-01 02:00,undiagnosed
T01,2026-04-01 02:00,2026-04-01 08:00,hauling
T02,2026-03-31 08:00,2026-03-31 20:00,hauling
T02,2026-03-31 20:15,2026-03-31 21:00,no_operator
T02,2026-03-31 21:00,2026-04-01 06:30,hauling
