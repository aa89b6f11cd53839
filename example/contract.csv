truck,start,end,target,service_hours
T01,2026-01-01 00:00,open,90,24
T02,2026-01-01 00:00,2026-04-01 00:00,88,24
T02,2026-04-01 00:00,open,89.5,20
