shift,start,end
day,2026-03-31 08:00,2026-03-31 20:00
night,2026-03-31 20:00,2026-04-01 08:00
