truck,start,end,category
,2026-03-31 18:00,2026-03-31 18:30,blasting
