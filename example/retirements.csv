unit,time
B5-003,2026-04-07T00:00:00Z
