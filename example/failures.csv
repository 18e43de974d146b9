failure,run,time
F1,R2,2026-01-15T00:00:00Z
F2,R10,2026-03-30T09:00:00Z
