equipment,start,end
rack-1,2026-03-20T00:00:00Z,2026-03-22T00:00:00Z
