run,unit,revision,test,equipment,start,end
R1,A1-001,A,endurance,rack-1,2026-01-05T00:00:00Z,2026-02-16T00:00:00Z
R2,A1-002,A,endurance,rack-1,2026-01-05T00:00:00Z,2026-01-15T00:00:00Z
R3,A1-002,A,endurance,rack-1,2026-01-19T00:00:00Z,2026-02-20T00:00:00Z
R4,A4-001,A,vibration,shaker,2026-01-06T08:00:00Z,2026-01-06T14:00:00Z
R5,A4-002,A,vibration,shaker,2026-01-06T08:00:00Z,2026-01-06T14:00:00Z
R6,A4-001,B,endurance,rack-1,2026-03-03T00:00:00Z,2026-04-14T00:00:00Z
R7,A4-002,B,endurance,rack-1,2026-03-03T00:00:00Z,2026-04-02T00:00:00Z
R8,B5-001,A,retention,oven,2026-03-09T00:00:00Z,2026-03-30T00:00:00Z
R9,B5-002,A,retention,oven,2026-03-09T00:00:00Z,2026-03-30T00:00:00Z
R10,B5-003,A,retention,oven,2026-03-09T00:00:00Z,2026-03-30T00:00:00Z
