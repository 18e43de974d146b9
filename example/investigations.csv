failure,time,finding,fix
F1,2026-01-18T12:00:00Z,external,
F2,2026-04-06T12:00:00Z,unexplained,
