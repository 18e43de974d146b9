#!/bin/sh
# Runs the built program, $PROGRAM, on a large lab: 20 capacities that share 10 tests, with 2,000
# units and 200,000 runs. It starts in an empty folder.
set -eu

mkdir lab
cd lab
awk 'BEGIN {
  print "model,family,capacity_gb,first_revision" > "models.csv"
  print "family,test,samples,hours,conditional_samples,conditional_hours,sharing" > "requirements.csv"
  print "unit,model" > "units.csv"
  print "run,unit,revision,test,equipment,start,end" > "runs.csv"
  for (model = 0; model < 20; model++) printf "M%d,atlas,%d,A\n", model, model + 1 > "models.csv"
  for (test = 0; test < 10; test++) printf "atlas,T%d,2000,240,2000,200,family\n", test > "requirements.csv"
  for (unit = 0; unit < 2000; unit++) {
    printf "U%d,M%d\n", unit, unit % 20 > "units.csv"
    for (test = 0; test < 10; test++) for (day = 1; day <= 10; day++) {
      printf "R%d,U%d,A,T%d,rack,2026-01-%02dT00:00Z,2026-01-%02dT00:00Z\n", \
        ++runs, unit, test, day, day + 1 > "runs.csv"
    }
  }
}'
printf 'kind,test\nnand,T0\n' > impacts.csv
printf 'change,kind,model,revision,time\nECO-1,nand,M0,B,2026-02-01T00:00Z\n' > changes.csv
printf 'equipment\nrack\n' > equipment.csv
printf 'equipment,start,end\nrack,2026-01-02T23:00Z,2026-01-03T01:00Z\n' > faults.csv
printf 'failure,run,time\n' > failures.csv
printf 'failure,time,finding,fix\n' > investigations.csv
cd ..

expect_lines() {
  [ "$(grep -c -- "$2" out)" = "$1" ] || { echo "expected $1 lines with '$2'"; exit 1; }
}

"$PROGRAM" lab > out
expect_lines 1 '^M0, revision B: blocked$'
expect_lines 19 ': conditionally approved$'
expect_lines 1 'owed to qualify: 480,000 h$'
expect_lines 199 'owed to qualify: 4,000 h$'

# Every unit lacks 2 h in each test, and M0 needs units of its own design in T0.
"$PROGRAM" lab --plan full > out
expect_lines 20000 '^  2 h more on U'
expect_lines 1 '^  2,000 new units for 240 h (M0, revision B)$'
expect_lines 1 '^Total: 520,000 h$'

# Half of the units are retired, and have to be replaced.
awk 'BEGIN {
  print "unit,time"
  for (unit = 0; unit < 1000; unit++) printf "U%d,2026-01-11T00:00Z\n", unit
}' > lab/retirements.csv
"$PROGRAM" lab --plan full > out
expect_lines 10000 '^  2 h more on U1[0-9][0-9][0-9] '
expect_lines 10 '^  1,000 new units for 240 h'
expect_lines 1 '^Total: 2,900,000 h$'
rm lab/retirements.csv

# Every drive has had 100 new serials, which are listed newest first. Half of its runs are logged
# under them.
cp -R lab reworked
awk 'BEGIN {
  print "unit,model,former_serial"
  for (unit = 0; unit < 2000; unit++) {
    for (n = 100; n > 1; n--) printf "U%d-%d,M%d,U%d-%d\n", unit, n, unit % 20, unit, n - 1
    printf "U%d-1,M%d,U%d\nU%d,M%d,\n", unit, unit % 20, unit, unit, unit % 20
  }
}' > reworked/units.csv
awk -F, -v OFS=, 'NR % 2 == 0 { $2 = $2 "-" (NR % 100 + 1) } 1' lab/runs.csv > reworked/runs.csv
"$PROGRAM" reworked > out
expect_lines 19 ': conditionally approved$'
expect_lines 199 'owed to qualify: 4,000 h$'
"$PROGRAM" reworked --plan full > out
expect_lines 20000 '^  2 h more on U[0-9]*-100 '
expect_lines 1 '^Total: 520,000 h$'

# 2,000 failures in T0 are one family defect. Only M0 has the fix, and it has no runs with it.
awk 'BEGIN {
  for (unit = 0; unit < 2000; unit++) {
    printf "F%d,R%d,2026-01-20T00:00Z\n", unit, unit * 100 + 1 >> "lab/failures.csv"
    printf "F%d,2026-01-21T00:00Z,family_defect,ECO-1\n", unit >> "lab/investigations.csv"
  }
}'
"$PROGRAM" lab > out
expect_lines 20 ': blocked$'
expect_lines 19 'owed to qualify after the fix: 480,000 h$'
expect_lines 180 'owed to qualify: 4,000 h$'
"$PROGRAM" lab --plan full > out
expect_lines 2000 'blocks M1, .*, M19 until ECO-1 is taken$'
expect_lines 1 '^Total: 516,000 h$'

# A report that couldn't be written is an error, so that nobody acts on part of one.
code=0
"$PROGRAM" lab > /dev/full 2> out || code=$?
[ "$code" = 3 ]
expect_lines 1 'the output is incomplete'

# A log that's missing is an error, and not an empty log.
rm lab/failures.csv
code=0
"$PROGRAM" lab > out 2>&1 || code=$?
[ "$code" = 2 ]
expect_lines 1 'failures.csv": no such file'
