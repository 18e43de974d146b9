#!/bin/sh
# Runs the built program, $PROGRAM, on a long history: 8 capacities share 20 tests, and run each of
# them on each of 100 revisions of 10 changes. It starts in an empty folder.
set -eu

awk 'function day(week, later) {
  return sprintf("%d-%02d-%02dT00:00Z", 2024 + int(week / 48), 1 + int(week % 48 / 4), \
    1 + week % 4 * 7 + later)
}
BEGIN {
  print "model,family,capacity_gb,first_revision" > "models.csv"
  print "kind,test" > "impacts.csv"
  print "change,kind,model,revision,time" > "changes.csv"
  print "unit,model" > "units.csv"
  print "run,unit,revision,test,equipment,start,end" > "runs.csv"
  for (test = 0; test < 20; test++) printf "firmware,T%d\n", test > "impacts.csv"
  for (model = 0; model < 8; model++) {
    printf "M%d,atlas,%d,r0\n", model, model + 1 > "models.csv"
    for (test = 0; test < 20; test++) printf "U%d-%d,M%d\n", model, test, model > "units.csv"
    for (week = 1; week <= 100; week++) {
      for (n = 0; n < 10; n++) {
        printf "ECO-%04d,firmware,M%d,r%d,%s\n", week * 10 + n, model, week, day(week, 0) \
          > "changes.csv"
      }

      for (test = 0; test < 20; test++) {
        printf "R%d-%d-%d,U%d-%d,r%d,T%d,rack,%s,%s\n", model, test, week, model, test, week, \
          test, day(week, 0), day(week, 5) > "runs.csv"
      }
    }
  }
}'
printf 'equipment\nrack\n' > equipment.csv
printf 'equipment,start,end\n' > faults.csv
printf 'failure,run,time\n' > failures.csv
printf 'failure,time,finding,fix\n' > investigations.csv

# Gives every test these targets.
require() {
  echo 'family,test,samples,hours,conditional_samples,conditional_hours,sharing' > requirements.csv
  for test in $(seq 0 19); do echo "atlas,T$test,$1,family"; done >> requirements.csv
}

# The limit is on processor time, and leaves room for a slow machine.
run() {
  (ulimit -t 15; "$PROGRAM" . "$@" > out) || { echo "failed or too slow, with options '$*'"; exit 1; }
}

expect_lines() {
  [ "$(grep -c -- "$2" out)" = "$1" ] || { echo "expected $1 lines with '$2'"; exit 1; }
}

require 3,100,,
run
expect_lines 8 ', revision r100: qualified$'
expect_lines 160 ': 8 of 3 samples at 100 h'
expect_lines 160 "not counted: 95,040 h on designs that differ by $(seq -s ', ' -f ECO-%04g 20 1009)$"
for goal in full conditional; do
  run --plan $goal
  expect_lines 1 '^Total: 0 h$'
done

# Every unit is short of its target, and the changes are listed in no order.
require 3,200,2,150
awk '{ print (NR == 1 ? -1 : NR * 7919 % 8009) "," $0 }' changes.csv | sort -n | cut -d, -f2- > new
mv new changes.csv
run
expect_lines 160 'owed to qualify: 240 h$'
run --plan full
expect_lines 1 '^Total: 4,800 h$'
run --plan conditional
expect_lines 1 '^Total: 1,200 h$'

# One change in each revision is the model's own, so that designs of the same size differ.
awk -F, -v OFS=, '$1 ~ /9$/ { $1 = $1 "-" $3 } 1' changes.csv > new
mv new changes.csv
run
expect_lines 160 'owed to qualify: 480 h$'
run --plan full
expect_lines 1 '^Total: 76,800 h$'

# An old failure is a family defect, whose fix only M0 has.
echo 'F1,R1-0-1,2024-01-09T00:00Z' >> failures.csv
echo 'F1,2024-01-10T00:00Z,family_defect,ECO-1009-M0' >> investigations.csv
run
expect_lines 140 'owed to qualify after the fix: 600 h$'
run --plan full
expect_lines 1 '^Total: 93,600 h$'
