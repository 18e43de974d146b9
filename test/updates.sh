#!/bin/sh
# Runs the built program, $PROGRAM, on a real disk, while its folder's link is switched back and
# forth between two exports. It starts in an empty folder.
set -eu

report() { "$PROGRAM" "$1" --as-of 2026-05-01T00:00:00Z; }

# The exports differ in the first file that's read, and in the last but one.
cp -R "$(dirname "$0")/../example" one
cp -R one two
echo 'atlas-8tb,atlas,8000,A' >> two/models.csv
echo 'F2,2026-04-30T00:00:00Z,external,' >> two/investigations.csv
report one > one.out
report two > two.out

ln -s one current
(
  for _ in $(seq 500); do
    for export in two one; do
      ln -s $export link
      mv -T link current
    done
  done

  touch done
) &
trap wait EXIT

for _ in $(seq 2000); do
  code=0
  report current > out 2> err || code=$?
  if [ "$code" = 0 ]; then
    cmp -s out one.out || cmp out two.out
  else
    [ "$code" = 2 ]
    [ ! -s out ]
    grep -q 'the files changed' err
  fi

  [ ! -e done ] || break
done

# A link to a file is followed, and a broken one isn't taken for a file that was left out.
mv two/faults.csv two/faults-v2.csv
ln -s faults-v2.csv two/faults.csv
report two | cmp - two.out
ln -sf nowhere.csv two/retirements.csv
code=0
report two > out 2> err || code=$?
[ "$code" = 2 ]
grep -q 'retirements.csv": no such file' err
