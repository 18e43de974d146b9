# Reviews

## 2027-01-08, at 5be1c8b
One bug, which is of speed. No answer broke a rule, apart from the known gaps below.

### What was tried
- 1,500 generated labs with reworked drives, sharing, changes, faults, findings, retirements and
  shuffled rows, against a separate minute-by-minute model. Samples, blockers, statuses and the
  testing owed to qualify all agreed. For 852 of them, the fixes and the full plan were then added to
  the records. Nothing was left owing, except where a fix was still unnamed.
- Former serials in loops, forks and either order, of another model, retired, and with overlapping
  runs, through the command. Some of those through the library too, from another project.
- Odd times, numbers and headers, the largest targets, years 0 and 9999, stray quotes, line endings,
  encodings, a run logged twice, failures.csv cut at every byte, and retirements.csv as a good,
  broken or looping link.
- Large labs: 200,000 runs (0.3 s), with 10,000 failures (0.4 s) or with 10,000 faults on their one
  rack (8 s); 2,000 models (up to 2.5 s); and long histories of changes.

### Bug: a long history of changes takes minutes
**Input.** One family of 8 capacities shares 20 tests. It has 100 weekly firmware revisions of 10
changes each, and each capacity runs each test once on each revision. That's 16,000 runs and 1.5 MB
of files. Run this as `python3 gen.py 10` in an empty folder, and give the command that folder.

```python
import datetime as d, sys
per = int(sys.argv[1])  # changes in each weekly revision
day = lambda n: f"{d.date(2025, 1, 1) + d.timedelta(n)}T00:00:00Z"
M, T, W = range(8), range(20), range(1, 101)
def put(name, head, rows=()): open(name + ".csv", "w").write("\n".join([head, *rows, ""]))
put("models", "model,family,capacity_gb,first_revision", (f"m{m},f,{m + 1},r0" for m in M))
put("requirements", "family,test,samples,hours,conditional_samples,conditional_hours,sharing",
    (f"f,t{t},3,100,,,family" for t in T))
put("impacts", "kind,test", (f"firmware,t{t}" for t in T))
put("changes", "change,kind,model,revision,time",
    (f"ECO-{w * per + c:04},firmware,m{m},r{w},{day(7 * w)}" for m in M for w in W for c in range(per)))
put("units", "unit,model", (f"u{m}-{t},m{m}" for m in M for t in T))
put("equipment", "equipment", ["rack"])
put("runs", "run,unit,revision,test,equipment,start,end",
    (f"R{m}-{t}-{w},u{m}-{t},r{w},t{t},rack,{day(7 * w)},{day(7 * w + 5)}" for m in M for t in T for w in W))
put("faults", "equipment,start,end")
put("failures", "failure,run,time")
put("investigations", "failure,time,finding,fix")
```

**The right answer** is the report or the plan in a few seconds at most. SPEC.md is about engineers
who "keep changing the design", and this is two busy years of that. A lab with twelve times the runs
and 19 changes takes 0.3 s.

**What the program did.** It rightly qualified all 8 models, but printed nothing for two minutes.
With the same runs, twice the changes take nearly four times as long:

| Changes in each revision | In all | Report | `--plan full` |
|-|-|-|-|
| 1 | 100 | 2 s | 1 s |
| 5 | 500 | 32 s | 16 s |
| 10 | 1,000 | 118 s | 59 s |

### Known gaps, for the owner to decide
README.md or NOTES.md gives each of these, so they aren't counted as bugs. Each was tried, and exits
with 0 and no warning. The worst is first.

1. **A misnamed `former_serial` column makes one drive two samples.** The target is 2 samples at
   144 h. S1 runs 144 h, is reworked as W1, and runs 144 h more. The model is rightly blocked. But
   head the column `Former Serial`, or `former_serial` with an unseen no-break space after it, and
   the model is **qualified**. Should a header that's so near be refused?
2. **A `former_serial` that names the wrong unit joins two drives.** Two drives that ran 144 h each,
   at different times, then qualify a model that needs one sample at 240 h.
3. **A plan can ask for a drive as it was before its rework.** m1 and m2 share a test of 1 sample at
   240 h. S1, of m1, runs 144 h on revision A. It's reworked as W1, with new NAND (revision B, which
   only m1 takes), and runs 144 h. The plan has both `96 h more on W1 (m1, revision B)` and
   `96 h more on W1 (m1, revision A)`. Unless the old NAND goes back in, m2 really owes 240 h. The
   report says just `96 h more on W1` under both models, which reads like one job.
4. **A misnamed retirements.csv is ignored.** With `Retirements.csv`, on a system where case
   matters, the report asks for 96 h more on a retired unit.
5. **Hours after an external failure are dropped, and the report doesn't mention them.** A 480 h run
   has a failure at 24 h, which is found to be `external`. Toward 240 h, the report asks for 216 h
   more, and has no "not counted" line for the other 456 h.

The owner accepted these in earlier tickets, and each still qualifies a model by mistake: a misspelled
kind in impacts.csv, a run's mistyped year, a capacity whose first revision already had changes, and
a lone failure that's joined to its header, with its time as its first cell.

## 2027-01-08, a second review, at bbcb860
One bug, which needs unlucky timing. The code is as it was for the review above, so its bug and its
gaps still stand, and aren't repeated here.

### What was tried
- 2,000 generated labs, against a separate model that writes the whole printed report and both
  plans. Each was run at its end, and at two `--as-of` times that fall exactly on a record's. All
  18,000 outputs agreed to the byte, including conditional targets, testing owed after the fix,
  hours not counted, and the order of jobs among 40 models with tied capacities.
- Each file of example/ cut at every byte, and with its rows given twice. One lab inside another, odd
  folder names, repeated options and columns, a test named `null` or `NA`, look-alike serials, ways
  to write zones and numbers, and files replaced during a report.
- A library caller with the most extreme times and capacity, impacts added after their changes, and
  a refused run that's then corrected.
- Other large labs: a million hourly runs, newest first (3 s); 200,000 runs of one unit (4 s); 50,000
  top-ups (0.1 s); and 480 models with 40 tests and 5 revisions each (16 s).

### Bug: files that are updated during a report can qualify a blocked model
**Input.** S1 has run its 240 h, but has the unexplained failure F1. While the command is reading the
folder, changes.csv gains a change that voids S1's run. Then investigations.csv gains a finding that
F1 was external. Each file is replaced whole. Run this as `python3 race.py PROGRAM` in an empty
folder, where PROGRAM is the path of tmp/main.

```python
import os, subprocess, sys, time
day = lambda n: f"2026-01-{n:02}T00:00:00Z"
def put(name, *rows):  # replaces the whole file at once
    with open("new", "w") as file: file.write("\n".join([*rows, ""]))
    os.replace("new", name + ".csv")
start = lambda: subprocess.Popen([sys.argv[1], "."], stdout=subprocess.PIPE, text=True)
show = lambda when, run: print(when, run.communicate()[0].splitlines()[2], run.returncode)
others = range(200_000)  # these are too short to be finished samples, and only take time to read
put("models", "model,family,capacity_gb,first_revision", "m1,f,1000,A")
put("requirements", "family,test,samples,hours,conditional_samples,conditional_hours,sharing",
    "f,wear,1,240,,,own")
put("impacts", "kind,test", "nand,wear")
put("changes", "change,kind,model,revision,time")
put("units", "unit,model", "S1,m1", *(f"u{n},m1" for n in others))
put("equipment", "equipment", "rack")
put("runs", "run,unit,revision,test,equipment,start,end", f"R1,S1,A,wear,rack,{day(1)},{day(11)}",
    *(f"x{n},u{n},A,wear,rack,{day(1)},{day(2)}" for n in others))
put("faults", "equipment,start,end")
put("failures", "failure,run,time", f"F1,R1,{day(11)}")
put("investigations", "failure,time,finding,fix")
show("before", start())
report = start()
time.sleep(0.05)
put("changes", "change,kind,model,revision,time", f"ECO-1,nand,m1,B,{day(12)}")
put("investigations", "failure,time,finding,fix", f"F1,{day(13)},external,")
show("during", report)
show("after", start())
```

**The right answer** is blocked, or else an error. m1 is blocked before the two updates, between
them and after them, so the folder never held records that qualify it.

**What the program did.** In 10 of 10 tries it called m1 qualified, with exit code 0 and no warning:

    before m1, revision A: blocked 0
    during m1, revision A: qualified 0
    after m1, revision B: blocked 0

It does the same if it's given a link, which is switched from one complete export to the next. The
update has to land while the files are being read, which here takes about 0.2 s. So this is unlikely
by hand, and likelier where the export and the report both run on a schedule.

### More gaps, for the owner to decide
These follow from a documented rule, or from a slip that leaves a valid record, so they aren't counted
as bugs. Each was tried. Wherever a model is qualified below, there's no warning. The worst is first.

1. **A target of `1.000` hours is read as 1 h.** That's how much of Europe writes a thousand. One
   24 h run then **qualifies** the model, with `1 of 1 sample at 1 h`. `1.500` is 1.5 h. Yet `1.008`
   and `"1,000"` are refused, as needing "at most 2 decimal places". Should `1.000` be refused too?
2. **A mistyped year in changes.csv or faults.csv can qualify a model.** README.md warns of this only
   for runs. Revision B is of 2026-01-01, S1 runs 240 h on it, and revision C voids that on
   2026-01-20. Date C in 2025, and B is taken to include it: `m1, revision B: qualified`. Likewise, a
   96 h fault that's dated a year early costs nothing.
3. **A fix can't be named until some model has taken it.** A fix has to be in changes.csv, which
   refuses a future time. So a family's only model can't be planned "with" its coming fix. With a
   defect in shock, whose agreed fix will also void wear, the plan asks for `96 h more on S1` in wear,
   and totals 96 h. Once the fix is taken, those hours are wasted, and the plan totals 264 h.
4. **A failure that's logged under its drive's earlier run leaves the later run whole.** S1 runs R1 on
   revision A, and then R2 for 240 h on B, which has ECO-1. It fails halfway through R2, but the row
   names R1. ECO-1 is accepted as the fix, and m1 is **qualified** on the drive that failed with ECO-1
   in it. Should a failure be refused if its drive had by then begun another run of that test?
5. **A file that's cut short in its last cell can qualify a model.** If investigations.csv's last fix,
   `ECO-12`, is cut to `ECO-1`, a model that has passed with ECO-1 is **qualified**. So is one whose
   impacts.csv has its only `nand` row cut from `nand,wear` to `nand,`, which means harmless.
6. **A model can qualify on the survivors of a defective sibling.** Four of m1's five units fail with
   a `model_defect` that has no fix. m2, which has no runs, is **qualified** on the fifth. An earlier
   ticket asked for this, and m2's report does give the hours "on units that failed".
7. **Some look-alike serials are two samples.** List `A-1` again with a Cyrillic A, or with the
   Japanese long-vowel mark (U+30FC) for its dash, and log the same run under each with a new id. The
   one drive **qualifies** a model that needs two. With an en dash it's rightly refused.
