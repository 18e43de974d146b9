# Reviews

## 2027-01-08, at 5be1c8b
One bug, which is of speed. No answer broke a rule, apart from the known gaps below.

### What was tried
- 1,500 generated labs with reworked drives, sharing, changes, faults, findings, retirements and
  shuffled rows, against a separate minute-by-minute model. Samples, blockers, statuses and the
  testing owed to qualify all agreed. For 852 of them, the fixes and the full plan were then added to
  the records. Nothing was left owing, except where a fix was still unnamed.
- Former serials in loops, forks and either order, of another model, retired, and with overlapping
  runs, through the command. Some of those through the library too, from another project.
- Odd times, numbers and headers, the largest targets, years 0 and 9999, stray quotes, line endings,
  encodings, a run logged twice, failures.csv cut at every byte, and retirements.csv as a good,
  broken or looping link.
- Large labs: 200,000 runs (0.3 s), with 10,000 failures (0.4 s) or with 10,000 faults on their one
  rack (8 s); 2,000 models (up to 2.5 s); and long histories of changes.

### Bug: a long history of changes takes minutes
**Input.** One family of 8 capacities shares 20 tests. It has 100 weekly firmware revisions of 10
changes each, and each capacity runs each test once on each revision. That's 16,000 runs and 1.5 MB
of files. Run this as `python3 gen.py 10` in an empty folder, and give the command that folder.

```python
import datetime as d, sys
per = int(sys.argv[1])  # changes in each weekly revision
day = lambda n: f"{d.date(2025, 1, 1) + d.timedelta(n)}T00:00:00Z"
M, T, W = range(8), range(20), range(1, 101)
def put(name, head, rows=()): open(name + ".csv", "w").write("\n".join([head, *rows, ""]))
put("models", "model,family,capacity_gb,first_revision", (f"m{m},f,{m + 1},r0" for m in M))
put("requirements", "family,test,samples,hours,conditional_samples,conditional_hours,sharing",
    (f"f,t{t},3,100,,,family" for t in T))
put("impacts", "kind,test", (f"firmware,t{t}" for t in T))
put("changes", "change,kind,model,revision,time",
    (f"ECO-{w * per + c:04},firmware,m{m},r{w},{day(7 * w)}" for m in M for w in W for c in range(per)))
put("units", "unit,model", (f"u{m}-{t},m{m}" for m in M for t in T))
put("equipment", "equipment", ["rack"])
put("runs", "run,unit,revision,test,equipment,start,end",
    (f"R{m}-{t}-{w},u{m}-{t},r{w},t{t},rack,{day(7 * w)},{day(7 * w + 5)}" for m in M for t in T for w in W))
put("faults", "equipment,start,end")
put("failures", "failure,run,time")
put("investigations", "failure,time,finding,fix")
```

**The right answer** is the report or the plan in a few seconds at most. SPEC.md is about engineers
who "keep changing the design", and this is two busy years of that. A lab with twelve times the runs
and 19 changes takes 0.3 s.

**What the program did.** It rightly qualified all 8 models, but printed nothing for two minutes.
With the same runs, twice the changes take nearly four times as long:

| Changes in each revision | In all | Report | `--plan full` |
|-|-|-|-|
| 1 | 100 | 2 s | 1 s |
| 5 | 500 | 32 s | 16 s |
| 10 | 1,000 | 118 s | 59 s |

### Known gaps, for the owner to decide
README.md or NOTES.md gives each of these, so they aren't counted as bugs. Each was tried, and exits
with 0 and no warning. The worst is first.

1. **A misnamed `former_serial` column makes one drive two samples.** The target is 2 samples at
   144 h. S1 runs 144 h, is reworked as W1, and runs 144 h more. The model is rightly blocked. But
   head the column `Former Serial`, or `former_serial` with an unseen no-break space after it, and
   the model is **qualified**. Should a header that's so near be refused?
2. **A `former_serial` that names the wrong unit joins two drives.** Two drives that ran 144 h each,
   at different times, then qualify a model that needs one sample at 240 h.
3. **A plan can ask for a drive as it was before its rework.** m1 and m2 share a test of 1 sample at
   240 h. S1, of m1, runs 144 h on revision A. It's reworked as W1, with new NAND (revision B, which
   only m1 takes), and runs 144 h. The plan has both `96 h more on W1 (m1, revision B)` and
   `96 h more on W1 (m1, revision A)`. Unless the old NAND goes back in, m2 really owes 240 h. The
   report says just `96 h more on W1` under both models, which reads like one job.
4. **A misnamed retirements.csv is ignored.** With `Retirements.csv`, on a system where case
   matters, the report asks for 96 h more on a retired unit.
5. **Hours after an external failure are dropped, and the report doesn't mention them.** A 480 h run
   has a failure at 24 h, which is found to be `external`. Toward 240 h, the report asks for 216 h
   more, and has no "not counted" line for the other 456 h.

The owner accepted these in earlier tickets, and each still qualifies a model by mistake: a misspelled
kind in impacts.csv, a run's mistyped year, a capacity whose first revision already had changes, and
a lone failure that's joined to its header, with its time as its first cell.
