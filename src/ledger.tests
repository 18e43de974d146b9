import random
import ./helpers { hour, release, run, sample_catalog, sample_ledger }

type Hour = Int where 0 <= it <= 12

// The small model has had new firmware since hour 100, and a new label since hour 200.
fn new_lab() -> Ledger {
  var sample = sample_catalog()
  sample.add_release("small", release("ECO-1", "firmware", "B", 100))
  sample.add_release("small", release("ECO-2", "label", "C", 200))
  sample_ledger(sample)
}

test "a unit belongs to one model, however its serial is typed" {
  var lab = new_lab()
  expect lab.add_unit(each("S1", "s1"), "large") fails :duplicate(:unit, _)
  expect lab.add_unit("M1", "medium") fails :unknown(:model, "medium")
}

test "a run has to name things that exist, at a time that's possible" {
  var lab = new_lab()
  expect lab.add_run(run("S9", "wear", 0, 1)) fails :unknown(:unit, "S9")
  expect lab.add_run(run("S1", "ware", 0, 1)) fails :not_required("ware")
  expect lab.add_run(run("L1", "wear", 100, 101, "B")) fails :unknown(:revision, "B")
  expect lab.add_run(Run { ..run("S1", "wear", 0, 1), equipment: "x" }) fails :unknown(
    :equipment, _,
  )
  expect lab.add_run(run("S1", "wear", 2, 1)) fails :ends_before_start
  expect lab.add_run(run("S1", "wear", 0, 1001)) fails :in_the_future
  expect lab.add_run(run("S1", "wear", 99, 101, "B")) fails :run_before_revision("B")
  expect lab.runs.batches.is_empty()

  lab.add_run(run("S1", "wear", 100, 1000, "B"))
  expect lab.add_run(Run { ..run("L1", "wear", 0, 1), id: "S1 wear 100" }) fails :duplicate(:run, _)
  expect lab.runs.batches.size == 1
}

test "a unit can't be logged on a test that only another family requires" {
  var sample = sample_catalog()
  sample.add_model(Model { name: "other", family: "borealis", capacity_gb: 1000 }, "A")
  var lab = sample_ledger(sample)
  lab.add_unit("B1", "other")
  expect lab.add_run(run("B1", "wear", 0, 1)) fails :not_required("wear")
}

test "a unit may be on two different tests at once" {
  var lab = new_lab()
  lab.add_run(run("S1", "wear", 0, 10))
  expect lab.add_run(run("S1", "shock", 0, 10)) succeeds
}

test "a run is refused just when it overlaps another" (spans: List<(Hour, Hour)>) {
  var lab = new_lab(), accepted = List<(Int, Int)>()
  for n, (one, other) in spans {
    (start, end) = (min(one, other), max(one, other))
    next = Run { ..run("S1", "wear", start, end), id: "R{n}" }
    if accepted.any(((from, to)) => from < end and start < to) {
      expect lab.add_run(next) fails :runs_overlap(_)
    } else {
      lab.add_run(next)
      accepted.push((start, end))
    }
  }
}

test "a fault that would silently miss its runs is refused" {
  var lab = new_lab()
  expect lab.add_fault("Oven", Outage { start: hour(1), end: none }) fails :unknown(:equipment, _)
  expect lab.add_fault("oven", Outage { start: hour(2), end: hour(1) }) fails :ends_before_start
  expect lab.add_fault("oven", Outage { start: hour(1001), end: none }) fails :in_the_future
}

test "a failure follows its run, and a finding follows its failure" {
  var lab = new_lab()
  lab.add_run(run("S1", "wear", 10, 20))
  expect lab.add_failure("F1", "R9", hour(15)) fails :unknown(:run, "R9")
  expect lab.add_failure("F1", "S1 wear 10", hour(9)) fails :failure_before_run
  expect lab.add_failure("F1", "S1 wear 10", hour(1001)) fails :in_the_future
  lab.add_failure("F1", "S1 wear 10", hour(25))
  expect lab.add_failure("F1", "S1 wear 10", hour(26)) fails :duplicate(:failure, "F1")

  expect lab.add_investigation("F9", hour(30), :external) fails :unknown(:failure, "F9")
  expect lab.add_investigation("F1", hour(24), :external) fails :finding_before_failure
  expect lab.add_investigation("F1", hour(1001), :external) fails :in_the_future
  lab.add_investigation("F1", hour(30), :unexplained)
  expect lab.add_investigation("F1", hour(30), :external) fails :findings_tie
}

test "a fix has to be new to the failed unit, and has to void its run" {
  var lab = new_lab()
  lab.add_run(run("S1", "wear", 100, 120, "B"))
  lab.add_failure("F1", "S1 wear 100", hour(110))
  at = hour(300)
  expect lab.add_investigation("F1", at, :model_defect, "ECO-9") fails :unknown(:change, "ECO-9")
  expect lab.add_investigation("F1", at, :model_defect, "ECO-1") fails :fix_was_in_failed_unit(_)
  expect lab.add_investigation("F1", at, :model_defect, "ECO-2") fails :fix_needs_no_retest(_, _)
}

test "a listed unit is retired once, and not in the future" {
  var lab = new_lab()
  expect lab.add_retirement(each("S9", "s1"), hour(10)) fails :unknown(:unit, _)
  expect lab.add_retirement("S1", hour(1001)) fails :retired_in_the_future("S1")
  lab.add_retirement("S1", hour(1000))
  expect lab.add_retirement("S1", hour(each(10, 1000))) fails :retired_twice("S1")
}

test "a run may end at its unit's retirement but no later, whichever is added first" {
  late = run("S1", each("wear", "shock"), 20, 30)
  var lab = new_lab()
  lab.add_run(late)
  lab.add_run(run("S1", "wear", 0, 10))
  expect lab.add_retirement("S1", hour(30) - 1us) fails :run_after_retirement(_, "S1")
  expect lab.add_retirement("S1", hour(30)) succeeds

  lab = new_lab()
  lab.add_retirement("S1", hour(30))
  expect lab.add_run(Run { ..late, end: hour(30) + 1us }) fails :run_after_retirement(_, "S1")
  expect lab.add_run(late) succeeds
  expect lab.add_run(run("S2", "wear", 20, 40)) succeeds
}

test "a failure may be logged after its unit is retired" {
  var lab = new_lab()
  lab.add_run(run("S1", "wear", 0, 10))
  lab.add_retirement("S1", hour(10))
  expect lab.add_failure("F1", "S1 wear 0", hour(50)) succeeds
}

test "a former serial is a listed one of the same model, which no other unit has taken over" {
  var lab = new_lab()
  expect lab.add_unit("W1", "small", each("S9", "s1", "W1")) fails :unknown(:unit, _)
  expect lab.add_unit("W1", "small", "L1") fails :former_serial_of_other_model("L1")
  lab.add_unit("W1", "small", "S1")
  lab.add_unit("X1", "small", "W1")
  expect lab.add_unit("Y1", "small", "S1") fails :former_serial_of_two_units("S1")
  expect lab.add_unit("Y1", "small", "W1") fails :former_serial_of_two_units("W1")
  expect lab.add_unit(each("S1", "S2"), "small", "X1") fails :duplicate(:unit, _)
  expect ["S1", "W1", "X1", "S2"].map(serial => "{lab.serials.newest(serial)}")
    == ["X1", "X1", "X1", "S2"]
}

test "a drive can't be on one test twice at once, under any of its serials" {
  var lab = new_lab()
  lab.add_run(run("S1", "wear", 10, 20))
  lab.add_unit("W1", "small", "S1")
  lab.add_unit("X1", "small", "W1")
  lab.add_run(run("X1", "wear", 0, 10))
  serial = each("S1", "W1", "X1")
  expect lab.add_run(run(serial, "wear", 19, 30)) fails :runs_overlap("S1 wear 10")
  expect lab.add_run(run(serial, "wear", 5, 6)) fails :runs_overlap("X1 wear 0")
  expect lab.add_run(run(serial, "wear", 20, 30)) succeeds
  expect lab.add_run(run(serial, "shock", 0, 30)) succeeds
}

test "a former serial isn't retired, whichever is added first" {
  var lab = new_lab()
  lab.add_unit("W1", "small", "S1")
  lab.add_unit("X1", "small", "W1")
  expect lab.add_retirement("S1", hour(10)) fails :former_serial_retired("S1")
  expect lab.add_retirement("W1", hour(10)) fails :former_serial_retired("W1")
  lab.add_retirement("X1", hour(10))
  expect lab.add_unit("Y1", "small", "X1") fails :former_serial_retired("X1")
}

test "a run under a former serial can't end after the drive's retirement" {
  var lab = new_lab()
  lab.add_run(run("S1", "wear", 0, 10))
  lab.add_unit("W1", "small", "S1")
  expect lab.add_retirement("W1", hour(9)) fails :run_after_retirement("S1 wear 0", "W1")
  lab.add_retirement("W1", hour(10))
  expect lab.add_run(run("S1", "shock", 0, 11)) fails :run_after_retirement("S1 shock 0", "W1")
}

test "a failure that comes after several retests is refused for the first of them" {
  var lab = new_lab()
  lab.add_run(run("S1", "wear", 230, 240, "B"))
  lab.add_run(run("S1", "wear", 220, 230, "C"))
  lab.add_run(run("S1", "wear", 210, 220))
  lab.add_run(run("S1", "wear", 200, 210))
  expect lab.add_failure("F1", "S1 wear 200", hour(250)) fails :failure_after_retest(
    "F1",
    "S1 wear 220",
  )
}

data Logged { run: Run, at: Moment }

// Only S1 is ever reworked, and its serials all end in 1.
fn is_misfiled(failure: Logged, later: Run) -> Bool {
  named = failure.run
  later.unit[1..] == named.unit[1..]
    and later.test == named.test
    and later.revision != named.revision
    and named.end <= later.start < failure.at
}

// Runs are short and crowded, so that many take no time, or start just as a failure is logged.
fn draw_run(id: Str, serials: [Text], edit rng: random.Rng) -> Run {
  unit = serials[rng.below(serials.size)]
  test = if rng.below(4) == 0 { "shock" } else { "wear" }
  revision = ["A", "A", "B", "C"][rng.below(4)]
  start = 200 + rng.below(12)
  Run { ..run(unit, test, start, start + rng.below(3), revision), id }
}

test "a run or a failure is refused just when it would put a failure after a retest" (seed: u64) {
  var rng = random.new(seed), lab = new_lab(), serials: List<Text> = ["S2", "S1"]
  var runs = List<Run>(), logged = List<Logged>()
  for n in 0..60 {
    if n is 10 | 30 {
      serial = if n == 10 { "W1" } else { "X1" }
      lab.add_unit(serial, "small", serials[serials.size - 1])
      serials.push(serial)
    } else if runs.is_empty() or rng.below(3) > 0 {
      next = draw_run("R{n}", serials, edit rng)
      is_bad = logged.any(failure => is_misfiled(failure, next))
      lab.add_run(next) catch e {
        expect e is :runs_overlap(_) or (is_bad and "{e}".contains("\"{next.id}\""))
        continue
      }

      expect not is_bad
      runs.push(next)
    } else {
      named = runs[rng.below(runs.size)]
      failure = Logged { run: named, at: named.start + 1h * rng.below(8) }
      retests = runs.filter(later => is_misfiled(failure, later))
      lab.add_failure("F{n}", named.id, failure.at) catch e {
        expect retests.any(later => "{e}".contains("\"{later.id}\""))
        continue
      }

      expect retests.is_empty()
      logged.push(failure)
    }
  }
}
