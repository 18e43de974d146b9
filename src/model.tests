// Compares the library with a slow model of the spec, on generated histories. The model lives
// through each history as it happens, a tick at a time, and calls none of the library's rules.
import random
import time
import ./audit { Audit }
import ./catalog { Catalog, Release }
import ./credit { Owed, UnitHours }
import ./designs { Change }
import ./downtime { Outage }
import ./failures { Blocker, Finding }
import ./helpers { example_files, hour }
import ./ledger { Ledger }
import ./requirements as plan { Hours, Model, Requirement, Sharing, Target }
import ./planner { Goal, Hold, Job, Plan, TestPlan, make_plan }
import ./report { ModelReport, Progress, Status, TestReport, assess }
import ./run_log { Run }
import ./sheets

// Models 0 to 2 are one family, and model 3 is another.
const model_count = 4
const tick_count = 60

// Whole hours land exactly on the targets, and the others just miss them or have to be rounded.
const uneven_ticks = [1h, 1h, 1h, 1h - 1us, 1us, 20s, 30m, 97m]

fn family_of(model: Int) -> Text {
  if model < 3 { "atlas" } else { "borealis" }
}

fn model_of(unit: Int) -> Int { unit % model_count }

// There are two tests and four changes, which affect neither test, one, the other and both.
fn affects(change: Int, test: Int) -> Bool { change == 3 or change == test + 1 }

// A drive's serials begin with these letters in turn, so rework can move it either way in a tie.
const serial_letters: List<Text> = ["U", "W", "A", "X"]

fn serial_of(unit: Int, reworks: Int) -> Text { "{serial_letters[reworks]}{unit}" }

data Taken { model: Int, change: Int, revision: Int, at: Moment }
data Fault { rig: Int, start: Moment, end: Moment? = none }

data Stay {
  unit: Int,
  serial: Text,  // The run is logged under this.
  test: Int,
  rig: Int,
  revision: Int,
  changes: List<Int>,
  start: Moment,
  end: Moment,
  ticks_left: Int,
  sound: Duration = 0s,
  faulty: Duration = 0s,
  has_stopped: Bool = false,
}

data Verdict { at: Moment, finding: Finding, fix: Int? }
data Breakage { stay: Int, at: Moment, verdicts: List<Verdict> = [] }

data World {
  capacities: List<Int>,
  requirements: List<Requirement>,
  has_whole_hours: Bool,
  // Units fail often, and model 0 takes few changes, so that it waits for several fixes at once.
  is_troubled: Bool,
  now: Moment,
  unit_count: Int = 12,
  taken: List<Taken> = [],
  stays: List<Stay> = [],
  faults: List<Fault> = [],
  breakages: List<Breakage> = [],
  misfiled: List<Breakage> = [],  // These would be refused, so they're left out of the logs.
  retired: Map<Int, Moment> = Map(),
  // How often each drive gets a new serial. That has no date, so it's settled from the start.
  reworks: Map<Int, Int> = Map(),
}

fn draw_requirement(family: Str, test: Int, edit rng: random.Rng) -> Requirement {
  full = Target { samples: 1 + rng.below(3), hours: Hours.units(200 + 50 * rng.below(9)) }
  early = Target { samples: 1 + rng.below(full.samples), hours: Hours.units(100 << rng.below(2)) }
  conditional: Target? = if rng.below(3) == 0 { none } else { early }
  Requirement { family, test: "T{test}", full, conditional, sharing: Sharing.all[rng.below(4)] }
}

fn World.new(is_troubled: Bool, edit rng: random.Rng) -> World {
  var capacities = List<Int>(), requirements = List<Requirement>()
  for _ in 0..model_count { capacities.push(1 + rng.below(3)) }
  for family in ["atlas", "borealis"] {
    for test in 0..2 {
      if rng.below(6) > 0 { requirements.push(draw_requirement(family, test, edit rng)) }
    }
  }

  has_whole_hours = rng.below(3) == 0
  var world = World { capacities, requirements, has_whole_hours, is_troubled, now: hour(0) }
  if rng.below(3) > 0 {
    for unit in 0..world.unit_count { world.reworks[unit] = rng.below(serial_letters.size) }
  }

  world
}

fn World.reworks_of(self, unit: Int) -> Int { @reworks.get(unit) else 0 }
fn World.newest_serial(self, unit: Int) -> Text { serial_of(unit, @reworks_of(unit)) }

// Returns each of the drive's serials with the one before it, oldest first.
fn World.serials(self, unit: Int) -> List<(Text, Text?)> {
  var serials: List<(Text, Text?)> = [(serial_of(unit, 0), none)]
  for n in 0..@reworks_of(unit) { serials.push((serial_of(unit, n + 1), serial_of(unit, n))) }
  serials
}

fn World.requirement(self, model: Int, test: Int) -> Requirement? {
  @requirements.first_where(known => known.family == family_of(model) and known.test == "T{test}")
}

fn World.revision_of(self, model: Int) -> Int {
  @taken.last_where(step => step.model == model)?.revision else 0
}

fn World.changes_in(self, model: Int, revision: Int) -> List<Int> {
  @taken.filter(step => step.model == model and step.revision <= revision).map(step => step.change)
}

fn World.changes_of(self, model: Int) -> List<Int> { @changes_in(model, @revision_of(model)) }

fn World.pass_time(edit self, tick: Duration) {
  @now += tick
  for edit stay in @stays {
    if stay.ticks_left == 0 { continue }
    stay.ticks_left -= 1
    stay.end = @now
    is_faulty = @faults.any(fault => fault.rig == stay.rig and fault.end is none)
    if stay.has_stopped { continue }
    if is_faulty { stay.faulty += tick } else { stay.sound += tick }
  }
}

fn World.start_run(edit self, edit rng: random.Rng) {
  (unit, test) = (rng.below(@unit_count), rng.below(2))
  model = model_of(unit)
  if @requirement(model, test) is none or @retired.has(unit) { return }
  if @stays.any(stay => stay.unit == unit and stay.test == test and stay.ticks_left > 0) { return }
  var revision = @revision_of(model)
  if rng.below(6) == 0 { revision = rng.below(revision + 1) }
  @stays.push(Stay {
    unit,
    serial: serial_of(unit, rng.below(@reworks_of(unit) + 1)),
    test,
    rig: rng.below(2),
    revision,
    changes: @changes_in(model, revision),
    start: @now,
    end: @now,
    ticks_left: rng.below(9),
  })
}

fn World.change_design(edit self, edit rng: random.Rng) {
  var changes: List<Int> = [rng.below(4)]
  if rng.below(3) == 0 { changes.push(rng.below(4)) }
  for model in 0..model_count {
    revision = @revision_of(model) + 1
    for change in changes {
      if @changes_of(model).has(change) or rng.below(3) == 0 { continue }
      if @is_troubled and model == 0 and rng.below(4) > 0 { continue }
      @taken.push(Taken { model, change, revision, at: @now })
    }
  }
}

// A fault may be mended at once, or never.
fn World.break_and_mend_rigs(edit self, edit rng: random.Rng) {
  if rng.below(8) == 0 { @faults.push(Fault { rig: rng.below(2), start: @now }) }
  for edit fault in @faults {
    if fault.end is none and rng.below(4) == 0 { fault.end = @now }
  }
}

// Says whether the drive has since begun that test again, on another revision.
fn World.has_moved_on(self, named: Stay) -> Bool {
  @stays.any(
    later => (later.unit, later.test) == (named.unit, named.test)
      and later.revision != named.revision
      and named.end <= later.start < @now
  )
}

fn World.break_unit(edit self, edit rng: random.Rng) {
  if @stays.is_empty() { return }
  var stay = rng.below(@stays.size)
  if @has_moved_on(@stays[stay]) {
    @misfiled.push(Breakage { stay, at: @now })
    stay = @stays.find_last_where(other => not @has_moved_on(other)) else return
  }

  @stays[stay].has_stopped = true
  @breakages.push(Breakage { stay, at: @now })
}

fn World.investigate(edit self, edit rng: random.Rng) {
  if @breakages.is_empty() { return }
  edit breakage = @breakages[rng.below(@breakages.size)]
  stay = @stays[breakage.stay]
  fixes =
    @taken.filter(step => affects(step.change, stay.test) and not stay.changes.has(step.change))
  fix = fixes.get(rng.below(fixes.size + 1))?.change
  breakage.verdicts.push(Verdict { at: @now, finding: Finding.all[rng.below(4)], fix })
}

fn World.retire_unit(edit self, edit rng: random.Rng) {
  unit = rng.below(@unit_count)
  if @retired.has(unit) or @stays.any(stay => stay.unit == unit and stay.ticks_left > 0) { return }
  @retired[unit] = @now
}

fn World.step(edit self, edit rng: random.Rng) {
  @pass_time(if @has_whole_hours { 1h } else { uneven_ticks[rng.below(uneven_ticks.size)] })
  for _ in 0..3 { @start_run(edit rng) }
  if rng.below(12) == 0 { @change_design(edit rng) }
  @break_and_mend_rigs(edit rng)
  if rng.below(if @is_troubled { 4 } else { 20 }) == 0 { @break_unit(edit rng) }
  if @is_troubled or rng.below(4) == 0 { @investigate(edit rng) }
  if rng.below(4) == 0 { @retire_unit(edit rng) }
}

// Returns the world as it was after every tenth tick. The last has the whole history.
fn draw_history(seed: u64, is_troubled: Bool = false) -> List<World> {
  var rng = random.new(seed)
  var world = World(is_troubled, edit rng), snapshots = List<World>()
  for tick in 1..=tick_count {
    world.step(edit rng)
    if tick % 10 == 0 { snapshots.push(world) }
  }

  snapshots
}

fn World.has_own_defect(self, model: Int, test: Int) -> Bool {
  @breakages.any(breakage => {
    stay = @stays[breakage.stay]
    model_of(stay.unit) == model
      and stay.test == test
      and breakage.verdict().finding == :model_defect
  })
}

fn World.may_share(self, stay: Stay, model: Int) -> Bool {
  donor = model_of(stay.unit)
  requirement = @requirement(model, stay.test) else return false
  if donor == model { return true }
  if @has_own_defect(model, stay.test) { return false }
  family_of(donor) == family_of(model) and match requirement.sharing {
    :own => false
    :from_larger => @capacities[donor] > @capacities[model]
    :from_smaller => @capacities[donor] < @capacities[model]
    :family => true
  }
}

// Returns the changes that matter to the test, and that just one of the unit and the model has.
fn World.differences(self, stay: Stay, model: Int) -> List<Int> {
  [0, 1, 2, 3].filter(change => {
    affects(change, stay.test) and stay.changes.has(change) != @changes_of(model).has(change)
  })
}

fn World.counts_for(self, stay: Stay, model: Int) -> Bool {
  @may_share(stay, model) and @differences(stay, model).is_empty()
}

fn Breakage.verdict(self) -> Verdict {
  @verdicts.last() else Verdict { at: @at, finding: :unexplained, fix: none }
}

fn World.has_failed(self, unit: Int, model: Int, test: Int) -> Bool {
  @breakages.any(breakage => {
    stay = @stays[breakage.stay]
    is_own_fault = breakage.verdict().finding != :external
    stay.unit == unit and stay.test == test and is_own_fault and @counts_for(stay, model)
  })
}

fn World.blockers(self, model: Int, test: Int) -> List<Blocker> {
  var blockers = List<Blocker>()
  for n, breakage in @breakages {
    stay = @stays[breakage.stay]
    Verdict { finding, fix, .. } = breakage.verdict()
    if stay.test != test or finding == :external { continue }
    has_defect = model == model_of(stay.unit)
      or (finding == :family_defect and family_of(model) == family_of(model_of(stay.unit)))
    has_fix = fix is some(change) and @changes_of(model).has(change)
    if finding == :unexplained or (has_defect and not has_fix) {
      blockers.push(Blocker {
        failure: "F{n}",
        unit: stay.serial,
        model: "M{model_of(stay.unit)}",
        finding,
        fix: fix.map(change => "C{change}"),
      })
    }
  }

  blockers
}

fn rounded_down(time: Duration) -> Hours { Hours.units(time.seconds() / 36) }

// Returns the samples in order of their names.
fn World.samples(self, model: Int, test: Int) -> List<UnitHours> {
  var samples = List<UnitHours>()
  for unit in 0..@unit_count {
    var time = 0s
    for stay in @stays {
      if stay.unit == unit and stay.test == test and @counts_for(stay, model) { time += stay.sound }
    }

    if time >= 36s and not @has_failed(unit, model, test) {
      samples.push(UnitHours { unit: @newest_serial(unit), hours: rounded_down(time) })
    }
  }

  samples.sorted_by(sample => sample.unit)
}

fn World.is_retired(self, name: Str) -> Bool {
  @retired.any((unit, _) => @newest_serial(unit) == name)
}

// Fills the target's places one at a time, each with the unit that's furthest along.
fn World.progress(self, samples: [UnitHours], target: Target) -> Progress {
  var queue = samples.sorted_by(sample => -sample.hours.units).reversed()
  queue.retain(sample => sample.hours >= target.hours or not @is_retired(sample.unit))
  var owed = Owed { top_ups: [], new_units: 0, unit_hours: 0 }
  for _ in 0..target.samples {
    match queue.pop() {
      some(best) => if best.hours < target.hours {
        owed.top_ups.push(UnitHours { unit: best.unit, hours: target.hours - best.hours })
        owed.unit_hours += target.hours - best.hours
      }
      none => {
        owed.new_units += 1
        owed.unit_hours += target.hours
      }
    }
  }

  Progress { target, finished: samples.count(sample => sample.hours >= target.hours), owed }
}

fn World.audit(self, model: Int, test: Int) -> Audit {
  var donors = List<Text>(), changes = List<Text>()
  var faulty = 0s, voided = 0s, of_failed_units = 0s
  for stay in @stays {
    if stay.test != test or not @may_share(stay, model) { continue }
    faulty += stay.faulty
    if @counts_for(stay, model) {
      if model_of(stay.unit) != model { donors.push_unique("M{model_of(stay.unit)}") }
      if @has_failed(stay.unit, model, test) { of_failed_units += stay.sound }
    } else {
      for change in @differences(stay, model) { changes.push_unique("C{change}") }
      voided += stay.sound
    }
  }

  Audit {
    shared_from: donors.sorted(),
    invalidated_by: changes.sorted(),
    hours_lost_to_faults: rounded_down(faulty),
    hours_lost_to_changes: rounded_down(voided),
    hours_lost_to_failures: rounded_down(of_failed_units),
  }
}

// Returns the defects that block the model in this test.
fn World.defects(self, model: Int, test: Int) -> List<Blocker> {
  @blockers(model, test).filter(blocker => blocker.finding != :unexplained)
}

fn named_fixes(defects: [Blocker]) -> List<Int> {
  [0, 1, 2, 3].filter(change => defects.any(defect => defect.fix == "C{change}"))
}

// Returns the world a moment later, when the model has taken these changes.
fn World.after_taking(self, model: Int, changes: [Int]) -> World {
  var later = World { ..self, now: @now + 1us }
  for change in changes {
    later.taken.push(Taken { model, change, revision: @revision_of(model) + 1, at: later.now })
  }

  later
}

// Returns none if no fix is known to void this test.
fn World.samples_after_fixes(self, model: Int, test: Int) -> List<UnitHours>? {
  if @awaits_unnamed_fix(model, test) { return List<UnitHours>() }
  fixes = @awaited_fixes(model)
  if not fixes.any(change => affects(change, test)) { return none }
  @after_taking(model, fixes).samples(model, test)
}

// Returns none if the model doesn't need this test.
fn World.test_report(self, model: Int, test: Int) -> TestReport? {
  requirement = try @requirement(model, test)
  (samples, blockers) = (@samples(model, test), @blockers(model, test))
  var full = @progress(samples, requirement.full)
  var conditional = requirement.conditional.map(target => @progress(samples, target))
  if @samples_after_fixes(model, test) is some(left) {
    full.owed_after_fix = @progress(left, full.target).owed
    if edit conditional is some(early) { early.owed_after_fix = @progress(left, early.target).owed }
  }

  var status = Status.blocked
  if blockers.is_empty() and conditional?.owed.unit_hours == 0 { status = :conditionally_approved }
  if blockers.is_empty() and full.owed.unit_hours == 0 { status = :qualified }
  audit = @audit(model, test)
  TestReport { test: requirement.test, status, full, conditional, samples, blockers, audit }
}

fn World.model_report(self, model: Int) -> ModelReport {
  tests = [0, 1].filter_map(test => @test_report(model, test))
  status = Status.all.first_where(worst => tests.any(test => test.status == worst)) else :blocked
  ModelReport { model: "M{model}", revision: "{@revision_of(model)}", status, tests }
}

fn World.awaited_fixes(self, model: Int) -> List<Int> {
  named_fixes(@defects(model, 0) + @defects(model, 1))
}

fn World.awaits_unnamed_fix(self, model: Int, test: Int) -> Bool {
  @defects(model, test).any(defect => defect.fix is none)
}

// Returns the 3 of "U3" or "M3".
fn number_in(name: Str) -> Int { name[1..].to_int() else panic("the world numbers its names") }

// Runs the job to its end with no failure or fault, on units that have these changes.
fn World.run_job(edit self, job: Job, test: Int, changes: [Int]) {
  revision = job.revision.to_int() else panic("the world numbers its revisions")
  (start, sound) = (@now, 36s * job.hours.units)
  @now += sound
  for _ in 0..job.units {
    unit = job.unit.map(name => number_in(name)) else (@unit_count + number_in(job.model))
    if job.unit is none { @unit_count += model_count }
    @stays.push(Stay {
      unit,
      serial: job.unit else @newest_serial(unit),
      test,
      rig: 0,
      revision,
      changes,
      start,
      end: @now,
      ticks_left: 0,
      sound,
    })
  }
}

fn World.turns(self, requirement: Requirement) -> List<Int> {
  test = number_in(requirement.test)
  var turns = List<Int>()
  for has_defect in [true, false] {
    for capacity in if requirement.sharing == :from_larger { [3, 2, 1] } else { [1, 2, 3] } {
      for model in 0..model_count {
        if family_of(model) != requirement.family or @capacities[model] != capacity { continue }
        if @has_own_defect(model, test) == has_defect { turns.push(model) }
      }
    }
  }

  turns
}

// Each model's jobs are really run, in a copy of the world, before the next model's turn.
fn World.jobs(self, requirement: Requirement, target: Target) -> List<Job> {
  test = number_in(requirement.test)
  var future = copy self, jobs = List<Job>()
  for model in @turns(requirement) {
    if @awaits_unnamed_fix(model, test) { continue }
    fixed = future.after_taking(model, @awaited_fixes(model))
    owed = fixed.progress(fixed.samples(model, test), target).owed
    for UnitHours { unit, hours } in owed.top_ups {
      latest = fixed.stays
          .filter(
            stay => stay.unit == number_in(unit)
              and stay.test == test
              and fixed.counts_for(stay, model)
          )
          .max_by(stay => stay.revision)
        else panic("a sample has run")
      job = Job {
        model: "M{model_of(latest.unit)}",
        unit,
        revision: "{latest.revision}",
        units: 1,
        hours,
      }

      future.run_job(job, test, latest.changes)
      jobs.push(job)
    }

    if owed.new_units == 0 { continue }
    needed = @awaited_fixes(model).filter(change => affects(change, test))
    job = Job {
      model: "M{model}",
      revision: "{@revision_of(model)}",
      fixes: needed.map(change => "C{change}"),
      units: owed.new_units,
      hours: target.hours,
    }

    future.run_job(job, test, @changes_of(model) + needed)
    jobs.push(job)
  }

  jobs
}

fn World.holds(self, family: Str, test: Int) -> List<Hold> {
  var holds = Map<Text, Hold>()
  for model in 0..model_count {
    if family_of(model) != family { continue }
    for Blocker { failure, finding, fix, .. } in @blockers(model, test) {
      var hold = Hold { failure, finding, fix, models: [] }
      if finding == :unexplained { hold.fix = none }
      holds.get_or_insert(failure, hold).models.push("M{model}")
    }
  }

  holds.values().sorted_by(hold => number_in(hold.failure))
}

fn World.plan(self, goal: Goal) -> Plan {
  var tests = @requirements.map(requirement => {
    Requirement { family, test, full, conditional, .. } = requirement
    jobs = @jobs(requirement, if goal == :full { full } else { conditional else full })
    unit_hours = jobs.sum(job => job.hours * job.units)
    TestPlan { family, test, jobs, blockers: @holds(family, number_in(test)), unit_hours }
  })

  tests.retain(test => test.jobs.size + test.blockers.size > 0)
  idle = [0, 1, 2, 3].filter(model => [0, 1].all(test => @requirement(model, test) is none))
  Plan {
    as_of: time.Timestamp.of(@now),
    target: goal,
    tests,
    no_requirements: idle.map(model => "M{model}"),
    unit_hours: tests.sum(test => test.unit_hours),
  }
}

// The table of impacts may only name a test that some family requires.
fn World.affected_tests(self, change: Int) -> List<Int> {
  [0, 1].filter(
    test => affects(change, test) and @requirements.any(known => known.test == "T{test}")
  )
}

fn World.to_catalog(self) -> Catalog {
  var built = Catalog(@now)
  for model, capacity_gb in @capacities {
    built.add_model(Model { name: "M{model}", family: family_of(model), capacity_gb }, "0")
  }

  for requirement in @requirements { built.add_requirement(requirement) }
  for change in 0..4 {
    if @affected_tests(change).is_empty() { built.add_impact("K{change}", none) }
    for test in @affected_tests(change) { built.add_impact("K{change}", "T{test}") }
  }

  for step in reverse @taken {
    change = Change { id: "C{step.change}", kind: "K{step.change}" }
    built.add_release("M{step.model}", Release { change, revision: "{step.revision}", at: step.at })
  }

  built
}

// The logs are entered backward, since their order mustn't matter.
fn World.to_ledger(self) -> Ledger {
  var lab = Ledger(@to_catalog())
  for unit in 0..@unit_count {
    for (serial, former) in @serials(unit) { lab.add_unit(serial, "M{model_of(unit)}", former) }
  }

  for rig in 0..2 { lab.add_equipment("E{rig}") }
  for n, stay in reverse @stays {
    lab.add_run(Run {
      id: "R{n}",
      unit: stay.serial,
      revision: "{stay.revision}",
      test: "T{stay.test}",
      equipment: "E{stay.rig}",
      start: stay.start,
      end: stay.end,
    })
  }

  for fault in reverse @faults {
    lab.add_fault("E{fault.rig}", Outage { start: fault.start, end: fault.end })
  }

  for n, breakage in @breakages {
    lab.add_failure("F{n}", "R{breakage.stay}", breakage.at)
    for verdict in reverse breakage.verdicts {
      fix = verdict.fix.map(change => "C{change}")
      lab.add_investigation("F{n}", verdict.at, verdict.finding, fix)
    }
  }

  for unit, at in @retired { lab.add_retirement(@newest_serial(unit), at) }

  lab
}

// Writes the same history as the team would, in CSV files.
fn World.to_sheets(self) -> Map<Text, Text> {
  var files = Map<Text, Text>()
  for name, text in example_files() { files[name] = "{text.lines()[0]}\n" }
  for model, capacity in @capacities {
    files["models.csv"] += "M{model},{family_of(model)},{capacity},0\n"
  }

  for Requirement { family, test, full, conditional, sharing } in @requirements {
    early = conditional.map(target => "{target.samples},{target.hours}") else ","
    files["requirements.csv"] += "{family},{test},{full.samples},{full.hours},{early},{sharing.name}\n"
  }

  for change in 0..4 {
    if @affected_tests(change).is_empty() { files["impacts.csv"] += "K{change},\n" }
    for test in @affected_tests(change) { files["impacts.csv"] += "K{change},T{test}\n" }
  }

  for Taken { model, change, revision, at } in @taken {
    files["changes.csv"] += "C{change},K{change},M{model},{revision},{at}\n"
  }

  // In order of their names, a former serial's row may be earlier or later.
  var units = List<Text>()
  for unit in 0..@unit_count {
    for (serial, former) in @serials(unit) {
      last_cell = if @reworks.is_empty() { "" } else { ",{former else ""}" }
      units.push("{serial},M{model_of(unit)}{last_cell}\n")
    }
  }

  if not @reworks.is_empty() { files["units.csv"] = "unit,model,former_serial\n" }
  files["units.csv"] += units.sorted().join("")
  files["equipment.csv"] += "E0\nE1\n"
  for n, Stay { serial, revision, test, rig, start, end, .. } in @stays {
    files["runs.csv"] += "R{n},{serial},{revision},T{test},E{rig},{start},{end}\n"
  }

  for Fault { rig, start, end } in @faults {
    files["faults.csv"] += "E{rig},{start},{end.map(at => "{at}") else ""}\n"
  }

  for n, breakage in @breakages {
    files["failures.csv"] += "F{n},R{breakage.stay},{breakage.at}\n"
    for Verdict { at, finding, fix } in breakage.verdicts {
      fix_id = fix.map(change => "C{change}") else ""
      files["investigations.csv"] += "F{n},{at},{finding.name},{fix_id}\n"
    }
  }

  for unit, at in @retired { files["retirements.csv"] += "{@newest_serial(unit)},{at}\n" }

  files
}

fn expect_history(lab: Ledger, history: [World]) {
  for past in history {
    var models = assess(lab, past.now).models
    expect models.size == model_count
    for n, edit model in models {
      // Nothing says what order the samples come in.
      for edit test in model.tests { test.samples.sort_by(sample => sample.unit) }
      expect model == past.model_report(n)
    }

    for goal in Goal.all { expect make_plan(lab, goal, past.now) == past.plan(goal) }
  }
}

test "replaying the logs to any moment gives what was true at that moment" (seed: u64) {
  history = draw_history(seed)
  expect_history(history[history.size - 1].to_ledger(), history)
}

test "replaying a lab that has many defects gives what was true at each moment" (seed: u64) {
  history = draw_history(seed, is_troubled: true)
  expect_history(history[history.size - 1].to_ledger(), history)
}

test "replaying the logs from CSV files gives what was true at each moment" (seed: u64) {
  history = draw_history(seed)
  world = history[history.size - 1]
  files = world.to_sheets()
  expect_history(sheets.load(world.now, name => files[name], name => files.has(name)), history)
}

test "a failure is refused if its drive had moved on to another revision" (seed: u64) {
  history = draw_history(seed, is_troubled: true)
  world = history[history.size - 1]
  var lab = world.to_ledger()
  for Breakage { stay, at, .. } in world.misfiled {
    expect lab.add_failure("late", "R{stay}", at) fails :failure_after_retest("late", _)
  }
}

fn targets_of(model: ModelReport) -> List<Progress> {
  model.tests.map(test => test.full) + model.tests.filter_map(test => test.conditional)
}

// This compares two of the library's own reports, and takes the fixes from the first of them.
test "a model that takes its named fixes owes just what the report said it would" (seed: u64) {
  for world in draw_history(seed) + draw_history(seed, is_troubled: true) {
    for n, before in assess(world.to_ledger(), world.now).models {
      defects = before.tests
        .flat_map(test => test.blockers)
        .filter(blocker => blocker.finding != :unexplained)
      if defects.is_empty() or defects.any(defect => defect.fix is none) { continue }
      later = world.after_taking(n, named_fixes(defects))
      after = assess(later.to_ledger(), later.now).models[n]
      expect targets_of(after).map(shown => shown.owed)
        == targets_of(before).map(shown => shown.owed_after_fix else shown.owed)
      expect targets_of(after).all(shown => shown.owed_after_fix is none)
    }
  }
}

test "retiring units changes nothing in a report but the testing owed" (seed: u64) {
  for world in draw_history(seed) {
    unretired = assess(World { ..world, retired: Map() }.to_ledger(), world.now).models
    for n, model in assess(world.to_ledger(), world.now).models {
      expect model.status == unretired[n].status
      expect model.tests.map(test => (test.status, test.samples, test.blockers, test.audit))
        == unretired[n].tests.map(test => (test.status, test.samples, test.blockers, test.audit))
    }
  }
}

// This compares two of the library's own reports, before and after every drive is reworked.
test "a new serial never costs a drive any hours, or changes a status" (seed: u64) {
  for world in draw_history(seed) {
    var lab = World { ..world, retired: Map() }.to_ledger()
    before = assess(lab, world.now).models
    for unit in 0..world.unit_count {
      former = world.newest_serial(unit)
      lab.add_unit("new {former}", "M{model_of(unit)}", former)
    }

    for n, after in assess(lab, world.now).models {
      expect after.status == before[n].status
      expect after.tests.map(test => test.samples)
        == before[n].tests.map(test => test.samples.map(sample => UnitHours {
          ..sample,
          unit: "new {sample.unit}",
        }))
    }
  }
}

fn progress_toward(goal: Goal, test: TestReport) -> Progress {
  if goal == :full { test.full } else { test.conditional else test.full }
}

// Returns the world once every model has taken its named fixes, and the lab has run the plan.
fn World.after_running(self, order: Plan) -> World {
  var later = copy self
  for edit fault in later.faults { fault.end = fault.end else @now }
  for model in 0..model_count { later = later.after_taking(model, @awaited_fixes(model)) }
  for planned in order.tests {
    test = number_in(planned.test)
    for job in planned.jobs {
      model = number_in(job.model)
      built = @changes_in(
        model,
        job.revision.to_int() else panic("the world numbers its revisions"),
      ) + job.fixes.map(fix => number_in(fix))

      // The records have no revision for some of the fixes alone, so those units get them all.
      revision = if job.fixes.is_empty() { job.revision } else { "{later.revision_of(model)}" }
      left_out = later.changes_of(model).filter(change => not built.has(change))
      expect job.fixes.is_empty() or not left_out.any(change => affects(change, test))
      later.run_job(Job { ..job, revision }, test, built)
    }
  }

  later
}

// This and the next test judge the library's plan by its own reports, and not by the slow model's.
// The ledger would refuse a job on a retired unit.
test "once the fixes are taken and the plan is run, no model owes testing" (seed: u64) {
  for world in draw_history(seed) + draw_history(seed, is_troubled: true) {
    for goal in Goal.all {
      later = world.after_running(make_plan(world.to_ledger(), goal, world.now))
      for n, model in assess(later.to_ledger(), later.now).models {
        for test in model.tests {
          if world.awaits_unnamed_fix(n, number_in(test.test)) { continue }
          shown = progress_toward(goal, test)
          expect shown.owed.unit_hours == 0 and shown.owed_after_fix is none
        }
      }
    }
  }
}

test "a plan asks for no more than the report's models owe between them" (seed: u64) {
  for world in draw_history(seed) + draw_history(seed, is_troubled: true) {
    lab = world.to_ledger()
    tests = assess(lab, world.now).models.flat_map(model => model.tests)
    for goal in Goal.all {
      owed = tests
        .map(test => progress_toward(goal, test))
        .map(shown => shown.owed_after_fix else shown.owed)
      expect make_plan(lab, goal, world.now).unit_hours <= owed.sum(one => one.unit_hours)
    }
  }
}

// The comparison only says something about the cases that are drawn.
test "the histories have the odd cases" {
  var worlds = List<World>()
  for seed in 0..20 { worlds += draw_history(u64(seed)).last_items(1) }

  expect worlds.any(world => world.capacities[0] == world.capacities[1])
  expect worlds.any(world => world.faults.any(fault => fault.end is none))
  expect worlds.any(world => world.changes_of(0).size > world.revision_of(0))
  expect worlds.any(world => world.requirements.any(known => known.conditional is none))
  expect worlds.any(
    world => world.requirement(0, 0) is none and world.requirement(3, 0) is not none
  )
  expect worlds.any(world => world.stays.any(stay => stay.sound.micros() % 36_000_000 != 0))
  expect worlds.any(
    world => world.model_report(0) != World { ..world, retired: Map() }.model_report(0)
  )
  expect worlds.any(world => world.reworks.is_empty())
  expect worlds.any(world => not world.misfiled.is_empty())
  expect worlds.any(world => world.retired.any((unit, _) => world.reworks_of(unit) > 1))
  expect worlds.any(
    world => world.blockers(0, 0)
      .any(blocker => blocker.unit != world.newest_serial(number_in(blocker.unit)))
  )
  for status in Status.all {
    expect worlds.any(world => world.model_report(0).status == status)
  }
}

test "the troubled histories have the odd cases of awaited fixes" {
  var worlds = List<World>()
  for seed in 0..20 { worlds += draw_history(u64(seed), is_troubled: true) }

  defects = worlds.map(world => world.defects(0, 0) + world.defects(0, 1))
  expect defects.any(open => named_fixes(open).size > 1)
  expect defects.any(open => named_fixes(open).size > 0 and open.any(defect => defect.fix is none))
  expect worlds.any(world => world.samples_after_fixes(0, 0) is some(left) and left.size > 0)
  expect worlds.any(world => world.has_own_defect(1, 0) and world.defects(1, 0).is_empty())
}

test "the histories have the odd plans" {
  var worlds = List<World>()
  for seed in 0..20 {
    worlds += draw_history(u64(seed), is_troubled: seed % 2 == 0)
  }

  plans = worlds.map(world => world.plan(:full))
  tests = plans.flat_map(planned => planned.tests)
  jobs = tests.flat_map(test => test.jobs)
  expect jobs.any(job => job.fixes.size > 1)
  expect jobs.any(job => job.unit is not none and job.revision != "0")
  expect tests.any(test => test.jobs.is_empty())
  expect plans.any(planned => not planned.no_requirements.is_empty())
  expect worlds.any(world => world.plan(:full) != World { ..world, retired: Map() }.plan(:full))
}
