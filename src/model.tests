// Compares the library with a slow model of the spec, on generated histories. The model lives
// through each history as it happens, an hour at a time, and calls none of the library's rules.
import random
import ./catalog { Catalog }
import ./downtime { Outage }
import ./failures { Finding }
import ./helpers { hour, release }
import ./ledger { Ledger, Run }
import ./plan { Model, Requirement, Sharing, Target }
import ./report { Status, TestReport, assess }

// Models 0 to 2 are one family, in order of capacity, and model 3 is another.
const model_count = 4
const unit_count = 12
const last_hour = 60

fn family_of(model: Int) -> Text {
  if model < 3 { "atlas" } else { "borealis" }
}

fn model_of(unit: Int) -> Int { unit % model_count }

// There are two tests and four changes, which affect neither test, one, the other and both.
fn affects(change: Int, test: Int) -> Bool { change == 3 or change == test + 1 }

data Taken { model: Int, change: Int, revision: Int, at: Int }

data Stay {
  unit: Int,
  test: Int,
  rig: Int,
  changes: List<Int>,
  start: Int,
  end: Int,
  hours: Int = 0,
  has_stopped: Bool = false,
}

data Verdict { at: Int, finding: Finding, fix: Int? }
data Breakage { stay: Int, at: Int, verdicts: List<Verdict> = [] }

data World {
  sharing: [Sharing; 2],
  now: Int = 0,
  taken: List<Taken> = [],
  stays: List<Stay> = [],
  faults: List<(Int, Int, Int)> = [],  // Each has a rig, a start and an end.
  breakages: List<Breakage> = [],
}

data Outcome { status: Status, samples: Map<Text, Int>, blockers: List<Text>, owed_hours: Int }

fn World.changes_of(self, model: Int) -> List<Int> {
  @taken.filter(step => step.model == model).map(step => step.change)
}

fn World.pass_an_hour(edit self) {
  for edit stay in @stays {
    is_faulty = @faults.any(((rig, start, end)) => rig == stay.rig and start <= @now < end)
    if @now < stay.end and not stay.has_stopped and not is_faulty { stay.hours += 1 }
  }

  @now += 1
}

fn World.start_run(edit self, edit rng: random.Rng) {
  (unit, test) = (rng.below(unit_count), rng.below(2))
  if @stays.any(stay => stay.unit == unit and stay.test == test and stay.end > @now) { return }
  var changes = @changes_of(model_of(unit))
  if rng.below(6) == 0 { _ = changes.pop() }
  @stays.push(Stay {
    unit,
    test,
    rig: rng.below(2),
    changes,
    start: @now,
    end: @now + rng.below(9),
  })
}

fn World.change_design(edit self, edit rng: random.Rng) {
  change = rng.below(4)
  for model in 0..model_count {
    changes = @changes_of(model)
    if changes.has(change) or rng.below(3) == 0 { continue }
    @taken.push(Taken { model, change, revision: changes.size + 1, at: @now })
  }
}

fn World.break_unit(edit self, edit rng: random.Rng) {
  stay = rng.below(@stays.size)
  @stays[stay].has_stopped = true
  @breakages.push(Breakage { stay, at: @now })
}

fn World.investigate(edit self, edit rng: random.Rng) {
  if @breakages.is_empty() { return }
  edit breakage = @breakages[rng.below(@breakages.size)]
  stay = @stays[breakage.stay]
  fix = @taken.first_where(
    step => affects(step.change, stay.test) and not stay.changes.has(step.change)
  )
  breakage.verdicts.push(Verdict { at: @now, finding: Finding.all[rng.below(4)], fix: fix?.change })
}

fn World.step(edit self, edit rng: random.Rng) {
  @pass_an_hour()
  for _ in 0..3 { @start_run(edit rng) }
  if rng.below(12) == 0 { @change_design(edit rng) }
  if rng.below(8) == 0 { @faults.push((rng.below(2), @now, @now + rng.below(6))) }
  if rng.below(20) == 0 { @break_unit(edit rng) }
  if rng.below(4) == 0 { @investigate(edit rng) }
}

fn World.counts_for(self, stay: Stay, model: Int) -> Bool {
  donor = model_of(stay.unit)
  may_share = match @sharing[stay.test] {
    :own => donor == model
    :from_larger => donor >= model
    :from_smaller => donor <= model
    :family => true
  }

  may_share and family_of(donor) == family_of(model) and [0, 1, 2, 3].all(change => {
    not affects(change, stay.test) or stay.changes.has(change) == @changes_of(model).has(change)
  })
}

fn World.outcome(self, model: Int, test: Int) -> Outcome {
  var samples = Map<Text, Int>(), blockers = List<Text>()
  for stay in @stays {
    if stay.test == test and stay.hours > 0 and @counts_for(stay, model) {
      samples.get_or_insert("U{stay.unit}", 0) += stay.hours
    }
  }

  for n, breakage in @breakages {
    stay = @stays[breakage.stay]
    verdict = breakage.verdicts.last() else Verdict { at: 0, finding: :unexplained, fix: none }
    if stay.test != test or verdict.finding == :external { continue }
    if @counts_for(stay, model) { samples.swap_remove("U{stay.unit}") }
    has_defect = model == model_of(stay.unit)
      or (verdict.finding == :family_defect and family_of(model) == family_of(model_of(stay.unit)))
    has_fix = verdict.fix is some(fix) and @changes_of(model).has(fix)
    if verdict.finding == :unexplained or (has_defect and not has_fix) { blockers.push("F{n}") }
  }

  // The full target is two units for six hours, and the conditional one is one unit for three.
  best = (samples.values() + [0, 0]).sorted().reversed()
  owed_hours = max(0, 6 - best[0]) + max(0, 6 - best[1])
  var status = Status.blocked
  if blockers.is_empty() and best[0] >= 3 { status = :conditionally_approved }
  if blockers.is_empty() and owed_hours == 0 { status = :qualified }
  Outcome { status, samples, blockers, owed_hours }
}

fn World.to_catalog(self) -> Catalog {
  var built = Catalog(hour(1000))
  for model in 0..model_count {
    built.add_model(
      Model { name: "M{model}", family: family_of(model), capacity_gb: model + 1 },
      "0",
    )
  }

  built.add_impact("K0", none)
  (full, conditional) = (Target { samples: 2, hours: 6 }, Target { samples: 1, hours: 3 })
  for test, sharing in @sharing {
    for family in ["atlas", "borealis"] {
      built.add_requirement(Requirement { family, test: "T{test}", full, conditional, sharing })
    }

    for change in [test + 1, 3] { built.add_impact("K{change}", "T{test}") }
  }

  for step in reverse @taken {
    built.add_release(
      "M{step.model}",
      release("C{step.change}", "K{step.change}", "{step.revision}", step.at),
    )
  }

  built
}

// The logs are entered backward, since their order mustn't matter.
fn World.to_ledger(self) -> Ledger {
  var lab = Ledger(@to_catalog())
  for unit in 0..unit_count { lab.add_unit("U{unit}", "M{model_of(unit)}") }
  for rig in 0..2 { lab.add_equipment("E{rig}") }
  for n, stay in reverse @stays {
    lab.add_run(Run {
      id: "R{n}",
      unit: "U{stay.unit}",
      revision: "{stay.changes.size}",
      test: "T{stay.test}",
      equipment: "E{stay.rig}",
      start: hour(stay.start),
      end: hour(stay.end),
    })
  }

  for (rig, start, end) in reverse @faults {
    lab.add_fault("E{rig}", Outage { start: hour(start), end: hour(end) })
  }

  for n, breakage in @breakages {
    lab.add_failure("F{n}", "R{breakage.stay}", hour(breakage.at))
    for verdict in reverse breakage.verdicts {
      fix = verdict.fix.map(change => "C{change}")
      lab.add_investigation("F{n}", hour(verdict.at), verdict.finding, fix)
    }
  }

  lab
}

fn whole(hours: plan.Hours) -> Int {
  require hours.units % 100 == 0

  hours.units / 100
}

fn outcome_in(test: TestReport) -> Outcome {
  Outcome {
    status: test.status,
    samples: Map.of(test.samples, sample => (sample.unit, whole(sample.hours))),
    blockers: test.blockers.map(blocker => blocker.failure),
    owed_hours: whole(test.full.owed.unit_hours),
  }
}

test "replaying the logs to any hour gives what was true at that hour" (
  seed: u64,
  sharing: [Sharing; 2],
) {
  var world = World { sharing }, rng = random.new(seed), snapshots = List<World>()
  while world.now < last_hour {
    world.step(edit rng)
    if world.now % 10 == 0 { snapshots.push(world) }
  }

  lab = world.to_ledger()
  for past in snapshots {
    models = assess(lab, hour(past.now)).models
    for model in 0..model_count {
      expected = [0, 1].map(test => past.outcome(model, test))
      expect models[model].tests.map(outcome_in) == expected
      expect models[model].status
        == Status.all.first_where(status => expected.any(test => test.status == status))
    }
  }
}
