// Makes one work order for the lab, in which testing that several models can share is done once.
import json { Json }
import time
import ./catalog { Product }
import ./credit { Owed }
import ./designs { Change, Design }
import ./failures { Finding }
import ./fixes { Awaited }
import ./ledger { Ledger }
import ./requirements as plan { Hours, Model, Requirement, Target }
import ./replay { Replay, Results }
import ./rules { hours_in, spares_retired_units }
import ./run_log { Batch }
import ./viewpoint { Viewpoint }

// Which of a requirement's targets to plan for.
pub type Goal = full | conditional

pub data Plan is Json {
  as_of: time.Timestamp,  // Unlike a Moment, this is written with no fraction on a whole second.
  target: Goal,
  tests: List<TestPlan>,
  no_requirements: List<Text>,  // No testing would qualify these models.
  unit_hours: Hours,
}

pub data TestPlan {
  family: Text,
  test: Text,
  jobs: List<Job>,
  blockers: List<Hold>,
  unit_hours: Hours,
}

pub data Job {
  model: Text,
  unit: Text? = none,  // This is the unit to top up. Without one, the job is for new units.
  revision: Text,
  fixes: List<Text> = [],  // New units need these changes, on top of the revision.
  units: Int,
  hours: Hours,  // These are for each unit.
}

// A failure that blocks these models, whatever testing is done. Only a defect has a fix.
pub data Hold { failure: Text, finding: Finding, fix: Text?, models: List<Text> }

// Each target's hours can be counted, but a plan adds up many targets.
pub data TooManyHours {}

TooManyHours is Shown {
  fn text(self) -> Text { "the plan's total is too large to count" }
}

// A model, with its present design and the one that it will have once it takes its named fixes.
data Candidate { product: Product, awaited: Awaited, present: Design, fixed: Design }

// A job, with the model that its runs will be of, and their changes that affect the test.
data Booking { job: Job, model: Model, relevant_changes: Set<Change> }

pub fn make_plan(ledger: Ledger, goal: Goal, as_of: Moment) -> Plan fails TooManyHours {
  claim if succeeds { rules.is_sound_plan(result, ledger, as_of) }

  replay = Replay(ledger, as_of)
  requirements = ledger.catalog.requirements
  candidates =
    ledger.catalog.products.entries.values().map(product => candidate_for(product, replay))

  var tests = List<TestPlan>(), unit_hours: Hours = 0
  for requirement in requirements {
    family = candidates.filter(candidate => candidate.product.model.family == requirement.family)
    test = plan_test(requirement, goal, family, replay)
    unit_hours = unit_hours.checked_add(test.unit_hours) else fail TooManyHours {}
    if not test.jobs.is_empty() or not test.blockers.is_empty() { tests.push(test) }
  }

  no_requirements = candidates
    .map(candidate => candidate.product.model)
    .filter(model => requirements.all(requirement => requirement.family != model.family))
    .map(model => model.name)
  Plan { as_of: time.Timestamp.of(as_of), target: goal, tests, no_requirements, unit_hours }
}

fn candidate_for(product: Product, replay: Replay) -> Candidate {
  present = product.design_at(replay.as_of)
  awaited = fixes.awaited_by(product.model, present, replay.ledger, replay.as_of)
  Candidate { product, awaited, present, fixed: present + awaited.named }
}

// A test with no checkpoint has to be finished, even for conditional approval.
fn Goal.target_in(self, requirement: Requirement) -> Target {
  match self {
    :full => requirement.full
    :conditional => requirement.conditional else requirement.full
  }
}

fn plan_test(
  requirement: Requirement,
  goal: Goal,
  family: [Candidate],
  replay: Replay,
) -> TestPlan {
  claim if succeeds { result.unit_hours.units == hours_in(result.jobs) }
  claim if succeeds {
    spares_retired_units(result.jobs, replay.ledger, replay.as_of)
  }

  target = goal.target_in(requirement)
  var booked = List<Booking>(), unit_hours: Hours = 0
  for candidate in in_turn(family, requirement, replay) {
    invariant unit_hours.units == hours_in(booked.map(booking => booking.job))
    invariant spares_retired_units(booked.map(booking => booking.job), replay.ledger, replay.as_of)

    // Whatever its fix turns out to be, it will void any testing that's done before it.
    if candidate.awaited.tests_with_no_fix.has(requirement.test) { continue }
    view = Viewpoint(replay, requirement, candidate.product.model, candidate.fixed)
    owed = owed_after(booked, view, target)
    unit_hours = unit_hours.checked_add(owed.unit_hours) else fail TooManyHours {}
    booked += candidate.bookings_for(owed, view, target)
  }

  jobs = booked.map(booking => booking.job)
  blockers = holds_in(requirement.test, family, replay)
  TestPlan { family: requirement.family, test: requirement.test, jobs, blockers, unit_hours }
}

fn holds_in(test: Str, family: [Candidate], replay: Replay) -> List<Hold> {
  var holds = List<Hold>()
  for _, failure in replay.ledger.failures.entries {
    if failure.test != test { continue }
    var models = List<Text>()
    for Candidate { product, present, .. } in family {
      if failure.blocks(product.model, present, replay.as_of) { models.push(product.model.name) }
    }

    if models.is_empty() { continue }
    found = failure.conclusion(replay.as_of)
    fix: Text? = if found.finding == :unexplained { none } else { found.fix?.id }
    holds.push(Hold { failure: failure.id, finding: found.finding, fix, models })
  }

  holds
}

// The models that can take the least credit go first, so that the others can count their jobs.
fn in_turn(family: [Candidate], requirement: Requirement, replay: Replay) -> List<Candidate> {
  keyed = family.map(candidate => {
    model = candidate.product.model
    size = if requirement.sharing == :from_larger { -model.capacity_gb } else { model.capacity_gb }
    ((not replay.has_own_defect(model, requirement.test), size), candidate)
  })

  keyed.sorted_by(((key, _)) => key).map(((_, candidate)) => candidate)
}

// Returns what the model would owe, if the booked jobs had been run.
fn owed_after(booked: [Booking], view: Viewpoint, target: Target) -> Owed {
  claim result.new_units >= 0
  claim result.unit_hours.units
    == result.top_ups.sum(top_up => top_up.hours.units) + result.new_units * target.hours.units
  claim every top_up in result.top_ups {
    not credit.is_retired(top_up.unit, view.replay.ledger.retirements, view.replay.as_of)
  }

  counted =
    booked.filter(booking => view.standing_of(booking.model, booking.relevant_changes) == :counts)

  // Each job takes its units to the target's hours, so each of them fills one of its places.
  places = target.samples - counted.sum(booking => booking.job.units)
  if places <= 0 { return Owed { top_ups: [], new_units: 0, unit_hours: 0 } }
  topped_up = Set.of(counted.filter_map(booking => booking.job.unit))
  others = view.samples().filter(sample => not topped_up.has(sample.unit))
  credit.owed(
    others,
    Target { samples: places, hours: target.hours },
    view.replay.ledger.retirements,
    view.replay.as_of,
  )
}

fn Candidate.bookings_for(self, owed: Owed, view: Viewpoint, target: Target) -> List<Booking> {
  spec top_up_hours = owed.top_ups.sum(top_up => top_up.hours.units)

  claim hours_in(result.map(booking => booking.job))
    == top_up_hours + max(0, owed.new_units) * target.hours.units
  claim every booking in result {
    booking.job.unit is none or owed.top_ups.any(top_up => booking.job.unit == top_up.unit)
  }

  relevant_changes = view.relevant_changes
  var bookings = List<Booking>()
  if not owed.top_ups.is_empty() {
    latest = latest_batches(view)
    for at, top_up in owed.top_ups {
      invariant hours_in(bookings.map(booking => booking.job))
        == owed.top_ups[..at].sum(done => done.hours.units)

      batch = latest.get(top_up.unit) else panic("a sample has a run that counts")
      job = Job {
        model: batch.model.name,
        unit: top_up.unit,
        revision: batch.revision,
        units: 1,
        hours: top_up.hours,
      }

      bookings.push(Booking { job, model: batch.model, relevant_changes })
    }
  }

  if owed.new_units > 0 {
    impacts = view.replay.ledger.catalog.impacts
    needed = @awaited.named.filter(fix => impacts.affects(fix, view.requirement.test))
    job = Job {
      model: @product.model.name,
      revision: @product.revision_at(view.replay.as_of),
      fixes: needed.map(fix => fix.id).sorted(),
      units: owed.new_units,
      hours: target.hours,
    }

    bookings.push(Booking { job, model: @product.model, relevant_changes })
  }

  bookings
}

// For each unit with a run that counts, finds the batch of the latest revision on which it has one.
fn latest_batches(view: Viewpoint) -> Map<Text, read Batch> {
  var latest = Map<Text, read Batch>()
  for Results { batch, relevant_changes, evidence } in view.results() {
    if view.standing_of(batch.model, relevant_changes) != :counts { continue }
    for run in evidence {
      // Each revision has more changes than the one before it.
      edit best = latest.get_or_insert(run.unit, batch)
      if batch.design.size > best.design.size { best = batch }
    }
  }

  latest
}
