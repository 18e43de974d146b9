// Decides which of a replay's results count for one model in one test.
part proofs/viewpoint

import ./credit { Evidence, UnitHours }
import ./designs { Change }
import ./ledger { Ledger }
import ./replay { Replay, Results, are_results_of, batches_of }
import ./requirements { Model, Requirement }
import ./rules
import ./run_log { Batch, Run, runs_in }

// The replay as a model sees it in one test, if it has this design.
pub type Viewpoint {
  pub readonly replay: read Replay,
  pub readonly requirement: Requirement,  // This has the sharing that applies to this model.
  pub readonly model: read Model,
  pub readonly design: [Change],
  pub readonly relevant_changes: Set<Change>,  // These are the design's that affect the test.
}
  claim @replay.ledger.catalog.impacts.are_relevant(@relevant_changes, @requirement.test, @design)

pub type Standing =
  | counts
  | voided       // It would count, but for a change that just one of the two designs has.
  | not_offered  // It's of a model that this one can't take credit from.

// A model with a defect of its own takes no credit in that test, since a sibling that never had the
// defect can't show that it's gone.
pub fn Viewpoint.new(
  replay: Replay,
  requirement: Requirement,
  model: Model,
  design: [Change],
) -> Viewpoint {
  claim result.requirement == rules.as_applied(requirement, model, replay.ledger, replay.as_of)

  sharing = if replay.has_own_defect(model, requirement.test) { :own } else { requirement.sharing }
  relevant_changes = replay.ledger.catalog.impacts.relevant(requirement.test, design)
  Viewpoint {
    replay,
    requirement: Requirement { ..requirement, sharing },
    model,
    design,
    relevant_changes,
  }
}

pub fn Viewpoint.with_design(self, design: [Change]) -> Viewpoint {
  relevant_changes = @replay.ledger.catalog.impacts.relevant(@requirement.test, design)
  Viewpoint { replay: @replay, requirement: @requirement, model: @model, design, relevant_changes }
}

// Returns all the results of this test, whether or not they count.
pub fn Viewpoint.results(self) -> [Results] { @replay.results_in(@requirement.test) }

// Judges runs of this test, done or only planned, on units of `donor` that have these changes.
pub fn Viewpoint.standing_of(self, donor: Model, relevant_changes: Set<Change>) -> Standing {
  if not @requirement.sharing.allows(donor, @model) { return :not_offered }
  if relevant_changes == @relevant_changes { :counts } else { :voided }
}

spec fn is_usable(results: Results, view: Viewpoint) -> Bool {
  view.requirement.sharing.allows(results.batch.model, view.model)
    and results.relevant_changes == view.relevant_changes
}

fn Viewpoint.usable_evidence(self) -> List<Evidence> {
  // A model gets the runs of this test that it may share and that no change has voided, once each.
  claim result
    == @results().filter(results => is_usable(results, self)).flat_map(results => results.evidence)

  var usable = List<Evidence>()
  for results in @results() {
    if @standing_of(results.batch.model, results.relevant_changes) == :counts {
      usable.extend(results.evidence)
    }
  }

  usable
}

pub fn Viewpoint.samples(self) -> List<UnitHours> {
  spec ledger = @replay.ledger
  spec as_of = @replay.as_of
  spec runs = rules.counted_runs(@requirement, @model, @design, ledger, as_of)

  claim rules.are_samples_of(result, runs, ledger, as_of)

  usable = @usable_evidence()
  prove rules.shows(usable, runs, ledger, as_of) by {
    usable_runs_count(self, @results(), @results().size)
    other_tests_never_count(self, ledger.runs.batches)
  }

  samples = credit.samples_in(usable)
  proof samples_follow_runs(samples, usable, runs, ledger, as_of)
  samples
}
