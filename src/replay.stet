// Replays the logs up to a moment, and finds the evidence that each model may use.
import ./credit { Evidence }
import ./designs { Change, Design, Impacts }
import ./downtime { Downtime, sound_microseconds }
import ./failures { Failure }
import ./ledger { Ledger, Run }
import ./plan { Model, Requirement }

// What a batch of runs has shown.
pub data Results { model: Model, design: Design, test: Text, evidence: List<Evidence> }

pub fn replay(ledger: Ledger, as_of: Moment) -> List<Results> {
  failures_by_run = ledger.failures.entries.values().group_by(failure => failure.run)
  ledger.batches.map(batch => {
    evidence = batch.runs.filter_map(run => {
      downtime = ledger.equipment.entries[run.equipment]
      evidence_of(run, downtime, failures_by_run.get(run.id) else [], as_of)
    })

    Results { model: batch.model, design: batch.design, test: batch.test, evidence }
  })
}

// Returns none if the run hasn't started. `failures` are those of this run.
fn evidence_of(run: Run, downtime: Downtime, failures: [Failure], as_of: Moment) -> Evidence? {
  claim (result is none) == (as_of < run.start)
  claim if result is some(evidence) {
    evidence.unit == run.unit
      and evidence.sound.micros() == sound_microseconds(
        downtime.outages,
        run.start.micros(),
        cutoff(run, failures, as_of).micros(),
      )
  }

  if as_of < run.start { return none }
  end = cutoff(run, failures, as_of)
  sound = downtime.sound_time(run.start, end)
  has_failed =
    failures.any(failure => failure.at <= as_of and failure.conclusion(as_of).finding != :external)
  Evidence { unit: run.unit, sound, faulty: end - run.start - sound, has_failed }
}

// A run stops earning hours at its first failure, even if the unit was left in the chamber.
fn cutoff(run: Run, failures: [Failure], as_of: Moment) -> Moment {
  claim result <= run.end and result <= as_of and failures.all(failure => result <= failure.at)
  claim result == run.end or result == as_of or failures.any(failure => result == failure.at)

  var end = min(run.end, as_of)
  for failure in failures { end = min(end, failure.at) }
  end
}

// Says whether these results would count for the model, if the designs agreed.
pub fn Results.is_offered(self, requirement: Requirement, model: Model) -> Bool {
  @test == requirement.test and requirement.sharing.allows(@model, model)
}

pub fn usable_evidence(
  all_results: [Results],
  impacts: Impacts,
  requirement: Requirement,
  model: Model,
  design: [Change],
) -> List<Evidence> {
  // A model gets the runs of this test that it may share and that no change has voided, once each.
  claim result
    == all_results
      .filter(
        results => results.test == requirement.test
          and requirement.sharing.allows(results.model, model)
          and impacts.carries(requirement.test, results.design, design)
      )
      .flat_map(results => results.evidence)

  var usable = List<Evidence>()
  for results in all_results {
    if results.is_offered(requirement, model)
        and impacts.invalidating(requirement.test, results.design, design).is_empty() {
      usable.extend(results.evidence)
    }
  }

  usable
}
