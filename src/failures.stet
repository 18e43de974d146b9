// Failures, what their investigations found, and which models they block.
import ./designs { Change }
import ./requirements { Model }

pub type Finding =
  | unexplained    // This includes "no fault found".
  | external       // The equipment or the handling was at fault, and not the drive.
  | model_defect   // The design is at fault, but only in the model that failed.
  | family_defect  // The design is at fault in the whole family.

pub data Investigation { at: Moment, finding: Finding, fix: Change? = none }

pub data Failure {
  id: Text,
  at: Moment,
  run: Text,
  test: Text,
  unit: Text,
  model: Model,
  investigations: List<Investigation> = [],
}

// A failure that keeps a model from shipping, and the change that would clear it, if one is known.
pub data Blocker { failure: Text, unit: Text, model: Text, finding: Finding, fix: Text? }

// Returns the investigation that stands at `as_of`. A later one replaces an earlier one.
pub fn Failure.conclusion(self, as_of: Moment) -> Investigation {
  claim if @investigations.all(known => known.at > as_of) {
    result.finding == :unexplained and result.fix is none
  } else {
    @investigations.has(result) and result.at <= as_of
  }

  claim every other in @investigations { other.at <= result.at or other.at > as_of }

  @investigations.filter(known => known.at <= as_of).max_by(known => known.at)
    else Investigation { at: @at, finding: :unexplained }
}

// The failure has happened, and any explanation that was given by `as_of` had been withdrawn.
pub spec fn Failure.is_unexplained(self, as_of: Moment) -> Bool {
  @at <= as_of and every given in @investigations {
    given.at > as_of or given.finding == :unexplained or any later in @investigations {
      given.at < later.at <= as_of and later.finding == :unexplained
    }
  }
}

// The drive was found to be at fault, in a way that this model shares, and the model lacks the fix.
pub spec fn Failure.is_open_defect(self, model: Model, design: [Change], as_of: Moment) -> Bool {
  found = @conclusion(as_of)
  is_shared = (found.finding == :model_defect and model == @model)
    or (found.finding == :family_defect and model.family == @model.family)
  @at <= as_of and is_shared and not design.any(change => found.fix == change)
}

pub spec fn Failure.stands_against(self, model: Model, design: [Change], as_of: Moment) -> Bool {
  (@at <= as_of and @conclusion(as_of).finding == :unexplained)
    or @is_open_defect(model, design, as_of)
}

// Says whether this blocks a model which relies on the failed test, and has this design.
pub fn Failure.blocks(self, model: Model, design: [Change], as_of: Moment) -> Bool {
  claim result == @stands_against(model, design, as_of)
  claim if @is_unexplained(as_of) { result }
  claim if @at > as_of or @conclusion(as_of).finding == :external { not result }

  // Knowing why its own drive failed doesn't free a model. Only taking the fix does.
  claim if @at <= as_of and model == @model and not result {
    @conclusion(as_of).finding == :external
      or (@conclusion(as_of).fix is some(fix) and design.has(fix))
  }

  if @at > as_of { return false }
  conclusion = @conclusion(as_of)
  is_fixed = conclusion.fix is some(fix) and design.has(fix)
  match conclusion.finding {
    :unexplained => true
    :external => false
    :model_defect => model == @model and not is_fixed
    :family_defect => model.family == @model.family and not is_fixed
  }
}

// This stays true after the model has taken the fix.
pub fn Failure.is_own_defect(self, model: Model, as_of: Moment) -> Bool {
  model == @model and @at <= as_of and @conclusion(as_of).finding == :model_defect
}

pub fn Failure.blocker(self, as_of: Moment) -> Blocker {
  conclusion = @conclusion(as_of)
  Blocker {
    failure: @id,
    unit: @unit,
    model: @model.name,
    finding: conclusion.finding,
    fix: conclusion.fix?.id,
  }
}
