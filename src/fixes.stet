// Finds the fixes that a model has to take, for all the defects that block it.
import ./designs { Change }
import ./ledger { Ledger }
import ./requirements { Model }
import ./rules

pub data Awaited { named: List<Change> = [], tests_with_no_fix: Set<Text> = Set() }

pub spec fn Awaited.is_right(
  self,
  model: Model,
  design: [Change],
  ledger: Ledger,
  as_of: Moment,
) -> Bool {
  (every fix: Change {
    @named.has(fix) == rules.named_fixes(model, design, ledger, as_of).has(fix)
  })
    and every test: Text {
      @tests_with_no_fix.has(test) == rules.lacks_a_fix(test, model, design, ledger, as_of)
    }
}

pub fn awaited_by(model: Model, design: [Change], ledger: Ledger, as_of: Moment) -> Awaited {
  claim result.is_right(model, design, ledger, as_of)

  var awaited = Awaited {}
  for _, failure in ledger.failures.entries {
    invariant every fix: Change {
      awaited.named.has(fix) == any id, done in ledger.failures.entries {
        not _rest.has(id)
          and done.is_open_defect(model, design, as_of)
          and done.conclusion(as_of).fix == fix
      }
    }

    invariant every test: Text {
      awaited.tests_with_no_fix.has(test) == any id, done in ledger.failures.entries {
        not _rest.has(id)
          and done.test == test
          and done.is_open_defect(model, design, as_of)
          and done.conclusion(as_of).fix is none
      }
    }

    // Skipping other families only saves time, since no defect reaches beyond its own.
    if failure.model.family != model.family or not failure.blocks(model, design, as_of) { continue }
    found = failure.conclusion(as_of)
    if found.finding == :unexplained { continue }
    match found.fix {
      some(fix) => awaited.named.push_unique(fix)
      none => awaited.tests_with_no_fix.add(failure.test)
    }
  }

  awaited
}
