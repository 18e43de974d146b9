// Says how much test credit each drive model still has, and what testing it owes. Fill a Catalog
// with the models and requirements, and a Ledger with the logs. Then call `assess` or `make_plan`.
pub module

import ./src/audit
import ./src/catalog
import ./src/credit
import ./src/designs
import ./src/downtime
import ./src/failures
import ./src/ledger
import ./src/planner
import ./src/refusals
import ./src/report
import ./src/requirements
import ./src/run_log

// Returns where each model stood at `as_of`.
pub fn assess(lab: Ledger, as_of: Moment) -> Report {
  // So all that's claimed of that report holds for callers too.
  claim result == report.assess(lab, as_of)

  report.assess(lab, as_of)
}

// Returns one work order that would take every model to `goal`, from where it stood at `as_of`.
pub fn make_plan(lab: Ledger, goal: Goal, as_of: Moment) -> Plan fails TooManyHours {
  claim if succeeds { result == planner.make_plan(lab, goal, as_of) }

  planner.make_plan(lab, goal, as_of)
}

// The models and what they have to pass.
pub type Catalog = catalog.Catalog
pub type Model = requirements.Model
pub type Requirement = requirements.Requirement
pub type Target = requirements.Target
pub type Hours = requirements.Hours
pub type Sharing = requirements.Sharing
pub type Release = catalog.Release
pub type Change = designs.Change

// The logs.
pub type Ledger = ledger.Ledger
pub type Run = run_log.Run
pub type Outage = downtime.Outage
pub type Finding = failures.Finding

// Why an `add_` method refused its record.
pub type Refusal = refusals.Refusal
pub type Subject = refusals.Subject

// The report.
pub type Report = report.Report
pub type ModelReport = report.ModelReport
pub type TestReport = report.TestReport
pub type Status = report.Status
pub type Progress = report.Progress
pub type Owed = credit.Owed
pub type UnitHours = credit.UnitHours
pub type Blocker = failures.Blocker
pub type Audit = audit.Audit

// The plan.
pub type Goal = planner.Goal
pub type Plan = planner.Plan
pub type TestPlan = planner.TestPlan
pub type Job = planner.Job
pub type Hold = planner.Hold
pub type TooManyHours = planner.TooManyHours
