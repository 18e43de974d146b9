// Writes a report or a plan for people to read.
import time
import ./audit { Audit }
import ./failures { Blocker }
import ./planner { Hold, Job, Plan, TestPlan }
import ./report { ModelReport, Progress, Report, TestReport }
import ./requirements { Hours }

pub fn text(report: Report) -> Text {
  var lines: List<Text> = ["As of {time.Timestamp.of(report.as_of)}"]
  for model in report.models { lines += [""] + model_lines(model) }
  lines.join("\n") + "\n"
}

fn model_lines(model: ModelReport) -> List<Text> {
  status = model.status.name.replace("_", " ")
  var lines: List<Text> = ["{model.model}, revision {model.revision}: {status}"]
  if model.tests.is_empty() { lines.push("  its family has no requirements") }
  lines + indented(model.tests.flat_map(test_lines))
}

fn test_lines(test: TestReport) -> List<Text> {
  Progress { target, finished, .. } = test.full
  required = target.samples.with_noun("sample", "samples")
  var heading = "{test.test}: {finished.with_commas()} of {required} at {number(target.hours)} h"
  donors = test.audit.shared_from.join(", ")
  if not donors.is_empty() { heading += ", counting runs of {donors}" }

  var details = test.blockers.map(blocker_line)
  if test.conditional is some(early) { details += owed_lines("for conditional approval", early) }
  details += owed_lines("to qualify", test.full) + loss_lines(test.audit)
  [heading] + indented(details)
}

fn blocker_line(blocker: Blocker) -> Text {
  reason: Text = match (blocker.finding, blocker.fix) {
    (:unexplained, _) => "unexplained"
    (_, some(fix)) => "a defect, and this model hasn't taken {fix}"
    (_, none) => "a defect with no fix yet"
  }

  "blocked by failure {blocker.failure} of {blocker.unit} ({blocker.model}): {reason}"
}

fn owed_lines(purpose: Str, progress: Progress) -> List<Text> {
  owed = progress.owed_after_fix else progress.owed
  if owed.unit_hours == 0 { return [] }
  var jobs = owed.top_ups.map(top_up => "{number(top_up.hours)} h more on {top_up.unit}")
  if owed.new_units > 0 {
    units = owed.new_units.with_noun("more unit", "more units")
    jobs.push("{units} for {number(progress.target.hours)} h")
  }

  when = if progress.owed_after_fix is none { "" } else { " after the fix" }
  ["owed {purpose}{when}: {number(owed.unit_hours)} h"] + indented(jobs)
}

fn loss_lines(audit: Audit) -> List<Text> {
  changes = audit.invalidated_by.join(", ")
  losses: List<(Hours, Text)> = [
    (audit.hours_lost_to_changes, "on designs that differ by {changes}"),
    (audit.hours_lost_to_faults, "during equipment faults"),
    (audit.hours_lost_to_failures, "on units that failed"),
  ]

  losses
    .filter(((hours, _)) => hours > 0)
    .map(((hours, why)) => "not counted: {number(hours)} h {why}")
}

pub fn plan_text(order: Plan) -> Text {
  purpose = match order.target {
    :full => "to qualify"
    :conditional => "for conditional approval"
  }

  var lines: List<Text> = ["Plan {purpose}, as of {order.as_of}"]
  for test in order.tests { lines += [""] + test_plan_lines(test) }
  if not order.no_requirements.is_empty() {
    lines += ["", "No requirements: {order.no_requirements.join(", ")}"]
  }

  lines += ["", "Total: {number(order.unit_hours)} h"]
  lines.join("\n") + "\n"
}

fn test_plan_lines(test: TestPlan) -> List<Text> {
  heading = "{test.family}, {test.test}: {number(test.unit_hours)} h"
  [heading] + indented(test.jobs.map(job_line) + test.blockers.map(hold_line))
}

fn job_line(job: Job) -> Text {
  var design = "{job.model}, revision {job.revision}"
  if not job.fixes.is_empty() { design += " with {job.fixes.join(", ")}" }
  match job.unit {
    some(unit) => "{number(job.hours)} h more on {unit} ({design})"
    none => "{job.units.with_noun("new unit", "new units")} for {number(job.hours)} h ({design})"
  }
}

fn hold_line(hold: Hold) -> Text {
  until: Text = match (hold.finding, hold.fix) {
    (:unexplained, _) => "it's explained"
    (_, some(fix)) => "{fix} is taken"
    (_, none) => "a fix is named, taken and tested"
  }

  "failure {hold.failure} blocks {hold.models.join(", ")} until {until}"
}

fn number(hours: Hours) -> Text { hours.text().without_trailing_zeros().with_commas() }

fn indented(lines: [Text]) -> List<Text> { lines.map(line => "  {line}") }
