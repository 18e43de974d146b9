// Writes a report for people to read.
import time
import ./audit { Audit }
import ./failures { Blocker }
import ./plan { Hours }
import ./report { ModelReport, Progress, Report, TestReport }

pub fn text(report: Report) -> Text {
  var lines: List<Text> = ["As of {time.Timestamp.of(report.as_of)}"]
  for model in report.models { lines += [""] + model_lines(model) }
  lines.join("\n") + "\n"
}

fn model_lines(model: ModelReport) -> List<Text> {
  status = model.status.name.replace("_", " ")
  var lines: List<Text> = ["{model.model}, revision {model.revision}: {status}"]
  if model.tests.is_empty() { lines.push("  its family has no requirements") }
  lines + indented(model.tests.flat_map(test_lines))
}

fn test_lines(test: TestReport) -> List<Text> {
  Progress { target, finished, .. } = test.full
  required = target.samples.with_noun("sample", "samples")
  var heading = "{test.test}: {finished.with_commas()} of {required} at {number(target.hours)} h"
  donors = test.audit.shared_from.join(", ")
  if not donors.is_empty() { heading += ", counting runs of {donors}" }

  var details = test.blockers.map(blocker_line)
  if test.conditional is some(early) { details += owed_lines("for conditional approval", early) }
  details += owed_lines("to qualify", test.full) + loss_lines(test.audit)
  [heading] + indented(details)
}

fn blocker_line(blocker: Blocker) -> Text {
  reason: Text = match (blocker.finding, blocker.fix) {
    (:unexplained, _) => "unexplained"
    (_, some(fix)) => "a defect, and this model hasn't taken {fix}"
    (_, none) => "a defect with no fix yet"
  }

  "blocked by failure {blocker.failure} of {blocker.unit} ({blocker.model}): {reason}"
}

fn owed_lines(purpose: Str, progress: Progress) -> List<Text> {
  owed = progress.owed_after_fix else progress.owed
  if owed.unit_hours == 0 { return [] }
  var jobs = owed.top_ups.map(top_up => "{number(top_up.hours)} h more on {top_up.unit}")
  if owed.new_units > 0 {
    units = owed.new_units.with_noun("more unit", "more units")
    jobs.push("{units} for {number(progress.target.hours)} h")
  }

  when = if progress.owed_after_fix is none { "" } else { " after the fix" }
  ["owed {purpose}{when}: {number(owed.unit_hours)} h"] + indented(jobs)
}

fn loss_lines(audit: Audit) -> List<Text> {
  changes = audit.invalidated_by.join(", ")
  losses: List<(Hours, Text)> = [
    (audit.hours_lost_to_changes, "on designs that differ by {changes}"),
    (audit.hours_lost_to_faults, "during equipment faults"),
    (audit.hours_lost_to_failures, "on units that failed"),
  ]

  losses
    .filter(((hours, _)) => hours > 0)
    .map(((hours, why)) => "not counted: {number(hours)} h {why}")
}

fn number(hours: Hours) -> Text { hours.text().without_trailing_zeros().with_commas() }

fn indented(lines: [Text]) -> List<Text> { lines.map(line => "  {line}") }
