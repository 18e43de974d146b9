// The reasons to refuse a record. Guessing at what one meant could qualify a drive by mistake.

pub type Subject =
  | model
  | family
  | test
  | kind
  | change
  | revision
  | unit
  | equipment
  | run
  | failure

pub type Refusal =
  | bad_name(Subject)
  | unknown(Subject, Text)
  | duplicate(Subject, Text)
  | spelled_two_ways(Subject, name: Text, known: Text)
  | in_the_future
  | bad_capacity
  | bad_target
  | target_too_large
  | checkpoint_above_target
  | harmless_kind_has_test(Text)
  | change_has_two_kinds(Text)
  | revision_has_two_times(Text)
  | revisions_tie(Text, Text)
  | change_in_first_revision(Text)
  | not_required(Text)
  | ends_before_start
  | run_before_revision(Text)
  | runs_overlap(Text)
  | failure_before_run
  | failure_after_retest(failure: Text, retest: Text)
  | finding_before_failure
  | findings_tie
  | fix_needs_no_retest(fix: Text, test: Text)  // The fix doesn't affect the failed test.
  | fix_was_in_failed_unit(Text)
  | retired_twice(Text)
  | retired_in_the_future(Text)
  | run_after_retirement(run: Text, unit: Text)
  | former_serial_of_other_model(Text)
  | former_serial_of_two_units(Text)
  | former_serial_retired(Text)

Refusal is Shown {
  fn text(self) -> Text {
    match self {
      :bad_name(subject) => "the {subject.name} is blank, or has a control character"
      :unknown(subject, name) => "unknown {subject.name} \"{name}\""
      :duplicate(subject, name) => "{subject.name} \"{name}\" is listed twice"
      :spelled_two_ways(subject, name, known) =>
        "{subject.name} \"{name}\" was spelled \"{known}\" before"
      :in_the_future => "the time is in the future"
      :bad_capacity => "the capacity must be above 0"
      :bad_target => "a target needs both samples and hours, each above 0"
      :target_too_large => "samples times hours is too large to count"
      :checkpoint_above_target => "the conditional target asks for more than the full one"
      :harmless_kind_has_test(kind) => "kind \"{kind}\" has both a blank test and a named one"
      :change_has_two_kinds(change) => "change \"{change}\" already has another kind"
      :revision_has_two_times(name) => "revision \"{name}\" already has another time"
      :revisions_tie(one, other) => "revisions \"{one}\" and \"{other}\" have the same time"
      :change_in_first_revision(name) =>
        "\"{name}\" is the first revision, so no change leads to it"
      :not_required(test) => "the unit's family has no requirement for test \"{test}\""
      :ends_before_start => "the end is before the start"
      :run_before_revision(name) => "the run starts before revision \"{name}\" existed"
      :runs_overlap(other) => "the unit was already on this test then, in run \"{other}\""
      :failure_before_run => "the failure is before the start of its run"
      :failure_after_retest(failure, retest) =>
        "failure \"{failure}\" comes after the unit began this test again on another revision, "
          + "in run \"{retest}\""
      :finding_before_failure => "the finding is before its failure"
      :findings_tie => "the failure already has a finding at that time"
      :fix_needs_no_retest(fix, test) =>
        "\"{fix}\" can't be the fix, since it doesn't affect test \"{test}\""
      :fix_was_in_failed_unit(fix) =>
        "\"{fix}\" can't be the fix, since the unit that failed had it"
      :retired_twice(unit) => "unit \"{unit}\" is already retired"
      :retired_in_the_future(unit) => "the retirement of unit \"{unit}\" is in the future"
      :run_after_retirement(run, unit) => "run \"{run}\" ends after unit \"{unit}\" is retired"
      :former_serial_of_other_model(former) => "former serial \"{former}\" is of another model"
      :former_serial_of_two_units(former) => "two units have the former serial \"{former}\""
      :former_serial_retired(former) =>
        "\"{former}\" is a former serial, but a drive is retired under its newest one"
    }
  }
}
