// Reads the team's CSV files into a Ledger.
import csv
import ./catalog { Catalog, Release }
import ./designs { Change }
import ./downtime { Outage }
import ./failures { Finding }
import ./ledger { Ledger }
import ./refusals { Refusal }
import ./requirements { Hours, Model, Requirement, Sharing, Target }
import ./reworks { Rework, Reworks }
import ./rows { Columns, each_row }
import ./run_log { Run }

// The files are read in the order of these tables, since a record may name those of earlier files.
table CatalogSheet | file: Str {
  models           | "models.csv"
  requirements     | "requirements.csv"
  impacts          | "impacts.csv"
  changes          | "changes.csv"
}

table LogSheet   | file: Str            | is_optional: Bool {
  units          | "units.csv"          | false
  equipment      | "equipment.csv"      | false
  runs           | "runs.csv"           | false
  faults         | "faults.csv"         | false
  failures       | "failures.csv"       | false
  investigations | "investigations.csv" | false
  retirements    | "retirements.csv"    | true
}

pub const file_names: List<Text> =
  CatalogSheet.all.map(sheet => "{sheet.file}") + LogSheet.all.map(sheet => "{sheet.file}")

pub data BadSheet { file: Text, problem: Text }

BadSheet is Shown {
  fn text(self) -> Text { "{@file}: {@problem}" }
}

data ModelRow is csv.Csv { model: Text, family: Text, capacity_gb: Int, first_revision: Text }
data ImpactRow is csv.Csv { kind: Text, test: Text? }
data ChangeRow is csv.Csv { change: Text, kind: Text, model: Text, revision: Text, time: Moment }
data UnitRow is csv.Csv { unit: Text, model: Text, former_serial: Text? }
data EquipmentRow is csv.Csv { equipment: Text }
data FaultRow is csv.Csv { equipment: Text, start: Moment, end: Moment? }
data FailureRow is csv.Csv { failure: Text, run: Text, time: Moment }
data RetirementRow is csv.Csv { unit: Text, time: Moment }
data InvestigationRow is csv.Csv { failure: Text, time: Moment, finding: Finding, fix: Text? }

data RequirementRow is csv.Csv {
  family: Text,
  test: Text,
  samples: Int,
  hours: Hours,
  conditional_samples: Int?,
  conditional_hours: Hours?,
  sharing: Sharing,
}

// `read_file` is given one of `file_names`, and returns that file's text. `has_file` is asked first
// if the file is optional.
pub fn load<E>(
  now: Moment,
  read_file: fn(Str) -> Text fails E,
  has_file: fn(Str) -> Bool fails E,
) -> Ledger {
  var catalog = Catalog(now)
  for sheet in CatalogSheet.all {
    text = read_file(sheet.file)
    sheet.add_to(edit catalog, text) catch e { fail BadSheet { file: sheet.file, problem: "{e}" } }
  }

  var lab = Ledger(catalog)
  for sheet in LogSheet.all {
    if sheet.is_optional and not has_file(sheet.file) { continue }
    text = read_file(sheet.file)
    sheet.add_to(edit lab, text) catch e { fail BadSheet { file: sheet.file, problem: "{e}" } }
  }

  lab
}

fn CatalogSheet.add_to(self, edit catalog: Catalog, text: Str) {
  match self {
    :models => each_row<ModelRow>(text, (row, _) => {
      model = Model { name: row.model, family: row.family, capacity_gb: row.capacity_gb }
      catalog.add_model(model, row.first_revision)
    })
    :requirements => each_row<RequirementRow>(
      text,
      Columns { two_decimals: ["hours", "conditional_hours"] },
      (row, _) => catalog.add_requirement(row.requirement()),
    )
    :impacts => each_row<ImpactRow>(text, (row, _) => catalog.add_impact(row.kind, row.test))
    :changes => each_row<ChangeRow>(text, (row, _) => {
      change = Change { id: row.change, kind: row.kind }
      catalog.add_release(row.model, Release { change, revision: row.revision, at: row.time })
    })
  }
}

fn LogSheet.add_to(self, edit lab: Ledger, text: Str) {
  match self {
    :units => add_units(edit lab, text)
    :equipment => each_row<EquipmentRow>(text, (row, _) => lab.add_equipment(row.equipment))
    :runs => each_row<Run>(text, (run, _) => lab.add_run(run))
    :faults => each_row<FaultRow>(text, (row, _) => {
      lab.add_fault(row.equipment, Outage { start: row.start, end: row.end })
    })
    :failures =>
      each_row<FailureRow>(text, (row, _) => lab.add_failure(row.failure, row.run, row.time))
    :investigations => each_row<InvestigationRow>(text, (row, _) => {
      lab.add_investigation(row.failure, row.time, row.finding, row.fix)
    })
    :retirements =>
      each_row<RetirementRow>(text, (row, _) => lab.add_retirement(row.unit, row.time))
  }
}

fn add_units(edit lab: Ledger, text: Str) {
  var reworks = Reworks()
  each_row<UnitRow>(text, Columns { optional: ["former_serial"] }, (row, line) => {
    UnitRow { unit, model, .. } = row
    match row.former_serial {
      none => lab.add_unit(unit, model)
      some(former_serial) => reworks.hold(Rework { unit, model, former_serial, line })
    }
  })

  reworks.add_to(edit lab)
}

fn RequirementRow.requirement(self) -> Requirement {
  conditional: Target? = match (@conditional_samples, @conditional_hours) {
    (some(samples), some(hours)) => checked_target(samples, hours)
    (none, none) => none
    else => fail Refusal.bad_target
  }

  full = checked_target(@samples, @hours)
  Requirement { family: @family, test: @test, full, conditional, sharing: @sharing }
}

fn checked_target(samples: Int, hours: Hours) -> Target {
  if samples <= 0 or hours <= 0 { fail Refusal.bad_target }
  Target { samples, hours }
}
