import ./catalog { Catalog, Release }
import ./designs { Change }
import ./ledger { Ledger }
import ./requirements { Model, Requirement, Target }
import ./run_log { Run }

// Tests count time in hours from the start of 2026.
pub fn hour(count: Int) -> Moment { Moment.from_seconds(1_767_225_600 + count * 3600) }

pub fn release(id: Str, kind: Str, revision: Str, at: Int) -> Release {
  Release { change: Change { id, kind }, revision, at: hour(at) }
}

// One family of two capacities, at hour 1,000. The large one may use the small one's wear test.
pub fn sample_catalog() -> Catalog {
  var sample = Catalog(hour(1000))
  sample.add_model(Model { name: "small", family: "atlas", capacity_gb: 1000 }, "A")
  sample.add_model(Model { name: "large", family: "atlas", capacity_gb: 4000 }, "A")
  sample.add_requirement(Requirement {
    family: "atlas",
    test: "wear",
    full: Target { samples: 2, hours: 100 },
    conditional: Target { samples: 2, hours: 50 },
    sharing: :from_smaller,
  })

  sample.add_requirement(Requirement {
    family: "atlas",
    test: "shock",
    full: Target { samples: 1, hours: 10 },
    sharing: :family,
  })

  sample.add_impact("firmware", "wear")
  sample.add_impact("case", "shock")
  sample.add_impact("label", none)
  sample
}

// Units S1 to S3 are small and L1 to L3 are large. The equipment is an oven and a rack.
pub fn sample_ledger(take sample: Catalog) -> Ledger {
  var lab = Ledger(sample)
  for n in 1..=3 {
    lab.add_unit("S{n}", "small")
    lab.add_unit("L{n}", "large")
  }

  lab.add_equipment("oven")
  lab.add_equipment("rack")
  lab
}

// Returns a run in the oven, with an id such as "S1 wear 0".
pub fn run(unit: Str, test: Str, start: Int, end: Int, revision: Str = "A") -> Run {
  id = "{unit} {test} {start}"
  Run { id, unit, revision, test, equipment: "oven", start: hour(start), end: hour(end) }
}

const embedded_example = embed "../example/"

// Returns the text of each file in example/, by its name.
pub fn example_files() -> Map<Text, Text> {
  var files = Map<Text, Text>()
  for (name, contents) in embedded_example { files[name] = contents.utf8_lossy() }
  files
}
