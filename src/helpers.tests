import ./catalog { Catalog, Release }
import ./designs { Change }
import ./plan { Model, Requirement, Target }

// Tests count time in hours from the start of 2026.
pub fn hour(count: Int) -> Moment { Moment.from_seconds(1_767_225_600 + count * 3600) }

pub fn release(id: Str, kind: Str, revision: Str, at: Int) -> Release {
  Release { change: Change { id, kind }, revision, at: hour(at) }
}

// One family of two capacities, at hour 1,000. The large one may use the small one's wear test.
pub fn sample_catalog() -> Catalog {
  var sample = Catalog(hour(1000))
  sample.add_model(Model { name: "small", family: "atlas", capacity_gb: 1000 }, "A")
  sample.add_model(Model { name: "large", family: "atlas", capacity_gb: 4000 }, "A")
  sample.add_requirement(Requirement {
    family: "atlas",
    test: "wear",
    full: Target { samples: 2, hours: 100 },
    conditional: Target { samples: 2, hours: 50 },
    sharing: :from_smaller,
  })

  sample.add_requirement(Requirement {
    family: "atlas",
    test: "shock",
    full: Target { samples: 1, hours: 10 },
    sharing: :family,
  })

  sample.add_impact("firmware", "wear")
  sample.add_impact("case", "shock")
  sample.add_impact("label", none)
  sample
}
