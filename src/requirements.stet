// What the quality team asks for: the models, their tests, and who may share credit with whom.

// Models of one family are capacities of the same product, and have the same requirements.
pub data Model { name: Text, family: Text, capacity_gb: Int }

// Which other models of its family a model may take credit from. A team would choose the capacity
// that has the hardest time in the test, such as the smallest for wear or the largest for heat.
pub type Sharing = own | from_larger | from_smaller | family

pub type Hours = Decimal(2)

// Each of `samples` different units has to survive `hours`.
pub data Target { samples: Int, hours: Hours } where samples > 0 and hours > 0

pub data Requirement {
  family: Text,
  test: Text,
  full: Target,
  conditional: Target? = none,  // This checkpoint is enough for conditional approval.
  sharing: Sharing = :own,
}

pub fn Sharing.allows(self, donor: Model, taker: Model) -> Bool {
  // A model's own runs count for it, and another family's never do.
  claim if donor == taker { result }
  claim if donor.family != taker.family { not result }

  // Within a family, credit flows only in the direction that the team chose.
  claim if donor != taker and donor.family == taker.family {
    result
      == (self == :family
        or (self == :from_larger and taker.capacity_gb < donor.capacity_gb)
        or (self == :from_smaller and taker.capacity_gb > donor.capacity_gb))
  }

  if donor == taker { return true }
  donor.family == taker.family and match self {
    :own => false
    :from_larger => donor.capacity_gb > taker.capacity_gb
    :from_smaller => donor.capacity_gb < taker.capacity_gb
    :family => true
  }
}

const micros_per_hundredth_hour = 36_000_000

// Adds up times, and then rounds down, so that a unit which is a second short of a target misses
// it.
pub fn total_hours<T>(items: [T], time: pure fn(T) -> Duration) -> Hours {
  claim result.units == items.sum(item => time(item).micros()) * 100 / 1h.micros()

  var micros: i128 = 0
  for item in items { micros += time(item).micros() }

  Hours.units(Int(micros / micros_per_hundredth_hour))
}
