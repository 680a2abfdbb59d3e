// Compares a field reading with the light that's expected there.
import ./budget { Budget }
import ./decibels { MicroDb, micro }
import ./network { Reading }

// Stands for the loss of all of the light, as at a break. It's more than any real shortfall.
pub const total_loss: MicroDb = 1 << 60

// The meter showed less than was expected, by more than the tolerance. Or it showed nothing where a
// receiver should have had light.
pub spec fn is_weak(budget: Budget, reading: Reading?, expected: Int) -> Bool {
  match reading {
    :dbm(measured) => 1000 * (measured.units + budget.tolerance.units) < expected
    :dark => expected >= 1000 * budget.lower_limit.units
    none => false
  }
}

pub spec fn is_normal_or_strong(budget: Budget, reading: Reading?, expected: Int) -> Bool {
  reading is :dbm(measured) and 1000 * (measured.units + budget.tolerance.units) >= expected
}

pub spec fn is_strong(budget: Budget, reading: Reading?, expected: Int) -> Bool {
  reading is :dbm(measured) and 1000 * (measured.units - budget.tolerance.units) > expected
}

// How far a reading is below its expected light, at the least. A dark one is below the lower limit.
pub spec fn short_by(budget: Budget, reading: Reading?, expected: Int) -> Int {
  shown = if reading is :dbm(measured) { measured } else { budget.lower_limit }
  expected - 1000 * shown.units
}

// How far a reading is below its expected light. Darkness says nothing where a receiver wouldn't
// have seen the expected light either.
pub fn shortfall(budget: Budget, reading: Reading?, expected: MicroDb) -> MicroDb? {
  claim is_weak(budget, reading, expected)
    == (result is some(found) and found > 1000 * budget.tolerance.units)
  claim is_normal_or_strong(budget, reading, expected)
    == (result is some(found) and found <= 1000 * budget.tolerance.units)

  match try reading {
    :dbm(measured) => expected - micro(measured)
    :dark => if expected >= micro(budget.lower_limit) { total_loss } else { none }
  }
}

pub type Comparison = weak | normal | strong

pub fn compare(budget: Budget, shortfall_found: MicroDb) -> Comparison {
  tolerance = micro(budget.tolerance)
  if shortfall_found > tolerance {
    :weak
  } else if shortfall_found < -tolerance {
    :strong
  } else {
    :normal
  }
}

// Whether this reading is weak, though one beyond it falls short by too little for a fault to have
// caused that. Each may be off by the tolerance.
pub fn disagrees(
  budget: Budget,
  reading: Reading?,
  expected: MicroDb,
  shortfall_beyond: MicroDb,
) -> Bool {
  found = shortfall(budget, reading, expected) else return false
  if compare(budget, found) is not :weak { return false }

  at_least = if reading is :dark { expected - micro(budget.lower_limit) } else { found }
  compare(budget, shortfall_beyond) is not :weak
    or at_least - shortfall_beyond > 2 * micro(budget.tolerance)
}
