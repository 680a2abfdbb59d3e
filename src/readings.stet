// Compares a field reading with the light that was predicted for it.
import ./budget { Budget }
import ./decibels { MicroDb, micro }
import ./network { Reading }

// Stands for the loss of all of the light, as at a break. It's more than any real shortfall.
pub const total_loss: MicroDb = 1 << 60

// How far a reading is below its prediction. Darkness says nothing where a receiver wouldn't have
// seen the predicted light either.
pub fn shortfall(budget: Budget, reading: Reading?, predicted: MicroDb) -> MicroDb? {
  match try reading {
    :dbm(measured) => predicted - micro(measured)
    :dark => if predicted >= micro(budget.lower_limit) { total_loss } else { none }
  }
}

pub type Comparison = weak | normal | strong

pub fn compare(budget: Budget, shortfall_found: MicroDb) -> Comparison {
  tolerance = micro(budget.tolerance)
  if shortfall_found > tolerance {
    :weak
  } else if shortfall_found < -tolerance {
    :strong
  } else {
    :normal
  }
}
