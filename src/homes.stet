// Decides whether a home passes.
import ./budget { Budget }
import ./decibels { MicroDb, micro }
import ./network { Reading }

// The last two are for a home that passes on paper, but whose own reading doesn't.
pub type Standing = passes | too_dim | too_bright | reads_dim | reads_bright

pub spec fn should_pass(budget: Budget, predicted: Int, reading: Reading?) -> Bool {
  budget.accepts(predicted) and match reading {
    none => true
    :dark => false
    :dbm(measured) => budget.accepts(measured.units * 1000)
  }
}

pub fn standing(budget: Budget, predicted: MicroDb, reading: Reading?) -> Standing {
  claim (result is :passes) == should_pass(budget, predicted, reading)

  match budget.verdict(predicted) {
    :too_dim => return :too_dim
    :too_bright => return :too_bright
    :passes => {}
  }

  :dbm(measured) = (reading else return :passes) else return :reads_dim
  match budget.verdict(micro(measured)) {
    :passes => :passes
    :too_dim => :reads_dim
    :too_bright => :reads_bright
  }
}

test "a home's own reading can fail it, but can't pass it" {
  budget = Budget {}
  expect standing(budget, micro(-20), each(none, :dbm(-24), :dbm(-11))) == :passes
  expect standing(budget, micro(-20), each(:dark, :dbm(-24.001))) == :reads_dim
  expect standing(budget, micro(-20), :dbm(-10.999)) == :reads_bright
  expect standing(budget, micro(-25), :dbm(-20)) == :too_dim
}
