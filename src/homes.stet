// Decides whether a home passes.
import ./budget { Budget }
import ./decibels { Dbm, ExactDbm, MicroDb, micro }
import ./network { Baseline, Reading, Row }

pub type Standing =
  | passes
  | too_dim  // on paper
  | too_bright
  | reads_dim  // It passes on paper, but its own reading doesn't.
  | reads_bright
  | expected_dim  // It passes on paper and has no reading, but its baseline's expected light fails.
  | expected_bright

pub spec fn should_pass(
  budget: Budget,
  predicted: Int,
  reading: Reading?,
  baseline: Baseline?,
) -> Bool {
  budget.accepts(predicted) and match reading {
    none => if baseline is some(own) { budget.accepts(own.expected.units) } else { true }
    :dark => false
    :dbm(measured) => budget.accepts(measured.units * 1000)
  }
}

pub fn standing(
  budget: Budget,
  predicted: MicroDb,
  reading: Reading?,
  baseline: Baseline?,
) -> Standing {
  claim (result is :passes) == should_pass(budget, predicted, reading, baseline)

  // A baseline never makes a home pass, and fails one only if it has no reading.
  claim if result is :passes { should_pass(budget, predicted, reading, none) }
  claim if result is :expected_dim | :expected_bright {
    reading is none and should_pass(budget, predicted, reading, none)
  }

  // Whatever the margin, a home that passes unread isn't expected to get light that it can't use.
  claim if result is :passes and reading is none and baseline is some(own) {
    budget.lower_limit.units * 1000 <= own.expected.units <= budget.upper_limit.units * 1000
  }

  match budget.verdict(predicted) {
    :too_dim => return :too_dim
    :too_bright => return :too_bright
    :passes => {}
  }

  match reading {
    :dark => :reads_dim
    :dbm(measured) => match budget.verdict(micro(measured)) {
      :passes => :passes
      :too_dim => :reads_dim
      :too_bright => :reads_bright
    }
    none => match budget.verdict((baseline else return :passes).expected.units) {
      :passes => :passes
      :too_dim => :expected_dim
      :too_bright => :expected_bright
    }
  }
}

// The figures for a home's light that a suggestion mustn't harm: its prediction, its baseline's
// expected light and its reading. They all move alike when a splitter changes. Darkness gives none.
pub fn protected_levels(home: Row, predicted: MicroDb) -> [MicroDb?; 3] {
  claim result.has(predicted)
  claim if home.baseline is some(own) { result.has(own.expected.units) }
  claim if home.reading is :dbm(measured) { result.has(1000 * measured.units) }

  expected: MicroDb? = home.baseline?.expected.units
  read: MicroDb? = if home.reading is :dbm(measured) { micro(measured) } else { none }
  [predicted, expected, read]
}

test "a home's own reading can fail it, but can't pass it" {
  budget = Budget {}
  expect standing(budget, micro(-20), each(none, :dbm(-24), :dbm(-11)), none) == :passes
  expect standing(budget, micro(-20), each(:dark, :dbm(-24.001)), none) == :reads_dim
  expect standing(budget, micro(-20), :dbm(-10.999), none) == :reads_bright
  expect standing(budget, micro(-25), :dbm(-20), none) == :too_dim
}

test "a home can fail on its baseline's expected light, but not on what was measured" {
  (budget, measured) = (Budget {}, each(Dbm(-30), Dbm(-20)))
  (expected, on_expected): (ExactDbm, Standing) = each(
    (-24.000001, :expected_dim),
    (-24, :passes),
    (-11, :passes),
    (-10.999999, :expected_bright),
  )
  baseline = Baseline { measured, expected }
  expect standing(budget, micro(-20), none, baseline) == on_expected
  expect standing(budget, micro(-25), none, baseline) == :too_dim
  expect standing(budget, micro(-10), none, baseline) == :too_bright
}

test "a baseline doesn't count while the home has a reading" (
  predicted: Dbm,
  reading: Reading,
  baseline: Baseline,
) {
  level = each(micro(predicted), micro(-20))
  expect standing(Budget {}, level, reading, baseline) == standing(Budget {}, level, reading, none)
}
