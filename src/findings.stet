// What the field readings show: the suspect stretches, and then the readings that are in doubt.
// Readings are judged against `expected`, which has each row's expected light.
part proofs/findings

import ./decibels { MicroDb, micro }
import ./faults { Spot, Suspect }
import ./network { Network }
import ./plan { Plan }
import ./readings

pub type Finding =
  | suspect(Suspect)
  // The row's reading is weak, but no fault could give both it and the one at `beyond`.
  | contradicted(row: Size, beyond: Size)
  | too_strong(row: Size)

pub spec fn is_sound(plan: Plan, expected: [MicroDb], finding: Finding) -> Bool {
  match finding {
    :suspect(suspect) => faults.is_sound(plan.network, suspect)
      and not suspect.explains.is_empty()
      and (every row in suspect.explains {
        reads_weak(plan, expected, row) and not is_contradicted(plan, expected, row)
      })
      and every spot in suspect.fault.stretch { not is_cleared(plan, expected, spot) }
    :contradicted(row, beyond) => contradicts(plan, expected, beyond, row)
    :too_strong(row) => reads_strong(plan, expected, row)
  }
}

// Each weak reading is explained or listed to be measured again, and each strong one is listed.
pub spec fn is_complete(plan: Plan, expected: [MicroDb], found: [Finding]) -> Bool {
  every row in 0..plan.network.rows.size { is_listed(plan, expected, found, row) }
}

spec fn is_listed(plan: Plan, expected: [MicroDb], found: [Finding], row: Size) -> Bool {
  (not reads_weak(plan, expected, row) or is_doubted(found, row) or is_explained(found, row))
    and (not reads_strong(plan, expected, row) or found.has(:too_strong(row)))
}

spec fn is_doubted(found: [Finding], row: Size) -> Bool {
  any finding in found { finding is :contradicted(doubted, _) and doubted == row }
}

spec fn is_explained(found: [Finding], row: Size) -> Bool {
  any finding in found { finding is :suspect(suspect) and suspect.explains.has(row) }
}

spec fn reads_weak(plan: Plan, expected: [MicroDb], row: Size) -> Bool {
  row < min(plan.network.rows.size, expected.size)
    and readings.is_weak(plan.budget, plan.network.rows[row].reading, expected[row])
}

spec fn reads_strong(plan: Plan, expected: [MicroDb], row: Size) -> Bool {
  row < min(plan.network.rows.size, expected.size)
    and readings.is_strong(plan.budget, plan.network.rows[row].reading, expected[row])
}

// A normal or strong reading lies beyond this spot.
spec fn is_cleared(plan: Plan, expected: [MicroDb], spot: Spot) -> Bool {
  any at, row in plan.network.rows {
    at < expected.size
      and faults.is_upstream(plan.network, spot, at)
      and readings.is_normal_or_strong(plan.budget, row.reading, expected[at])
  }
}

// A fault would dim the reading beyond as much as the weak one at `row`, give or take the tolerance
// of each. But it's less weak than that, or isn't weak at all.
spec fn contradicts(plan: Plan, expected: [MicroDb], beyond: Size, row: Size) -> Bool {
  if not reads_weak(plan, expected, row) or beyond >= expected.size { return false }
  if not faults.is_upstream(plan.network, :cable(row), beyond) { return false }

  (budget, rows) = (plan.budget, plan.network.rows)
  tolerance = 1000 * budget.tolerance.units
  near = readings.short_by(budget, rows[row].reading, expected[row])
  far = readings.short_by(budget, rows[beyond].reading, expected[beyond])
  rows[beyond].reading is :dbm(_) and (far <= tolerance or near - far > 2 * tolerance)
}

spec fn is_contradicted(plan: Plan, expected: [MicroDb], row: Size) -> Bool {
  any beyond in 0..plan.network.rows.size { contradicts(plan, expected, beyond, row) }
}

pub fn gather(plan: Plan, expected: [MicroDb]) -> List<Finding> {
  proved require expected.size == plan.network.rows.size
  claim every finding in result { is_sound(plan, expected, finding) }
  claim is_complete(plan, expected, result)

  // A reading that's contradicted is no evidence for a suspect.
  contradictions = find_contradictions(plan, expected)
  shortfalls = List<MicroDb?>.filled_by(plan.network.rows.size, at => {
    if contradictions[at] is not none { return none }
    readings.shortfall(plan.budget, plan.network.rows[at].reading, expected[at])
  })

  prove describes(plan, expected, contradictions, shortfalls)
  suspects = faults.find_suspects(plan.network, plan.budget, expected, shortfalls)

  // What's known of the shortfalls carries over to the readings.
  prove every suspect in suspects { is_sound(plan, expected, :suspect(suspect)) }

  // A weak reading that isn't contradicted has no normal one beyond it, so a suspect explains it.
  prove every row in 0..shortfalls.size {
    if reads_weak(plan, expected, row) and contradictions[row] is none {
      any suspect in suspects { suspect.explains.has(row) }
    }
  }

  var findings = suspects.map(suspect => Finding.suspect(suspect))
  for row, shortfall in shortfalls {
    if contradictions[row] is some(beyond) {
      findings.push(:contradicted(row, beyond))
    } else if shortfall is some(found) and readings.compare(plan.budget, found) is :strong {
      findings.push(:too_strong(row))
    }
  }

  findings
}

// These shortfalls tell which readings are weak and not contradicted, and which are strong.
spec fn describes(
  plan: Plan,
  expected: [MicroDb],
  contradictions: [Size?],
  shortfalls: [MicroDb?],
) -> Bool {
  tolerance = 1000 * plan.budget.tolerance.units
  shortfalls.size == plan.network.rows.size
    and expected.size == shortfalls.size
    and contradictions.size == shortfalls.size
    and every at, row in plan.network.rows {
      (reads_weak(plan, expected, at) and contradictions[at] is none)
          == (shortfalls[at] is some(found) and found > tolerance)
        and reads_strong(plan, expected, at)
          == (shortfalls[at] is some(found) and found < -tolerance)
        and readings.is_normal_or_strong(plan.budget, row.reading, expected[at])
          == (shortfalls[at] is some(found) and found <= tolerance)
    }
}

// Returns, for each row whose reading is contradicted, the row beyond it that disagrees most.
fn find_contradictions(plan: Plan, expected: [MicroDb]) -> List<Size?> {
  proved require expected.size == plan.network.rows.size
  claim result.size == expected.size
  claim every row, found in result {
    if found is some(beyond) {
      contradicts(plan, expected, beyond, row)
    } else {
      not is_contradicted(plan, expected, row)
    }
  }

  // Darkness contradicts nothing, since any fault may be followed by a break.
  rows = plan.network.rows
  measured = List<MicroDb?>.filled_by(rows.size, at => {
    if rows[at].reading is :dbm(shown) { expected[at] - micro(shown) } else { none }
  })

  least = least_shortfalls(plan.network, measured)
  List<Size?>.filled_by(rows.size, at => {
    (beyond, shortfall) = try least[at]
    if readings.disagrees(plan.budget, rows[at].reading, expected[at], shortfall) {
      beyond
    } else {
      none
    }
  })
}

// Returns, for each row, the row at or beyond it that has the least shortfall, and that amount. Of
// those that tie, it's the first in the table that has none of the others beyond it.
fn least_shortfalls(network: Network, shortfalls: [MicroDb?]) -> List<(Size, MicroDb)?> {
  require shortfalls.size == network.rows.size
  claim result.size == shortfalls.size and are_measured(network, shortfalls, result)
  claim every row, found in result {
    every beyond, shortfall in shortfalls {
      if shortfall is some(amount) and faults.is_upstream(network, :cable(row), beyond) {
        is_at_most(found, amount)
      }
    }
  } by {
    least_reaches_back(network, result, row, beyond)
  }

  var least = List<(Size, MicroDb)?>.filled_by(shortfalls.size, row => (row, try shortfalls[row]))
  for row in reverse 0..shortfalls.size {
    invariant least.size == shortfalls.size and are_measured(network, shortfalls, least)
    invariant every at, shortfall in shortfalls {
      if shortfall is some(amount) { is_at_most(least[at], amount) }
    }

    // A row comes after its feeder, so it has heard from all its branches before its own turn.
    invariant reach_feeders(network, least, from: row)

    feed = network.feeds[row] else continue
    here = least[row] else continue
    if not (least[feed.row] is some(other) and other.1 < here.1) { least[feed.row] = here }
  }

  least
}

// The row at which to start looking.
pub fn Finding.first_row(self) -> Size {
  match self {
    :suspect(suspect) => suspect.fault.stretch[0].row_of()
    :contradicted(row, _) | :too_strong(row) => row
  }
}
