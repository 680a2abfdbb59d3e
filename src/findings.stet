// What the field readings show: the suspect stretches, and then the readings that are in doubt.
import ./decibels { MicroDb }
import ./faults { Spot, Suspect }
import ./light
import ./plan { Plan }
import ./readings

pub type Finding =
  | suspect(Suspect)
  // The row's reading is weak, but one beyond it isn't, so no fault could cause it.
  | contradicted(row: Size)
  | too_strong(row: Size)

pub spec fn is_sound(plan: Plan, finding: Finding) -> Bool {
  :suspect(suspect) = finding else return true
  faults.is_sound(plan.network, suspect)
    and not suspect.explains.is_empty()
    and (every row in suspect.explains { reads_weak(plan, row) })
    and every spot in suspect.stretch { not is_cleared(plan, spot) }
}

spec fn reads_weak(plan: Plan, row: Size) -> Bool {
  row < plan.network.rows.size
    and readings.is_weak(plan.budget, plan.network.rows[row].reading, predicted(plan, row))
}

// A normal or strong reading lies beyond this spot.
spec fn is_cleared(plan: Plan, spot: Spot) -> Bool {
  any at, row in plan.network.rows {
    faults.is_upstream(plan.network, spot, at)
      and readings.is_normal_or_strong(plan.budget, row.reading, predicted(plan, at))
  }
}

spec fn predicted(plan: Plan, row: Int) -> Int {
  light.reaching(plan.network, plan.budget, plan.stock, row)
}

pub fn gather(plan: Plan, levels: [MicroDb]) -> List<Finding> {
  proved require levels.size == plan.network.rows.size
  proved require every at, level in levels { level == predicted(plan, at) }
  claim every finding in result { is_sound(plan, finding) }

  shortfalls = List.filled_by(plan.network.rows.size, at => {
    readings.shortfall(plan.budget, plan.network.rows[at].reading, levels[at])
  })

  var findings = List<Finding>(), explained = Set<Size>()
  for suspect in faults.find_suspects(plan.network, plan.budget, shortfalls) {
    explained.extend(suspect.explains)
    findings.push(:suspect(suspect))
  }

  for row, shortfall in shortfalls {
    match readings.compare(plan.budget, shortfall else continue) {
      :weak => if not explained.has(row) { findings.push(:contradicted(row)) }
      :strong => findings.push(:too_strong(row))
      :normal => {}
    }
  }

  findings
}

// The row at which to start looking.
pub fn Finding.first_row(self) -> Size {
  match self {
    :suspect(suspect) => suspect.stretch[0].row_of()
    :contradicted(row) | :too_strong(row) => row
  }
}
