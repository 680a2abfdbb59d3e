// What the field readings show: the suspect stretches, and then the readings that are in doubt.
import ./decibels { MicroDb }
import ./faults { Suspect }
import ./plan { Plan }
import ./readings

pub type Finding =
  | suspect(Suspect)
  // The row's reading is weak, but one beyond it isn't, so no fault could cause it.
  | contradicted(row: Size)
  | too_strong(row: Size)

pub spec fn is_sound(plan: Plan, finding: Finding) -> Bool {
  if finding is :suspect(suspect) { faults.is_sound(plan.network, suspect) } else { true }
}

pub fn gather(plan: Plan, levels: [MicroDb]) -> List<Finding> {
  claim every finding in result { is_sound(plan, finding) }

  shortfalls = List.filled_by(plan.network.rows.size, at => {
    readings.shortfall(plan.budget, plan.network.rows[at].reading, levels[at])
  })

  var findings = List<Finding>(), explained = Set<Size>()
  for suspect in faults.find_suspects(plan.network, plan.budget, shortfalls) {
    explained.extend(suspect.explains)
    findings.push(:suspect(suspect))
  }

  for row, shortfall in shortfalls {
    match readings.compare(plan.budget, shortfall else continue) {
      :weak => if not explained.has(row) { findings.push(:contradicted(row)) }
      :strong => findings.push(:too_strong(row))
      :normal => {}
    }
  }

  findings
}

// The row at which to start looking.
pub fn Finding.first_row(self) -> Size {
  match self {
    :suspect(suspect) => suspect.stretch[0].row_of()
    :contradicted(row) | :too_strong(row) => row
  }
}
