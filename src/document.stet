// A plan together with all that's worked out from it, and its earlier versions.
import ./decibels { MicroDb }
import ./expectation
import ./findings { Finding }
import ./findings
import ./light
import ./light { Survey }
import ./plan { Plan }
import ./readings { Comparison }
import ./readings

// The interface copies its state at every key, so the large parts are frozen.
pub type Document {
  pub readonly plan: Frozen<Plan>,
  pub readonly survey: Frozen<Survey>,
  // What each row should read. It's the row's prediction unless there are baselines.
  pub readonly expected: Frozen<List<MicroDb>>,
  pub readonly findings: Frozen<List<Finding>>,
  // This goes up whenever the plan changes, even by an undo.
  pub readonly revision: Int = 0,
  past: List<Frozen<Plan>> = [],
  undone: List<Frozen<Plan>> = [],
}
  // The light that's shown is never out of date.
  claim @survey.levels.size == @plan.network.rows.size
  claim every at, level in @survey.levels {
    level == light.reaching(@plan.network, @plan.budget, @plan.stock, at)
  }
  claim @survey.summary.passing
    == light.passing_among(@plan.network, @plan.budget, @survey.levels, @survey.levels.size)
  claim light.counts_room(@plan.network, @plan.budget, @plan.stock, @survey.value)
  claim light.counts_homes(
    @plan.network, @plan.budget, @plan.stock, @survey.summary, @plan.network.rows.size,
  )
  claim @expected.size == @plan.network.rows.size
  claim @expected.value == expectation.expected_light(@plan.network, @survey.levels)
  // What's shown about the readings is true of this plan, and no odd reading is left out.
  claim every finding in @findings.value {
    findings.is_sound(@plan.value, @expected.value, finding)
  }
  claim findings.is_complete(@plan.value, @expected.value, @findings.value)
  // Saving goes by the revision, so a change that left it alone would be lost.
  claim every method {
    @revision >= old @revision and (@revision > old @revision or identical(@plan, old @plan))
  }

pub fn Document.new(take plan: Plan) -> Document {
  claim identical(result.plan.value, old plan)

  (survey, expected, found) = work_out(plan)
  Document { plan: Frozen.of(plan), survey, expected, findings: found }
}

// Returns the plan's survey, its expected light and its findings.
fn work_out(plan: Plan) -> (Frozen<Survey>, Frozen<List<MicroDb>>, Frozen<List<Finding>>) {
  survey = plan.survey()
  expected = expectation.expected_light(plan.network, survey.levels)
  found = findings.gather(plan, expected)
  (Frozen.of(survey), Frozen.of(expected), Frozen.of(found))
}

// How the row's reading compares with its expected light, if it has one that says anything.
pub fn Document.judge(self, row: Size) -> Comparison? {
  // A row that reads its baseline is normal, unless a change to the road has moved its light.
  claim if @plan.network.rows[row].baseline is some(baseline)
      and baseline.expected.units == 1000 * baseline.measured.units
      and @plan.network.rows[row].reading == :dbm(baseline.measured) {
    result is :normal
  }

  found = try readings.shortfall(@plan.budget, @plan.network.rows[row].reading, @expected[row])
  readings.compare(@plan.budget, found)
}

// Returns the plan that this one replaces.
fn Document.switch_to(edit self, take plan: Frozen<Plan>) -> Frozen<Plan> {
  (@survey, @expected, @findings) = work_out(plan.value)
  @revision += 1
  replace(edit @plan, plan)
}

pub fn Document.change(edit self, take plan: Plan) {
  claim @plan.value == old plan

  if plan == @plan.value { return }
  earlier = @switch_to(Frozen.of(plan))
  @past.push(earlier)
  @undone.clear()
}

// Returns false if there's nothing to undo.
pub fn Document.undo(edit self) -> Bool {
  later = @switch_to(@past.pop() else return false)
  @undone.push(later)
  true
}

pub fn Document.redo(edit self) -> Bool {
  earlier = @switch_to(@undone.pop() else return false)
  @past.push(earlier)
  true
}
