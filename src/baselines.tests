import ./advice
import ./document { Document }
import ./helpers { marginal_plan, stock_of, with_baselines_only, with_readings_across_limits }

// A small plan that has some baselines already.
fn plan_with_readings_to_keep(seed: u64) -> Plan {
  plan = marginal_plan(seed)
  Plan {
    ..plan,
    network: with_readings_across_limits(with_baselines_only(plan.network, seed), seed),
  }
}

fn suggested_parts(plan: Plan) -> List<Text>? {
  (try advice.advise(plan).suggestion).rows.map(row => "{row.part} {row.leg}")
}

test "keeping changes no light, room or verdict" (seed: u64, pick: u8) {
  plan = plan_with_readings_to_keep(seed)
  kept = Plan { ..plan, network: keep(plan, pick % plan.network.rows.size) }
  expect kept.survey() == plan.survey()
}

test "forgetting changes no light or room, and passes just the homes that a baseline failed" (
  seed: u64,
  pick: u8,
) {
  plan = plan_with_readings_to_keep(seed)
  network = forget(plan.network, pick % plan.network.rows.size)
  var survey = plan.survey()
  for at, was in plan.network.rows {
    baseline = was.baseline else continue
    if was.part is not :home or was.reading is not none or network.rows[at] == was { continue }
    if plan.budget.spare(baseline.expected.units) < 0 <= plan.budget.spare(survey.levels[at]) {
      survey.summary.passing += 1
    }
  }

  expect Plan { ..plan, network }.survey() == survey
}

test "only a home's own baseline and measured light can change a suggestion" (seed: u64, pick: u8) {
  set_time_limit(120s)
  plan = plan_with_readings_to_keep(seed)
  start = pick % plan.network.rows.size
  var rows = each(keep(plan, start), forget(plan.network, start)).rows
  for at, was in plan.network.rows {
    // A home's first baseline protects it just as the reading that it was made from did.
    if was.part is :home and was.baseline is not none { rows[at] = was }
    if was.part is not :home or was.reading is :dark { rows[at].reading = none }
  }

  expect suggested_parts(Plan { ..plan, network: Network.of(rows) }) == suggested_parts(plan)
}

test "a reading that equals its baseline is normal, whatever is done to the paper" (
  seed: u64,
  budget: Budget,
) {
  plan = plan_with_readings_to_keep(seed)
  var rows = keep(plan, 0).rows, kept = List<Size>()
  for at, was in plan.network.rows {
    if rows[at].reading != was.reading { kept.push(at) }
    rows[at].reading = was.reading
  }

  document = Document.new(Plan { network: Network.of(rows), budget, stock: stock_of([]) })
  expect kept.all(at => document.judge(at) is :normal)
}
