// Changes to a network's baselines. Each returns a new network with the same rows in the same
// order.
import ./decibels { ExactDb, ExactDbm }
import ./light
import ./network { Baseline, Network, Refusal }
import ./plan { Plan }

// Takes the plan's network after a change to the road, and moves each baseline's expected light by
// as much as that changed its row's prediction.
pub fn follow_road(plan: Plan, take changed: Network) -> Network {
  before = light.trace_levels(plan.network, plan.budget, plan.stock)
  after = light.trace_levels(changed, plan.budget, plan.stock)
  for at, level in after {
    row = changed.rows[at]
    baseline = row.baseline else continue

    // A row that isn't found has been renamed, and that changes no light.
    was = plan.network.find(row.name) else continue
    expected = ExactDbm.of(ExactDb.units(baseline.expected.units + level - before[was]))
      else fail Refusal.light_out_of_range(row.name)
    changed.set_baseline(at, Baseline { ..baseline, expected })
  }

  changed
}
