// Changes to a network's baselines. Each returns a new network with the same rows in the same
// order.
import ./decibels { ExactDb, ExactDbm, micro }
import ./edits
import ./light
import ./network { Baseline, Network, Refusal }
import ./plan { Plan }

// Makes baselines of the readings at this row and beyond it. One that fails its home stays as a
// reading, or the home would pass without it.
pub fn keep(plan: Plan, start: Size) -> Network {
  is_reached = edits.at_or_beyond(plan.network, start)
  var kept = plan.network
  for at, row in plan.network.rows {
    :dbm(measured) = row.reading else continue
    fails_home = row.part is :home and plan.budget.verdict(micro(measured)) is not :passes
    if fails_home or not is_reached[at] { continue }
    kept.set_baseline(at, Baseline { measured, expected: ExactDb.units(micro(measured)) })
    kept.clear_reading(at)
  }

  kept
}

// Forgets the baselines at this row and beyond it.
pub fn forget(take network: Network, start: Size) -> Network {
  for at, is_reached in edits.at_or_beyond(network, start) {
    if is_reached { network.set_baseline(at, none) }
  }

  network
}

// Takes the plan's network after a change to the road, and moves each baseline's expected light by
// as much as that changed its row's prediction.
pub fn follow_road(plan: Plan, take changed: Network) -> Network {
  before = light.trace_levels(plan.network, plan.budget, plan.stock)
  after = light.trace_levels(changed, plan.budget, plan.stock)
  for at, level in after {
    row = changed.rows[at]
    baseline = row.baseline else continue

    // A row that isn't found has been renamed, and that changes no light.
    was = plan.network.find(row.name) else continue
    expected = ExactDbm.of(ExactDb.units(baseline.expected.units + level - before[was]))
      else fail Refusal.light_out_of_range(row.name)
    changed.set_baseline(at, Baseline { ..baseline, expected })
  }

  changed
}
