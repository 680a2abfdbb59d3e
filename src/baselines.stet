// Changes to a network's baselines. Each returns a new network with the same rows in the same
// order.
import ./budget { Budget }
import ./decibels { ExactDb, ExactDbm, micro }
import ./homes
import ./light
import ./network { Baseline, Network, Refusal, Row }
import ./plan { Plan }

// Only their readings and baselines differ.
spec fn is_same_road(one: Network, other: Network) -> Bool {
  other.feeds == one.feeds and every at, row in one.rows {
    Row { ..other.rows[at], reading: row.reading, baseline: row.baseline } == row
  }
}

// So keeping or forgetting baselines changes no row's light, and no room.
pub proof fn light_ignores_baselines(plan: Plan, other: Network, at: Int) {
  require is_same_road(plan.network, other)
  decreases at
  claim light.reaching(other, plan.budget, plan.stock, at)
    == light.reaching(plan.network, plan.budget, plan.stock, at)
  claim light.room_at(other, plan.budget, plan.stock, at)
    == light.room_at(plan.network, plan.budget, plan.stock, at)

  if other.feeds.get(at) is some(some(feed)) { light_ignores_baselines(plan, other, feed.row) }
}

// `now` is what `was` becomes once its reading is kept, if that's one that may be.
spec fn is_kept(budget: Budget, was: Row, now: Row) -> Bool {
  :dbm(measured) = was.reading else return now == was
  if was.part is :home and not budget.accepts(1000 * measured.units) { return now == was }
  now.reading is none
    and now.baseline is some(baseline)
    and baseline.measured == measured
    and baseline.expected.units == 1000 * measured.units
}

// Makes baselines of the readings at this row and beyond it. One that fails its home stays as a
// reading, since that isn't a healthy road's light.
pub fn keep(plan: Plan, start: Size) -> Network {
  claim is_same_road(plan.network, result)
  claim every at, was in plan.network.rows {
    if plan.network.is_at_or_beyond(start, at) {
      is_kept(plan.budget, was, result.rows[at])
    } else {
      result.rows[at] == was
    }
  }

  // No home starts or stops passing, whatever its light.
  claim every at, was in plan.network.rows {
    was.part is not :home or every level: Int {
      homes.should_pass(plan.budget, level, result.rows[at].reading, result.rows[at].baseline)
        == homes.should_pass(plan.budget, level, was.reading, was.baseline)
    }
  }

  is_reached = plan.network.at_or_beyond(start)
  var kept = plan.network
  for at, row in plan.network.rows {
    :dbm(measured) = row.reading else continue
    fails_home = row.part is :home and plan.budget.verdict(micro(measured)) is not :passes
    if fails_home or not is_reached[at] { continue }
    kept.set_baseline(at, Baseline { measured, expected: ExactDb.units(micro(measured)) })
    kept.clear_reading(at)
  }

  kept
}

// Forgets the baselines at this row and beyond it.
pub fn forget(network: Network, start: Size) -> Network {
  claim is_same_road(network, result)
  claim every at, was in network.rows {
    result.rows[at]
      == if network.is_at_or_beyond(start, at) { Row { ..was, baseline: none } } else { was }
  }

  var remaining = network
  for at, is_reached in network.at_or_beyond(start) {
    if is_reached { remaining.set_baseline(at, none) }
  }

  remaining
}

// How much more light the row at `at` is predicted to get than the plan's row of that name.
spec fn gain(plan: Plan, changed: Network, at: Int) -> Int {
  row = changed.rows.get(at) else return 0
  was = plan.network.rows.find_where(other => other.name == row.name) else return 0
  light.reaching(changed, plan.budget, plan.stock, at)
    - light.reaching(plan.network, plan.budget, plan.stock, was)
}

// The rows are the same, except that the expected light of a baseline has moved by this much.
spec fn has_moved(was: Row, now: Row, amount: Int) -> Bool {
  before = was.baseline else return now == was
  Row { ..now, baseline: was.baseline } == was
    and now.baseline is some(after)
    and after.measured == before.measured
    and after.expected.units == before.expected.units + amount
}

// Takes the plan's network after a change to the road, and moves each baseline's expected light by
// as much as that changed its row's prediction.
pub fn follow_road(plan: Plan, changed: Network) -> Network {
  claim if succeeds {
    is_same_road(changed, result)
      and every at, row in changed.rows { has_moved(row, result.rows[at], gain(plan, changed, at)) }
  } else {
    any at, row in changed.rows {
      row.baseline is some(baseline)
        and (baseline.expected.units + gain(plan, changed, at)).abs() > 100_000_000_000 * 1_000_000
    }
  }

  before = light.trace_levels(plan.network, plan.budget, plan.stock)
  after = light.trace_levels(changed, plan.budget, plan.stock)
  var moved = changed
  for at, row in changed.rows {
    baseline = row.baseline else continue

    // A row that isn't found has been renamed, and that changes no light.
    was = plan.network.find(row.name) else continue
    expected = ExactDbm.of(ExactDb.units(baseline.expected.units + after[at] - before[was]))
      else fail Refusal.light_out_of_range(row.name)
    moved.set_baseline(at, Baseline { ..baseline, expected })
  }

  moved
}
