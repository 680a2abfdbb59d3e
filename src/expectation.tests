import ./helpers { Growth, grow, healthy_road, is_beyond, position, with_baselines_only }
import ./plan { Plan }

fn offset_at(plan: Plan, name: Str) -> MicroDb {
  (at, levels) = (position(plan.network, name), plan.survey().levels)
  expected_light(plan.network, levels)[at] - levels[at]
}

test "a row borrows the median of three or more baselines beyond it, and otherwise from its feeder" {
  plan = healthy_road()
  expect offset_at(plan, "Market box") == 2_045_000
  expect offset_at(plan, each("OLT", "Market", "School", "School box", "Mutua")) == 1_875_000
}

fn own_offset(network: Network, levels: [MicroDb], row: Size) -> MicroDb? {
  (try network.rows[row].baseline).expected.units - levels[row]
}

// The rule for borrowing as it's worded, one row at a time.
fn plain_offset(network: Network, levels: [MicroDb], row: Size) -> MicroDb {
  if own_offset(network, levels, row) is some(own) { return own }

  offsets = List
    .filled_by(levels.size, other => other)
    .filter(other => is_beyond(network, :part(row), other))
    .filter_map(other => own_offset(network, levels, other))
    .sorted()
  if offsets.size >= 3 {
    middle = offsets.size / 2
    return if offsets.size % 2 == 1 { offsets[middle] } else { offsets[middle - 1] }
  }

  plain_offset(network, levels, position(network, network.rows[row].fed_by else return 0))
}

test "every row's expected light is what the plain rule gives" (steps: List<Growth>, seed: u64) {
  network = with_baselines_only(grow(steps, fills_homes: true), seed)
  levels = Plan { network }.survey().levels
  expect expected_light(network, levels)
    == List.filled_by(levels.size, row => levels[row] + plain_offset(network, levels, row))
}

test "one OLT's road borrows nothing from another's" {
  rows = helpers.ordinary_road(2, "A") + healthy_road().network.rows + helpers.ordinary_road(2, "B")
  plan = Plan { network: Network.of(rows) }
  expect offset_at(plan, each("AT0", "ABox 2.5", "BT0", "BBox 1")) == 0
}
