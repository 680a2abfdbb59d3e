import random
import ./budget { Budget }
import ./decibels { Db, Dbm, micro }
import ./expectation
import ./helpers { Growth, grow, with_odd_baselines }
import ./network { Network, Reading }

// What a row loses to a fault at this spot, by following the names in the table.
fn lost_to(network: Network, fault: Spot, loss: MicroDb, row: Size) -> MicroDb {
  if fault == :cable(row) { return loss }
  feeder = helpers.position(network, network.rows[row].fed_by else return 0)
  if fault == :part(feeder) { loss } else { lost_to(network, fault, loss, feeder) }
}

// A receiver shows nothing below its lower limit.
fn received(level: MicroDb) -> Reading {
  if level < micro(Budget {}.lower_limit) { return :dark }
  :dbm(Dbm.of(Db.units(level / 1000)) else panic("it's within the receiver's range"))
}

fn expected_in(plan: Plan) -> List<MicroDb> {
  expectation.expected_light(plan.network, plan.survey().levels)
}

// The suspects once a receiver has been tried at each row but those that are `skipped`.
fn suspects_with(network: Network, planted: [(Spot, MicroDb)], skipped: u64) -> List<Suspect> {
  var rows = network.rows
  for row, level in expected_in(Plan { network }) {
    lost = planted.sum(((fault, loss)) => lost_to(network, fault, loss, row))
    if ((skipped >> (row % 64)) & 1) == 0 { rows[row].reading = received(level - lost) }
  }

  suspects_of(Plan { network: Network.of(rows) })
}

test "one fault of any size gives one suspect at most, which holds the fault" (
  steps: List<Growth>,
  pick: u8,
  is_in_part: Bool,
  size: u8,
  skipped: u64,
  seed: u64,
) {
  on_paper = grow(steps, fills_homes: true)
  network = each(on_paper, with_odd_baselines(on_paper, seed))
  at = pick % network.rows.size
  fault: Spot = if is_in_part { :part(at) } else { :cable(at) }
  loss = (2 + Int(size % 30)) * 1_000_000
  suspects = suspects_with(network, [(fault, loss)], skipped)
  expect suspects.size <= 1
  for suspect in suspects {
    expect suspect.stretch.has(fault) and (suspect.loss else loss) == loss
  }
}

test "a break beyond a fault is found just when a receiver would otherwise have had light" (
  steps: List<Growth>,
  pick: u8,
  size: u8,
) {
  network = grow(steps, fills_homes: true)
  cut = 1 + pick % (network.rows.size - 1)
  loss = (2 + Int(size % 28)) * 1_000_000
  suspects = suspects_with(network, [(:cable(0), loss), (:cable(cut), 200_000_000)], skipped: 0)
  levels = Plan { network }.survey().levels
  ends =
    suspects.filter(suspect => suspect.loss is none).filter_map(suspect => suspect.stretch.last())
  if received(levels[cut] - loss) is :dark {
    expect ends.is_empty()
    return
  }

  // If the fault has darkened the feeder's other branches, a break in the feeder looks the same.
  feeder = network.feeds[cut]?.row else panic("only the first row is an OLT")
  beside = List
    .filled_by(network.rows.size, row => row)
    .filter(row => row != cut and network.feeds[row]?.row == feeder)
  is_shared = beside.any(row => received(levels[row]) is not :dark)
    and beside.all(row => received(levels[row] - loss) is :dark)
  expect ends == [if is_shared { Spot.part(feeder) } else { Spot.cable(cut) }]
}

fn findings_of(plan: Plan) -> List<Finding> { gather(plan, expected_in(plan)) }

fn suspects_of(plan: Plan) -> List<Suspect> {
  findings_of(plan).filter_map(finding => if finding is :suspect(suspect) { suspect } else { none })
}

// Each row has no reading, a dark one, or one that's short by a number of half dB. The expected
// light is in whole thousandths, so readings often differ by exactly twice the tolerance.
fn with_odd_readings(network: Network, seed: u64) -> Plan {
  var rows = network.rows, rng = random.new(seed)
  for row, level in expected_in(Plan { network }) {
    if rng.chance(0.4) { continue }
    shown = Dbm.of(Db.units(level / 1000 - 500 * rng.between(-3, 24)))
    rows[row].reading = if shown is some(dbm) and rng.chance(0.75) { :dbm(dbm) } else { :dark }
  }

  budget = Budget {
    tolerance: Db.units(500 * rng.below(4)),
    lower_limit: Db.units(-500 * rng.below(55)),
  }

  Plan { network: Network.of(rows), budget }
}

// The rows whose readings disagree with a weak one at this row, by comparing it with each.
fn disagreeing(plan: Plan, levels: [MicroDb], row: Size) -> List<Int> {
  (rows, tolerance) = (plan.network.rows, micro(plan.budget.tolerance))
  near = match rows[row].reading {
    :dbm(shown) if levels[row] - micro(shown) > tolerance => levels[row] - micro(shown)
    :dark if levels[row] >= micro(plan.budget.lower_limit) =>
      levels[row] - micro(plan.budget.lower_limit)
    else => return []
  }

  List.filled_by(rows.size, other => other).filter(other => {
    :dbm(shown) = rows[other].reading else return false
    far = levels[other] - micro(shown)
    is_beyond = lost_to(plan.network, :part(row), 1, other) > 0
    is_beyond and (far <= tolerance or near - far > 2 * tolerance)
  })
}

test "a reading is listed just when one beyond it disagrees, and the others give the suspects" (
  steps: List<Growth>,
  seed: u64,
) {
  on_paper = grow(steps, fills_homes: true)
  plan = with_odd_readings(each(on_paper, with_odd_baselines(on_paper, ~seed)), seed)
  (found, levels) = (findings_of(plan), expected_in(plan))
  var trusted = copy plan.network.rows
  for row in 0..trusted.size {
    others = disagreeing(plan, levels, row)
    named = found.filter_map(finding => {
      if finding is :contradicted(listed, beyond) and listed == row { beyond } else { none }
    })

    expect named.size == min(others.size, 1) and named.all(beyond => others.has(beyond))
    if not others.is_empty() { trusted[row].reading = none }
  }

  expect suspects_of(plan) == suspects_of(Plan { ..plan, network: Network.of(trusted) })
}
