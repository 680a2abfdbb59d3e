import random
import ./budget { Budget }
import ./decibels { Db, Dbm, micro }
import ./faults { Fault }
import ./helpers {
  Growth, expected_in, grow, is_beyond, with_baselines_only, with_mostly_weak_readings,
}
import ./network { Network, Reading }

// A receiver shows nothing below its lower limit.
fn received(level: MicroDb) -> Reading {
  if level < micro(Budget {}.lower_limit) { return :dark }
  :dbm(Dbm.of(Db.units(level / 1000)) else panic("it's within the receiver's range"))
}

// The plan once a receiver has been tried at each row but those that are `skipped`.
fn read_with(network: Network, planted: [(Spot, MicroDb)], skipped: u64) -> Plan {
  var rows = network.rows
  for row, level in expected_in(Plan { network }) {
    lost = planted.sum(((fault, loss)) => if is_beyond(network, fault, row) { loss } else { 0 })
    if ((skipped >> (row % 64)) & 1) == 0 { rows[row].reading = received(level - lost) }
  }

  Plan { network: Network.of(rows) }
}

const whole_loss = 200_000_000

test "one fault of any size gives one suspect at most, which holds the fault" (
  steps: List<Growth>,
  pick: u8,
  is_in_part: Bool,
  size: u8,
  skipped: u64,
  seed: u64,
) {
  on_paper = grow(steps, fills_homes: true)
  network = each(on_paper, with_baselines_only(on_paper, seed))
  at = pick % network.rows.size
  fault: Spot = if is_in_part { :part(at) } else { :cable(at) }
  loss = (2 + Int(size % 30)) * 1_000_000
  suspects = suspects_of(read_with(network, [(fault, loss)], skipped))
  expect suspects.size <= 1
  for suspect in suspects {
    expect suspect.fault.stretch.has(fault)
      and (suspect.fault.is_break() or suspect.fault.loss == loss)
  }
}

test "a break beyond a fault is found just when a receiver would otherwise have had light" (
  steps: List<Growth>,
  pick: u8,
  size: u8,
) {
  network = grow(steps, fills_homes: true)
  cut = 1 + pick % (network.rows.size - 1)
  loss = (2 + Int(size % 28)) * 1_000_000
  suspects =
    suspects_of(read_with(network, [(:cable(0), loss), (:cable(cut), whole_loss)], skipped: 0))
  levels = Plan { network }.survey().levels
  ends = breaks_in(suspects).filter_map(suspect => suspect.fault.stretch.last())
  if received(levels[cut] - loss) is :dark {
    expect ends.is_empty()
  } else {
    expect ends == [Spot.cable(cut)]
  }
}

fn any_spot(network: Network, edit rng: random.Rng) -> Spot {
  row = rng.below(network.rows.size)
  if rng.chance(0.5) { :cable(row) } else { :part(row) }
}

// Skips about three rows in four.
fn most_rows(edit rng: random.Rng) -> u64 { rng.next() | rng.next() }

fn losses_in(suspects: [Suspect]) -> List<Suspect> {
  suspects.filter(suspect => not suspect.fault.is_break())
}

fn breaks_in(suspects: [Suspect]) -> List<Suspect> {
  suspects.filter(suspect => suspect.fault.is_break())
}

test "a measured loss and a cut each get a stretch that holds them, unless they read alike" (
  seed: u64,
) {
  network = helpers.example().network
  var rng = random.new(seed)
  for _ in 0..20 {
    (fault, cut) = (any_spot(network, edit rng), any_spot(network, edit rng))
    loss = rng.between(2, 8) * 1_000_000
    plan = read_with(network, [(fault, loss), (cut, whole_loss)], most_rows(edit rng))
    suspects = suspects_of(plan)
    (losses, breaks) = (losses_in(suspects), breaks_in(suspects))
    if losses.is_empty() { continue }
    expect losses.size == 1 and breaks.size <= 1
    expect breaks.all(found => found.fault.stretch.has(cut))

    // Darkness from the cut is put down to the loss, if that could explain it and no break does.
    is_mistaken = any at, row in plan.network.rows {
      row.reading is :dark
        and is_beyond(network, cut, at)
        and not breaks.any(found => found.explains.has(at))
        and losses[0].explains.has(at)
    }

    if not is_mistaken { expect losses[0].fault.stretch.has(fault) }
  }
}

// The suspects once the dark readings at these rows are cleared.
fn suspects_without_dark(plan: Plan, is_cleared: fn(Size) -> Bool) -> List<Suspect> {
  var rows = plan.network.rows
  for at, edit row in rows {
    if row.reading is :dark and is_cleared(at) { row.reading = none }
  }

  suspects_of(Plan { ..plan, network: Network.of(rows) })
}

fn faults_of(suspects: [Suspect]) -> List<Fault> { suspects.map(suspect => suspect.fault) }

// Compares the suspects with those of fewer readings, by the rules in NOTES.md.
fn expect_darkness_to_count_once(plan: Plan) {
  (network, expected, suspects) = (plan.network, expected_in(plan), suspects_of(plan))
  (losses, breaks) = (losses_in(suspects), breaks_in(suspects))
  undimmed = suspects_without_dark(plan, row => {
    could_lose = losses.filter(found => is_beyond(network, found.fault.stretch[0], row))
    expected[row] - could_lose.sum(found => found.fault.loss) < micro(plan.budget.lower_limit)
  })

  expect faults_of(breaks) == faults_of(breaks_in(undimmed))

  uncut = suspects_without_dark(plan, row => breaks.any(found => found.explains.has(row)))
  expect faults_of(losses) == faults_of(uncut)

  lit = suspects_without_dark(plan, _ => true)
  expect losses.map(found => (found.fault.stretch[0], found.fault.loss))
    == lit.map(found => (found.fault.stretch[0], found.fault.loss))

  explained = suspects.flat_map(suspect => suspect.explains)
  for suspect in suspects {
    for row in explained {
      expect suspect.explains.has(row)
        == suspect.fault.stretch.all(spot => is_beyond(network, spot, row))
    }
  }
}

test "darkness that a loss could explain places no break, and what a break explains places no loss" (
  steps: List<Growth>,
  seed: u64,
) {
  set_time_limit(120s)
  on_paper = each(grow(steps, fills_homes: true), helpers.example().network)
  network = each(on_paper, with_baselines_only(on_paper, ~seed))
  expect_darkness_to_count_once(with_mostly_weak_readings(network, seed))

  var rng = random.new(seed), planted = List<(Spot, MicroDb)>()
  for _ in 0..3 {
    planted.push((any_spot(network, edit rng), rng.between(2, 8) * 1_000_000))
    planted.push((any_spot(network, edit rng), whole_loss))
    expect_darkness_to_count_once(read_with(network, planted, most_rows(edit rng)))
  }
}

fn findings_of(plan: Plan) -> List<Finding> { gather(plan, expected_in(plan)) }

fn suspects_of(plan: Plan) -> List<Suspect> {
  findings_of(plan).filter_map(finding => if finding is :suspect(suspect) { suspect } else { none })
}

// The rows whose readings disagree with a weak one at this row, by comparing it with each.
fn disagreeing(plan: Plan, levels: [MicroDb], row: Size) -> List<Int> {
  (rows, tolerance) = (plan.network.rows, micro(plan.budget.tolerance))
  near = match rows[row].reading {
    :dbm(shown) if levels[row] - micro(shown) > tolerance => levels[row] - micro(shown)
    :dark if levels[row] >= micro(plan.budget.lower_limit) =>
      levels[row] - micro(plan.budget.lower_limit)
    else => return []
  }

  List.filled_by(rows.size, other => other).filter(other => {
    :dbm(shown) = rows[other].reading else return false
    far = levels[other] - micro(shown)
    is_beyond(plan.network, :part(row), other) and (far <= tolerance or near - far > 2 * tolerance)
  })
}

test "a reading is listed just when one beyond it disagrees, and the others give the suspects" (
  steps: List<Growth>,
  seed: u64,
) {
  on_paper = grow(steps, fills_homes: true)
  plan = with_mostly_weak_readings(each(on_paper, with_baselines_only(on_paper, ~seed)), seed)
  (found, levels) = (findings_of(plan), expected_in(plan))
  var trusted = copy plan.network.rows
  for row in 0..trusted.size {
    others = disagreeing(plan, levels, row)
    named = found.filter_map(finding => {
      if finding is :contradicted(listed, beyond) and listed == row { beyond } else { none }
    })

    expect named.size == min(others.size, 1) and named.all(beyond => others.has(beyond))
    if not others.is_empty() { trusted[row].reading = none }
  }

  expect suspects_of(plan) == suspects_of(Plan { ..plan, network: Network.of(trusted) })
}
