import ./budget { Budget }
import ./decibels { Db, Dbm, micro }
import ./helpers { Growth, grow }
import ./network { Network, Reading }

// What a row loses to a fault at this spot, by following the names in the table.
fn lost_to(network: Network, fault: Spot, loss: MicroDb, row: Size) -> MicroDb {
  if fault == :cable(row) { return loss }
  feeder = helpers.position(network, network.rows[row].fed_by else return 0)
  if fault == :part(feeder) { loss } else { lost_to(network, fault, loss, feeder) }
}

// A receiver shows nothing below its lower limit.
fn received(level: MicroDb) -> Reading {
  if level < micro(Budget {}.lower_limit) { return :dark }
  :dbm(Dbm.of(Db.units(level / 1000)) else panic("it's within the receiver's range"))
}

// The suspects once a receiver has been tried at each row but those that are `skipped`.
fn suspects_with(network: Network, planted: [(Spot, MicroDb)], skipped: u64) -> List<Suspect> {
  var rows = network.rows
  for row, level in Plan { network }.survey().levels {
    lost = planted.sum(((fault, loss)) => lost_to(network, fault, loss, row))
    if ((skipped >> (row % 64)) & 1) == 0 { rows[row].reading = received(level - lost) }
  }

  plan = Plan { network: Network.of(rows) }
  gather(plan, plan.survey().levels).filter_map(finding => {
    if finding is :suspect(suspect) { suspect } else { none }
  })
}

test "one fault of any size gives one suspect at most, which holds the fault" (
  steps: List<Growth>,
  pick: u8,
  is_in_part: Bool,
  size: u8,
  skipped: u64,
) {
  network = grow(steps, fills_homes: true)
  at = pick % network.rows.size
  fault: Spot = if is_in_part { :part(at) } else { :cable(at) }
  loss = (2 + Int(size % 30)) * 1_000_000
  suspects = suspects_with(network, [(fault, loss)], skipped)
  expect suspects.size <= 1
  for suspect in suspects {
    expect suspect.stretch.has(fault) and (suspect.loss else loss) == loss
  }
}

test "a break beyond a fault is found just when a receiver would otherwise have had light" (
  steps: List<Growth>,
  pick: u8,
  size: u8,
) {
  network = grow(steps, fills_homes: true)
  cut = 1 + pick % (network.rows.size - 1)
  loss = (2 + Int(size % 28)) * 1_000_000
  suspects = suspects_with(network, [(:cable(0), loss), (:cable(cut), 200_000_000)], skipped: 0)
  levels = Plan { network }.survey().levels
  ends =
    suspects.filter(suspect => suspect.loss is none).filter_map(suspect => suspect.stretch.last())
  if received(levels[cut] - loss) is :dark {
    expect ends.is_empty()
    return
  }

  // If the fault has darkened the feeder's other branches, a break in the feeder looks the same.
  feeder = network.feeds[cut]?.row else panic("only the first row is an OLT")
  beside = List
    .filled_by(network.rows.size, row => row)
    .filter(row => row != cut and network.feeds[row]?.row == feeder)
  is_shared = beside.any(row => received(levels[row]) is not :dark)
    and beside.all(row => received(levels[row] - loss) is :dark)
  expect ends == [if is_shared { Spot.part(feeder) } else { Spot.cable(cut) }]
}
