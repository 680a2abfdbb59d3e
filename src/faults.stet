// Finds the stretches that would explain the weak readings.
//
// A fault dims every reading beyond it alike. So the most that can have been lost on the way to a
// spot is the least shortfall of any reading beyond it, and a fault lies wherever that amount rises
// by more than the tolerance.
import ./budget { Budget }
import ./decibels { MicroDb, micro }
import ./network { Network }
import ./readings

// Light passes through a row's cable, is measured, and then passes through the row's part.
pub type Spot = cable(row: Size) | part(row: Size)

pub fn Spot.row_of(self) -> Size {
  match self {
    :cable(row) | :part(row) => row
  }
}

// The light that's measured at this row has come through that spot.
pub spec fn is_upstream(network: Network, spot: Spot, row: Size) -> Bool {
  decreases row

  if row >= network.rows.size { return false }
  if spot == :cable(row) { return true }
  feed = network.feeds[row] else return false
  spot == :part(feed.row) or is_upstream(network, spot, feed.row)
}

pub data Suspect {
  // The readings can't tell these spots apart. They're in the order that the light meets them.
  stretch: List<Spot>,
  // What's lost here, beyond what the suspects upstream lose. None means all of the light.
  loss: MicroDb?,
  // The rows whose readings it explains.
  explains: List<Size>,
}

pub spec fn is_sound(network: Network, suspect: Suspect) -> Bool {
  not suspect.stretch.is_empty() and every spot in suspect.stretch {
    every row in suspect.explains { is_upstream(network, spot, row) }
  }
}

// `shortfalls` says how far each row's reading is below its prediction, if it has one.
pub fn find_suspects(network: Network, budget: Budget, shortfalls: [MicroDb?]) -> List<Suspect> {
  require shortfalls.size == network.rows.size
  claim every suspect in result { is_sound(network, suspect) }

  evidence = gather_evidence(network, shortfalls)
  faults = place_faults(network, evidence, micro(budget.tolerance))
  explained = readings_beyond(network, faults, shortfalls)
  var suspects = List<Suspect>()
  for last, loss in faults {
    explains =
      explained.get(last) else panic("a fault is placed only where there's a reading beyond")
    suspects.push(Suspect { stretch: stretch_to(network, evidence, last), loss, explains })
  }

  suspects
}

fn before(network: Network, spot: Spot) -> Spot? {
  match spot {
    :part(row) => :cable(row)
    :cable(row) => :part((try network.feeds[row]).row)
  }
}

// The least shortfall of the readings beyond a spot. The spot is a landmark if it ends at a reading
// or if readings lie on several of its branches, since a fault just after it would look different.
data Evidence { least: MicroDb, is_landmark: Bool }

// A spot with no reading beyond it is left out.
fn gather_evidence(network: Network, shortfalls: [MicroDb?]) -> Map<Spot, Evidence> {
  var evidence = Map<Spot, Evidence>()
  for row in reverse 0..network.rows.size {
    if shortfalls[row] is some(least) {
      evidence[:cable(row)] = Evidence { least, is_landmark: true }
    }

    for spot in [Spot.part(row), Spot.cable(row)] {
      least = evidence.get(spot)?.least else continue
      earlier = before(network, spot) else continue
      evidence[earlier] = if evidence.get(earlier) is some(other) {
        Evidence { least: min(least, other.least), is_landmark: true }
      } else {
        Evidence { least, is_landmark: false }
      }
    }
  }

  evidence
}

// Returns the landmark at which each suspect stretch ends, with its loss, in the table's order.
fn place_faults(
  network: Network,
  evidence: Map<Spot, Evidence>,
  tolerance: MicroDb,
) -> Map<Spot, MicroDb?> {
  var faults = Map<Spot, MicroDb?>(), blamed = Map<Spot, MicroDb>()
  for row in 0..network.rows.size {
    for spot in [Spot.cable(row), Spot.part(row)] {
      here = evidence.get(spot) else continue
      so_far = if before(network, spot) is some(earlier) { blamed[earlier] } else { 0 }
      is_fault = here.is_landmark and here.least - so_far > tolerance
      blamed[spot] = if is_fault { here.least } else { so_far }
      if is_fault {
        faults[spot] = if here.least == readings.total_loss { none } else { here.least - so_far }
      }
    }
  }

  faults
}

// Returns the rows that have a reading beyond each fault, by walking back from each reading.
fn readings_beyond(
  network: Network,
  faults: Map<Spot, MicroDb?>,
  shortfalls: [MicroDb?],
) -> Map<Spot, List<Size>> {
  require shortfalls.size == network.rows.size
  claim every spot, rows in result {
    every row in rows { is_upstream(network, spot, row) }
  }

  var beyond = Map<Spot, List<Size>>()
  for row, shortfall in shortfalls {
    if shortfall is none { continue }
    var spot = Spot.cable(row)
    loop {
      invariant is_upstream(network, spot, row)

      if faults.has(spot) { beyond.get_or_insert(spot, []).push(row) }
      proof step_back(network, spot, row)
      spot = before(network, spot) else break
    }
  }

  beyond
}

// Returns the spots after the previous landmark, up to and including this one.
fn stretch_to(network: Network, evidence: Map<Spot, Evidence>, last: Spot) -> List<Spot> {
  claim not result.is_empty()
  claim every row: Size {
    if is_upstream(network, last, row) {
      every spot in result { is_upstream(network, spot, row) }
    }
  }

  var stretch: List<Spot> = [last], spot = last
  while before(network, spot) is some(earlier) and not evidence[earlier].is_landmark {
    invariant stretch.has(spot)
    invariant every row: Size {
      if is_upstream(network, last, row) {
        every each_spot in stretch { is_upstream(network, each_spot, row) }
      }
    }

    prove every row: Size {
      if is_upstream(network, spot, row) { is_upstream(network, earlier, row) }
    } by {
      step_back(network, spot, row)
    }

    stretch.push(earlier)
    spot = earlier
  }

  stretch.reversed()
}

// Whatever comes before an upstream spot is upstream too.
proof fn step_back(network: Network, spot: Spot, row: Size) {
  decreases row
  claim if is_upstream(network, spot, row) and before(network, spot) is some(earlier) {
    is_upstream(network, earlier, row)
  }

  if row < network.rows.size and network.feeds[row] is some(feed) {
    step_back(network, spot, feed.row)
  }
}
