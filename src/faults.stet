// Finds the stretches that would explain the weak readings.
//
// A fault dims every reading beyond it alike. So the most that can have been lost on the way to a
// spot is the least shortfall of any reading beyond it, and a fault lies wherever that amount rises
// by more than the tolerance. `locate` finds those.
//
// A dark reading gives no figure. It may come of a break, or of measured losses that leave too
// little light to see, and it helps to place only one of the two. `locate_apart` sees to that.
part proofs/faults

import ./budget { Budget }
import ./decibels { MicroDb, micro }
import ./network { Network }
import ./readings

// Light passes through a row's cable, is measured, and then passes through the row's part.
pub type Spot = cable(row: Size) | part(row: Size)

pub fn Spot.row_of(self) -> Size {
  match self {
    :cable(row) | :part(row) => row
  }
}

// The light that's measured at this row has come through that spot.
pub spec fn is_upstream(network: Network, spot: Spot, row: Size) -> Bool {
  decreases row

  if row >= network.rows.size { return false }
  if spot == :cable(row) { return true }
  feed = network.feeds[row] else return false
  spot == :part(feed.row) or is_upstream(network, spot, feed.row)
}

// A loss of light somewhere on a stretch. A Map of faults has each under its stretch's last spot.
pub data Fault {
  // The readings can't tell these spots apart. They're in the order that the light meets them.
  stretch: List<Spot>,
  // What's lost here, beyond what the faults upstream lose. At a break it's `readings.total_loss`,
  // as a dark reading's shortfall is.
  loss: MicroDb,
}

pub fn Fault.is_break(self) -> Bool { @loss == readings.total_loss }

// A fault, and the rows whose readings it explains.
pub data Suspect { fault: Fault, explains: List<Size> }

pub spec fn is_sound(network: Network, suspect: Suspect) -> Bool {
  not suspect.fault.stretch.is_empty() and every spot in suspect.fault.stretch {
    every row in suspect.explains { is_upstream(network, spot, row) }
  }
}

// It explains all the readings beyond its whole stretch, and each falls short by more than this.
// Any other reading beyond one of its spots is dark.
pub spec fn fits_readings(
  network: Network,
  shortfalls: [MicroDb?],
  tolerance: Int,
  suspect: Suspect,
) -> Bool {
  not suspect.explains.is_empty()
    and (every row in suspect.explains {
      row < shortfalls.size and shortfalls[row] is some(found) and found > tolerance
    })
    and (every row, shortfall in shortfalls {
      if shortfall is not none
          and every spot in suspect.fault.stretch { is_upstream(network, spot, row) } {
        suspect.explains.has(row)
      }
    })
    and every spot in suspect.fault.stretch {
      every row, shortfall in shortfalls {
        if shortfall is some(found) and is_upstream(network, spot, row) {
          suspect.explains.has(row) or found == readings.total_loss
        }
      }
    }
}

// The reading at this row, or one beyond it, falls short by no more than the tolerance.
pub spec fn is_in_order(
  network: Network,
  shortfalls: [MicroDb?],
  tolerance: Int,
  row: Size,
) -> Bool {
  any other, shortfall in shortfalls {
    shortfall is some(found) and found <= tolerance and is_upstream(network, :cable(row), other)
  }
}

// `levels` has each row's expected light, and `shortfalls` how far its reading is below that. A
// shortfall of none means that the row has no reading with a say.
pub fn find_suspects(
  network: Network,
  budget: Budget,
  levels: [MicroDb],
  shortfalls: [MicroDb?],
) -> List<Suspect> {
  require levels.size == network.rows.size, shortfalls.size == network.rows.size
  claim every suspect in result { is_sound(network, suspect) }
  claim every suspect in result {
    fits_readings(network, shortfalls, 1000 * budget.tolerance.units, suspect)
  }

  claim every row, shortfall in shortfalls {
    shortfall is none
      or is_in_order(network, shortfalls, 1000 * budget.tolerance.units, row)
      or any suspect in result { suspect.explains.has(row) }
  }

  faults = locate_apart(network, budget, levels, shortfalls)
  explained = readings_beyond(network, faults, shortfalls)
  var suspects = List<Suspect>()
  for last, fault in faults {
    explains =
      explained.get(last) else panic("a fault is placed only where there's a reading beyond")
    suspects.push(Suspect { fault, explains })
  }

  suspects.sorted_by(suspect => {
    first = suspect.fault.stretch[0]
    (first.row_of(), first is :part(_))
  })
}

// Returns the rows that have a reading beyond each fault, by walking back from each reading.
fn readings_beyond(
  network: Network,
  faults: Map<Spot, Fault>,
  shortfalls: [MicroDb?],
) -> Map<Spot, List<Size>> {
  require shortfalls.size == network.rows.size
  claim every spot, rows in result {
    every row in rows { is_upstream(network, spot, row) }
  }

  claim every _, rows in result {
    not rows.is_empty()
      and every row in rows { row < shortfalls.size and shortfalls[row] is not none }
  }

  claim every row in 0..shortfalls.size { lists_reading(network, faults, shortfalls, result, row) }

  var beyond = Map<Spot, List<Size>>()
  for row, shortfall in shortfalls {
    if shortfall is none { continue }
    var spot = Spot.cable(row)
    loop {
      invariant is_upstream(network, spot, row)
      invariant every done in 0..row { lists_reading(network, faults, shortfalls, beyond, done) }
      invariant every fault, _ in faults {
        if is_upstream(network, fault, row) {
          leads_to(network, fault, spot) or (beyond.get(fault) is some(rows) and rows.has(row))
        }
      }

      if faults.has(spot) { beyond.get_or_insert(spot, []).push(row) }
      spot = before(network, spot) else break
    }
  }

  beyond
}

// ## Which dark readings have a say

// Locates the breaks and the measured losses, each by just the readings that have a say in them.
// That takes up to three passes, since who has a say in one depends on where the other lies.
fn locate_apart(
  network: Network,
  budget: Budget,
  levels: [MicroDb],
  shortfalls: [MicroDb?],
) -> Map<Spot, Fault> {
  require levels.size == network.rows.size, shortfalls.size == network.rows.size
  claim are_placed(network, shortfalls, 1000 * budget.tolerance.units, result)
  claim cover_readings(network, shortfalls, 1000 * budget.tolerance.units, result)

  // The first pass finds how large each measured loss is and where its stretch begins, which no
  // dark reading affects. If it finds no break, every reading has a say in where those stretches
  // end too.
  by_all = locate(network, budget, levels, shortfalls)
  if by_all.all((_, fault) => not fault.is_break()) { return by_all }

  // The second places the breaks, without the darkness that those losses could explain.
  undimmed = without_dark(shortfalls, are_dimmed_out(network, budget, levels, by_all))
  var faults = locate(network, budget, levels, undimmed)
  faults.retain((_, fault) => fault.is_break())

  // The third places the measured losses, without the darkness that those breaks explain. That's
  // every reading beyond a break, and a fault ends only where there's a reading beyond. So none of
  // these has the same last spot as a break, and none takes a break's place in the Map.
  uncut = without_dark(shortfalls, are_beyond(network, faults))
  losses = locate(network, budget, levels, uncut)
  spec breaks = faults
  for last, fault in losses {
    invariant every spot, _ in breaks { faults.has(spot) }
    invariant every spot, _ in losses { _rest.has(spot) or faults.has(spot) }

    faults[last] = fault
  }

  proof cover_together(
    network,
    shortfalls,
    uncut,
    1000 * budget.tolerance.units,
    breaks,
    losses,
    faults,
  )
  faults
}

// Whether measured losses could explain darkness where this much light is expected. It's asked in
// two places, and neither can do the other's job:
// - `place_faults` asks it of all the readings beyond a spot, so as not to put a break where the
//   losses explain every one. It has to ask as it goes, since it's still finding those losses.
// - `are_dimmed_out` asks it of each reading, once the losses are known. One that they explain may
//   share a spot with one that they don't, and mustn't cut short the stretch of that one's break.
fn is_dimmed_out(expected: MicroDb, lost: MicroDb, lower_limit: MicroDb) -> Bool {
  lost > 0 and expected - lost < lower_limit
}

// Returns whether the measured losses among these faults could explain darkness at each row.
fn are_dimmed_out(
  network: Network,
  budget: Budget,
  levels: [MicroDb],
  faults: Map<Spot, Fault>,
) -> List<Bool> {
  lost = measured_losses(network, faults)
  List.filled_by(
    levels.size,
    row => is_dimmed_out(levels[row], lost[row], micro(budget.lower_limit)),
  )
}

// Returns what the faults on the way to each row lose, breaks apart.
fn measured_losses(network: Network, faults: Map<Spot, Fault>) -> List<MicroDb> {
  var lost = List<MicroDb>()
  for row, feed in network.feeds {
    earlier = if feed is some(outlet) {
      lost[outlet.row] + measured_loss_at(faults, :part(outlet.row))
    } else {
      0
    }

    lost.push(earlier + measured_loss_at(faults, :cable(row)))
  }

  lost
}

fn measured_loss_at(faults: Map<Spot, Fault>, last: Spot) -> MicroDb {
  if faults.get(last) is some(fault) and not fault.is_break() { fault.loss } else { 0 }
}

// Returns whether each row is beyond the whole stretch of one of these faults.
fn are_beyond(network: Network, faults: Map<Spot, Fault>) -> List<Bool> {
  claim result.size == network.rows.size
  claim every row, is_beyond in result {
    if is_beyond { is_faulted(network, faults, row) }
  }

  var beyond = List<Bool>()
  for row, feed in network.feeds {
    beyond.push(
      faults.has(:cable(row))
        or (feed is some(outlet) and (beyond[outlet.row] or faults.has(:part(outlet.row))))
    )
  }

  beyond
}

// Leaves out the dark readings at these rows.
fn without_dark(shortfalls: [MicroDb?], is_left_out: [Bool]) -> List<MicroDb?> {
  require is_left_out.size == shortfalls.size

  List<MicroDb?>.filled_by(shortfalls.size, row => {
    if is_left_out[row] and shortfalls[row] == readings.total_loss { none } else { shortfalls[row] }
  })
}

// ## One pass

// Locates the faults, giving every one of these readings a say.
fn locate(
  network: Network,
  budget: Budget,
  levels: [MicroDb],
  shortfalls: [MicroDb?],
) -> Map<Spot, Fault> {
  require levels.size == network.rows.size, shortfalls.size == network.rows.size
  claim are_placed(network, shortfalls, 1000 * budget.tolerance.units, result)
  claim cover_readings(network, shortfalls, 1000 * budget.tolerance.units, result)

  evidence = gather_evidence(network, levels, shortfalls)
  faults = place_faults(network, evidence, micro(budget.tolerance), micro(budget.lower_limit))
  prove every last, fault in faults {
    is_placed(network, shortfalls, 1000 * budget.tolerance.units, last, fault.stretch)
  } by {
    least_covers_readings(network, shortfalls, evidence, last)
    stretch_covers_readings(network, shortfalls, evidence, last)
  }

  faults
}

fn before(network: Network, spot: Spot) -> Spot? {
  match spot {
    :part(row) => :cable(row)
    :cable(row) => :part((try network.feeds[row]).row)
  }
}

// The least shortfall of the readings beyond a spot, and the most light that's expected at any of
// them. The spot is a landmark if it ends at a reading or if readings lie on several of its
// branches, since a fault just after it would look different.
data Evidence { least: MicroDb, brightest: MicroDb, is_landmark: Bool }

// Every reading is dark, as it would be anyway once this much has been lost on the way.
fn Evidence.is_darkened_by(self, lost: MicroDb, lower_limit: MicroDb) -> Bool {
  // A break is never hidden where a receiver would still have had light.
  claim if @brightest - lost >= lower_limit { not result }

  @least == readings.total_loss and is_dimmed_out(@brightest, lost, lower_limit)
}

// A spot with no reading beyond it is left out.
fn gather_evidence(
  network: Network,
  levels: [MicroDb],
  shortfalls: [MicroDb?],
) -> Map<Spot, Evidence> {
  require levels.size == network.rows.size, shortfalls.size == network.rows.size
  claim is_passed_back(network, result, from: 0) and has_readings(shortfalls, result, from: 0)
  claim is_measured(network, shortfalls, result)

  var evidence = Map<Spot, Evidence>()
  for row in reverse 0..network.rows.size {
    invariant is_passed_back(network, evidence, from: 2 * row)
    invariant has_readings(shortfalls, evidence, from: row)
    invariant is_measured(network, shortfalls, evidence)
    invariant every spot, _ in evidence { spot is :part(_) or spot.row_of() >= row }

    if shortfalls[row] is some(least) {
      evidence[:cable(row)] = Evidence { least, brightest: levels[row], is_landmark: true }
    }

    pass_back(edit evidence, network, :part(row))
    pass_back(edit evidence, network, :cable(row))
  }

  evidence
}

// What lies beyond a spot lies beyond the one before it too.
fn pass_back(edit evidence: Map<Spot, Evidence>, network: Network, spot: Spot) {
  claim if is_passed_back(network, old evidence, from: order(spot) + 1) {
    is_passed_back(network, evidence, from: order(spot))
  }

  here = evidence.get(spot) else return
  earlier = before(network, spot) else return
  evidence[earlier] = if evidence.get(earlier) is some(other) {
    Evidence {
      least: min(here.least, other.least),
      brightest: max(here.brightest, other.brightest),
      is_landmark: true,
    }
  } else {
    Evidence { ..here, is_landmark: false }
  }
}

// Walks out from the OLTs, and ends a fault at each landmark where more has been lost than the
// faults on the way account for.
fn place_faults(
  network: Network,
  evidence: Map<Spot, Evidence>,
  tolerance: MicroDb,
  lower_limit: MicroDb,
) -> Map<Spot, Fault> {
  proved require tolerance >= 0
  claim every spot, _ in result { evidence.get(spot) is some(here) and here.least > tolerance }
  claim every last, fault in result { is_stretch_to(network, evidence, last, fault.stretch) }
  claim every row in 0..network.rows.size {
    is_blamed(network, evidence, tolerance, result, :cable(row))
  }

  var faults = Map<Spot, Fault>(), blamed = Map<Spot, MicroDb>()
  for row in 0..network.rows.size {
    invariant every _, amount in blamed { amount >= 0 }
    invariant every done, amount in blamed {
      amount == 0 or has_fault_on_way(network, faults, done)
    }

    invariant every done in 0..row {
      is_blamed(network, evidence, tolerance, faults, :cable(done))
    }

    for index, spot in [Spot.cable(row), Spot.part(row)] {
      invariant every _, amount in blamed { amount >= 0 }
      invariant every done, amount in blamed {
        amount == 0 or has_fault_on_way(network, faults, done)
      }

      invariant every done in 0..row + index {
        done > row or is_blamed(network, evidence, tolerance, faults, :cable(done))
      }

      here = evidence.get(spot) else continue
      so_far = if before(network, spot) is some(earlier) { blamed[earlier] } else { 0 }
      is_fault = here.is_landmark
        and here.least - so_far > tolerance
        and not here.is_darkened_by(so_far, lower_limit)
      blamed[spot] = if is_fault { here.least } else { so_far }
      if is_fault {
        loss = if here.least == readings.total_loss { here.least } else { here.least - so_far }
        faults[spot] = Fault { stretch: stretch_to(network, evidence, spot), loss }
      }
    }
  }

  faults
}

// Returns the spots after the previous landmark, up to and including this one.
fn stretch_to(network: Network, evidence: Map<Spot, Evidence>, last: Spot) -> List<Spot> {
  claim is_stretch_to(network, evidence, last, result)

  var stretch: List<Spot> = [last], spot = last
  while before(network, spot) is some(earlier) and not evidence[earlier].is_landmark {
    invariant stretch.has(spot)
    invariant every other: Spot {
      if is_in_stretch(network, evidence, other, spot) {
        is_in_stretch(network, evidence, other, last)
      }
    }

    invariant every each_spot in stretch { is_in_stretch(network, evidence, each_spot, last) }
    invariant every row: Size {
      if is_upstream(network, last, row) {
        every each_spot in stretch { is_upstream(network, each_spot, row) }
      }
    }

    stretch.push(earlier)
    spot = earlier
  }

  stretch.reversed()
}
