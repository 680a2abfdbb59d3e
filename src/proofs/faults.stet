// Why the suspects fit the readings.
part of faults

// Light meets the spots in this order.
spec fn order(spot: Spot) -> Int {
  match spot {
    :cable(row) => 2 * row
    :part(row) => 2 * row + 1
  }
}

// The spot that the light has just come through.
spec fn previous(network: Network, spot: Spot) -> Spot? {
  claim if result is some(earlier) { order(earlier) < order(spot) }

  match spot {
    :part(row) => :cable(row)
    :cable(row) => if network.feeds.get(row) is some(some(feed)) { :part(feed.row) } else { none }
  }
}

// The light at `spot` has come through `earlier`, or they're the same spot.
spec fn leads_to(network: Network, earlier: Spot, spot: Spot) -> Bool {
  decreases order(spot)

  earlier == spot or (previous(network, spot) is some(next) and leads_to(network, earlier, next))
}

// The evidence at each spot from this one on is counted in the evidence just before it, and a spot
// where two lots of evidence meet is a landmark.
spec fn is_passed_back(network: Network, evidence: Map<Spot, Evidence>, from: Int) -> Bool {
  every spot, here in evidence {
    if order(spot) >= from and previous(network, spot) is some(earlier) {
      evidence.get(earlier) is some(there)
        and there.least <= here.least
        and every other, _ in evidence {
          if order(other) >= from and other != spot and previous(network, other) == earlier {
            there.is_landmark
          }
        }
    }
  }
}

// Each reading from this row on is counted where its cable ends, which is a landmark.
spec fn has_readings(shortfalls: [MicroDb?], evidence: Map<Spot, Evidence>, from: Int) -> Bool {
  every row, shortfall in shortfalls {
    if row >= from and shortfall is some(found) {
      evidence.get(:cable(Size(row))) is some(here) and here.is_landmark and here.least <= found
    }
  }
}

// The evidence at each spot is the shortfall of some reading beyond it.
spec fn is_measured(
  network: Network,
  shortfalls: [MicroDb?],
  evidence: Map<Spot, Evidence>,
) -> Bool {
  every spot, here in evidence {
    any row, shortfall in shortfalls { shortfall == here.least and is_upstream(network, spot, row) }
  }
}

spec fn has_fault_on_way(network: Network, faults: Map<Spot, Fault>, spot: Spot) -> Bool {
  any fault, _ in faults { leads_to(network, fault, spot) }
}

// If this is a landmark with only weak readings beyond it, a fault lies on the way to it.
spec fn is_blamed(
  network: Network,
  evidence: Map<Spot, Evidence>,
  tolerance: Int,
  faults: Map<Spot, Fault>,
  spot: Spot,
) -> Bool {
  here = evidence.get(spot) else return true
  not here.is_landmark or here.least <= tolerance or has_fault_on_way(network, faults, spot)
}

// The stretch leads to `last`. Every reading beyond any of its spots is weak, and is dark unless
// it's beyond `last` too.
spec fn is_placed(
  network: Network,
  shortfalls: [MicroDb?],
  tolerance: Int,
  last: Spot,
  stretch: [Spot],
) -> Bool {
  stretch.has(last) and every spot in stretch {
    every row, shortfall in shortfalls {
      (if is_upstream(network, last, row) { is_upstream(network, spot, row) })
        and if shortfall is some(found) and is_upstream(network, spot, row) {
          found > tolerance and (is_upstream(network, last, row) or found == readings.total_loss)
        }
    }
  }
}

spec fn are_placed(
  network: Network,
  shortfalls: [MicroDb?],
  tolerance: Int,
  faults: Map<Spot, Fault>,
) -> Bool {
  every last, fault in faults {
    is_placed(network, shortfalls, tolerance, last, fault.stretch)
  }
}

spec fn is_faulted(network: Network, faults: Map<Spot, Fault>, row: Size) -> Bool {
  any last, _ in faults { is_upstream(network, last, row) }
}

// Each weak reading is beyond a fault, unless one that isn't weak lies beyond it.
spec fn cover_readings(
  network: Network,
  shortfalls: [MicroDb?],
  tolerance: Int,
  faults: Map<Spot, Fault>,
) -> Bool {
  every row, shortfall in shortfalls {
    shortfall is none
      or is_in_order(network, shortfalls, tolerance, row)
      or is_faulted(network, faults, row)
  }
}

// The breaks cover the readings that were left out, and the losses cover the rest.
proof fn cover_together(
  network: Network,
  shortfalls: [MicroDb?],
  uncut: [MicroDb?],
  tolerance: Int,
  breaks: Map<Spot, Fault>,
  losses: Map<Spot, Fault>,
  faults: Map<Spot, Fault>,
) {
  require uncut.size == shortfalls.size and every row, shortfall in uncut {
    shortfall == shortfalls[row] or (shortfall is none and is_faulted(network, breaks, row))
  }

  require cover_readings(network, uncut, tolerance, losses)
  require every spot, _ in breaks { faults.has(spot) }
  require every spot, _ in losses { faults.has(spot) }
  claim cover_readings(network, shortfalls, tolerance, faults)
}

// If the row has a reading, it's listed under each fault on its way.
spec fn lists_reading(
  network: Network,
  faults: Map<Spot, Fault>,
  shortfalls: [MicroDb?],
  beyond: Map<Spot, List<Size>>,
  row: Size,
) -> Bool {
  every fault, _ in faults {
    if shortfalls.get(row) is some(some(_)) and is_upstream(network, fault, row) {
      beyond.get(fault) is some(rows) and rows.has(row)
    }
  }
}

// One can walk back from `last` to `spot` and meet no landmark.
spec fn is_in_stretch(
  network: Network,
  evidence: Map<Spot, Evidence>,
  spot: Spot,
  last: Spot,
) -> Bool {
  decreases order(last)

  spot == last
    or (previous(network, last) is some(earlier)
      and evidence.get(earlier) is some(there)
      and not there.is_landmark
      and is_in_stretch(network, evidence, spot, earlier))
}

// The stretch has `last`, and only spots that are on the way to it, after the previous landmark.
spec fn is_stretch_to(
  network: Network,
  evidence: Map<Spot, Evidence>,
  last: Spot,
  stretch: [Spot],
) -> Bool {
  stretch.has(last)
    and (every row: Size {
      if is_upstream(network, last, row) {
        every spot in stretch { is_upstream(network, spot, row) }
      }
    })
    and every spot in stretch { is_in_stretch(network, evidence, spot, last) }
}

proof fn upstream_leads_to_cable(network: Network, spot: Spot, row: Size) {
  about is_upstream(network, spot, row)

  decreases row

  claim is_upstream(network, spot, row)
    == (row < network.rows.size and leads_to(network, spot, :cable(row)))

  if row < network.rows.size and network.feeds[row] is some(feed) {
    upstream_leads_to_cable(network, spot, feed.row)
  }
}

// Evidence is counted all the way back to the OLT.
proof fn least_is_least(
  network: Network,
  evidence: Map<Spot, Evidence>,
  earlier: Spot,
  spot: Spot,
) {
  require is_passed_back(network, evidence, from: 0)
  decreases order(spot)
  claim if leads_to(network, earlier, spot) and evidence.get(spot) is some(here) {
    evidence.get(earlier) is some(there) and there.least <= here.least
  }

  if previous(network, spot) is some(next) { least_is_least(network, evidence, earlier, next) }
}

// Only one way with readings goes on from a spot that isn't a landmark.
proof fn no_way_round(network: Network, evidence: Map<Spot, Evidence>, next: Spot, spot: Spot) {
  require is_passed_back(network, evidence, from: 0), evidence.has(next), evidence.has(spot)
  decreases order(spot)
  claim if previous(network, next) is some(earlier)
      and evidence.get(earlier) is some(there)
      and not there.is_landmark
      and leads_to(network, earlier, spot) {
    spot == earlier or leads_to(network, next, spot)
  }

  if previous(network, spot) is some(back) { no_way_round(network, evidence, next, back) }
}

// A reading beyond any spot of a stretch is beyond its last spot.
proof fn stretch_has_one_exit(
  network: Network,
  evidence: Map<Spot, Evidence>,
  spot: Spot,
  last: Spot,
  reading: Spot,
) {
  require is_passed_back(network, evidence, from: 0), evidence.has(last)
  require evidence.get(reading) is some(here) and here.is_landmark
  decreases order(last)
  claim if is_in_stretch(network, evidence, spot, last) and leads_to(network, spot, reading) {
    leads_to(network, last, reading)
  }

  if previous(network, last) is some(earlier) {
    stretch_has_one_exit(network, evidence, spot, earlier, reading)
    no_way_round(network, evidence, last, reading)
  }
}

// No reading beyond a spot falls short by less than its evidence says.
proof fn least_covers_readings(
  network: Network,
  shortfalls: [MicroDb?],
  evidence: Map<Spot, Evidence>,
  spot: Spot,
) {
  require shortfalls.size == network.rows.size
  require is_passed_back(network, evidence, from: 0), has_readings(shortfalls, evidence, from: 0)
  claim every row, shortfall in shortfalls {
    if shortfall is some(found) and is_upstream(network, spot, row) {
      evidence.get(spot) is some(here) and here.least <= found
    }
  } by {
    least_is_least(network, evidence, spot, :cable(row))
  }
}

// The same, for the rows that have a reading.
proof fn stretch_covers_readings(
  network: Network,
  shortfalls: [MicroDb?],
  evidence: Map<Spot, Evidence>,
  last: Spot,
) {
  require shortfalls.size == network.rows.size, evidence.has(last)
  require is_passed_back(network, evidence, from: 0), has_readings(shortfalls, evidence, from: 0)
  claim every spot: Spot {
    every row, shortfall in shortfalls {
      if shortfall is not none
          and is_in_stretch(network, evidence, spot, last)
          and is_upstream(network, spot, row) {
        is_upstream(network, last, row)
      }
    }
  } by {
    stretch_has_one_exit(network, evidence, spot, last, :cable(row))
  }
}

// Whatever comes before an upstream spot is upstream too.
proof fn step_back(network: Network, spot: Spot, row: Size) {
  about is_upstream(network, spot, row)

  decreases row

  claim if is_upstream(network, spot, row) and before(network, spot) is some(earlier) {
    is_upstream(network, earlier, row)
  }

  if row < network.rows.size and network.feeds[row] is some(feed) {
    step_back(network, spot, feed.row)
  }
}
