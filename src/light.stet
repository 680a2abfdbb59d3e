// Follows the light from each OLT to every row.
part proofs/room

import ./budget { Budget }
import ./decibels { MicroDb, micro }
import ./homes
import ./network { Cable, Network, Outlet, branches }
import ./parts { Leg, outputs }
import ./stock { Stock }

// The light that reaches a row: what was launched, less every loss on the way.
pub spec fn reaching(network: Network, budget: Budget, stock: Stock, at: Int) -> Int {
  decreases at

  if not 0 <= at < network.rows.size { return 0 }
  lost = lost_in(budget, network.rows[at].cable)
  feed = network.feeds[at] else return 1000 * budget.launch.units - lost
  reaching(network, budget, stock, feed.row)
    - 1000 * stock.datasheet_loss(network.rows[feed.row].part, feed.leg).units
    - lost
}

spec fn lost_in(budget: Budget, cable: Cable) -> Int {
  cable.meters * budget.loss_per_km.units
    + 1000 * cable.splices * budget.splice_loss.units
    + 1000 * cable.connectors * budget.connector_loss.units
}

// Returns the light at the end of each row's cable, where it enters that row's part.
pub fn trace_levels(network: Network, budget: Budget, stock: Stock) -> List<MicroDb> {
  claim result.size == network.rows.size
  claim every at, level in result { level == reaching(network, budget, stock, at) }

  var levels = List<MicroDb>()
  for at, row in network.rows {
    sent = if network.feeds[at] is some(outlet) {
      leaving(network, stock, levels, outlet)
    } else {
      micro(budget.launch)
    }

    levels.push(sent - budget.cable_loss(row.cable))
  }

  levels
}

// The light at each output on one leg of a row.
pub fn leaving(network: Network, stock: Stock, levels: [MicroDb], outlet: Outlet) -> MicroDb {
  levels[outlet.row] - stock.loss(network.rows[outlet.row].part, outlet.leg)
}

// The outputs on this leg that feed nothing, if a home on the usual cable would pass there.
spec fn room_on(network: Network, budget: Budget, stock: Stock, outlet: Outlet) -> Int {
  part = network.rows.get(outlet.row)?.part else return 0
  at_home = reaching(network, budget, stock, outlet.row)
    - 1000 * stock.datasheet_loss(part, outlet.leg).units
    - lost_in(budget, budget.drop)
  if budget.accepts(at_home) {
    outputs(part, outlet.leg) - branches(network.feeds, outlet)
  } else {
    0
  }
}

// The room on the row's own part.
pub spec fn room_at(network: Network, budget: Budget, stock: Stock, at: Int) -> Int {
  row = Size.of(at) else return 0
  room_on(network, budget, stock, Outlet { row, leg: :main })
    + room_on(network, budget, stock, Outlet { row, leg: :tap })
}

// The room at `start` and at all that it feeds, among the first `count` rows.
pub spec fn room_from(
  network: Network,
  budget: Budget,
  stock: Stock,
  start: Int,
  count: Int,
) -> Int {
  range_list(0, count).sum(at => if network.is_at_or_beyond(start, at) {
    room_at(network, budget, stock, at)
  } else {
    0
  })
}

// Counts, for each row, the free outputs at or beyond it where a new home would pass.
pub fn room(network: Network, budget: Budget, stock: Stock, levels: [MicroDb]) -> List<Size> {
  proved require levels.size == network.rows.size
  proved require every at, level in levels { level == reaching(network, budget, stock, at) }
  claim result.size == network.rows.size
  claim every at, count in result {
    count == room_from(network, budget, stock, at, network.rows.size)
  }

  var counts = List<Size>.filled(network.rows.size, 0)
  for row in reverse 0..network.rows.size {
    // Each row that's done has handed its room, and all that it was handed, to its feeder.
    invariant every at, count in counts {
      count == handed_to(network, budget, stock, at, row, network.rows.size)
    }

    counts[row] += own_room(network, budget, stock, levels, row)
    if network.feeds[row] is some(feed) { counts[feed.row] += counts[row] }
    prove every at, count in counts {
      count == handed_to(network, budget, stock, at, row, network.rows.size)
    } by {
      one_more_is_handed(network, budget, stock, at, row, network.rows.size)
    }
  }

  prove every at, count in counts {
    count == room_from(network, budget, stock, at, network.rows.size)
  } by {
    all_is_handed(network, budget, stock, at, network.rows.size)
  }

  counts
}

fn own_room(network: Network, budget: Budget, stock: Stock, levels: [MicroDb], row: Size) -> Size {
  claim if levels.get(row) == reaching(network, budget, stock, row) {
    result == room_at(network, budget, stock, row)
  }

  var count = 0
  for leg in [Leg.main, Leg.tap] {
    outlet = Outlet { row, leg }
    at_home = leaving(network, stock, levels, outlet) - budget.cable_loss(budget.drop)
    if budget.verdict(at_home) is :passes { count += network.free_outputs(outlet) }
  }

  count
}

pub data Summary {
  homes: Size = 0,
  passing: Size = 0,
  // The homes whose predicted light is out of bounds. Others may fail by a reading or a baseline.
  failing_on_paper: Size = 0,
  room: Size = 0,
  // The row of the home that has the least to spare on paper, and that amount.
  tightest: (Size, MicroDb)? = none,
}

pub data Survey { levels: List<MicroDb>, room: List<Size>, summary: Summary }

// How many of the first `count` rows are homes that pass.
pub spec fn passing_among(network: Network, budget: Budget, levels: [MicroDb], count: Int) -> Int {
  decreases count

  row = network.rows.get(count - 1) else return 0
  level = levels.get(count - 1) else return 0
  passes = row.part is :home and homes.should_pass(budget, level, row.reading, row.baseline)
  passing_among(network, budget, levels, count - 1) + (if passes { 1 } else { 0 })
}

// Each row has the room at and beyond it, and the summary has all that there is.
pub spec fn counts_room(network: Network, budget: Budget, stock: Stock, found: Survey) -> Bool {
  size = network.rows.size
  found.room.size == size
    and (every at, count in found.room { count == room_from(network, budget, stock, at, size) })
    and found.summary.room == range_list(0, size).sum(at => room_at(network, budget, stock, at))
}

// How many of the first `count` rows are homes whose predicted light passes.
pub spec fn passing_on_paper(network: Network, budget: Budget, stock: Stock, count: Int) -> Int {
  range_list(0, count).count(
    at => network.rows.get(at)?.part == :home
      and budget.accepts(reaching(network, budget, stock, at))
  )
}

// The summary counts every home, and those that fail on paper, and names one with the least to
// spare.
pub spec fn counts_homes(
  network: Network,
  budget: Budget,
  stock: Stock,
  summary: Summary,
  count: Int,
) -> Bool {
  summary.homes == range_list(0, count).count(at => network.rows.get(at)?.part == :home)
    and summary.homes - summary.failing_on_paper == passing_on_paper(network, budget, stock, count)
    and (if summary.tightest is some((at, least)) {
      spare_at(network, budget, stock, at) == least
    } else {
      true
    })
    and every at in 0..count {
      if spare_at(network, budget, stock, at) is some(spare) {
        summary.tightest is some((_, least)) and least <= spare
      }
    }
}

// How far a home's light is inside the nearer limit and its margin. It's none for any other row.
spec fn spare_at(network: Network, budget: Budget, stock: Stock, at: Int) -> Int? {
  if network.rows.get(at)?.part != :home { return none }
  level = reaching(network, budget, stock, at)
  min(level - 1000 * budget.lower_limit.units, 1000 * budget.upper_limit.units - level)
    - 1000 * budget.margin.units
}

pub fn survey(network: Network, budget: Budget, stock: Stock) -> Survey {
  claim result.levels.size == network.rows.size
  claim every at, level in result.levels { level == reaching(network, budget, stock, at) }
  claim result.summary.passing == passing_among(network, budget, result.levels, network.rows.size)
  claim counts_room(network, budget, stock, result)
  claim counts_homes(network, budget, stock, result.summary, network.rows.size)

  levels = trace_levels(network, budget, stock)
  room_by_row = room(network, budget, stock, levels)
  var summary = Summary {}
  for at, row in network.rows {
    invariant summary.room == room_of_olts(network, budget, stock, at, network.rows.size)

    if row.part is :olt { summary.room += room_by_row[at] }
    if row.part is not :home { continue }
    spare = budget.spare(levels[at])
    summary.homes += 1
    if homes.standing(budget, levels[at], row.reading, row.baseline) is :passes {
      summary.passing += 1
    }

    if spare < 0 { summary.failing_on_paper += 1 }
    if not (summary.tightest is some((_, least)) and least <= spare) {
      summary.tightest = (at, spare)
    }
  }

  proof olts_have_all_room(network, budget, stock, network.rows.size)
  Survey { levels, room: room_by_row, summary }
}
