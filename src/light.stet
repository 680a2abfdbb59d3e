// Follows the light from each OLT to every row.
import ./budget { Budget }
import ./decibels { MicroDb, micro }
import ./homes
import ./network { Network, Outlet }
import ./parts { Leg }
import ./stock { Stock }

// The light that reaches a row: what was launched, less every loss on the way.
pub spec fn reaching(network: Network, budget: Budget, stock: Stock, at: Int) -> Int {
  decreases at

  if not 0 <= at < network.rows.size { return 0 }
  cable = network.rows[at].cable
  lost = cable.meters * budget.loss_per_km.units
    + 1000 * cable.splices * budget.splice_loss.units
    + 1000 * cable.connectors * budget.connector_loss.units
  feed = network.feeds[at] else return 1000 * budget.launch.units - lost
  reaching(network, budget, stock, feed.row)
    - 1000 * stock.datasheet_loss(network.rows[feed.row].part, feed.leg).units
    - lost
}

// Returns the light at the end of each row's cable, where it enters that row's part.
pub fn trace_levels(network: Network, budget: Budget, stock: Stock) -> List<MicroDb> {
  claim result.size == network.rows.size
  claim every at, level in result { level == reaching(network, budget, stock, at) }

  var levels = List<MicroDb>()
  for at, row in network.rows {
    sent = if network.feeds[at] is some(outlet) {
      leaving(network, stock, levels, outlet)
    } else {
      micro(budget.launch)
    }

    levels.push(sent - budget.cable_loss(row.cable))
  }

  levels
}

// The light at each output on one leg of a row.
pub fn leaving(network: Network, stock: Stock, levels: [MicroDb], outlet: Outlet) -> MicroDb {
  levels[outlet.row] - stock.loss(network.rows[outlet.row].part, outlet.leg)
}

// Counts, for each row, the free outputs at or beyond it where a new home would pass.
pub fn room(network: Network, budget: Budget, stock: Stock, levels: [MicroDb]) -> List<Size> {
  var counts = List<Size>.filled(network.rows.size, 0)
  for row in reverse 0..network.rows.size {
    for leg in Leg.all {
      outlet = Outlet { row, leg }
      at_home = leaving(network, stock, levels, outlet) - budget.cable_loss(budget.drop)
      if budget.verdict(at_home) is :passes { counts[row] += network.free_outputs(outlet) }
    }

    if network.feeds[row] is some(feed) { counts[feed.row] += counts[row] }
  }

  counts
}

pub data Summary {
  homes: Size = 0,
  passing: Size = 0,
  // The homes whose predicted light is out of bounds. Others may fail by their readings.
  failing_on_paper: Size = 0,
  room: Size = 0,
  // The row of the home that has the least to spare on paper, and that amount.
  tightest: (Size, MicroDb)? = none,
}

pub data Survey { levels: List<MicroDb>, room: List<Size>, summary: Summary }

// How many of the first `count` rows are homes that pass.
pub spec fn passing_among(network: Network, budget: Budget, levels: [MicroDb], count: Int) -> Int {
  decreases count

  row = network.rows.get(count - 1) else return 0
  level = levels.get(count - 1) else return 0
  passes = row.part is :home and homes.should_pass(budget, level, row.reading)
  passing_among(network, budget, levels, count - 1) + (if passes { 1 } else { 0 })
}

pub fn survey(network: Network, budget: Budget, stock: Stock) -> Survey {
  claim result.levels.size == network.rows.size
  claim every at, level in result.levels { level == reaching(network, budget, stock, at) }
  claim result.summary.passing == passing_among(network, budget, result.levels, network.rows.size)

  levels = trace_levels(network, budget, stock)
  room_by_row = room(network, budget, stock, levels)
  var summary = Summary {}
  for at, row in network.rows {
    if row.part is :olt { summary.room += room_by_row[at] }
    if row.part is not :home { continue }
    spare = budget.spare(levels[at])
    summary.homes += 1
    if homes.standing(budget, levels[at], row.reading) is :passes { summary.passing += 1 }
    if spare < 0 { summary.failing_on_paper += 1 }
    if not (summary.tightest is some((_, least)) and least <= spare) {
      summary.tightest = (at, spare)
    }
  }

  Survey { levels, room: room_by_row, summary }
}
