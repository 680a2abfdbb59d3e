// Why handing each row's least shortfall to its feeder finds the least of all beyond a row.
part of findings

spec fn is_at_most(least: (Size, MicroDb)?, amount: Int) -> Bool {
  least is some((_, found)) and found <= amount
}

// Each row's least shortfall is that of a reading at or beyond it.
spec fn are_measured(network: Network, shortfalls: [MicroDb?], least: [(Size, MicroDb)?]) -> Bool {
  every row, found in least {
    if found is some((beyond, amount)) {
      row < shortfalls.size
        and beyond < shortfalls.size
        and shortfalls[beyond] == amount
        and faults.is_upstream(network, :cable(Size(row)), beyond)
    }
  }
}

// The least shortfall of each row from this one on is counted in its feeder's.
spec fn reach_feeders(network: Network, least: [(Size, MicroDb)?], from: Int) -> Bool {
  least.size == network.feeds.size and every row, found in least {
    if row >= from and found is some((_, amount)) and network.feeds[row] is some(feed) {
      is_at_most(least[feed.row], amount)
    }
  }
}

// So it's counted all the way back to the OLT.
proof fn least_reaches_back(network: Network, least: [(Size, MicroDb)?], row: Size, beyond: Size) {
  require reach_feeders(network, least, from: 0)
  decreases beyond
  claim if faults.is_upstream(network, :cable(row), beyond) and least[beyond] is some((_, amount)) {
    row < least.size and is_at_most(least[row], amount)
  }

  if network.feeds.get(beyond) is some(some(feed)) {
    least_reaches_back(network, least, row, feed.row)
  }
}
