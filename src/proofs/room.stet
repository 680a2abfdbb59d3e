// Why handing each row's room to its feeder, from the last row to the first, counts it all once.
part of light

// Once the rows from `done` on have handed theirs up, the room at this row is counted at `start`.
spec fn has_reached(network: Network, start: Int, done: Int, at: Int) -> Bool {
  decreases at
  claim if result { start <= at }

  at == start
    or (at >= done
      and network.feeds.get(at) is some(some(feed))
      and has_reached(network, start, done, feed.row))
}

// What `start` has by then, from the first `count` rows.
spec fn handed_to(
  network: Network,
  budget: Budget,
  stock: Stock,
  start: Int,
  done: Int,
  count: Int,
) -> Int {
  decreases count

  at = count - 1
  if at < done or at < 0 { return 0 }
  own = if has_reached(network, start, done, at) { room_at(network, budget, stock, at) } else { 0 }
  handed_to(network, budget, stock, start, done, at) + own
}

proof fn one_more_reaches(network: Network, start: Int, row: Size, at: Int) {
  require row < network.rows.size, at > row
  decreases at
  claim has_reached(network, start, row, at)
    == (has_reached(network, start, row + 1, at)
      or (network.feeds[row] is some(feed)
        and has_reached(network, start, row, feed.row)
        and has_reached(network, row, row + 1, at)))
  claim if start < row {
    not (has_reached(network, start, row + 1, at) and has_reached(network, row, row + 1, at))
  }

  if network.feeds.get(at) is some(some(feed)) and feed.row > row {
    one_more_reaches(network, start, row, feed.row)
  }
}

// A row adds its own room, and hands all that it has to its feeder.
proof fn one_more_is_handed(
  network: Network,
  budget: Budget,
  stock: Stock,
  start: Int,
  row: Size,
  count: Int,
) {
  require row < count <= network.rows.size
  decreases count
  claim handed_to(network, budget, stock, start, row, count)
    == handed_to(network, budget, stock, start, row + 1, count)
      + (if start == row {
        room_at(network, budget, stock, row)
      } else if network.feeds[row] is some(feed) and feed.row == start {
        handed_to(network, budget, stock, row, row + 1, count)
          + room_at(network, budget, stock, row)
      } else {
        0
      })

  if count > row + 1 {
    one_more_is_handed(network, budget, stock, start, row, count - 1)
    one_more_reaches(network, start, row, count - 1)
  }
}

proof fn all_reaches(network: Network, start: Int, at: Int) {
  decreases at
  claim has_reached(network, start, 0, at) == network.is_at_or_beyond(start, at)

  if network.feeds.get(at) is some(some(feed)) { all_reaches(network, start, feed.row) }
}

proof fn all_is_handed(network: Network, budget: Budget, stock: Stock, start: Int, count: Int) {
  require count >= 0
  decreases count
  claim handed_to(network, budget, stock, start, 0, count)
    == room_from(network, budget, stock, start, count)

  if count > 0 {
    all_is_handed(network, budget, stock, start, count - 1)
    all_reaches(network, start, count - 1)
  }
}

// The OLT that a row leads back to.
spec fn olt_of(network: Network, at: Int) -> Int {
  decreases at
  claim if 0 <= at < network.rows.size { 0 <= result <= at and network.rows[result].part is :olt }

  if network.feeds.get(at) is some(some(feed)) { olt_of(network, feed.row) } else { at }
}

proof fn has_one_olt(network: Network, olt: Int, at: Int) {
  require 0 <= olt < network.rows.size, 0 <= at < network.rows.size
  decreases at
  claim if network.rows[olt].part is :olt {
    network.is_at_or_beyond(olt, at) == (olt_of(network, at) == olt)
  }

  if network.feeds[at] is some(feed) { has_one_olt(network, olt, feed.row) }
}

// The room of the OLTs before row `end`, among the first `count` rows.
spec fn room_of_olts(network: Network, budget: Budget, stock: Stock, end: Int, count: Int) -> Int {
  decreases end

  row = network.rows.get(end - 1) else return 0
  own = if row.part is :olt { room_from(network, budget, stock, end - 1, count) } else { 0 }
  room_of_olts(network, budget, stock, end - 1, count) + own
}

proof fn one_olt_has_it(network: Network, budget: Budget, stock: Stock, end: Int, at: Int) {
  require 0 <= end <= network.rows.size, 0 <= at < network.rows.size
  decreases end
  claim room_of_olts(network, budget, stock, end, at + 1)
    == room_of_olts(network, budget, stock, end, at)
      + (if olt_of(network, at) < end { room_at(network, budget, stock, at) } else { 0 })

  if end > 0 {
    one_olt_has_it(network, budget, stock, end - 1, at)
    has_one_olt(network, end - 1, at)
  }
}

proof fn olts_have_all_room(network: Network, budget: Budget, stock: Stock, count: Int) {
  require 0 <= count <= network.rows.size
  decreases count
  claim room_of_olts(network, budget, stock, network.rows.size, count)
    == range_list(0, count).sum(at => room_at(network, budget, stock, at))

  if count > 0 {
    olts_have_all_room(network, budget, stock, count - 1)
    one_olt_has_it(network, budget, stock, network.rows.size, count - 1)
  }
}
