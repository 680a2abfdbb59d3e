// Reduces a plan to what matters in choosing splitters: where each one sits, which from stock would
// fit there, and where the homes hang.
import ./decibels { MicroDb }
import ./network { Network, Outlet, Row }
import ./parts { Leg, Part, Splitter }
import ./plan { Plan }
import ./stock { Stock }

// A splitter that would fit a site. `item` is its position in the stock.
pub data Choice { splitter: Splitter, item: Size, main_loss: MicroDb, tap_loss: MicroDb }

pub fn Choice.loss(self, leg: Leg) -> MicroDb {
  if leg is :tap { @tap_loss } else { @main_loss }
}

// The nearest site upstream, and what the cables lose after it.
pub data Link { site: Size, leg: Leg, loss: MicroDb }

pub type Supply = linked(Link) | from_olt(level: MicroDb)

// A row that has a splitter. It comes after the site that feeds it.
pub data Site { row: Size, supply: Supply, choices: List<Choice> }

pub data Home { link: Link, level: MicroDb }

// Homes with no splitter on their way are left out, since no choice affects them.
pub data Layout { sites: List<Site>, homes: List<Home> }

// Any two-way splitter can replace another. A larger one keeps its size unless `resizes` is set.
pub fn of(plan: Plan, resizes: Bool) -> Layout {
  network = plan.network
  (levels, legs) = (plan.survey().levels, two_way_legs(network))
  var layout = Layout { sites: [], homes: [] }

  // The link to each row's part, or from it if it's a splitter.
  var links = List<Link?>()
  for at, row in network.rows {
    upstream = if network.feeds[at] is some(feed) and links[feed.row] is some(link) {
      leg = if network.rows[feed.row].part is :splitter(_) { legs[at] } else { link.leg }
      some(Link { site: link.site, leg, loss: link.loss + plan.budget.cable_loss(row.cable) })
    } else {
      none
    }

    if row.part is :home and upstream is some(link) {
      layout.homes.push(Home { link, level: levels[at] })
    }

    :splitter(fitted) = row.part else {
      links.push(upstream)
      continue
    }

    links.push(Link { site: layout.sites.size, leg: :main, loss: 0 })
    branches = parts.outputs(row.part, :main) - network.free_outputs(Outlet { row: at, leg: :main })
    layout.sites.push(Site {
      row: at,
      supply: if upstream is some(link) { :linked(link) } else { :from_olt(levels[at]) },
      choices: choices_for(plan.stock, fitted, if resizes { some(branches) } else { none }),
    })
  }

  layout
}

// The fitted splitter comes first, so that a search changes no more than it has to. If `least_ways`
// is given, a large splitter may be replaced by any even one with that many outputs.
fn choices_for(stock: Stock, fitted: Splitter, least_ways: Int?) -> List<Choice> {
  var choices = List<Choice>()
  for at, item in stock.items {
    fits = if fitted.is_two_way() {
      item.splitter.is_two_way()
    } else if least_ways is some(needed) {
      item.splitter is :even(ways) and ways >= needed
    } else {
      item.splitter == fitted
    }

    if not fits or item.count == 0 { continue }
    for splitter in Set.of([item.splitter, item.splitter.swapped()]) {
      main_loss = stock.loss(:splitter(splitter), :main)
      tap_loss = if splitter is :even(_) {
        main_loss
      } else {
        stock.loss(:splitter(splitter), :tap)
      }

      choices.push(Choice { splitter, item: at, main_loss, tap_loss })
    }
  }

  choices.sort_by(choice => (choice.splitter != fitted, choice.main_loss))
  choices
}

// The leg that each row would be on if its feeder were uneven. A 1:2's first branch takes the tap.
fn two_way_legs(network: Network) -> List<Leg> {
  var legs = List<Leg>(), has_tap = Set<Size>()
  for feed in network.feeds {
    if feed is some(outlet)
        and network.rows[outlet.row].part == :splitter(:even(2))
        and not has_tap.has(outlet.row) {
      has_tap.add(outlet.row)
      legs.push(:tap)
    } else {
      legs.push(feed?.leg else :main)
    }
  }

  legs
}

// Returns the network with these parts in place of its own, and its rows in the same order.
pub fn refit(network: Network, fitted: [Part]) -> Network {
  legs = two_way_legs(network)
  var refitted = Network.empty()
  for at, row in network.rows {
    has_tap = network.feeds[at] is some(feed) and fitted[feed.row] is :splitter(:uneven(_))
    refitted.push(Row {
      ..row,
      part: fitted[at],
      leg: if has_tap { legs[at] } else { :main },
    }) catch refusal {
      panic("every choice fits its site, but: {refusal.message()}")
    }
  }

  refitted
}
