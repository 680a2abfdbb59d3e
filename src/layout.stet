// Reduces a plan to what matters in choosing splitters: where each one sits, which from stock would
// fit there, and where the homes hang.
import ./decibels { MicroDb }
import ./homes
import ./network { Network, Row }
import ./parts { Leg, Part, Splitter }
import ./plan { Plan }
import ./stock { Stock }

// A splitter that would fit a site. `item` is its position in the stock. Its free outputs leave out
// any that it has over the fitted splitter, so that none is made larger just to gain room.
pub data Choice {
  splitter: Splitter,
  item: Size,
  main_loss: MicroDb,
  tap_loss: MicroDb,
  main_free: Size,
  tap_free: Size,
}

pub fn Choice.loss(self, leg: Leg) -> MicroDb {
  if leg is :tap { @tap_loss } else { @main_loss }
}

pub fn Choice.free_outputs(self, leg: Leg) -> Size {
  if leg is :tap { @tap_free } else { @main_free }
}

// The nearest site upstream, and what the cables lose after it.
pub data Link { site: Size, leg: Leg, loss: MicroDb }

pub type Supply = linked(Link) | from_olt(level: MicroDb)

// A row that has a splitter. It comes after the site that feeds it.
pub data Site { row: Size, fitted: Splitter, supply: Supply, choices: List<Choice> }

// `level` is its prediction now, and `protected` has all of its figures that mustn't be harmed.
pub data Home { link: Link, level: MicroDb, protected: [MicroDb?; 3] }

// `open_ends` are the joints that feed nothing yet. Homes and joints with no splitter on their way
// are left out, since no choice affects them.
pub data Layout { sites: List<Site>, homes: List<Home>, open_ends: List<Link> }

// Each site is a row of this network that has a splitter.
pub spec fn Layout.sits_on(self, network: Network) -> Bool {
  every site in @sites {
    site.row < network.rows.size and network.rows[site.row].part is :splitter(_)
  }
}

// The network's parts, with one of these splitters at each site.
pub fn Layout.parts_with(self, network: Network, splitters: [Splitter]) -> List<Part> {
  claim if @sits_on(network) { swaps_only_splitters(network, result) }

  var fitted = network.parts()
  for at, site in @sites { fitted[site.row] = :splitter(splitters[at]) }
  fitted
}

// The splitter that these parts have at each site.
pub fn Layout.splitters_in(self, parts: [Part]) -> List<Splitter> {
  @sites.map(site => {
    :splitter(splitter) = parts[site.row] else panic("a site has a splitter")
    splitter
  })
}

// A site may go beyond its fitted splitter's size only as far as these parts do.
pub fn Layout.no_larger_than(self, parts: [Part]) -> Layout {
  claim every network: Network {
    if @sits_on(network) { result.sits_on(network) }
  }

  var sites = @sites
  for at, splitter in @splitters_in(parts) {
    most_ways = max(splitter.ways(), sites[at].fitted.ways())
    sites[at].choices.retain(choice => choice.splitter.ways() <= most_ways)
  }

  Layout { ..self, sites }
}

// Leaves each site its fitted splitter, and those that the stock has any number of.
pub fn Layout.without_scarce(self, stock: Stock) -> Layout {
  sites = @sites.map(site => Site {
    ..site,
    choices: site.choices.filter(
      choice => choice.splitter == site.fitted or stock.items[choice.item].count is none
    ),
  })

  Layout { ..self, sites }
}

// What may replace a splitter. Each scope includes the one before it.
pub type Scope =
  | same_size  // one with as many outputs, so any two-way splitter can replace another
  | resized    // for a larger splitter, also an even one of another size
  | anything   // any splitter at all

fn Scope.allows(self, fitted: Splitter, other: Splitter) -> Bool {
  other.ways() == fitted.ways() or match self {
    :same_size => false
    :resized => not fitted.is_two_way() and other is :even(_)
    :anything => true
  }
}

pub fn of(plan: Plan, scope: Scope) -> Layout {
  claim result.sits_on(plan.network)

  network = plan.network
  (levels, legs) = (plan.survey().levels, two_way_legs(network))
  var layout = Layout { sites: [], homes: [], open_ends: [] }

  var branches = List.filled(network.rows.size, [0; 2])
  for at, feed in network.feeds {
    if feed is some(outlet) { branches[outlet.row][Int(legs[at])] += 1 }
  }

  // The link to each row's part, or from it if it's a splitter.
  var links = List<Link?>()
  for at, row in network.rows {
    upstream = if network.feeds[at] is some(feed) and links[feed.row] is some(link) {
      leg = if network.rows[feed.row].part is :splitter(_) { legs[at] } else { link.leg }
      some(Link { site: link.site, leg, loss: link.loss + plan.budget.cable_loss(row.cable) })
    } else {
      none
    }

    if row.part is :home and upstream is some(link) {
      level = levels[at]
      layout.homes.push(Home { link, level, protected: homes.protected_levels(row, level) })
    }

    if row.part is :joint and upstream is some(link) and branches[at].sum() == 0 {
      layout.open_ends.push(link)
    }

    :splitter(fitted) = row.part else {
      links.push(upstream)
      continue
    }

    links.push(Link { site: layout.sites.size, leg: :main, loss: 0 })
    layout.sites.push(Site {
      row: at,
      fitted,
      supply: if upstream is some(link) { :linked(link) } else { :from_olt(levels[at]) },
      choices: choices_for(plan.stock, fitted, branches[at], scope),
    })
  }

  layout
}

// The fitted splitter comes first, so that a search changes no more than it has to. `branches` has
// the number on each leg.
fn choices_for(stock: Stock, fitted: Splitter, branches: [Int; 2], scope: Scope) -> List<Choice> {
  var choices = List<Choice>()
  for at, item in stock.items {
    fits = item.splitter.ways() >= branches.sum() and scope.allows(fitted, item.splitter)
    if not fits or item.count == 0 { continue }
    for splitter in Set.of([item.splitter, item.splitter.swapped()]) {
      choices.push(Choice {
        splitter,
        item: at,
        main_loss: stock.loss(:splitter(splitter), :main),
        tap_loss: stock.loss(:splitter(splitter), :tap),
        main_free: min(splitter.ways(), fitted.ways()) - 1 - branches[Int(Leg.main)],
        tap_free: 1 - branches[Int(Leg.tap)],
      })
    }
  }

  choices.sort_by(choice => (choice.splitter != fitted, choice.main_loss))
  choices
}

// The leg that each row would be on if its feeder were uneven. An even splitter's first branch
// takes the tap, so that every splitter has one output there, and the rest on its main leg.
fn two_way_legs(network: Network) -> List<Leg> {
  claim result.size == network.rows.size
  claim every at, feed in network.feeds {
    if feed is some(outlet) and network.rows[outlet.row].part is :splitter(:uneven(_)) {
      result[at] == outlet.leg
    }
  }

  var legs = List<Leg>(), has_tap = Set<Size>()
  for feed in network.feeds {
    if feed is some(outlet)
        and network.rows[outlet.row].part is :splitter(:even(_))
        and not has_tap.has(outlet.row) {
      has_tap.add(outlet.row)
      legs.push(:tap)
    } else {
      legs.push(feed?.leg else :main)
    }
  }

  legs
}

// These parts are the network's own, except that one splitter may stand for another.
pub spec fn swaps_only_splitters(network: Network, fitted: [Part]) -> Bool {
  fitted.size == network.rows.size and every at, row in network.rows {
    fitted[at] == row.part or (fitted[at] is :splitter(_) and row.part is :splitter(_))
  }
}

// Both have the same rows in the same order, with the same names, feeders, cables, readings and
// baselines. A row changes legs only if its feeder gains or loses a tap leg.
pub spec fn differs_only_in_splitters(before: Network, after: Network) -> Bool {
  after.rows.size == before.rows.size and every at, was in before.rows {
    now = after.rows[at]
    Row { ..now, part: was.part, leg: was.leg } == was
      and (now.part == was.part or (now.part is :splitter(_) and was.part is :splitter(_)))
      and (now.leg == was.leg
        or (before.feeds[at] is some(feed)
          and is_uneven(before.rows[feed.row].part) != is_uneven(after.rows[feed.row].part)))
  }
}

spec fn is_uneven(part: Part) -> Bool { part is :splitter(:uneven(_)) }

// Returns the network with these parts in place of its own, and its rows in the same order.
pub fn refit(network: Network, fitted: [Part]) -> Network {
  claim if swaps_only_splitters(network, fitted) { differs_only_in_splitters(network, result) }

  legs = two_way_legs(network)
  var refitted = Network.empty()
  for at, row in network.rows {
    invariant refitted.rows.size == at
    invariant every done, now in refitted.rows {
      was = network.rows[done]
      now == Row { ..was, part: fitted[done], leg: now.leg }
        and (now.leg == was.leg
          or (network.feeds[done] is some(feed)
            and is_uneven(network.rows[feed.row].part) != is_uneven(fitted[feed.row])))
    }

    leg = match network.feeds[at] {
      some(feed) if fitted[feed.row] is :splitter(:uneven(_)) => legs[at]
      some(_) => :main
      none => row.leg
    }

    refitted.push(Row { ..row, part: fitted[at], leg }) catch refusal {
      panic("every choice fits its site, but: {refusal.message()}")
    }
  }

  refitted
}
