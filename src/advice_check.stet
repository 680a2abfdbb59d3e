// Decides whether a suggestion may be offered. It's proved to enforce the rules below, so neither
// the search nor the ranking has to be trusted to keep them. Keep it apart from both.
import ./baselines
import ./decibels { MicroDb }
import ./homes
import ./layout
import ./light
import ./network { Network }
import ./plan { Plan }

// ## The rules

// No home that passes on paper would fail, and none that fails would be further out. The same goes
// for a home's reading and for its baseline's expected light, which move as its prediction does.
pub spec fn is_harmless(plan: Plan, network: Network) -> Bool {
  network.rows.size == plan.network.rows.size and every at, row in plan.network.rows {
    before = light.reaching(plan.network, plan.budget, plan.stock, at)
    after = light.reaching(network, plan.budget, plan.stock, at)
    if row.part is :home {
      outside_by(plan, after) <= outside_by(plan, before)
        and (if row.baseline is some(own) {
          outside_by(plan, own.expected.units + after - before)
            <= outside_by(plan, own.expected.units)
        })
        and if row.reading is :dbm(measured) {
          outside_by(plan, 1000 * measured.units + after - before)
            <= outside_by(plan, 1000 * measured.units)
        }
    }
  }
}

// How far this light is outside the receiver's limits and the margin.
spec fn outside_by(plan: Plan, level: Int) -> Int {
  too_dim = 1000 * (plan.budget.lower_limit.units + plan.budget.margin.units) - level
  too_bright = level - 1000 * (plan.budget.upper_limit.units - plan.budget.margin.units)
  max(max(too_dim, too_bright), 0)
}

// The network is in stock, and at least this many of its homes pass on paper. Like the search, this
// leaves out homes with no splitter on their way.
pub spec fn delivers(plan: Plan, network: Network, homes: Int) -> Bool {
  plan.stock.covers(network.parts())
    and homes
      <= range_list(0, network.rows.size).count(at => is_lit_through_splitter(plan, network, at))
}

spec fn is_lit_through_splitter(plan: Plan, network: Network, at: Int) -> Bool {
  network.rows.get(at)?.part == :home
    and has_splitter_on_way(network, at)
    and plan.budget.accepts(light.reaching(network, plan.budget, plan.stock, at))
}

spec fn has_splitter_on_way(network: Network, at: Int) -> Bool {
  decreases at

  network.feeds.get(at) is some(some(feed))
    and (network.rows[feed.row].part is :splitter(_) or has_splitter_on_way(network, feed.row))
}

// ## The check

pub fn is_allowed(plan: Plan, network: Network) -> Bool {
  claim if result {
    plan.stock.covers(network.parts()) and is_harmless(plan, network)
  }

  if network.rows.size != plan.network.rows.size or not plan.stock.has_all(network.parts()) {
    return false
  }

  before = light.trace_levels(plan.network, plan.budget, plan.stock)
  after = light.trace_levels(network, plan.budget, plan.stock)
  for at, row in plan.network.rows {
    if row.part is not :home { continue }
    gain = after[at] - before[at]
    protected = homes.protected_levels(row, before[at])
    if protected.any(figure => figure is some(level) and harms(plan, level, gain)) { return false }
  }

  true
}

// Whether this gain would take a home's light out of range, or further out.
fn harms(plan: Plan, level: MicroDb, gain: MicroDb) -> Bool {
  plan.budget.spare(level + gain) < min(plan.budget.spare(level), 0)
}

// The search works on a layout and its curves. This follows the light through the network itself.
pub fn does_deliver(plan: Plan, network: Network, homes: Int) -> Bool {
  claim result == delivers(plan, network, homes)

  levels = light.trace_levels(network, plan.budget, plan.stock)
  var is_split = List<Bool>(), passing = 0
  for at, row in network.rows {
    invariant is_split.size == at
      and every done, found in is_split { found == has_splitter_on_way(network, done) }

    is_split.push(
      network.feeds[at] is some(feed)
        and (network.rows[feed.row].part is :splitter(_) or is_split[feed.row])
    )
    if row.part is :home and is_split[at] and plan.budget.spare(levels[at]) >= 0 { passing += 1 }
  }

  plan.stock.has_all(network.parts()) and passing >= homes
}

// ## What that means for a customer

// A home that passes still does once a suggestion is taken, and its expected light has followed.
pub proof fn passing_home_still_passes(plan: Plan, suggested: Network, at: Size) {
  require is_harmless(plan, suggested) and layout.differs_only_in_splitters(plan.network, suggested)
  require at < plan.network.rows.size and plan.network.rows[at].part is :home
  claim if baselines.follow_road(plan, suggested) returns taken {
    if passes(plan, plan.network, at) { passes(plan, taken, at) }
  }
}

// Nor does it fail when it's measured again, or when its reading is cleared.
pub proof fn customer_keeps_light(plan: Plan, suggested: Network, at: Size) {
  require is_harmless(plan, suggested) and layout.differs_only_in_splitters(plan.network, suggested)
  require at < plan.network.rows.size and plan.network.rows[at].part is :home

  spec home = plan.network.rows[at]
  spec before = light.reaching(plan.network, plan.budget, plan.stock, at)
  spec after = light.reaching(suggested, plan.budget, plan.stock, at)
  claim if home.reading is :dbm(measured) and plan.budget.accepts(1000 * measured.units) {
    plan.budget.accepts(1000 * measured.units + after - before)
  }

  claim if baselines.follow_road(plan, suggested) returns taken
      and homes.should_pass(plan.budget, before, none, home.baseline) {
    homes.should_pass(plan.budget, after, none, taken.rows[at].baseline)
  }
}

spec fn passes(plan: Plan, network: Network, at: Int) -> Bool {
  row = network.rows.get(at) else return false
  level = light.reaching(network, plan.budget, plan.stock, at)
  homes.should_pass(plan.budget, level, row.reading, row.baseline)
}
