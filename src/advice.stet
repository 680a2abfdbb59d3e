// Suggests splitters for a plan. Searches propose, and a small check decides what may be offered.
import ./baselines
import ./decibels { MicroDb }
import ./homes
import ./layout { Layout, Scope }
import ./light { Summary }
import ./network { Network }
import ./parts { Part }
import ./plan { Plan }
import ./search { Fitting }

// `suggestion` has the plan's rows in the same order. It's none if nothing better was found. Unless
// it was cut short, no harmless choice from stock lets more homes pass.
pub data Advice { suggestion: Network?, is_cut_short: Bool }

pub fn advise(plan: Plan) -> Advice {
  claim if result.suggestion is some(network) {
    plan.stock.covers(network.parts()) and is_harmless(plan, network)
  }

  claim if result.suggestion is some(network) {
    layout.differs_only_in_splitters(plan.network, network)
  }

  // However large the plan is, every splitter is tried everywhere.
  claim last layout.of(_, :anything) returned sites
    and last search.most_homes(layout: searched) returned _
    and identical(searched, sites)

  claim result.is_cut_short
    == any search.most_homes(_, _, _, _, _) returned outcome { outcome.is_cut_short }

  // The suggestion, or else the table, is in stock and lights as many homes as any search counted
  // on.
  claim every search.most_homes(_, _, _, _, _) returned outcome {
    if outcome.fitting is some(fitting) {
      delivers(plan, result.suggestion else plan.network, fitting.score)
    }
  }

  (most, is_cut_short) = light_most_homes(plan)
  suggestion = suggestion_from(plan, most)
  if most is some(promise)
      and not does_deliver(plan, suggestion else plan.network, promise.fitting.score) {
    panic("a suggestion lets as many homes pass as the search counted on")
  }

  Advice { suggestion, is_cut_short }
}

fn suggestion_from(plan: Plan, most: Most?) -> Network? {
  proved require if most is some(start) { start.layout.sits_on(plan.network) }

  network = layout.refit(plan.network, try best_parts(plan, most))
  if not is_allowed(plan, network) {
    panic("a suggestion is made only of entries that were allowed")
  }

  if network.parts() != plan.network.parts() { network } else { none }
}

// The network is in stock, and at least this many of its homes pass on paper. Like the search, this
// leaves out homes with no splitter on their way.
pub spec fn delivers(plan: Plan, network: Network, homes: Int) -> Bool {
  plan.stock.covers(network.parts())
    and homes
      <= range_list(0, network.rows.size).count(at => is_lit_through_splitter(plan, network, at))
}

spec fn is_lit_through_splitter(plan: Plan, network: Network, at: Int) -> Bool {
  network.rows.get(at)?.part == :home
    and has_splitter_on_way(network, at)
    and plan.budget.accepts(light.reaching(network, plan.budget, plan.stock, at))
}

spec fn has_splitter_on_way(network: Network, at: Int) -> Bool {
  decreases at

  network.feeds.get(at) is some(some(feed))
    and (network.rows[feed.row].part is :splitter(_) or has_splitter_on_way(network, feed.row))
}

// The search works on a layout and its curves. This follows the light through the network itself.
fn does_deliver(plan: Plan, network: Network, homes: Int) -> Bool {
  claim result == delivers(plan, network, homes)

  levels = light.trace_levels(network, plan.budget, plan.stock)
  var is_split = List<Bool>(), passing = 0
  for at, row in network.rows {
    invariant is_split.size == at
      and every done, found in is_split { found == has_splitter_on_way(network, done) }

    is_split.push(
      network.feeds[at] is some(feed)
        and (network.rows[feed.row].part is :splitter(_) or is_split[feed.row])
    )
    if row.part is :home and is_split[at] and plan.budget.spare(levels[at]) >= 0 { passing += 1 }
  }

  plan.stock.has_all(network.parts()) and passing >= homes
}

// The fitting that lets the most homes pass, and the layout that it fits.
data Most { layout: Layout, fitting: Fitting }

// Splitters of another size have less room or lose more, which is worth it only if more homes pass.
// Also returns whether a search was cut short.
fn light_most_homes(plan: Plan) -> (Most?, Bool) {
  claim if result.0 is some(most) { most.layout.sits_on(plan.network) }

  claim every search.most_homes(_, _, _, _, _) returned outcome {
    if outcome.fitting is some(fitting) {
      result.0 is some(most) and most.fitting.score >= fitting.score
    }
  }

  var most: Most? = none, is_cut_short = false
  for scope in Scope.all {
    sites = layout.of(plan, scope)
    at_least = if most is some(found) { found.fitting.score + 1 } else { 0 }
    outcome = search.most_homes(sites, plan.budget, plan.stock, at_least)
    if outcome.is_cut_short { is_cut_short = true }
    if outcome.fitting is some(fitting) { most = Most { layout: sites, fitting } }
  }

  (most, is_cut_short)
}

// The best entry, less its needless changes. If one of those was a larger splitter, the others were
// chosen to suit it, so they're chosen again without it.
fn best_parts(plan: Plan, most: Most?) -> List<Part>? {
  proved require if most is some(start) { start.layout.sits_on(plan.network) }
  claim if result is some(fitted) { layout.swaps_only_splitters(plan.network, fitted) }

  best = try best_entry(plan, most)
  kept = without_needless_changes(plan, best)
  start = most else return kept
  if not has_larger(best.fitted, kept) { return kept }
  best_parts(plan, Most {
    layout: start.layout.no_larger_than(kept),
    fitting: Fitting { ..start.fitting, splitters: start.layout.splitters_in(kept) },
  })
}

fn has_larger(parts: [Part], than: [Part]) -> Bool {
  for at, part in parts {
    if is_larger(part, than[at]) { return true }
  }

  false
}

fn is_larger(part: Part, than: Part) -> Bool {
  (part, than) is (:splitter(one), :splitter(other)) and one.ways() > other.ways()
}

// The best of the table as it stands, and of the fittings that let the most homes pass.
fn best_entry(plan: Plan, most: Most?) -> Entry? {
  proved require if most is some(start) { start.layout.sits_on(plan.network) }
  claim if result is some(best) { layout.swaps_only_splitters(plan.network, best.fitted) }

  var contest = Contest { best: none }
  contest.enter(plan, plan.network.parts())
  start = most else return contest.best
  fittings =
    search.improvements(start.layout, plan.budget, plan.stock, start.fitting, worthwhile_gain)
  for fitting in fittings + [start.fitting] {
    contest.enter(plan, start.layout.parts_with(plan.network, fitting.splitters))
  }

  contest.best
}

// No home that passes on paper would fail, and none that fails would be further out. The same goes
// for a home's reading and for its baseline's expected light, which move as its prediction does.
pub spec fn is_harmless(plan: Plan, network: Network) -> Bool {
  network.rows.size == plan.network.rows.size and every at, row in plan.network.rows {
    before = light.reaching(plan.network, plan.budget, plan.stock, at)
    after = light.reaching(network, plan.budget, plan.stock, at)
    if row.part is :home {
      shortfall(plan, after) <= shortfall(plan, before)
        and (if row.baseline is some(own) {
          shortfall(plan, own.expected.units + after - before)
            <= shortfall(plan, own.expected.units)
        })
        and if row.reading is :dbm(measured) {
          shortfall(plan, 1000 * measured.units + after - before)
            <= shortfall(plan, 1000 * measured.units)
        }
    }
  }
}

// A home that passes still does once a suggestion is taken, and its expected light has followed.
pub proof fn passing_home_still_passes(plan: Plan, suggested: Network, at: Size) {
  require is_harmless(plan, suggested) and layout.differs_only_in_splitters(plan.network, suggested)
  require at < plan.network.rows.size and plan.network.rows[at].part is :home
  claim if baselines.follow_road(plan, suggested) returns taken {
    if passes(plan, plan.network, at) { passes(plan, taken, at) }
  }
}

// Nor does it fail when it's measured again, or when its reading is cleared.
pub proof fn customer_keeps_light(plan: Plan, suggested: Network, at: Size) {
  require is_harmless(plan, suggested) and layout.differs_only_in_splitters(plan.network, suggested)
  require at < plan.network.rows.size and plan.network.rows[at].part is :home

  spec home = plan.network.rows[at]
  spec before = light.reaching(plan.network, plan.budget, plan.stock, at)
  spec after = light.reaching(suggested, plan.budget, plan.stock, at)
  claim if home.reading is :dbm(measured) and plan.budget.accepts(1000 * measured.units) {
    plan.budget.accepts(1000 * measured.units + after - before)
  }

  claim if baselines.follow_road(plan, suggested) returns taken
      and homes.should_pass(plan.budget, before, none, home.baseline) {
    homes.should_pass(plan.budget, after, none, taken.rows[at].baseline)
  }
}

spec fn passes(plan: Plan, network: Network, at: Int) -> Bool {
  row = network.rows.get(at) else return false
  level = light.reaching(network, plan.budget, plan.stock, at)
  homes.should_pass(plan.budget, level, row.reading, row.baseline)
}

// How far this light is outside the receiver's limits and the margin.
spec fn shortfall(plan: Plan, level: Int) -> Int {
  too_dim = 1000 * (plan.budget.lower_limit.units + plan.budget.margin.units) - level
  too_bright = level - 1000 * (plan.budget.upper_limit.units - plan.budget.margin.units)
  max(max(too_dim, too_bright), 0)
}

fn is_allowed(plan: Plan, network: Network) -> Bool {
  claim if result {
    plan.stock.covers(network.parts()) and is_harmless(plan, network)
  }

  if network.rows.size != plan.network.rows.size or not plan.stock.has_all(network.parts()) {
    return false
  }

  before = light.trace_levels(plan.network, plan.budget, plan.stock)
  after = light.trace_levels(network, plan.budget, plan.stock)
  for at, row in plan.network.rows {
    if row.part is not :home { continue }
    gain = after[at] - before[at]
    if harms(plan, before[at], gain) { return false }
    if homes.field_levels(row).any(level => harms(plan, level, gain)) { return false }
  }

  true
}

// Whether this gain would take a home's light out of range, or further out.
fn harms(plan: Plan, level: MicroDb, gain: MicroDb) -> Bool {
  plan.budget.spare(level + gain) < min(plan.budget.spare(level), 0)
}

// A part for each row, and how the plan would do with them.
data Entry { fitted: List<Part>, summary: Summary }

fn Entry.of(plan: Plan, take fitted: List<Part>) -> Entry? {
  network = layout.refit(plan.network, fitted)
  if not is_allowed(plan, network) { return none }
  Entry { fitted, summary: light.survey(network, plan.budget, plan.stock).summary }
}

// Less light than this isn't worth a new splitter.
const worthwhile_gain: MicroDb = 100_000

// Larger is better. Homes come first, then the worst shortfall, then room, and then light to spare.
fn Entry.rank(self) -> (Int, Int, Int, Int) {
  spare = (@summary.tightest?.1 else 0).floor_div(worthwhile_gain)
  (-@summary.failing_on_paper, min(spare, 0), @summary.room, spare)
}

fn Entry.rank_without_room(self) -> (Int, Int) {
  (homes, _, _, spare) = @rank()
  (homes, spare)
}

// The earlier entry wins a tie.
data Contest { best: Entry? }

fn Contest.enter(edit self, plan: Plan, take fitted: List<Part>) {
  entry = Entry.of(plan, fitted) else return
  if not (@best is some(best) and best.rank() >= entry.rank()) { @best = entry }
}

// A search doesn't count its changes. So this puts back each of the plan's own splitters that does
// as well as the one that was found, and lets one that was shrunk grow as far as the homes allow.
// A larger splitter has to gain more than room.
fn without_needless_changes(plan: Plan, take best: Entry) -> List<Part> {
  proved require layout.swaps_only_splitters(plan.network, best.fitted)
  claim layout.swaps_only_splitters(plan.network, result)

  // Putting one back can make another change needless.
  var is_settled = false
  while not is_settled {
    is_settled = true
    for at, row in plan.network.rows {
      found = best.fitted[at]
      if found == row.part { continue }
      for part in sizes_between(plan, found, row.part) + [row.part] {
        var fitted = best.fitted
        fitted[at] = part
        entry = Entry.of(plan, fitted) else continue
        does_as_well = if is_larger(found, row.part) {
          entry.rank_without_room() >= best.rank_without_room()
        } else {
          entry.rank() >= best.rank()
        }

        if does_as_well { (best, is_settled) = (entry, false) }
      }
    }
  }

  best.fitted
}

fn sizes_between(plan: Plan, smaller: Part, larger: Part) -> List<Part> {
  (:splitter(:even(least)), :splitter(:even(most))) = (smaller, larger) else return []
  plan.stock.items
    .filter(item => item.splitter is :even(ways) and least < ways < most)
    .map(item => Part.splitter(item.splitter))
}
