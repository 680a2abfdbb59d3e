// Picks the best of the fittings that the search finds, by the order of preference in NOTES.md.
// That it's the best is only tested. All that's proved here is that only splitters change.
import ./advice_check
import ./decibels { MicroDb }
import ./layout { Layout }
import ./light { Summary }
import ./parts { Part }
import ./plan { Plan }
import ./search { Fitting }

// The fitting that lets the most homes pass, and the layout that it fits.
pub data Most { layout: Layout, fitting: Fitting }

// The best entry, less its needless changes. If one of those was a larger splitter, the others were
// chosen to suit it, so they're chosen again without it.
pub fn best_parts(plan: Plan, most: Most?) -> List<Part>? {
  proved require if most is some(start) { start.layout.sits_on(plan.network) }
  claim if result is some(fitted) { layout.swaps_only_splitters(plan.network, fitted) }

  best = try best_entry(plan, most)
  kept = without_needless_changes(plan, best)
  start = most else return kept
  if not has_larger(best.fitted, kept) { return kept }
  best_parts(plan, Most {
    layout: start.layout.no_larger_than(kept),
    fitting: Fitting { ..start.fitting, splitters: start.layout.splitters_in(kept) },
  })
}

fn has_larger(parts: [Part], than: [Part]) -> Bool {
  for at, part in parts {
    if is_larger(part, than[at]) { return true }
  }

  false
}

fn is_larger(part: Part, than: Part) -> Bool {
  (part, than) is (:splitter(one), :splitter(other)) and one.ways() > other.ways()
}

// The best of the table as it stands, and of the fittings that let the most homes pass.
fn best_entry(plan: Plan, most: Most?) -> Entry? {
  proved require if most is some(start) { start.layout.sits_on(plan.network) }
  claim if result is some(best) { layout.swaps_only_splitters(plan.network, best.fitted) }

  var contest = Contest { best: none }
  contest.enter(plan, plan.network.parts())
  start = most else return contest.best
  fittings =
    search.improvements(start.layout, plan.budget, plan.stock, start.fitting, worthwhile_gain)
  for fitting in fittings + [start.fitting] {
    contest.enter(plan, start.layout.parts_with(plan.network, fitting.splitters))
  }

  contest.best
}

// A part for each row, and how the plan would do with them.
data Entry { fitted: List<Part>, summary: Summary }

fn Entry.of(plan: Plan, take fitted: List<Part>) -> Entry? {
  network = layout.refit(plan.network, fitted)
  if not advice_check.is_allowed(plan, network) { return none }
  Entry { fitted, summary: light.survey(network, plan.budget, plan.stock).summary }
}

// Less light than this isn't worth a new splitter.
const worthwhile_gain: MicroDb = 100_000

// Larger is better. Homes come first, then how far out the worst one is, then room, and then light
// to spare.
fn Entry.rank(self) -> (Int, Int, Int, Int) {
  spare = (@summary.tightest?.1 else 0).floor_div(worthwhile_gain)
  (-@summary.failing_on_paper, min(spare, 0), @summary.room, spare)
}

fn Entry.rank_without_room(self) -> (Int, Int) {
  (homes, _, _, spare) = @rank()
  (homes, spare)
}

// The earlier entry wins a tie.
data Contest { best: Entry? }

fn Contest.enter(edit self, plan: Plan, take fitted: List<Part>) {
  entry = Entry.of(plan, fitted) else return
  if not (@best is some(best) and best.rank() >= entry.rank()) { @best = entry }
}

// A search doesn't count its changes. So this puts back each of the plan's own splitters that does
// as well as the one that was found, and lets one that was shrunk grow as far as the homes allow.
// A larger splitter has to gain more than room.
fn without_needless_changes(plan: Plan, take best: Entry) -> List<Part> {
  proved require layout.swaps_only_splitters(plan.network, best.fitted)
  claim layout.swaps_only_splitters(plan.network, result)

  // Putting one back can make another change needless.
  var is_settled = false
  while not is_settled {
    is_settled = true
    for at, row in plan.network.rows {
      found = best.fitted[at]
      if found == row.part { continue }
      for part in sizes_between(plan, found, row.part) + [row.part] {
        var fitted = best.fitted
        fitted[at] = part
        entry = Entry.of(plan, fitted) else continue
        does_as_well = if is_larger(found, row.part) {
          entry.rank_without_room() >= best.rank_without_room()
        } else {
          entry.rank() >= best.rank()
        }

        if does_as_well { (best, is_settled) = (entry, false) }
      }
    }
  }

  best.fitted
}

fn sizes_between(plan: Plan, smaller: Part, larger: Part) -> List<Part> {
  (:splitter(:even(least)), :splitter(:even(most))) = (smaller, larger) else return []
  plan.stock.items
    .filter(item => item.splitter is :even(ways) and least < ways < most)
    .map(item => Part.splitter(item.splitter))
}
