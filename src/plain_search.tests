// Works out the most homes that a harmless choice from stock lets pass, on networks that are far
// too large for typing in every choice. It has no curves, bounds or limit of effort, and shares no
// code with the layout or the search.
import ./decibels { MicroDb, micro }
import ./parts { Splitter }
import ./plan { Plan }

// The most homes that can pass, for each count of the limited items that's used.
type Tallies = Map<List<Int>, Int>

// `known` has the tallies for each row and light that have come up.
type PlainSearch {
  plan: read Plan,
  levels: List<MicroDb>,
  branches: List<List<Size>>,
  known: Map<(Size, MicroDb), Tallies> = Map(),
}

// Returns none if every choice harms a home or runs out of stock.
pub fn most_passing(plan: Plan) -> Int? {
  var branches = List<List<Size>>.filled(plan.network.rows.size, []), olts = List<Size>()
  for at, feed in plan.network.feeds {
    if feed is some(outlet) { branches[outlet.row].push(at) } else { olts.push(at) }
  }

  var search = PlainSearch { plan, levels: plan.survey().levels, branches }
  var tallies = search.using(none, homes: 0)
  for olt in olts {
    tallies = search.together(tallies, search.fed(olt, micro(plan.budget.launch)))
  }

  tallies.values().max()
}

// The tallies of a row and all that it feeds, if this light enters its cable.
fn PlainSearch.fed(edit self, at: Size, sent: MicroDb) -> Tallies {
  if @known.get((at, sent)) is some(tallies) { return tallies }
  (row, budget) = (@plan.network.rows[at], @plan.budget)
  level = sent - budget.cable_loss(row.cable)
  tallies: Tallies = match row.part {
    :home if @harms(at, level) => Map()
    :home => @using(none, homes: if budget.spare(level) >= 0 { 1 } else { 0 })
    :olt | :joint => if @branches[at].first() is some(next) {
      @fed(next, level)
    } else {
      @using(none, homes: 0)
    }
    :splitter(_) => @with_any_splitter(at, level)
  }

  @known[(at, sent)] = tallies
  tallies
}

// Whether this light would harm the home: on paper, in what it's expected to read or in what it
// reads.
fn PlainSearch.harms(self, at: Size, level: MicroDb) -> Bool {
  (row, budget) = (@plan.network.rows[at], @plan.budget)
  var lights: List<MicroDb> = [@levels[at]]
  if row.baseline is some(baseline) { lights.push(baseline.expected.units) }
  if row.reading is :dbm(measured) { lights.push(micro(measured)) }
  lights.any(now => budget.spare(now + level - @levels[at]) < min(budget.spare(now), 0))
}

fn PlainSearch.with_any_splitter(edit self, at: Size, level: MicroDb) -> Tallies {
  (stock, branches) = (@plan.stock, @branches[at])
  var best = Tallies()
  for position, item in stock.items {
    if item.count == 0 or item.splitter.ways() < branches.size { continue }

    // Both ways round cover either branch on the tap leg, unless a 50/50's two losses differ.
    for splitter in Set<Splitter>.of([item.splitter, item.splitter.swapped()]) {
      var tallies = @using(position, homes: 0)
      for nth, branch in branches {
        if tallies.is_empty() { break }
        loss = stock.loss(:splitter(splitter), if nth == 0 { :tap } else { :main })
        tallies = @together(tallies, @fed(branch, level - loss))
      }

      for used, homes in tallies { best[used] = max(best.get(used) else 0, homes) }
    }
  }

  best
}

fn PlainSearch.using(self, item: Size?, homes: Int) -> Tallies {
  items = @plan.stock.items
  used =
    List.filled_by(items.size, at => if at == item and items[at].count is not none { 1 } else { 0 })
  Map.of_pairs([(used, homes)])
}

// Every way for two parts of the network to share the stock.
fn PlainSearch.together(self, first: Tallies, second: Tallies) -> Tallies {
  items = @plan.stock.items
  var both = Tallies()
  for used, homes in first {
    for also_used, more_homes in second {
      total = List.filled_by(items.size, at => used[at] + also_used[at])
      if List.filled_by(items.size, at => total[at] > (items[at].count else 0)).has(true) {
        continue
      }

      both[total] = max(both.get(total) else 0, homes + more_homes)
    }
  }

  both
}
