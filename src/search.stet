// Chooses a splitter for each site, within the stock.
//
// It tries choices from the OLT outward, and drops one as soon as its outlook falls short of the
// score that's wanted. So it meets a dead end only when the stock runs out.
import ./budget { Budget }
import ./decibels { MicroDb, hundredth }
import ./layout { Choice, Layout }
import ./outlook { Aim, Outlook }
import ./parts { Splitter }
import ./stock { Stock }

// A splitter for each site, which reaches this score under this aim.
pub data Fitting { splitters: List<Splitter>, aim: Aim, score: Int }

// If the search was cut short, another fitting may let more homes pass.
pub data Outcome { fitting: Fitting?, is_cut_short: Bool = false }

spec fn Outcome.has_no_more_than(self, best: Fitting?) -> Bool {
  found = @fitting else return true
  best is some(kept) and found.score <= kept.score
}

// How many dead ends a search may meet. A scarce stock can make their number grow exponentially.
pub const usual_effort = 200_000

// Lets as many homes pass as any choice that harms none. It finds nothing if that's fewer than
// `at_least`.
pub fn most_homes(
  layout: Layout,
  budget: Budget,
  stock: Stock,
  at_least: Int = 0,
  effort: Size = usual_effort,
) -> Outcome {
  // The last search has every choice, so it alone says whether more homes might pass.
  claim last Search.highest_score(self: full) returned outcome
    and identical(full.layout, layout)
    and result.is_cut_short == outcome.is_cut_short
  claim every Search.highest_score(_, _, _) returned outcome {
    outcome.has_no_more_than(result.fitting)
  }

  claim if result.fitting is some(found) { found.score >= at_least }

  // At this aim, no home needs more than it has now.
  aim = Aim { spare: min(layout.homes.map(home => budget.spare(home.level)).min() else 0, 0) }

  // What can be done without moving a scarce splitter is quick to find. That's left to fall back on
  // if the full search is cut short.
  plentiful = layout.without_scarce(stock)
  var quick = Search { layout: plentiful, budget, stock, effort }
  fallback = quick.highest_score(aim, at_least).fitting

  var search = Search { layout, budget, stock, effort }
  better =
    search.highest_score(aim, if fallback is some(found) { found.score + 1 } else { at_least })
  Outcome { fitting: better.fitting else fallback, is_cut_short: better.is_cut_short }
}

// The least score that would improve on this fitting.
spec fn score_after(best: Fitting?, at_least: Int) -> Int {
  if best is some(found) { found.score + 1 } else { at_least }
}

// Returns fittings that let as many homes pass as `start`, but have more room or leave the tightest
// home more. No room is given up to bring a home in by less than a `step`.
pub fn improvements(
  layout: Layout,
  budget: Budget,
  stock: Stock,
  start: Fitting,
  step: MicroDb,
) -> List<Fitting> {
  var search = Search { layout, budget, stock, effort: usual_effort }
  mid_window = (budget.ceiling() - budget.floor()) / 2
  (brightest, is_cut_short) = search.with_most_spare(start, mid_window)

  // A fitting that has to keep its room as well can't leave more, unless some were missed.
  most_spare = if is_cut_short { mid_window } else { brightest.aim.spare }

  // Bringing in the home that's furthest out comes before room. But that home may be one that an
  // aim leaves out, and then room is worth more than bringing in the others.
  var fittings = List<Fitting>(), at_least = start.score * outlook.home_worth(layout)
  for spare in [min(brightest.aim.spare, 0).floor_div(step) * step, start.aim.spare] {
    search.effort = usual_effort / 2
    roomiest =
      search.highest_score(Aim { spare, counts_room: true }, at_least).fitting else continue
    fittings.push(search.with_most_spare(roomiest, most_spare).0)
    at_least = roomiest.score + 1
  }

  fittings + [brightest]
}

// Sites that choose among the same items need as many splitters as there are sites. Finding out by
// search that there are too few would try every way to place them.
fn has_enough(layout: Layout, stock: Stock) -> Bool {
  var sites_by_items = Map<List<Size>, Int>()
  for site in layout.sites {
    sites_by_items.increment(Set.of(site.choices.map(choice => choice.item)).keys().sorted())
  }

  sites_by_items.all(
    (items, sites) => items.sum(item => min(stock.items[item].count else sites, sites)) >= sites
  )
}

// `effort` is the number of dead ends that it may still meet.
type Search { layout: read Layout, budget: Budget, stock: read Stock, effort: Size }

// What came of trying for a score. One that's out of reach isn't worth trying for again.
type Attempt = reached(Fitting) | out_of_reach | gave_up

// Bisects on the score. The outlook's own comes first, since only the stock can keep it from that.
fn Search.highest_score(edit self, aim: Aim, at_least: Int) -> Outcome {
  claim result.is_cut_short == Search.reach returned :gave_up
  claim if result.fitting is some(found) { found.score >= at_least }

  // It stops short of a higher score only for one of these reasons.
  claim result.is_cut_short
    or has_enough returned false
    or (any Outlook.best_score(_, _) returned top {
      not (top is some(score) and score >= score_after(result.fitting, at_least))
    })
    or any Search.reach(goal: missed) returned :out_of_reach {
      missed <= score_after(result.fitting, at_least)
    }

  var outcome = Outcome { fitting: none }
  if not has_enough(@layout, @stock) { return outcome }
  outlook = outlook.of(@layout, @budget, aim)
  most = outlook.best_score(@layout) else return outcome
  var low = at_least, high = most, goal = most
  while low <= high {
    invariant low == score_after(outcome.fitting, at_least) and low >= at_least
    invariant low > high or low <= goal <= high
    invariant outcome.is_cut_short
      or high == most
      or any Search.reach(goal: missed) returned :out_of_reach { missed == high + 1 }

    match @reach(aim, outlook, goal) {
      :reached(found) => (low, outcome.fitting) = (found.score + 1, found)
      :out_of_reach => high = goal - 1
      :gave_up => (high, outcome.is_cut_short) = (goal - 1, true)
    }

    goal = (low + high).floor_div(2)
  }

  outcome
}

// Keeps the score, and bisects on what the tightest home has to spare, in hundredths of a dB. Also
// returns whether it gave up on any amount.
fn Search.with_most_spare(edit self, take best: Fitting, at_most: MicroDb) -> (Fitting, Bool) {
  var low = best.aim.spare.floor_div(hundredth) + 1
  var high = at_most.floor_div(hundredth), is_cut_short = false
  while low <= high {
    target = (low + high).floor_div(2)
    aim = Aim { ..best.aim, spare: target * hundredth }
    match @reach(aim, outlook.of(@layout, @budget, aim), best.score) {
      :reached(found) => (low, best) = (target + 1, found)
      :out_of_reach => high = target - 1
      :gave_up => (high, is_cut_short) = (target - 1, true)
    }
  }

  (best, is_cut_short)
}

// A choice's position at its site, and how much less it can score than the best one there.
data Option { position: Size, regret: Size }

// A site that's been given a choice. `slack` is how much score could still be given up before that.
type Placed { level: MicroDb, slack: Int, chosen: Option, untried: List<Option> }
  claim @slack >= 0 and every option in @untried { option.regret <= @slack }

// The sites before the next one, and the stock that they leave.
type Partial { placed: List<Placed> = [], left: List<Size?> }

fn Partial.level_at(self, layout: Layout, site: Size) -> MicroDb {
  match layout.sites[site].supply {
    :from_olt(level) => level
    :linked(link) => {
      placed = @placed[link.site]
      placed.level
        - layout.sites[link.site].choices[placed.chosen.position].loss(link.leg)
        - link.loss
    }
  }
}

fn Partial.restock(edit self, choice: Choice, change: Int) {
  if edit @left[choice.item] is some(count) { count += change }
}

// Puts the last site's splitter back in stock. Returns none if no site has one.
fn Partial.take_back(edit self, layout: Layout) -> Placed? {
  claim (result is none) == (old @placed).is_empty()

  last = try @placed.pop()
  @restock(layout.sites[@placed.size].choices[last.chosen.position], 1)
  last
}

// All that the remaining sites depend on. The same splitters in another order often lead to the
// same situation, so remembering the dead ends saves most of the work.
fn Partial.situation(self, layout: Layout, open_sites: [Size]) -> List<Int> {
  var facts: List<Int> = [@placed.size]
  for site in open_sites { facts.push(@level_at(layout, site)) }
  for count in @left { facts.push(count else continue) }
  facts
}

// The choices at the next site that are in stock and give up no more than `slack`. The best is
// last.
fn Partial.options(self, layout: Layout, outlook: Outlook, slack: Int) -> List<Option> {
  claim every option in result { option.regret <= slack }

  at = @placed.size
  (choices, level) = (layout.sites[at].choices[..], @level_at(layout, at))
  scores = choices.map(choice => outlook.score(at, level, choice))
  best = scores.filter_map(score => score).max() else panic("the outlook allowed this light")
  var options = List<Option>()
  for position, score in reverse scores {
    regret = best - (score else continue)
    if regret <= slack and @left[choices[position].item] != 0 {
      options.push(Option { position, regret })
    }
  }

  options.sort_by(option => -option.regret)
  options
}

// For each site, lists the sites from there on that are fed by an earlier one.
fn open_sites_of(layout: Layout) -> List<List<Size>> {
  var open_sites = List<List<Size>>.filled(layout.sites.size, [])
  for at, site in layout.sites {
    :linked(link) = site.supply else continue
    for next in link.site + 1..=at { open_sites[next].push(at) }
  }

  open_sites
}

// Finds a fitting that scores at least `goal`. It may use only part of the effort that's left, so
// that an easier goal can still be tried after it.
fn Search.reach(edit self, aim: Aim, outlook: Outlook, goal: Int) -> Attempt {
  claim if result is :reached(found) { found.score >= goal }

  // A goal is out of reach only if the outlook rules it out, or no choice is left to take back.
  claim if result is :out_of_reach {
    (any Outlook.best_score(_, _) returned top { not (top is some(score) and score >= goal) })
      or last Partial.take_back returned none
  }

  layout = @layout
  var slack = (outlook.best_score(layout) else return :out_of_reach) - goal
  if slack < 0 { return :out_of_reach }
  open_sites = open_sites_of(layout)
  reserve = @effort / 2
  var partial = Partial { left: @stock.items.map(item => item.count) }

  // The most slack with which each situation has failed.
  var dead_ends = Map<List<Int>, Int>()
  while partial.placed.size < layout.sites.size {
    situation = partial.situation(layout, open_sites[partial.placed.size])
    var options: List<Option> = if (dead_ends.get(situation) else -1) >= slack {
      []
    } else {
      partial.options(layout, outlook, slack)
    }

    while options.is_empty() {
      at = partial.placed.size
      edit failed = dead_ends.get_or_insert(partial.situation(layout, open_sites[at]), slack)
      failed = max(failed, slack)
      last = partial.take_back(layout) else return :out_of_reach
      if @effort == reserve { return :gave_up }
      @effort -= 1
      slack = last.slack
      options = take last.untried
    }

    at = partial.placed.size
    chosen = options.pop() else panic("there are options")
    partial.restock(layout.sites[at].choices[chosen.position], -1)
    partial.placed.push(Placed {
      level: partial.level_at(layout, at),
      slack,
      chosen,
      untried: options,
    })

    slack -= chosen.regret
  }

  splitters = List.filled_by(
    layout.sites.size,
    at => layout.sites[at].choices[partial.placed[at].chosen.position].splitter,
  )
  :reached(Fitting { splitters, aim, score: goal + slack })
}
