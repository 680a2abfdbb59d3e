// Chooses a splitter for each site, so that the home with the least light to spare has the most.
//
// It bisects on that amount. For each target it works back from the homes to the range of light
// that each site could serve them with, and then tries choices from the OLT outward, within those
// ranges and the stock.
import ./budget { Budget }
import ./curve { Window, span_of }
import ./decibels { MicroDb, hundredth }
import ./layout { Choice, Layout, Link }
import ./parts { Leg, Splitter }
import ./stock { Stock }

// `splitters` has one for each site, or is none if the stock can't fill them without harming a
// home. If the search was cut short, a better answer may exist.
pub data Outcome { splitters: List<Splitter>?, is_cut_short: Bool = false }

// How many dead ends one target may meet. A scarce stock can make their number grow exponentially.
pub const usual_effort = 200_000

pub fn best_splitters(
  layout: Layout,
  budget: Budget,
  stock: Stock,
  effort: Size = usual_effort,
) -> Outcome {
  if not has_enough(layout, stock) { return Outcome { splitters: none } }

  needs = needs_of(layout, budget)
  var outcome = Outcome { splitters: none }

  // Targets are in hundredths of a dB. At `low`, no home needs more than it has now.
  var low = (needs.map(need => need.least_spare).min() else 0).floor_div(hundredth)
  var high = max((budget.ceiling() - budget.floor()) / 2 / hundredth, low)

  // Passing matters most, so a search that's cut short elsewhere mustn't make this skip it.
  var target = min(0, high)
  while low <= high {
    attempt =
      meet_target(layout, stock, windows_for(layout, budget, needs, target * hundredth), effort)
    if attempt.is_cut_short { outcome.is_cut_short = true }
    if attempt.splitters is some(found) {
      outcome.splitters = found
      low = target + 1
    } else {
      high = target - 1
    }

    target = (low + high).floor_div(2)
  }

  outcome
}

// Sites that choose among the same items need as many splitters as there are sites. Finding out by
// search that there are too few would try every way to place them.
fn has_enough(layout: Layout, stock: Stock) -> Bool {
  var sites_by_items = Map<List<Size>, Int>()
  for site in layout.sites {
    sites_by_items.increment(Set.of(site.choices.map(choice => choice.item)).keys().sorted())
  }

  sites_by_items.all(
    (items, sites) => items.sum(item => min(stock.items[item].count else sites, sites)) >= sites
  )
}

const any_light = Window { low: -(1 << 60), high: 1 << 60 }

// A home that passes has to go on passing, and one that fails may get no worse. A home that no
// choice could make pass isn't held to the target, or it would keep the others from being helped.
data Need { least_spare: MicroDb, can_pass: Bool }

fn needs_of(layout: Layout, budget: Budget) -> List<Need> {
  var reaches = List<Window>()
  for site in layout.sites {
    reaches.push(match site.supply {
      :from_olt(level) => Window { low: level, high: level }
      :linked(link) => reach_after(layout, reaches, link)
    })
  }

  passing = Window { low: budget.floor(), high: budget.ceiling() }
  layout.homes.map(home => Need {
    least_spare: min(budget.spare(home.level), 0),
    can_pass: not reach_after(layout, reaches, home.link).within(passing).is_empty(),
  })
}

// The least and the most light that could arrive over this link.
fn reach_after(layout: Layout, reaches: [Window], link: Link) -> Window {
  span_of(
    layout.sites[link.site].choices.map(
      choice => reaches[link.site].plus(-choice.loss(link.leg) - link.loss)
    )
  )
}

// For each choice at each site, a window outside which that choice can't meet the target. One
// that's inside it may still fail further on.
fn windows_for(
  layout: Layout,
  budget: Budget,
  needs: [Need],
  target: MicroDb,
) -> List<List<Window>> {
  var wanted = List.filled(layout.sites.size, [any_light; 2])
  for at, home in layout.homes {
    spare = if needs[at].can_pass {
      max(target, needs[at].least_spare)
    } else {
      needs[at].least_spare
    }

    demand(edit wanted, home.link, Window {
      low: budget.floor() + spare,
      high: budget.ceiling() - spare,
    })
  }

  var windows = List<List<Window>>.filled(layout.sites.size, [])
  for at, site in reverse layout.sites {
    (main, tap) = (wanted[at][Int(Leg.main)], wanted[at][Int(Leg.tap)])
    windows[at] =
      site.choices.map(choice => main.plus(choice.main_loss).within(tap.plus(choice.tap_loss)))
    if site.supply is :linked(link) { demand(edit wanted, link, span_of(windows[at])) }
  }

  windows
}

// Narrows what's wanted on a site's leg to what puts this window at the far end of the link.
fn demand(edit wanted: List<[Window; 2]>, link: Link, window: Window) {
  edit on_leg = wanted[link.site][Int(link.leg)]
  on_leg = on_leg.within(window.plus(link.loss))
}

// The sites before the next one, each with its light and the position of its choice.
type Partial { placed: List<(MicroDb, Size)> = [], left: List<Size?> }

fn Partial.level_at(self, layout: Layout, site: Size) -> MicroDb {
  match layout.sites[site].supply {
    :from_olt(level) => level
    :linked(link) => {
      (level, position) = @placed[link.site]
      level - layout.sites[link.site].choices[position].loss(link.leg) - link.loss
    }
  }
}

fn Partial.restock(edit self, choice: Choice, change: Int) {
  if edit @left[choice.item] is some(count) { count += change }
}

// All that the remaining sites depend on. The same splitters in another order often lead to the
// same situation, so remembering the dead ends saves most of the work.
fn Partial.situation(self, layout: Layout, open_sites: [Size]) -> List<Int> {
  var facts: List<Int> = [@placed.size]
  for site in open_sites { facts.push(@level_at(layout, site)) }
  for count in @left { facts.push(count else continue) }
  facts
}

// For each site, lists the sites from there on that are fed by an earlier one.
fn open_sites_of(layout: Layout) -> List<List<Size>> {
  var open_sites = List<List<Size>>.filled(layout.sites.size, [])
  for at, site in layout.sites {
    :linked(link) = site.supply else continue
    for next in link.site + 1..=at { open_sites[next].push(at) }
  }

  open_sites
}

fn meet_target(layout: Layout, stock: Stock, windows: [List<Window>], effort: Size) -> Outcome {
  open_sites = open_sites_of(layout)
  var partial = Partial { left: stock.items.map(item => item.count) }
  var dead_ends = Set<List<Int>>(), first_untried = 0
  while partial.placed.size < layout.sites.size {
    at = partial.placed.size
    (choices, level) = (layout.sites[at].choices[..], partial.level_at(layout, at))
    situation = partial.situation(layout, open_sites[at])
    var position = if dead_ends.has(situation) { choices.size } else { first_untried }
    while position < choices.size
        and not (windows[at][position].has(level) and partial.left[choices[position].item] != 0) {
      position += 1
    }

    if position < choices.size {
      partial.placed.push((level, position))
      partial.restock(choices[position], -1)
      first_untried = 0
      continue
    }

    dead_ends.add(situation)
    (_, last_tried) = partial.placed.pop() else return Outcome { splitters: none }
    if dead_ends.size > effort { return Outcome { splitters: none, is_cut_short: true } }
    partial.restock(layout.sites[at - 1].choices[last_tried], 1)
    first_untried = last_tried + 1
  }

  Outcome {
    splitters: List.filled_by(
      layout.sites.size,
      at => layout.sites[at].choices[partial.placed[at].1].splitter,
    ),
  }
}
