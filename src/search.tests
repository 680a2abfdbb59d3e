import ./helpers { Growth, grow, home_spares, long_road, ordinary_road, row, stock_of }
import ./network { Network }
import ./plan { Plan }

data Found { splitters: List<Splitter>?, is_cut_short: Bool = false }

// Of the fittings that let the most homes pass, finds the one that leaves the tightest the most.
fn search(plan: Plan, effort: Size = usual_effort) -> Found {
  sites = layout.of(plan, :same_size)
  outcome = most_homes(sites, plan.budget, plan.stock, effort: effort)
  start = outcome.fitting else return Found { splitters: none, is_cut_short: outcome.is_cut_short }
  brightest = improvements(sites, plan.budget, plan.stock, start, hundredth).last()
  Found { splitters: brightest?.splitters, is_cut_short: outcome.is_cut_short }
}

// Puts these splitters, in order, in place of the plan's own.
fn fitted_with(plan: Plan, splitters: [Splitter]) -> Plan {
  var fitted = plan.network.parts(), next = 0
  for edit part in fitted {
    if part is not :splitter(_) { continue }
    part = :splitter(splitters[next])
    next += 1
  }

  Plan { ..plan, network: layout.refit(plan.network, fitted) }
}

fn least_spare(plan: Plan, splitters: [Splitter]) -> MicroDb? {
  home_spares(plan, fitted_with(plan, splitters).network).values().min()
}

// Lists every way to fill the sites, within the stock.
fn every_fitting(plan: Plan) -> List<List<Splitter>> {
  var fittings: List<List<Splitter>> = [[]]
  for site in layout.of(plan, :same_size).sites {
    fittings = fittings.flat_map(begun => site.choices.map(choice => begun + [choice.splitter]))
  }

  fittings.filter(fitting => plan.stock.items.all(item => {
    used =
      fitting.count(splitter => splitter == item.splitter or splitter.swapped() == item.splitter)
    used <= (item.count else used)
  }))
}

test "the search does as well as trying everything" (
  steps: [Growth; 4],
  counts: [u8; 3],
  launch: u8,
) {
  stock = stock_of([
    ("5/95", Size(counts[0] % 3)),
    ("30/70", Size(counts[1] % 3)),
    ("1:2", Size(counts[2] % 3)),
    ("1:8", none),
  ])
  budget = Budget { launch: decibels.Db.units((Int(launch % 16) - 10) * 1000) }
  plan = Plan { network: grow(steps, fills_homes: true), budget, stock }
  before = home_spares(plan, plan.network)
  harmless = every_fitting(plan).filter(fitting => {
    after = home_spares(plan, fitted_with(plan, fitting).network)
    before.all((name, spare) => after[name] >= min(spare, 0))
  })

  outcome = search(plan)
  expect not outcome.is_cut_short and (outcome.splitters is none) == harmless.is_empty()
  found = outcome.splitters else return
  expect harmless.has(found)

  best = harmless.filter_map(fitting => least_spare(plan, fitting)).max() else return
  least = least_spare(plan, found) else panic("there are homes")
  if best >= 0 {
    expect least.floor_div(hundredth) == best.floor_div(hundredth)
  }
}

fn ratios(outcome: Found) -> Text {
  (outcome.splitters else return "none")
    .filter(splitter => splitter.is_two_way())
    .map(splitter => "{splitter}")
    .join(" ")
}

test "taps take more and more along a road" {
  expect ratios(search(Plan { network: long_road(6, 4000) }))
    == "5/95 10/90 15/85 20/80 40/60 80/20"
}

test "a home that can't be helped doesn't stop the others from being" {
  network = Network.of(long_road(6, 4000).rows + [row("Remote", "Box 1", "home", 200_000)])
  plan = Plan { network }
  expect plan.survey().summary.failing_on_paper > 1
  found = search(plan).splitters else panic("the fitted splitters are in stock")
  expect fitted_with(plan, found).survey().summary.failing_on_paper == 1
}

fn two_of_each_tap() -> Stock {
  Stock {
    items: Stock.common().items
      .map(item => stock.Item { ..item, count: if item.splitter.is_two_way() { 2 } else { none } }),
  }
}

test "a long road is searched to the end with a scarce stock" {
  plan = Plan { network: long_road(16, 700), stock: two_of_each_tap() }
  outcome = search(plan)
  expect not outcome.is_cut_short
  expect fitted_with(plan, outcome.splitters else []).survey().summary.failing_on_paper == 0
}

test "a search that gives up says so, and too few splitters need no search" {
  too_long = Plan { network: long_road(24, 700), stock: two_of_each_tap() }
  expect search(too_long, effort: 3).is_cut_short
  expect search(Plan { network: long_road(25, 100), stock: two_of_each_tap() }, effort: 3)
    == Found { splitters: none }
}

test "a search that gives up has still made the most of the plentiful splitters" {
  plentiful: List<(Str, Size?)> = [("20/80", none), ("1:8", none), ("10/90", none), ("50/50", none)]
  network = Network.of(ordinary_road(14, "A") + ordinary_road(14, "B"))
  plan = Plan { network, stock: stock_of(plentiful + [("5/95", 1)]) }
  outcome = search(plan, effort: 0)
  expect outcome.is_cut_short

  without_scarce = search(Plan { network, stock: stock_of(plentiful) })
  passing = fitted_with(plan, without_scarce.splitters else []).survey().summary.passing
  expect passing > plan.survey().summary.passing
  expect fitted_with(plan, outcome.splitters else []).survey().summary.passing >= passing
}

test "however soon its effort runs out, a search that lights fewer homes says that it was cut short" {
  stock = stock_of([("20/80", none), ("1:8", none), ("10/90", 4), ("30/70", 1), ("50/50", 1)])
  network = Network.of(ordinary_road(12, "A") + ordinary_road(each(3, 7), "B"))
  sites = layout.of(Plan { network, stock }, :same_size)
  full = most_homes(sites, Budget {}, stock)
  expect not full.is_cut_short

  outcomes =
    List.filled_by(16, power => most_homes(sites, Budget {}, stock, effort: (1 << power) - 1))
  expect outcomes.all(
    outcome => outcome.is_cut_short or outcome.fitting?.score == full.fitting?.score
  )
  expect outcomes.any(outcome => outcome.fitting?.score != full.fitting?.score)
}
