import ./decibels { Db }
import ./helpers { Growth, grow, ordinary_road, stock_of }
import ./network { Network }
import ./parts { Part }
import ./plan { Plan }

// Far less than any home has, so that it asks only that none is harmed.
const any_spare = -1_000_000_000

test "the best score is that of the best harmless choice, in homes and then in room" (
  steps: [Growth; 5],
  fills_homes: Bool,
  launch: u8,
) {
  plan = Plan {
    network: grow(steps, fills_homes),
    budget: Budget { launch: Db.units((Int(launch % 20) - 14) * 1000) },
    stock: stock_of([("10/90", none), ("1:2", none), ("1:8", none)]),
  }

  sites = layout.of(plan, :same_size)
  if sites.sites.is_empty() { return }
  var fittings: List<List<Part>> = [plan.network.parts()]
  for site in sites.sites {
    fittings = fittings.flat_map(begun => site.choices.map(choice => {
      var fitted = begun
      fitted[site.row] = :splitter(choice.splitter)
      fitted
    }))
  }

  before = plan.survey().levels
  scores = fittings.filter_map(fitted => {
    after = Plan { ..plan, network: layout.refit(plan.network, fitted) }.survey()
    for at, part in fitted {
      spare = plan.budget.spare(after.levels[at])
      if part is :home and spare < min(plan.budget.spare(before[at]), 0) { return none }
    }

    some(after.summary.passing * home_worth(sites) + after.summary.room)
  })

  aim = Aim { spare: any_spare, counts_room: true }
  expect of(sites, plan.budget, aim).best_score(sites) == scores.max()
}

test "nine taps of an ordinary road can be lit, with 0.74 dB to spare and not 0.8" {
  plan = Plan { network: Network.of(ordinary_road(9)) }
  sites = layout.of(plan, :same_size)
  expect of(sites, plan.budget, Aim { spare: 740_000 }).best_score(sites) == 45
  expect of(sites, plan.budget, Aim { spare: 800_000 }).best_score(sites) is none
}
