import ./decibels { ExactDbm }
import ./helpers { position, road, row, stock_of }
import ./network { Baseline, Reading }

test "the check refuses a change that harms a home, or that isn't in stock" {
  plan = Plan { network: road() }
  var fitted = road().parts()
  expect is_allowed(plan, road())
  fitted[1] = :splitter(:uneven(each(1, 11)))
  expect not is_allowed(plan, layout.refit(road(), fitted))
}

test "the check refuses a change that takes a home's expected light out of range, or further out" {
  // This takes 3.01 dB from A1, which still passes on paper.
  var rows = copy road().rows, fitted = road().parts()
  fitted[1] = :splitter(:uneven(5))
  (expected, is_harmed): (ExactDbm, Bool) =
    each((-20.99, false), (-20.990001, true), (-25, true), (-7, false))
  rows[3].baseline = Baseline { measured: -20, expected }
  rows[3].reading = each(none, :dark, :dbm(-15))
  plan = Plan { network: Network.of(rows) }
  expect is_allowed(plan, layout.refit(plan.network, fitted)) != is_harmed
}

test "the check refuses harm to a home's reading, but not to darkness or another row's reading" {
  var rows = copy road().rows, fitted = road().parts()
  fitted[1] = :splitter(:uneven(5))
  (reading, is_harmed): (Reading, Bool) = each(
    (:dbm(-20.99), false),
    (:dbm(-20.991), true),
    (:dbm(-25), true),
    (:dbm(-7), false),
    (:dark, false),
  )
  at = position(road(), each("A1", "A"))
  rows[at].reading = reading
  plan = Plan { network: Network.of(rows) }
  expect is_allowed(plan, layout.refit(plan.network, fitted))
    != (is_harmed and rows[at].part is :home)
}

test "the check counts the homes that a splitter lights, and wants them in stock" {
  direct = [row("OLT 2", "", "olt"), row("Direct", "OLT 2", "home", 80_000)]
  plan = Plan { network: Network.of(road().rows + direct) }
  expect plan.survey().summary.passing == 4
  expect does_deliver(plan, plan.network, 3) and not does_deliver(plan, plan.network, 4)
  expect not does_deliver(Plan { ..plan, stock: stock_of([]) }, plan.network, 0)
}
