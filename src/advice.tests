import ./budget { Budget }
import ./decibels { Db, MicroDb }
import ./helpers {
  Growth, district, example, grow, home_spares, long_road, marginal_plan, ordinary_road, position,
  road, row, stock_of, with_baselines_and_readings_nearby,
}
import ./network { Baseline, Reading, Row }
import ./parts { Part, Splitter }
import ./stock { Item, Stock }
import ./baselines
import ./decibels
import ./edits
import ./light
import ./plain_search { most_passing }

fn following_advice(plan: Plan) -> Plan {
  Plan { ..plan, network: advise(plan).suggestion else panic("there's no suggestion") }
}

fn part_of(plan: Plan, name: Str) -> Text {
  "{plan.network.rows[position(plan.network, name)].part}"
}

test "the example's far homes are brought in, with room at every box, and then nothing is left to do" {
  plan = following_advice(example())
  summary = plan.survey().summary
  expect summary.passing == 12 and summary.room == 32
  expect advise(plan) == Advice { suggestion: none, is_cut_short: false }
}

test "a road laid out with 1:2s gets uneven taps, with each cluster on a tap leg" {
  network = long_road(6, 4000)
  halves = network.parts()
    .map(part => if part is :splitter(:uneven(_)) { Part.splitter(:even(2)) } else { part })
  plan = following_advice(Plan { network: layout.refit(network, halves) })
  expect plan.survey().summary.passing == 7 and part_of(plan, "T1") == "5/95"
  expect plan.network.rows[position(plan.network, "Box 1")].leg == :tap
}

test "a box with no homes yet is left enough light" {
  network = Network.of([
    row("OLT", "", "olt"),
    row("Tap", "OLT", "1/99", 20_000),
    row("Empty", "Tap:tap", "1:8"),
    row("Far", "Tap", "1:8", 10_000),
    row("Home", "Far", "home"),
  ])
  expect Plan { network }.survey().summary.room == 7
  expect following_advice(Plan { network }).survey().summary.room == 15
}

test "a splitter is made smaller only where a home can't pass otherwise" {
  network = Network.of([
    row("OLT", "", "olt"),
    row("Tap", "OLT", "1:2", 20_000),
    row("Near", "Tap", "1:8"),
    row("Near home", "Near", "home"),
    row("Far", "Tap", "1:32", 30_000),
    row("Far home", "Far", "home"),
  ])
  plan = following_advice(Plan { network })
  expect plan.survey().summary.passing == 2
  expect part_of(plan, "Near") == "1:8" and part_of(plan, "Far") == "1:8"
}

test "a home that's too bright is dimmed" {
  network =
    Network.of([row("OLT", "", "olt"), row("Box", "OLT", "1:4"), row("Home", "Box", "home")])
  expect following_advice(Plan { network }).survey().summary.passing == 1
}

test "a box becomes a tap, or a tap a box, if nothing else lets a home pass" {
  uneven = Network.of([
    row("OLT", "", "olt"),
    row("Box", "OLT", "1:8", 20_000),
    row("Near", "Box", "home"),
    row("Far", "Box", "home", 60_000),
  ])
  tapped = following_advice(Plan { network: uneven })
  expect tapped.survey().summary.passing == 2 and part_of(tapped, "Box") == "3/97"

  close = Network.of([
    row("OLT", "", "olt"),
    row("Tap", "OLT", "1:2"),
    row("Left", "Tap", "home"),
    row("Right", "Tap", "home"),
  ])
  boxed = following_advice(Plan { network: close })
  expect boxed.survey().summary.passing == 2 and part_of(boxed, "Tap") == "1:64"
}

test "a splitter that's out of stock is replaced, if anything can replace it" {
  plan = Plan { network: road(), stock: stock_of([("5/95", 2), ("1:8", 2)]) }
  expect plan.stock.has_all(following_advice(plan).network.parts())
  expect advise(Plan { ..plan, stock: stock_of([("5/95", 1), ("1:8", 2)]) }).suggestion is none
}

test "a suggestion changes only splitters, within the stock, and costs no passing home" (
  steps: [Growth; 8],
  counts: [u8; 17],
  budget: Budget,
  is_usual_budget: Bool,
) {
  items = Stock.common().items
  plan = Plan {
    network: grow(steps, fills_homes: true),
    budget: if is_usual_budget { Budget {} } else { budget },
    stock: Stock {
      items: List.filled_by(items.size, at => Item {
        ..items[at],
        count: Size((counts[at] +% 2) % 4),
      }),
    },
  }

  suggested = advise(plan).suggestion else return
  (before, after) = (plan.survey(), Plan { ..plan, network: suggested }.survey())
  expect suggested.rows.size == plan.network.rows.size
  for at, was in plan.network.rows {
    now = suggested.rows[at]
    expect Row { ..now, part: was.part, leg: was.leg } == was
    expect now.part == was.part or (now.part is :splitter(_) and was.part is :splitter(_))
    if was.part is :home and plan.budget.verdict(before.levels[at]) is :passes {
      expect plan.budget.verdict(after.levels[at]) == :passes
    }
  }

  for item in plan.stock.items {
    used = suggested.rows.count(
      now => now.part == :splitter(item.splitter) or now.part == :splitter(item.splitter.swapped())
    )
    expect item.count is some(count) and used <= count
  }
}

// Every network that the planner could make by typing splitters from stock into the table. It
// shares nothing with the search.
fn typed_choices(plan: Plan) -> List<Network> {
  splitters = Set.of(plan.stock.items.flat_map(item => [item.splitter, item.splitter.swapped()]))
  var networks: List<Network> = [plan.network]
  for at, was in plan.network.rows {
    if was.part is not :splitter(_) { continue }
    var typed = List<Network>()
    for network in networks {
      for splitter in splitters {
        changed = Row { ..network.rows[at], part: :splitter(splitter) }
        next = edits.replace_row(network, at, changed) catch _ { continue }
        if plan.stock.has_all(next.parts()[..at + 1]) { typed.push(next) }
      }
    }

    networks = typed
  }

  networks
}

fn harmless_among(plan: Plan, networks: [Network]) -> List<Network> {
  (before, expected_before) = (home_spares(plan, plan.network), expected_spares(plan, plan.network))
  measured_before = measured_spares(plan, plan.network)
  networks.filter(network => {
    is_no_worse(home_spares(plan, network), before)
      and is_no_worse(expected_spares(plan, network), expected_before)
      and is_no_worse(measured_spares(plan, network), measured_before)
  })
}

fn is_no_worse(spares: Map<Text, MicroDb>, before: Map<Text, MicroDb>) -> Bool {
  spares.all((name, spare) => spare >= min(before[name], 0))
}

// What each home that has been measured would have to spare, if it were again in this network.
fn measured_spares(plan: Plan, network: Network) -> Map<Text, MicroDb> {
  var spares = Map<Text, MicroDb>()
  if network.rows.all(each_row => each_row.reading is none) { return spares }
  before = light.trace_levels(plan.network, plan.budget, plan.stock)
  for at, level in light.trace_levels(network, plan.budget, plan.stock) {
    home = network.rows[at]
    (:home, :dbm(measured)) = (home.part, home.reading) else continue
    gain = level - before[position(plan.network, home.name)]
    spares[home.name] = plan.budget.spare(decibels.micro(measured) + gain)
  }

  spares
}

// What each home with a baseline would be expected to have to spare in this network.
fn expected_spares(plan: Plan, network: Network) -> Map<Text, MicroDb> {
  var spares = Map<Text, MicroDb>()
  if network.baseline_count() == 0 { return spares }
  for moved in baselines.follow_road(plan, network).rows {
    if moved.part is :home and moved.baseline is some(baseline) {
      spares[moved.name] = plan.budget.spare(baseline.expected.units)
    }
  }

  spares
}

fn passing(plan: Plan, network: Network) -> Int {
  home_spares(plan, network).count((_, spare) => spare >= 0)
}

fn expect_most_homes(plan: Plan) {
  advice = advise(plan)
  expect not advice.is_cut_short
  most = harmless_among(plan, typed_choices(plan))
      .map(network => passing(plan, network))
      .max() else {
    expect advice.suggestion is none
    return
  }

  advised = advice.suggestion else plan.network
  expect harmless_among(plan, [advised]).size == 1
  expect passing(plan, advised) == most and plan.stock.has_all(advised.parts())
}

test "no harmless choice from stock lets more homes pass than the advice" (seed: u64) {
  set_time_limit(120s)
  expect_most_homes(marginal_plan(seed))
}

test "with baselines and readings, no harmless choice lets more homes pass than the advice" (
  seed: u64,
) {
  set_time_limit(120s)
  expect_most_homes(with_baselines_and_readings_nearby(marginal_plan(seed), seed))
}

test "a few taps that many sites want go where the most homes pass" (seed: u64) {
  set_time_limit(120s)
  plan = marginal_plan(seed, splitters: 6, fitted: ["1:2"])
  expect_most_homes(Plan { ..plan, stock: stock_of([("1:2", none), ("10/90", 2), ("30/70", 1)]) })
}

test "the plain search finds as many homes as typing in every choice" (seed: u64) {
  set_time_limit(120s)
  plan = marginal_plan(seed)
  typed = harmless_among(plan, typed_choices(plan)).map(network => passing(plan, network))
  expect most_passing(plan) == typed.max()
}

// The advice lights as many homes as the plain search, unless a limited stock cut it short. Returns
// whether it was cut short.
fn compare_with_plain_search(plan: Plan) -> Bool {
  advice = advise(plan)
  lit = passing(plan, advice.suggestion else plan.network)
  most = most_passing(plan) else panic("the table's own splitters are in stock")
  expect lit == most or (advice.is_cut_short and passing(plan, plan.network) <= lit < most)
  expect not advice.is_cut_short or plan.stock.items.any(item => item.count is not none)
  advice.is_cut_short
}

test "on long roads that share a few good taps, the advice agrees with the plain search" (
  seed: u64,
) {
  set_time_limit(120s)
  _ = compare_with_plain_search(district(seed, roads: 3, taps_per_road: 8))
}

// Twenty splitters on one or two OLTs, with homes that may be too dim or too bright.
fn tangle(seed: u64, launch: u8) -> Plan {
  plan = marginal_plan(seed, splitters: 20, fitted: ["1:2", "1:2", "30/70", "1:4"])
  Plan {
    ..plan,
    budget: Budget { ..plan.budget, launch: Db.units(Int(launch) * 50) },
    stock: stock_of([("1:2", none), ("30/70", none), ("1:4", 20), ("10/90", 2), ("1:8", 1)]),
  }
}

test "on a tangle of forks, the advice agrees with the plain search" (seed: u64, launch: u8) {
  set_time_limit(120s)
  _ = compare_with_plain_search(tangle(seed, launch))
}

test "with baselines and readings, the advice agrees with the plain search on roads and tangles" (
  seed: u64,
  launch: u8,
) {
  set_time_limit(120s)
  plan = each(district(seed, roads: 3, taps_per_road: 8), tangle(seed, launch))
  _ = compare_with_plain_search(with_baselines_and_readings_nearby(plan, seed))
}

// A search that always gave up would pass the last three tests.
test "long roads and tangles of forks are usually searched to the end" {
  seed = u64(each(0..10))
  expect not compare_with_plain_search(district(seed, roads: 3, taps_per_road: 8))
  expect not compare_with_plain_search(tangle(seed, launch: 100))
}

fn town(seed: Int) -> Plan { district(u64(seed), roads: 28, taps_per_road: 8) }

test "on 1,000 rows with no limit on the stock, the advice agrees with the plain search" {
  set_time_limit(120s)
  plan = town(each(0..4))
  stock = Stock { items: plan.stock.items.map(item => Item { ..item, count: none }) }
  expect plan.network.rows.size >= 1000 and not compare_with_plain_search(Plan { ..plan, stock })
}

test "on 1,000 rows with a scarce stock, the advice agrees with the plain search unless it gave up" {
  set_time_limit(120s)
  were_cut_short = List.filled_by(6, seed => compare_with_plain_search(town(seed)))
  expect were_cut_short.has(true) and were_cut_short.has(false)
}

// Each splitter in the table, and the one that this network has in its place.
fn replacements(plan: Plan, network: Network) -> List<(Splitter, Splitter)> {
  var pairs = List<(Splitter, Splitter)>()
  for at, was in plan.network.rows {
    if (was.part, network.rows[at].part) is (:splitter(fitted), :splitter(other)) {
      pairs.push((fitted, other))
    }
  }

  pairs
}

// 0 if every splitter keeps its size, 1 if only boxes change theirs and stay even, and otherwise 2.
fn resizing(plan: Plan, network: Network) -> Int {
  resized = replacements(plan, network).filter(((was, now)) => was.ways() != now.ways())
  if resized.is_empty() { return 0 }
  if resized.all(((was, now)) => was.ways() > 2 and now is :even(_)) { 1 } else { 2 }
}

// The order of preference in NOTES.md. Larger is better.
fn preference(plan: Plan, network: Network) -> List<Int> {
  spare = (home_spares(plan, network).values().min() else 0).floor_div(100_000)
  room = Plan { ..plan, network }.survey().summary.room
  [passing(plan, network), -resizing(plan, network), min(spare, 0), room, spare]
}

test "among choices that pass as many homes, the advice follows the order of preference" (
  seed: u64,
) {
  set_time_limit(120s)
  expect_order_of_preference(marginal_plan(seed))
}

test "with baselines and readings, the advice follows the order of preference" (seed: u64) {
  set_time_limit(120s)
  expect_order_of_preference(with_baselines_and_readings_nearby(marginal_plan(seed), seed))
}

test "the advice follows the order of preference once a larger splitter has been put back" {
  expect_order_of_preference(marginal_plan(each(845, 20_619, 21_084, 22_367)))
}

fn expect_order_of_preference(plan: Plan) {
  typed = typed_choices(plan)
  advised = advise(plan).suggestion else plan.network

  // No splitter is made larger just for its room.
  best = harmless_among(plan, typed)
      .filter(network => replacements(plan, network).all(((was, now)) => now.ways() <= was.ways()))
      .map(network => preference(plan, network))
      .max()
    else return
  found = preference(plan, advised)
  expect found[..2] >= best[..2]

  // Nothing is given up for a home that could never pass, so it may be further out than it need be.
  var could_pass = Set<Text>()
  for network in typed {
    if resizing(plan, network) > resizing(plan, advised) { continue }
    for name, spare in home_spares(plan, network) {
      if spare >= 0 { could_pass.add(name) }
    }
  }

  if could_pass.size == plan.survey().summary.homes { expect found >= best }
}

test "a road that's too long costs another road none of its room" {
  network = Network.of(
    ordinary_road(each(14, 30)) + [
      row("OLT", "", "olt"),
      row("Tap", "OLT", "1/99", 20_000),
      row("Empty", "Tap:tap", "1:8"),
      row("Far", "Tap", "1:8", 10_000),
      row("Home", "Far", "home"),
    ]
  )
  plan = following_advice(Plan { network })
  expect plan.survey().summary.passing == 46 and plan.survey().room[position(network, "OLT")] == 15
}

test "an ordinary road of any length is lit as far as its ninth tap, and isn't cut short" {
  taps = each(1..=30)
  plan = Plan { network: Network.of(ordinary_road(taps)) }
  advice = advise(plan)
  expect not advice.is_cut_short
  expect passing(plan, advice.suggestion else plan.network) == 5 * min(taps, 9)
}

test "a splitter stays if it's only needed to suit a later change that's dropped" {
  plan = tangle(seed: 57, launch: 57)
  expect part_of(following_advice(plan), "R5") == part_of(plan, "R5")
}

// For each splitter that the advice changes, how the plan would do with all but that change. It
// leaves out those that would be short of stock or harm a home.
fn without_each_change(plan: Plan, advised: Network) -> List<(Size, List<Int>)> {
  var outcomes = List<(Size, List<Int>)>()
  for at, was in plan.network.rows {
    if advised.rows[at].part == was.part { continue }
    var fitted = advised.parts()
    fitted[at] = was.part
    if not plan.stock.has_all(fitted) { continue }
    for network in harmless_among(plan, [layout.refit(plan.network, fitted)]) {
      outcomes.push((at, preference(plan, network)))
    }
  }

  outcomes
}

fn apart_from_room(liked: [Int]) -> List<Int> { [liked[0], liked[1], liked[2], liked[4]] }

test "every change in a suggestion gains something, and a larger splitter more than room" {
  set_time_limit(120s)
  seed = each(0..120)
  plan = tangle(u64(seed), launch: u8(seed))
  advised = advise(plan).suggestion else return
  found = preference(plan, advised)
  for (at, without) in without_each_change(plan, advised) {
    expect without < found
    (:splitter(was), :splitter(now)) =
      (plan.network.rows[at].part, advised.rows[at].part) else panic("only splitters change")
    if now.ways() > was.ways() { expect apart_from_room(without) < apart_from_room(found) }
  }
}

test "a tap isn't swapped for a 1:8 just for its outputs" {
  plan = district(seed: 69, roads: 3, taps_per_road: 10)
  expect part_of(following_advice(plan), "R75") != "1:8"
}
