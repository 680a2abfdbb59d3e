// Short ways to build networks in tests.
import random
import ./budget { Budget }
import ./decibels { Db, Dbm, ExactDb, MicroDb, micro }
import ./expectation
import ./faults { Spot }
import ./light
import ./network { Baseline, Cable, Meters, Name, Network, Row }
import ./parts { Part, Splitter, outputs }
import ./plan { Plan }
import ./stock { Item, Stock }

// `feed` is "" for an OLT, a row's name, or a name and ":tap".
pub fn row(name: Name, feed: Str, part: Str, meters: Meters = 0) -> Row {
  (feeder, leg) = feed.cut(':')
  Row {
    name,
    fed_by: Name.of(feeder),
    leg: if leg is none { :main } else { :tap },
    cable: Cable { meters },
    part: Part.read(part) else panic("{part} isn't a part"),
  }
}

pub fn names(network: Network) -> Text { network.rows.map(each_row => "{each_row.name}").join(" ") }

// Two taps along a road, each with a cluster of homes.
pub fn road() -> Network {
  Network.of([
    row("OLT", "", "olt"),
    row("T1", "OLT", "10/90", 2000),
    row("A", "T1:tap", "1:8"),
    row("A1", "A", "home", 100),
    row("A2", "A", "home", 200),
    row("T2", "T1", "20/80", 1000),
    row("B", "T2:tap", "1:4"),
    row("B1", "B", "home", 100),
    row("End", "T2", "joint", 500),
  ])
}

// One row of a generated network. `place` picks among the outputs that are still free.
pub data Growth { place: u8, part: SmallPart, hundreds_of_meters: u8 }

pub table SmallPart | text: Str {
  home              | "home"
  joint             | "joint"
  two_way           | "1:2"
  eight_way         | "1:8"
  small_tap         | "10/90"
  large_tap         | "70/30"
}

// Grows a network from one OLT. If `fills_homes` is set, each leg that's left empty gets a home.
pub fn grow(steps: [Growth], fills_homes: Bool = false) -> Network {
  var rows: List<Row> = [row("R0", "", "olt")], free: List<Text> = ["R0"]
  for step in steps {
    if free.is_empty() { break }
    name = "R{rows.size}"
    feed = free.remove(step.place % free.size)
    added = row(name, feed, step.part.text, Int(step.hundreds_of_meters) * 100)
    free.grow_by(outputs(added.part, :main), name)
    free.grow_by(outputs(added.part, :tap), "{name}:tap")
    rows.push(added)
  }

  if fills_homes {
    for feed in Set.of(free) { rows.push(row("R{rows.size}", feed, "home", 100)) }
  }

  Network.of(rows)
}

pub fn position(network: Network, name: Str) -> Size {
  network.find(name) else panic("there's no row called {name}")
}

pub fn expected_in(plan: Plan) -> List<MicroDb> {
  expectation.expected_light(plan.network, plan.survey().levels)
}

// Whether the light at this row has come through that spot. It follows the names in the table, so
// that it shares nothing with the code that's tested.
pub fn is_beyond(network: Network, spot: Spot, at: Size) -> Bool {
  if spot == :cable(at) { return true }
  feeder = position(network, network.rows[at].fed_by else return false)
  spot == :part(feeder) or is_beyond(network, spot, feeder)
}

// What each home would have to spare on paper in this network, by its name.
pub fn home_spares(plan: Plan, network: Network) -> Map<Text, MicroDb> {
  var spares = Map<Text, MicroDb>()
  for at, level in light.trace_levels(network, plan.budget, plan.stock) {
    if network.rows[at].part is :home { spares[network.rows[at].name] = plan.budget.spare(level) }
  }

  spares
}

const example_file: [u8] = embed "../example.json"

pub fn example() -> Plan { Plan.from_json(example_file) }

// Five of the example's homes, and what they read when nothing is wrong.
pub const healthy_readings: List<(Str, Dbm)> = [
  ("Wanjiru", -15.3),
  ("Otieno", -15.6),
  ("Duka", -15.1),
  ("Kamau", -17.2),
  ("Achieng", -17.6),
]

// The example, with those as its baselines.
pub fn healthy_road() -> Plan {
  plan = example()
  var rows = copy plan.network.rows
  for (name, measured) in healthy_readings {
    rows[position(plan.network, name)].baseline = Baseline {
      measured,
      expected: ExactDb.units(micro(measured)),
    }
  }

  Plan { ..plan, network: Network.of(rows) }
}

// Each splitter has typical losses, and a count or none for any number.
pub fn stock_of(counts: [(Str, Size?)]) -> Stock {
  Stock {
    items: counts.map(((ratio, count)) => {
      Item { ..Item.typical(Splitter.read(ratio) else panic("{ratio} isn't a splitter")), count }
    }),
  }
}

// A road of 10/90 taps this far apart, each with a 1:4 and a home, and a last home at its end.
pub fn long_road(taps: Int, meters: Meters) -> Network {
  var rows: List<Row> = [row("T0", "", "olt")]
  for tap in 1..=taps {
    rows.push(row("T{tap}", "T{tap - 1}", "10/90", meters))
    rows.push(row("Box {tap}", "T{tap}:tap", "1:4"))
    rows.push(row("Home {tap}", "Box {tap}", "home", 100))
  }

  Network.of(rows + [row("Last", "T{taps}", "home", meters)])
}

// An OLT and a chain of 20/80 taps, each with a 1:8 and five homes. Its names begin with `prefix`.
pub fn ordinary_road(taps: Int, prefix: Str = "") -> List<Row> {
  span = Cable { meters: 1200, splices: 2 }
  patch = Cable { meters: 20, splices: 1, connectors: 1 }
  drop = Cable { meters: 100, splices: 1, connectors: 2 }
  var rows: List<Row> = [Row { ..row("{prefix}T0", "", "olt"), cable: Cable { connectors: 2 } }]
  for at in 1..=taps {
    (tap, box) = ("{prefix}T{at}", "{prefix}Box {at}")
    rows.push(Row { ..row(tap, "{prefix}T{at - 1}", "20/80"), cable: span })
    rows.push(Row { ..row(box, "{tap}:tap", "1:8"), cable: patch })
    for home in 1..=5 {
      rows.push(Row { ..row("{box}.{home}", box, "home"), cable: drop })
    }
  }

  rows
}

const assorted: List<Text> = ["10/90", "10/90", "30/70", "70/30", "1:2", "1:4", "1:8"]

// A plan that's small enough to try every choice on, where homes compete for light and for stock.
// It may fork, have two OLTs, have homes that are too bright, or use splitters that aren't in
// stock.
pub fn marginal_plan(seed: u64, splitters: Int = 4, fitted: [Text] = assorted) -> Plan {
  var rng = random.new(seed), rows = List<Row>(), free = List<Text>()
  for _ in 0..rng.between(1, 2) {
    free.push("R{rows.size}")
    rows.push(row("R{rows.size}", "", "olt"))
  }

  for _ in 0..splitters {
    name = "R{rows.size}"
    part = fitted[rng.below(fitted.size)]
    added = row(name, free.remove(rng.below(free.size)), part, rng.below(8000))
    free.grow_by(min(outputs(added.part, :main), rng.between(1, 4)), name)
    free.grow_by(outputs(added.part, :tap), "{name}:tap")
    rows.push(added)
  }

  for feed in free {
    part = if rng.chance(0.85) { "home" } else { "joint" }
    if rng.chance(0.9) {
      rows.push(row("R{rows.size}", feed, part, rng.below(16_000)))
    }
  }

  counts: List<Size?> = [0, 1, 1, 2, none, none, none, none]
  stock = stock_of(
    ["10/90", "30/70", "1:2", "1:4", "1:8"].map(ratio => (ratio, counts[rng.below(counts.size)]))
  )
  budget = Budget {
    launch: Db.units(rng.between(-16_000, -4000)),
    upper_limit: if rng.chance(0.3) { -17 } else { -8 },
  }

  Plan { network: Network.of(rows), budget, stock }
}

// Roads of 20/80 taps and uneven lengths, some with side roads, whose far homes are too dim. They
// have about five rows for each tap, and compete for a few better taps.
pub fn district(seed: u64, roads: Int, taps_per_road: Int) -> Plan {
  var rng = random.new(seed), rows = List<Row>()
  for _ in 0..roads {
    var ends: List<Text> = ["R{rows.size}"]
    rows.push(row("R{rows.size}", "", "olt"))
    for _ in 0..taps_per_road {
      (tap, box) = ("R{rows.size}", "R{rows.size + 1}")
      rows.push(row(tap, ends.remove(rng.below(ends.size)), "20/80", rng.between(200, 4000)))
      ends.push(tap)
      if rng.chance(0.15) {
        ends.push("{tap}:tap")
        continue
      }

      rows.push(row(box, "{tap}:tap", "1:8", 20))
      for _ in 0..rng.between(1, 6) { rows.push(row("R{rows.size}", box, "home", rng.below(3000))) }
    }
  }

  stock = stock_of([
    ("20/80", none),
    ("1:8", none),
    ("10/90", rng.below(5)),
    ("40/60", rng.below(3)),
    ("1:4", rng.below(3)),
  ])
  Plan { network: Network.of(rows), stock }
}

// ## Random baselines and readings

// Baselines within 4 dB of the light under the usual budget, and no readings.
pub fn with_baselines_only(network: Network, seed: u64) -> Network {
  var rng = random.new(seed)
  scatter_baselines(Plan { network }, spread: 8, edit rng)
}

// Baselines, and a few readings, within 6 dB of the light under this plan's own budget. So in a
// marginal plan, they often limit a suggestion.
pub fn with_baselines_and_readings_nearby(plan: Plan, seed: u64) -> Plan {
  var rng = random.new(~seed)
  network = scatter_baselines(plan, spread: 12, edit rng)
  scatter = Scatter { share: 0.3, dark_share: 0.25, lowest: -12, highest: 12 }
  Plan { ..plan, network: scatter_readings(network, plan.survey().levels, scatter, edit rng) }
}

// Readings from 12 dB below their expected light to 1.5 dB above it, under a random tolerance and
// lower limit. They often differ by exactly twice the tolerance.
pub fn with_mostly_weak_readings(network: Network, seed: u64) -> Plan {
  var rng = random.new(seed)
  scatter = Scatter { share: 0.6, dark_share: 0.25, lowest: -24, highest: 3 }
  read = scatter_readings(network, expected_in(Plan { network }), scatter, edit rng)
  budget = Budget {
    tolerance: Db.units(500 * rng.below(4)),
    lower_limit: Db.units(-500 * rng.below(55)),
  }

  Plan { network: read, budget }
}

// Readings from -27 to -8 dBm, whatever a row's light, so that a home's may fail it either way.
pub fn with_readings_across_limits(network: Network, seed: u64) -> Network {
  var rng = random.new(~seed)
  scatter = Scatter { share: 0.73, dark_share: 0.04, lowest: -54, highest: -16 }
  scatter_readings(network, List.filled(network.rows.size, 0), scatter, edit rng)
}

// Baselines and readings are drawn in steps of this much, so that many are tied.
const half_db: MicroDb = 500_000

// Gives a few, some or most of the rows a baseline, up to `spread` steps from their light.
fn scatter_baselines(plan: Plan, spread: Int, edit rng: random.Rng) -> Network {
  var rows = plan.network.rows
  share = F64(rng.between(1, 9)) / 10.0
  for at, level in plan.survey().levels {
    if not rng.chance(share) { continue }
    expected = level + half_db * rng.between(-spread, spread)

    // Some were measured before the road changed, as any that no meter could show must have been.
    measured = if on_meter(expected) is some(dbm) and rng.chance(0.5) { dbm } else { Dbm(-20) }
    rows[at].baseline = Baseline { measured, expected: ExactDb.units(expected) }
  }

  Network.of(rows)
}

// What share of the rows get a reading, what share of those are dark, and how many steps the others
// are above their row's level.
data Scatter { share: F64, dark_share: F64, lowest: Int, highest: Int }

fn scatter_readings(
  network: Network,
  levels: [MicroDb],
  scatter: Scatter,
  edit rng: random.Rng,
) -> Network {
  var rows = network.rows
  for at, level in levels {
    if not rng.chance(scatter.share) { continue }
    shown = on_meter(level + half_db * rng.between(scatter.lowest, scatter.highest))
    rows[at].reading = if shown is some(dbm) and not rng.chance(scatter.dark_share) {
      :dbm(dbm)
    } else {
      :dark
    }
  }

  Network.of(rows)
}

fn on_meter(level: MicroDb) -> Dbm? { Dbm.of(Db.units(level / 1000)) }
