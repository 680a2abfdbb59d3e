// The table of rows, each of which names the row that feeds it. A Network is always a valid tree.
import unicode
import ./decibels { Dbm, ExactDbm }
import ./parts { Leg, Part, outputs }

pub type Name = Text where is_name(it), "can't be blank, hold a colon, or begin or end with a space"

// A colon is kept for naming a leg, as in "Market:tap".
fn is_name(text: Str) -> Bool {
  not text.is_empty()
    and unicode.trim(text) == text
    and text.chars.all(char => char != ':' and not char.is_unsafe_to_print())
}

// These ranges are far beyond any real cable. They keep the sums of losses from overflowing.
pub const max_meters = 1_000_000
pub const max_joints = 10_000

pub type Meters = Int where 0 <= it <= max_meters
pub type JointCount = Int where 0 <= it <= max_joints

pub data Cable { meters: Meters = 0, splices: JointCount = 0, connectors: JointCount = 0 }

// What a power meter showed at the far end of a row's cable.
pub type Reading = dbm(Dbm) | dark

// What a row read when its road was healthy, and what it should read now. They differ by as much as
// changes to the road have since moved its prediction.
pub data Baseline { measured: Dbm, expected: ExactDbm }

// A cable that starts at an output of the row `fed_by`, and the part at its far end.
pub data Row {
  name: Name,
  fed_by: Name? = none,
  leg: Leg = :main,
  cable: Cable = Cable {},
  part: Part,
  reading: Reading? = none,
  baseline: Baseline? = none,
}

// The outputs on one leg of the row at a position.
pub data Outlet { row: Size, leg: Leg }

pub type Refusal =
  | name_taken(name: Text)
  | unknown_feeder(name: Text, feeder: Text)
  | needs_feeder(name: Text)
  | olt_is_fed(name: Text)
  | no_output(name: Text, feeder: Text, leg: Leg, outputs: Size)
  | in_a_loop(name: Text)
  | light_out_of_range(name: Text)

pub fn Refusal.message(self) -> Text {
  match self {
    :name_taken(name) => "Two rows can't both be called {name}."
    :unknown_feeder(name, feeder) => "There's no row called {feeder} to feed {name}."
    :needs_feeder(name) => "{name} needs a row to feed it. Only an OLT has none."
    :olt_is_fed(name) => "{name} can't be an OLT and be fed by another row."
    :no_output(name, feeder, :tap, 0) => "{feeder} would have no tap leg to feed {name}."
    :no_output(name, feeder, :tap, _) => "The tap leg of {feeder} can't feed {name} as well."
    :no_output(name, feeder, :main, _) => "{feeder} would have no output left for {name}."
    :in_a_loop(name) => "{name} would be fed by a loop, and not from an OLT."
    :light_out_of_range(name) => "The light that's expected at {name} would be out of range."
  }
}

// `feeds` has the outlet that each row names.
pub type Network {
  pub readonly rows: List<Row> = [],
  pub readonly feeds: List<Outlet?> = [],
  positions: Map<Text, Size> = Map(),
  branch_counts: Map<Outlet, Int> = Map(),
}
  claim @feeds.size == @rows.size
  // No two rows have the same name.
  claim every at, row in @rows { @positions.get(row.name) == at }
  claim every name, at in @positions { at < @rows.size and @rows[at].name == name }
  // Each row is an OLT, or is fed by the row that it names, which comes before it.
  claim every at in 0..@rows.size { is_linked(@rows, at, @feeds[at]) }
  // No part feeds more branches than it has outputs.
  claim every at, row in @rows {
    every leg: Leg {
      branches(@feeds, Outlet { row: at, leg }) <= outputs(row.part, leg)
    }
  }
  // No row hangs on a leg that its feeder doesn't have.
  claim every feed in @feeds {
    if feed is some(outlet) { outputs(@rows[outlet.row].part, outlet.leg) > 0 }
  }
  claim every outlet: Outlet {
    (@branch_counts.get(outlet) else 0) == branches(@feeds, outlet)
  }

spec fn is_linked(rows: [Row], at: Int, feed: Outlet?) -> Bool {
  row = rows.get(at) else return false
  outlet = feed else return row.part is :olt and row.fed_by is none
  outlet.row < at
    and row.part is not :olt
    and row.fed_by == rows[outlet.row].name
    and row.leg == outlet.leg
}

pub spec fn branches(feeds: [Outlet?], outlet: Outlet) -> Int {
  feeds.count(feed => feed == outlet)
}

pub fn Network.empty() -> Network { Network {} }

pub fn Network.parts(self) -> List<Part> {
  claim result.size == @rows.size and every at, row in @rows { result[at] == row.part }

  @rows.map(row => row.part)
}

pub fn Network.baseline_count(self) -> Size { @rows.count(row => row.baseline is not none) }

pub fn Network.find(self, name: Str) -> Size? { @positions.get(name) }

pub fn Network.free_outputs(self, outlet: Outlet) -> Size {
  require outlet.row < @rows.size
  claim result == outputs(@rows[outlet.row].part, outlet.leg) - branches(@feeds, outlet)

  outputs(@rows[outlet.row].part, outlet.leg) - (@branch_counts.get(outlet) else 0)
}

// The row at `at` is the one at `start`, or is downstream of it.
pub spec fn Network.is_at_or_beyond(self, start: Int, at: Int) -> Bool {
  decreases at

  at == start or (@feeds.get(at) is some(some(feed)) and @is_at_or_beyond(start, feed.row))
}

// Says of each row whether it's the one at `start` or downstream of it.
pub fn Network.at_or_beyond(self, start: Size) -> List<Bool> {
  claim result.size == @rows.size
  claim every at, found in result { found == @is_at_or_beyond(start, at) }

  var is_reached = List<Bool>()
  for at, feed in @feeds {
    is_reached.push(at == start or (feed is some(outlet) and is_reached[outlet.row]))
  }

  is_reached
}

// Returns the outlet that would feed a new row, or none if it's an OLT.
fn Network.feed_for(self, row: Row) -> Outlet? {
  feeder = row.fed_by else {
    if row.part is not :olt { fail Refusal.needs_feeder(row.name) }
    return none
  }

  if row.part is :olt { fail Refusal.olt_is_fed(row.name) }
  at = @find(feeder) else fail Refusal.unknown_feeder(row.name, feeder)
  outlet = Outlet { row: at, leg: row.leg }
  if @free_outputs(outlet) == 0 {
    fail Refusal.no_output(row.name, feeder, row.leg, outputs(@rows[at].part, row.leg))
  }

  outlet
}

// Adds a row after all the others.
pub fn Network.push(edit self, take row: Row) {
  claim if succeeds { @rows == old @rows + [old row] } else { @rows == old @rows }

  if @positions.has(row.name) { fail Refusal.name_taken(row.name) }
  feed = @feed_for(row)
  if feed is some(outlet) { @branch_counts.get_or_insert(outlet, 0) += 1 }
  @positions[row.name] = @rows.size
  @feeds.push(feed)
  @rows.push(row)
}

pub fn Network.set_baseline(edit self, at: Size, baseline: Baseline?) {
  require at < @rows.size

  @rows[at].baseline = baseline
}

pub fn Network.clear_reading(edit self, at: Size) {
  require at < @rows.size

  @rows[at].reading = none
}

// It has each of these rows once, exactly as it's given, and no other.
pub spec fn Network.has_just(self, rows: [Row]) -> Bool {
  (every row in rows { @rows.has(row) })
    and (every row in @rows { rows.has(row) })
    and rows.all_distinct(row => row.name)
}

// Takes rows in any order, and lists them as one would walk the road: each row is followed by all
// that its tap leg feeds, and then by the rest. Rows on the same leg keep their order.
pub fn Network.of(rows: [Row]) -> Network {
  claim if succeeds { result.has_just(rows) }

  check_names(rows)
  var fed_from = Map<(Text, Leg), List<Size>>(), waiting = List<Size>()
  for at, row in reverse rows {
    if row.fed_by is some(feeder) {
      fed_from.get_or_insert((feeder, row.leg), []).push(at)
    } else {
      waiting.push(at)
    }
  }

  var network = Network.empty()
  while waiting.pop() is some(at) {
    invariant every row in network.rows { rows.has(row) }

    network.push(rows[at])
    for leg in [Leg.main, Leg.tap] {
      if fed_from.get((rows[at].name, leg)) is some(fed) { waiting.extend(fed) }
    }
  }

  if rows.first_where(row => network.find(row.name) is none) is some(lost) {
    fail Refusal.in_a_loop(lost.name)
  }

  network
}

// The walk would refuse these rows too, but for a reason that hides the real mistake.
fn check_names(rows: [Row]) {
  claim if succeeds { rows.all_distinct(row => row.name) }

  var names = Set<Text>()
  for at, row in rows {
    invariant every earlier in rows[..at] { names.has(earlier.name) }

    if names.has(row.name) { fail Refusal.name_taken(row.name) }
    names.add(row.name)
  }

  for row in rows {
    if row.fed_by is some(feeder) and not names.has(feeder) {
      fail Refusal.unknown_feeder(row.name, feeder)
    }
  }
}
