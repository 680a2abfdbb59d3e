// Changes to the shape of a network. Each returns a new network, or fails and changes nothing.
import ./network { Cable, JointCount, Meters, Name, Network, Outlet, Row }
import ./parts { Leg, Part, outputs }

pub type Obstacle = is_full(name: Text) | has_branches(name: Text) | cable_too_long(name: Text)

pub fn Obstacle.message(self) -> Text {
  match self {
    :is_full(name) => "{name} has no free output. Change its part, or insert a row with i."
    :has_branches(name) => "{name} feeds several rows. D in the Part column deletes it with them."
    :cable_too_long(name) => "The joined cable to {name} would be out of range."
  }
}

// Every row is still there, by name.
pub spec fn loses_no_row(before: Network, after: Network) -> Bool {
  every was in before.rows {
    any now in after.rows { now.name == was.name }
  }
}

// Returns the first of "Home 1", "Home 2" and so on that no row has.
pub fn fresh_name(network: Network, stem: Str) -> Name {
  var number = 1
  while network.find("{stem} {number}") is not none { number += 1 }
  Name.of("{stem} {number}") else panic("a stem is a name")
}

fn branches_of(network: Network, at: Size) -> List<Size> {
  var branches = List<Size>()
  for branch, feed in network.feeds {
    if feed?.row == at { branches.push(branch) }
  }

  branches
}

// Replaces a row. Its branches follow it to a new name, and move to the legs of a new part.
pub fn replace_row(network: Network, at: Size, changed: Row) -> Network {
  var rows = network.rows
  rows[at] = changed
  branches = branches_of(network, at)
  has_tap = outputs(changed.part, :tap) > 0
  for branch in branches {
    rows[branch].fed_by = changed.name
    if not has_tap { rows[branch].leg = :main }
  }

  // An even splitter's first branch takes the tap leg. What a joint fed stays on the main one.
  if has_tap and network.rows[at].part is :splitter(:even(_)) and branches.first() is some(first) {
    rows[first].leg = :tap
  }

  Network.of(rows)
}

// Returns a leg of this row that has a free output. A tap leg comes before the road beyond it.
pub fn free_leg(network: Network, row: Size) -> Leg? {
  [Leg.tap, Leg.main].first_where(leg => network.free_outputs(Outlet { row, leg }) > 0)
}

// Adds a row on a free output of the row at `at`. If that's a home, the new row goes beside it.
pub fn add_branch(network: Network, at: Size, name: Name, part: Part, cable: Cable) -> Network {
  claim if succeeds { loses_no_row(network, result) }

  feeder = if network.rows[at].part is :home and network.feeds[at] is some(feed) {
    feed.row
  } else {
    at
  }

  fed_by = network.rows[feeder].name
  leg = free_leg(network, feeder) else fail Obstacle.is_full(fed_by)
  Network.of(network.rows + [Row { name, fed_by, leg, cable, part }])
}

pub fn add_olt(network: Network, name: Name) -> Network {
  claim if succeeds { loses_no_row(network, result) }

  Network.of(network.rows + [Row { name, part: :olt }])
}

// Puts a joint between a row and its feeder. The joint has no cable yet, so no light changes.
pub fn insert_joint(network: Network, at: Size, name: Name) -> Network {
  claim if succeeds { loses_no_row(network, result) }

  var rows = network.rows
  joint = Row { name, fed_by: rows[at].fed_by, leg: rows[at].leg, part: :joint }
  (rows[at].fed_by, rows[at].leg) = (name, :main)
  rows.insert(at, joint)
  Network.of(rows)
}

// Removes a row. If it feeds one branch, that takes its place, on the two cables joined.
pub fn remove_row(network: Network, at: Size) -> Network {
  var rows = network.rows
  removed = network.rows[at]
  branches = branches_of(network, at)
  if branches.size > 1 { fail Obstacle.has_branches(removed.name) }
  if branches.first() is some(branch) {
    edit heir = rows[branch]
    heir.cable = joined(removed.cable, heir.cable) else fail Obstacle.cable_too_long(heir.name)
    (heir.fed_by, heir.leg) = (removed.fed_by, removed.leg)
  }

  rows.remove(at)
  Network.of(rows)
}

fn joined(first: Cable, second: Cable) -> Cable? {
  Cable {
    meters: try Meters.of(first.meters + second.meters),
    splices: try JointCount.of(first.splices + second.splices),
    connectors: try JointCount.of(first.connectors + second.connectors),
  }
}

pub fn without_readings(network: Network) -> Network {
  claim result.has_just(network.rows.map(row => Row { ..row, reading: none }))

  Network.of(network.rows.map(row => Row { ..row, reading: none })) catch _ {
    panic("readings don't affect a network's shape")
  }
}

// Removes a row and everything downstream of it.
pub fn remove_with_branches(network: Network, removed: Size) -> Network {
  is_gone = network.at_or_beyond(removed)
  var kept = List<Row>()
  for at, row in network.rows {
    if not is_gone[at] { kept.push(row) }
  }

  Network.of(kept)
}
