// Short ways to build networks in tests.
import ./network { Cable, Meters, Name, Network, Row }
import ./parts { Part }

// `feed` is "" for an OLT, a row's name, or a name and ":tap".
pub fn row(name: Name, feed: Str, part: Str, meters: Meters = 0) -> Row {
  (feeder, leg) = feed.cut(':')
  Row {
    name,
    fed_by: Name.of(feeder),
    leg: if leg is none { :main } else { :tap },
    cable: Cable { meters },
    part: Part.read(part) else panic("{part} isn't a part"),
  }
}

pub fn names(network: Network) -> Text { network.rows.map(each_row => "{each_row.name}").join(" ") }

// Two taps along a road, each with a cluster of homes.
pub fn road() -> Network {
  Network.of([
    row("OLT", "", "olt"),
    row("T1", "OLT", "10/90", 2000),
    row("A", "T1:tap", "1:8"),
    row("A1", "A", "home", 100),
    row("A2", "A", "home", 200),
    row("T2", "T1", "20/80", 1000),
    row("B", "T2:tap", "1:4"),
    row("B1", "B", "home", 100),
    row("End", "T2", "joint", 500),
  ])
}
