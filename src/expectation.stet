// Works out what each row is expected to read, from the baselines. A row's offset is its expected
// light less its prediction, and a row with no baseline borrows one.
import ./decibels { MicroDb }
import ./network { Network }

// A row borrows from the rows beyond it only if this many of them have baselines.
const fewest_for_median = 3

// `levels` has each row's prediction.
pub fn expected_light(network: Network, levels: [MicroDb]) -> List<MicroDb> {
  require levels.size == network.rows.size
  claim result.size == levels.size
  claim every at, row in network.rows {
    if row.baseline is some(baseline) { result[at] == baseline.expected.units }
  }

  claim if every row in network.rows { row.baseline is none } {
    every at, level in levels { result[at] == level }
  }

  settled = own_or_median_offsets(network, levels)
  var expected = List<MicroDb>()
  for at, level in levels {
    feeders = if network.feeds[at] is some(feed) {
      expected[feed.row] - levels[feed.row]
    } else {
      0
    }

    expected.push(level + (settled[at] else feeders))
  }

  expected
}

// Returns each row's own offset, or else the median of those beyond it, if there are enough.
fn own_or_median_offsets(network: Network, levels: [MicroDb]) -> List<MicroDb?> {
  require levels.size == network.rows.size
  claim result.size == levels.size
  claim every at, row in network.rows {
    if row.baseline is some(baseline) { result[at] == baseline.expected.units - levels[at] }
  }

  claim if every row in network.rows { row.baseline is none } {
    every offset in result { offset is none }
  }

  var offsets = List<MicroDb?>.filled(levels.size, none)
  var handed_up = List.filled(levels.size, List<MicroDb>())

  // A row comes after its feeder, so it has all its branches' offsets, sorted, before its own turn.
  for at, row in reverse network.rows {
    invariant if every other in network.rows { other.baseline is none } {
      (every offset in offsets { offset is none }) and every found in handed_up { found.is_empty() }
    }

    var beyond = replace(edit handed_up[at], [])
    if row.baseline is some(baseline) {
      own = baseline.expected.units - levels[at]
      offsets[at] = own
      insert_sorted(edit beyond, own)
    } else if beyond.size >= fewest_for_median {
      offsets[at] = beyond[(beyond.size - 1) / 2]
    }

    if network.feeds[at] is some(feed) { merge_sorted(edit handed_up[feed.row], beyond) }
  }

  offsets
}

// The shorter list goes into the longer, or a long road's offsets would be copied at every row.
fn merge_sorted(edit offsets: List<MicroDb>, take others: List<MicroDb>) {
  if offsets.size < others.size { swap(edit offsets, edit others) }
  for offset in others { insert_sorted(edit offsets, offset) }
}

fn insert_sorted(edit offsets: List<MicroDb>, offset: MicroDb) {
  offsets.insert(offsets.partition_point(other => other <= offset), offset)
}
