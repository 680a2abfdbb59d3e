import random
import ./helpers { Growth, grow, names, road }
import ./network { Baseline, Cable, Name, Reading }
import ./stock { Item }

test "a plan is the same after it's saved and read back" (steps: List<Growth>, budget: Budget) {
  plan = Plan { network: grow(steps), budget }
  read = Plan.from_json(plan.to_json())
  expect read.network.rows == plan.network.rows
    and read.budget == budget
    and read.stock == plan.stock
}

// All of a row that doesn't affect the network's shape.
data Details { name: Name, cable: Cable, reading: Reading?, baseline: Baseline? }

// A network of this shape, whose rows take these details in turn.
fn with_details(shape: Network, details: [Details]) -> Network {
  names = List.filled_by(shape.rows.size, at => "{at} {details[at % details.size].name}")
  Network.of(List.filled_by(shape.rows.size, at => Row {
    ..shape.rows[at],
    name: names[at],
    fed_by: if shape.feeds[at] is some(feed) { names[feed.row] } else { none },
    cable: details[at % details.size].cable,
    reading: details[at % details.size].reading,
    baseline: details[at % details.size].baseline,
  }))
}

// Raises each loss that no plan may have to the least that's allowed.
fn made_possible(take item: Item) -> Item {
  while item.impossible_leg() is some(leg) {
    least = stock.least_loss(item.splitter, leg)
    if leg is :tap { item.tap_loss = least } else { item.main_loss = least }
  }

  item
}

test "a plan with any names, cables, readings, baselines and stock opens again as it was saved" (
  steps: List<Growth>,
  details: [Details; 4],
  items: List<Item>,
) {
  stock = Stock { items: Map.of(items, item => (item.splitter, made_possible(item))).values() }
  plan = Plan { network: with_details(grow(steps), details), stock }
  expect Plan.from_json(plan.to_json()) == plan
}

test "a file opens whatever order its rows are in" (steps: List<Growth>, seed: u64) {
  network = grow(steps, fills_homes: true)
  var rows = network.rows, rng = random.new(seed)
  rng.shuffle(edit rows)
  opened = Plan.from_json(json.encode(Saved { rows })).network
  expect Set.of(opened.rows) == Set.of(network.rows)
}

test "a file that gives its rows, or a row's cable, twice is refused and not half read" {
  expect Plan.from_json(
    each(
      `{"rows": [{"name": "A", "part": "OLT"}], "rows": []}`,
      `{"rows": [{"name": "A", "part": "OLT", "cable": {"meters": 1}, "cable": {}}]}`,
    )
  ) fails Unreadable { .. }
}

test "a file written by hand can leave out what's usual, and list rows in any order" {
  plan = Plan.from_json(
    `{"rows": [{"name": "H", "fed_by": "O", "part": "home"}, {"name": "O", "part": "OLT"}]}`
  )
  expect names(plan.network) == "O H" and plan.budget == Budget {}
}

// Says why a saved road is refused once this text in it is replaced.
fn reason_after(before: Str, after: Str) -> Text {
  damaged = Plan { network: road() }.to_json().replace(before, after)
  _ = Plan.from_json(damaged) catch e { return e.reason }
  "accepted"
}

test "a damaged file is refused with its reason" {
  expect reason_after(`"part": "1:8"`, `"part": "joint"`) == "A would have no output left for A2."
  expect reason_after(`"meters": 2000`, `"meters": -1`).contains("rows[1].cable.meters")
  expect reason_after(`"margin"`, `"margn"`).contains("margn")
  expect reason_after(`"splitter": "1:4"`, `"splitter": "1:8"`).contains("lists a splitter twice")
  expect reason_after(`"splitter": "5/95"`, `"splitter": "95/5"`).contains("smaller share first")
}

test "an even splitter needs no tap loss" {
  item = `{"splitter": "1:8", "main_loss": 10.33` + each("}", `, "tap_loss": 0}`)
  plan = Plan.from_json(`{"rows": [], "stock": {"items": [` + item + "]}}")
  expect plan.stock.items == [Item.typical(:even(8))]
}

fn olt_with_baseline(baseline: Str) -> Plan {
  Plan.from_json(`{"rows": [{"name": "O", "part": "OLT", "baseline": ` + baseline + "}]}")
}

test "a baseline's expected light is saved to a millionth of a dB" {
  plan = olt_with_baseline(`{"measured": -15.301, "expected": -264.500251}`)
  expect plan.network.rows[0].baseline == Baseline { measured: -15.301, expected: -264.500251 }
  expect plan.to_json().contains(`"expected": -264.500251`)
}

test "a baseline that's incomplete, too fine or out of range is refused" {
  expect olt_with_baseline(
    each(
      `{"measured": -15.3}`,
      `{"measured": -15.3, "expected": -15.3000001}`,
      `{"measured": -15.3, "expected": -100000000000.000001}`,
      `{"measured": -101, "expected": -15.3}`,
    )
  ) fails Unreadable { .. }
}

test "a file from before baselines opens with its readings, and is saved without any" {
  plan = Plan.from_json(`{"rows": [{"name": "O", "part": "OLT", "reading": {"dbm": 2.5}}]}`)
  expect plan.network.rows == [Row { name: "O", part: :olt, reading: :dbm(2.5) }]
  expect not plan.to_json().contains("baseline")
}
