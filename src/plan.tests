import ./helpers { Growth, grow, names, road }

test "a plan is the same after it's saved and read back" (steps: List<Growth>, budget: Budget) {
  plan = Plan { network: grow(steps), budget }
  read = Plan.from_json(plan.to_json())
  expect read.network.rows == plan.network.rows
    and read.budget == budget
    and read.stock == plan.stock
}

test "a file written by hand can leave out what's usual, and list rows in any order" {
  plan = Plan.from_json(
    `{"rows": [{"name": "H", "fed_by": "O", "part": "home"}, {"name": "O", "part": "OLT"}]}`
  )
  expect names(plan.network) == "O H" and plan.budget == Budget {}
}

// Says why a saved road is refused once this text in it is replaced.
fn reason_after(before: Str, after: Str) -> Text {
  damaged = Plan { network: road() }.to_json().replace(before, after)
  _ = Plan.from_json(damaged) catch e { return e.reason }
  "accepted"
}

test "a damaged file is refused with its reason" {
  expect reason_after(`"part": "1:8"`, `"part": "joint"`) == "A would have no output left for A2."
  expect reason_after(`"meters": 2000`, `"meters": -1`).contains("rows[1].cable.meters")
  expect reason_after(`"margin"`, `"margn"`).contains("margn")
  expect reason_after(`"splitter": "1:4"`, `"splitter": "1:8"`).contains("lists a splitter twice")
  expect reason_after(`"splitter": "5/95"`, `"splitter": "95/5"`).contains("smaller share first")
}
