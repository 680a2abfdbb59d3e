import ./budget { Budget }
import ./helpers { Growth, grow, names, position, road, row }
import ./light
import ./stock { Stock }

fn at(name: Str) -> Size { position(road(), name) }
fn named(network: Network, name: Str) -> Row { network.rows[position(network, name)] }

test "a row's branches follow it to a new name, which can't be another row's" {
  renamed = replace_row(road(), at("T1"), row("Market", "OLT", "10/90"))
  expect named(renamed, "A") == row("A", "Market:tap", "1:8")
  expect named(renamed, "T2").fed_by == "Market"
  expect replace_row(road(), at("T1"), row("T2", "OLT", "10/90")) fails :name_taken("T2")
}

test "a tap can become a 1:2 and a tap again, with its cluster back on the tap leg" {
  even = replace_row(road(), at("T1"), row("T1", "OLT", "1:2", 2000))
  expect named(even, "A").leg == :main
  expect replace_row(even, at("T1"), row("T1", "OLT", "10/90", 2000)).rows == road().rows
}

test "a part can't be swapped for one with too few outputs" {
  expect replace_row(road(), at("A"), row("A", "T1:tap", each("joint", "home"))) fails :no_output(
    ..
  )
}

test "a row can move to a later feeder, but not to one that it feeds" {
  expect names(replace_row(road(), at("A"), row("A", "End", "1:8"))) == "OLT T1 T2 B B1 End A A1 A2"
  expect replace_row(road(), at("T1"), row("T1", "End", "10/90")) fails :in_a_loop("T1")
}

test "a new row takes a free output, and goes beside a home" {
  added = add_branch(road(), at(each("A", "A1")), "A3", :home, Cable {})
  expect names(added) == "OLT T1 A A1 A2 A3 T2 B B1 End"
  expect add_branch(road(), at("T1"), "X", :joint, Cable {}) fails :is_full("T1")
  expect fresh_name(add_olt(road(), "OLT 1"), "OLT") == "OLT 2"
}

test "a removed row leaves its place and its cable to its only branch" {
  expect named(remove_row(road(), at("B")), "B1") == row("B1", "T2:tap", "home", 100)
  without_cluster = remove_with_branches(road(), at("A"))
  expect names(without_cluster) == "OLT T1 T2 B B1 End"
  expect named(remove_row(without_cluster, at("T1")), "T2") == row("T2", "OLT", "20/80", 3000)
  expect remove_row(road(), at("T1")) fails :has_branches("T1")
  expect remove_row(road(), at("OLT")) fails :needs_feeder("T1")
}

test "a joint that's removed leaves the home beyond it the same light" (
  first: Cable,
  second: Cable,
) {
  network = Network.of([
    row("O", "", "olt"),
    Row { ..row("J", "O", "joint"), cable: first },
    Row { ..row("H", "J", "home"), cable: second },
  ])
  removed = remove_row(network, 1) catch Obstacle(_) {
    expect first.meters + second.meters > 1_000_000
      or max(first.splices + second.splices, first.connectors + second.connectors) > 10_000
    return
  }

  expect light.trace_levels(removed, Budget {}, Stock.common())[1]
    == light.trace_levels(network, Budget {}, Stock.common())[2]
}

test "cables aren't joined if the sum is out of range" {
  long =
    Network.of([row("O", "", "olt"), row("J", "O", "joint", 1_000_000), row("H", "J", "home", 1)])
  expect remove_row(long, 1) fails :cable_too_long("H")
}

test "an inserted joint changes no light, and can be removed again" (
  steps: List<Growth>,
  pick: u8,
) {
  network = grow(steps)
  chosen = pick % network.rows.size
  if chosen == 0 {
    expect insert_joint(network, chosen, "New") fails :needs_feeder("New")
    return
  }

  inserted = insert_joint(network, chosen, "New")
  var levels = light.trace_levels(inserted, Budget {}, Stock.common())
  levels.remove(chosen)
  expect levels == light.trace_levels(network, Budget {}, Stock.common())
  expect remove_row(inserted, chosen).rows == network.rows
}

test "a tap whose road ends there gets its cluster back on the tap leg after being a 1:2" {
  ended = remove_row(road(), at("End"))
  even = replace_row(ended, at("T2"), row("T2", "T1", "1:2", 1000))
  expect replace_row(even, at("T2"), row("T2", "T1", "20/80", 1000)).rows == ended.rows
}

test "a joint that becomes a tap keeps the road on its main leg" {
  inserted = insert_joint(road(), at("T2"), "New")
  expect named(replace_row(inserted, at("T2"), row("New", "T1", "10/90")), "T2").leg == :main
}
