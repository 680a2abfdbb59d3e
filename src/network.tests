import ./helpers { names, road, row }

fn road_with(extra: [Row]) -> Network { Network.of(road().rows + extra) }

test "rows in any order are listed along the road, with each tap's cluster first" {
  expect names(Network.of(road().rows.reversed())) == "OLT T1 A A2 A1 T2 B B1 End"
  expect names(road_with([row("A3", "A", "home")])) == "OLT T1 A A1 A2 A3 T2 B B1 End"
}

test "a splitter takes as many branches as it has outputs, and no more" {
  full = [row("B2", "B", "home"), row("B3", "B", "home"), row("B4", "B", "home")]
  expect road_with(full).rows.size == 12
  expect road_with(full + [row("B5", "B", "home")]) fails :no_output("B5", "B", :main, 4)
}

test "each leg of a tap feeds one branch, and a home feeds none" {
  expect road_with([row("X", "T1:tap", "home")]) fails :no_output("X", "T1", :tap, 1)
  expect road_with([row("X", "T1", "home")]) fails :no_output("X", "T1", :main, 1)
  expect road_with([row("X", "A:tap", "home")]) fails :no_output("X", "A", :tap, 0)
  expect road_with([row("X", "A1", "home")]) fails :no_output("X", "A1", :main, 0)
}

test "every row has to lead back to an OLT" {
  expect road_with([row("X", "", "home")]) fails :needs_feeder("X")
  expect road_with([row("X", "A", "olt")]) fails :olt_is_fed("X")
  expect road_with([row("X", "Nowhere", "home")]) fails :unknown_feeder("X", "Nowhere")
  expect road_with([row("X", "X", "joint")]) fails :in_a_loop("X")
  expect road_with([row("X", "Y", "joint"), row("Y", "X", "joint")]) fails :in_a_loop("X")
  expect road_with([row("OLT 2", "", "olt")]).rows.size == 10
}

test "no two rows have the same name" {
  expect road_with([row("A1", each("B", "Nowhere"), "home")]) fails :name_taken("A1")
}

test "a name can be in any script, but can't be mistaken for another or for a leg" {
  expect Name.of("Mũrang'a Rd 2") is not none
  expect Name.of(each("", " ", "A ", "A:tap", "A\x1b[2J")) is none
}
