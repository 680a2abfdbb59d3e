import ./edits
import ./helpers { Growth, grow, road, row, stock_of }

fn offered(layout: Layout) -> List<Text> {
  layout.sites.map(site => site.choices.map(choice => "{choice.splitter}").join(" "))
}

test "a site is offered what's in stock and has outputs enough" {
  stock = stock_of([("5/95", 0), ("20/80", 1), ("1:2", none), ("1:4", 2), ("1:8", 2)])
  plan = Plan { network: road(), stock }
  expect offered(of(plan, scope: :same_size))
    == ["20/80 1:2 80/20", "1:8", "20/80 1:2 80/20", "1:4"]

  crowded = Network.of(road().rows + [row("A3", "A", "home")])
  resized = offered(of(Plan { network: crowded, stock }, scope: :resized))
  expect resized[1] == "1:8 1:4" and resized[3] == "1:4 1:2 1:8"

  anything = offered(of(Plan { network: crowded, stock }, scope: :anything))
  expect anything[..2] == ["20/80 1:2 1:4 80/20 1:8", "1:8 1:4"]
  expect anything[3] == "1:4 20/80 1:2 80/20 1:8"
}

test "whatever is chosen, the layout gives each home the light that the refitted network does" (
  steps: List<Growth>,
  picks: [u8; 8],
  scope: Scope,
) {
  plan = Plan { network: grow(steps, fills_homes: true) }
  layout = of(plan, scope)
  var fitted = plan.network.parts(), outputs = List<(MicroDb, Choice)>()
  for at, site in layout.sites {
    choice = site.choices[picks[at % 8] % site.choices.size]
    fitted[site.row] = :splitter(choice.splitter)
    level = match site.supply {
      :from_olt(sent) => sent
      :linked(link) => level_after(outputs, link)
    }

    outputs.push((level, choice))
  }

  refitted = Plan { network: refit(plan.network, fitted) }
  levels = refitted.survey().levels
  var expected = List<MicroDb>()
  for at, each_row in refitted.network.rows {
    if each_row.part is :home and not layout.sites.is_empty() { expected.push(levels[at]) }
  }

  expect layout.homes.map(home => level_after(outputs, home.link)) == expected
  expect Network.of(refitted.network.rows).rows == refitted.network.rows
}

fn level_after(outputs: [(MicroDb, Choice)], link: Link) -> MicroDb {
  (level, choice) = outputs[link.site]
  level - choice.loss(link.leg) - link.loss
}

test "refitting leaves an OLT as it is, even if an edited file gave it a leg" {
  network = Network.of([Row { name: "OLT", leg: :tap, part: :olt }])
  expect refit(network, network.parts()).rows == network.rows
}

test "typing in any choice gives the same network as having it suggested" (steps: [Growth; 8]) {
  network = grow(steps)
  plan = Plan { network, stock: stock_of([("10/90", none), ("1:2", none), ("1:4", none)]) }
  for site in of(plan, :anything).sites {
    for choice in site.choices {
      var fitted = network.parts()
      fitted[site.row] = :splitter(choice.splitter)
      typed = Row { ..network.rows[site.row], part: fitted[site.row] }
      expect edits.replace_row(network, site.row, typed).rows == refit(network, fitted).rows
    }
  }
}
