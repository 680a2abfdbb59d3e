import ./decibels
import ./helpers { Growth, grow, road, row }
import ./network { Row }

fn usual_survey(network: Network) -> Survey { survey(network, Budget {}, Stock.common()) }

test "the light along a road is as worked out by hand" {
  // A1 gets 3 - 0.5 - 10.2 - 10.33 - 0.025, and B1 gets 3 - 0.5 - 0.66 - 0.25 - 7.19 - 6.92 -
  // 0.025.
  expect usual_survey(road()).levels.map(level => decibels.text(level)).join(" ")
    == "3.00 2.50 -7.70 -18.06 -18.08 1.59 -5.60 -12.55 0.29"
}

test "an output has room only if it's free and a home there would pass" {
  // The end of the road is free, but it's too bright.
  expect usual_survey(road()).room == [9, 9, 6, 0, 0, 3, 3, 0, 0]
  expect survey(road(), Budget { launch: -3 }, Stock.common()).room == [3, 3, 0, 0, 0, 3, 3, 0, 0]
}

test "the summary counts the homes that fail either way, and names the tightest" {
  expect usual_survey(road()).summary
    == Summary { homes: 3, passing: 3, room: 9, tightest: (7, 1_545_000) }
  expect survey(road(), Budget { launch: 5 }, Stock.common()).summary.passing == 2
  expect survey(road(), Budget { launch: -3 }, Stock.common()).summary
    == Summary { homes: 3, passing: 1, failing_on_paper: 2, room: 3, tightest: (4, -80_000) }
  expect usual_survey(Network.empty()).summary == Summary {}
}

test "the room is how many more homes pass once every output has one" (steps: List<Growth>) {
  var network = grow(steps)
  before = usual_survey(network).summary
  for feeder in copy network.rows {
    for feed in ["{feeder.name}", "{feeder.name}:tap"] {
      loop {
        home = Row { ..row("New {network.rows.size}", feed, "home"), cable: Budget {}.drop }
        network.push(home) catch _ { break }
      }
    }
  }

  after = usual_survey(network).summary
  expect after.passing == before.passing + before.room
  expect after.room == 0
}
