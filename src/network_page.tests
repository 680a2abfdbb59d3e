import ./helpers { example, healthy_road, road }
import ./network { Baseline, Name }
import ./plan { Plan }

// ## What the table shows

test "the table shows each row's light, a home's verdict and a splitter's room" {
  screen = road_screen()
  expect screen.line("3 of")
    == "3 of 3 homes pass · room for 9 more · tightest: B1, 1.54 dB to spare"
  expect screen.line("A ") == "A T1:tap 1:8 0 0 0 -7.70 room 6"
  expect screen.line("A1") == "A1 A home 100 0 0 -18.06 5.94 ok"
}

test "a home that fails says which way, without relying on color" {
  expect Screen.new(Plan { network: road(), budget: Budget { launch: -3 } })
    .line("A1")
    .ends_with("-0.06 LOW")
  expect Screen.new(Plan { network: road(), budget: Budget { launch: 5 } })
    .line("B1")
    .ends_with("-0.46 HIGH")
}

test "a reading is marked if it's weak or strong, and is saved with the plan" {
  var screen = road_screen()
  screen.press(right.repeat(6) + "2.5\r" + down + "-1\r" + down + "-5\r" + down + "\rLOS\r")
  expect screen.line("OLT") == "OLT OLT 0 0 0 2.5 3.00 room 9"
  expect screen.line("T1") == "T1 OLT 10/90 2000 0 0 ▼-1 2.50 room 9"
  expect screen.line("A ") == "A ? T1:tap 1:8 0 0 0 ▲-5 -7.70 room 6"
  expect screen.line("A1") == "A1 ? A home 100 0 0 ▼dark -18.06 reads LOW"
  expect screen.text.contains("2 of 3 homes pass")
  plan = screen.app.document.plan.value
  expect Plan.from_json(plan.to_json()) == plan
}

test "a row with a baseline shows its expected light until it has a reading, which is all that's edited" {
  var screen = Screen.new(healthy_road())
  expect screen.expectation_at("Wanjiru")
    == "It's expected to read -15.30 dBm. Its baseline is -15.30 dBm."
  expect screen.line("Wanjiru Market") == "Wanjiru Market box home 80 1 2 (-15.30) -17.35 6.34 ok"
  screen.press("\r")
  expect screen.app.entry == ""
  screen.press("-15.4\r")
  expect screen.line("Wanjiru Market") == "Wanjiru Market box home 80 1 2 -15.4 -17.35 6.34 ok"
  screen.press(backspace + "\r")
  expect screen.app.document.plan.value == healthy_road()
}

test "a long name doesn't hide the mark of a suspect row" {
  var screen = screen_with_readings(Plan { network: road() }, [("OLT", "3"), ("T1", "-5")])
  screen.enter("T1", :row_name, "Kiambu Road junction")
  expect screen.line("Kiambu").contains(" ? OLT 10/90")
}

test "a row's marks and verdict show whatever its name and the screen's width" (
  letters: u8,
  extra_columns: u8,
) {
  name = Name.of("N".repeat(1 + Int(letters))) else panic("letters are a name")
  weak = Row { name, fed_by: "OLT", part: :home, reading: :dbm(-30) }
  network = Network.of([Row { name: "OLT", part: :olt }, weak])
  screen =
    Screen.new(Plan { network, budget: Budget { launch: -20 } }, (80 + Int(extra_columns), 24))
  expect screen.has_words("? OLT home 0 0 0 ▼-30 -20.00 reads LOW")
}

// ## Editing the road

test "a road is entered from nothing" {
  var screen = Screen.new(Plan.new())
  screen.press("a" + right.repeat(2) + "10/90\r" + right + "2000\r" + left + "a1:8\rhh")
  expect screen.line("Pole 1") == "Pole 1 OLT 10/90 2000 0 0 2.50 room 6"
  expect screen.line("Pole 2") == "Pole 2 Pole 1:tap 1:8 0 0 0 -7.70 room 6"
  expect screen.line("Home 2") == "Home 2 Pole 2 home 100 1 2 -18.76 5.24 ok"
}

test "a splitter that's full takes no more homes" {
  var screen = road_screen()
  screen.press(down.repeat(6) + "hhhh")
  expect screen.text.contains("B has no free output.")
  expect screen.app.document.survey.summary.homes == 6
}

test "a row is inserted in the middle of the road, and deleted again" {
  var screen = road_screen()
  screen.press(down.repeat(5) + "i")
  expect screen.line("T2").starts_with("T2 Pole 1 20/80")
  screen.press("dy")
  expect screen.app.document.plan.network.rows == road().rows
}

test "an empty table says how to begin again" {
  var screen = road_screen()
  screen.press(right + right + "Dy")
  expect screen.text.contains("Deleted 9 rows. Press u to undo.")
  screen.press("\r1h")
  expect screen.text.contains("The table is empty. Press o to add an OLT.")
  screen.press("o")
  expect screen.line("OLT 1") == "OLT 1 OLT 0 0 0 3.00 room 0"
}

test "the selection follows a row that moves" {
  var screen = road_screen()
  screen.press(down + down + right + backspace + "End\r")
  expect screen.line("A gets") == "A gets 0.29 dBm. Its own cable loses 0.00 dB."
}

// ## How expected light follows the road

// Each baseline in the plan, and its row's offset. They're known by what was measured.
fn offsets_by_baseline(document: Document) -> Map<Int, MicroDb> {
  var offsets = Map<Int, MicroDb>()
  for at, row in document.plan.network.rows {
    baseline = row.baseline else continue
    offsets[baseline.measured.units] = document.expected[at] - document.survey.levels[at]
  }

  offsets
}

// Each of these is typed at some row, from its Name cell.
const road_work: List<Text> = [
  "a",
  "h",
  "i",
  "o",
  "dy",
  right + right + "Dy",
  "s\r",
  "u",
  "r",
  "Renamed\r",
  right + "Ridge box\r",
  right + "School box\r",
  right + "Market:tap\r",
  right.repeat(2) + "1:2\r",
  right.repeat(2) + "70/30\r",
  right.repeat(2) + "\x7fjoint\r",
  right.repeat(3) + "777\r",
  right.repeat(4) + "9\r",
  right.repeat(5) + "4\r",
  right.repeat(6) + "-9\r",
]

test "expected light follows a change of splitter there and back, and the baseline stays" {
  var screen = Screen.new(healthy_road())
  screen.enter("Market", :part, "10/90")
  expect screen.outcome_of("Wanjiru").starts_with("(-18.31) ")
  expect screen.outcome_of("Kamau").starts_with("(-16.69) ")
  expect screen.expectation_at("Wanjiru")
    == "It's expected to read -18.31 dBm. Its baseline is -15.30 dBm."
  screen.enter("Market", :part, "20/80")
  expect screen.outcome_of("Wanjiru").starts_with("(-15.30) ")
  expect screen.outcome_of("Kamau").starts_with("(-17.20) ")
}

test "a row that's deleted or moved takes its losses out of the light that's expected beyond it" {
  var screen = Screen.new(healthy_road())
  screen.enter("Achieng", :fed_by, "Market box")
  expect screen.expectation_at("Achieng")
    == "It's expected to read -15.88 dBm. Its baseline is -17.60 dBm."
  screen.go_to("School box", :part)
  screen.press("dy")
  expect screen.outcome_of("Kamau").starts_with("(-6.87) ")
}

test "no work on the road changes the offset of a row that has a baseline" (steps: [(u8, u8); 6]) {
  set_time_limit(120s)
  var screen = Screen.new(healthy_road())
  healthy = offsets_by_baseline(screen.app.document)
  for (place, pick) in steps {
    screen.app.row = place % 10
    screen.app.column = 0
    screen.press(road_work[pick % road_work.size] + escape)
    offsets = offsets_by_baseline(screen.app.document)
    expect offsets.all((measured, offset) => healthy.get(measured) == offset)
  }
}

test "the budget and the stock only correct the paper, and a baseline follows a new name" {
  var screen = Screen.new(healthy_road())
  box = example().stock.find(:even(8)) else panic("a 1:8 is a common splitter")
  screen.press(back_tab + "5\r" + back_tab + down.repeat(box) + right + "10\r\t\t")
  expect screen.line("Wanjiru").ends_with("(-15.30) -15.02 4.01 ok")
  expect screen.outcome_of("Wanjiru").starts_with("(-15.30) ")
  expect screen.outcome_of("Kamau").starts_with("(-17.20) ")
  screen.enter("Wanjiru", :row_name, "Wambui")
  expect screen.expectation_at("Wambui")
    == "It's expected to read -15.30 dBm. Its baseline is -15.30 dBm."
}

test "expected light comes back exactly from far outside a meter's range, through a file" {
  var first = Screen.new(healthy_road())
  first.enter("Market", :meters, "1000000")
  expect first.outcome_of("Wanjiru").starts_with("(-264.50) ")
  var screen = first.reopened()
  screen.enter("Market", :meters, "3201")
  screen.enter("Market", :meters, "3200")
  expect screen.outcome_of("Wanjiru").starts_with("(-15.30) ")
  screen.enter("Wanjiru", :reading, "-16.3")
  expect screen.outcome_of("Wanjiru").starts_with("-16.3 ")
  screen.enter("Wanjiru", :reading, "-16.301")
  expect screen.outcome_of("Wanjiru").starts_with("▼-16.301 ")
}

test "a change that would put expected light out of range is refused" {
  // A suggestion wouldn't dim a home with such a baseline, but it does dim a box.
  (keys, name): (Text, Str) = each((right.repeat(3) + "1\r", "Wanjiru"), ("s\r", "Market box"))
  var rows = copy example().network.rows
  at = helpers.position(example().network, name)
  rows[at].baseline = Baseline { measured: -15, expected: -100_000_000_000 }
  var screen = Screen.new(Plan { network: Network.of(rows) })
  screen.press(keys)
  expect screen.text.contains("The light that's expected at {name} would be out of range.")
  expect screen.app.document.revision == 0
}

// ## When a home fails on its expected light

test "a home that's expected to read too dim fails, though it passes on paper" {
  var healthy = dim_road()
  expect healthy.outcome_of("Mutua") == "(-23.50) -20.92 3.08 ok"
  expect healthy.has_words("10 of 12 homes pass")

  var screen = each(dimmer_road(), dimmer_road().reopened())
  expect screen.outcome_of("Mutua") == "(-24.75) -22.17 exp. LOW"
  expect screen.has_words(
    "It passes on paper, but it's expected to read too dim. It needs -24.00 to -11.00 dBm."
  )
  expect screen.outcome_of("Njeri") == "(-23.25) -22.18 1.82 ok"
  expect screen.has_words("9 of 12 homes pass · room for 26 more · tightest: Akinyi")
  expect screen.headlines() == []
}

test "expected light exactly at the lower limit passes" {
  var screen = dim_road()
  screen.enter("Church box", :splices, "6")
  expect screen.outcome_of("Mutua") == "(-24.00) -21.42 2.58 ok"
  screen.enter("Mutua", :meters, "91")
  expect screen.outcome_of("Mutua") == "(-24.01) -21.42 exp. LOW"
  screen.press("u")
  expect screen.outcome_of("Mutua") == "(-24.00) -21.42 2.58 ok"
}

test "expected light passes exactly at the upper limit, and is too bright beyond it" {
  var screen = screen_with_readings(example(), [("Wanjiru", "-11.3")])
  screen.keep_from("OLT")
  screen.enter("Wanjiru", :connectors, "1")
  expect screen.outcome_of("Wanjiru") == "(-11.00) -17.05 6.04 ok"
  screen.enter("Wanjiru", :meters, "79")
  expect screen.outcome_of("Wanjiru") == "(-11.00) -17.05 exp. HIGH"
  expect screen.has_words(
    "It passes on paper, but it's expected to read too bright. It needs -24.00 to -11.00 dBm."
  )
  expect screen.has_words("9 of 12 homes")
}

test "a home that's expected to fail is in the color of a failure" {
  (measured, meters, verdict) = each(("-11", "79", "exp. HIGH"), ("-24", "81", "exp. LOW"))
  var screen = screen_with_readings(example(), [("Wanjiru", measured)])
  screen.keep_from("OLT")
  screen.enter("Wanjiru", :meters, meters)
  screen.press(home)
  expect screen.style_of(verdict) == bad
}

test "a home is judged on its reading while it has one, whatever its baseline" {
  var screen = dimmer_road()
  screen.enter("Mutua", :reading, "-23.9")
  expect screen.outcome_of("Mutua") == "-23.9 -22.17 1.83 ok" and screen.has_words("10 of 12 homes")
  screen.enter("Mutua", :reading, "-24.5")
  expect screen.outcome_of("Mutua") == "-24.5 -22.17 reads LOW"
  screen.press("\tc")
  expect screen.outcome_of("Mutua") == "(-24.75) -22.17 exp. LOW"
}

test "a home passes again once a good reading is kept, or its baseline is forgotten" {
  var screen = dimmer_road()
  screen.go_to("Mutua", :reading)
  (keys, shown) = each(("-23.9\rby", "(-23.90) -22.17 1.83 ok"), ("xy", "-22.17 1.83 ok"))
  screen.press(keys)
  expect screen.outcome_of("Mutua") == shown and screen.has_words("10 of 12 homes")
}

test "the margin applies to expected light, and more launch power on paper doesn't mend it" {
  var screen = dim_road()
  screen.set_figure(:margin, "3.5")
  expect screen.outcome_of("Mutua").ends_with("ok") and screen.has_words("10 of 12 homes")
  screen.set_figure(:margin, "3.501")
  expect screen.outcome_of("Mutua").ends_with("exp. LOW") and screen.has_words("9 of 12 homes")
  screen.set_figure(:launch, "5")
  expect screen.outcome_of("Mutua") == "(-23.50) -18.92 exp. LOW"
  expect screen.has_words("11 of 12 homes")
}

test "a home that fails on paper shows that, whatever its baseline" {
  var screen = screen_with_readings(example(), [("Akinyi", "-23.5")])
  screen.keep_from("OLT")
  expect screen.outcome_of("Akinyi") == "(-23.50) -25.01 -1.01 LOW"
  screen.enter("Akinyi", :connectors, "4")
  expect screen.outcome_of("Akinyi") == "(-24.10) -25.61 -1.61 LOW"
}

test "a borrowed offset fails no home" {
  var screen = screen_with_readings(example(), [("Church box", "-13.86")])
  screen.keep_from("OLT")
  expect screen.expectation_at("Mutua") == borrowed("-24.92")
  expect screen.outcome_of("Mutua") == "-20.92 3.08 ok" and screen.has_words("10 of 12 homes")
}
