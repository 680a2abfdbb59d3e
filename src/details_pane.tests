import ./helpers { example, healthy_road, ordinary_road, road }
import ./network { Baseline, Cable, Name }
import ./plan { Plan }

// ## What they say

test "the details show the light on each leg of the selected row" {
  var screen = road_screen()
  screen.press(down)
  expect screen.line("Tap leg") == "Tap leg: -7.70 dBm, 0 of 1 free."
  screen.press(down)
  expect screen.line("Outputs") == "Outputs: -18.03 dBm, 6 of 8 free. A new home would pass."
}

test "the details allow for a new home's own cable, as the room does" {
  var screen = Screen.new(Plan { network: road(), budget: Budget { launch: -2.5 } })
  screen.press(down + down)
  expect screen.line("Outputs") == "Outputs: -23.53 dBm, 6 of 8 free. Too dim for a new home."
  expect screen.line("A ").ends_with("room 0")
}

test "a new OLT's details say that it's too bright for a home" {
  var screen = Screen.new(example())
  screen.press("o")
  expect screen.line("Output")
    == "Output: 3.00 dBm, 1 of 1 free. Too bright for a home without a splitter."
}

test "a home's details end with a gauge, which points off its end if the light is out of range" {
  var screen = example_at("Akinyi", :row_name)
  expect screen.line("-27.00") == "-27.00 ╌╌╌╌╌●╌╌━━━━━━━━━━━━━━━━━━━━━━━━━━━━━━━━╌╌╌╌╌╌╌╌ -8.00"
  screen.set_figure(:launch, "0")
  screen.go_to("Akinyi", :row_name)
  expect screen.line("-27.00").starts_with("-27.00 ◀") and not screen.text.contains("●")
}

test "the details give a row's borrowed light, which isn't in the table" {
  var screen = Screen.new(healthy_road())
  expect screen.expectation_at("Mutua") == borrowed("-19.04")
  expect screen.expectation_at("School box") == borrowed("-6.14")
  expect screen.expectation_at("Market") == borrowed("3.17")
  expect screen.expectation_at("Market box") == borrowed("-4.25")
  expect screen.line("Market box Market") == "Market box Market:tap 1:8 20 1 1 -6.30 room 5"
  screen.press("h")
  expect screen.expectation_at("Home 1") == borrowed("-15.31")
  expect example_at("Market box", :reading).text.count("expected") == 0
}

// ## Long names

test "all of a row's details can be read at 80x24, with the row still in sight" (
  letters: u8,
  cable: Cable,
  baseline: Baseline?,
  is_unsaved: Bool,
) {
  set_time_limit(120s)
  name = Name.of("Last{"Ũ".repeat(2 * Int(letters))}") else panic("letters are a name")
  (part, last_words) =
    each(("home", "-8.00"), ("1:1024", "1024 of 1024 free."), ("10/90", "Output:"))
  last = Row { ..helpers.row(name, "T4", part), cable, baseline }
  var screen = Screen.new(Plan { network: Network.of(ordinary_road(4) + [last]) })
  if is_unsaved { screen.app.save_failure = "the disk is full" }
  screen.press(end)
  (table_text, some(details)) = screen.text.cut_text("─\n") else panic("there are no details")
  expect table_text.contains("Last") and details.contains("q quit") and not details.contains("…")
  expect details.words().list().join("").contains("{name}gets") and screen.has_words(last_words)
  expect details.contains("Its baseline is") == (baseline is not none)
}

test "a name that's too long for the screen leaves room for the table and the other details" {
  var screen = Screen.new(healthy_road())
  screen.app.save_failure = "the disk is full"
  screen.enter("Wanjiru", :row_name, "W".repeat(2000))
  expect screen.has_words("home 80 1 2 (-15.30)")
    and screen.has_words("Its baseline is -15.30 dBm.")
  expect screen.has_words("It passes") and screen.has_words("q quit")
}

test "the longest name leaves room to say why a home is expected to fail" {
  var screen = dimmer_road()
  screen.app.save_failure = "the disk is full"
  screen.enter("Mutua", :row_name, "M".repeat(2000))
  expect screen.has_words("(-24.75) -22.17 exp. LOW") and screen.has_words("Its baseline is -23.50")
  expect screen.has_words("too dim. It needs -24.00 to -11.00 dBm. -27.00")
  expect screen.has_words("q quit")
}
