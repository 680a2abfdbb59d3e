import ./advice
import ./helpers { example, healthy_road, ordinary_road, road, stock_of }
import ./plan { Plan }

// ## Taking it or leaving it

test "a suggestion is shown beside the table's own splitters, and changes nothing until it's taken" {
  var screen = Screen.new(example())
  screen.press("s")
  expect screen.has_words("Market 20/80 10/90")
  expect screen.has_words("Homes that pass on paper 10 of 12 12 of 12")
  expect screen.has_words("Room for more 26 32")
  screen.press("hdu" + escape)
  expect screen.app.document.revision == 0 and screen.app.dialog is none

  screen.press("s\r")
  expect screen.line("12 of").starts_with("12 of 12 homes pass · room for 32 more")
  screen.press("s")
  expect screen.text.contains("No change to suggest.")
  screen.press("u")
  expect screen.app.document.plan.value == example()
}

test "a suggestion warns that readings will be out of date, and c clears them once it's taken" {
  var screen = screen_with_readings(example(), [("Kamau", "-19.1")])
  screen.turn_to(:suspects)
  expect screen.text.contains("No reading is weaker or stronger than it should be.")
  screen.press("s")
  expect screen.has_words("Least to spare, in dB -1.01 3.45")
  expect screen.question()
    .contains("The readings were taken with the old splitters, so they'll be out of date.")
  screen.press("\r")
  expect screen.text.contains("Changed 4 splitters. Press u to undo.")
  screen.press("c")
  expect screen.text.contains("Cleared all readings. Press u to undo.")
}

test "a suggestion that leaves a home failing says what else to try" {
  var screen = Screen.new(example())
  screen.enter("Akinyi", :meters, "200000")
  screen.press("s")
  expect screen.question()
    .contains("Some homes still fail. Try more stock, more launch power or less cable.")
}

test "no key changes the plan behind a suggestion, so taking it can't undo an edit" {
  var screen = Screen.new(example())
  screen.press(right.repeat(3) + "9\r")
  edited = screen.app.document.plan.value
  key = each("a", "h", "i", "o", "d", "Dy", "u", "r", "c", "5", backspace, "\t\td")
  if each(true, false) {
    screen.press("s" + key)
  } else {
    screen.press("s")
    screen.press(key)
  }

  expect screen.app.document.plan.value == edited and screen.app.entry is none
  screen.press("\r")
  expect screen.app.document.plan.network == advice.advise(edited).suggestion
}

// ## How many homes it lights

// Takes the suggestion for a plan whose summary begins with `before`.
fn after_suggestion(plan: Plan, before: Str) -> Screen {
  var screen = Screen.new(plan)
  expect screen.has_words(before)
  screen.press("s")
  expect not screen.has_words("cut short")
  screen.press("\r")
  screen
}

fn passing_homes(screen: Screen, prefix: Str) -> Int {
  document = screen.app.document
  network = document.plan.network
  List.filled_by(network.rows.size, at => at).count(at => {
    network.rows[at].part is :home
      and network.rows[at].name.starts_with(prefix)
      and document.plan.budget.verdict(document.survey.levels[at]) is :passes
  })
}

test "a suggestion lights all that it can of a road that's too long" {
  taps = each(14, 30)
  plan = Plan { network: Network.of(ordinary_road(taps)) }
  expect after_suggestion(plan, "25 of {5 * taps} homes").has_words("45 of {5 * taps} homes pass")
}

test "a road that's too long doesn't hold back a road on another OLT" {
  plan = Plan { network: Network.of(ordinary_road(8, "Short ") + ordinary_road(14)) }
  screen = after_suggestion(plan, "50 of 110 homes")
  expect screen.has_words("85 of 110 homes pass") and passing_homes(screen, "Short ") == 40
}

test "a road that's too long doesn't hold back the example's dairy" {
  plan = Plan { network: Network.of(example().network.rows + ordinary_road(14)) }
  screen = after_suggestion(plan, "35 of 82 homes")
  expect screen.has_words("57 of 82 homes pass")
  expect passing_homes(screen, "Kiprop") == 1 and passing_homes(screen, "Akinyi") == 1
}

test "a few taps in stock go where they light the most homes" {
  stock = stock_of([("20/80", none), ("1:8", none), ("10/90", 4), ("30/70", 1), ("50/50", 1)])
  plan = Plan { network: Network.of(ordinary_road(12)), stock }
  expect after_suggestion(plan, "25 of 60 homes").has_words("35 of 60 homes pass")
}

test "a road that can just be lit to its end keeps its room" {
  expect after_suggestion(Plan { network: Network.of(ordinary_road(9)) }, "25 of 45 homes")
    .has_words("45 of 45 homes pass · room for 28 more")
}

// ## With readings and baselines

// The changes that `s` offers, and how many homes would then pass on paper.
fn Screen.suggestion(edit self) -> Text {
  @press("s")
  :proposal(offer) = @app.dialog else return "none"
  rows = offer.plan.network.rows
  changes = offer.changed.map(at => "{rows[at].name} {rows[at].part}")
  "{changes.join(", ")}: {on_paper(offer.summary)}"
}

const rest_of_road = "School 15/85, Bridge 30/70, Dairy 60/40: 12 of 12"

test "a suggestion that harms no baseline is offered as without them, and moves their expected light" {
  var screen = Screen.new(healthy_road()), on_paper = Screen.new(example())
  screen.press("s\r")
  on_paper.press("s\r")
  expect screen.app.document.plan.network.parts() == on_paper.app.document.plan.network.parts()
  expect screen.outcome_of("Wanjiru").starts_with("(-18.31) ")
  expect screen.outcome_of("Kamau").starts_with("(-17.94) ")
  screen.press("u")
  expect screen.app.document.plan.value == healthy_road()
}

// With no baselines, the example's suggestion dims Wanjiru by 3.01 dB and brightens Mutua.
test "a suggestion doesn't take a home's expected light out of range" {
  (name, measured) = each(("Wanjiru", "-22"), ("Wanjiru", "-24"), ("Mutua", "-11"))
  var screen = screen_with_readings(example(), [(name, measured)])
  screen.keep_from("OLT")
  screen.press("s\r")
  expect screen.outcome_of(name).ends_with("ok") and screen.has_words("12 of 12 homes pass")
}

test "a suggestion doesn't dim a home that reads too dim, and leaves its reading as typed" {
  var screen = screen_with_readings(example(), [("Wanjiru", "-24.5")])
  expect screen.suggestion() == rest_of_road
  screen.press("\r")
  expect screen.outcome_of("Wanjiru") == "▼-24.5 -17.35 reads LOW"
}

test "a suggestion may take a reading exactly to the limit, and darkness restricts nothing" {
  var unread = Screen.new(example())
  free = unread.suggestion()
  expect free.starts_with("Market 10/90, ")
  (reading, offered): (Str, Text) =
    each(("-20.991", "Market 15/85, {rest_of_road}"), ("-20.99", free), ("dark", free))
  var screen = screen_with_readings(example(), [("Wanjiru", reading)])
  expect screen.suggestion() == offered
}

test "a reading doesn't take away the protection of a home's baseline" {
  var screen = screen_with_readings(example(), [("Wanjiru", "-22")])
  screen.keep_from("OLT")
  screen.enter("Wanjiru", :reading, each("-22", "-20", "dark"))
  expect screen.suggestion() == "Market 15/85, {rest_of_road}"
  screen.press("\r\tc" + back_tab)
  expect screen.outcome_of("Wanjiru").starts_with("(-23.25) ")
    and screen.has_words("12 of 12 homes pass")
}

test "a suggestion doesn't make a home's reading too bright" {
  var screen = screen_with_readings(example(), [("Kiprop", "-14")])
  expect screen.suggestion() == "School 15/85, Bridge 25/75, Dairy 40/60: 12 of 12"
}

// ## When it has nothing to offer, or gives up

test "s says why there's no suggestion" {
  var short = Screen.new(Plan { network: road(), stock: stock.Stock { items: [] } })
  short.press("s")
  expect short.text.contains("The stock can't fill the table")

  var hopeless = Screen.new(Plan { network: road(), budget: Budget { launch: -40 } })
  hopeless.press("s")
  expect hopeless.text.contains("No choice from stock lets every home pass")
}

test "s doesn't say that the splitters do well while a home fails on a reading or a baseline" {
  var screen = Screen.new(example())
  screen.press("s\rs")
  expect screen.app.notice == :news("No change to suggest. The splitters in the table do well.")

  screen.enter("Wanjiru", :reading, "-23.9")
  screen.press("by")
  screen.enter("Wanjiru", :connectors, "3")
  expect screen.outcome_of("Wanjiru").ends_with("exp. LOW")
  screen.press("s")
  one = "No change to suggest on paper, but 1 home fails on a reading or baseline."
  expect screen.has_words(one) and screen.style_of(one) == bad

  screen.enter("Kamau", :reading, "-24.5")
  screen.press("s")
  two = "No change to suggest on paper, but 2 homes fail on a reading or baseline."
  expect screen.has_words(two) and screen.style_of(two) == bad
}

test "a search that was cut short says so, whether or not it found anything" {
  stock = stock_of([
    ("20/80", none),
    ("1:8", none),
    ("5/95", 6),
    ("10/90", 9),
    ("15/85", 9),
    ("30/70", 5),
  ])
  network = Network.of(List.filled_by(8, at => ordinary_road(9, "R{at} ")).join([]))
  var screen = Screen.new(Plan { network, stock })
  screen.press("s")
  expect screen.has_words("The search was cut short, so there may be a better choice.")

  // From a better table, the same effort may get further.
  while screen.app.dialog is not none {
    screen.press("\r")
    screen.press("s")
  }

  expect screen.has_words("The search was cut short before it found anything better.")
}
