// The helpers that the screen's tests share, and the tests of what holds on every page. Each page
// and dialog has its own tests beside it, and they can use all that's declared here.
import ./advice
import ./helpers { example, road }
import ./network { Reading }
import ./plan { Plan }

const down = "\x1b[B"
const right = "\x1b[C"
const left = "\x1b[D"
const back_tab = "\x1b[Z"
const home = "\x1b[H"
const end = "\x1b[F"
const escape = "\x1b"
const backspace = "\x7f"

// A Session runs the view with no terminal.
type Screen { app: App, session: ui.Session, text: Text = "" }

// ## Opening a screen

fn Screen.new(plan: Plan, size: (Int, Int) = (80, 24)) -> Screen {
  var screen = Screen { app: App.new(plan), session: ui.Session.new(size, theme) }
  screen.press("")
  screen
}

fn road_screen() -> Screen { Screen.new(Plan { network: road() }) }

fn example_at(name: Str, field: Field) -> Screen {
  var screen = Screen.new(example())
  screen.go_to(name, field)
  screen
}

fn screen_with_readings(plan: Plan, typed: [(Str, Str)]) -> Screen {
  var screen = Screen.new(plan)
  for (name, reading) in typed { screen.enter(name, :reading, reading) }
  screen
}

// The example, with baselines at two homes that leave them little to spare.
fn dim_road() -> Screen {
  var screen = screen_with_readings(example(), [("Mutua", "-23.5"), ("Njeri", "-22")])
  screen.keep_from("OLT")
  screen
}

// A smaller tap at the church leaves Mutua in range only on paper.
fn dimmer_road() -> Screen {
  var screen = dim_road()
  screen.enter("Church", :part, "15/85")
  screen
}

fn Screen.reopened(self) -> Screen { Screen.new(Plan.from_json(@app.document.plan.to_json())) }

// ## Typing

fn Screen.press(edit self, keys: Str) {
  @session.send_keys(keys, uses_alt: false)
  @text = @render().text()
}

fn Screen.render(edit self) -> tui.Frame {
  edit app = @app
  @session.render((edit provider) => with ui.View = edit provider {
    if show(edit app) is :suggestion { app.show_advice(advice.advise(app.document.plan.value)) }
  })
}

fn Screen.turn_to(edit self, page: Page) {
  @press("\t".repeat((Int(page) - Int(@app.page)).floor_mod(Page.all.size)))
  expect @app.page == page
}

// Moves to a cell of the Network page.
fn Screen.go_to(edit self, name: Str, field: Field) {
  @turn_to(:network)
  row = helpers.position(@app.document.plan.network, name)
  @press(home + down.repeat(row) + left.repeat(Field.all.size) + right.repeat(Int(field)))
}

fn Screen.enter(edit self, name: Str, field: Field, entry: Str) {
  @go_to(name, field)
  @press(backspace + entry + "\r")
}

fn Screen.set_figure(edit self, figure: Figure, entry: Str) {
  @turn_to(:budget)
  @press(home + down.repeat(Int(figure)) + entry + "\r")
}

// Makes baselines of the readings at this row and beyond it.
fn Screen.keep_from(edit self, name: Str) {
  @go_to(name, :reading)
  @press("by")
}

// ## Reading the screen

// Returns the first line that starts with this text, with single spaces between its words.
fn Screen.line(self, start: Str) -> Text {
  lines = @text.lines().map(line => line.trim_suffix("│").trim_suffix("┃").words().list().join(" "))
  lines.first_where(line => line.starts_with(start)) else "no {start} in:\n{@text}"
}

fn Screen.has_words(self, words: Str) -> Bool { @text.words().list().join(" ").contains(words) }

// What's in the open dialog, with single spaces between its words.
fn Screen.question(self) -> Text {
  inside = @text.lines().filter_map(line => line.cut_text("│ ").1?.cut_text(" │").0)
  inside.join(" ").words().list().join(" ")
}

// The style in which this text is drawn.
fn Screen.style_of(edit self, text: Str) -> Style? {
  @render().runs().flat_map(line => line).first_where(run => run.text.contains(text))?.style
}

// Selects a home, and returns its row of the table from the Reading column on.
fn Screen.outcome_of(edit self, name: Str) -> Text {
  @go_to(name, :reading)
  after_part = @line("{name} ").cut_text(" home ").1 else panic("{name} isn't a home")
  after_part.words().list()[3..].join(" ")
}

// The line of this row's details that gives its expected light, if there is one.
fn Screen.expectation_at(edit self, name: Str) -> Text? {
  @go_to(name, :reading)
  if @text.contains("It's expected") { @line("It's expected") } else { none }
}

fn borrowed(light: Str) -> Text {
  "It's expected to read {light} dBm, borrowed from other rows' baselines."
}

// Turns to the Suspects page, and returns the findings that it lists.
fn Screen.headlines(edit self) -> List<Text> {
  @turn_to(:suspects)
  (above_pane, some(_)) = @text.cut_text("\n─") else return []
  above_pane.lines()[2..].filter(line => not line.is_blank()).map(line => "{line.trim()}")
}

// ## The whole screen

test "the example has a road whose far end is too dim" {
  expect Screen.new(example()).line("10 of")
    == "10 of 12 homes pass · room for 26 more · tightest: Akinyi, out by 1.01 dB"
}

test "a screen of any size can be drawn" (columns: u8, rows: u8, downs: u8) {
  var screen = Screen.new(example(), (Int(columns), Int(rows)))
  screen.press(down.repeat(downs % 30))
  expect screen.text.lines().size <= rows
}

// ## Undo and redo

test "an edit updates the light at every home beyond it, and can be undone and redone" {
  var screen = road_screen()
  screen.press(down + right.repeat(3) + "30000\r")
  expect screen.line("A1").ends_with("-25.06 -1.06 LOW")
  expect screen.line("1 of").starts_with("1 of 3 homes pass · room for 3 more")
  screen.press("u")
  expect screen.line("A1").ends_with("-18.06 5.94 ok")
  screen.press("u")
  expect screen.text.contains("There's nothing to undo.")
  screen.press("r")
  expect screen.line("A1").ends_with("-25.06 -1.06 LOW")
}

test "redo can't replace an edit that was made after the undo" {
  var screen = road_screen()
  screen.press("ou" + right.repeat(3) + "7\rr")
  expect screen.text.contains("There's nothing to redo.")
  expect screen.line("End").starts_with("End T2 joint 7 ")
}

test "whatever keys are pressed, undo leads back to the first plan" (choices: List<u8>) {
  set_time_limit(120s)
  var screen = road_screen()
  for choice in choices {
    events = screen.session.active_events()
    screen.session.send_event(events[choice % events.size])
    screen.press("")
    expect screen.app.document.survey.value == screen.app.document.plan.survey()
  }

  while screen.app.document.undo() {}
  expect screen.app.document.plan.value == Plan { network: road() }
}

// ## Entries

test "an entry that's refused stays open with the reason, and Esc leaves the plan alone" {
  var screen = road_screen()
  screen.press(down + down + right + right + backspace + "joint\r")
  expect screen.line("Part of") == "Part of A: joint"
  expect screen.text.contains("A would have no output left for A2.")
  screen.press(escape)
  expect screen.app.entry is none and screen.app.document.revision == 0
}

test "a number that's out of range or isn't one is refused" {
  var screen = road_screen()
  screen.press(right.repeat(3) + each("-1", "1.5", "1000001", "99999999999999999999", "1q") + "\r")
  expect screen.text.contains("Enter a whole number of meters from 0 to 1,000,000.")
  expect screen.app.document.revision == 0 and not screen.session.has_quit()
}

test "the arrows can't move an entry to another row" {
  var screen = road_screen()
  screen.press(down + right.repeat(3) + "7" + down + "\r")
  expect screen.line("T1").starts_with("T1 OLT 10/90 7 ")
}

// ## Typing straight into a cell

// After `way` has led to a cell, typing the entry straight in does just what it does once Backspace
// has opened that cell.
fn expect_typed_straight_in(way: Str, entry: Str) {
  var straight = road_screen(), opened = road_screen()
  straight.press(way + entry + "\r")
  opened.press(way + backspace + entry + "\r")
  expect straight.app.document.plan.value == opened.app.document.plan.value
  expect straight.text == opened.text
}

test "a number that's typed straight in keeps its leading point" {
  var screen = road_screen()
  screen.press(back_tab + down.repeat(7) + ".5\r")
  expect screen.line("Reading tolerance").starts_with("Reading tolerance 0.5 dB")
}

test "anything that's written like a number means the same typed straight in, on every page" (
  picks: [u8; 3],
) {
  set_time_limit(120s)
  signs = "+-.,059"
  entry = picks[..].map(pick => "{Char(signs[pick % signs.size])}").join("")
  way = each(right.repeat(3), right.repeat(6), "\t\t" + right, back_tab + down.repeat(4))
  expect_typed_straight_in(way, entry)
}

test "dark can be typed straight into a reading, as a number can" {
  var screen = road_screen()
  screen.press(down.repeat(3) + right.repeat(6) + "-18\r" + down + "dark\r")
  expect screen.line("A2") == "A2 ? A home 200 0 0 ▼dark -18.08 reads LOW"
  expect screen.text.contains("dark no light") and not screen.text.contains("d delete")
}

test "any reading can be typed straight in, at any row" (reading: Reading, downs: u8) {
  shown = row_cells.text(Row { name: "A", part: :home, reading }, :reading)
  expect_typed_straight_in(down.repeat(downs % 9) + right.repeat(6), shown)
}

test "each word for no light can be typed straight in, however it's capitalized" {
  word = each("dark", "Dark", "DARK", "los", "Los", "LOS")
  expect_typed_straight_in(down.repeat(each(2, 3)) + right.repeat(6), word)
}

test "a name that's typed straight in renames the row, and deletes none" {
  var screen = example_at("Wanjiru", :row_name)
  name = each("Odhiambo", "David")
  screen.press(name + "\r")
  expect screen.app.document.plan.network.rows.size == 24
  expect screen.line(name).starts_with("{name} Market box home 80 ")
}

test "a feeder can be typed straight in" {
  var screen = example_at("Mwangi", :fed_by)
  screen.press("Dairy box\r")
  expect screen.line("Mwangi").starts_with("Mwangi Dairy box home")
}

test "any capital begins a name or a feeder, whatever commands the rest would spell" {
  set_time_limit(120s)
  capital = each("ABCDEFGHIJKLMNOPQRSTUVWXYZĨŨÉ".char_list())
  expect_typed_straight_in(down.repeat(3) + right.repeat(each(0, 1)), "{capital}dyahiousrq")
}
