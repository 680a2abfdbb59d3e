import ./helpers { example, healthy_readings, healthy_road, road }
import ./plan { Plan }

// The title in the open dialog's top border.
fn Screen.dialog_title(self) -> Text? {
  border = try @text.lines().filter_map(line => line.cut_text("╭").1?.cut_text("╮").0).first()
  "{border.replace("─", "").trim()}"
}

fn Screen.row_named(self, name: Str) -> Row {
  network = @app.document.plan.network
  network.rows[helpers.position(network, name)]
}

// ## Deleting rows

test "d asks before it deletes a row" {
  var screen = example_at("Wanjiru", :row_name)
  screen.press("d")
  expect screen.text.contains("Delete Wanjiru?")
  screen.press("h")
  expect screen.app.dialog is none and screen.app.document.revision == 0
  screen.press("dy")
  expect screen.text.contains("Deleted 1 row.") and not screen.text.contains("Wanjiru")
  screen.press("u")
  expect screen.app.document.plan.value == example()
}

test "the question about deleting names its keys, and a capital Y isn't a yes" {
  var screen = example_at("Wanjiru", :row_name)
  screen.press("d")
  expect screen.dialog_title() == "Delete"
  expect screen.question() == "Delete Wanjiru? y delete any other key keep"
  expect screen.text.contains("y delete  any other key keep")
  screen.press("Y")
  expect screen.app.dialog is none and screen.app.document.plan.network.rows.size == 24
}

test "D asks about a row and all that it feeds" {
  var screen = example_at("Market box", :meters)
  screen.press("D")
  expect screen.text.contains("Delete Market box and all that it feeds?")
}

test "d refuses a row that it can't delete, without asking" {
  (name, reason) = each(("Market box", "feeds several rows"), ("OLT", "needs a row to feed it"))
  var screen = example_at(name, :row_name)
  screen.press("d")
  expect screen.text.contains(reason)
  expect screen.app.dialog is none and screen.app.document.revision == 0
}

test "a name that's typed without Enter doesn't delete a branch" {
  var screen = road_screen()
  screen.press(down + right.repeat(each(2..7)) + "Dairy\r")
  expect road().rows.all(row => screen.app.document.plan.network.find(row.name) is not none)
}

// Every command, some letters that aren't commands, and the ways to another cell or page.
const stray_keys: List<Text> = "dddDDyyahiourscbxYO5 \r\t".char_list().map(char => "{char}")
  + [escape, backspace, back_tab, down, down, left, right, home]

test "whatever is typed, a row goes only by undo, redo or a yes to a question that names it" (
  downs: u8,
  field: Field,
  picks: [u8; 16],
) {
  set_time_limit(120s)
  var screen = road_screen()
  screen.press(down.repeat(downs % 9) + right.repeat(Int(field)))
  for pick in picks {
    key = stray_keys[pick % stray_keys.size]
    before = screen.app.document.plan.network.rows
    asked_about = before.filter(row => {
      screen.has_words("Delete {row.name}?") or screen.has_words("Delete {row.name} and all")
    })

    screen.press(key)
    after = screen.app.document.plan.network
    if after.rows.size < before.size and key != "u" and key != "r" {
      expect key == "y" and asked_about.any(row => after.find(row.name) is none)
    }
  }
}

// ## Keeping and forgetting baselines

test "b keeps a healthy road's readings as its baselines, after asking" {
  var screen = Screen.new(example())
  for (name, measured) in healthy_readings {
    screen.enter(name, :reading, decibels.typed_text(measured))
  }

  measured = screen.app.document.plan.value
  expect screen.headlines().count(text => text.ends_with("stronger than predicted")) == 5
  screen.go_to("OLT", each(Field.row_name, Field.reading))
  screen.press("b")
  expect screen.question()
    .starts_with("Keep 5 readings as baselines, at OLT and beyond? None is weak now.")
  screen.press("n")
  expect screen.app.dialog is none and screen.app.document.plan.value == measured

  screen.press("by")
  expect screen.app.document.plan.value == healthy_road() and screen.headlines() == []
  screen.turn_to(:network)
  expect screen.line("Wanjiru").ends_with("(-15.30) -17.35 6.34 ok")
  expect screen.has_words("10 of 12 homes pass · room for 26 more")
  screen.press("u")
  expect screen.app.document.plan.value == measured
  screen.press("rb")
  expect screen.app.dialog is none and screen.text.contains("There's nothing to keep")
  expect screen.reopened().app.document.plan.value == healthy_road()
}

test "a reading that fails its home isn't kept, so the same homes pass" {
  var screen = screen_with_readings(example(), [
    ("Mutua", "dark"),
    ("Njeri", each("-24.001", "-10.999")),
    ("Kamau", "-24"),
    ("Akinyi", "-23.5"),
  ])
  screen.go_to("OLT", :reading)
  failing = [screen.row_named("Mutua"), screen.row_named("Njeri")]
  expect screen.has_words("8 of 12 homes pass")
  screen.press("b")
  expect screen.question()
    .starts_with("Keep 2 readings as baselines, at OLT and beyond? 1 is weak now.")
  screen.press("y")
  expect screen.row_named("Kamau").baseline?.measured == -24
  expect screen.row_named("Akinyi").baseline?.measured == -23.5
  expect [screen.row_named("Mutua"), screen.row_named("Njeri")] == failing
  expect screen.has_words("8 of 12 homes pass")
}

test "b replaces only the baselines that it has readings for, at its row and beyond" {
  var screen = screen_with_readings(healthy_road(), [("Wanjiru", "-17.3"), ("Kamau", "-17")])
  screen.go_to("Market box", :reading)
  kamau = screen.row_named("Kamau")
  screen.press("b")
  expect screen.question()
    .starts_with("Keep 1 reading as a baseline, at Market box and beyond? 1 is weak now.")
  screen.press("y")
  expect screen.outcome_of("Wanjiru").starts_with("(-17.30) ")
  expect screen.outcome_of("Otieno").starts_with("(-15.60) ")
  expect screen.row_named("Kamau") == kamau
    and kamau.reading is not none
    and kamau.baseline is not none
}

test "x forgets the baselines at its row and beyond, after asking, and the others borrow anew" {
  var screen = Screen.new(healthy_road())
  screen.go_to("Duka", :row_name)
  screen.press("x")
  expect screen.question().starts_with("Forget 1 baseline, at Duka and beyond?")
  screen.press("x")
  expect screen.app.dialog is none and screen.app.document.revision == 0
  screen.press("xy")
  expect screen.expectation_at("Market") == borrowed("3.06")
  expect screen.expectation_at("Duka") == borrowed("-15.58")

  screen.go_to("Market box", :reading)
  screen.press("x")
  expect screen.question().starts_with("Forget 2 baselines, at Market box and beyond?")
  screen.press("y")
  for row in example().network.rows {
    has_baseline = row.name == "Kamau" or row.name == "Achieng"
    expect (screen.expectation_at(row.name) is not none) == has_baseline
  }

  screen.press("uu")
  expect screen.app.document.plan.value == healthy_road()
}

test "the questions about baselines name their keys, ignore Ctrl-A and say what a yes did" {
  var screen = screen_with_readings(example(), [("Wanjiru", "-20.35"), ("Otieno", "-17.4")])
  screen.go_to("OLT", :reading)
  screen.press("b")
  expect screen.dialog_title() == "Keep baselines"
  expect screen.question().contains("1 is weak now. Keeping a weak reading hides a fault.")
  expect screen.text.contains("y keep  any other key cancel")
  screen.press("\x01")
  expect screen.dialog_title() == "Keep baselines"
  screen.press("y")
  expect screen.text.contains("Kept 2 baselines. Press u to undo.")

  screen.press("x")
  expect screen.dialog_title() == "Forget baselines"
  expect screen.text.contains("y forget  any other key cancel")
  screen.press("y")
  expect screen.text.contains("Forgot 2 baselines. Press u to undo.")
  screen.press("u")
  expect screen.text.contains("Undone.")
  screen.press("r")
  expect screen.text.contains("Redone.")
}

test "with nothing to keep or forget, b and x say so without asking" {
  var at_church = screen_with_readings(healthy_road(), [("Wanjiru", "-15"), ("Church box", "dark")])
  at_church.go_to("Church", :reading)
  var screen = each(Screen.new(Plan { network: Network.empty() }), at_church)
  revision = screen.app.document.revision
  (key, notice) = each(("b", "There's nothing to keep"), ("x", "There's nothing to forget"))
  screen.press(key)
  expect screen.text.contains(notice)
  expect screen.app.dialog is none and screen.app.document.revision == revision
}

// ## The help, and any dialog

test "the help fits a small terminal" {
  var screen = road_screen()
  screen.press("?")
  expect screen.text.contains("Turn the page") and screen.text.contains("Esc close")
  for (keys, action) in key_guide { expect screen.has_words("{keys} {action}") }
  expect screen.text.contains("Light is in dBm") and screen.text.contains("is expected light.")
}

test "a capital begins no entry behind a dialog" {
  var screen = example_at("Wanjiru", :row_name)
  screen.press(each("s", "?", "d") + "Y")
  expect screen.app.entry is none and screen.app.document.revision == 0
}
