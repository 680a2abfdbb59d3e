// A Session runs the view with no terminal.
import ./helpers { example, road }
import ./plan { Plan }

const down = "\x1b[B"

type Screen { app: App, session: ui.Session, text: Text = "" }

fn Screen.new(plan: Plan, size: (Int, Int) = (80, 24)) -> Screen {
  var screen = Screen { app: App.new(plan), session: ui.Session.new(size) }
  screen.press("")
  screen
}

fn Screen.press(edit self, keys: Str) {
  @session.send_keys(keys)
  edit app = @app
  @text = @session.render((edit provider) => with ui.View = edit provider { show(edit app) }).text()
}

// Returns the first line that starts with this text, with single spaces between its words.
fn Screen.line(self, start: Str) -> Text {
  lines = @text.lines().map(line => line.trim_suffix("│").trim_suffix("┃").words().list().join(" "))
  lines.first_where(line => line.starts_with(start)) else "no {start} in:\n{@text}"
}

fn road_screen() -> Screen { Screen.new(Plan { network: road() }) }

test "the table shows each row's light, a home's verdict and a splitter's room" {
  screen = road_screen()
  expect screen.line("3 of")
    == "3 of 3 homes pass · room for 9 more · tightest: B1, 1.54 dB to spare"
  expect screen.line("A ") == "A T1:tap 1:8 0 0 0 -7.70 room 6"
  expect screen.line("A1") == "A1 A home 100 0 0 -18.06 5.94 ok"
}

test "a home that fails says which way, without relying on color" {
  expect Screen.new(Plan { network: road(), budget: Budget { launch: -3 } })
    .line("A1")
    .ends_with("-0.06 LOW")
  expect Screen.new(Plan { network: road(), budget: Budget { launch: 5 } })
    .line("B1")
    .ends_with("-0.46 HIGH")
}

test "the details show the light on each leg of the selected row" {
  var screen = road_screen()
  screen.press(down)
  expect screen.line("Tap leg") == "Tap leg: -7.70 dBm, 0 of 1 free."
  screen.press(down)
  expect screen.line("Outputs") == "Outputs: -18.03 dBm, 6 of 8 free. A new home would pass."
}

test "the example has a road whose far end is too dim" {
  expect Screen.new(example()).line("10 of")
    == "10 of 12 homes pass · room for 26 more · tightest: Akinyi, out by 1.01 dB"
}

test "a screen of any size can be drawn" (columns: u8, rows: u8, downs: u8) {
  var screen = Screen.new(example(), (Int(columns), Int(rows)))
  screen.press(down.repeat(downs % 30))
  expect screen.text.lines().size <= rows
}
