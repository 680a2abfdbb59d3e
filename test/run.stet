// Types into the built program, PROGRAM, on a terminal of its own, with plans for a city and a
// town.
import exec
import file_details
import io
import net
import settings
import tasks
import extra/tui

// ## The plans

// An OLT and a chain of taps. Each tap feeds a 1:8 with its homes, or else a lone home directly.
data Road {
  taps: Int,
  ratio: Text = "20/80",
  homes_per_tap: Int,
  // The meters to the first tap, and how much longer each span is than the one before.
  first_span: Int,
  span_growth: Int = 0,
  olt_connectors: Int = 0,
  // More JSON fields for each home, each followed by a comma.
  home_fields: Text = "",
}

// It has 97 rows, and its far end is too dim.
const dim_road = Road { taps: 12, homes_per_tap: 6, first_span: 500 }

// A plan with this many copies of the road. `fields` has more JSON fields, each followed by a
// comma.
fn plan_of(copies: Int, road: Road, fields: Str = "") -> Text {
  var rows = List<Text>()
  for number in 0..copies {
    cable = "\{\"connectors\": {road.olt_connectors}}"
    rows.push("\{\"name\": \"T{number}.0\", \"part\": \"OLT\", \"cable\": {cable}}")
    for tap in 1..=road.taps {
      place = "{number}.{tap}"
      span = road.first_span + road.span_growth * (tap - 1)
      rows.push(row("T{place}", "T{number}.{tap - 1}", "main", road.ratio, span))
      if road.homes_per_tap == 1 {
        rows.push(row("H{place}", "T{place}", "tap", "home", 100, road.home_fields))
        continue
      }

      rows.push(row("B{place}", "T{place}", "tap", "1:8", 10))
      for home in 0..road.homes_per_tap {
        rows.push(row("H{place}.{home}", "B{place}", "main", "home", 100, road.home_fields))
      }
    }
  }

  "\{{fields}\"rows\": [{rows.join(",\n")}]}"
}

fn row(name: Str, feeder: Str, leg: Str, part: Str, meters: Int, fields: Str = "") -> Text {
  "\{\"name\": \"{name}\", \"fed_by\": \"{feeder}\", \"leg\": \"{leg}\", \"part\": \"{part}\", "
    + "{fields}\"cable\": \{\"meters\": {meters}}}"
}

// ## Running the program

// `screen` is a terminal emulator, on which the program's output is played.
type Program { child: exec.Child, terminal: net.ConnId, screen: tui.Pane }

// The plan isn't in the working folder, which the program's limits might treat differently.
fn Program.open(plan: Str) -> Program {
  io.make_folders("work")
  io.save("plan.json", plan)
  program = settings.program("PROGRAM") else panic("PROGRAM isn't set")
  options = exec.Start {
    input: :terminal,
    output: :terminal,
    error: :terminal,
    rows: 24,
    columns: 80,
    folder: "work",
    input_permit: exec.any_input(),
  }

  :started(child) = exec.start("{program} ../plan.json", options) else panic("it didn't start")
  terminal = Exec.stream(child, :input) else panic("it has no terminal")
  Program { child, terminal, screen: tui.Pane.new(80, 24, 0) }
}

fn Program.press(self, keys: Str) { @terminal.add(keys.bytes) }

fn Program.wait_for(edit self, text: Str) {
  while not @screen.frame(0).text().contains(text) {
    output = tasks.limit_waits(60s, () => @terminal.next()) catch _ { none }
    _ = @screen.push(output else panic("it didn't show {text}, but {@screen.frame(0).text()}"))
  }
}

// Returns how long it takes for these keys to show that text.
fn Program.time_keys(edit self, keys: Str, text: Str) -> Duration {
  start = Clock.monotonic()
  @press(keys)
  @wait_for(text)
  Clock.monotonic() - start
}

fn Program.quit(edit self) {
  @press("q")

  // Read to the end, since it can't end while the terminal's buffer is full.
  while tasks.limit_waits(60s, () => @terminal.next()) is not none {}
  if not exec.wait_for_end(@child) is :exited(0) { panic("it didn't end cleanly") }
}

// ## The checks

fn plan_a_city() {
  var program = Program.open(plan_of(100, dim_road))
  program.wait_for("4800 of 7200 homes pass")
  program.press("s")
  program.wait_for("Suggested splitters")
  program.press("\r")
  program.wait_for("7200 of 7200 homes pass")

  // A dark reading at the first tap.
  program.press("\x1b[B{"\x1b[C".repeat(6)}\rdark\r\t")
  program.wait_for("All light lost between T0.0 and T0.1")
  program.quit()
  if not io.read_text("plan.json").contains(`"reading": "dark"`) { panic("it didn't save") }
}

// Eleven roads, in 1,067 rows, want more taps than there are. That's the slowest kind of search. It
// takes about a second, and the limit here leaves time for a slow and busy machine.
fn share_a_scarce_stock() {
  items: List<Text> = [
    `{"splitter": "20/80", "main_loss": 1.17, "tap_loss": 7.19}`,
    `{"splitter": "1:8", "main_loss": 10.33}`,
    `{"splitter": "5/95", "count": 6, "main_loss": 0.42, "tap_loss": 13.21}`,
    `{"splitter": "10/90", "count": 9, "main_loss": 0.66, "tap_loss": 10.2}`,
    `{"splitter": "15/85", "count": 9, "main_loss": 0.91, "tap_loss": 8.44}`,
    `{"splitter": "30/70", "count": 5, "main_loss": 1.75, "tap_loss": 5.43}`,
    `{"splitter": "50/50", "count": 3, "main_loss": 3.21, "tap_loss": 3.21}`,
  ]
  var program =
    Program.open(plan_of(11, dim_road, `"stock": {"items": [` + items.join(",") + "]}, "))
  program.wait_for("528 of 792 homes pass")
  took = program.time_keys("s", "The search was cut short, so there may be a better choice.")
  if took > 5s { panic("the suggestion took {took}") }
  _ = take program
}

// Only the built program is held to the limits in package.stet.
fn keep_an_unsaved_city() {
  plan = plan_of(100, dim_road)
  var program = Program.open(plan)
  program.wait_for("4800 of 7200 homes pass")
  io.save("plan.json", plan + "\n")
  program.press("Exchange\rq")
  program.wait_for("plan.json.unsaved-1")
  if not exec.wait_for_end(program.child) is :exited(1) { panic("it didn't exit with 1") }
  if io.read_text("plan.json") != plan + "\n" { panic("it overwrote the file") }
  if not io.read_text("plan.json.unsaved-1").contains("Exchange") { panic("it lost the edit") }
}

// Each step takes about 10 ms, as an edit does with no baselines. The limit here is for their
// average, and leaves time for a slow and busy machine.
fn keep_a_city_as_baselines() {
  (roads, limit) = (160, 200ms)

  // It has 64 rows, and every home passes.
  measured_road = Road {
    taps: 9,
    ratio: "10/90",
    homes_per_tap: 5,
    first_span: 100,
    home_fields: `"reading": {"dbm": -20}, `,
  }

  var program = Program.open(plan_of(roads, measured_road))
  var keeping = 0s, editing = 0s
  for road in 0..roads {
    program.wait_for("T{road}.0 gets")
    keeping += program.time_keys("by", "Kept 45 baselines")
    program.press("\x1b[B".repeat(64))
  }

  if keeping > limit * roads { panic("keeping took {keeping}") }
  program.wait_for("7200 of 7200 homes pass")

  // Lengthen the last home's cable, and then type readings there.
  program.press("\x1b[C".repeat(3))
  for meters in ["500", "900", "1300", "1700", "2100"] {
    editing += program.time_keys("{meters}\r", " {meters} ")
  }

  program.wait_for("It's expected to read -20.50 dBm. Its baseline is -20.00 dBm.")
  program.press("\x1b[C".repeat(3))
  for reading in ["-21.6", "-21.7", "-21.8", "-21.9", "-22.5"] {
    editing += program.time_keys("{reading}\r", "▼{reading}")
  }

  if editing > limit * 10 { panic("ten edits took {editing}") }
  program.press("\t")
  program.wait_for("2.00 dB lost between T159.0 and H159.9.4")
  program.quit()
  if io.read_text("plan.json").count(`"baseline"`) != 7200 { panic("it didn't save them all") }
}

// Every home has a baseline of -21, so it fails if it's dimmed by more than 3 dB.
fn suggest_for_a_city_with_baselines() {
  baseline = `"baseline": {"measured": -21, "expected": -21}, `
  var program = Program.open(plan_of(100, Road { ..dim_road, home_fields: baseline }))
  program.wait_for("4800 of 7200 homes pass")

  // A 10/90 at the first tap costs its six homes 3.01 dB.
  program.press("\x1b[B\x1b[C\x1b[C10/90\r")
  program.wait_for("exp. LOW")
  program.wait_for("4794 of 7200 homes pass")
  program.press("us")
  program.wait_for("Suggested splitters")
  program.press("\r")
  program.wait_for("7200 of 7200 homes pass")
  _ = take program
}

type Ending = closed_terminal | sigterm | ctrl_c

// A simulated search takes no time, so only the built program can be ended during one.
fn end_during_a_search(ending: Ending, can_save: Bool) {
  // The margin leaves a home no range to pass in, so a search takes over ten seconds for six roads
  // of 80 taps. Ctrl-C waits for it, as any key does, so that gets one of about two seconds.
  (roads, taps) = if ending is :ctrl_c { (1, 50) } else { (6, 80) }
  chain = Road { taps, homes_per_tap: 1, first_span: 100, span_growth: 7, olt_connectors: 2 }
  plan = plan_of(roads, chain, `"budget": {"margin": 9.5}, `)

  io.remove("plan.json.unsaved-1")
  var program = Program.open(plan)
  program.wait_for("Fed by")
  if not can_save { io.save("plan.json", plan + "\n") }
  program.press("{"\x1b[C".repeat(3)}4321\r")
  program.wait_for(if can_save { " 4321 " } else { "Not saved" })

  // The u is meant for the suggestion, and mustn't undo the edit if there's none.
  program.press(if ending is :ctrl_c { "s" } else { "su" })
  _ = tasks.sleep(1s)
  match ending {
    :closed_terminal => Net.close(program.terminal)
    :sigterm => _ = Exec.signal(program.child, :term, false)
    :ctrl_c => program.press("\x03")
  }

  limit = if ending is :ctrl_c { 60s } else { 8s }
  if tasks.limit_waits(limit, () => exec.wait_for_end(program.child)) is :timed_out {
    panic("it went on after {ending}")
  }

  if io.exists("plan.json.unsaved-1") == can_save { panic("{ending} left the wrong files") }
  kept = io.read_text(if can_save { "plan.json" } else { "plan.json.unsaved-1" })
  if not kept.contains(`"meters": 4321`) { panic("{ending} lost the edit") }
  if can_save { return }
  if io.read_text("plan.json") != plan + "\n" { panic("it overwrote the file") }
  if file_details.metadata("plan.json.unsaved-1", follow: false)?.mode != 0o600 {
    panic("the new file isn't private")
  }
}

fn main() {
  plan_a_city()
  keep_a_city_as_baselines()
  suggest_for_a_city_with_baselines()
  keep_an_unsaved_city()
  share_a_scarce_stock()
  for ending in Ending.all {
    for can_save in [true, false] { end_during_a_search(ending, can_save) }
  }
}
