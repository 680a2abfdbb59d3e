// Types into the built program, PROGRAM, on a terminal of its own, with plans for a city and a
// town.
import exec
import file_details
import io
import net
import settings
import tasks
import extra/tui

const taps_per_road = 12
const homes_per_tap = 6

// Every tap is a 20/80, which leaves the far end of each road too dim.
fn rows_of(roads: Int) -> Text {
  var rows = List<Text>()
  for road in 0..roads {
    rows.push(`{"name": "` + "T{road}.0" + `", "part": "OLT"}`)
    for tap in 1..=taps_per_road {
      place = "{road}.{tap}"
      rows.push(row("T{place}", "T{road}.{tap - 1}", "main", "20/80", 500))
      rows.push(row("B{place}", "T{place}", "tap", "1:8", 10))
      for home in 0..homes_per_tap {
        rows.push(row("H{place}.{home}", "B{place}", "main", "home", 100))
      }
    }
  }

  "[" + rows.join(",\n") + "]"
}

fn row(name: Str, feeder: Str, leg: Str, part: Str, meters: Int) -> Text {
  "\{\"name\": \"{name}\", \"fed_by\": \"{feeder}\", \"leg\": \"{leg}\", \"part\": \"{part}\", "
    + "\"cable\": \{\"meters\": {meters}}}"
}

// Plays the program's output on `screen`, which is a terminal emulator, until that shows `text`.
fn wait_for(terminal: net.Conn, edit screen: tui.Pane, text: Str) {
  while not screen.frame(0).text().contains(text) {
    output = tasks.limit_waits(60s, () => terminal.next()) catch _ { none }
    _ = screen.push(output else panic("it didn't show {text}, but {screen.frame(0).text()}"))
  }
}

// The plan isn't in the working folder, which the program's limits might treat differently.
fn open(plan: Str) -> exec.Child {
  io.make_folders("work")
  io.save("plan.json", plan)
  program = settings.program("PROGRAM") else panic("PROGRAM isn't set")
  options = exec.Start {
    input: :terminal,
    output: :terminal,
    error: :terminal,
    rows: 24,
    columns: 80,
    folder: "work",
    input_permit: exec.any_input(),
  }

  :started(child) = exec.start("{program} ../plan.json", options) else panic("it didn't start")
  child
}

fn plan_a_city() {
  child = open(`{"rows": ` + rows_of(roads: 100) + "}")
  terminal = Exec.stream(child, :input) else panic("it has no terminal")
  var screen = tui.Pane.new(80, 24, 0)
  wait_for(terminal, edit screen, "4800 of 7200 homes pass")
  terminal.add("s".bytes)
  wait_for(terminal, edit screen, "Suggested splitters")
  terminal.add("\r".bytes)
  wait_for(terminal, edit screen, "7200 of 7200 homes pass")

  // A dark reading at the first tap.
  terminal.add("\x1b[B{"\x1b[C".repeat(6)}\rdark\r\t".bytes)
  wait_for(terminal, edit screen, "All light lost between T0.0 and T0.1")
  terminal.add("q".bytes)

  // Read to the end, since it can't end while the terminal's buffer is full.
  while tasks.limit_waits(60s, () => terminal.next()) is not none {}
  if not exec.wait_for_end(child) is :exited(0) { panic("it didn't end cleanly") }
  if not io.read_text("plan.json").contains(`"reading": "dark"`) { panic("it didn't save") }
}

// Eleven roads, in 1,067 rows, want more taps than there are. That's the slowest kind of search. It
// takes about a second, and the limit here leaves time for a slow and busy machine.
fn share_a_scarce_stock() {
  items: List<Text> = [
    `{"splitter": "20/80", "main_loss": 1.17, "tap_loss": 7.19}`,
    `{"splitter": "1:8", "main_loss": 10.33}`,
    `{"splitter": "5/95", "count": 6, "main_loss": 0.42, "tap_loss": 13.21}`,
    `{"splitter": "10/90", "count": 9, "main_loss": 0.66, "tap_loss": 10.2}`,
    `{"splitter": "15/85", "count": 9, "main_loss": 0.91, "tap_loss": 8.44}`,
    `{"splitter": "30/70", "count": 5, "main_loss": 1.75, "tap_loss": 5.43}`,
    `{"splitter": "50/50", "count": 3, "main_loss": 3.21, "tap_loss": 3.21}`,
  ]
  child =
    open(`{"rows": ` + rows_of(roads: 11) + `, "stock": {"items": [` + items.join(",") + "]}}")
  terminal = Exec.stream(child, :input) else panic("it has no terminal")
  var screen = tui.Pane.new(80, 24, 0)
  wait_for(terminal, edit screen, "528 of 792 homes pass")
  start = Clock.monotonic()
  terminal.add("s".bytes)
  wait_for(terminal, edit screen, "The search was cut short, so there may be a better choice.")
  took = Clock.monotonic() - start
  if took > 5s { panic("the suggestion took {took}") }
  _ = take child
}

// Only the built program is held to the limits in package.stet.
fn keep_an_unsaved_city() {
  plan = `{"rows": ` + rows_of(roads: 100) + "}"
  child = open(plan)
  terminal = Exec.stream(child, :input) else panic("it has no terminal")
  var screen = tui.Pane.new(80, 24, 0)
  wait_for(terminal, edit screen, "4800 of 7200 homes pass")
  io.save("plan.json", plan + "\n")
  terminal.add("Exchange\rq".bytes)
  wait_for(terminal, edit screen, "plan.json.unsaved-1")
  if not exec.wait_for_end(child) is :exited(1) { panic("it didn't exit with 1") }
  if io.read_text("plan.json") != plan + "\n" { panic("it overwrote the file") }
  if not io.read_text("plan.json.unsaved-1").contains("Exchange") { panic("it lost the edit") }
}

// Each road has 9 taps with five homes on each, in 64 rows. Every home passes, and reads -20.
fn measured_rows(roads: Int) -> Text {
  var rows = List<Text>()
  for road in 0..roads {
    rows.push(`{"name": "` + "T{road}.0" + `", "part": "OLT"}`)
    for tap in 1..=9 {
      place = "{road}.{tap}"
      rows.push(row("T{place}", "T{road}.{tap - 1}", "main", "10/90", 100))
      rows.push(row("B{place}", "T{place}", "tap", "1:8", 10))
      for home in 0..5 {
        unread = row("H{place}.{home}", "B{place}", "main", "home", 100)
        rows.push(unread.replace(`"cable"`, `"reading": {"dbm": -20}, "cable"`))
      }
    }
  }

  "[" + rows.join(",\n") + "]"
}

// Returns how long it takes for these keys to show that text.
fn time_keys(terminal: net.Conn, edit screen: tui.Pane, keys: Str, text: Str) -> Duration {
  start = Clock.monotonic()
  terminal.add(keys.bytes)
  wait_for(terminal, edit screen, text)
  Clock.monotonic() - start
}

// Each step takes about 10 ms, as an edit does with no baselines. The limit here is for their
// average, and leaves time for a slow and busy machine.
fn keep_a_city_as_baselines() {
  (roads, limit) = (160, 200ms)
  child = open(`{"rows": ` + measured_rows(roads) + "}")
  terminal = Exec.stream(child, :input) else panic("it has no terminal")
  var screen = tui.Pane.new(80, 24, 0), keeping = 0s, editing = 0s
  for road in 0..roads {
    wait_for(terminal, edit screen, "T{road}.0 gets")
    keeping += time_keys(terminal, edit screen, "by", "Kept 45 baselines")
    terminal.add("\x1b[B".repeat(64).bytes)
  }

  if keeping > limit * roads { panic("keeping took {keeping}") }
  wait_for(terminal, edit screen, "7200 of 7200 homes pass")

  // Lengthen the last home's cable, and then type readings there.
  terminal.add("\x1b[C".repeat(3).bytes)
  for meters in ["500", "900", "1300", "1700", "2100"] {
    editing += time_keys(terminal, edit screen, "{meters}\r", " {meters} ")
  }

  wait_for(terminal, edit screen, "It's expected to read -20.50 dBm. Its baseline is -20.00 dBm.")
  terminal.add("\x1b[C".repeat(3).bytes)
  for reading in ["-21.6", "-21.7", "-21.8", "-21.9", "-22.5"] {
    editing += time_keys(terminal, edit screen, "{reading}\r", "▼{reading}")
  }

  if editing > limit * 10 { panic("ten edits took {editing}") }
  terminal.add("\t".bytes)
  wait_for(terminal, edit screen, "2.00 dB lost between T159.0 and H159.9.4")
  terminal.add("q".bytes)
  while tasks.limit_waits(60s, () => terminal.next()) is not none {}
  if not exec.wait_for_end(child) is :exited(0) { panic("it didn't end cleanly") }
  if io.read_text("plan.json").count(`"baseline"`) != 7200 { panic("it didn't save them all") }
}

// Every home has a baseline of -21, so it fails if it's dimmed by more than 3 dB.
fn suggest_for_a_city_with_baselines() {
  baseline = `"baseline": {"measured": -21, "expected": -21}`
  rows = rows_of(roads: 100).replace(`"part": "home"`, `"part": "home", ` + baseline)
  child = open(`{"rows": ` + rows + "}")
  terminal = Exec.stream(child, :input) else panic("it has no terminal")
  var screen = tui.Pane.new(80, 24, 0)
  wait_for(terminal, edit screen, "4800 of 7200 homes pass")

  // A 10/90 at the first tap costs its six homes 3.01 dB.
  terminal.add("\x1b[B\x1b[C\x1b[C10/90\r".bytes)
  wait_for(terminal, edit screen, "exp. LOW")
  wait_for(terminal, edit screen, "4794 of 7200 homes pass")
  terminal.add("us".bytes)
  wait_for(terminal, edit screen, "Suggested splitters")
  terminal.add("\r".bytes)
  wait_for(terminal, edit screen, "7200 of 7200 homes pass")
  _ = take child
}

// Chains of taps, with a margin that leaves a home no range to pass in. A search takes about two
// seconds for a chain of 50, and over ten for six of 80.
fn slow_plan(roads: Int, taps: Int) -> Text {
  var rows = List<Text>()
  for road in 0..roads {
    rows.push(`{"name": "` + "T{road}.0" + `", "part": "OLT", "cable": {"connectors": 2}}`)
    for tap in 1..=taps {
      rows.push(row("T{road}.{tap}", "T{road}.{tap - 1}", "main", "20/80", 93 + 7 * tap))
      rows.push(row("H{road}.{tap}", "T{road}.{tap}", "tap", "home", 100))
    }
  }

  `{"budget": {"margin": 9.5}, "rows": [` + rows.join(",\n") + "]}"
}

type Ending = closed_terminal | sigterm | ctrl_c

// A simulated search takes no time, so only the built program can be ended during one.
fn end_during_a_search(ending: Ending, can_save: Bool) {
  // Ctrl-C waits for the search, as any key does.
  plan = if ending is :ctrl_c {
    slow_plan(roads: 1, taps: 50)
  } else {
    slow_plan(roads: 6, taps: 80)
  }

  io.remove("plan.json.unsaved-1")
  child = open(plan)
  terminal = Exec.stream(child, :input) else panic("it has no terminal")
  var screen = tui.Pane.new(80, 24, 0)
  wait_for(terminal, edit screen, "Fed by")
  if not can_save { io.save("plan.json", plan + "\n") }
  terminal.add("{"\x1b[C".repeat(3)}4321\r".bytes)
  wait_for(terminal, edit screen, if can_save { " 4321 " } else { "Not saved" })

  // The u is meant for the suggestion, and mustn't undo the edit if there's none.
  terminal.add(if ending is :ctrl_c { "s" } else { "su" })
  _ = tasks.sleep(1s)
  match ending {
    :closed_terminal => Net.close(terminal)
    :sigterm => _ = Exec.signal(child, :term, false)
    :ctrl_c => terminal.add("\x03".bytes)
  }

  limit = if ending is :ctrl_c { 60s } else { 8s }
  if tasks.limit_waits(limit, () => exec.wait_for_end(child)) is :timed_out {
    panic("it went on after {ending}")
  }

  if io.exists("plan.json.unsaved-1") == can_save { panic("{ending} left the wrong files") }
  kept = io.read_text(if can_save { "plan.json" } else { "plan.json.unsaved-1" })
  if not kept.contains(`"meters": 4321`) { panic("{ending} lost the edit") }
  if can_save { return }
  if io.read_text("plan.json") != plan + "\n" { panic("it overwrote the file") }
  if file_details.metadata("plan.json.unsaved-1", follow: false)?.mode != 0o600 {
    panic("the new file isn't private")
  }
}

fn main() {
  plan_a_city()
  keep_a_city_as_baselines()
  suggest_for_a_city_with_baselines()
  keep_an_unsaved_city()
  share_a_scarce_stock()
  for ending in Ending.all {
    for can_save in [true, false] { end_during_a_search(ending, can_save) }
  }
}
