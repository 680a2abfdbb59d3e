// These tests run the real main on a simulated machine, with a terminal and a disk.
import extra/tui
import server/scenarios {
  HostProcess, becomes_true, power_loss, read_file, run_command, set_disk_fault, start_command,
  wait, write_file,
}
import ./helpers { names }
import ./plan { Plan }

fn screen(app: HostProcess) -> Text {
  var pane = tui.Pane.new(80, 24, 0)
  _ = pane.push(app.terminal_output().bytes)
  pane.frame(0).text()
}

// Types the keys, and waits for the screen to show the text.
fn press(app: HostProcess, keys: Str, expected: Str) {
  app.type_text(keys)
  expect becomes_true(5s, () => screen(app).contains(expected))
}

fn start() -> HostProcess {
  app = start_command("road.json", has_terminal: true)
  press(app, "", "Fed by")
  app
}

fn saved_names(file: Str = "road.json") -> Text {
  names(Plan.from_json(read_file(file) else return "").network)
}

test "the plan is saved however the program ends, and opens again" with scenarios {
  scenarios.run(main, autostart: false, () => {
    first = start()
    first.type_text("aq")
    expect first.wait_for_exit(1s) == 0 and saved_names() == "OLT Pole 1"

    second = start()
    second.type_text("o\x03")
    expect second.wait_for_exit(1s) == 130 and saved_names() == "OLT Pole 1 OLT 1"

    third = start()
    press(third, "o", "OLT 2")
    third.signal(:term)
    _ = third.wait_for_exit(1s)
    expect saved_names() == "OLT Pole 1 OLT 1 OLT 2"
  })
}

test "a power cut at any time leaves a whole plan, with all but the last moment's work"
    with scenarios {
  scenarios.run(main, autostart: false, () => {
    app = start()
    press(app, "a", "Pole 1")
    wait(1s)
    app.type_text("h")
    delay = each(0ms, 199ms, 200ms, 201ms, 1s)
    wait(delay)
    power_loss()
    expect saved_names() == "OLT Pole 1 Home 1" or (delay < 1s and saved_names() == "OLT Pole 1")
  })
}

test "two copies that edit at once don't overwrite each other, and neither edit is lost"
    with scenarios {
  scenarios.run(main, autostart: false, () => {
    (first, second) = (start(), start())
    first.type_text("a")
    second.type_text("h")
    wait(1s)
    (winner, loser, unsaved) = if saved_names() == "OLT Pole 1" {
      (first, second, "Home 1")
    } else {
      (second, first, "Pole 1")
    }

    kept = saved_names()
    expect screen(loser).contains("Not saved: another program has changed the file")
    winner.type_text("q")
    loser.type_text("q")
    expect winner.wait_for_exit(1s) == 0 and loser.wait_for_exit(1s) == 1
    expect saved_names() == kept and saved_names("road.json.unsaved-1") == "OLT {unsaved}"
  })
}

test "a full disk is reported, and the save is tried again" with scenarios {
  scenarios.run(main, autostart: false, () => {
    app = start()
    set_disk_fault(:full)
    press(app, "a", "Not saved")
    set_disk_fault(:ok)
    expect becomes_true(5s, () => not screen(app).contains("Not saved"))
    expect saved_names() == "OLT Pole 1"
  })
}

test "a file that isn't a plan is left alone" with scenarios {
  scenarios.run(main, autostart: false, () => {
    write_file("road.json", "shopping list")
    result = run_command("road.json")
    expect result.exit_code == 1 and result.stderr.starts_with("light: can't open the plan: ")
    expect read_file("road.json") == "shopping list"
  })
}

test "the program says so if there's no terminal" with scenarios {
  scenarios.run(main, autostart: false, () => {
    result = run_command("road.json")
    expect result.exit_code == 1 and result.stderr.contains("can't use the terminal")
    expect read_file("road.json") is none
  })
}

test "a file whose tap loses nothing isn't opened, and is left alone" with scenarios {
  scenarios.run(main, autostart: false, () => {
    contents = `{"rows": [], "stock": {"items": [{"splitter": "20/80", "main_loss": 1.17}]}}`
    write_file("road.json", contents)
    result = run_command("road.json")
    expect result.stderr
      == "light: can't open the plan: The tap loss of 20/80 must be at least 5.99 dB.\n"
    expect result.exit_code == 1 and read_file("road.json") == contents
  })
}

fn market_meters(file: Str) -> Int? {
  network = Plan.from_json(try read_file(file)).network
  network.rows[helpers.position(network, "Market")].cable.meters
}

test "a plan that can't be saved goes to a new file, each time" with scenarios {
  scenarios.run(main, autostart: false, () => {
    var theirs = helpers.example().to_json()
    write_file("road.json", theirs)
    for (meters, spare) in [(777, "road.json.unsaved-1"), (888, "road.json.unsaved-2")] {
      app = start()
      theirs += "\n"
      write_file("road.json", theirs)
      app.type_text("\x1b[B{"\x1b[C".repeat(3)}{meters}\rq")
      expect app.wait_for_exit(1s) == 1 and read_file("road.json") == theirs
      expect market_meters(spare) == meters
      expect app.terminal_output().contains(spare) and not app.terminal_output().contains("fed_by")
    }

    expect market_meters("road.json.unsaved-1") == 777
  })
}

// Ends the program in each way that it can notice, and returns its exit code.
fn end_somehow(app: HostProcess) -> Int? {
  if each(true, false) { app.type_text(each("q", "\x03")) } else { app.signal(each(:term, :hup)) }
  app.wait_for_exit(5s)
}

test "whatever stops the save, and however the program ends, the plan is kept and replaces nothing"
    with scenarios {
  set_time_limit(120s)
  scenarios.run(main, autostart: false, () => {
    taken = each(0, 3)
    for number in 1..=taken { write_file("road.json.unsaved-{number}", "earlier work") }
    app = start()
    if each(true, false) {
      write_file("road.json", "someone else's")
    } else {
      write_file("road.json/inside", "it's a folder now")
    }

    press(app, "a", "Pole 1")
    expect end_somehow(app) is some(code) and code != 0
    power_loss()
    expect saved_names("road.json.unsaved-{taken + 1}") == "OLT Pole 1"
    for number in 1..=taken {
      expect read_file("road.json.unsaved-{number}") == "earlier work"
    }
  })
}

test "an edit that was shown is kept, however slow the disk and whatever ending follows another"
    with scenarios {
  set_time_limit(120s)
  scenarios.run(main, autostart: false, () => {
    app = start()
    can_save = each(true, false)
    if not can_save { write_file("road.json", "someone else's") }
    set_disk_fault(:slow(each(100ms, 3s)))
    press(app, "a", "Pole 1")
    if each(true, false) { app.type_text(each("q", "\x03")) } else { app.signal(each(:term, :hup)) }
    wait(each(50ms, 500ms))
    app.signal(each(:term, :hup, :int))
    expect app.wait_for_exit(5m) is not none
    expect saved_names(if can_save { "road.json" } else { "road.json.unsaved-1" }) == "OLT Pole 1"
  })
}

test "an edit is saved before a search begins, in case that's a long one" with scenarios {
  scenarios.run(main, autostart: false, () => {
    app = start()
    app.type_text("as")
    wait(50ms)
    expect screen(app).contains("No change to suggest")
    power_loss()
    expect saved_names() == "OLT Pole 1"
  })
}

test "s offers a suggestion for the plan, and one that's taken is saved" with scenarios {
  scenarios.run(main, autostart: false, () => {
    write_file("road.json", helpers.example().to_json())
    app = start()
    press(app, "s", "Suggested splitters")
    press(app, "\r", "12 of 12 homes pass")
    app.type_text("q")
    expect app.wait_for_exit(1s) == 0
    expect Plan.from_json(read_file("road.json") else "").survey().summary.passing == 12
  })
}

test "two copies that can't save, and end at once, each get a file of their own" with scenarios {
  scenarios.run(main, autostart: false, () => {
    (first, second) = (start(), start())
    write_file("road.json", "someone else's")
    set_disk_fault(:slow(10ms))
    first.type_text("aq")
    second.type_text("hq")
    expect first.wait_for_exit(5s) == 1 and second.wait_for_exit(5s) == 1
    for (app, expected) in [(first, "OLT Pole 1"), (second, "OLT Home 1")] {
      named = ["road.json.unsaved-1", "road.json.unsaved-2"].filter(
        file => app.terminal_output().contains(file)
      )
      expect named.map(file => saved_names(file)) == [expected]
    }
  })
}

test "a plan is printed if no file can be written" with scenarios {
  scenarios.run(main, autostart: false, () => {
    app = start()
    set_disk_fault(each(:full, :error))
    app.type_text("aq")
    expect app.wait_for_exit(5s) == 1 and read_file("road.json.unsaved-1") is none
    expect app.terminal_output().contains(`"name": "Pole 1"`)
    expect app.terminal_output().contains("so it's printed above")
  })
}
