// light FILE
//
// Plans a fiber network in a full-screen table.
import cli
import io
import screen_io { ScreenIo }
import terminal
import extra/term_ui as ui
import ./app { App }
import ./plan { Plan }
import ./view

// Follows light through a fiber network to every home.
data Options { file: cli.File }

Options is cli.Cli { file as "FILE" }

// How long the program has to finish after a signal such as SIGTERM.
const time_to_stop = 5s

// Takes over the terminal, runs the view until it ends, and then puts the terminal back.
fn run_on_screen(edit app: App) -> ui.Ending {
  (ending, received) = terminal.full_screen(time_to_stop, screen => with ScreenIo = screen.io() {
    ui.run(
      edit app,
      ui.Options { theme: view.theme, uses_alt: false },
      (edit draft, edit provider) => with ui.View = edit provider { view.show(edit draft) },
    )
  })

  // If a signal stopped the program, it exits by that signal once main has returned.
  if received is some(signal) { Signals.exit_with_signal(signal) }
  ending
}

// A missing file gives a new plan.
fn load(path: Path) -> Plan {
  contents = io.read(path) catch io.Error { reason: :missing, .. } { return Plan.new() }
  Plan.from_json(contents)
}

fn main() -> u8 {
  options = cli.read<Options>("light") catch e { return cli.report(e) }
  plan = load(options.file.path()) catch e {
    return io.report(1, "light: can't open the plan: {e}")
  }

  var app = App.new(plan)
  ending = run_on_screen(edit app) catch e {
    return io.report(1, "light: can't use the terminal: {e}")
  }

  // Save the user's work however it ended, but act on what they chose only after a quit.
  match ending {
    :quit => 0
    :interrupted => 130  // as a shell reports Ctrl-C
  }
}
