// light FILE
//
// Plans a fiber network in a full-screen table. The plan is saved in FILE as it changes.
import cli
import cores
import io
import screen_io { ScreenIo }
import sockets
import terminal
import extra/term_ui as ui
import ./advice
import ./app { App }
import ./plan { Plan }
import ./storage { PlanFile }
import ./view

// Follows light through a fiber network to every home. The plan is kept in FILE.
data Options { file: cli.File }

Options is cli.Cli { file as "FILE" }

// How long the program has to finish after a signal such as SIGTERM. Any limit could lose the plan.
const time_to_stop = forever

const save_delay = 200ms
const retry_delay = 2s

data State { app: App, file: PlanFile, saved_revision: Int = 0 }

fn State.has_changes(self) -> Bool { @app.document.revision != @saved_revision }

fn State.save(edit self, path: Path) {
  // A plan counts as saved only once it has been.
  claim if succeeds {
    any PlanFile.save(plan: saved) returned _ { identical(saved, @app.document.plan.value) }
  } else {
    @has_changes() == (old self).has_changes()
  }

  @file.save(path, @app.document.plan.value)
  @saved_revision = @app.document.revision
  @app.save_failure = none
}

// Work goes on after a failure, and the save is tried again.
fn State.try_to_save(edit self, path: Path) {
  @save(path) catch e { @app.save_failure = "{e}" }
}

fn autosave(edit state: State, path: Path) {
  delay = if state.app.save_failure is none { save_delay } else { retry_delay }
  if state.has_changes() and ui.every("save", delay) { state.try_to_save(path) }
}

// A signal came before the search had finished.
data Interrupted {}

fn suggest(edit app: App) {
  claim identical(app.document, old app.document)
  claim fails or any advice.advise(asked) returned answer {
    identical(asked, app.document.plan.value) and app.shows_advice(asked, answer)
  }

  // A signal is noticed only during a wait, so this waits while another thread searches.
  plan = app.document.plan
  answer = cores.compute(() => advice.advise(plan.value)) else fail Interrupted {}
  app.show_advice(answer)
}

// No timer runs during a search, so the plan is saved first.
fn save_and_suggest(edit state: State, path: Path) {
  if state.has_changes() { state.try_to_save(path) }

  // After a signal, the keys that were typed ahead for the suggestion mustn't reach the table.
  suggest(edit state.app) catch Interrupted {} { ui.quit() }
}

// Takes over the terminal, runs the view until it ends, and then puts the terminal back.
fn run_on_screen(edit state: State, path: Path) -> ui.Ending {
  options = ui.Options { theme: view.theme, uses_alt: false }
  (ending, received) = terminal.full_screen(time_to_stop, screen => with ScreenIo = screen.io() {
    ui.run(edit state, options, (edit draft, edit provider) => with ui.View = edit provider {
      if view.show(edit draft.app) is :suggestion { save_and_suggest(edit draft, path) }
      autosave(edit draft, path)
    })
  })

  // If a signal stopped the program, it exits by that signal once main has returned.
  if received is some(signal) { Signals.exit_with_signal(signal) }
  ending
}

// Returns where the plan was put. Printing is the last resort, since a large one scrolls away.
fn keep_unsaved(path: Path, plan: Plan) -> LogLine {
  claim before Console.print(_) { storage.save_beside failed _ }

  spare = storage.save_beside(path, plan) catch _ {
    Console.print(plan.to_json().trim_end())
    return "printed above"
  }

  "in {spare}"
}

// Returns the exit code.
fn run_and_save(edit state: State, path: Path) -> u8 {
  exit_code = match run_on_screen(edit state, path) {
    :quit => u8(0)
    :interrupted => 130  // as a shell reports Ctrl-C
  } catch e {
    io.report(1, "light: can't use the terminal: {e}")
  }

  if state.has_changes() {
    state.save(path) catch e {
      place = keep_unsaved(path, state.app.document.plan.value)
      return io.report(1, "light: can't save the plan, so it's {place}: {e}")
    }
  }

  exit_code
}

fn main() -> u8 {
  // The limits have to allow any file, so this is what keeps the program to its own.
  claim never uses files except [storage.open, PlanFile.save, storage.save_beside]

  options = cli.read<Options>("light") catch e { return cli.report(e) }
  path = options.file.path()
  (file, plan) = storage.open(path) catch e {
    return io.report(1, "light: can't open the plan: {e}")
  }

  var state = State { app: App.new(plan), file }

  // The screen catches these while it's shown. After that, they'd cut the last save short.
  sockets.ignore_signals([:term, :int, :hup, :quit], () => run_and_save(edit state, path))
}
