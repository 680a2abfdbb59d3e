// What the screen shows, and what each key does. Each page is in a part of its own.
part network_page

import extra/term_ui as ui
import extra/tui { Run, Style }
import ./app { App }
import ./budget { Budget, Verdict }
import ./decibels { MicroDb }
import ./document { Document }
import ./light
import ./network { Network, Outlet }
import ./parts { Leg }
import ./row_cells { Field }

const plain = Style {}
const muted = Style { dim: true }
const good = Style { color: :green }
const bad = Style { color: :red, bold: true }

pub fn show(edit app: App) {
  summary_line(app.document)
  network_page(edit app)
  if ui.is_pressed(:char('q'), help: "quit") { ui.quit() }
  ui.key_help()
}

fn summary_line(document: Document) {
  summary = document.survey.summary
  var runs: List<Run> = [
    if summary.homes == 0 {
      Run { text: "No homes yet" }
    } else {
      Run {
        text: "{summary.homes - summary.failing} of {summary.homes} homes pass",
        style: if summary.failing == 0 { good } else { bad },
      }
    },
    Run { text: " · room for {summary.room} more" },
  ]
  if summary.tightest is some((at, spare)) {
    runs.push(Run {
      text: " · tightest: {document.plan.network.rows[at].name}, {margin_text(spare)}",
    })
  }

  ui.styled_text(runs, wraps: false)
}

fn margin_text(spare: MicroDb) -> Text {
  if spare >= 0 {
    "{decibels.text(spare)} dB to spare"
  } else {
    "out by {decibels.text(spare).trim_prefix("-")} dB"
  }
}
