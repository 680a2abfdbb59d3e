// What the screen shows, and what each key does. Each page is in a part of its own.
part budget_page, details_pane, dialogs, network_page, stock_page, suggestion_dialog, suspects_page

import unicode
import extra/term_ui as ui
import extra/tui { Run, Style }
import ./app { App, Notice, Page, Proposal, Question, Topic }
import ./budget { Budget }
import ./budget_cells { Figure }
import ./decibels { MicroDb }
import ./document { Document }
import ./faults { Spot, Suspect }
import ./findings { Finding }
import ./homes
import ./light
import ./light { Summary }
import ./network { Network, Outlet, Row }
import ./parts { Leg }
import ./row_cells { Field }
import ./stock
import ./stock_cells { StockField }

const plain = Style {}
const muted = Style { dim: true }
const good = Style { color: :green }
const warning = Style { color: :yellow }
const bad = Style { color: :red, bold: true }

// The selected row is bold, which leaves reverse video for the one cell that Enter would edit.
pub const theme = ui.Theme {
  selection: Style { bold: true },
  inactive_selection: Style { bold: true },
}

// Slow work that a key has asked for. It's left to the caller, which can save the plan first.
pub type Request = suggestion

pub fn show(edit app: App) -> Request? {
  // A notice stays until the next key.
  ui.intercept_keys(_ => {
    app.notice = none
    false
  })

  if app.save_failure is some(reason) {
    ui.text("Not saved: {reason}", style: Style { ..bad, reverse: true })
  }

  page_titles(app.page, app.document.findings.size)
  summary_line(app.document)
  match app.page {
    :network => network_page(edit app)
    :suspects => suspects_page(edit app)
    :stock => stock_page(edit app)
    :budget => budget_page(edit app)
  }

  if app.entry is not none {
    entry_lines(edit app)
    return none
  }

  cell_keys(edit app)
  if ui.is_pressed(:tab) { app.turn_pages(1) }
  if ui.is_pressed(:tab, mods: :shift) { app.turn_pages(-1) }
  wants_suggestion = ui.is_pressed(:char('s'))
  if ui.is_pressed(:char('?')) { app.dialog = :help }
  if ui.is_pressed(:char('u')) { app.undo() }
  if ui.is_pressed(:char('r')) { app.redo() }
  if ui.is_pressed(:char('q')) { ui.quit() }
  notice_line(app.notice, otherwise: "")
  keys = page_keys(app.page, is_on_reading(app))
  ui.label("{keys}  s suggest  u undo  ? help  q quit", style: muted)
  match app.dialog {
    :help => help_dialog(edit app)
    :question(question) => question_dialog(edit app, question)
    :proposal(proposal) => suggestion_dialog(edit app, proposal)
    none => {}
  }

  if wants_suggestion { :suggestion } else { none }
}

table page_keys(page: Page, on_reading: Bool) -> Str {
  :network  | true  => "Enter edit  a add  h home  dark no light"
  :network  | false => "Enter edit  a add  h home  d delete"
  :suspects | _     => "Enter go to row  c clear all readings"
  :stock    | _     => "Enter edit  d delete"
  :budget   | _     => "Enter edit"
}

fn page_titles(current: Page, finding_count: Size) {
  ui.row(() => {
    for page in Page.all {
      badge = if page is :suspects and finding_count > 0 { " ({finding_count})" } else { "" }
      ui.label(
        " {page.title}{badge} ",
        style: if page == current { Style { color: :cyan, reverse: true } } else { plain },
      )
    }

    ui.label("Tab turns the page", style: muted, align: :right, width: :fill)
  })
}

fn cell(text: Str, is_current: Bool, align: ui.Align) {
  style = Style { reverse: is_current }
  ui.row(style: style, () => ui.label(text, align: align, width: :fill))
}

fn cell_keys(edit app: App) {
  if ui.is_pressed(:left) and app.column > 0 { app.column -= 1 }
  if ui.is_pressed(:right) and app.column + 1 < app.column_count() { app.column += 1 }
  if ui.is_pressed(:enter) { app.begin_entry(none) }
  if ui.is_pressed(:backspace) { app.begin_entry("") }

  // As in a spreadsheet, a number replaces what's in the cell. No number has a comma, but ",5" has
  // to be refused and not read as 5.
  entry_keys(edit app, "+-.,0123456789")
}

// Each of these keys begins an entry with its own character.
fn entry_keys(edit app: App, keys: Str) {
  for char in keys.chars {
    if ui.is_pressed(:char(char)) { app.begin_entry("{char}") }
  }
}

fn entry_lines(edit app: App) {
  current = app.current_cell() else return
  var is_submitted = false
  ui.row(() => {
    ui.label("{current.label}: ", style: Style { color: :cyan, bold: true })
    if edit app.entry is some(entry) { is_submitted = ui.text_input("entry", edit entry) }
  })

  notice_line(app.notice, otherwise: current.hint)
  if is_submitted { app.submit_entry() }
  if ui.is_pressed(:escape) { app.entry = none }
}

fn notice_line(notice: Notice?, otherwise: Str) {
  match notice {
    :news(text) => ui.label(text)
    :problem(text) => ui.label(text, style: bad)
    none => ui.label(otherwise, style: muted)
  }
}

fn summary_line(document: Document) {
  summary = document.survey.summary
  var runs: List<Run> = [
    if summary.homes == 0 {
      Run { text: "No homes yet" }
    } else {
      Run {
        text: "{summary.passing} of {summary.homes} homes pass",
        style: if summary.passing == summary.homes { good } else { bad },
      }
    },
    Run { text: " · room for {summary.room} more" },
  ]
  if summary.tightest is some((at, spare)) {
    runs.push(Run {
      text: " · tightest: {document.plan.network.rows[at].name}, {margin_text(spare)}",
    })
  }

  ui.styled_text(runs, wraps: false)
}

fn margin_text(spare: MicroDb) -> Text {
  if spare >= 0 {
    "{decibels.text(spare)} dB to spare"
  } else {
    "out by {decibels.text(spare).trim_prefix("-")} dB"
  }
}
