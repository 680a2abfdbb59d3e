// The questions that wait for an answer, and the list of keys.
part of view

fn suggestion_dialog(edit app: App, proposal: Proposal) {
  (now, suggested) = (app.document.plan, proposal.plan)
  ui.dialog("suggestion", "Suggested splitters", width: :fixed(66), () => {
    comparison("Row", "Now", "Suggested", Style { bold: true })
    ui.scroll_list(
      "changes",
      proposal.changed.size,
      height: :fixed(min(proposal.changed.size, 10)),
      at => {
        row = proposal.changed[at]
        was = now.network.rows[row]
        comparison(was.name, "{was.part}", "{suggested.network.rows[row].part}")
      },
    )

    ui.separator()
    outcome_lines(app.document.survey.summary, proposal.summary)
    if proposal.summary.failing_on_paper > 0 {
      ui.text(
        "Some homes still fail. Try more stock, more launch power or less cable.",
        style: warning,
      )
    }

    if proposal.is_cut_short {
      ui.text("The search was cut short, so there may be a better choice.", style: warning)
    }

    if now.network.rows.any(row => row.reading is not none) {
      ui.text(
        "The readings were taken with the old splitters, so they'll be out of date.",
        style: warning,
      )
    }

    ui.label("Enter take it  Esc leave it", style: muted)
    if ui.is_pressed(:enter) { app.take_proposal() }
    if ui.is_pressed(:escape) { app.dialog = none }
  })
}

fn outcome_lines(before: Summary, after: Summary) {
  comparison("Homes that pass on paper", on_paper(before), on_paper(after))
  comparison("Room for more", "{before.room}", "{after.room}")
  if before.tightest is some((_, was)) and after.tightest is some((_, will_be)) {
    comparison("Least to spare, in dB", decibels.text(was), decibels.text(will_be))
  }
}

fn on_paper(summary: Summary) -> Text {
  "{summary.homes - summary.failing_on_paper} of {summary.homes}"
}

fn comparison(title: Str, before: Str, after: Str, style: Style = plain) {
  ui.row(style: style, () => {
    ui.label(title, width: :fill)
    ui.label(before, align: :right, width: :fixed(15))
    ui.label(after, align: :right, width: :fixed(15))
    ui.label("", width: :fixed(1))
  })
}

// Returns true once the answer is yes. The key that asked may be part of a word, if the planner
// forgets to press Enter first. So any key but y cancels, before the rest of the word can confirm.
fn confirms(edit app: App, title: Str, question: Str, keys: Str) -> Bool {
  var is_confirmed = false
  ui.dialog("question", title, () => {
    ui.text(question)
    ui.label(keys, style: muted)
    ui.on_event(event => {
      :key(key, mods) = event else return false
      if mods.has_ctrl { return false }
      if key == :char('y') { is_confirmed = true } else { app.dialog = none }
      true
    })
  })

  is_confirmed
}

fn deletion_dialog(edit app: App, deletion: Deletion) {
  branches = if deletion.includes_branches { " and all that it feeds" } else { "" }
  question = "Delete {deletion.name}{branches}?"
  if confirms(edit app, "Delete", question, "y delete  any other key keep") {
    app.confirm_deletion()
  }
}

fn keeping_dialog(edit app: App, keeping: Keeping) {
  count = keeping.count.with_noun("reading as a baseline", "readings as baselines")
  question = "Keep {count}, at {keeping.name} and beyond?\n" + weak_warning(keeping.weak)
  if confirms(edit app, "Keep baselines", question, "y keep  any other key cancel") {
    app.confirm_keeping()
  }
}

fn weak_warning(weak: Size) -> Text {
  if weak == 0 { return "None is weak now." }
  "{weak.with_noun("is", "are")} weak now. Keeping a weak reading hides a fault."
}

fn forgetting_dialog(edit app: App, forgetting: Forgetting) {
  count = forgetting.count.with_noun("baseline", "baselines")
  question = "Forget {count}, at {forgetting.name} and beyond?"
  if confirms(edit app, "Forget baselines", question, "y forget  any other key cancel") {
    app.confirm_forgetting()
  }
}

const key_guide: List<(Str, Str)> = [
  ("Tab, Shift-Tab", "Turn the page"),
  ("Arrows", "Move from cell to cell, or through an explanation"),
  ("Enter", "Edit the cell. Enter again keeps it, and Esc doesn't"),
  ("Number, Backspace", "Replace what's in the cell"),
  ("Capital letter", "Replace what's in a Name or Fed by cell"),
  ("a", "Add a row that this one feeds. Then set its Part"),
  ("h", "Add a home here, on a usual cable"),
  ("i", "Insert a row between this one and its feeder"),
  ("o", "Add another OLT"),
  ("d", "Delete this row, and join the cables on either side"),
  ("D", "Delete all that it feeds too. Not in Name or Fed by"),
  ("dark", "No light. In the Reading column, d and D don't delete"),
  ("b", "Keep the readings here and beyond as baselines"),
  ("x", "Forget the baselines here and beyond"),
  ("s", "Suggest splitters from stock"),
  ("u, r", "Undo, redo"),
  ("q", "Quit. The plan is saved as you go"),
]

fn help_dialog(edit app: App) {
  ui.dialog("help", "Keys", width: :fixed(76), () => {
    for (keys, action) in key_guide { ui.label(keys.pad_end(19) + action) }
    ui.separator()
    ui.text(
      "Light is in dBm, where a row's cable ends. A home shows the dB that it has to spare, and any other row the room beyond it. ▼ is a weak reading, ▲ a strong one, and ? a row on a suspect stretch. (…) is expected light."
    )
    ui.label("Esc close", style: muted)
    if ui.is_pressed(:escape) or ui.is_pressed(:enter) or ui.is_pressed(:char('?')) {
      app.dialog = none
    }
  })
}
