// The questions that wait for an answer, and the list of keys.
part of view

// Returns true once the answer is yes. The key that asked may be part of a word, if the planner
// forgets to press Enter first. So any key but y cancels, before the rest of the word can confirm.
fn confirms(edit app: App, title: Str, question: Str, keys: Str) -> Bool {
  var is_confirmed = false
  ui.dialog("question", title, () => {
    ui.text(question)
    ui.label(keys, style: muted)
    ui.on_event(event => {
      :key(key, mods) = event else return false
      if mods.has_ctrl { return false }
      if key == :char('y') { is_confirmed = true } else { app.dialog = none }
      true
    })
  })

  is_confirmed
}

fn deletion_dialog(edit app: App, deletion: Deletion) {
  branches = if deletion.includes_branches { " and all that it feeds" } else { "" }
  question = "Delete {deletion.name}{branches}?"
  if confirms(edit app, "Delete", question, "y delete  any other key keep") {
    app.confirm_deletion()
  }
}

fn keeping_dialog(edit app: App, keeping: Keeping) {
  count = keeping.count.with_noun("reading as a baseline", "readings as baselines")
  question = "Keep {count}, at {keeping.name} and beyond?\n" + weak_warning(keeping.weak)
  if confirms(edit app, "Keep baselines", question, "y keep  any other key cancel") {
    app.confirm_keeping()
  }
}

fn weak_warning(weak: Size) -> Text {
  if weak == 0 { return "None is weak now." }
  "{weak.with_noun("is", "are")} weak now. Keeping a weak reading hides a fault."
}

fn forgetting_dialog(edit app: App, forgetting: Forgetting) {
  count = forgetting.count.with_noun("baseline", "baselines")
  question = "Forget {count}, at {forgetting.name} and beyond?"
  if confirms(edit app, "Forget baselines", question, "y forget  any other key cancel") {
    app.confirm_forgetting()
  }
}

const key_guide: List<(Str, Str)> = [
  ("Tab, Shift-Tab", "Turn the page"),
  ("Arrows", "Move from cell to cell, or through an explanation"),
  ("Enter", "Edit the cell. Enter again keeps it, and Esc doesn't"),
  ("Number, Backspace", "Replace what's in the cell"),
  ("Capital letter", "Replace what's in a Name or Fed by cell"),
  ("a", "Add a row that this one feeds. Then set its Part"),
  ("h", "Add a home here, on a usual cable"),
  ("i", "Insert a row between this one and its feeder"),
  ("o", "Add another OLT"),
  ("d", "Delete this row, and join the cables on either side"),
  ("D", "Delete all that it feeds too. Not in Name or Fed by"),
  ("dark", "No light. In the Reading column, d and D don't delete"),
  ("b", "Keep the readings here and beyond as baselines"),
  ("x", "Forget the baselines here and beyond"),
  ("s", "Suggest splitters from stock"),
  ("u, r", "Undo, redo"),
  ("q", "Quit. The plan is saved as you go"),
]

fn help_dialog(edit app: App) {
  ui.dialog("help", "Keys", width: :fixed(76), () => {
    for (keys, action) in key_guide { ui.label(keys.pad_end(19) + action) }
    ui.separator()
    ui.text(
      "Light is in dBm, where a row's cable ends. A home shows the dB that it has to spare, and any other row the room beyond it. ▼ is a weak reading, ▲ a strong one, and ? a row on a suspect stretch. (…) is expected light."
    )
    ui.label("Esc close", style: muted)
    if ui.is_pressed(:escape) or ui.is_pressed(:enter) or ui.is_pressed(:char('?')) {
      app.dialog = none
    }
  })
}
