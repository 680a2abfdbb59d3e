// The questions that wait for an answer, and the list of keys.
part of view

// The key that asked may be part of a word, if the planner forgets to press Enter first. So any key
// but y cancels, before the rest of the word can confirm.
fn question_dialog(edit app: App, question: Question) {
  (title, keys) = title_and_keys(question.topic)
  var is_confirmed = false
  ui.dialog("question", title, () => {
    ui.text(question_text(question))
    ui.label(keys, style: muted)
    ui.on_event(event => {
      :key(key, mods) = event else return false
      if mods.has_ctrl { return false }
      if key == :char('y') { is_confirmed = true } else { app.dialog = none }
      true
    })
  })

  if is_confirmed { app.confirm() }
}

table title_and_keys(topic: Topic) -> (Str, Str) {
  :delete(_) => ("Delete", "y delete  any other key keep")
  :keep(_)   => ("Keep baselines", "y keep  any other key cancel")
  :forget    => ("Forget baselines", "y forget  any other key cancel")
}

fn question_text(question: Question) -> Text {
  (name, count) = (question.name, question.count)
  match question.topic {
    :delete(false) => "Delete {name}?"
    :delete(true) => "Delete {name} and all that it feeds?"
    :keep(weak) => {
      kept = count.with_noun("reading as a baseline", "readings as baselines")
      "Keep {kept}, at {name} and beyond?\n{weak_warning(weak)}"
    }
    :forget => "Forget {count.with_noun("baseline", "baselines")}, at {name} and beyond?"
  }
}

fn weak_warning(weak: Size) -> Text {
  if weak == 0 { return "None is weak now." }
  "{weak.with_noun("is", "are")} weak now. Keeping a weak reading hides a fault."
}

const key_guide: List<(Str, Str)> = [
  ("Tab, Shift-Tab", "Turn the page"),
  ("Arrows", "Move from cell to cell, or through an explanation"),
  ("Enter", "Edit the cell. Enter again keeps it, and Esc doesn't"),
  ("Number, Backspace", "Replace what's in the cell"),
  ("Capital letter", "Replace what's in a Name or Fed by cell"),
  ("a", "Add a row that this one feeds. Then set its Part"),
  ("h", "Add a home here, on a usual cable"),
  ("i", "Insert a row between this one and its feeder"),
  ("o", "Add another OLT"),
  ("d", "Delete this row, and join the cables on either side"),
  ("D", "Delete all that it feeds too. Not in Name or Fed by"),
  ("dark", "No light. In the Reading column, d and D don't delete"),
  ("b", "Keep the readings here and beyond as baselines"),
  ("x", "Forget the baselines here and beyond"),
  ("s", "Suggest splitters from stock"),
  ("u, r", "Undo, redo"),
  ("q", "Quit. The plan is saved as you go"),
]

fn help_dialog(edit app: App) {
  ui.dialog("help", "Keys", width: :fixed(76), () => {
    for (keys, action) in key_guide { ui.label(keys.pad_end(19) + action) }
    ui.separator()
    ui.text(
      "Light is in dBm, where a row's cable ends. A home shows the dB that it has to spare, and any other row the room beyond it. ▼ is a weak reading, ▲ a strong one, and ? a row on a suspect stretch. (…) is expected light."
    )
    ui.label("Esc close", style: muted)
    if ui.is_pressed(:escape) or ui.is_pressed(:enter) or ui.is_pressed(:char('?')) {
      app.dialog = none
    }
  })
}
