// The stretches that the field readings point to.
part of view

fn suspects_page(edit app: App) {
  (network, findings) = (app.document.plan.network, app.document.findings)
  if findings.is_empty() {
    ui.text(
      if network.rows.any(row => row.reading is not none) {
        "No reading is weaker or stronger than it should be."
      } else {
        "There are no readings yet. Enter them in the Reading column of the Network page."
      }
    )
    ui.spacer()
  } else {
    selected = ui.list("findings", findings.size, app.row, takes_focus: false, at => {
      cell(headline(app.document, findings[at]), at == app.row, :left)
    })

    ui.separator()
    if selected != app.row { app.screenful = 0 }
    explanation_pane(edit app, explanation(network, findings[selected]))
    app.move_to(selected)
    if ui.is_pressed(:enter) { app.go_to_row(findings[selected].first_row()) }
  }

  if ui.is_pressed(:char('c')) { app.clear_readings() }
}

// What doesn't fit is shown a screenful at a time, by Left and Right, since the list has the other
// keys that scroll.
fn explanation_pane(edit app: App, text: Str) {
  ui.with_size(height: :percent(40), (columns, rows) => {
    lines = tui.wrap([Run { text }], columns)
    if lines.size <= rows or rows < 2 { return ui.text(text) }

    // The last row says how to see the rest.
    height = rows - 1
    last = (lines.size - 1) / height
    shown = min(app.screenful, last)
    (start, end) = (shown * height, min((shown + 1) * height, lines.size))
    for line in lines[start..end] { ui.styled_text(line, wraps: false) }

    ui.spacer()
    more = if shown < last { "  Right arrow more" } else { "" }
    back = if shown > 0 { "  Left arrow back" } else { "" }
    ui.label("Lines {start + 1} to {end} of {lines.size}{more}{back}", style: warning)
    if shown < last and ui.is_pressed(:right) { app.screenful = shown + 1 }
    if shown > 0 and ui.is_pressed(:left) { app.screenful = shown - 1 }
  })
}

fn headline(document: Document, finding: Finding) -> Text {
  network = document.plan.network
  match finding {
    :suspect(suspect) => {
      fault = suspect.fault
      loss = if fault.is_break() { "All light lost" } else { "{decibels.text(fault.loss)} dB lost" }
      count = suspect.explains.size.with_noun("weak reading", "weak readings")
      "{loss} {whereabouts(network, fault.stretch)} ({count})"
    }
    :contradicted(row, beyond) =>
      "Measure {network.rows[row].name} again ({network.rows[beyond].name} disagrees)"
    :too_strong(row) => {
      is_as_predicted = document.expected[row] == document.survey.levels[row]
      "{network.rows[row].name} reads stronger than {if is_as_predicted { "predicted" } else { "expected" }}"
    }
  }
}

fn whereabouts(network: Network, stretch: [Spot]) -> Text {
  (first, last) = (stretch[0], stretch[stretch.size - 1])
  start = if first is :cable(row) and network.feeds[row] is some(feed) {
    feed.row
  } else {
    first.row_of()
  }

  (from, to) = (network.rows[start].name, network.rows[last.row_of()].name)
  if from == to { "at {to}" } else { "between {from} and {to}" }
}

fn explanation(network: Network, finding: Finding) -> Text {
  match finding {
    :suspect(suspect) => {
      places = suspect.fault.stretch.map(spot => spot_text(network, spot)).join("; ")
      rows = suspect.explains.map(row => "{network.rows[row].name}").join(", ")
      "Check {places}.\nIt explains the weak readings at {rows}."
    }
    :contradicted(row, beyond) => "{network.rows[row].name} reads weak, but {network.rows[beyond].name} is beyond it and has lost less light. A fault would dim both alike, so one of the readings is wrong or out of date."
    :too_strong(_) => "No fault adds light. Check the meter, the launch power, and the splitters that the table lists on the way here."
  }
}

fn spot_text(network: Network, spot: Spot) -> Text {
  row = network.rows[spot.row_of()]
  match spot {
    :cable(_) if row.part is :olt => "the launch power and patch cord of {row.name}"
    :cable(_) => "the {row.cable.meters.with_commas()} m of cable to {row.name}"
    :part(_) if row.part is :olt => "the output of {row.name}"
    :part(_) => "the {row.part} at {row.name}"
  }
}

// Whether a suspect stretch passes through this row's cable or its part.
fn is_suspected(document: Document, row: Size) -> Bool {
  document.findings.any(finding => {
    finding is :suspect(suspect) and suspect.fault.stretch.any(spot => spot.row_of() == row)
  })
}
