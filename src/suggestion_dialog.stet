// The splitters that s suggests, beside the table's own.
part of view

fn suggestion_dialog(edit app: App, proposal: Proposal) {
  (now, suggested) = (app.document.plan, proposal.plan)
  ui.dialog("suggestion", "Suggested splitters", width: :fixed(66), () => {
    comparison("Row", "Now", "Suggested", Style { bold: true })
    ui.scroll_list(
      "changes",
      proposal.changed.size,
      height: :fixed(min(proposal.changed.size, 10)),
      at => {
        row = proposal.changed[at]
        was = now.network.rows[row]
        comparison(was.name, "{was.part}", "{suggested.network.rows[row].part}")
      },
    )

    ui.separator()
    outcome_lines(app.document.survey.summary, proposal.summary)
    if proposal.summary.failing_on_paper > 0 {
      ui.text(
        "Some homes still fail. Try more stock, more launch power or less cable.",
        style: warning,
      )
    }

    if proposal.is_cut_short {
      ui.text("The search was cut short, so there may be a better choice.", style: warning)
    }

    if now.network.rows.any(row => row.reading is not none) {
      ui.text(
        "The readings were taken with the old splitters, so they'll be out of date.",
        style: warning,
      )
    }

    ui.label("Enter take it  Esc leave it", style: muted)
    if ui.is_pressed(:enter) { app.take_proposal() }
    if ui.is_pressed(:escape) { app.dialog = none }
  })
}

fn outcome_lines(before: Summary, after: Summary) {
  comparison("Homes that pass on paper", on_paper(before), on_paper(after))
  comparison("Room for more", "{before.room}", "{after.room}")
  if before.tightest is some((_, was)) and after.tightest is some((_, will_be)) {
    comparison("Least to spare, in dB", decibels.text(was), decibels.text(will_be))
  }
}

fn on_paper(summary: Summary) -> Text {
  "{summary.homes - summary.failing_on_paper} of {summary.homes}"
}

fn comparison(title: Str, before: Str, after: Str, style: Style = plain) {
  ui.row(style: style, () => {
    ui.label(title, width: :fill)
    ui.label(before, align: :right, width: :fixed(15))
    ui.label(after, align: :right, width: :fixed(15))
    ui.label("", width: :fixed(1))
  })
}
