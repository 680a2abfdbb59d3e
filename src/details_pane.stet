// The details of the row that's selected on the Network page.
part of view

// The empty column holds the pane at its usual height, so that the table doesn't jump from one row
// to the next. It grows only where a line has to wrap.
fn details_pane(document: Document, at: Size) {
  network = document.plan.network
  usual_height = if network.baseline_count() > 0 { 4 } else { 3 }
  ui.row(height: :fit, () => {
    ui.column(width: :fixed(0), height: :fixed(usual_height), () => {})
    ui.column(width: :fill, () => if at < network.rows.size { row_details(document, at) })
  })
}

// Any more, and a very long name would push the table off a screen of 24 lines.
const max_name_lines = 12

fn row_details(document: Document, at: Size) {
  plan = document.plan
  (row, level) = (plan.network.rows[at], document.survey.levels[at])
  lost = decibels.text(plan.budget.cable_loss(row.cable))
  ui.column(height: :at_most(max_name_lines), () => {
    ui.text("{row.name} gets {decibels.text(level)} dBm. Its own cable loses {lost} dB.")
  })

  if expectation_text(document, at) is some(text) { ui.text(text) }
  if row.part is :home { return home_details(plan.budget, level, row) }

  for leg in [Leg.tap, Leg.main] {
    if parts.outputs(row.part, leg) > 0 { ui.text(outlet_text(document, Outlet { row: at, leg })) }
  }
}

// Returns none for a row that borrows an offset of zero.
fn expectation_text(document: Document, at: Size) -> Text? {
  expected = "It's expected to read {decibels.text(document.expected[at])} dBm"
  if document.plan.network.rows[at].baseline is some(baseline) {
    "{expected}. Its baseline is {decibels.text(decibels.micro(baseline.measured))} dBm."
  } else if document.expected[at] != document.survey.levels[at] {
    "{expected}, borrowed from other rows' baselines."
  } else {
    none
  }
}

fn outlet_text(document: Document, outlet: Outlet) -> Text {
  plan = document.plan
  total = parts.outputs(plan.network.rows[outlet.row].part, outlet.leg)
  free = plan.network.free_outputs(outlet)
  level = light.leaving(plan.network, plan.stock, document.survey.levels, outlet)
  label = if outlet.leg is :tap { "Tap leg" } else if total == 1 { "Output" } else { "Outputs" }
  text = "{label}: {decibels.text(level)} dBm, {free} of {total} free."
  if free == 0 { return text }

  text + match plan.budget.verdict(level - plan.budget.cable_loss(plan.budget.drop)) {
    :passes => " A new home would pass."
    :too_dim => " Too dim for a new home."
    :too_bright => " Too bright for a home without a splitter."
  }
}

fn home_details(budget: Budget, level: MicroDb, row: Row) {
  window = window_text(budget)
  margin = margin_text(budget.spare(level))
  ui.text(match homes.standing(budget, level, row.reading, row.baseline) {
    :passes => "It passes, with {margin}. It needs {window}."
    :too_dim => "It's too dim, {margin}. It needs {window}."
    :too_bright => "It's too bright, {margin}. It needs {window}."
    :reads_dim => "It passes on paper, but it reads too dim. It needs {window}."
    :reads_bright => "It passes on paper, but it reads too bright. It needs {window}."
    :expected_dim => "It passes on paper, but it's expected to read too dim. It needs {window}."
    :expected_bright =>
      "It passes on paper, but it's expected to read too bright. It needs {window}."
  })

  gauge(budget, level)
}

const gauge_width = 48

// Draws the receiver's range, with the margins shaded, and marks this light on it.
fn gauge(budget: Budget, level: MicroDb) {
  low = decibels.micro(budget.lower_limit)
  span = decibels.micro(budget.upper_limit) - low
  if span <= 0 { return }

  marked = ((level - low) * gauge_width).floor_div(span).clamp(0, gauge_width - 1)
  mark = if level < low { "◀" } else if level > low + span { "▶" } else { "●" }
  var runs: List<Run> = [Run { text: "{decibels.text(low)} " }]
  for step in 0..gauge_width {
    middle = low + span * (2 * step + 1) / (2 * gauge_width)
    runs.push(
      if step == marked {
        Run { text: mark, style: if budget.verdict(level) is :passes { plain } else { bad } }
      } else if budget.verdict(middle) is :passes {
        Run { text: "━", style: good }
      } else {
        Run { text: "╌", style: warning }
      }
    )
  }

  runs.push(Run { text: " {decibels.text(low + span)}" })
  ui.styled_text(runs, wraps: false)
}
