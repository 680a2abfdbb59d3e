// The table of rows, and the details of the one that's selected.
part of view

const network_columns = [
  ui.TableColumn { title: Field.row_name.heading, width: :weighted(6) },
  ui.TableColumn { title: Field.fed_by.heading, width: :weighted(5) },
  ui.TableColumn { title: Field.part.heading, width: :fixed(5) },
  ui.TableColumn { title: Field.meters.heading, width: :fit, align: :right },
  ui.TableColumn { title: Field.splices.heading, width: :fit, align: :right },
  ui.TableColumn { title: Field.connectors.heading, width: :fit, align: :right },
  ui.TableColumn { title: Field.reading.heading, width: :fit, align: :right },
  ui.TableColumn { title: "Light", width: :fit, align: :right },
  ui.TableColumn { title: "Spare/Room", width: :fit, align: :right },
]

fn network_page(edit app: App) {
  count = app.document.plan.network.rows.size
  selected = ui.table_list(
    "rows",
    network_columns,
    count,
    app.row,
    takes_focus: false,
    (at, column) => {
      match Field.all.get(column) {
        some(field) => field_cell(app, at, field)
        none if column == Field.all.size =>
          ui.label(decibels.text(app.document.survey.levels[at]), align: :right)
        none => outcome_cell(app.document, at)
      }
    },
  )

  ui.separator()
  details_pane(app.document, app.row)
  app.move_to(selected)
  if app.entry is not none { return }

  // This comes first, so that the D of a name isn't taken for a command.
  if Field.all[app.column] is :row_name | :fed_by { capital_keys(edit app) }
  if ui.is_pressed(:char('a')) { app.reshape(:add_joint) }
  if ui.is_pressed(:char('h')) { app.reshape(:add_home) }
  if ui.is_pressed(:char('i')) { app.reshape(:insert) }
  if ui.is_pressed(:char('o')) { app.reshape(:add_olt) }
  if ui.is_pressed(:char('b')) { app.offer_to_keep() }
  if ui.is_pressed(:char('x')) { app.offer_to_forget() }
  if is_on_reading(app) {
    // Readings are typed straight in, and "dark" and "LOS" are readings too.
    entry_keys(edit app, "dDlL")
  } else {
    if ui.is_pressed(:char('d')) { app.reshape(:delete) }
    if count > 0 and ui.is_pressed(:char('D')) { app.reshape(:delete_with_branches) }
  }
}

// A capital of any alphabet begins an entry with that letter.
fn capital_keys(edit app: App) {
  ui.on_event(event => {
    :key(:char(char), :plain) = event else return false
    if not unicode.is_upper(char) { return false }
    app.begin_entry("{char}")
    true
  })
}

fn is_on_reading(app: App) -> Bool { app.page is :network and Field.all[app.column] is :reading }

fn field_cell(app: App, at: Size, field: Field) {
  network = app.document.plan.network
  text = row_cells.text(network.rows[at], field)
  is_current = at == app.row and Int(field) == app.column
  margin = " ".repeat(indent(network, at))
  match field {
    :row_name if is_suspected(app.document, at) => ui.row(style: warning, () => {
      cell("{margin}{text}", is_current, :left)
      ui.label(" ?", width: :fixed(2))
    })
    :row_name => cell("{margin}{text}", is_current, :left)
    :fed_by | :part => cell(text, is_current, :left)
    :meters | :splices | :connectors => cell(text, is_current, :right)
    :reading if network.rows[at].reading is none and network.rows[at].baseline is not none =>
      ui.row(
        style: muted,
        () => cell("({decibels.text(app.document.expected[at])})", is_current, :right),
      )
    :reading => match app.document.judge(at) {
      :weak => ui.row(style: bad, () => cell("▼{text}", is_current, :right))
      :strong => ui.row(style: warning, () => cell("▲{text}", is_current, :right))
      :normal | none => cell(text, is_current, :right)
    }
  }
}

// Any deeper, and the names would be pushed out of sight.
const max_indent = 6

// A road stays at one depth, and what branches off it goes a step in.
fn indent(network: Network, row: Size) -> Size {
  var depth = 0, at = row
  while depth < max_indent and network.feeds[at] is some(feed) {
    if feed.leg is :tap or network.rows[feed.row].part is :splitter(:even(_)) { depth += 1 }
    at = feed.row
  }

  depth
}

// A home shows its verdict, and any other row shows the room beyond it.
fn outcome_cell(document: Document, at: Size) {
  row = document.plan.network.rows[at]
  if row.part is not :home {
    return ui.label("room {document.survey.room[at]}", style: muted, align: :right)
  }

  (budget, level) = (document.plan.budget, document.survey.levels[at])
  spare = decibels.text(budget.spare(level))
  (text, style) = match homes.standing(budget, level, row.reading, row.baseline) {
    :passes => ("{spare} ok", good)
    :too_dim => ("{spare} LOW", bad)
    :too_bright => ("{spare} HIGH", bad)
    :reads_dim => ("reads LOW", bad)
    :reads_bright => ("reads HIGH", bad)
    :expected_dim => ("exp. LOW", bad)
    :expected_bright => ("exp. HIGH", bad)
  }

  ui.label(text, style: style, align: :right)
}

// The empty column holds the pane at its usual height, so that the table doesn't jump from one row
// to the next. It grows only where a line has to wrap.
fn details_pane(document: Document, at: Size) {
  network = document.plan.network
  usual_height = if network.baseline_count() > 0 { 4 } else { 3 }
  ui.row(height: :fit, () => {
    ui.column(width: :fixed(0), height: :fixed(usual_height), () => {})
    ui.column(width: :fill, () => if at < network.rows.size { row_details(document, at) })
  })
}

// Any more, and a very long name would push the table off a screen of 24 lines.
const max_name_lines = 12

fn row_details(document: Document, at: Size) {
  plan = document.plan
  (row, level) = (plan.network.rows[at], document.survey.levels[at])
  lost = decibels.text(plan.budget.cable_loss(row.cable))
  ui.column(height: :at_most(max_name_lines), () => {
    ui.text("{row.name} gets {decibels.text(level)} dBm. Its own cable loses {lost} dB.")
  })

  if expectation_text(document, at) is some(text) { ui.text(text) }
  if row.part is :home { return home_details(plan.budget, level, row) }

  for leg in [Leg.tap, Leg.main] {
    if parts.outputs(row.part, leg) > 0 { ui.text(outlet_text(document, Outlet { row: at, leg })) }
  }
}

// Returns none for a row that borrows an offset of zero.
fn expectation_text(document: Document, at: Size) -> Text? {
  expected = "It's expected to read {decibels.text(document.expected[at])} dBm"
  if document.plan.network.rows[at].baseline is some(baseline) {
    "{expected}. Its baseline is {decibels.text(decibels.micro(baseline.measured))} dBm."
  } else if document.expected[at] != document.survey.levels[at] {
    "{expected}, borrowed from other rows' baselines."
  } else {
    none
  }
}

fn outlet_text(document: Document, outlet: Outlet) -> Text {
  plan = document.plan
  total = parts.outputs(plan.network.rows[outlet.row].part, outlet.leg)
  free = plan.network.free_outputs(outlet)
  level = light.leaving(plan.network, plan.stock, document.survey.levels, outlet)
  label = if outlet.leg is :tap { "Tap leg" } else if total == 1 { "Output" } else { "Outputs" }
  text = "{label}: {decibels.text(level)} dBm, {free} of {total} free."
  if free == 0 { return text }

  text + match plan.budget.verdict(level - plan.budget.cable_loss(plan.budget.drop)) {
    :passes => " A new home would pass."
    :too_dim => " Too dim for a new home."
    :too_bright => " Too bright for a home without a splitter."
  }
}

fn home_details(budget: Budget, level: MicroDb, row: Row) {
  window = window_text(budget)
  margin = margin_text(budget.spare(level))
  ui.text(match homes.standing(budget, level, row.reading, row.baseline) {
    :passes => "It passes, with {margin}. It needs {window}."
    :too_dim => "It's too dim, {margin}. It needs {window}."
    :too_bright => "It's too bright, {margin}. It needs {window}."
    :reads_dim => "It passes on paper, but it reads too dim. It needs {window}."
    :reads_bright => "It passes on paper, but it reads too bright. It needs {window}."
    :expected_dim => "It passes on paper, but it's expected to read too dim. It needs {window}."
    :expected_bright =>
      "It passes on paper, but it's expected to read too bright. It needs {window}."
  })

  gauge(budget, level)
}

const gauge_width = 48

// Draws the receiver's range, with the margins shaded, and marks this light on it.
fn gauge(budget: Budget, level: MicroDb) {
  low = decibels.micro(budget.lower_limit)
  span = decibels.micro(budget.upper_limit) - low
  if span <= 0 { return }

  marked = ((level - low) * gauge_width).floor_div(span).clamp(0, gauge_width - 1)
  mark = if level < low { "◀" } else if level > low + span { "▶" } else { "●" }
  var runs: List<Run> = [Run { text: "{decibels.text(low)} " }]
  for step in 0..gauge_width {
    middle = low + span * (2 * step + 1) / (2 * gauge_width)
    runs.push(
      if step == marked {
        Run { text: mark, style: if budget.verdict(level) is :passes { plain } else { bad } }
      } else if budget.verdict(middle) is :passes {
        Run { text: "━", style: good }
      } else {
        Run { text: "╌", style: warning }
      }
    )
  }

  runs.push(Run { text: " {decibels.text(low + span)}" })
  ui.styled_text(runs, wraps: false)
}
