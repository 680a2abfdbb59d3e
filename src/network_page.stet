// The table of rows, and the keys that change it.
part of view

const network_columns = [
  ui.TableColumn { title: Field.row_name.heading, width: :weighted(6) },
  ui.TableColumn { title: Field.fed_by.heading, width: :weighted(5) },
  ui.TableColumn { title: Field.part.heading, width: :fixed(5) },
  ui.TableColumn { title: Field.meters.heading, width: :fit, align: :right },
  ui.TableColumn { title: Field.splices.heading, width: :fit, align: :right },
  ui.TableColumn { title: Field.connectors.heading, width: :fit, align: :right },
  ui.TableColumn { title: Field.reading.heading, width: :fit, align: :right },
  ui.TableColumn { title: "Light", width: :fit, align: :right },
  ui.TableColumn { title: "Spare/Room", width: :fit, align: :right },
]

fn network_page(edit app: App) {
  count = app.document.plan.network.rows.size
  selected = ui.table_list(
    "rows",
    network_columns,
    count,
    app.row,
    takes_focus: false,
    (at, column) => {
      match Field.all.get(column) {
        some(field) => field_cell(app, at, field)
        none if column == Field.all.size =>
          ui.label(decibels.text(app.document.survey.levels[at]), align: :right)
        none => outcome_cell(app.document, at)
      }
    },
  )

  ui.separator()
  details_pane(app.document, app.row)
  app.move_to(selected)
  if app.entry is not none { return }

  // This comes first, so that the D of a name isn't taken for a command.
  if Field.all[app.column] is :row_name | :fed_by { capital_keys(edit app) }
  if ui.is_pressed(:char('a')) { app.reshape(:add(:joint)) }
  if ui.is_pressed(:char('h')) { app.reshape(:add(:home)) }
  if ui.is_pressed(:char('i')) { app.reshape(:add(:inserted_joint)) }
  if ui.is_pressed(:char('o')) { app.reshape(:add(:olt)) }
  if ui.is_pressed(:char('b')) { app.offer_to_keep() }
  if ui.is_pressed(:char('x')) { app.offer_to_forget() }
  if is_on_reading(app) {
    // Readings are typed straight in, and "dark" and "LOS" are readings too.
    entry_keys(edit app, "dDlL")
  } else {
    if ui.is_pressed(:char('d')) { app.reshape(:delete(includes_branches: false)) }
    if count > 0 and ui.is_pressed(:char('D')) { app.reshape(:delete(includes_branches: true)) }
  }
}

// A capital of any alphabet begins an entry with that letter.
fn capital_keys(edit app: App) {
  ui.on_event(event => {
    :key(:char(char), :plain) = event else return false
    if not unicode.is_upper(char) { return false }
    app.begin_entry("{char}")
    true
  })
}

fn is_on_reading(app: App) -> Bool { app.page is :network and Field.all[app.column] is :reading }

fn field_cell(app: App, at: Size, field: Field) {
  network = app.document.plan.network
  text = row_cells.text(network.rows[at], field)
  is_current = at == app.row and Int(field) == app.column
  margin = " ".repeat(indent(network, at))
  match field {
    :row_name if is_suspected(app.document, at) => ui.row(style: warning, () => {
      cell("{margin}{text}", is_current, :left)
      ui.label(" ?", width: :fixed(2))
    })
    :row_name => cell("{margin}{text}", is_current, :left)
    :fed_by | :part => cell(text, is_current, :left)
    :meters | :splices | :connectors => cell(text, is_current, :right)
    :reading if network.rows[at].reading is none and network.rows[at].baseline is not none =>
      ui.row(
        style: muted,
        () => cell("({decibels.text(app.document.expected[at])})", is_current, :right),
      )
    :reading => match app.document.judge(at) {
      :weak => ui.row(style: bad, () => cell("▼{text}", is_current, :right))
      :strong => ui.row(style: warning, () => cell("▲{text}", is_current, :right))
      :normal | none => cell(text, is_current, :right)
    }
  }
}

// Any deeper, and the names would be pushed out of sight.
const max_indent = 6

// A road stays at one depth, and what branches off it goes a step in.
fn indent(network: Network, row: Size) -> Size {
  var depth = 0, at = row
  while depth < max_indent and network.feeds[at] is some(feed) {
    if feed.leg is :tap or network.rows[feed.row].part is :splitter(:even(_)) { depth += 1 }
    at = feed.row
  }

  depth
}

// A home shows its verdict, and any other row shows the room beyond it.
fn outcome_cell(document: Document, at: Size) {
  row = document.plan.network.rows[at]
  if row.part is not :home {
    return ui.label("room {document.survey.room[at]}", style: muted, align: :right)
  }

  (budget, level) = (document.plan.budget, document.survey.levels[at])
  spare = decibels.text(budget.spare(level))
  (text, style) = match homes.standing(budget, level, row.reading, row.baseline) {
    :passes => ("{spare} ok", good)
    :too_dim => ("{spare} LOW", bad)
    :too_bright => ("{spare} HIGH", bad)
    :reads_dim => ("reads LOW", bad)
    :reads_bright => ("reads HIGH", bad)
    :expected_dim => ("exp. LOW", bad)
    :expected_bright => ("exp. HIGH", bad)
  }

  ui.label(text, style: style, align: :right)
}
