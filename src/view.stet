// What the screen shows, and what each key does.
import extra/term_ui as ui
import ./app { App }

const columns = [
  ui.TableColumn { title: "Name" },
  ui.TableColumn { title: "Fed by" },
  ui.TableColumn { title: "Part" },
]

pub fn show(edit app: App) {
  app.row = ui.table_list("rows", columns, app.network.rows.size, app.row, (at, column) => {
    row = app.network.rows[at]
    ui.label(match column {
      0 => row.name
      1 => row.fed_by else ""
      else => "{row.part}"
    })
  })

  if ui.is_pressed(:char('q'), help: "quit") { ui.quit() }
  ui.key_help()
}
