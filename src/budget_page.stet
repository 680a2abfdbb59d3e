// The figures that every sum uses.
part of view

const budget_columns = [
  ui.TableColumn { title: "Figure", width: :fit },
  ui.TableColumn { title: "Value", width: :fixed(7), align: :right },
  ui.TableColumn { title: "", width: :fit },
  ui.TableColumn { title: "" },
]

fn budget_page(edit app: App) {
  budget = app.document.plan.budget
  selected = ui.table_list(
    "budget",
    budget_columns,
    Figure.all.size,
    app.row,
    takes_focus: false,
    (at, column) => {
      figure = Figure.all[at]
      match column {
        0 => ui.label(figure.label)
        1 => cell(budget_cells.text(budget, figure), at == app.row, :right)
        2 => ui.label(figure.unit)
        else => ui.label(figure.hint, style: muted)
      }
    },
  )

  ui.separator()
  if budget.floor() <= budget.ceiling() {
    ui.label("A home passes if it gets {window_text(budget)}.")
  } else {
    ui.label(
      "No home can pass, since these limits and margin leave nothing between them.",
      style: bad,
    )
  }

  app.move_to(selected)
}

fn window_text(budget: Budget) -> Text {
  "{decibels.text(budget.floor())} to {decibels.text(budget.ceiling())} dBm"
}
