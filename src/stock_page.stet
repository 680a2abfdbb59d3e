// The splitters that a suggestion may use, beside those that the table needs.
part of view

const stock_columns = [
  ui.TableColumn { title: "Splitter", width: :fixed(10) },
  ui.TableColumn { title: StockField.count.heading, width: :fixed(9), align: :right },
  ui.TableColumn { title: StockField.main_loss.heading, width: :fixed(9), align: :right },
  ui.TableColumn { title: StockField.tap_loss.heading, width: :fixed(9), align: :right },
  ui.TableColumn { title: "In the table", width: :fixed(20), align: :right },
]

// The row after the last item is where a new one is typed.
fn stock_page(edit app: App) {
  plan = app.document.plan
  needed = stock.tally(plan.network.parts())
  count = plan.stock.items.size + 1
  selected = ui.table_list(
    "stock",
    stock_columns,
    count,
    app.row,
    takes_focus: false,
    (at, column) => {
      item = plan.stock.items.get(at) else {
        return if column == 0 { cell("add…", at == app.row, :left) } else { ui.label("") }
      }

      if column == 0 { return ui.label("{item.splitter}") }
      field =
        StockField.all.get(column - 1) else return use_cell(item, needed.get(item.splitter) else 0)
      cell(stock_cells.text(item, field), at == app.row and Int(field) == app.column, :right)
    },
  )

  ui.separator()
  unlisted = needed.keys().filter(splitter => plan.stock.find(splitter) is none)
  if not unlisted.is_empty() {
    ratios = unlisted.map(splitter => "{splitter}").join(", ")
    ui.label("In the table but not in stock, so given typical losses: {ratios}", style: bad)
  }

  app.move_to(selected)
  if app.entry is none and ui.is_pressed(:char('d')) { app.delete_item() }
}

fn use_cell(item: stock.Item, needed: Int) {
  if item.count is some(count) and needed > count {
    ui.label("{needed - count} short of {needed}", style: bad, align: :right)
  } else {
    ui.label(if needed == 0 { "" } else { "{needed}" }, align: :right)
  }
}
