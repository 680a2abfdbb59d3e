// The state of the interface, and what the planner can do to it. There are no ports here.
import unicode
import ./document { Document }
import ./edits
import ./network { Network, Refusal }
import ./plan { Plan }
import ./row_cells { Field }
import ./typed

pub type Notice = news(Text) | problem(Text)

pub data App {
  document: Document,
  row: Size = 0,
  column: Size = 0,
  // What's being typed into the current cell.
  entry: Text? = none,
  notice: Notice? = none,
}

pub fn App.new(take plan: Plan) -> App { App { document: Document.new(plan) } }

pub data Cell { label: Text, hint: Text, text: Text }

pub fn App.column_count(self) -> Size { Field.all.size }

// Returns none if the table is empty.
pub fn App.current_cell(self) -> Cell? {
  row = try @document.plan.network.rows.get(@row)
  field = Field.all[@column]
  Cell { label: "{field.label} of {row.name}", hint: field.hint, text: row_cells.text(row, field) }
}

// Starts with this text, or else with what the cell holds.
pub fn App.begin_entry(edit self, start: Str?) {
  cell = @current_cell() else return
  @entry = start else cell.text
}

// An entry that's refused stays open, to be corrected.
pub fn App.submit_entry(edit self) {
  entry: Text = unicode.trim(@entry else return)
  @set_row_cell(entry) catch e {
    @notice = :problem(match e {
      typed.Invalid(invalid) => invalid.message
      Refusal(refusal) => refusal.message()
    })

    return
  }

  @entry = none
}

fn App.set_row_cell(edit self, entry: Str) {
  network = @document.plan.network
  changed = row_cells.with_text(network.rows[@row], Field.all[@column], entry)
  @set_network(edits.replace_row(network, @row, changed))
  @select(changed.name)
}

fn App.set_network(edit self, take network: Network) {
  plan = @document.plan
  @document.change(Plan { network, budget: plan.budget, stock: plan.stock })
}

fn App.select(edit self, name: Str) {
  @row = @document.plan.network.find(name) else panic("the row was just put there")
}

pub fn App.undo(edit self) {
  @notice = if @document.undo() { :news("Undone.") } else { :problem("There's nothing to undo.") }
}

pub fn App.redo(edit self) {
  @notice = if @document.redo() { :news("Redone.") } else { :problem("There's nothing to redo.") }
}
