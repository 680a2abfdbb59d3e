// The state of the interface, and what the planner can do to it. There's no input or output here.
import unicode
import ./advice { Advice }
import ./baselines
import ./budget_cells { Figure }
import ./document { Document }
import ./edits { Obstacle }
import ./light { Summary }
import ./network { Cable, Network, Refusal }
import ./plan { Plan }
import ./row_cells { Field }
import ./stock { Stock }
import ./stock_cells { StockField }
import ./typed

pub type Notice = news(Text) | problem(Text)

pub table Page | title: Str {
  network      | "Network"
  suspects     | "Suspects"
  stock        | "Stock"
  budget       | "Budget"
}

// The plan as it would be with the suggested splitters. `changed` has the rows that differ.
pub data Proposal { plan: Frozen<Plan>, changed: List<Size>, summary: Summary, is_cut_short: Bool }

// A change that waits for a yes. It begins at the row with this name, and would leave this network.
// `count` is how many rows it would delete, or how many baselines it would keep or forget.
pub data Question { topic: Topic, name: Text, count: Size, network: Frozen<Network> }

pub type Topic =
  | delete(includes_branches: Bool)
  | keep(weak: Size)  // how many of the readings are weak now
  | forget

pub type Dialog = help | proposal(Proposal) | question(Question)

pub data App {
  document: Document,
  page: Page = :network,
  row: Size = 0,
  column: Size = 0,
  // The row and column at which each page was left.
  cursors: Map<Page, (Size, Size)> = Map(),
  // Which screenful of the selected finding's explanation is shown.
  screenful: Size = 0,
  // What's being typed into the current cell.
  entry: Text? = none,
  notice: Notice? = none,
  dialog: Dialog? = none,
  // Why the last save failed, until one succeeds.
  save_failure: Text? = none,
}

pub fn App.new(take plan: Plan) -> App { App { document: Document.new(plan) } }

// The cursor stays where it is while something's being typed.
pub fn App.move_to(edit self, row: Size) {
  if @entry is none { @row = row }
}

pub fn App.turn_pages(edit self, count: Int) {
  @open_page(Page.all[(Int(@page) + count).floor_mod(Page.all.size)])
}

fn App.open_page(edit self, page: Page) {
  @cursors[@page] = (@row, @column)
  (@row, @column) = @cursors.get(page) else (0, 0)
  @page = page
  @screenful = 0
}

pub fn App.go_to_row(edit self, row: Size) {
  @open_page(:network)
  @row = row
}

pub data Cell { label: Text, hint: Text, text: Text }

pub fn App.column_count(self) -> Size {
  match @page {
    :network => Field.all.size
    :stock => StockField.all.size
    :suspects | :budget => 1
  }
}

// Returns none if there's nothing here to edit.
pub fn App.current_cell(self) -> Cell? {
  plan = @document.plan
  match @page {
    :network => {
      (row, field) = (try plan.network.rows.get(@row), Field.all[@column])
      Cell {
        label: "{field.label} of {row.name}",
        hint: field.hint,
        text: row_cells.text(row, field),
      }
    }
    :suspects => none
    :stock => {
      item = plan.stock.items.get(@row)
        else return Cell { label: "New splitter", hint: stock_cells.new_item_hint, text: "" }

      field = StockField.all[@column]
      Cell {
        label: "{item.splitter}, {field.heading}",
        hint: field.hint,
        text: stock_cells.text(item, field),
      }
    }
    :budget => {
      figure = Figure.all[@row]
      Cell { label: figure.label, hint: figure.hint, text: budget_cells.text(plan.budget, figure) }
    }
  }
}

// Starts with this text, or else with what the cell holds.
pub fn App.begin_entry(edit self, start: Str?) {
  cell = @current_cell() else return
  @entry = start else cell.text
}

// An entry that's refused stays open, to be corrected.
pub fn App.submit_entry(edit self) {
  claim if @entry is not none { identical(@document, old @document) }

  entry: Text = unicode.trim(@entry else return)
  @set_cell(entry) catch e {
    @notice = :problem(match e {
      typed.Invalid(invalid) => invalid.message
      Refusal(refusal) => refusal.message()
    })

    return
  }

  @entry = none
}

fn App.set_cell(edit self, entry: Str) {
  plan = @document.plan
  match @page {
    :network => @set_row_cell(entry)
    :suspects => panic("the suspects have no cells to edit")
    :stock => {
      stock = if @row < plan.stock.items.size {
        stock_cells.with_text(plan.stock, @row, StockField.all[@column], entry)
      } else {
        stock_cells.with_new_item(plan.stock, entry)
      }

      // allow(slow-guard): this checks each listed loss, once for each entry on the Stock page.
      @document.change(Plan { ..plan.value, stock })
    }
    :budget => {
      budget = budget_cells.with_text(plan.budget, Figure.all[@row], entry)
      @document.change(Plan { ..plan.value, budget })
    }
  }
}

fn App.set_row_cell(edit self, entry: Str) {
  plan = @document.plan
  changed = row_cells.with_text(plan.network.rows[@row], Field.all[@column], entry)
  @set_network(baselines.follow_road(plan.value, edits.replace_row(plan.network, @row, changed)))
  @select(changed.name)
}

// A new row is called by its stem and a number until it's renamed.
pub table Addition | name_stem: Str {
  home             | "Home"
  joint            | "Pole"
  inserted_joint   | "Pole"
  olt              | "OLT"
}

pub type Reshape = add(Addition) | delete(includes_branches: Bool)

// A deletion is only offered here, and waits for `confirm`.
pub fn App.reshape(edit self, how: Reshape) {
  claim if App.try_reshape failed _ { identical(@document, old @document) }
  claim edits.loses_no_row(old @document.plan.network, @document.plan.network)

  @try_reshape(how) catch e {
    @notice = :problem(match e {
      Obstacle(obstacle) => obstacle.message()
      Refusal(refusal) => refusal.message()
    })
  }
}

fn App.try_reshape(edit self, how: Reshape) {
  if @document.plan.network.rows.is_empty() and how is not :add(:olt) {
    @notice = :problem("The table is empty. Press o to add an OLT.")
    return
  }

  match how {
    :add(addition) => @add_row(addition)
    :delete(includes_branches) => @offer_to_delete(includes_branches)
  }
}

fn App.add_row(edit self, addition: Addition) {
  claim edits.loses_no_row(old @document.plan.network, @document.plan.network)

  plan = @document.plan
  name = edits.fresh_name(plan.network, addition.name_stem)
  edited = match addition {
    :home => edits.add_branch(plan.network, @row, name, :home, plan.budget.drop)
    :joint => edits.add_branch(plan.network, @row, name, :joint, Cable {})
    :inserted_joint => edits.insert_joint(plan.network, @row, name)
    :olt => edits.add_olt(plan.network, name)
  }

  @set_network(baselines.follow_road(plan.value, edited))
  @select(name)
}

fn App.offer_to_delete(edit self, includes_branches: Bool) {
  claim identical(@document, old @document)

  plan = @document.plan
  remaining = if includes_branches {
    edits.remove_with_branches(plan.network, @row)
  } else {
    edits.remove_row(plan.network, @row)
  }

  count = plan.network.rows.size - remaining.rows.size
  @ask(:delete(includes_branches), count, baselines.follow_road(plan.value, remaining))
}

fn App.set_network(edit self, take network: Network) {
  @document.change(Plan { ..@document.plan.value, network })
}

fn App.select(edit self, name: Str) {
  @row = @document.plan.network.find(name) else panic("the row was just put there")
}

// This advice on that plan is what's offered, and the planner is told if it was cut short. With
// nothing to offer, a problem is reported unless every home passes.
pub spec fn App.shows_advice(self, plan: Plan, answer: Advice) -> Bool {
  if answer.suggestion is some(network) {
    @dialog is :proposal(offer)
      and identical(offer.plan.value, Plan { ..plan, network })
      and offer.is_cut_short == answer.is_cut_short
  } else {
    summary = @document.survey.summary
    (@notice == :problem(cut_short_notice)) == answer.is_cut_short
      and (@notice is :problem(_) or summary.passing == summary.homes)
  }
}

// Offers the suggestion in this advice on the current plan, or says why there's none.
pub fn App.show_advice(edit self, answer: Advice) {
  claim identical(@document, old @document)
  claim @shows_advice(@document.plan.value, answer)

  network = answer.suggestion else {
    @notice = @why_no_suggestion(answer.is_cut_short)
    return
  }

  plan = @document.plan
  suggested = Plan { ..plan.value, network }
  summary = suggested.survey().summary
  @dialog = :proposal(Proposal {
    plan: Frozen.of(suggested),
    changed: changed_rows(plan.network, network),
    summary,
    is_cut_short: answer.is_cut_short,
  })
}

// The planner takes a suggestion on this list, so it mustn't leave out a change.
fn changed_rows(before: Network, after: Network) -> List<Size> {
  require before.rows.size == after.rows.size
  claim every at, row in after.rows { result.has(at) == (row.part != before.rows[at].part) }

  var changed = List<Size>()
  for at, row in after.rows {
    if row.part != before.rows[at].part { changed.push(at) }
  }

  changed
}

const cut_short_notice = "The search was cut short before it found anything better."

fn App.why_no_suggestion(self, is_cut_short: Bool) -> Notice {
  (plan, summary) = (@document.plan, @document.survey.summary)
  if is_cut_short {
    :problem(cut_short_notice)
  } else if not plan.stock.has_all(plan.network.parts()) {
    :problem("The stock can't fill the table without harming a home. See the Stock page.")
  } else if summary.failing_on_paper > 0 {
    :problem("No choice from stock lets every home pass, and none was found that helps.")
  } else if summary.passing != summary.homes {
    failing = (summary.homes - summary.passing).with_noun("home fails", "homes fail")
    :problem("No change to suggest on paper, but {failing} on a reading or baseline.")
  } else {
    :news("No change to suggest. The splitters in the table do well.")
  }
}

pub fn App.take_proposal(edit self) {
  // The plan becomes the one that was offered, with the expected light moved to suit.
  claim if old @dialog is :proposal(offer) {
    if baselines.follow_road(old @document.plan.value, offer.plan.network) returns network {
      @document.plan.value == Plan { ..offer.plan.value, network }
    } else {
      identical(@document, old @document)
    }
  }

  :proposal(proposal) = @dialog.take() else return
  network = baselines.follow_road(@document.plan.value, proposal.plan.network) catch refusal {
    @notice = :problem(refusal.message())
    return
  }

  @document.change(Plan { ..proposal.plan.value, network })
  @notice =
    :news("Changed {proposal.changed.size.with_noun("splitter", "splitters")}. Press u to undo.")
}

pub fn App.clear_readings(edit self) {
  @set_network(edits.without_readings(@document.plan.network))
  @notice = :news("Cleared all readings. Press u to undo.")
}

// The readings are kept only by `confirm`.
pub fn App.offer_to_keep(edit self) {
  claim identical(@document, old @document)

  plan = @document.plan
  network = baselines.keep(plan.value, @row)
  var count = 0, weak = 0
  for at, row in network.rows {
    if row.reading == plan.network.rows[at].reading { continue }
    count += 1
    if @document.judge(at) is :weak { weak += 1 }
  }

  if count == 0 {
    @notice = :problem("There's nothing to keep as a baseline at or beyond this row.")
    return
  }

  @ask(:keep(weak), count, network)
}

// The baselines are forgotten only by `confirm`.
pub fn App.offer_to_forget(edit self) {
  claim identical(@document, old @document)

  network = baselines.forget(@document.plan.network, @row)
  count = @document.plan.network.baseline_count() - network.baseline_count()
  if count == 0 {
    @notice = :problem("There's nothing to forget: no baseline is at or beyond this row.")
    return
  }

  @ask(:forget, count, network)
}

// Asks about a change that begins at the selected row.
fn App.ask(edit self, topic: Topic, count: Size, take network: Network) {
  name: Text = @document.plan.network.rows[@row].name
  @dialog = :question(Question { topic, name, count, network: Frozen.of(network) })
}

// Makes the change that the open question asks about.
pub fn App.confirm(edit self) {
  :question(question) = @dialog.take() else return
  @set_network(question.network.value)
  done = match question.topic {
    :delete(_) => "Deleted {question.count.with_noun("row", "rows")}"
    :keep(_) => "Kept {question.count.with_noun("baseline", "baselines")}"
    :forget => "Forgot {question.count.with_noun("baseline", "baselines")}"
  }

  @notice = :news("{done}. Press u to undo.")
}

pub fn App.delete_item(edit self) {
  plan = @document.plan
  deleted = plan.stock.items.get(@row) else return

  // allow(slow-guard): this compares every pair of items, once for each deletion. The usual stock
  // has 17, and there are only 1,073 splitters that it could list.
  stock = Stock { items: plan.stock.items.filter(item => item.splitter != deleted.splitter) }
  @notice = :news("Deleted {deleted.splitter} from the stock. Press u to undo.")
  @document.change(Plan { ..plan.value, stock })
}

pub fn App.undo(edit self) {
  @notice = if @document.undo() { :news("Undone.") } else { :problem("There's nothing to undo.") }
}

pub fn App.redo(edit self) {
  @notice = if @document.redo() { :news("Redone.") } else { :problem("There's nothing to redo.") }
}
