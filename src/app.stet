// The state of the interface, and what the planner can do to it. There's no input or output here.
import cores
import unicode
import ./advice
import ./baselines
import ./budget_cells { Figure }
import ./document { Document }
import ./edits { Obstacle }
import ./light { Summary }
import ./network { Cable, Network, Refusal }
import ./plan { Plan }
import ./row_cells { Field }
import ./stock { Stock }
import ./stock_cells { StockField }
import ./typed

pub type Notice = news(Text) | problem(Text)

pub table Page | title: Str {
  network      | "Network"
  suspects     | "Suspects"
  stock        | "Stock"
  budget       | "Budget"
}

// The plan as it would be with the suggested splitters. `changed` has the rows that differ.
pub data Proposal { plan: Frozen<Plan>, changed: List<Size>, summary: Summary, is_cut_short: Bool }

// What would be left if the row with this name were deleted.
pub data Deletion { name: Text, includes_branches: Bool, remaining: Frozen<Network> }

// The network as it would be with `count` readings kept as baselines, from the row with this name
// on.
pub data Keeping { name: Text, count: Size, weak: Size, network: Frozen<Network> }

// The same, with `count` baselines forgotten.
pub data Forgetting { name: Text, count: Size, network: Frozen<Network> }

pub type Dialog =
  | help
  | proposal(Proposal)
  | deletion(Deletion)
  | keeping(Keeping)
  | forgetting(Forgetting)

pub data App {
  document: Document,
  page: Page = :network,
  row: Size = 0,
  column: Size = 0,
  // The row and column at which each page was left.
  cursors: Map<Page, (Size, Size)> = Map(),
  // Which screenful of the selected finding's explanation is shown.
  screenful: Size = 0,
  // What's being typed into the current cell.
  entry: Text? = none,
  notice: Notice? = none,
  dialog: Dialog? = none,
  // Why the last save failed, until one succeeds.
  save_failure: Text? = none,
}

pub fn App.new(take plan: Plan) -> App { App { document: Document.new(plan) } }

// The cursor stays where it is while something's being typed.
pub fn App.move_to(edit self, row: Size) {
  if @entry is none { @row = row }
}

pub fn App.turn_pages(edit self, count: Int) {
  @open_page(Page.all[(Int(@page) + count).floor_mod(Page.all.size)])
}

fn App.open_page(edit self, page: Page) {
  @cursors[@page] = (@row, @column)
  (@row, @column) = @cursors.get(page) else (0, 0)
  @page = page
  @screenful = 0
}

pub fn App.go_to_row(edit self, row: Size) {
  @open_page(:network)
  @row = row
}

pub data Cell { label: Text, hint: Text, text: Text }

pub fn App.column_count(self) -> Size {
  match @page {
    :network => Field.all.size
    :stock => StockField.all.size
    :suspects | :budget => 1
  }
}

// Returns none if there's nothing here to edit.
pub fn App.current_cell(self) -> Cell? {
  plan = @document.plan
  match @page {
    :network => {
      (row, field) = (try plan.network.rows.get(@row), Field.all[@column])
      Cell {
        label: "{field.label} of {row.name}",
        hint: field.hint,
        text: row_cells.text(row, field),
      }
    }
    :suspects => none
    :stock => {
      item = plan.stock.items.get(@row)
        else return Cell { label: "New splitter", hint: stock_cells.new_item_hint, text: "" }

      field = StockField.all[@column]
      Cell {
        label: "{item.splitter}, {field.heading}",
        hint: field.hint,
        text: stock_cells.text(item, field),
      }
    }
    :budget => {
      figure = Figure.all[@row]
      Cell { label: figure.label, hint: figure.hint, text: budget_cells.text(plan.budget, figure) }
    }
  }
}

// Starts with this text, or else with what the cell holds.
pub fn App.begin_entry(edit self, start: Str?) {
  cell = @current_cell() else return
  @entry = start else cell.text
}

// An entry that's refused stays open, to be corrected.
pub fn App.submit_entry(edit self) {
  claim if @entry is not none { identical(@document, old @document) }

  entry: Text = unicode.trim(@entry else return)
  @set_cell(entry) catch e {
    @notice = :problem(match e {
      typed.Invalid(invalid) => invalid.message
      Refusal(refusal) => refusal.message()
    })

    return
  }

  @entry = none
}

fn App.set_cell(edit self, entry: Str) {
  plan = @document.plan
  match @page {
    :network => @set_row_cell(entry)
    :suspects => panic("the suspects have no cells to edit")
    :stock => {
      stock = if @row < plan.stock.items.size {
        stock_cells.with_text(plan.stock, @row, StockField.all[@column], entry)
      } else {
        stock_cells.with_new_item(plan.stock, entry)
      }

      @document.change(Plan { ..plan.value, stock })
    }
    :budget => {
      budget = budget_cells.with_text(plan.budget, Figure.all[@row], entry)
      @document.change(Plan { ..plan.value, budget })
    }
  }
}

fn App.set_row_cell(edit self, entry: Str) {
  plan = @document.plan
  changed = row_cells.with_text(plan.network.rows[@row], Field.all[@column], entry)
  @set_network(baselines.follow_road(plan.value, edits.replace_row(plan.network, @row, changed)))
  @select(changed.name)
}

pub type Reshape = add_home | add_joint | add_olt | insert | delete | delete_with_branches

// A deletion is only offered here, and waits for `confirm_deletion`.
pub fn App.reshape(edit self, how: Reshape) {
  claim if App.try_reshape failed _ { identical(@document, old @document) }
  claim @document.plan.network.rows.size >= old @document.plan.network.rows.size

  @try_reshape(how) catch e {
    @notice = :problem(match e {
      Obstacle(obstacle) => obstacle.message()
      Refusal(refusal) => refusal.message()
    })
  }
}

fn App.try_reshape(edit self, how: Reshape) {
  plan = @document.plan
  network = plan.network
  if network.rows.is_empty() and how is not :add_olt {
    @notice = :problem("The table is empty. Press o to add an OLT.")
    return
  }

  name = edits.fresh_name(network, name_stem(how))
  edited = match how {
    :add_home => edits.add_branch(network, @row, name, :home, plan.budget.drop)
    :add_joint => edits.add_branch(network, @row, name, :joint, Cable {})
    :add_olt => edits.add_olt(network, name)
    :insert => edits.insert_joint(network, @row, name)
    :delete => edits.remove_row(network, @row)
    :delete_with_branches => edits.remove_with_branches(network, @row)
  }

  reshaped = baselines.follow_road(plan.value, edited)
  if reshaped.rows.size < network.rows.size {
    @dialog = :deletion(Deletion {
      name: network.rows[@row].name,
      includes_branches: how is :delete_with_branches,
      remaining: Frozen.of(reshaped),
    })
  } else {
    @set_network(reshaped)
    @select(name)
  }
}

pub fn App.confirm_deletion(edit self) {
  :deletion(deletion) = @dialog.take() else return
  deleted = @document.plan.network.rows.size - deletion.remaining.rows.size
  @set_network(deletion.remaining.value)
  @notice = :news("Deleted {deleted.with_noun("row", "rows")}. Press u to undo.")
}

// What a new row is called until it's renamed.
table name_stem(how: Reshape) -> Str {
  :add_home => "Home"
  :add_olt  => "OLT"
  else      => "Pole"
}

fn App.set_network(edit self, take network: Network) {
  plan = @document.plan
  @document.change(Plan { network, budget: plan.budget, stock: plan.stock })
}

fn App.select(edit self, name: Str) {
  @row = @document.plan.network.find(name) else panic("the row was just put there")
}

// A signal came before the search had finished.
pub data Interrupted {}

pub fn App.suggest(edit self) {
  claim identical(@document, old @document)

  // What's offered is the advice on this plan, and the planner is told if that was cut short.
  claim fails or any advice.advise(asked) returned answer {
    identical(asked, @document.plan.value)
      and if answer.suggestion is some(network) {
        @dialog is :proposal(offer)
          and identical(offer.plan.value, Plan { ..asked, network })
          and offer.is_cut_short == answer.is_cut_short
      } else {
        (@notice == :problem(cut_short_notice)) == answer.is_cut_short
      }
  }

  // With nothing to offer, it reports a problem unless every home passes.
  claim if succeeds and @dialog is none {
    @notice is :problem(_) or @document.survey.summary.passing == @document.survey.summary.homes
  }

  // A signal is noticed only during a wait, so this waits while another thread searches.
  plan = @document.plan
  answer = cores.compute(() => advice.advise(plan.value)) else fail Interrupted {}
  network = answer.suggestion else {
    @notice = @why_no_suggestion(answer.is_cut_short)
    return
  }

  suggested = Plan { network, budget: plan.budget, stock: plan.stock }
  summary = suggested.survey().summary
  @dialog = :proposal(Proposal {
    plan: Frozen.of(suggested),
    changed: changed_rows(plan.network, network),
    summary,
    is_cut_short: answer.is_cut_short,
  })
}

// The planner takes a suggestion on this list, so it mustn't leave out a change.
fn changed_rows(before: Network, after: Network) -> List<Size> {
  require before.rows.size == after.rows.size
  claim every at, row in after.rows { result.has(at) == (row.part != before.rows[at].part) }

  var changed = List<Size>()
  for at, row in after.rows {
    if row.part != before.rows[at].part { changed.push(at) }
  }

  changed
}

const cut_short_notice = "The search was cut short before it found anything better."

fn App.why_no_suggestion(self, is_cut_short: Bool) -> Notice {
  (plan, summary) = (@document.plan, @document.survey.summary)
  if is_cut_short {
    :problem(cut_short_notice)
  } else if not plan.stock.has_all(plan.network.parts()) {
    :problem("The stock can't fill the table without harming a home. See the Stock page.")
  } else if summary.failing_on_paper > 0 {
    :problem("No choice from stock lets every home pass, and none was found that helps.")
  } else if summary.passing != summary.homes {
    failing = (summary.homes - summary.passing).with_noun("home fails", "homes fail")
    :problem("No change to suggest on paper, but {failing} on a reading or baseline.")
  } else {
    :news("No change to suggest. The splitters in the table do well.")
  }
}

pub fn App.take_proposal(edit self) {
  // The plan becomes the one that was offered, with the expected light moved to suit.
  claim if old @dialog is :proposal(offer) {
    if baselines.follow_road(old @document.plan.value, offer.plan.network) returns network {
      @document.plan.value == Plan { ..offer.plan.value, network }
    } else {
      identical(@document, old @document)
    }
  }

  :proposal(proposal) = @dialog.take() else return
  network = baselines.follow_road(@document.plan.value, proposal.plan.network) catch refusal {
    @notice = :problem(refusal.message())
    return
  }

  @document.change(Plan { ..proposal.plan.value, network })
  @notice =
    :news("Changed {proposal.changed.size.with_noun("splitter", "splitters")}. Press u to undo.")
}

pub fn App.clear_readings(edit self) {
  @set_network(edits.without_readings(@document.plan.network))
  @notice = :news("Cleared all readings. Press u to undo.")
}

// The readings are kept only by `confirm_keeping`.
pub fn App.offer_to_keep(edit self) {
  claim identical(@document, old @document)

  plan = @document.plan
  network = baselines.keep(plan.value, @row)
  var count = 0, weak = 0
  for at, row in network.rows {
    if row.reading == plan.network.rows[at].reading { continue }
    count += 1
    if @document.judge(at) is :weak { weak += 1 }
  }

  if count == 0 {
    @notice = :problem("There's nothing to keep as a baseline at or beyond this row.")
    return
  }

  name = network.rows[@row].name
  @dialog = :keeping(Keeping { name, count, weak, network: Frozen.of(network) })
}

pub fn App.confirm_keeping(edit self) {
  :keeping(keeping) = @dialog.take() else return
  @set_network(keeping.network.value)
  @notice = :news("Kept {keeping.count.with_noun("baseline", "baselines")}. Press u to undo.")
}

// The baselines are forgotten only by `confirm_forgetting`.
pub fn App.offer_to_forget(edit self) {
  claim identical(@document, old @document)

  network = baselines.forget(@document.plan.network, @row)
  count = @document.plan.network.baseline_count() - network.baseline_count()
  if count == 0 {
    @notice = :problem("There's nothing to forget: no baseline is at or beyond this row.")
    return
  }

  name = network.rows[@row].name
  @dialog = :forgetting(Forgetting { name, count, network: Frozen.of(network) })
}

pub fn App.confirm_forgetting(edit self) {
  :forgetting(forgetting) = @dialog.take() else return
  @set_network(forgetting.network.value)
  @notice = :news("Forgot {forgetting.count.with_noun("baseline", "baselines")}. Press u to undo.")
}

pub fn App.delete_item(edit self) {
  plan = @document.plan
  deleted = plan.stock.items.get(@row) else return
  stock = Stock { items: plan.stock.items.filter(item => item.splitter != deleted.splitter) }
  @notice = :news("Deleted {deleted.splitter} from the stock. Press u to undo.")
  @document.change(Plan { ..plan.value, stock })
}

pub fn App.undo(edit self) {
  @notice = if @document.undo() { :news("Undone.") } else { :problem("There's nothing to undo.") }
}

pub fn App.redo(edit self) {
  @notice = if @document.redo() { :news("Redone.") } else { :problem("There's nothing to redo.") }
}
