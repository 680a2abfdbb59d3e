// The settings of the budget, as text.
import ./budget { Budget }
import ./decibels { typed_text }
import ./typed

pub table Figure  | label: Str               | unit: Str | hint: Str {
  launch          | "Launch power"           | "dBm"     | "What each OLT sends into its cable."
  lower_limit     | "Receiver's lower limit" | "dBm"     | "The least light that a receiver can read."
  upper_limit     | "Receiver's upper limit" | "dBm"     | "Any more light overloads a receiver."
  margin          | "Margin"                 | "dB"      | "How far to stay inside each limit."
  loss_per_km     | "Fiber loss"             | "dB/km"   | "About 0.25 at 1490 nm, 0.35 at 1310 nm."
  splice_loss     | "Splice loss"            | "dB"      | "For each splice."
  connector_loss  | "Connector loss"         | "dB"      | "For each pair of connectors."
  tolerance       | "Reading tolerance"      | "dB"      | "A reading that's any lower is weak."
  drop_meters     | "New home's cable"       | "m"       | "Room is counted for homes on such a cable."
  drop_splices    | "New home's splices"     | ""        | "Splices on that cable."
  drop_connectors | "New home's connectors"  | ""        | "Pairs of connectors on that cable."
}

pub fn text(budget: Budget, figure: Figure) -> Text {
  match figure {
    :launch => typed_text(budget.launch)
    :lower_limit => typed_text(budget.lower_limit)
    :upper_limit => typed_text(budget.upper_limit)
    :margin => typed_text(budget.margin)
    :loss_per_km => typed_text(budget.loss_per_km)
    :splice_loss => typed_text(budget.splice_loss)
    :connector_loss => typed_text(budget.connector_loss)
    :tolerance => typed_text(budget.tolerance)
    :drop_meters => "{budget.drop.meters}"
    :drop_splices => "{budget.drop.splices}"
    :drop_connectors => "{budget.drop.connectors}"
  }
}

pub fn with_text(take budget: Budget, figure: Figure, entry: Str) -> Budget {
  match figure {
    :launch => budget.launch = typed.dbm(entry)
    :lower_limit => budget.lower_limit = typed.dbm(entry)
    :upper_limit => budget.upper_limit = typed.dbm(entry)
    :margin => budget.margin = typed.loss(entry)
    :loss_per_km => budget.loss_per_km = typed.loss(entry)
    :splice_loss => budget.splice_loss = typed.loss(entry)
    :connector_loss => budget.connector_loss = typed.loss(entry)
    :tolerance => budget.tolerance = typed.loss(entry)
    :drop_meters => budget.drop.meters = typed.meters(entry)
    :drop_splices => budget.drop.splices = typed.joint_count(entry)
    :drop_connectors => budget.drop.connectors = typed.joint_count(entry)
  }

  budget
}

test "each cell changes its own figure, and no other" (budget: Budget, changed: Figure) {
  edited = with_text(budget, changed, "7")
  for figure in Figure.all {
    expect text(edited, figure) == if figure == changed { "7" } else { text(budget, figure) }
  }

  expect with_text(edited, changed, text(budget, changed)) == budget
}
