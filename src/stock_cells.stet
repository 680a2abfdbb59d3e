// The cells of the stock list, as text.
import ./decibels { Db, Loss, typed_text }
import ./parts { Leg, Splitter }
import ./stock { Item, Stock, least_loss, least_loss_message }
import ./typed { Invalid }

pub table StockField | heading: Str | hint: Str {
  count              | "In stock"   | "How many the plan may use, with those in the table. Blank is any number."
  main_loss          | "Main dB"    | "The datasheet's loss to the larger share, or to each equal output."
  tap_loss           | "Tap dB"     | "The datasheet's loss to the smaller share."
}

pub fn text(item: Item, field: StockField) -> Text {
  match field {
    :count => if item.count is some(count) { "{count}" } else { "any" }
    :main_loss => typed_text(item.main_loss)
    :tap_loss => if item.splitter is :even(_) { "" } else { typed_text(item.tap_loss) }
  }
}

pub fn with_text(stock: Stock, at: Size, field: StockField, entry: Str) -> Stock {
  var items = stock.items
  match field {
    :count => items[at].count = read_count(entry)
    :main_loss => items[at].main_loss = read_loss(items[at].splitter, :main, entry)
    :tap_loss if items[at].splitter is :even(_) => fail Invalid {
      message: "An even splitter has no tap leg.",
    }
    :tap_loss => items[at].tap_loss = read_loss(items[at].splitter, :tap, entry)
  }

  Stock { items }
}

fn read_loss(splitter: Splitter, leg: Leg, entry: Str) -> Loss {
  if Db.read(entry) is some(number) and number < least_loss(splitter, leg) {
    fail Invalid { message: least_loss_message(splitter, leg) }
  }

  typed.loss(entry)
}

fn read_count(entry: Str) -> Size? {
  if entry == "" or entry == "any" { return none }
  if entry.to_int() is some(number) and Size.of(number) is some(count) { return count }
  fail Invalid { message: "Enter a whole number from 0 up, or leave it blank for any number." }
}

pub const new_item_hint = "An even splitter like 1:12, or an uneven one like 35/65."

// Adds a splitter at the end of the list, with typical losses.
pub fn with_new_item(stock: Stock, entry: Str) -> Stock {
  splitter = Splitter.read(entry)
    else fail Invalid { message: "That isn't a ratio like 1:12 or 35/65." }
  item = Item.typical(splitter)
  if stock.find(splitter) is not none {
    fail Invalid { message: "{item.splitter} is already listed." }
  }

  Stock { items: stock.items + [item] }
}
