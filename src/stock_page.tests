import ./helpers { example, road }
import ./plan { Plan }

// Moves to a cell of the Stock page.
fn stock_at(plan: Plan, ratio: Str, field: StockField) -> Screen {
  row = plan.stock.items.find_where(item => "{item.splitter}" == ratio)
    else panic("{ratio} isn't in the stock")
  var screen = Screen.new(plan)
  screen.turn_to(:stock)
  screen.press(down.repeat(row) + right.repeat(Int(field)))
  screen
}

fn stock_after(plan: Plan, ratio: Str, field: StockField, entry: Str) -> Screen {
  var screen = stock_at(plan, ratio, field)
  screen.press(entry + "\r")
  screen
}

test "the stock shows what the table needs, and what's short" {
  var screen = road_screen()
  screen.turn_to(:stock)
  expect screen.line("10/90") == "10/90 any 0.66 10.2 1"
  screen.press(down.repeat(4) + "0\r")
  expect screen.line("10/90") == "10/90 0 0.66 10.2 1 short of 1"
  screen.press(backspace + "\r")
  expect screen.line("10/90") == "10/90 any 0.66 10.2 1"
}

test "a datasheet's loss changes the light, until the item is deleted" {
  var screen = road_screen()
  screen.turn_to(:stock)
  screen.press(down.repeat(4) + right + right + "15\r")
  expect screen.line("3 of").ends_with("tightest: A2, 1.12 dB to spare")
  screen.press("d")
  expect screen.line("3 of").ends_with("tightest: B1, 1.54 dB to spare")
  expect screen.line("In the table but").ends_with("typical losses: 10/90")
}

test "a new splitter is listed once, with its smaller share first" {
  var screen = road_screen()
  screen.turn_to(:stock)
  screen.press(end + "65/35\r")
  expect screen.line("35/65") == "35/65 any 2.07 4.76"
  screen.press(end + "35/65\r")
  expect screen.text.contains("35/65 is already listed.")
}

test "a new splitter whose shares don't add up is refused" {
  var screen = Screen.new(example())
  screen.turn_to(:stock)
  screen.press(end + "10/80\r")
  expect screen.text.contains("That isn't a ratio like 1:12 or 35/65.")
}

test "d takes a splitter off the list without asking" {
  var screen = stock_at(example(), "1:8", :count)
  screen.press("d")
  expect screen.text.contains("Deleted 1:8 from the stock. Press u to undo.")
}

test "a loss that no splitter could have is refused, with the least that's allowed" {
  plan = Plan { network: road() }
  tap = stock_after(plan, "10/90", :tap_loss, each("8.999", ".72", "0", "-10.2"))
  expect tap.text.contains("The tap loss of 10/90 must be at least 9 dB.")
  main = stock_after(plan, "1:8", :main_loss, "8")
  expect main.text.contains("The main loss of 1:8 must be at least 8.031 dB.")
  expect tap.app.document.revision == 0 and main.app.document.revision == 0
}

test "a loss that's within 1 dB of what its share costs is accepted" {
  plan = Plan { network: road() }
  expect stock_after(plan, "10/90", :tap_loss, "9").line("10/90") == "10/90 any 0.66 9 1"
  expect stock_after(plan, "1:8", :main_loss, "9").line("1:8") == "1:8 any 9 1"
}

test "a tap loss for an even splitter is refused, and so is a negative count" {
  expect stock_after(example(), "1:8", :tap_loss, "5").text
    .contains("An even splitter has no tap leg.")
  expect stock_after(example(), "1:8", :count, "-1").text
    .contains("Enter a whole number from 0 up, or leave it blank for any number.")
}
