import ./plan { Plan }
import ./stock_cells { StockField }

fn losses(stock: Stock, splitter: Splitter) -> (MicroDb, MicroDb) {
  (stock.loss(:splitter(splitter), :tap), stock.loss(:splitter(splitter), :main))
}

test "the common splitters have typical losses" {
  expect losses(Stock.common(), :uneven(10)) == (micro(10.2), micro(0.66))
  expect losses(Stock.common(), :uneven(50)) == (micro(3.21), micro(3.21))
  expect losses(Stock.common(), :even(8)) == (micro(10.33), micro(10.33))
  expect Stock.common().loss(each(Part.olt, Part.joint), :main) == 0
}

test "a datasheet's losses are used, whichever way round the splitter is fitted" {
  stock = Stock { items: [Item { splitter: :uneven(10), main_loss: 0.6, tap_loss: 11 }] }
  expect losses(stock, :uneven(10)) == (micro(11), micro(0.6))
  expect losses(stock, :uneven(90)) == (micro(0.6), micro(11))
}

test "a splitter that isn't listed never gives out more light than it gets" (splitter: Splitter) {
  (tap, main) = losses(Stock { items: [] }, splitter)
  share = (10.0).pow(F64(-main) / 1e7)
  expect match splitter {
    :even(ways) => share * F64(ways) < 1.0
    :uneven(_) => share + (10.0).pow(F64(-tap) / 1e7) < 1.0
  }
}

test "a splitter counts against the same stock whichever way round it's fitted" {
  stock = Stock { items: [Item { ..Item.typical(:uneven(10)), count: 2 }] }
  (tap, swapped) = (Part.splitter(:uneven(10)), Part.splitter(:uneven(90)))
  expect stock.has_all([Part.olt, tap, swapped, Part.home])
  expect not stock.has_all([tap, swapped, tap])
  expect not stock.has_all([Part.splitter(:even(8))])
}

// What a perfect splitter would lose on the way to this share, in dB.
fn ideal_loss(share: F64) -> F64 { -10.0 * share.log10() }

test "every typical loss is what its share costs, and a small excess" {
  unlisted = Stock { items: [] }
  for percent in 1..=99 {
    (tap, _) = losses(unlisted, :uneven(percent))
    expect (F64(tap) / 1e6 - ideal_loss(F64(percent) / 100.0) - 0.2).abs() <= 0.005
  }

  for ways in 2..=1024 {
    (_, main) = losses(unlisted, :even(ways))
    excess = 0.1 + 0.4 * F64(ways).log2()
    expect (F64(main) / 1e6 - ideal_loss(1.0 / F64(ways)) - excess).abs() <= 0.005
  }
}

// The stock of just this splitter, once one of its losses is typed in, if that's accepted.
fn typed_in(splitter: Splitter, leg: Leg, loss: Db) -> Stock? {
  field: StockField = if leg is :tap { :tap_loss } else { :main_loss }
  stock_cells.with_text(Stock { items: [Item.typical(splitter)] }, 0, field, loss.text()) catch _ {
    return none
  }
}

// The same, from a file.
fn opened(splitter: Splitter, leg: Leg, loss: Db) -> Stock? {
  usual = Item.typical(splitter)
  main: Db = if leg is :main { loss } else { usual.main_loss }
  tap: Db = if leg is :tap { loss } else { usual.tap_loss }
  item = "\"splitter\": \"{splitter}\", \"main_loss\": {main}, \"tap_loss\": {tap}"
  Plan.from_json(`{"rows": [], "stock": {"items": [{` + item + "}]}}").stock catch _ { return none }
}

// Tries no loss, and those on either side of the least. Each is judged by the light that it would
// let through, which may be 1 dB more than the output's share.
fn expect_limit(splitter: Splitter, leg: Leg, share: F64) {
  near = ((ideal_loss(share) - 1.0) * 1000.0).round().to_int() else panic("it's under 31 dB")
  for thousandths in [0, near - 1, near, near + 1] {
    through = (10.0).pow(F64(-thousandths - 1000) / 1e4)
    is_possible = thousandths >= 0 and through / share < 1.0 + 1e-12
    typed = typed_in(splitter, leg, Db.units(thousandths))
    expect (typed is not none) == is_possible
    expect opened(splitter, leg, Db.units(thousandths)) == typed
  }
}

test "every output of every splitter refuses just the impossible losses, typed or in a file" {
  for ways in 2..=1024 { expect_limit(:even(ways), :main, 1.0 / F64(ways)) }
  for percent in 1..=50 {
    expect_limit(:uneven(percent), :tap, F64(percent) / 100.0)
    expect_limit(:uneven(percent), :main, F64(100 - percent) / 100.0)
  }
}
