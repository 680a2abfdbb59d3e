fn losses(stock: Stock, splitter: Splitter) -> (MicroDb, MicroDb) {
  (stock.loss(:splitter(splitter), :tap), stock.loss(:splitter(splitter), :main))
}

test "the common splitters have typical losses" {
  expect losses(Stock.common(), :uneven(10)) == (micro(10.2), micro(0.66))
  expect losses(Stock.common(), :uneven(50)) == (micro(3.21), micro(3.21))
  expect losses(Stock.common(), :even(8)) == (micro(10.33), micro(10.33))
  expect Stock.common().loss(each(Part.olt, Part.joint), :main) == 0
}

test "a datasheet's losses are used, whichever way round the splitter is fitted" {
  stock = Stock { items: [Item { splitter: :uneven(10), main_loss: 0.6, tap_loss: 11 }] }
  expect losses(stock, :uneven(10)) == (micro(11), micro(0.6))
  expect losses(stock, :uneven(90)) == (micro(0.6), micro(11))
}

test "a splitter that isn't listed never gives out more light than it gets" (splitter: Splitter) {
  (tap, main) = losses(Stock { items: [] }, splitter)
  share = (10.0).pow(F64(-main) / 1e7)
  expect match splitter {
    :even(ways) => share * F64(ways) < 1.0
    :uneven(_) => share + (10.0).pow(F64(-tap) / 1e7) < 1.0
  }
}

test "a splitter counts against the same stock whichever way round it's fitted" {
  stock = Stock { items: [Item { ..Item.typical(:uneven(10)), count: 2 }] }
  (tap, swapped) = (Part.splitter(:uneven(10)), Part.splitter(:uneven(90)))
  expect stock.has_all([Part.olt, tap, swapped, Part.home])
  expect not stock.has_all([tap, swapped, tap])
  expect not stock.has_all([Part.splitter(:even(8))])
}

// What a perfect splitter would lose on the way to this share, in dB.
fn ideal_loss(share: F64) -> F64 { -10.0 * share.log10() }

test "every typical loss is what its share costs, and a small excess" {
  unlisted = Stock { items: [] }
  for percent in 1..=99 {
    (tap, _) = losses(unlisted, :uneven(percent))
    expect (F64(tap) / 1e6 - ideal_loss(F64(percent) / 100.0) - 0.2).abs() <= 0.005
  }

  for ways in 2..=1024 {
    (_, main) = losses(unlisted, :even(ways))
    excess = 0.1 + 0.4 * F64(ways).log2()
    expect (F64(main) / 1e6 - ideal_loss(1.0 / F64(ways)) - excess).abs() <= 0.005
  }
}
