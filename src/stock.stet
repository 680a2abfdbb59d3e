// The splitters that a plan may use, and what each one loses.
import ./decibels { Db, Loss, MicroDb, micro }
import ./parts { Leg, Part, Percent, Splitter, Ways }

// An uneven splitter is listed with its smaller share first. An even one has no use for `tap_loss`.
pub data Item {
  splitter: Splitter,
  // How many the plan may use, including those in the table. None means any number.
  count: Size? = none,
  main_loss: Loss,
  tap_loss: Loss = 0,
} where splitter == listed_as(splitter), "must list the smaller share first, as in 10/90"

pub data Stock { items: List<Item> }
  where items.all(item => items.count(other => other.splitter == item.splitter) == 1),
    "lists a splitter twice"

// A 90/10 is a 10/90 with its legs swapped, so they're the same item.
pub fn listed_as(splitter: Splitter) -> Splitter {
  if splitter is :uneven(percent) and percent > 50 { splitter.swapped() } else { splitter }
}

// A splitter typically loses all but its share of the light, and a little more. These lists start
// at 1:2 and at 1%.
const even_losses: List<Loss> = List.filled_by(1023, at => even_loss(F64(at + 2)))

const uneven_losses: List<Loss> =
  List.filled_by(99, at => loss_of(F64(at + 1) / 100.0, excess: 0.2))

pub fn Item.typical(splitter: Splitter) -> Item {
  listed = listed_as(splitter)
  match listed {
    :even(ways) => Item { splitter: listed, main_loss: even_losses[ways - 2] }
    :uneven(percent) => Item {
      splitter: listed,
      main_loss: uneven_losses[99 - percent],
      tap_loss: uneven_losses[percent - 1],
    }
  }
}

fn even_loss(ways: F64) -> Loss { loss_of(1.0 / ways, excess: 0.1 + 0.4 * ways.log2()) }

fn loss_of(share: F64, excess: F64) -> Loss {
  hundredths = ((excess - 10.0 * share.log10()) * 100.0).round().to_int(0, 10_000)
    else panic("no splitter loses 100 dB")
  Db.units(hundredths * 10)
}

// The least that an output may be said to lose. These lists also start at 1:2 and at 1%.
const least_even_losses: List<Loss> = List.filled_by(1023, at => least_loss_of(F64(at + 2)))
const least_uneven_losses: List<Loss> = List.filled_by(99, at => least_loss_of(100.0 / F64(at + 1)))

// 1 dB less than it costs to get one part in this many of the light, rounded up.
fn least_loss_of(one_in: F64) -> Loss {
  thousandths =
    (10_000.0 * one_in.log10()).ceil().to_int(0, 100_000) else panic("no splitter loses 100 dB")
  Db.units(max(thousandths - 1000, 0))
}

pub fn least_loss(splitter: Splitter, leg: Leg) -> Loss {
  match splitter {
    :even(ways) => least_even_losses[ways - 2]
    :uneven(percent) => least_uneven_losses[if leg is :tap { percent - 1 } else { 99 - percent }]
  }
}

pub fn least_loss_message(splitter: Splitter, leg: Leg) -> Text {
  least = decibels.typed_text(least_loss(splitter, leg))
  "The {leg} loss of {splitter} must be at least {least} dB."
}

// Returns a leg that's said to lose less than it could.
pub fn Item.impossible_leg(self) -> Leg? {
  if @main_loss < least_loss(@splitter, :main) { return :main }
  if @splitter is :uneven(_) and @tap_loss < least_loss(@splitter, :tap) { return :tap }
  none
}

const common_taps: List<Percent> = [1, 2, 3, 5, 10, 15, 20, 25, 30, 40, 50]
const common_ways: List<Ways> = [2, 4, 8, 16, 32, 64]

pub fn Stock.common() -> Stock {
  taps = common_taps.map(percent => Item.typical(:uneven(percent)))
  Stock { items: taps + common_ways.map(ways => Item.typical(:even(ways))) }
}

pub fn Stock.find(self, splitter: Splitter) -> Size? {
  listed = listed_as(splitter)
  @items.find_where(item => item.splitter == listed)
}

// What a part loses between its input and an output on this leg. A splitter that isn't listed has
// its typical loss.
pub fn Stock.loss(self, part: Part, leg: Leg) -> MicroDb {
  claim result == 1000 * @datasheet_loss(part, leg).units

  :splitter(splitter) = part else return 0
  item = if @find(splitter) is some(at) { @items[at] } else { Item.typical(splitter) }
  if splitter is :even(_) { return micro(item.main_loss) }
  is_swapped = item.splitter != splitter
  micro(if (leg is :tap) != is_swapped { item.tap_loss } else { item.main_loss })
}

// Goes by the share of the light that an output gets, as a planner would. It calls none of the code
// that finds an item or turns it round, so that a slip there can't change both.
pub spec fn Stock.datasheet_loss(self, part: Part, leg: Leg) -> Loss {
  :splitter(splitter) = part else return 0
  listed = @items.first_where(item => is_same_model(item.splitter, splitter))
  match splitter {
    :even(ways) => listed?.main_loss else even_losses[ways - 2]
    :uneven(percent) => {
      share = if leg is :tap { percent } else { 100 - percent }
      item = listed else return uneven_losses[share - 1]
      if share < 50 or (share == 50 and leg is :tap) { item.tap_loss } else { item.main_loss }
    }
  }
}

// One could be fitted in place of the other, perhaps the other way round.
pub spec fn is_same_model(one: Splitter, other: Splitter) -> Bool {
  one == other or (one is :uneven(percent) and other is :uneven(rest) and percent + rest == 100)
}

// Counts the splitters among these parts, as the stock lists them.
pub fn tally(parts: [Part]) -> Map<Splitter, Int> {
  claim every splitter: Splitter {
    (result.get(splitter) else 0)
      == if splitter == listed_as(splitter) { uses_of(parts, splitter) } else { 0 }
  }

  claim every _, count in result { count > 0 }

  var counts = Map<Splitter, Int>()
  for part in parts {
    if part is :splitter(splitter) { counts.increment(listed_as(splitter)) }
  }

  counts
}

// Whether every splitter among these parts is listed, and there are enough of each.
pub fn Stock.has_all(self, parts: [Part]) -> Bool {
  claim result == @covers(parts)

  tally(parts).all((splitter, needed) => {
    @find(splitter) is some(at) and needed <= (@items[at].count else needed)
  })
}

// Each splitter among these parts is listed, and no item is used more often than its count allows.
pub spec fn Stock.covers(self, parts: [Part]) -> Bool {
  (every part in parts {
    if part is :splitter(splitter) {
      any item in @items { is_same_model(item.splitter, splitter) }
    }
  })
    and every item in @items {
      if item.count is some(count) { uses_of(parts, item.splitter) <= count }
    }
}

pub spec fn uses_of(parts: [Part], model: Splitter) -> Int {
  parts.count(part => part is :splitter(splitter) and is_same_model(model, splitter))
}
