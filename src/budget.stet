// The optical budget: what's launched, what cables lose, and what a receiver needs.
import ./decibels { Dbm, Loss, MicroDb, micro }
import ./network { Cable }

// The defaults are those of class B+ GPON at 1490 nm.
pub data Budget {
  launch: Dbm = 3,
  lower_limit: Dbm = -27,
  upper_limit: Dbm = -8,
  margin: Loss = 3,
  loss_per_km: Loss = 0.25,
  splice_loss: Loss = 0.1,
  connector_loss: Loss = 0.3,
  // How far a field reading may be from its expected light and still count as normal.
  tolerance: Loss = 1,
  // The cable that a new home is expected to need.
  drop: Cable = Cable { meters: 100, splices: 1, connectors: 2 },
}

pub fn Budget.cable_loss(self, cable: Cable) -> MicroDb {
  // Thousandths of a dB for each kilometer are millionths for each meter.
  @loss_per_km.units * cable.meters
    + micro(@splice_loss) * cable.splices
    + micro(@connector_loss) * cable.connectors
}

// The least and the most light that a home may get, once the margin is taken off each side.
pub fn Budget.floor(self) -> MicroDb { micro(@lower_limit) + micro(@margin) }
pub fn Budget.ceiling(self) -> MicroDb { micro(@upper_limit) - micro(@margin) }

// How far this light is from failing, either way. It's negative if it fails.
pub fn Budget.spare(self, light: MicroDb) -> MicroDb {
  claim (result >= 0) == @accepts(light)

  min(light - @floor(), @ceiling() - light)
}

pub type Verdict = passes | too_dim | too_bright

pub fn Budget.verdict(self, light: MicroDb) -> Verdict {
  claim (result is :passes) == @accepts(light)

  // Whatever the margin, a home that passes has light that its receiver can use.
  claim if result is :passes {
    @lower_limit.units * 1000 <= light <= @upper_limit.units * 1000
  }

  if light < @floor() { :too_dim } else if light > @ceiling() { :too_bright } else { :passes }
}

// The light stays within the receiver's limits if it drifts either way by the margin.
pub spec fn Budget.accepts(self, light: Int) -> Bool {
  light - @margin.units * 1000 >= @lower_limit.units * 1000
    and light + @margin.units * 1000 <= @upper_limit.units * 1000
}

test "a home passes exactly at either limit with its margin, and fails just beyond" {
  budget = Budget {}
  expect budget.verdict(micro(each(-24, -17, -11))) == :passes
  expect budget.verdict(micro(-24) - 1) == :too_dim
  expect budget.verdict(micro(-11) + 1) == :too_bright
}

test "nothing passes if the margins overlap" (light: i32) {
  expect Budget { margin: 10 }.verdict(light) != :passes
}

test "a cable loses light in its fiber, its splices and its connectors" {
  expect Budget {}.cable_loss(Cable { meters: 2001, splices: 3, connectors: 2 }) == 1_400_250
}
