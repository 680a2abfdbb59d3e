// Amounts of light. People type them to a thousandth of a dB, and sums are kept in millionths, so
// that a meter of fiber loses a whole number and nothing is rounded until it's shown.

pub type Db = Decimal(3)
type Rounded = Decimal(2)

// These ranges are far beyond any real equipment. They keep the sums from overflowing.
pub type Loss = Db where 0 <= it <= 100
pub type Dbm = Db where -100 <= it <= 100

pub type MicroDb = Int

// Light that's saved as exactly as it's summed. Edits can move it far outside what a meter shows,
// so its range is only what keeps the sums from overflowing.
pub type ExactDb = Decimal(6)
pub type ExactDbm = ExactDb where -100_000_000_000 <= it <= 100_000_000_000

pub const hundredth: MicroDb = 10_000

pub fn micro(amount: Dbm) -> MicroDb { amount.units * 1000 }

// Shows two places. It rounds down, so that a home that just fails never shows zero to spare.
pub fn text(amount: MicroDb) -> Text { Rounded.units(amount.floor_div(hundredth)).text() }

expect text(micro(-24.5)) == "-24.50" and text(9_999) == "0.00" and text(-1) == "-0.01"

// Shows a number as a person would type it.
pub fn typed_text(amount: Dbm) -> Text { amount.text().without_trailing_zeros() }
