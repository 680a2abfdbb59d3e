// Ranges of light, and scores that depend on the light.
import ./decibels { MicroDb }

// A range of light. It's empty if `low` is above `high`.
pub data Window { low: MicroDb, high: MicroDb }

pub const no_light = Window { low: 1 << 60, high: -(1 << 60) }
pub const any_light = Window { low: -(1 << 60), high: 1 << 60 }

pub fn Window.has(self, level: MicroDb) -> Bool { @low <= level <= @high }
pub fn Window.is_empty(self) -> Bool { @low > @high }

pub fn Window.plus(self, amount: MicroDb) -> Window {
  Window { low: @low + amount, high: @high + amount }
}

// Takes this much off each end. A negative amount widens it.
pub fn Window.narrowed_by(self, amount: MicroDb) -> Window {
  Window { low: @low + amount, high: @high - amount }
}

pub fn Window.within(self, other: Window) -> Window {
  Window { low: max(@low, other.low), high: min(@high, other.high) }
}

// The smallest window that covers all of these that aren't empty.
pub fn span_of(windows: [Window]) -> Window {
  var span = no_light
  for window in windows {
    if not window.is_empty() {
      span = Window { low: min(span.low, window.low), high: max(span.high, window.high) }
    }
  }

  span
}

// The score below `end`, from where the step before it ends.
data Step { end: MicroDb, score: Int }

const ruled_out = -1
const last_end = Int.max_value()

// A score for each level of light, except those that are ruled out. More light isn't always better,
// since a home can be too bright.
pub type Curve { steps: List<Step> }

fn Curve.of(window: Window, inside: Int, outside: Int) -> Curve {
  rest = Step { end: last_end, score: outside }
  if window.is_empty() { return Curve { steps: [rest] } }
  Curve {
    steps: [
      Step { end: window.low, score: outside },
      Step { end: window.high + 1, score: inside },
      rest,
    ],
  }
}

// Scores 0 in the window, and rules out the rest.
pub fn Curve.only(window: Window) -> Curve { Curve.of(window, inside: 0, outside: ruled_out) }

// Scores `worth` in the window, and 0 elsewhere.
pub fn Curve.reward(window: Window, worth: Size) -> Curve {
  Curve.of(window, inside: worth, outside: 0)
}

// Returns none if this level is ruled out.
pub fn Curve.at(self, level: MicroDb) -> Size? {
  Size.of(@steps[@steps.partition_point(step => step.end <= level)].score)
}

// The same scores, for light that has yet to suffer this loss.
pub fn Curve.before_loss(take self, loss: MicroDb) -> Curve {
  for at in 0..@steps.size - 1 { @steps[at].end += loss }
  self
}

// A level that either curve rules out is ruled out.
pub fn Curve.plus(self, other: Curve) -> Curve {
  @combined(other, (mine, theirs) => if min(mine, theirs) == ruled_out {
    ruled_out
  } else {
    mine + theirs
  })
}

// The higher score at each level.
pub fn Curve.best_of(self, other: Curve) -> Curve {
  @combined(other, (mine, theirs) => max(mine, theirs))
}

// Neighboring steps that score the same are joined, which is what keeps curves short.
fn Curve.combined(self, other: Curve, combine: fn(Int, Int) -> Int) -> Curve {
  var steps = List<Step>(), at = 0, other_at = 0
  steps.reserve(@steps.size + other.steps.size)
  var open = Step { end: 0, score: combine(@steps[0].score, other.steps[0].score) }
  while open.end != last_end {
    (mine, theirs) = (@steps[at], other.steps[other_at])
    next = Step { end: min(mine.end, theirs.end), score: combine(mine.score, theirs.score) }
    if next.score != open.score { steps.push(open) }
    open = next
    if mine.end == next.end { at += 1 }
    if theirs.end == next.end { other_at += 1 }
  }

  steps.push(open)
  Curve { steps }
}
