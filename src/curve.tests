type Level = Int where -6 <= it <= 6

// A home of sorts: it's worth something in one window, and allowed only in another.
data Sample { rewarded: (Level, Level), worth: u8, allowed: (Level, Level), loss: Level }

fn Sample.curve(self) -> Curve {
  Curve.reward(Window { low: @rewarded.0, high: @rewarded.1 }, @worth)
    .plus(Curve.only(Window { low: @allowed.0, high: @allowed.1 }))
    .before_loss(@loss)
}

fn Sample.score(self, level: Int) -> Int? {
  if not @allowed.0 <= level - @loss <= @allowed.1 { return none }
  if @rewarded.0 <= level - @loss <= @rewarded.1 { Int(@worth) } else { 0 }
}

test "curves add up, and give the best of several, at every level" (samples: [Sample; 3]) {
  var sum = Curve.reward(no_light, 0), best = Curve.only(no_light)
  for sample in samples {
    sum = sum.plus(sample.curve())
    best = best.best_of(sample.curve())
  }

  for level in -14..=14 {
    scores = samples.filter_map(sample => sample.score(level))
    expect best.at(level) == scores.max()
    expect sum.at(level) == if scores.size == samples.size { some(scores.sum()) } else { none }
  }

  for at in 1..best.steps.size { expect best.steps[at].score != best.steps[at - 1].score }
}
