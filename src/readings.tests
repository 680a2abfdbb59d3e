fn judged(reading: Reading, expected: MicroDb) -> Comparison? {
  compare(Budget {}, try shortfall(Budget {}, reading, expected))
}

test "a reading is normal until it's off by more than the tolerance" {
  expect judged(:dbm(each(-21, -20, -19)), micro(-20)) == :normal
  expect judged(:dbm(-21.001), micro(-20)) == :weak
  expect judged(:dbm(-18.999), micro(-20)) == :strong
}

test "darkness is weak only where there should be light to see" {
  expect judged(:dark, micro(-27)) == :weak
  expect judged(:dark, micro(-27.001)) is none
}
