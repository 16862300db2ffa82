const bar = Shrinkage { trimming_percent: 5, fired_percent: 20 }

test "working back divides by what's left, and doesn't just add the percentage" {
  expect bar.resize(100_000, :fired, :wet) == 125_000
  expect bar.resize(100_000, :fired, :trimming) == 118_750
  expect bar.resize(100_000, :wet, :trimming) == 95_000
  expect bar.resize(100_000, :wet, :fired) == 80_000
}

test "height shrinks as width does, unless it was measured too" {
  taller = Shrinkage { trimming_percent: 6, fired_percent: 22 }
  expect Clay { name: "a", shrinkage: bar }.upward() == bar

  clay = Clay { name: "a", shrinkage: bar, height_shrinkage: taller }
  expect clay.upward() == taller and clay.across() == bar
}
