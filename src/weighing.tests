test "a weight goes to the nearest step, and a half goes up" {
  expect in_steps(154, 128, 10) == 150
  expect in_steps(137, 114, 10) == 140
  expect in_steps(95, 79, 10) == 100
  expect in_steps(630, 525, 10) == 630
  expect in_steps(154, 128, 1) == 154

  // An odd step has no halfway in whole grams.
  expect in_steps(112, 94, 25) == 100
  expect in_steps(113, 94, 25) == 125
}

test "a weight goes to the step above only if the nearest wouldn't make the piece" {
  expect in_steps(154, 150, 10) == 150
  expect in_steps(154, 151, 10) == 160
  expect in_steps(150, 150, 10) == 150
  expect in_steps(154, 128, 1000) == 1000
  expect in_steps(1, 1, 3) == 3
}
