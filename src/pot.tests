import ./clay { Shrinkage }
import ./profile { Point }

fn cylinder(radius: Microns, height: Microns) -> Profile {
  Profile { points: [Point { radius, height: 0 }, Point { radius, height }] }
}

// When it's wet, this is 110 mm wide and high, with a hollow that's 100 mm wide and deep.
fn beaker() -> Pot {
  Pot {
    clay: Clay { name: "a", shrinkage: Shrinkage { trimming_percent: 10, fired_percent: 20 } },
    rib: cylinder(50_000, 100_000),
    trimmed: cylinder(49_500, 99_000),
  }
}

test "a pot holds what's left after shrinkage, glaze and headroom" {
  expect beaker().capacity(0, 0) == 402_124        // pi × 40² × 80
  expect beaker().capacity(1000, 0) == 377_491     // pi × 39² × 79
  expect beaker().capacity(1000, 9000) == 334_485  // pi × 39² × 70
  expect beaker().capacity(1000, 90_000) == 0
  expect beaker().capacity(40_000, 0) == 0
}

test "the clay is weighed wet, with the waste on top" {
  // pi × (55² × 110 - 50² × 100) is 259.97 ml, which weighs 493.9 g.
  expect beaker().grams(0) == 494
  expect beaker().grams(2000) == 593
}
