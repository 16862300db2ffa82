import ./clay { Shrinkage }
import ./samples { clay_losing, cylinder, profile_of }

// When it's wet, this is 110 mm wide and high, with a hollow that's 100 mm wide and deep.
fn beaker() -> Pot {
  Pot {
    clay: Clay { name: "a", shrinkage: Shrinkage { trimming_percent: 10, fired_percent: 20 } },
    rib: cylinder(50_000, 100_000),
    trimmed: cylinder(49_500, 99_000),
  }
}

test "a pot holds what's left after shrinkage, glaze and headroom" {
  expect beaker().capacity(0, 0) == 402_124        // pi × 40² × 80
  expect beaker().capacity(1000, 0) == 377_491     // pi × 39² × 79
  expect beaker().capacity(1000, 9000) == 334_485  // pi × 39² × 70
  expect beaker().capacity(1000, 90_000) == 0
  expect beaker().capacity(40_000, 0) == 0
}

// Returns a pot that doesn't shrink, whose foot is 50 mm in radius and 5 mm high. Above that, its
// outside runs straight to this point and then upright.
fn on_pedestal(radius: Microns, height: Microns) -> Pot {
  trimmed = profile_of([(50_000, 0), (50_000, 5000), (radius, height), (radius, 100_000)])
  Pot { clay: clay_losing(0, 0), rib: cylinder(1000, 1000), trimmed }
}

test "a foot ring is as thick as the wall, unless that leaves over 0.1 mm less above it" {
  // These sides are as 7 to 24 to 25, so the plain ring leaves 96% of a wall.
  leaning = on_pedestal(43_000, 29_000)
  expect leaning.foot_hollow(5000, 2400) == 47_600
  expect leaning.foot_hollow(5000, 2640) == 47_250
  expect on_pedestal(90_000, 6000).foot_hollow(5000, 4000) == 46_000
}

test "a foot is hollowed under a flat pedestal only if a wall is left above the hollow" {
  expect on_pedestal(20_000, 5000).foot_hollow(5000, 4000) == 16_000
  expect on_pedestal(3000, 5000).foot_hollow(5000, 4000) <= 0
}

test "the clay is weighed wet, with the waste on top" {
  // pi × (55² × 110 - 50² × 100) is 259.97 ml, which weighs 493.9 g.
  expect beaker().grams(0) == 494
  expect beaker().grams(2000) == 593
}
