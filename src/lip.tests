import ./samples { profile_of }

// Measures a cone that's 2 mm high, and this much wider at its rim, under a wall of 4 mm.
fn width_of_flare(flare: Microns) -> WholeMm? {
  thin_width(profile_of([(50_000, 0), (50_000 + flare, 2000)]), 4000)
}

test width_of_flare {
  -30_000 => none  // A shoulder that turns in is no lip.
  0       => none
  8000    => none
  8001    => 8
  8499    => 8
  8500    => 9
}

test "a lip is compared before it's rounded, even to a micron" {
  expect thin_width(profile_of([(50_000, 0), (130_000, 20_000)]), 4000) is none
  expect thin_width(profile_of([(50_000, 0), (130_001, 20_000)]), 4000) == 8

  // Half of this wall is 2,000.5 microns, which is just below the upright edge.
  ledge = profile_of([(50_000, 0), (50_000, 9000), (90_000, 9001), (90_000, 11_001)])
  expect thin_width(ledge, 4000) is none and thin_width(ledge, 4001) == 20
}

test "a body that isn't half a wall deep is measured at its lowest mark" {
  slab = profile_of([(100_000, 0), (150_000, 6000)])
  expect thin_width(slab.on_foot(each(0, 1000, 4000, 9000)), 20_000) == 50
}

test "a lip that's level at the rim is thin" {
  expect thin_width(profile_of([(50_000, 0), (50_000, 9000), (80_000, 9000)]), 4000) == 30
}

test "an upright edge of half a wall cures any lip" (flare: u16, rise: u8, wall: u16) {
  (edge, top) = (50_000 + Int(flare), 9001 + Int(rise))
  outside = profile_of([(50_000, 0), (50_000, 9000), (edge, top), (edge, top + wall / 2 + 1)])
  expect thin_width(outside, wall) is none
}
