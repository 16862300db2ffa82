import ./samples { Shape, clay_losing }

// Takes the fired inside's radius at every 20 mm of its height, under 1 mm of glaze.
fn is_neck_open(radii: [Microns]) -> Bool {
  rib = Profile {
    points: List.filled_by(radii.size, at => Point { radius: radii[at], height: at * 20_000 }),
  }

  has_open_neck(Pot { clay: clay_losing(0, 0), rib, trimmed: rib }, Shape.beaker.form())
}

test "a neck of just 1 mm is open, and a narrower floor or well isn't a neck" {
  expect is_neck_open([30_000, 1500, 1500]) and not is_neck_open([30_000, 1499, 1499])
  expect not is_neck_open([30_000, 1499, 1499, 50_000])
  expect is_neck_open([1100, 30_000]) and is_neck_open([1300, 1300, 30_000])
  expect not is_neck_open([1400, 1300, 30_000])
}
