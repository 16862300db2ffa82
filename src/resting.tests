// Takes the radius and the height, in millimeters, of each point of an inside that's 10 mm up.
fn resting_height_in(points: [(Int, Int)], glaze: Microns, foot_radius: Nanometers) -> Microns {
  inside = points.map(((radius, height)) => FinePoint {
    radius: radius * 1_000_000,
    height: height * 1_000_000,
  })

  bowl = Stance { foot_radius, inside, floor: 10_000_000, glaze: glaze * 1000 }
  resting_height(bowl, bowl)
}

test "a foot needs no gap to reach the floor, but stops at the top of a well that's any narrower" {
  well = [(20, 0), (20, 30), (80, 30), (80, 60)]
  expect resting_height_in(well, 1000, 19_000_000) == 11_000
  expect resting_height_in(well, 1000, 19_000_001) == 40_002
  expect resting_height_in(well, 0, 20_000_000) == 10_000
    and resting_height_in(well, 0, 20_000_001) == 40_000
}

test "a foot stops on the glaze of a slope or a corner" {
  // This wall's sides are as 3 to 4 to 5, so 4 mm of glaze reaches 5 mm sideways.
  expect resting_height_in([(20, 0), (50, 40)], 4000, 30_000_000) is 30_000..=30_001
  expect resting_height_in([(20, 0), (20, 30), (80, 30)], 5000, 17_000_000) == 44_000
}

test "a foot stops at a waist, though there's room below it" {
  expect resting_height_in([(40, 0), (20, 20), (40, 40)], 0, 30_000_000) == 40_000
  expect resting_height_in([(40, 0), (20, 20)], 1000, 30_000_000) == 31_000
}
