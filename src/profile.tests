import ./clay { Shrinkage }
import ./ruler { distance_to }

// Takes each point's radius and height in millimeters.
fn drawn(points: [(Int, Int)]) -> Profile {
  Profile {
    points: points.map(((radius, height)) => Point {
      radius: radius * 1000,
      height: height * 1000,
    }),
  }
}

test "volumes match the formulas for a cylinder and a cone" {
  expect drawn([(50, 0), (50, 100)]).volume() == 785_398
  expect drawn([(0, 0), (30, 40)]).volume() == 37_699
  expect drawn([(0, 0), (60, 80), (90, 90)]).volume_below(40_000) == 37_699
  expect drawn([(20, 0), (50, 0), (50, 100), (10, 100)]).volume() == 785_398
  expect drawn([(50, 0), (50, 100)]).volume_below(-1) == 0
}

test "a coat is measured square to a slope" {
  // This wall's sides are as 3 to 4 to 5, so a coat of 4 mm reaches 5 mm sideways.
  cone = drawn([(20, 0), (50, 40)])
  expect cone.coat_radius(20_000, 4000, :inward) == 30_000
  expect cone.coat_radius(20_000, 4000, :outward) == 40_000
}

test "a coat wraps around a rim and under a ledge" {
  stepped = drawn([(20, 0), (20, 10), (60, 10), (60, 30)])
  expect stepped.coat_radius(33_000, 5000, :inward) == 56_000
  expect stepped.coat_radius(7000, 5000, :outward) == 64_000
  expect stepped.coat_radius(4000, 5000, :outward) == 25_000
}

test "a hollow leaves the wall and the floor" {
  inside = drawn([(50, 0), (50, 100)]).hollow(4000, 6000) else panic("it's wide enough")
  expect inside.height() == 94_000 and inside.points.all(point => point.radius == 46_000)
}

test "there's no hollow if the floor fills the pot or the wall closes its neck" {
  expect drawn([(50, 0), (50, 6)]).hollow(4000, 6000) is none
  expect drawn([(50, 0), (50, 60), (4, 80), (4, 90), (20, 100)]).hollow(4000, 6000) is none
}

test "width and height each shrink by their own figure" {
  clay = Clay {
    name: "a",
    shrinkage: Shrinkage { trimming_percent: 5, fired_percent: 10 },
    height_shrinkage: Shrinkage { trimming_percent: 5, fired_percent: 20 },
  }

  expect drawn([(50, 0), (100, 100)]).resized(clay, :wet, :fired) == drawn([(45, 0), (90, 80)])
}

test "a coat's edge is its thickness from any surface, and nothing beyond it is nearer" (
  steps: List<(u8, u8)>,
  level: u16,
  coat: u8,
  side: Side,
) {
  var points: List<(Int, Int)> = [(40, 0), (45, 1)]
  for (radius, rise) in steps { points.push((radius, points[points.size - 1].1 + rise % 16)) }

  surface = drawn(points)
  thickness = Int(coat) * 40
  height = Int(level) * 37 % (surface.height() + 2 * thickness + 1) - thickness
  edge = surface.coat_radius(height, thickness, side)
  expect distance_to(surface, edge, height).is_near(F64(thickness), 1.0)
  for beyond in 1..60 {
    radius = edge + beyond * if side is :outward { 5000 } else { -5000 }
    expect distance_to(surface, radius, height) >= F64(thickness)
  }
}
