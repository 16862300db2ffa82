import ./clay { Shrinkage }
import ./pot { Pot }
import ./ruler { distance_to, thinnest_wall }
import ./samples { clay_losing, profile_of }

// Takes each point's radius and height in millimeters.
fn drawn(points: [(Int, Int)]) -> Profile {
  profile_of(points.map(((radius, height)) => (radius * 1000, height * 1000)))
}

test "volumes match the formulas for a cylinder and a cone" {
  expect drawn([(50, 0), (50, 100)]).volume() == 785_398
  expect drawn([(0, 0), (30, 40)]).volume() == 37_699
  expect drawn([(0, 0), (60, 80), (90, 90)]).volume_below(40_000) == 37_699
  expect drawn([(20, 0), (50, 0), (50, 100), (10, 100)]).volume() == 785_398
  expect drawn([(50, 0), (50, 100)]).volume_below(-1) == 0
}

test "a coat is measured square to a slope" {
  // This wall's sides are as 3 to 4 to 5, so a coat of 4 mm reaches 5 mm sideways.
  cone = drawn([(20, 0), (50, 40)])
  expect cone.coat_radius(20_000, 4000, :inward) == 30_000
  expect cone.coat_radius(20_000, 4000, :outward) == 40_000
}

test "a coat wraps around a rim and under a ledge" {
  stepped = drawn([(20, 0), (20, 10), (60, 10), (60, 30)])
  expect stepped.coat_radius(33_000, 5000, :inward) == 56_000
  expect stepped.coat_radius(7000, 5000, :outward) == 64_000
  expect stepped.coat_radius(4000, 5000, :outward) == 25_000
}

test "the widest near a height may be at a corner, or at either end of the reach" {
  vase = drawn([(60, 0), (20, 10), (40, 30), (30, 40), (70, 50)])
  expect vase.widest_near(28_000, 5000) == 40_000
  expect vase.widest_near(10_000, 5000) == 40_000
  expect vase.widest_near(40_000, 5000) == 50_000
  expect vase.widest_near(2000, 5000) == 60_000 and vase.widest_near(48_000, 5000) == 70_000
}

test "a hollow leaves the wall and the floor" {
  inside = drawn([(50, 0), (50, 100)]).hollow(4000, 6000) else panic("it's wide enough")
  expect inside.height() == 94_000 and inside.points.all(point => point.radius == 46_000)
}

test "there's no hollow if the floor fills the pot or the wall closes its neck" {
  expect drawn([(50, 0), (50, 6)]).hollow(4000, 6000) is none
  expect drawn([(50, 0), (50, 60), (4, 80), (4, 90), (20, 100)]).hollow(4000, 6000) is none
}

test "width and height each shrink by their own figure" {
  clay = Clay {
    name: "a",
    shrinkage: Shrinkage { trimming_percent: 5, fired_percent: 10 },
    height_shrinkage: Shrinkage { trimming_percent: 5, fired_percent: 20 },
  }

  expect drawn([(50, 0), (100, 100)]).resized(clay, :wet, :fired) == drawn([(45, 0), (90, 80)])
}

test "a coat's edge is its thickness from any surface, and nothing beyond it is nearer" (
  steps: List<(u8, u8)>,
  level: u16,
  coat: u8,
  side: Side,
) {
  var points: List<(Int, Int)> = [(40, 0), (45, 1)]
  for (radius, rise) in steps { points.push((radius, points[points.size - 1].1 + rise % 16)) }

  surface = drawn(points)
  thickness = Int(coat) * 40
  height = Int(level) * 37 % (surface.height() + 2 * thickness + 1) - thickness
  edge = surface.coat_radius(height, thickness, side)
  expect distance_to(surface, edge, height).is_near(F64(thickness), 1.0)
  for beyond in 1..60 {
    radius = edge + beyond * if side is :outward { 5000 } else { -5000 }
    expect distance_to(surface, radius, height) >= F64(thickness)
  }
}

fn wall_left(outside: Profile, inside: Profile) -> F64 {
  thinnest_wall(Pot { clay: clay_losing(0, 0), rib: inside, trimmed: outside })
}

test "a hollow goes around a groove, wherever in a step it is" {
  at = each(1000..1040)
  grooved = each(
    drawn([(500, 0), (500, at), (400, at), (400, at + 1), (500, at + 1), (500, 2001)]),
    drawn([(500, 0), (500, at), (497, at + 1), (500, at + 2), (500, 2001)]),
  )

  inside = grooved.hollow(1000, 1000) else panic("it's wide enough")
  expect wall_left(grooved, inside).is_near(1000.0, 25.0)
}

fn check_hollow(surface: Profile, wall: Microns) {
  // No ledge may cut one of the discs below.
  require wall % 4 == 0

  inside = surface.hollow(wall, 5000) else panic("it's wide enough")
  expect wall_left(surface, inside).is_near(F64(wall), 25.0)

  // Add up discs that are 4 microns thick.
  var cubic_microns = 0.0
  for height in 5002..surface.height() by 4 {
    cubic_microns += pi * F64(surface.coat_radius(height, wall, :inward)).powi(2) * 4.0
  }

  // 0.01% is the finest tolerance that a studio can ask for. Heights are in whole microns, so a
  // ledge can be placed no better than that.
  points = surface.points
  ledges = List
    .filled_by(points.size - 1, i => points[i + 1].height - points[i].height)
    .count(rise => rise == 0)
  allowed = cubic_microns * 0.0001 + F64(ledges) * pi * F64(surface.widest_radius()).powi(2)
  expect (F64(inside.volume()) * 1e9).is_near(cubic_microns, allowed)
}

test "a hollow follows wide ledges, and the ledges and slots that hide between its points" {
  check_hollow(drawn([(60, 0), (70, 20), (30, 20)]), 1000)
  check_hollow(drawn([(60, 0), (70, 20), (186, 20), (155, 23)]), 1000)
  check_hollow(drawn([(60, 0), (70, 20), (165, 23), (75, 43), (30, 193), (30, 194)]), 1160)
  check_hollow(drawn([(60, 0), (70, 20), (158, 21), (165, 21), (184, 24), (30, 44)]), 2632)
  check_hollow(
    drawn([(60, 0), (70, 20), (144, 170), (135, 171), (131, 172), (122, 172), (79, 173)]),
    9064,
  )
  check_hollow(drawn([(60, 0), (70, 20), (281, 20), (281, 23), (30, 23), (30, 50)]), 1480)
  check_hollow(
    drawn([(60, 0), (70, 20), (198, 170), (279, 190), (262, 190), (30, 340), (30, 640)]),
    1416,
  )
}

type Corners = List<(u8, u8)> where it.size <= 8

test "a hollow keeps its wall and its volume, however sharply the surface turns" (
  corners: Corners,
  wall: u8,
) {
  set_time_limit(120s)
  var points: List<(Int, Int)> = [(60, 0), (70, 20)]
  for (radius, rise) in corners {
    points.push((30 + Int(radius), points[points.size - 1].1 + [0, 1, 3, 20, 150][rise % 5]))
  }

  check_hollow(drawn(points), 1000 + Int(wall) * 32)
}
