import ./form { Capacity, Glaze, Length }
import ./outline { Lines }
import ./profile { Profile }
import ./ruler { distance_to, radii_at }
import ./samples { Shape, clay_losing, cylinder, form_of, plain_clay, profile_of }
import ./sizing

// Returns an upright bowl with a wall and a floor of 4 mm, on a foot of 4 mm, which doesn't shrink.
fn upright(radius_mm: Int, height_mm: Int, glaze_mm: Glaze) -> Bowl {
  (radius, height) = (radius_mm * 1000, height_mm * 1000)
  pot = Pot {
    clay: clay_losing(0, 0),
    rib: cylinder(radius - 4000, height - 8000),
    trimmed: cylinder(radius, height),
  }

  Bowl.of(Form { ..Shape.beaker.form(), glaze_mm }, pot)
}

fn judged(form: Form, capacities: [Capacity]) -> Verdict {
  judge(capacities.map(wanted => Bowl.of(form, sizing.size(form, plain_clay, wanted, 200))), 1000)
}

test "the glaze on both bowls counts against the gap" {
  // There are 3 mm between the bare walls.
  expect judge([upright(50, 50, 0.9), upright(43, 45, 0.9)], 1000) == :nests(54_800)
  expect judge([upright(50, 50, 1.1), upright(43, 45, 1.1)], 1000)
    is :too_close(1, 0, Pinch { gap: 780, .. })
}

test "a bowl that won't go in isn't nested, though nothing touches above its foot" {
  expect judge([upright(50, 50, 1), upright(47, 45, 1)], 1000) == :perched(1)
}

// Returns a bowl with these slices, the first of which is its floor. Any foot reaches that floor.
fn sliced(
  outside: [Microns],
  inside: [Microns],
  least_foot_radius: Microns,
  foot_slices: Size,
) -> Bowl {
  top = outside.size * slice_height
  Bowl {
    outside,
    inside,
    least_foot_radius,
    foot_slices,
    floor_slices: 1,
    rim_height: top,
    glaze_bottom: foot_slices * slice_height,
    glaze_top: top,
    stance: Stance { foot_radius: 0, inside: [], floor: slice_height * 1000, glaze: 0 },
  }
}

test "a bowl that would fit inside has to pass the mouth too" {
  closed = sliced([12, 12, 12, 7], [0, 10, 10, 5], 9, 0)
  small = sliced([2, 6], [0, 4], 2, 1)
  expect judge([closed, small], 1) == :too_close(1, 0, Pinch { slice: 1, gap: -1 })
  expect judge([Bowl { ..closed, inside: [0, 10, 10, 7] }, small], 1) is :nests(_)
}

test "a rim that stands above its neighbor has to clear the next bowl out" {
  large = sliced([12; 6], [0, 10, 10, 10, 10, 10], 9, 0)
  low = sliced([8; 3], [0, 6, 6], 8, 0)
  flared = sliced([4, 4, 11], [0, 2, 9], 4, 0)
  expect judge([large, low, flared], 1) == :too_close(2, 0, Pinch { slice: 2, gap: -1 })
}

test "a rim's rise is measured from the bare rim of the bowl that it sits in" {
  // Each stands on 8 mm of foot and floor and 1 mm of glaze, so the rims are at 50, 52 and 55 mm.
  bowls = [upright(50, 50, 1), upright(42, 43, 1), upright(34, 37, 1)]
  expect high_rim(bowls, 3000) is none
  expect high_rim(bowls, 2999) == HighRim { inner: 2, rise: 3000 }
  expect high_rim(bowls, 1999) == HighRim { inner: 1, rise: 2000 }
  expect high_rim([upright(50, 50, 1), upright(42, 41, 1)], 0) is none
  expect high_rim(bowls[..1], 0) is none
}

test "a bowl that stands on the wall has its rim that much higher" {
  // This cone's inside is as wide as the small foot at 20 mm above its floor.
  rib = profile_of([(20_000, 0), (60_000, 40_000)])
  pot = Pot { clay: clay_losing(0, 0), rib, trimmed: cylinder(66_000, 48_000) }
  cone = Bowl.of(Form { ..Shape.beaker.form(), glaze_mm: 0 }, pot)
  expect high_rim([cone, upright(40, 30, 0)], 0) == HighRim { inner: 1, rise: 10_000 }
}

test "well spaced bowls nest, and closed or nearly equal ones don't" {
  expect judged(Shape.round_bowl.form(), [900, 500, 250]) is :nests(_)
  expect judged(form_of([(0, 50), (20, 100), (60, 104)]), [500, 480]) is not :nests(_)
  expect judged(Shape.moon_jar.form(), [2000, 500]) is :too_close(1, 0, _)
}

test "a bowl with no foot, or one that's lower than its glaze, has to clear from its base up" {
  // The small cone's base is too wide for the large one's floor. On a foot, it stands on the wall.
  cone = form_of([(0, 100), (60, 200)])
  expect judged(Form { ..cone, foot_mm: 6 }, [900, 800]) is :nests(_)
  for foot_mm in [Length.units(0), Length.units(500)] {
    form = Form { ..cone, foot_mm }
    expect judged(form, [900, 800]) is :too_close(1, 0, Pinch { slice: 0..=50, .. })
    expect judged(form, [900, 400]) is :nests(_)
  }
}

test "a foot that slides down a steep wall takes the body down with it" {
  // The small foot comes to rest in the large bowl's stem, which is all but upright. Its body then
  // runs into the large one's, but would clear if the foot stopped a little higher.
  stemmed = form_of([(0, 690), (350, 693), (380, 1090), (900, 2190)])
  form = Form { ..stemmed, lines: :straight, wall_mm: 3, foot_mm: 5 }
  expect judged(form, [2228, 1694.4]) is :too_close(1, 0, _)
}

// Returns places that are no more than 0.2 mm apart along a surface, raised by `lift`.
fn places_on(surface: Profile, lift: Microns) -> List<(F64, F64)> {
  var places = List<(F64, F64)>()
  for i in 1..surface.points.size {
    (a, b) = (surface.points[i - 1], surface.points[i])
    steps = 1 + ((b.radius - a.radius).abs() + b.height - a.height) / 200
    for step in 0..=steps {
      places.push(
        (
          F64(a.radius + (b.radius - a.radius) * step / steps),
          F64(lift + a.height + (b.height - a.height) * step / steps),
        )
      )
    }
  }

  places
}

// This uses neither the slices nor the coats, apart from the lowest seat.
test "in a nesting pair, the two clays are always further apart than their glazes" (
  shape: Shape,
  step: u8,
  glaze: u8,
) {
  set_time_limit(120s)
  form = Form { ..shape.form(), glaze_mm: Glaze.units(Int(glaze) * 6) }
  large = sizing.size(form, plain_clay, 400, 200)
  small = sizing.size(form, plain_clay, Capacity.units(140_000 + Int(step) * 1000), 200)
  bowls = [Bowl.of(form, large), Bowl.of(form, small)]
  if judge(bowls, 100) is not :nests(_) { return }

  level = lowest_levels(bowls)[1] * slice_height
  hollow = places_on(large.inside(:fired), form.floor() + form.foot())
  body =
    places_on(small.outside(:fired), level).filter(place => place.1 >= F64(level + form.foot()))
  coats = F64(2 * form.glaze())
  expect body.all(
    ((x, y)) => hollow.all(((u, v)) => (x - u) * (x - u) + (y - v) * (y - v) > coats * coats)
  )
}

type Flare = round | cone | flat_dish | turned_out_lip | stemmed | closed

fn Flare.form(self) -> Form {
  form_of(match self {
    :round => [(0, 60), (10, 104), (35, 142), (70, 160)][..]
    :cone => [(0, 40), (60, 150)][..]
    :flat_dish => [(0, 120), (3, 220), (14, 260)][..]
    :turned_out_lip => [(0, 60), (20, 110), (55, 130), (58, 180)][..]
    :stemmed => [(0, 69), (35, 70), (38, 109), (90, 219)][..]
    :closed => [(0, 60), (40, 140), (60, 130), (64, 90)][..]
  })
}

// Checks that a slice's radius is clear of a surface's glaze from the bottom of the slice to its
// top, and by no more than a slice. `side` is 1 outside the surface, and -1 inside.
fn check_slice(surface: Profile, glaze: Microns, bottom: Microns, radius: Microns, side: F64) {
  for height in bottom..=bottom + 20 by 5 {
    expect F64(glaze - 1) <= distance_to(surface, radius, height) <= F64(glaze + 21)
    expect radii_at(surface, height).all(clay => (F64(radius) - clay) * side >= -1.0)
  }
}

test "each slice has the worst radius that's in it, whatever the outline, the foot and the glaze" (
  flare: Flare,
  lines: Lines,
  foot: u8,
  glaze: u8,
  width_loss: u8,
  height_loss: u8,
  first: u8,
) {
  set_time_limit(120s)
  form = Form {
    ..flare.form(),
    lines,
    foot_mm: Length.units([0, 300, 5003][foot % 3]),
    glaze_mm: Glaze.units(Int(glaze) * 7),
  }

  pot = sizing.size(form, clay_losing(width_loss, height_loss), 400, 200)
  (inside, outside) = (pot.inside(:fired), pot.outside(:fired))
  bowl = Bowl.of(form, pot)
  for at, radius in bowl.outside {
    if at % 32 == first % 32 or at == 0 or at == bowl.outside.size - 1 {
      check_slice(outside, form.glaze(), at * 20, radius, 1.0)
    }
  }

  hollow = bowl.inside[bowl.floor_slices..]
  for at, radius in hollow {
    if at % 32 == first % 32 or at == 0 or at == hollow.size - 1 {
      check_slice(inside, form.glaze(), form.glaze() + at * 20, radius, -1.0)
    }
  }

  // The floor is no higher than the real one, and the foot is no wider.
  floor = outside.height() - inside.height() + form.glaze()
  expect floor - 20 < bowl.floor_slices * 20 <= floor
  expect bowl.inside[..bowl.floor_slices].all(radius => radius == 0)
  expect 10 < outside.points[0].radius - bowl.least_foot_radius <= 20
}
