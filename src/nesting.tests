import ./form { Capacity, Glaze }
import ./profile { Point, Profile }
import ./samples { Shape, clay_losing, form_of, plain_clay }
import ./sizing

// Returns an upright bowl with a wall and a floor of 4 mm, on a foot of 4 mm, which doesn't shrink.
fn upright(radius_mm: Int, height_mm: Int, glaze_mm: Glaze) -> Bowl {
  (radius, height) = (radius_mm * 1000, height_mm * 1000)
  pot = Pot {
    clay: clay_losing(0, 0),
    rib: cylinder(radius - 4000, height - 8000),
    trimmed: cylinder(radius, height),
  }

  Bowl.of(Form { ..Shape.beaker.form(), glaze_mm }, pot)
}

fn cylinder(radius: Microns, height: Microns) -> Profile {
  Profile { points: [Point { radius, height: 0 }, Point { radius, height }] }
}

fn judged(form: Form, capacities: [Capacity]) -> Verdict {
  judge(capacities.map(wanted => Bowl.of(form, sizing.size(form, plain_clay, wanted, 200))), 1000)
}

test "the glaze on both bowls counts against the gap" {
  // There are 3 mm between the bare walls.
  expect judge([upright(50, 50, 0.9), upright(43, 45, 0.9)], 1000) == :nests(54_800)
  expect judge([upright(50, 50, 1.1), upright(43, 45, 1.1)], 1000)
    is :too_close(1, 0, Pinch { gap: 780, .. })
}

test "a bowl that won't go in isn't nested, though nothing touches above its foot" {
  expect judge([upright(50, 50, 1), upright(47, 45, 1)], 1000) == :perched(1)
}

test "a bowl that would fit inside has to pass the mouth too" {
  closed = Bowl {
    outside: [12, 12, 12, 7],
    inside: [0, 10, 10, 5],
    foot_radius: 9,
    foot_slices: 0,
    floor_slices: 1,
  }

  small = Bowl { outside: [2, 6], inside: [0, 4], foot_radius: 2, foot_slices: 1, floor_slices: 1 }
  expect judge([closed, small], 1) == :too_close(1, 0, Pinch { slice: 1, gap: -1 })
  expect judge([Bowl { ..closed, inside: [0, 10, 10, 7] }, small], 1) is :nests(_)
}

test "a rim that stands above its neighbor has to clear the next bowl out" {
  large = Bowl {
    outside: [12; 6],
    inside: [0, 10, 10, 10, 10, 10],
    foot_radius: 9,
    foot_slices: 0,
    floor_slices: 1,
  }

  low = Bowl { outside: [8; 3], inside: [0, 6, 6], foot_radius: 8, foot_slices: 0, floor_slices: 1 }
  flared = Bowl {
    outside: [4, 4, 11],
    inside: [0, 2, 9],
    foot_radius: 4,
    foot_slices: 0,
    floor_slices: 1,
  }

  expect judge([large, low, flared], 1) == :too_close(2, 0, Pinch { slice: 2, gap: -1 })
}

test "well spaced bowls nest, and closed or nearly equal ones don't" {
  expect judged(Shape.round_bowl.form(), [900, 500, 250]) is :nests(_)
  expect judged(form_of([(0, 50), (20, 100), (60, 104)]), [500, 480]) is not :nests(_)
  expect judged(Shape.moon_jar.form(), [2000, 500]) is :too_close(1, 0, _)
}

test "a foot that slides down a steep wall takes the body down with it" {
  // The small foot comes to rest in the large bowl's stem, which is all but upright. Its body then
  // runs into the large one's, but would clear if the foot stopped a little higher.
  stemmed = form_of([(0, 690), (350, 693), (380, 1090), (900, 2190)])
  form = Form { ..stemmed, lines: :straight, wall_mm: 3, foot_mm: 5 }
  expect judged(form, [2228, 1694.4]) is :too_close(1, 0, _)
}

// Returns places that are no more than 0.2 mm apart along a surface, raised by `lift`.
fn places_on(surface: Profile, lift: Microns) -> List<(F64, F64)> {
  var places = List<(F64, F64)>()
  for i in 1..surface.points.size {
    (a, b) = (surface.points[i - 1], surface.points[i])
    steps = 1 + ((b.radius - a.radius).abs() + b.height - a.height) / 200
    for step in 0..=steps {
      places.push(
        (
          F64(a.radius + (b.radius - a.radius) * step / steps),
          F64(lift + a.height + (b.height - a.height) * step / steps),
        )
      )
    }
  }

  places
}

// This uses neither the slices nor the coats, apart from where the foot rests.
test "in a nesting pair, the two clays are always further apart than their glazes" (
  shape: Shape,
  step: u8,
  glaze: u8,
) {
  set_time_limit(120s)
  form = Form { ..shape.form(), glaze_mm: Glaze.units(Int(glaze) * 6) }
  large = sizing.size(form, plain_clay, 400, 200)
  small = sizing.size(form, plain_clay, Capacity.units(140_000 + Int(step) * 1000), 200)
  bowls = [Bowl.of(form, large), Bowl.of(form, small)]
  if judge(bowls, 100) is not :nests(_) { return }

  lift = levels(bowls)[1] * slice_height
  hollow = places_on(large.inside(:fired), form.floor() + form.foot())
  body = places_on(small.outside(:fired), lift).filter(place => place.1 >= F64(lift + form.foot()))
  coats = F64(2 * form.glaze())
  expect body.all(
    ((x, y)) => hollow.all(((u, v)) => (x - u) * (x - u) + (y - v) * (y - v) > coats * coats)
  )
}
