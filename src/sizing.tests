import math { pi }
import ./closing { has_open_neck }
import ./form { Glaze, Thickness }
import ./outline { Diameter, Lines }
import ./ruler { distance_to, thinnest_wall }
import ./samples { Shape, clay_losing, form_of, plain_clay }

test "a beaker that comes out even is drawn exactly" {
  // Fired, this is 88 mm wide with a hollow of 80 by 80, which the glaze leaves at 78 by 79.
  pot = size(form_of([(0, 88), (84, 88)]), plain_clay, 377.491, 1)
  expect pot.rib.height() == 100_000 and pot.rib.points.all(point => point.radius == 50_000)
  expect pot.trimmed.height() == 104_500 and pot.trimmed.rim_radius() == 52_250
}

test "a small cup meets a tolerance that rounding each length would miss" {
  // The exact wet hollow is 40.6 mm wide and deep. At 41 by 41, it would hold 3% too much.
  form = Form { ..form_of([(0, 4048), (3648, 4048)]), glaze_mm: 0 }
  pot = size(form, plain_clay, 26.911, 5)
  expect (pot.rib.rim_radius() * 2, pot.rib.height()) == (40_000, 41_000)
  expect plain_milliliters(pot, 0.0).is_near(26.911, 0.013)
  expect (pot.rib.base_radius() - pot.rib.rim_radius()).abs() < 500
}

test "a 100 ml bowl keeps its proportions at a tight tolerance" {
  pot = size(Shape.round_bowl.form(), clay_losing(0, 0), 100, 10)
  outside = pot.outside(:fired)
  expect (F64(2 * outside.rim_radius()) / F64(outside.height() - 4000)).is_near(160.0 / 70.0, 0.05)
}

test "a pot that can't be made is refused" {
  expect size(Shape.dish.form(), plain_clay, 1_000_000, 200) fails :too_large

  // The wall closes this neck until the bottle holds far more than is wanted.
  bottle = form_of([(0, 100), (100, 100), (120, 8), (140, 8)])
  expect size(bottle, plain_clay, 50, 200) fails :closed

  // This neck only just opens, and closes again when its mouth is rounded to the gauge.
  pinched = Form { ..form_of([(0, 100), (100, 100), (120, 8)]), wall_mm: 3, glaze_mm: 0.8 }
  expect size(pinched, plain_clay, 100, 200) fails :closed
}

test "a pot that's over the limit is only called closed if it's closed at the size that's wanted" {
  // At 2 m this tube is 8 mm wide, but it would hold 100 ml at about 4 m.
  expect size(form_of([(0, 4), (1000, 4)]), plain_clay, 100, 200) fails :too_large

  // This neck is under 3 mm wide at the size that would hold 1,000 liters.
  flask = form_of([(0, 1000), (100, 1000), (110, 1), (150, 1)])
  expect size(flask, plain_clay, 1_000_000, 200) fails :closed
}

test "a depth is rounded down if rounding it up would lift the stem through the floor" {
  marks = [(0, 50), (6, 2), (35, 2), (36, 60), (85, 90)]
  goblet = Form { ..form_of(marks), lines: :straight, floor_mm: 39 }
  expect size(goblet, plain_clay, 155, 10).rib.height() == 57_000
  expect size(goblet, plain_clay, 156, 10) fails :closed
}

test "making up for a rounded depth doesn't widen a pot beyond the limit" {
  // This tray's nearest wet depth is 7 mm, at which 15.5 liters would be 2,082 mm wide.
  tray = form_of([(0, 200), (1, 200)])
  deeper = size(tray, plain_clay, 15_500, 200)
  expect deeper.rib.height() == 8000 and deeper.outside(:fired).widest_radius() <= 1_000_000
  expect size(tray, plain_clay, 15_700, 200) fails :too_large
  expect nearest_mm(2 * size(tray, plain_clay, 14_000, 200).outside(:fired).rim_radius()) == 1978
}

test "a large jar keeps its wall under a flat shoulder" {
  // Drawn in even steps, this rib left 2.4 mm of the 4.
  form = Form { ..form_of([(0, 150), (150, 160), (152, 70), (180, 70)]), lines: :straight }
  expect thinnest_wall(size(form, plain_clay, 100_000, 200)).is_near(4000.0, 30.0)
}

// Shrinks a rib by the clay's own percentages and adds up thin discs, with none of the program's
// geometry. The glaze takes up its thickness times the area of the wall and the floor.
fn plain_milliliters(pot: Pot, glaze_mm: F64) -> F64 {
  across = (1.0 - F64(pot.clay.shrinkage.fired_percent.units) / 1e4) / 1000.0
  height_loss = (pot.clay.height_shrinkage else pot.clay.shrinkage).fired_percent
  upward = (1.0 - F64(height_loss.units) / 1e4) / 1000.0
  points = pot.rib.points
  var volume = 0.0, area = pi * (F64(points[0].radius) * across).powi(2)
  for i in 1..points.size {
    radius = F64(points[i].radius + points[i - 1].radius) / 2.0 * across
    rise = F64(points[i].height - points[i - 1].height) * upward
    volume += pi * radius * radius * rise
    area += 2.0 * pi * radius * rise.hypot(F64(points[i].radius - points[i - 1].radius) * across)
  }

  (volume - area * glaze_mm) / 1000.0
}

test "any usual pot is made, holds its capacity, and keeps its shape and wall" (
  shape: Shape,
  step: u8,
  width_loss: u8,
  height_loss: u8,
) {
  set_time_limit(120s)
  milliliters = 100 + Int(step) * 12
  form = Form { ..shape.form(), glaze_mm: 0.5 }
  pot = size(form, clay_losing(width_loss, height_loss), Capacity.units(milliliters * 1000), 10)

  // The plain sum counts the glaze twice in corners, for which it's allowed another 0.2%.
  expect plain_milliliters(pot, 0.5).is_near(F64(milliliters), F64(milliliters) * 0.003)
  expect pot.rib.height() % 1000 == 0 and pot.rib.rim_radius() % 500 == 0

  (inside, outside) = (pot.inside(:fired), pot.outside(:fired))
  aspect = F64(2 * outside.widest_radius()) / F64(outside.height() - 4000)

  // The proportions are off by no more than a millimeter of depth and one of width.
  rounding = 1000.0 / F64(pot.rib.height()) + 500.0 / F64(pot.rib.widest_radius())
  expect (aspect / Curve.through(form.outline, :smooth).aspect()).is_near(1.0, rounding)
  expect (outside.height() - inside.height() - 8000).abs() <= 2
  for point in inside.points {
    // Leaning a shallow dish shears its wall a little, but by far less than a card can show.
    height = min(point.height + 8000, outside.height())
    expect point.radius >= outside.coat_radius(height, 4100, :inward)
    expect point.radius <= outside.coat_radius(height, 3900, :inward)
  }
}

// Adds up thin discs inside a body's wall and glaze, wherever there's room for one.
fn room_in(form: Form, body: Profile) -> Capacity {
  var cubic_microns = 0.0
  for height in form.floor() + form.glaze() + 25..body.height() by 50 {
    radius = max(body.coat_radius(height, form.wall() + form.glaze(), :inward), 0)
    cubic_microns += pi * F64(radius).powi(2) * 50.0
  }

  Capacity.units(to_microns(cubic_microns / 1e9))
}

// Returns how near a body comes to its own axis, as seen from any height above a level.
fn nearest_to_axis(body: Profile, level: Microns) -> F64 {
  var nearest = F64.infinity()
  for height in level..body.height() by 50 { nearest = min(nearest, distance_to(body, 0, height)) }
  nearest
}

// This picks the size first, and asks for what that size holds.
test "a stem or a point is made if it's open at the size that's wanted, and else told it's closed" (
  base: u8,
  stem: u8,
  flare: u8,
  lines: Lines,
  floor: u8,
  step: u8,
) {
  set_time_limit(120s)
  marks = [(0, 1 + Int(base) % 60), (6, 1 + Int(stem) % 12), (35, 1 + Int(stem) % 12)]
  form = Form {
    ..form_of(marks[..] + [(36 + Int(flare) % 20, 60), (100, 100)]),
    lines,
    floor_mm: Thickness.units(55_000 - Int(floor) * 150),
  }

  scale = 85_000 + Int(step) * 200
  body = Curve.through(form.outline, lines).profile(scale, scale)
  wanted = room_in(form, body)
  if nearest_to_axis(body, form.floor()) > F64(form.wall() + form.glaze()) {
    // A well in the stem is a neck if it's under 1 mm wide and leans in.
    drawn = closest_pot(form, plain_clay, wanted, 200).pot
    if form.floor() < scale * 35 / 100 and not has_open_neck(drawn, form) {
      expect nearest_to_axis(drawn.inside(:fired), form.glaze()) < F64(form.glaze() + 510)
      expect size(form, plain_clay, wanted, 200) fails :closed
      return
    }

    pot = size(form, plain_clay, wanted, 200)
    expect (pot.outside(:fired).height() - form.foot() - scale).abs() < 1000
    expect thinnest_wall(pot).is_near(4000.0, 100.0)
  } else if nearest_to_axis(body, form.floor()) < F64(form.wall() - 100) {
    expect size(form, plain_clay, wanted, 200) fails :closed
  }
}

// Returns a form whose lowest two marks are this wide.
fn on_stem(form: Form, diameter: Diameter) -> Form {
  var stemmed = form
  stemmed.outline[0].diameter = diameter
  stemmed.outline[1].diameter = diameter
  stemmed
}

test "a stem that's too thin to lean doesn't keep a cup from its capacity" {
  form = Form { ..form_of([(0, 1), (15, 1), (30, 53), (80, 60)]), lines: :straight, floor_mm: 20 }
  expect size(on_stem(form, 0.001), plain_clay, 12, 200) succeeds
  expect size(form, plain_clay, 20, 50) succeeds
}

test "a pot that's made on a wide stem is made on any narrower one, and keeps its wall" (
  stem: u8,
  step: u8,
  tolerance: u8,
) {
  set_time_limit(120s)

  // At these sizes, the stem and the ledge above it are more than a wall below the floor.
  marks = [(0, 20), (15, 20), (16, 30), (30, 53), (80, 60)]
  wide = Form { ..form_of(marks), lines: :straight, floor_mm: 25 }
  (wanted, allowed) = (Capacity.units(10_000 + Int(step) * 300), 1 + Int(tolerance))
  _ = size(wide, plain_clay, wanted, allowed) catch :out_of_tolerance(_) { return }

  narrow = on_stem(wide, Diameter.units(1 + Int(stem) * Int(stem) / 20))
  pot = size(narrow, plain_clay, wanted, allowed)
  expect pot.trimmed.is_open() and thinnest_wall(pot).is_near(4000.0, 100.0)
}

type Narrows = in_the_neck | at_the_mouth | at_the_waist

// This picks the size first, and gives the form a neck of a known width there.
test "a pot is made just if its glazed neck is 1 mm wide, and is never offered a closest pot" (
  narrows: Narrows,
  lines: Lines,
  neck: u8,
  glaze: u8,
  step: u8,
) {
  set_time_limit(120s)
  (marks, at) = match narrows {
    :in_the_neck => ([(0, 50), (30, 70), (70, 1), (100, 30)], 2)
    :at_the_mouth => ([(0, 50), (30, 70), (70, 30), (100, 1)], 3)
    :at_the_waist => ([(0, 60), (30, 1), (70, 70), (100, 60)], 1)
  }

  var form = Form { ..form_of(marks), lines, glaze_mm: Glaze.units(Int(glaze) * 4) }
  (scale, coat) = (100_000 + Int(step) * 200, form.wall() + form.glaze())
  width = Int(neck) * 16 - 1000
  form.outline[at].diameter = Diameter.units((width + 2 * coat) * 100_000 / scale)
  wanted = room_in(form, Curve.through(form.outline, lines).profile(scale, scale))

  // The gauge's rounding and the lean can move a neck by most of a millimeter.
  pot = size(form, plain_clay, wanted, 200) catch misfit {
    expect misfit == :closed and width < 2000
    return
  }

  inside = pot.inside(:fired)
  expect 2.0 * (nearest_to_axis(inside, 10_000) - F64(form.glaze())) > 990.0
}

test "a well that's under 1 mm wide is a neck if it leans in" {
  // Glazed, this well is 0.676 mm wide at the floor, and 0.658 mm at the top of the stem.
  goblet = Form { ..form_of([(0, 1), (6, 8), (35, 8), (36, 60), (100, 100)]), floor_mm: 39.55 }
  expect size(goblet, plain_clay, 805.744, 200) fails :closed
  expect size(Form { ..goblet, floor_mm: 52 }, plain_clay, 805.744, 200) succeeds
}
