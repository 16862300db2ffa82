import ./form { Capacity, Length, LidStyle, Play, Thickness }
import ./ruler { distance_to, thinnest_wall }
import ./samples { Shape, clay_losing, form_of, plain_clay, profile_of }
import ./sizing

fn jar_form(marks: [(Int, Int)], style: LidStyle = LidStyle {}) -> Form {
  Form { ..form_of(marks), kind: :jar, lines: :straight, lid: style }
}

fn lid_for(form: Form, wanted: Capacity) -> Lid {
  fit(form, sizing.size(form, plain_clay, wanted, 200))
}

test "a lid matches one worked out by hand" {
  // Fired, the mouth is 80 mm and the rim 88. So the flange may be 75 mm, and the cover must be 92.
  lid = lid_for(jar_form([(0, 88), (84, 88)]), 377.491)
  expect lid.flange == Calipers { wet: 93, trimming: 89, fired: 75 }
  expect lid.cover == Calipers { wet: 115, trimming: 110, fired: 92 }
  expect lid.pot.trimmed.widest_radius() == 55_000
  expect lid.pot.outside(:fired).height() == 18_000 and lid.pot.inside(:fired).height() == 14_000
}

test "a flange that reaches below a flared lip is sized to the neck" {
  marks = [(0, 100), (70, 100), (80, 60), (90, 60), (100, 80)]
  short = lid_for(jar_form(marks, LidStyle { flange_mm: 1 }), 500)
  long = lid_for(jar_form(marks, LidStyle { flange_mm: 15 }), 500)

  // The neck is 52.5 mm inside when it's fired, which leaves 47.5 mm for the flange.
  expect long.flange.wet == 59 and short.flange.wet == 69 and long.cover == short.cover
}

test "a lid may be flat" {
  lid = lid_for(jar_form([(0, 88), (84, 88)], LidStyle { rise_mm: 0 }), 377.491)
  expect lid.pot.inside(:fired).height() == 6000
}

test "a jar that can't take its lid is refused" {
  deep_flange = jar_form([(0, 88), (84, 88)], LidStyle { flange_mm: 78 })
  expect lid_for(deep_flange, 377.491) fails :jar_too_shallow
  expect lid_for(jar_form([(0, 100), (70, 100), (80, 18), (100, 18)]), 500) fails :mouth_too_narrow
}

test "a flange whose bore is too fine for a gauge is refused" {
  // Fired, this lid would be hollowed out to less than half a millimeter.
  expect lid_for(jar_form([(0, 88), (84, 88)]), 1.8) fails :mouth_too_narrow
}

test "any usual jar gets a lid that's snug" (step: u8, width_loss: u8, height_loss: u8) {
  form = Form { ..Shape.moon_jar.form(), kind: :jar }
  clay = clay_losing(width_loss, height_loss)
  jar = sizing.size(form, clay, Capacity.units(200_000 + Int(step) * 30_000), 200)
  lid = fit(form, jar)
  expect lid.loose_shift(jar, form) is none

  // This jar is narrowest at its mouth. Both glazes and the play take 5 mm of that.
  spare = 2 * jar.inside(:fired).rim_radius() - 5000 - 2 * lid.pot.outside(:fired).rim_radius()
  expect -2 <= spare < 1100
  expect 2 * lid.pot.trimmed.widest_radius() == lid.cover.trimming * 1000
  expect lid.pot.rib.widest_radius() == lid.pot.rib.rim_radius()
}

// Sets the glazed lid on the glazed rim, and pushes it sideways until its flange meets the wall.
// Returns how far its cover then reaches past the far side of the mouth.
fn lap_when_pushed(form: Form, jar: Pot, lid: Lid) -> Microns {
  (mouth, outline, glazes) = (jar.inside(:fired), lid.pot.outside(:fired), 2 * form.glaze())
  ledge = mouth.height() + glazes
  var slide = 0
  while List
      .filled_by(21, step => ledge - form.lid_style().flange_mm.units * step / 20)
      .all(height => distance_to(mouth, outline.rim_radius() + slide, height) > F64(glazes)) {
    slide += 100
  }

  outline.widest_radius() + glazes - slide - mouth.rim_radius()
}

test "whatever the mouth's shape, a lid can't be pushed off it" (
  width: u8,
  slope: u8,
  collar: u8,
  flange: u8,
  play: u8,
  overhang: u8,
) {
  set_time_limit(120s)
  style = LidStyle {
    play_mm: Play.units(100 + Int(play) * 30),
    flange_mm: Thickness.units(3000 + Int(flange) * 50),
    overhang_mm: Length.units(Int(overhang) * 20),
  }

  // Above the neck, the wall slopes out to an upright collar.
  (mouth, step) = (61 + Int(width) / 4, 91 + Int(slope) % 12)
  marks = [(0, 100), (70, 100), (80, 60), (90, 60), (step, mouth), (step + 1 + collar % 20, mouth)]
  form = jar_form(marks, style)
  jar = sizing.size(form, plain_clay, 600, 200)
  lid = fit(form, jar) catch :too_loose { return }
  expect lap_when_pushed(form, jar, lid) >= 0
}

test "a usual lid isn't refused, on a lip that turns in or out" {
  mouth = each(40, 50, 60, 70, 80, 90, 100)
  form = jar_form([(0, 100), (70, 100), (80, 60), (90, 60), (100, mouth)])
  jar = sizing.size(form, plain_clay, each(Capacity.units(200_000), Capacity.units(5_000_000)), 200)
  expect lap_when_pushed(form, jar, fit(form, jar)) >= 0
}

test "the wall counts where the flange ends between two points" {
  // This jar's inside is one straight line, from 20 mm at the floor to 40 mm at the rim.
  cone = profile_of([(20_000, 0), (40_000, 40_000)])
  expect narrowest_above(cone, 30_001) == Radius { down: 35_000, up: 35_001 }

  // The flange and its margins reach 9.5 mm down, where the mouth is 70.5 mm.
  jar = Pot { clay: clay_losing(0, 0), rib: cone, trimmed: cone.leaned(5000, 5000) }
  expect fit(jar_form([(0, 50), (40, 90)]), jar).flange
    == Calipers { wet: 65, trimming: 65, fired: 65 }
}

// Measures a 65 mm flange in a mouth that flares from a radius of 20 mm to this one, over 24 mm.
// The flange is 6 mm deep, the glazes take 4 mm, and the lid may shift 3.
fn shift_in_flare(rim_radius: Microns) -> WholeMm? {
  rib = profile_of([(20_000, 0), (rim_radius, 24_000)])
  jar = Pot { clay: clay_losing(0, 0), rib, trimmed: rib.leaned(5000, 5000) }
  flange = Calipers { wet: 1, trimming: 1, fired: 65 }
  Lid { pot: jar, flange, cover: flange }.loose_shift(jar, jar_form([(0, 50), (40, 90)]))
}

test shift_in_flare {
  41_333 => none  // It shifts 2.9995 mm, and then 3.001.
  41_334 => 3
  41_666 => 3  // It shifts 3.499 mm, and then 3.5005.
  41_667 => 4
}

test "a lid's two templates leave its wall between them, in any style" (
  wall: u8,
  rise: u8,
  flange: u8,
  overhang: u8,
  play: u8,
  width_loss: u8,
  height_loss: u8,
) {
  set_time_limit(120s)
  style = LidStyle {
    play_mm: Play.units(100 + Int(play) * 10),
    flange_mm: Thickness.units(1000 + Int(flange) * 150),
    overhang_mm: Length.units(Int(overhang) * 150),
    rise_mm: Length.units(Int(rise) * 250),
  }

  form = Form {
    ..jar_form([(0, 88), (84, 88)], style),
    wall_mm: Thickness.units(1000 + Int(wall) * 30),
    floor_mm: 10,  // This is the jar's alone.
  }

  jar = sizing.size(form, clay_losing(width_loss, height_loss), 600, 200)
  fitted = fit(form, jar) catch :too_loose {
    // The rim and the overhang can't cover the play, with the flange's rounding and the jar's lean.
    expect style.play_mm.units + 550 > form.wall() + style.overhang_mm.units
    return
  }

  lid = fitted.pot
  (inside, outside) = (lid.inside(:fired), lid.outside(:fired))
  expect thinnest_wall(lid).is_near(F64(form.wall()), 15.0)

  // The crown and the flange are no thicker than the wall, and the rib can be lifted out.
  expect (outside.height() - inside.height() - form.wall()).abs() <= 2
  expect (outside.rim_radius() - inside.rim_radius() - form.wall()).abs() <= 2
  expect inside.widest_radius() == inside.rim_radius()

  // Nor is the dome, as far out as the flange's bore.
  for point in inside.points.filter(point => point.radius < inside.rim_radius()) {
    expect distance_to(outside, point.radius, point.height + form.wall())
      .is_near(F64(form.wall()), 3.0)
  }
}
