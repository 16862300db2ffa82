// Sizes a lid from its own jar's templates. A lid is thrown and drawn upside down, so its base is
// the crown of its dome and its rim is the end of its flange.
import ./clay { Clay, Shrinkage, Stage }
import ./form { Form }
import ./pot { Pot }
import ./profile { Point, Profile }
import ./units { Microns, WholeMm, microns_per_mm }

// A diameter for calipers. Each figure is safe by itself, whichever the potter works to.
pub data Calipers { wet: WholeMm, trimming: WholeMm }

pub data Lid { pot: Pot, flange: Calipers, cover: Calipers }

pub type LidMisfit = jar_too_shallow | mouth_too_narrow

const dome_steps = 24

// The two fired diameters that a pair of figures leads to.
fn Calipers.fired(self, clay: Clay) -> (Microns, Microns) {
  (
    clay.across().resize(@wet * microns_per_mm, :wet, :fired),
    clay.across().resize(@trimming * microns_per_mm, :trimming, :fired),
  )
}

pub fn fit(form: Form, jar: Pot) -> Lid {
  spec mouth = jar.inside(:fired)
  spec style = form.lid_style()

  // The flange never jams. As far down as it goes, there's room on each side for both glazes and
  // the play.
  claim if succeeds {
    (thrown, trimmed) = result.flange.fired(jar.clay)
    every point in mouth.points {
      if point.height >= mouth.height() - style.flange_mm.units {
        max(thrown, trimmed) + 2 * (2 * form.glaze() + style.play_mm.units) <= 2 * point.radius
      }
    }
  }

  // The cover can't fall through the mouth, and it overhangs the rim.
  claim if succeeds {
    (thrown, trimmed) = result.cover.fired(jar.clay)
    min(thrown, trimmed) > 2 * mouth.rim_radius()
      and min(thrown, trimmed) >= 2 * (jar.outside(:fired).rim_radius() + style.overhang_mm.units)
  }

  // The lid is of its jar's clay, and its template's flange is the one on its card.
  claim if succeeds {
    result.pot.clay == jar.clay
      and 2 * result.pot.trimmed.rim_radius() == result.flange.trimming * 1000
  }

  inside = jar.inside(:fired)
  margin = 2 * form.glaze() + form.lid_style().play_mm.units

  // The flange keeps its margin below it too, even if the card rounds its depth up.
  reach = form.lid_style().flange_mm.units + margin + microns_per_mm
  if reach >= inside.height() { fail LidMisfit.jar_too_shallow }

  across = jar.clay.across()
  room = 2 * (narrowest_above(inside, inside.height() - reach) - margin)
  flange = Calipers { wet: at_most(room, across, :wet), trimming: at_most(room, across, :trimming) }

  rim = max(jar.outside(:fired).rim_radius(), inside.rim_radius() + form.wall())
  span = 2 * (rim + form.lid_style().overhang_mm.units)
  cover = Calipers {
    wet: at_least(span, across, :wet),
    trimming: at_least(span, across, :trimming),
  }

  trimmed = trimming_outline(form, jar.clay, flange.trimming, cover.trimming)
  hollow = trimmed.resized(jar.clay, :trimming, :fired).hollow(form.wall(), form.wall())
    else fail LidMisfit.mouth_too_narrow

  rib = without_undercut(hollow).resized(jar.clay, :fired, :wet)
  Lid { pot: Pot { clay: jar.clay, rib, trimmed }, flange, cover }
}

// Under the dome there's room to hollow out past the flange, but a rib couldn't be lifted from
// there.
fn without_undercut(hollow: Profile) -> Profile {
  bore = hollow.rim_radius()
  Profile { points: hollow.points.map(point => Point { ..point, radius: min(point.radius, bore) }) }
}

fn narrowest_above(inside: Profile, level: Microns) -> Microns {
  claim every point in inside.points {
    if point.height >= level { result <= point.radius }
  }

  var narrowest = inside.coat_radius(level, 0, :inward)
  for point in inside.points {
    if point.height >= level { narrowest = min(narrowest, point.radius) }
  }

  narrowest
}

// Returns the most whole millimeters at a stage that fire to no more than a length.
fn at_most(fired: Microns, shrinkage: Shrinkage, stage: Stage) -> WholeMm {
  claim shrinkage.resize(result * 1000, stage, :fired) <= fired
  claim (result + 1) * 1000 * shrinkage.left_at(:fired) > fired * shrinkage.left_at(stage)

  (fired * shrinkage.left_at(stage)).floor_div(microns_per_mm * shrinkage.left_at(:fired))
}

// Returns the fewest whole millimeters at a stage that fire to no less than a length.
fn at_least(fired: Microns, shrinkage: Shrinkage, stage: Stage) -> WholeMm {
  claim shrinkage.resize(result * 1000, stage, :fired) >= fired
  claim (result - 1) * 1000 * shrinkage.left_at(:fired) < fired * shrinkage.left_at(stage)

  (fired * shrinkage.left_at(stage)).ceil_div(microns_per_mm * shrinkage.left_at(:fired))
}

// Draws a flat crown, the dome, the cover's edge, the ledge that rests on the jar, and the flange.
fn trimming_outline(form: Form, clay: Clay, flange_mm: WholeMm, cover_mm: WholeMm) -> Profile {
  claim 2 * result.rim_radius() == flange_mm * 1000

  (flange, cover) = (flange_mm * microns_per_mm / 2, cover_mm * microns_per_mm / 2)
  crown = cover / 4
  rise = clay.upward().resize(form.lid_style().rise_mm.units, :fired, :trimming)
  ledge = rise + clay.upward().resize(form.wall(), :fired, :trimming)
  end = ledge + clay.upward().resize(form.lid_style().flange_mm.units, :fired, :trimming)

  var points = List.filled_by(dome_steps + 1, step => Point {
    radius: crown + (cover - crown) * step / dome_steps,
    height: rise * step * step / (dome_steps * dome_steps),
  })

  points.push(Point { radius: cover, height: ledge })
  points.push(Point { radius: flange, height: ledge })
  points.push(Point { radius: flange, height: end })
  Profile { points }
}
