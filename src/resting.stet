// Works out where one bowl's foot really comes to rest in another. nesting.stet has the bowl's
// other place, its lowest seat, and says what each is for.
//
// In a well that's all but upright, a micron of radius is worth a millimeter or more of height. So
// the templates are shrunk in nanometers here.
import ./form { Form }
import ./pot { Pot }
import ./profile { Point, Profile }
import ./units { Microns }

type Nanometers = Int

const nanometers_per_micron = 1000

// What a fired bowl stands on, and what another can stand on inside it.
pub data Stance {
  foot_radius: Nanometers,
  inside: Profile,  // The bare inside, in nanometers from the top of the floor.
  floor: Microns,   // From the table to the top of the bare floor.
  glaze: Microns,
}

pub fn Stance.of(form: Form, pot: Pot) -> Stance {
  foot_radius = pot.trimmed.base_radius() * nanometers_per_micron
  rib = Profile {
    points: pot.rib.points.map(point => Point {
      radius: point.radius * nanometers_per_micron,
      height: point.height * nanometers_per_micron,
    }),
  }

  Stance {
    foot_radius: pot.clay.across().resize(foot_radius, :trimming, :fired),
    inside: rib.resized(pot.clay, :wet, :fired),
    floor: pot.outside(:fired).height() - pot.inside(:fired).height(),
    glaze: form.glaze(),
  }
}

// Lowers the small bowl until its foot meets the large one's glaze, on the wall or on the floor.
// Returns how far that foot is above the large one's, rounded up.
pub fn resting_height(small: Stance, large: Stance) -> Microns {
  (foot, glaze) = (F64(small.foot_radius), F64(large.glaze * nanometers_per_micron))
  points = large.inside.points
  var highest = glaze
  for i in 1..points.size {
    highest = max(highest, stop_at(points[i], foot, glaze))
    highest = max(highest, stop_between(points[i - 1], points[i], foot, glaze))
  }

  above_floor =
    (highest / F64(nanometers_per_micron)).ceil().to_int() else panic("a bowl's height is finite")

  large.floor + above_floor
}

// Returns the height at which the glaze around a corner stops a foot, or 0 if the foot passes it.
fn stop_at(corner: Point, foot: F64, glaze: F64) -> F64 {
  beyond = F64(corner.radius) - foot
  if beyond >= glaze { return 0.0 }
  F64(corner.height) + (glaze * glaze - max(beyond, 0.0).powi(2)).sqrt()
}

// Returns the height at which the glaze on a straight wall stops a foot, or 0 if it doesn't. A wall
// that doesn't widen can only do that at its upper corner.
fn stop_between(low: Point, high: Point, foot: F64, glaze: F64) -> F64 {
  if high.radius <= low.radius { return 0.0 }

  (run, rise) = (F64(high.radius - low.radius), F64(high.height - low.height))
  length = run.hypot(rise)
  along = (foot - F64(low.radius) + glaze * rise / length) / run
  if not (0.0 < along <= 1.0) { return 0.0 }
  F64(low.height) + along * rise + glaze * run / length
}
