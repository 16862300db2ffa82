// Works out where one bowl's foot really comes to rest in another. nesting.stet has the bowl's
// other place, its lowest seat, and says what each is for.
//
// In a well that's all but upright, a micron of radius is worth a millimeter or more of height. So
// the templates are shrunk in nanometers here.
import ./clay { Shrinkage, Stage }
import ./form { Form }
import ./pot { Pot }
import ./units { Microns }

type Nanometers = Int

const nanometers_per_micron = 1000

pub data FinePoint { radius: Nanometers, height: Nanometers }

// What a fired bowl stands on, and what another can stand on inside it.
pub data Stance {
  foot_radius: Nanometers,
  inside: List<FinePoint>,  // The bare inside, rising from the top of the floor.
  floor: Nanometers,        // From the table to the top of the bare floor.
  glaze: Nanometers,
}

pub fn Stance.of(form: Form, pot: Pot) -> Stance {
  (across, upward) = (pot.clay.across(), pot.clay.upward())
  Stance {
    foot_radius: fired(pot.trimmed.base_radius(), across, :trimming),
    inside: pot.rib.points.map(point => FinePoint {
      radius: fired(point.radius, across, :wet),
      height: fired(point.height, upward, :wet),
    }),
    floor: (pot.outside(:fired).height() - pot.inside(:fired).height()) * nanometers_per_micron,
    glaze: form.glaze() * nanometers_per_micron,
  }
}

// `resize` rounds to whatever unit it's given.
fn fired(length: Microns, shrinkage: Shrinkage, from: Stage) -> Nanometers {
  shrinkage.resize(length * nanometers_per_micron, from, :fired)
}

// Lowers the small bowl until its foot meets the large one's glaze, on the wall or on the floor.
// Returns how far that foot is above the large one's, rounded up.
pub fn resting_height(small: Stance, large: Stance) -> Microns {
  (foot, glaze) = (F64(small.foot_radius), F64(large.glaze))
  var highest = glaze
  for i in 1..large.inside.size {
    highest = max(highest, stop_at(large.inside[i], foot, glaze))
    highest = max(highest, stop_between(large.inside[i - 1], large.inside[i], foot, glaze))
  }

  above_floor = highest.ceil().to_int() else panic("a bowl's height is finite")
  (large.floor + above_floor).ceil_div(nanometers_per_micron)
}

// Returns the height at which the glaze around a corner stops a foot, or 0 if the foot passes it.
fn stop_at(corner: FinePoint, foot: F64, glaze: F64) -> F64 {
  beyond = F64(corner.radius) - foot
  if beyond >= glaze { return 0.0 }
  F64(corner.height) + (glaze * glaze - max(beyond, 0.0).powi(2)).sqrt()
}

// Returns the height at which the glaze on a straight wall stops a foot, or 0 if it doesn't. A wall
// that doesn't widen can only do that at its upper corner.
fn stop_between(low: FinePoint, high: FinePoint, foot: F64, glaze: F64) -> F64 {
  if high.radius <= low.radius { return 0.0 }

  (run, rise) = (F64(high.radius - low.radius), F64(high.height - low.height))
  length = run.hypot(rise)
  along = (foot - F64(low.radius) + glaze * rise / length) / run
  if not (0.0 < along <= 1.0) { return 0.0 }
  F64(low.height) + along * rise + glaze * run / length
}
