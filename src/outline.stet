// The master's drawing of a form, and the curve through its marks.
import json { Json }
import ./profile { Point, Profile, to_microns }
import ./units { Microns }

// Only an outline's proportions count, so it can be measured in any unit.
pub type Height = Decimal(3) where 0 <= it <= 100_000
pub type Diameter = Decimal(3) where 0.001 <= it <= 100_000

pub data Mark { height: Height, diameter: Diameter }

pub Mark is Json

pub type Outline = List<Mark>
  where is_rising(it), "needs two or more marks, each higher than the one before"

fn is_rising(marks: [Mark]) -> Bool {
  marks.size >= 2 and every i in 1..marks.size { marks[i - 1].height < marks[i].height }
}

// Returns true if some mark is narrower than the one before it.
pub fn narrows(marks: [Mark]) -> Bool {
  any i in 1..marks.size { marks[i].diameter < marks[i - 1].diameter }
}

// How the marks are joined.
pub type Lines = smooth | straight

pub Lines is Json

// A place on a curve, in shares of the form's height.
data Place { radius: F64, height: F64 }

// A form's proportions, apart from any size.
pub type Curve { places: List<Place> }

// About how many straight lines stand in for a smooth curve.
const smooth_steps = 96.0

pub fn Curve.through(outline: Outline, lines: Lines) -> Curve {
  base = outline[0].height.units
  span = F64(outline[outline.size - 1].height.units - base)
  marks = outline.map(mark => Place {
    radius: F64(mark.diameter.units) / 2.0 / span,
    height: F64(mark.height.units - base) / span,
  })

  match lines {
    :smooth => Curve { places: smoothed(marks) }
    :straight => Curve { places: marks }
  }
}

// Makes the radius and the height each a monotone cubic of the distance along the outline. So the
// curve never turns downward, or bulges past the marks on either side of it.
fn smoothed(marks: [Place]) -> List<Place> {
  lengths = List.filled_by(marks.size - 1, i => distance(marks[i], marks[i + 1]))
  total = lengths.sum()
  outward = slopes_at(marks.map(mark => mark.radius), lengths)
  upward = slopes_at(marks.map(mark => mark.height), lengths)

  var places: List<Place> = [marks[0]]
  for i, length in lengths {
    (low, high) = (marks[i], marks[i + 1])
    steps = (smooth_steps * length / total).ceil().to_int() else panic("it's a share of the steps")
    for step in 1..steps {
      t = F64(step) / F64(steps)
      places.push(Place {
        radius: cubic(low.radius, high.radius, outward[i] * length, outward[i + 1] * length, t),
        height: cubic(low.height, high.height, upward[i] * length, upward[i + 1] * length, t),
      })
    }

    places.push(high)
  }

  places
}

fn distance(a: Place, b: Place) -> F64 { (b.radius - a.radius).hypot(b.height - a.height) }

// Goes from one value to another as t goes from 0 to 1, with the given slope at each end.
fn cubic(from: F64, to: F64, from_slope: F64, to_slope: F64, t: F64) -> F64 {
  eased = (to - from) * t * t * (3.0 - 2.0 * t)
  bend = t * (1.0 - t) * (from_slope * (1.0 - t) - to_slope * t)
  from + (eased + bend)
}

// Returns how fast a value grows along the outline at each mark.
fn slopes_at(values: [F64], lengths: [F64]) -> List<F64> {
  chords = List.filled_by(lengths.size, i => (values[i + 1] - values[i]) / lengths[i])
  last = chords.size
  var slopes = List.filled(values.size, chords[0])
  if last == 1 { return slopes }

  for i in 1..last {
    (before, after) = (chords[i - 1], chords[i])

    // The slope of the parabola through three marks is the most natural. Fritsch and Carlson's
    // limit on it prevents a bulge.
    natural = (before * lengths[i] + after * lengths[i - 1]) / (lengths[i - 1] + lengths[i])
    limit = if before * after <= 0.0 { 0.0 } else { 3.0 * min(before.abs(), after.abs()) }
    slopes[i] = natural.clamp(-limit, limit)
  }

  // The curve straightens out toward its base and its rim.
  slopes[0] = (3.0 * chords[0] - slopes[1]) / 2.0
  slopes[last] = (3.0 * chords[last - 1] - slopes[last - 1]) / 2.0
  slopes
}

// Returns the form's greatest diameter divided by its height.
pub fn Curve.aspect(self) -> F64 {
  2.0 * (@places.map(place => place.radius).max() else panic("a curve has places"))
}

// Returns the form at a height, with the widths that it would have if it were `scale` high.
pub fn Curve.profile(self, scale: Microns, height: Microns) -> Profile {
  points = @places.map(place => Point {
    radius: to_microns(place.radius * F64(scale)),
    height: to_microns(place.height * F64(height)),
  })

  Profile { points }
}
