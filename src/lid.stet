// Sizes a lid from its own jar's templates. A lid is thrown and drawn upside down, so its base is
// the crown of its dome and its rim is the end of its flange.
import ./clay { Clay, Shrinkage, Stage }
import ./form { Form }
import ./pot { Pot }
import ./profile { Point, Profile }
import ./units { Microns, WholeMm, microns_per_mm, nearest_mm }

// A diameter for calipers. Each figure is safe by itself, whichever the potter works to.
pub data Calipers { wet: WholeMm, trimming: WholeMm, fired: WholeMm }

pub data Lid { pot: Pot, flange: Calipers, cover: Calipers }

pub type LidMisfit = jar_too_shallow | mouth_too_narrow | too_loose

const dome_steps = 24

// A gauge can't be set to a flange's bore if it fires to less than this.
const least_bore: Microns = 1000

// A lid is loose if it shifts by more than this, on top of its play on both sides.
const most_extra_shift: Microns = 2000

// The widest and the narrowest that a diameter fires to, whichever figure it's made to.
spec fn Calipers.widest(self, shrinkage: Shrinkage) -> Int {
  left = shrinkage.left_at(:fired)
  thrown = (@wet * 1000 * left).ceil_div(shrinkage.left_at(:wet))
  trimmed = (@trimming * 1000 * left).ceil_div(shrinkage.left_at(:trimming))
  max(max(thrown, trimmed), @fired * 1000)
}

spec fn Calipers.narrowest(self, shrinkage: Shrinkage) -> Int {
  left = shrinkage.left_at(:fired)
  thrown = (@wet * 1000 * left).floor_div(shrinkage.left_at(:wet))
  trimmed = (@trimming * 1000 * left).floor_div(shrinkage.left_at(:trimming))
  min(min(thrown, trimmed), @fired * 1000)
}

// From a level up to its top, a straight wall is nowhere narrower than this diameter.
spec fn line_admits(low: Point, high: Point, level: Int, diameter: Int) -> Bool {
  (low.height < level or diameter <= 2 * low.radius)
    and (high.height < level or diameter <= 2 * high.radius)
    and every height in max(level, low.height)..high.height {
      diameter * (high.height - low.height)
        <= 2 * (low.radius * (high.height - height) + high.radius * (height - low.height))
    }
}

spec fn admits(inside: Profile, level: Int, diameter: Int) -> Bool {
  every i in 1..inside.points.size {
    line_admits(inside.points[i - 1], inside.points[i], level, diameter)
  }
}

// From a level up to its top, a straight wall is everywhere wider than this diameter.
spec fn line_exceeds(low: Point, high: Point, level: Int, diameter: Int) -> Bool {
  (low.height < level or diameter < 2 * low.radius)
    and (high.height < level or diameter < 2 * high.radius)
    and every height in max(level, low.height)..high.height {
      diameter * (high.height - low.height)
        < 2 * (low.radius * (high.height - height) + high.radius * (height - low.height))
    }
}

spec fn exceeds(inside: Profile, level: Int, diameter: Int) -> Bool {
  every i in 1..inside.points.size {
    line_exceeds(inside.points[i - 1], inside.points[i], level, diameter)
  }
}

// An upside-down lid ends with a level ledge as wide as the cover, and then an upright flange.
spec fn is_drawn_with(outline: Profile, flange_mm: Int, cover_mm: Int, depth: Int) -> Bool {
  [.., edge, root, end] = outline.points else return false
  2 * edge.radius == cover_mm * 1000
    and edge.height == root.height
    and 2 * root.radius == flange_mm * 1000
    and end.radius == root.radius
    and end.height == root.height + depth
}

// The flange never jams. At every height that it reaches, there's room on each side for both glazes
// and the play. It keeps as much below it, even if it's made a millimeter too deep.
pub spec fn Lid.goes_into(self, jar: Pot, form: Form) -> Bool {
  (mouth, style) = (jar.inside(:fired), form.lid_style())
  clearance = 2 * form.glaze_mm.units + style.play_mm.units
  level = mouth.height() - style.flange_mm.units - 1000 - clearance
  level > 0 and admits(mouth, level, @flange.widest(jar.clay.shrinkage) + 2 * clearance)
}

// The cover can't fall through the mouth, and it overhangs the rim.
pub spec fn Lid.covers(self, jar: Pot, form: Form) -> Bool {
  width = @cover.narrowest(jar.clay.shrinkage)
  width > 2 * jar.inside(:fired).rim_radius()
    and width >= 2 * (jar.outside(:fired).rim_radius() + form.lid_style().overhang_mm.units)
}

// Pushed sideways as far as it goes, the glazed lid still covers the glazed mouth. The flange meets
// the wall before then, even if it's made half a millimeter too short.
pub spec fn Lid.stays_on(self, jar: Pot, form: Form) -> Bool {
  (mouth, shrinkage) = (jar.inside(:fired), jar.clay.shrinkage)
  level = mouth.height() - form.lid_style().flange_mm.units + 500
  overlap = @cover.narrowest(shrinkage) + 4 * form.glaze_mm.units - 2 * mouth.rim_radius()
  not admits(mouth, level, @flange.narrowest(shrinkage) + overlap)
}

// At every height that the flange reaches, the glazed lid has room to shift by more than this.
pub spec fn Lid.shifts_over(self, jar: Pot, form: Form, distance: Int) -> Bool {
  opaque

  mouth = jar.inside(:fired)
  level = mouth.height() - form.lid_style().flange_mm.units
  exceeds(mouth, level, @flange.fired * 1000 + 4 * form.glaze_mm.units + distance)
}

// The lid is of its jar's clay, and its trimming template has the flange and the cover that are on
// its card.
pub spec fn Lid.is_drawn_for(self, jar: Pot, form: Form) -> Bool {
  depth = jar.clay.upward().resize(form.lid_style().flange_mm.units, :fired, :trimming)
  @pot.clay == jar.clay and is_drawn_with(@pot.trimmed, @flange.trimming, @cover.trimming, depth)
}

pub fn fit(form: Form, jar: Pot) -> Lid {
  claim if succeeds { result.goes_into(jar, form) }
  claim if succeeds { result.covers(jar, form) }
  claim if succeeds { result.stays_on(jar, form) }
  claim if succeeds { result.is_drawn_for(jar, form) }

  // Even when it's fired, the flange's bore is wide enough for a gauge.
  claim if succeeds { 2 * result.pot.inside(:fired).rim_radius() >= 1000 }

  widest_flange = flange_limit(form, jar) else fail LidMisfit.jar_too_shallow
  narrowest_cover = cover_limit(form, jar)
  flange = Calipers.within(widest_flange, jar.clay.across())
  cover = Calipers.beyond(narrowest_cover, jar.clay.across())

  trimmed = trimming_outline(form, jar.clay, flange.trimming, cover.trimming)
  rib = rib_for(form, jar.clay, trimmed) else fail LidMisfit.mouth_too_narrow
  pot = Pot { clay: jar.clay, rib, trimmed }

  if could_slide_off(form, jar, widest_flange, narrowest_cover) { fail LidMisfit.too_loose }
  if 2 * pot.inside(:fired).rim_radius() < least_bore { fail LidMisfit.mouth_too_narrow }
  Lid { pot, flange, cover }
}

// Returns the widest fired flange that leaves room on each side for both glazes and the play, or
// none if the jar is too shallow for one.
fn flange_limit(form: Form, jar: Pot) -> Microns? {
  (mouth, style) = (jar.inside(:fired), form.lid_style())
  clearance = 2 * form.glaze() + style.play_mm.units

  // The flange keeps its clearance below it too, even if the card rounds its depth up.
  deepest_level = mouth.height() - style.flange_mm.units - microns_per_mm - clearance
  if deepest_level <= 0 { return none }
  2 * (narrowest_above(mouth, deepest_level).down - clearance)
}

// Returns the narrowest fired cover that overhangs the rim, and a whole wall around the mouth.
fn cover_limit(form: Form, jar: Pot) -> Microns {
  rim = max(jar.outside(:fired).rim_radius(), jar.inside(:fired).rim_radius() + form.wall())
  2 * (rim + form.lid_style().overhang_mm.units)
}

// A flange is sized to a little more of the mouth than it reaches, so it's loose if the mouth
// narrows there. Rounding can also take a millimeter off its width, and half of one off its depth.
fn could_slide_off(form: Form, jar: Pot, widest_flange: Microns, narrowest_cover: Microns) -> Bool {
  mouth = jar.inside(:fired)
  shallowest_level = mouth.height() - form.lid_style().flange_mm.units + microns_per_mm / 2
  narrowest_flange = widest_flange - microns_per_mm

  // `down` is rounded down, so a micron more is past the real wall, and is sure to have met it.
  stopping_radius = narrowest_above(mouth, shallowest_level).down + 1
  most_shift = 2 * stopping_radius - narrowest_flange - 4 * form.glaze()
  most_shift > narrowest_cover - 2 * mouth.rim_radius()
}

// Returns the wet inside that leaves a wall all around, or none if the wall fills the flange.
fn rib_for(form: Form, clay: Clay, trimmed: Profile) -> Profile? {
  hollow = try trimmed.resized(clay, :trimming, :fired).hollow(form.wall(), form.wall())
  without_undercut(hollow).resized(clay, :fired, :wet)
}

// Under the dome there's room to hollow out past the flange, but a rib couldn't be lifted from
// there.
fn without_undercut(hollow: Profile) -> Profile {
  bore = hollow.rim_radius()
  Profile { points: hollow.points.map(point => Point { ..point, radius: min(point.radius, bore) }) }
}

// Returns how far the fired lid shifts from side to side, if that's too much more than its play.
pub fn Lid.loose_shift(self, jar: Pot, form: Form) -> WholeMm? {
  claim (result is not none)
    == @shifts_over(jar, form, 2 * form.lid_style().play_mm.units + most_extra_shift)

  (inside, style) = (jar.inside(:fired), form.lid_style())
  radius = narrowest_above(inside, inside.height() - style.flange_mm.units)
  filled = @flange.fired * microns_per_mm + 4 * form.glaze()
  if 2 * radius.up - filled <= 2 * style.play_mm.units + most_extra_shift { return none }
  nearest_mm(2 * radius.down - filled)
}

// On a slope, a radius can fall between two microns. It's over a limit just when `up` is, and
// reaches one just when `down` does.
data Radius { down: Microns, up: Microns }

fn Radius.exactly(radius: Microns) -> Radius { Radius { down: radius, up: radius } }

fn Radius.lesser(self, other: Radius) -> Radius {
  Radius { down: min(@down, other.down), up: min(@up, other.up) }
}

fn narrowest_above(inside: Profile, level: Microns) -> Radius {
  require level <= inside.height()

  claim every diameter: Int {
    if diameter <= 2 * result.down { admits(inside, level, diameter) }
  }

  claim every diameter: Int {
    if diameter >= 2 * (result.down + 1) { not admits(inside, level, diameter) }
  }

  claim every radius: Int { (radius < result.up) == exceeds(inside, level, 2 * radius) }

  var narrowest = Radius.exactly(inside.rim_radius())
  for i in 1..inside.points.size {
    (low, high) = (inside.points[i - 1], inside.points[i])
    if high.height >= level { narrowest = narrowest.lesser(narrowest_on(low, high, level)) }
  }

  narrowest
}

// Returns the least radius on the part of a straight wall that's at or above a level.
fn narrowest_on(low: Point, high: Point, level: Microns) -> Radius {
  require level <= high.height

  claim every diameter: Int {
    if diameter <= 2 * result.down { line_admits(low, high, level, diameter) }
  }

  claim every diameter: Int {
    if diameter >= 2 * (result.down + 1) { not line_admits(low, high, level, diameter) }
  }

  claim every radius: Int {
    (radius < result.up) == line_exceeds(low, high, level, 2 * radius)
  }

  if low.height >= level { return Radius.exactly(min(low.radius, high.radius)) }
  weighted = low.radius * (high.height - level) + high.radius * (level - low.height)
  rise = high.height - low.height
  at_level = Radius { down: weighted.floor_div(rise), up: weighted.ceil_div(rise) }
  at_level.lesser(Radius.exactly(high.radius))
}

fn Calipers.within(room: Microns, shrinkage: Shrinkage) -> Calipers {
  claim result.widest(shrinkage) <= room
  claim result.narrowest(shrinkage) >= room - 1000

  Calipers {
    wet: at_most(room, shrinkage, :wet),
    trimming: at_most(room, shrinkage, :trimming),
    fired: at_most(room, shrinkage, :fired),
  }
}

fn Calipers.beyond(span: Microns, shrinkage: Shrinkage) -> Calipers {
  claim result.narrowest(shrinkage) >= span

  Calipers {
    wet: at_least(span, shrinkage, :wet),
    trimming: at_least(span, shrinkage, :trimming),
    fired: at_least(span, shrinkage, :fired),
  }
}

// Returns the most whole millimeters at a stage that fire to no more than a length.
fn at_most(fired: Microns, shrinkage: Shrinkage, stage: Stage) -> WholeMm {
  claim result * 1000 * shrinkage.left_at(:fired) <= fired * shrinkage.left_at(stage)
  claim (result + 1) * 1000 * shrinkage.left_at(:fired) > fired * shrinkage.left_at(stage)

  (fired * shrinkage.left_at(stage)).floor_div(microns_per_mm * shrinkage.left_at(:fired))
}

// Returns the fewest whole millimeters at a stage that fire to no less than a length.
fn at_least(fired: Microns, shrinkage: Shrinkage, stage: Stage) -> WholeMm {
  claim result * 1000 * shrinkage.left_at(:fired) >= fired * shrinkage.left_at(stage)
  claim (result - 1) * 1000 * shrinkage.left_at(:fired) < fired * shrinkage.left_at(stage)

  (fired * shrinkage.left_at(stage)).ceil_div(microns_per_mm * shrinkage.left_at(:fired))
}

// Draws a flat crown, the dome, the cover's edge, the ledge that rests on the jar, and the flange.
fn trimming_outline(form: Form, clay: Clay, flange_mm: WholeMm, cover_mm: WholeMm) -> Profile {
  spec depth = clay.upward().resize(form.lid_style().flange_mm.units, :fired, :trimming)

  claim is_drawn_with(result, flange_mm, cover_mm, depth)

  (flange, cover) = (flange_mm * microns_per_mm / 2, cover_mm * microns_per_mm / 2)
  crown = cover / 4
  rise = clay.upward().resize(form.lid_style().rise_mm.units, :fired, :trimming)
  ledge = rise + clay.upward().resize(form.wall(), :fired, :trimming)
  end = ledge + clay.upward().resize(form.lid_style().flange_mm.units, :fired, :trimming)

  var points = List.filled_by(dome_steps + 1, step => Point {
    radius: crown + (cover - crown) * step / dome_steps,
    height: rise * step * step / (dome_steps * dome_steps),
  })

  points.push(Point { radius: cover, height: ledge })
  points.push(Point { radius: flange, height: ledge })
  points.push(Point { radius: flange, height: end })
  Profile { points }
}
