// Works back from a form and a capacity to the templates of one pot.
//
// A potter's gauge is set to the wet depth and mouth, in whole millimeters. On a small cup,
// rounding those would move the capacity by several percent. So each is rounded as soon as it's
// known, the rest of the pot makes up the difference, and the templates are drawn to the rounded
// numbers.
import ./clay { Clay }
import ./closing { is_body_closed, is_open_at_neck, is_pot_closed }
import ./form { Capacity, Form }
import ./outline { Curve }
import ./pot { Pot, glazed_capacity }
import ./profile { Profile, to_microns }
import ./units { Microns, microns_per_mm, nearest_mm, whole }

// A form is scaled no taller or wider than this, once it's fired.
pub const largest_mm = 2000

// How far the base may move in or out to make up for rounding the mouth.
const most_lean: Microns = 1000

pub type Misfit = too_large | closed | out_of_tolerance(closest_microliters: Int)

// Shrunk and glazed, the template holds what was asked for, within hundredths of a percent.
pub spec fn is_to_capacity(pot: Pot, form: Form, wanted: Capacity, tolerance: Int) -> Bool {
  held = pot.capacity(form.glaze_mm.units, form.headroom_mm.units)
  (held - wanted.units).abs() * 10_000 <= wanted.units * tolerance
}

pub spec fn is_to_gauge(rib: Profile) -> Bool {
  rib.height() % 1000 == 0 and 2 * rib.rim_radius() % 1000 == 0
}

// `tolerance` is in hundredths of a percent.
pub fn size(form: Form, clay: Clay, wanted: Capacity, tolerance: Int) -> Pot {
  claim if succeeds {
    result.clay == clay and is_to_capacity(result, form, wanted, tolerance)
  }

  // The rib is drawn to a gauge in whole millimeters, so the card's figures aren't rounded.
  claim if succeeds { is_to_gauge(result.rib) }

  claim if succeeds { is_open_at_neck(result, form) }

  pot = closest_pot(form, clay, wanted.units, tolerance)
  if is_pot_closed(pot, form) { fail Misfit.closed }
  microliters = pot.capacity(form.glaze(), form.headroom())
  if not is_within(microliters, wanted.units, tolerance) {
    fail Misfit.out_of_tolerance(microliters)
  }

  pot
}

fn is_within(microliters: Int, wanted: Int, tolerance: Int) -> Bool {
  (microliters - wanted).abs() * whole <= wanted * tolerance
}

fn closest_pot(form: Form, clay: Clay, wanted: Int, tolerance: Int) -> Pot {
  claim if succeeds { result.clay == clay and is_to_gauge(result.rib) }

  curve = Curve.through(form.outline, form.lines)

  // Scale the whole form until it holds enough, and round its wet depth.
  largest = to_microns(F64(largest_mm * microns_per_mm) / max(curve.aspect(), 1.0))
  exact =
    scale_for(form, curve, wanted, largest) else fail misfit_beyond(form, curve, wanted, largest)

  if is_body_closed(curve.profile(exact, exact), form) { fail Misfit.closed }
  rounded = rounded_depth(form, clay, curve, exact)

  // It's rounded up if no width would make up for rounding it down.
  widest = to_microns(min(F64(2 * largest), F64(largest_mm * microns_per_mm) / curve.aspect()))
  is_deep_enough = holds(form, curve.profile(widest, body_height(form, clay, rounded)), wanted)
  depth = if is_deep_enough { rounded } else { rounded + microns_per_mm }
  height = body_height(form, clay, depth)

  // Scale just its width to make up for that, and round its wet mouth.
  width = first_where(1, widest, scale => holds(form, curve.profile(scale, height), wanted))
    else fail misfit_of(form, curve.profile(widest, height))

  body = curve.profile(width, height)
  inside = body.hollow(form.wall(), form.floor()) else panic("a body that holds something is open")

  // The stretch only undoes a micron of rounding, since the body was made for this depth.
  rib = inside.resized(clay, :fired, :wet).stretched_to(depth)
  draft = Draft { body, rib, at_rim: to_whole_mm(2 * rib.rim_radius()) / 2 - rib.rim_radius() }

  // Lean the wall to make up for that. If no lean is enough, the most comes closest.
  lean = first_where(-most_lean, most_lean, at_base => {
    pot = draft.leaned(form, clay, at_base)
    pot.trimmed.is_open() and pot.capacity(form.glaze(), form.headroom()) >= wanted
  })

  pot = draft.leaned(form, clay, lean else most_lean)
  microliters = pot.capacity(form.glaze(), form.headroom())
  if pot.trimmed.is_open() and is_within(microliters, wanted, tolerance) { return pot }

  // A thin stem or a point may have stopped the lean short.
  draft.leaned_over_stem(form, clay, wanted)
}

// A fired body, its wet inside, and how far its wet rim has to move to meet the gauge.
data Draft { body: Profile, rib: Profile, at_rim: Microns }

// Leans the inside and the outside together, which all but keeps the wall's thickness.
fn Draft.leaned(self, form: Form, clay: Clay, at_base: Microns) -> Pot {
  claim result.clay == clay
  claim result.rib.height() == @rib.height()
    and result.rib.rim_radius() == @rib.rim_radius() + @at_rim

  at_floor = at_base + (@at_rim - at_base) * form.floor() / @body.height()
  across = clay.across()
  body = @body.leaned(across.resize(at_base, :wet, :fired), across.resize(@at_rim, :wet, :fired))
  Pot {
    clay,
    rib: @rib.leaned(at_floor, @at_rim),
    trimmed: body.on_foot(form.foot()).resized(clay, :fired, :trimming),
  }
}

// Leans the wall as far as the capacity needs. Where that would cut through the solid clay below
// the floor, it's left as wide as the body is drawn at its narrowest.
fn Draft.leaned_over_stem(self, form: Form, clay: Clay, wanted: Int) -> Pot {
  claim result.clay == clay
  claim result.rib.height() == @rib.height()
    and result.rib.rim_radius() == @rib.rim_radius() + @at_rim

  lean = first_where(-most_lean, most_lean, at_base => {
    @leaned(form, clay, at_base).capacity(form.glaze(), form.headroom()) >= wanted
  })

  pot = @leaned(form, clay, lean else most_lean)
  floor = clay.upward().resize(form.foot() + form.floor(), :fired, :trimming)
  stem = clay.across().resize(max(@body.narrowest_radius(), 1), :fired, :trimming)
  Pot { ..pot, trimmed: pot.trimmed.widened_below(floor, stem) }
}

// Returns the size that's wanted, or none if that's above a limit. The form may be closed there. A
// search for an open one would miss it, since a stem that's under the floor of a small pot rises
// through that of a larger one.
fn scale_for(form: Form, curve: Curve, wanted: Int, limit: Microns) -> Microns? {
  first_where(1, limit, scale => {
    inside = curve.profile(scale, scale).room_inside(form.wall(), form.floor()) else return false
    glazed = inside.room_inside(form.glaze(), form.glaze()) else return false
    glazed.volume_below(glazed.height() - form.headroom()) >= wanted
  })
}

// Returns the nearest wet depth in whole millimeters. But rounding up can lift a stem through the
// floor, so it's rounded down if that would close the form, even at a hundredth more width.
fn rounded_depth(form: Form, clay: Clay, curve: Curve, scale: Microns) -> Microns {
  claim result % 1000 == 0

  exact = clay.upward().resize(scale - form.floor(), :fired, :wet)
  nearest = to_whole_mm(exact)
  body = curve.profile(scale + scale / 100, body_height(form, clay, nearest))
  if nearest > exact and is_body_closed(body, form) { nearest - microns_per_mm } else { nearest }
}

fn holds(form: Form, body: Profile, wanted: Int) -> Bool {
  inside = body.hollow(form.wall(), form.floor()) else return false
  glazed_capacity(inside, form.glaze(), form.headroom()) >= wanted
}

// Says why a body that's as large as is allowed doesn't hold enough.
fn misfit_of(form: Form, body: Profile) -> Misfit {
  if is_body_closed(body, form) { :closed } else { :too_large }
}

// Says why a pot that would be over the largest scale is refused. A form that's closed at that
// scale may be open at the one that's wanted, and past ten times it, it's plainly too large.
fn misfit_beyond(form: Form, curve: Curve, wanted: Int, largest: Microns) -> Misfit {
  if not is_body_closed(curve.profile(largest, largest), form) { return :too_large }
  scale = scale_for(form, curve, wanted, 10 * largest) else return :too_large
  misfit_of(form, curve.profile(scale, scale))
}

// Returns how high the fired body is, above its foot, when its wet inside is this deep.
fn body_height(form: Form, clay: Clay, depth: Microns) -> Microns {
  form.floor() + clay.upward().resize(depth, :wet, :fired)
}

// A gauge can't be set to less than a millimeter.
fn to_whole_mm(length: Microns) -> Microns { max(nearest_mm(length), 1) * microns_per_mm }

// Finds by bisection the first number from low to high that's enough, or none if high isn't.
fn first_where(low: Int, high: Int, is_enough: fn(Int) -> Bool) -> Int? {
  if not is_enough(high) { return none }

  var from = low, to = high
  while from < to {
    middle = from + (to - from) / 2
    if is_enough(middle) { to = middle } else { from = middle + 1 }
  }

  to
}
