// Works back from a form and a capacity to the templates of one pot.
//
// A potter's gauge is set to the wet depth and mouth, in whole millimeters. On a small cup,
// rounding those would move the capacity by several percent. So each is rounded as soon as it's
// known, the rest of the pot makes up the difference, and the templates are drawn to the rounded
// numbers.
import ./bisection { first_where }
import ./clay { Clay }
import ./closing { is_body_closed, is_open_at_neck, is_pot_closed }
import ./form { Capacity, Form }
import ./leaning { AtStem, Draft }
import ./outline { Curve }
import ./pot { Pot, glazed_capacity }
import ./profile { Profile, to_microns }
import ./units { Microns, microns_per_mm, nearest_mm, whole }

// A form is scaled no taller or wider than this, once it's fired.
pub const largest_mm = 2000

pub type Misfit = too_large | closed | out_of_tolerance(closest_microliters: Int)

// Shrunk and glazed, the template holds what was asked for, within hundredths of a percent.
pub spec fn is_to_capacity(pot: Pot, form: Form, wanted: Capacity, tolerance: Int) -> Bool {
  held = pot.capacity(form.glaze_mm.units, form.headroom_mm.units)
  (held - wanted.units).abs() * 10_000 <= wanted.units * tolerance
}

pub spec fn is_to_gauge(rib: Profile) -> Bool {
  rib.height() % 1000 == 0 and 2 * rib.rim_radius() % 1000 == 0
}

// `tolerance` is in hundredths of a percent.
pub fn size(form: Form, clay: Clay, wanted: Capacity, tolerance: Int) -> Pot {
  claim if succeeds {
    result.clay == clay and is_to_capacity(result, form, wanted, tolerance)
  }

  // The rib is drawn to a gauge in whole millimeters, so the card's figures aren't rounded.
  claim if succeeds { is_to_gauge(result.rib) }

  claim if succeeds { is_open_at_neck(result, form) }

  closest = closest_pot(form, clay, wanted, tolerance)
  if is_pot_closed(closest.pot, form) { fail Misfit.closed }
  if not closest.is_within { fail Misfit.out_of_tolerance(closest.microliters) }
  closest.pot
}

// A pot, what it holds once it's glazed, and whether that's within the tolerance.
data Attempt { pot: Pot, microliters: Int, is_within: Bool }

fn attempt(draft: Draft, at_stem: AtStem, wanted: Capacity, tolerance: Int) -> Attempt {
  claim result.is_within == is_to_capacity(result.pot, draft.form, wanted, tolerance)
  claim result.pot == draft.leaned_to_hold(wanted.units, at_stem)

  pot = draft.leaned_to_hold(wanted.units, at_stem)
  microliters = pot.capacity(draft.form.glaze(), draft.form.headroom())
  is_within = (microliters - wanted.units).abs() * whole <= wanted.units * tolerance
  Attempt { pot, microliters, is_within }
}

// A thin stem or a point stops the lean, unless that costs the pot its tolerance or is cut anyway.
fn closest_pot(form: Form, clay: Clay, wanted: Capacity, tolerance: Int) -> Attempt {
  claim if succeeds { result.pot.clay == clay and is_to_gauge(result.pot.rib) }
  claim if succeeds {
    result.is_within == is_to_capacity(result.pot, form, wanted, tolerance)
  }

  draft = draft_for(form, clay, wanted.units)
  stopped = attempt(draft, :stop, wanted, tolerance)
  if stopped.is_within and stopped.pot.trimmed.is_open() { return stopped }
  attempt(draft, :lean_on, wanted, tolerance)
}

fn draft_for(form: Form, clay: Clay, wanted: Int) -> Draft {
  from form, clay

  curve = Curve.through(form.outline, form.lines)

  // Scale the whole form until it holds enough, and round its wet depth.
  largest = to_microns(F64(largest_mm * microns_per_mm) / max(curve.aspect(), 1.0))
  exact =
    scale_for(form, curve, wanted, largest) else fail misfit_beyond(form, curve, wanted, largest)

  if is_body_closed(curve.profile(exact, exact), form) { fail Misfit.closed }
  rounded = rounded_depth(form, clay, curve, exact)

  // It's rounded up if no width would make up for rounding it down.
  widest = to_microns(min(F64(2 * largest), F64(largest_mm * microns_per_mm) / curve.aspect()))
  is_deep_enough = holds(form, curve.profile(widest, body_height(form, clay, rounded)), wanted)
  depth = if is_deep_enough { rounded } else { rounded + microns_per_mm }
  height = body_height(form, clay, depth)

  // Scale just its width to make up for that, and round its wet mouth.
  width = first_where(1, widest, scale => holds(form, curve.profile(scale, height), wanted))
    else fail misfit_of(form, curve.profile(widest, height))

  body = curve.profile(width, height)
  inside = body.hollow(form.wall(), form.floor()) else panic("a body that holds something is open")

  // The stretch only undoes a micron of rounding, since the body was made for this depth.
  rib = inside.resized(clay, :fired, :wet).stretched_to(depth)
  at_rim = to_whole_mm(2 * rib.rim_radius()) / 2 - rib.rim_radius()
  Draft { form, clay, body, rib, at_rim }
}

// Returns the size that's wanted, or none if that's above a limit. The form may be closed there. A
// search for an open one would miss it, since a stem that's under the floor of a small pot rises
// through that of a larger one.
fn scale_for(form: Form, curve: Curve, wanted: Int, limit: Microns) -> Microns? {
  first_where(1, limit, scale => {
    inside = curve.profile(scale, scale).room_inside(form.wall(), form.floor()) else return false
    glazed = inside.room_inside(form.glaze(), form.glaze()) else return false
    glazed.volume_below(glazed.height() - form.headroom()) >= wanted
  })
}

// Returns the nearest wet depth in whole millimeters. But rounding up can lift a stem through the
// floor, so it's rounded down if that would close the form, even at a hundredth more width.
fn rounded_depth(form: Form, clay: Clay, curve: Curve, scale: Microns) -> Microns {
  claim result % 1000 == 0

  exact = clay.upward().resize(scale - form.floor(), :fired, :wet)
  nearest = to_whole_mm(exact)
  body = curve.profile(scale + scale / 100, body_height(form, clay, nearest))
  if nearest > exact and is_body_closed(body, form) { nearest - microns_per_mm } else { nearest }
}

fn holds(form: Form, body: Profile, wanted: Int) -> Bool {
  inside = body.hollow(form.wall(), form.floor()) else return false
  glazed_capacity(inside, form.glaze(), form.headroom()) >= wanted
}

// Says why a body that's as large as is allowed doesn't hold enough.
fn misfit_of(form: Form, body: Profile) -> Misfit {
  if is_body_closed(body, form) { :closed } else { :too_large }
}

// Says why a pot that would be over the largest scale is refused. A form that's closed at that
// scale may be open at the one that's wanted, and past ten times it, it's plainly too large.
fn misfit_beyond(form: Form, curve: Curve, wanted: Int, largest: Microns) -> Misfit {
  if not is_body_closed(curve.profile(largest, largest), form) { return :too_large }
  scale = scale_for(form, curve, wanted, 10 * largest) else return :too_large
  misfit_of(form, curve.profile(scale, scale))
}

// Returns how high the fired body is, above its foot, when its wet inside is this deep.
fn body_height(form: Form, clay: Clay, depth: Microns) -> Microns {
  form.floor() + clay.upward().resize(depth, :wet, :fired)
}

// A gauge can't be set to less than a millimeter.
fn to_whole_mm(length: Microns) -> Microns { max(nearest_mm(length), 1) * microns_per_mm }
