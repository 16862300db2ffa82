// Works back from a form and a capacity to the templates of one pot.
//
// A potter's gauge is set to the wet depth and mouth, in whole millimeters. On a small cup,
// rounding those would move the capacity by several percent. So each is rounded as soon as it's
// known, the rest of the pot makes up the difference, and the templates are drawn to the rounded
// numbers. The steps are the scale, the depth, the width, the mouth and the lean.
import ./bisection { first_where }
import ./clay { Clay }
import ./closing { is_body_closed, is_open_at_neck, is_pot_closed }
import ./form { Capacity, Form }
import ./leaning { Draft }
import ./outline { Curve }
import ./pot { Pot, glazed_capacity }
import ./profile { Profile, to_microns }
import ./units { Microns, microns_per_mm, nearest_mm, whole }

// A form is scaled no taller or wider than this, once it's fired.
pub const largest_mm = 2000

// A form that's closed at the largest scale may be open at the one that's wanted. That's looked for
// up to this many times the largest, beyond which the pot is plainly too large.
const most_oversize = 10

// A tall form at the largest scale still has to widen if its depth is rounded down, so the search
// for a width goes on to this many times that scale. It's only a generous place to stop.
const most_widening = 2

pub type Misfit =
  | too_large
  | closed  // It's the body at its scale or at its widest, or the finished pot. See closing.stet.
  | out_of_tolerance(closest_microliters: Int)

// Shrunk and glazed, the template holds what was asked for, within hundredths of a percent.
pub spec fn is_to_capacity(pot: Pot, form: Form, wanted: Capacity, tolerance: Int) -> Bool {
  held = pot.capacity(form.glaze_mm.units, form.headroom_mm.units)
  (held - wanted.units).abs() * 10_000 <= wanted.units * tolerance
}

pub spec fn is_to_gauge(rib: Profile) -> Bool {
  rib.height() % 1000 == 0 and 2 * rib.rim_radius() % 1000 == 0
}

// `tolerance` is in hundredths of a percent.
pub fn size(form: Form, clay: Clay, wanted: Capacity, tolerance: Int) -> Pot {
  claim if succeeds {
    result.clay == clay and is_to_capacity(result, form, wanted, tolerance)
  }

  // The rib is drawn to a gauge in whole millimeters, so the card's figures aren't rounded.
  claim if succeeds { is_to_gauge(result.rib) }

  claim if succeeds { is_open_at_neck(result, form) }

  closest = closest_pot(form, clay, wanted, tolerance)
  if is_pot_closed(closest.pot, form) { fail Misfit.closed }
  if not closest.is_within { fail Misfit.out_of_tolerance(closest.microliters) }
  closest.pot
}

// A pot, what it holds once it's glazed, and whether that's within the tolerance.
data Attempt { pot: Pot, microliters: Int, is_within: Bool }

fn Attempt.of(take pot: Pot, form: Form, wanted: Capacity, tolerance: Int) -> Attempt {
  claim identical(result.pot, pot)
  claim result.is_within == is_to_capacity(pot, form, wanted, tolerance)

  microliters = pot.capacity(form.glaze(), form.headroom())
  is_within = (microliters - wanted.units).abs() * whole <= wanted.units * tolerance
  Attempt { pot, microliters, is_within }
}

fn closest_pot(form: Form, clay: Clay, wanted: Capacity, tolerance: Int) -> Attempt {
  claim if succeeds { result.pot.clay == clay and is_to_gauge(result.pot.rib) }
  claim if succeeds {
    result.is_within == is_to_capacity(result.pot, form, wanted, tolerance)
  }

  request = Request { form, clay, wanted, curve: Curve.through(form.outline, form.lines) }
  depth = request.wet_depth(request.scale())
  draft = request.draft(request.width(depth), depth)

  // A thin stem or a point stops the lean, so long as that leaves a whole pot within the tolerance.
  stopped = Attempt.of(draft.leaned_to_hold(wanted.units, :stop), form, wanted, tolerance)
  if stopped.is_within and stopped.pot.trimmed.is_open() { return stopped }
  Attempt.of(draft.leaned_to_hold(wanted.units, :lean_on), form, wanted, tolerance)
}

// One pot that's to be sized. A scale is the height of its fired body, above the foot, and a width
// is given as the scale at which the form is that wide.
data Request { form: read Form, clay: read Clay, wanted: Capacity, curve: Curve }

// Returns the scale at which the form, in its own proportions, holds what's wanted.
fn Request.scale(self) -> Microns {
  scale = @scale_up_to(@largest_scale()) else {
    fail if @is_closed_though_oversize() { Misfit.closed } else { Misfit.too_large }
  }

  if @is_closed_at(scale) { fail Misfit.closed }
  scale
}

// Returns the least scale that has room for what's wanted, or none if that's above a limit. The
// form may be closed there. A search for an open one would miss it, since a stem that's under the
// floor of a small pot rises through that of a larger one.
fn Request.scale_up_to(self, limit: Microns) -> Microns? {
  first_where(1, limit, scale => {
    inside = @curve.profile(scale, scale).room_inside(@form.wall(), @form.floor()) else return false
    glazed = inside.room_inside(@form.glaze(), @form.glaze()) else return false
    glazed.volume_below(glazed.height() - @form.headroom()) >= @wanted.units
  })
}

// A pot that's over the limit is called closed only if it's so both there and at its own scale.
fn Request.is_closed_though_oversize(self) -> Bool {
  @is_closed_at(@largest_scale())
    and @scale_up_to(most_oversize * @largest_scale()) is some(scale)
    and @is_closed_at(scale)
}

fn Request.is_closed_at(self, scale: Microns) -> Bool {
  is_body_closed(@curve.profile(scale, scale), @form)
}

// Returns the gauge's depth, which is the nearest whole millimeter unless that can't be made.
fn Request.wet_depth(self, scale: Microns) -> Microns {
  claim result % 1000 == 0

  exact = @clay.upward().resize(scale - @form.floor(), :fired, :wet)
  nearest = to_whole_mm(exact)
  (shallower, deeper) = (nearest - microns_per_mm, nearest + microns_per_mm)
  if nearest > exact and @lifts_stem_through_floor(scale, nearest) {
    if @is_deep_enough(shallower) { shallower } else { nearest }
  } else {
    if @is_deep_enough(nearest) { nearest } else { deeper }
  }
}

// Stretching a body to a greater depth raises its stem. It can also just close a cone that was
// barely open, but the search for a width opens that again. So the body is given a hundredth more
// width, which costs about the usual tolerance of 2%, and only counts if it's closed even then.
fn Request.lifts_stem_through_floor(self, scale: Microns, depth: Microns) -> Bool {
  is_body_closed(@body(scale + scale / 100, depth), @form)
}

fn Request.is_deep_enough(self, depth: Microns) -> Bool { @holds(@largest_width(), depth) }

// Returns the width that makes up for rounding the depth.
fn Request.width(self, depth: Microns) -> Microns {
  first_where(1, @largest_width(), width => @holds(width, depth)) else {
    widest = @body(@largest_width(), depth)
    fail if is_body_closed(widest, @form) { Misfit.closed } else { Misfit.too_large }
  }
}

// Hollows the body, and rounds its wet mouth to the gauge.
fn Request.draft(self, width: Microns, depth: Microns) -> Draft {
  claim identical(result.clay, @clay)
  claim result.rib.height() == depth and 2 * (result.rib.rim_radius() + result.at_rim) % 1000 == 0

  body = @body(width, depth)
  inside =
    body.hollow(@form.wall(), @form.floor()) else panic("a body that holds something is open")

  // The stretch only undoes a micron of rounding, since the body was made for this depth.
  rib = inside.resized(@clay, :fired, :wet).stretched_to(depth)
  at_rim = to_whole_mm(2 * rib.rim_radius()) / 2 - rib.rim_radius()
  Draft { form: @form, clay: @clay, body, rib, at_rim }
}

fn Request.holds(self, width: Microns, depth: Microns) -> Bool {
  inside = @body(width, depth).hollow(@form.wall(), @form.floor()) else return false
  glazed_capacity(inside, @form.glaze(), @form.headroom()) >= @wanted.units
}

// Returns the fired body, above its foot, whose wet inside is this deep.
fn Request.body(self, width: Microns, depth: Microns) -> Profile {
  @curve.profile(width, @form.floor() + @clay.upward().resize(depth, :wet, :fired))
}

fn Request.largest_scale(self) -> Microns {
  to_microns(F64(largest_mm * microns_per_mm) / max(@curve.aspect(), 1.0))
}

fn Request.largest_width(self) -> Microns {
  at_limit = F64(largest_mm * microns_per_mm) / @curve.aspect()
  to_microns(min(F64(most_widening * @largest_scale()), at_limit))
}

// A gauge can't be set to less than a millimeter.
fn to_whole_mm(length: Microns) -> Microns { max(nearest_mm(length), 1) * microns_per_mm }
