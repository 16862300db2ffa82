// Moves a pot's rim to meet its gauge, and then its base to keep its capacity. Between the two, the
// wall leans a little.
import ./bisection
import ./clay { Clay }
import ./form { Form }
import ./pot { Pot }
import ./profile { Profile }
import ./units { Microns }

// How far the base may move in or out.
const most_lean: Microns = 1000

// A fired body, its wet inside, and how far its wet rim has to move to meet the gauge.
pub data Draft { form: read Form, clay: read Clay, body: Profile, rib: Profile, at_rim: Microns }

// What to do where leaning in would cut through a thin stem or a point.
pub type AtStem =
  | stop     // Lean no further, though the pot then holds too much.
  | lean_on  // Go on, and put back the solid clay that's cut from below the floor.

// Returns the pot whose base is furthest in, of those that hold enough. If none does, it returns
// the one that comes closest.
pub fn Draft.leaned_to_hold(self, wanted: Int, at_stem: AtStem) -> Pot {
  claim result.clay == @clay
  claim result.rib.height() == @rib.height()
    and result.rib.rim_radius() == @rib.rim_radius() + @at_rim

  lean = bisection.first_where(-most_lean, most_lean, at_base => {
    pot = @leaned(at_base)
    is_allowed = at_stem is :lean_on or pot.trimmed.is_open()
    is_allowed and pot.capacity(@form.glaze(), @form.headroom()) >= wanted
  })

  pot = @leaned(lean else most_lean)
  match at_stem {
    :stop => pot
    :lean_on => Pot { ..pot, trimmed: @with_stem(pot.trimmed) }
  }
}

// Leans the inside and the outside together, which all but keeps the wall's thickness.
fn Draft.leaned(self, at_base: Microns) -> Pot {
  claim result.clay == @clay
  claim result.rib.height() == @rib.height()
    and result.rib.rim_radius() == @rib.rim_radius() + @at_rim

  at_floor = at_base + (@at_rim - at_base) * @form.floor() / @body.height()
  across = @clay.across()
  body = @body.leaned(across.resize(at_base, :wet, :fired), across.resize(@at_rim, :wet, :fired))
  Pot {
    clay: @clay,
    rib: @rib.leaned(at_floor, @at_rim),
    trimmed: body.on_foot(@form.foot()).resized(@clay, :fired, :trimming),
  }
}

// Leaves the solid clay below the floor at least as wide as the body is drawn at its narrowest.
fn Draft.with_stem(self, trimmed: Profile) -> Profile {
  floor = @clay.upward().resize(@form.foot() + @form.floor(), :fired, :trimming)
  stem = @clay.across().resize(max(@body.narrowest_radius(), 1), :fired, :trimming)
  trimmed.widened_below(floor, stem)
}
