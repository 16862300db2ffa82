// Sizes one of a studio's pots, or tells the master why it can't be made.
import ./clay { Clay }
import ./closing
import ./form { Capacity, Form }
import ./pot { Pot }
import ./sizing
import ./studio { Mistake, Studio }
import ./units { ExactMl, figure }

pub fn piece_name(form: Form, clay: Clay, wanted: Capacity) -> Text {
  "{form.name}, {figure(wanted)} ml, in {clay.name}"
}

pub fn sized(studio: Studio, form: Form, clay: Clay, wanted: Capacity) -> Pot {
  claim if succeeds {
    result.clay == clay
      and sizing.is_to_capacity(result, form, wanted, studio.tolerance_percent.units)
      and sizing.is_to_gauge(result.rib)
      and closing.is_open_at_neck(result, form)
  }

  sizing.size(form, clay, wanted, studio.tolerance_percent.units) catch misfit {
    reason = match misfit {
      :too_large => "no pot of this form up to {sizing.largest_mm} mm tall and wide holds that"
      :closed => {
        "the wall and glaze close this form at its base or neck: widen it there, or thicken the floor"
      }
      :out_of_tolerance(closest) => {
        // To a tenth, a near miss would seem to be within the tolerance.
        held = figure(ExactMl.units(closest))
        tolerance = figure(studio.tolerance_percent)
        "with this wall and glaze, the closest pot holds {held} ml, which isn't within {tolerance}%"
      }
    }

    fail Mistake { message: "{piece_name(form, clay, wanted)}: {reason}" }
  }
}
