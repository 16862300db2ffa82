import ./form { Length }
import ./outline { Diameter }
import ./samples { form_of, plain_clay }
import ./studio { Tolerance }

// Returns the reason that a form's one piece can't be made, or none if it can.
fn refusal_of(form: Form, tolerance_percent: Tolerance) -> Text? {
  _ = plan(Studio { clays: [plain_clay], forms: [form], tolerance_percent }) catch mistake {
    return mistake.message
  }

  none
}

test "a small pot is only refused for a reason that's true" (
  width: u8,
  height: u8,
  is_bottle: Bool,
  size: u8,
  headroom: u8,
  tolerance: u8,
) {
  set_time_limit(120s)
  wanted = Capacity.units(1000 + Int(size) * Int(size) * 10)
  var form = Form {
    ..form_of([(0, 100), (5 + Int(height), 100)]),
    capacities_ml: [wanted],
    headroom_mm: Length.units(Int(headroom) * 40),
  }

  // One end is anything from a point to as wide as the other.
  at = if is_bottle { 1 } else { 0 }
  form.outline[at].diameter = Diameter.units(1 + Int(width) * Int(width) * 3 / 2)
  allowed = Tolerance.units(1 + Int(tolerance))
  reason = refusal_of(form, allowed) else return

  // At 2 m, each of these forms would hold many liters. So it's never too large.
  if reason.cut_text("the closest pot holds ").1 is some(rest) {
    closest = rest.cut(' ').0.to_float() else panic("it's a number")
    missed = (closest * 1000.0 - F64(wanted.units)).abs().round()
    expect closest > 0.0 and missed * 10_000.0 > F64(wanted.units * allowed.units)
  } else {
    expect reason.contains("the wall and glaze close this form")

    // Widening that end is enough.
    form.outline[at].diameter = 100
    expect refusal_of(form, 2) is none
  }
}
