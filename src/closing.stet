// Says when the wall and glaze close a form, so that it isn't hollow from its floor to its rim.
//
// This is asked twice. A body is the bare outline at some size, and is closed if they meet across
// it. A pot has been rounded to its gauge and leaned, which can narrow it, and is held to more.
import ./form { Form }
import ./pot { Pot }
import ./profile { Point, Profile }
import ./units { Microns }

// A fired and glazed neck that's narrower than this counts as closed.
const least_neck: Microns = 1000

// Rounding to microns can make a hollow that only widens seem to narrow, by less than this.
const most_ripple: Microns = 10

// No part of a hollow that's under 1 mm wide has a wider part below it, by more than the 0.01 mm
// that rounding can account for.
spec fn has_no_narrow_neck(points: [Point]) -> Bool {
  every at, point in points {
    every below in 0..at {
      2 * point.radius >= 1000 or 2 * points[below].radius <= 2 * point.radius + 10
    }
  }
}

pub spec fn is_open_at_neck(pot: Pot, form: Form) -> Bool {
  opaque

  pot.inside(:fired).hollow(form.glaze_mm.units, form.glaze_mm.units) is some(glazed)
    and has_no_narrow_neck(glazed.points)
}

// A body that's no higher than its glazed floor isn't closed. It's only too small.
pub fn is_body_closed(body: Profile, form: Form) -> Bool {
  is_above_floor = body.height() > form.floor() + form.glaze()
  glazed = body.hollow(form.wall(), form.floor())?.hollow(form.glaze(), form.glaze())
  is_above_floor and glazed is none
}

// A pot is closed if it holds nothing once it's glazed, or has a neck that's under 1 mm wide.
pub fn is_pot_closed(pot: Pot, form: Form) -> Bool {
  claim result or is_open_at_neck(pot, form)

  pot.capacity(form.glaze(), form.headroom()) == 0 or not has_open_neck(pot, form)
}

// A neck is any part of the hollow that has a wider part below it, so a pointed floor isn't one.
pub fn has_open_neck(pot: Pot, form: Form) -> Bool {
  claim result == is_open_at_neck(pot, form)

  glazed = pot.inside(:fired).hollow(form.glaze(), form.glaze()) else return false
  var widest = 0
  for at, point in glazed.points {
    invariant has_no_narrow_neck(glazed.points[..at])
    invariant every below in 0..at { 2 * glazed.points[below].radius <= widest }
    invariant widest == 0 or any below in 0..at { 2 * glazed.points[below].radius == widest }

    width = 2 * point.radius
    if width < least_neck and widest > width + most_ripple { return false }
    widest = max(widest, width)
  }

  true
}
