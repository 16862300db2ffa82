// A rim is cut level, so a flared wall tapers to an edge there. This tells when that edge is thin.
import ./profile { Point, Profile }
import ./units { Microns, WholeMm, nearest_mm }

// A straight wall rises to half of `twice_level`, and has less than this radius there.
spec fn passes_within(low: Point, high: Point, twice_level: Int, radius: Int) -> Bool {
  (below, above) = (twice_level - 2 * low.height, 2 * high.height - twice_level)
  below > 0 and above >= 0 and low.radius * above + high.radius * below < radius * (below + above)
}

// Half a wall below the rim, the outside lies more than this far in from the rim's edge. A foot is
// upright, so it stands in for the outline's lowest mark if the body isn't that deep.
pub spec fn is_set_in(outside: Profile, wall: Microns, distance: Int) -> Bool {
  (twice_level, radius) = (2 * outside.height() - wall, outside.rim_radius() - distance)
  if twice_level <= 0 { return outside.base_radius() < radius }
  any i in 1..outside.points.size {
    passes_within(outside.points[i - 1], outside.points[i], twice_level, radius)
  }
}

// Returns how much of a fired outside's lip is under half as thick as the wall, if that's more than
// twice the wall's thickness.
pub fn thin_width(outside: Profile, wall: Microns) -> WholeMm? {
  require wall >= 0

  claim (result is not none) == is_set_in(outside, wall, 2 * wall)

  // Half a wall needn't be whole microns, and nor need the radius there.
  (weighted, shares) = radius_at(outside, 2 * outside.height() - wall)
  width = outside.rim_radius() * shares - weighted
  if width > 2 * wall * shares { nearest_mm(width.floor_div(shares)) } else { none }
}

// Returns, as a fraction, the radius at which the outside first rises to half of `twice_level`.
fn radius_at(outside: Profile, twice_level: Int) -> (Int, Int) {
  at = outside.points.find_where(point => 2 * point.height >= twice_level)
    else panic("the level isn't above the rim")

  if at == 0 { return (outside.base_radius(), 1) }
  (low, high) = (outside.points[at - 1], outside.points[at])
  (below, above) = (twice_level - 2 * low.height, 2 * high.height - twice_level)
  (low.radius * above + high.radius * below, below + above)
}
