// Measures surfaces in slow and obvious ways, with none of the program's own geometry.
import ./pot { Pot }
import ./profile { Profile }

// Returns the distance to the nearest place on a surface.
pub fn distance_to(surface: Profile, radius: Int, height: Int) -> F64 {
  var nearest = F64.infinity()
  for i in 1..surface.points.size {
    (a, b) = (surface.points[i - 1], surface.points[i])
    (dx, dy) = (F64(b.radius - a.radius), F64(b.height - a.height))
    (px, py) = (F64(radius - a.radius), F64(height - a.height))
    along = if a == b { 0.0 } else { ((px * dx + py * dy) / (dx * dx + dy * dy)).clamp(0.0, 1.0) }
    nearest = min(nearest, (px - along * dx).hypot(py - along * dy))
  }

  nearest
}

// Returns the radius of each line that passes through a height.
pub fn radii_at(surface: Profile, height: Int) -> List<F64> {
  var radii = List<F64>()
  for i in 1..surface.points.size {
    (a, b) = (surface.points[i - 1], surface.points[i])
    if a.height == b.height or not (a.height <= height <= b.height) { continue }
    along = F64(height - a.height) / F64(b.height - a.height)
    radii.push(F64(a.radius) + along * F64(b.radius - a.radius))
  }

  radii
}

// Returns the least clay that a pot's two templates leave between them once it's fired, apart from
// in its floor. Returns 0 if they cross. Two straight lines are closest at an end of one of them.
pub fn thinnest_wall(pot: Pot) -> F64 {
  (inside, outside) = (pot.inside(:fired), pot.outside(:fired))
  floor = outside.height() - inside.height()
  var thinnest = F64.infinity()
  for point in inside.points {
    height = floor + point.height
    if radii_at(outside, height).any(radius => radius < F64(point.radius)) { return 0.0 }
    thinnest = min(thinnest, distance_to(outside, point.radius, height))
  }

  for point in outside.points {
    height = point.height - floor
    if radii_at(inside, height).any(radius => radius > F64(point.radius)) { return 0.0 }
    thinnest = min(thinnest, distance_to(inside, point.radius, height))
  }

  thinnest
}
