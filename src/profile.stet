// The geometry of one surface of a thrown pot.
import math { pi }
import ./clay { Clay, Stage }
import ./units { Microns }

pub data Point { radius: Microns, height: Microns }

// A surface as its radius at each height, with straight lines between the points. Two points at one
// height make a ledge. Below the first point is a flat base.
pub data Profile { points: List<Point> }
  where points.size >= 2 and points[0].height == 0,
    every i in 1..points.size { points[i - 1].height <= points[i].height }

pub table Side | sign: F64 {
  inward       | -1.0
  outward      | 1.0
}

// A surface that's worked out from another is made in this many steps, each of three straight
// lines.
const hollow_steps = 50

// A step is divided further if the true surface strays this far from one straight line, or if that
// line would miss this share of the pot's cross section.
const most_stray: Microns = 20
const most_missed_share = 0.000_01

pub fn Profile.height(self) -> Microns { @points[@points.size - 1].height }

pub fn Profile.rim_radius(self) -> Microns { @points[@points.size - 1].radius }

pub fn Profile.base_radius(self) -> Microns { @points[0].radius }

pub fn Profile.widest_radius(self) -> Microns {
  @points.map(point => point.radius).max() else panic("a profile has points")
}

pub fn Profile.narrowest_radius(self) -> Microns {
  @points.map(point => point.radius).min() else panic("a profile has points")
}

// Returns the widest radius that's within a distance above or below one of the surface's heights.
pub fn Profile.widest_near(self, height: Microns, distance: Microns) -> Microns {
  require 0 <= height <= @height(), distance >= 0

  (low, high) = (max(height - distance, 0), min(height + distance, @height()))
  var widest = max(@coat_radius(low, 0, :outward), @coat_radius(high, 0, :outward))
  for point in @points {
    if low <= point.height <= high { widest = max(widest, point.radius) }
  }

  widest
}

// Returns false if the surface meets or crosses its own axis.
pub fn Profile.is_open(self) -> Bool { @points.all(point => point.radius > 0) }

pub fn Profile.resized(self, clay: Clay, from: Stage, to: Stage) -> Profile {
  across = clay.across()
  upward = clay.upward()
  points = @points.map(point => Point {
    radius: across.resize(point.radius, from, to),
    height: upward.resize(point.height, from, to),
  })

  Profile { points }
}

// Moves the base out by one length and the rim by another. Straight walls stay straight.
pub fn Profile.leaned(self, at_base: Microns, at_rim: Microns) -> Profile {
  require @height() > 0

  claim result.height() == @height() and result.rim_radius() == @rim_radius() + at_rim

  top = @height()
  points = @points.map(point => Point {
    ..point,
    radius: point.radius + at_base + (at_rim - at_base) * point.height / top,
  })

  Profile { points }
}

pub fn Profile.stretched_to(self, height: Microns) -> Profile {
  require @height() > 0, height > 0

  claim result.height() == height

  before = @height()
  Profile {
    points: @points.map(point => Point { ..point, height: point.height * height / before }),
  }
}

// Returns the surface with at least this radius at each point below a level. It's unchanged above.
pub fn Profile.widened_below(self, level: Microns, least: Microns) -> Profile {
  require 0 < level <= @height()

  above = @points.partition_point(point => point.height < level)
  below = @points[..above].map(point => Point { ..point, radius: max(point.radius, least) })
  Profile { points: below + [@inside_at(level, 0)] + @points[above..] }
}

// Returns the surface standing on an upright foot that's as wide as its base.
pub fn Profile.on_foot(self, foot: Microns) -> Profile {
  require foot >= 0

  var points: List<Point> = [@points[0]]
  for point in @points { points.push(Point { ..point, height: point.height + foot }) }
  Profile { points }
}

// Returns the radius, at a height, of a coat of this thickness on one side of the surface. The
// thickness is measured square to the surface, so a coat reaches further sideways on a slope. The
// height has to be within the coat.
pub fn Profile.coat_radius(self, height: Microns, thickness: Microns, side: Side) -> Microns {
  require thickness >= 0, -thickness <= height <= @height() + thickness

  // The coat is what a ball sweeps out as its center runs along the surface. Radii are multiplied
  // by the side's sign, so that the furthest is the largest on either side.
  var furthest = -F64.infinity()
  first = @points.partition_point(point => point.height < height - thickness)
  for i in max(first, 1)..@points.size {
    (low, high) = (@points[i - 1], @points[i])
    if low.height > height + thickness { break }

    // Most lines are too far back to matter, which is much quicker to tell than how far they reach.
    nearest = if side is :outward {
      max(low.radius, high.radius)
    } else {
      -min(low.radius, high.radius)
    }

    if F64(nearest + thickness) <= furthest { continue }
    furthest = max(furthest, sweep(low, high, height, thickness, side))
  }

  to_microns(furthest * side.sign)
}

// Returns how far a ball reaches at a height as it runs along one line, or minus infinity if it
// never comes to that height.
fn sweep(low: Point, high: Point, height: Microns, ball: Microns, side: Side) -> F64 {
  at_ends = max(ball_reach(low, height, ball, side), ball_reach(high, height, ball, side))
  if low.height == high.height { return at_ends }

  rise = F64(high.height - low.height)
  run = F64(high.radius - low.radius) * side.sign
  length = (rise * rise + run * run).sqrt()
  along = (F64(height - low.height) + F64(ball) * run / length) / rise
  if not (0.0 <= along <= 1.0) { return at_ends }

  max(at_ends, F64(low.radius) * side.sign + along * run + F64(ball) * rise / length)
}

fn ball_reach(center: Point, height: Microns, ball: Microns, side: Side) -> F64 {
  apart = height - center.height
  if apart.abs() > ball { return -F64.infinity() }
  F64(center.radius) * side.sign + F64(ball * ball - apart * apart).sqrt()
}

pub fn to_microns(length: F64) -> Microns {
  length.round().to_int() else panic("a pot's lengths are finite")
}

// Returns the surface that's left inside a wall and above a floor, with its heights measured from
// the top of that floor. Returns none if they fill or close the pot.
pub fn Profile.hollow(self, wall: Microns, floor: Microns) -> Profile? {
  require wall >= 0, floor >= 0

  inside = try @room_inside(wall, floor)
  if inside.is_open() { inside } else { none }
}

// Returns the hollow whether or not it's open, with a radius of 0 wherever the wall closes it.
// Returns none if the floor fills the pot.
pub fn Profile.room_inside(self, wall: Microns, floor: Microns) -> Profile? {
  require wall >= 0, floor >= 0

  if @height() <= floor { return none }

  corners = @inward_corners()
  var points: List<Point> = [@inside_at(floor, wall)]
  for height in @step_heights(wall, floor) {
    @follow_inside(edit points, @inside_at(height, wall), wall, corners)
  }

  Profile {
    points: points.map(point => Point {
      radius: max(point.radius, 0),
      height: point.height - floor,
    }),
  }
}

// Returns where each step of a hollow ends. They're even, but for one more just above the wall on
// each ledge, where there may be a slot that's thinner than a step.
fn Profile.step_heights(self, wall: Microns, floor: Microns) -> List<Microns> {
  depth = @height() - floor
  var heights = List.filled_by(hollow_steps, step => floor + depth * (step + 1) / hollow_steps)
  for i in 1..@points.size {
    (low, high) = (@points[i - 1], @points[i])
    is_ledge = high.radius - low.radius > max(depth / hollow_steps, 10 * (high.height - low.height))
    above = low.height + wall + 1
    if is_ledge and floor < above < @height() { heights.push(above) }
  }

  heights.sorted()
}

fn Profile.inside_at(self, height: Microns, wall: Microns) -> Point {
  Point { radius: @coat_radius(height, wall, :inward), height }
}

// Continues the inside of a wall from the last of the points up to `high`. Even steps wouldn't do,
// since a flat shoulder or lip can lie between two of them, and the line across it cuts the wall.
fn Profile.follow_inside(
  self,
  edit points: List<Point>,
  high: Point,
  wall: Microns,
  corners: [Point],
) {
  low = points[points.size - 1]
  third = (high.height - low.height) / 3
  if third == 0 {
    points.push(high)
    return
  }

  // It takes two points to tell that a step is straight. One can be on the line by chance.
  (lower, upper) = (@inside_at(low.height + third, wall), @inside_at(high.height - third, wall))
  is_too_long = @is_bent_at(lower, low, high)
    or @is_bent_at(upper, low, high)
    or cuts_wall(low, lower, wall, corners)
    or cuts_wall(lower, upper, wall, corners)
    or cuts_wall(upper, high, wall, corners)

  for next in [lower, upper, high] {
    if is_too_long { @follow_inside(edit points, next, wall, corners) } else { points.push(next) }
  }
}

// Returns true if a straight line from `low` to `high` would miss the point by too much.
fn Profile.is_bent_at(self, point: Point, low: Point, high: Point) -> Bool {
  (run, rise) = (F64(high.radius - low.radius), F64(high.height - low.height))
  twice_area = (F64(point.radius - low.radius) * rise - F64(point.height - low.height) * run).abs()
  if twice_area > F64(most_stray) * (run * run + rise * rise).sqrt() { return true }

  // Across a wide ledge in a shallow pot, even a near miss would show in the capacity. And a flat
  // step can hide a stair whose corners are on the line, so it has to be small too.
  most_area = most_missed_share * F64(point.radius.abs()) * F64(@height())
  twice_area > most_area or (run.abs() > 3.0 * rise and run.abs() * rise > 20.0 * most_area)
}

// Returns the points that may jut toward the axis. A straight line inside the surface comes closest
// to it either at its own ends or at one of these.
fn Profile.inward_corners(self) -> List<Point> {
  var corners: List<Point> = [@points[0]]
  for i in 2..@points.size {
    (before, at, after) = (@points[i - 2], @points[i - 1], @points[i])
    spread_below = (at.radius - before.radius) * (after.height - at.height)
    spread_above = (after.radius - at.radius) * (at.height - before.height)
    if spread_below <= spread_above { corners.push(at) }
  }

  corners.push(@points[@points.size - 1])
  corners
}

// Returns true if a straight line leaves less than the wall at one of the corners.
fn cuts_wall(low: Point, high: Point, wall: Microns, corners: [Point]) -> Bool {
  // Half the allowance is sideways, so that there's some even where there's no wall.
  slack = most_stray / 2
  least = max(wall - slack, 0)
  first = corners.partition_point(corner => corner.height < low.height - least)
  for corner in corners[first..] {
    if corner.height > high.height + least { break }
    if sweep(low, high, corner.height, least, :outward) > F64(corner.radius + slack) { return true }
  }

  false
}

// Returns the microliters that the surface encloses up to a level.
pub fn Profile.volume_below(self, level: Microns) -> Int {
  var cubic_microns = 0.0
  for i in 1..@points.size {
    low = @points[i - 1]
    high = @points[i]
    if low.height >= level { break }
    if low.height == high.height { continue }

    // Each line sweeps out a cone with its tip cut off.
    rise = F64(min(high.height, level) - low.height)
    bottom = F64(low.radius)
    top = bottom + F64(high.radius - low.radius) * rise / F64(high.height - low.height)
    cubic_microns += pi * rise * (bottom * bottom + bottom * top + top * top) / 3.0
  }

  (cubic_microns / 1e9).round().to_int() else panic("a pot's volume is finite")
}

pub fn Profile.volume(self) -> Int { @volume_below(@height()) }
