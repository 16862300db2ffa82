// The geometry of one surface of a thrown pot.
import math { pi }
import ./clay { Clay, Stage }
import ./units { Microns }

pub data Point { radius: Microns, height: Microns }

// A surface as its radius at each height, with straight lines between the points. Two points at one
// height make a ledge. Below the first point is a flat base.
pub data Profile { points: List<Point> }
  where points.size >= 2 and points[0].height == 0,
    every i in 1..points.size { points[i - 1].height <= points[i].height }

pub table Side | sign: F64 {
  inward       | -1.0
  outward      | 1.0
}

// How many straight lines make up a surface that's worked out from another.
const hollow_steps = 200

pub fn Profile.height(self) -> Microns { @points[@points.size - 1].height }

pub fn Profile.rim_radius(self) -> Microns { @points[@points.size - 1].radius }

pub fn Profile.base_radius(self) -> Microns { @points[0].radius }

pub fn Profile.widest_radius(self) -> Microns {
  @points.map(point => point.radius).max() else panic("a profile has points")
}

// Returns false if the surface meets or crosses its own axis.
pub fn Profile.is_open(self) -> Bool { @points.all(point => point.radius > 0) }

pub fn Profile.resized(self, clay: Clay, from: Stage, to: Stage) -> Profile {
  across = clay.across()
  upward = clay.upward()
  points = @points.map(point => Point {
    radius: across.resize(point.radius, from, to),
    height: upward.resize(point.height, from, to),
  })

  Profile { points }
}

// Moves the base out by one length and the rim by another. Straight walls stay straight.
pub fn Profile.leaned(self, at_base: Microns, at_rim: Microns) -> Profile {
  require @height() > 0

  top = @height()
  points = @points.map(point => Point {
    ..point,
    radius: point.radius + at_base + (at_rim - at_base) * point.height / top,
  })

  Profile { points }
}

pub fn Profile.stretched_to(self, height: Microns) -> Profile {
  require @height() > 0, height > 0

  before = @height()
  Profile {
    points: @points.map(point => Point { ..point, height: point.height * height / before }),
  }
}

// Returns the surface standing on an upright foot that's as wide as its base.
pub fn Profile.on_foot(self, foot: Microns) -> Profile {
  require foot >= 0

  var points: List<Point> = [@points[0]]
  for point in @points { points.push(Point { ..point, height: point.height + foot }) }
  Profile { points }
}

// Returns the radius, at a height, of a coat of this thickness on one side of the surface. The
// thickness is measured square to the surface, so a coat reaches further sideways on a slope. The
// height has to be within the coat.
pub fn Profile.coat_radius(self, height: Microns, thickness: Microns, side: Side) -> Microns {
  require thickness >= 0, -thickness <= height <= @height() + thickness

  // The coat is what a ball sweeps out as its center runs along the surface. Radii are multiplied
  // by the side's sign, so that the furthest is the largest on either side.
  var furthest = -F64.infinity()
  first = @points.partition_point(point => point.height < height - thickness)
  for i in max(first, 1)..@points.size {
    if @points[i - 1].height > height + thickness { break }
    furthest = max(furthest, sweep(@points[i - 1], @points[i], height, thickness, side))
  }

  to_microns(furthest * side.sign)
}

// Returns how far a ball reaches at a height as it runs along one line, or minus infinity if it
// never comes to that height.
fn sweep(low: Point, high: Point, height: Microns, ball: Microns, side: Side) -> F64 {
  at_ends = max(ball_reach(low, height, ball, side), ball_reach(high, height, ball, side))
  if low.height == high.height { return at_ends }

  rise = F64(high.height - low.height)
  run = F64(high.radius - low.radius) * side.sign
  length = (rise * rise + run * run).sqrt()
  along = (F64(height - low.height) + F64(ball) * run / length) / rise
  if not (0.0 <= along <= 1.0) { return at_ends }

  max(at_ends, F64(low.radius) * side.sign + along * run + F64(ball) * rise / length)
}

fn ball_reach(center: Point, height: Microns, ball: Microns, side: Side) -> F64 {
  apart = height - center.height
  if apart.abs() > ball { return -F64.infinity() }
  F64(center.radius) * side.sign + F64(ball * ball - apart * apart).sqrt()
}

pub fn to_microns(length: F64) -> Microns {
  length.round().to_int() else panic("a pot's lengths are finite")
}

// Returns the surface that's left inside a wall and above a floor, with its heights measured from
// the top of that floor. Returns none if they fill or close the pot.
pub fn Profile.hollow(self, wall: Microns, floor: Microns) -> Profile? {
  require wall >= 0, floor >= 0

  depth = @height() - floor
  if depth <= 0 { return none }

  points = List.filled_by(hollow_steps + 1, step => {
    height = depth * step / hollow_steps
    Point { radius: @coat_radius(floor + height, wall, :inward), height }
  })

  inside = Profile { points }
  if inside.is_open() { inside } else { none }
}

// Returns the microliters that the surface encloses up to a level.
pub fn Profile.volume_below(self, level: Microns) -> Int {
  var cubic_microns = 0.0
  for i in 1..@points.size {
    low = @points[i - 1]
    high = @points[i]
    if low.height >= level { break }
    if low.height == high.height { continue }

    // Each line sweeps out a cone with its tip cut off.
    rise = F64(min(high.height, level) - low.height)
    bottom = F64(low.radius)
    top = bottom + F64(high.radius - low.radius) * rise / F64(high.height - low.height)
    cubic_microns += pi * rise * (bottom * bottom + bottom * top + top * top) / 3.0
  }

  (cubic_microns / 1e9).round().to_int() else panic("a pot's volume is finite")
}

pub fn Profile.volume(self) -> Int { @volume_below(@height()) }
