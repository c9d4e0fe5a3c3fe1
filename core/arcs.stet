// Where a slow ball is at each moment, as it falls.

part lemmas/arcs

import ./lemmas/arithmetic { is_near_line, product_is_bounded }
import ./space { Bounds, Point }

// In millimeters a second.
pub data Velocity { x: Int, y: Int, z: Int }

// A ball that leaves `start` at the time `release`, and flies for `duration` microseconds.
// `gravity` pulls it down, in millimeters a second squared. It passes through its own thrower.
pub data Lob {
  thrower: Int,
  release: Int,
  start: Point,
  velocity: Velocity,
  gravity: Int,
  duration: Int,
}

pub spec fn Lob.is_within_limits(self) -> Bool {
  @start.is_within(2_000_000_000, Point { x: 0, y: 0, z: 0 })
    and -100_000 <= @velocity.x <= 100_000
    and -100_000 <= @velocity.y <= 100_000
    and -100_000 <= @velocity.z <= 100_000
    and 0 <= @gravity <= 50_000
    and 1 <= @duration <= 10_000_000
}

pub spec fn Lob.end(self) -> Int { @release + @duration }

// Where the ball's center is at a time from its release to its end.
pub spec fn Lob.center_at(self, time: Int) -> Point {
  opaque
  if not (@is_within_limits() and @release <= time <= @end()) { return @start }
  Point {
    x: i32(flown_to(@start.x, @velocity.x, 0, time - @release)),
    y: i32(flown_to(@start.y, @velocity.y, 0, time - @release)),
    z: i32(flown_to(@start.z, @velocity.z, @gravity, time - @release)),
  }
}

// This is start + speed * s - gravity * s * s / 2 after s seconds, rounded down.
spec fn flown_to(start: Int, speed: Int, gravity: Int, age: Int) -> Int {
  start + (2_000_000 * speed * age - gravity * age * age).floor_div(2_000_000_000_000)
}

const second = 1_000_000

// Within these, a height is worked out exactly in 64 bits, and every point fits in a Point.
const max_coordinate = 2_000_000_000
const max_speed = 100_000
const max_gravity = 50_000
const max_duration = 10 * second

// Microseconds since the release.
pub type Age = Int where 0 <= it <= max_duration

type Coordinate = Int where -max_coordinate <= it <= max_coordinate
type Speed = Int where -max_speed <= it <= max_speed
type Gravity = Int where 0 <= it <= max_gravity

// The motion of the ball's center along one axis, before gravity.
data Drift { start: Coordinate, speed: Speed }

fn Drift.of(start: i32, speed: Int) -> Drift? {
  Drift { start: try Coordinate.of(start), speed: try Speed.of(speed) }
}

// The flight of a lob that's within the limits.
pub data Arc { x: Drift, y: Drift, z: Drift, gravity: Gravity, duration: Age }

// Returns none if the lob is beyond the limits.
pub inline fn Arc.of(lob: Lob) -> Arc? {
  claim (result is not none) == lob.is_within_limits()
  claim if result is some(arc) { arc.duration == lob.duration }
  claim never panics

  if lob.duration < 1 { return none }
  Arc {
    x: try Drift.of(lob.start.x, lob.velocity.x),
    y: try Drift.of(lob.start.y, lob.velocity.y),
    z: try Drift.of(lob.start.z, lob.velocity.z),
    gravity: try Gravity.of(lob.gravity),
    duration: try Age.of(lob.duration),
  }
}

// The ball's center, rounded down to whole millimeters.
pub inline fn Arc.at(self, age: Age) -> Point {
  claim result.x == flown_to(@x.start, @x.speed, 0, age)
  claim result.y == flown_to(@y.start, @y.speed, 0, age)
  claim result.z == flown_to(@z.start, @z.speed, @gravity, age)
  claim never panics

  rise = (2 * second * @z.speed - @gravity * age) * age
  Point {
    x: i32(@x.start + (@x.speed * age).floor_div(second)),
    y: i32(@y.start + (@y.speed * age).floor_div(second)),
    z: i32(@z.start + rise.floor_div(2 * second * second)),
  }
}

// A box that has the ball's center at every age from `first` to `last`.
pub inline fn Arc.bounds(self, first: Age, last: Age) -> Bounds {
  claim every age: Age {
    if first <= age <= last { result.has(@at(age)) }
  } by {
    // The ball moves one way over the floor, and only its height can turn back.
    drift_is_between(@x, first, age, last)
    drift_is_between(@y, first, age, last)  // The same goes for y.
    height_is_between(@z, @gravity, first, age, last)
  }

  claim never panics

  (from, to) = (@at(first), @at(last))

  // An arc rises less than this over the straight line between its ends.
  bulge = @gravity * (last - first) * (last - first) / (8 * second * second) + 1
  Bounds {
    low: Point { x: min(from.x, to.x), y: min(from.y, to.y), z: min(from.z, to.z) },
    high: Point { x: max(from.x, to.x), y: max(from.y, to.y), z: max(from.z, to.z) + i32(bulge) },
  }
}
