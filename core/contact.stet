// Gets to a ball's first contact with a box in a jump or two, where `Flight.first_contact` takes
// several. The second jump is only a guess until it's checked, and if it's wrong that search takes
// over.

import ./flight { Course, Distance, Flight, LastStep, Motion, Radius, fine, moved }
import ./space { Bounds }

// Three squares of a gap below this add up within 64 bits. It's more than the largest radius.
type Near = Int where -(1 << 30) < it < 1 << 30

// Up to this many steps, the excess that's worked out for a jump fits in 64 bits.
const longest_jump = 256

// Where a box's two sides are along one axis, measured from the ball's center in fine units.
data Sides { low: Int, high: Int, speed: Int }

inline fn Sides.new(motion: Motion, low: i32, high: i32) -> Sides {
  Sides {
    low: Int(low) * fine - motion.start,
    high: Int(high) * fine - motion.start,
    speed: motion.speed,
  }
}

// From the ball's center to the nearest point between the sides, after that many steps.
inline fn Sides.gap(self, step: Int) -> Int {
  moved = @speed * step
  min(max(@low, moved), @high) - moved
}

// How far the ball has to go along this axis, until the side that it meets first is within reach.
inline fn Sides.way_to_go(self, reach: Int) -> Int {
  max((if @speed < 0 { -@high } else { @low }) - reach, 0)
}

// A box, as a flight finds it.
data Approach { x: Sides, y: Sides, z: Sides, reach: Int }

inline fn Approach.new(path: Flight, box: Bounds, radius: Radius) -> Approach {
  Approach {
    x: Sides(path.x, box.low.x, box.high.x),
    y: Sides(path.y, box.low.y, box.high.y),
    z: Sides(path.z, box.low.z, box.high.z),
    reach: radius * fine,
  }
}

// No step before this one touches the box. It's where the ball comes within reach along x or y,
// whichever seems to take longer.
inline fn Approach.first_within_reach(self) -> Int {
  (x_way, y_way) = (@x.way_to_go(@reach), @y.way_to_go(@reach))
  (x_speed, y_speed) = (@x.speed.abs(), @y.speed.abs())
  is_x = (x_way >> 16) * y_speed >= (y_way >> 16) * x_speed
  steps_to_cover(if is_x { x_way } else { y_way }, if is_x { x_speed } else { y_speed })
}

inline fn Approach.has_gaps(self, step: Int, x: Int, y: Int, z: Int) -> Bool {
  ((@x.gap(step) ^ x) | (@y.gap(step) ^ y) | (@z.gap(step) ^ z)) == 0
}

// Returns the first step, up to `last`, at which the ball touches the box.
pub inline fn first(path: Flight, box: Bounds, radius: Radius, last: LastStep) -> Distance? {
  approach = Approach(path, box, radius)
  step = approach.first_within_reach()
  if step > last { return none }

  x = Near.of(approach.x.gap(step)) else return search(path, box, radius, last)
  y = Near.of(approach.y.gap(step)) else return search(path, box, radius, last)
  z = Near.of(approach.z.gap(step)) else return search(path, box, radius, last)
  excess = excess_of(x, y, z, radius)
  if excess <= 0 { return step }

  // The squared gap is convex, so once it has stopped shrinking it never does again.
  slope = slope_of(x, y, z, path)
  if slope <= 0 { return none }

  // While the ball stays outside the box along the same axes, the excess after k more steps is
  // `excess - 2 * slope * k + curve * k * k`. The guess is the step after its lower root, or after
  // its lowest point if it has no root.
  (x_speed, y_speed, z_speed) = (closing(path.x, x), closing(path.y, y), closing(path.z, z))
  curve = x_speed * x_speed + y_speed * y_speed + z_speed * z_speed
  root = max((slope >> 24) * (slope >> 24) - (curve >> 20) * (excess >> 28), 1).isqrt()
  k = (slope - ((root - 1) << 24)) / max(curve, 1) + 1
  if 1 <= k <= longest_jump
      and approach.has_gaps(step + k, x - k * x_speed, y - k * y_speed, z - k * z_speed) {
    before = excess - (k - 1) * (2 * slope - (k - 1) * curve)
    there = excess - k * (2 * slope - k * curve)
    if before > 0 and there <= 0 {
      return if step + k <= last { step + k } else { none }
    }

    if before > 0 and (k - 1) * curve <= slope <= k * curve { return none }
  }

  search(path, box, radius, last)
}

// How much more the squared gap is than the squared radius.
fn excess_of(x: Near, y: Near, z: Near, radius: Radius) -> Int {
  x * x + y * y + z * z - (radius * fine) * (radius * fine)
}

// Half of how fast the squared gap is shrinking.
fn slope_of(x: Near, y: Near, z: Near, path: Flight) -> Int {
  x * path.x.speed + y * path.y.speed + z * path.z.speed
}

// The same as `first`, for a box so large that the ball usually meets the flat of an upright side.
pub inline fn first_with_door(course: Course, box: Bounds, radius: Radius) -> Distance? {
  (low_x, high_x) = (Int(box.low.x) - course.from.x, Int(box.high.x) - course.from.x)
  (low_y, high_y) = (Int(box.low.y) - course.from.y, Int(box.high.y) - course.from.y)
  x_way = (if course.x < 0 { -high_x } else { low_x }) - radius
  y_way = (if course.y < 0 { -high_y } else { low_y }) - radius
  is_x = x_way * course.y.abs() > y_way * course.x.abs()
  way = if is_x { x_way } else { y_way }

  // This is the first step within reach of that side. It touches, if it's also in front of the
  // side.
  if way > 0 {
    step = steps_to_cover(way * fine, (if is_x { course.x } else { course.y }).abs())
    if step > course.length { return none }

    aside = moved(if is_x { course.y } else { course.x }, step)
    height = course.from.z + moved(course.z, step)
    (low, high) = (if is_x { low_y } else { low_x }, if is_x { high_y } else { high_x })
    if low <= aside < high and box.low.z <= height < box.high.z { return step }
  }

  first(course.flight(), box, radius, course.length)
}

// This is `way.ceil_div(speed)`, lifted above 32 bits. The compiler has a branch for numbers that
// fit in those, which would be hard to predict. With no speed, it's as if there were the least.
inline fn steps_to_cover(way: Size, speed: Size) -> Int {
  least = max(speed, 1)
  (way - 1 + (least << 33)) / least - (1 << 33) + 1
}

// How much a step takes off a gap. One that's closed stays closed.
inline fn closing(motion: Motion, gap: Int) -> Int {
  if gap == 0 { 0 } else { motion.speed }
}

fn search(path: Flight, box: Bounds, radius: Radius, last: LastStep) -> Distance? {
  path.first_contact(box, radius, last)
}
