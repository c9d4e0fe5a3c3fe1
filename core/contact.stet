// Gets to a ball's first contact with a box in a jump or two, where `Flight.first_contact` takes
// several. The second jump is only a guess until it's checked, and if it's wrong that search takes
// over.

part lemmas/contact

import ./flight { Course, Distance, Flight, LastStep, Motion, Radius, fine, moved }
import ./lemmas/arithmetic { product_is_bounded }
import ./space { Bounds }

// Three squares of a gap below this add up within 64 bits. It's more than the largest radius.
type Near = Int where -(1 << 30) < it < 1 << 30

// Up to this many steps, the excess that's worked out for a jump fits in 64 bits.
const longest_jump = 256

type Step = Int where 0 <= it <= flight.max_length + longest_jump
type Offset = Int where -(1 << 55) <= it <= 1 << 55
type Jump = Int where 0 <= it <= longest_jump
type Closing = Int where -4 * fine <= it <= 4 * fine
type Excess = Int where 0 < it < 3 << 60
type Slope = Int where 0 < it <= 3 << 52
type Curve = Int where 0 <= it <= 3 << 44

// Where a box's two sides are along one axis, measured from the ball's center in fine units.
data Sides { low: Offset, high: Offset, speed: Closing }

inline fn Sides.new(motion: Motion, low: i32, high: i32) -> Sides {
  Sides {
    low: Int(low) * fine - motion.start,
    high: Int(high) * fine - motion.start,
    speed: motion.speed,
  }
}

// From the ball's center to the nearest point between the sides, after that many steps.
inline fn Sides.gap(self, step: Step) -> Int {
  moved = @speed * step
  min(max(@low, moved), @high) - moved
}

// How far the ball has to go along this axis, until the side that it meets first is within reach.
inline fn Sides.way_to_go(self, reach: Int) -> Int {
  max((if @speed < 0 { -@high } else { @low }) - reach, 0)
}

// A box, as a flight finds it.
data Approach { x: Sides, y: Sides, z: Sides, reach: Int }

inline fn Approach.new(path: Flight, box: Bounds, radius: Radius) -> Approach {
  Approach {
    x: Sides(path.x, box.low.x, box.high.x),
    y: Sides(path.y, box.low.y, box.high.y),
    z: Sides(path.z, box.low.z, box.high.z),
    reach: radius * fine,
  }
}

// No step before this one touches the box. It's where the ball comes within reach along x or y,
// whichever seems to take longer.
inline fn Approach.first_within_reach(self) -> Int {
  (x_way, y_way) = (@x.way_to_go(@reach), @y.way_to_go(@reach))
  (x_speed, y_speed) = (@x.speed.abs(), @y.speed.abs())
  is_x = (x_way >> 16) * y_speed >= (y_way >> 16) * x_speed
  steps_to_cover(if is_x { x_way } else { y_way }, if is_x { x_speed } else { y_speed })
}

inline fn Approach.has_gaps(self, step: Step, x: Int, y: Int, z: Int) -> Bool {
  claim result == (@x.gap(step) == x and @y.gap(step) == y and @z.gap(step) == z)

  (difference(@x.gap(step), x) | difference(@y.gap(step), y) | difference(@z.gap(step), z)) == 0
}

// This is zero if they're equal, so that one branch can test several pairs.
inline fn difference(a: Int, b: Int) -> Int {
  claim (result == 0) == (a == b) by bits

  a ^ b
}

// Returns the first step, up to `last`, at which the ball touches the box.
pub inline fn first(path: Flight, box: Bounds, radius: Radius, last: LastStep) -> Distance? {
  proved require box.is_solid()
  claim path.first_touches(box, radius, last, result)
  claim never panics

  approach = Approach(path, box, radius)
  step = approach.first_within_reach()
  proof clear_while_short(path, box, radius, step)
  if step > last { return none }

  x = Near.of(approach.x.gap(step)) else return search(path, box, radius, last)
  y = Near.of(approach.y.gap(step)) else return search(path, box, radius, last)
  z = Near.of(approach.z.gap(step)) else return search(path, box, radius, last)
  excess = excess_of(x, y, z, radius)
  prove x == gap_at(path.x, box.low.x, box.high.x, step)
  prove y == gap_at(path.y, box.low.y, box.high.y, step)
  prove z == gap_at(path.z, box.low.z, box.high.z, step)
  prove excess == excess_at(path, box, radius, step)
  if excess <= 0 { return step }

  // The squared gap is convex, so once it has stopped shrinking it never does again.
  slope = slope_of(x, y, z, path)
  if slope <= 0 {
    proof clear_from(path, box, radius, step)
    return none
  }

  // While the ball stays outside the box along the same axes, the excess after k more steps is
  // `excess - 2 * slope * k + curve * k * k`. The guess is the step after its lower root, or after
  // its lowest point if it has no root.
  (x_speed, y_speed, z_speed) = (closing(path.x, x), closing(path.y, y), closing(path.z, z))
  curve = curve_of(x_speed, y_speed, z_speed)
  k = guess_steps(excess, slope, curve)
  if 1 <= k <= longest_jump
      and approach.has_gaps(step + k, x - k * x_speed, y - k * y_speed, z - k * z_speed) {
    proof jump_decides(path, box, radius, step, k, excess, slope, curve)
    before = excess_after(k - 1, excess, slope, curve)
    there = excess_after(k, excess, slope, curve)
    if before > 0 and there <= 0 {
      return if step + k <= last { step + k } else { none }
    }

    if before > 0 and (k - 1) * curve <= slope <= k * curve { return none }
  }

  search(path, box, radius, last)
}

// How much more the squared gap is than the squared radius.
fn excess_of(x: Near, y: Near, z: Near, radius: Radius) -> Int {
  claim result < 3 << 60
  claim never panics

  prove 0 <= x * x < 1 << 60 and 0 <= y * y < 1 << 60 and 0 <= z * z < 1 << 60
  x * x + y * y + z * z - (radius * fine) * (radius * fine)
}

// Half of how fast the squared gap is shrinking.
fn slope_of(x: Near, y: Near, z: Near, path: Flight) -> Int {
  claim -(3 << 52) <= result <= 3 << 52
  claim never panics

  x * path.x.speed + y * path.y.speed + z * path.z.speed
}

// Half of how fast the slope is falling.
inline fn curve_of(x: Closing, y: Closing, z: Closing) -> Curve {
  claim never panics

  x * x + y * y + z * z
}

inline fn guess_steps(excess: Excess, slope: Slope, curve: Curve) -> Int {
  claim never panics

  root = max((slope >> 24) * (slope >> 24) - (curve >> 20) * (excess >> 28), 1).isqrt()
  (slope - ((root - 1) << 24)) / max(curve, 1) + 1
}

inline fn excess_after(k: Jump, excess: Excess, slope: Slope, curve: Curve) -> Int {
  claim never panics

  proof product_is_bounded(k, longest_jump, 2 * slope - k * curve, 6 << 52)
  excess - k * (2 * slope - k * curve)
}

// The same as `first`, for a box so large that the ball usually meets the flat of an upright side.
pub inline fn first_with_door(course: Course, box: Bounds, radius: Radius) -> Distance? {
  proved require box.is_solid()
  claim course.flight().first_touches(box, radius, course.length, result)
  claim never panics

  (low_x, high_x) = (Int(box.low.x) - course.from.x, Int(box.high.x) - course.from.x)
  (low_y, high_y) = (Int(box.low.y) - course.from.y, Int(box.high.y) - course.from.y)
  x_way = (if course.x < 0 { -high_x } else { low_x }) - radius
  y_way = (if course.y < 0 { -high_y } else { low_y }) - radius
  is_x = x_way * course.y.abs() > y_way * course.x.abs()
  way = if is_x { x_way } else { y_way }

  // This is the first step within reach of that side. It touches, if it's also in front of the
  // side.
  if way > 0 {
    step = steps_to_cover(way * fine, (if is_x { course.x } else { course.y }).abs())
    proof clear_while_short(course.flight(), box, radius, step)
    if step > course.length { return none }

    aside = moved(if is_x { course.y } else { course.x }, step)
    height = course.from.z + moved(course.z, step)
    (low, high) = (if is_x { low_y } else { low_x }, if is_x { high_y } else { high_x })
    if low <= aside < high and box.low.z <= height < box.high.z {
      proof touches_side(course.flight(), box, radius, step)
      return step
    }
  }

  first(course.flight(), box, radius, course.length)
}

// This is `way.ceil_div(speed)`, lifted above 32 bits. The compiler has a branch for numbers that
// fit in those, which would be hard to predict. With no speed, it's as if there were the least.
inline fn steps_to_cover(way: Size, speed: Size) -> Int {
  proved require way <= 1 << 55, speed <= 4 * fine
  claim 0 <= result <= way
  claim (result - 1) * max(speed, 1) < way <= result * max(speed, 1)
  claim never panics

  least = max(speed, 1)
  (way - 1 + (least << 33)) / least - (1 << 33) + 1
}

// How much a step takes off a gap. One that's closed stays closed.
inline fn closing(motion: Motion, gap: Int) -> Closing {
  if gap == 0 { 0 } else { motion.speed }
}

fn search(path: Flight, box: Bounds, radius: Radius, last: LastStep) -> Distance? {
  claim path.first_touches(box, radius, last, result)
  claim never panics

  path.first_contact(box, radius, last)
}
