// Finds where a round ball that flies in a straight line first touches a box.
//
// The ball advances a millimeter at a time, and the answer is the first of those steps at which it
// touches. Positions along the way are in fine units, of which a millimeter has `fine`.

import math { tau }

part lemmas/flight, lemmas/turning

import ./lemmas/arithmetic {
  factor_cancels, is_near_line, is_no_longer, length_is_bounded, lengths_add_up, product_is_bounded,
}
import ./poses { Heading, headings }
import ./space { Area, Bounds, Point }

pub const fine_bits = 20
pub const fine = 1 << fine_bits

// A direction is rounded to a fine unit per step, so over this length it drifts by a millimeter.
pub const max_length = 1_000_000

// Three squares of a gap this large, in fine units, still add up within 64 bits.
pub const max_radius = 1000

pub type Distance = Int where 0 <= it <= max_length
pub type Radius = Int where 0 <= it <= max_radius

// The last step that is worth trying. It's -1 once something has been touched at the very start.
pub type LastStep = Int where -1 <= it <= max_length

// The motion of the ball's center along one axis, in fine units. The ranges have room for any
// flight, as seen from any player.
pub data Motion {
  start: Int where -(1 << 54) <= it <= 1 << 54,
  speed: Int where -4 * fine <= it <= 4 * fine,
}

pub fn Motion.at(self, step: Distance) -> Int { @start + @speed * step }

pub data Flight { x: Motion, y: Motion, z: Motion, length: Distance }

// A flight through the world, which starts on a whole millimeter and has steps of at most one.
pub data Course { from: Point, x: Speed, y: Speed, z: Speed, length: Distance }

pub type Speed = Int where -fine <= it <= fine

type Change = Int where -max_length <= it <= max_length

// Whether this is the straight line to that point: it takes the fewest steps of at most a
// millimeter, and each speed is the true one, rounded toward zero.
pub spec fn Course.leads_to(self, to: Point) -> Bool {
  square = @from.squared_distance_to(to)
  square <= @length * @length
    and (@length == 0 or (@length - 1) * (@length - 1) < square)
    and is_speed_for(@x, to.x - @from.x, @length)
    and is_speed_for(@y, to.y - @from.y, @length)
    and is_speed_for(@z, to.z - @from.z, @length)
}

// The millimeter that the ball's center is in, after that many steps.
pub spec fn Course.x_at(self, step: Int) -> Int { @from.x + ((@x * step) >> fine_bits) }
pub spec fn Course.y_at(self, step: Int) -> Int { @from.y + ((@y * step) >> fine_bits) }
pub spec fn Course.z_at(self, step: Int) -> Int { @from.z + ((@z * step) >> fine_bits) }

// Whether the ball's center rounds down to that point, after that many steps.
pub spec fn Course.is_at(self, step: Int, point: Point) -> Bool {
  point.x == @x_at(step) and point.y == @y_at(step) and point.z == @z_at(step)
}

// Whether a step takes the ball at most a millimeter over the floor.
pub spec fn Course.is_steady(self) -> Bool { is_no_longer(@x, @y, fine) }

// Whether the ball's center is within that many millimeters of a place, seen from above.
pub spec fn Course.is_near(self, step: Int, x: Int, y: Int, reach: Int) -> Bool {
  is_no_longer((@from.x - x) * fine + @x * step, (@from.y - y) * fine + @y * step, reach * fine)
}

// Whether that many steps make the change, but for less than a fine unit in each.
pub spec fn is_speed_for(speed: Int, change: Int, steps: Int) -> Bool {
  short_by = change * fine - speed * steps
  if change > 0 {
    speed >= 0 and 0 <= short_by < steps
  } else if change < 0 {
    speed <= 0 and -steps < short_by <= 0
  } else {
    speed == 0
  }
}

// Returns none if the points are more than `max_length` apart.
pub inline fn Course.between(from: Point, to: Point) -> Course? {
  claim (result is none) == (from.squared_distance_to(to) > max_length * max_length)
  claim if result is some(course) { course.from == from and course.leads_to(to) }
  claim if from.is_within(max_length / 2, to) { result is not none }
  claim never panics

  x = try Change.of(Int(to.x) - from.x)
  y = try Change.of(Int(to.y) - from.y)
  z = try Change.of(Int(to.z) - from.z)

  // Rounding up keeps a step within a millimeter, so that the ball can't skip over a thin door.
  length = try Distance.of(ceil_sqrt(squared_length(x, y, z)))

  // One division serves all three axes. It's exact, since its error is under 1 in 2^62 / length.
  inverse = (1 << 62) / max(length, 1) + 1
  proof inverse_is_exact(x, length, inverse)
  proof inverse_is_exact(y, length, inverse)
  proof inverse_is_exact(z, length, inverse)
  Course { from, x: speed_of(x, inverse), y: speed_of(y, inverse), z: speed_of(z, inverse), length }
}

fn squared_length(x: Change, y: Change, z: Change) -> Size { x * x + y * y + z * z }

pub fn Course.flight(self) -> Flight {
  Flight {
    x: Motion { start: Int(@from.x) * fine, speed: @x },
    y: Motion { start: Int(@from.y) * fine, speed: @y },
    z: Motion { start: Int(@from.z) * fine, speed: @z },
    length: @length,
  }
}

// How far that many steps take the ball along one axis, in millimeters and rounded down.
pub fn moved(speed: Speed, steps: Distance) -> Int { (speed * steps) >> fine_bits }

// The ball's center after that many steps, rounded down to whole millimeters.
pub fn Course.point_at(self, step: Distance) -> Point {
  Point {
    x: i32(@from.x + moved(@x, step)),
    y: i32(@from.y + moved(@y, step)),
    z: i32(@from.z + moved(@z, step)),
  }
}

// A speed with only its top bits, so that the product of that and an i16 fits in 30 bits.
pub type Bearing = Int where -(1 << bearing_bits) <= it <= 1 << bearing_bits

pub const bearing_bits = 14

pub fn bearing(speed: Speed) -> Bearing { speed >> (fine_bits - bearing_bits) }

// Rounds toward zero, with no branch.
inline fn speed_of(change: Int, inverse: Int) -> Int {
  (change * inverse + ((change >> 63) & ((1 << 42) - 1))) >> 42
}

pub inline fn ceil_sqrt(square: Size) -> Size {
  claim square <= result * result
  claim result == 0 or (result - 1) * (result - 1) < square

  if square == 0 { 0 } else { (square - 1).isqrt() + 1 }
}

type Sine = i32 where -fine <= it <= fine

// Rounding changes its length by under a fine unit. The build tests that for each heading.
type Turn { sin: Sine, cos: Sine }
  where (fine - 1) * (fine - 1) <= Int(sin) * sin + Int(cos) * cos <= (fine + 1) * (fine + 1)

const turns: List<Turn> = List.filled_by(headings, heading => {
  Turn { sin: sine_of(heading), cos: sine_of((heading + headings / 4) % headings) }
})

fn sine_of(heading: Int) -> Sine {
  i32(
    ((tau * F64(heading) / F64(headings)).sin() * F64(fine)).round().to_int()
      else panic("a sine is finite")
  )
}

// Returns the flight as a player would describe it: from their feet, with x straight ahead and y to
// their left.
pub inline fn Course.seen_from(self, feet: Point, heading: Heading) -> Flight {
  (sin, cos) = (Int(turns[heading].sin), Int(turns[heading].cos))
  (x, y) = (Int(@from.x) - feet.x, Int(@from.y) - feet.y)
  Flight {
    x: Motion { start: x * cos + y * sin, speed: round_fine(@x * cos + @y * sin) },
    y: Motion { start: y * cos - x * sin, speed: round_fine(@y * cos - @x * sin) },
    z: Motion { start: (Int(@from.z) - feet.z) * fine, speed: @z },
    length: @length,
  }
}

// Whether x and y are the nearest millimeters to where the table's sines turn a point. A half
// rounds up.
pub spec fn is_turned(x: Int, y: Int, ahead: Int, left: Int, heading: Heading) -> Bool {
  Turn { sin, cos } = turns[heading]
  -fine < 2 * (x * fine - (ahead * cos - left * sin)) <= fine
    and -fine < 2 * (y * fine - (ahead * sin + left * cos)) <= fine
}

// Turns a point from a player's own axes to the world's x and y, which undoes `seen_from`.
pub inline fn turned(ahead: Change, left: Change, heading: Heading) -> (Int, Int) {
  claim is_turned(result.0, result.1, ahead, left, heading)
  claim never panics

  (sin, cos) = (Int(turns[heading].sin), Int(turns[heading].cos))
  (round_fine(ahead * cos - left * sin), round_fine(ahead * sin + left * cos))
}

inline fn round_fine(amount: Int) -> Int { (amount + fine / 2) >> fine_bits }

// How far the ball's center is outside a box along one axis, and how much a step takes off that.
data Gap { size: Int, closing: Int }

fn Motion.gap(self, step: Distance, low: i32, high: i32) -> Gap {
  (below, above) = (Int(low) * fine - @at(step), @at(step) - Int(high) * fine)
  Gap { size: max(0, max(below, above)), closing: if below > above { @speed } else { -@speed } }
}

// Returns how many steps it takes for the gap to be within reach, or none if it never will be.
fn Gap.steps_until(self, reach: Int) -> Int? {
  claim (result == 0) == (@size <= reach)
  claim every steps: Distance {
    if result is none or (result is some(needed) and steps < needed) { @is_beyond(reach, steps) }
  }

  if @size <= reach { return 0 }
  if @closing <= 0 { return none }
  (@size - reach).ceil_div(@closing)
}

// How far the ball's center is from the span between `low` and `high`, in fine units.
pub spec fn Motion.outside(self, step: Int, low: Int, high: Int) -> Int {
  center = @start + @speed * step
  max(0, max(low * fine - center, center - high * fine))
}

// Whether the ball's center is within its radius of the box at that step.
pub spec fn Flight.touches(self, box: Bounds, radius: Int, step: Int) -> Bool {
  x = @x.outside(step, box.low.x, box.high.x)
  y = @y.outside(step, box.low.y, box.high.y)
  z = @z.outside(step, box.low.z, box.high.z)
  x * x + y * y + z * z <= (radius * fine) * (radius * fine)
}

// Any point of a flight, which is `part / whole` of the way from one step to the next.
pub data Midstep { step: Distance, part: Size, whole: Size } where part <= whole and whole > 0

spec fn Motion.is_between(self, low: Int, high: Int, point: Midstep) -> Bool {
  center = (@start + @speed * point.step) * point.whole + @speed * point.part
  low * fine * point.whole <= center <= high * fine * point.whole
}

// Whether the ball's center is in the box, or on it, at that point.
pub spec fn Flight.enters(self, box: Bounds, point: Midstep) -> Bool {
  point.step < @length
    and @x.is_between(box.low.x, box.high.x, point)
    and @y.is_between(box.low.y, box.high.y, point)
    and @z.is_between(box.low.z, box.high.z, point)
}

// Whether that's the first step up to `last` at which the ball touches the box, or none if there's
// no such step.
pub spec fn Flight.first_touches(self, box: Bounds, radius: Int, last: Int, contact: Int?) -> Bool {
  (if contact is some(step) { 0 <= step <= last and @touches(box, radius, step) } else { true })
    and every earlier in 0..(contact else last + 1) { not @touches(box, radius, earlier) }
}

// Returns the first step, up to `last`, at which the ball touches the box.
pub fn Flight.first_contact(self, box: Bounds, radius: Radius, last: LastStep) -> Distance? {
  claim if result is some(contact) { contact <= last and @touches(box, radius, contact) }
  claim every earlier in 0..(result else last + 1) { not @touches(box, radius, earlier) }
  claim never panics

  var step = 0
  while step <= last {
    invariant step >= 0
      and every earlier in 0..min(step, last + 1) { not @touches(box, radius, earlier) }

    skip = try @steps_clear_of(box, radius, step)
    if skip == 0 { return step }
    step += skip
  }

  none
}

// Returns how many steps, starting with this one, surely don't touch the box. That's 0 only if this
// one does touch it, and none if no later one will.
inline fn Flight.steps_clear_of(self, box: Bounds, radius: Radius, step: Distance) -> Int? {
  claim if result is some(skip) { 0 <= skip < 1 << 62 }
  claim (result == 0) == @touches(box, radius, step)
  claim every later in step..=max_length {
    if result is none or (result is some(skip) and later < step + skip) {
      not @touches(box, radius, later)
    }
  }

  reach = radius * fine
  x = @x.gap(step, box.low.x, box.high.x)
  y = @y.gap(step, box.low.y, box.high.y)
  z = @z.gap(step, box.low.z, box.high.z)

  // The ball can't touch until it's within reach along every axis.
  if max(x.size, max(y.size, z.size)) > reach {
    prove every later in step..=max_length {
      if x.is_beyond(reach, later - step)
          or y.is_beyond(reach, later - step)
          or z.is_beyond(reach, later - step) {
        not @touches(box, radius, later)
      }
    } by {
      one_axis_is_enough(self, box, radius, step, later)
    }

    return max(try x.steps_until(reach), max(try y.steps_until(reach), try z.steps_until(reach)))
  }

  excess = x.size * x.size + y.size * y.size + z.size * z.size - reach * reach
  if excess <= 0 { return 0 }

  // The ball is beside an edge or a corner. Its squared distance is convex, so Newton's method
  // closes in on the first contact and never passes it.
  slope = 2 * (x.size * x.closing + y.size * y.closing + z.size * z.closing)
  prove every later in step..=max_length {
    if (later - step) * slope < excess { not @touches(box, radius, later) }
  } by {
    above_tangent(@x, box.low.x, box.high.x, step, later)
    above_tangent(@y, box.low.y, box.high.y, step, later)
    above_tangent(@z, box.low.z, box.high.z, step, later)
  }

  if slope > 0 { excess.ceil_div(slope) } else { none }
}

// Whether the gap is out of reach, and still is after that many steps.
spec fn Gap.is_beyond(self, reach: Int, steps: Int) -> Bool {
  @size > reach and @size - steps * @closing > reach
}
