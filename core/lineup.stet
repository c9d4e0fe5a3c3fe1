// Picks out the players who are near a flight, and says which of them the ball would get to first.
//
// It works on a whole group's packed spots at once, seen from above, before any is unpacked or
// blended. It may pick a player whom the ball misses, but it never leaves out one that it touches.

part lemmas/lineup

import masks
import ./flight { Bearing, Course, Distance, bearing, bearing_bits, ceil_sqrt, fine, fine_bits }
import ./lemmas/arithmetic {
  dot_is_bounded, is_no_longer, lengths_add_up, product_is_bounded, shift_rounds_down,
  sides_are_bounded,
}
import ./members { Member, Members, group_size }
import ./poses { Lattice, Spot }

const lanes = 16
const steep = fine / 2

type Reach = Int where 0 <= it <= 1 << 34
type Margin = Int where 0 <= it < 1 << 52

// Measures spots along one direction, from a zero that's a margin before the flight's start.
// Readings are modulo 2^32, which can make a far spot look near, but never a near one look far.
data Gauge { x: i16, y: i16, zero: u32 }

inline fn Gauge.new(
  x: Bearing,
  y: Bearing,
  course: Course,
  lattice: Lattice,
  margin: Margin,
) -> Gauge {
  start = x * (course.from.x - lattice.middle_x) + y * (course.from.y - lattice.middle_y)
  Gauge {
    x: i16(x >> lattice.x_finer_by),
    y: i16(y >> lattice.y_finer_by),
    zero: u32.wrap((start >> lattice.shift) - margin),
  }
}

inline fn Gauge.read(self, spot: Spot) -> u32 {
  u32.wrap(i32(spot.x) * i32(@x) +% i32(spot.y) * i32(@y)) -% @zero
}

// The strip of the floor that's within reach of a flight's line.
pub type Strip {
  across: Gauge,
  along: Gauge,
  margin: Margin,

  // The ball's own reading along the strip grows by this much in a step, out of 2^pace_bits.
  pace: Int where 0 <= it <= 1 << 38,
  pace_bits: Int where 0 <= it < 64,
}

pub inline fn Strip.new(course: Course, lattice: Lattice, reach: Reach) -> Strip {
  proved require course.is_steady()
  claim result.is_for(course, lattice, reach)
  claim never panics

  (x, y) = direction_of(course)
  Strip.toward(x, y, course, lattice, reach)
}

inline fn Strip.toward(
  x: Bearing,
  y: Bearing,
  course: Course,
  lattice: Lattice,
  reach: Reach,
) -> Strip {
  proved require is_direction(x, y, course)
  claim never panics

  // Rounding lengthens the direction by under 2, and turns it by under 2 in each step. A gauge's
  // own rounding is under 2^15 on the finer axis, and under 1 at its zero.
  margin =
    ((reach * ((1 << bearing_bits) + 2) + 2 * course.length) >> lattice.shift) + (1 << 15) + 2
  Strip {
    across: Gauge(-y, x, course, lattice, margin),
    along: Gauge(x, y, course, lattice, margin),
    margin,
    pace: x * course.x + y * course.y,
    pace_bits: fine_bits + lattice.shift,
  }
}

inline fn direction_of(course: Course) -> (Bearing, Bearing) {
  proved require course.is_steady()
  claim is_direction(result.0, result.1, course)
  claim never panics

  if course.z.abs() >= steep { return steep_direction(course) }
  (bearing(course.x), bearing(course.y))
}

// A steep flight hardly moves over the floor, and a strip measured by its speed would be far too
// wide.
fn steep_direction(course: Course) -> (Bearing, Bearing) {
  proved require course.is_steady()
  claim is_direction(result.0, result.1, course)
  claim never panics

  size = ceil_sqrt(course.x * course.x + course.y * course.y)
  proof sides_are_bounded(course.x, course.y, size)
  if size == 0 { return (1 << bearing_bits, 0) }

  (x, y) = (course.x * (1 << bearing_bits) / size, course.y * (1 << bearing_bits) / size)
  proof scaled_speed_is_direction(x, y, course, size)
  (x, y)
}

// How far along the strip a spot is.
pub inline fn Strip.place_of(self, spot: Spot) -> u32 { @along.read(spot) }

// Nobody whose place is beyond this can be touched by that step.
pub inline fn Strip.end_at(self, step: Distance) -> Int {
  claim result >= 0
  claim never panics

  ((step * @pace) >> @pace_bits) + 2 * @margin
}

// Whether a spot is in the strip, as far as that step.
pub spec fn Strip.has(self, spot: Spot, step: Distance) -> Bool {
  @across.read(spot) <= 2 * @margin and @place_of(spot) <= @end_at(step)
}

// Has a bit for each spot in the strip, as far as that step.
pub inline fn Strip.holds(self, spots: [Spot], step: Distance) -> Members {
  require spots.size == group_size
  claim every member: Member {
    if @has(spots[member], step) { result.has(member) }
  }

  claim never panics

  (width, end) = (highest_reading(2 * @margin), highest_reading(@end_at(step)))
  var held = [u64(0); 2]
  for row in 0..group_size / lanes {
    invariant every member in 0..row * lanes {
      if @is_within(spots[member], width, end) { has_bit(held[member / 64], member % 64) }
    }

    found = masks.bitmask_x16(k => @is_within(spots[row * lanes + k], width, end))
    held[row / 4] |= u64(found) << (row % 4 * lanes)
  }

  Members { low: held[0], high: held[1] }
}

inline fn Strip.is_within(self, spot: Spot, width: u32, end: u32) -> Bool {
  (@across.read(spot) <= width) & (@along.read(spot) <= end)
}

// A limit that's beyond every reading lets them all pass.
inline fn highest_reading(limit: Int) -> u32 { u32(min(limit, Int(u32.max_value()))) }
