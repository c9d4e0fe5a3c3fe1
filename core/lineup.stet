// Lines up the players who are near a flight, in the order that the ball would get to them.
//
// It works on a whole group's packed spots at once, seen from above, before any is unpacked or
// blended. A lineup may have players whom the ball misses, but it never leaves out one that it
// touches.

import ./flight { Flight, LastStep, fine_bits }
import ./occupancy { Members, group_size }
import ./poses { Lattice, Spot }

const lanes = 16
const rows = group_size / lanes

// A direction's parts are out of this, so that the product of one and a spot's fits in 30 bits.
const unit_bits = 14

type Part = Int where -(1 << unit_bits) <= it <= 1 << unit_bits

// A key is how far along the flight someone is, with their place in the group in its lowest bits.
const member_bits = group_size - 1
const along_bits = (1 << 31) - group_size
const nobody: u32 = 0xffff_ffff

// Measures spots along one direction, from a zero that's `margin` before the flight's start.
// Readings are modulo 2^32, which can make a far spot look near, but never a near one look far.
data Gauge { x: i16, y: i16, zero: u32 }

inline fn Gauge.new(x: Part, y: Part, path: Flight, lattice: Lattice, margin: Int) -> Gauge {
  start = x * ((path.x.start >> fine_bits) - lattice.middle_x)
    + y * ((path.y.start >> fine_bits) - lattice.middle_y)
  Gauge {
    x: i16(x >> lattice.x_finer_by),
    y: i16(y >> lattice.y_finer_by),
    zero: u32.wrap((start >> lattice.shift) - margin),
  }
}

inline fn Gauge.read(self, spot: Spot) -> u32 {
  u32.wrap(i32(spot.x) * i32(@x) +% i32(spot.y) * i32(@y)) -% @zero
}

// The strip of the floor that a flight passes over.
pub type Strip {
  across: Gauge,
  along: Gauge,
  width: u32,
  // A reading along the strip grows by this much in a step, out of 2^pace_bits.
  pace: Int where 0 <= it <= 1 << 38,
  pace_bits: Int where 0 <= it < 64,
  margin: Int where 0 <= it < 1 << 50,
}

// The strip has every spot that's within `reach` of the flight, which `Flight.between` made.
pub inline fn Strip.new(path: Flight, lattice: Lattice, reach: Int) -> Strip {
  (x, y) = (path.x.speed >> (fine_bits - unit_bits), path.y.speed >> (fine_bits - unit_bits))

  // Rounding lengthens the direction by under 2, and turns it by under 2 in each step. A gauge's
  // own rounding is under 2^15 on the finer axis, and under 1 at its zero.
  margin = ((reach * ((1 << unit_bits) + 2) + 2 * path.length) >> lattice.shift) + (1 << 15) + 2
  Strip {
    across: Gauge(-y, x, path, lattice, margin),
    along: Gauge(x, y, path, lattice, margin),
    width: u32(min(2 * margin, Int(nobody))),
    pace: x * path.x.speed + y * path.y.speed,
    pace_bits: fine_bits + lattice.shift,
    margin,
  }
}

// Nobody whose key is above this can be touched by that step.
pub inline fn Strip.last_key(self, last: LastStep) -> Int {
  min((((last * @pace) >> @pace_bits) + 2 * @margin) | member_bits, Int(nobody) - 1)
}

pub type Lineup { keys: [[u32; lanes]; rows] }

pub inline fn Lineup.new(strip: Strip, spots: [Spot], candidates: Members) -> Lineup {
  require spots.size == group_size

  var keys = [[nobody; lanes]; rows]
  for row in 0..rows {
    chosen = u16.wrap(candidates[row / 4] >> (row % 4 * lanes))
    for k in 0..lanes {
      spot = spots[row * lanes + k]
      key = (strip.along.read(spot) & along_bits) | u32(row * lanes + k)
      is_near = (strip.across.read(spot) <= strip.width) & (((chosen >> k) & 1) == 1)
      keys[row][k] = if is_near { key } else { nobody }
    }
  }

  Lineup { keys }
}

// The lowest key that's at least `from`. If there's none, it's above every `last_key`.
pub inline fn Lineup.first_key(self, from: u32) -> Int {
  var lowest = [nobody; lanes]
  for row in 0..rows {
    for k in 0..lanes { lowest[k] = min(lowest[k], @keys[row][k] -% from) }
  }

  var least = nobody
  for k in 0..lanes { least = min(least, lowest[k]) }
  Int(from) + least
}

pub inline fn member_of(key: Int) -> Size { key & member_bits }
