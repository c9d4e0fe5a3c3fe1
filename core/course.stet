// A throw as it's seen from above, for ruling out doors and players. Its direction takes no square
// root or division, so that work can start while the throw is still being cut into steps.

import ./flight { Distance }
import ./space { Point }

// A direction's parts are at most this, so that the product of one and an i16 fits in 30 bits.
const unit_bits = 14
const unit = 1 << unit_bits

pub type Part = Int where -unit <= it <= unit

pub data Course {
  from: Point,
  to: Point,

  // Its direction, which is the throw times 2^unit_bits / 2^size_bits, rounded down. The longer
  // part is at least half a unit.
  x: Part,
  y: Part,
  size_bits: Int where 0 <= it <= 20,

  // At least the direction's length, and hardly more unless the throw is steep.
  norm: Int where 0 <= it <= 2 * unit,
}

// `length` is that of the flight between the two points.
pub inline fn Course.new(from: Point, to: Point, length: Distance) -> Course {
  (x, y) = (Int(to.x) - from.x, Int(to.y) - from.y)
  size = x.abs() | y.abs()
  size_bits = (size | 1).bit_width()

  // Any direction will do for a throw that goes straight up or down.
  Course {
    from,
    to,
    x: ((x + Int(size == 0)) * unit) >> size_bits,
    y: (y * unit) >> size_bits,
    size_bits,
    norm: min(((max(length, 1) * unit) >> size_bits) + 3, unit * 3 / 2),
  }
}
