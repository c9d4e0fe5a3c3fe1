// Picks out the boxes of a body that a flight passes close to, several at once. It may pick one
// that the ball misses, but it never leaves out one that the ball touches.

import ./flight { Flight, Radius, fine, fine_bits }
import ./settings
import ./space { Bounds }

pub const parts_at_once = 4

// A box is measured in units of `1 << shift` millimeters, of which it needs at most this many.
const extent = 1 << 13

// A flight's speeds lose this many bits, so that one times a box's measure fits in an i32.
const dropped_bits = 8

type Measure = i16 where -2 * extent <= it <= 2 * extent

data Pair { x: Measure = 0, y: Measure = 0 }

// Some of one stance's boxes. `present` has a bit for each lane that holds one.
pub type Parts {
  // These are in half units.
  middles: [Pair; parts_at_once] = [Pair {}; parts_at_once],
  halves: [Pair; parts_at_once] = [Pair {}; parts_at_once],

  // These have the ball's radius added.
  bottoms: [Height; parts_at_once] = [0; parts_at_once],
  tops: [Height; parts_at_once] = [0; parts_at_once],

  present: u8 = 0,
  shift: Int where 0 <= it <= 8,
  radius: Radius,

  // How far from the feet, seen from above, the center of a ball that touches one can be.
  reach: u32,
}

type Height = i32 where -extent <= it <= extent

// The boxes have to be those of valid settings.
pub fn parts_of(boxes: [Bounds], radius: Radius) -> List<Parts> {
  boxes.chunks(parts_at_once).map(chunk => Parts(chunk, radius))
}

fn Parts.new(boxes: [Bounds], radius: Radius) -> Parts {
  var widest = 0, tallest = 0
  for box in boxes {
    widest = max(widest, settings.width_of(box))
    tallest = max(tallest, max(-Int(box.low.z), Int(box.high.z)))
  }

  shift = ((max(widest, tallest) + radius) / extent).bit_width()
  var parts = Parts { shift, radius, reach: u32(widest + radius) }
  for k, box in boxes {
    (low_x, high_x) = (Int(box.low.x) >> shift, -(-Int(box.high.x) >> shift))
    (low_y, high_y) = (Int(box.low.y) >> shift, -(-Int(box.high.y) >> shift))
    parts.middles[k] = Pair { x: i16(low_x + high_x), y: i16(low_y + high_y) }
    parts.halves[k] = Pair { x: i16(high_x - low_x), y: i16(high_y - low_y) }
    parts.bottoms[k] = i32((box.low.z - radius) >> shift)
    parts.tops[k] = i32(-(-(box.high.z + radius) >> shift))
    parts.present |= u8(1) << k
  }

  parts
}

inline fn Pair.dot(self, x: i16, y: i16) -> i32 { i32(@x) * i32(x) + i32(@y) * i32(y) }

// A reading beyond this is far from every box, and stays so when it's cut down.
inline fn limited(reading: Int) -> i32 { i32(reading.clamp(-(1 << 30), 1 << 30)) }

// Has a bit for each box that the flight's line passes close to, both from above and from the side.
// The flight is as the player sees it.
pub inline fn Parts.near(self, seen: Flight) -> u8 {
  (x, y, z) = (seen.x.start >> fine_bits, seen.y.start >> fine_bits, seen.z.start >> fine_bits)
  (speed_x, speed_y) = (seen.x.speed, seen.y.speed)
  coarser_by = dropped_bits + @shift

  // How far the line is to the side of the feet, and its height where it passes them. Each is
  // multiplied by the speed over the ground, and the height by that twice.
  level = (speed_x * speed_x + speed_y * speed_y) >> fine_bits
  aside = 2 * (x * speed_y - y * speed_x)
  height = z * level - ((x * speed_x + y * speed_y) >> fine_bits) * seen.z.speed

  // The millimeters that are added make up for the rounding above. The multiples of `extent` are
  // for the bits that the speeds lose.
  side_margin = ((2 * (@radius + 3) * fine) >> coarser_by) + 8 * extent + 2
  height_margin = ((seen.z.speed.abs() * (Int(@reach) + 8) + 4 * fine) >> coarser_by) + extent + 2
  (left, right) =
    (limited((aside >> coarser_by) - side_margin), limited((aside >> coarser_by) + side_margin))
  (lowest, highest) = (
    limited((height >> coarser_by) - height_margin),
    limited((height >> coarser_by) + height_margin),
  )

  (across_x, across_y) = (i16(speed_y >> dropped_bits), i16(-speed_x >> dropped_bits))
  (size_x, size_y) = (i16(across_x.abs()), i16(across_y.abs()))
  rise = i32(level >> dropped_bits)
  var near: u8 = 0
  for k in 0..parts_at_once {
    (middle, half) = (@middles[k].dot(across_x, across_y), @halves[k].dot(size_x, size_y))
    is_near = (middle + half >= left)
      & (middle - half <= right)
      & (@tops[k] * rise >= lowest)
      & (@bottoms[k] * rise <= highest)
    near |= if is_near { u8(1) << k } else { 0 }
  }

  near & @present
}
