// Picks out the boxes of a body that a flight passes close to, several at once. It may pick one
// that the ball misses, but it never leaves out one that the ball touches.

part lemmas/bodies

import ./flight { Distance, Flight, Radius, fine, fine_bits }
import ./lemmas/arithmetic { dot_is_bounded, product_is_bounded, sides_are_bounded }
import ./settings { is_body_box, max_width }
import ./space { Bounds }

pub const parts_at_once = 4

type Lane = Int where 0 <= it < parts_at_once

// A box is measured in units of `1 << shift` millimeters, of which it needs at most this many.
const extent = 1 << 13

// A flight's speeds lose this many bits, so that one times a box's measure fits in an i32.
const dropped_bits = 8

type Measure = i16 where -2 * extent <= it <= 2 * extent

data Pair { x: Measure = 0, y: Measure = 0 }

// Some of one stance's boxes. `present` has a bit for each lane that holds one.
pub type Parts {
  // These are in half units.
  middles: [Pair; parts_at_once] = [Pair {}; parts_at_once],
  halves: [Pair; parts_at_once] = [Pair {}; parts_at_once],

  // These have the ball's radius added.
  bottoms: [Height; parts_at_once] = [0; parts_at_once],
  tops: [Height; parts_at_once] = [0; parts_at_once],

  present: u8 = 0,
  shift: Int where 0 <= it <= 8,
  radius: Radius,

  // How far from the feet, seen from above, the center of a ball that touches one can be.
  reach: u32,
}

type Height = i32 where -extent <= it <= extent

// Whether these are the boxes of a stance, in order, for a ball of that radius.
pub spec fn are_parts_of(chunks: [Parts], boxes: [Bounds], radius: Int) -> Bool {
  chunks.size == (boxes.size + parts_at_once - 1) / parts_at_once
    and every chunk, parts in chunks { parts.are_from(boxes, chunk * parts_at_once, radius) }
}

// Whether these are the boxes from that one on.
pub spec fn Parts.are_from(self, boxes: [Bounds], first: Int, radius: Int) -> Bool {
  every k in 0..parts_at_once {
    if boxes.get(first + k) is some(box) { @holds(k, box, radius) } else { not @is_present(k) }
  }
}

pub spec fn Parts.is_present(self, k: Int) -> Bool { has_bit(@present, k) }

pub fn parts_of(boxes: [Bounds], radius: Radius) -> List<Parts> {
  proved require every box in boxes { is_body_box(box) }
  claim are_parts_of(result, boxes, radius)

  var chunks = List<Parts>()
  for chunk in 0..boxes.size.ceil_div(parts_at_once) {
    first = chunk * parts_at_once
    chunks.push(Parts(boxes[first..min(first + parts_at_once, boxes.size)], radius))
  }

  chunks
}

fn Parts.new(boxes: [Bounds], radius: Radius) -> Parts {
  proved require boxes.size <= parts_at_once, every box in boxes { is_body_box(box) }
  claim every k, box in boxes { result.holds(k, box, radius) }
  claim every k in boxes.size..parts_at_once { not result.is_present(k) }

  widest = settings.widest_of(boxes)
  var tallest = 0
  for k, box in boxes {
    invariant 0 <= tallest <= flight.max_length
    invariant every done in 0..k {
      -tallest <= boxes[done].low.z and boxes[done].high.z <= tallest
    }

    tallest = max(tallest, max(-Int(box.low.z), Int(box.high.z)))
  }

  shift = ((max(widest, tallest) + radius) / extent).bit_width()
  var parts = Parts { shift, radius, reach: u32(widest + radius) }
  for k, box in boxes {
    invariant parts.shift == shift and parts.radius == radius and parts.reach == widest + radius
    invariant every done in 0..k { parts.is_measure_of(done, boxes[done]) }
    invariant parts.present == (1 << k) - 1

    (low_x, high_x) = (Int(box.low.x) >> shift, -(-Int(box.high.x) >> shift))
    (low_y, high_y) = (Int(box.low.y) >> shift, -(-Int(box.high.y) >> shift))
    parts.middles[k] = Pair { x: i16(low_x + high_x), y: i16(low_y + high_y) }
    parts.halves[k] = Pair { x: i16(high_x - low_x), y: i16(high_y - low_y) }
    parts.bottoms[k] = i32((box.low.z - radius) >> shift)
    parts.tops[k] = i32(-(-(box.high.z + radius) >> shift))
    parts.present |= u8(1) << k
  }

  prove every k, box in boxes { parts.holds(k, box, radius) } by {
    settings.box_fits(boxes, k, widest)
    prove parts.is_present(k)
    unfold parts.holds(k, box, radius)
  }

  parts
}

inline fn Pair.dot(self, x: Measure, y: Measure) -> i32 { i32(@x) * i32(x) + i32(@y) * i32(y) }

// A reading beyond this is far from every box, and stays so when it's cut down.
inline fn limited(reading: Int) -> i32 { i32(reading.clamp(-(1 << 30), 1 << 30)) }

// A flight's line, as the limits that a box's measures have to meet if it's to be touched.
data Sieve {
  across_x: Measure,
  across_y: Measure,
  left: i32,
  right: i32,
  rise: Rise,
  lowest: i32,
  highest: i32,
}

type Rise = i32 where 0 <= it <= 1 << 17

inline fn Parts.sieve(self, seen: Flight) -> Sieve {
  claim never panics

  (x, y, z) = (seen.x.start >> fine_bits, seen.y.start >> fine_bits, seen.z.start >> fine_bits)
  (speed_x, speed_y) = (seen.x.speed, seen.y.speed)
  coarser_by = dropped_bits + @shift

  // How far the line is to the side of the feet, and its height where it passes them. Each is
  // multiplied by the speed over the ground, and the height by that twice.
  level = (speed_x * speed_x + speed_y * speed_y) >> fine_bits
  aside = 2 * (x * speed_y - y * speed_x)
  height = z * level - ((x * speed_x + y * speed_y) >> fine_bits) * seen.z.speed

  // The millimeters that are added make up for the rounding above. The multiples of `extent` are
  // for the bits that the speeds lose.
  side_margin = ((2 * (@radius + 3) * fine) >> coarser_by) + 8 * extent + 2
  height_margin = ((seen.z.speed.abs() * (Int(@reach) + 8) + 4 * fine) >> coarser_by) + extent + 2
  Sieve {
    across_x: i16(speed_y >> dropped_bits),
    across_y: i16(-speed_x >> dropped_bits),
    left: limited((aside >> coarser_by) - side_margin),
    right: limited((aside >> coarser_by) + side_margin),
    rise: i32(level >> dropped_bits),
    lowest: limited((height >> coarser_by) - height_margin),
    highest: limited((height >> coarser_by) + height_margin),
  }
}

inline fn Parts.passes(self, k: Lane, sieve: Sieve) -> Bool {
  claim never panics

  middle = @middles[k].dot(sieve.across_x, sieve.across_y)
  half = @halves[k].dot(i16(sieve.across_x.abs()), i16(sieve.across_y.abs()))
  (middle + half >= sieve.left)
    & (middle - half <= sieve.right)
    & (@tops[k] * sieve.rise >= sieve.lowest)
    & (@bottoms[k] * sieve.rise <= sieve.highest)
}

// Has a bit for each box that the flight's line passes close to, both from above and from the side.
// The flight is as the player sees it.
pub inline fn Parts.near(self, seen: Flight) -> u8 {
  claim every k in 0..64 {
    has_bit(result, k) == (k < parts_at_once and @picks(k, seen))
  }

  claim never panics

  sieve = @sieve(seen)
  var near: u8 = 0
  for k in 0..parts_at_once {
    invariant every lane in 0..64 { has_bit(near, lane) == (lane < k and @passes(lane, sieve)) }

    near |= if @passes(k, sieve) { u8(1) << k } else { 0 }
  }

  near & @present
}
