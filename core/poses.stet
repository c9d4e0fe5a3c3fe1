// Packs a player's pose into eight bytes, and rebuilds the pose between two frames.

import ./space { Bounds, Point }
import ./timeline { Weight, weight_bits, whole_weight }

pub const max_stances = 16

// A yaw is kept to the nearest of this many headings.
pub const headings = 1024

const yaws_per_heading = 65536 / headings
const stance_shift = 10
const is_present_bit: u16 = 1 << 14
const is_continuous_bit: u16 = 1 << 15

pub type Heading = Int where 0 <= it < headings
pub type Stance = Int where 0 <= it < max_stances

// A yaw of 0 faces along x, and 16384 faces along y, so that a whole turn is 65536. The stance says
// which set of body boxes the player has, such as standing or crouching.
pub data Pose { position: Point, yaw: u16 = 0, stance: Stance = 0 }

pub fn nearest_heading(yaw: u16) -> Heading {
  (Int(yaw) + yaws_per_heading / 2) / yaws_per_heading % headings
}

// From its lowest bit, `rest` has the heading (10 bits), the stance (4), whether the player is
// there at all, and whether they came from the previous frame's pose by ordinary movement.
pub type Packed { x: u16, y: u16, z: u16, rest: u16 }

pub const absent = Packed { x: 0, y: 0, z: 0, rest: 0 }

pub fn Packed.is_present(self) -> Bool { (@rest & is_present_bit) != 0 }
pub fn Packed.is_continuous(self) -> Bool { (@rest & is_continuous_bit) != 0 }
fn Packed.heading(self) -> Heading { Int(@rest) % headings }
fn Packed.stance(self) -> Stance { (Int(@rest) >> stance_shift) % max_stances }

// Turns one coordinate into a count of steps from `low`. A step is `1 << shift` millimeters.
type Ruler { low: i32, high: i32, shift: Int where 0 <= it <= 16 } where low <= high

// Takes the finest steps with which 16 bits reach from end to end.
fn Ruler.new(low: i32, high: i32) -> Ruler {
  require low <= high

  Ruler { low, high, shift: ((Int(high) - low) >> 16).bit_width() }
}

fn Ruler.pack(self, coordinate: i32) -> u16 {
  require @low <= coordinate <= @high

  nearest = (Int(coordinate) - @low + ((1 << @shift) >> 1)) >> @shift
  u16(min(nearest, 0xffff))  // The last half of the last step has nothing to round up to.
}

// The nearest step can be just past the arena's end, and then the end itself is nearer still.
fn Ruler.unpack(self, steps: u16) -> i32 { i32(min(@low + (Int(steps) << @shift), Int(@high))) }

fn Ruler.blend(self, earlier: u16, later: u16, weight: Weight) -> i32 {
  from = Int(@unpack(earlier))
  i32(from + part_of(@unpack(later) - from, weight))
}

// Returns that much of a change, to the nearest whole number.
fn part_of(change: Int, weight: Weight) -> Int {
  (change * weight + whole_weight / 2) >> weight_bits
}

// Packs the poses in one arena.
pub type Quantizer { x: Ruler, y: Ruler, z: Ruler }

pub fn Quantizer.new(arena: Bounds) -> Quantizer {
  require arena.is_solid()

  Quantizer {
    x: Ruler(arena.low.x, arena.high.x),
    y: Ruler(arena.low.y, arena.high.y),
    z: Ruler(arena.low.z, arena.high.z),
  }
}

pub fn Quantizer.arena(self) -> Bounds {
  Bounds {
    low: Point { x: @x.low, y: @y.low, z: @z.low },
    high: Point { x: @x.high, y: @y.high, z: @z.high },
  }
}

pub fn Quantizer.pack(self, pose: Pose, is_continuous: Bool) -> Packed {
  require @arena().has(pose.position)
  claim result.is_present() and result.is_continuous() == is_continuous
  claim result.stance() == pose.stance and result.heading() == nearest_heading(pose.yaw)

  flags = if is_continuous { is_present_bit | is_continuous_bit } else { is_present_bit }
  Packed {
    x: @x.pack(pose.position.x),
    y: @y.pack(pose.position.y),
    z: @z.pack(pose.position.z),
    rest: u16(nearest_heading(pose.yaw) | (pose.stance << stance_shift)) | flags,
  }
}

pub fn Quantizer.unpack(self, packed: Packed) -> Pose? {
  if not packed.is_present() { return none }
  Pose {
    position: Point { x: @x.unpack(packed.x), y: @y.unpack(packed.y), z: @z.unpack(packed.z) },
    yaw: u16(packed.heading() * yaws_per_heading),
    stance: packed.stance(),
  }
}

// Returns the pose at a moment between two neighboring frames. A player who didn't get to the later
// pose by ordinary movement stays at the earlier one.
pub inline fn Quantizer.between(self, earlier: Packed, later: Packed, weight: Weight) -> Pose? {
  claim if not later.is_continuous() or weight == 0 { result == @unpack(earlier) }

  if not earlier.is_present() { return none }
  target = if later.is_continuous() { later } else { earlier }

  // A turn goes the short way round.
  turn = ((target.heading() - earlier.heading() + headings / 2) & (headings - 1)) - headings / 2
  heading = (earlier.heading() + part_of(turn, weight)) & (headings - 1)
  Pose {
    position: Point {
      x: @x.blend(earlier.x, target.x, weight),
      y: @y.blend(earlier.y, target.y, weight),
      z: @z.blend(earlier.z, target.z, weight),
    },
    yaw: u16(heading * yaws_per_heading),
    stance: earlier.stance(),
  }
}
