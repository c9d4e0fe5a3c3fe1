// Packs a player's pose into eight bytes, and rebuilds the pose between two frames.

part lemmas/poses

import ./lemmas/arithmetic { is_no_longer, length_is_bounded, length_scales }
import ./space { Area, Bounds, Point }
import ./timeline { Weight, weight_bits, whole_weight }

pub const max_stances = 16

// A yaw is kept to the nearest of this many headings.
pub const headings = 1024

const yaws_per_heading = 65536 / headings
const stance_shift = 10
const arrival_shift = 14

pub type Heading = Int where 0 <= it < headings
pub type Stance = Int where 0 <= it < max_stances

// A yaw of 0 faces along x, and 16384 faces along y, so that a whole turn is 65536. The stance says
// which set of body boxes the player has, such as standing or crouching.
pub data Pose { position: Point, yaw: u16 = 0, stance: Stance = 0 }

pub fn nearest_heading(yaw: u16) -> Heading {
  (Int(yaw) + yaws_per_heading / 2) / yaws_per_heading % headings
}

// How a player got to a pose from the previous frame's: not at all, by a jump, or by ordinary
// movement. The way that they turned is kept because rounding can make a turn exactly a half.
const stayed_away = 0
const jumped = 1
const turned_down = 2
const turned_up = 3

// From its lowest bit, `rest` has the heading (10 bits), the stance (4) and one of those (2).
pub data Posture { z: i16, rest: u16 }

// Where the feet are, seen from above. The ring keeps these apart, so that many are read at once.
pub data Spot { x: i16, y: i16 }

pub data Packed { spot: Spot, posture: Posture }

pub const absent = Packed { spot: Spot { x: 0, y: 0 }, posture: Posture { z: 0, rest: 0 } }

fn Posture.arrival(self) -> Int { Int(@rest) >> arrival_shift }
pub fn Posture.is_present(self) -> Bool { @arrival() != stayed_away }
pub fn Posture.is_continuous(self) -> Bool { @arrival() > jumped }

pub fn Packed.is_present(self) -> Bool { @posture.is_present() }
pub fn Packed.is_continuous(self) -> Bool { @posture.is_continuous() }
pub fn Packed.has_turned_up(self) -> Bool { @posture.arrival() == turned_up }
fn Packed.heading(self) -> Heading { Int(@posture.rest) % headings }
pub fn Packed.stance(self) -> Stance { (Int(@posture.rest) >> stance_shift) % max_stances }

// Turns one coordinate into a count of steps, which is -32768 at `low`. A step is `1 << shift`
// millimeters.
type Ruler { low: i32, high: i32, shift: Int where 0 <= it <= 16 } where low <= high
  // The steps are the finest that reach from end to end.
  claim @high - @low < 65536 << @shift and (@shift == 0 or 32768 << @shift <= @high - @low)

// Takes the finest steps with which 16 bits reach from end to end.
fn Ruler.new(low: i32, high: i32) -> Ruler {
  require low <= high

  Ruler { low, high, shift: ((Int(high) - low) >> 16).bit_width() }
}

fn Ruler.pack(self, coordinate: i32) -> i16 {
  require @low <= coordinate <= @high
  claim @at(result) < @high + (1 << @shift)
  claim is_close(@unpack(result), coordinate, @high - @low)
  claim -Int(@rounding()) <= @unpack(result) - coordinate <= @rounding()
  claim never panics

  nearest = (Int(coordinate) - @low + ((1 << @shift) >> 1)) >> @shift
  i16(min(nearest, 0xffff) - 32768)  // The last half of the last step has nothing to round up to.
}

// The most that packing moves a coordinate. That's half a step, except past the last step.
fn Ruler.rounding(self) -> u16 {
  claim result * 65536 <= @high - @low
  claim never panics

  u16(max((1 << @shift) >> 1, @high - @at(32767)))
}

// Whether a coordinate is kept as precisely as it should be, along a side of that length. Up to
// 65,535 mm that's exactly.
spec fn is_close(kept: Int, given: Int, side: Int) -> Bool {
  -side <= (kept - given) * 65536 <= side
}

// The nearest step can be just past the arena's end, and then the end itself is nearer still.
fn Ruler.unpack(self, steps: i16) -> i32 { i32(min(@at(steps), Int(@high))) }

fn Ruler.at(self, steps: i16) -> Int { @low + ((Int(steps) + 32768) << @shift) }

inline fn Ruler.blend(self, earlier: i16, later: i16, weight: Weight) -> i32 {
  claim is_part_of(result - @unpack(earlier), @unpack(later) - @unpack(earlier), weight)
  claim min(@unpack(earlier), @unpack(later)) <= result <= max(@unpack(earlier), @unpack(later))
  claim never panics

  from = Int(@unpack(earlier))
  i32(from + part_of(@unpack(later) - from, weight))
}

// Whether that's within a half of that much of a change.
spec fn is_part_of(part: Int, change: Int, weight: Int) -> Bool {
  -whole_weight <= 2 * (part * whole_weight - change * weight) <= whole_weight
}

// Returns that much of a change, to the nearest whole number.
inline fn part_of(change: Int, weight: Weight) -> Int {
  proved require -(1 << 32) <= change <= 1 << 32
  claim is_part_of(result, change, weight)
  claim min(change, 0) <= result <= max(change, 0)
  claim never panics

  (change * weight + whole_weight / 2) >> weight_bits
}

// Packs the poses in one arena.
pub type Quantizer { x: Ruler, y: Ruler, z: Ruler }

pub fn Quantizer.new(arena: Bounds) -> Quantizer {
  require arena.is_solid()
  claim result.arena() == arena

  Quantizer {
    x: Ruler(arena.low.x, arena.high.x),
    y: Ruler(arena.low.y, arena.high.y),
    z: Ruler(arena.low.z, arena.high.z),
  }
}

pub fn Quantizer.arena(self) -> Bounds {
  Bounds {
    low: Point { x: @x.low, y: @y.low, z: @z.low },
    high: Point { x: @x.high, y: @y.high, z: @z.high },
  }
}

// How far packed feet can be from where they were given, along each axis.
pub data Rounding { x: u16, y: u16, z: u16 }

pub fn Quantizer.rounding(self) -> Rounding {
  Rounding { x: @x.rounding(), y: @y.rounding(), z: @z.rounding() }
}

pub fn Rounding.most(self) -> u16 { max(@x, max(@y, @z)) }

type Shift = Int where 0 <= it <= 16

// Says where a spot is, without unpacking it. Spot 0 is at the middle. A step is `1 << shift`
// millimeters on the coarser axis, and the other's may be finer by some powers of two. A spot at
// the arena's far end can be up to a step beyond its pose.
pub data Lattice {
  middle_x: Int where -(1 << 32) <= it <= 1 << 32,
  middle_y: Int where -(1 << 32) <= it <= 1 << 32,
  shift: Shift,
  x_finer_by: Shift,
  y_finer_by: Shift,
} where min(x_finer_by, y_finer_by) == 0 and max(x_finer_by, y_finer_by) <= shift

pub spec fn Lattice.x_of(self, spot: Spot) -> Int {
  @middle_x + spot.x * (1 << (@shift - @x_finer_by))
}

pub spec fn Lattice.y_of(self, spot: Spot) -> Int {
  @middle_y + spot.y * (1 << (@shift - @y_finer_by))
}

// A spot's x and y, in millimeters.
pub inline fn Lattice.locate(self, spot: Spot) -> (Int, Int) {
  claim result == (@x_of(spot), @y_of(spot))
  claim never panics

  (
    @middle_x + (Int(spot.x) << (@shift - @x_finer_by)),
    @middle_y + (Int(spot.y) << (@shift - @y_finer_by)),
  )
}

// At least the distance between two spots, in steps of the coarser axis.
pub fn Lattice.steps_between(self, a: Spot, b: Spot) -> Size {
  claim result < 1 << 17
  claim if a == b { result == 2 }

  x = ((Int(a.x) - b.x).abs() >> @x_finer_by) + 1
  y = ((Int(a.y) - b.y).abs() >> @y_finer_by) + 1
  max(x, y) + min(x, y) / 2 + 1
}

pub fn Quantizer.lattice(self) -> Lattice {
  shift = max(@x.shift, @y.shift)
  Lattice {
    middle_x: @x.at(0),
    middle_y: @y.at(0),
    shift,
    x_finer_by: shift - @x.shift,
    y_finer_by: shift - @y.shift,
  }
}

// Whether a pose has the heading that's nearest to that yaw.
pub spec fn Pose.has_yaw_near(self, given: Int) -> Bool {
  @yaw % 64 == 0 and -32 < short_turn(given, @yaw) <= 32
}

// Whether a pose is the given one, as precisely as an arena keeps it.
pub spec fn Pose.is_close_to(self, given: Pose, arena: Bounds) -> Bool {
  is_close(@position.x, given.position.x, arena.high.x - arena.low.x)
    and is_close(@position.y, given.position.y, arena.high.y - arena.low.y)
    and is_close(@position.z, given.position.z, arena.high.z - arena.low.z)
    and @has_yaw_near(given.yaw)
    and @stance == given.stance
}

// Whether a packed pose unpacks to one that's close to the given one.
pub spec fn Quantizer.keeps(self, given: Pose, packed: Packed) -> Bool {
  opaque
  @unpack(packed) is some(kept) and kept.is_close_to(given, @arena()) and @has(packed.spot)
}

// Whether a spot is less than a step beyond the arena's far ends.
pub spec fn Quantizer.has(self, spot: Spot) -> Bool {
  @x.at(spot.x) < @x.high + (1 << @x.shift) and @y.at(spot.y) < @y.high + (1 << @y.shift)
}

// `from_yaw` is the previous frame's, if the player came from there by ordinary movement.
pub fn Quantizer.pack(self, pose: Pose, from_yaw: u16?) -> Packed {
  require @arena().has(pose.position)
  claim result.is_present() and result.is_continuous() == (from_yaw is not none)
  claim if from_yaw is some(from) { result.has_turned_up() == (short_turn(from, pose.yaw) >= 0) }
  claim result.stance() == pose.stance and result.heading() == nearest_heading(pose.yaw)
  claim @keeps(pose, result)
  claim never panics

  arrival = if from_yaw is some(from) {
    if pose.yaw -% from < 32768 { turned_up } else { turned_down }
  } else {
    jumped
  }

  Packed {
    spot: Spot { x: @x.pack(pose.position.x), y: @y.pack(pose.position.y) },
    posture: Posture {
      z: @z.pack(pose.position.z),
      rest: u16(
        nearest_heading(pose.yaw) + (pose.stance << stance_shift) + (arrival << arrival_shift)
      ),
    },
  }
}

pub fn Quantizer.unpack(self, packed: Packed) -> Pose? {
  if not packed.is_present() { return none }
  Pose {
    position: Point {
      x: @x.unpack(packed.spot.x),
      y: @y.unpack(packed.spot.y),
      z: @z.unpack(packed.posture.z),
    },
    yaw: u16(packed.heading() * yaws_per_heading),
    stance: packed.stance(),
  }
}

// A point that's over or under the feet.
pub fn Quantizer.point_over(self, spot: Spot) -> Point {
  Point { x: @x.unpack(spot.x), y: @y.unpack(spot.y), z: 0 }
}

// The rectangle between the feet at two spots, with a margin all round it.
pub spec fn Quantizer.area_between(self, a: Spot, b: Spot, margin: Int) -> Area {
  Area.around(@point_over(a), @point_over(b), margin)
}

// The change from one yaw to another, the short way round. An exact half turn goes toward lower
// yaw.
pub spec fn short_turn(from: Int, to: Int) -> Int { (to - from + 65536 + 32768) % 65536 - 32768 }

// Whether a pose is that far through the short turn between two yaws, to within a heading.
pub spec fn Pose.has_turned(self, from: Int, to: Int, weight: Int) -> Bool {
  exact = from * whole_weight + short_turn(from, to) * weight
  ((@yaw + 64) * whole_weight - exact).floor_mod(65536 * whole_weight) <= 128 * whole_weight
}

// How many headings there are from one yaw to another, the short way round. `is_up` says whether an
// exact half turn goes toward higher yaw.
spec fn headings_between(from: Int, to: Int, is_up: Bool) -> Int {
  ahead = (to - from + 65536) % 65536 / yaws_per_heading
  if ahead < headings / 2 or (ahead == headings / 2 and is_up) { ahead } else { ahead - headings }
}

// Whether a pose is that far from one to another, to the nearest millimeter and heading.
pub spec fn Pose.is_blend_of(self, from: Pose, to: Pose, is_up: Bool, weight: Int) -> Bool {
  is_part_of(@position.x - from.position.x, to.position.x - from.position.x, weight)
    and is_part_of(@position.y - from.position.y, to.position.y - from.position.y, weight)
    and is_part_of(@position.z - from.position.z, to.position.z - from.position.z, weight)
    and is_part_of(
      headings_between(from.yaw, @yaw, is_up),
      headings_between(from.yaw, to.yaw, is_up),
      weight,
    )
    and @yaw % 64 == 0
    and @stance == from.stance
}

// The spot that a player moves toward until the next frame.
pub spec fn Packed.heads_for(self, later: Packed) -> Spot {
  if later.is_continuous() { later.spot } else { @spot }
}

// Returns the pose at a moment between two neighboring frames. A player who didn't get to the later
// pose by ordinary movement stays at the earlier one.
pub inline fn Quantizer.between(self, earlier: Packed, later: Packed, weight: Weight) -> Pose? {
  claim if not later.is_continuous() or weight == 0 { result == @unpack(earlier) }
  claim (result is not none) == earlier.is_present()
  claim if later.is_continuous() and @unpack(earlier) is some(from) and @unpack(later) is some(to) {
    result is some(pose) and pose.is_blend_of(from, to, later.has_turned_up(), weight)
  }

  claim if result is some(pose) {
    pose.stance == earlier.stance()
      and @area_between(earlier.spot, earlier.heads_for(later), 0)
        .has(pose.position.x, pose.position.y)
  }

  claim never panics

  if not earlier.is_present() { return none }
  target = if later.is_continuous() { later } else { earlier }

  // A turn goes the short way round, and one that was rounded to a half goes the way that it did.
  most_down = headings / 2 - Int(target.has_turned_up())
  turn = ((target.heading() - earlier.heading() + most_down) & (headings - 1)) - most_down
  heading = (earlier.heading() + part_of(turn, weight)) & (headings - 1)
  Pose {
    position: Point {
      x: @x.blend(earlier.spot.x, target.spot.x, weight),
      y: @y.blend(earlier.spot.y, target.spot.y, weight),
      z: @z.blend(earlier.posture.z, target.posture.z, weight),
    },
    yaw: u16(heading * yaws_per_heading),
    stance: earlier.stance(),
  }
}

// The feet in the two frames that `between` blends. At a frame's own time both are that frame's, so
// that recording the next one changes nothing.
pub fn Quantizer.stride(self, earlier: Packed, later: Packed, weight: Weight) -> (Point, Point) {
  claim never panics

  (@feet_of(earlier), @feet_of(if later.is_continuous() and weight > 0 { later } else { earlier }))
}

fn Quantizer.feet_of(self, packed: Packed) -> Point {
  Point { ..@point_over(packed.spot), z: @z.unpack(packed.posture.z) }
}
