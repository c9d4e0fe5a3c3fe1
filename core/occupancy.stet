// Coarse masks that say which of a group's players a throw might come near.
//
// The arena's floor is cut into columns along x, and again along y. A player covers a run of
// columns on each axis, so the players who overlap a rectangle are found by four loads, whatever
// its size. Height is ignored, since arenas are mostly flat.

import ./space { Bounds, Point }

const columns = 32

type Column = Int where 0 <= it < columns

// Players and doors are looked at in groups of this many, with a bit for each.
pub const group_size = 128

pub type Member = Int where 0 <= it < group_size
pub type Members = [u64; 2]

pub fn groups_of(count: Size) -> Size { (count + group_size - 1) / group_size }

// A column is `1 << shift` millimeters wide. The first and the last reach on outward for ever.
type Columns { low: i32, shift: Int where 0 <= it < 32 }

fn Columns.new(low: i32, high: i32) -> Columns {
  require low <= high

  Columns { low, shift: ((Int(high) - low) / columns).bit_width() }
}

inline fn Columns.at(self, coordinate: Int) -> Column {
  ((coordinate - @low) >> @shift).clamp(0, columns - 1)
}

// The columns from `first` to `last`, with both included.
data Run { first: Column, last: Column }

inline fn Columns.run(self, a: i32, b: i32, margin: u32) -> Run {
  Run { first: @at(Int(min(a, b)) - margin), last: @at(Int(max(a, b)) + margin) }
}

pub type Grid { x: Columns, y: Columns }

// A rectangle of the floor.
pub type Footprint { x: Run, y: Run }

pub fn Grid.new(arena: Bounds) -> Grid {
  require arena.is_solid()

  Grid { x: Columns(arena.low.x, arena.high.x), y: Columns(arena.low.y, arena.high.y) }
}

// Covers the rectangle that has those two corners, and a margin all round it.
pub inline fn Grid.footprint(self, a: Point, b: Point, margin: u32) -> Footprint {
  Footprint { x: @x.run(a.x, b.x, margin), y: @y.run(a.y, b.y, margin) }
}

// For each column, the members that start in it or before it, and those that end in it or after it.
type AxisMasks {
  started: [Members; columns] = [[0; 2]; columns],
  unfinished: [Members; columns] = [[0; 2]; columns],
}

// A member who has hardly moved is already in these columns, and then nothing is written.
fn AxisMasks.mark(edit self, member: Member, run: Run) {
  (half, bit) = (member / 64, u64(1) << (member % 64))
  if (@started[run.first][half] & bit) == 0 {
    for column in run.first..columns { @started[column][half] |= bit }
  }

  if (@unfinished[run.last][half] & bit) == 0 {
    for column in 0..=run.last { @unfinished[column][half] |= bit }
  }
}

inline fn AxisMasks.overlapping(self, run: Run, half: Int) -> u64 {
  @started[run.last][half] & @unfinished[run.first][half]
}

pub type Occupancy { x: AxisMasks, y: AxisMasks }

pub const vacant = Occupancy { x: AxisMasks {}, y: AxisMasks {} }

// Widens a member's footprint to take in another.
pub fn Occupancy.mark(edit self, member: Member, footprint: Footprint) {
  @x.mark(member, footprint.x)
  @y.mark(member, footprint.y)
}

// Has a bit for every member whose footprint overlaps that one.
pub inline fn Occupancy.overlapping(self, footprint: Footprint) -> Members {
  [
    @x.overlapping(footprint.x, 0) & @y.overlapping(footprint.y, 0),
    @x.overlapping(footprint.x, 1) & @y.overlapping(footprint.y, 1),
  ]
}
