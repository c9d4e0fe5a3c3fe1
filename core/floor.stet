// Masks of the floor, with a bit for each cell, that clear a short stretch of a flight in one load.
//
// A game with slow balls judges each tick's stretch, and nearly all of those are far from anything.
// Whatever is marked gets a margin of half the longest stretch, so only its middle is looked up.

part lemmas/floor

import ./space { Area, Bounds, Point }

// Along each axis, in millimeters. That's one tick of 30 m/s, at 60 ticks a second.
const longest_stretch = 1 << stretch_bits
const stretch_bits = 9

const cells = 128
const scale_bits = 32

type Index = Int where 0 <= it < cells

// Cuts one side of the arena into cells. It works in half millimeters, as a middle may be at one.
type Axis {
  low: Int where -(1 << 32) <= it < 1 << 32,
  span: Int where 0 <= it < 1 << 33,
  scale: Int where 0 <= it <= cells << scale_bits,
} where span * scale < cells << scale_bits

fn Axis.new(low: i32, high: i32) -> Axis {
  require low <= high

  span = 2 * (Int(high) - low)
  Axis { low: 2 * Int(low), span, scale: (cells << scale_bits) / (span + 1) }
}

inline fn Axis.cell_of(self, halves: Int) -> Index? {
  claim if result is some(cell) { cell == @cell_near(halves) }

  if 0 <= halves - @low <= @span { ((halves - @low) * @scale) >> scale_bits } else { none }
}

fn Axis.nearest_cell(self, halves: Int) -> Index {
  claim result == @cell_near(halves)

  ((halves - @low).clamp(0, @span) * @scale) >> scale_bits
}

spec fn Axis.cell_near(self, halves: Int) -> Int {
  (min(max(halves - @low, 0), @span) * @scale) >> scale_bits
}

pub type Floor { x: Axis, y: Axis }

pub fn Floor.new(arena: Bounds) -> Floor {
  require arena.is_solid()

  Floor { x: Axis(arena.low.x, arena.high.x), y: Axis(arena.low.y, arena.high.y) }
}

pub data Cell { x: Index, y: Index }

// The cell that has the middle of a stretch, if that's short and over the arena.
pub inline fn Floor.cell_of(self, from: Point, to: Point) -> Cell? {
  claim if result is not none { from.is_within(longest_stretch, to) }
  claim if result is some(cell) {
    cell.x == @x.cell_near(from.x + to.x) and cell.y == @y.cell_near(from.y + to.y)
  }

  claim never panics

  // One test does all three axes, so that there's only one branch to mispredict.
  x = Int(to.x) - from.x + longest_stretch
  y = Int(to.y) - from.y + longest_stretch
  z = Int(to.z) - from.z + longest_stretch
  if (x | y | z) >> (stretch_bits + 1) != 0 { return none }

  Cell { x: try @x.cell_of(Int(from.x) + to.x), y: try @y.cell_of(Int(from.y) + to.y) }
}

type Row = [u64; cells / 64]

pub type FloorMask { rows: [Row; cells] }

pub const bare = FloorMask { rows: [[0; cells / 64]; cells] }

// Whether the mask has the middle of every short stretch that passes over the area.
pub spec fn FloorMask.covers(self, floor: Floor, area: Area) -> Bool {
  opaque
  every cell: Cell {
    if floor.is_near(cell, area) { @has(cell) }
  }
}

spec fn Floor.is_near(self, cell: Cell, area: Area) -> Bool {
  @x.cell_near(2 * area.low_x - longest_stretch) <= cell.x
    and cell.x <= @x.cell_near(2 * area.high_x + longest_stretch)
    and @y.cell_near(2 * area.low_y - longest_stretch) <= cell.y
    and cell.y <= @y.cell_near(2 * area.high_y + longest_stretch)
}

// Marks the middle of every short stretch that comes within `reach` of the rectangle that has those
// two corners.
pub fn FloorMask.mark(edit self, floor: Floor, a: Point, b: Point, reach: u32) {
  claim @covers(floor, Area.around(a, b, reach))
  claim every area: Area {
    if (old self).covers(floor, area) { @covers(floor, area) }
  }

  margin = 2 * Int(reach) + longest_stretch
  (left, right) = (2 * Int(min(a.x, b.x)), 2 * Int(max(a.x, b.x)))
  (near, far) = (2 * Int(min(a.y, b.y)), 2 * Int(max(a.y, b.y)))
  (first, last) = (floor.x.nearest_cell(left - margin), floor.x.nearest_cell(right + margin))
  run = [bits_below(last + 1) & ~bits_below(first), bits_below(last - 63) & ~bits_below(first - 64)]

  (first_row, last_row) = (floor.y.nearest_cell(near - margin), floor.y.nearest_cell(far + margin))
  for y in first_row..last_row + 1 {
    invariant every cell: Cell {
      if (old self).has(cell) or (first <= cell.x <= last and first_row <= cell.y < y) {
        @has(cell)
      }
    }

    @rows[y] = joined(@rows[y], run)
  }
}

inline fn joined(a: Row, b: Row) -> Row {
  claim every x: Index {
    has_column(result, x) == (has_column(a, x) or has_column(b, x))
  }

  [a[0] | b[0], a[1] | b[1]]
}

fn bits_below(end: Int) -> u64 {
  claim every k in 0..64 { has_bit(result, k) == (k < end) }

  if end >= 64 { ~u64(0) } else { (u64(1) << max(end, 0)) - 1 }
}

inline fn has_column(row: Row, x: Index) -> Bool { ((row[x / 64] >> (x % 64)) & 1) == 1 }

pub inline fn FloorMask.has(self, cell: Cell) -> Bool { has_column(@rows[cell.y], cell.x) }
