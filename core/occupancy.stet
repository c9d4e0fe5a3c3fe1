// Coarse masks that say which of a group's players a throw might come near.
//
// The arena's floor is cut into columns along x, and again along y. A player covers a run of
// columns on each axis, so the players who overlap a rectangle are found by four loads, whatever
// its size. Height is ignored, since arenas are mostly flat.

part lemmas/occupancy

import ./flight { Course, Distance, moved }
import ./members { Member, Members }
import ./space { Area, Bounds, Point }

const columns = 16

type Column = Int where 0 <= it < columns

// A column is `1 << shift` millimeters wide. The first and the last reach on outward for ever.
type Columns { low: i32, shift: Int where 0 <= it < 32 }

fn Columns.new(low: i32, high: i32) -> Columns {
  require low <= high

  Columns { low, shift: ((Int(high) - low) / columns).bit_width() }
}

inline fn Columns.at(self, coordinate: Int) -> Column {
  ((coordinate - @low) >> @shift).clamp(0, columns - 1)
}

spec fn Columns.column_of(self, coordinate: Int) -> Int {
  min(max((coordinate - @low) >> @shift, 0), columns - 1)
}

// The columns from `first` to `last`, with both included.
data Run { first: Column, last: Column }

inline fn Columns.run(self, a: i32, b: i32, margin: u32) -> Run {
  Run { first: @at(Int(min(a, b)) - margin), last: @at(Int(max(a, b)) + margin) }
}

// A run that leaves the grid at either end is widened to its edge, which takes one test and not
// two.
inline fn Columns.run_from(self, start: i32, change: Int) -> Run {
  offset = Int(start) - @low
  (first, last) = ((offset + min(change, 0)) >> @shift, (offset + max(change, 0)) >> @shift)
  Run { first: Column.of(first) else 0, last: Column.of(last) else columns - 1 }
}

pub type Grid { x: Columns, y: Columns }

// A rectangle of the floor.
pub type Footprint { x: Run, y: Run }

pub fn Grid.new(arena: Bounds) -> Grid {
  require arena.is_solid()

  Grid { x: Columns(arena.low.x, arena.high.x), y: Columns(arena.low.y, arena.high.y) }
}

// Covers the rectangle that has those two corners, and a margin all round it.
pub inline fn Grid.footprint(self, a: Point, b: Point, margin: u32) -> Footprint {
  claim @is_footprint(result, Area.around(a, b, margin))

  Footprint { x: @x.run(a.x, b.x, margin), y: @y.run(a.y, b.y, margin) }
}

// Covers the first steps of a course.
pub inline fn Grid.footprint_of(self, course: Course, steps: Distance) -> Footprint {
  Footprint {
    x: @x.run_from(course.from.x, moved(course.x, steps)),
    y: @y.run_from(course.from.y, moved(course.y, steps)),
  }
}

// For each column, the members that start in it or before it, and those that end in it or after it.
type AxisMasks {
  started: [Members; columns] = [members.nobody; columns],
  unfinished: [Members; columns] = [members.nobody; columns],
}
  // Whoever has started stays started, and whoever is unfinished was so before.
  claim every member: Member {
    every later in 0..columns {
      every earlier in 0..later {
        (not @started[earlier].has(member) or @started[later].has(member))
          and (not @unfinished[later].has(member) or @unfinished[earlier].has(member))
      }
    }
  }

// A member who has hardly moved is already in these columns, and then nothing is written.
fn AxisMasks.mark(edit self, member: Member, run: Run) {
  claim every other: Member {
    every column in 0..columns {
      @started[column].has(other)
        == ((old @started)[column].has(other) or (other == member and column >= run.first))
    }
  }

  claim every other: Member {
    every column in 0..columns {
      @unfinished[column].has(other)
        == ((old @unfinished)[column].has(other) or (other == member and column <= run.last))
    }
  }

  if not @started[run.first].has(member) { add_to(edit @started, member, run.first, columns) }
  if not @unfinished[run.last].has(member) { add_to(edit @unfinished, member, 0, run.last + 1) }
}

inline fn add_to(edit sets: [Members; columns], member: Member, first: Column, end: Size) {
  require end <= columns
  claim every other: Member {
    every column in 0..columns {
      sets[column].has(other)
        == ((old sets)[column].has(other) or (other == member and first <= column < end))
    }
  }

  for next in first..end { sets[next].add(member) }
}

inline fn AxisMasks.overlapping(self, run: Run) -> Members {
  @started[run.last].among(@unfinished[run.first])
}

pub type Occupancy { x: AxisMasks, y: AxisMasks }

pub const vacant = Occupancy { x: AxisMasks {}, y: AxisMasks {} }

// Whether a member's footprint takes in the area.
pub spec fn Occupancy.covers(self, grid: Grid, member: Member, area: Area) -> Bool {
  opaque
  @x.started[grid.x.column_of(area.low_x)].has(member)
    and @x.unfinished[grid.x.column_of(area.high_x)].has(member)
    and @y.started[grid.y.column_of(area.low_y)].has(member)
    and @y.unfinished[grid.y.column_of(area.high_y)].has(member)
}

// Whether a member has been marked at all.
pub spec fn Occupancy.knows(self, member: Member) -> Bool { @x.started[columns - 1].has(member) }

pub spec fn Grid.is_footprint(self, footprint: Footprint, area: Area) -> Bool {
  footprint.x.first == @x.column_of(area.low_x)
    and footprint.x.last == @x.column_of(area.high_x)
    and footprint.y.first == @y.column_of(area.low_y)
    and footprint.y.last == @y.column_of(area.high_y)
}

// Widens a member's footprint to take in another.
pub fn Occupancy.mark(edit self, member: Member, footprint: Footprint) {
  claim every grid: Grid {
    every area: Area {
      if grid.is_footprint(footprint, area) { @covers(grid, member, area) }
    }
  }

  claim every grid: Grid {
    every other: Member {
      every area: Area {
        if (old self).covers(grid, other, area) { @covers(grid, other, area) }
      }
    }
  }

  claim every other: Member {
    @knows(other) == (other == member or (old self).knows(other))
  }

  @x.mark(member, footprint.x)
  @y.mark(member, footprint.y)
}

// The members whose footprints overlap that one.
pub inline fn Occupancy.overlapping(self, footprint: Footprint) -> Members {
  claim every member: Member {
    if result.has(member) { @knows(member) }
  }

  @x.overlapping(footprint.x).among(@y.overlapping(footprint.y))
}
