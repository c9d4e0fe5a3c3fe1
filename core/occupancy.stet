// Coarse masks that say which of 64 things a flight might come near.
//
// The arena's floor is cut into columns along x, and again along y. A thing covers a run of columns
// on each axis, so the things that overlap a rectangle are found by four loads, whatever its size.
// A flight is covered by a few such rectangles. Height is ignored, since arenas are mostly flat.

part lemmas/occupancy

import ./flight { Flight, Motion, fine_bits }
import ./space { Bounds, Point }

const columns = 32
pub const pieces = 8
const scale_bits = 32

type Column = u8 where it < columns

// Which of 64 things a bit stands for.
pub type Member = Int where 0 <= it < 64

// Players are lined up in groups of this many, with a bit for each.
pub const group_size = 128

pub type Members = [u64; 2]

// The first and the last column reach on outward for ever.
type Columns { low: i32, span: u32, scale: Int where 0 <= it <= columns << scale_bits }
  where span * scale < columns << scale_bits

fn Columns.new(low: i32, high: i32) -> Columns {
  require low <= high

  span = u32(Int(high) - low)
  Columns { low, span, scale: (columns << scale_bits) / (Int(span) + 1) }
}

fn Columns.at(self, coordinate: Int) -> Column {
  u8(((coordinate.clamp(@low, Int(@low) + @span) - @low) * @scale) >> scale_bits)
}

// The columns from `first` to `last`, with both included.
data Run { first: Column, last: Column }

fn Columns.run(self, a: i32, b: i32, margin: u32) -> Run {
  Run { first: @at(Int(min(a, b)) - margin), last: @at(Int(max(a, b)) + margin) }
}

fn Columns.runs_along(self, motion: Motion, length: flight.Distance) -> [Run; pieces] {
  claim every piece in 0..pieces { result[piece] == @run_of_piece(motion, length, piece) }

  var runs = [Run { first: 0, last: 0 }; pieces], start = @at(motion.start >> fine_bits)
  for piece in 0..pieces {
    invariant start == @at(motion.at(length * piece / pieces) >> fine_bits)

    end = @at(motion.at(length * (piece + 1) / pieces) >> fine_bits)
    runs[piece] = Run { first: min(start, end), last: max(start, end) }
    start = end
  }

  runs
}

pub type Grid { x: Columns, y: Columns }

// A rectangle of the floor.
pub type Footprint { x: Run, y: Run }

// Rectangles that together hold every step of a flight.
pub type Route { x: [Run; pieces], y: [Run; pieces] }

pub fn Grid.new(arena: Bounds) -> Grid {
  require arena.is_solid()

  Grid { x: Columns(arena.low.x, arena.high.x), y: Columns(arena.low.y, arena.high.y) }
}

// Covers the rectangle that has those two corners, and a margin all round it.
pub fn Grid.footprint(self, a: Point, b: Point, margin: u32) -> Footprint {
  Footprint { x: @x.run(a.x, b.x, margin), y: @y.run(a.y, b.y, margin) }
}

pub fn Grid.route(self, path: Flight) -> Route {
  claim @is_route_of(result, path)

  Route { x: @x.runs_along(path.x, path.length), y: @y.runs_along(path.y, path.length) }
}

// For each column, the members that start in it or before it, and those that end in it or after it.
type AxisMasks { started: [u64; columns] = [0; columns], unfinished: [u64; columns] = [0; columns] }

fn AxisMasks.mark(edit self, member: Member, run: Run) {
  claim @has_ends(member, run)
  claim @has_all_of(old self)

  @started[run.first] |= u64(1) << member
  @unfinished[run.last] |= u64(1) << member
}

fn AxisMasks.spread(edit self) {
  claim every member: Member, run: Run {
    if (old self).has_ends(member, run) { @covers(member, run) }
  }

  for column in 1..columns {
    invariant every later in column..columns { @started[later] == (old @started)[later] }
    invariant every member: Member {
      every done in 0..column {
        every start in 0..=done {
          if has_bit((old @started)[start], member) { has_bit(@started[done], member) }
        }
      }
    }

    @started[column] |= @started[column - 1]
  }

  for column in reverse 0..columns - 1 {
    invariant every earlier in 0..column { @unfinished[earlier] == (old @unfinished)[earlier] }
    invariant every member: Member {
      every done in column..columns {
        every end in done..columns {
          if has_bit((old @unfinished)[end], member) { has_bit(@unfinished[done], member) }
        }
      }
    }

    @unfinished[column] |= @unfinished[column + 1]
  }
}

fn AxisMasks.overlapping(self, run: Run) -> u64 { @started[run.last] & @unfinished[run.first] }

pub type Occupancy { x: AxisMasks, y: AxisMasks }

pub const vacant = Occupancy { x: AxisMasks {}, y: AxisMasks {} }

// Makes the masks of one group. Things are numbered from 0 to `count`, and group 1 starts at 64.
pub fn Occupancy.of_group(
  group: Size,
  count: Size,
  footprint_of: fn(Size) -> Footprint?,
) -> Occupancy {
  claim every member in 0..min(64, count - group * 64) {
    if footprint_of(group * 64 + member) is some(footprint) { result.covers(member, footprint) }
  }

  var occupancy = vacant
  for member in 0..min(64, count - group * 64) {
    invariant every done in 0..member {
      if footprint_of(group * 64 + done) is some(marked) {
        occupancy.x.has_ends(done, marked.x) and occupancy.y.has_ends(done, marked.y)
      }
    }

    footprint = footprint_of(group * 64 + member) else continue
    occupancy.x.mark(member, footprint.x)
    occupancy.y.mark(member, footprint.y)
  }

  occupancy.x.spread()
  occupancy.y.spread()
  occupancy
}

// Widens a member's footprint to take in another. It isn't found there until `spread` is called.
pub fn Occupancy.mark(edit self, member: Member, footprint: Footprint) {
  @x.mark(member, footprint.x)
  @y.mark(member, footprint.y)
}

pub fn Occupancy.spread(edit self) {
  @x.spread()
  @y.spread()
}

// Has a bit for every member whose footprint overlaps that one.
pub fn Occupancy.overlapping(self, footprint: Footprint) -> u64 {
  @x.overlapping(footprint.x) & @y.overlapping(footprint.y)
}

// Has a bit for every member whose footprint the ball's center passes over, and maybe for others.
pub fn Occupancy.along(self, route: Route) -> u64 {
  claim every member: Member {
    if @meets(member, route, pieces) { has_bit(result, member) }
  }

  var found: u64 = 0
  for piece in 0..pieces {
    invariant every member: Member {
      if @meets(member, route, piece) { has_bit(found, member) }
    }

    found |= @x.overlapping(route.x[piece]) & @y.overlapping(route.y[piece])
  }

  found
}
