// Why the masks never leave out a box that the ball touches.

part of occupancy

type Piece = Int where 0 <= it < pieces
type Coordinate = Int where -(1 << 40) <= it <= 1 << 40

// The member has been marked, but maybe not spread.
spec fn AxisMasks.has_ends(self, member: Int, run: Run) -> Bool {
  has_bit(@started[run.first], member) and has_bit(@unfinished[run.last], member)
}

spec fn AxisMasks.has_all_of(self, other: AxisMasks) -> Bool {
  every member: Member {
    every column in 0..columns {
      (if has_bit(other.started[column], member) { has_bit(@started[column], member) })
        and (if has_bit(other.unfinished[column], member) { has_bit(@unfinished[column], member) })
    }
  }
}

spec fn AxisMasks.covers(self, member: Int, run: Run) -> Bool {
  (every column in Int(run.first)..columns { has_bit(@started[column], member) })
    and every column in 0..=Int(run.last) { has_bit(@unfinished[column], member) }
}

pub spec fn Occupancy.covers(self, member: Int, footprint: Footprint) -> Bool {
  @x.covers(member, footprint.x) and @y.covers(member, footprint.y)
}

// Whether one of the route's first few pieces finds the member.
pub spec fn Occupancy.meets(self, member: Int, route: Route, count: Int) -> Bool {
  any piece in 0..min(count, pieces) {
    has_bit(@x.overlapping(route.x[piece]), member)
      and has_bit(@y.overlapping(route.y[piece]), member)
  }
}

spec fn Columns.run_of_piece(self, motion: Motion, length: flight.Distance, piece: Piece) -> Run {
  start = @at(motion.at(length * piece / pieces) >> fine_bits)
  end = @at(motion.at(length * (piece + 1) / pieces) >> fine_bits)
  Run { first: min(start, end), last: max(start, end) }
}

pub spec fn Grid.is_route_of(self, route: Route, path: Flight) -> Bool {
  every piece in 0..pieces {
    route.x[piece] == @x.run_of_piece(path.x, path.length, piece)
      and route.y[piece] == @y.run_of_piece(path.y, path.length, piece)
  }
}

proof fn columns_are_in_order(axis: Columns, a: Coordinate, b: Coordinate) {
  claim if a <= b { axis.at(a) <= axis.at(b) }
}

proof fn found_on_one_axis(
  axis: Columns,
  marks: AxisMasks,
  member: Member,
  low: i32,
  high: i32,
  radius: flight.Radius,
  motion: Motion,
  length: flight.Distance,
  piece: Piece,
  step: flight.Distance,
) {
  require marks.covers(member, axis.run(low, high, u32(radius)))
  require length * piece / pieces <= step <= length * (piece + 1) / pieces
  require motion.outside(step, low, high) <= radius * flight.fine
  claim has_bit(marks.overlapping(axis.run_of_piece(motion, length, piece)), member)

  spec (first, last) = (length * piece / pieces, length * (piece + 1) / pieces)
  spec (start, here, end) =
    (motion.at(first) >> fine_bits, motion.at(step) >> fine_bits, motion.at(last) >> fine_bits)
  prove motion.at(first) <= motion.at(step) <= motion.at(last)
    or motion.at(last) <= motion.at(step) <= motion.at(first)

  // The step's column is in the piece's run.
  columns_are_in_order(axis, min(start, end), here)
  columns_are_in_order(axis, here, max(start, end))

  // It's in the box's run too, so the two runs overlap.
  columns_are_in_order(axis, Int(min(low, high)) - radius, here)
  columns_are_in_order(axis, here, Int(max(low, high)) + radius)
}

// A box that the ball touches is met by its route.
pub proof fn touched_box_is_met(
  grid: Grid,
  masks: Occupancy,
  member: Member,
  box: Bounds,
  radius: flight.Radius,
  path: Flight,
  route: Route,
  step: flight.Distance,
) {
  require masks.covers(member, grid.footprint(box.low, box.high, u32(radius)))
  require grid.is_route_of(route, path), step <= path.length, path.touches(box, radius, step)
  claim masks.meets(member, route, pieces)

  spec piece = piece_with(step, path.length)
  flight.within_reach_on_each_axis(path, box, radius, step)
  found_on_one_axis(
    grid.x, masks.x, member, box.low.x, box.high.x, radius, path.x, path.length, piece, step,
  )
  found_on_one_axis(
    grid.y, masks.y, member, box.low.y, box.high.y, radius, path.y, path.length, piece, step,
  )
}

spec fn piece_with(step: Int, length: Int) -> Int {
  claim if 0 <= step <= length {
    0 <= result < pieces and length * result / pieces <= step <= length * (result + 1) / pieces
  }

  if step >= length { pieces - 1 } else { step * pieces / max(length, 1) }
}
