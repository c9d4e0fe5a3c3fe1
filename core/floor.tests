import ./samples { at, box, everywhere }

const hall = Floor(box(at(0, 0, 0), at(12_799, 12_799, 1)))

fn marked_at(spot: Point, reach: u32) -> FloorMask {
  var mask = bare
  mask.mark(hall, spot, spot, reach)
  mask
}

test "a stretch only has a cell if it's short along every axis, and its middle is over the arena" {
  from = at(1000, 1000, 0)
  expect hall.cell_of(from, at(1511, 488, 511)) == Cell { x: 12, y: 7 }
  expect hall.cell_of(from, each(at(1512, 1000, 0), at(1000, 487, 0), at(1000, 1000, 512))) is none
  expect hall.cell_of(at(0, 0, 0), each(at(-1, 0, 0), at(0, -1, 0))) is none
  expect hall.cell_of(everywhere.low, everywhere.high) is none
}

fn is_clear(mask: FloorMask, from: Point, to: Point) -> Bool {
  hall.cell_of(from, to) is some(cell) and not mask.has(cell)
}

test "a stretch that's well away from a mark is clear" {
  (from, to) = each((at(6000, 7000, 0), at(6100, 7100, 0)), (at(5000, 6000, 0), at(5100, 6000, 0)))
  expect is_clear(marked_at(at(6000, 6000, 0), 300), from, to)
}

type Nearby = Int where -1000 <= it <= 14_000

test "the longest stretch that only just reaches a mark isn't clear, even outside the arena" (
  x: Nearby,
  y: Nearby,
  reach: u8,
) {
  (east, north) = (each(-1, 1), each(-1, 1))
  from = at(x + east * reach, y + north * reach, 0)
  to = at(from.x + min(east * 512, 511), from.y + min(north * 512, 511), 0)
  expect not is_clear(marked_at(at(x, y, 0), reach), from, to)
}

test "the largest arena's cells reach from end to end" {
  world = Floor(everywhere)
  expect world.cell_of(everywhere.low, everywhere.low) == Cell { x: 0, y: 0 }
  expect world.cell_of(everywhere.high, everywhere.high) == Cell { x: 127, y: 127 }
}
