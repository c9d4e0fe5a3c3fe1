import ./samples { at, box, everywhere }

const hall = Floor(box(at(0, 0, 0), at(12_799, 12_799, 1)))

fn marked_at(spot: Point, reach: u32) -> FloorMask {
  var mask = bare
  mask.mark(hall, spot, spot, reach)
  mask
}

test "a stretch is short up to its limit along every axis" {
  expect is_short(at(0, 0, 0), at(512, -512, 512))
  expect not is_short(at(0, 0, 0), each(at(513, 0, 0), at(0, -513, 0), at(0, 0, 513)))
  expect not is_short(everywhere.low, everywhere.high)
}

test "a stretch that's well away from a mark is clear" {
  (from, to) = each((at(6000, 7000, 0), at(6100, 7100, 0)), (at(5000, 6000, 0), at(5100, 6000, 0)))
  expect not marked_at(at(6000, 6000, 0), 300).has(hall.cell_between(from, to))
}

type Nearby = Int where -1000 <= it <= 14_000

test "the longest stretch that only just reaches a mark isn't clear, even outside the arena" (
  x: Nearby,
  y: Nearby,
  reach: u8,
) {
  (east, north) = (each(-1, 1), each(-1, 1))
  from = at(x + east * reach, y + north * reach, 0)
  to = at(from.x + east * longest_stretch, from.y + north * longest_stretch, 0)
  expect marked_at(at(x, y, 0), reach).has(hall.cell_between(from, to))
}

test "the largest arena's cells reach from end to end" {
  world = Floor(everywhere)
  expect world.cell_between(everywhere.low, everywhere.low) == Cell { x: 0, y: 0 }
  expect world.cell_between(everywhere.high, everywhere.high) == Cell { x: 127, y: 127 }
}
