import ./samples { at, box, everywhere }

const floor = Grid(box(at(0, 0, 0), at(319, 319, 1)))

fn candidates(spots: [Point], from: Point, to: Point) -> u64 {
  occupancy =
    Occupancy.of_group(0, spots.size, member => floor.footprint(spots[member], spots[member], 3))
  occupancy.along(floor.route(Flight.between(from, to) else panic("it's too long")))
}

test "a diagonal throw leaves out the corners that it doesn't cross" {
  corners = [at(0, 0, 0), at(300, 20, 0), at(20, 300, 0), at(319, 319, 0)]
  expect candidates(corners, at(0, 0, 0), at(319, 319, 0)) == 0b1001
  expect candidates(corners, at(319, 0, 0), at(0, 319, 0)) == 0b0110
  expect candidates(corners, at(100, 100, 0), at(200, 200, 0)) == 0
}

type Nearby = Int where -40 <= it <= 360

test "whatever a throw passes over is a candidate, even outside the arena" (
  a: Nearby,
  b: Nearby,
  c: Nearby,
  d: Nearby,
) {
  (from, to) = (at(a, b, 0), at(c, d, 0))
  path = Flight.between(from, to) else panic("it's too long")
  spots = List.filled_by(64, member => {
    step = path.length * member / 63
    at((path.x.at(step) >> fine_bits) + 3, (path.y.at(step) >> fine_bits) - 3, 0)
  })

  expect candidates(spots, from, to) == ~u64(0)
}

test "the largest arena uses all of its columns" {
  grid = Grid(everywhere)
  expect grid.x.at(-(1 << 40)) == 0 and grid.x.at(0) == 16 and grid.x.at(1 << 40) == 31
}
