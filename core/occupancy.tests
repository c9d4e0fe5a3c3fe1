import ./flight { fine_bits }
import ./members { group_size }
import ./samples { at, box, course, everywhere }

const floor = Grid(box(at(0, 0, 0), at(319, 319, 1)))

fn candidates(spots: [Point], from: Point, to: Point) -> Members {
  var occupancy = vacant
  for member, spot in spots { occupancy.mark(member, floor.footprint(spot, spot, 3)) }
  path = course(from, to)
  occupancy.overlapping(floor.footprint_of(path, path.length))
}

test "a throw leaves out the corners that its rectangle doesn't reach" {
  corners = [at(0, 0, 0), at(300, 20, 0), at(20, 300, 0), at(319, 319, 0)]
  expect candidates(corners, at(0, 0, 0), at(319, 100, 0)) == Members { low: 0b0011, high: 0 }
  expect candidates(corners, at(100, 319, 0), at(0, 0, 0)) == Members { low: 0b0101, high: 0 }
  expect candidates(corners, at(100, 100, 0), at(200, 200, 0)) == members.nobody
}

type Nearby = Int where -40 <= it <= 560

test "whatever a throw passes over is a candidate, even outside the arena" (
  a: Nearby,
  b: Nearby,
  c: Nearby,
  d: Nearby,
) {
  (from, to) = (at(a, b, 0), at(c, d, 0))
  path = course(from, to).flight()
  spots = List.filled_by(group_size, member => {
    step = path.length * member / (group_size - 1)
    at((path.x.at(step) >> fine_bits) + 3, (path.y.at(step) >> fine_bits) - 3, 0)
  })

  expect candidates(spots, from, to) == Members.of(_ => true)
}

test "a member who is marked twice is found in both places" {
  var occupancy = vacant
  places = [at(300, 10, 0), at(10, 300, 0)].map(spot => floor.footprint(spot, spot, 0))
  for place in places { occupancy.mark(65, place) }
  for place in places {
    expect occupancy.overlapping(place) == Members { low: 0, high: 0b10 }
  }
}

test "the largest arena uses all of its columns" {
  grid = Grid(everywhere)
  expect grid.x.at(-(1 << 40)) == 0 and grid.x.at(0) == 8 and grid.x.at(1 << 40) == 15
}
