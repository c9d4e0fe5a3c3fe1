import random
import ./bodies
import ./poses { headings }
import ./samples { at, box, everywhere }
import ./space { Point }

fn near(edit rng: random.Rng, spread: Int) -> Point {
  at(rng.between(-spread, spread), rng.between(-spread, spread), rng.between(-spread, spread))
}

fn flight(from: Point, to: Point) -> Flight { Flight.between(from, to) else panic("it's too long") }

fn expect_same_contact(path: Flight, target: Bounds, radius: Radius, last: LastStep) {
  expect first(path, target, radius, last) == path.first_contact(target, radius, last)
}

test "jumping finds the same contact as searching, and its box is never left out" (seed: u32) {
  var rng = random.new(seed)
  for scale in [4, 20, 100, 1000, 280_000] {
    path = flight(near(edit rng, scale), near(edit rng, scale))
      .seen_from(at(0, 0, 0), rng.below(headings))
    (low, size) = (near(edit rng, scale / 2), near(edit rng, scale / 2))
    target =
      box(low, at(low.x + 1 + size.x.abs(), low.y + 1 + size.y.abs(), low.z + 1 + size.z.abs()))
    radius = min(rng.below(scale + 1), 1000) >> rng.below(3)
    expect_same_contact(path, target, radius, rng.between(-1, path.length))
    expect_same_contact(path, target, radius, path.length)
    if path.first_contact(target, radius, path.length) is not none {
      expect bodies.parts_of([target], radius)[0].near(path) == 1
    }
  }
}

test "no jump overflows at the ends of the world" (start: Point, feet: Point, target: Bounds) {
  end = at(start.x - Int(start.x).sign() * 700_000, start.y - Int(start.y).sign(), start.z)
  path = flight(start, end)
  expect_same_contact(path, everywhere, 1000, path.length)
  if target.is_solid() {
    expect_same_contact(path.seen_from(feet, 100), target, 1000, path.length)
  }
}
