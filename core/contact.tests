import random
import ./bodies
import ./poses { headings }
import ./samples { at, box, course, everywhere, near, origin }
import ./space { Point }

fn expect_same_contact(path: Flight, target: Bounds, radius: Radius, last: LastStep) {
  expect first(path, target, radius, last) == path.first_contact(target, radius, last)
}

fn expect_same_door_contact(world: Course, target: Bounds, radius: Radius) {
  expect first_with_door(world, target, radius)
    == world.flight().first_contact(target, radius, world.length)
}

test "jumping finds the same contact as searching, and its box is never left out" (seed: u32) {
  var rng = random.new(seed)
  for scale in [4, 20, 100, 1000, 280_000] {
    world = course(near(edit rng, origin, scale), near(edit rng, origin, scale))
    path = world.seen_from(at(0, 0, 0), rng.below(headings))
    (low, size) = (near(edit rng, origin, scale / 2), near(edit rng, origin, scale / 2))
    target =
      box(low, at(low.x + 1 + size.x.abs(), low.y + 1 + size.y.abs(), low.z + 1 + size.z.abs()))
    radius = min(rng.below(scale + 1), 1000) >> rng.below(3)
    expect_same_contact(path, target, radius, rng.between(-1, path.length))
    expect_same_contact(path, target, radius, path.length)
    expect_same_door_contact(world, target, radius)
    if path.first_contact(target, radius, path.length) is not none {
      expect bodies.parts_of([target], radius)[0].near(path) == 1
    }
  }
}

test "no jump overflows at the ends of the world" (start: Point, feet: Point, target: Bounds) {
  end = at(start.x - Int(start.x).sign() * 700_000, start.y - Int(start.y).sign(), start.z)
  world = course(start, end)
  expect_same_door_contact(world, everywhere, 1000)
  if target.is_solid() {
    expect_same_door_contact(world, target, 1000)
    expect_same_contact(world.seen_from(feet, 100), target, 1000, world.length)
  }
}
