import random
import ./samples { at, box, course, everywhere, near, origin }

fn flight(from: Point, to: Point) -> Flight { course(from, to).flight() }

fn contact(path: Flight, target: Bounds, radius: Radius) -> Distance? {
  path.first_contact(target, radius, path.length)
}

const crate = box(at(1000, -100, -100), at(1200, 100, 100))

test "a ball touches a face when its center is a radius away" {
  expect contact(flight(at(0, 0, 0), at(5000, 0, 0)), crate, 100) == 900
  expect contact(flight(at(5000, 0, 0), at(0, 0, 0)), crate, 100) == 3700
  expect contact(flight(at(0, 0, 0), at(900, 0, 0)), crate, 100) == 900
  expect contact(flight(at(0, 0, 0), at(899, 0, 0)), crate, 100) is none
  expect contact(flight(at(0, 0, 0), at(-5000, 0, 0)), crate, 100) is none
}

test "the ball is round" {
  // It passes 60 from an edge, so it touches 80 before it.
  expect contact(flight(at(0, 160, 0), at(5000, 160, 0)), crate, 100) == 920
  expect contact(flight(at(0, 200, 0), at(5000, 200, 0)), crate, 100) == 1000
  expect contact(flight(at(0, 180, 180), at(5000, 180, 180)), crate, 100) is none
}

test "a ball that doesn't move touches what it's already on" {
  expect contact(flight(at(900, 0, 0), at(900, 0, 0)), crate, 100) == 0
  expect contact(flight(at(899, 0, 0), at(899, 0, 0)), crate, 100) is none
}

test "a flight can be a kilometer long, and no longer" {
  expect Course.between(at(0, 0, 0), at(600_000, 0, -800_000))?.length == max_length
  expect Course.between(at(0, 0, 0), at(600_000, 1, -800_000)) is none
  expect Course.between(everywhere.low, everywhere.high) is none
}

test "a player who faces along y has the world's x on their right" {
  seen = course(at(130, 500, 70), at(130, 200, 70)).seen_from(at(100, 100, 20), headings / 4)
  expect seen == flight(at(400, -30, 50), at(100, -30, 50))
}

test "the smallest ball can't slip through the thinnest door" (y: i16, z: i16, x: u8) {
  door = box(at(0, -40_000, -40_000), at(1, 40_000, 40_000))
  expect contact(flight(at(-1 - Int(x), y, z), at(500, z, y)), door, 0) is not none
}

// The plain version, which tries every step.
fn march(path: Flight, target: Bounds, radius: Radius) -> Distance? {
  for step in 0..=path.length {
    square = squared_gap(path.x, step, target.low.x, target.high.x)
      + squared_gap(path.y, step, target.low.y, target.high.y)
      + squared_gap(path.z, step, target.low.z, target.high.z)
    if square <= i128(radius * fine) * (radius * fine) { return step }
  }

  none
}

fn squared_gap(motion: Motion, step: Int, low: Int, high: Int) -> i128 {
  center = motion.start + motion.speed * step
  gap = i128(center - center.clamp(low * fine, high * fine))
  gap * gap
}

test "skipping ahead finds the same contact as trying every step" (seed: u32) {
  var rng = random.new(seed)
  for scale in [4, 20, 100, max_radius] {
    path = course(near(edit rng, origin, scale), near(edit rng, origin, scale))
      .seen_from(at(0, 0, 0), rng.below(headings))
    low = near(edit rng, origin, scale / 2)
    target = box(
      low,
      at(
        low.x + 1 + rng.below(scale / 2),
        low.y + 1 + rng.below(scale / 2),
        low.z + 1 + rng.below(scale / 2),
      ),
    )
    radius = rng.below(scale + 1) >> rng.below(3)
    expect contact(path, target, radius) == march(path, target, radius)
  }
}

test "nothing overflows at the ends of the world" (
  start: Point,
  feet: Point,
  heading: Heading,
  target: Bounds,
) {
  end = at(
    start.x - Int(start.x).sign() * 700_000,
    start.y - Int(start.y).sign() * 700_000,
    start.z,
  )
  path = flight(start, end)
  expect contact(path, everywhere, max_radius) == 0
  _ = contact(course(start, end).seen_from(feet, heading), target, max_radius)
}
