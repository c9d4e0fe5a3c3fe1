// Short ways to write the values that tests need.

import random { Rng }
import ./flight { Course }
import ./space { Bounds, Point }

pub fn at(x: Int, y: Int, z: Int) -> Point { Point { x: i32(x), y: i32(y), z: i32(z) } }

pub fn box(low: Point, high: Point) -> Bounds { Bounds { low, high } }

pub const origin = at(0, 0, 0)

pub const everywhere =
  box(at(-(1 << 31), -(1 << 31), -(1 << 31)), at((1 << 31) - 1, (1 << 31) - 1, (1 << 31) - 1))

pub fn course(from: Point, to: Point) -> Course {
  Course.between(from, to) else panic("it's too long")
}

// A random point that's within `spread` of that one along each axis.
pub fn near(edit rng: Rng, point: Point, spread: Int) -> Point {
  at(
    point.x + rng.between(-spread, spread),
    point.y + rng.between(-spread, spread),
    point.z + rng.between(-spread, spread),
  )
}
