// Short ways to write the values that tests need.

import ./space { Bounds, Point }

pub fn at(x: Int, y: Int, z: Int) -> Point { Point { x: i32(x), y: i32(y), z: i32(z) } }

pub fn box(low: Point, high: Point) -> Bounds { Bounds { low, high } }

pub const everywhere =
  box(at(-(1 << 31), -(1 << 31), -(1 << 31)), at((1 << 31) - 1, (1 << 31) - 1, (1 << 31) - 1))
