// Points and boxes. Lengths are in millimeters, and z is up.

// The claims state their limits by this, so that a slip in one of the code's own can't change them.
pub const kilometer = 1_000_000

pub data Point { x: i32, y: i32, z: i32 }

// Whether the points are at most that far apart along every axis.
pub spec fn Point.is_within(self, most: Int, other: Point) -> Bool {
  -most <= other.x - @x <= most and -most <= other.y - @y <= most and -most <= other.z - @z <= most
}

pub spec fn Point.squared_distance_to(self, other: Point) -> Int {
  (x, y, z) = (other.x - @x, other.y - @y, other.z - @z)
  x * x + y * y + z * z
}

// A box whose sides are parallel to the axes. It includes its own surface.
pub data Bounds { low: Point, high: Point }

// The smallest box that has both points.
pub fn Bounds.around(a: Point, b: Point) -> Bounds {
  Bounds {
    low: Point { x: min(a.x, b.x), y: min(a.y, b.y), z: min(a.z, b.z) },
    high: Point { x: max(a.x, b.x), y: max(a.y, b.y), z: max(a.z, b.z) },
  }
}

pub fn Bounds.has(self, point: Point) -> Bool {
  @low.x <= point.x <= @high.x and @low.y <= point.y <= @high.y and @low.z <= point.z <= @high.z
}

// Whether the box is at least a millimeter thick along each axis.
pub fn Bounds.is_solid(self) -> Bool { @low.x < @high.x and @low.y < @high.y and @low.z < @high.z }

// Whether the gap between two boxes is at most `reach` along every axis.
pub inline fn Bounds.is_near(self, other: Bounds, reach: u32) -> Bool {
  (Int(@low.x) - reach <= other.high.x)
    & (other.low.x <= Int(@high.x) + reach)
    & (Int(@low.y) - reach <= other.high.y)
    & (other.low.y <= Int(@high.y) + reach)
    & (Int(@low.z) - reach <= other.high.z)
    & (other.low.z <= Int(@high.z) + reach)
}

// The same, of a box and a place on the floor, seen from above.
pub inline fn Bounds.is_over(self, x: Int, y: Int, reach: Size) -> Bool {
  (@low.x - reach <= x) & (x <= @high.x + reach) & (@low.y - reach <= y) & (y <= @high.y + reach)
}

// A rectangle of the floor, with its edges.
pub spec data Area { low_x: Int, high_x: Int, low_y: Int, high_y: Int }

// The rectangle that has those two corners, with a margin all round it.
pub spec fn Area.around(a: Point, b: Point, margin: Int) -> Area {
  Area {
    low_x: min(a.x, b.x) - margin,
    high_x: max(a.x, b.x) + margin,
    low_y: min(a.y, b.y) - margin,
    high_y: max(a.y, b.y) + margin,
  }
}

pub spec fn Area.has(self, x: Int, y: Int) -> Bool {
  @low_x <= x <= @high_x and @low_y <= y <= @high_y
}

pub spec fn Area.has_all_of(self, other: Area) -> Bool {
  @low_x <= other.low_x
    and other.high_x <= @high_x
    and @low_y <= other.low_y
    and other.high_y <= @high_y
}
