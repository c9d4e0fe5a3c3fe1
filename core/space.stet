// Points and boxes. Lengths are in millimeters, and z is up.

pub data Point { x: i32, y: i32, z: i32 }

// Whether the points are at most that far apart along every axis.
pub spec fn Point.is_within(self, most: Int, other: Point) -> Bool {
  -most <= other.x - @x <= most and -most <= other.y - @y <= most and -most <= other.z - @z <= most
}

pub spec fn Point.squared_distance_to(self, other: Point) -> Int {
  (x, y, z) = (other.x - @x, other.y - @y, other.z - @z)
  x * x + y * y + z * z
}

// A box whose sides are parallel to the axes. It includes its own surface.
pub data Bounds { low: Point, high: Point }

pub fn Bounds.has(self, point: Point) -> Bool {
  @low.x <= point.x <= @high.x and @low.y <= point.y <= @high.y and @low.z <= point.z <= @high.z
}

// Whether the box is at least a millimeter thick along each axis.
pub fn Bounds.is_solid(self) -> Bool { @low.x < @high.x and @low.y < @high.y and @low.z < @high.z }
