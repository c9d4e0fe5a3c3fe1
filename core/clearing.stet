// The space that a hand throw's ball moves into at its start, to get clear of the doors that are at
// its thrower's back or underfoot.

import ./flight { Radius }
import ./space { Bounds, Point }

// The stretch of one axis that's in front of some doors.
pub data Span { low: Side = -beyond, high: Side = beyond }

const beyond = 1 << 32

type Side = Int where -beyond <= it <= beyond

fn Span.within(self, other: Span) -> Span {
  Span { low: max(@low, other.low), high: min(@high, other.high) }
}

fn Span.leaves_out(self, low: i32, high: i32) -> Bool { high <= @low or low >= @high }

// At the end of the world there may be no such place, and then the ball stays where it was.
fn Span.nearest_clear(self, place: i32, radius: Radius) -> i32 {
  i32.of(max(@low + radius + 1, min(Int(place), @high - radius - 1))) else place
}

// The space in front of some doors that are at a thrower's back or underfoot. It leaves out all
// that's flush with them too, so that a wall of many panels is like a wall of one.
pub data Clearing { x: Span = Span {}, y: Span = Span {}, z: Span = Span {} }

pub spec fn Clearing.has(self, point: Point) -> Bool {
  @x.low <= point.x <= @x.high and @y.low <= point.y <= @y.high and @z.low <= point.z <= @z.high
}

pub fn Clearing.within(self, other: Clearing) -> Clearing {
  Clearing { x: @x.within(other.x), y: @y.within(other.y), z: @z.within(other.z) }
}

pub fn Clearing.leaves_out(self, door: Bounds) -> Bool {
  @x.leaves_out(door.low.x, door.high.x)
    or @y.leaves_out(door.low.y, door.high.y)
    or @z.leaves_out(door.low.z, door.high.z)
}

// The nearest place where all of the ball is in the clearing.
pub fn Clearing.nearest_clear(self, point: Point, radius: Radius) -> Point {
  Point {
    x: @x.nearest_clear(point.x, radius),
    y: @y.nearest_clear(point.y, radius),
    z: @z.nearest_clear(point.z, radius),
  }
}
