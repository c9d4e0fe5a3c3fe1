// The way that a ball takes from its thrower out to their hand.
//
// It starts in the body, over the feet, as near to the hand's height as the body goes. It moves
// clear of any doors that it's touching at the thrower's back or underfoot, goes straight up or
// down to the hand's height, and then goes level to the hand.

import ./flight { Radius, Speed }
import ./footing { Footing }
import ./hands
import ./poses { Pose }
import ./space { Bounds, Point }

pub data Arm { footing: Footing, start: Point, hand: Point, outward: Direction, radius: Radius }

pub data Direction { x: Speed, y: Speed, z: Speed }

// The hand is measured from the feet. Returns none if it's out of reach.
pub fn arm_of(hand: Point, pose: Pose, body: [Bounds], footing: Footing, radius: Radius) -> Arm? {
  claim result?.hand == hands.place_of(hand, pose)
  claim never panics

  place = try hands.place_of(hand, pose)
  height = body.max_by(box => box.high.z)?.high.z else 0
  carried = max(0, min(hand.z, height))

  // This looks half a millimeter ahead of the hand, so that a thrower whose hand is overhead or to
  // the side still has a back.
  (x, y) = flight.turned(100 * Int(hand.x) + 50, 100 * Int(hand.y), Int(pose.yaw) / 64)
  Arm {
    footing,
    start: Point { ..pose.position, z: pose.position.z + carried },
    hand: place,
    outward: Direction { x, y, z: 100 * (Int(hand.z) - carried) },
    radius,
  }
}

// The stretch of one axis that's in front of some doors.
data Span { low: Side = -beyond, high: Side = beyond }

const beyond = 1 << 32

type Side = Int where -beyond <= it <= beyond

fn Span.within(self, other: Span) -> Span {
  Span { low: max(@low, other.low), high: min(@high, other.high) }
}

fn Span.leaves_out(self, low: i32, high: i32) -> Bool { high <= @low or low >= @high }

// At the end of the world there may be no such place, and then the ball stays where it was.
fn Span.nearest_clear(self, place: i32, radius: Radius) -> i32 {
  i32.of(max(@low + radius + 1, min(Int(place), @high - radius - 1))) else place
}

// The space in front of some doors that are at a thrower's back or underfoot. It leaves out all
// that's flush with them too, so that a wall of many panels is like a wall of one.
pub data Clearing { x: Span = Span {}, y: Span = Span {}, z: Span = Span {} }

pub fn Clearing.within(self, other: Clearing) -> Clearing {
  Clearing { x: @x.within(other.x), y: @y.within(other.y), z: @z.within(other.z) }
}

pub fn Clearing.leaves_out(self, door: Bounds) -> Bool {
  @x.leaves_out(door.low.x, door.high.x)
    or @y.leaves_out(door.low.y, door.high.y)
    or @z.leaves_out(door.low.z, door.high.z)
}

// The nearest place where all of the ball is in the clearing.
fn Clearing.nearest_clear(self, point: Point, radius: Radius) -> Point {
  Point {
    x: @x.nearest_clear(point.x, radius),
    y: @y.nearest_clear(point.y, radius),
    z: @z.nearest_clear(point.z, radius),
  }
}

// Where a door is along one axis, for a ball that heads outward from its start. `closing` is the
// gap between them times how fast it shrinks, and `front` is unlimited unless the door is behind.
data Passage { is_ahead: Bool = false, closing: Int = 0, front: Span = Span {} }

fn Passage.new(start: i32, speed: Speed, low: i32, high: i32) -> Passage {
  if speed == 0 { return Passage {} }
  (near, far) = if speed > 0 {
    (Int(low) - start, Int(high) - start)
  } else {
    (Int(start) - high, Int(start) - low)
  }

  if near >= 0 {
    return Passage { is_ahead: true, closing: near * speed.abs() }
  }

  if far > 0 { return Passage {} }
  Passage {
    closing: far * speed.abs(),
    front: if speed > 0 { Span { low: high } } else { Span { high: low } },
  }
}

fn Arm.starts_against(self, door: Bounds) -> Bool {
  x = @start.x.clamp(door.low.x, door.high.x) - Int(@start.x)
  y = @start.y.clamp(door.low.y, door.high.y) - Int(@start.y)
  z = @start.z.clamp(door.low.z, door.high.z) - Int(@start.z)
  max(x.abs(), max(y.abs(), z.abs())) <= @radius and x * x + y * y + z * z <= @radius * @radius
}

// The space in front of a door, if the ball starts against it, and it's underfoot or the ball heads
// away from it. For any other door that's everywhere.
pub fn Arm.clearing_from(self, door: Bounds) -> Clearing {
  proved require door.is_solid()
  claim never panics

  if not @starts_against(door) { return Clearing {} }
  if @footing.stands_on(door) and door.high.z <= @start.z <= @hand.z {
    return Clearing { z: Span { low: door.high.z } }
  }

  x = Passage(@start.x, @outward.x, door.low.x, door.high.x)
  y = Passage(@start.y, @outward.y, door.low.y, door.high.y)
  z = Passage(@start.z, @outward.z, door.low.z, door.high.z)

  // From a door's very edge nothing is closing, but the ball could be slipping through a joint.
  is_nearing = (x.is_ahead or y.is_ahead or z.is_ahead) and x.closing + y.closing + z.closing >= 0
  if is_nearing { Clearing {} } else { Clearing { x: x.front, y: y.front, z: z.front } }
}

// The points that the ball goes through, once it has moved from its start into the clearing.
pub fn Arm.way(self, clearing: Clearing) -> [Point; 4] {
  [
    clearing.nearest_clear(@start, @radius),
    clearing.nearest_clear(Point { ..@start, z: @hand.z }, @radius),
    clearing.nearest_clear(@hand, @radius),
    @hand,
  ]
}

// The shafts that a door closes, if it's beside the body between the feet and the ball's start.
pub fn Arm.shafts_closed_by(self, door: Bounds) -> u16 {
  if door.low.z > @start.z or @footing.is_on_or_above(door) { return 0 }
  @footing.shafts_closed_by(door, @radius)
}
