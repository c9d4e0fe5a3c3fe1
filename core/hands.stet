// Where a player's hand is in the world, and what their arm goes through to get there.

import ./flight
import ./poses { Pose }
import ./space { Bounds, Point }

// How far a hand can be from the feet, along each axis.
const max_reach = 3000

type Reach = Int where -max_reach <= it <= max_reach

// The hand is measured from the feet, with x straight ahead and y to the left. Returns none if it's
// out of reach, or its place is beyond what a Point can hold.
pub fn place_of(hand: Point, pose: Pose) -> Point? {
  (ahead, left, up) = (try Reach.of(hand.x), try Reach.of(hand.y), try Reach.of(hand.z))
  (x, y) = flight.turned(ahead, left, Int(pose.yaw) / 64)
  feet = pose.position
  Point { x: try i32.of(feet.x + x), y: try i32.of(feet.y + y), z: try i32.of(feet.z + up) }
}

// An arm goes straight up or down from the feet to the hand's height, and then level to the hand.
pub data Arm { feet: Point, hand: Point }

pub fn Arm.bounds(self) -> Bounds {
  Bounds {
    low: Point { x: min(@feet.x, @hand.x), y: min(@feet.y, @hand.y), z: min(@feet.z, @hand.z) },
    high: Point { x: max(@feet.x, @hand.x), y: max(@feet.y, @hand.y), z: max(@feet.z, @hand.z) },
  }
}

pub fn Arm.goes_through(self, door: Bounds) -> Bool {
  @crosses_underside(door) or @meets_on_level(door)
}

// Only the underside counts, since feet rest on a floor, and rounding can sink them into it.
fn Arm.crosses_underside(self, door: Bounds) -> Bool {
  door.is_over(@feet.x, @feet.y, 0) and min(@feet.z, @hand.z) < door.low.z <= max(@feet.z, @hand.z)
}

// The very start doesn't count, so that someone can throw with their back to a wall.
fn Arm.meets_on_level(self, door: Bounds) -> Bool {
  x = Passage(@feet.x, @hand.x, door.low.x, door.high.x)
  y = Passage(@feet.y, @hand.y, door.low.y, door.high.y)
  door.low.z <= @hand.z <= door.high.z
    and x.is_reached()
    and y.is_reached()
    and x.begins_by_end_of(y)
    and y.begins_by_end_of(x)
}

// How far an arm goes along one axis, and how far along it would enter and leave a door's span.
data Passage { length: Int, enters: Int, leaves: Int }

fn Passage.new(from: i32, to: i32, low: i32, high: i32) -> Passage {
  if from <= to {
    Passage { length: Int(to) - from, enters: Int(low) - from, leaves: Int(high) - from }
  } else {
    Passage { length: Int(from) - to, enters: Int(from) - high, leaves: Int(from) - low }
  }
}

fn Passage.is_reached(self) -> Bool { @enters <= @length and @leaves >= min(@length, 1) }

// Compares the two as shares of their lengths.
fn Passage.begins_by_end_of(self, other: Passage) -> Bool {
  i128(@enters) * other.length <= i128(other.leaves) * @length
}
