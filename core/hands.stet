// Where a player's hand is in the world, and what their arm goes through to get there.

import ./flight
import ./footing { Footing }
import ./poses { Pose }
import ./space { Bounds, Point }

// How far a hand can be from the feet, along each axis.
const max_reach = 3000

type Reach = Int where -max_reach <= it <= max_reach

spec fn is_place_of(place: Point, hand: Point, pose: Pose) -> Bool {
  feet = pose.position
  hand.is_within(3000, Point { x: 0, y: 0, z: 0 })
    and flight.is_turned(place.x - feet.x, place.y - feet.y, hand.x, hand.y, Int(pose.yaw) / 64)
    and place.z == feet.z + hand.z
}

// The hand is measured from the feet, with x straight ahead and y to the left. Returns none if it's
// out of reach, or its place is beyond what a Point can hold.
pub fn place_of(hand: Point, pose: Pose) -> Point? {
  claim every place: Point { (result == place) == is_place_of(place, hand, pose) }

  // It's exact at each quarter turn.
  claim if result is some(place) {
    offset = (place.x - pose.position.x, place.y - pose.position.y)
    match pose.yaw {
      0 => offset == (hand.x, hand.y)
      16_384 => offset == (-hand.y, hand.x)
      32_768 => offset == (-hand.x, -hand.y)
      49_152 => offset == (hand.y, -hand.x)
      else => true
    }
  }

  claim never panics

  (ahead, left, up) = (try Reach.of(hand.x), try Reach.of(hand.y), try Reach.of(hand.z))
  (x, y) = flight.turned(ahead, left, Int(pose.yaw) / 64)
  feet = pose.position
  Point { x: try i32.of(feet.x + x), y: try i32.of(feet.y + y), z: try i32.of(feet.z + up) }
}

// An arm goes straight up or down from the feet to the hand's height, and then level to the hand.
pub data Arm { footing: Footing, hand: Point }

// Any point of an arm's level part but its very start, as `part / whole` of the way to the hand.
pub spec data Share { part: Int, whole: Int }

spec fn Share.is_between(self, from: Int, to: Int, low: Int, high: Int) -> Bool {
  low * @whole <= from * @whole + (to - from) * @part <= high * @whole
}

spec fn Arm.is_in(self, door: Bounds, share: Share) -> Bool {
  0 < share.part <= share.whole
    and share.is_between(@footing.feet.x, @hand.x, door.low.x, door.high.x)
    and share.is_between(@footing.feet.y, @hand.y, door.low.y, door.high.y)
    and door.low.z <= @hand.z <= door.high.z
}

// Whether the arm crosses a door's underside on its way up or down, or is in the door on the level.
pub spec fn Arm.is_through(self, door: Bounds) -> Bool {
  opaque
  (door.low.x <= @footing.feet.x <= door.high.x
      and door.low.y <= @footing.feet.y <= door.high.y
      and if @hand.z < door.low.z {
        door.low.z <= @footing.feet.z
      } else {
        @footing.is_lower_than(door)
      })
    or any share: Share { @is_in(door, share) }
}

pub fn Arm.bounds(self) -> Bounds {
  feet = @footing.feet
  Bounds {
    low: Point { x: min(feet.x, @hand.x), y: min(feet.y, @hand.y), z: min(feet.z, @hand.z) },
    high: Point { x: max(feet.x, @hand.x), y: max(feet.y, @hand.y), z: max(feet.z, @hand.z) },
  }
}

pub fn Arm.goes_through(self, door: Bounds) -> Bool {
  proved require door.is_solid()
  claim result == @is_through(door)
  claim if result { door.is_near(@bounds(), 0) }
  claim never panics

  @crosses_underside(door) or @meets_on_level(door)
}

// Only the underside counts, since feet rest on a floor, and rounding can sink them into it.
fn Arm.crosses_underside(self, door: Bounds) -> Bool {
  feet = @footing.feet
  door.is_over(feet.x, feet.y, 0)
    and if @hand.z < door.low.z { door.low.z <= feet.z } else { @footing.is_lower_than(door) }
}

// The very start doesn't count, so that someone can throw with their back to a wall.
fn Arm.meets_on_level(self, door: Bounds) -> Bool {
  proved require door.is_solid()
  claim every share: Share {
    if @is_in(door, share) { result }
  }

  claim if result {
    any share: Share { @is_in(door, share) }
  }

  x = Passage(@footing.feet.x, @hand.x, door.low.x, door.high.x)
  y = Passage(@footing.feet.y, @hand.y, door.low.y, door.high.y)
  is_met = door.low.z <= @hand.z <= door.high.z
    and x.is_reached()
    and y.is_reached()
    and x.begins_by_end_of(y)
    and y.begins_by_end_of(x)

  // The arm's last point in the door is the hand, or else where it leaves along x or y.
  prove if is_met {
    @is_in(door, Share { part: 1, whole: 1 })
      or @is_in(door, Share { part: x.leaves, whole: x.length })
      or @is_in(door, Share { part: y.leaves, whole: y.length })
  }

  is_met
}

// How far an arm goes along one axis, and how far along it would enter and leave a door's span.
data Passage { length: Int, enters: Int, leaves: Int }

fn Passage.new(from: i32, to: i32, low: i32, high: i32) -> Passage {
  if from <= to {
    Passage { length: Int(to) - from, enters: Int(low) - from, leaves: Int(high) - from }
  } else {
    Passage { length: Int(from) - to, enters: Int(from) - high, leaves: Int(from) - low }
  }
}

fn Passage.is_reached(self) -> Bool { @enters <= @length and @leaves >= min(@length, 1) }

// Compares the two as shares of their lengths.
fn Passage.begins_by_end_of(self, other: Passage) -> Bool {
  i128(@enters) * other.length <= i128(other.leaves) * @length
}
