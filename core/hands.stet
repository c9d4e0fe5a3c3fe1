// Where a player's hand is in the world.

import ./flight
import ./poses { Pose }
import ./space { Point }

// How far a hand can be from the feet, along each axis.
const max_reach = 3000

type Reach = Int where -max_reach <= it <= max_reach

spec fn is_place_of(place: Point, hand: Point, pose: Pose) -> Bool {
  feet = pose.position
  hand.is_within(3000, Point { x: 0, y: 0, z: 0 })
    and flight.is_turned(place.x - feet.x, place.y - feet.y, hand.x, hand.y, Int(pose.yaw) / 64)
    and place.z == feet.z + hand.z
}

// The hand is measured from the feet, with x straight ahead and y to the left. Returns none if it's
// out of reach, or its place is beyond what a Point can hold.
pub fn place_of(hand: Point, pose: Pose) -> Point? {
  claim every place: Point { (result == place) == is_place_of(place, hand, pose) }

  // It's exact at each quarter turn.
  claim if result is some(place) {
    offset = (place.x - pose.position.x, place.y - pose.position.y)
    match pose.yaw {
      0 => offset == (hand.x, hand.y)
      16_384 => offset == (-hand.y, hand.x)
      32_768 => offset == (-hand.x, -hand.y)
      49_152 => offset == (hand.y, -hand.x)
      else => true
    }
  }

  claim never panics

  (ahead, left, up) = (try Reach.of(hand.x), try Reach.of(hand.y), try Reach.of(hand.z))
  (x, y) = flight.turned(ahead, left, Int(pose.yaw) / 64)
  feet = pose.position
  Point { x: try i32.of(feet.x + x), y: try i32.of(feet.y + y), z: try i32.of(feet.z + up) }
}
