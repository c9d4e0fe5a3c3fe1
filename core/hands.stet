// Where a player's hand is in the world.

import ./flight
import ./poses { Pose }
import ./space { Point }

// How far a hand can be from the feet, along each axis.
const max_reach = 3000

type Reach = Int where -max_reach <= it <= max_reach

// The hand is measured from the feet, with x straight ahead and y to the left. Returns none if it's
// out of reach, or its place is beyond what a Point can hold.
pub fn place_of(hand: Point, pose: Pose) -> Point? {
  (ahead, left, up) = (try Reach.of(hand.x), try Reach.of(hand.y), try Reach.of(hand.z))
  (x, y) = flight.turned(ahead, left, Int(pose.yaw) / 64)
  feet = pose.position
  Point { x: try i32.of(feet.x + x), y: try i32.of(feet.y + y), z: try i32.of(feet.z + up) }
}
