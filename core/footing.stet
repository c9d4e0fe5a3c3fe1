// What the recorded poses can tell about the doors at a player's feet.

import ./space { Bounds, Point }

// Between two frames the feet go in a straight line, which can cut through a step. So this also has
// the feet in the lower of those frames, and their height in the other, which is `level`.
pub data Footing { feet: Point, lower: Point, level: i32 }

pub fn Footing.new(feet: Point, from: Point, to: Point) -> Footing {
  Footing { feet, lower: if from.z <= to.z { from } else { to }, level: max(from.z, to.z) }
}

// Whether the door's underside is above the feet. A step that they're getting on or off doesn't
// count, unless they're beneath it in the lower frame, and so pass right through it.
pub fn Footing.is_lower_than(self, door: Bounds) -> Bool {
  @level < door.low.z or (@feet.z < door.low.z and door.is_over(@lower.x, @lower.y, 0))
}
