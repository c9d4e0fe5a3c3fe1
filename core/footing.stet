// What the recorded poses can tell about the doors at a player's feet.

import ./flight { Radius }
import ./space { Bounds, Point }

// Between two frames the feet go in a straight line, which can cut through a step. So this also has
// the feet in the lower of those frames, and their height in the other, which is `level`.
pub data Footing { feet: Point, lower: Point, level: i32 }

pub fn Footing.new(feet: Point, from: Point, to: Point) -> Footing {
  Footing { feet, lower: if from.z <= to.z { from } else { to }, level: max(from.z, to.z) }
}

// Whether the door's underside is above the feet. A step that they're getting on or off doesn't
// count, unless they're beneath it in the lower frame, and so pass right through it.
pub fn Footing.is_lower_than(self, door: Bounds) -> Bool {
  @level < door.low.z or (@feet.z < door.low.z and door.is_over(@lower.x, @lower.y, 0))
}

// Whether the door is no higher than the feet, or they have sunk into it.
pub fn Footing.is_on_or_above(self, door: Bounds) -> Bool {
  is_within_sides = door.low.x < @feet.x < door.high.x and door.low.y < @feet.y < door.high.y
  not @is_lower_than(door) and (door.high.z <= @level or is_within_sides)
}

pub fn Footing.stands_on(self, door: Bounds) -> Bool {
  @is_on_or_above(door) and door.is_over(@feet.x, @feet.y, 0)
}

// How far to the side of the feet the door is, along x or y.
pub fn Footing.gap_to(self, door: Bounds) -> Int {
  x = max(Int(door.low.x) - @feet.x, Int(@feet.x) - door.high.x)
  y = max(Int(door.low.y) - @feet.y, Int(@feet.y) - door.high.y)
  max(0, max(x, y))
}

// A shaft is a square as wide as the ball, seen from above. There are three by three: one has the
// feet at its middle, and the rest have them at a side or a corner. Each has a bit.
pub const every_shaft: u16 = 0b111_111_111

pub fn Footing.shafts_closed_by(self, door: Bounds, radius: Radius) -> u16 {
  x = lanes_met(Int(door.low.x) - @feet.x, Int(door.high.x) - @feet.x, radius)
  y = lanes_met(Int(door.low.y) - @feet.y, Int(door.high.y) - @feet.y, radius)
  u16((Int(x.0) + 2 * Int(x.1) + 4 * Int(x.2)) * (Int(y.0) + 8 * Int(y.1) + 64 * Int(y.2)))
}

// Whether a span, measured from the feet, is in the lane before them, across them and after them.
fn lanes_met(low: Int, high: Int, radius: Radius) -> (Bool, Bool, Bool) {
  (
    low < 0 and high >= -2 * radius,
    low <= radius and high >= -radius,
    low <= 2 * radius and high > 0,
  )
}
