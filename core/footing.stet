// What the recorded poses can tell about the doors at a player's feet. The feet may have been
// rounded, so each answer is the one that's safe wherever they really were.

import ./flight { Radius }
import ./poses { Rounding }
import ./space { Bounds, Point }

// Between two frames the feet go in a straight line, which can cut through a step. So this also has
// the feet in the lower of those frames, and their height in the other, which is `level`.
pub data Footing { feet: Point, lower: Point, level: i32, rounding: Rounding }

pub fn Footing.new(feet: Point, from: Point, to: Point, rounding: Rounding) -> Footing {
  Footing {
    feet,
    lower: if from.z <= to.z { from } else { to },
    level: max(from.z, to.z),
    rounding,
  }
}

// How far the door's sides may reach from a point, seen from above.
data Outline { low_x: Int, high_x: Int, low_y: Int, high_y: Int }

fn Footing.outline(self, door: Bounds, from: Point) -> Outline {
  Outline {
    low_x: Int(door.low.x) - from.x - @rounding.x,
    high_x: Int(door.high.x) - from.x + @rounding.x,
    low_y: Int(door.low.y) - from.y - @rounding.y,
    high_y: Int(door.high.y) - from.y + @rounding.y,
  }
}

// Whether the feet are within rounding of the door, seen from above.
pub fn Footing.may_be_at(self, door: Bounds) -> Bool {
  Outline { low_x, high_x, low_y, high_y } = @outline(door, @feet)
  low_x <= 0 <= high_x and low_y <= 0 <= high_y
}

// Whether the door's underside may be above the feet. A step that they're getting on or off doesn't
// count, unless they're beneath it in the lower frame, and so pass right through it.
pub fn Footing.is_lower_than(self, door: Bounds) -> Bool {
  underside = Int(door.low.z) + @rounding.z
  Outline { low_x, high_x, low_y, high_y } = @outline(door, @lower)
  @level < underside or (@feet.z < underside and low_x < 0 < high_x and low_y < 0 < high_y)
}

// Whether the door is no higher than the feet, or they have sunk into it. If its top is only within
// rounding of them they could be down beside it, unless they're on their way up or down a step.
pub fn Footing.is_on_or_above(self, door: Bounds) -> Bool {
  is_within_sides = Int(door.low.x) + @rounding.x < @feet.x < Int(door.high.x) - @rounding.x
    and Int(door.low.y) + @rounding.y < @feet.y < Int(door.high.y) - @rounding.y
  (lowest, highest) = (Int(@level) - @rounding.z, Int(@level) + @rounding.z)
  is_stepping = Int(@lower.z) + @rounding.z < lowest
  level = if is_stepping { highest } else { lowest }
  not @is_lower_than(door) and (is_within_sides or door.high.z <= level)
}

pub fn Footing.stands_on(self, door: Bounds) -> Bool { @is_on_or_above(door) and @may_be_at(door) }

// How far to the side of the feet the door is, along x or y.
pub fn Footing.gap_to(self, door: Bounds) -> Int {
  x = max(Int(door.low.x) - @feet.x, Int(@feet.x) - door.high.x)
  y = max(Int(door.low.y) - @feet.y, Int(@feet.y) - door.high.y)
  max(0, max(x, y))
}

// A shaft is a square as wide as the ball, seen from above. There are three by three: one has the
// feet at its middle, and the rest have them at a side or a corner. Each has a bit.
pub const every_shaft: u16 = 0b111_111_111

// The shafts in each lane along one axis: the one before the feet, across them and after them.
data Lanes { before: u16, across: u16, after: u16 }

const x_lanes = Lanes { before: 0b001_001_001, across: 0b010_010_010, after: 0b100_100_100 }
const y_lanes = Lanes { before: 0b000_000_111, across: 0b000_111_000, after: 0b111_000_000 }

// The shafts of the lanes that a span reaches into. It's measured from the feet.
fn Lanes.shafts_met(self, low: Int, high: Int, radius: Radius) -> u16 {
  var shafts: u16 = 0
  if low < 0 and high >= -2 * radius { shafts |= @before }
  if low <= radius and high >= -radius { shafts |= @across }
  if low <= 2 * radius and high > 0 { shafts |= @after }
  shafts
}

// A door closes each shaft that it reaches into along both x and y.
pub fn Footing.shafts_closed_by(self, door: Bounds, radius: Radius) -> u16 {
  Outline { low_x, high_x, low_y, high_y } = @outline(door, @feet)

  // Feet that are at a door's very edge could be on either side of a joint.
  if (low_x == 0 or high_x == 0) and (low_y == 0 or high_y == 0) { return every_shaft }
  x_lanes.shafts_met(low_x, high_x, radius) & y_lanes.shafts_met(low_y, high_y, radius)
}
