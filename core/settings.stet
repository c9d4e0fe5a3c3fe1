// What a game says about itself, once.

import ./flight { Radius, ceil_sqrt, is_no_wider, max_length }
import ./poses { max_stances }
import ./space { Bounds, Point, kilometer }
import ./timeline { Time }

pub data Settings {
  // Where a player's feet can be. Along a side of up to 65,535 mm they are kept exactly, and each
  // doubling of that doubles the step that they're rounded to.
  arena: Bounds,

  // Players are numbered from 0 to one less than this.
  players: Size,

  // The body boxes of each stance, measured from the feet, with x straight ahead and y to the left.
  stances: List<List<Bounds>>,

  // The space that each door fills while it's closed. A wall is a door that never opens. Along each
  // axis it has to be thicker than 1/65,536 of the arena, which is how far feet can be rounded.
  doors: List<Bounds>,

  // A radius of 0 counts as 1, so that the ball can't slip past a corner between two steps.
  ball_radius: Radius,

  // How many frames the ring holds. To cover the rewind limit, it needs one more than the ticks in
  // that time.
  frames: Int where it >= 2,

  // How far before the newest frame a claim may be, in microseconds.
  rewind_limit: Time,
}

// A box is flat if it's less than a millimeter thick, or inside out. A ball could pass through it.
pub type SettingsError =
  | flat_arena
  | flat_door(Size)
  | wrong_stance_count
  | flat_body_box(Size)
  | body_too_large(Size)
  | thin_door(Size)

SettingsError is Shown {
  fn text(self) -> Text {
    match self {
      :flat_arena => "the arena is flat or inside out"
      :flat_door(door) => "door {door} is flat or inside out"
      :wrong_stance_count => "there must be from 1 to {max_stances} stances"
      :flat_body_box(stance) => "a box of stance {stance} is flat or inside out"
      :body_too_large(stance) => "a box of stance {stance} is over {max_length} mm from the feet"
      :thin_door(door) => "door {door} is too thin for the arena"
    }
  }
}

const around_feet = Bounds {
  low: Point { x: -max_length, y: -max_length, z: -max_length },
  high: Point { x: max_length, y: max_length, z: max_length },
}

pub spec fn is_body_box(box: Bounds) -> Bool {
  -kilometer <= box.low.x < box.high.x <= kilometer
    and -kilometer <= box.low.y < box.high.y <= kilometer
    and -kilometer <= box.low.z < box.high.z <= kilometer
}

spec fn is_thick(box: Bounds) -> Bool {
  min(box.high.x - box.low.x, min(box.high.y - box.low.y, box.high.z - box.low.z)) >= 1
}

spec fn is_thick_for(door: Bounds, arena: Bounds) -> Bool {
  (door.high.x - door.low.x) * 65_536 > arena.high.x - arena.low.x
    and (door.high.y - door.low.y) * 65_536 > arena.high.y - arena.low.y
    and (door.high.z - door.low.z) * 65_536 > arena.high.z - arena.low.z
}

pub spec fn Settings.is_valid(self) -> Bool {
  is_thick(@arena)
    and (every door in @doors { is_thick(door) and is_thick_for(door, @arena) })
    and 1 <= @stances.size <= 16
    and every boxes in @stances {
      every box in boxes { is_body_box(box) }
    }
}

pub fn Settings.validate(self) fails SettingsError {
  claim succeeds == @is_valid()

  if not @arena.is_solid() { fail :flat_arena }
  if @doors.find_where(door => not door.is_solid()) is some(door) { fail :flat_door(door) }
  if not 1 <= @stances.size <= max_stances { fail :wrong_stance_count }
  for stance, boxes in @stances {
    for box in boxes {
      if not box.is_solid() { fail :flat_body_box(stance) }
      if not (around_feet.has(box.low) and around_feet.has(box.high)) {
        fail :body_too_large(stance)
      }
    }
  }

  if @doors.find_where(door => is_too_thin(door, @arena)) is some(door) { fail :thin_door(door) }
}

// Whether rounding the feet of someone who leans on the door could take them through it.
fn is_too_thin(door: Bounds, arena: Bounds) -> Bool {
  Int(door.high.x) - door.low.x <= (Int(arena.high.x) - arena.low.x) / 65_536
    or Int(door.high.y) - door.low.y <= (Int(arena.high.y) - arena.low.y) / 65_536
    or Int(door.high.z) - door.low.z <= (Int(arena.high.z) - arena.low.z) / 65_536
}

// Turning a flight to a player's heading rounds it: by under 1.5 mm over the longest flight, and as
// much again across the largest body. Finding a step's column drops up to one more.
const rounding_margin = 5

// No body box reaches further than this from the feet, seen from above.
pub const max_width = 1_414_214

// Whether a ball that touches any body has its center that near the feet, seen from above.
pub spec fn Settings.is_reach(self, reach: Int) -> Bool {
  width = @width_for(reach)
  0 <= width <= max_width and every boxes in @stances { fit_in(boxes, width) }
}

pub spec fn Settings.width_for(self, reach: Int) -> Int { reach - @ball_radius - rounding_margin }

// Whether each box is within that distance of the feet, seen from above.
pub spec fn fit_in(boxes: [Bounds], width: Int) -> Bool {
  every box in boxes { is_body_box(box) and width_of(box) <= width }
}

// How far from a player's feet, seen from above, the center of a ball that touches them can be.
pub fn reach(settings: Settings) -> u32 {
  proved require settings.is_valid()
  claim settings.is_reach(result)

  var widest = 0
  for boxes in settings.stances { widest = max(widest, widest_of(boxes)) }

  u32(widest + settings.ball_radius + rounding_margin)
}

pub fn widest_of(boxes: [Bounds]) -> Size {
  proved require every box in boxes { is_body_box(box) }
  claim result <= max_width and fit_in(boxes, result)

  var widest = 0
  for box in boxes { widest = max(widest, width_of(box)) }

  widest
}

pub proof fn box_fits(boxes: [Bounds], part: Int, width: Int) {
  spec box = boxes[part]

  require 0 <= part < boxes.size, fit_in(boxes, width)

  claim is_body_box(box) and is_no_wider(box, width)
}

// How far a body's box reaches from the feet, seen from above.
pub fn width_of(box: Bounds) -> Size {
  proved require is_body_box(box)
  claim result <= max_width and is_no_wider(box, result)
  claim never panics

  (x, y) = (max(-Int(box.low.x), Int(box.high.x)), max(-Int(box.low.y), Int(box.high.y)))
  ceil_sqrt(x * x + y * y)
}
