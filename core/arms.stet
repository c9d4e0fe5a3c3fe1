// The geometry of the way that a ball takes from its thrower out to their hand, for one door or
// body box at a time. The top of way_out.stet says how these pieces fit together.

import ./clearing { Clearing, Span }
import ./flight { Course, Motion, Radius, Speed, fine }
import ./footing { Footing }
import ./hands
import ./passages { Passage, Passages }
import ./poses { Pose }
import ./space { Bounds, Point }

pub data Arm { footing: Footing, start: Point, hand: Point, outward: Direction, radius: Radius }

// From the ball's start toward the hand, which tells the thrower's front from their back.
pub data Direction { x: Speed, y: Speed, z: Speed }

// A Direction is in hundredths of a millimeter. That's fine enough to keep the lean when it's
// turned, and the longest reach still fits in a Speed.
const outward_scale = 100

// It leads half a millimeter ahead of the hand, so that a thrower whose hand is overhead or to the
// side still has a back.
const outward_lean = outward_scale / 2

// Whether the ball starts over the feet, and not far from the hand.
pub spec fn Arm.is_short(self) -> Bool {
  @start.x == @footing.feet.x and @start.y == @footing.feet.y and @start.is_within(10_000, @hand)
}

// The hand is measured from the feet. Returns none if it's out of reach.
pub fn arm_of(hand: Point, pose: Pose, body: [Bounds], footing: Footing, radius: Radius) -> Arm? {
  proved require footing.feet == pose.position
  claim result?.hand == hands.place_of(hand, pose)
  claim if result is some(arm) {
    arm.is_short()
      and arm.footing == footing
      and pose.position.z <= arm.start.z <= max(pose.position.z, arm.hand.z)
  }

  claim never panics

  place = try hands.place_of(hand, pose)

  // Even the smallest body holds the ball out of a floor that rounding has sunk its feet into.
  top = body.max_by(box => box.high.z)?.high.z else 0
  carried = max(0, min(Int(hand.z), max(Int(top), 2 * Int(footing.rounding.z) + 1)))

  (ahead, left) = (outward_scale * Int(hand.x) + outward_lean, outward_scale * Int(hand.y))
  (x, y) = flight.turned(ahead, left, Int(pose.yaw) / 64)
  Arm {
    footing,
    start: Point { ..pose.position, z: i32(pose.position.z + carried) },
    hand: place,
    outward: Direction { x, y, z: outward_scale * (Int(hand.z) - carried) },
    radius,
  }
}

// Whether the ball touches the door from anywhere in that space.
fn Arm.touches_from(self, space: Bounds, door: Bounds) -> Bool {
  x = max(0, max(Int(door.low.x) - space.high.x, Int(space.low.x) - door.high.x))
  y = max(0, max(Int(door.low.y) - space.high.y, Int(space.low.y) - door.high.y))
  z = max(0, max(Int(door.low.z) - space.high.z, Int(space.low.z) - door.high.z))
  max(x, max(y, z)) <= @radius and x * x + y * y + z * z <= @radius * @radius
}

// Whether the thrower stands on the door, and the ball starts above it and doesn't go down.
fn Arm.is_underfoot(self, door: Bounds) -> Bool {
  @footing.stands_on(door) and door.high.z <= @start.z <= @hand.z
}

fn Arm.passages_by(self, door: Bounds) -> Passages {
  rounding = @footing.rounding
  Passages {
    x: Passage(@start.x, rounding.x, @outward.x, door.low.x, door.high.x),
    y: Passage(@start.y, rounding.y, @outward.y, door.low.y, door.high.y),
    z: Passage(@start.z, rounding.z, @outward.z, door.low.z, door.high.z),
  }
}

// The space in front of a door, if the ball starts against it, and it's underfoot or at the
// thrower's back. For any other door that's everywhere.
pub fn Arm.clearing_from(self, door: Bounds) -> Clearing {
  claim result.has(@start)
  claim never panics

  if not @touches_from(Bounds.around(@start, @start), door) { return Clearing {} }
  if @is_underfoot(door) { return Clearing { z: Span { low: door.high.z } } }
  by_door = @passages_by(door)
  if by_door.is_at_back() { by_door.side_to_clear(door) } else { Clearing {} }
}

// Whether the ball's center starts within rounding of the door, and so could be on either side.
fn Arm.may_start_in(self, door: Bounds) -> Bool {
  @footing.may_be_at(door)
    and Int(door.low.z) - @footing.rounding.z <= @start.z <= Int(door.high.z) + @footing.rounding.z
}

// Everywhere that the ball could be as it moves from its start into the clearing, one axis at a
// time and in any order. On just the straight line it could slide through a gap that it's wedged
// in.
pub fn Arm.room_to_move(self, clearing: Clearing) -> Bounds {
  Bounds.around(@start, clearing.nearest_clear(@start, @radius))
}

pub fn Arm.is_stopped_at_start(self, door: Bounds, clearing: Clearing) -> Bool {
  claim never panics

  (@may_start_in(door) and not @clearing_from(door).leaves_out(door))
    or (@touches_from(@room_to_move(clearing), door) and not clearing.leaves_out(door))
}

// The straight parts of the way, in order. The first two stay in the clearing, so the last only has
// a length if the ball doesn't fit in it at the hand.
pub type Leg = up_or_down | level | out_of_clearing

// The points that the ball goes through, once it has moved from its start into the clearing.
pub data Way { cleared: Point, turn: Point, exit: Point, hand: Point }

pub fn Arm.way(self, clearing: Clearing) -> Way {
  Way {
    cleared: clearing.nearest_clear(@start, @radius),
    turn: clearing.nearest_clear(Point { ..@start, z: @hand.z }, @radius),
    exit: clearing.nearest_clear(@hand, @radius),
    hand: @hand,
  }
}

pub fn Way.ends_of(self, leg: Leg) -> (Point, Point) {
  match leg {
    :up_or_down => (@cleared, @turn)
    :level => (@turn, @exit)
    :out_of_clearing => (@exit, @hand)
  }
}

// The shafts that a door closes, if it's beside the body between the feet and the ball's start.
pub fn Arm.shafts_closed_by(self, door: Bounds) -> u16 {
  if door.low.z > @start.z or @footing.is_on_or_above(door) { return 0 }
  @footing.shafts_closed_by(door, @radius)
}

// Whether a box of someone in that pose is at the thrower's back or underfoot. It's at their back
// if going outward from their feet leads away from it, seen from above.
pub fn Arm.is_clear_of(self, part: Bounds, pose: Pose) -> Bool {
  claim never panics

  outward = Course { from: @footing.feet, x: @outward.x, y: @outward.y, z: 0, length: 1 }
  seen = outward.seen_from(pose.position, Int(pose.yaw) / 64)
  (x, y) = (outside(seen.x, part.low.x, part.high.x), outside(seen.y, part.low.y, part.high.y))
  if x != 0 or y != 0 { return i128(x) * seen.x.speed + i128(y) * seen.y.speed > 0 }

  // Both players' feet may have been rounded.
  top = Int(pose.position.z) + part.high.z
  top <= @footing.level + 2 * Int(@footing.rounding.z) and top <= @hand.z
}

// From a span to where a motion is after one step, which takes it off a side that it's leaving.
fn outside(motion: Motion, low: i32, high: i32) -> Int {
  motion.at(1) - min(max(motion.at(1), Int(low) * fine), Int(high) * fine)
}
