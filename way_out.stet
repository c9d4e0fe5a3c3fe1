// Finds what a hand throw's ball meets on its way from the thrower out to the hand.

part of rewind

// A miss means that nothing is on the way.
fn History.judge_way_out(self, time: Time, arm: Arm) -> HandVerdict {
  proved require @timeline.can_rewind_to(time)
  claim never panics

  clearing = @clearing_for(time, arm)
  at_start = @door_over_feet(time, arm) else @door_at_start(time, arm, clearing)
  if at_start is some(door) { return :blocked(Block { door, distance: 0 }) }

  // From here on no door is let off, or the ball could squeeze between one at the thrower's back
  // and another.
  way = arm.way(clearing)
  for leg in 0..3 {
    if way[leg] == way[leg + 1] { continue }

    // The last leg leaves the clearing. If that's into a door, the throw from the hand names it.
    if leg == 2 and @first_door(time, arm.hand, arm.hand) is not none { break }
    if @first_door(time, way[leg], way[leg + 1]) is some(block) {
      return :blocked(Block { ..block, distance: 0 })
    }
  }

  :missed
}

// A door that cuts across the thrower's body, and leaves the ball no shaft from the feet up to its
// start. If several do, it's the nearest to the side, and then the lowest.
fn History.door_over_feet(self, time: Time, arm: Arm) -> Size? {
  proved require @timeline.can_rewind_to(time)
  claim never panics

  space = Bounds.around(arm.footing.feet, arm.start)
  reach = u32(2 * arm.radius + arm.footing.rounding.most())
  var closed: u16 = 0, nearest: (Int, Int, Size)? = none, next: Size = 0
  while @closed_door_near(time, space, reach, next) is some(door) {
    next = door + 1
    box = @settings.doors[door]
    shafts = arm.shafts_closed_by(box)
    closed |= shafts
    if shafts != 0 and arm.footing.is_lower_than(box) {
      found = (arm.footing.gap_to(box), Int(box.low.z), door)
      if found <= (nearest else found) { nearest = found }
    }
  }

  if closed == every_shaft { nearest?.2 } else { none }
}

// The space in front of all the closed doors that are at the thrower's back or underfoot.
fn History.clearing_for(self, time: Time, arm: Arm) -> Clearing {
  proved require @timeline.can_rewind_to(time)
  claim never panics

  space = Bounds.around(arm.start, arm.start)
  var clearing = Clearing {}, next: Size = 0
  while @closed_door_near(time, space, u32(arm.radius), next) is some(door) {
    next = door + 1
    clearing = clearing.within(arm.clearing_from(@settings.doors[door]))
  }

  clearing
}

// The lowest closed door that keeps the ball from getting into the clearing.
fn History.door_at_start(self, time: Time, arm: Arm, clearing: Clearing) -> Size? {
  proved require @timeline.can_rewind_to(time)
  claim never panics

  (space, reach) = (arm.room_to_move(clearing), u32(arm.radius + arm.footing.rounding.most()))
  var next: Size = 0
  while @closed_door_near(time, space, reach, next) is some(door) {
    next = door + 1
    if arm.is_stopped_at_start(@settings.doors[door], clearing) { return door }
  }

  none
}

// The first closed door that the ball touches between two points.
fn History.first_door(self, time: Time, from: Point, to: Point) -> Block? {
  proved require @timeline.can_rewind_to(time)
  claim never panics

  course = Course.between(from, to) else panic("an arm is short")
  (space, radius) = (Bounds.around(from, to), @settings.ball_radius)
  var first: Block? = none, next: Size = 0
  while @closed_door_near(time, space, u32(radius), next) is some(door) {
    next = door + 1
    box = @settings.doors[door]
    last = (first?.distance else course.length + 1) - 1
    distance = course.flight().first_contact(box, radius, last) else continue
    first = Block { door, distance }
  }

  first
}

// The lowest door, from `first` on, that was closed at that time and is within reach of the space.
simd fn History.closed_door_near(
  self,
  time: Time,
  space: Bounds,
  reach: u32,
  first: Size,
) -> Size? {
  proved require @timeline.can_rewind_to(time)
  claim never panics

  slot = @timeline.slot_at(time) catch _ { panic("the time was checked") }
  patch = @doors.patch(space, reach)
  for group in first / group_size..@doors.group_count() {
    var crossed = @doors.crossed_by(patch, group).among(@door_states.closed_in(slot, group))
    while crossed.pop() is some(member) {
      decreases crossed.as_number()

      door = group * group_size + member
      if door >= first and @settings.doors[door].is_near(space, reach) { return door }
    }
  }

  none
}
