// Finds what a hand throw's ball meets on its way from the thrower out to the hand.

part of rewind

// A miss means that nothing is on the way.
fn History.judge_way_out(self, time: Time, thrower: Size, arm: Arm) -> HandVerdict {
  proved require @timeline.can_rewind_to(time)
  claim never panics

  clearing = @clearing_for(time, arm)
  at_start = @door_over_feet(time, arm) else @door_at_start(time, arm, clearing)
  if at_start is some(door) { return :blocked(Block { door, distance: 0 }) }

  // From here on no door is let off, or the ball could squeeze between one at the thrower's back
  // and another.
  way = arm.way(clearing)
  for leg in 0..3 {
    if way[leg] == way[leg + 1] { continue }

    // The last leg leaves the clearing. If that's into a door, the throw from the hand names it.
    if leg == 2 and @first_door(time, arm.hand, arm.hand) is not none { break }
    met = @judge_leg(time, thrower, arm, way[leg], way[leg + 1])
    if met != :missed { return met }
  }

  :missed
}

fn History.judge_leg(
  self,
  time: Time,
  thrower: Size,
  arm: Arm,
  from: Point,
  to: Point,
) -> HandVerdict {
  proved require @timeline.can_rewind_to(time)
  claim never panics

  course = Course.between(from, to) else panic("an arm is short")
  block = @first_door(time, from, to)
  last = (block?.distance else course.length + 1) - 1
  if @first_opponent(time, thrower, arm, course, last) is some(tag) {
    return :tagged(Tag { ..tag, distance: 0 })
  }

  :blocked(Block { ..block else return :missed, distance: 0 })
}

// A door that cuts across the thrower's body, and leaves the ball no shaft from the feet up to its
// start. If several do, it's the nearest to the side, and then the lowest.
fn History.door_over_feet(self, time: Time, arm: Arm) -> Size? {
  proved require @timeline.can_rewind_to(time)
  claim never panics

  space = Bounds.around(arm.footing.feet, arm.start)
  reach = u32(2 * arm.radius + arm.footing.rounding.most())
  var closed: u16 = 0, nearest: (Int, Int, Size)? = none, next: Size = 0
  while @closed_door_near(time, space, reach, next) is some(door) {
    next = door + 1
    box = @settings.doors[door]
    shafts = arm.shafts_closed_by(box)
    closed |= shafts
    if shafts != 0 and arm.footing.is_lower_than(box) {
      found = (arm.footing.gap_to(box), Int(box.low.z), door)
      if found <= (nearest else found) { nearest = found }
    }
  }

  if closed == every_shaft { nearest?.2 } else { none }
}

// The space in front of all the closed doors that are at the thrower's back or underfoot.
fn History.clearing_for(self, time: Time, arm: Arm) -> Clearing {
  proved require @timeline.can_rewind_to(time)
  claim never panics

  space = Bounds.around(arm.start, arm.start)
  var clearing = Clearing {}, next: Size = 0
  while @closed_door_near(time, space, u32(arm.radius), next) is some(door) {
    next = door + 1
    clearing = clearing.within(arm.clearing_from(@settings.doors[door]))
  }

  clearing
}

// The lowest closed door that keeps the ball from getting into the clearing.
fn History.door_at_start(self, time: Time, arm: Arm, clearing: Clearing) -> Size? {
  proved require @timeline.can_rewind_to(time)
  claim never panics

  (space, reach) = (arm.room_to_move(clearing), u32(arm.radius + arm.footing.rounding.most()))
  var next: Size = 0
  while @closed_door_near(time, space, reach, next) is some(door) {
    next = door + 1
    if arm.is_stopped_at_start(@settings.doors[door], clearing) { return door }
  }

  none
}

// The first closed door that the ball touches between two points.
fn History.first_door(self, time: Time, from: Point, to: Point) -> Block? {
  proved require @timeline.can_rewind_to(time)
  claim never panics

  course = Course.between(from, to) else panic("an arm is short")
  (space, radius) = (Bounds.around(from, to), @settings.ball_radius)
  var first: Block? = none, next: Size = 0
  while @closed_door_near(time, space, u32(radius), next) is some(door) {
    next = door + 1
    box = @settings.doors[door]
    last = (first?.distance else course.length + 1) - 1
    distance = course.flight().first_contact(box, radius, last) else continue
    first = Block { door, distance }
  }

  first
}

// The first box of an opponent's that the ball touches by step `last`, of those on the way.
simd fn History.first_opponent(
  self,
  time: Time,
  thrower: Size,
  arm: Arm,
  course: Course,
  last: LastStep,
) -> Tag? {
  proved require @timeline.can_rewind_to(time), course.is_steady(), last <= course.length
  claim never panics

  slot = @timeline.slot_at(time) catch _ { panic("the time was checked") }
  strip = Strip(course, @whereabouts.lattice, @whereabouts.reach_from_spot(slot))
  var first: Tag? = none
  for group in 0..groups_of(@settings.players) {
    first_player = group * group_size
    nearby = @whereabouts.near(slot, group, course, course.length).without(thrower - first_player)
    if nearby.is_empty() { continue }
    var candidates =
      strip.holds(@roster.spots_from(slot, first_player), course.length).among(nearby)
    while candidates.pop() is some(member) {
      decreases candidates.as_number()

      by_step = (first?.distance else last + 1) - 1
      first = @first_part(time, first_player + member, arm, course, by_step) else first
    }
  }

  first
}

// The same, of one player's boxes.
simd fn History.first_part(
  self,
  time: Time,
  player: Size,
  arm: Arm,
  course: Course,
  last: LastStep,
) -> Tag? {
  proved require @timeline.can_rewind_to(time), player < @settings.players
  claim never panics

  found = @pose_at(time, player) catch _ { panic("the time was checked") }
  pose = try found
  seen = course.seen_from(pose.position, Int(pose.yaw) / 64)
  var first: Tag? = none
  for part, box in @settings.stances[pose.stance] {
    by_step = (first?.distance else last + 1) - 1
    distance = seen.first_contact(box, @settings.ball_radius, by_step) else continue
    if arm.is_clear_of(box, pose) { continue }
    is_current = @roster.has_stayed_since(time, player)
    first = Tag { player, stance: pose.stance, part, distance, is_current }
  }

  first
}

// The lowest door, from `first` on, that was closed at that time and is within reach of the space.
simd fn History.closed_door_near(
  self,
  time: Time,
  space: Bounds,
  reach: u32,
  first: Size,
) -> Size? {
  proved require @timeline.can_rewind_to(time)
  claim never panics

  slot = @timeline.slot_at(time) catch _ { panic("the time was checked") }
  patch = @doors.patch(space, reach)
  for group in first / group_size..@doors.group_count() {
    var crossed = @doors.crossed_by(patch, group).among(@door_states.closed_in(slot, group))
    while crossed.pop() is some(member) {
      decreases crossed.as_number()

      door = group * group_size + member
      if door >= first and @settings.doors[door].is_near(space, reach) { return door }
    }
  }

  none
}
