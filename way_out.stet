// Finds what a hand throw's ball meets on its way from the thrower out to the hand. core/arms.stet
// says where that way goes.

part of rewind

// Follows that many legs of the way. A miss means that nothing is on them.
fn History.judge_way_out(self, time: Time, thrower: Size, arm: Arm, legs: Size) -> HandVerdict {
  proved require @timeline.can_rewind_to(time), arm.is_short(), legs <= 3
  claim @is_first_on_way(time, thrower, arm, legs, result)
  claim never panics

  clearing = @clearing_for(time, arm)
  at_start = @door_over_feet(time, arm) else @door_at_start(time, arm, clearing)
  if at_start is some(door) { return :blocked(Block { door, distance: 0 }) }

  // From here on no door is let off, or the ball could squeeze between one at the thrower's back
  // and another.
  way = arm.way(clearing)
  for leg in 0..legs {
    invariant @is_way_clear(time, thrower, arm, leg)

    if way[leg] == way[leg + 1] { continue }
    course = Course.between(way[leg], way[leg + 1]) else panic("an arm is short")
    match @judge_leg(time, thrower, arm, course, way[leg + 1]) {
      :tagged(tag) => return :tagged(Tag { ..tag, distance: 0 })
      :blocked(block) => return :blocked(Block { ..block, distance: 0 })
      :missed | :refused(_) => {}
    }
  }

  :missed
}

// The space in front of all the closed doors that are at the thrower's back or underfoot.
fn History.clearing_for(self, time: Time, arm: Arm) -> Clearing {
  proved require @timeline.can_rewind_to(time)
  claim result == @clearing_then(time, arm) and result.has(arm.start)
  claim never panics

  space = Bounds.around(arm.start, arm.start)
  var clearing = Clearing {}, next: Size = 0
  while @closed_door_near(time, space, u32(arm.radius), next) is some(door) {
    invariant clearing == @clearing_among(time, arm, next) and clearing.has(arm.start)
    decreases @settings.doors.size - next

    proof far_doors_leave_clearing(self, time, arm, next, door)
    next = door + 1
    clearing = clearing.within(arm.clearing_from(@settings.doors[door]))
  }

  proof far_doors_leave_clearing(self, time, arm, next, @settings.doors.size)
  clearing
}

// A door that cuts across the thrower's body, if the ball has no shaft from the feet up to its
// start. Of several, it's the nearest to the side, and then the lowest.
fn History.door_over_feet(self, time: Time, arm: Arm) -> Size? {
  proved require @timeline.can_rewind_to(time), arm.is_short()
  claim if result is some(door) { @cuts_across(time, arm, door) }
  claim every door in 0..@settings.doors.size {
    if @covers_feet(time, arm, door) { result is not none }
  }

  claim never panics

  space = Bounds.around(arm.footing.feet, arm.start)
  reach = u32(2 * arm.radius + arm.footing.rounding.most())
  var closed: u16 = 0, nearest: (Int, Int, Size)? = none, next: Size = 0
  while @closed_door_near(time, space, reach, next) is some(door) {
    invariant closed <= every_shaft
    invariant every done in 0..next {
      if @covers_feet(time, arm, done) { closed == every_shaft and nearest is not none }
    }

    decreases @settings.doors.size - next

    next = door + 1
    box = @settings.doors[door]
    shafts = arm.shafts_closed_by(box)
    closed |= shafts
    if shafts != 0 and arm.footing.is_lower_than(box) {
      found = (arm.footing.gap_to(box), Int(box.low.z), door)
      if found <= (nearest else found) { nearest = found }
    }
  }

  if closed == every_shaft { nearest?.2 } else { none }
}

// The lowest closed door that keeps the ball from getting into the clearing.
fn History.door_at_start(self, time: Time, arm: Arm, clearing: Clearing) -> Size? {
  proved require @timeline.can_rewind_to(time), arm.is_short()
  claim if result is some(door) { @stops_at_start(time, arm, clearing, door) }
  claim every lower in 0..(result else @settings.doors.size) {
    not @stops_at_start(time, arm, clearing, lower)
  }

  claim never panics

  (space, reach) = (arm.room_to_move(clearing), u32(arm.radius + arm.footing.rounding.most()))
  var next: Size = 0
  while @closed_door_near(time, space, reach, next) is some(door) {
    decreases @settings.doors.size - next

    next = door + 1
    if arm.is_stopped_at_start(@settings.doors[door], clearing) { return door }
  }

  none
}

// This is `judge`, but it passes through the boxes at the thrower's back and underfoot.
fn History.judge_leg(
  self,
  time: Time,
  thrower: Size,
  arm: Arm,
  course: Course,
  to: Point,
) -> Verdict {
  proved require @timeline.can_rewind_to(time), course.leads_to(to)
  claim @is_first_on_leg(time, thrower, arm, course, result)
  claim never panics

  proof flight.course_is_steady(course, to)
  block = @first_door(time, course, to)
  last = (block?.distance else course.length + 1) - 1
  if @first_opponent(time, thrower, arm, course, last) is some(tag) { return :tagged(tag) }
  if block is some(found) { :blocked(found) } else { :missed }
}

// The first closed door that the ball touches on its course to that point.
fn History.first_door(self, time: Time, course: Course, to: Point) -> Block? {
  proved require @timeline.can_rewind_to(time), course.leads_to(to)
  claim @is_first_door(time, course, @settings.doors.size, result)
  claim never panics

  (space, radius) = (Bounds.around(course.from, to), @settings.ball_radius)
  prove every door in 0..@settings.doors.size {
    every step: Distance {
      if @hits_door(time, course, door, step) { @is_closed_near(time, door, space, radius) }
    }
  } by {
    hit_door_is_closed_near(self, time, course, to, door, step)
  }

  var first: Block? = none, next: Size = 0
  while @closed_door_near(time, space, u32(radius), next) is some(door) {
    invariant @is_first_door(time, course, next, first)
    decreases @settings.doors.size - next

    next = door + 1
    found = course.flight().first_contact(@settings.doors[door], radius, course.length)
    distance = found else continue
    if distance < (first?.distance else distance + 1) { first = Block { door, distance } }
  }

  first
}

// The first box of an opponent's that the ball meets by step `last`.
simd fn History.first_opponent(
  self,
  time: Time,
  thrower: Size,
  arm: Arm,
  course: Course,
  last: LastStep,
) -> Tag? {
  proved require @timeline.can_rewind_to(time), course.is_steady(), last <= course.length
  claim @is_first_opponent(time, thrower, arm, course, last, @settings.players, result)
  claim never panics

  var first: Tag? = none, next: Size = 0
  while @opponent_near(time, thrower, course, next) is some(player) {
    invariant @is_first_opponent(time, thrower, arm, course, last, next, first)
    decreases @settings.players - next

    next = player + 1
    first = @first_part(time, player, arm, course, (first?.distance else last + 1) - 1) else first
  }

  first
}

// The same, of one player's boxes.
simd fn History.first_part(
  self,
  time: Time,
  player: Size,
  arm: Arm,
  course: Course,
  last: LastStep,
) -> Tag? {
  proved require @timeline.can_rewind_to(time), player < @settings.players, last <= course.length
  claim if result is some(tag) {
    tag.player == player and tag.distance <= last and @is_true_meeting(time, arm, course, tag)
  }

  claim every part: Size {
    every step: Distance {
      if @meets_player(time, arm, course, player, part, step) {
        step >= (result?.distance else last + 1)
      }
    }
  }

  claim never panics

  found = @pose_at(time, player) catch _ { panic("the time was checked") }
  proof pose_is_sound(self, time, player)
  pose = try found
  seen = course.seen_from(pose.position, Int(pose.yaw) / 64)
  var first: Tag? = none
  for part, box in @settings.stances[pose.stance] {
    invariant if first is some(tag) {
      tag.player == player and tag.distance <= last and @is_true_meeting(time, arm, course, tag)
    }

    invariant every done in 0..part {
      every step: Distance {
        if @meets_player(time, arm, course, player, done, step) {
          step >= (first?.distance else last + 1)
        }
      }
    }

    by_step = (first?.distance else last + 1) - 1
    contact_step = seen.first_contact(box, @settings.ball_radius, by_step)
    proof first_hit_on_part(self, time, course, player, pose, part, by_step, contact_step)
    distance = contact_step else continue
    if arm.is_clear_of(box, pose) { continue }
    is_current = @roster.has_stayed_since(time, player)
    first = Tag { player, stance: pose.stance, part, distance, is_current }
  }

  first
}

// The lowest opponent, from `first` on, whom the ball may touch.
simd fn History.opponent_near(
  self,
  time: Time,
  thrower: Size,
  course: Course,
  first: Size,
) -> Size? {
  proved require @timeline.can_rewind_to(time), course.is_steady()
  claim if result is some(player) { first <= player < @settings.players and player != thrower }
  claim every player in first..(result else @settings.players) {
    player == thrower or @is_untouched(time, course, player)
  }

  claim never panics

  slot = @timeline.slot_at(time) catch _ { panic("the time was checked") }
  for group in first / group_size..groups_of(@settings.players) {
    invariant every player in first..group * group_size {
      player == thrower or @is_untouched(time, course, player)
    }

    var candidates = @players_near(slot, group, time, course).without(thrower - group * group_size)
    while candidates.pop() is some(member) {
      invariant every left: Member {
        player = group * group_size + left
        if candidates.has(left) {
          player < @settings.players and player != thrower
        } else {
          player < first or player == thrower or @is_untouched(time, course, player)
        }
      }

      decreases candidates.as_number()

      if group * group_size + member >= first { return group * group_size + member }
    }
  }

  none
}

simd fn History.players_near(self, slot: Size, group: Size, time: Time, course: Course) -> Members {
  proved require @is_slot_at(slot, time), group < groups_of(@settings.players), course.is_steady()
  claim every member: Member {
    player = group * group_size + member
    if result.has(member) {
      player < @settings.players
    } else {
      @is_untouched(time, course, player)
    }
  }

  claim never panics

  first_player = group * group_size
  marked = @whereabouts.near(slot, group, course, course.length)
  prove every member: Member {
    marked.has(member) or @is_untouched(time, course, first_player + member)
  } by {
    hit_players_are_met(self, slot, time, course, first_player + member)
  }

  strip = Strip(course, @whereabouts.lattice, @whereabouts.reach_from_spot(slot))
  spots = @roster.spots_from(slot, first_player)
  proof hit_spots_are_held(
    self,
    slot,
    time,
    course,
    Nearest { distance: course.length },
    strip,
    spots,
    first_player,
  )
  strip.holds(spots, course.length).among(marked)
}

// The lowest door, from `first` on, that was closed at that time and is within reach of the space.
simd fn History.closed_door_near(
  self,
  time: Time,
  space: Bounds,
  reach: u32,
  first: Size,
) -> Size? {
  proved require @timeline.can_rewind_to(time)
  claim if result is some(door) { door >= first and @is_closed_near(time, door, space, reach) }
  claim every door in first..(result else @settings.doors.size) {
    not @is_closed_near(time, door, space, reach)
  }

  claim never panics

  slot = @timeline.slot_at(time) catch _ { panic("the time was checked") }
  patch = @doors.patch(space, reach)
  prove every door in 0..@settings.doors.size {
    if @is_closed_near(time, door, space, reach) { @doors.is_crossed(patch, door) }
  }

  for group in first / group_size..@doors.group_count() {
    invariant every door in first..group * group_size {
      not @is_closed_near(time, door, space, reach)
    }

    var crossed = @doors.crossed_by(patch, group).among(@door_states.closed_in(slot, group))
    while crossed.pop() is some(member) {
      invariant every left: Member {
        door = group * group_size + left
        if crossed.has(left) {
          door < @settings.doors.size and @is_closed_at(time, door)
        } else {
          door < first or not @is_closed_near(time, door, space, reach)
        }
      }

      decreases crossed.as_number()

      door = group * group_size + member
      if door >= first and @settings.doors[door].is_near(space, reach) { return door }
    }
  }

  none
}
