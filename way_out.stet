// Finds what a hand throw's ball meets on its way from the thrower out to the hand. A throw that
// simply began at the hand could start on the far side of a door, or of an opponent.
//
// 1. The start is in the body, over the feet, as near to the hand's height as the body goes.
//    `arms.arm_of` places it.
// 2. The shafts tie the start to the feet, since the body itself may reach through a shelf or a
//    ceiling. There are nine round the feet, each as wide as the ball. If doors close them all, and
//    one of those is above the feet, it blocks. That's `door_over_feet`.
// 3. The clearing is the space in front of the doors that the ball starts against, at the thrower's
//    back or underfoot. They mustn't cost a tag, so the ball first moves clear of them. Any other
//    door that it touches as it does so blocks. That's `clearing_for` and `door_at_start`.
// 4. The legs go straight up or down to the hand's height, and then level toward the hand, both in
//    the clearing. If the ball doesn't fit in that at the hand, a third leg leaves it. Each is
//    searched as a straight throw is, by `first_touch`.
//
// The first thing that's met decides. The geometry is in core/arms.stet, which takes the shafts and
// what's underfoot from core/footing.stet, and what's at the back from core/passages.stet.

part of rewind

// Follows the way to the end of the leg `last`. Returns none if nothing is on it.
simd fn History.judge_way_out(
  self,
  time: Time,
  thrower: Size,
  arm: Arm,
  last: Leg,
) -> HandVerdict? {
  proved require @timeline.can_rewind_to(time), arm.is_short()
  claim if result is some(met) {
    @is_first_on_way(time, thrower, arm, last, met)
  } else {
    @is_way_clear(time, thrower, arm, last)
  }

  claim never panics

  slot = @timeline.slot_at(time) catch _ { panic("the time was checked") }
  clearing = @clearing_for(slot, time, arm)
  at_start = @door_over_feet(slot, time, arm) else @door_at_start(slot, time, arm, clearing)
  if at_start is some(door) { return :blocked(Block { door, distance: 0 }) }

  // From here on no door is let off, or the ball could squeeze between one at the thrower's back
  // and another.
  way = arm.way(clearing)
  for done, leg in Leg.all {
    invariant every earlier: Leg {
      if Int(earlier) < done { @is_leg_clear(time, thrower, arm, earlier) }
    }

    if Int(leg) > Int(last) { break }
    (from, to) = way.ends_of(leg)
    if from == to { continue }
    match @first_touch(slot, time, Throw { thrower, from, to }, arm) {
      :tagged(tag) => return :tagged(Tag { ..tag, distance: 0 })
      :blocked(block) => return :blocked(Block { ..block, distance: 0 })
      :missed => {}
      :refused(_) => panic("an arm is short")
    }
  }

  none
}

// The space in front of all the closed doors that are at the thrower's back or underfoot.
fn History.clearing_for(self, slot: Size, time: Time, arm: Arm) -> Clearing {
  proved require @is_slot_at(slot, time)
  claim result == @clearing_then(time, arm) and result.has(arm.start)
  claim never panics

  space = Bounds.around(arm.start, arm.start)
  var clearing = Clearing {}, next: Size = 0
  while @closed_door_near(slot, space, u32(arm.radius), next) is some(door) {
    invariant clearing == @clearing_among(time, arm, next) and clearing.has(arm.start)
    decreases @settings.doors.size - next

    proof far_doors_leave_clearing(self, slot, time, arm, next, door)
    next = door + 1
    clearing = clearing.within(arm.clearing_from(@settings.doors[door]))
  }

  proof far_doors_leave_clearing(self, slot, time, arm, next, @settings.doors.size)
  clearing
}

// A door that cuts across the thrower's body, if the ball has no shaft from the feet up to its
// start. Of several, it's the nearest to the side, and then the lowest.
fn History.door_over_feet(self, slot: Size, time: Time, arm: Arm) -> Size? {
  proved require @is_slot_at(slot, time), arm.is_short()
  claim if result is some(door) { @cuts_across(time, arm, door) }
  claim every door in 0..@settings.doors.size {
    if @covers_feet(time, arm, door) { result is not none }
  }

  claim never panics

  space = Bounds.around(arm.footing.feet, arm.start)
  reach = u32(2 * arm.radius + arm.footing.rounding.most())
  var closed: u16 = 0, nearest: (Int, Int, Size)? = none, next: Size = 0
  while @closed_door_near(slot, space, reach, next) is some(door) {
    invariant closed <= every_shaft
    invariant every done in 0..next {
      if @covers_feet(time, arm, done) { closed == every_shaft and nearest is not none }
    }

    decreases @settings.doors.size - next

    next = door + 1
    box = @settings.doors[door]
    shafts = arm.shafts_closed_by(box)
    closed |= shafts
    if shafts != 0 and arm.footing.is_lower_than(box) {
      found = (arm.footing.gap_to(box), Int(box.low.z), door)
      if found <= (nearest else found) { nearest = found }
    }
  }

  if closed == every_shaft { nearest?.2 } else { none }
}

// The lowest closed door that keeps the ball from getting into the clearing.
fn History.door_at_start(self, slot: Size, time: Time, arm: Arm, clearing: Clearing) -> Size? {
  proved require @is_slot_at(slot, time), arm.is_short()
  claim if result is some(door) { @stops_at_start(time, arm, clearing, door) }
  claim every lower in 0..(result else @settings.doors.size) {
    not @stops_at_start(time, arm, clearing, lower)
  }

  claim never panics

  (space, reach) = (arm.room_to_move(clearing), u32(arm.radius + arm.footing.rounding.most()))
  var next: Size = 0
  while @closed_door_near(slot, space, reach, next) is some(door) {
    decreases @settings.doors.size - next

    next = door + 1
    if arm.is_stopped_at_start(@settings.doors[door], clearing) { return door }
  }

  none
}
