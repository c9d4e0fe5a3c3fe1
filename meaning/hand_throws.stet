// The terms that the claims about hand throws are written in. `first_touch` borrows a few,
// since it searches a hand throw's legs too. None of this is compiled.

part of rewind

// How a player stands, whose pose that is at that time.
spec fn History.footing_then(self, time: Int, player: Int, pose: Pose) -> Footing {
  require @timeline.can_rewind_to(time)

  instant = @timeline.instant_at(time)
  (earlier, later) = (@roster.entry(instant.earlier, player), @roster.entry(instant.later, player))
  (from, to) = @roster.quantizer.stride(earlier, later, instant.weight)
  Footing(pose.position, from, to, @roster.quantizer.rounding())
}

// The thrower's arm at that time, or none if they weren't in play or their hand is out of reach.
internal spec fn History.arm_then(self, time: Int, throw: HandThrow) -> Arm? {
  pose = try @pose_then(time, throw.thrower)
  footing = @footing_then(time, throw.thrower, pose)
  body = try @settings.stances.get(pose.stance)
  arms.arm_of(throw.hand, pose, body, footing, @settings.ball_radius)
}

// Whether it's what a straight throw got, whose time and thrower weren't refused.
spec fn HandVerdict.is_same_as(self, straight: Verdict) -> Bool {
  match straight {
    :tagged(tag) => self == :tagged(tag)
    :blocked(block) => self == :blocked(block)
    :missed => self == :missed
    :refused(reason) => reason == :too_long and self == :refused(:too_long)
  }
}

// The space in front of every closed door that's at the thrower's back or underfoot.
spec fn History.clearing_then(self, time: Int, arm: Arm) -> Clearing {
  @clearing_among(time, arm, @settings.doors.size)
}

spec fn History.clearing_among(self, time: Int, arm: Arm, doors: Int) -> Clearing {
  if doors <= 0 { return Clearing {} }
  others = @clearing_among(time, arm, doors - 1)
  box = @settings.doors.get(doors - 1) else return others
  if @is_closed_at(time, doors - 1) { others.within(arm.clearing_from(box)) } else { others }
}

// The points that the ball goes through on its way out to the hand.
internal spec fn History.way_then(self, time: Time, arm: Arm) -> Way {
  arm.way(@clearing_then(time, arm))
}

// Whether the legs lead from beside the ball's start to the hand, with no gap between them.
spec fn joins_start_to_hand(way: Way, arm: Arm) -> Bool {
  (first, second, third) =
    (way.ends_of(:up_or_down), way.ends_of(:level), way.ends_of(:out_of_clearing))
  first.0.is_within(arm.radius + 1, arm.start)
    and first.1 == second.0
    and second.1 == third.0
    and third.1 == arm.hand
}

spec fn is_before(leg: Leg, other: Leg) -> Bool { Int(leg) < Int(other) }

// The ball's course along a leg, or none if it has no length.
internal spec fn History.leg_then(self, time: Time, arm: Arm, leg: Leg) -> Course? {
  (from, to) = @way_then(time, arm).ends_of(leg)
  if from == to { none } else { Course.between(from, to) }
}

// Whether a closed door is right over the feet in both frames, and no higher than the ball's start.
internal spec fn History.covers_feet(self, time: Int, arm: Arm, door: Int) -> Bool {
  feet = arm.footing.feet
  @settings.doors.get(door) is some(box)
    and @is_closed_at(time, door)
    and box.low.x < feet.x < box.high.x
    and box.low.y < feet.y < box.high.y
    and max(feet.z, arm.footing.level) < box.low.z <= arm.start.z
}

// Whether a closed door hangs in one of the shafts between the feet and the ball's start.
spec fn History.cuts_across(self, time: Int, arm: Arm, door: Int) -> Bool {
  @settings.doors.get(door) is some(box)
    and @is_closed_at(time, door)
    and arm.footing.is_lower_than(box)
    and arm.shafts_closed_by(box) != 0
}

spec fn History.stops_at_start(self, time: Int, arm: Arm, clearing: Clearing, door: Int) -> Bool {
  @settings.doors.get(door) is some(box)
    and @is_closed_at(time, door)
    and arm.is_stopped_at_start(box, clearing)
}

// Whether the ball is on its way out along an arm, and that box of a player's is at the thrower's
// back or underfoot.
internal spec fn History.is_passed(self, time: Int, arm: Arm?, player: Int, part: Int) -> Bool {
  opaque
  arm is some(own)
    and @pose_then(time, player) is some(pose)
    and @settings.stances.get(pose.stance) is some(boxes)
    and boxes.get(part) is some(box)
    and own.is_clear_of(box, pose)
}

// Whether the ball touches that box of a player's, and doesn't just pass through it.
internal spec fn History.meets_player(
  self,
  time: Int,
  arm: Arm?,
  course: Course,
  player: Int,
  part: Int,
  step: Int,
) -> Bool {
  @hits_player(time, course, player, part, step) and not @is_passed(time, arm, player, part)
}

// Whether the ball meets the player where the tag says, and none of their earlier boxes there.
spec fn History.is_true_meeting(self, time: Int, arm: Arm?, course: Course, tag: Tag) -> Bool {
  @pose_then(time, tag.player)?.stance == tag.stance
    and tag.is_current == @has_stayed_since(time, tag.player)
    and @meets_player(time, arm, course, tag.player, tag.part, tag.distance)
    and every earlier in 0..tag.part {
      not @meets_player(time, arm, course, tag.player, earlier, tag.distance)
    }
}

// Whether that's the first closed door or opponent that the ball meets on its course, with a
// straight throw's ties, or a miss if there's none.
internal spec fn History.is_first_on_course(
  self,
  time: Int,
  thrower: Int,
  arm: Arm?,
  course: Course,
  verdict: Verdict,
) -> Bool {
  opaque
  is_true = match verdict {
    :tagged(tag) => tag.player != thrower and @is_true_meeting(time, arm, course, tag)
    :blocked(block) => @hits_door(time, course, block.door, block.distance)
    :missed => true
    :refused(_) => false
  }

  is_true
    and (every door: Size {
      every step: Distance {
        if @hits_door(time, course, door, step) { verdict.stops_by_door(door, step) }
      }
    })
    and every player: Size {
      every part: Size {
        every step: Distance {
          if player != thrower and @meets_player(time, arm, course, player, part, step) {
            verdict.stops_by_player(player, step)
          }
        }
      }
    }
}

// Whether the ball meets nothing on that leg.
spec fn History.is_leg_clear(self, time: Time, thrower: Int, arm: Arm, leg: Leg) -> Bool {
  (from, to) = @way_then(time, arm).ends_of(leg)
  from == to
    or (@leg_then(time, arm, leg) is some(course)
      and @is_first_on_course(time, thrower, arm, course, :missed))
}

// Whether the ball gets started, and meets nothing before that leg.
spec fn History.gets_to_leg(self, time: Time, thrower: Int, arm: Arm, leg: Leg) -> Bool {
  (every door in 0..@settings.doors.size {
    not @covers_feet(time, arm, door)
      and not @stops_at_start(time, arm, @clearing_then(time, arm), door)
  })
    and joins_start_to_hand(@way_then(time, arm), arm)
    and every earlier: Leg {
      if is_before(earlier, leg) { @is_leg_clear(time, thrower, arm, earlier) }
    }
}

// Whether the ball gets started, and meets nothing up to the end of the leg `last`.
internal spec fn History.is_way_clear(self, time: Time, thrower: Int, arm: Arm, last: Leg) -> Bool {
  @gets_to_leg(time, thrower, arm, last) and @is_leg_clear(time, thrower, arm, last)
}

// Whether a hand throw's verdict is that one of a leg's, but after 0 mm.
internal spec fn HandVerdict.is_at_once(self, met: Verdict) -> Bool {
  match met {
    :tagged(tag) => self is :tagged(own) and own == Tag { ..tag, distance: 0 }
    :blocked(block) => self is :blocked(own) and own == Block { ..block, distance: 0 }
    :missed | :refused(_) => false
  }
}

// Whether that's the first thing on the way, up to the end of the leg `last`.
internal spec fn History.is_first_on_way(
  self,
  time: Time,
  thrower: Int,
  arm: Arm,
  last: Leg,
  verdict: HandVerdict,
) -> Bool {
  (verdict is :blocked(block)
      and block.distance == 0
      and (@cuts_across(time, arm, block.door)
        or @stops_at_start(time, arm, @clearing_then(time, arm), block.door)))
    or any leg: Leg {
      not is_before(last, leg)
        and @gets_to_leg(time, thrower, arm, leg)
        and @leg_then(time, arm, leg) is some(course)
        and any met: Verdict {
          @is_first_on_course(time, thrower, arm, course, met) and verdict.is_at_once(met)
        }
    }
}

// Whether the ball touches that door's space nowhere on that leg of its way out.
internal spec fn History.misses_door(self, time: Time, arm: Arm, door: Int, leg: Leg) -> Bool {
  if @leg_then(time, arm, leg) is some(course) {
    every step in 0..=course.length { not @reaches_door(course, door, step) }
  }
}

// Whether the ball gets to the hand, and on as far as the verdict says, without touching the door.
internal spec fn History.flies_clear(
  self,
  time: Time,
  throw: HandThrow,
  arm: Arm,
  door: Int,
  verdict: HandVerdict,
) -> Bool {
  course = Course.between(arm.hand, throw.target) else return false
  last = match verdict {
    :tagged(tag) => tag.distance
    :blocked(block) => block.distance - 1
    :missed | :refused(_) => course.length
  }

  (every leg: Leg { @misses_door(time, arm, door, leg) })
    and every step in 0..=last { not @reaches_door(course, door, step) }
}

// Whether the verdict tags someone whom the ball touches on the way out, before it touches the
// door.
internal spec fn History.tags_first(
  self,
  time: Time,
  arm: Arm,
  door: Int,
  verdict: HandVerdict,
) -> Bool {
  verdict is :tagged(tag) and any leg: Leg {
    (every earlier: Leg {
      if is_before(earlier, leg) { @misses_door(time, arm, door, earlier) }
    })
      and @leg_then(time, arm, leg) is some(course)
      and any touch in 0..=course.length {
        @hits_player(time, course, tag.player, tag.part, touch)
          and every step in 0..=touch { not @reaches_door(course, door, step) }
      }
  }
}
