// The terms that the claims in rewind.stet are written in. None of this is compiled.

part of rewind

import ./core/hands

spec fn History.is_good_frame(self, time: Int, players: [Player?], closed: [Bool]) -> Bool {
  (if @now() is some(now) { time > now } else { true })
    and players.size == @settings.players
    and closed.size == @settings.doors.size
    and every entry in players {
      if entry is some(player) { player.pose.stance < @settings.stances.size }
    }
}

// Whether the newest frame has those of the players who are in the arena as they were given, and
// lets just those move smoothly whose generation is the same as before.
spec fn History.has_newest(self, players: [Player?], before: [Player?]) -> Bool {
  @timeline.newest_slot() is some(slot)
    and players.size == @settings.players
    and before.size == players.size
    and every number, given in players {
      entry = in_play(given, @settings.arena)
      @roster.is_stored(slot, number, entry, before[number]) and @roster.newest[number] == entry
    }
}

// Whether a player has been in play with one generation since that time. A law in proved.stet shows
// that this agrees with the frames that were given.
internal spec fn History.has_stayed_since(self, time: Int, player: Int) -> Bool {
  @roster.arrivals.get(player) is some(some(arrival)) and arrival <= time
}

// A player's generation in the newest frame, or none if they aren't in play.
internal spec fn History.generation_of(self, player: Int) -> Int? {
  (try @roster.newest.get(player))?.generation
}

// Whether a frame at `now` has carried on the stay of each player whose generation is the same as
// before, and has begun one for each of the others who are in play.
spec fn History.has_stays_after(self, before: History, now: Int) -> Bool {
  every player in 0..@settings.players {
    every time: Int {
      @has_stayed_since(time, player)
        == (@generation_of(player) is some(generation)
          and (time >= now
            or (before.generation_of(player) == generation
              and before.has_stayed_since(time, player))))
    }
  }
}

spec fn History.has_same_poses(self, other: History, slot: Size) -> Bool {
  every player in 0..@settings.players {
    @roster.entry(slot, player) == other.roster.entry(slot, player)
  }
}

// Whether the door is closed in the last frame at or before that time.
internal spec fn History.is_closed_at(self, time: Int, door: Int) -> Bool {
  @door_states.is_closed(@timeline.slot_of(@timeline.frame_at(time)), door)
}

internal spec fn History.arena(self) -> Bounds { @settings.arena }
internal spec fn History.ball_radius(self) -> Int { @settings.ball_radius }
internal spec fn History.door_spaces(self) -> [Bounds] { @settings.doors }

// Whether the ball touches the space of that door, at that step of its course.
internal spec fn History.reaches_door(self, course: Course, door: Int, step: Int) -> Bool {
  @settings.doors.get(door) is some(box)
    and 0 <= step <= course.length
    and course.flight().touches(box, @settings.ball_radius, step)
}

// Whether the ball touches that door at that step of its course, and the door was closed.
internal spec fn History.hits_door(self, time: Int, course: Course, door: Int, step: Int) -> Bool {
  opaque
  @reaches_door(course, door, step) and @is_closed_at(time, door)
}

// Whether the ball's center is in that door at any point of its course, and the door was closed.
internal spec fn History.enters_door(
  self,
  time: Int,
  course: Course,
  door: Int,
  point: Midstep,
) -> Bool {
  @settings.doors.get(door) is some(box)
    and course.flight().enters(box, point)
    and @is_closed_at(time, door)
}

// Whether the ball was stopped before that step, or else at it, by that door or a lower one.
spec fn Verdict.stops_by_door(self, door: Int, step: Int) -> Bool {
  match self {
    :tagged(tag) => tag.distance < step
    :blocked(block) => block.distance < step or (block.distance == step and block.door <= door)
    :missed | :refused(_) => false
  }
}

// Where a player is at a time: the packed poses of the frames around it, blended. It's what
// `pose_at` returns.
internal spec fn History.pose_then(self, time: Int, player: Int) -> Pose? {
  opaque
  if not (@timeline.can_rewind_to(time) and 0 <= player < @settings.players) { return none }
  instant = @timeline.instant_at(time)
  @roster.quantizer.between(
    @roster.entry(instant.earlier, player),
    @roster.entry(instant.later, player),
    instant.weight,
  )
}

// Whether the ball touches that box of someone in that pose, at that step of its course.
internal spec fn History.hits_pose(self, pose: Pose, course: Course, part: Int, step: Int) -> Bool {
  @settings.stances.get(pose.stance) is some(boxes)
    and boxes.get(part) is some(box)
    and 0 <= step <= course.length
    and course.seen_from(pose.position, Int(pose.yaw) / 64)
      .touches(box, @settings.ball_radius, step)
}

// The same, of a player as they were at that time.
internal spec fn History.hits_player(
  self,
  time: Int,
  course: Course,
  player: Int,
  part: Int,
  step: Int,
) -> Bool {
  opaque
  @pose_then(time, player) is some(pose) and @hits_pose(pose, course, part, step)
}

// Whether the ball's center is in that box of a player at any point of its course.
internal spec fn History.enters_player(
  self,
  time: Int,
  course: Course,
  player: Int,
  part: Int,
  point: Midstep,
) -> Bool {
  @pose_then(time, player) is some(pose)
    and @settings.stances.get(pose.stance) is some(boxes)
    and boxes.get(part) is some(box)
    and course.seen_from(pose.position, Int(pose.yaw) / 64).enters(box, point)
}

// Whether the ball touches the player where the tag says, and none of their earlier boxes there.
spec fn History.is_true_tag(self, time: Int, course: Course, tag: Tag) -> Bool {
  @pose_then(time, tag.player)?.stance == tag.stance
    and @hits_player(time, course, tag.player, tag.part, tag.distance)
    and every earlier in 0..tag.part {
      not @hits_player(time, course, tag.player, earlier, tag.distance)
    }
}

// Whether the ball was stopped before that step, or else at it, by a door, that player or a lower
// one.
spec fn Verdict.stops_by_player(self, player: Int, step: Int) -> Bool {
  match self {
    :tagged(tag) => tag.distance < step or (tag.distance == step and tag.player <= player)
    :blocked(block) => block.distance <= step
    :missed | :refused(_) => false
  }
}

// How a player stands, whose pose that is at that time.
spec fn History.footing_then(self, time: Int, player: Int, pose: Pose) -> Footing {
  require @timeline.can_rewind_to(time)

  instant = @timeline.instant_at(time)
  (earlier, later) = (@roster.entry(instant.earlier, player), @roster.entry(instant.later, player))
  (from, to) = @roster.quantizer.stride(earlier, later, instant.weight)
  Footing(pose.position, from, to, @roster.quantizer.rounding())
}

// The thrower's arm at that time, or none if they weren't in play or their hand is out of reach.
internal spec fn History.arm_then(self, time: Int, throw: HandThrow) -> Arm? {
  pose = try @pose_then(time, throw.thrower)
  footing = @footing_then(time, throw.thrower, pose)
  body = try @settings.stances.get(pose.stance)
  arms.arm_of(throw.hand, pose, body, footing, @settings.ball_radius)
}

// Whether it's what a straight throw got, whose time and thrower weren't refused.
spec fn HandVerdict.is_same_as(self, straight: Verdict) -> Bool {
  match straight {
    :tagged(tag) => self == :tagged(tag)
    :blocked(block) => self == :blocked(block)
    :missed => self == :missed
    :refused(reason) => reason == :too_long and self == :refused(:too_long)
  }
}

// The space in front of every closed door that's at the thrower's back or underfoot.
spec fn History.clearing_then(self, time: Int, arm: Arm) -> Clearing {
  @clearing_among(time, arm, @settings.doors.size)
}

spec fn History.clearing_among(self, time: Int, arm: Arm, doors: Int) -> Clearing {
  if doors <= 0 { return Clearing {} }
  others = @clearing_among(time, arm, doors - 1)
  box = @settings.doors.get(doors - 1) else return others
  if @is_closed_at(time, doors - 1) { others.within(arm.clearing_from(box)) } else { others }
}

// The points that the ball goes through on its way out to the hand. A leg is between two of them.
internal spec fn History.way_then(self, time: Time, arm: Arm) -> [Point; 4] {
  arm.way(@clearing_then(time, arm))
}

// The ball's course along a leg, or none if it has no length.
internal spec fn History.leg_then(self, time: Time, arm: Arm, leg: Int) -> Course? {
  if not 0 <= leg < 3 { return none }
  way = @way_then(time, arm)
  if way[leg] == way[leg + 1] { none } else { Course.between(way[leg], way[leg + 1]) }
}

// Whether a closed door is right over the feet in both frames, and no higher than the ball's start.
internal spec fn History.covers_feet(self, time: Int, arm: Arm, door: Int) -> Bool {
  feet = arm.footing.feet
  @settings.doors.get(door) is some(box)
    and @is_closed_at(time, door)
    and box.low.x < feet.x < box.high.x
    and box.low.y < feet.y < box.high.y
    and max(feet.z, arm.footing.level) < box.low.z <= arm.start.z
}

// Whether a closed door hangs in one of the shafts between the feet and the ball's start.
spec fn History.cuts_across(self, time: Int, arm: Arm, door: Int) -> Bool {
  @settings.doors.get(door) is some(box)
    and @is_closed_at(time, door)
    and arm.footing.is_lower_than(box)
    and arm.shafts_closed_by(box) != 0
}

spec fn History.stops_at_start(self, time: Int, arm: Arm, clearing: Clearing, door: Int) -> Bool {
  @settings.doors.get(door) is some(box)
    and @is_closed_at(time, door)
    and arm.is_stopped_at_start(box, clearing)
}

// Whether the ball touches that box of a player's, and it isn't at the thrower's back or underfoot.
internal spec fn History.meets_player(
  self,
  time: Int,
  arm: Arm,
  course: Course,
  player: Int,
  part: Int,
  step: Int,
) -> Bool {
  @hits_player(time, course, player, part, step)
    and @pose_then(time, player) is some(pose)
    and @settings.stances.get(pose.stance) is some(boxes)
    and boxes.get(part) is some(box)
    and not arm.is_clear_of(box, pose)
}

// Whether the ball meets the player where the tag says, and none of their earlier boxes there.
spec fn History.is_true_meeting(self, time: Int, arm: Arm, course: Course, tag: Tag) -> Bool {
  @pose_then(time, tag.player)?.stance == tag.stance
    and tag.is_current == @has_stayed_since(time, tag.player)
    and @meets_player(time, arm, course, tag.player, tag.part, tag.distance)
    and every earlier in 0..tag.part {
      not @meets_player(time, arm, course, tag.player, earlier, tag.distance)
    }
}

// Whether that's the first closed door or opponent that the ball meets on a leg, with a straight
// throw's ties, or a miss if there's none.
internal spec fn History.is_first_on_leg(
  self,
  time: Int,
  thrower: Int,
  arm: Arm,
  course: Course,
  verdict: Verdict,
) -> Bool {
  opaque
  is_true = match verdict {
    :tagged(tag) => tag.player != thrower and @is_true_meeting(time, arm, course, tag)
    :blocked(block) => @hits_door(time, course, block.door, block.distance)
    :missed => true
    :refused(_) => false
  }

  is_true
    and (every door: Size {
      every step: Distance {
        if @hits_door(time, course, door, step) { verdict.stops_by_door(door, step) }
      }
    })
    and every player: Size {
      every part: Size {
        every step: Distance {
          if player != thrower and @meets_player(time, arm, course, player, part, step) {
            verdict.stops_by_player(player, step)
          }
        }
      }
    }
}

// Whether the ball gets started, and meets nothing on that many legs.
internal spec fn History.is_way_clear(self, time: Time, thrower: Int, arm: Arm, legs: Int) -> Bool {
  require legs <= 3

  way = @way_then(time, arm)
  (every door in 0..@settings.doors.size {
    not @covers_feet(time, arm, door)
      and not @stops_at_start(time, arm, @clearing_then(time, arm), door)
  })
    and way[0].is_within(arm.radius + 1, arm.start)
    and way[3] == arm.hand
    and every leg in 0..legs {
      way[leg] == way[leg + 1]
        or (@leg_then(time, arm, leg) is some(course)
          and @is_first_on_leg(time, thrower, arm, course, :missed))
    }
}

// Whether a hand throw's verdict is that one of a leg's, but after 0 mm.
internal spec fn HandVerdict.is_at_once(self, met: Verdict) -> Bool {
  match met {
    :tagged(tag) => self is :tagged(own) and own == Tag { ..tag, distance: 0 }
    :blocked(block) => self is :blocked(own) and own == Block { ..block, distance: 0 }
    :missed | :refused(_) => false
  }
}

// Whether that's the first thing on that many legs of the way, or a miss if there's nothing.
internal spec fn History.is_first_on_way(
  self,
  time: Time,
  thrower: Int,
  arm: Arm,
  legs: Int,
  verdict: HandVerdict,
) -> Bool {
  require legs <= 3

  if verdict == :missed { return @is_way_clear(time, thrower, arm, legs) }
  (verdict is :blocked(block)
      and block.distance == 0
      and (@cuts_across(time, arm, block.door)
        or @stops_at_start(time, arm, @clearing_then(time, arm), block.door)))
    or any leg in 0..legs {
      @is_way_clear(time, thrower, arm, leg)
        and @leg_then(time, arm, leg) is some(course)
        and any met: Verdict {
          @is_first_on_leg(time, thrower, arm, course, met) and verdict.is_at_once(met)
        }
    }
}

// Whether a lob's flight is cut at that time, which is a whole millisecond after its release or the
// time of a frame.
internal spec fn History.is_cut(self, lob: Lob, time: Int) -> Bool {
  (time - lob.release).floor_mod(1000) == 0 or @timeline.has_frame_at(time)
}

// The first cut after that time, or the lob's end if that comes sooner.
internal spec fn History.stretch_end(self, lob: Lob, time: Int) -> Int {
  next_millisecond = time - (time - lob.release).floor_mod(1000) + 1000
  min(min(next_millisecond, @timeline.time_after(time)), lob.end())
}

// The straight throw between the ends of the stretch that begins at that time.
internal spec fn History.stretch_at(self, lob: Lob, time: Int) -> Throw {
  Throw {
    thrower: lob.thrower,
    from: lob.center_at(time),
    to: lob.center_at(@stretch_end(lob, time)),
  }
}

// Whether a stretch begins at that time, when a lob is followed from `first`.
internal spec fn History.begins_stretch(self, lob: Lob, first: Int, time: Int) -> Bool {
  @now() is some(now)
    and first <= time < min(lob.end(), now)
    and (time == first or @is_cut(lob, time))
}

internal spec fn History.stretch_misses(self, lob: Lob, time: Time) -> Bool {
  opaque
  @judge(time, @stretch_at(lob, time)) == :missed
}

// Whether every stretch that begins before `until` misses.
internal spec fn History.misses_until(self, lob: Lob, first: Int, until: Int) -> Bool {
  every time: Time {
    if time < until and @begins_stretch(lob, first, time) { @stretch_misses(lob, time) }
  }
}

// Whether the stretch that begins at that time touches something, and this is its verdict.
internal spec fn History.stretch_gives(self, lob: Lob, time: Time, verdict: LobVerdict) -> Bool {
  opaque
  throw = @stretch_at(lob, time)
  course = Course.between(throw.from, throw.to) else return false
  match @judge(time, throw) {
    :tagged(tag) => verdict is :tagged(hit)
      and (hit.player, hit.stance, hit.part) == (tag.player, tag.stance, tag.part)
      and hit.is_current == tag.is_current
      and course.is_at(tag.distance, hit.point)
    :blocked(block) => verdict is :blocked(hit)
      and hit.door == block.door
      and course.is_at(block.distance, hit.point)
    :missed | :refused(_) => false
  }
}

// When the stretch that tagged or was blocked began.
internal spec fn LobVerdict.touch_time(self) -> Time? {
  match self {
    :tagged(tag) => tag.time
    :blocked(block) => block.time
    :missed | :still_flying(_) | :refused(_) => none
  }
}

// Whether that's the verdict of the first stretch that doesn't miss.
internal spec fn History.is_first_touch(self, lob: Lob, first: Int, verdict: LobVerdict) -> Bool {
  verdict.touch_time() is some(time)
    and @begins_stretch(lob, first, time)
    and @misses_until(lob, first, time)
    and @stretch_gives(lob, time, verdict)
}

// Whether a lob is judged from that time, and not refused.
internal spec fn History.can_follow(self, lob: Lob, time: Int) -> Bool {
  @timeline.can_rewind_to(time)
    and 0 <= lob.thrower < @settings.players
    and lob.is_within_limits()
    and lob.release <= time < lob.end()
}

// Whether two verdicts are the same, but for whether a tag is current.
internal spec fn LobVerdict.ends_as(self, other: LobVerdict) -> Bool {
  if self is :tagged(tag) and other is :tagged(other_tag) {
    LobTag { ..tag, is_current: other_tag.is_current } == other_tag
  } else {
    self == other
  }
}
