// The terms that the claims in rewind.stet are written in, for frames and straight throws. The
// other files here build on them. None of this is compiled.

part of rewind

spec fn History.is_good_frame(self, time: Int, players: [Player?], closed: [Bool]) -> Bool {
  (if @now() is some(now) { time > now } else { true })
    and players.size == @settings.players
    and closed.size == @settings.doors.size
    and every entry in players {
      if entry is some(player) { player.pose.stance < @settings.stances.size }
    }
}

// Whether the newest frame has those of the players who are in the arena as they were given, and
// lets just those move smoothly whose generation is the same as before.
spec fn History.has_newest(self, players: [Player?], before: [Player?]) -> Bool {
  @timeline.newest_slot() is some(slot)
    and players.size == @settings.players
    and before.size == players.size
    and every number, given in players {
      entry = in_play(given, @settings.arena)
      @roster.is_stored(slot, number, entry, before[number]) and @roster.newest[number] == entry
    }
}

// Whether a player has been in play with one generation since that time. A law in proved.stet shows
// that this agrees with the frames that were given.
internal spec fn History.has_stayed_since(self, time: Int, player: Int) -> Bool {
  @roster.arrivals.get(player) is some(some(arrival)) and arrival <= time
}

// A player's generation in the newest frame, or none if they aren't in play.
internal spec fn History.generation_of(self, player: Int) -> Int? {
  (try @roster.newest.get(player))?.generation
}

// Whether a frame at `now` has carried on the stay of each player whose generation is the same as
// before, and has begun one for each of the others who are in play.
spec fn History.has_stays_after(self, before: History, now: Int) -> Bool {
  every player in 0..@settings.players {
    every time: Int {
      @has_stayed_since(time, player)
        == (@generation_of(player) is some(generation)
          and (time >= now
            or (before.generation_of(player) == generation
              and before.has_stayed_since(time, player))))
    }
  }
}

spec fn History.has_same_poses(self, other: History, slot: Size) -> Bool {
  every player in 0..@settings.players {
    @roster.entry(slot, player) == other.roster.entry(slot, player)
  }
}

// Whether the door is closed in the last frame at or before that time.
internal spec fn History.is_closed_at(self, time: Int, door: Int) -> Bool {
  @door_states.is_closed(@timeline.slot_of(@timeline.frame_at(time)), door)
}

internal spec fn History.arena(self) -> Bounds { @settings.arena }
internal spec fn History.ball_radius(self) -> Int { @settings.ball_radius }
internal spec fn History.door_spaces(self) -> [Bounds] { @settings.doors }

// Whether the ball touches the space of that door, at that step of its course.
internal spec fn History.reaches_door(self, course: Course, door: Int, step: Int) -> Bool {
  @settings.doors.get(door) is some(box)
    and 0 <= step <= course.length
    and course.flight().touches(box, @settings.ball_radius, step)
}

// Whether the ball touches that door at that step of its course, and the door was closed.
internal spec fn History.hits_door(self, time: Int, course: Course, door: Int, step: Int) -> Bool {
  opaque
  @reaches_door(course, door, step) and @is_closed_at(time, door)
}

// Whether the ball's center is in that door at any point of its course, and the door was closed.
internal spec fn History.enters_door(
  self,
  time: Int,
  course: Course,
  door: Int,
  point: Midstep,
) -> Bool {
  @settings.doors.get(door) is some(box)
    and course.flight().enters(box, point)
    and @is_closed_at(time, door)
}

// Whether the ball was stopped before that step, or else at it, by that door or a lower one.
spec fn Verdict.stops_by_door(self, door: Int, step: Int) -> Bool {
  match self {
    :tagged(tag) => tag.distance < step
    :blocked(block) => block.distance < step or (block.distance == step and block.door <= door)
    :missed | :refused(_) => false
  }
}

// Where a player is at a time: the packed poses of the frames around it, blended. It's what
// `pose_at` returns.
internal spec fn History.pose_then(self, time: Int, player: Int) -> Pose? {
  opaque
  if not (@timeline.can_rewind_to(time) and 0 <= player < @settings.players) { return none }
  instant = @timeline.instant_at(time)
  @roster.quantizer.between(
    @roster.entry(instant.earlier, player),
    @roster.entry(instant.later, player),
    instant.weight,
  )
}

// Whether the ball touches that box of someone in that pose, at that step of its course.
internal spec fn History.hits_pose(self, pose: Pose, course: Course, part: Int, step: Int) -> Bool {
  @settings.stances.get(pose.stance) is some(boxes)
    and boxes.get(part) is some(box)
    and 0 <= step <= course.length
    and course.seen_from(pose.position, Int(pose.yaw) / 64)
      .touches(box, @settings.ball_radius, step)
}

// The same, of a player as they were at that time.
internal spec fn History.hits_player(
  self,
  time: Int,
  course: Course,
  player: Int,
  part: Int,
  step: Int,
) -> Bool {
  opaque
  @pose_then(time, player) is some(pose) and @hits_pose(pose, course, part, step)
}

// Whether the ball's center is in that box of a player at any point of its course.
internal spec fn History.enters_player(
  self,
  time: Int,
  course: Course,
  player: Int,
  part: Int,
  point: Midstep,
) -> Bool {
  @pose_then(time, player) is some(pose)
    and @settings.stances.get(pose.stance) is some(boxes)
    and boxes.get(part) is some(box)
    and course.seen_from(pose.position, Int(pose.yaw) / 64).enters(box, point)
}

// Whether the ball touches the player where the tag says, and none of their earlier boxes there.
spec fn History.is_true_tag(self, time: Int, course: Course, tag: Tag) -> Bool {
  @pose_then(time, tag.player)?.stance == tag.stance
    and @hits_player(time, course, tag.player, tag.part, tag.distance)
    and every earlier in 0..tag.part {
      not @hits_player(time, course, tag.player, earlier, tag.distance)
    }
}

// Whether the ball was stopped before that step, or else at it, by a door, that player or a lower
// one.
spec fn Verdict.stops_by_player(self, player: Int, step: Int) -> Bool {
  match self {
    :tagged(tag) => tag.distance < step or (tag.distance == step and tag.player <= player)
    :blocked(block) => block.distance <= step
    :missed | :refused(_) => false
  }
}
