// The terms that the claims in rewind.stet are written in. None of this is compiled.

part of rewind

spec fn History.is_good_frame(self, time: Int, players: [Player?], closed: [Bool]) -> Bool {
  (if @now() is some(now) { time > now } else { true })
    and players.size == @settings.players
    and closed.size == @settings.doors.size
    and every entry in players {
      if entry is some(player) {
        @settings.arena.has(player.pose.position) and player.pose.stance < @settings.stances.size
      }
    }
}

// Whether the newest frame has those players as they were given, and lets just those move smoothly
// whose generation is the same as before.
spec fn History.has_newest(self, players: [Player?], before: [Int?]) -> Bool {
  @timeline.newest_slot() is some(slot)
    and players.size == @settings.players
    and before.size == players.size
    and every number, entry in players {
      @roster.is_stored(slot, number, entry, before[number])
        and @roster.generations[number] == entry?.generation
    }
}

spec fn History.has_same_poses(self, other: History, slot: Size) -> Bool {
  every player in 0..@settings.players {
    @roster.entry(slot, player) == other.roster.entry(slot, player)
  }
}

// Whether the door is closed in the last frame at or before that time.
spec fn History.is_closed_at(self, time: Int, door: Int) -> Bool {
  @door_states.is_closed(@timeline.slot_of(@timeline.frame_at(time)), door)
}

// Whether the ball touches that door at that step of its course, and the door was closed.
spec fn History.hits_door(self, time: Int, course: Course, door: Int, step: Int) -> Bool {
  opaque
  @settings.doors.get(door) is some(box)
    and @is_closed_at(time, door)
    and 0 <= step <= course.length
    and course.flight().touches(box, @settings.ball_radius, step)
}

// Whether the ball was stopped before that step, or else at it, by that door or a lower one.
spec fn Verdict.stops_by_door(self, door: Int, step: Int) -> Bool {
  match self {
    :tagged(tag) => tag.distance < step
    :blocked(block) => block.distance < step or (block.distance == step and block.door <= door)
    :missed | :refused(_) => false
  }
}
