// The terms that the claims in rewind.stet are written in. None of this is compiled.

part of rewind

// Whether the newest frame has those players, and lets just those move smoothly whose generation
// is the same as before.
spec fn History.has_newest(self, players: [Player?], before: [Int?]) -> Bool {
  @timeline.newest_slot() is some(slot)
    and players.size == @settings.players
    and every number in 0..players.size {
      @is_stored(slot, number, players[number], before[number])
    }
}

spec fn History.is_stored(self, slot: Size, number: Size, entry: Player?, before: Int?) -> Bool {
  packed = @packed(slot, number)
  @generations[number] == entry?.generation
    and packed.is_present() == (entry is not none)
    and packed.is_continuous() == (entry is some(player) and before == player.generation)
}

spec fn History.has_same_poses(self, other: History, slot: Size) -> Bool {
  every player in 0..@settings.players { @packed(slot, player) == other.packed(slot, player) }
}

spec fn History.can_rewind_to(self, time: Int) -> Bool {
  @now() is some(now)
    and now - @timeline.rewind_limit <= time <= now
    and time >= @timeline.time_of(0)
}

spec fn History.is_closed_in(self, slot: Int, door: Int) -> Bool {
  (@closed.get(slot * groups_of(@settings.doors.size) + door / group_size) else members.nobody).has(
    door % group_size
  )
}

// Whether the door is closed in the last frame at or before that time.
spec fn History.is_closed_at(self, time: Int, door: Int) -> Bool {
  any frame in 0..@timeline.count {
    @timeline.is_last_by(frame, time) and @is_closed_in(@timeline.slot_of(frame), door)
  }
}

spec fn History.touches_door(self, path: Flight, door: Int, step: Int) -> Bool {
  @settings.doors.get(door) is some(space) and path.touches(space, @settings.ball_radius, step)
}

// Whether the ball was blocked by that step, or tagged someone before it.
spec fn Verdict.stops_by(self, step: Int) -> Bool {
  (self is :tagged(tag) and tag.distance < step)
    or (self is :blocked(block) and block.distance <= step)
}
