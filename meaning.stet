// The terms that the claims in rewind.stet are written in, and a lemma for them. None of this is
// compiled.

part of rewind

// Whether the newest frame has those players, and lets just those move smoothly whose generation
// is the same as before.
spec fn History.has_newest(self, players: [Player?], before: [Int?]) -> Bool {
  @timeline.newest_slot() is some(slot)
    and players.size == @settings.players
    and every number in 0..players.size {
      @is_stored(slot, number, players[number], before[number])
    }
}

spec fn History.is_stored(self, slot: Size, number: Size, entry: Player?, before: Int?) -> Bool {
  packed = @packed(slot, number)
  @generations[number] == entry?.generation
    and packed.is_present() == (entry is not none)
    and packed.is_continuous() == (entry is some(player) and before == player.generation)
}

spec fn History.has_same_poses(self, other: History, slot: Size) -> Bool {
  every player in 0..@settings.players { @packed(slot, player) == other.packed(slot, player) }
}

spec fn History.can_rewind_to(self, time: Int) -> Bool {
  @now() is some(now)
    and now - @timeline.rewind_limit <= time <= now
    and time >= @timeline.time_of(0)
}

spec fn History.is_closed_in(self, slot: Int, door: Int) -> Bool {
  has_bit(@closed.get(slot * groups_of(@settings.doors.size) + door / 64) else 0, door % 64)
}

// Whether the door is closed in the last frame at or before that time.
spec fn History.is_closed_at(self, time: Int, door: Int) -> Bool {
  any frame in 0..@timeline.count {
    @timeline.is_last_by(frame, time) and @is_closed_in(@timeline.slot_of(frame), door)
  }
}

spec fn History.touches_door(self, path: Flight, door: Int, step: Int) -> Bool {
  @settings.doors.get(door) is some(space) and path.touches(space, @settings.ball_radius, step)
}

// Whether the ball was blocked by that step, or tagged someone before it.
spec fn Verdict.stops_by(self, step: Int) -> Bool {
  (self is :tagged(tag) and tag.distance < step)
    or (self is :blocked(block) and block.distance <= step)
}

// Whether the door lets the ball fly as far as `last`.
spec fn History.is_clear_of(self, slot: Int, path: Flight, door: Int, last: Int) -> Bool {
  not @is_closed_in(slot, door) or every step in 0..=last { not @touches_door(path, door, step) }
}

// Whether a block that was found is by a closed door that the ball touches.
spec fn History.is_real(self, found: Block?, slot: Int, path: Flight) -> Bool {
  if found is some(block) {
    block.distance <= path.length
      and @is_closed_in(slot, block.door)
      and @touches_door(path, block.door, block.distance)
  }
}

proof fn touched_door_is_met(history: History, door: Size, path: Flight, route: Route) {
  require door < history.settings.doors.size, history.grid.is_route_of(route, path)

  spec marks = history.door_masks[door / 64]
  claim every step in 0..=path.length {
    if history.touches_door(path, door, step) { marks.meets(door % 64, route, occupancy.pieces) }
  } by {
    if history.touches_door(path, door, step) {
      occupancy.touched_box_is_met(
        history.grid,
        marks,
        door % 64,
        history.settings.doors[door],
        history.settings.ball_radius,
        path,
        route,
        step,
      )
    }
  }
}
