// Why the masks keep up with the frames as the ring goes round, and what a new frame makes of the
// moments before it.

part of rewind

// Whether a packed pose is one that a good frame could have.
spec fn is_sound(packed: Packed, quantizer: Quantizer, stances: Int) -> Bool {
  if packed.is_present() { quantizer.has(packed.spot) and packed.stance() < stances }
}

// Whether a player of one slot is found all the way to the next.
spec fn is_followed(places: Whereabouts, ring: Roster, slot: Int, next: Int, player: Int) -> Bool {
  packed = ring.entry(slot, player)
  not packed.is_present()
    or places.follows(slot, player, packed.spot, packed.heads_for(ring.entry(next, player)))
}

spec fn is_up_to_date(places: Whereabouts, ring: Roster, newest: Int) -> Bool {
  places.is_at(newest) and every player in 0..ring.players {
    packed = ring.entry(newest, player)
    if packed.is_present() { places.is_ready_for(newest, player, packed.spot) }
  }
}

spec fn is_frame_tracked(
  places: Whereabouts,
  times: Timeline,
  ring: Roster,
  stances: Int,
  frame: Int,
) -> Bool {
  opaque

  require 0 <= frame < times.count

  (slot, next) = (times.slot_of(frame), times.slot_of(min(frame + 1, times.count - 1)))
  every player in 0..ring.players {
    is_sound(ring.entry(slot, player), ring.quantizer, stances)
      and is_followed(places, ring, slot, next, player)
  }
}

spec fn is_tracked(places: Whereabouts, times: Timeline, ring: Roster, stances: Int) -> Bool {
  opaque
  newest = times.newest_slot() else return places.is_new()
  is_up_to_date(places, ring, newest)
    and every frame in 0..times.count { is_frame_tracked(places, times, ring, stances, frame) }
}

proof fn stored_frame_is_sound(
  ring: Roster,
  slot: Int,
  players: [Player?],
  before: [Player?],
  stances: Int,
) {
  require players.size == ring.players, before.size == ring.players
  require every number, entry in players {
    ring.is_stored(slot, number, in_play(entry, ring.quantizer.arena()), before[number])
  }

  require every entry in players {
    if entry is some(player) { player.pose.stance < stances }
  }

  claim every number in 0..ring.players {
    is_sound(ring.entry(slot, number), ring.quantizer, stances)
  }
}

// Whether a ring of poses has just had that slot stored.
spec fn History.has_next_poses(self, ring: Roster, slot: Int) -> Bool {
  ring.quantizer == @roster.quantizer
    and ring.players == @roster.players
    and ring.slots == @roster.slots
    and slot == @timeline.slot_of(@timeline.count)
    and (every player in 0..ring.players {
      is_sound(ring.entry(slot, player), ring.quantizer, @settings.stances.size)
    })
    and every other in 0..ring.slots {
      other == slot or every player in 0..ring.players {
        ring.entry(other, player) == @roster.entry(other, player)
      }
    }
}

proof fn ready_for_frame(history: History, ring: Roster, slot: Int) {
  spec (places, times, stances) =
    (history.whereabouts, history.timeline, history.settings.stances.size)

  require history.has_next_poses(ring, slot)

  claim if times.newest_slot() is some(newest) {
    newest != slot
      and slot == (if newest + 1 < ring.slots { newest + 1 } else { 0 })
      and is_up_to_date(places, ring, newest)
      and every player in 0..ring.players {
        is_sound(ring.entry(newest, player), ring.quantizer, stances)
      }
  } else {
    places.is_new()
  }

  if times.count > 0 {
    unfold is_frame_tracked(places, times, history.roster, stances, times.count - 1)
  }
}

// Whether the times and the masks have just taken in a frame at that slot.
spec fn History.has_next_masks(
  self,
  places: Whereabouts,
  times: Timeline,
  ring: Roster,
  slot: Int,
) -> Bool {
  previous = @timeline.newest_slot() else slot
  times.capacity() == @timeline.capacity()
    and times.count == min(@timeline.count + 1, times.capacity())
    and times.newest_slot() == slot
    and (every frame in 0..times.count - 1 {
      times.slot_of(frame) == @timeline.slot_of(frame + @timeline.count + 1 - times.count)
    })
    and is_up_to_date(places, ring, slot)
    and (previous == slot
      or every player in 0..ring.players { is_followed(places, ring, previous, slot, player) })
    and every other in 0..ring.slots {
      every player in 0..ring.players {
        every from: Spot {
          every to: Spot {
            if other != previous
                and other != slot
                and @whereabouts.follows(other, player, from, to) {
              places.follows(other, player, from, to)
            }
          }
        }
      }
    }
}

proof fn frame_stays_tracked(
  history: History,
  places: Whereabouts,
  times: Timeline,
  ring: Roster,
  slot: Int,
  frame: Int,
) {
  spec stances = history.settings.stances.size

  require history.has_next_poses(ring, slot), history.has_next_masks(places, times, ring, slot)
  require 0 <= frame < times.count

  claim is_frame_tracked(places, times, ring, stances, frame)

  if frame < times.count - 1 {
    before = frame + history.timeline.count + 1 - times.count
    prove is_frame_tracked(history.whereabouts, history.timeline, history.roster, stances, before)
  }
}

proof fn tracking_goes_on(
  history: History,
  places: Whereabouts,
  times: Timeline,
  ring: Roster,
  slot: Int,
) {
  spec stances = history.settings.stances.size

  require history.has_next_poses(ring, slot), history.has_next_masks(places, times, ring, slot)

  claim is_tracked(places, times, ring, stances)

  prove every frame in 0..times.count { is_frame_tracked(places, times, ring, stances, frame) } by {
    frame_stays_tracked(history, places, times, ring, slot, frame)
  }
}

// Whether this is `before` with one more frame, which has those players.
internal spec fn History.is_next_after(self, before: History, players: [Player?]) -> Bool {
  opaque
  slot = before.timeline.newest_slot() else return true
  @settings == before.settings
    and @roster.quantizer == before.roster.quantizer
    and @timeline.count >= 2
    and @timeline.slot_of(@timeline.count - 2) == slot
    and before.now() == @timeline.time_of(@timeline.count - 2)
    and @has_newest(players, before.roster.newest)
    and @has_same_poses(before, slot)
    and every door in 0..@settings.doors.size {
      @door_states.is_closed(slot, door) == before.door_states.is_closed(slot, door)
    }
}

// Whether the moments from the newest frame of `before` until now have that frame's doors, and have
// each player on the way from there, or else still there.
internal spec fn History.goes_on_from(self, before: History, time: Int) -> Bool {
  opaque
  start = before.now() else return true
  end = @now() else return false
  if not (start <= time < end and @timeline.can_rewind_to(time)) { return true }
  (every door in 0..@settings.doors.size {
    @is_closed_at(time, door) == before.is_closed_at(start, door)
  }) and every player in 0..@settings.players { @moves_on_from(before, start, time, end, player) }
}

spec fn History.moves_on_from(
  self,
  before: History,
  start: Int,
  time: Int,
  end: Int,
  player: Int,
) -> Bool {
  require start < end

  (first, second) =
    (before.roster.newest.get(player) else none, @roster.newest.get(player) else none)
  if first is none or first?.generation != second?.generation {
    return @pose_then(time, player) == before.pose_then(start, player)
  }

  weight = (time - start) * timeline.whole_weight / (end - start)
  if before.pose_then(start, player) is some(from) {
    first is some(earlier)
      and second is some(later)
      and @pose_then(end, player) is some(to)
      and @pose_then(time, player) is some(pose)
      and pose.is_blend_of(from, to, earlier.turns_up_to(later), weight)
  } else {
    true
  }
}

proof fn player_goes_on(
  before: History,
  after: History,
  players: [Player?],
  start: Int,
  time: Int,
  end: Int,
  player: Int,
) {
  spec (times, count) = (after.timeline, after.timeline.count)

  require after.is_next_after(before, players), before.now() == start, after.now() == end
  require start <= time < end, times.can_rewind_to(time), 0 <= player < after.settings.players

  claim after.moves_on_from(before, start, time, end, player)

  unfold after.is_next_after(before, players)
  prove before.timeline.frame_at(start) == before.timeline.count - 1
  prove times.frame_at(time) == count - 2 and times.frame_at(end) == count - 1
  quantizer = after.roster.quantizer
  from = after.roster.entry(times.slot_of(count - 2), player)
  to = after.roster.entry(times.slot_of(count - 1), player)
  prove before.pose_then(start, player) == quantizer.unpack(from) by {
    unfold before.pose_then(start, player)
  }

  prove after.pose_then(end, player) == quantizer.unpack(to) by {
    unfold after.pose_then(end, player)
  }

  prove after.pose_then(time, player) == quantizer.between(from, to, times.instant_at(time).weight)

  entry = in_play(players[player], after.settings.arena)
  prove after.roster.is_stored(
    times.slot_of(count - 1),
    player,
    entry,
    before.roster.newest[player],
  )
  if entry is some(given) { unfold quantizer.keeps(given.pose, to) }
}

internal proof fn last_tick_goes_on(
  before: History,
  after: History,
  players: [Player?],
  time: Int,
) {
  require after.is_next_after(before, players), after.now() is not none
  claim after.goes_on_from(before, time)

  if before.now() is some(start)
      and after.now() is some(end)
      and start <= time < end
      and after.timeline.can_rewind_to(time) {
    prove every player in 0..after.settings.players {
      after.moves_on_from(before, start, time, end, player)
    } by {
      player_goes_on(before, after, players, start, time, end, player)
    }
  }
}
