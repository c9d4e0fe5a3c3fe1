// The terms that the claims about lobs are written in. None of this is compiled.

part of rewind

// Whether a lob's flight is cut at that time, which is a whole millisecond after its release or the
// time of a frame.
internal spec fn History.is_cut(self, lob: Lob, time: Int) -> Bool {
  (time - lob.release).floor_mod(1000) == 0 or @timeline.has_frame_at(time)
}

// The first cut after that time, or the lob's end if that comes sooner.
internal spec fn History.stretch_end(self, lob: Lob, time: Int) -> Int {
  next_millisecond = time - (time - lob.release).floor_mod(1000) + 1000
  min(min(next_millisecond, @timeline.time_after(time)), lob.end())
}

// The straight throw between the ends of the stretch that begins at that time.
internal spec fn History.stretch_at(self, lob: Lob, time: Int) -> Throw {
  Throw {
    thrower: lob.thrower,
    from: lob.center_at(time),
    to: lob.center_at(@stretch_end(lob, time)),
  }
}

// Whether a stretch begins at that time, when a lob is followed from `first`.
internal spec fn History.begins_stretch(self, lob: Lob, first: Int, time: Int) -> Bool {
  @now() is some(now)
    and first <= time < min(lob.end(), now)
    and (time == first or @is_cut(lob, time))
}

internal spec fn History.stretch_misses(self, lob: Lob, time: Time) -> Bool {
  opaque
  @judge(time, @stretch_at(lob, time)) == :missed
}

// Whether every stretch that begins before `until` misses.
internal spec fn History.misses_until(self, lob: Lob, first: Int, until: Int) -> Bool {
  every time: Time {
    if time < until and @begins_stretch(lob, first, time) { @stretch_misses(lob, time) }
  }
}

// Whether the stretch that begins at that time touches something, and this is its verdict.
internal spec fn History.stretch_gives(self, lob: Lob, time: Time, verdict: LobVerdict) -> Bool {
  opaque
  throw = @stretch_at(lob, time)
  course = Course.between(throw.from, throw.to) else return false
  match @judge(time, throw) {
    :tagged(tag) => verdict is :tagged(hit)
      and (hit.player, hit.stance, hit.part) == (tag.player, tag.stance, tag.part)
      and hit.is_current == tag.is_current
      and course.is_at(tag.distance, hit.point)
    :blocked(block) => verdict is :blocked(hit)
      and hit.door == block.door
      and course.is_at(block.distance, hit.point)
    :missed | :refused(_) => false
  }
}

// When the stretch that tagged or was blocked began.
internal spec fn LobVerdict.touch_time(self) -> Time? {
  match self {
    :tagged(tag) => tag.time
    :blocked(block) => block.time
    :missed | :still_flying(_) | :refused(_) => none
  }
}

// Whether that's the verdict of the first stretch that doesn't miss.
internal spec fn History.is_first_touch(self, lob: Lob, first: Int, verdict: LobVerdict) -> Bool {
  verdict.touch_time() is some(time)
    and @begins_stretch(lob, first, time)
    and @misses_until(lob, first, time)
    and @stretch_gives(lob, time, verdict)
}

// Whether a lob is judged from that time, and not refused.
internal spec fn History.can_follow(self, lob: Lob, time: Int) -> Bool {
  @timeline.can_rewind_to(time)
    and 0 <= lob.thrower < @settings.players
    and lob.is_within_limits()
    and lob.release <= time < lob.end()
}

// Whether two verdicts are the same, but for whether a tag is current.
internal spec fn LobVerdict.ends_as(self, other: LobVerdict) -> Bool {
  if self is :tagged(tag) and other is :tagged(other_tag) {
    LobTag { ..tag, is_current: other_tag.is_current } == other_tag
  } else {
    self == other
  }
}
