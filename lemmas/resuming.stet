// Why later frames don't change how a lob has gone so far, or where a hand was.

part of rewind

// Whether two histories have the same world at that time, in the same tick.
spec fn History.agrees_with(self, other: History, time: Int) -> Bool {
  @settings == other.settings
    and @timeline.can_rewind_to(time)
    and other.timeline.can_rewind_to(time)
    and @timeline.has_frame_at(time) == other.timeline.has_frame_at(time)
    and @timeline.time_after(time) == other.timeline.time_after(time)
    and (every door in 0..@settings.doors.size {
      @is_closed_at(time, door) == other.is_closed_at(time, door)
    })
    and every player in 0..@settings.players {
      @pose_then(time, player) == other.pose_then(time, player)
    }
}

// Whether this has gone on from `before`, and hasn't changed any moment that it can still judge.
internal spec fn History.has_past_of(self, before: History) -> Bool {
  end = before.now() else return true
  @settings == before.settings
    and @now() is some(now)
    and end < now
    and (if @timeline.can_rewind_to(end) {
      @timeline.has_frame_at(end) and before.timeline.can_rewind_to(end)
    } else {
      true
    })
    and every time: Time {
      if time < end and @timeline.can_rewind_to(time) { @agrees_with(before, time) }
    }
}

// Whether each frame but the newest is in the slot that it had in `before`.
spec fn History.has_slots_of(self, before: History) -> Bool {
  every frame in 0..@timeline.count - 1 {
    earlier = frame + before.timeline.count + 1 - @timeline.count
    0 <= earlier < before.timeline.count
      and @timeline.slot_of(frame) == before.timeline.slot_of(earlier)
  }
}

// What `record` claims of the frames that were already there.
spec fn History.has_frames_of(self, before: History) -> Bool {
  (times, earlier) = (@timeline, before.timeline)
  @settings == before.settings
    and times.rewind_limit == earlier.rewind_limit
    and times.capacity() == earlier.capacity()
    and times.count == min(earlier.count + 1, times.capacity())
    and @has_slots_of(before)
    and (every frame in 0..times.count - 1 {
      times.time_of(frame) == earlier.time_of(frame + earlier.count + 1 - times.count)
    })
    and every slot in 0..times.capacity() {
      slot == times.newest_slot()
        or (@has_same_poses(before, slot) and every door in 0..@settings.doors.size {
          @door_states.is_closed(slot, door) == before.door_states.is_closed(slot, door)
        })
    }
}

proof fn moment_is_kept(before: History, after: History, time: Time) {
  spec (times, earlier) = (after.timeline, before.timeline)

  require after.has_frames_of(before), times.can_rewind_to(time)
  require before.now() is some(end) and time < end

  claim after.agrees_with(before, time)

  (frame, dropped) = (times.frame_at(time), earlier.count + 1 - times.count)
  prove before.now() == times.time_of(times.count - 2)
  prove frame < times.count - 2 and earlier.can_rewind_to(time)
  prove earlier.is_last_by(frame + dropped, time)
  prove earlier.frame_at(time) == frame + dropped
  prove earlier.instant_at(time) == times.instant_at(time)
  prove after.roster.quantizer == before.roster.quantizer
  prove after.has_same_poses(before, times.slot_of(frame))
    and after.has_same_poses(before, times.slot_of(frame + 1))
  prove every player in 0..after.settings.players {
    after.pose_then(time, player) == before.pose_then(time, player)
  } by {
    unfold after.pose_then(time, player)
    unfold before.pose_then(time, player)
  }
}

// This holds at the time of the frame that was the newest, too.
proof fn pose_is_kept(before: History, after: History, time: Int, player: Int) {
  spec (times, earlier) = (after.timeline, before.timeline)

  require after.has_frames_of(before), before.now() is some(end) and time <= end

  claim if times.can_rewind_to(time) {
    earlier.can_rewind_to(time) and after.pose_then(time, player) == before.pose_then(time, player)
  }

  if times.can_rewind_to(time) {
    if time == before.now() {
      prove before.now() == times.time_of(times.count - 2)
      prove earlier.frame_at(time) == earlier.count - 1 and times.frame_at(time) == times.count - 2
      prove after.roster.quantizer == before.roster.quantizer
      prove after.has_same_poses(before, times.slot_of(times.count - 2))
      unfold after.pose_then(time, player)
      unfold before.pose_then(time, player)
    } else {
      moment_is_kept(before, after, time)
    }
  }
}

internal proof fn arm_is_kept(before: History, after: History, time: Int, throw: HandThrow) {
  spec (times, earlier) = (after.timeline, before.timeline)

  require after.has_frames_of(before), before.now() is some(end) and time <= end

  claim if times.can_rewind_to(time) {
    earlier.can_rewind_to(time) and after.arm_then(time, throw) == before.arm_then(time, throw)
  }

  pose_is_kept(before, after, time, throw.thrower)
  if times.can_rewind_to(time) and after.pose_then(time, throw.thrower) is some(pose) {
    footing_is_kept(before, after, time, throw.thrower, pose)
  }
}

proof fn footing_is_kept(before: History, after: History, time: Int, player: Int, pose: Pose) {
  spec (times, earlier) = (after.timeline, before.timeline)

  require after.has_frames_of(before), before.now() is some(end) and time <= end
  require times.can_rewind_to(time),
    earlier.can_rewind_to(time),
    0 <= player < after.settings.players

  claim after.footing_then(time, player, pose) == before.footing_then(time, player, pose)

  (frame, dropped) = (times.frame_at(time), earlier.count + 1 - times.count)
  prove before.now() == times.time_of(times.count - 2)
  prove after.roster.quantizer == before.roster.quantizer
  prove earlier.is_last_by(frame + dropped, time)
  prove earlier.frame_at(time) == frame + dropped
  prove after.has_same_poses(before, times.slot_of(frame))
  if time != before.now() {
    prove earlier.instant_at(time) == times.instant_at(time)
    prove after.has_same_poses(before, times.slot_of(frame + 1))
  }
}

internal proof fn past_is_kept(before: History, after: History) {
  require after.has_frames_of(before)
  claim after.has_past_of(before)

  if before.now() is some(end) {
    prove every time: Time {
      if time < end and after.timeline.can_rewind_to(time) { after.agrees_with(before, time) }
    } by {
      moment_is_kept(before, after, time)
    }
  }
}

proof fn same_things_are_hit(history: History, other: History, time: Int, course: Course) {
  require history.agrees_with(other, time)
  claim every door: Size {
    every step: Distance {
      history.hits_door(time, course, door, step) == other.hits_door(time, course, door, step)
    }
  }

  claim every player: Size {
    every part: Size {
      every step: Distance {
        history.hits_player(time, course, player, part, step)
          == other.hits_player(time, course, player, part, step)
      }
    }
  }
}

proof fn throw_ends_the_same(history: History, other: History, time: Time, throw: Throw) {
  spec (verdict, other_verdict) = (history.judge(time, throw), other.judge(time, throw))

  require history.agrees_with(other, time), verdict is not :refused(_)

  claim if verdict is :tagged(tag) and other_verdict is :tagged(other_tag) {
    Tag { ..tag, is_current: other_tag.is_current } == other_tag
  } else {
    verdict == other_verdict
  }

  if Course.between(throw.from, throw.to) is some(course) {
    same_things_are_hit(history, other, time, course)
  }
}

proof fn stretch_ends_the_same(
  history: History,
  other: History,
  lob: Lob,
  time: Time,
  verdict: LobVerdict,
  other_verdict: LobVerdict,
) {
  require history.agrees_with(other, time), history.can_follow(lob, time), time != history.now()
  claim history.stretch_misses(lob, time) == other.stretch_misses(lob, time)
  claim if verdict.touch_time() == time
      and other_verdict.touch_time() == time
      and history.stretch_gives(lob, time, verdict)
      and other.stretch_gives(lob, time, other_verdict) {
    verdict.ends_as(other_verdict)
  }

  stretch_is_judged(history, lob, time)
  prove history.stretch_at(lob, time) == other.stretch_at(lob, time)
  throw_ends_the_same(history, other, time, history.stretch_at(lob, time))
}

proof fn touch_is_no_miss(history: History, lob: Lob, time: Time, verdict: LobVerdict) {
  about history.stretch_gives(lob, time, verdict)
  claim not (history.stretch_gives(lob, time, verdict) and history.stretch_misses(lob, time))
}

// Asking again from a cut that's been reached changes nothing.
proof fn lob_resumes(history: History, lob: Lob, time: Time, cut: Time) {
  spec (whole, rest) = (history.judge_lob(time, lob), history.judge_lob(cut, lob))

  require history.can_follow(lob, time), history.can_follow(lob, cut), time <= cut
  require history.is_cut(lob, cut), history.misses_until(lob, time, cut)

  claim rest.ends_as(whole)
}

proof fn stretches_stay_put(before: History, after: History, lob: Lob, first: Time, end: Time) {
  require after.has_past_of(before), after.can_follow(lob, first), before.now() == end
  claim every time: Time {
    if time < end {
      after.begins_stretch(lob, first, time) == before.begins_stretch(lob, first, time)
    }
  }

  claim every time: Time {
    if first <= time < min(end, lob.end()) {
      after.stretch_misses(lob, time) == before.stretch_misses(lob, time)
    }
  } by {
    stretch_ends_the_same(after, before, lob, time, :missed, :missed)
  }
}

internal proof fn lob_goes_on(
  before: History,
  after: History,
  time: Int,
  lob: Lob,
  verdict: LobVerdict,
) {
  spec (earlier, whole) = (before.judge_lob(time, lob), after.judge_lob(time, lob))

  require after.has_past_of(before), before.now() is some(now) and time <= now
  require earlier is :refused(:bad_time(_))
    or (before.can_follow(lob, time) and verdict.ends_as(earlier))

  claim whole is :refused(:bad_time(_))
    or (after.can_follow(lob, time)
      and if verdict is :still_flying(cut) {
        after.judge_lob(cut, lob).ends_as(whole)
      } else {
        verdict.ends_as(whole)
      })

  if after.timeline.can_rewind_to(time) and before.now() is some(end) {
    prove before.can_follow(lob, time) and after.can_follow(lob, time)
    stretches_stay_put(before, after, lob, time, end)
    if earlier is :still_flying(_) { lob_resumes(after, lob, time, end) }
    if earlier.touch_time() is some(touch) {
      stretch_ends_the_same(before, after, lob, touch, earlier, whole)
    }
  }
}
