// Why only the doors at the ball's start shape the clearing, and why the way out never takes the
// ball through a door.

part of rewind

proof fn far_doors_leave_clearing(
  history: History,
  slot: Size,
  time: Int,
  arm: Arm,
  from: Int,
  to: Int,
) {
  spec start = Bounds.around(arm.start, arm.start)

  require history.is_slot_at(slot, time), 0 <= from <= to
  require every door in from..to { not history.is_door_near(slot, door, start, arm.radius) }

  claim history.clearing_among(time, arm, to) == history.clearing_among(time, arm, from)

  if from < to {
    far_doors_leave_clearing(history, slot, time, arm, from, to - 1)
  }
}

internal proof fn clear_legs_miss_door(
  history: History,
  time: Time,
  thrower: Int,
  arm: Arm,
  door: Size,
) {
  require history.is_closed_at(time, door)
  claim every leg: Leg {
    if history.is_leg_clear(time, thrower, arm, leg) { history.misses_door(time, arm, door, leg) }
  } by {
    if history.leg_then(time, arm, leg) is some(path) {
      unfold history.is_first_on_course(time, thrower, arm, path, :missed)
      prove every at in 0..=path.length { not history.reaches_door(path, door, at) } by {
        prove not history.hits_door(time, path, door, at)
      }
    }
  }
}

internal proof fn tag_on_way_is_first(
  history: History,
  time: Time,
  thrower: Int,
  arm: Arm,
  door: Size,
  verdict: HandVerdict,
) {
  require history.is_closed_at(time, door), verdict is :tagged(_)
  claim every last: Leg {
    if history.is_first_on_way(time, thrower, arm, last, verdict) {
      history.tags_first(time, arm, door, verdict)
    }
  }

  clear_legs_miss_door(history, time, thrower, arm, door)
  prove every leg: Leg {
    every met: Verdict {
      if history.gets_to_leg(time, thrower, arm, leg)
          and history.leg_then(time, arm, leg) is some(course)
          and history.is_first_on_course(time, thrower, arm, course, met)
          and verdict.is_at_once(met) {
        history.tags_first(time, arm, door, verdict)
      }
    }
  } by {
    if history.leg_then(time, arm, leg) is some(path) and met is :tagged(tag) {
      prove every at in 0..=tag.distance { not history.reaches_door(path, door, at) } by {
        prove not history.hits_door(time, path, door, at)
      }

      prove history.hits_player(time, path, tag.player, tag.part, tag.distance)
    }
  }
}
