// Why `judge_way_out` finds the first thing on the way, though it tries so few.

part of rewind

spec fn History.is_closed_near(self, time: Int, door: Int, space: Bounds, reach: Int) -> Bool {
  @settings.doors.get(door) is some(box)
    and @is_closed_at(time, door)
    and box.low.x - reach <= space.high.x
    and space.low.x <= box.high.x + reach
    and box.low.y - reach <= space.high.y
    and space.low.y <= box.high.y + reach
    and box.low.z - reach <= space.high.z
    and space.low.z <= box.high.z + reach
}

spec fn History.is_untouched(self, time: Int, course: Course, player: Int) -> Bool {
  every part: Size {
    every step: Distance { not @hits_player(time, course, player, part, step) }
  }
}

// Whether that's the first touch of any of the first `count` doors, or none if there's no touch.
spec fn History.is_first_door(self, time: Int, course: Course, count: Int, first: Block?) -> Bool {
  (if first is some(block) {
    block.door < count and @hits_door(time, course, block.door, block.distance)
  } else {
    true
  })
    and every door in 0..count {
      every step: Distance {
        if @hits_door(time, course, door, step) {
          first is some(block) and Verdict.blocked(block).stops_by_door(door, step)
        }
      }
    }
}

// The same, of the first `count` players, up to step `last`.
spec fn History.is_first_opponent(
  self,
  time: Int,
  thrower: Int,
  arm: Arm,
  course: Course,
  last: Int,
  count: Int,
  first: Tag?,
) -> Bool {
  (if first is some(tag) {
    tag.player < count
      and tag.player != thrower
      and tag.distance <= last
      and @is_true_meeting(time, arm, course, tag)
  } else {
    true
  })
    and every player in 0..count {
      every part: Size {
        every step: Distance {
          if player != thrower
              and step <= last
              and @meets_player(time, arm, course, player, part, step) {
            first is some(tag) and Verdict.tagged(tag).stops_by_player(player, step)
          }
        }
      }
    }
}

proof fn hit_door_is_closed_near(
  history: History,
  time: Int,
  course: Course,
  to: Point,
  door: Int,
  step: Int,
) {
  spec (space, radius) = (Bounds.around(course.from, to), history.settings.ball_radius)

  require course.leads_to(to)

  claim if history.hits_door(time, course, door, step) {
    history.is_closed_near(time, door, space, radius)
  }

  if history.hits_door(time, course, door, step) {
    flight.within_reach_on_each_axis(course.flight(), history.settings.doors[door], radius, step)
    flight.stays_inside(course, to, step, space)
  }
}

proof fn far_doors_leave_clearing(history: History, time: Int, arm: Arm, from: Int, to: Int) {
  spec start = Bounds.around(arm.start, arm.start)

  require 0 <= from <= to
  require every door in from..to { not history.is_closed_near(time, door, start, arm.radius) }

  claim history.clearing_among(time, arm, to) == history.clearing_among(time, arm, from)

  if from < to { far_doors_leave_clearing(history, time, arm, from, to - 1) }
}

internal proof fn clear_way_misses_door(
  history: History,
  time: Time,
  thrower: Int,
  arm: Arm,
  door: Size,
  legs: Int,
) {
  require legs <= 3, history.is_closed_at(time, door)
  require history.is_way_clear(time, thrower, arm, legs)
  claim history.misses_door(time, arm, door, legs)

  prove every leg in 0..legs {
    if history.leg_then(time, arm, leg) is some(course) {
      every step in 0..=course.length { not history.reaches_door(course, door, step) }
    }
  } by {
    if history.leg_then(time, arm, leg) is some(path) {
      unfold history.is_first_on_leg(time, thrower, arm, path, :missed)
      prove every at in 0..=path.length { not history.reaches_door(path, door, at) } by {
        prove not history.hits_door(time, path, door, at)
      }
    }
  }
}

internal proof fn tag_on_way_is_first(
  history: History,
  time: Time,
  thrower: Int,
  arm: Arm,
  door: Size,
  legs: Int,
  verdict: HandVerdict,
) {
  require legs <= 3, history.is_closed_at(time, door)
  require verdict is :tagged(_), history.is_first_on_way(time, thrower, arm, legs, verdict)
  claim history.tags_first(time, arm, door, verdict)

  prove every leg in 0..legs {
    every met: Verdict {
      if history.is_way_clear(time, thrower, arm, leg)
          and history.leg_then(time, arm, leg) is some(course)
          and history.is_first_on_leg(time, thrower, arm, course, met)
          and verdict.is_at_once(met) {
        history.tags_first(time, arm, door, verdict)
      }
    }
  } by {
    clear_way_misses_door(history, time, thrower, arm, door, leg)
    if history.leg_then(time, arm, leg) is some(path) and met is :tagged(tag) {
      prove every at in 0..=tag.distance { not history.reaches_door(path, door, at) } by {
        prove not history.hits_door(time, path, door, at)
      }

      prove history.hits_player(time, path, tag.player, tag.part, tag.distance)
    }
  }
}
