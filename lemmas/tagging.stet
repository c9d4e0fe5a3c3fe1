// Why `first_touch` finds the first player that the ball touches, though it tries so few.

part of rewind

// Whether this comes no later than a touch of that player at that step.
spec fn Nearest.is_by_player(self, player: Int, step: Int) -> Bool {
  wins_tie = match @obstacle {
    :nothing => false
    :door(_) => true
    :body(hit) => hit.player <= player
  }

  @distance < step or (@distance == step and wins_tie)
}

// Whether what was found comes no later than every touch of that player.
spec fn History.has_tried(
  self,
  nearest: Nearest,
  time: Int,
  course: Course,
  player: Int,
  arm: Arm?,
) -> Bool {
  every part: Size {
    every step: Distance {
      if @meets_player(time, arm, course, player, part, step) { nearest.is_by_player(player, step) }
    }
  }
}

// Whether those candidates are real opponents, and are all that's left to try of their group.
spec fn History.has_tried_all_but(
  self,
  candidates: Members,
  nearest: Nearest,
  time: Int,
  course: Course,
  first_player: Int,
  thrower: Int,
  arm: Arm?,
) -> Bool {
  every member: Member {
    player = first_player + member
    if candidates.has(member) {
      player < @settings.players and player != thrower
    } else {
      player == thrower or @has_tried(nearest, time, course, player, arm)
    }
  }
}

// Whether what was found is a true tag of that player, and comes no later than `before`.
spec fn History.is_nearer_tag(
  self,
  nearest: Nearest,
  before: Nearest,
  time: Int,
  course: Course,
  player: Int,
  arm: Arm?,
) -> Bool {
  nearest.obstacle is :body(hit)
    and hit.player == player
    and player < @settings.players
    and nearest.distance <= before.last_step_for(hit.player)
    and @is_true_meeting(time, arm, course, @tag_of(hit, nearest.distance, time))
}

// Whether that's what trying some opponents can make of `before`.
spec fn History.is_after(
  self,
  nearest: Nearest,
  before: Nearest,
  time: Int,
  course: Course,
  thrower: Int,
  arm: Arm?,
) -> Bool {
  nearest == before
    or (nearest.obstacle is :body(hit)
      and hit.player != thrower
      and @is_nearer_tag(nearest, before, time, course, hit.player, arm))
}

// Whether `last` is the last step at which another of the player's boxes would come first.
spec fn History.is_tried_to(
  self,
  last: Int,
  nearest: Nearest,
  before: Nearest,
  time: Int,
  course: Course,
  player: Size,
  arm: Arm?,
) -> Bool {
  (nearest == before and last == before.last_step_for(player))
    or (@is_nearer_tag(nearest, before, time, course, player, arm) and last == nearest.distance - 1)
}

spec fn History.is_missed_to(
  self,
  last: Int,
  time: Int,
  course: Course,
  player: Int,
  part: Int,
  arm: Arm?,
) -> Bool {
  every step: Distance {
    if @meets_player(time, arm, course, player, part, step) { step > last }
  }
}

proof fn hit_player_is_real(
  history: History,
  time: Int,
  course: Course,
  player: Int,
  part: Int,
  step: Int,
) {
  about history.hits_player(time, course, player, part, step)
  claim if history.hits_player(time, course, player, part, step) {
    0 <= player < history.settings.players
      and 0 <= step <= course.length
      and history.pose_then(time, player) is some(pose)
      and pose.stance < history.settings.stances.size
      and 0 <= part < history.settings.stances[pose.stance].size
  }
}

// A pose has a stance of the settings, and is somewhere on the way that the masks follow.
proof fn pose_is_sound(history: History, time: Int, player: Int) {
  spec (times, ring) = (history.timeline, history.roster)
  spec instant = times.instant_at(time)
  spec packed = ring.entry(instant.earlier, player)
  spec target = packed.heads_for(ring.entry(instant.later, player))

  require times.can_rewind_to(time)

  claim if history.pose_then(time, player) is some(pose) {
    pose.stance < history.settings.stances.size
      and ring.quantizer.has(packed.spot)
      and ring.quantizer.area_between(packed.spot, target, 0).has(pose.position.x, pose.position.y)
      and history.whereabouts.follows(instant.earlier, player, packed.spot, target)
  }

  stances = history.settings.stances.size
  prove is_frame_tracked(history.whereabouts, times, ring, stances, times.frame_at(time))
}

proof fn hit_player_is_near(
  history: History,
  slot: Size,
  time: Int,
  course: Course,
  player: Int,
  part: Int,
  step: Distance,
) {
  spec places = history.whereabouts
  spec spot = history.roster.entry(slot, player).spot

  require history.is_slot_at(slot, time), history.hits_player(time, course, player, part, step)

  claim places.may_meet(slot, player, course, step)
  claim course.is_near(
    step,
    places.lattice.x_of(spot),
    places.lattice.y_of(spot),
    places.reach_from_spot(slot),
  )

  unfold history.hits_player(time, course, player, part, step)
  if history.pose_then(time, player) is some(pose) {
    pose_is_sound(history, time, player)
    (boxes, radius, feet) =
      (history.settings.stances[pose.stance], history.settings.ball_radius, pose.position)
    width = history.settings.width_for(places.reach)
    settings.box_fits(boxes, part, width)
    flight.touch_is_near_feet(course, feet, Int(pose.yaw) / 64, boxes[part], radius, step, width)
    flight.is_near_too(course, step, feet, width + radius + 3, feet.x, feet.y, 0, places.reach)
    later = history.roster.entry(history.timeline.instant_at(time).later, player)
    target = history.roster.entry(slot, player).heads_for(later)
    whereabouts.near_player_is_found(places, slot, player, spot, target, feet, course, step)
  }
}

proof fn hit_players_are_met(history: History, slot: Size, time: Int, course: Course, player: Int) {
  require history.is_slot_at(slot, time)
  claim every part: Size {
    every step: Distance {
      if history.hits_player(time, course, player, part, step) {
        history.whereabouts.may_meet(slot, player, course, step)
      }
    }
  } by {
    hit_player_is_near(history, slot, time, course, player, part, step)
  }
}

proof fn no_player_is_hit(history: History, slot: Size, time: Int, course: Course, to: Point) {
  require history.is_slot_at(slot, time), course.leads_to(to)
  require history.whereabouts.floor.cell_of(course.from, to) is some(cell)
    and not history.whereabouts.is_anyone_near(slot, cell)
  claim every player: Size {
    every part: Size {
      every step: Distance { not history.hits_player(time, course, player, part, step) }
    }
  } by {
    hit_player_is_near(history, slot, time, course, player, part, step)
    whereabouts.met_player_is_on_floor(history.whereabouts, slot, player, course, to, step)
  }
}

proof fn hit_spots_are_held(
  history: History,
  slot: Size,
  time: Int,
  course: Course,
  nearest: Nearest,
  strip: Strip,
  spots: [Spot],
  first_player: Int,
) {
  spec places = history.whereabouts

  require history.is_slot_at(slot, time), spots.size == group_size
  require strip.is_for(course, places.lattice, places.reach_from_spot(slot))
  require every member in 0..group_size {
    spots[member] == history.roster.entry(slot, first_player + member).spot
  }

  claim every member: Member {
    every part: Size {
      every step in 0..=nearest.distance {
        if history.hits_player(time, course, first_player + member, part, step) {
          strip.has(spots[member], nearest.distance)
        }
      }
    }
  } by {
    hit_player_is_near(history, slot, time, course, first_player + member, part, step)
    lineup.near_spot_is_held(
      strip,
      course,
      places.lattice,
      places.reach_from_spot(slot),
      spots[member],
      step,
      nearest.distance,
    )
  }
}

proof fn hit_parts_are_picked(
  history: History,
  time: Int,
  course: Course,
  player: Int,
  pose: Pose,
  chunk: Int,
) {
  spec seen = course.seen_from(pose.position, Int(pose.yaw) / 64)
  spec (boxes, parts) = (history.settings.stances[pose.stance], history.bodies[pose.stance][chunk])
  spec first_part = chunk * parts_at_once

  require history.pose_then(time, player) == pose, course.is_steady()
  require pose.stance < history.settings.stances.size, 0 <= chunk < history.bodies[pose.stance].size

  claim every k in 0..parts_at_once {
    if parts.picks(k, seen) { first_part + k < boxes.size }
  }

  claim every part in first_part..first_part + parts_at_once {
    every step: Distance {
      if history.hits_player(time, course, player, part, step) {
        parts.picks(part - first_part, seen)
      }
    }
  } by {
    flight.seen_is_steady(course, pose.position, Int(pose.yaw) / 64)
    bodies.touched_box_is_picked(
      parts,
      part - first_part,
      boxes[part],
      history.settings.ball_radius,
      seen,
      step,
    )
  }
}

proof fn first_hit_on_part(
  history: History,
  time: Int,
  course: Course,
  player: Int,
  pose: Pose,
  part: Int,
  last: Int,
  found: Distance?,
) {
  spec seen = course.seen_from(pose.position, Int(pose.yaw) / 64)
  spec (boxes, radius) = (history.settings.stances[pose.stance], history.settings.ball_radius)

  require history.pose_then(time, player) == pose, pose.stance < history.settings.stances.size
  require 0 <= part < boxes.size, last <= course.length
  require seen.first_touches(boxes[part], radius, last, found)

  claim if found is some(step) {
    step <= last and history.hits_player(time, course, player, part, step)
  }

  claim every step: Distance {
    if history.hits_player(time, course, player, part, step) { step >= (found else last + 1) }
  }
}

internal proof fn entered_player_is_hit(
  history: History,
  time: Int,
  course: Course,
  to: Point,
  player: Int,
  part: Int,
  point: Midstep,
) {
  require course.leads_to(to), history.enters_player(time, course, player, part, point)
  claim history.hits_player(time, course, player, part, point.nearest_step())

  if history.pose_then(time, player) is some(pose) {
    (heading, box) = (Int(pose.yaw) / 64, history.settings.stances[pose.stance][part])
    seen = course.seen_from(pose.position, heading)
    flight.course_is_steady(course, to)
    flight.seen_is_steady(course, pose.position, heading)
    flight.entering_touches(seen, box, history.settings.ball_radius, point)
  }
}
