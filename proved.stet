// Laws about several calls. This file is only here for its proofs, and users can't import it.

import ./core/arms { Leg }
import ./core/flight { Course, Midstep }
import ./core/poses
import ./core/roster { in_play }
import ./rewind { HandThrow, History, Lob, Player, Point, Throw }

pub data Frame { time: rewind.Time, players: List<Player?>, closed: List<Bool> }

// What a frame has for a player, which is none if they're outside the history's arena.
spec fn Frame.entry(self, player: Int, history: History) -> Player? {
  in_play(try @players.get(player), history.arena())
}

// After any history, a player who teleports, respawns, arrives or leaves between two frames stays
// just as they were until the second frame.
pub fn a_jump_is_never_blended(
  edit history: History,
  first: Frame,
  second: Frame,
  player: Size,
  time: Int,
) -> Bool {
  require player < first.players.size, player < second.players.size
  proved require first.entry(player, history)?.generation
    != second.entry(player, history)?.generation
  require first.time <= time < second.time
  claim if succeeds { result }

  history.record(first.time, first.players, first.closed)
  before = history.pose_at(first.time, player)
  history.record(second.time, second.players, second.closed)
  history.pose_at(time, player) == before
}

// Recording a frame doesn't move anyone at an earlier moment, for as long as it can be judged.
pub fn the_past_stays_put(edit history: History, frame: Frame, player: Size, time: Int) -> Bool {
  claim if succeeds { result }

  before = history.pose_at(time, player)
  history.record(frame.time, frame.players, frame.closed)
  history.pose_at(time, player) == before
}

// A frame reads back as it was given, as precisely as the arena keeps a pose. A player who is
// outside the arena reads back as none.
pub fn a_player_reads_back(edit history: History, frame: Frame, player: Size) -> ProofOnly<Bool> {
  require player < frame.players.size
  claim if succeeds { result }

  history.record(frame.time, frame.players, frame.closed)
  pose = history.pose_at(frame.time, player) catch _ { return proof_only(false) }
  proof_only(
    if frame.entry(player, history) is some(given) {
      pose is some(kept) and kept.is_close_to(given.pose, history.arena())
    } else {
      pose is none
    }
  )
}

// If a frame can be recorded, so can the same frame with one player's feet anywhere at all.
// Everyone else's pose and every door then read back.
pub fn a_stray_costs_nobody_else(
  edit history: History,
  frame: Frame,
  stray: Size,
  feet: Point,
  other: Size,
  door: Size,
) -> ProofOnly<Bool> {
  require stray < frame.players.size, other < frame.players.size, other != stray
  claim result

  var trial = copy history, players = copy frame.players
  trial.record(frame.time, players, frame.closed) catch _ { return proof_only(true) }
  if edit players[stray] is some(moved) { moved.pose.position = feet }
  history.record(frame.time, players, frame.closed) catch _ { return proof_only(false) }
  if frame.closed.get(door) is some(is_closed) {
    was_closed = history.was_closed(frame.time, door) catch _ { return proof_only(false) }
    if was_closed != is_closed { return proof_only(false) }
  }

  pose = history.pose_at(frame.time, other) catch _ { return proof_only(false) }
  proof_only(
    if frame.entry(other, history) is some(given) {
      pose is some(kept) and kept.is_close_to(given.pose, history.arena())
    } else {
      pose is none
    }
  )
}

// Between two frames, a player of one generation is as far along as the time is. However far they
// spin, that's along the short way between the yaws that the game gave.
pub fn a_move_is_blended(
  edit history: History,
  first: Frame,
  second: Frame,
  player: Size,
  time: Int,
) -> ProofOnly<Bool> {
  require player < first.players.size, player < second.players.size
  proved require first.entry(player, history)?.generation
    == second.entry(player, history)?.generation
  proved require first.entry(player, history) is not none
  require first.time <= time < second.time
  claim if succeeds { result }

  leaving = first.players[player] else return proof_only(false)
  arriving = second.players[player] else return proof_only(false)
  history.record(first.time, first.players, first.closed)
  from = history.pose_at(first.time, player) else return proof_only(false)
  prove from.has_yaw_near(leaving.pose.yaw)
  spec earlier = history
  history.record(second.time, second.players, second.closed)
  to = history.pose_at(second.time, player) else return proof_only(false)
  prove to.has_yaw_near(arriving.pose.yaw)
  proof rewind.last_tick_goes_on(earlier, history, second.players, time)
  proof unfold history.goes_on_from(earlier, time)
  pose = history.pose_at(time, player) else return proof_only(false)
  spec weight = (time - first.time) * 65_536 / (second.time - first.time)
  proof poses.blend_has_turned(pose, from, to, leaving.pose.yaw, arriving.pose.yaw, weight)
  proof_only(
    pose.is_blend_of(from, to, leaving.turns_up_to(arriving), weight)
      and pose.has_turned(leaving.pose.yaw, arriving.pose.yaw, weight)
  )
}

// Until the frame that shows a teleport or a respawn, I can only be tagged where I stood before it.
pub fn nobody_is_tagged_along_a_jump(
  edit history: History,
  first: Frame,
  second: Frame,
  player: Size,
  time: Int,
  throw: Throw,
) -> ProofOnly<Bool> {
  require player < first.players.size, player < second.players.size
  proved require first.entry(player, history)?.generation
    != second.entry(player, history)?.generation
  require first.time <= time < second.time
  claim if succeeds { result }

  history.record(first.time, first.players, first.closed)
  before = history.pose_at(first.time, player)
  prove if before is some(stood) {
    first.entry(player, history) is some(given) and stood.is_close_to(given.pose, history.arena())
  }

  spec earlier = history
  history.record(second.time, second.players, second.closed)
  proof rewind.last_tick_goes_on(earlier, history, second.players, time)
  proof unfold history.goes_on_from(earlier, time)
  :tagged(tag) = history.judge(time, throw) else return proof_only(true)
  if tag.player != player { return proof_only(true) }

  prove history.pose_then(time, player) == before

  proof_only(
    first.entry(player, history) is some(given)
      and before is some(stood)
      and stood.is_close_to(given.pose, history.arena())
      and Course.between(throw.from, throw.to) is some(course)
      and history.hits_pose(stood, course, tag.part, tag.distance)
  )
}

// A tag is never current if its player has left, jumped or been replaced since the claimed time,
// and always is otherwise. `seen` is the last frame by that time, and `later` is all that came
// after it.
pub fn a_tag_is_current_until_its_player_changes(
  edit history: History,
  seen: Frame,
  later: [Frame],
  player: Size,
  time: Int,
  throw: Throw,
) -> ProofOnly<Bool> {
  require seen.time <= time, every frame in later { time < frame.time }
  claim if succeeds { result }

  history.record(seen.time, seen.players, seen.closed)
  spec start = history
  spec generation = seen.entry(player, history)?.generation
  for done, frame in later {
    invariant history.has_stayed_since(time, player)
      == (generation is not none
        and every k in 0..done { later[k].entry(player, start)?.generation == generation })
    invariant if history.has_stayed_since(time, player) {
      history.generation_of(player) == generation
    }

    history.record(frame.time, frame.players, frame.closed)
  }

  :tagged(tag) = history.judge(time, throw) else return proof_only(true)
  if tag.player != player { return proof_only(true) }

  proof_only(
    tag.is_current
      == (seen.entry(player, history) is some(hit)
        and every frame in later { frame.entry(player, history)?.generation == hit.generation })
  )
}

// Nobody tags me through a door that a frame had as closed, until the next frame.
pub fn nobody_is_tagged_through_a_door(
  edit history: History,
  first: Frame,
  second: Frame,
  door: Size,
  time: Int,
  throw: Throw,
) -> ProofOnly<Bool> {
  require door < first.closed.size, first.closed[door]
  require first.time <= time < second.time
  claim if succeeds { result }

  history.record(first.time, first.players, first.closed)
  prove history.is_closed_at(first.time, door)
  spec earlier = history
  history.record(second.time, second.players, second.closed)
  proof rewind.last_tick_goes_on(earlier, history, second.players, time)
  :tagged(tag) = history.judge(time, throw) else return proof_only(true)

  proof if Course.between(throw.from, throw.to) is some(path) {
    prove every step in 0..=tag.distance { not history.reaches_door(path, door, step) } by {
      prove not history.hits_door(time, path, door, step)
    }
  }

  proof_only(
    Course.between(throw.from, throw.to) is some(course)
      and every step in 0..=tag.distance { not history.reaches_door(course, door, step) }
  )
}

// Rounding never moves my feet by as much as any door is thick. So if I lean on one side of a door,
// it doesn't carry me to the other.
pub fn nobody_is_rounded_through_a_door(
  edit history: History,
  frame: Frame,
  player: Size,
) -> ProofOnly<Bool> {
  require player < frame.players.size
  claim if succeeds { result }

  history.record(frame.time, frame.players, frame.closed)
  pose = history.pose_at(frame.time, player) else return proof_only(true)
  stood = frame.players[player]?.pose else return proof_only(false)
  prove pose.is_close_to(stood, history.arena())
  (kept, given) = (pose.position, stood.position)
  proof_only(
    every door in history.door_spaces() {
      door.low.x < door.high.x + kept.x - given.x
        and door.low.y < door.high.y + kept.y - given.y
        and door.low.z < door.high.z + kept.z - given.z
        and door.low.x + kept.x - given.x < door.high.x
        and door.low.y + kept.y - given.y < door.high.y
        and door.low.z + kept.z - given.z < door.high.z
    }
  )
}

// A ball doesn't slip through a closed door between two steps, however little of it is in the way.
// So doors that meet have no crack between them.
pub fn no_ball_slips_through_a_door(
  history: History,
  time: Int,
  throw: Throw,
  door: Size,
  point: Midstep,
) -> ProofOnly<Bool> {
  claim result

  course = Course.between(throw.from, throw.to) else return proof_only(true)
  verdict = history.judge(time, throw)
  spec is_entered = history.enters_door(time, course, door, point)
  proof if is_entered {
    rewind.entered_door_is_hit(history, time, course, throw.to, door, point)
  }

  proof_only(
    not is_entered or match verdict {
      :tagged(tag) => tag.distance <= point.step
      :blocked(block) => block.distance <= point.step + 1
      :missed => false
      :refused(_) => true
    }
  )
}

// Nor does it slip through a player.
pub fn no_ball_slips_through_a_player(
  history: History,
  time: Int,
  throw: Throw,
  player: Size,
  part: Size,
  point: Midstep,
) -> ProofOnly<Bool> {
  require player != throw.thrower
  claim result

  course = Course.between(throw.from, throw.to) else return proof_only(true)
  verdict = history.judge(time, throw)
  spec is_entered = history.enters_player(time, course, player, part, point)
  proof if is_entered {
    rewind.entered_player_is_hit(history, time, course, throw.to, player, part, point)
  }

  proof_only(
    not is_entered or match verdict {
      :tagged(tag) => tag.distance <= point.step + 1
      :blocked(block) => block.distance <= point.step + 1
      :missed => false
      :refused(_) => true
    }
  )
}

// Recording a frame doesn't open or close a door at an earlier moment.
pub fn the_doors_stay_put(edit history: History, frame: Frame, door: Size, time: Int) -> Bool {
  claim if succeeds { result }

  before = history.was_closed(time, door)
  history.record(frame.time, frame.players, frame.closed)
  history.was_closed(time, door) == before
}

// My lob ends the same way, at the same time and point, whether it's judged all at once or after
// each frame. The first is only possible while the time that it's asked from can still be judged.
pub fn a_lob_ends_the_same_way_bit_by_bit(
  edit history: History,
  later: [Frame],
  time: Int,
  lob: Lob,
) -> ProofOnly<Bool> {
  claim if succeeds { result }

  var verdict = history.judge_lob(time, lob)
  if verdict is :refused(_) { return proof_only(true) }

  for frame in later {
    invariant history.now() is some(now) and time <= now

    // After each frame, the verdict so far is the one that judging it all at once would give.
    invariant history.judge_lob(time, lob) is :refused(:bad_time(_))
      or (history.can_follow(lob, time) and verdict.ends_as(history.judge_lob(time, lob)))

    spec before = history
    history.record(frame.time, frame.players, frame.closed)
    proof rewind.past_is_kept(before, history)
    proof rewind.lob_goes_on(before, history, time, lob, verdict)
    if verdict is :still_flying(newest) { verdict = history.judge_lob(newest, lob) }
  }

  at_once = history.judge_lob(time, lob)
  proof_only(at_once is :refused(:bad_time(_)) or verdict.ends_as(at_once))
}

// However its flight is cut up, a lob doesn't pass through a closed door. If the ball's center is
// in one at any microsecond that was followed, it has been stopped by then. Rounding can take a
// ball with a radius under 4 mm past a door's very edge.
pub fn no_lob_passes_through_a_door(
  history: History,
  time: Int,
  lob: Lob,
  door: Size,
  moment: Int,
) -> ProofOnly<Bool> {
  claim result

  verdict = history.judge_lob(time, lob)
  if verdict is :refused(_) { return proof_only(true) }

  spec is_in_door = history.ball_radius() >= 4
    and history.now() is some(now)
    and time <= moment < min(lob.end(), now)
    and history.door_spaces().get(door) is some(space)
    and space.has(lob.center_at(moment))
    and history.is_closed_at(moment, door)
  proof if is_in_door {
    rewind.door_stops_a_stretch(history, lob, time, door, moment)
  }

  proof_only(not is_in_door or (verdict.touch_time() is some(touch) and touch <= moment))
}

// My ball leaves from where my hand was at the claimed time, however I've moved or turned since.
pub fn a_hand_stays_where_it_was(
  edit history: History,
  later: [Frame],
  time: Int,
  throw: HandThrow,
) -> ProofOnly<Bool> {
  claim if succeeds { result }

  _ = history.pose_at(time, throw.thrower)  // This fails unless the time can be judged.
  spec arm = history.arm_then(time, throw)
  for frame in later {
    invariant history.judge_hand_throw(time, throw) is :refused(:bad_time(_))
      or history.arm_then(time, throw) == arm

    spec before = history
    history.record(frame.time, frame.players, frame.closed)
    proof rewind.arm_is_kept(before, history, time, throw)
  }

  verdict = history.judge_hand_throw(time, throw)
  proof_only(verdict is :refused(:bad_time(_)) or history.arm_then(time, throw) == arm)
}

// I can't make a hand throw from a frame that doesn't have me in play, until the next frame. If it
// does have me, I'm never told otherwise.
pub fn only_a_player_in_play_has_a_hand(
  edit history: History,
  first: Frame,
  second: Frame,
  time: Int,
  throw: HandThrow,
) -> ProofOnly<Bool> {
  require 0 <= throw.thrower < first.players.size
  require first.time <= time < second.time
  claim if succeeds { result }

  spec is_out = first.entry(throw.thrower, history) is none
  history.record(first.time, first.players, first.closed)
  pose = history.pose_at(first.time, throw.thrower)
  prove (pose is none) == is_out
  at_once = history.judge_hand_throw(first.time, throw)
  prove (at_once == :refused(:not_in_play)) == is_out
  spec earlier = history
  history.record(second.time, second.players, second.closed)
  proof rewind.last_tick_goes_on(earlier, history, second.players, time)
  proof unfold history.goes_on_from(earlier, time)
  verdict = history.judge_hand_throw(time, throw)
  prove verdict is :refused(:bad_time(_))
    or (history.pose_then(time, throw.thrower) is none) == is_out
  proof_only(
    (at_once == :refused(:not_in_play)) == is_out
      and (verdict is :refused(:bad_time(_)) or (verdict == :refused(:not_in_play)) == is_out)
  )
}

// No hand throw takes the ball through a door that a frame had as closed, until the next frame.
// Unless it's blocked at once, the door isn't over the feet, and the ball doesn't touch it on the
// way out to the hand, or from there to where the verdict leaves it.
pub fn no_hand_throw_goes_through_a_door(
  edit history: History,
  first: Frame,
  second: Frame,
  door: Size,
  time: rewind.Time,
  throw: HandThrow,
) -> ProofOnly<Bool> {
  require door < first.closed.size, first.closed[door]
  require first.time <= time < second.time
  claim if succeeds { result }

  history.record(first.time, first.players, first.closed)
  history.record(second.time, second.players, second.closed)
  verdict = history.judge_hand_throw(time, throw)
  if verdict is :refused(_) or (verdict is :blocked(block) and block.distance == 0) {
    return proof_only(true)
  }

  proof if history.arm_then(time, throw) is some(arm) {
    rewind.clear_legs_miss_door(history, time, throw.thrower, arm, door)
    if history.is_way_clear(time, throw.thrower, arm, :out_of_clearing) {
      prove every leg: Leg { history.misses_door(time, arm, door, leg) }
    }

    if Course.between(arm.hand, throw.target) is some(path) {
      prove every step: rewind.Distance {
        history.hits_door(time, path, door, step) == history.reaches_door(path, door, step)
      }
    }

    if verdict is :tagged(_) {
      rewind.tag_on_way_is_first(history, time, throw.thrower, arm, door, verdict)
    }
  }

  proof_only(
    history.arm_then(time, throw) is some(arm)
      and not history.covers_feet(time, arm, door)
      and (history.flies_clear(time, throw, arm, door, verdict)
        or history.tags_first(time, arm, door, verdict))
  )
}

// My ball never passes through an opponent on its way out to my hand. If it touches a box of theirs
// that isn't at my back or underfoot, it gets nowhere.
pub fn no_ball_passes_an_opponent_on_its_way_out(
  history: History,
  time: rewind.Time,
  throw: HandThrow,
  player: Size,
  part: Size,
  leg: Leg,
  step: rewind.Distance,
) -> ProofOnly<Bool> {
  require player != throw.thrower
  claim result

  verdict = history.judge_hand_throw(time, throw)
  spec is_met = history.arm_then(time, throw) is some(arm)
    and history.leg_then(time, arm, leg) is some(course)
    and history.meets_player(time, arm, course, player, part, step)
  proof if history.arm_then(time, throw) is some(arm)
      and history.leg_then(time, arm, leg) is some(course) {
    unfold history.is_first_on_course(time, throw.thrower, arm, course, :missed)
  }

  proof_only(
    not is_met or match verdict {
      :tagged(tag) => tag.distance == 0
      :blocked(block) => block.distance == 0
      :missed => false
      :refused(_) => true
    }
  )
}
