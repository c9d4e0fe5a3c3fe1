// Judges a throw that starts from the thrower's hand, where the history has it.

part of rewind

// The ball flies straight from the hand toward `target`, which is a point in the world. `hand` is
// measured from the thrower's feet as body boxes are, and has to come from the server.
pub data HandThrow { thrower: Int, hand: Point, target: Point }

pub type HandRefusal = bad_time(BadTime) | unknown_thrower | not_in_play | out_of_reach | too_long

// Distances are counted from the hand.
pub type HandVerdict = tagged(Tag) | blocked(Block) | missed | refused(HandRefusal)

HandVerdict is Shown {
  fn text(self) -> Text {
    match self {
      :tagged(tag) => "{Verdict.tagged(tag)}"
      :blocked(block) => "{Verdict.blocked(block)}"
      :missed => "{Verdict.missed}"
      :refused(:bad_time(reason)) => "{Verdict.refused(:bad_time(reason))}"
      :refused(:unknown_thrower) => "{Verdict.refused(:unknown_thrower)}"
      :refused(:not_in_play) => "refused: the thrower wasn't in play"
      :refused(:out_of_reach) => "refused: the hand is out of reach"
      :refused(:too_long) => "{Verdict.refused(:too_long)}"
    }
  }
}

// Says what the ball touches first, when it leaves from where the thrower's hand was at that time.
// A closed door that the hand reaches through blocks the ball at once.
pub simd fn History.judge_hand_throw(self, time: Int, throw: HandThrow) -> HandVerdict {
  spec is_askable = @timeline.can_rewind_to(time) and 0 <= throw.thrower < @settings.players
  spec is_in_play = @pose_then(time, throw.thrower) is not none

  claim if @now() is some(now) and time > now { result == :refused(:bad_time(:in_future)) }
  claim if @now() is some(now) and time < now - @timeline.rewind_limit {
    result == :refused(:bad_time(:beyond_rewind_limit))
  }

  claim (result is :refused(:bad_time(_))) == not @timeline.can_rewind_to(time)
  claim (result == :refused(:unknown_thrower)) == (@timeline.can_rewind_to(time) and not is_askable)
  claim (result == :refused(:not_in_play)) == (is_askable and not is_in_play)
  claim (result == :refused(:out_of_reach)) == (is_in_play and @arm_then(time, throw) is none)

  // The rest is as for a straight throw from the hand, unless there's a door on the arm.
  claim if @arm_then(time, throw) is some(arm) {
    flown = @judge(time, Throw { thrower: throw.thrower, from: arm.hand, to: throw.target })
    if flown is :refused(_) or @is_first_on_arm(time, arm, none) {
      result.is_same_as(flown)
    } else {
      result is :blocked(block) and block.distance == 0 and @is_first_on_arm(time, arm, block.door)
    }
  }

  claim never allocates
  claim never panics
  claim terminates

  found = @pose_at(time, throw.thrower) catch reason { return :refused(:bad_time(reason)) }
  if not 0 <= throw.thrower < @settings.players { return :refused(:unknown_thrower) }
  pose = found else return :refused(:not_in_play)
  from = hands.place_of(throw.hand, pose) else return :refused(:out_of_reach)
  flown: HandVerdict = match @judge(time, Throw {
    thrower: throw.thrower,
    from,
    to: throw.target,
  }) {
    :tagged(tag) => :tagged(tag)
    :blocked(block) => :blocked(block)
    :missed => :missed
    :refused(:too_long) => return :refused(:too_long)
    :refused(:bad_time(_) | :unknown_thrower) => panic("the time and the thrower were checked")
  }

  arm = Arm { footing: @footing_at(time, throw.thrower, pose), hand: from }
  door = @door_on_arm(time, arm) else return flown
  :blocked(Block { door, distance: 0 })
}

simd fn History.footing_at(self, time: Int, player: Size, pose: Pose) -> Footing {
  proved require @timeline.can_rewind_to(time), player < @settings.players
  claim result == @footing_then(time, player, pose)
  claim never panics

  instant = @timeline.locate(time) catch _ { panic("the time was checked") }
  (earlier, later) =
    (@roster.packed(instant.earlier, player), @roster.packed(instant.later, player))
  (from, to) = @roster.quantizer.stride(earlier, later, instant.weight)
  Footing(pose.position, from, to)
}

// The lowest of the doors that were closed at that time, and that the arm goes through.
simd fn History.door_on_arm(self, time: Int, arm: Arm) -> Size? {
  proved require @timeline.can_rewind_to(time)
  claim @is_first_on_arm(time, arm, result)
  claim never panics

  slot = @timeline.slot_at(time) catch _ { panic("the time was checked") }
  patch = @doors.patch(arm.bounds())
  prove every door in 0..@settings.doors.size {
    if @stops_arm(time, arm, door) { @doors.is_crossed(patch, door) }
  } by {
    prove arm.goes_through(@settings.doors[door]) == arm.is_through(@settings.doors[door])
  }

  for group in 0..@doors.group_count() {
    invariant every door in 0..group * group_size { not @stops_arm(time, arm, door) }

    var crossed = @doors.crossed_by(patch, group).among(@door_states.closed_in(slot, group))
    while crossed.pop() is some(member) {
      invariant every left: Member {
        if crossed.has(left) {
          group * group_size + left < @settings.doors.size
            and @is_closed_at(time, group * group_size + left)
        }
      }

      invariant every door in group * group_size..(group + 1) * group_size {
        if @stops_arm(time, arm, door) { crossed.has(door - group * group_size) }
      }

      decreases crossed.as_number()

      door = group * group_size + member
      if arm.goes_through(@settings.doors[door]) { return door }
    }
  }

  none
}
