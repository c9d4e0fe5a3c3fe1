// Judges a throw that starts from the thrower's hand, where the history has it.

part of rewind

// The ball flies straight from the hand toward `target`, which is a point in the world. `hand` is
// measured from the thrower's feet as body boxes are, and has to come from the server.
pub data HandThrow { thrower: Int, hand: Point, target: Point }

pub type HandRefusal = bad_time(BadTime) | unknown_thrower | not_in_play | out_of_reach | too_long

// Distances are counted from the hand.
pub type HandVerdict = tagged(Tag) | blocked(Block) | missed | refused(HandRefusal)

HandVerdict is Shown {
  fn text(self) -> Text {
    match self {
      :tagged(tag) => "{Verdict.tagged(tag)}"
      :blocked(block) => "{Verdict.blocked(block)}"
      :missed => "{Verdict.missed}"
      :refused(:bad_time(reason)) => "{Verdict.refused(:bad_time(reason))}"
      :refused(:unknown_thrower) => "{Verdict.refused(:unknown_thrower)}"
      :refused(:not_in_play) => "refused: the thrower wasn't in play"
      :refused(:out_of_reach) => "refused: the hand is out of reach"
      :refused(:too_long) => "{Verdict.refused(:too_long)}"
    }
  }
}

// Says what the ball touches first, when it leaves from where the thrower's hand was at that time.
// But the first closed door or opponent on its way out to the hand decides, after 0 mm.
pub simd fn History.judge_hand_throw(self, time: Int, throw: HandThrow) -> HandVerdict {
  spec is_askable = @timeline.can_rewind_to(time) and 0 <= throw.thrower < @settings.players
  spec is_in_play = @pose_then(time, throw.thrower) is not none

  claim if @now() is some(now) and time > now { result == :refused(:bad_time(:in_future)) }
  claim if @now() is some(now) and time < now - @timeline.rewind_limit {
    result == :refused(:bad_time(:beyond_rewind_limit))
  }

  claim (result is :refused(:bad_time(_))) == not @timeline.can_rewind_to(time)
  claim (result == :refused(:unknown_thrower)) == (@timeline.can_rewind_to(time) and not is_askable)
  claim (result == :refused(:not_in_play)) == (is_askable and not is_in_play)
  claim (result == :refused(:out_of_reach)) == (is_in_play and @arm_then(time, throw) is none)

  // The rest is as for a straight throw from the hand, unless something is on the way out to it.
  claim if @arm_then(time, throw) is some(arm) {
    flown = @judge(time, Throw { thrower: throw.thrower, from: arm.hand, to: throw.target })
    is_hand_in_door = flown is :blocked(block) and block.distance == 0
    last = if is_hand_in_door { Leg.level } else { Leg.out_of_clearing }
    if flown is :refused(_) {
      result.is_same_as(flown)
    } else {
      (result.is_same_as(flown) and @is_way_clear(time, throw.thrower, arm, last))
        or @is_first_on_way(time, throw.thrower, arm, last, result)
    }
  }

  claim never allocates
  claim never panics
  claim terminates

  found = @pose_at(time, throw.thrower) catch reason { return :refused(:bad_time(reason)) }
  if not 0 <= throw.thrower < @settings.players { return :refused(:unknown_thrower) }
  pose = found else return :refused(:not_in_play)
  proof pose_is_sound(self, time, throw.thrower)
  (body, footing) = (@settings.stances[pose.stance], @footing_at(time, throw.thrower, pose))
  arm = arms.arm_of(throw.hand, pose, body, footing, @settings.ball_radius)
    else return :refused(:out_of_reach)
  straight = Throw { thrower: throw.thrower, from: arm.hand, to: throw.target }
  flown: HandVerdict = match @judge(time, straight) {
    :tagged(tag) => :tagged(tag)
    :blocked(block) => :blocked(block)
    :missed => :missed
    :refused(:too_long) => return :refused(:too_long)
    :refused(:bad_time(_) | :unknown_thrower) => panic("the time and the thrower were checked")
  }

  // If the way leaves the clearing for a door at the hand, the throw from there has named it.
  is_hand_in_door = flown is :blocked(block) and block.distance == 0
  last = if is_hand_in_door { Leg.level } else { Leg.out_of_clearing }
  @judge_way_out(time, throw.thrower, arm, last) else flown
}

simd fn History.footing_at(self, time: Int, player: Size, pose: Pose) -> Footing {
  proved require @timeline.can_rewind_to(time), player < @settings.players
  claim result == @footing_then(time, player, pose)
  claim never panics

  instant = @timeline.locate(time) catch _ { panic("the time was checked") }
  (earlier, later) =
    (@roster.packed(instant.earlier, player), @roster.packed(instant.later, player))
  (from, to) = @roster.quantizer.stride(earlier, later, instant.weight)
  Footing(pose.position, from, to, @roster.quantizer.rounding())
}
