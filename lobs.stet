// Judges a ball that takes time and arcs, as a run of short straight throws.

part of rewind

pub type Lob = arcs.Lob
pub type Velocity = arcs.Velocity

// `time` is when the stretch that touched began, and `point` is where the ball's center was at the
// touch. The rest is as in the Tag or the Block of a throw at that time.
pub data LobTag {
  player: Size,
  stance: Stance,
  part: Size,
  time: Time,
  point: Point,
  is_current: Bool,
}

pub data LobBlock { door: Size, time: Time, point: Point }

pub type LobRefusal = bad_time(BadTime) | unknown_thrower | beyond_limits | outside_flight

// A lob that's still flying has the newest frame's time, which is the time to ask from next.
pub type LobVerdict =
  | tagged(LobTag)
  | blocked(LobBlock)
  | missed
  | still_flying(Time)
  | refused(LobRefusal)

LobVerdict is Shown {
  fn text(self) -> Text {
    match self {
      :tagged(tag) => {
        caveat = if tag.is_current { "" } else { ", no longer current" }
        "tagged player {tag.player} on part {tag.part} {touch_text(tag.time, tag.point)}{caveat}"
      }
      :blocked(block) => "blocked by door {block.door} {touch_text(block.time, block.point)}"
      :missed => "missed"
      :still_flying(time) => "still flying at {time} us"
      :refused(:bad_time(reason)) => "{Verdict.refused(:bad_time(reason))}"
      :refused(:unknown_thrower) => "{Verdict.refused(:unknown_thrower)}"
      :refused(:beyond_limits) => "refused: the lob is beyond the limits"
      :refused(:outside_flight) => "refused: the time is outside the flight"
    }
  }
}

fn touch_text(time: Time, point: Point) -> Text {
  "at {time} us, at ({point.x}, {point.y}, {point.z})"
}

const millisecond = 1000

// Follows a lob from that time to its end, or to the newest frame if that comes sooner, and says
// what the ball touches first. Ask from its release, and then from each time at which it's still
// flying. The flight is cut at every whole millisecond after the release and at every frame, and
// each stretch is judged as a straight throw at the moment when it begins.
pub simd fn History.judge_lob(self, time: Int, lob: Lob) -> LobVerdict {
  spec is_askable = @timeline.can_rewind_to(time) and 0 <= lob.thrower < @settings.players

  claim if @now() is some(now) and time > now { result == :refused(:bad_time(:in_future)) }
  claim if @now() is some(now) and time < now - @timeline.rewind_limit {
    result == :refused(:bad_time(:beyond_rewind_limit))
  }

  claim (result is :refused(:bad_time(_))) == not @timeline.can_rewind_to(time)
  claim (result == :refused(:unknown_thrower)) == (@timeline.can_rewind_to(time) and not is_askable)
  claim (result == :refused(:beyond_limits)) == (is_askable and not lob.is_within_limits())
  claim (result is not :refused(_)) == @can_follow(lob, time)

  // The first stretch that doesn't miss decides.
  claim if result is :tagged(_) | :blocked(_) { @is_first_touch(lob, time, result) }
  claim if result is :missed {
    @now() is some(now) and lob.end() <= now and @misses_until(lob, time, lob.end())
  }

  claim if result is :still_flying(now) {
    now == @now() and now < lob.end() and @misses_until(lob, time, now)
  }

  claim never allocates
  claim never panics
  claim terminates

  _ = @timeline.slot_at(time) catch reason { return :refused(:bad_time(reason)) }
  if not 0 <= lob.thrower < @settings.players { return :refused(:unknown_thrower) }
  arc = Arc.of(lob) else return :refused(:beyond_limits)
  if not time - arc.duration < lob.release <= time { return :refused(:outside_flight) }

  // The lob's end may be too late for an Int, so this counts from the release.
  var age: Age = time - lob.release
  while age < arc.duration {
    invariant @timeline.can_rewind_to(lob.release + age)
    invariant lob.release + age == time or age == arc.duration or @is_cut(lob, lob.release + age)

    // Every stretch so far has missed.
    invariant @misses_until(lob, time, lob.release + age)
    decreases arc.duration - age

    start = lob.release + age
    if start == @now() { return :still_flying(start) }
    slot = @timeline.slot_at(start) catch _ { panic("it's between two times that can be judged") }
    proof timeline.next_frame_is_later(@timeline, start)
    tick_end = age + min(@timeline.next_time(slot) - start, arc.duration - age)

    // Most ticks of a flight are far from everything.
    space = arc.bounds(age, tick_end)
    is_near_door = @closed_door_near(slot, space, u32(@settings.ball_radius)) is not none
    if is_near_door or @has_opponent_near(slot, lob.thrower, space) {
      if @follow(lob, arc, age, tick_end) is some(verdict) { return verdict }
    } else {
      proof clear_tick_misses(self, slot, lob, arc, age, tick_end)
    }

    age = tick_end
  }

  :missed
}

// If this is false, no throw inside that space tags anyone, from that slot's frame until the next.
// It needs no course and rebuilds no pose, so a whole tick costs less than one stretch does in
// `try_players`.
simd fn History.has_opponent_near(self, slot: Size, thrower: Size, space: Bounds) -> Bool {
  proved require slot < @timeline.capacity()
  claim result or every player in 0..@settings.players {
    player == thrower or not @is_player_near(slot, player, space)
  }

  claim never panics

  (lattice, reach) = (@whereabouts.lattice, @whereabouts.reach_from_spot(slot))
  for group in 0..groups_of(@settings.players) {
    invariant every player in 0..group * group_size {
      player == thrower or not @is_player_near(slot, player, space)
    }

    first_player = group * group_size
    spots = @roster.spots_from(slot, first_player)
    var marked = @whereabouts.around(slot, group, space).without(thrower - first_player)
    while marked.pop() is some(member) {
      invariant every player in first_player..first_player + group_size {
        if player != thrower and @is_player_near(slot, player, space) {
          marked.has(player - first_player)
        }
      }

      decreases marked.as_number()

      (x, y) = lattice.locate(spots[member])
      if space.is_over(x, y, reach) { return true }
    }
  }

  false
}

// Judges the stretches between two ages that have no frame between them. Returns none if they all
// miss.
simd fn History.follow(self, lob: Lob, arc: Arc, first: Age, last: Age) -> LobVerdict? {
  spec start = lob.release + first

  proved require @is_tick_of(lob, arc, first, last)

  claim if result is some(verdict) {
    @is_first_touch(lob, start, verdict)
  } else {
    @misses_until(lob, start, lob.release + last)
  }

  claim never panics

  var age: Age = first, from = arc.at(first)
  while age < last {
    invariant first <= age <= last and from == arc.at(age)
    invariant age == first or age == last or age % millisecond == 0
    invariant @misses_until(lob, start, lob.release + age)
    decreases last - age

    (time, next) = (lob.release + age, min(age - age % millisecond + millisecond, last))
    throw = Throw { thrower: lob.thrower, from, to: arc.at(next) }
    proof stretch_is_thrown(self, lob, arc, first, last, age, next)
    match @judge(time, throw) {
      :tagged(Tag { player, stance, part, distance, is_current }) => {
        point = throw.point_at(distance)
        return :tagged(LobTag { player, stance, part, time, point, is_current })
      }
      :blocked(Block { door, distance }) => {
        return :blocked(LobBlock { door, time, point: throw.point_at(distance) })
      }
      :missed => (age, from) = (next, throw.to)
      :refused(_) => panic("a stretch is short, and its time and its thrower were checked")
    }
  }

  none
}

fn Throw.point_at(self, step: Distance) -> Point {
  proved require Course.between(@from, @to) is some(path) and step <= path.length
  claim Course.between(@from, @to) is some(path) and path.is_at(step, result)
  claim never panics

  course = Course.between(@from, @to) else panic("it was judged, so it isn't too long")
  course.point_at(step)
}
