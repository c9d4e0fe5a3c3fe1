// Keeps the last few seconds of a game's poses and doors, so that its server can judge each throw
// as the thrower saw it.
//
// Call `History.record` once a tick, and `History.judge` for each straight throw. One that starts
// from the thrower's hand is for `History.judge_hand_throw`, in hand_throws.stet, and a ball that
// takes time is for `History.judge_lob`, in lobs.stet. Lengths are in millimeters with z up, and
// times are in microseconds on the server's clock.

pub module

part search
part hand_throws
part way_out
part lobs
part meaning/throws
part meaning/hand_throws
part meaning/lobs
part lemmas/recording
part lemmas/blocking
part lemmas/tagging
part lemmas/reaching
part lemmas/lobbing
part lemmas/resuming

import masks
import ./core/arcs { Age, Arc }
import ./core/arms { Arm, Leg, Way }
import ./core/bodies { Parts, parts_at_once }
import ./core/clearing { Clearing }
import ./core/contact
import ./core/door_states { DoorStates }
import ./core/doors { Doors, Stroke }
import ./core/flight { Course, LastStep, Midstep }
import ./core/floor { FloorMask }
import ./core/footing { Footing, every_shaft }
import ./core/lemmas/arithmetic
import ./core/lineup { Strip }
import ./core/members { Member, Members, group_size, groups_of }
import ./core/poses { Packed, Quantizer, Spot }
import ./core/roster { Roster, in_play }
import ./core/settings
import ./core/space { Area, kilometer }
import ./core/timeline { Instant, Timeline }
import ./core/whereabouts { Whereabouts }

pub type Radius = flight.Radius
pub type Distance = flight.Distance

pub type Stance = poses.Stance

pub type Point = space.Point
pub type Bounds = space.Bounds
pub type Pose = poses.Pose
pub type Player = roster.Player
pub type LeftOut = roster.LeftOut
pub type Settings = settings.Settings
pub type SettingsError = settings.SettingsError
pub type Time = timeline.Time
pub type BadTime = timeline.BadTime

pub type FrameError =
  | not_after_newest
  | wrong_player_count
  | wrong_door_count
  | unknown_stance(Size)

FrameError is Shown {
  fn text(self) -> Text {
    match self {
      :not_after_newest => "the frame's time isn't after the newest frame's"
      :wrong_player_count => "the frame doesn't have one entry for each player"
      :wrong_door_count => "the frame doesn't have one entry for each door"
      :unknown_stance(player) => "player {player} has a stance that isn't in the settings"
    }
  }
}

// The straight line that the ball's center follows. The ball passes through its own thrower.
pub data Throw { thrower: Int, from: Point, to: Point }

// `part` is a position in that stance's list of boxes. `distance` is how far the ball had flown.
//
// A tag is current if every frame, from the last one at or before the claimed time up to the
// newest, has the player in play with the same generation.
pub data Tag { player: Size, stance: Stance, part: Size, distance: Distance, is_current: Bool }
pub data Block { door: Size, distance: Distance }

pub type Refusal = bad_time(BadTime) | unknown_thrower | too_long
pub type Verdict = tagged(Tag) | blocked(Block) | missed | refused(Refusal)

Verdict is Shown {
  fn text(self) -> Text {
    match self {
      :tagged(tag) => {
        caveat = if tag.is_current { "" } else { ", no longer current" }
        "tagged player {tag.player} on part {tag.part} after {tag.distance} mm{caveat}"
      }
      :blocked(block) => "blocked by door {block.door} after {block.distance} mm"
      :missed => "missed"
      :refused(:bad_time(:in_future)) => "refused: the time is in the future"
      :refused(:bad_time(:beyond_rewind_limit)) => "refused: the time is beyond the rewind limit"
      :refused(:bad_time(:not_recorded)) => "refused: the history doesn't hold that time"
      :refused(:unknown_thrower) => "refused: there is no such thrower"
      :refused(:too_long) => "refused: the throw is longer than {flight.max_length} mm"
    }
  }
}

// All of its memory is allocated when it's made.
pub type History {
  settings: Settings,
  bodies: List<List<Parts>>,  // One for each stance.
  doors: Doors,
  door_floor: FloorMask,
  timeline: Timeline,
  whereabouts: Whereabouts,
  roster: Roster,
  door_states: DoorStates,
}
  claim @settings.is_valid() and @settings.ball_radius >= 1
  claim @roster.slots == @timeline.capacity()
    and @roster.players == @settings.players
    and @roster.quantizer.arena() == @settings.arena
  claim every arrival in @roster.arrivals {
    if arrival is some(time) { @timeline.now() is some(now) and time <= now }
  }

  claim @door_states.slots == @timeline.capacity() and @door_states.doors == @settings.doors.size
  claim @whereabouts.slots() == @timeline.capacity()
    and @whereabouts.players() == @settings.players
    and @whereabouts.quantizer == @roster.quantizer
    and @settings.is_reach(@whereabouts.reach)

  // The masks have every player of every frame, all the way to the next.
  claim is_tracked(@whereabouts, @timeline, @roster, @settings.stances.size)
  claim @bodies.size == @settings.stances.size and every stance, boxes in @settings.stances {
    bodies.are_parts_of(@bodies[stance], boxes, @settings.ball_radius)
  }

  claim @doors.are_drawn_for(@settings.doors, @settings.ball_radius)
  claim every door in @settings.doors {
    @door_floor.covers(@whereabouts.floor, Area.around(door.low, door.high, @settings.ball_radius))
  }

pub fn History.new(take setup: Settings) -> History fails SettingsError {
  claim succeeds == (old setup).is_valid()
  claim if succeeds {
    result.now() is none
      and result.timeline.rewind_limit == (old setup).rewind_limit
      and result.settings == Settings { ..old setup, ball_radius: max((old setup).ball_radius, 1) }
      and result.timeline.capacity() == (old setup).frames
  }

  setup.validate()

  // A mere point could be on one side of a corner at one step, and on the other at the next.
  setup.ball_radius = max(setup.ball_radius, 1)
  whereabouts = Whereabouts(setup)
  History {
    door_floor: doors.floor_mask(setup.doors, setup.ball_radius, whereabouts.floor),
    bodies: setup.stances.map(boxes => bodies.parts_of(boxes, setup.ball_radius)),
    doors: Doors(setup.doors, setup.ball_radius, whereabouts.lattice),
    timeline: Timeline(setup.frames, setup.rewind_limit),
    whereabouts,
    roster: Roster(Quantizer(setup.arena), setup.frames, setup.players),
    door_states: DoorStates(setup.frames, setup.doors.size),
    settings: setup,
  }
}

// The time of the newest frame.
pub fn History.now(self) -> Time? { @timeline.now() }

// Adds a frame, in place of the oldest one if the ring is full. It has an entry for each player,
// which is none for one who isn't in play, and for each door, which is true if it's closed. A frame
// that's rejected changes nothing.
//
// A player whose feet are outside the arena is recorded as none, and the result says so.
pub fn History.record(
  edit self,
  time: Time,
  players: [Player?],
  closed: [Bool],
) -> ignorable LeftOut fails FrameError {
  claim succeeds == (old self).is_good_frame(time, players, closed)
  claim if succeeds { result.is_for(players, @settings.arena) }
  claim if fails { identical(self, old self) } else { @now() == time }
  claim @timeline.rewind_limit == old @timeline.rewind_limit and @settings == old @settings

  // Only the oldest frame is ever dropped, and only from a full ring.
  claim if succeeds {
    @timeline.count == min(old @timeline.count + 1, @timeline.capacity())
      and every frame in 0..@timeline.count - 1 {
        @timeline.time_of(frame)
          == (old @timeline).time_of(frame + old @timeline.count + 1 - @timeline.count)
      }
  }

  claim @timeline.capacity() == old @timeline.capacity()
  claim if succeeds { @has_newest(players, old @roster.newest) }
  claim if succeeds {
    every slot in 0..@timeline.capacity() {
      slot == @timeline.newest_slot() or @has_same_poses(old self, slot)
    }
  }

  claim if succeeds and @timeline.newest_slot() is some(newest) {
    every door, is_closed in closed { @door_states.is_closed(newest, door) == is_closed }
  }

  claim if succeeds {
    every slot in 0..@timeline.capacity() {
      slot == @timeline.newest_slot() or every door in 0..closed.size {
        @door_states.is_closed(slot, door) == (old @door_states).is_closed(slot, door)
      }
    }
  }

  claim if succeeds { @has_stays_after(old self, time) }
  claim if succeeds { @is_next_after(old self, players) }
  claim if succeeds { @has_slots_of(old self) }
  claim never allocates
  claim never panics

  @validate_frame(time, players, closed)

  previous = @timeline.newest_slot()
  slot = @timeline.add(time)
  left_out = @roster.store(slot, time, players)
  @door_states.store(slot, closed)
  proof stored_frame_is_sound(@roster, slot, players, old @roster.newest, @settings.stances.size)
  proof ready_for_frame(old self, @roster, slot)
  @whereabouts.add(@roster.row(previous else slot), @roster.row(slot))
  proof tracking_goes_on(old self, @whereabouts, @timeline, @roster, slot)
  left_out
}

fn History.validate_frame(self, time: Time, players: [Player?], closed: [Bool]) fails FrameError {
  claim succeeds == @is_good_frame(time, players, closed)
  claim never panics

  if not @timeline.can_add(time) { fail :not_after_newest }
  if players.size != @settings.players { fail :wrong_player_count }
  if closed.size != @settings.doors.size { fail :wrong_door_count }
  for number, entry in players {
    player = entry else continue
    if player.pose.stance >= @settings.stances.size { fail :unknown_stance(number) }
  }
}

// Where a player was at that time, or none if there was no such player in play.
pub simd fn History.pose_at(self, time: Int, player: Int) -> Pose? fails BadTime {
  claim succeeds == @timeline.can_rewind_to(time)
  claim if succeeds { result == @pose_then(time, player) }
  claim if succeeds and 0 <= player < @settings.players {
    every frame in 0..@timeline.count - 1 {
      if @timeline.is_last_by(frame, time)
          and not @roster.entry(@timeline.slot_of(frame + 1), player).is_continuous() {
        result == @roster.quantizer.unpack(@roster.entry(@timeline.slot_of(frame), player))
      }
    }
  }

  claim never panics

  instant = @timeline.locate(time)
  if 0 <= player < @settings.players { @pose_in(instant, player) } else { none }
}

inline fn History.pose_in(self, instant: Instant, player: Size) -> Pose? {
  proved require instant.earlier < @roster.slots, instant.later < @roster.slots
  proved require player < @roster.players

  @roster.quantizer.between(
    @roster.packed(instant.earlier, player),
    @roster.packed(instant.later, player),
    instant.weight,
  )
}

// Whether a door was closed in the last frame at or before that time.
pub simd fn History.was_closed(self, time: Int, door: Size) -> Bool fails BadTime {
  require door < @settings.doors.size
  claim succeeds == @timeline.can_rewind_to(time)
  claim if succeeds { result == @is_closed_at(time, door) }
  claim never panics

  @door_states.closed_in(@timeline.slot_at(time), door / group_size).has(door % group_size)
}

// Says what the ball touches first, in the world as it was at that time. The time and the throw can
// come straight from a client. In a tie, a door comes before a player, and then the lower number.
pub simd fn History.judge(self, time: Int, throw: Throw) -> Verdict {
  claim if @now() is some(now) and time > now { result == :refused(:bad_time(:in_future)) }
  claim if @now() is some(now) and time < now - @timeline.rewind_limit {
    result == :refused(:bad_time(:beyond_rewind_limit))
  }

  claim if @timeline.can_rewind_to(time) {
    result is not :refused(:bad_time(_))
  } else {
    result is :refused(:bad_time(_))
  }

  claim (result is not :refused(_))
    == (@timeline.can_rewind_to(time)
      and 0 <= throw.thrower < @settings.players
      and throw.from.squared_distance_to(throw.to) <= kilometer * kilometer)

  claim (result == :refused(:unknown_thrower))
    == (@timeline.can_rewind_to(time) and not 0 <= throw.thrower < @settings.players)

  // Nobody is tagged at or beyond any place where the ball touches a closed door.
  claim if result is not :refused(_) and Course.between(throw.from, throw.to) is some(path) {
    every door: Size {
      every step: Distance {
        if @hits_door(time, path, door, step) { result.stops_by_door(door, step) }
      }
    }
  }

  // Only a closed door blocks a throw, and only if the ball touches it.
  claim if result is :blocked(stop) {
    Course.between(throw.from, throw.to) is some(path)
      and @hits_door(time, path, stop.door, stop.distance)
  }

  // A throw that touches anyone but its thrower doesn't miss, and isn't stopped any later.
  claim if result is not :refused(_) and Course.between(throw.from, throw.to) is some(path) {
    every player: Size {
      every part: Size {
        every step: Distance {
          if player != throw.thrower and @hits_player(time, path, player, part, step) {
            result.stops_by_player(player, step)
          }
        }
      }
    }
  }

  // Nobody is tagged unless the ball touches them, where `pose_at` has them.
  claim if result is :tagged(tag) {
    tag.player != throw.thrower
      and Course.between(throw.from, throw.to) is some(path)
      and @is_true_tag(time, path, tag)
  }

  claim if result is :tagged(tag) { tag.is_current == @has_stayed_since(time, tag.player) }

  claim never allocates
  claim never panics
  claim terminates

  slot = @timeline.slot_at(time) catch reason { return :refused(:bad_time(reason)) }
  if not 0 <= throw.thrower < @settings.players { return :refused(:unknown_thrower) }
  verdict = @first_touch(slot, time, throw, arm: none)
  proof if Course.between(throw.from, throw.to) is some(path) {
    unfold @is_first_on_course(time, throw.thrower, none, path, verdict)
  }

  verdict
}
