// Keeps the last few seconds of a game's poses and doors, so that its server can judge each throw
// as the thrower saw it.
//
// Call `History.record` once a tick, and `History.judge` for each claim. Lengths are in millimeters
// with z up, and times are in microseconds on the server's clock.

pub module

part meaning

import masks
import ./core/occupancy { Footprint, Grid, Occupancy, Route }
import ./core/poses { Packed, Quantizer }
import ./core/settings
import ./core/space
import ./core/timeline { Instant, Timeline }
import ./core/flight { Flight, LastStep }

pub type Radius = flight.Radius
pub type Distance = flight.Distance

pub type Stance = poses.Stance

pub type Point = space.Point
pub type Bounds = space.Bounds
pub type Pose = poses.Pose
pub type Settings = settings.Settings
pub type SettingsError = settings.SettingsError
pub type Time = timeline.Time
pub type BadTime = timeline.BadTime

// A player in one frame. Change `generation` whenever they teleport or respawn, or someone else
// takes their number: two poses are only blended if their generations are equal. It's a count and
// not a flag so that a jump isn't lost along with a frame that was skipped or rejected.
pub data Player { pose: Pose, generation: Int }

pub type FrameError =
  | not_after_newest
  | wrong_player_count
  | wrong_door_count
  | outside_arena(Size)
  | unknown_stance(Size)

FrameError is Shown {
  fn text(self) -> Text {
    match self {
      :not_after_newest => "the frame's time isn't after the newest frame's"
      :wrong_player_count => "the frame doesn't have one entry for each player"
      :wrong_door_count => "the frame doesn't have one entry for each door"
      :outside_arena(player) => "player {player} is outside the arena"
      :unknown_stance(player) => "player {player} has a stance that isn't in the settings"
    }
  }
}

// The straight line that the ball's center follows. The ball passes through its own thrower.
pub data Throw { thrower: Int, from: Point, to: Point }

// `part` is a position in that stance's list of boxes. `distance` is how far the ball had flown.
pub data Tag { player: Size, stance: Stance, part: Size, distance: Distance }
pub data Block { door: Size, distance: Distance }

pub type Refusal = bad_time(BadTime) | unknown_thrower | too_long
pub type Verdict = tagged(Tag) | blocked(Block) | missed | refused(Refusal)

Verdict is Shown {
  fn text(self) -> Text {
    match self {
      :tagged(tag) => "tagged player {tag.player} on part {tag.part} after {tag.distance} mm"
      :blocked(block) => "blocked by door {block.door} after {block.distance} mm"
      :missed => "missed"
      :refused(:bad_time(:in_future)) => "refused: the time is in the future"
      :refused(:bad_time(:beyond_rewind_limit)) => "refused: the time is beyond the rewind limit"
      :refused(:bad_time(:not_recorded)) => "refused: the history doesn't hold that time"
      :refused(:unknown_thrower) => "refused: there is no such thrower"
      :refused(:too_long) => "refused: the throw is longer than {flight.max_length} mm"
    }
  }
}

// All of its memory is allocated when it's made.
pub type History {
  settings: Settings,
  quantizer: Quantizer,
  grid: Grid,
  // A ball that's further than this from a player's feet, seen from above, misses them.
  reach: u32,
  door_masks: List<Occupancy>,  // One for each group of 64 doors.
  generations: List<Int?>,      // Each player's, in the newest frame.
  timeline: Timeline,

  // Each of these has a row for each slot of the timeline.
  poses: List<Packed>,
  closed: List<u64>,              // A bit for each door.
  player_masks: List<Occupancy>,  // These cover every moment from the frame before to this one.
}
  claim @poses.size == @timeline.capacity() * @settings.players
    and @generations.size == @settings.players
  claim @closed.size == @timeline.capacity() * groups_of(@settings.doors.size)
  claim @door_masks.size == groups_of(@settings.doors.size)
  claim every door, space in @settings.doors {
    @door_masks[door / 64].covers(
      door % 64,
      @grid.footprint(space.low, space.high, u32(@settings.ball_radius)),
    )
  }

pub fn History.new(take setup: Settings) -> History fails SettingsError {
  claim if succeeds {
    result.now() is none
      and result.timeline.rewind_limit == (old setup).rewind_limit
      and result.settings == old setup
      and result.timeline.capacity() == (old setup).frames
  }

  setup.validate()
  grid = Grid(setup.arena)
  doors = setup.doors
  History {
    quantizer: Quantizer(setup.arena),
    grid,
    reach: settings.reach(setup),
    door_masks: List.filled_by(groups_of(doors.size), group => {
      Occupancy.of_group(
        group,
        doors.size,
        door => grid.footprint(doors[door].low, doors[door].high, u32(setup.ball_radius)),
      )
    }),
    generations: List.filled(setup.players, none),
    timeline: Timeline(setup.frames, setup.rewind_limit),
    poses: List.filled(setup.frames * setup.players, poses.absent),
    closed: List.filled(setup.frames * groups_of(doors.size), 0),
    player_masks: List.filled(setup.frames * groups_of(setup.players), occupancy.vacant),
    settings: setup,
  }
}

// A mask has a bit for each of 64 players or doors.
fn groups_of(count: Size) -> Size { (count + 63) / 64 }

// The time of the newest frame.
pub fn History.now(self) -> Time? { @timeline.now() }

// Adds a frame, in place of the oldest one if the ring is full. It has an entry for each player,
// which is none for one who isn't in play, and for each door, which is true if it's closed. A frame
// that's rejected changes nothing.
pub fn History.record(edit self, time: Time, players: [Player?], closed: [Bool]) fails FrameError {
  claim if fails { identical(self, old self) } else { @now() == time }
  claim @timeline.rewind_limit == old @timeline.rewind_limit and @settings == old @settings
  claim if succeeds { @has_newest(players, old @generations) }
  claim if succeeds {
    every slot in 0..@timeline.capacity() {
      slot == @timeline.newest_slot() or @has_same_poses(old self, slot)
    }
  }

  claim if succeeds and @timeline.newest_slot() is some(newest) {
    every door, is_closed in closed { @is_closed_in(newest, door) == is_closed }
  }

  claim if succeeds {
    every slot in 0..@timeline.capacity() {
      slot == @timeline.newest_slot() or every door in 0..closed.size {
        @is_closed_in(slot, door) == (old self).is_closed_in(slot, door)
      }
    }
  }

  claim never allocates

  @validate_frame(time, players, closed)

  previous = @timeline.newest_slot()
  slot = @timeline.add(time)
  @store_poses(slot, players)
  @store_doors(slot, closed)
  @store_masks(slot, previous else slot)
}

fn History.store_poses(edit self, slot: Size, players: [Player?]) {
  for number, entry in players {
    @poses[slot * @settings.players + number] = if entry is some(player) {
      @quantizer.pack(player.pose, is_continuous: @generations[number] == player.generation)
    } else {
      poses.absent
    }

    @generations[number] = entry?.generation
  }
}

fn History.store_doors(edit self, slot: Size, closed: [Bool]) {
  groups = groups_of(closed.size)
  for group in 0..groups {
    invariant every done in 0..min(group * 64, closed.size) {
      has_bit(@closed[slot * groups + done / 64], done % 64) == closed[done]
    }

    @closed[slot * groups + group] =
      masks.bitmask_x64(member => closed.get(group * 64 + member) == true)
  }
}

fn History.store_masks(edit self, slot: Size, previous: Size) {
  groups = groups_of(@settings.players)
  for group in 0..groups {
    @player_masks[slot * groups + group] =
      Occupancy.of_group(group, @settings.players, player => @sweep(player, previous, slot))
  }
}

// Covers a player in two frames, and on the way between them.
fn History.sweep(self, player: Size, earlier: Size, later: Size) -> Footprint? {
  from = @quantizer.unpack(@packed(earlier, player))?.position
  to = @quantizer.unpack(@packed(later, player))?.position
  @grid.footprint(try (from else to), try (to else from), @reach)
}

fn History.packed(self, slot: Size, player: Size) -> Packed {
  @poses[slot * @settings.players + player]
}

fn History.validate_frame(self, time: Time, players: [Player?], closed: [Bool]) fails FrameError {
  if not @timeline.can_add(time) { fail :not_after_newest }
  if players.size != @settings.players { fail :wrong_player_count }
  if closed.size != @settings.doors.size { fail :wrong_door_count }
  for number, entry in players {
    player = entry else continue
    if not @settings.arena.has(player.pose.position) { fail :outside_arena(number) }
    if player.pose.stance >= @settings.stances.size { fail :unknown_stance(number) }
  }
}

// Where a player was at that time, or none if there was no such player in play.
pub simd fn History.pose_at(self, time: Int, player: Int) -> Pose? fails BadTime {
  claim if succeeds and 0 <= player < @settings.players {
    every frame in 0..@timeline.count - 1 {
      if @timeline.is_last_by(frame, time)
          and not @packed(@timeline.slot_of(frame + 1), player).is_continuous() {
        result == @quantizer.unpack(@packed(@timeline.slot_of(frame), player))
      }
    }
  }

  instant = @timeline.locate(time)
  if 0 <= player < @settings.players { @pose_in(instant, player) } else { none }
}

inline fn History.pose_in(self, instant: Instant, player: Size) -> Pose? {
  @quantizer.between(
    @packed(instant.earlier, player),
    @packed(instant.later, player),
    instant.weight,
  )
}

// Whether a door was closed in the last frame at or before that time.
pub simd fn History.was_closed(self, time: Int, door: Size) -> Bool fails BadTime {
  require door < @settings.doors.size

  ((@closed_in(@timeline.locate(time), door / 64) >> (door % 64)) & 1) == 1
}

fn History.closed_in(self, instant: Instant, group: Size) -> u64 {
  @closed[instant.earlier * groups_of(@settings.doors.size) + group]
}

// Says what the ball touches first, in the world as it was at that time. The time and the throw can
// come straight from a client. In a tie, a door comes before a player, and then the lower number.
pub simd fn History.judge(self, time: Int, throw: Throw) -> Verdict {
  claim if @now() is some(now) and time > now { result == :refused(:bad_time(:in_future)) }
  claim if @now() is some(now) and time < now - @timeline.rewind_limit {
    result == :refused(:bad_time(:beyond_rewind_limit))
  }

  claim if @can_rewind_to(time) {
    result is not :refused(:bad_time(_))
  } else {
    result is :refused(:bad_time(_))
  }

  claim (result is not :refused(_))
    == (@can_rewind_to(time)
      and 0 <= throw.thrower < @settings.players
      and Flight.between(throw.from, throw.to) is not none)

  // Nobody is tagged at or beyond the place where the ball touches a closed door.
  claim if result is not :refused(_) and Flight.between(throw.from, throw.to) is some(line) {
    every door in 0..@settings.doors.size {
      every step in 0..=line.length {
        if @is_closed_at(time, door) and @touches_door(line, door, step) { result.stops_by(step) }
      }
    }
  }

  // Only a closed door blocks a throw, and only if the ball touches it.
  claim if result is :blocked(stop) and Flight.between(throw.from, throw.to) is some(line) {
    @is_closed_at(time, stop.door) and @touches_door(line, stop.door, stop.distance)
  }

  claim never allocates
  claim terminates

  instant = @timeline.locate(time) catch reason { return :refused(:bad_time(reason)) }
  if not 0 <= throw.thrower < @settings.players { return :refused(:unknown_thrower) }
  path = Flight.between(throw.from, throw.to) else return :refused(:too_long)

  route = @grid.route(path)
  block = @first_block(instant, path, route)
  last = last_step_before(block, path)
  if @first_tag(instant, path, route, throw.thrower, last) is some(tag) { return :tagged(tag) }
  if block is some(door) { :blocked(door) } else { :missed }
}

fn last_step_before(found: Block?, path: Flight) -> LastStep {
  if found is some(block) { block.distance - 1 } else { path.length }
}

fn History.first_block(self, instant: Instant, path: Flight, route: Route) -> Block? {
  proved require @grid.is_route_of(route, path) and instant.earlier < @timeline.capacity()
  claim @is_real(result, instant.earlier, path)
  claim every door in 0..@settings.doors.size {
    @is_clear_of(instant.earlier, path, door, last_step_before(result, path))
  }

  var first: Block? = none, last: LastStep = path.length
  for group, door_masks in @door_masks {
    invariant every done in 0..min(group * 64, @settings.doors.size) {
      @is_clear_of(instant.earlier, path, done, last)
    }

    var candidates = door_masks.along(route) & @closed_in(instant, group)
    prove every member in 0..min(64, @settings.doors.size - group * 64) {
      has_bit(candidates, member)
        or @is_clear_of(instant.earlier, path, group * 64 + member, path.length)
    } by {
      touched_door_is_met(self, group * 64 + member, path, route)
    }

    while candidates != 0 {
      invariant last == last_step_before(first, path) and @is_real(first, instant.earlier, path)
      invariant every member in 0..64 {
        if has_bit(candidates, member) { has_bit(@closed_in(instant, group), member) }
      }

      invariant every done in 0..min(group * 64 + 64, @settings.doors.size) {
        has_bit(candidates, done - group * 64) or @is_clear_of(instant.earlier, path, done, last)
      }

      door = group * 64 + masks.first_set_bit(candidates)
      candidates = masks.clear_first_set_bit(candidates)
      distance =
        path.first_contact(@settings.doors[door], @settings.ball_radius, last) else continue
      first = Block { door, distance }
      last = distance - 1
    }
  }

  first
}

fn History.first_tag(
  self,
  instant: Instant,
  path: Flight,
  route: Route,
  thrower: Size,
  up_to: LastStep,
) -> Tag? {
  claim if result is some(tag) { tag.distance <= up_to }

  var first: Tag? = none, last = up_to
  groups = groups_of(@settings.players)
  for group in 0..groups {
    var candidates = @player_masks[instant.later * groups + group].along(route)
    if group == thrower / 64 { candidates &= ~(u64(1) << (thrower % 64)) }
    while candidates != 0 {
      player = group * 64 + masks.first_set_bit(candidates)
      candidates = masks.clear_first_set_bit(candidates)
      pose = @pose_in(instant, player) else continue
      if path.stays_clear_of(pose.position, @reach, last) { continue }
      seen = path.seen_from(pose.position, poses.nearest_heading(pose.yaw))
      for part, box in @settings.stances[pose.stance] {
        distance = seen.first_contact(box, @settings.ball_radius, last) else continue
        first = Tag { player, stance: pose.stance, part, distance }
        last = distance - 1
      }
    }
  }

  first
}
