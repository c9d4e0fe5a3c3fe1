// The plain version of the package, which has to give exactly the same answers. It keeps every
// frame as it was given, and tries every door and every box of every player. It uses nothing of the
// package's but its types.

import math { tau }
import rewind {
  BadTime, Block, Bounds, HandThrow, HandVerdict, Lob, LobBlock, LobTag, LobVerdict, Point, Pose,
  Tag, Throw, Verdict,
}
import ../core/samples { at }
import ./matches { Frame, Match }

const fine = 1 << 20

// The last frame at or before a time, the one after it, and how far along the time is, of 65,536.
data Moment { earlier: read Frame, later: read Frame, weight: Int }

fn moment_at(game: Match, time: Int) -> Moment fails BadTime {
  kept = game.frames.last_items(game.settings.frames)
  now = kept.last()?.time else fail :not_recorded
  if time > now { fail :in_future }
  if time < now - game.settings.rewind_limit { fail :beyond_rewind_limit }
  frame = kept.find_last_where(each_frame => each_frame.time <= time) else fail :not_recorded
  if time == now {
    return Moment { earlier: kept[frame], later: kept[frame], weight: 0 }
  }

  weight = i128(time - kept[frame].time) * 65536 / (kept[frame + 1].time - kept[frame].time)
  Moment { earlier: kept[frame], later: kept[frame + 1], weight: Int(weight) }
}

fn step_for(side: Int) -> Int {
  var step = 1
  while side / step > 65535 { step *= 2 }
  step
}

// A coordinate as the ring keeps it.
fn quantized(coordinate: Int, low: Int, high: Int) -> Int {
  step = step_for(high - low)
  min(low + min((coordinate - low + step / 2) / step, 65535) * step, high)
}

fn Moment.part_of(self, change: Int) -> Int { (change * @weight + 32768).floor_div(65536) }

fn Moment.blend(self, from: Int, to: Int, low: Int, high: Int) -> Int {
  start = quantized(from, low, high)
  start + @part_of(quantized(to, low, high) - start)
}

fn Moment.pose_of(self, number: Size, arena: Bounds) -> Pose? {
  player = try @earlier.in_play(number, arena)
  from = player.pose
  to = if @later.in_play(number, arena) is some(next) and next.generation == player.generation {
    next.pose
  } else {
    from
  }

  end = Int(from.yaw) + i16.wrap(Int(to.yaw) - from.yaw)
  (first, second) = ((Int(from.yaw) + 32) / 64, (end + 32).floor_div(64))
  heading = first + @part_of(second - first)
  Pose {
    position: at(
      @blend(from.position.x, to.position.x, arena.low.x, arena.high.x),
      @blend(from.position.y, to.position.y, arena.low.y, arena.high.y),
      @blend(from.position.z, to.position.z, arena.low.z, arena.high.z),
    ),
    yaw: u16(heading.floor_mod(1024) * 64),
    stance: from.stance,
  }
}

pub fn pose_at(game: Match, time: Int, number: Size) -> Pose? fails BadTime {
  moment_at(game, time).pose_of(number, game.settings.arena)
}

// Where the ball's center starts and how far each step moves it, with `fine` units to a millimeter.
data Line { start: [Int; 3], speed: [Int; 3], steps: Int }

pub fn coordinates(point: Point) -> [Int; 3] { [point.x, point.y, point.z] }

fn line_of(throw: Throw) -> Line? {
  (from, to) = (coordinates(throw.from), coordinates(throw.to))
  change = [to[0] - from[0], to[1] - from[1], to[2] - from[2]]
  square = change.sum(side => i128(side) * side)
  steps = 1_000_001.partition_point(count => count * count < square)
  if steps > 1_000_000 { return none }
  speeds = change.map(side => side * fine / max(steps, 1))
  Line {
    start: [from[0] * fine, from[1] * fine, from[2] * fine],
    speed: [speeds[0], speeds[1], speeds[2]],
    steps,
  }
}

fn sine(heading: Int) -> Int {
  ((tau * F64(heading % 1024) / 1024.0).sin() * F64(fine)).round().to_int()
    else panic("it's finite")
}

fn Line.seen_from(self, pose: Pose) -> Line {
  (sin, cos) = (sine(Int(pose.yaw) / 64), sine(Int(pose.yaw) / 64 + 256))
  (x, y) = (@start[0] / fine - pose.position.x, @start[1] / fine - pose.position.y)
  Line {
    start: [x * cos + y * sin, y * cos - x * sin, @start[2] - Int(pose.position.z) * fine],
    speed: [
      (@speed[0] * cos + @speed[1] * sin + fine / 2).floor_div(fine),
      (@speed[1] * cos - @speed[0] * sin + fine / 2).floor_div(fine),
      @speed[2],
    ],
    steps: @steps,
  }
}

fn Line.squared_gap(self, box: Bounds, step: Int) -> i128 {
  var square: i128 = 0
  for axis in 0..3 {
    center = @start[axis] + @speed[axis] * step
    gap = center
      - center.clamp(coordinates(box.low)[axis] * fine, coordinates(box.high)[axis] * fine)
    square += i128(gap) * gap
  }

  square
}

// The squared gap is convex, so the ball has touched by the time that it stops closing in, or never
// does.
fn Line.first_contact(self, box: Bounds, radius: Int) -> Int? {
  touching = i128(radius * fine) * (radius * fine)
  step = @steps.partition_point(step => {
    here = @squared_gap(box, step)
    here > touching and @squared_gap(box, step + 1) < here
  })

  if @squared_gap(box, step) <= touching { step } else { none }
}

fn is_current(game: Match, time: Int, player: Size) -> Bool {
  seen = game.frames.find_last_where(frame => frame.time <= time) else panic("it was judged")
  generations =
    game.frames[seen..].map(frame => frame.in_play(player, game.settings.arena)?.generation)
  generations.all(generation => generation is not none and generation == generations[0])
}

pub fn judge(game: Match, time: Int, throw: Throw) -> Verdict {
  judge_without(game, time, throw, (_, _) => false)
}

fn judge_without(
  game: Match,
  time: Int,
  throw: Throw,
  is_left_out: fn(Bounds, Pose) -> Bool,
) -> Verdict {
  settings = game.settings
  moment = moment_at(game, time) catch reason { return :refused(:bad_time(reason)) }
  if not 0 <= throw.thrower < settings.players { return :refused(:unknown_thrower) }
  line = line_of(throw) else return :refused(:too_long)

  radius = max(settings.ball_radius, 1)
  var contacts = List<(Int, Verdict)>()
  for door, box in settings.doors {
    if not moment.earlier.closed[door] { continue }
    distance = line.first_contact(box, radius) else continue
    contacts.push((distance, :blocked(Block { door, distance })))
  }

  for player in 0..settings.players {
    if player == throw.thrower { continue }
    pose = moment.pose_of(player, settings.arena) else continue
    seen = line.seen_from(pose)
    for part, box in settings.stances[pose.stance] {
      distance = seen.first_contact(box, radius) else continue
      if is_left_out(box, pose) { continue }
      tag = Tag {
        player,
        stance: pose.stance,
        part,
        distance,
        is_current: is_current(game, time, player),
      }

      contacts.push((distance, :tagged(tag)))
    }
  }

  contacts.sorted_by(contact => contact.0).first()?.1 else :missed
}

fn turned(ahead: Int, left: Int, pose: Pose) -> (Int, Int) {
  (sin, cos) = (sine(Int(pose.yaw) / 64), sine(Int(pose.yaw) / 64 + 256))
  (
    (ahead * cos - left * sin + fine / 2).floor_div(fine),
    (ahead * sin + left * cos + fine / 2).floor_div(fine),
  )
}

pub fn place_of(hand: Point, pose: Pose) -> Point? {
  if coordinates(hand).any(side => side.abs() > 3000) { return none }
  (x, y) = turned(hand.x, hand.y, pose)
  place = [pose.position.x + x, pose.position.y + y, Int(pose.position.z) + hand.z]
  if place.all(side => -(1 << 31) <= side < 1 << 31) {
    at(place[0], place[1], place[2])
  } else {
    none
  }
}

// A player's feet in each frame that has a say in their pose, with the lowest first.
fn Moment.footprints(self, number: Size, arena: Bounds) -> List<Point> {
  generation = @earlier.in_play(number, arena)?.generation
  frames: List<Frame> = if @weight == 0 { [@earlier] } else { [@earlier, @later] }
  frames
    .filter(frame => frame.in_play(number, arena)?.generation == generation)
    .filter_map(
      frame => Moment { earlier: frame, later: frame, weight: 0 }.pose_of(number, arena)?.position
    )
    .sorted_by(feet => feet.z)
}

// A thrower with a ball. `outward` is the way to the hand, as if that were half a millimeter ahead.
data Thrower {
  feet: Point,
  footprints: List<Point>,
  start: Point,
  hand: Point,
  outward: [Int; 3],
  rounding: List<Int>,
  radius: Int,
}

// The worst that rounding does is half way between two steps, or at the arena's far end.
fn rounding_in(arena: Bounds) -> List<Int> {
  [0, 1, 2].map(axis => {
    (low, high) = (coordinates(arena.low)[axis], coordinates(arena.high)[axis])
    max(step_for(high - low) / 2, high - quantized(high, low, high))
  })
}

// Where a door's two sides may be along an axis, measured from a point that was rounded.
fn Thrower.sides_of(self, door: Bounds, from: Point, axis: Int) -> (Int, Int) {
  (
    coordinates(door.low)[axis] - coordinates(from)[axis] - @rounding[axis],
    coordinates(door.high)[axis] - coordinates(from)[axis] + @rounding[axis],
  )
}

fn Thrower.may_be_in(self, door: Bounds, point: Point, axes: [Int]) -> Bool {
  axes.map(axis => @sides_of(door, point, axis)).all(((low, high)) => low <= 0 <= high)
}

fn Thrower.is_below(self, door: Bounds) -> Bool {
  underside = door.low.z + @rounding[2]
  was_beneath =
    [0, 1].map(axis => @sides_of(door, @footprints[0], axis)).all(((low, high)) => low < 0 < high)
  is_step = @footprints.any(feet => feet.z >= underside) and not was_beneath
  @feet.z < underside and not is_step
}

fn Thrower.is_above(self, door: Bounds) -> Bool {
  is_sunk = [0, 1].all(axis => {
    (low, high) = @sides_of(door, @feet, axis)
    low + 2 * @rounding[axis] < 0 < high - 2 * @rounding[axis]
  })

  (lower, level) = (@footprints[0].z, @footprints[@footprints.size - 1].z)
  doubt = if level - Int(lower) > 2 * @rounding[2] { -@rounding[2] } else { @rounding[2] }
  not @is_below(door) and (is_sunk or level >= door.high.z + doubt)
}

// From a point to the nearest point of a box.
fn gap_between(point: Point, box: Bounds) -> List<Int> {
  [0, 1, 2].map(axis => {
    from = coordinates(point)[axis]
    from.clamp(coordinates(box.low)[axis], coordinates(box.high)[axis]) - from
  })
}

fn Thrower.door_over_feet(self, doors: [(Int, Bounds)]) -> Int? {
  beside = doors.filter(((_, box)) => box.low.z <= @start.z and not @is_above(box))

  // These are in half millimeters, so that a door which is flush with the feet leaves a lane open.
  lanes = [(-4 * @radius, -1), (-2 * @radius, 2 * @radius), (1, 4 * @radius)]
  var closing = List<(Int, Bounds)>()
  for x in lanes {
    for y in lanes {
      in_shaft = beside.filter(((_, box)) => {
        ((west, east), (south, north)) = (@sides_of(box, @feet, 0), @sides_of(box, @feet, 1))
        ([west, east].has(0) and [south, north].has(0))
          or (2 * west <= x.1 and 2 * east >= x.0 and 2 * south <= y.1 and 2 * north >= y.0)
      })

      if in_shaft.is_empty() { return none }
      closing.append(in_shaft.filter(((_, box)) => @is_below(box)))
    }
  }

  closing.min_by(((door, box)) => {
    gap = gap_between(@feet, box)
    (max(gap[0].abs(), gap[1].abs()), box.low.z, door)
  })?.0
}

// A side of a door that the ball has to get clear of. It faces up its axis if `sign` is 1.
data Side { axis: Size, sign: Int, place: Int }

fn Side.has_behind(self, door: Bounds) -> Bool {
  [door.low, door.high].all(corner => (coordinates(corner)[@axis] - @place) * @sign <= 0)
}

fn Thrower.touches(self, center: Point, door: Bounds) -> Bool {
  gap_between(center, door).sum(side => i128(side) * side) <= @radius * @radius
}

fn Thrower.side_to_clear(self, door: Bounds) -> Side? {
  if not @touches(@start, door) { return none }
  if @is_above(door) and @may_be_in(door, @feet, [0, 1]) and door.high.z <= @start.z <= @hand.z {
    return Side { axis: 2, sign: 1, place: door.high.z }
  }

  var behind = List<Side>(), is_ahead = false, closing = [0; 3]
  for axis in [0, 1, 2].filter(each_axis => @outward[each_axis] != 0) {
    sign = @outward[axis].sign()
    from = coordinates(@start)[axis] - sign * @rounding[axis]
    place = from.clamp(coordinates(door.low)[axis], coordinates(door.high)[axis])
    closing[axis] = (place - from) * @outward[axis]
    is_ahead = is_ahead or Side { axis, sign: -sign, place: from }.has_behind(door)
    if Side { axis, sign, place: from }.has_behind(door) { behind.push(Side { axis, sign, place }) }
  }

  if is_ahead and closing.sum() >= 0 { return none }
  behind.min_by(side => if is_ahead { closing[side.axis] } else { -@outward[side.axis].abs() })
}

fn Thrower.clear_of(self, sides: [Side], point: Point) -> Point {
  place = [0, 1, 2].map(axis => {
    var moved = coordinates(point)[axis]
    for side in sides.filter(each_side => each_side.axis == axis) {
      if (moved - side.place) * side.sign <= @radius {
        moved = side.place + side.sign * (@radius + 1)
      }
    }

    if i32.of(moved) is none { coordinates(point)[axis] } else { moved }
  })

  at(place[0], place[1], place[2])
}

fn Thrower.is_clear_of(self, part: Bounds, pose: Pose) -> Bool {
  start = [Int(@feet.x) * fine, Int(@feet.y) * fine, Int(@feet.z) * fine]
  seen = Line { start, speed: @outward, steps: 1 }.seen_from(pose)
  gaps = [0, 1].map(axis => {
    center = seen.start[axis] + seen.speed[axis]
    center - center.clamp(coordinates(part.low)[axis] * fine, coordinates(part.high)[axis] * fine)
  })

  top = pose.position.z + Int(part.high.z)
  is_underfoot =
    gaps == [0, 0] and top <= @hand.z and @footprints.any(feet => top <= feet.z + 2 * @rounding[2])
  is_underfoot or [0, 1].sum(axis => i128(gaps[axis]) * seen.speed[axis]) > 0
}

fn Thrower.door_at_start(self, doors: [(Int, Bounds)], sides: [Side]) -> Int? {
  doors.first_where(((_, box)) => {
    // This is the nearest that the ball can come to the door as it moves clear.
    place = [0, 1, 2].map(axis => {
      (from, to) = (coordinates(@start)[axis], coordinates(@clear_of(sides, @start))[axis])
      (from + gap_between(@start, box)[axis]).clamp(min(from, to), max(from, to))
    })

    (@may_be_in(box, @start, [0, 1, 2]) and @side_to_clear(box) is none)
      or (@touches(at(place[0], place[1], place[2]), box)
        and not sides.any(side => side.has_behind(box)))
  })?.0
}

fn Thrower.met_on_way(
  self,
  game: Match,
  time: Int,
  number: Int,
  doors: [(Int, Bounds)],
) -> HandVerdict? {
  sides = doors.filter_map(((_, box)) => @side_to_clear(box))
  if (@door_over_feet(doors) else @door_at_start(doors, sides)) is some(door) {
    return :blocked(Block { door, distance: 0 })
  }

  var way = [@start, Point { ..@start, z: @hand.z }, @hand].map(point => @clear_of(sides, point))
  if not doors.any(((_, box)) => @touches(@hand, box)) { way.push(@hand) }
  way.dedup()
  for next in 1..way.size {
    leg = Throw { thrower: number, from: way[next - 1], to: way[next] }
    match judge_without(game, time, leg, (part, pose) => @is_clear_of(part, pose)) {
      :tagged(tag) => return :tagged(Tag { ..tag, distance: 0 })
      :blocked(block) => return :blocked(Block { ..block, distance: 0 })
      :missed => {}
      :refused(_) => panic("an arm is short")
    }
  }

  none
}

pub fn judge_hand_throw(game: Match, time: Int, throw: HandThrow) -> HandVerdict {
  moment = moment_at(game, time) catch reason { return :refused(:bad_time(reason)) }
  if not 0 <= throw.thrower < game.settings.players { return :refused(:unknown_thrower) }
  pose = moment.pose_of(throw.thrower, game.settings.arena) else return :refused(:not_in_play)
  from = place_of(throw.hand, pose) else return :refused(:out_of_reach)
  straight = Throw { thrower: throw.thrower, from, to: throw.target }
  flown: HandVerdict = match judge(game, time, straight) {
    :tagged(tag) => :tagged(tag)
    :blocked(block) => :blocked(block)
    :missed => :missed
    :refused(_) => return :refused(:too_long)
  }

  (feet, settings) = (pose.position, game.settings)
  rounding = rounding_in(settings.arena)
  heights = settings.stances[pose.stance].map(box => feet.z + Int(box.high.z))
    + [feet.z + 2 * rounding[2] + 1]
  start = at(feet.x, feet.y, Int(from.z).clamp(feet.z, heights.max() else feet.z))
  (x, y) = turned(100 * Int(throw.hand.x) + 50, 100 * Int(throw.hand.y), pose)
  thrower = Thrower {
    feet,
    footprints: moment.footprints(throw.thrower, settings.arena),
    start,
    hand: from,
    outward: [x, y, 100 * (Int(from.z) - start.z)],
    rounding,
    radius: max(settings.ball_radius, 1),
  }

  closed = List
    .filled_by(settings.doors.size, door => (door, settings.doors[door]))
    .filter(((door, _)) => moment.earlier.closed[door])
  thrower.met_on_way(game, time, throw.thrower, closed) else flown
}

// One coordinate of a ball's center, that many microseconds after its release.
fn flown_to(start: Int, speed: Int, gravity: Int, age: Int) -> Int {
  whole: i128 = 2_000_000_000_000
  exact = start * whole + i128(speed) * age * 2_000_000 - i128(gravity) * age * age
  Int(exact / whole) - Int(exact % whole < 0)
}

pub fn center_of(lob: Lob, time: Int) -> Point {
  age = time - lob.release
  at(
    flown_to(lob.start.x, lob.velocity.x, 0, age),
    flown_to(lob.start.y, lob.velocity.y, 0, age),
    flown_to(lob.start.z, lob.velocity.z, lob.gravity, age),
  )
}

fn is_within_limits(lob: Lob) -> Bool {
  coordinates(lob.start).all(place => -2_000_000_000 <= place <= 2_000_000_000)
    and [lob.velocity.x, lob.velocity.y, lob.velocity.z].all(speed => -100_000 <= speed <= 100_000)
    and 0 <= lob.gravity <= 50_000
    and 1 <= lob.duration <= 10_000_000
}

fn point_along(throw: Throw, step: Int) -> Point {
  line = line_of(throw) else panic("it was judged")
  center = [0, 1, 2].map(axis => (line.start[axis] + line.speed[axis] * step).floor_div(fine))
  at(center[0], center[1], center[2])
}

pub fn judge_lob(game: Match, from: Int, lob: Lob) -> LobVerdict {
  _ = moment_at(game, from) catch reason { return :refused(:bad_time(reason)) }
  if not 0 <= lob.thrower < game.settings.players { return :refused(:unknown_thrower) }
  if not is_within_limits(lob) { return :refused(:beyond_limits) }
  end = i128(lob.release) + lob.duration
  if from < lob.release or from >= end { return :refused(:outside_flight) }

  now = game.frames[game.frames.size - 1].time
  stop = Int(min(end, i128(now)))
  var cuts = game.frames.map(frame => frame.time) + [from, stop]
  for age in 0..=min(lob.duration, stop - lob.release) by 1000 { cuts.push(lob.release + age) }
  cuts = cuts.filter(cut => from <= cut <= stop).sorted()
  cuts.dedup()
  for next in 1..cuts.size {
    time = cuts[next - 1]
    throw = Throw {
      thrower: lob.thrower,
      from: center_of(lob, time),
      to: center_of(lob, cuts[next]),
    }

    match judge(game, time, throw) {
      :tagged(Tag { player, stance, part, distance, is_current }) => {
        point = point_along(throw, distance)
        return :tagged(LobTag { player, stance, part, time, point, is_current })
      }
      :blocked(Block { door, distance }) => {
        return :blocked(LobBlock { door, time, point: point_along(throw, distance) })
      }
      :missed => {}
      :refused(_) => panic("a stretch is short")
    }
  }

  if end <= now { :missed } else { :still_flying(now) }
}
