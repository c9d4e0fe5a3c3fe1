// The plain version of the package, which has to give exactly the same answers. It keeps every
// frame as it was given, and tries every door and every box of every player. It uses nothing of the
// package's but its types.

import math { tau }
import rewind { BadTime, Block, Bounds, Point, Pose, Tag, Throw, Verdict }
import ../core/samples { at }
import ./matches { Frame, Match }

const fine = 1 << 20

// The last frame at or before a time, the one after it, and how far along the time is, of 65,536.
data Moment { earlier: read Frame, later: read Frame, weight: Int }

fn moment_at(game: Match, time: Int) -> Moment fails BadTime {
  kept = game.frames.last_items(game.settings.frames)
  now = kept.last()?.time else fail :not_recorded
  if time > now { fail :in_future }
  if time < now - game.settings.rewind_limit { fail :beyond_rewind_limit }
  frame = kept.find_last_where(each_frame => each_frame.time <= time) else fail :not_recorded
  if time == now {
    return Moment { earlier: kept[frame], later: kept[frame], weight: 0 }
  }

  weight = i128(time - kept[frame].time) * 65536 / (kept[frame + 1].time - kept[frame].time)
  Moment { earlier: kept[frame], later: kept[frame + 1], weight: Int(weight) }
}

// A coordinate as the ring keeps it.
fn quantized(coordinate: Int, low: Int, high: Int) -> Int {
  var step = 1
  while (high - low) / step > 65535 { step *= 2 }
  min(low + min((coordinate - low + step / 2) / step, 65535) * step, high)
}

fn Moment.part_of(self, change: Int) -> Int { (change * @weight + 32768).floor_div(65536) }

fn Moment.blend(self, from: Int, to: Int, low: Int, high: Int) -> Int {
  start = quantized(from, low, high)
  start + @part_of(quantized(to, low, high) - start)
}

fn Moment.pose_of(self, number: Size, arena: Bounds) -> Pose? {
  player = try @earlier.in_play(number, arena)
  from = player.pose
  to = if @later.in_play(number, arena) is some(next) and next.generation == player.generation {
    next.pose
  } else {
    from
  }

  end = Int(from.yaw) + i16.wrap(Int(to.yaw) - from.yaw)
  (first, second) = ((Int(from.yaw) + 32) / 64, (end + 32).floor_div(64))
  heading = first + @part_of(second - first)
  Pose {
    position: at(
      @blend(from.position.x, to.position.x, arena.low.x, arena.high.x),
      @blend(from.position.y, to.position.y, arena.low.y, arena.high.y),
      @blend(from.position.z, to.position.z, arena.low.z, arena.high.z),
    ),
    yaw: u16(heading.floor_mod(1024) * 64),
    stance: from.stance,
  }
}

pub fn pose_at(game: Match, time: Int, number: Size) -> Pose? fails BadTime {
  moment_at(game, time).pose_of(number, game.settings.arena)
}

// Where the ball's center starts and how far each step moves it, with `fine` units to a millimeter.
data Line { start: [Int; 3], speed: [Int; 3], steps: Int }

fn coordinates(point: Point) -> [Int; 3] { [point.x, point.y, point.z] }

fn line_of(throw: Throw) -> Line? {
  (from, to) = (coordinates(throw.from), coordinates(throw.to))
  change = [to[0] - from[0], to[1] - from[1], to[2] - from[2]]
  square = change.sum(side => i128(side) * side)
  steps = 1_000_001.partition_point(count => count * count < square)
  if steps > 1_000_000 { return none }
  speeds = change.map(side => side * fine / max(steps, 1))
  Line {
    start: [from[0] * fine, from[1] * fine, from[2] * fine],
    speed: [speeds[0], speeds[1], speeds[2]],
    steps,
  }
}

fn sine(heading: Int) -> Int {
  ((tau * F64(heading % 1024) / 1024.0).sin() * F64(fine)).round().to_int()
    else panic("it's finite")
}

fn Line.seen_from(self, pose: Pose) -> Line {
  (sin, cos) = (sine(Int(pose.yaw) / 64), sine(Int(pose.yaw) / 64 + 256))
  (x, y) = (@start[0] / fine - pose.position.x, @start[1] / fine - pose.position.y)
  Line {
    start: [x * cos + y * sin, y * cos - x * sin, @start[2] - Int(pose.position.z) * fine],
    speed: [
      (@speed[0] * cos + @speed[1] * sin + fine / 2).floor_div(fine),
      (@speed[1] * cos - @speed[0] * sin + fine / 2).floor_div(fine),
      @speed[2],
    ],
    steps: @steps,
  }
}

fn Line.squared_gap(self, box: Bounds, step: Int) -> i128 {
  var square: i128 = 0
  for axis in 0..3 {
    center = @start[axis] + @speed[axis] * step
    gap = center
      - center.clamp(coordinates(box.low)[axis] * fine, coordinates(box.high)[axis] * fine)
    square += i128(gap) * gap
  }

  square
}

// The squared gap is convex, so the ball has touched by the time that it stops closing in, or never
// does.
fn Line.first_contact(self, box: Bounds, radius: Int) -> Int? {
  touching = i128(radius * fine) * (radius * fine)
  step = @steps.partition_point(step => {
    here = @squared_gap(box, step)
    here > touching and @squared_gap(box, step + 1) < here
  })

  if @squared_gap(box, step) <= touching { step } else { none }
}

fn is_current(game: Match, time: Int, player: Size) -> Bool {
  seen = game.frames.find_last_where(frame => frame.time <= time) else panic("it was judged")
  generations =
    game.frames[seen..].map(frame => frame.in_play(player, game.settings.arena)?.generation)
  generations.all(generation => generation is not none and generation == generations[0])
}

pub fn judge(game: Match, time: Int, throw: Throw) -> Verdict {
  settings = game.settings
  moment = moment_at(game, time) catch reason { return :refused(:bad_time(reason)) }
  if not 0 <= throw.thrower < settings.players { return :refused(:unknown_thrower) }
  line = line_of(throw) else return :refused(:too_long)

  radius = max(settings.ball_radius, 1)
  var contacts = List<(Int, Verdict)>()
  for door, box in settings.doors {
    if not moment.earlier.closed[door] { continue }
    distance = line.first_contact(box, radius) else continue
    contacts.push((distance, :blocked(Block { door, distance })))
  }

  for player in 0..settings.players {
    if player == throw.thrower { continue }
    pose = moment.pose_of(player, settings.arena) else continue
    seen = line.seen_from(pose)
    for part, box in settings.stances[pose.stance] {
      distance = seen.first_contact(box, radius) else continue
      tag = Tag {
        player,
        stance: pose.stance,
        part,
        distance,
        is_current: is_current(game, time, player),
      }

      contacts.push((distance, :tagged(tag)))
    }
  }

  contacts.sorted_by(contact => contact.0).first()?.1 else :missed
}
