// Makes up long and crowded matches a frame at a time, and throws that pass close to things.

import random { Rng }
import rewind { Bounds, HandThrow, Lob, Player, Point, Pose, Settings, Throw, Velocity }
import ../core/samples { at, box, near }
import ./matches { Frame, Match, inside, one_of, outside, sized, thickened }
import ./plain

pub fn crowded_settings(edit rng: Rng) -> Settings {
  sides = [100, 8000, 8000, 65_535, 65_536, 120_000, 3_000_000, 1 << 31]
  (length, width) = (one_of(edit rng, sides), one_of(edit rng, sides))
  corner = near(edit rng, at(-length / 2, -width / 2, 0), one_of(edit rng, [0, 900_000_000]))
  arena = box(corner, at(corner.x + length, corner.y + width, corner.z + rng.between(1, 2000)))
  Settings {
    arena,
    players: one_of(edit rng, [2, 2, 17, 17, 128, 135]),
    stances: List.filled_by(one_of(edit rng, [1, 2, 16]), _ => body(edit rng)),
    doors: List.filled_by(
      one_of(edit rng, [0, 5, 5, 96, 135]),
      _ => thickened(wall(edit rng, arena), arena),
    ),
    ball_radius: one_of(edit rng, [0, 1, 105, 105, 1000]),
    frames: one_of(edit rng, [2, 7, 17, 32, 33, 34, 70]),
    rewind_limit: one_of(edit rng, [100_000, Int.max_value(), Int.max_value()]),
  }
}

// Boxes that are stacked and often of one size, so that they tie, or else boxes of any shape.
fn body(edit rng: Rng) -> List<Bounds> {
  List.filled_by(one_of(edit rng, [0, 1, 2, 3, 3, 4, 5, 9]), part => {
    if rng.chance(0.2) {
      return sized(edit rng, near(edit rng, at(0, 0, 0), 600), 900)
    }

    (depth, breadth) = (one_of(edit rng, [110, 150]), one_of(edit rng, [100, 275]))
    box(at(-depth, -breadth, part * 600), at(depth, breadth, part * 600 + 600))
  })
}

// Crowds gather at the arena's corners and its middle, and anyone else is anywhere.
fn gathering_place(edit rng: Rng, arena: Bounds) -> Point {
  middle =
    at((Int(arena.low.x) + arena.high.x) / 2, (Int(arena.low.y) + arena.high.y) / 2, arena.low.z)
  places = [arena.low, arena.high, middle, inside(edit rng, arena)]
  near(edit rng, places[rng.below(4)], one_of(edit rng, [0, 2000, 2000, 10_000]))
}

fn wall(edit rng: Rng, arena: Bounds) -> Bounds {
  low = gathering_place(edit rng, arena)
  (long, thick) = (one_of(edit rng, [1, 1600, 15_000, 200_000]), one_of(edit rng, [1, 200]))
  match rng.below(5) {
    0 | 1 => box(low, at(low.x + long, low.y + thick, low.z + 2400))
    2 | 3 => box(low, at(low.x + thick, low.y + long, low.z + 2400))
    else => box(low, at(low.x + long, low.y + long, low.z + thick))
  }
}

fn within(arena: Bounds, point: Point) -> Point {
  at(
    point.x.clamp(arena.low.x, arena.high.x),
    point.y.clamp(arena.low.y, arena.high.y),
    point.z.clamp(arena.low.z, arena.high.z),
  )
}

// `unevenness` is how many ticks in a hundred are late, and `stride` is how far a player can run.
pub data Pace { tick: Int, unevenness: Int, stride: Int }

pub fn random_pace(edit rng: Rng) -> Pace {
  Pace {
    tick: one_of(edit rng, [1, 7812, 7812, 1 << 50]),
    unevenness: one_of(edit rng, [0, 2, 2, 50]),
    stride: one_of(edit rng, [0, 50, 50, 1500]),
  }
}

pub fn next_frame(edit rng: Rng, game: Match, pace: Pace) -> Frame {
  settings = game.settings
  last = game.frames.last()
  delay = if rng.below(100) < pace.unevenness { rng.below(20 * pace.tick) } else { 0 }
  players = List.filled_by(settings.players, number => {
    next_entry(edit rng, settings, last?.players[number], pace.stride)
  })

  Frame {
    time: (last?.time else 0) + pace.tick + delay,
    players,
    closed: settings.doors.map(_ => rng.chance(0.3)),
  }
}

fn next_entry(edit rng: Rng, settings: Settings, entry: Player?, stride: Int) -> Player? {
  if rng.chance(0.02) { return none }
  var player = entry else Player { pose: Pose { position: settings.arena.low }, generation: 0 }
  if entry is none or rng.chance(0.03) {
    player.pose.position = gathering_place(edit rng, settings.arena)
    player.generation += rng.below(2)
  }

  player.pose = Pose {
    position: within(settings.arena, near(edit rng, player.pose.position, stride)),
    yaw: if rng.chance(0.3) { u16(16384 * rng.below(4)) } else { u16(rng.below(65536)) },
    stance: rng.below(settings.stances.size),
  }

  if rng.chance(0.01) {
    player.pose.position = outside(edit rng, settings.arena, player.pose.position)
  }

  player
}

// A throw that ends at, starts at or passes through a point near a body or a door's corner.
pub fn close_call(edit rng: Rng, game: Match) -> (Int, Throw) {
  settings = game.settings
  kept = game.frames.last_items(settings.frames)
  frame = rng.below(kept.size)
  time = rng.between(kept[frame].time, kept[min(frame + 1, kept.size - 1)].time)
  pose = plain.pose_at(game, time, rng.below(settings.players)) catch _ { none }
  feet = pose?.position else settings.arena.low
  var target = at(feet.x, feet.y, feet.z + rng.below(1800))
  if rng.choice(settings.doors) is some(door) and rng.chance(0.4) {
    corners = [door.low, door.high, inside(edit rng, door)]
    target = corners[rng.below(3)]
  }

  aim = near(edit rng, target, settings.ball_radius + one_of(edit rng, [0, 2, 300, 300]))
  var from = near(edit rng, aim, one_of(edit rng, [0, 3, 150, 150, 700, 5000, 30_000, 300_000]))
  if rng.chance(0.2) { from.x = aim.x + i32(rng.between(-1, 1)) }
  if rng.chance(0.2) { from.y = aim.y + i32(rng.between(-1, 1)) }
  if rng.chance(0.7) {
    from.z = aim.z + i32(one_of(edit rng, [0, rng.between(-500, 500)]))
  }

  beyond = at(2 * Int(aim.x) - from.x, 2 * Int(aim.y) - from.y, 2 * Int(aim.z) - from.z)
  thrower = rng.below(settings.players)
  match rng.below(4) {
    0 => (time, Throw { thrower, from, to: aim })
    1 => (time, Throw { thrower, from: aim, to: from })
    else => (time, Throw { thrower, from, to: beyond })
  }
}

// A hand throw at a close call's end. Now and then the hand is just out of reach.
pub fn close_hand_throw(edit rng: Rng, game: Match) -> (Int, HandThrow) {
  (time, throw) = close_call(edit rng, game)
  hand = near(edit rng, at(0, 0, 1000), one_of(edit rng, [0, 700, 700, 2000, 2000, 3010]))
  (time, HandThrow { thrower: throw.thrower, hand, target: throw.to })
}

// A lob that's at one of a close call's ends, or at its middle, at about that call's time. It's
// asked about from up to `lead` before then, and flies on for up to as long after.
pub fn close_lob(edit rng: Rng, game: Match, lead: Int) -> (Int, Lob) {
  (time, throw) = close_call(edit rng, game)
  (from, to) = (throw.from, throw.to)
  middle = at((Int(from.x) + to.x) / 2, (Int(from.y) + to.y) / 2, (Int(from.z) + to.z) / 2)
  aim = [from, to, middle][rng.below(3)]
  age = one_of(edit rng, [0, rng.below(lead), rng.below(lead), rng.below(9_000_000)])
  gravity = one_of(edit rng, [0, 9810, 50_000])

  // Some are at the top of their arc just then.
  rising = if rng.chance(0.3) { min(gravity * age / 1_000_000, 100_000) } else { speed(edit rng) }
  var lob = Lob {
    thrower: throw.thrower,
    release: time - age,
    start: at(0, 0, 0),
    velocity: Velocity { x: speed(edit rng), y: speed(edit rng), z: rising },
    gravity,
    duration: age + rng.between(1, lead),
  }

  moved = plain.center_of(lob, time)
  lob.start = at(aim.x - moved.x, aim.y - moved.y, aim.z - moved.z)
  oldest = game.frames.last_items(game.settings.frames)[0].time
  (max(time - rng.below(lead), max(lob.release, oldest)), lob)
}

fn speed(edit rng: Rng) -> Int {
  most = one_of(edit rng, [0, 1000, 30_000, 100_000, 100_000])
  rng.between(-most, most)
}
