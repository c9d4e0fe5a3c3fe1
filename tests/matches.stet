// Makes up matches at random: tiny and huge arenas, crowds, uneven ticks, jumps, absences and
// players who stray outside.

import random { Rng }
import rewind { Bounds, History, Player, Point, Pose, Settings, Throw }
import ../core/samples { at, box, near }

pub data Frame { time: Int, players: List<Player?>, closed: List<Bool> }
pub data Match { settings: Settings, frames: List<Frame> }

// A player who is outside the arena counts as none.
pub fn Frame.in_play(self, number: Size, arena: Bounds) -> Player? {
  player = try @players[number]
  Point { x, y, z } = player.pose.position
  is_inside = arena.low.x <= x <= arena.high.x
    and arena.low.y <= y <= arena.high.y
    and arena.low.z <= z <= arena.high.z
  if is_inside { player } else { none }
}

pub fn random_match(edit rng: Rng) -> Match {
  settings = random_settings(edit rng)
  var frames = List<Frame>(), time = rng.below(1000)
  var players = List<Player?>.filled(settings.players, none)
  for _ in 0..rng.between(1, 16) {
    time += rng.between(1, 1000)
    for edit entry in players { entry = next_entry(edit rng, settings, entry) }
    frames.push(Frame { time, players, closed: settings.doors.map(_ => rng.chance(0.4)) })
  }

  Match { settings, frames }
}

pub fn Match.history(self) -> History {
  var history = History(@settings)
  for frame in @frames { history.record(frame.time, frame.players, frame.closed) }
  history
}

// Claims are aimed near a player or a door, at about the time of a frame.
pub fn Match.random_claim(self, edit rng: Rng) -> (Int, Throw) {
  frame = @frames[max(0, @frames.size - 1 - rng.below(@settings.frames))]
  time = frame.time + one_of(edit rng, [0, -1, 1, rng.below(1000), -rng.below(1000)])
  side = Int(@settings.arena.high.x) - @settings.arena.low.x
  feet = frame.players[rng.below(@settings.players)]?.pose.position
    else inside(edit rng, @settings.arena)
  door = rng.choice(@settings.doors)
  target = if door is some(space) and rng.chance(0.4) { inside(edit rng, space) } else { feet }
  aim = near(edit rng, target, one_of(edit rng, [30, 300]))
  from = near(edit rng, aim, min(one_of(edit rng, [0, 2000, 2000, side / 4, side, side]), 250_000))
  to = at(2 * Int(aim.x) - from.x, 2 * Int(aim.y) - from.y, 2 * Int(aim.z) - from.z)
  (time, Throw { thrower: rng.below(@settings.players), from, to })
}

fn random_settings(edit rng: Rng) -> Settings {
  side = one_of(edit rng, [20, 3000, 10_000, 40_000, 40_000, 300_000])
  low = near(edit rng, at(0, 0, 0), one_of(edit rng, [5000, 2_000_000_000]))
  arena = box(low, at(low.x + side, low.y + rng.between(side / 4, side), low.z + min(side, 2000)))
  body = one_of(edit rng, [30, 400, 400])
  Settings {
    arena,
    players: one_of(edit rng, [1, 4, 9, 64, 70]),
    stances: List.filled_by(rng.between(1, 3), _ => {
      List.filled_by(rng.below(4), _ => sized(edit rng, near(edit rng, at(0, 0, 0), body), body))
    }),
    doors: List.filled_by(one_of(edit rng, [0, 3, 3, 70]), _ => {
      thickened(sized(edit rng, near(edit rng, inside(edit rng, arena), 500), 2000), arena)
    }),
    ball_radius: one_of(edit rng, [0, 20, 105, 105, 1000]),
    frames: rng.between(2, 8),
    rewind_limit: rng.below(10_000),
  }
}

fn next_entry(edit rng: Rng, settings: Settings, entry: Player?) -> Player? {
  if rng.chance(0.1) { return none }
  anywhere = inside(edit rng, settings.arena)
  stance = rng.below(settings.stances.size)
  last = entry else return Player {
    pose: Pose { position: anywhere, yaw: u16(rng.below(65536)), stance },
    generation: 0,
  }

  nearby = near(edit rng, last.pose.position, 300)
  var position = if settings.arena.has(nearby) and rng.chance(0.8) { nearby } else { anywhere }
  if rng.chance(0.05) { position = outside(edit rng, settings.arena, position) }

  turn = if rng.chance(0.2) { 32_768 + rng.between(-70, 70) } else { rng.below(65536) }
  yaw = u16.wrap(Int(last.pose.yaw) + turn)
  Player {
    pose: Pose { position, yaw, stance },
    generation: last.generation + Int(rng.chance(0.2)),
  }
}

pub fn one_of(edit rng: Rng, choices: [Int]) -> Int { choices[rng.below(choices.size)] }

pub fn inside(edit rng: Rng, space: Bounds) -> Point {
  at(
    rng.between(space.low.x, space.high.x),
    rng.between(space.low.y, space.high.y),
    rng.between(space.low.z, space.high.z),
  )
}

// Moves a point out through one of the six sides.
pub fn outside(edit rng: Rng, space: Bounds, point: Point) -> Point {
  beyond = i32(one_of(edit rng, [1, 1, 5000]))
  match rng.below(6) {
    0 => Point { ..point, x: space.low.x - beyond }
    1 => Point { ..point, x: space.high.x + beyond }
    2 => Point { ..point, y: space.low.y - beyond }
    3 => Point { ..point, y: space.high.y + beyond }
    4 => Point { ..point, z: space.low.z - beyond }
    else => Point { ..point, z: space.high.z + beyond }
  }
}

pub fn sized(edit rng: Rng, low: Point, most: Int) -> Bounds {
  box(
    low,
    at(low.x + rng.between(1, most), low.y + rng.between(1, most), low.z + rng.between(1, most)),
  )
}

// A door that's too thin for the arena becomes the thinnest that it allows.
pub fn thickened(door: Bounds, arena: Bounds) -> Bounds {
  box(
    door.low,
    at(
      max(Int(door.high.x), door.low.x + (Int(arena.high.x) - arena.low.x) / 65_536 + 1),
      max(Int(door.high.y), door.low.y + (Int(arena.high.y) - arena.low.y) / 65_536 + 1),
      max(Int(door.high.z), door.low.z + (Int(arena.high.z) - arena.low.z) / 65_536 + 1),
    ),
  )
}
