// A busy server's match, with 128 players among 64 walls and 32 doors.

import math { tau }
import random { Rng }
import rewind { Bounds, Player, Point, Pose, Settings }

const length = 120_000
const width = 80_000
pub const player_count = 128
const doorway_count = 32
const crowded_doorways = 4
pub const millisecond = 1000
pub const tick_time = 7812
pub const kept_ticks = 384
pub const rewind_limit = kept_ticks * tick_time

pub fn at(x: Int, y: Int, z: Int) -> Point { Point { x: i32(x), y: i32(y), z: i32(z) } }

fn body_part(depth: Int, breadth: Int, bottom: Int, top: Int) -> Bounds {
  Bounds { low: at(-depth / 2, -breadth / 2, bottom), high: at(depth / 2, breadth / 2, top) }
}

// Standing and crouching.
pub const stances: List<List<Bounds>> = [
  [body_part(250, 400, 0, 900), body_part(300, 550, 900, 1550), body_part(220, 200, 1550, 1800)],
  [body_part(500, 550, 0, 900), body_part(220, 200, 900, 1150)],
]

// A door with a wall on each side of it. `period` is how many ticks it stays open or closed.
data Doorway { x: Int, y: Int, runs_along_x: Bool, period: Int }

fn Doorway.section(self, from: Int, to: Int, height: Int) -> Bounds {
  if @runs_along_x {
    Bounds { low: at(@x + from, @y - 100, 0), high: at(@x + to, @y + 100, height) }
  } else {
    Bounds { low: at(@x - 100, @y + from, 0), high: at(@x + 100, @y + to, height) }
  }
}

fn settings_of(doorways: [Doorway], edit rng: Rng) -> Settings {
  var doors = List<Bounds>()
  for doorway in doorways {
    doors.push(doorway.section(-rng.between(6000, 15_000), -800, 4000))
    doors.push(doorway.section(800, rng.between(6000, 15_000), 4000))
  }

  for doorway in doorways { doors.push(doorway.section(-800, 800, 2400)) }
  Settings {
    arena: Bounds { low: at(0, 0, 0), high: at(length, width, 8000) },
    players: player_count,
    stances,
    doors,
    ball_radius: 105,
    frames: kept_ticks + 1,
    rewind_limit,
  }
}

// Someone who runs about inside `home`. Speeds are in millimeters a tick.
data Runner {
  home: Bounds,
  x: F64 = 0.0,
  y: F64 = 0.0,
  z: Int = 0,
  angle: F64 = 0.0,
  turning: F64 = 0.0,
  rising: Int = 0,
  is_crouching: Bool = false,
  generation: Int = 0,
}

fn Runner.respawn(edit self, edit rng: Rng) {
  @x = F64(rng.between(@home.low.x, @home.high.x))
  @y = F64(rng.between(@home.low.y, @home.high.y))
  @angle = rng.float() * tau
  @generation += 1
}

fn Runner.advance(edit self, edit rng: Rng) {
  if rng.below(20 * 128) == 0 { @respawn(edit rng) }
  if rng.below(64) == 0 { @turning = (rng.float() - 0.5) * 0.06 }
  if rng.below(if @is_crouching { 128 } else { 512 }) == 0 { @is_crouching = not @is_crouching }
  if @z == 0 and rng.below(400) == 0 { @rising = 40 }
  @z = max(0, @z + @rising)
  @rising = if @z == 0 { 0 } else { @rising - 1 }

  @angle += @turning
  speed = if @is_crouching { 20.0 } else { 48.0 }
  (x, y) = (@x + speed * @angle.cos(), @y + speed * @angle.sin())
  if @home.has(at(whole(x), whole(y), 0)) { (@x, @y) = (x, y) } else { @angle += 0.2 }
}

fn whole(number: F64) -> Int { number.to_int() else panic("it's finite") }

fn Runner.player(self) -> Player? {
  Player {
    pose: Pose {
      position: at(whole(@x), whole(@y), @z),
      yaw: u16.wrap(whole(@angle / tau * 65536.0)),
      stance: Int(@is_crouching),
    },
    generation: @generation,
  }
}

// Half of each team stays within 4 m of a doorway. The teams are the even and the odd numbers.
fn runner_of(number: Size, doorways: [Doorway], edit rng: Rng) -> Runner {
  doorway = doorways[rng.below(crowded_doorways)]
  var runner = Runner {
    home: if number % 4 < 2 {
      Bounds {
        low: at(doorway.x - 4000, doorway.y - 4000, 0),
        high: at(doorway.x + 4000, doorway.y + 4000, 0),
      }
    } else {
      Bounds { low: at(0, 0, 0), high: at(length, width, 0) }
    },
  }

  runner.respawn(edit rng)
  runner
}

pub type Match {
  pub readonly settings: Settings,
  pub readonly tick: Int = 0,
  doorways: List<Doorway>,
  runners: List<Runner>,
}

pub fn Match.new(edit rng: Rng) -> Match {
  doorways = List.filled_by(doorway_count, _ => Doorway {
    x: rng.between(8000, length - 8000),
    y: rng.between(8000, width - 8000),
    runs_along_x: rng.below(2) == 0,
    period: rng.between(2 * 128, 6 * 128),
  })

  settings = settings_of(doorways, edit rng)
  runners = List.filled_by(player_count, number => runner_of(number, doorways, edit rng))
  Match { settings, doorways, runners }
}

pub data Frame { time: Int, players: List<Player?>, closed: List<Bool> }

// Now and then the server skips a tick, or is late with one.
pub fn Match.next_frame(edit self, edit rng: Rng) -> Frame {
  loop {
    @tick += 1
    for edit runner in @runners { runner.advance(edit rng) }
    if rng.below(200) != 0 { break }
  }

  Frame {
    time: @tick * tick_time + if rng.below(50) == 0 { rng.below(tick_time) } else { 0 },
    players: @runners.map(runner => runner.player()),
    closed: List.filled(2 * doorway_count, true)
      + @doorways.map(doorway => @tick / doorway.period % 2 == 0),
  }
}
