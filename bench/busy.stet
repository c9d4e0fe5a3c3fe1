// Times a busy server's match: 128 players among 64 walls and 32 doors, with 5,000 claims after
// each of 4,000 ticks. It prints a digest of every verdict, so that two builds can be compared, and
// logs the time spent in the package. Making up the match isn't counted.

import math { tau }
import random { Rng }
import rewind { Bounds, History, Player, Point, Pose, Settings, Throw, Verdict }

const length = 120_000
const width = 80_000
const player_count = 128
const doorway_count = 32
const crowded_doorways = 4
const millisecond = 1000
const tick_time = 7812
const kept_ticks = 384
const rewind_limit = kept_ticks * tick_time
const always_held = rewind_limit - tick_time  // The oldest frame may have been late.
const claims_per_tick = 5000

fn at(x: Int, y: Int, z: Int) -> Point { Point { x: i32(x), y: i32(y), z: i32(z) } }

fn body_part(depth: Int, breadth: Int, bottom: Int, top: Int) -> Bounds {
  Bounds { low: at(-depth / 2, -breadth / 2, bottom), high: at(depth / 2, breadth / 2, top) }
}

// A door with a wall on each side of it. `period` is how many ticks it stays open or closed.
data Doorway { x: Int, y: Int, runs_along_x: Bool, period: Int }

fn Doorway.section(self, from: Int, to: Int, height: Int) -> Bounds {
  if @runs_along_x {
    Bounds { low: at(@x + from, @y - 100, 0), high: at(@x + to, @y + 100, height) }
  } else {
    Bounds { low: at(@x - 100, @y + from, 0), high: at(@x + 100, @y + to, height) }
  }
}

fn settings_of(doorways: [Doorway], edit rng: Rng) -> Settings {
  var doors = List<Bounds>()
  for doorway in doorways {
    doors.push(doorway.section(-rng.between(6000, 15_000), -800, 4000))
    doors.push(doorway.section(800, rng.between(6000, 15_000), 4000))
  }

  for doorway in doorways { doors.push(doorway.section(-800, 800, 2400)) }
  Settings {
    arena: Bounds { low: at(0, 0, 0), high: at(length, width, 8000) },
    players: player_count,
    stances: [
      [
        body_part(250, 400, 0, 900),
        body_part(300, 550, 900, 1550),
        body_part(220, 200, 1550, 1800),
      ],
      [body_part(500, 550, 0, 900), body_part(220, 200, 900, 1150)],
    ],
    doors,
    ball_radius: 105,
    frames: kept_ticks + 1,
    rewind_limit,
  }
}

// Someone who runs about inside `home`. Speeds are in millimeters a tick.
data Runner {
  home: Bounds,
  x: F64 = 0.0,
  y: F64 = 0.0,
  z: Int = 0,
  angle: F64 = 0.0,
  turning: F64 = 0.0,
  rising: Int = 0,
  is_crouching: Bool = false,
  generation: Int = 0,
}

fn Runner.respawn(edit self, edit rng: Rng) {
  @x = F64(rng.between(@home.low.x, @home.high.x))
  @y = F64(rng.between(@home.low.y, @home.high.y))
  @angle = rng.float() * tau
  @generation += 1
}

fn Runner.advance(edit self, edit rng: Rng) {
  if rng.below(20 * 128) == 0 { @respawn(edit rng) }
  if rng.below(64) == 0 { @turning = (rng.float() - 0.5) * 0.06 }
  if rng.below(if @is_crouching { 128 } else { 512 }) == 0 { @is_crouching = not @is_crouching }
  if @z == 0 and rng.below(400) == 0 { @rising = 40 }
  @z = max(0, @z + @rising)
  @rising = if @z == 0 { 0 } else { @rising - 1 }

  @angle += @turning
  speed = if @is_crouching { 20.0 } else { 48.0 }
  (x, y) = (@x + speed * @angle.cos(), @y + speed * @angle.sin())
  if @home.has(at(whole(x), whole(y), 0)) { (@x, @y) = (x, y) } else { @angle += 0.2 }
}

fn whole(number: F64) -> Int { number.to_int() else panic("it's finite") }

fn Runner.player(self) -> Player? {
  Player {
    pose: Pose {
      position: at(whole(@x), whole(@y), @z),
      yaw: u16.wrap(whole(@angle / tau * 65536.0)),
      stance: Int(@is_crouching),
    },
    generation: @generation,
  }
}

// Half of each team stays within 4 m of a doorway. The teams are the even and the odd numbers.
fn runner_of(number: Size, doorways: [Doorway], edit rng: Rng) -> Runner {
  doorway = doorways[rng.below(crowded_doorways)]
  var runner = Runner {
    home: if number % 4 < 2 {
      Bounds {
        low: at(doorway.x - 4000, doorway.y - 4000, 0),
        high: at(doorway.x + 4000, doorway.y + 4000, 0),
      }
    } else {
      Bounds { low: at(0, 0, 0), high: at(length, width, 0) }
    },
  }

  runner.respawn(edit rng)
  runner
}

fn claimed_time(edit rng: Rng, now: Int) -> Int {
  match rng.below(200) {
    0 => now + rng.between(1, 50 * millisecond)
    1 => now - rewind_limit - rng.between(1, 500 * millisecond)
    2..=21 => now - rng.below(always_held)
    else => now - rng.between(20 * millisecond, 250 * millisecond)
  }
}

fn distance(from: Point, to: Point) -> Int {
  (x, y, z) = (Int(to.x) - from.x, Int(to.y) - from.y, Int(to.z) - from.z)
  (x * x + y * y + z * z).isqrt()
}

// The point that is `far` from `from`, in the direction of `aim`.
fn toward(from: Point, aim: Point, far: Int) -> Point {
  whole_way = distance(from, aim)
  at(
    from.x + (Int(aim.x) - from.x) * far / whole_way,
    from.y + (Int(aim.y) - from.y) * far / whole_way,
    from.z + (Int(aim.z) - from.z) * far / whole_way,
  )
}

// A throw at an opponent as the thrower saw them, or one tick's stretch of such a throw.
fn random_throw(edit rng: Rng, history: History, seen_at: Int) -> Throw {
  loop {
    thrower = rng.below(player_count)
    opponent = rng.below(player_count / 2) * 2 + 1 - thrower % 2
    feet = history.pose_at(seen_at, thrower)?.position else panic("everyone is in play")
    target = history.pose_at(seen_at, opponent)?.position else panic("everyone is in play")
    from = at(feet.x, feet.y, feet.z + 1400)
    error = if rng.below(2) == 0 { 200 } else { 1200 }
    aim = at(
      target.x + rng.between(-error, error),
      target.y + rng.between(-error, error),
      target.z + rng.between(200, 1800),
    )
    range = distance(from, aim)
    if not 3000 <= range <= 40_000 { continue }

    far = min(range + rng.below(3000), 40_000)
    if rng.below(2) == 0 { return Throw { thrower, from, to: toward(from, aim, far) } }
    flown = rng.below(far)
    return Throw {
      thrower,
      from: toward(from, aim, flown),
      to: toward(from, aim, flown + rng.between(150, 300)),
    }
  }
}

data Tally { tagged: Int = 0, blocked: Int = 0, missed: Int = 0, refused: Int = 0, digest: u64 = 0 }

fn Tally.add(edit self, verdict: Verdict) {
  var detail = 0
  match verdict {
    :tagged(tag) => {
      @tagged += 1
      detail = ((tag.distance * 128 + tag.player) * 16 + tag.stance) * 4 + tag.part
    }
    :blocked(block) => {
      @blocked += 1
      detail = -(block.distance * 128 + block.door)
    }
    :missed => @missed += 1
    :refused(_) => @refused += 1
  }

  @digest = (@digest *% 0x100_0000_01b3) ^ u64.wrap(detail)
}

fn main() {
  ticks = Env.args().first()?.to_int() else 4000
  var rng = random.new(1)
  doorways = List.filled_by(doorway_count, _ => Doorway {
    x: rng.between(8000, length - 8000),
    y: rng.between(8000, width - 8000),
    runs_along_x: rng.below(2) == 0,
    period: rng.between(2 * 128, 6 * 128),
  })

  var history = History(settings_of(doorways, edit rng))
  var runners = List.filled_by(player_count, number => runner_of(number, doorways, edit rng))
  var claims = List<(Int, Throw)>(), verdicts = List<Verdict>.filled(claims_per_tick, :missed)
  var tally = Tally {}, recording = 0s, judging = List<Duration>(), tick = 0
  while judging.size < ticks {
    tick += 1
    for edit runner in runners { runner.advance(edit rng) }
    if rng.below(200) == 0 { continue }  // The server skips this tick.

    now = tick * tick_time + if rng.below(50) == 0 { rng.below(tick_time) } else { 0 }
    players = runners.map(runner => runner.player())
    closed =
      List.filled(2 * doorway_count, true) + doorways.map(doorway => tick / doorway.period % 2 == 0)
    before_recording = Clock.monotonic()
    history.record(now, players, closed)
    recording += Clock.monotonic() - before_recording
    if tick <= kept_ticks + 10 { continue }

    claims.clear()
    for _ in 0..claims_per_tick {
      time = claimed_time(edit rng, now)
      claims.push((time, random_throw(edit rng, history, time.clamp(now - always_held, now))))
    }

    before_judging = Clock.monotonic()
    for number, (time, throw) in claims { verdicts[number] = history.judge(time, throw) }
    judging.push(Clock.monotonic() - before_judging)
    for verdict in verdicts { tally.add(verdict) }
  }

  Console.print("{tally}")
  total = judging.sum(time => time.micros())
  Log.line("recording: {recording}")
  Log.line("judging: {total / 1000} ms, or {total * 1000 / (ticks * claims_per_tick)} ns a claim")
  judging.sort()
  Log.line("a tick: {judging[ticks / 2].micros()} us, and {judging[0].micros()} us at best")
}
