// Times a busy server: three seconds of history at 128 ticks a second, and 5,000 claims in each
// tick.

import random { Rng }
import rewind { Bounds, History, Player, Pose, Settings, Throw }
import ./busy_match { at, stances }

const tick_time = 7813
const kept_ticks = 384
const timed_ticks = 256
const claims_per_tick = 5000

data Hall { players: Size, doors: Size, length: Int, width: Int }
data Runner { x: Int, y: Int, speed_x: Int, speed_y: Int, generation: Int }

fn Hall.settings(self, edit rng: Rng) -> Settings {
  Settings {
    arena: Bounds { low: at(0, 0, 0), high: at(@length, @width, 8000) },
    players: @players,
    stances,
    doors: List.filled_by(@doors, _ => {
      (x, y) = (rng.below(@length), rng.below(@width))
      Bounds { low: at(x, y, 0), high: at(x + 50, y + 1200, 2200) }
    }),
    ball_radius: 105,
    frames: kept_ticks + 1,
    rewind_limit: kept_ticks * tick_time,
  }
}

fn Hall.spawn(self, edit rng: Rng, generation: Int) -> Runner {
  Runner {
    x: rng.below(@length),
    y: rng.below(@width),
    speed_x: rng.between(-40, 40),
    speed_y: rng.between(-40, 40),
    generation,
  }
}

// A runner who reaches a wall respawns.
fn Hall.advance(self, edit rng: Rng, edit runner: Runner) {
  runner.x += runner.speed_x
  runner.y += runner.speed_y
  if not (0 <= runner.x <= @length and 0 <= runner.y <= @width) {
    runner = @spawn(edit rng, runner.generation + 1)
  }
}

fn Runner.player(self, tick: Int) -> Player? {
  yaw = u16.wrap(tick * @speed_x * 8)
  Player {
    pose: Pose { position: at(@x, @y, 0), yaw, stance: Int(@speed_y > 20) },
    generation: @generation,
  }
}

// Each claim has its own time, thrower and target, which is the worst case for caches.
fn random_claim(edit rng: Rng, history: History, players: Size, now: Int) -> (Int, Throw) {
  time = now - rng.below(kept_ticks * tick_time)
  thrower = rng.below(players)
  from = history.pose_at(time, thrower)?.position else panic("everyone is in play")
  to = history.pose_at(time, rng.below(players))?.position else panic("everyone is in play")
  (
    time,
    Throw {
      thrower,
      from: at(from.x, from.y, 1500),
      to: at(to.x + rng.between(-700, 700), to.y + rng.between(-700, 700), rng.between(200, 2000)),
    },
  )
}

fn Hall.run(self) {
  var rng = random.new(1)
  var history = History(@settings(edit rng))
  var runners = List.filled_by(@players, _ => @spawn(edit rng, 0))
  var recording = List<Duration>(), judging = List<Duration>(), tagged = 0, blocked = 0
  for tick in 0..kept_ticks + timed_ticks {
    for edit runner in runners { @advance(edit rng, edit runner) }
    players = runners.map(runner => runner.player(tick))
    closed = List.filled_by(@doors, door => (tick / 100 + door) % 2 == 0)
    before_recording = Clock.monotonic()
    history.record(tick * tick_time, players, closed)
    recording.push(Clock.monotonic() - before_recording)
    if tick < kept_ticks { continue }

    claims = List.filled_by(
      claims_per_tick,
      _ => random_claim(edit rng, history, @players, tick * tick_time),
    )
    before_judging = Clock.monotonic()
    for (time, throw) in claims {
      verdict = history.judge(time, throw)
      if verdict is :refused(_) { panic("every claim is a good one") }
      tagged += Int(verdict is :tagged(_))
      blocked += Int(verdict is :blocked(_))
    }

    judging.push(Clock.monotonic() - before_judging)
  }

  Console.print("{@players} players and {@doors} doors in {@length / 1000} by {@width / 1000} m")
  Console.print("  recording a frame: {median(recording)}")
  Console.print("  judging {claims_per_tick} claims: {median(judging)}")
  Console.print("  {tagged} tagged and {blocked} blocked, of {timed_ticks * claims_per_tick}")
}

fn median(times: [Duration]) -> Duration { times.sorted()[times.size / 2] }

fn main() {
  Hall { players: 12, doors: 4, length: 18_000, width: 9000 }.run()
  Hall { players: 64, doors: 16, length: 60_000, width: 40_000 }.run()
  Hall { players: 1000, doors: 200, length: 250_000, width: 250_000 }.run()
}
