// Times the busy match with a floor under it, and 5,000 lobs in the air that are followed through
// each of 4,000 ticks. It prints a digest of how they end, so that two builds can be compared, and
// logs the time spent in the package.

import random { Rng }
import rewind { Bounds, History, Lob, LobVerdict, Velocity }
import ./busy_match { Frame, Match, at, kept_ticks, millisecond, player_count }

const lobs_in_the_air = 5000
const gravity = 9810

// A lob at 10 to 25 m/s, aimed at an opponent as the thrower saw them.
fn random_lob(edit rng: Rng, history: History, release: Int) -> Lob {
  loop {
    thrower = rng.below(player_count)
    opponent = rng.below(player_count / 2) * 2 + 1 - thrower % 2
    feet = history.pose_at(release, thrower)?.position else panic("everyone is in play")
    target = history.pose_at(release, opponent)?.position else panic("everyone is in play")
    x = Int(target.x) - feet.x + rng.between(-1200, 1200)
    y = Int(target.y) - feet.y + rng.between(-1200, 1200)
    z = Int(target.z) - feet.z + rng.between(-1200, 400)
    range = (x * x + y * y).isqrt()
    if not 3000 <= range <= 40_000 { continue }

    milliseconds = range / rng.between(10, 25)
    velocity = Velocity {
      x: x * 1000 / milliseconds,
      y: y * 1000 / milliseconds,
      z: z * 1000 / milliseconds + gravity * milliseconds / 2000,
    }

    start = at(feet.x, feet.y, feet.z + 1400)
    return Lob { thrower, release, start, velocity, gravity, duration: 10_000_000 }
  }
}

data Tally { tagged: Int = 0, blocked: Int = 0, missed: Int = 0, digest: u64 = 0 }

fn Tally.add(edit self, verdict: LobVerdict) {
  match verdict {
    :tagged(_) => @tagged += 1
    :blocked(_) => @blocked += 1
    :missed => @missed += 1
    :still_flying(_) => return
    :refused(_) => panic("{verdict}")
  }

  for byte in "{verdict}".bytes { @digest = (@digest *% 0x100_0000_01b3) ^ u64(byte) }
}

fn main() {
  ticks = Env.args().first()?.to_int() else 4000
  var rng = random.new(1)
  var game = Match(edit rng)
  var settings = game.settings
  (low, high) = (settings.arena.low, settings.arena.high)
  settings.doors.push(Bounds { low: at(low.x, low.y, -100), high: at(high.x, high.y, 0) })
  var history = History(settings)

  var flying = List<(Lob, LobVerdict)>(), tally = Tally {}
  var following = List<Duration>(), catching_up = 0s, thrown = 0
  while following.size < ticks {
    Frame { time: now, players, closed } = game.next_frame(edit rng)
    history.record(now, players, closed + [true])
    if game.tick <= kept_ticks { continue }

    before_following = Clock.monotonic()
    for edit entry in flying {
      if entry.1 is :still_flying(time) { entry.1 = history.judge_lob(time, entry.0) }
    }

    if not flying.is_empty() { following.push(Clock.monotonic() - before_following) }

    // New lobs take the place of those that have ended, and first have to catch up with the server.
    for (_, verdict) in flying { tally.add(verdict) }
    flying.retain(((_, verdict)) => verdict is :still_flying(_))
    while flying.size < lobs_in_the_air {
      lob = random_lob(edit rng, history, now - rng.between(20 * millisecond, 250 * millisecond))
      before_catching_up = Clock.monotonic()
      verdict = history.judge_lob(lob.release, lob)
      catching_up += Clock.monotonic() - before_catching_up
      thrown += 1
      if verdict is :still_flying(_) { flying.push((lob, verdict)) } else { tally.add(verdict) }
    }
  }

  Console.print("{tally}")
  following.sort()
  (usual, slow) = (following[ticks / 2], following[ticks * 99 / 100])
  Log.line("a tick: {usual.micros()} us, and 99 in 100 within {slow.micros()} us")
  Log.line("catching up: {catching_up.micros() * 1000 / thrown} ns a lob")
}
