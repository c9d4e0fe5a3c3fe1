// Times a busy server's match: 128 players among 64 walls and 32 doors, with 5,000 claims after
// each of 4,000 ticks. It prints a digest of every verdict, so that two builds can be compared, and
// logs the time spent in the package. Making up the match isn't counted.

import random { Rng }
import rewind { History, Point, Throw, Verdict }
import ./busy_match {
  Frame, Match, at, kept_ticks, millisecond, player_count, rewind_limit, tick_time,
}

const always_held = rewind_limit - tick_time  // The oldest frame may have been late.
const claims_per_tick = 5000

fn claimed_time(edit rng: Rng, now: Int) -> Int {
  match rng.below(200) {
    0 => now + rng.between(1, 50 * millisecond)
    1 => now - rewind_limit - rng.between(1, 500 * millisecond)
    2..=21 => now - rng.below(always_held)
    else => now - rng.between(20 * millisecond, 250 * millisecond)
  }
}

fn distance(from: Point, to: Point) -> Int {
  (x, y, z) = (Int(to.x) - from.x, Int(to.y) - from.y, Int(to.z) - from.z)
  (x * x + y * y + z * z).isqrt()
}

// The point that is `far` from `from`, in the direction of `aim`.
fn toward(from: Point, aim: Point, far: Int) -> Point {
  whole_way = distance(from, aim)
  at(
    from.x + (Int(aim.x) - from.x) * far / whole_way,
    from.y + (Int(aim.y) - from.y) * far / whole_way,
    from.z + (Int(aim.z) - from.z) * far / whole_way,
  )
}

// A throw at an opponent as the thrower saw them, or one tick's stretch of such a throw.
fn random_throw(edit rng: Rng, history: History, seen_at: Int) -> Throw {
  loop {
    thrower = rng.below(player_count)
    opponent = rng.below(player_count / 2) * 2 + 1 - thrower % 2
    feet = history.pose_at(seen_at, thrower)?.position else panic("everyone is in play")
    target = history.pose_at(seen_at, opponent)?.position else panic("everyone is in play")
    from = at(feet.x, feet.y, feet.z + 1400)
    error = if rng.below(2) == 0 { 200 } else { 1200 }
    aim = at(
      target.x + rng.between(-error, error),
      target.y + rng.between(-error, error),
      target.z + rng.between(200, 1800),
    )
    range = distance(from, aim)
    if not 3000 <= range <= 40_000 { continue }

    far = min(range + rng.below(3000), 40_000)
    if rng.below(2) == 0 { return Throw { thrower, from, to: toward(from, aim, far) } }
    flown = rng.below(far)
    return Throw {
      thrower,
      from: toward(from, aim, flown),
      to: toward(from, aim, flown + rng.between(150, 300)),
    }
  }
}

data Tally { tagged: Int = 0, blocked: Int = 0, missed: Int = 0, refused: Int = 0, digest: u64 = 0 }

fn Tally.add(edit self, verdict: Verdict) {
  var detail = 0
  match verdict {
    :tagged(tag) => {
      @tagged += 1
      detail = ((tag.distance * 128 + tag.player) * 16 + tag.stance) * 4 + tag.part
    }
    :blocked(block) => {
      @blocked += 1
      detail = -(block.distance * 128 + block.door)
    }
    :missed => @missed += 1
    :refused(_) => @refused += 1
  }

  @digest = (@digest *% 0x100_0000_01b3) ^ u64.wrap(detail)
}

fn main() {
  ticks = Env.args().first()?.to_int() else 4000
  var rng = random.new(1)
  var game = Match(edit rng)
  var history = History(game.settings)
  var claims = List<(Int, Throw)>(), verdicts = List<Verdict>.filled(claims_per_tick, :missed)
  var tally = Tally {}, recording = 0s, judging = List<Duration>()
  while judging.size < ticks {
    Frame { time: now, players, closed } = game.next_frame(edit rng)
    before_recording = Clock.monotonic()
    history.record(now, players, closed)
    recording += Clock.monotonic() - before_recording
    if game.tick <= kept_ticks + 10 { continue }

    claims.clear()
    for _ in 0..claims_per_tick {
      time = claimed_time(edit rng, now)
      claims.push((time, random_throw(edit rng, history, time.clamp(now - always_held, now))))
    }

    before_judging = Clock.monotonic()
    for number, (time, throw) in claims { verdicts[number] = history.judge(time, throw) }
    judging.push(Clock.monotonic() - before_judging)
    for verdict in verdicts { tally.add(verdict) }
  }

  Console.print("{tally}")
  total = judging.sum(time => time.micros())
  Log.line("recording: {recording}")
  Log.line("judging: {total / 1000} ms, or {total * 1000 / (ticks * claims_per_tick)} ns a claim")
  judging.sort()
  Log.line("a tick: {judging[ticks / 2].micros()} us, and {judging[0].micros()} us at best")
}
