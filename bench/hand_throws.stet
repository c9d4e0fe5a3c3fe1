// Times 5,000 hand throws after each tick of the busy match, all of them aimed at an opponent.

import random { Rng }
import rewind { HandThrow, History }
import ./busy_match { Frame, Match, at, kept_ticks, millisecond, player_count }

const claims_per_tick = 5000

fn random_claim(edit rng: Rng, history: History, now: Int) -> (Int, HandThrow) {
  time = now - rng.between(20 * millisecond, 250 * millisecond)
  thrower = rng.below(player_count)
  opponent = rng.below(player_count / 2) * 2 + 1 - thrower % 2
  feet = history.pose_at(time, opponent)?.position else panic("everyone is in play")
  target = at(
    feet.x + rng.between(-600, 600),
    feet.y + rng.between(-600, 600),
    feet.z + rng.between(200, 1800),
  )

  (time, HandThrow { thrower, hand: at(600, -300, 1400), target })
}

fn main() {
  ticks = Env.args().first()?.to_int() else 1000
  var rng = random.new(1)
  var game = Match(edit rng)
  var history = History(game.settings)
  var tagged = 0, judging = List<Duration>()
  while judging.size < ticks {
    Frame { time: now, players, closed } = game.next_frame(edit rng)
    history.record(now, players, closed)
    if game.tick <= kept_ticks { continue }

    claims = List.filled_by(claims_per_tick, _ => random_claim(edit rng, history, now))
    before = Clock.monotonic()
    for (time, throw) in claims {
      tagged += Int(history.judge_hand_throw(time, throw) is :tagged(_))
    }

    judging.push(Clock.monotonic() - before)
  }

  Console.print("{tagged} of {ticks * claims_per_tick} tagged")
  judging.sort()
  Log.line("a tick: {judging[ticks / 2].micros()} us, and {judging[0].micros()} us at best")
}
