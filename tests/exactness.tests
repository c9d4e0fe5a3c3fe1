// Compares every answer with the plain version's. These matches are longer and more crowded than
// the ones that the model in floats is given, and their throws pass closer to things.

import random
import rewind { HandThrow, History, Lob, LobVerdict, Settings, Throw }
import ./crowds {
  close_call, close_hand_throw, close_lob, crowded_settings, next_frame, random_pace,
}
import ./matches { Match, one_of, random_match }
import ./plain

fn expect_plain_answers(game: Match, history: History, time: Int, throw: Throw) {
  expect history.judge(time, throw) == plain.judge(game, time, throw)
  pose = plain.pose_at(game, time, throw.thrower) catch _ { return }
  expect history.pose_at(time, throw.thrower) == pose
}

test "any match is judged as the plain version judges it" (seed: u32) {
  var rng = random.new(seed)
  game = random_match(edit rng)
  history = game.history()
  for _ in 0..20 {
    (time, throw) = game.random_claim(edit rng)
    expect_plain_answers(game, history, time, throw)
  }
}

test "a long match is judged as the plain version judges it, all the way through" (seed: u32) {
  var rng = random.new(seed)
  var game = Match { settings: crowded_settings(edit rng), frames: [] }
  var history = History(game.settings)
  pace = random_pace(edit rng)
  for _ in 0..rng.between(1, one_of(edit rng, [60, 60, 150])) {
    frame = next_frame(edit rng, game, pace)
    history.record(frame.time, frame.players, frame.closed)
    game.frames.push(frame)
    (time, throw) = close_call(edit rng, game)
    expect_plain_answers(game, history, time, throw)
  }
}

test "a hand throw is judged as the plain version judges it, whatever its numbers" (
  seed: u32,
  wild_time: Int,
  wild: HandThrow,
) {
  var rng = random.new(seed)
  game = random_match(edit rng)
  history = game.history()
  expect history.judge_hand_throw(wild_time, wild) == plain.judge_hand_throw(game, wild_time, wild)
  for _ in 0..5 {
    (time, fair) = close_hand_throw(edit rng, game)
    for throw in [
      fair,
      HandThrow { ..fair, thrower: wild.thrower },
      HandThrow { ..fair, hand: wild.hand },
      HandThrow { ..fair, target: wild.target },
    ] {
      expect history.judge_hand_throw(time, throw) == plain.judge_hand_throw(game, time, throw)
    }
  }
}

test "a lob is judged as the plain version judges it" (seed: u32) {
  var rng = random.new(seed)
  game = random_match(edit rng)
  history = game.history()
  for _ in 0..5 {
    (time, lob) = close_lob(edit rng, game, lead: 10_000)
    expect history.judge_lob(time, lob) == plain.judge_lob(game, time, lob)
  }
}

test "any numbers at all get the plain version's verdict on a lob" (
  seed: u32,
  time: Int,
  wild: Lob,
) {
  var rng = random.new(seed)
  game = random_match(edit rng)
  history = game.history()
  (fair_time, fair) = close_lob(edit rng, game, lead: 1000)
  expect history.judge_lob(time, wild) == plain.judge_lob(game, time, wild)
  for lob in [
    Lob { ..fair, thrower: wild.thrower },
    Lob { ..fair, release: wild.release },
    Lob { ..fair, start: wild.start },
    Lob { ..fair, velocity: wild.velocity },
    Lob { ..fair, gravity: wild.gravity },
    Lob { ..fair, duration: wild.duration },
  ] {
    expect history.judge_lob(fair_time, lob) == plain.judge_lob(game, fair_time, lob)
  }
}

fn ending_of(take verdict: LobVerdict) -> LobVerdict {
  if edit verdict is :tagged(tag) { tag.is_current = true }
  verdict
}

// One server keeps the whole match. The other keeps only a few frames, and asks at least as often
// as it has to.
test "a lob ends the same way all at once as bit by bit" (seed: u32) {
  var rng = random.new(seed)
  settings = Settings { ..crowded_settings(edit rng), frames: 20, rewind_limit: Int.max_value() }
  var game = Match { settings, frames: [] }
  pace = random_pace(edit rng)
  for _ in 0..settings.frames { game.frames.push(next_frame(edit rng, game, pace)) }
  whole = game.history()

  lobs = List.filled_by(20, _ => close_lob(edit rng, game, lead: 50_000))
  var verdicts = lobs.map(((time, _)) => LobVerdict.still_flying(time))
  ticks_between = rng.between(1, 3)
  var brief = History(Settings { ..settings, frames: ticks_between + 1 })
  for tick, frame in game.frames {
    brief.record(frame.time, frame.players, frame.closed)
    if tick % ticks_between != 0 and tick != game.frames.size - 1 { continue }
    for number, (_, lob) in lobs {
      if verdicts[number] is :still_flying(time) and time <= frame.time {
        verdicts[number] = brief.judge_lob(time, lob)
      }
    }
  }

  for number, (time, lob) in lobs {
    expect ending_of(verdicts[number]) == ending_of(whole.judge_lob(time, lob))
  }
}
