// Compares every answer with the plain version's. These matches are longer and more crowded than
// the ones that the model in floats is given, and their throws pass closer to things.

import random
import rewind { History, Throw }
import ./crowds { close_call, crowded_settings, next_frame, random_pace }
import ./matches { Match, one_of, random_match }
import ./plain

fn expect_plain_answers(game: Match, history: History, time: Int, throw: Throw) {
  expect history.judge(time, throw) == plain.judge(game, time, throw)
  pose = plain.pose_at(game, time, throw.thrower) catch _ { return }
  expect history.pose_at(time, throw.thrower) == pose
}

test "any match is judged as the plain version judges it" (seed: u32) {
  var rng = random.new(seed)
  game = random_match(edit rng)
  history = game.history()
  for _ in 0..20 {
    (time, throw) = game.random_claim(edit rng)
    expect_plain_answers(game, history, time, throw)
  }
}

test "a long match is judged as the plain version judges it, all the way through" (seed: u32) {
  var rng = random.new(seed)
  var game = Match { settings: crowded_settings(edit rng), frames: [] }
  var history = History(game.settings)
  pace = random_pace(edit rng)
  for _ in 0..rng.between(1, one_of(edit rng, [60, 60, 150])) {
    frame = next_frame(edit rng, game, pace)
    history.record(frame.time, frame.players, frame.closed)
    game.frames.push(frame)
    (time, throw) = close_call(edit rng, game)
    expect_plain_answers(game, history, time, throw)
  }
}
