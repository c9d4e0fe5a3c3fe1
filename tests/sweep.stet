// Compares the built package with the plain version, on as many matches as it's asked for. Tests
// run vector code a lane at a time, so test/vectors.sh runs this.

import random { Rng }
import rewind { HandThrow, HandVerdict, History, LobVerdict, Throw, Verdict }
import ./crowds {
  close_call, close_hand_throw, close_lob, crowded_settings, next_frame, random_pace,
}
import ./matches { Match, one_of }
import ./plain

const claims_per_frame = 5

// `later_doors` and `later_players` count the verdicts that name one beyond the first group.
data Tally {
  tagged: Int = 0,
  no_longer_current: Int = 0,
  blocked: Int = 0,
  missed: Int = 0,
  later_players: Int = 0,
  later_doors: Int = 0,
  wrong: Int = 0,
}

fn Tally.add(edit self, verdict: Verdict) {
  match verdict {
    :tagged(tag) => {
      @tagged += 1
      @no_longer_current += Int(not tag.is_current)
      @later_players += Int(tag.player >= 128)
    }
    :blocked(block) => {
      @blocked += 1
      @later_doors += Int(block.door >= 128)
    }
    :missed => @missed += 1
    :refused(_) => {}
  }
}

// `on_the_way` counts the lobs that touch something after their first stretch.
data LobTally {
  tagged: Int = 0,
  blocked: Int = 0,
  missed: Int = 0,
  flying: Int = 0,
  on_the_way: Int = 0,
  wrong: Int = 0,
}

fn LobTally.add(edit self, verdict: LobVerdict, from: Int) {
  match verdict {
    :tagged(tag) => {
      @tagged += 1
      @on_the_way += Int(tag.time > from)
    }
    :blocked(block) => {
      @blocked += 1
      @on_the_way += Int(block.time > from)
    }
    :missed => @missed += 1
    :still_flying(_) => @flying += 1
    :refused(_) => {}
  }
}

// `at_the_arm` counts the throws that would have tagged someone, but for a door on the arm.
// `point_blank` counts the tags that a throw from the hand wouldn't have got.
data HandTally {
  tagged: Int = 0,
  blocked: Int = 0,
  missed: Int = 0,
  not_in_play: Int = 0,
  out_of_reach: Int = 0,
  at_the_arm: Int = 0,
  point_blank: Int = 0,
  wrong: Int = 0,
}

fn HandTally.add(edit self, game: Match, time: Int, throw: HandThrow, verdict: HandVerdict) {
  match verdict {
    :tagged(tag) => {
      @tagged += 1
      @point_blank += Int(tag.distance == 0 and not would_tag(game, time, throw))
    }
    :blocked(block) => {
      @blocked += 1
      @at_the_arm += Int(block.distance == 0 and would_tag(game, time, throw))
    }
    :missed => @missed += 1
    :refused(:not_in_play) => @not_in_play += 1
    :refused(:out_of_reach) => @out_of_reach += 1
    :refused(_) => {}
  }
}

fn would_tag(game: Match, time: Int, throw: HandThrow) -> Bool {
  pose = plain.pose_at(game, time, throw.thrower) catch _ { none }
  from = plain.place_of(throw.hand, pose else return false) else return false
  plain.judge(game, time, Throw { thrower: throw.thrower, from, to: throw.target }) is :tagged(_)
}

// Logs and counts a verdict that isn't the plain version's.
fn compare<V: Equal + Shown>(asked: Str, verdict: V, expected: V, edit wrong: Int) {
  if verdict == expected { return }
  Log.line("{asked}: {verdict}, and not {expected}")
  wrong += 1
}

fn Tally.try_throw(edit self, seed: Int, edit rng: Rng, game: Match, history: History) {
  (time, throw) = close_call(edit rng, game)
  (verdict, expected) = (history.judge(time, throw), plain.judge(game, time, throw))
  @add(expected)
  compare("match {seed}, {throw} at {time}", verdict, expected, edit @wrong)
}

fn HandTally.try_throw(edit self, seed: Int, edit rng: Rng, game: Match, history: History) {
  (time, throw) = close_hand_throw(edit rng, game)
  verdict = history.judge_hand_throw(time, throw)
  expected = plain.judge_hand_throw(game, time, throw)
  @add(game, time, throw, expected)
  compare("match {seed}, {throw} at {time}", verdict, expected, edit @wrong)
}

fn LobTally.try_lob(edit self, seed: Int, edit rng: Rng, game: Match, history: History) {
  (time, lob) = close_lob(edit rng, game, lead: 20_000)
  (verdict, expected) = (history.judge_lob(time, lob), plain.judge_lob(game, time, lob))
  @add(expected, time)
  compare("match {seed}, {lob} from {time}", verdict, expected, edit @wrong)
}

fn play(seed: Int, edit tally: Tally, edit lobs: LobTally, edit hands: HandTally) {
  var rng = random.new(seed), lob_rng = random.new(seed + 1_000_000)
  var hand_rng = random.new(seed + 2_000_000)
  var settings = crowded_settings(edit rng)
  if rng.chance(0.2) { settings.players = one_of(edit rng, [129, 256, 300]) }
  var game = Match { settings, frames: [] }
  var history = History(game.settings)
  pace = random_pace(edit rng)
  for _ in 0..rng.between(1, 150) {
    frame = next_frame(edit rng, game, pace)
    history.record(frame.time, frame.players, frame.closed)
    game.frames.push(frame)
    for _ in 0..claims_per_frame { tally.try_throw(seed, edit rng, game, history) }
    hands.try_throw(seed, edit hand_rng, game, history)
    lobs.try_lob(seed, edit lob_rng, game, history)
  }
}

fn main() -> u8 {
  var tally = Tally {}, lobs = LobTally {}, hands = HandTally {}
  for seed in 0..(Env.args().first()?.to_int() else 1000) {
    play(seed, edit tally, edit lobs, edit hands)
  }

  Console.print("{tally}")
  Console.print("{lobs}")
  Console.print("{hands}")
  if tally.wrong + lobs.wrong + hands.wrong == 0 { 0 } else { 1 }
}
