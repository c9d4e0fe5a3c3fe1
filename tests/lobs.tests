// Lobs in the game of README.md's example.

import rewind { History, Lob, Player, Settings, Throw, Velocity }
import ../core/samples { at, box }
import ./gym { player }
import ./hall { hall, scene }

const tick = 100_000

// A frame every tick for a second, and one at `extra`. Player 0 stands at the origin, and player 1
// is as `target` gives for the frame's time.
fn played(
  target: fn(Int) -> Player?,
  is_closed: fn(Int) -> Bool,
  extra: Int = 0,
  settings: Settings = hall(),
) -> History {
  var times = List.filled_by(11, frame => frame * tick)
  times.push_unique(extra)
  var history = History(settings)
  for time in times.sorted() {
    history.record(time, [player(0, 0), target(time)], settings.doors.map(_ => is_closed(time)))
  }

  history
}

fn quiet() -> History { played(_ => player(8000, 0), _ => false) }

fn velocity(x: Int, y: Int, z: Int) -> Velocity { Velocity { x, y, z } }

const usual = Lob {
  thrower: 0,
  release: 0,
  start: at(0, 0, 1400),
  velocity: velocity(20_000, 0, 0),
  gravity: 0,
  duration: 1_000_000,
}

const usual_tag = "tagged player 1 on part 0 at 387000 us, at (7745, 0, 1400)"

fn verdict(history: History, lob: Lob = usual, from: Int? = none) -> Text {
  "{history.judge_lob(from else lob.release, lob)}"
}

test "a lob tags whoever it gets to before it ends" {
  expect verdict(quiet()) == usual_tag
  expect verdict(quiet(), Lob { ..usual, duration: 387_250 }) == usual_tag
  expect verdict(quiet(), Lob { ..usual, duration: 387_249 }) == "missed"
}

test "the milliseconds are counted from the release" {
  expect verdict(quiet(), Lob { ..usual, release: 300 })
    == "tagged player 1 on part 0 at 387300 us, at (7745, 0, 1400)"
}

test "a runner is tagged where they are when the ball gets there" {
  throw = Throw { thrower: 0, from: at(0, 0, 1400), to: at(12_000, 0, 1400) }
  arriving = played(time => player(8000, time / tick * 500 - 2000), _ => false)
  expect verdict(arriving) == usual_tag and arriving.judge(0, throw) == :missed

  leaving = played(time => player(8000, time / tick * 500), _ => false)
  expect verdict(leaving) == "missed" and leaving.judge(0, throw) is :tagged(_)
}

test "a high arc clears a closed door, and a lower one doesn't" {
  history = played(_ => player(8000, 0), _ => true)
  expect verdict(history, Lob { ..usual, velocity: velocity(8000, 0, 4800), gravity: 9810 })
    == "tagged player 1 on part 0 at 968000 us, at (7745, 0, 1449)"
  expect verdict(history, Lob { ..usual, velocity: velocity(8000, 0, 4000), gravity: 9810 })
    == "blocked by door 0 at 486000 us, at (3895, 0, 2184)"
}

fn closing_at(closing: Int) -> History {
  played(_ => player(8000, 0), time => time >= closing, extra: closing)
}

test "a door only blocks a lob if it's closed while the ball is there" {
  expect verdict(played(_ => player(8000, 0), time => time == 0)) == usual_tag
  expect verdict(closing_at(194_500)) == "blocked by door 0 at 194500 us, at (3895, 0, 1400)"
  expect verdict(closing_at(207_750)) == "blocked by door 0 at 207750 us, at (4155, 0, 1400)"
  expect verdict(closing_at(207_800)) == usual_tag
}

test "a lob that's followed from tick to tick outlasts the rewind limit" {
  var history = History(Settings { ..hall(), rewind_limit: 150_000 })
  players = [player(0, 0), player(8000, 0)]
  history.record(0, players, [false])
  expect verdict(history) == "still flying at 0 us"
  history.record(100_000, players, [false])
  expect verdict(history, from: 0) == "still flying at 100000 us"
  history.record(200_000, players, [false])
  expect verdict(history, from: 0) == "refused: the time is beyond the rewind limit"
  expect verdict(history, from: 100_000) == "still flying at 200000 us"
  history.record(300_000, players, [false])
  expect verdict(history, from: 200_000) == "still flying at 300000 us"
  history.record(400_000, players, [false])
  expect verdict(history, from: 300_000) == usual_tag
}

fn crossing(generation: Int) -> History {
  played(
    time => if time <= 300_000 { player(8000, -3480) } else { player(8000, 520, generation) },
    _ => false,
  )
}

test "a lob doesn't tag anyone along a teleport" {
  expect verdict(crossing(generation: 0)) == usual_tag
  expect verdict(crossing(generation: 1)) == "missed"
}

fn respawning_at(respawn: Int) -> History {
  played(time => player(8000, 0, generation: Int(time >= respawn)), _ => false)
}

test "a lob's tag is current or not from when it touched" {
  expect verdict(respawning_at(300_000)) == usual_tag
  expect verdict(respawning_at(400_000)) == "{usual_tag}, no longer current"
}

test "a lob falls back through its thrower, until a floor stops it" {
  lob = Lob { ..usual, velocity: velocity(-300, 0, 2000), gravity: 9810 }
  expect verdict(quiet(), lob) == "missed"

  var settings = hall()
  settings.doors.push(box(at(-9000, -9000, -100), at(9000, 9000, 0)))
  expect verdict(played(_ => player(8000, 0), _ => true, settings: settings), lob)
    == "blocked by door 1 at 756000 us, at (-228, 0, 104)"
}

test "a lob is refused for its time, its thrower, its limits and then its flight" {
  stranger = Lob { ..usual, thrower: 2, duration: 0 }
  expect verdict(quiet(), stranger, from: 1_000_001) == "refused: the time is in the future"
  expect verdict(quiet(), stranger, from: 0) == "refused: there is no such thrower"
  for lob in [
    Lob { ..usual, duration: 0 },
    Lob { ..usual, velocity: velocity(100_001, 0, 0) },
    Lob { ..usual, gravity: -1 },
  ] {
    expect verdict(quiet(), lob) == "refused: the lob is beyond the limits"
  }

  for (release, from) in [(0, 1_000_000), (1, 0), (Int.min_value(), 0)] {
    expect verdict(quiet(), Lob { ..usual, release }, from)
      == "refused: the time is outside the flight"
  }
}

test "a lob at every limit is judged, though its release is before the clock's start" {
  lob = Lob {
    thrower: 0,
    release: -9_000_000,
    start: at(-2_000_000_000, -2_000_000_000, -2_000_000_000),
    velocity: velocity(-100_000, -100_000, -100_000),
    gravity: 50_000,
    duration: 10_000_000,
  }

  expect verdict(quiet(), lob, from: 0) == "missed"
}

test "a lob is judged up to the clock's last moment, though it ends after that" {
  end = Int.max_value()
  var history = History(hall())
  for time in [end - 387_500, end] {
    history.record(time, [player(0, 0), player(8000, 0)], [false])
  }

  expect verdict(history, Lob { ..usual, release: end - 1 }) == "still flying at {end} us"
  expect verdict(history, Lob { ..usual, release: end - 387_500 })
    == "tagged player 1 on part 0 at {end - 500} us, at (7745, 0, 1400)"
}

test "the longest lob is followed to its very last stretch" {
  var history = History(Settings { ..hall(), rewind_limit: 10_000_000 })
  for time in [0, 10_000_000] {
    history.record(time, [player(0, 0), player(8000, 0)], [false])
  }

  slow = Lob {
    ..usual,
    start: at(-2254, 0, 1400),
    velocity: velocity(1000, 0, 0),
    duration: 10_000_000,
  }

  expect verdict(history, slow) == "tagged player 1 on part 0 at 9998000 us, at (7745, 0, 1400)"
  expect verdict(history, Lob { ..slow, start: at(-2255, 0, 1400) })
    == "tagged player 1 on part 0 at 9999000 us, at (7745, 0, 1400)"
  expect verdict(history, Lob { ..slow, start: at(-2256, 0, 1400) }) == "missed"
}

test "a lob can't be followed across a gap between frames that's longer than the rewind limit" {
  var history = History(Settings { ..hall(), rewind_limit: 150_000 })
  history.record(0, [player(0, 0), player(8000, 0)], [false])
  expect verdict(history) == "still flying at 0 us"
  history.record(150_001, [player(0, 0), player(8000, 0)], [false])
  expect verdict(history) == "refused: the time is beyond the rewind limit"
}

// The players stand still on each side of the closed door, with a frame at each of those times.
fn closed_at(times: [Int]) -> History {
  var history = History(hall())
  for time in times {
    history.record(time, [player(0, 0), player(8000, 0)], [true])
  }

  history
}

test "what a lob touched before the time that it's asked from doesn't count" {
  history = closed_at([0, 500_000])
  expect verdict(history) == "blocked by door 0 at 194000 us, at (3895, 0, 1400)"
  expect verdict(history, from: 300_000) == usual_tag
}

test "a lob that starts against a closed door is blocked, once there's a later frame" {
  away = Lob { ..usual, start: at(3950, 0, 1400), velocity: velocity(-20_000, 0, 0) }
  expect verdict(closed_at([0]), away) == "still flying at 0 us"
  expect verdict(closed_at([0, 1]), away) == "blocked by door 0 at 0 us, at (3950, 0, 1400)"
}

test "a lob passes through a newcomer who has taken its thrower's number" {
  var history = scene([], [player(0, 0), player(8000, 0)])
  for time in [50_000, 500_000] {
    history.record(time, [player(4000, 0, generation: 1), player(8000, 0)], [])
  }

  expect verdict(history) == usual_tag
}
