// Ways in which a player could be tagged unfairly, in the game of README.md's example.

import math { tau }
import random
import rewind { History, LeftOut, Player, Point, Pose, Settings, Throw }
import ../core/samples { at, box }
import ./gym { player }
import ./hall { hall }
import ./matches { one_of }

// Player 0 stands at the origin, and player 1 is usually behind the doorway.
fn lineup(first: Player? = player(8000, 0), second: Player? = player(0, 5000)) -> List<Player?> {
  [player(0, 0), first, second]
}

fn verdict(history: History, time: Int, x: Int = 12_000, y: Int = 0) -> Text {
  "{history.judge(time, Throw { thrower: 0, from: at(0, 0, 1400), to: at(x, y, 1400) })}"
}

const under_the_floor = Player { pose: Pose { position: at(0, 5000, -1) }, generation: 0 }
const nobody = LeftOut { count: 0, lowest: none }

test "a door that closes while someone is under the floor still blocks" {
  var history = History(hall(players: 3))
  expect history.record(0, lineup(), [false]) == nobody
  expect history.record(100_000, lineup(second: under_the_floor), [true])
    == LeftOut { count: 1, lowest: 2 }
  expect history.record(200_000, lineup(), [true]) == nobody
  expect verdict(history, each(100_000, 150_000)) == "blocked by door 0 after 3895 mm"
}

test "someone under the floor is out of play until the frame that has them back" {
  var history = History(hall(players: 3))
  history.record(0, lineup(), [false])
  history.record(100_000, lineup(second: under_the_floor), [true])
  history.record(200_000, lineup(), [true])
  expect verdict(history, 99_999, 0, 9000)
    == "tagged player 2 on part 0 after 4645 mm, no longer current"
  for time in [100_000, 199_999] {
    expect verdict(history, time, 0, 9000) == "missed"
    expect history.pose_at(time, 2) is none
  }

  expect verdict(history, 200_000, 0, 9000) == "tagged player 2 on part 0 after 4645 mm"
}

test "every stray is counted, and a stray's unknown stance still gets the frame rejected" {
  var history = History(hall(players: 3))
  history.record(0, lineup(), [false])
  strays = lineup(player(9001, 0), player(0, -2_000_000_000))
  expect history.record(100_000, strays, [false]) == LeftOut { count: 2, lowest: 1 }
  expect history.now() == 100_000

  crouching = lineup(player(9001, 0), player(0, -2_000_000_000, stance: 1))
  expect history.record(200_000, crouching, [false]) fails :unknown_stance(2)
  expect history.now() == 100_000
}

// Player 1 leans on the far side of a closed door, which starts at x = 4011 in a 2 km arena.
fn verdict_on_leaner(door_end: Int) -> Text {
  var history = History(Settings {
    ..hall(players: 3),
    arena: box(at(-1_000_000, -1_000_000, 0), at(1_000_000, 1_000_000, 4000)),
    doors: [box(at(4011, -600, 0), at(door_end, 600, 2200))],
  }) catch reason {
    return "{reason}"
  }

  history.record(0, lineup(player(door_end + 150, 0)), [true])
  verdict(history, 0)
}

test "a large arena's door is refused unless it protects someone who leans on it" {
  expect verdict_on_leaner(each(4021, 4041)) == "door 0 is too thin for the arena"
  expect verdict_on_leaner(4042) == "blocked by door 0 after 3906 mm"
}

test "the lowest door that's too thin is named, unless something else is wrong" {
  doors = [box(at(0, 0, 0), at(1, 1000, 1000)), box(at(0, 0, 0), at(1000, 1, 1000))]
  long = Settings {
    ..hall(players: 3),
    arena: box(at(0, 0, 0), at(9000, 65_535, 4000)),
    doors: copy doors[..],
  }

  expect History(long) succeeds

  longer = Settings { ..long, arena: box(at(0, 0, 0), at(9000, 65_536, 4000)) }
  expect History(longer) fails :thin_door(1)
  expect History(Settings { ..longer, doors: longer.doors + longer.doors }) fails :thin_door(1)

  (flat, tower) = (box(at(0, 0, 0), at(9, 0, 9)), box(at(0, 0, 0), at(9, 9, 1_000_001)))
  expect History(Settings { ..longer, doors: longer.doors + [flat] }) fails :flat_door(2)
  expect History(Settings { ..longer, stances: [] }) fails :wrong_stance_count
  expect History(Settings { ..longer, stances: [[flat]] }) fails :flat_body_box(0)
  expect History(Settings { ..longer, stances: [[tower]] }) fails :body_too_large(0)
}

// The point that's `along` on one axis, and `across` on both of the others.
fn on_axis(axis: Int, along: Int, across: Int = 0) -> Point {
  match axis {
    0 => at(along, across, across)
    1 => at(across, along, across)
    else => at(across, across, along)
  }
}

test "every door that's accepted protects someone who leans on it" (seed: u32) {
  var rng = random.new(seed)
  (axis, direction) = (each(0..3), each(-1, 1))
  side = (1 << rng.between(15, 30)) + one_of(edit rng, [-1, 0, 1, rng.below(30_000)])
  thickness = max(1, side / 65_536 + one_of(edit rng, [-side / 100_000, 0, 1, 1]))
  feet = one_of(edit rng, [rng.below(side), side - rng.below(thickness + 1)])
  (near, far) = (feet - direction * (200 + thickness), feet - direction * 200)
  var history = History(Settings {
    ..hall(players: 3),
    arena: box(at(0, 0, 0), on_axis(axis, side, 1000)),
    stances: [[box(at(-200, -200, -200), at(200, 200, 200))]],
    doors: [box(on_axis(axis, min(near, far), -900), on_axis(axis, max(near, far), 900))],
  }) catch _ {
    expect thickness * 65_536 <= side
    return
  }

  leaner = Player { pose: Pose { position: on_axis(axis, feet) }, generation: 0 }
  history.record(0, [none, leaner, none], [true])
  throw = Throw {
    thrower: 0,
    from: on_axis(axis, near - direction * 50_000),
    to: on_axis(axis, feet),
  }

  expect history.judge(0, throw) is :blocked(_)
}

// Their corner is against the door halfway through a turn, when a yaw is rounded the most.
test "5 mm of door is enough for the rest of the rounding" (yaw: u16, turn: i8) {
  var history =
    History(Settings { ..hall(players: 3), doors: [box(at(3995, -600, 0), at(4000, 600, 2200))] })
  angle = tau * F64(yaw) / 65_536.0
  depth = (150.0 * angle.cos().abs() + 250.0 * angle.sin().abs()).ceil().to_int()
    else panic("it's finite")
  for time, facing in [Int(yaw) - turn, Int(yaw) + turn] {
    history.record(2 * time, lineup(player(4000 + depth, 0, yaw: u16.wrap(facing))), [true])
  }

  for y in -300..=300 by 20 {
    throw = Throw { thrower: 0, from: at(0, y, 1400), to: at(12_000, y, 1400) }
    expect history.judge(1, throw) is :blocked(_)
  }
}

const current = "tagged player 1 on part 0 after 7745 mm"
const stale = "tagged player 1 on part 0 after 7745 mm, no longer current"

test "a tag is no longer current once someone else has taken the number" {
  var history = History(hall(players: 3))
  history.record(0, lineup(), [false])
  expect verdict(history, 0) == current

  history.record(100_000, lineup(player(-8000, 0, generation: 1)), [false])
  expect verdict(history, each(0, 99_999)) == stale
  expect verdict(history, 100_000, -12_000) == current
}

test "a generation that comes back doesn't make a tag current, and only its own player's counts" {
  var changed = History(hall(players: 3)), unchanged = History(hall(players: 3))
  for tick, generation in [0, 1, 0] {
    changed.record(tick * 100_000, lineup(player(8000, 0, generation)), [false])
    unchanged.record(tick * 100_000, lineup(second: player(0, 5000, generation)), [false])
  }

  expect verdict(changed, each(0, 150_000)) == stale
  expect verdict(changed, 200_000) == current
  expect verdict(unchanged, each(0, 150_000, 200_000)) == current
}

test "a jump that has left the ring doesn't make a later tag stale" {
  var history = History(Settings { ..hall(players: 3), frames: 2 })
  for tick, generation in [0, 1, 1, 1] {
    history.record(tick * 100_000, lineup(player(8000, 0, generation)), [false])
  }

  expect verdict(history, each(200_000, 250_000)) == current
}

test "a tag is no longer current once its player has left, but a rejected frame doesn't count" {
  var history = History(hall(players: 3))
  history.record(0, lineup(), [false])
  expect history.record(100_000, lineup(none), []) fails :wrong_door_count
  expect verdict(history, 0) == current

  history.record(100_000, lineup(none), [false])
  expect verdict(history, 0) == stale
}
