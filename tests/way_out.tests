// What a hand throw's ball meets on its way out to the hand, in the game of README.md's first
// example.

import random { Rng }
import rewind { Bounds, HandThrow, History, Player, Point, Pose, Settings }
import ../core/samples { at, box, near }
import ./gym { player }
import ./hall { hall, hall_door, scene, standing_at, stopped, tag_after, usual, verdict }
import ./matches { Frame, Match, inside, one_of, sized, thickened }
import ./plain
import ./way_out/helpers { cube, grown, random_arena, random_body, random_room, slit, walls_of }

test "a closed door stops the ball on its way out, whatever it would have gone on to do" {
  doors: List<Bounds> = [hall_door, box(at(8900, -9000, 0), at(9000, 9000, 4000))]
  players = [player(3800, 0), player(8000, 5000)]
  var history = scene(doors, players)
  expect verdict(history) == stopped
  expect verdict(history, HandThrow { ..usual, target: at(6000, 0, 1400) }) == stopped

  history.record(1, players, [false, true])
  expect verdict(history, time: 1) == "blocked by door 1 after 4395 mm"
}

// Tries some throws from those feet. The walls have to stop each one whose hand is outside.
fn expect_no_way_out(edit rng: Rng, settings: Settings, room: Bounds, feet: Point) {
  pose = Pose { position: feet, yaw: u16(one_of(edit rng, [0, 8192, rng.below(65_536)])) }

  // Something at my back mustn't help the ball out.
  posts = List.filled_by(rng.below(3), _ => {
    thickened(sized(edit rng, near(edit rng, feet, 200), 200), settings.arena)
  })

  doors = settings.doors + posts
  frame = Frame { time: 0, players: [Player { pose, generation: 0 }], closed: doors.map(_ => true) }
  game = Match { settings: Settings { ..settings, doors, players: 1 }, frames: [frame] }
  history = game.history()
  kept = history.pose_at(0, 0) else panic("they're in the arena")
  for _ in 0..20 {
    hand = near(edit rng, at(0, 0, 0), one_of(edit rng, [100, 1000, 3000]))
    place = plain.place_of(hand, kept) else panic("it's in reach")
    throw = HandThrow { thrower: 0, hand, target: near(edit rng, place, 5000) }
    judged = history.judge_hand_throw(0, throw)
    expect room.has(place) or (judged is :blocked(block) and block.distance == 0)
    expect judged == plain.judge_hand_throw(game, 0, throw)
  }
}

test "no hand throw takes the ball out of a closed room" (seed: u32) {
  var rng = random.new(seed)
  room = random_room(edit rng)
  settings = Settings {
    ..hall(),
    arena: grown(room, 9000),
    doors: walls_of(room, i32(one_of(edit rng, [1, 50]))),
    ball_radius: one_of(edit rng, [1, 20, 105, 300]),
  }

  expect_no_way_out(edit rng, settings, room, inside(edit rng, grown(room, -1)))
}

fn gate(half_gap: Int) -> List<Bounds> {
  [
    box(at(4000, -600, 0), at(4050, -half_gap, 2200)),
    box(at(4000, half_gap, 0), at(4050, 600, 2200)),
  ]
}

test "a gap between two doors only lets the ball out if it fits" {
  players = [player(3800, 0), player(8000, 0)]
  expect verdict(scene(gate(each(1, 100, 105)), players)) == stopped
  expect verdict(scene(gate(each(106, 150)), players)) == tag_after(3345)
}

test "nor does the ball go up through a crack in the ceiling" {
  half_gap = each(0, 1)
  panels: List<Bounds> = [
    box(at(-3000, -3000, 2000), at(3000, -half_gap, 2050)),
    box(at(-3000, half_gap, 2000), at(3000, 3000, 2050)),
  ]

  players = [player(0, 0), standing_at(8000, 0, 1000)]
  overhead = HandThrow { thrower: 0, hand: at(600, 0, 2400), target: at(12_000, 0, 2400) }
  whole = box(panels[0].low, panels[1].high)
  expect verdict(scene(panels, players), overhead) == stopped
  expect verdict(scene([whole], players), overhead) == stopped
  expect verdict(scene(panels, players)) == tag_after(7145)
}

// Either each wall has a narrow slit, or else one has a slit that's as wide as the ball.
fn with_slits(edit rng: Rng, walls: [Bounds], point: Point, radius: Int) -> List<Bounds> {
  if rng.chance(0.5) {
    cut = rng.below(walls.size)
    return walls[..cut] + slit(edit rng, walls[cut], point, 2 * radius) + walls[cut + 1..]
  }

  walls.flat_map(wall => slit(edit rng, wall, point, rng.between(0, radius)))
}

// Often a millimeter or a few from a wall, or from two or three of them.
fn by_the_walls(edit rng: Rng, space: Bounds) -> Point {
  (low, high) = (plain.coordinates(space.low), plain.coordinates(space.high))
  place = [0, 1, 2].map(axis => {
    away = rng.between(0, one_of(edit rng, [0, 0, 20, 90, high[axis] - low[axis]]))
    if rng.chance(0.5) { low[axis] + away } else { high[axis] - away }
  })

  at(place[0], place[1], place[2])
}

test "no hand throw takes the ball out through a gap that it doesn't fit through" (seed: u32) {
  var rng = random.new(seed)
  room = random_room(edit rng)
  feet = by_the_walls(edit rng, grown(room, -1))
  ball_radius = one_of(edit rng, [1, 20, 105, 300])
  walls = walls_of(room, i32(one_of(edit rng, [1, 50])))
  settings = Settings {
    ..hall(),
    arena: grown(room, 9000),
    stances: random_body(edit rng),
    doors: with_slits(
      edit rng,
      walls,
      Point { ..feet, z: feet.z + i32(rng.below(1400)) },
      ball_radius,
    ),
    ball_radius,
  }

  expect_no_way_out(edit rng, settings, room, feet)
}

test "nobody throws out through the corner where two walls touch" {
  (corner, feet, reach) =
    each((4000, 3999, 60_000), (4000, 3985, 1_000_000), (4000, 4000, 9000), (3990, 3985, 1_000_000))
  walls: List<Bounds> = [
    box(at(corner, 0, 0), at(corner + 50, corner, 2200)),
    box(at(0, corner, 0), at(corner, corner + 50, 2200)),
  ]

  settings = Settings { ..hall(), arena: box(at(-reach, -reach, 0), at(reach, reach, 4000)) }
  history = scene(walls, [player(feet, feet, yaw: 8192), player(8000, 8000)], settings)
  expect verdict(history, HandThrow { ..usual, target: at(9000, 9000, 1400) }) == stopped
}

// Feet that are level with a door's underside are standing in it, so they stay below the ceiling.
test "however my feet are rounded, the ball stays in the room that they were in" (seed: u32) {
  var rng = random.new(seed)
  (room, arena) = (random_room(edit rng), random_arena(edit rng))
  thinnest = i32((Int(arena.high.x) - arena.low.x) / 65_536 + 1)
  feet = by_the_walls(edit rng, box(room.low, Point { ..room.high, z: room.high.z - 1 }))
  ball_radius = one_of(edit rng, [1, 20, 105])
  walls = walls_of(room, i32(one_of(edit rng, [thinnest, 50])))
  settings = Settings {
    ..hall(),
    arena,
    stances: random_body(edit rng),
    doors: if rng.chance(0.7) { walls } else { with_slits(edit rng, walls, feet, ball_radius) },
    ball_radius,
  }

  expect_no_way_out(edit rng, settings, room, feet)
}

// With the smallest ball, which is then thrown at the hand's own place.
fn is_on_way(door: Bounds, feet: Point, hand: Point) -> Bool {
  settings = Settings { ..hall(), arena: grown(door, 9000), ball_radius: 1 }
  history = scene([door], [standing_at(feet.x, feet.y, feet.z)], settings)
  offset = at(hand.x - feet.x, hand.y - feet.y, hand.z - feet.z)
  verdict(history, HandThrow { thrower: 0, hand: offset, target: hand }) == stopped
}

const screen = box(at(100, -100, 0), at(150, 100, 1000))

test "a wall is on the way, unless the ball stops short of it, or goes over it or past it" {
  for (clear, touching) in [
    (at(98, 0, 500), at(99, 0, 500)),
    (at(600, 0, 1002), at(600, 0, 1001)),
    (at(600, 610, 500), at(600, 605, 500)),
    (at(600, -610, 500), at(600, -605, 500)),
  ] {
    expect not is_on_way(screen, at(0, 0, 0), clear) and is_on_way(screen, at(0, 0, 0), touching)
  }
}

test "someone whose feet are against a wall can reach away from it, and over it" {
  (feet, away) = each((at(100, 0, 0), -600), (at(150, 0, 0), 600))
  expect not is_on_way(screen, feet, at(feet.x + away, 0, 500))
  expect not is_on_way(screen, feet, at(feet.x - away, 0, 1400))
  expect is_on_way(screen, feet, at(feet.x - away, 0, 500))
}

test "a floor is on the way from below or from above, and not while I stand on it" {
  floor = box(at(-500, -500, -100), at(500, 500, 0))
  standing = at(0, 0, each(0, -99))
  expect not is_on_way(floor, standing, at(600, 0, 1400))
  expect is_on_way(floor, standing, at(600, 0, -101))
  expect is_on_way(floor, at(0, 0, -101), at(600, 0, 1400))
  expect not is_on_way(floor, at(501, 0, -101), at(0, 0, 1400))
}

test "the ball doesn't squeeze between a door and a wall at my back" {
  wall = box(at(-2000, -60, 0), at(2000, -10, 2200))
  throw = HandThrow { ..usual, hand: at(600, 100, 1400), target: at(12_000, 100, 1400) }
  for (gap, expected) in [(210, stopped), (250, tag_after(7145))] {
    ajar = box(at(50, gap - 10, 0), at(60, 2000, 2200))
    expect verdict(scene([ajar, wall], [player(0, 0), player(8000, 0)]), throw) == expected
  }
}

test "nor through a corner whose walls don't quite meet" {
  walls: List<Bounds> = [
    box(at(4000, 0, 0), at(4050, 3900, 2200)),
    box(at(0, 4000, 0), at(3900, 4050, 2200)),
  ]
  feet = each(3800, 3899, 3901, 3949)
  history = scene(walls, [player(feet, feet, yaw: 8192), player(8000, 8000)])
  expect verdict(history, HandThrow { ..usual, target: at(9000, 9000, 1400) }) == stopped
}

test "nor up the outside of a corner, past a ceiling that my head is through" {
  room = box(at(0, 0, 0), at(3000, 3000, 1700))
  history = scene(walls_of(room, 50), [player(0, 0, yaw: 8192)])
  expect verdict(history, HandThrow { ..usual, hand: at(600, 0, 2400) })
    == "blocked by door 5 after 0 mm"
}

test "a post at my back doesn't let the ball out through a corner in front" {
  doors: List<Bounds> = [
    box(at(4000, 0, 0), at(4050, 3900, 2200)),
    box(at(0, 4000, 0), at(3900, 4050, 2200)),
    box(at(3800, 3800, 0), at(3900, 3900, 2200)),
  ]

  history = scene(doors, [player(3901, 3901, yaw: 8192), player(8000, 8000)])
  expect verdict(history, HandThrow { ..usual, target: at(9000, 9000, 1400) }) == stopped
}

test "nor does a wall at my back push it out through a gap that it's wedged in" {
  doors: List<Bounds> = [
    box(at(600, -50, 0), at(2000, 0, 2200)),
    box(at(-2000, -50, 0), at(0, 0, 2200)),
    box(at(-2000, 116, 0), at(2000, 166, 2200)),
  ]

  history = scene(doors, [player(69, 1)], Settings { ..hall(), ball_radius: 300 })
  expect verdict(history, HandThrow { ..usual, hand: at(230, -1160, 1400) }) == stopped
}

test "feet that are rounded to the top of a wall don't get past the ceiling that it meets" {
  doors: List<Bounds> = [
    box(at(-500, -500, 479), at(500, -1, 481)),
    box(at(-500, -1, 0), at(500, 1, 479)),
  ]
  settings = Settings { ..hall(), arena: cube(60_000), ball_radius: 1 }
  history = scene(doors, [standing_at(0, -1, 478)], settings)
  expect verdict(history, HandThrow { ..usual, hand: at(75, 48, 37) }) == stopped
}

test "nor out through the end of a slit in that ceiling" {
  doors: List<Bounds> = [
    box(at(-500, -500, 1256), at(777, -9, 1306)),
    box(at(-500, 11, 1256), at(777, 500, 1306)),
    box(at(777, -500, 0), at(827, 500, 1256)),
  ]

  settings = Settings { ..hall(), arena: cube(60_000), ball_radius: 20 }
  expect verdict(scene(doors, [standing_at(777, 0, 1255)], settings)) == stopped
}

test "nor down through the edge of a floor, where a slit in it meets one in the wall" {
  doors: List<Bounds> = [
    box(at(-700, -900, -50), at(0, -3, 0)),
    box(at(-700, 14, -50), at(0, 900, 0)),
    box(at(0, -900, 0), at(50, -89, 2200)),
    box(at(0, 14, 0), at(50, 900, 2200)),
  ]

  expect verdict(scene(doors, [player(0, 0)]), HandThrow { ..usual, hand: at(468, 430, -733) })
    == "blocked by door 1 after 0 mm"
}

test "nor through a slit in the wall, just under the ceiling" {
  doors: List<Bounds> = [
    box(at(-500, -500, 1895), at(500, -1, 1897)),
    box(at(-500, -1, 0), at(-4, 1, 1895)),
    box(at(24, -1, 0), at(500, 1, 1895)),
  ]

  history = scene(doors, [standing_at(0, -1, 1894)], Settings { ..hall(), arena: cube(60_000) })
  expect verdict(history, HandThrow { ..usual, hand: at(0, 600, 1400) }) == stopped
}

test "an arm doesn't bend round a door frame" {
  frame = box(at(4000, -3000, 0), at(4050, -260, 2200))
  history = scene([frame], [player(3600, 0), player(8000, 0)])
  round_it = HandThrow { ..usual, hand: at(600, -400, 1400), target: at(12_000, -400, 1400) }
  expect verdict(history) == tag_after(3545)
  expect verdict(history, round_it) == stopped
}

test "shelves that cut across my body block unless they end at my feet, and the lower is named" {
  shelves: List<Bounds> = [
    box(at(0, -2000, 1000), at(900, 2000, 1040)),
    box(at(0, -2000, 720), at(900, 2000, 760)),
  ]

  expect verdict(scene(shelves, [player(0, 0), player(8000, 0)])) == tag_after(7145)
  expect verdict(scene(shelves, [player(1, 0), player(8000, 0)])) == "blocked by door 1 after 0 mm"
}

test "someone who is under a shelf can throw from below it, and not from above" {
  short = Settings { ..hall(), stances: [[box(at(-150, -250, 0), at(150, 250, 900))]] }
  shelf = box(at(0, -2000, 1100), at(900, 2000, 1140))
  history = scene([shelf], [player(400, 0), player(8000, 0)], short)
  low = HandThrow { ..usual, hand: at(600, 0, 600), target: at(12_000, 0, 600) }
  expect verdict(history) == stopped
  expect verdict(history, low) == tag_after(6745)
}

test "the first door that the ball meets is named, whatever its number" {
  nearer = box(at(3950, -600, 0), at(3960, 600, 2200))
  expect verdict(scene([hall_door, nearer], [player(3800, 0), player(8000, 0)]))
    == "blocked by door 1 after 0 mm"
}
