// Closed rooms that are drawn at random, which no hand throw may get the ball out of. When one of
// these finds a leak, keep it in leaks.tests.

import random { Rng }
import rewind { Bounds, HandThrow, History, Player, Point, Pose, Settings }
import ../../core/hands
import ../../core/samples { at, box, near }
import ../hall { hall, scene, standing_at }
import ../matches { Frame, Match, inside, one_of, sized, thickened }
import ../plain
import ./helpers { grown, random_arena, random_body, random_room, slit, walls_of }

type Inside = Int where -499 <= it <= 499
type Reach = Int where -3000 <= it <= 3000

// Either each wall has a narrow slit, or else one has a slit that's as wide as the ball.
fn with_slits(edit rng: Rng, walls: [Bounds], point: Point, radius: Int) -> List<Bounds> {
  if rng.chance(0.5) {
    cut = rng.below(walls.size)
    return walls[..cut] + slit(edit rng, walls[cut], point, 2 * radius) + walls[cut + 1..]
  }

  walls.flat_map(wall => slit(edit rng, wall, point, rng.between(0, radius)))
}

// Often a millimeter or a few from a wall, or from two or three of them.
fn by_the_walls(edit rng: Rng, space: Bounds) -> Point {
  (low, high) = (plain.coordinates(space.low), plain.coordinates(space.high))
  place = [0, 1, 2].map(axis => {
    away = rng.between(0, one_of(edit rng, [0, 0, 20, 90, high[axis] - low[axis]]))
    if rng.chance(0.5) { low[axis] + away } else { high[axis] - away }
  })

  at(place[0], place[1], place[2])
}

// Tries some throws from those feet. The walls have to stop each one whose hand is outside.
fn expect_no_way_out(edit rng: Rng, settings: Settings, room: Bounds, feet: Point) {
  pose = Pose { position: feet, yaw: u16(one_of(edit rng, [0, 8192, rng.below(65_536)])) }

  // Something at my back mustn't help the ball out.
  posts = List.filled_by(rng.below(3), _ => {
    thickened(sized(edit rng, near(edit rng, feet, 200), 200), settings.arena)
  })

  doors = settings.doors + posts
  frame = Frame { time: 0, players: [Player { pose, generation: 0 }], closed: doors.map(_ => true) }
  game = Match { settings: Settings { ..settings, doors, players: 1 }, frames: [frame] }
  history = game.history()
  kept = history.pose_at(0, 0) else panic("they're in the arena")
  for _ in 0..20 {
    hand = near(edit rng, at(0, 0, 0), one_of(edit rng, [100, 1000, 3000]))
    place = plain.place_of(hand, kept) else panic("it's in reach")
    throw = HandThrow { thrower: 0, hand, target: near(edit rng, place, 5000) }
    judged = history.judge_hand_throw(0, throw)
    expect room.has(place) or (judged is :blocked(block) and block.distance == 0)
    expect judged == plain.judge_hand_throw(game, 0, throw)
  }
}

test "no hand throw takes the ball out of a closed room" (seed: u32) {
  var rng = random.new(seed)
  room = random_room(edit rng)
  settings = Settings {
    ..hall(),
    arena: grown(room, 9000),
    doors: walls_of(room, i32(one_of(edit rng, [1, 50]))),
    ball_radius: one_of(edit rng, [1, 20, 105, 300]),
  }

  expect_no_way_out(edit rng, settings, room, inside(edit rng, grown(room, -1)))
}

test "no hand throw takes the ball out through a gap that it doesn't fit through" (seed: u32) {
  var rng = random.new(seed)
  room = random_room(edit rng)
  feet = by_the_walls(edit rng, grown(room, -1))
  ball_radius = one_of(edit rng, [1, 20, 105, 300])
  walls = walls_of(room, i32(one_of(edit rng, [1, 50])))
  settings = Settings {
    ..hall(),
    arena: grown(room, 9000),
    stances: random_body(edit rng),
    doors: with_slits(
      edit rng,
      walls,
      Point { ..feet, z: feet.z + i32(rng.below(1400)) },
      ball_radius,
    ),
    ball_radius,
  }

  expect_no_way_out(edit rng, settings, room, feet)
}

// Feet that are level with a door's underside are standing in it, so they stay below the ceiling.
test "however my feet are rounded, the ball stays in the room that they were in" (seed: u32) {
  var rng = random.new(seed)
  (room, arena) = (random_room(edit rng), random_arena(edit rng))
  thinnest = i32((Int(arena.high.x) - arena.low.x) / 65_536 + 1)
  feet = by_the_walls(edit rng, box(room.low, Point { ..room.high, z: room.high.z - 1 }))
  ball_radius = one_of(edit rng, [1, 20, 105])
  walls = walls_of(room, i32(one_of(edit rng, [thinnest, 50])))
  settings = Settings {
    ..hall(),
    arena,
    stances: random_body(edit rng),
    doors: if rng.chance(0.7) { walls } else { with_slits(edit rng, walls, feet, ball_radius) },
    ball_radius,
  }

  expect_no_way_out(edit rng, settings, room, feet)
}

// The opponent stands where the hand is, so only a wall can save them.
test "nobody in a sealed room tags anyone outside it" (
  feet: (Inside, Inside, Inside),
  hand: (Reach, Reach, Reach),
  yaw: u16,
) {
  room = box(at(-500, -500, -500), at(500, 500, 500))
  settings = Settings {
    ..hall(),
    arena: box(at(-9000, -9000, -9000), at(9000, 9000, 9000)),
    stances: [[box(at(-1, -1, -1), at(1, 1, 1))]],
    doors: walls_of(room, 1),
    ball_radius: 1,
  }

  pose = Pose { position: at(feet.0, feet.1, feet.2), yaw: yaw / 64 * 64 }
  throw = HandThrow { thrower: 0, hand: at(hand.0, hand.1, hand.2), target: at(0, 0, 0) }
  place = hands.place_of(throw.hand, pose) else panic("it's in reach")
  players: List<Player?> = [Player { pose, generation: 0 }, standing_at(place.x, place.y, place.z)]
  var open = History(settings)
  open.record(0, players, settings.doors.map(_ => false))
  expect open.judge_hand_throw(0, throw) is :tagged(_)

  // Someone whose box is in the room, but who is within 2 mm of a wall, may be met first or second.
  sealed = scene(settings.doors, players, settings).judge_hand_throw(0, throw)
  is_inside = box(at(-498, -498, -498), at(498, 498, 498)).has(place)
  is_outside = not room.has(place)
  if is_inside or is_outside { expect (sealed is :tagged(_)) == is_inside }
}
