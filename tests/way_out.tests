// What a hand throw's ball meets on its way out to the hand, in the game of README.md's first
// example.

import random { Rng }
import rewind { Bounds, HandThrow, History, Player, Point, Pose, Settings, Throw }
import ../core/samples { at, box, near }
import ./gym { player }
import ./hall { hall, hall_door, scene, standing_at, stopped, tag_after, usual, verdict, walls_of }
import ./matches { Frame, Match, inside, one_of, sized, thickened }
import ./plain

test "a closed door stops the ball on its way out, whatever it would have gone on to do" {
  doors: List<Bounds> = [hall_door, box(at(8900, -9000, 0), at(9000, 9000, 4000))]
  players = [player(3800, 0), player(8000, 5000)]
  var history = scene(doors, players)
  expect verdict(history) == stopped
  expect verdict(history, HandThrow { ..usual, target: at(6000, 0, 1400) }) == stopped

  history.record(1, players, [false, true])
  expect verdict(history, time: 1) == "blocked by door 1 after 4395 mm"
}

fn grown(space: Bounds, by: Int) -> Bounds {
  Bounds { low, high } = space
  box(at(low.x - by, low.y - by, low.z - by), at(high.x + by, high.y + by, high.z + by))
}

fn random_room(edit rng: Rng) -> Bounds {
  low = near(edit rng, at(0, 0, 0), 1000)
  sides = inside(edit rng, box(at(100, 100, 100), at(3000, 3000, 3000)))
  box(low, at(low.x + sides.x, low.y + sides.y, low.z + sides.z))
}

// Tries some throws from those feet. The walls have to stop each one whose hand is outside.
fn expect_no_way_out(edit rng: Rng, settings: Settings, room: Bounds, feet: Point) {
  pose = Pose { position: feet, yaw: u16(one_of(edit rng, [0, 8192, rng.below(65_536)])) }

  // Something at my back mustn't help the ball out.
  posts = List.filled_by(rng.below(3), _ => {
    thickened(sized(edit rng, near(edit rng, feet, 200), 200), settings.arena)
  })

  doors = settings.doors + posts
  frame = Frame { time: 0, players: [Player { pose, generation: 0 }], closed: doors.map(_ => true) }
  game = Match { settings: Settings { ..settings, doors, players: 1 }, frames: [frame] }
  history = game.history()
  kept = history.pose_at(0, 0) else panic("they're in the arena")
  for _ in 0..20 {
    hand = near(edit rng, at(0, 0, 0), one_of(edit rng, [100, 1000, 3000]))
    place = plain.place_of(hand, kept) else panic("it's in reach")
    throw = HandThrow { thrower: 0, hand, target: near(edit rng, place, 5000) }
    judged = history.judge_hand_throw(0, throw)
    expect room.has(place) or (judged is :blocked(block) and block.distance == 0)
    expect judged == plain.judge_hand_throw(game, 0, throw)
  }
}

test "no hand throw takes the ball out of a closed room" (seed: u32) {
  var rng = random.new(seed)
  room = random_room(edit rng)
  settings = Settings {
    ..hall(),
    arena: grown(room, 9000),
    doors: walls_of(room, i32(one_of(edit rng, [1, 50]))),
    ball_radius: one_of(edit rng, [1, 20, 105, 300]),
  }

  expect_no_way_out(edit rng, settings, room, inside(edit rng, grown(room, -1)))
}

// Player 0 goes from one place to another between 0 and 50,000, with player 1 at (8000, 0, 0).
fn stride(doors: List<Bounds>, from: Point, to: Point, settings: Settings = hall()) -> History {
  var history = scene(doors, [standing_at(from.x, from.y, from.z), player(8000, 0)], settings)
  history.record(50_000, [standing_at(to.x, to.y, to.z), player(8000, 0)], doors.map(_ => true))
  history
}

test "the step under my feet doesn't block my throw" {
  treads: List<Bounds> = [
    box(at(300, -600, 140), at(600, 600, 180)),
    box(at(600, -600, 320), at(900, 600, 360)),
  ]
  doors = copy treads[..each(1, 2)]
  (below, above) = (at(250, 0, 0), at(400, 0, 180))
  expect verdict(stride(doors, below, above), time: 25_000) == tag_after(6821)
  expect verdict(stride(doors, above, below), time: 25_000) == tag_after(6821)
  expect verdict(scene(treads, [standing_at(550, 0, 180), player(8000, 0)])) == tag_after(6597)

  // The next tread's edge can be right over my feet, and a game may let them sink a little.
  expect verdict(scene(treads, [standing_at(600, 0, 180), player(8000, 0)])) == tag_after(6547)
  expect verdict(scene(treads, [standing_at(550, 0, 179), player(8000, 0)])) == tag_after(6597)
}

// Nothing is on the way if the verdict is a straight throw's from the hand.
fn expect_clear_way(history: History, time: Int, throw: HandThrow) {
  pose = history.pose_at(time, throw.thrower) else panic("they're in play")
  from = plain.place_of(throw.hand, pose) else panic("it's in reach")
  straight = history.judge(time, Throw { thrower: throw.thrower, from, to: throw.target })
  expect verdict(history, throw, time) == "{straight}"
}

fn cube(reach: Int) -> Bounds { box(at(-reach, -reach, -reach), at(reach, reach, reach)) }

// An arena that keeps feet exactly, or one that rounds them to 2 mm or to 32 mm.
fn random_arena(edit rng: Rng) -> Bounds { cube(one_of(edit rng, [9000, 60_000, 1_000_000])) }

test "no stairs that I run up or down are on the way" (seed: u32) {
  var rng = random.new(seed)
  (run, rise) = (rng.between(280, 400), rng.between(100, 200))
  thickness = one_of(edit rng, [40, rise, 3000])
  (x, y) = [(1, 0), (0, 1), (-1, 0), (0, -1)][rng.below(4)]
  treads = List.filled_by(10, step => {
    (from, to) = (step * run, (step + 1) * run)
    box(
      at(
        min(x * from, x * to) - y.abs() * 600,
        min(y * from, y * to) - x.abs() * 600,
        step * rise - thickness,
      ),
      at(max(x * from, x * to) + y.abs() * 600, max(y * from, y * to) + x.abs() * 600, step * rise),
    )
  })

  settings = Settings {
    ..hall(),
    arena: random_arena(edit rng),
    ball_radius: one_of(edit rng, [1, 105, 300]),
  }

  // Feet that are within rounding of the next tread could be under it.
  margin = (Int(settings.arena.high.x) - settings.arena.low.x) / 32_768
  first = rng.between(3, 6)
  places = [first, first + rng.between(-2, 2)].map(step => {
    along = step * run + rng.between(margin, run - margin)
    at(x * along, y * along, step * rise)
  })

  history = stride(treads, places[0], places[1], settings)
  for time in 0..=50_000 by 2500 {
    hand = at(rng.between(-600, 600), rng.between(-400, 400), rng.between(1400, 2400))
    expect_clear_way(history, time, HandThrow { ..usual, hand })
  }
}

test "a door that I'm beneath in one frame and on top of in the other isn't a step" {
  hatch = box(at(-500, -500, 1000), at(500, 500, 1050))
  (below, above) = (at(0, 0, 0), at(0, 0, 1050))
  expect verdict(stride([hatch], below, above), time: each(0, 25_000)) == stopped
  expect verdict(stride([hatch], above, below), time: each(25_000, 50_000)) == stopped
}

fn gate(half_gap: Int) -> List<Bounds> {
  [
    box(at(4000, -600, 0), at(4050, -half_gap, 2200)),
    box(at(4000, half_gap, 0), at(4050, 600, 2200)),
  ]
}

test "a gap between two doors only lets the ball out if it fits" {
  players = [player(3800, 0), player(8000, 0)]
  expect verdict(scene(gate(each(1, 100, 105)), players)) == stopped
  expect verdict(scene(gate(each(106, 150)), players)) == tag_after(3345)
}

test "nor does the ball go up through a crack in the ceiling" {
  half_gap = each(0, 1)
  panels: List<Bounds> = [
    box(at(-3000, -3000, 2000), at(3000, -half_gap, 2050)),
    box(at(-3000, half_gap, 2000), at(3000, 3000, 2050)),
  ]

  players = [player(0, 0), standing_at(8000, 0, 1000)]
  overhead = HandThrow { thrower: 0, hand: at(600, 0, 2400), target: at(12_000, 0, 2400) }
  whole = box(panels[0].low, panels[1].high)
  expect verdict(scene(panels, players), overhead) == stopped
  expect verdict(scene([whole], players), overhead) == stopped
  expect verdict(scene(panels, players)) == tag_after(7145)
}

test "a wall at my back isn't on the way, and nor is a low one in front" {
  wall = box(at(4001, -600, 0), at(4201, 600, 2200))
  back = HandThrow { ..usual, target: at(-2000, 0, 1400) }
  large_ball = Settings { ..hall(), ball_radius: 300 }
  expect verdict(scene([wall], [player(4001, 0, yaw: 32_768), player(0, 0)]), back)
    == tag_after(3146)
  expect verdict(scene([wall], [player(3851, 0, yaw: 32_768), player(0, 0)], large_ball), back)
    == tag_after(2801)

  low_wall = box(at(4000, -600, 0), at(4050, 600, 1200))
  expect verdict(scene([low_wall], [player(3800, 0), player(8000, 0)])) == tag_after(3345)
}

// What's left of a wall once a slit is cut across it, near that point.
fn slit(edit rng: Rng, wall: Bounds, point: Point, width: Int) -> List<Bounds> {
  (low, high) = (plain.coordinates(wall.low), plain.coordinates(wall.high))
  across =
    rng.choice([0, 1, 2].filter(axis => high[axis] - low[axis] >= width + 100)) else return [wall]
  from = (plain.coordinates(point)[across] - rng.between(-20, width + 20)).clamp(
    low[across] + 40,
    high[across] - width - 40,
  )
  var first = copy high, second = copy low
  (first[across], second[across]) = (from, from + width)
  [
    box(wall.low, at(first[0], first[1], first[2])),
    box(at(second[0], second[1], second[2]), wall.high),
  ]
}

// Either each wall has a narrow slit, or else one has a slit that's as wide as the ball.
fn with_slits(edit rng: Rng, walls: [Bounds], point: Point, radius: Int) -> List<Bounds> {
  if rng.chance(0.5) {
    cut = rng.below(walls.size)
    return walls[..cut] + slit(edit rng, walls[cut], point, 2 * radius) + walls[cut + 1..]
  }

  walls.flat_map(wall => slit(edit rng, wall, point, rng.between(0, radius)))
}

// Often a millimeter or a few from a wall, or from two or three of them.
fn by_the_walls(edit rng: Rng, space: Bounds) -> Point {
  (low, high) = (plain.coordinates(space.low), plain.coordinates(space.high))
  place = [0, 1, 2].map(axis => {
    away = rng.between(0, one_of(edit rng, [0, 0, 20, 90, high[axis] - low[axis]]))
    if rng.chance(0.5) { low[axis] + away } else { high[axis] - away }
  })

  at(place[0], place[1], place[2])
}

fn random_body(edit rng: Rng) -> List<List<Bounds>> {
  if rng.chance(0.5) { hall().stances } else { [[box(at(-1, -1, -1), at(1, 1, 1))]] }
}

test "no hand throw takes the ball out through a gap that it doesn't fit through" (seed: u32) {
  var rng = random.new(seed)
  room = random_room(edit rng)
  feet = by_the_walls(edit rng, grown(room, -1))
  ball_radius = one_of(edit rng, [1, 20, 105, 300])
  walls = walls_of(room, i32(one_of(edit rng, [1, 50])))
  settings = Settings {
    ..hall(),
    arena: grown(room, 9000),
    stances: random_body(edit rng),
    doors: with_slits(
      edit rng,
      walls,
      Point { ..feet, z: feet.z + i32(rng.below(1400)) },
      ball_radius,
    ),
    ball_radius,
  }

  expect_no_way_out(edit rng, settings, room, feet)
}

// I'm in the corner of a floor and two walls, each made of panels, and face away from both walls.
test "no wall at my back is on the way, and nor is the floor" (seed: u32) {
  var rng = random.new(seed)
  arena = random_arena(edit rng)
  margin = (Int(arena.high.x) - arena.low.x) / 32_768 + 1
  room = random_room(edit rng)
  away = [0, 1].map(_ => margin + one_of(edit rng, [0, rng.below(300), 2000]))
  feet = at(room.low.x + away[0], room.low.y + away[1], room.low.z)
  walls = walls_of(box(room.low, grown(room, 3000).high), 50)

  // Where heights are rounded, the next panel of a floor could be a little above my feet.
  floor: List<Bounds> = if margin == 1 {
    slit(edit rng, walls[2], near(edit rng, feet, 300), 0)
  } else {
    [walls[2]]
  }

  settings = Settings {
    ..hall(),
    arena,
    stances: random_body(edit rng),
    doors: walls[..2].flat_map(wall => slit(edit rng, wall, near(edit rng, feet, 300), 0)) + floor,
    ball_radius: one_of(edit rng, [1, 105, 300]),
  }

  pose = Pose { position: feet, yaw: u16(rng.between(4096, 12_288)) }
  history = scene(settings.doors, [Player { pose, generation: 0 }, player(8000, 8000)], settings)
  for _ in 0..20 {
    hand = at(rng.between(600, 2000), rng.between(-200, 200), rng.between(400, 2400))
    expect_clear_way(history, 0, HandThrow { thrower: 0, hand, target: at(9000, 9000, 1400) })
  }
}

test "nobody throws out through the corner where two walls touch" {
  (corner, feet, reach) =
    each((4000, 3999, 60_000), (4000, 3985, 1_000_000), (4000, 4000, 9000), (3990, 3985, 1_000_000))
  walls: List<Bounds> = [
    box(at(corner, 0, 0), at(corner + 50, corner, 2200)),
    box(at(0, corner, 0), at(corner, corner + 50, 2200)),
  ]

  settings = Settings { ..hall(), arena: box(at(-reach, -reach, 0), at(reach, reach, 4000)) }
  history = scene(walls, [player(feet, feet, yaw: 8192), player(8000, 8000)], settings)
  expect verdict(history, HandThrow { ..usual, target: at(9000, 9000, 1400) }) == stopped
}

// Feet that are level with a door's underside are standing in it, so they stay below the ceiling.
test "however my feet are rounded, the ball stays in the room that they were in" (seed: u32) {
  var rng = random.new(seed)
  (room, arena) = (random_room(edit rng), random_arena(edit rng))
  thinnest = i32((Int(arena.high.x) - arena.low.x) / 65_536 + 1)
  feet = by_the_walls(edit rng, box(room.low, Point { ..room.high, z: room.high.z - 1 }))
  ball_radius = one_of(edit rng, [1, 20, 105])
  walls = walls_of(room, i32(one_of(edit rng, [thinnest, 50])))
  settings = Settings {
    ..hall(),
    arena,
    stances: random_body(edit rng),
    doors: if rng.chance(0.7) { walls } else { with_slits(edit rng, walls, feet, ball_radius) },
    ball_radius,
  }

  expect_no_way_out(edit rng, settings, room, feet)
}

// With the smallest ball, which is then thrown at the hand's own place.
fn is_on_way(door: Bounds, feet: Point, hand: Point) -> Bool {
  settings = Settings { ..hall(), arena: grown(door, 9000), ball_radius: 1 }
  history = scene([door], [standing_at(feet.x, feet.y, feet.z)], settings)
  offset = at(hand.x - feet.x, hand.y - feet.y, hand.z - feet.z)
  verdict(history, HandThrow { thrower: 0, hand: offset, target: hand }) == stopped
}

const screen = box(at(100, -100, 0), at(150, 100, 1000))

test "a wall is on the way, unless the ball stops short of it, or goes over it or past it" {
  for (clear, touching) in [
    (at(98, 0, 500), at(99, 0, 500)),
    (at(600, 0, 1002), at(600, 0, 1001)),
    (at(600, 610, 500), at(600, 605, 500)),
    (at(600, -610, 500), at(600, -605, 500)),
  ] {
    expect not is_on_way(screen, at(0, 0, 0), clear) and is_on_way(screen, at(0, 0, 0), touching)
  }
}

test "someone whose feet are against a wall can reach away from it, and over it" {
  (feet, away) = each((at(100, 0, 0), -600), (at(150, 0, 0), 600))
  expect not is_on_way(screen, feet, at(feet.x + away, 0, 500))
  expect not is_on_way(screen, feet, at(feet.x - away, 0, 1400))
  expect is_on_way(screen, feet, at(feet.x - away, 0, 500))
}

test "a floor is on the way from below or from above, and not while I stand on it" {
  floor = box(at(-500, -500, -100), at(500, 500, 0))
  standing = at(0, 0, each(0, -99))
  expect not is_on_way(floor, standing, at(600, 0, 1400))
  expect is_on_way(floor, standing, at(600, 0, -101))
  expect is_on_way(floor, at(0, 0, -101), at(600, 0, 1400))
  expect not is_on_way(floor, at(501, 0, -101), at(0, 0, 1400))
}

test "a hand that's lower than the ball's radius can be held out from a ledge" {
  ledge = box(at(-500, -500, -100), at(50, 500, 0))
  throw = HandThrow { ..usual, hand: at(600, 0, 20), target: at(12_000, 0, 20) }
  expect verdict(scene([ledge], [player(0, 0), player(8000, 0)]), throw) == tag_after(7145)
}

test "the ball doesn't squeeze between a door and a wall at my back" {
  wall = box(at(-2000, -60, 0), at(2000, -10, 2200))
  throw = HandThrow { ..usual, hand: at(600, 100, 1400), target: at(12_000, 100, 1400) }
  for (gap, expected) in [(210, stopped), (250, tag_after(7145))] {
    ajar = box(at(50, gap - 10, 0), at(60, 2000, 2200))
    expect verdict(scene([ajar, wall], [player(0, 0), player(8000, 0)]), throw) == expected
  }
}

test "nor through a corner whose walls don't quite meet" {
  walls: List<Bounds> = [
    box(at(4000, 0, 0), at(4050, 3900, 2200)),
    box(at(0, 4000, 0), at(3900, 4050, 2200)),
  ]
  feet = each(3800, 3899, 3901, 3949)
  history = scene(walls, [player(feet, feet, yaw: 8192), player(8000, 8000)])
  expect verdict(history, HandThrow { ..usual, target: at(9000, 9000, 1400) }) == stopped
}

test "nor up the outside of a corner, past a ceiling that my head is through" {
  room = box(at(0, 0, 0), at(3000, 3000, 1700))
  history = scene(walls_of(room, 50), [player(0, 0, yaw: 8192)])
  expect verdict(history, HandThrow { ..usual, hand: at(600, 0, 2400) })
    == "blocked by door 5 after 0 mm"
}

test "a wall at my back blocks if I'm within rounding of it, and not from further off" {
  wall = box(at(4001, -600, 0), at(4201, 600, 2200))
  back = HandThrow { ..usual, target: at(-2000, 0, 1400) }
  wide = Settings { ..hall(), arena: box(at(-60_000, -60_000, 0), at(60_000, 60_000, 4000)) }
  expect verdict(scene([wall], [player(4001, 0, yaw: 32_768), player(0, 0)], wide), back) == stopped
  expect verdict(scene([wall], [player(4000, 0, yaw: 32_768), player(0, 0)], wide), back)
    == tag_after(3145)
}

test "the smallest body can throw from a floor that rounding has sunk it into" {
  doors: List<Bounds> = [
    box(at(-500, -500, -50), at(500, 500, 9)),
    box(at(-100, -500, 9), at(-64, 500, 3000)),
  ]
  settings = Settings {
    ..hall(),
    arena: cube(1_000_000),
    stances: [[box(at(-1, -1, -1), at(1, 1, 1))]],
  }

  history = scene(doors, [standing_at(0, 0, 9)], settings)
  expect verdict(history, HandThrow { ..usual, hand: at(600, 0, 2400) }) == "missed"
}

test "a post at my back doesn't let the ball out through a corner in front" {
  doors: List<Bounds> = [
    box(at(4000, 0, 0), at(4050, 3900, 2200)),
    box(at(0, 4000, 0), at(3900, 4050, 2200)),
    box(at(3800, 3800, 0), at(3900, 3900, 2200)),
  ]

  history = scene(doors, [player(3901, 3901, yaw: 8192), player(8000, 8000)])
  expect verdict(history, HandThrow { ..usual, target: at(9000, 9000, 1400) }) == stopped
}

test "nor does a wall at my back push it out through a gap that it's wedged in" {
  doors: List<Bounds> = [
    box(at(600, -50, 0), at(2000, 0, 2200)),
    box(at(-2000, -50, 0), at(0, 0, 2200)),
    box(at(-2000, 116, 0), at(2000, 166, 2200)),
  ]

  history = scene(doors, [player(69, 1)], Settings { ..hall(), ball_radius: 300 })
  expect verdict(history, HandThrow { ..usual, hand: at(230, -1160, 1400) }) == stopped
}

test "feet that are rounded to the top of a wall don't get past the ceiling that it meets" {
  doors: List<Bounds> = [
    box(at(-500, -500, 479), at(500, -1, 481)),
    box(at(-500, -1, 0), at(500, 1, 479)),
  ]
  settings = Settings { ..hall(), arena: cube(60_000), ball_radius: 1 }
  history = scene(doors, [standing_at(0, -1, 478)], settings)
  expect verdict(history, HandThrow { ..usual, hand: at(75, 48, 37) }) == stopped
}

test "nor out through the end of a slit in that ceiling" {
  doors: List<Bounds> = [
    box(at(-500, -500, 1256), at(777, -9, 1306)),
    box(at(-500, 11, 1256), at(777, 500, 1306)),
    box(at(777, -500, 0), at(827, 500, 1256)),
  ]

  settings = Settings { ..hall(), arena: cube(60_000), ball_radius: 20 }
  expect verdict(scene(doors, [standing_at(777, 0, 1255)], settings)) == stopped
}

test "nor down through the edge of a floor, where a slit in it meets one in the wall" {
  doors: List<Bounds> = [
    box(at(-700, -900, -50), at(0, -3, 0)),
    box(at(-700, 14, -50), at(0, 900, 0)),
    box(at(0, -900, 0), at(50, -89, 2200)),
    box(at(0, 14, 0), at(50, 900, 2200)),
  ]

  expect verdict(scene(doors, [player(0, 0)]), HandThrow { ..usual, hand: at(468, 430, -733) })
    == "blocked by door 1 after 0 mm"
}

test "nor through a slit in the wall, just under the ceiling" {
  doors: List<Bounds> = [
    box(at(-500, -500, 1895), at(500, -1, 1897)),
    box(at(-500, -1, 0), at(-4, 1, 1895)),
    box(at(24, -1, 0), at(500, 1, 1895)),
  ]

  history = scene(doors, [standing_at(0, -1, 1894)], Settings { ..hall(), arena: cube(60_000) })
  expect verdict(history, HandThrow { ..usual, hand: at(0, 600, 1400) }) == stopped
}

test "an opponent between me and my hand is tagged at once" {
  near_one = player(each(345, 344, 300), 0)
  expect verdict(scene([], [player(0, 0), near_one])) == tag_after(0)
  expect verdict(scene([], [player(0, 0), near_one, player(8000, 0)])) == tag_after(0)
}

test "an opponent at my back isn't on the way" {
  settings = Settings { ..hall(), ball_radius: each(105, 300) }
  expect verdict(scene([], [player(0, 0), player(-300, 0)], settings)) == "missed"
}

test "a door or an opponent decides, whichever the ball meets first" {
  expect verdict(scene([hall_door], [player(3550, 0), player(3850, 0)])) == tag_after(0)
  expect verdict(scene([hall_door], [player(3800, 0), player(4200, 0)])) == stopped
}

// The target is the hand's own place, so the way out is all that the ball does.
test "my ball never passes through an opponent on its way out to my hand" (seed: u32) {
  var rng = random.new(seed)
  settings = Settings {
    ..hall(),
    arena: cube(9000),
    stances: hall().stances + [[sized(edit rng, near(edit rng, at(0, 0, 0), 200), 600)]],
    ball_radius: one_of(edit rng, [1, 105, 300]),
  }

  pose = Pose { position: at(0, 0, 0), yaw: u16(rng.below(1024) * 64) }
  hand = inside(edit rng, box(at(-3000, -3000, 0), at(3000, 3000, 3000)))
  place = plain.place_of(hand, pose) else panic("it's in reach")
  (head, corner) = (at(0, 0, min(place.z, 1800)), at(0, 0, place.z))
  for _ in 0..20 {
    along = rng.below(100)
    aim = at(place.x * along / 100, place.y * along / 100, place.z - rng.below(1000))
    opponent = Pose {
      position: near(edit rng, aim, 400),
      yaw: u16(rng.below(65_536)),
      stance: rng.below(2),
    }

    players: List<Player?> = [
      Player { pose, generation: 0 },
      Player { pose: opponent, generation: 0 },
    ]
    history = scene([], players, settings)
    throw = HandThrow { thrower: 0, hand, target: place }

    // One whom the ball touches before it has left me may be at my back.
    if is_tag(history, head, corner) { continue }
    expect (history.judge_hand_throw(0, throw) is :tagged(_))
      == (is_tag(history, corner, place) or is_tag(history, place, place))
  }
}

fn is_tag(history: History, from: Point, to: Point) -> Bool {
  history.judge(0, Throw { thrower: 0, from, to }) is :tagged(_)
}

test "no opponent at my back is on the way, however they stand" (seed: u32) {
  var rng = random.new(seed)
  settings = Settings { ..hall(), ball_radius: one_of(edit rng, [105, 300, 1000]) }

  // No corner of a body is 300 mm from its feet, so all of this one is behind me.
  behind = player(-rng.between(300, 600), rng.between(-600, 600), yaw: u16(rng.below(65_536)))
  history = scene([], [player(0, 0), behind, player(8000, 0)], settings)
  expect_clear_way(history, 0, HandThrow {
    ..usual,
    hand: at(rng.between(0, 1500), 0, rng.between(0, 3000)),
  })
}

test "an opponent who is overhead is on the way up, and one whom I stand on isn't on the way" {
  lying = box(at(-200, -200, 0), at(200, 200, 100))
  settings = Settings { ..hall(), stances: hall().stances + [[lying]] }
  overhead = Player { pose: Pose { position: at(0, 0, 2000), stance: 1 }, generation: 0 }
  history = scene([], [player(0, 0), overhead], settings)
  expect verdict(history, HandThrow { ..usual, hand: at(600, 0, 2400) }) == tag_after(0)
  expect verdict(history) == "missed"

  perched = scene([], [standing_at(0, 0, 1800), player(0, 0)])
  expect verdict(perched, HandThrow { ..usual, hand: at(600, 0, 50) }) == "missed"
  expect verdict(perched, HandThrow { ..usual, hand: at(600, 0, -50) }) == tag_after(0)
}

test "on the way out the nearer wins, and in a tie a door and then the lower number" {
  (me, near_one, far_one) = (player(0, 0), player(300, 0), player(301, 0))
  expect verdict(scene([], [me, far_one, near_one])) == "tagged player 2 on part 0 after 0 mm"
  expect verdict(scene([], [me, near_one, near_one])) == tag_after(0)

  wall = box(at(151, -600, 0), at(152, 600, 2200))
  expect verdict(scene([wall], [me, near_one])) == tag_after(0)
  expect verdict(scene([wall], [me, far_one])) == stopped
}

test "a tag on the way out says whether it's still current" {
  var history = scene([], [player(0, 0), player(300, 0)])
  history.record(1, [player(0, 0), none], [])
  expect verdict(history) == "{tag_after(0)}, no longer current"
}

test "a large ball doesn't tag anyone through the wall at my back" {
  wall = box(at(-60, -2000, 0), at(-50, 2000, 2200))
  history =
    scene([wall], [player(0, 0), player(-210, -400)], Settings { ..hall(), ball_radius: 300 })
  expect verdict(history, HandThrow { ..usual, hand: at(400, -1000, 1400) }) == "missed"
}

test "an arm doesn't bend round a door frame" {
  frame = box(at(4000, -3000, 0), at(4050, -260, 2200))
  history = scene([frame], [player(3600, 0), player(8000, 0)])
  round_it = HandThrow { ..usual, hand: at(600, -400, 1400), target: at(12_000, -400, 1400) }
  expect verdict(history) == tag_after(3545)
  expect verdict(history, round_it) == stopped
}

test "shelves that cut across my body block unless they end at my feet, and the lower is named" {
  shelves: List<Bounds> = [
    box(at(0, -2000, 1000), at(900, 2000, 1040)),
    box(at(0, -2000, 720), at(900, 2000, 760)),
  ]

  expect verdict(scene(shelves, [player(0, 0), player(8000, 0)])) == tag_after(7145)
  expect verdict(scene(shelves, [player(1, 0), player(8000, 0)])) == "blocked by door 1 after 0 mm"
}

test "someone who is under a shelf can throw from below it, and not from above" {
  short = Settings { ..hall(), stances: [[box(at(-150, -250, 0), at(150, 250, 900))]] }
  shelf = box(at(0, -2000, 1100), at(900, 2000, 1140))
  history = scene([shelf], [player(400, 0), player(8000, 0)], short)
  low = HandThrow { ..usual, hand: at(600, 0, 600), target: at(12_000, 0, 600) }
  expect verdict(history) == stopped
  expect verdict(history, low) == tag_after(6745)
}

test "an opponent whose box I stand inside isn't at my back" {
  expect verdict(scene([], [player(0, 0), player(-149, 0)])) == tag_after(0)
  expect verdict(scene([], [player(0, 0), player(-150, 0)])) == "missed"
}

test "the next tread of open stairs blocks if I'm within rounding of it, and not from further off" {
  tread = box(at(300, -600, 140), at(600, 600, 180))
  vast = Settings {
    ..hall(),
    arena: box(at(-1_000_000, -1_000_000, 0), at(1_000_000, 1_000_000, 4000)),
  }

  expect verdict(scene([tread], [player(285, 0), player(8000, 0)])) == tag_after(6860)
  expect verdict(scene([tread], [player(285, 0), player(8000, 0)], vast)) == stopped
  expect verdict(scene([tread], [player(256, 0), player(8000, 0)], vast)) == tag_after(6889)
}

test "the first door that the ball meets is named, whatever its number" {
  nearer = box(at(3950, -600, 0), at(3960, 600, 2200))
  expect verdict(scene([hall_door, nearer], [player(3800, 0), player(8000, 0)]))
    == "blocked by door 1 after 0 mm"
}
