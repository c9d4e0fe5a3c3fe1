// Single places where the ball once got out of a room, or might have: corners, then ceilings and
// floors, then things at the thrower's back, and then feet that were rounded.

import rewind { Bounds, HandThrow, Settings }
import ../../core/samples { at, box }
import ../gym { player }
import ../hall { hall, scene, standing_at, stopped, tag_after, usual, verdict }
import ./helpers { cube, walls_of }

test "nobody throws out through the corner where two walls touch" {
  (corner, feet, reach) =
    each((4000, 3999, 60_000), (4000, 3985, 1_000_000), (4000, 4000, 9000), (3990, 3985, 1_000_000))
  walls: List<Bounds> = [
    box(at(corner, 0, 0), at(corner + 50, corner, 2200)),
    box(at(0, corner, 0), at(corner, corner + 50, 2200)),
  ]

  settings = Settings { ..hall(), arena: box(at(-reach, -reach, 0), at(reach, reach, 4000)) }
  history = scene(walls, [player(feet, feet, yaw: 8192), player(8000, 8000)], settings)
  expect verdict(history, HandThrow { ..usual, target: at(9000, 9000, 1400) }) == stopped
}

test "the ball doesn't squeeze through a corner whose walls don't quite meet" {
  walls: List<Bounds> = [
    box(at(4000, 0, 0), at(4050, 3900, 2200)),
    box(at(0, 4000, 0), at(3900, 4050, 2200)),
  ]
  feet = each(3800, 3899, 3901, 3949)
  history = scene(walls, [player(feet, feet, yaw: 8192), player(8000, 8000)])
  expect verdict(history, HandThrow { ..usual, target: at(9000, 9000, 1400) }) == stopped
}

test "the ball doesn't go up the outside of a corner, past a ceiling that my head is through" {
  room = box(at(0, 0, 0), at(3000, 3000, 1700))
  history = scene(walls_of(room, 50), [player(0, 0, yaw: 8192)])
  expect verdict(history, HandThrow { ..usual, hand: at(600, 0, 2400) })
    == "blocked by door 5 after 0 mm"
}

test "the ball doesn't go up through a crack in the ceiling" {
  half_gap = each(0, 1)
  panels: List<Bounds> = [
    box(at(-3000, -3000, 2000), at(3000, -half_gap, 2050)),
    box(at(-3000, half_gap, 2000), at(3000, 3000, 2050)),
  ]

  players = [player(0, 0), standing_at(8000, 0, 1000)]
  overhead = HandThrow { thrower: 0, hand: at(600, 0, 2400), target: at(12_000, 0, 2400) }
  whole = box(panels[0].low, panels[1].high)
  expect verdict(scene(panels, players), overhead) == stopped
  expect verdict(scene([whole], players), overhead) == stopped
  expect verdict(scene(panels, players)) == tag_after(7145)
}

test "the ball doesn't go down through a floor's edge, where a slit in it meets one in the wall" {
  doors: List<Bounds> = [
    box(at(-700, -900, -50), at(0, -3, 0)),
    box(at(-700, 14, -50), at(0, 900, 0)),
    box(at(0, -900, 0), at(50, -89, 2200)),
    box(at(0, 14, 0), at(50, 900, 2200)),
  ]

  expect verdict(scene(doors, [player(0, 0)]), HandThrow { ..usual, hand: at(468, 430, -733) })
    == "blocked by door 1 after 0 mm"
}

test "the ball doesn't squeeze between a door and a wall at my back" {
  wall = box(at(-2000, -60, 0), at(2000, -10, 2200))
  throw = HandThrow { ..usual, hand: at(600, 100, 1400), target: at(12_000, 100, 1400) }
  for (gap, expected) in [(210, stopped), (250, tag_after(7145))] {
    ajar = box(at(50, gap - 10, 0), at(60, 2000, 2200))
    expect verdict(scene([ajar, wall], [player(0, 0), player(8000, 0)]), throw) == expected
  }
}

test "a post at my back doesn't let the ball out through a corner in front" {
  doors: List<Bounds> = [
    box(at(4000, 0, 0), at(4050, 3900, 2200)),
    box(at(0, 4000, 0), at(3900, 4050, 2200)),
    box(at(3800, 3800, 0), at(3900, 3900, 2200)),
  ]

  history = scene(doors, [player(3901, 3901, yaw: 8192), player(8000, 8000)])
  expect verdict(history, HandThrow { ..usual, target: at(9000, 9000, 1400) }) == stopped
}

test "a wall at my back doesn't push the ball out through a gap that it's wedged in" {
  doors: List<Bounds> = [
    box(at(600, -50, 0), at(2000, 0, 2200)),
    box(at(-2000, -50, 0), at(0, 0, 2200)),
    box(at(-2000, 116, 0), at(2000, 166, 2200)),
  ]

  history = scene(doors, [player(69, 1)], Settings { ..hall(), ball_radius: 300 })
  expect verdict(history, HandThrow { ..usual, hand: at(230, -1160, 1400) }) == stopped
}

test "feet that are rounded to the top of a wall don't get past the ceiling that it meets" {
  doors: List<Bounds> = [
    box(at(-500, -500, 479), at(500, -1, 481)),
    box(at(-500, -1, 0), at(500, 1, 479)),
  ]
  settings = Settings { ..hall(), arena: cube(60_000), ball_radius: 1 }
  history = scene(doors, [standing_at(0, -1, 478)], settings)
  expect verdict(history, HandThrow { ..usual, hand: at(75, 48, 37) }) == stopped
}

test "feet that are rounded to the top of a wall don't get out by a slit in the ceiling" {
  doors: List<Bounds> = [
    box(at(-500, -500, 1256), at(777, -9, 1306)),
    box(at(-500, 11, 1256), at(777, 500, 1306)),
    box(at(777, -500, 0), at(827, 500, 1256)),
  ]

  settings = Settings { ..hall(), arena: cube(60_000), ball_radius: 20 }
  expect verdict(scene(doors, [standing_at(777, 0, 1255)], settings)) == stopped
}

test "rounded feet that are just under the ceiling don't get out by a slit in the wall" {
  doors: List<Bounds> = [
    box(at(-500, -500, 1895), at(500, -1, 1897)),
    box(at(-500, -1, 0), at(-4, 1, 1895)),
    box(at(24, -1, 0), at(500, 1, 1895)),
  ]

  history = scene(doors, [standing_at(0, -1, 1894)], Settings { ..hall(), arena: cube(60_000) })
  expect verdict(history, HandThrow { ..usual, hand: at(0, 600, 1400) }) == stopped
}
