// Which closed doors are on a hand throw's way out, and which of them is named.

import rewind { Bounds, HandThrow, Point, Settings }
import ../../core/samples { at, box }
import ../gym { player }
import ../hall { hall, hall_door, scene, standing_at, stopped, tag_after, usual, verdict }
import ./helpers { grown }

const screen = box(at(100, -100, 0), at(150, 100, 1000))

fn gate(half_gap: Int) -> List<Bounds> {
  [
    box(at(4000, -600, 0), at(4050, -half_gap, 2200)),
    box(at(4000, half_gap, 0), at(4050, 600, 2200)),
  ]
}

// With the smallest ball, which is then thrown at the hand's own place.
fn is_on_way(door: Bounds, feet: Point, hand: Point) -> Bool {
  settings = Settings { ..hall(), arena: grown(door, 9000), ball_radius: 1 }
  history = scene([door], [standing_at(feet.x, feet.y, feet.z)], settings)
  offset = at(hand.x - feet.x, hand.y - feet.y, hand.z - feet.z)
  verdict(history, HandThrow { thrower: 0, hand: offset, target: hand }) == stopped
}

test "a closed door stops the ball on its way out, whatever it would have gone on to do" {
  doors: List<Bounds> = [hall_door, box(at(8900, -9000, 0), at(9000, 9000, 4000))]
  players = [player(3800, 0), player(8000, 5000)]
  var history = scene(doors, players)
  expect verdict(history) == stopped
  expect verdict(history, HandThrow { ..usual, target: at(6000, 0, 1400) }) == stopped

  history.record(1, players, [false, true])
  expect verdict(history, time: 1) == "blocked by door 1 after 4395 mm"
}

test "the first door that the ball meets is named, whatever its number" {
  nearer = box(at(3950, -600, 0), at(3960, 600, 2200))
  expect verdict(scene([hall_door, nearer], [player(3800, 0), player(8000, 0)]))
    == "blocked by door 1 after 0 mm"
}

test "a wall is on the way, unless the ball stops short of it, or goes over it or past it" {
  for (clear, touching) in [
    (at(98, 0, 500), at(99, 0, 500)),
    (at(600, 0, 1002), at(600, 0, 1001)),
    (at(600, 610, 500), at(600, 605, 500)),
    (at(600, -610, 500), at(600, -605, 500)),
  ] {
    expect not is_on_way(screen, at(0, 0, 0), clear) and is_on_way(screen, at(0, 0, 0), touching)
  }
}

test "someone whose feet are against a wall can reach away from it, and over it" {
  (feet, away) = each((at(100, 0, 0), -600), (at(150, 0, 0), 600))
  expect not is_on_way(screen, feet, at(feet.x + away, 0, 500))
  expect not is_on_way(screen, feet, at(feet.x - away, 0, 1400))
  expect is_on_way(screen, feet, at(feet.x - away, 0, 500))
}

test "a floor is on the way from below or from above, and not while I stand on it" {
  floor = box(at(-500, -500, -100), at(500, 500, 0))
  standing = at(0, 0, each(0, -99))
  expect not is_on_way(floor, standing, at(600, 0, 1400))
  expect is_on_way(floor, standing, at(600, 0, -101))
  expect is_on_way(floor, at(0, 0, -101), at(600, 0, 1400))
  expect not is_on_way(floor, at(501, 0, -101), at(0, 0, 1400))
}

test "an arm doesn't bend round a door frame" {
  frame = box(at(4000, -3000, 0), at(4050, -260, 2200))
  history = scene([frame], [player(3600, 0), player(8000, 0)])
  round_it = HandThrow { ..usual, hand: at(600, -400, 1400), target: at(12_000, -400, 1400) }
  expect verdict(history) == tag_after(3545)
  expect verdict(history, round_it) == stopped
}

test "a gap between two doors only lets the ball out if it fits" {
  players = [player(3800, 0), player(8000, 0)]
  expect verdict(scene(gate(each(1, 100, 105)), players)) == stopped
  expect verdict(scene(gate(each(106, 150)), players)) == tag_after(3345)
}

test "shelves that cut across my body block unless they end at my feet, and the lower is named" {
  shelves: List<Bounds> = [
    box(at(0, -2000, 1000), at(900, 2000, 1040)),
    box(at(0, -2000, 720), at(900, 2000, 760)),
  ]

  expect verdict(scene(shelves, [player(0, 0), player(8000, 0)])) == tag_after(7145)
  expect verdict(scene(shelves, [player(1, 0), player(8000, 0)])) == "blocked by door 1 after 0 mm"
}

test "someone who is under a shelf can throw from below it, and not from above" {
  short = Settings { ..hall(), stances: [[box(at(-150, -250, 0), at(150, 250, 900))]] }
  shelf = box(at(0, -2000, 1100), at(900, 2000, 1140))
  history = scene([shelf], [player(400, 0), player(8000, 0)], short)
  low = HandThrow { ..usual, hand: at(600, 0, 600), target: at(12_000, 0, 600) }
  expect verdict(history) == stopped
  expect verdict(history, low) == tag_after(6745)
}
