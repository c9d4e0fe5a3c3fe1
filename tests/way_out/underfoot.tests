// The floors and stairs that a thrower stands on, which aren't on the ball's way out.

import random
import rewind { Bounds, HandThrow, History, Point, Settings }
import ../../core/samples { at, box }
import ../gym { player }
import ../hall { hall, scene, standing_at, stopped, tag_after, usual, verdict }
import ../matches { one_of }
import ./helpers { cube, expect_clear_way, random_arena }

// Player 0 goes from one place to another between 0 and 50,000, with player 1 at (8000, 0, 0).
fn stride(doors: List<Bounds>, from: Point, to: Point, settings: Settings = hall()) -> History {
  var history = scene(doors, [standing_at(from.x, from.y, from.z), player(8000, 0)], settings)
  history.record(50_000, [standing_at(to.x, to.y, to.z), player(8000, 0)], doors.map(_ => true))
  history
}

test "a hand that's lower than the ball's radius can be held out from a ledge" {
  ledge = box(at(-500, -500, -100), at(50, 500, 0))
  throw = HandThrow { ..usual, hand: at(600, 0, 20), target: at(12_000, 0, 20) }
  expect verdict(scene([ledge], [player(0, 0), player(8000, 0)]), throw) == tag_after(7145)
}

test "the smallest body can throw from a floor that rounding has sunk it into" {
  doors: List<Bounds> = [
    box(at(-500, -500, -50), at(500, 500, 9)),
    box(at(-100, -500, 9), at(-64, 500, 3000)),
  ]
  settings = Settings {
    ..hall(),
    arena: cube(1_000_000),
    stances: [[box(at(-1, -1, -1), at(1, 1, 1))]],
  }

  history = scene(doors, [standing_at(0, 0, 9)], settings)
  expect verdict(history, HandThrow { ..usual, hand: at(600, 0, 2400) }) == "missed"
}

test "the step under my feet doesn't block my throw" {
  treads: List<Bounds> = [
    box(at(300, -600, 140), at(600, 600, 180)),
    box(at(600, -600, 320), at(900, 600, 360)),
  ]
  doors = copy treads[..each(1, 2)]
  (below, above) = (at(250, 0, 0), at(400, 0, 180))
  expect verdict(stride(doors, below, above), time: 25_000) == tag_after(6821)
  expect verdict(stride(doors, above, below), time: 25_000) == tag_after(6821)
  expect verdict(scene(treads, [standing_at(550, 0, 180), player(8000, 0)])) == tag_after(6597)

  // The next tread's edge can be right over my feet, and a game may let them sink a little.
  expect verdict(scene(treads, [standing_at(600, 0, 180), player(8000, 0)])) == tag_after(6547)
  expect verdict(scene(treads, [standing_at(550, 0, 179), player(8000, 0)])) == tag_after(6597)
}

test "the next tread of open stairs blocks if I'm within rounding of it, and not from further off" {
  tread = box(at(300, -600, 140), at(600, 600, 180))
  vast = Settings {
    ..hall(),
    arena: box(at(-1_000_000, -1_000_000, 0), at(1_000_000, 1_000_000, 4000)),
  }

  expect verdict(scene([tread], [player(285, 0), player(8000, 0)])) == tag_after(6860)
  expect verdict(scene([tread], [player(285, 0), player(8000, 0)], vast)) == stopped
  expect verdict(scene([tread], [player(256, 0), player(8000, 0)], vast)) == tag_after(6889)
}

test "a door that I'm beneath in one frame and on top of in the other isn't a step" {
  hatch = box(at(-500, -500, 1000), at(500, 500, 1050))
  (below, above) = (at(0, 0, 0), at(0, 0, 1050))
  expect verdict(stride([hatch], below, above), time: each(0, 25_000)) == stopped
  expect verdict(stride([hatch], above, below), time: each(25_000, 50_000)) == stopped
}

test "no stairs that I run up or down are on the way" (seed: u32) {
  var rng = random.new(seed)
  (run, rise) = (rng.between(280, 400), rng.between(100, 200))
  thickness = one_of(edit rng, [40, rise, 3000])
  (x, y) = [(1, 0), (0, 1), (-1, 0), (0, -1)][rng.below(4)]
  treads = List.filled_by(10, step => {
    (from, to) = (step * run, (step + 1) * run)
    box(
      at(
        min(x * from, x * to) - y.abs() * 600,
        min(y * from, y * to) - x.abs() * 600,
        step * rise - thickness,
      ),
      at(max(x * from, x * to) + y.abs() * 600, max(y * from, y * to) + x.abs() * 600, step * rise),
    )
  })

  settings = Settings {
    ..hall(),
    arena: random_arena(edit rng),
    ball_radius: one_of(edit rng, [1, 105, 300]),
  }

  // Feet that are within rounding of the next tread could be under it.
  margin = (Int(settings.arena.high.x) - settings.arena.low.x) / 32_768
  first = rng.between(3, 6)
  places = [first, first + rng.between(-2, 2)].map(step => {
    along = step * run + rng.between(margin, run - margin)
    at(x * along, y * along, step * rise)
  })

  history = stride(treads, places[0], places[1], settings)
  for time in 0..=50_000 by 2500 {
    hand = at(rng.between(-600, 600), rng.between(-400, 400), rng.between(1400, 2400))
    expect_clear_way(history, time, HandThrow { ..usual, hand })
  }
}
