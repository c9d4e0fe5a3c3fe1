// Rooms, arenas and bodies for the tests of a hand throw's way out, and a check that they share.

import random { Rng }
import rewind { Bounds, HandThrow, History, Point, Throw }
import ../../core/samples { at, box, near }
import ../hall { hall, verdict }
import ../matches { inside, one_of }
import ../plain

pub fn cube(reach: Int) -> Bounds { box(at(-reach, -reach, -reach), at(reach, reach, reach)) }

pub fn grown(space: Bounds, by: Int) -> Bounds {
  Bounds { low, high } = space
  box(at(low.x - by, low.y - by, low.z - by), at(high.x + by, high.y + by, high.z + by))
}

// Six walls round a room, which touch along their edges and don't overlap.
pub fn walls_of(room: Bounds, thickness: i32) -> List<Bounds> {
  Bounds { low, high } = room
  [
    box(Point { ..low, x: low.x - thickness }, Point { ..high, x: low.x }),
    box(Point { ..low, y: low.y - thickness }, Point { ..high, y: low.y }),
    box(Point { ..low, z: low.z - thickness }, Point { ..high, z: low.z }),
    box(Point { ..low, x: high.x }, Point { ..high, x: high.x + thickness }),
    box(Point { ..low, y: high.y }, Point { ..high, y: high.y + thickness }),
    box(Point { ..low, z: high.z }, Point { ..high, z: high.z + thickness }),
  ]
}

// An arena that keeps feet exactly, or one that rounds them to 2 mm or to 32 mm.
pub fn random_arena(edit rng: Rng) -> Bounds { cube(one_of(edit rng, [9000, 60_000, 1_000_000])) }

pub fn random_room(edit rng: Rng) -> Bounds {
  low = near(edit rng, at(0, 0, 0), 1000)
  sides = inside(edit rng, box(at(100, 100, 100), at(3000, 3000, 3000)))
  box(low, at(low.x + sides.x, low.y + sides.y, low.z + sides.z))
}

pub fn random_body(edit rng: Rng) -> List<List<Bounds>> {
  if rng.chance(0.5) { hall().stances } else { [[box(at(-1, -1, -1), at(1, 1, 1))]] }
}

// What's left of a wall once a slit is cut across it, near that point.
pub fn slit(edit rng: Rng, wall: Bounds, point: Point, width: Int) -> List<Bounds> {
  (low, high) = (plain.coordinates(wall.low), plain.coordinates(wall.high))
  across =
    rng.choice([0, 1, 2].filter(axis => high[axis] - low[axis] >= width + 100)) else return [wall]
  from = (plain.coordinates(point)[across] - rng.between(-20, width + 20)).clamp(
    low[across] + 40,
    high[across] - width - 40,
  )
  var first = copy high, second = copy low
  (first[across], second[across]) = (from, from + width)
  [
    box(wall.low, at(first[0], first[1], first[2])),
    box(at(second[0], second[1], second[2]), wall.high),
  ]
}

// Nothing is on the way if the verdict is a straight throw's from the hand.
pub fn expect_clear_way(history: History, time: Int, throw: HandThrow) {
  pose = history.pose_at(time, throw.thrower) else panic("they're in play")
  from = plain.place_of(throw.hand, pose) else panic("it's in reach")
  straight = history.judge(time, Throw { thrower: throw.thrower, from, to: throw.target })
  expect verdict(history, throw, time) == "{straight}"
}
