// The walls at a thrower's back, which aren't on the ball's way out.

import random
import rewind { Bounds, HandThrow, Player, Pose, Settings }
import ../../core/samples { at, box, near }
import ../gym { player }
import ../hall { hall, scene, stopped, tag_after, usual, verdict }
import ../matches { one_of }
import ./helpers { expect_clear_way, grown, random_arena, random_body, random_room, slit, walls_of }

test "a wall at my back isn't on the way, and nor is a low one in front" {
  wall = box(at(4001, -600, 0), at(4201, 600, 2200))
  back = HandThrow { ..usual, target: at(-2000, 0, 1400) }
  large_ball = Settings { ..hall(), ball_radius: 300 }
  expect verdict(scene([wall], [player(4001, 0, yaw: 32_768), player(0, 0)]), back)
    == tag_after(3146)
  expect verdict(scene([wall], [player(3851, 0, yaw: 32_768), player(0, 0)], large_ball), back)
    == tag_after(2801)

  low_wall = box(at(4000, -600, 0), at(4050, 600, 1200))
  expect verdict(scene([low_wall], [player(3800, 0), player(8000, 0)])) == tag_after(3345)
}

test "a wall at my back blocks if I'm within rounding of it, and not from further off" {
  wall = box(at(4001, -600, 0), at(4201, 600, 2200))
  back = HandThrow { ..usual, target: at(-2000, 0, 1400) }
  wide = Settings { ..hall(), arena: box(at(-60_000, -60_000, 0), at(60_000, 60_000, 4000)) }
  expect verdict(scene([wall], [player(4001, 0, yaw: 32_768), player(0, 0)], wide), back) == stopped
  expect verdict(scene([wall], [player(4000, 0, yaw: 32_768), player(0, 0)], wide), back)
    == tag_after(3145)
}

// I'm in the corner of a floor and two walls, each made of panels, and face away from both walls.
test "no wall at my back is on the way, and nor is the floor" (seed: u32) {
  var rng = random.new(seed)
  arena = random_arena(edit rng)
  margin = (Int(arena.high.x) - arena.low.x) / 32_768 + 1
  room = random_room(edit rng)
  away = [0, 1].map(_ => margin + one_of(edit rng, [0, rng.below(300), 2000]))
  feet = at(room.low.x + away[0], room.low.y + away[1], room.low.z)
  walls = walls_of(box(room.low, grown(room, 3000).high), 50)

  // Where heights are rounded, the next panel of a floor could be a little above my feet.
  floor: List<Bounds> = if margin == 1 {
    slit(edit rng, walls[2], near(edit rng, feet, 300), 0)
  } else {
    [walls[2]]
  }

  settings = Settings {
    ..hall(),
    arena,
    stances: random_body(edit rng),
    doors: walls[..2].flat_map(wall => slit(edit rng, wall, near(edit rng, feet, 300), 0)) + floor,
    ball_radius: one_of(edit rng, [1, 105, 300]),
  }

  pose = Pose { position: feet, yaw: u16(rng.between(4096, 12_288)) }
  history = scene(settings.doors, [Player { pose, generation: 0 }, player(8000, 8000)], settings)
  for _ in 0..20 {
    hand = at(rng.between(600, 2000), rng.between(-200, 200), rng.between(400, 2400))
    expect_clear_way(history, 0, HandThrow { thrower: 0, hand, target: at(9000, 9000, 1400) })
  }
}
