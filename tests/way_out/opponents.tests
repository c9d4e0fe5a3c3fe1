// The opponents whom a hand throw's ball meets on its way out, and those whom it doesn't.

import random
import rewind { HandThrow, History, Player, Point, Pose, Settings, Throw }
import ../../core/samples { at, box, near }
import ../gym { player }
import ../hall { hall, hall_door, scene, standing_at, stopped, tag_after, usual, verdict }
import ../matches { inside, one_of, sized }
import ../plain
import ./helpers { cube, expect_clear_way }

fn is_tag(history: History, from: Point, to: Point) -> Bool {
  history.judge(0, Throw { thrower: 0, from, to }) is :tagged(_)
}

test "an opponent between me and my hand is tagged at once" {
  near_one = player(each(345, 344, 300), 0)
  expect verdict(scene([], [player(0, 0), near_one])) == tag_after(0)
  expect verdict(scene([], [player(0, 0), near_one, player(8000, 0)])) == tag_after(0)
}

test "a tag on the way out says whether it's still current" {
  var history = scene([], [player(0, 0), player(300, 0)])
  history.record(1, [player(0, 0), none], [])
  expect verdict(history) == "{tag_after(0)}, no longer current"
}

test "a door or an opponent decides, whichever the ball meets first" {
  expect verdict(scene([hall_door], [player(3550, 0), player(3850, 0)])) == tag_after(0)
  expect verdict(scene([hall_door], [player(3800, 0), player(4200, 0)])) == stopped
}

test "on the way out the nearer wins, and in a tie a door and then the lower number" {
  (me, near_one, far_one) = (player(0, 0), player(300, 0), player(301, 0))
  expect verdict(scene([], [me, far_one, near_one])) == "tagged player 2 on part 0 after 0 mm"
  expect verdict(scene([], [me, near_one, near_one])) == tag_after(0)

  wall = box(at(151, -600, 0), at(152, 600, 2200))
  expect verdict(scene([wall], [me, near_one])) == tag_after(0)
  expect verdict(scene([wall], [me, far_one])) == stopped
}

test "an opponent who is overhead is on the way up, and one whom I stand on isn't on the way" {
  lying = box(at(-200, -200, 0), at(200, 200, 100))
  settings = Settings { ..hall(), stances: hall().stances + [[lying]] }
  overhead = Player { pose: Pose { position: at(0, 0, 2000), stance: 1 }, generation: 0 }
  history = scene([], [player(0, 0), overhead], settings)
  expect verdict(history, HandThrow { ..usual, hand: at(600, 0, 2400) }) == tag_after(0)
  expect verdict(history) == "missed"

  perched = scene([], [standing_at(0, 0, 1800), player(0, 0)])
  expect verdict(perched, HandThrow { ..usual, hand: at(600, 0, 50) }) == "missed"
  expect verdict(perched, HandThrow { ..usual, hand: at(600, 0, -50) }) == tag_after(0)
}

test "an opponent at my back isn't on the way" {
  settings = Settings { ..hall(), ball_radius: each(105, 300) }
  expect verdict(scene([], [player(0, 0), player(-300, 0)], settings)) == "missed"
}

test "an opponent whose box I stand inside isn't at my back" {
  expect verdict(scene([], [player(0, 0), player(-149, 0)])) == tag_after(0)
  expect verdict(scene([], [player(0, 0), player(-150, 0)])) == "missed"
}

test "a large ball doesn't tag anyone through the wall at my back" {
  wall = box(at(-60, -2000, 0), at(-50, 2000, 2200))
  history =
    scene([wall], [player(0, 0), player(-210, -400)], Settings { ..hall(), ball_radius: 300 })
  expect verdict(history, HandThrow { ..usual, hand: at(400, -1000, 1400) }) == "missed"
}

// The target is the hand's own place, so the way out is all that the ball does.
test "my ball never passes through an opponent on its way out to my hand" (seed: u32) {
  var rng = random.new(seed)
  settings = Settings {
    ..hall(),
    arena: cube(9000),
    stances: hall().stances + [[sized(edit rng, near(edit rng, at(0, 0, 0), 200), 600)]],
    ball_radius: one_of(edit rng, [1, 105, 300]),
  }

  pose = Pose { position: at(0, 0, 0), yaw: u16(rng.below(1024) * 64) }
  hand = inside(edit rng, box(at(-3000, -3000, 0), at(3000, 3000, 3000)))
  place = plain.place_of(hand, pose) else panic("it's in reach")
  (head, corner) = (at(0, 0, min(place.z, 1800)), at(0, 0, place.z))
  for _ in 0..20 {
    along = rng.below(100)
    aim = at(place.x * along / 100, place.y * along / 100, place.z - rng.below(1000))
    opponent = Pose {
      position: near(edit rng, aim, 400),
      yaw: u16(rng.below(65_536)),
      stance: rng.below(2),
    }

    players: List<Player?> = [
      Player { pose, generation: 0 },
      Player { pose: opponent, generation: 0 },
    ]
    history = scene([], players, settings)
    throw = HandThrow { thrower: 0, hand, target: place }

    // One whom the ball touches before it has left me may be at my back.
    if is_tag(history, head, corner) { continue }
    expect (history.judge_hand_throw(0, throw) is :tagged(_))
      == (is_tag(history, corner, place) or is_tag(history, place, place))
  }
}

test "no opponent at my back is on the way, however they stand" (seed: u32) {
  var rng = random.new(seed)
  settings = Settings { ..hall(), ball_radius: one_of(edit rng, [105, 300, 1000]) }

  // No corner of a body is 300 mm from its feet, so all of this one is behind me.
  behind = player(-rng.between(300, 600), rng.between(-600, 600), yaw: u16(rng.below(65_536)))
  history = scene([], [player(0, 0), behind, player(8000, 0)], settings)
  expect_clear_way(history, 0, HandThrow {
    ..usual,
    hand: at(rng.between(0, 1500), 0, rng.between(0, 3000)),
  })
}
