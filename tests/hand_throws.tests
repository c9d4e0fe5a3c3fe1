// Hand throws in the game of README.md's first example. The ball's way out to the hand has more
// tests in way_out/.

import rewind { HandThrow, History, Player, Settings, Throw }
import ../core/samples { at, box, everywhere }
import ./gym { player }
import ./hall { hall, standing_at, stopped, tag_after, usual, verdict }

const tick = 100_000

// A frame every tick from time 0, with one of those entries for player 0.
fn played(
  throwers: [Player?],
  opponent: Player? = player(8000, 0),
  is_closed: Bool = false,
  settings: Settings = hall(),
) -> History {
  var history = History(settings)
  for frame, thrower in throwers {
    history.record(frame * tick, [thrower, opponent], settings.doors.map(_ => is_closed))
  }

  history
}

fn still(thrower: Player? = player(0, 0)) -> List<Player?> { [thrower, thrower] }

const not_in_play = "refused: the thrower wasn't in play"
const out_of_reach = "refused: the hand is out of reach"

test "the distance is counted from the hand" {
  expect verdict(played(still())) == tag_after(7145)
  expect verdict(played(still(player(0, 0, yaw: 32_768)))) == tag_after(8345)
  expect verdict(played(still(), is_closed: true)) == "blocked by door 0 after 3295 mm"
}

test "a right hand stays on the thrower's right" {
  hand = at(600, -400, 1400)
  north = played(still(player(0, 0, yaw: 16_384)), player(8000, 600))
  expect verdict(north, HandThrow { ..usual, hand, target: at(12_000, 600, 1400) })
    == tag_after(7345)

  south = played(still(player(0, 0, yaw: 49_152)), player(-400, -5000))
  expect verdict(south, HandThrow { ..usual, hand, target: at(-400, -9000, 1400) })
    == tag_after(4045)
}

test "the hand moves with a runner, and not along a teleport" {
  expect verdict(played([player(0, 0), player(1000, 0)]), time: 50_000) == tag_after(6645)

  jumped = played([player(0, 0), player(1000, 0, generation: 1)])
  expect verdict(jumped, time: 50_000) == tag_after(7145)
  expect verdict(jumped, time: 100_000) == tag_after(6145)
}

test "the hand turns the short way between frames" {
  history = played([player(0, 0, yaw: 57_344), player(0, 0, yaw: 8192)])
  expect verdict(history, time: 50_000) == tag_after(7145)
}

test "the hand rises with the feet" {
  (low, high) = (played(still(standing_at(0, 0, 505))), played(still(standing_at(0, 0, 506))))
  expect verdict(low, HandThrow { ..usual, target: at(12_000, 0, 1905) }) == tag_after(7250)
  expect verdict(high, HandThrow { ..usual, target: at(12_000, 0, 1906) }) == "missed"
}

test "what the thrower does later doesn't move the hand" (
  x: i16,
  y: i16,
  yaw: u16,
  generation: u8,
) {
  history = played(still() + [player(x, y, generation, yaw), none])
  expect verdict(history, time: each(0, 50_000, 100_000)) == tag_after(7145)
}

test "only someone who is in play can make a hand throw" {
  leaving = played([player(0, 0), none])
  expect verdict(leaving, time: 99_999) == tag_after(7145)
  expect verdict(leaving, time: 100_000) == not_in_play
  expect verdict(played(still(player(9001, 0)))) == not_in_play

  arriving = played([none, player(0, 0)])
  expect verdict(arriving, time: 99_999) == not_in_play
  expect verdict(arriving, time: 100_000) == tag_after(7145)
}

test "a straight throw's thrower still needn't be in play" {
  throw = Throw { thrower: 0, from: usual.hand, to: usual.target }
  expect "{played(still(none)).judge(0, throw)}" == tag_after(7145)
}

test "a hand throw's tag says whether it's still current" {
  var history = played(still())
  history.record(2 * tick, [player(0, 0), none], [false])
  expect verdict(history) == "{tag_after(7145)}, no longer current"
}

test "the refusals are for the time, the thrower, being in play, the hand and then the length" {
  wild = HandThrow { thrower: 0, hand: at(3001, 0, 1400), target: at(2_000_000, 0, 1400) }
  stranger = HandThrow { ..wild, thrower: each(2, -1) }
  expect verdict(played(still()), stranger, 100_001) == "refused: the time is in the future"
  expect verdict(played(still()), stranger, -900_001)
    == "refused: the time is beyond the rewind limit"
  expect verdict(played(still()), stranger, -1) == "refused: the history doesn't hold that time"
  expect verdict(played(still()), stranger) == "refused: there is no such thrower"
  expect verdict(played(still(none)), wild) == not_in_play
  expect verdict(played(still()), wild) == out_of_reach
}

test "a hand reaches 3 m, and a throw goes 1 km from it" {
  history = played(still())
  expect verdict(history, HandThrow { ..usual, hand: at(3000, 0, 1400) }) == tag_after(4745)
  expect verdict(history, HandThrow { ..usual, target: at(1_000_600, 0, 1400) }) == tag_after(7145)
  expect verdict(history, HandThrow { ..usual, target: at(1_000_601, 0, 1400) })
    == "refused: the throw is longer than 1000000 mm"
}

test "a hand can be outside the arena, but not beyond the end of the world" {
  end = Int(everywhere.high.x)
  settings = Settings { ..hall(), arena: box(at(end - 9000, 0, 0), at(end - 599, 9000, 4000)) }
  throw = HandThrow { ..usual, target: at(end - 9000, 0, 1400) }
  history =
    played([player(end - 600, 0), player(end - 599, 0)], player(end - 8000, 0), settings: settings)
  expect verdict(history, throw) == tag_after(7745)
  expect verdict(history, throw, tick) == out_of_reach
}

// The ball touches the door if the hand is within 105 mm of it, and is clear of it from 4156 on.
test "a hand that reaches through a closed door tags nobody" {
  for x in [3295, 3555, 3556, 3850, 4000, 4049] {
    expect verdict(played(still(player(x, 0)), is_closed: true)) == stopped
    expect verdict(played(still(player(x, 0)))) == tag_after(7145 - x)
  }

  expect verdict(played(still(player(4050, 0)), is_closed: true)) == tag_after(3095)
}

test "a hand that's through a door is blocked wherever it aims, unless that's too far" {
  history = played(still(player(3850, 0)), is_closed: true)
  expect verdict(history, HandThrow { ..usual, target: at(12_000, 5000, 1400) }) == stopped
  expect verdict(history, HandThrow { ..usual, target: at(0, 0, 1400) }) == stopped
  expect verdict(history, HandThrow { ..usual, target: at(2_000_000, 0, 1400) })
    == "refused: the throw is longer than 1000000 mm"
}

test "a door only stops an arm while it's closed" {
  var history = History(hall())
  for frame, is_closed in [false, true, false] {
    history.record(frame * tick, [player(3850, 0), player(8000, 0)], [is_closed])
  }

  expect verdict(history, time: each(99_999, 200_000)) == tag_after(3295)
  expect verdict(history, time: each(100_000, 199_999)) == stopped
}

test "an arm clears a floor and a low wall, and a tie names the door with the lower number" {
  floor = box(at(-9000, -9000, -100), at(9000, 9000, 0))
  low_wall = box(at(150, -600, 0), at(200, 600, 1294))
  clear = Settings { ..hall(), doors: List.filled(130, floor) + [low_wall] }
  expect verdict(played(still(), is_closed: true, settings: clear)) == tag_after(7145)

  // The arm runs along the joint between these two.
  halves = [box(at(300, 0, 0), at(301, 600, 2200)), box(at(300, -600, 0), at(301, 0, 2200))]
  walled = Settings { ..clear, doors: clear.doors + halves }
  expect verdict(played(still(), is_closed: true, settings: walled))
    == "blocked by door 131 after 0 mm"
}
