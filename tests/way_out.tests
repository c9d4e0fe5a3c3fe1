// What a hand throw's ball meets on its way out to the hand, in the game of README.md's first
// example.

import rewind { Bounds, HandThrow, History, Player, Settings }
import ../core/samples { at, box }
import ./gym { player }
import ./hand_throws { hall, usual, verdict }

const stopped = "blocked by door 0 after 0 mm"
const hall_door = hall().doors[0]

// One frame at time 0, in which all of those doors are closed.
fn scene(doors: List<Bounds>, players: [Player?], settings: Settings = hall()) -> History {
  var history = History(Settings { ..settings, doors, players: players.size })
  history.record(0, players, doors.map(_ => true))
  history
}

test "a closed door stops the ball on its way out, whatever it would have gone on to do" {
  doors: List<Bounds> = [hall_door, box(at(8900, -9000, 0), at(9000, 9000, 4000))]
  players = [player(3800, 0), player(8000, 5000)]
  var history = scene(doors, players)
  expect verdict(history) == stopped
  expect verdict(history, HandThrow { ..usual, target: at(6000, 0, 1400) }) == stopped

  history.record(1, players, [false, true])
  expect verdict(history, time: 1) == "blocked by door 1 after 4395 mm"
}
