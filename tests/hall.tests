// The game of README.md's first example, and short ways to make a hand throw in it.

import rewind { Bounds, HandThrow, History, Player, Pose, Settings }
import ../core/samples { at, box }

pub const hall_door = box(at(4000, -600, 0), at(4050, 600, 2200))

pub fn hall(players: Size = 2) -> Settings {
  Settings {
    arena: box(at(-9000, -9000, 0), at(9000, 9000, 4000)),
    players,
    stances: [[box(at(-150, -250, 0), at(150, 250, 1800))]],
    doors: [hall_door],
    ball_radius: 105,
    frames: 64,
    rewind_limit: 1_000_000,
  }
}

pub fn standing_at(x: Int, y: Int, z: Int) -> Player? {
  Player { pose: Pose { position: at(x, y, z) }, generation: 0 }
}

// One frame at time 0, in which all of those doors are closed.
pub fn scene(doors: List<Bounds>, players: [Player?], settings: Settings = hall()) -> History {
  var history = History(Settings { ..settings, doors, players: players.size })
  history.record(0, players, doors.map(_ => true))
  history
}

pub const usual = HandThrow { thrower: 0, hand: at(600, 0, 1400), target: at(12_000, 0, 1400) }

pub fn verdict(history: History, throw: HandThrow = usual, time: Int = 0) -> Text {
  "{history.judge_hand_throw(time, throw)}"
}

pub fn tag_after(distance: Int) -> Text { "tagged player 1 on part 0 after {distance} mm" }

pub const stopped = "blocked by door 0 after 0 mm"
