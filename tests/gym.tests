// A small game for the examples in these tests.

import rewind { History, Player, Pose, Settings }
import ../core/samples { at, box }

pub const crouching = 1
pub const torso = 0
pub const head = 1

// A body is 200 deep and 500 wide. The one door crosses the x axis at 5000.
pub fn gym() -> Settings {
  Settings {
    arena: box(at(-20_000, -10_000, 0), at(20_000, 10_000, 5000)),
    players: 3,
    stances: [
      [box(at(-100, -250, 0), at(100, 250, 1500)), box(at(-100, -100, 1500), at(100, 100, 1800))],
      [box(at(-100, -250, 0), at(100, 250, 800))],
    ],
    doors: [box(at(5000, -1000, 0), at(5010, 1000, 2500))],
    ball_radius: 100,
    frames: 8,
    rewind_limit: 5000,
  }
}

pub fn player(x: Int, y: Int, generation: Int = 0, yaw: u16 = 0, stance: u8 = 0) -> Player? {
  Player { pose: Pose { position: at(x, y, 0), yaw, stance }, generation }
}

// A history of frames 1000 apart, from time 0. Each has players 1 and 2, and whether the door is
// closed. Player 0 stands at the origin.
pub fn played(frames: [(Player?, Player?, Bool)]) -> History {
  var history = History(gym())
  for tick, (first, second, is_closed) in frames {
    history.record(tick * 1000, [player(0, 0), first, second], [is_closed])
  }

  history
}
