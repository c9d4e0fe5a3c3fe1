// Two seconds of dodgeball. Ann throws through a doorway at Bo, who runs past it, then teleports
// back, and finally stands behind it as it closes. Her claims all arrive at the end.

import rewind { Bounds, History, Player, Point, Pose, Settings, Throw }

const ann = 0
const millisecond = 1000
const tick_time = 20 * millisecond

fn at(x: i32, y: i32, z: i32) -> Point { Point { x, y, z } }

fn gym() -> Settings {
  torso = Bounds { low: at(-150, -250, 0), high: at(150, 250, 1550) }
  head = Bounds { low: at(-100, -100, 1550), high: at(100, 100, 1800) }
  Settings {
    arena: Bounds { low: at(-9000, -9000, 0), high: at(9000, 9000, 4000) },
    players: 2,
    stances: [[torso, head]],
    doors: [Bounds { low: at(4000, -600, 0), high: at(4050, 600, 2200) }],
    ball_radius: 105,
    frames: 128,
    rewind_limit: 1500 * millisecond,
  }
}

// Bo crosses the line of the throw at tick 40. He teleports across it at tick 60, and onto it
// at 70.
fn bo_at(tick: i32) -> Player {
  (y, generation) = match tick {
    0..=59 => ((tick - 40) * 100, 0)
    60..=69 => (-1900, 1)
    else => (0, 2)
  }

  Player { pose: Pose { position: at(8000, y, 0) }, generation }
}

fn main() {
  var history = History(gym())
  for tick in 0..=100 {
    standing = Player { pose: Pose { position: at(0, 0, 0) }, generation: 0 }
    history.record(tick * tick_time, [standing, bo_at(i32(tick))], closed: [tick >= 90])
  }

  throw = Throw { thrower: ann, from: at(300, 0, 1400), to: at(12_000, 0, 1000) }
  claims = [
    (400, "too long ago"),
    (720, "Bo is nearly there"),
    (730, "half a tick later"),
    (1190, "halfway through his teleport"),
    (1790, "just before the door closes"),
    (1800, "as it closes"),
    (2001, "not yet"),
  ]

  for (time, story) in claims {
    Console.print("{time} ms, {story}: {history.judge(time * millisecond, throw)}")
  }
}
