# rewind
In online dodgeball, a player aims at where an opponent appeared a moment ago. This Stet package lets the game's server judge each throw as that player saw it. It keeps the last few seconds of everyone's poses, and of which doors were closed. Give it a throw and the time that the client claims for it, and it says who was tagged, which door was in the way, that the throw missed, or why the claim was refused.

## Judging a throw
Make a `History`, record a frame in it every tick, and ask it about each throw. Lengths are in millimeters with z up, and times are in microseconds on the server's clock. A wall or a floor is a door that you always record as closed.

To try it, make a program and add this package to it:
```sh
stet new game tool empty
cd game
stet add PATH/TO/THIS/FOLDER game/rewind
```
Put this in src/main.stet, and run it with `stet run src/main.stet`.
```stet
import game/rewind { Bounds, History, Player, Point, Pose, Settings, Throw }

fn at(x: i32, y: i32, z: i32) -> Point { Point { x, y, z } }

fn standing(x: i32, y: i32) -> Player? {
  Player { pose: Pose { position: at(x, y, 0) }, generation: 0 }
}

fn main() {
  body = Bounds { low: at(-150, -250, 0), high: at(150, 250, 1800) }
  var history = History(Settings {
    arena: Bounds { low: at(-9000, -9000, 0), high: at(9000, 9000, 4000) },
    players: 2,
    stances: [[body]],
    doors: [Bounds { low: at(4000, -600, 0), high: at(4050, 600, 2200) }],
    ball_radius: 105,
    frames: 64,
    rewind_limit: 1_000_000,
  })

  // Player 1 runs past the doorway, and then the door closes.
  history.record(0, [standing(0, 0), standing(8000, -500)], closed: [false])
  history.record(100_000, [standing(0, 0), standing(8000, 500)], closed: [true])

  throw = Throw { thrower: 0, from: at(0, 0, 1400), to: at(12_000, 0, 1400) }
  for time in [0, 50_000, 100_000, 100_001] { Console.print("{history.judge(time, throw)}") }
}
```
```text
missed
tagged player 1 on part 0 after 7745 mm
blocked by door 0 after 3895 mm
refused: the time is in the future
```
At 50,000 the package has player 1 halfway between the two frames, which is right in the ball's path. demo/main.stet is a longer example, which `stet run demo/main.stet` runs from this folder.

## Which kind of throw to use
- **Use a straight throw** (`judge`) when the ball is fast enough to count as arriving at once, and your server already knows where it started.
- **Use a [hand throw](#hand-throws)** (`judge_hand_throw`) for the same fast ball when it leaves a player's hand. The package works out where the hand was, so the client only chooses a time and a target, and can't start the ball on the far side of a door.
- **Use a [lob](#lobs)** (`judge_lob`) when the ball is slow or arcs, so that players can dodge it and doors can close while it flies. You ask about it again after each tick, until it lands.

## What's proved
The compiler proves these for any settings, frames and claims.
- A claim from the future or from beyond the rewind limit is refused, and nothing is refused except for [the reasons below](#refusals).
- A straight throw's verdict names the first closed door or opponent that the ball touches. So nobody is tagged through a door that was closed at that moment, and skipping distant players never changes a verdict. The ball's center can't slip through a door or a body between two of its steps, so walls that meet have no crack.
- Nobody is tagged along a teleport or a respawn. Until the frame that shows one, they can only be tagged where they stood before it. Otherwise they move smoothly from frame to frame, and turn the short way.
- A tag is marked as current exactly if its player hasn't left, jumped or been replaced since the claimed time.
- Settings and frames are only rejected for [the reasons below](#calls). A frame reads back as it was given, within [the rounding](#precision), which never moves feet by as much as a door is thick. A player outside the arena is left out and counted, and costs nobody else their pose.
- Later frames don't change an earlier moment's poses, doors or hands. A rejected frame changes nothing, and only the oldest frame is ever dropped, from a full history. Judging can only read the history.
- A hand throw starts from the thrower's pose at the claimed time. Unless a closed door stops the ball at its start, the first thing that it meets on its way out to the hand decides. If it meets nothing, the verdict is a straight throw's from the hand. It never gets past a closed door on that way, or one that's right over the thrower's feet and below the ball. Nor does it get past an opponent, except for the parts of them that are at the thrower's back or underfoot.
- A lob follows the formula for a falling ball, and gets the verdict of the first short stretch of its flight that doesn't miss. If its radius is at least 4 mm, it's stopped by the time that its center is in a closed door, in any part of the flight that you ask about. It ends the same way whether you ask after each frame or all at once, for as long as both are possible, though its tag may stop being current.
- No claim can crash or hang the three calls that judge, and `record` and `pose_at` never panic either. Judging and recording never allocate.

## What's only tested
- **Turning by a player's yaw is only tested.** The proofs take the code's word for how a throw looks from a player's feet, and for its table of sines. So it's only tested that bodies and hands are as near to their true places as [Precision](#precision) says, though a hand is proved exact at each quarter turn. Random matches are compared with a model in floats, and with a plain version that tries everything.
- **The start of a hand throw's way out is only tested.** The proofs take the code's word for where the ball starts, and for what's at the thrower's back or underfoot. The tests draw closed rooms, stairs, walls and opponents at random. They check that no gap, joint or rounding lets the ball out, and that stairs and things at the thrower's back cost no tags.
- **Some ways of following a lob are only tested.** That's when its flight outlasts the history, or you ask less often than each frame.
- **The built vector code is only tested.** With and without AVX-512, the scripts in test/ compare it with the plain version on 400 matches, and check a million throws and 57,000 lobs from the benchmarks.
- **Some reasons are only tested.** They are the ones given for rejected settings or frames, for a time that the history doesn't hold, and by `pose_at` and `was_closed`.

Only the benchmarks check the speed, and no proof limits how long a claim takes.

## Your server's jobs
1. **Change a player's `generation`** whenever they teleport or respawn, or someone else takes their number. That's how the package knows not to move them smoothly.
2. **Bring back a player who leaves the arena.** While they're outside it, even by a millimeter, they can't be tagged, but their straight throws and lobs still count. `record` tells you when that happens.
3. **Check what goes into a frame.** A stance outside 0 to 15 panics in your own code, so check one that comes from a client. Frames must be in order, so one with a time far in the future shuts out all the rest.
4. **Take `thrower` from the connection,** and refuse a newcomer's claims from before they joined. The package only knows numbers, so it would throw from the hand of that number's last owner.
5. **Check where a throw starts.** Any numbers are safe to pass, but a client could claim to make a straight throw or a lob from the far side of a door. For a hand throw, supply the hand yourself. `pose_at` has the stance, if it depends on that.
6. **End a throw a few millimeters past where it lands.** The ball never flies beyond `to` and can stop just short, so a throw that ends exactly as it touches someone usually misses.
7. **Add a floor if you use lobs,** since only a door stops a ball. Make it reach as far as a ball can fly. It blocks the other throws too.
8. **Keep each lob's time to ask from yourself, and ask every tick.** Nothing before that time is judged, so a client who chose it could skip a door. Once it's too old for the history the lob is refused, though the release itself can be older. So a gap between frames that's longer than the rewind limit loses every lob in the air.
9. **Check that a lob's velocity and gravity are your game's,** and limit how many each client has in the air, since [one lob can be slow](#speed).
10. **Decide what a tag is worth.** It may name a teammate, or have `is_current` false because its player has since left, jumped, strayed outside the arena or been replaced. A respawn only counts once you've recorded it, so two tags in one tick can both be current.

## Hand throws
A hand throw has a thrower, a hand and a target. The hand is measured from the thrower's feet, as body boxes are, with x straight ahead, y to the left and z up. It moves and turns with the pose that `pose_at` gives. The ball flies straight from there toward the target, which is a point in the world, and distances are counted from the hand.

```stet
import game/rewind { Bounds, HandThrow, History, Player, Point, Pose, Settings }

fn at(x: i32, y: i32, z: i32) -> Point { Point { x, y, z } }

fn standing(x: i32, y: i32) -> Player? {
  Player { pose: Pose { position: at(x, y, 0) }, generation: 0 }
}

fn main() {
  var history = History(Settings {
    arena: Bounds { low: at(-9000, -9000, 0), high: at(9000, 9000, 4000) },
    players: 2,
    stances: [[Bounds { low: at(-150, -250, 0), high: at(150, 250, 1800) }]],
    doors: [Bounds { low: at(4000, -600, 0), high: at(4050, 600, 2200) }],
    ball_radius: 105,
    frames: 64,
    rewind_limit: 1_000_000,
  })

  // Player 0 runs up to the door, which closes in their face, and then leaves the game.
  history.record(0, [standing(0, 0), standing(8000, 0)], closed: [false])
  history.record(500_000, [standing(3800, 0), standing(8000, 0)], closed: [true])
  history.record(600_000, [none, standing(8000, 0)], closed: [true])

  throw = HandThrow { thrower: 0, hand: at(600, 0, 1400), target: at(12_000, 0, 1400) }
  for time in [0, 250_000, 500_000, 600_000] {
    Console.print("{history.judge_hand_throw(time, throw)}")
  }
}
```
```text
tagged player 1 on part 0 after 7145 mm
tagged player 1 on part 0 after 5245 mm
blocked by door 0 after 0 mm
refused: the thrower wasn't in play
```
The third throw is blocked because the ball first has to get out to the hand. The first closed door or opponent on that way decides, after 0 mm.

The ball starts in the body, over the feet, as near to the hand's height as the body goes. It goes straight up or down to that height, and then level to the hand. So it clears a low wall, but doesn't bend round a door frame, and only gets through a gap that it fits through. A door that cuts across the body lower down, such as a shelf, blocks it unless there's a ball's width of room beside the feet.

What's at the thrower's back or underfoot isn't on the way. A door or an opponent's box is at their back if heading for the hand leads away from it. A ball that starts against such a door first moves clear, and needs room to. Something that the ball touches alongside is on the way, and so is an opponent whose box the thrower stands inside.

## Lobs
A lob has a release time, a start, a velocity in mm/s, a downward gravity in mm/s², and a duration. The history remembers nothing about lobs, so keep each one with the time to ask from. That's its release at first, and then the time at which it was still flying.

```stet
import game/rewind { Bounds, History, Lob, Player, Point, Pose, Settings, Velocity }

fn at(x: i32, y: i32, z: i32) -> Point { Point { x, y, z } }

fn standing(x: i32, y: i32) -> Player? {
  Player { pose: Pose { position: at(x, y, 0) }, generation: 0 }
}

fn main() {
  floor = Bounds { low: at(-9000, -9000, -100), high: at(9000, 9000, 0) }
  var history = History(Settings {
    arena: Bounds { low: at(-9000, -9000, 0), high: at(9000, 9000, 4000) },
    players: 2,
    stances: [[Bounds { low: at(-150, -250, 0), high: at(150, 250, 1800) }]],
    doors: [floor],
    ball_radius: 105,
    frames: 64,
    rewind_limit: 1_000_000,
  })

  lob = Lob {
    thrower: 0,
    release: 0,
    start: at(0, 0, 1400),
    velocity: Velocity { x: 8000, y: 0, z: 2000 },
    gravity: 9810,
    duration: 3_000_000,
  }

  // The ball falls short of player 1.
  var from = lob.release
  for tick in 0..=15 {
    history.record(tick * 200_000, [standing(0, 0), standing(8000, 0)], closed: [true])
    verdict = history.judge_lob(from, lob)
    Console.print("{verdict}")
    :still_flying(now) = verdict else break
    from = now
  }
}
```
```text
still flying at 0 us
still flying at 200000 us
still flying at 400000 us
still flying at 600000 us
blocked by door 0 at 756000 us, at (6052, 0, 105)
```
The package follows the flight to its end, or to the newest frame if that comes sooner. It cuts the flight at every whole millisecond after the release and at every frame's time, and judges each stretch as a straight throw at the moment when it begins. A tag or a block has that stretch's `time`, and the `point` where the ball's center was. A tag's `is_current` counts from that time.

## Speed
All of these times are for one core of the same AMD EPYC, with AVX-512. With only AVX2, judging takes up to about 15% longer. To time your own machine, build a benchmark with `stet build bench/busy.stet -o tmp/busy`, and run `tmp/busy`.

The busy match has 128 players among 96 walls and doors, and keeps 3 s at 128 ticks a second. Its history takes 0.5 MB, and recording a frame takes 2 µs.

| In each tick of the busy match | All 5,000 | Each | Benchmark |
|-|-:|-:|-|
| Judging straight throws | 0.45 ms | 90 ns | bench/busy.stet |
| Judging hand throws | 1.4 ms | 290 ns | bench/hand_throws.stet |
| Following lobs through the tick | 0.55 ms | 110 ns | bench/lobs.stet |

A new lob that's 20 to 250 ms late takes 2 µs to catch up. bench/main.stet keeps the same 3 s for matches of other sizes, with each straight throw at its own random time:

| Players | Doors | History | Recording a frame | 5,000 throws |
|-:|-:|-:|-:|-:|
| 12 | 4 | 0.1 MB | under 1 µs | 0.55 ms |
| 64 | 16 | 0.3 MB | 1 µs | 0.6 ms |
| 1,000 | 200 | 3.3 MB | 12 µs | 1.6 ms |

Most of the speed comes from passing over whatever is far from the ball. A player who leaps across the arena without a new `generation` could be anywhere along the leap, which makes that tick's claims several times slower. A lob that's near a closed door, or over an opponent, costs a throw for each millisecond and each frame that's followed. One that hangs over 128 players, all on one spot, takes 5 ms for each second of its flight.

## The fine print
### Calls
| Call | What it does |
|-|-|
| `History(settings)` | Allocates all of the history's memory. It fails if a box is flat or inside out, or the stances or a door's thickness are beyond the limits below. |
| `record(time, players, closed)` | Adds a frame, in place of the oldest if the history is full. A player whose feet are outside the arena is recorded as none, and the result has the `count` of those and the `lowest` of their numbers. It fails if the time isn't later than the last, a list has the wrong size, or any player has an unknown stance, even one who is outside. |
| `judge(time, throw)`, `judge_hand_throw(time, throw)` | Return `:tagged(tag)`, `:blocked(block)`, `:missed` or `:refused(reason)`. |
| `judge_lob(time, lob)` | Returns one of the same four, or `:still_flying(now)`. |
| `pose_at(time, player)`, `was_closed(time, door)` | Return what `judge` would see at that time. |
| `now()` | Returns the newest frame's time. |

Only `record` changes a history, so threads can share one to judge, as with `parallel.map`. Touching counts as a hit. In a tie a door beats a player, and then the lower number or the earlier body box wins.

Your own code panics if it passes a negative frame time or rewind limit, a radius outside 0 to 1000, or fewer than 2 frames. `was_closed` panics for a door that doesn't exist. `History(settings)` isn't proved not to panic, and does if the history is far too large for any memory.

### Refusals
A claim that's wrong in several ways gets the first of these reasons. One that's exactly at the newest frame or the rewind limit is judged.
1. Its time is after the newest frame, is further before it than the rewind limit, or isn't in the history.
2. There's no such thrower.
3. For a hand throw, the last frame by that time has nobody with the thrower's number in the arena. After that, the hand may be out of reach.
4. A straight throw or a hand throw is over 1 km long. A lob is beyond the limits, or else the time is outside its flight.

### Limits
- There can be any number of players and doors. A body has up to 16 stances, each with any number of boxes within 1 km of the feet along each axis.
- The ball is round, with a radius of up to 1 m. A radius of 0 counts as 1 mm.
- Each of a hand's three numbers is within ±3,000, and its place has to fit in a Point.
- A lob starts within ±2,000,000,000 mm and moves at up to ±100,000 mm/s along each axis. Its gravity is from 0 to 50,000 mm/s², and it lasts from 1 µs to 10 s.
- Along each axis, a door must be thicker than 1/65,536 of the arena's side. That's at least 1 mm along a side of up to 65.5 m, and 31 mm along one of 2 km.
- Make each door a little thicker than that. Rounding can still put a body through it by about 3 mm, plus 6 mm for each meter that its box reaches from the feet. That's 5 mm for the example's body.

### Precision
- A pose takes 8 bytes. Positions are exact along a side of up to 65.5 m, and on a longer side are within 1/65,536 of its length. A yaw is kept to 1/1024 of a turn.
- Recording and judging use only integers, and a throw is followed in steps of at most a millimeter. Rounding can shift a box against the ball by about 3 mm more, and by 1/65,536 of how far the player moved in that tick.
- A hand is within 1 mm of its exact place for the pose that `pose_at` gives.
- A lob's points are rounded down to a millimeter, which can take a ball with a radius under 4 mm past a door's very edge. Players stand still during a stretch, so a runner at 10 m/s can be up to 10 mm behind. A touch that lasts under a millisecond can be missed, such as a graze, or a tiny ball meeting a thin box head on.

### Where rounding can block a hand throw
If the recorded feet can't tell which side of a door the thrower is on, the door blocks.
- A wall at their back, or the next tread of open stairs, can cost them a tag if their feet are within 2/65,536 of the arena's side from it. That's 3 mm in an arena of 120 m, and 61 mm in one of 2 km. Along a side of up to 65.5 m nothing is rounded, and it only happens with their feet exactly on a door's edge, as in a room's corner or at a joint.
- In an arena over 65.5 m high, the same goes for heights. What they stand on has to be thicker than 2/65,536 of that height. Where it ends or has a joint within a ball's width of their feet, a wall or a step that's as near can block the throw.
- Feet that are in a door, or exactly level with its underside, are standing on it. Between two frames, so are feet that are under it, if one frame has them that high and the lower one doesn't have them beneath it. That's how a player gets up open stairs. What they stand on can still block a ball that starts inside it, as with a hand that's lower than the step.

## Working on this package
The calls and their claims are in rewind.stet, hand_throws.stet and lobs.stet. They share the searches in search.stet, and the top of way_out.stet explains a hand throw's way out. core/ has the storage and the geometry. The terms that the claims use are in meaning/, the laws about several calls are in proved.stet, and the steps of the proofs are in lemmas/. NOTES.md lists the rules that must always hold.

To check a change, run `stet prove --thorough` and then `stet test --thorough --scripts`.
