# rewind
A Stet package that keeps the last few seconds of a game's player poses and door states, so that the server can judge each throw as its player saw it. You record a frame every tick. Given a claimed time and a throw, it says who was tagged, which door was in the way, that the throw missed, or why the claim was refused. It does the same for a [hand throw](#hand-throws), which starts from where the thrower's hand was, and for a [lob](#lobs), which is a ball that takes time and arcs.

Add it to your program with `stet add PATH/TO/THIS/FOLDER game/rewind`. Lengths are in millimeters with z up, and times are in microseconds on the server's clock.

```stet
import game/rewind { Bounds, History, Player, Point, Pose, Settings, Throw }

fn at(x: i32, y: i32, z: i32) -> Point { Point { x, y, z } }

fn standing(x: i32, y: i32) -> Player? {
  Player { pose: Pose { position: at(x, y, 0) }, generation: 0 }
}

fn main() {
  body = Bounds { low: at(-150, -250, 0), high: at(150, 250, 1800) }
  var history = History(Settings {
    arena: Bounds { low: at(-9000, -9000, 0), high: at(9000, 9000, 4000) },
    players: 2,
    stances: [[body]],
    doors: [Bounds { low: at(4000, -600, 0), high: at(4050, 600, 2200) }],
    ball_radius: 105,
    frames: 64,
    rewind_limit: 1_000_000,
  })

  // Player 1 runs past the doorway, and then the door closes.
  history.record(0, [standing(0, 0), standing(8000, -500)], closed: [false])
  history.record(100_000, [standing(0, 0), standing(8000, 500)], closed: [true])

  throw = Throw { thrower: 0, from: at(0, 0, 1400), to: at(12_000, 0, 1400) }
  for time in [0, 50_000, 100_000, 100_001] { Console.print("{history.judge(time, throw)}") }
}
```
```text
missed
tagged player 1 on part 0 after 7745 mm
blocked by door 0 after 3895 mm
refused: the time is in the future
```
demo/main.stet is a longer example. Build it with `stet build demo/main.stet -o tmp/demo`, and run `tmp/demo`.

| Call | What it does |
|-|-|
| `History(settings)` | Allocates the ring. It fails if a box is flat or inside out, or the stances or a door's thickness are beyond the limits below. |
| `record(time, players, closed)` | Adds a frame, in place of the oldest. A player whose feet are outside the arena is recorded as none. It returns a `LeftOut`, with the `count` of those and the `lowest` of their numbers, if there are any. It fails if the time isn't later than the last, a list has the wrong size, or any player has an unknown stance, even one who is outside. |
| `judge(time, throw)` | Returns `:tagged(tag)`, `:blocked(block)`, `:missed` or `:refused(reason)`. It only reads, so threads can share a history, as with `parallel.map`. |
| `judge_hand_throw(time, throw)` | Does the same for a throw from the thrower's hand, with two more reasons to refuse. It only reads too. |
| `judge_lob(time, lob)` | Follows a lob from that time, and returns one of the same four kinds of verdict, or `:still_flying(now)`. It only reads too. |
| `pose_at(time, player)`, `was_closed(time, door)` | Return what `judge` would see at that time. |
| `now()` | Returns the newest frame's time. |

Your server has five jobs of its own:
- **Change a player's `generation`** whenever they teleport or respawn, or someone else takes their number. That is how the package knows not to interpolate.
- **Bring back a player who leaves the arena.** They can't be tagged while they're outside it, even by a millimeter, so look at what `record` returns.
- **End a throw a few millimeters past where it lands.** The ball can stop just short of `to`, so a throw that ends exactly as it touches someone usually misses.
- **Check who is throwing, and from where.** Take `thrower` from the connection. Any time and any points are safe to pass, but a client could claim to throw from the far side of a door. A hand throw takes care of where.
- **Decide what a tag is worth.** It may name a teammate. Look at `is_current` too, which is true exactly if every frame, from the last one at or before the claimed time up to the newest, has that player in play with the same generation. Otherwise they have left, jumped, strayed outside the arena or been replaced since, and the tag prints with ", no longer current". A respawn only counts once you've recorded it, so two claims in one tick can both be current.

## Hand throws
A hand throw has a thrower, a hand and a target. The hand is measured from the thrower's feet, as body boxes are, with x straight ahead, y to the left and z up. It moves and turns with the pose that `pose_at` gives for the claimed time. The ball flies straight from there toward the target, which is a point in the world, and distances are counted from the hand.

```stet
import game/rewind { Bounds, HandThrow, History, Player, Point, Pose, Settings }

fn at(x: i32, y: i32, z: i32) -> Point { Point { x, y, z } }

fn standing(x: i32, y: i32) -> Player? {
  Player { pose: Pose { position: at(x, y, 0) }, generation: 0 }
}

fn main() {
  var history = History(Settings {
    arena: Bounds { low: at(-9000, -9000, 0), high: at(9000, 9000, 4000) },
    players: 2,
    stances: [[Bounds { low: at(-150, -250, 0), high: at(150, 250, 1800) }]],
    doors: [Bounds { low: at(4000, -600, 0), high: at(4050, 600, 2200) }],
    ball_radius: 105,
    frames: 64,
    rewind_limit: 1_000_000,
  })

  // Player 0 runs up to the door, which closes in their face, and then leaves the game.
  history.record(0, [standing(0, 0), standing(8000, 0)], closed: [false])
  history.record(500_000, [standing(3800, 0), standing(8000, 0)], closed: [true])
  history.record(600_000, [none, standing(8000, 0)], closed: [true])

  throw = HandThrow { thrower: 0, hand: at(600, 0, 1400), target: at(12_000, 0, 1400) }
  for time in [0, 250_000, 500_000, 600_000] {
    Console.print("{history.judge_hand_throw(time, throw)}")
  }
}
```
```text
tagged player 1 on part 0 after 7145 mm
tagged player 1 on part 0 after 5245 mm
blocked by door 0 after 0 mm
refused: the thrower wasn't in play
```
- **Supply the hand yourself,** and take only the time and the target from the client. If it depends on the stance, `pose_at` has that.
- **The ball has to get out to the hand.** The first closed door or opponent that it meets on the way decides, after 0 mm and with the usual ties, as in the third line above. If nothing is on the way, the verdict is a straight throw's from the hand.
- **The way** starts in the body, over the feet and at the hand's height. For a hand above the stance's boxes it starts at their top and goes straight up, and for one below the feet it starts there and goes straight down. Then it goes level to the hand. So it clears a low wall, but doesn't bend round a door frame, and a gap only lets it through if the ball fits. A door that cuts across the body, below that start, blocks it unless there's a ball's width of room beside the feet.
- **What's at the thrower's back or underfoot isn't on the way.** A door or an opponent's box is at their back if heading for the hand leads away from it. If the ball starts against such a door it first moves clear, and has to have room to. Something that it touches alongside is on the way, and so is an opponent whose box the thrower stands inside.
- **Where the poses can't tell which side of a door the thrower is on, the door blocks.** [The limits](#precision-and-limits) say when that is.
- **Refuse a newcomer's claim from before they joined.** Being in play goes by a player's number, so it would be thrown from the hand of that number's last owner.

## Lobs
A lob has a release time, a start, a velocity in mm/s, a downward gravity in mm/s², and a duration. The history remembers nothing about lobs, so keep each one with the time to ask from. That's its release at first, and then the time at which it was still flying.

```stet
import game/rewind { Bounds, History, Lob, Player, Point, Pose, Settings, Velocity }

fn at(x: i32, y: i32, z: i32) -> Point { Point { x, y, z } }

fn standing(x: i32, y: i32) -> Player? {
  Player { pose: Pose { position: at(x, y, 0) }, generation: 0 }
}

fn main() {
  floor = Bounds { low: at(-9000, -9000, -100), high: at(9000, 9000, 0) }
  var history = History(Settings {
    arena: Bounds { low: at(-9000, -9000, 0), high: at(9000, 9000, 4000) },
    players: 2,
    stances: [[Bounds { low: at(-150, -250, 0), high: at(150, 250, 1800) }]],
    doors: [floor],
    ball_radius: 105,
    frames: 64,
    rewind_limit: 1_000_000,
  })

  lob = Lob {
    thrower: 0,
    release: 0,
    start: at(0, 0, 1400),
    velocity: Velocity { x: 8000, y: 0, z: 2000 },
    gravity: 9810,
    duration: 3_000_000,
  }

  // The ball falls short of player 1.
  var from = lob.release
  for tick in 0..=15 {
    history.record(tick * 200_000, [standing(0, 0), standing(8000, 0)], closed: [true])
    verdict = history.judge_lob(from, lob)
    Console.print("{verdict}")
    :still_flying(now) = verdict else break
    from = now
  }
}
```
```text
still flying at 0 us
still flying at 200000 us
still flying at 400000 us
still flying at 600000 us
blocked by door 0 at 756000 us, at (6052, 0, 105)
```
The flight is followed to its end, or to the newest frame if that comes sooner. It's cut at every whole millisecond after the release and at every frame's time, and each stretch is judged as a straight throw at the moment when it begins. The first that doesn't miss decides. A tag or a block has that stretch's `time`, and the `point` where the ball's center was, rounded down. A tag's `is_current` counts from that time.

- **Only a door stops a ball,** so add the floor as one that's always closed, and make it reach as far as a ball can fly. It blocks straight throws too.
- **Keep the time to ask from yourself.** Nothing before it is judged, so a client who chose it could skip a door. Check the thrower and the start as you would for a throw, and that the velocity and the gravity are your game's.
- **Ask again before that time is too old.** It's refused just as a throw's is, once it's beyond the rewind limit or the ring, though the release itself can be older. So a gap between two frames that's longer than the rewind limit loses every lob in the air.

## Precision and limits
- The ball is round, with a radius of up to 1 m. A radius of 0 counts as 1 mm. A throw is a straight line of up to 1 km, followed in steps of at most a millimeter. A body has up to 16 stances, each with any number of boxes within 1 km of the feet along each axis. There can be any number of players and doors.
- Each of a hand's three numbers is within ±3,000, and its place has to fit in a Point, or it's out of reach. That place is within 1 mm of the exact one for the pose that `pose_at` gives, and is exact at each quarter turn. The target is up to 1 km from it.
- A lob starts within ±2,000,000,000 mm and moves at up to ±100,000 mm/s along each axis. Its gravity is from 0 to 50,000 mm/s², and it lasts from 1 µs to 10 s. Any other is refused.
- Each end of a lob's stretch is exact, and then rounded down to a millimeter. Players stand still during a stretch, so a runner at 10 m/s can be up to 10 mm behind, and a graze that lasts under a millisecond can be missed.
- A pose takes 8 bytes. Positions are exact along a side of up to 65.5 m, and on a longer side are within 1/65,536 of its length. A yaw is kept to 1/1024 of a turn.
- Recording and judging use only integers. Rounding can shift a box against the ball by about 3 mm on top of that, and by 1/65,536 of how far the player moved in that tick.
- Along each of x, y and z, every door must be thicker than 1/65,536 of the arena's side along that axis, or the settings are refused with "door N is too thin for the arena". That's at least 1 mm along a side of up to 65.5 m, and 31 mm along one of 2 km.
- So rounding someone's feet never takes them through a door, but it can use up nearly all of that least thickness. The remaining rounding can then still put a body through a very thin door, by up to about 3 mm, plus 6 mm for each meter that its box reaches from the feet, since the yaw is rounded. That's 5 mm for the example's body, so make each door that much thicker than the limit.
- A hand throw counts on a door being behind or below its thrower only if it would be however their feet were rounded. So a wall at their back can cost them a tag if their feet are within 2/65,536 of the arena's side from it, which is 3 mm in an arena of 120 m and 61 mm in one of 2 km. Along a side of up to 65.5 m nothing is rounded, and that only happens with their feet exactly on a door's edge, as in a room's corner or at a joint.
- In an arena over 65.5 m high, the same goes for heights. What they stand on has to be thicker than 2/65,536 of that height. Where it ends or has a joint within a ball's width of their feet, a wall or a step that's as near can block the throw.
- Feet that are in a door, or exactly level with its underside, are standing on it. Between two frames, so are feet that are under it, if one frame has them that high and the lower one doesn't have them beneath it. That's how a player gets up open stairs. What they stand on can still block a ball that starts inside it, as with a hand that's lower than the step.

## Speed
These times are for one core of a 2.7 GHz Xeon with AVX-512.

bench/busy.stet plays a match of 128 players among 96 walls and doors, keeps 3 s at 128 ticks a second, and judges 5,000 claims a tick. Those take 0.5 ms, or 100 ns each, and 120 ns with only AVX2. Recording a frame takes 3 µs, and the history takes 0.5 MB.

bench/main.stet keeps the same 3 s for matches of other sizes, with each claim at its own random time:

| Players | Doors | History | Recording a frame | 5,000 claims |
|-:|-:|-:|-:|-:|
| 12 | 4 | 0.1 MB | 1 µs | 0.7 ms |
| 64 | 16 | 0.3 MB | 1 µs | 0.7 ms |
| 1,000 | 200 | 3.3 MB | 15 µs | 2.2 ms |

Most of the speed comes from passing over players who are far from a throw. A player who leaps across the arena without a new `generation` could be anywhere along the leap, which makes the claims of that tick several times slower.

bench/lobs.stet puts a floor under the busy match, and keeps 5,000 lobs in the air. Following them all through a tick of 7.8 ms takes 1.0 ms, or 200 ns each, and 250 ns with only AVX2. A new lob that's 20 to 250 ms late takes 4 µs to catch up. These times are for a slower machine, a 2.1 GHz Xeon on which the 5,000 straight claims take 0.8 ms.

A lob passes over each tick in which it's far from every closed door and, seen from above, every opponent. Any other tick costs a throw for each millisecond. So one call can cost as much as 10,000 throws and one more for each frame, or fewer if the rewind limit is under 10 s. A ball that hangs over 128 players, all on one spot, takes 17 ms for each second that's followed. Limit how many lobs a client can have in the air.

bench/hand_throws.stet aims 5,000 hand throws a tick at opponents anywhere in the busy match. On the slower machine they take 2.6 ms, or 520 ns each, of which half is for the way out to the hand.

## What's proved
These hold for any settings, frames and claims. The claims are in rewind.stet, hand_throws.stet, way_out.stet and lobs.stet, the terms that they use are in meaning/, and the laws about several calls are in proved.stet.

**Refusals**
- A claim after the newest frame is refused as in the future, and one before the rewind limit as beyond it. The only other refusals are for a time that the ring doesn't hold, then an unknown thrower, and then a throw whose ends are over 1 km apart. Every other claim is judged.

**Verdicts**
- The ball starts at `from`, and goes straight toward `to` in the fewest steps of at most a millimeter. It ends less than a millimeter short along each axis.
- Nobody is tagged at or after a step at which the ball touches a door that was closed in the last frame at or before the claimed time. Only such a door blocks a throw, and only at a step where the ball touches it.
- A tag is of someone other than the thrower, at a step where the ball touches that box of theirs, in the pose that `pose_at` gives.
- A tag is current exactly if every frame, from the last one at or before the claimed time up to the newest, has its player in play with the same generation.
- A throw that touches a closed door or another player at any of its steps is never a miss, and the verdict names the first thing touched, at the first step that touches it. In a tie a door wins, then the lower number, and then the earlier box. So skipping distant players, doors and boxes never changes a verdict.
- The ball's center never slips through a closed door or another player between two steps, so walls that meet have no crack between them.
- Until the frame that shows a teleport, a respawn, a departure or a step outside the arena, a player can only be tagged where they stood before it. One who arrives isn't there until their frame.

**Hand throws**
- A hand throw is refused for a time that a throw would be refused for, then for an unknown thrower, then for one who wasn't in play, then for a hand that's out of reach, and then for a target over 1 km from the hand. Every other one is judged.
- The thrower wasn't in play exactly if the last frame at or before the claimed time has nobody with their number in the arena. That goes by the number alone, so a newcomer can throw from the hand of its last owner, unless your server refuses times from before they joined.
- The hand is placed from the pose that `pose_at` gives, and later frames don't move it or the ball's start. It's exact at each quarter turn. That it's within 1 mm at any other yaw is only tested.
- The ball's way is followed from within a radius and a millimeter of its start, along each axis, to the hand. If it touches no closed door there, and no box of an opponent's but those at the thrower's back or underfoot, and no door stops it at its start, the verdict is the one that `judge` gives for a throw from the hand.
- Otherwise the verdict is after 0 mm, and names a closed door that stops it at its start, or else the first thing that it touches on the way, with a straight throw's ties and `is_current`. A door that the ball touches at the hand itself may be named by the throw from there.
- So unless a hand throw is blocked at once, the ball touches no closed door on that way, or between the hand and where the verdict leaves it. Nor is a closed door right over the feet, with its underside above them in both frames and no higher than the ball's start.
- A ball that touches an opponent on that way gets no further, unless that box is at the thrower's back or underfoot. Telling which are is only tested, and so are the rules for the ball's start.

**Lobs**
- A lob is refused for a time that a throw would be refused for, then for an unknown thrower, then for being beyond the limits above, and then for a time outside its flight. Every other lob is judged.
- Each end of a stretch is where the formula for a falling ball puts it, rounded down. The verdict is the one that `judge` gives for the first stretch that doesn't miss, with that stretch's time and the point of its touching step. So all that's proved of a throw holds for each stretch, and passing over a tick never changes a verdict.
- If every stretch misses, the lob has missed if it ends by the newest frame, and otherwise is still flying at that frame's time.
- A lob that's followed after each frame ends the same way, at the same time and point, as if it were judged all at once, but for whether its tag is current. That's proved while the history can still judge it all at once. For a flight that outlasts the rewind limit or the ring, or a game that asks less often, it's only tested.
- If the ball's center is in a closed door at any microsecond that was followed, the lob has been stopped by then. That's for a radius of at least 4 mm, since rounding may take a smaller ball past a door's very edge. A ball of any size is still proved not to slip through a door along a stretch.

**Frames**
- Settings are accepted exactly if no box is flat, and the stances and the doors' thickness are within the limits above. A frame is accepted exactly if it's later than the last, has lists of the right sizes, and gives each player a known stance, wherever their feet are. A rejected frame changes nothing.
- A player outside the arena is recorded as out of play, and `record` returns exactly how many there were, and the lowest of their numbers.
- The rest of a frame reads back as it was given: its doors and stances exactly, and its positions and yaws as precisely as stated above. Only the oldest frame is ever dropped, and only from a full ring.
- Along each axis, a frame's feet read back less than any door's thickness from where they were given.
- Between two frames, a player whose generation is unchanged is as far along as the time is, to 1/65,536 of the tick and the nearest millimeter, and turns the short way between the yaws that were given, to within 1/1024 of a turn.
- Later frames don't change an earlier moment's poses or doors.

**Crashes**
- `judge`, `judge_hand_throw`, `judge_lob`, `pose_at` and `record` never panic, and nor does `was_closed` for a door that exists. The three that judge always end. They and `record` never allocate.

Judging can't change the history, since `judge`, `judge_hand_throw` and `judge_lob` only have read access to it. The compiler enforces that.

## What's only tested
- **That a throw is turned to a player's heading correctly.** The claims about touching a body take the flight as the player sees it, from the code's own `Course.seen_from` and its table of sines. Whether that measures it from their feet, and turns it by the right angle, is only tested, and so are the 3 mm that rounding can shift a box, and how far a body can still get through a thin door. Verdicts on random matches are compared with a model in floats (tests/model.tests), and with a plain version that tries everything (tests/exactness.tests).
- **That a hand is within 1 mm of its exact place between the quarter turns.** It's proved to be where the table of sines puts it, to the nearest millimeter, but the table isn't proved. core/hands.tests compares it with floats at each of the 1,024 headings.
- **Where a hand throw's way starts, and what's at the thrower's back or underfoot.** The claims take these from the code's own rules in core/arms.stet, core/footing.stet, core/passages.stet and core/clearing.stet. So it's only tested that the ball can't get through a gap or a joint as it moves clear or past a door that cuts across the body, that rounded feet don't let it out, and that stairs, floors and things at the thrower's back cost no tags. tests/way_out/ draws closed rooms with slits, flights of stairs, walls and opponents.
- **That the built vector code does what its source says.** With and without AVX-512, test/vectors.sh compares it with the plain version on 400 matches of many sizes, for throws, hand throws and lobs. test/busy.sh checks a million claims of the benchmark's match, and test/lobs.sh checks 57,000 lobs.
- **Which reason is given** for settings or a frame that's rejected, for a time that the ring doesn't hold, and by `pose_at` and `was_closed`.

Nothing checks the speed but the benchmarks, and no proof limits how long a claim takes.

## What's checked at run time
Some values are limited by their types, and your own code panics if it passes one that's out of range: a negative frame time or rewind limit, a stance outside 0 to 15, a radius outside 0 to 1000, or fewer than 2 frames. So check a stance that comes from a client.

`was_closed` panics for a door that doesn't exist. `History(settings)` isn't proved not to panic, and does if the ring is far too large for any memory.
