# Reviews

## 2027-01-08, at 16c6a74
All of this was run through a caller that added the package, and was built with `stet build`.

- 90,000 throws and hand throws in 1,500 random matches, against a model in floats that was written for this review. They had arenas of 4 m to 900 m, some 2,000 km from the origin, up to 130 players and 140 doors, uneven ticks, jumps, departures and rings that wrap. Every pose, verdict and `is_current` agreed, within the README's rounding.
- Hands at double doors, bars, a ceiling, a door frame and an opponent at arm's length, and a number that changes owner.
- 20,000 lobs with a radius of 0 to 4 mm at two walls, 1 mm thick, that meet. All were blocked.
- The extremes of times, throwers, hands and targets, no players, and the README's three examples. Nothing panicked. A hand throw into 100,000 players with 10,000 doors took 5 ms, and a 10 s lob over 128 players took 0.1 s.

Unless a case says otherwise, it has the settings of the README's first example, closed doors and one frame at 0. Player 1 stands at (8000, 0, 0), and player 0 throws at time 0 with the hand (600, 0, 1400) and the target (12000, 0, 1400).

### Bug: a hand throw tags through the crack between two closed doors
- **Input:** A double door with 2 mm between its leaves, which are (4000, -600, 0) to (4050, -1, 2200) and (4000, 1, 0) to (4050, 600, 2200). Player 0 stands at (3800, 0, 0).
- **Right answer:** No tag. It should be "blocked by door 0 after 0 mm", as it is when the leaves meet exactly. The ball is 210 mm wide, and rules 3 and 14 in NOTES.md say that nobody is tagged through a closed door "or through the joint between two". A straight throw from (3800, 0, 1400) is "blocked by door 0 after 96 mm".
- **What it did:** "tagged player 1 on part 0 after 3345 mm".
- **It also happens** with leaves that end at y = 0 and begin at y = 1, given the hand (600, 1, 1400), and with a level slit from z = 1399 to 1401. Through a gate of 20 mm bars that are 100 mm apart, a hand throw tagged from 99 of 120 places along it, and a straight throw from none.

### For the owner to decide
1. **Someone who takes over a number can throw from the last owner's hand.** Player 0 is at (0, 0, 0) at 0, and gone at 100,000. At 500,000 a newcomer has that number, at (-8000, 5000, 0) with generation 1. Their hand throw, claimed at 0, is "tagged player 1 on part 0 after 7145 mm". Rule 13 says "I can't make a hand throw at a moment when I wasn't in play", but a generation doesn't tell a newcomer from a respawn, and the ticket's case 3 has a throw judged from before one. Should refusing this be the server's job?
2. **A hand reaches through an opponent.** With an opponent at (300, 0, 0), face to face with the thrower, the ball starts behind them, and tags a third player at (8000, 0, 0). A straight throw from (0, 0, 1400) tags the near one after 45 mm. That's as the ticket has it.
3. **A ball that's held through a closed door flies on, unless it would tag.** From (3800, 0, 0), with player 1 out of the way and a wall at x = 8900, it's "blocked by door 1 after 4395 mm", and a throw that ends sooner is "missed". A game that goes by those verdicts ends up with the ball behind the closed door. This is the open question in NOTES.md.
4. **A door frame can cancel a tag.** Take a wall from (4000, -3000, 0) to (4050, -260, 2200), player 0 at (3600, 0, 0) and the hand (600, -400, 1400). They face the opening, the ball's path is clear, and it's "blocked by door 0 after 0 mm". The README says that an arm doesn't bend, but rule 5 says that a throw which hit counts.
5. **The thinnest doors that are accepted can be tagged through.** Player 1 lies at (0, 0, 0) with yaw 32 and the box (-100, -250, 0) to (1700, 250, 400), wholly behind a wall from y = 256 to 257. A straight throw from (1690, 5000, 200) to (1690, 0, 200) tags them, and is blocked if the wall is 4 mm thick. The README warns of this, but rule 3 has no exception.
6. **A stall loses every lob in the air.** With frames at 0 and 1,000,001, a lob that's asked about from 0 is refused, though it tags if the second frame is 1 µs sooner. The README says so.

## 2027-01-08, a second look, at 15229f1
The code is the same as above, so that bug and those six questions still stand. This too was run through a caller that added the package.

- 728,000 throws and 13,000 whole lobs at moving players in 4,000 random matches, against a new model in floats. They had arena sides from 1 mm to the whole range of a Point, boxes 1 km from the feet, throws of 1 km, times near the largest Int, and ticks from 37 µs to 100 ms. All agreed within rounding. Each lob ended the same way bit by bit as all at once, even in a ring of 2 or 3 frames.
- The same matches through `parallel.map`, and built with `--dev`, `--min` and `--no-avx512`, and 300 of them through the caller's release. Every verdict was the same, and nothing panicked. `stet release` passes on the package, and the demo runs.
- Hand throws on stairs, in corners and against walls, between frames and with rounded feet, and the gaps below.

Unless a case says otherwise, it has the settings, the players and the hand throw that are given above.

### Bug: a hand throw from open stairs is blocked by the step underfoot
- **Input:** The only door is a stair's tread, from (300, -600, 140) to (600, 600, 180). Player 0 steps up onto it, from (250, 0, 0) at 0 to (400, 0, 180) at 50,000, and throws at 25,000.
- **Right answer:** "tagged player 1 on part 0 after 6821 mm". A straight throw from the hand's place, (925, 0, 1490), gets that, and so does the hand throw if the step is solid down to z = 0. It also tags at both frames' own times. The hand and the ball are over a meter above the tread, so by rules 5 and 14 it counts. The arm in NOTES.md's "Other rules" does give this block, but no owner would say that this hand reaches through a door.
- **What it did:** "blocked by door 0 after 0 mm".
- **How often:** Running up a flight of such treads at 3 m/s, and standing on one in every frame, a player lost 17% of 10,000 clear tags at 20 ticks a second, 5% at 60 and 3% at 128. On solid stairs they lost none. It happens going down too.

### Bug: a hand throw tags out through the corner where two walls touch
- **Input:** The arena is from (-60000, -60000, 0) to (60000, 60000, 4000). Two walls make a room's corner, and touch along its edge: (4000, 0, 0) to (4050, 4000, 2200), and (0, 4000, 0) to (4000, 4050, 2200). Player 0 is inside at (3999, 3999, 0) with yaw 8192, player 1 is outside at (8000, 8000, 0), and the target is (9000, 9000, 1400).
- **Right answer:** "blocked by door 0 after 0 mm", as it is in the README's arena. Rules 3 and 14 forbid a tag through a joint. Unlike the bug above at 16c6a74, this has no crack, and the walls "touch or overlap" as the README asks.
- **What it did:** "tagged player 1 on part 0 after 4698 mm".
- **It also happens** from (4000, 4000, 0) in the README's arena, and from (3985, 3985, 0) in one of 2 km. It takes a game that lets feet get that near a wall. Walls that overlap at the corner block it.

### For the owner to decide
1. **A player just outside the arena can tag, but can't be tagged.** With the door open and player 0 at (0, 0, -1), a throw at them is "missed", while their own straight throw and lob from (0, 0, 1400) both tag. The README leaves this to the server.
2. **In a large arena, a wall at my back can cancel my tag.** Take a wall from (4001, -600, 0) to (4201, 600, 2200), player 0 at (4001, 0, 0) with yaw 32768, player 1 at (0, 0, 0) and the target (-2000, 0, 1400). It's a tag after 3146 mm in the README's arena, and "blocked by door 0 after 0 mm" in the one of 120 m, where the feet are kept at x = 4002.
3. **One frame with a wild time ends the history.** After a frame at 10^15, one at 100,000 is rejected, and a claim at 100,000 is beyond the rewind limit. Both say so, but only a new History recovers.
4. **One lob can take many ticks to judge.** With a rewind limit of 10 s, a 10 s lob that hangs at z = 1906 over players who are all on one spot took 0.13 s with 128 of them, and 1 s with 1,000. The README gives the rate, and a server that checks the gravity is safe from this one.
5. **A tiny lob can pass through a thin box head on.** With a radius of 1 mm at 20 m/s, and a box 4 mm deep that runs at it at 10 m/s, 9 of 100 lobs were "missed". With a radius of 20 mm, none were. The README speaks only of missing a graze.
6. **A lob passes through a newcomer who has taken its thrower's number,** and tags whoever is behind them. NOTES.md says so.
