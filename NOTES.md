# Notes

## Open questions about the spec
None.

## Rules that must always hold
1. A claim from the future, or from beyond the rewind limit, is refused.
2. I'm never tagged somewhere along a teleport or a respawn, where I never stood.
3. Nobody tags me through a door that was closed at that moment, or through the joint between two. That needs a door a few millimeters thicker than the least that's accepted, as the README says, since rounding can put my body through a thinner one.
4. Judging a claim never changes the history, so no claim affects another's verdict.
5. If my throw hit someone as I saw them, it counts, and it tags the first one that it touched. Skipping distant players never changes a verdict.
6. No claim, however odd, crashes or hangs the server.
7. Wherever one player's feet are, everyone else's poses and the doors are recorded.
8. Rounding never moves my feet by as much as a door is thick.
9. A tag is never current if its player has left, jumped or been replaced since the claimed time, and always is otherwise.
10. My lob ends the same way, at the same time and point, whether it's judged all at once or bit by bit as the frames arrive. Only whether its tag is still current may differ.
11. Rules 1 to 9 hold for a lob too, at each moment of its flight. Its tag is current or not from when it touched, and not from its release.
12. In a hand throw, my ball leaves from where my hand was at the claimed time, however I've moved or turned since.
13. No hand throw is made for my number at a moment when nobody with that number was in play. If I've taken over a number, it's the server's job to refuse my claims from before I joined.
14. Rules 1 to 9 hold for a hand throw too. For rule 5, the ball first has to get out to my hand, and my arm doesn't bend round a door frame.
15. No hand throw takes the ball through a closed door, or through a joint or a gap that the ball doesn't fit through.
16. What I'm standing on, or have at my back, doesn't cost me a tag, within the README's limits.
17. My ball never passes through an opponent on its way out to my hand.

## Other rules
- "Now" is the newest frame's time. The future and the rewind limit are both measured from it.
- A door, a stance, a teleport, an arrival and a departure all take effect at the first frame that shows them. Until then the earlier frame holds, so the game's clients have to draw them that way too.
- A throw is one straight line, judged at one moment. A slow or arcing ball is a lob, which is cut at every whole millisecond after its release and at every frame's time. Each stretch is judged as a throw at the moment when it begins, and the first that doesn't miss decides.
- A lob is only judged from the time that it's asked about, so whatever it touched before then doesn't count. Its release may be older than the rewind limit or the ring.
- No stretch begins at the newest frame's time, so a lob that's asked about from then is still flying, whatever it's touching.
- A lob whose time to ask from has passed beyond the rewind limit or the ring is refused, even if that's only because the frames were far apart. It isn't picked up from a later time.
- A lob passes through whoever has its thrower's number, for its whole flight.
- The ball never flies beyond `to`, and may stop just short, so a game aims a few millimeters past.
- The game checks who is throwing. It also checks where a straight throw or a lob starts, which needn't be at the thrower.
- A hand is placed by the pose as the history keeps it, with its rounded yaw, and then rounded to the nearest millimeter. It's the same in every stance, and may be outside the arena.
- A hand that's overhead or to the side counts as a little ahead, so that its thrower still has a back. Each box of an opponent's is at their back or not by itself, seen from above.
- Of the doors that cut across the thrower's body, the nearest to the side is named, and then the lowest down. Those that keep the ball from moving clear at its start are all met at once, before any opponent, so the lowest number is named.
- A claim exactly at the newest frame, or exactly at the rewind limit, is judged.
- If a claim is wrong in several ways, the reason given is its time, then its thrower, then its length. For a lob, it's the time, the thrower, the limits, and then whether the time is in the flight. For a hand throw, it's the time, the thrower, whether they were in play, the hand's reach, and then the length from the hand.
- A door that's too thin is only the reason for refusing settings if nothing else is wrong with them, and the lowest such door is named.
- Touching counts. In a tie a door beats a player, and then the lower number or the earlier body box wins.
- A ball that starts out touching a closed door is blocked at once, even if it's moving away. For a hand throw, that's the ball at the hand.
- The ball passes through its thrower. For a straight throw or a lob, they needn't have been in play at the claimed time.
- The arena limits only where feet can be. Throws, doors and body boxes may reach outside it, and its sides block nothing. A wall is a door that is always recorded as closed.
- A player turns the short way between frames. An exact half turn goes toward lower yaw.
- Moving any distance is interpolated if the generation is unchanged, however long the gap between frames.
