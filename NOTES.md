# Notes

## Open questions about the spec
None.

## Rules that must always hold
These hold for a straight throw, for a hand throw, and for a lob at each moment of its flight, unless they name one kind.

1. A claim from the future, or from beyond the rewind limit, is refused. Both are measured from the newest frame's time.
2. I'm never tagged somewhere along a teleport or a respawn, where I never stood.
3. Nobody tags me through a door that was closed at that moment, or through the joint between two. No hand throw even gets the ball out through those, or through a gap that it doesn't fit through. A door has to be a few millimeters thicker than the least that's accepted, as the README says, since rounding can put my body through a thinner one.
4. Judging a claim never changes the history, so no claim affects another's verdict.
5. If my throw hit someone as I saw them, it counts, and it tags the first one that it touched. Skipping distant players never changes a verdict.
6. In a hand throw, my ball first has to get out to my hand. It never passes through an opponent on the way, and my arm doesn't bend round a door frame. What I'm standing on, or have at my back, doesn't cost me a tag, within the README's limits.
7. In a hand throw, my ball leaves from where my hand was at the claimed time, however I've moved or turned since.
8. No hand throw is made for my number at a moment when nobody with that number was in play. If I've taken over a number, it's the server's job to refuse my claims from before I joined.
9. My lob ends the same way, at the same time and point, whether it's judged all at once or bit by bit as the frames arrive. Only whether its tag is still current may differ.
10. A tag is never current if its player has left, jumped or been replaced since the claimed time, and always is otherwise. For a lob, that counts from when it touched, and not from its release.
11. Wherever one player's feet are, everyone else's poses and the doors are recorded.
12. Rounding never moves my feet by as much as a door is thick.
13. No claim, however odd, crashes or hangs the server.

## Other rules
- A door, a stance, a teleport, an arrival and a departure all take effect at the first frame that shows them. Until then the earlier frame holds, so the game's clients have to draw them that way too.
- Moving any distance is interpolated if the generation is unchanged, however long the gap between frames. An exact half turn goes toward lower yaw.
- The arena limits only where feet can be. Hands, throws, doors and body boxes may reach outside it, and its sides block nothing.
- A door that's too thin is only the reason for refusing settings if nothing else is wrong with them, and the lowest such door is named.
- The ball passes through whoever has its thrower's number, for the whole of a lob's flight too. For a straight throw or a lob, the thrower needn't have been in play at the claimed time.
- A ball that starts out touching a closed door is blocked at once, even if it's moving away. For a hand throw, that's the ball at the hand.
- No stretch begins at the newest frame's time, so a lob that's asked about from then is still flying, whatever it's touching.
- A hand is placed by the pose's rounded yaw, and then rounded to the nearest millimeter. It's the same in every stance.
- A hand that's overhead or to the side counts as a little ahead, so that its thrower still has a back. Each box of an opponent's is at their back or not by itself, seen from above.
- Of the doors that cut across the thrower's body, the nearest to the side is named, and then the lowest down. Those that keep the ball from moving clear at its start are all met at once, before any opponent, so the lowest number is named.
