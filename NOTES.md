# Notes

## Open questions about the spec
None.

## Rules that must always hold
1. My shadow tries exactly my moves, in order, and is exactly as late as the waiting line says. A blocked move is used up, and never tried again.
2. Furniture stops me, steady light stops my shadow, and the edge stops us both. A lamp stops or holds my shadow exactly on the beats that its row shows lit. Nothing else stops either of us, and a pause is never blocked.
3. Every script that I'm given, in either act and with any delay, can be won.
4. I win exactly when every cue was met on its beat, and I can't play on past a missed cue.
5. My moves are played in the order that I type them. If any are dropped for a missed cue or the curtain, the game says exactly how many.
6. `rewind N` takes back just N beats, and puts everything back as it was on that beat, lamps included.
7. A question or a mistake changes nothing.
8. The picture shows the true positions, marks, lamps and blocked moves. The moves shown as waiting are the ones that my shadow will try next, until the curtain falls.
9. A hint never leads me into a dead end, or sends me further back than I need to go.
10. Every scene takes every delay from 1 to 6, and stays the same puzzle: the same moves meet or miss the same cues. Whatever delays I've tried, the scene's own gives me just the scene that I started with.
11. From its third scene on, and with any delay, act 2 can't be won if its lamps all stay dark, nor if they all stay lit. With its own delay, at most 1,000 performances win such a scene.
12. A lamp covers at least one square, and none that has furniture, steady light, a mark, a starting performer or another lamp. It's dark at the top of the scene.
13. An improvised scene depends only on its act and its number, and stays the same from one version to the next.
14. No line of the game or of its `--help` is over 80 columns.

## Other rules
Playing:
- On each beat the lamps change, then the performers move, and then the cues are judged. Standing on a mark early or late counts for nothing.
- The shadow copies a step even if I was blocked on it, and we may share a square.
- Any moves that meet the cues win, whether or not they're the ones that the script came from.
- The curtain drops the moves that are still waiting for the shadow. The waiting line lists them, and they aren't counted as unplayed. A typed line that's dropped whole gets its count and then the "Hold!" or "Curtain!" line, with no picture.
- Of a held step, the narrator says only that the lamp held it, whatever else was in the way.
- After the shadow misses a cue, the game gives only the least rewind that could help. The exact one is for `hint`.
- Rewinding more beats than were played goes to the top of the scene. A scene that's been won can be rewound too.

Typing:
- Moves may also be words (`up`, `down`, `left`, `right`, `pause`), and any word may be in either case. A line with an unknown word plays no moves at all. An empty line shows the stage, and isn't a pause.
- `z`, `h`, `n`, `?` and `q` are short for `rewind`, `hint`, `next`, `help` and `quit`.
- A comma counts as a space among moves, or on an otherwise empty line. Anywhere else it's part of its word, so `delay 3,` gets that command's mistake, and `delay,3` and `quit,` get "That's not in the script".
- The number after `rewind` or `scene` has to be from 1 to 9223372036854775807, and no scene follows that last one. The number after `act` or `delay` is one digit, so `act 02` and `delay +3` are mistakes, as is any other form of those two commands.

Scenes and delays:
- `act N` and `delay N` go to the top of a scene even if N is already the act or the delay.
- Hints cost nothing. Leaving a scene forgets its moves.
- With another delay, cues on one beat keep their order, marks are lettered afresh, and `answer` has a pause for each added beat. One line, which says how to go back, replaces those under the title.
- Winning an act's last written scene with its own delay prints its closing words. Those of act 1, and each act's list of scenes, say how to reach the other act.
- A stage is a rectangle, and a scene has at most 27 beats, 26 cues and 9 lamps. Cues are listed by beat, and each marked square has its own letter.
- Act 1's improvised scenes make me mind both performers.
- Act 2's written scenes grow harder, and at least one of the last four needs a pause. Its improvised scenes have two or three lamps, and no two of its first 200 scenes are the same.
- Two performances count as different if any move differs, even a blocked step in place of a pause.

Leaving:
- The end of the input ends the game as `quit` does, with exit code 0. An unknown option or unreadable input gives 2, output that can't be written gives 101, and a closed pipe gives 141.
