# Notes

## Open questions about the spec
None.

## Rules that must always hold
1. My shadow tries exactly my moves, in order, the stated number of beats late. A blocked move is used up, and never tried again.
2. Furniture stops me and steady light stops my shadow. The edge stops us both. Apart from lamps (rule 9), nothing else stops either of us.
3. Every script that I'm given, in either act and with any delay, can be won.
4. I win exactly when every cue was met on its beat, and I can't play on past a missed cue.
5. Rewinding puts everything back just as it was on that beat, lamps included.
6. The picture shows the true positions, marks, lamps and blocked moves. The moves shown as waiting are the ones that my shadow will try next, until the curtain falls.
7. A hint never leads me into a dead end, or sends me further back than I need to go, with lamps or without.
8. My moves are played in the order that I type them, `rewind N` takes back just N beats, and a question or a mistake changes nothing.
9. A lamp stops or holds my shadow exactly on the beats that its row shows lit, and never stops me. A pause is never blocked.
10. From its third scene on, act 2 depends on timing, with any delay: a scene can't be won if its lamps all stay dark, nor if they all stay lit. At its own delay, at most 1,000 performances win it.
11. A lamp covers at least one square, and none that has furniture, steady light, a mark, a starting performer or another lamp. It's dark at the top of the scene.
12. No line of the game, with any delay, or of its `--help` is over 80 columns.
13. My shadow is always exactly as late as the waiting line says.
14. Whatever delays I've tried, choosing the scene's own gives me just the scene that I started with.
15. Every delay from 1 to 6 is accepted, in every scene. Any other form of `delay` changes nothing, and I keep my moves.
16. Another delay never changes the puzzle: the same moves meet or miss the same cues as at the scene's own delay.
17. Whenever moves that I typed are dropped for a missed cue or the curtain, the game says exactly how many.

## Other rules
- The shadow copies a step even if I was blocked on it, and we may share a square.
- The curtain drops the moves that are still waiting, though the waiting line lists them.
- After the shadow misses a cue, the game gives only the least rewind that could help. The exact one is for `hint`.
- On each beat the lamps change first, and then the performers move. Of a held step the narrator says only that the lamp held it, whatever else was in the way.
- Two performances count as different if any move differs, even a blocked step in place of a pause.
- The game opens in act 1. `act 1` and `act 2` go to the top of that act's first scene, even from within it. Any other line whose first word is `act`, even `act 02`, is a mistake.
- `delay N` goes to the top of the scene even if N is already the delay. N is one digit, so `delay 03` and `delay +3` are mistakes.
- With another delay, cues on one beat keep the order that they have at the scene's own, and marks are lettered afresh. One line, which says how to go back, replaces those under the title.
- Winning an act's last written scene with its own delay prints its closing words. Those of act 1, and each act's list of scenes, say how to reach the other act.
- Act 2's written scenes grow harder, and at least one of the last four needs a pause. Its improvised scenes have two or three lamps, and no two of its first 200 scenes are the same.
- Cues are judged after both performers have moved on that beat. Standing on a mark early or late counts for nothing.
- Any moves that meet the cues win, whether or not they're the ones that the script came from.
- A line with an unknown word in it plays no moves at all.
- A line of moves that's dropped whole gets the count and then the "Hold!" or "Curtain!" line, with no picture. The moves that were still waiting for the shadow aren't counted, and `hint` prints no count.
- Moves may also be words (`up`, `down`, `left`, `right`, `pause`), in either case, with spaces or commas between them. An empty line, or one of only commas and spaces, shows the stage, and isn't a pause.
- In any other line a comma is part of its word, so the line is a mistake. `delay 3,` gets that command's message, and `delay,3` and `quit,` get "That's not in the script".
- Rewinding more beats than were played goes to the top of the scene. A scene that's been won can be rewound too.
- The number after `rewind` or `scene` has to be from 1 to 9223372036854775807. Any other is a mistake, and no scene follows that last one.
- No scene is locked, hints cost nothing, and nothing is saved. Leaving a scene forgets its moves.
- An improvised scene depends only on its act and its number, and stays the same from one version to the next.
- The end of the input ends the game as `quit` does, with exit code 0. An unknown option or unreadable input gives 2, output that can't be written gives 101, and a closed pipe gives 141.
