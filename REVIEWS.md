# Reviews

## 2027-01-08, at d0983d2

No bug found.

### Tried, on the built program
- A separate model of the rules played 500 scenes of each act (1 to 400, and 100 large numbers up to the highest) at all six delays, with about 150,000 random turns of moves, rewinds and hints. Every picture, blocked move, cue, hint, answer and refusal agreed, and no line was over 80 columns. A refused delay kept the moves, and the scene's own always restored the scene.
- The owner's twelve sessions match exactly.
- About 40 odd lines, with signs, zeros and numbers past the limit, tabs, CR LF, NUL, bytes that aren't UTF-8, wide digits, and words spelled with moves. Also `next` from the highest scene, and the game's own output as its input.
- Lines of 100 MB took at most 1.3 s and about 1.1 GB, and 200,000 short lines took 0.6 s. Scenes 9 to 3,008 of each act all differ, and the slowest opened in 71 ms.
- Unreadable input, a full disk, a closed pipe and an unknown option give the exit codes in NOTES.md.

### For the owner to decide
The first two bear on the open questions in NOTES.md.
1. **Should act 2 refuse so many longer delays?** Of its 500 scenes, 444 refuse at least one, and 173 refuse even one more beat. After `act 2` and `scene 15`, only delays 1 and 2 are left. The ticket lets the player choose "in either act", and the wins that pass the limit of 1,000 differ only in moves after the player's last cue, which the shadow never copies.
2. **Should the lamps always move with the delay, or never?** Today a player can't predict it. In act 2's scene 2, whose own delay is 3, they stay put for `delay 4`, and move for 1, 2, 5 and 6.
   - Staying put can remove the puzzle. After `act 2` and `delay 4`, the lamp is out before the shadow's first move, and `rrrr.ur..` wins "Wait for the Blackout" without waiting for it.
   - A refusal's "over 1,000 ways" is sometimes true only of the moved lamps (40 of 947 refusals). `act 2`, `scene 13`, `delay 5` has 4,800 wins with them moved. With them left alone it has 575 and still depends on timing, though the first cast's answer loses.
3. **Should a line of moves that's dropped whole say so?** NOTES.md says that the game counts the moves typed past a missed cue or the curtain, but it does so only on the line that got there. In scene 1, `lll` and then `rr` just repeats "Hold!", with no count. The tests expect this, so it may be the note that should change.

## 2027-01-08, second review, at 9bcd3d2

One small bug, outside play. None found in the rules.

### Bug
1. **`--help` prints a line of 97 columns.**
   - Input: `tmp/main --help`, or `-h`, through a pipe or on a terminal 80 columns wide.
   - Right answer: no line over 80 columns, by rule 12 in NOTES.md. The game's usage errors send the player to this page.
   - What it did: printed "A stage puzzle in which your shadow repeats your moves several beats late. Type help in the game." on one line.

### Tried, on the built program, where the first review didn't look
- A real terminal: erasing, pasting several lines, Ctrl-D at and within a line, Ctrl-C, stopping and resuming, resizing, and hanging up. Also non-blocking pipes, input a byte at a time, a byte-order mark, no last newline, closed input or output, an empty environment, and operands. All were fine.
- Older versions, built from 4a97edb, 5c4577f and c374be3. On 21,000 random lines for each act that they have, with scene numbers from the whole range, they print just what today's does. `help`, `scenes`, `next` and `delay` were left out.
- A new model read the pictures of about 5,000 scenes of each act (the improvised ones to 4,000, and 1,000 large numbers) at all six delays. Every answer won, the cues moved rightly, act 2 depended on timing, and no line was over 80 columns. No lamp's row was left empty, and no delay was accepted above a refused one.
- Doing just what `hint` says, after random moves, won each act's first 300 scenes at every accepted delay (3,042 games).
- The slowest of each act's first 15,000 scenes opened in 93 ms. Peak memory was the same after 75,000 lines as after 4,000.

### For the owner to decide
The first review's three questions are still open.
1. **Should a comma make `delay` a mistake?** `rr` and then `delay 3,` (or `delay,3`) takes the delay, and so drops the moves. The ticket refuses "any other form" of the line, and NOTES.md allows commas only between moves.
2. **Should a lit lamp show when both performers stand on it?** After `act 2`, `scene 2` and `urrl..`, lamp 1 is lit and holds the shadow, but its square is `@1&`, just as if it were dark. README.md names this gap, and the lamp's row and the narrator are right.
3. **Should an improvised scene be winnable by holding down one key?** `act 2`, `scene 2002` and twelve `r`s wins. So it goes in 13 of act 2's first 15,000 scenes, and in none of act 1's. They meet rule 10, and mending them would change scenes that are promised to stay the same.
