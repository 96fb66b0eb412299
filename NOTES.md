# Notes

## Open questions about the spec
- Does the shadow copy a step that furniture stopped? Here it does, since it "attempts exactly the actor's moves". Walking into furniture on purpose is how you move the shadow alone.
- Does the edge of the stage stop them? Here it stops both, and uses up the move.
- Do the two get in each other's way? Here they don't, and may share a square.
- What becomes of the moves still waiting at the last cue? Here the curtain falls on them, and they're never made. The line of waiting moves still lists them, though it could leave them out.
- How much should a missed cue give away? When the shadow misses, the game says "rewind N or more". That's only a minimum, and just N often leaves the scene lost. It could give the exact number, as `hint` does.
- Is there a longest line? Here there's none, so input that never ends its line uses up the memory. A limit would refuse it.

## Rules that must always hold
1. My shadow tries exactly my moves, in order, the stated number of beats late. A blocked move is used up, and never tried again.
2. Furniture stops me and light stops my shadow. The edge stops us both, and nothing else stops either of us.
3. Every script that I'm given can be won.
4. I win exactly when every cue was met on its beat, and I can't play on past a missed cue.
5. Rewinding puts everything back just as it was on that beat.
6. The picture shows the true positions, marks and blocked moves. The moves shown as waiting are the ones that my shadow will try next, until the curtain falls.
7. A hint never leads me into a dead end, or sends me further back than I need to go.
8. My moves are played in the order that I type them, `rewind N` takes back just N beats, and a question or a mistake changes nothing.

## Other rules
- Cues are judged after both performers have moved on that beat. Standing on a mark early or late counts for nothing.
- Any moves that meet the cues win, whether or not they're the ones that the script came from.
- A line with an unknown word in it plays no moves at all. Moves typed past a missed cue or the curtain are dropped, and the game says how many.
- Moves may also be words (`up`, `down`, `left`, `right`, `pause`), in either case, with spaces or commas between them. An empty line shows the stage, and isn't a pause.
- Rewinding more beats than were played goes to the top of the scene. A scene that's been won can be rewound too.
- The number after `rewind` or `scene` has to be from 1 to 9223372036854775807. Any other is a mistake, and no scene follows that last one.
- No scene is locked, hints cost nothing, and nothing is saved. Leaving a scene forgets its moves.
- An improvised scene depends only on its number, and stays the same from one version to the next.
- The end of the input ends the game as `quit` does, with exit code 0. An unknown option or unreadable input gives 2, output that can't be written gives 101, and a closed pipe gives 141.
