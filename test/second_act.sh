#!/bin/sh
# Plays the first 200 scenes of act 2, and its last, through the built program, $PROGRAM.
set -eu

play() { { echo 'act 2'; cat; } | "$PROGRAM" | sed -n '/^== Act 2/,$p'; }

# They're won by their own answers, and every line fits in 80 columns.
for scene in $(seq 200); do printf 'scene %s\nanswer\n' "$scene"; done | play > answers
awk '/first cast played/ { print "scene " ++scene; print $NF }' answers | play > out
test "$(grep -c '^Curtain!' out)" = 200
test -z "$(awk 'length > 80' answers out)"

# No two have the same stage, whatever their titles and beats.
awk -F'|' '/^==/ { stage = "" } /^\|/ { stage = stage $2 } /first cast/ { print stage }' answers > stages
test "$(sort -u stages | wc -l)" -eq 200

# They're as they were in the first version that had this act.
# Record a new sum only if it's the drawing or a written scene that you meant to change.
sum=$(grep -E '^(==|\+|\||lamp|Waiting|From the top)' answers | cksum)
test "$sum" = '1673918241 113905' || { echo "the scenes have changed: $sum"; exit 1; }

# The highest scene opens within a second of processor time, however busy the machine is.
printf 'scene 9223372036854775807\nnext\n' | (ulimit -t 1; play) > out
grep -q '^== Act 2, Scene 9223372036854775807:' out
grep -q 'very last scene' out
test -z "$(awk 'length > 80' out)"
