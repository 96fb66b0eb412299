#!/bin/sh
# Plays each act's first 200 scenes, and its last, through the built program, $PROGRAM.
set -eu

# Types the input in act $1, and prints what follows the game's own opening.
play() { { echo "act $1"; cat; } | "$PROGRAM" | sed '1,/^Your move/d'; }

check_act() {
  act=$1 heading=$2 recorded_sum=$3

  # The scenes are won by their own answers, and every line fits in 80 columns.
  for scene in $(seq 200); do printf 'scene %s\nanswer\n' "$scene"; done | play "$act" > answers
  awk '/first cast played/ { print "scene " ++scene; print $NF }' answers | play "$act" > out
  test "$(grep -c '^Curtain!' out)" = 200
  test -z "$(awk 'length > 80' answers out)"

  # No two have the same stage, whatever their titles and beats.
  awk -F'|' '/^==/ { stage = "" } /^\|/ { stage = stage $2 } /first cast/ { print stage }' answers > stages
  test "$(sort -u stages | wc -l)" -eq 200

  # They have the titles, stages, cues, lamps, delays and answers of the act's first version.
  sum=$(grep -E '^(==|\+|\||lamp|Waiting|From the top)' answers | cksum)
  test "$sum" = "$recorded_sum" || { echo "act $act's scenes have changed: $sum"; exit 1; }

  # The highest scene opens within a second of processor time, however busy the machine is.
  printf 'scene 9223372036854775807\nnext\n' | (ulimit -t 1; play "$act") > out
  grep -q "^== $heading 9223372036854775807:" out
  grep -q 'very last scene' out
  test -z "$(awk 'length > 80' out)"
}

# Record a new sum only if it's the drawing or a written scene that you meant to change.
check_act 1 'Scene' '3442252629 97389'
check_act 2 'Act 2, Scene' '1673918241 113905'

# Hundreds of nexts in a row, which a generated session is too short for, lead to the right scene.
{ yes next | head -299; echo answer; } | play 1 | sed -n '/^== Scene 300:/,$p' > walked
printf 'scene 300\nanswer\n' | play 1 | sed -n '/^== Scene 300:/,$p' > chosen
test -s walked
cmp walked chosen
