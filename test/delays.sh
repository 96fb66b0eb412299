#!/bin/sh
# Tries every delay in each act's first 200 scenes, and its last, through the built program, $PROGRAM.
set -eu

scenes="$(seq 200) 9223372036854775807"
delays="1 2 3 4 5 6"
try_count=$(($(echo $scenes | wc -w) * $(echo $delays | wc -w)))

for act in 1 2; do
  # Make a line for each try: the scene, the delay and the answer. Stop if a delay isn't taken.
  # The list of scenes marks where one scene's tries begin.
  {
    echo "act $act"
    for scene in $scenes; do
      printf 'scene %s\nscenes\n' "$scene"
      printf 'delay %s\nanswer\n' $delays
    done
  } | "$PROGRAM" > shown
  awk '
    /^==/ { scene = $0; sub(/:.*/, "", scene); sub(/.* /, "", scene) }
    /^Waiting/ { late = substr($5, 2) }
    /^Any higher/ { delay = 0 }
    /first cast/ {
      if (++delay != late) exit 1
      print scene, delay, $NF
    }
  ' shown > tries
  test "$(wc -l < tries)" -eq "$try_count"

  # All are won by their answers, and fit in 80 columns even with the longest waiting line.
  {
    echo "act $act"
    awk '
      $1 != scene { scene = $1; print "scene " scene }
      { print "delay " $2; print "rrrrrr"; print "restart"; print $3 }
    ' tries
  } | "$PROGRAM" > out
  test "$(grep -c '^Curtain!' out)" -eq "$try_count"
  test -z "$(awk 'length > 80' shown out)"
done
