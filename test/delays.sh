#!/bin/sh
# Tries every delay in each act's first 200 scenes, and its last, through the built program, $PROGRAM.
set -eu

scenes="$(seq 200) 9223372036854775807"

for act in 1 2; do
  # Make a line for each try: the scene, the delay, the scene's own, and the answer or "refused".
  # The list of scenes marks where one scene's tries begin.
  {
    echo "act $act"
    for scene in $scenes; do
      printf 'scene %s\nscenes\n' "$scene"
      printf 'delay %s\nanswer\n' 1 2 3 4 5 6
    done
  } | "$PROGRAM" > shown
  awk '
    /^==/ { scene = $0; sub(/:.*/, "", scene); sub(/.* /, "", scene) }
    /^Waiting/ { late = substr($5, 2) }
    /^Any higher/ { own = late; delay = 0 }
    /^That delay/ { refused = 1 }
    /first cast/ {
      if (++delay != late && !refused) exit 1
      print scene, delay, own, (refused ? "refused" : $NF)
      refused = 0
    }
  ' shown > tries
  test "$(wc -l < tries)" -eq 1206

  # Only act 2 refuses any, from its third scene on, and only if it's longer than the scene's own.
  test -z "$(awk -v act=$act '$4 == "refused" && (act == 1 || $1 < 3 || $2 <= $3)' tries)"

  # The rest are won by their answers, and fit in 80 columns even with the longest waiting line.
  grep -v refused tries > taken
  {
    echo "act $act"
    awk '
      $1 != scene { scene = $1; print "scene " scene }
      { print "delay " $2; print "rrrrrr"; print "restart"; print $4 }
    ' taken
  } | "$PROGRAM" > out
  test "$(grep -c '^Curtain!' out)" -eq "$(wc -l < taken)"
  test -z "$(awk 'length > 80' shown out)"
done
