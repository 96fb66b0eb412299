#!/bin/sh
# Plays the built program, $PROGRAM, through pipes.
set -eu

# Each reply has to arrive before the next line is typed.
mkfifo typed shown
timeout 30 "$PROGRAM" < typed > shown &
exec 3> typed 4< shown

wait_for() {
  while read -r line <&4; do
    case $line in *"$1"*) return ;; esac
  done
  echo "the game never said: $1"
  exit 1
}

wait_for 'Your move for beat 1?'
echo rr >&3
wait_for 'late): right, right'
echo rull >&3
wait_for 'Curtain!'
echo quit >&3
wait_for 'Exeunt.'
wait $!

# The first 200 scenes are won by their own answers.
for scene in $(seq 200); do printf 'scene %s\nanswer\n' "$scene"; done | "$PROGRAM" > answers
awk '/first cast played/ { print "scene " ++scene; print $NF }' answers | "$PROGRAM" > out
test "$(grep -c '^Curtain!' out)" = 200

# They have the titles, stages, cues, delays and answers that they had in the first version.
# Record a new sum only if it's the drawing or a written scene that you meant to change.
sum=$(grep -E '^(==|\+|\||Waiting|From the top)' answers | cksum)
test "$sum" = '3442252629 97389' || { echo "the scenes have changed: $sum"; exit 1; }

# Hundreds of nexts in a row, which a generated session is too short for, lead to the right scene.
{ yes next | head -299; echo answer; } | "$PROGRAM" | sed -n '/^== Scene 300:/,$p' > walked
printf 'scene 300\nanswer\n' | "$PROGRAM" | sed -n '/^== Scene 300:/,$p' > chosen
test -s walked
cmp walked chosen

# Neither bytes that aren't text nor ten million moves on a line upset it.
long_line() { head -c 10000000 /dev/zero | tr '\0' r; echo; }
{ printf '\377\000\n'; long_line; long_line; } | "$PROGRAM" > out
grep -q "That's not in the script" out
grep -q 'Left unplayed: 9,999,994 moves' out
grep -q 'Left unplayed: 10,000,000 moves' out

# Input that can't be read, such as a folder, is reported with exit code 2.
code=0
"$PROGRAM" < . > out 2> errors || code=$?
test "$code" = 2
grep -q '^shadow: ' errors

# Output that can't be written isn't passed off as a success.
code=0
"$PROGRAM" < /dev/null > /dev/full 2> errors || code=$?
test "$code" = 101
grep -q 'standard output' errors
