#!/bin/sh
# Checks how the built program, $PROGRAM, reads and writes, and its exit codes.
set -eu

# Each reply has to arrive before the next line is typed.
mkfifo typed shown
timeout 30 "$PROGRAM" < typed > shown &
exec 3> typed 4< shown

wait_for() {
  while read -r line <&4; do
    case $line in *"$1"*) return ;; esac
  done
  echo "the game never said: $1"
  exit 1
}

wait_for 'Your move for beat 1?'
echo rr >&3
wait_for 'late): right, right'
echo rull >&3
wait_for 'Curtain!'
echo quit >&3
wait_for 'Exeunt.'
wait $!

# Neither bytes that aren't text nor ten million moves on a line upset it.
long_line() { head -c 10000000 /dev/zero | tr '\0' r; echo; }
{ printf '\377\000\n'; long_line; long_line; } | "$PROGRAM" > out
grep -q "That's not in the script" out
grep -q 'Left unplayed: 9,999,994 moves' out
grep -q 'Left unplayed: 10,000,000 moves' out

# Input that can't be read, such as a folder, is reported with exit code 2.
code=0
"$PROGRAM" < . > out 2> errors || code=$?
test "$code" = 2
grep -q '^shadow: ' errors

# Output that can't be written isn't passed off as a success.
code=0
"$PROGRAM" < /dev/null > /dev/full 2> errors || code=$?
test "$code" = 101
grep -q 'standard output' errors

# A reader that goes away ends the game.
yes look | { "$PROGRAM" || echo $? > code; } | head -1 > out
test "$(cat code)" = 141
