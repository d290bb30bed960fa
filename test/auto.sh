#!/bin/sh
set -eu
# At every level and in both seats, a game with --auto on the built program, $PROGRAM, goes just as
# it does when all its picks and moves are typed.

sh "$(dirname "$0")/blind_input.sh" > moves

events() { grep -E '^(You|The computer) (takes? pot|paints?) |^  That strands |^Total ' "$1"; }
for level in apprentice journeyman ustad; do
  for seat in "" --second; do
    "$PROGRAM" --level "$level" --seed 0 $seat --auto < moves > auto
    grep -A1 -x 'You have no choice.' auto | grep -q '^You paint '
    sed -nE 's/^You take pot (.):.*/\1/p; s/^You paint the [a-z]+ ([^,:]+)[,:].*/\1/p' auto > choices
    "$PROGRAM" --level "$level" --seed 0 $seat < choices > typed
    events typed > expected
    events auto | diff expected - || { echo "$level $seat: --auto changed the game"; exit 1; }
  done
done
