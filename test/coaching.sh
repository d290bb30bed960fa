#!/bin/sh
set -eu
# Coaches whole games on the built program, $PROGRAM, where the ustad's search is quick enough.

sh "$(dirname "$0")/blind_input.sh" > moves

# A hint and a review before the first move, a review of the whole game and a take-back to the
# first pick leave no trace: the same input then plays the same game, twice.
choices() { grep -E '^(You|The computer) (takes? pot|paints?) ' "$1"; }
for level in apprentice journeyman ustad; do
  "$PROGRAM" --level "$level" --seed 8 < moves > plain
  {
    seq 1 8
    printf 'hint\nreview\n'
    cat moves
    printf 'review\nretry 1\nundo\nundo\nundo\nundo\n'
    cat moves
  } | "$PROGRAM" --level "$level" --seed 8 > coached
  { choices plain; choices plain; } > expected
  choices coached | diff expected - || { echo "$level: coaching changed the game"; exit 1; }
  [ "$(grep -c '^Move ' coached)" = "$(grep -c '^You paint ' plain)" ]
  grep -qx 'Hints: 1. Take-backs: 5.' coached
done

# On the last truck, following every hint beats the ustad, and a review calls each move good.
printf '%s\n' 'N5 amber' 'N1 amber' 'N4 red' 'N6 blue' 'F1 amber' 'N8 red' 'F5 amber' 'F2 blue' \
  'F7 red' > advice
{ printf '%s\n' 2 7 3 4; awk '{ print "hint"; print }' advice; printf 'review\nquit\n'; } |
  "$PROGRAM" --seed 4294967295 --level ustad --second > followed
{
  awk '{ print "The ustad would paint " $0 "." }' advice
  printf 'You win by Rs 100. Shabash!\nHints: 9. Take-backs: 0.\n'
  awk '{ print "Move " NR ", " $0 ": good." }' advice
} > expected
grep -E '^(The ustad|You win|Hints:|Move) ' followed | diff expected -

# Reviewing a whole game takes about a second. Ten of them get a minute, for a slow machine's sake.
{ cat moves; seq 1 10 | sed 's/.*/review/'; } > reviews
timeout 60 "$PROGRAM" --level apprentice --seed 0 < reviews > out || { echo "slow reviews"; exit 1; }
[ "$(grep -c '^Move 1, ' out)" = 10 ]
