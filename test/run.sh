#!/bin/sh
set -eu
# Plays whole games against the built program, $PROGRAM, at every level.

sh "$(dirname "$0")/blind_input.sh" > moves

for level in apprentice journeyman ustad; do
  for seed in 0 8 4294967295; do
    "$PROGRAM" --level "$level" --seed "$seed" < moves > out
    grep -q '^Total ' out || { echo "$level, truck $seed: the game didn't end"; exit 1; }
    if grep '.\{81\}' out; then echo "a line is wider than 80 columns"; exit 1; fi
  done
done

# A 20 MB line is just another mistake.
{ head -c 20000000 /dev/zero; echo; cat moves; } | "$PROGRAM" --seed 1 > out
grep -q "That isn't a pot's number" out
grep -q '^Total ' out

# A folder can be opened as the input, but can't be read.
code=0
"$PROGRAM" --seed 1 < . > out 2> errors || code=$?
[ "$code" = 1 ] || { echo "unreadable input exited with $code, and not 1"; exit 1; }
grep -q '^panels: .*standard input' errors
if grep 'Khuda hafiz' out; then echo "unreadable input was taken for quitting"; exit 1; fi
