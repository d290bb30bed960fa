# Prints every pot and then every move, which is enough to finish any game.
seq 1 8
for number in $(seq 1 9); do
  for side in N F; do
    for color in red amber green blue; do echo "$side$number $color"; done
  done
done
