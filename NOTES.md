# Notes

## Open questions
- **Does running out of paint remove an option?** SPEC.md doesn't say. Here it does: a color is possible only while either painter has a coat of it, so using the last coat can strand panels. That causes over 90% of strandings between two journeymen, so without it the penalty would be rare.
- **Does a reserved panel restrict its neighbors before it's painted?** Here it does, since otherwise a reservation could be painted over from next door.
- **May a painter pass?** Here only when they have no legal move. With free passes, no trap could be sprung.
- **Should there always be enough paint to finish the truck?** Here about 1 deal in 80 has too little for nine pairs, so somebody is charged however well both play. Truck 9 is one. Such pots could be dealt again, which would change those seeds' games.
- **Should going first be as good as going second?** Here it's a little worse, and it's the player's seat by default: between two journeymen, the first won 151 games of 400 and lost 226. The first picker could paint second instead.

## Rules that must always hold
1. Touching panels never share a color.
2. A panel and its mirror, once both are painted, always share a color.
3. A stranded panel is charged once, to the painter whose move removed its last option. No other panel is charged.
4. The computer counts that penalty before it chooses any move.
5. Finishing my rival's mirror pays more than any other way of painting that panel.
6. I paint only with paint that I drafted, and a refused move costs me nothing.
7. The game never gets stuck: it goes on until every panel is painted or stranded, and then it ends.

## Other rules
- Every truck has at least one bird, one flower and one border.
- A move that strands both panels of a pair is charged for each. Wages can go below zero.
- The apprentice, journeyman and ustad look 0, 2 and 4 moves past their own. The apprentice drafts the fullest pot, and the others rehearse 4 and 12 games with each pot.
- Equal wages are a draw.
- A line that isn't a legal pick or move gets a reason, and costs no turn. A stranded panel is never said to be reserved or to have claimed a color.
- An empty line is `show`.
- `quit`, or the end of input, stops the game with no result and exit code 0. A bad option exits with 2, input that can't be read with 1, and output that can't be written with 101, or 141 for a closed pipe.
- The same seed, options and input repeat the same game.
