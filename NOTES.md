# Notes

## Open questions
None.

## Rules that must always hold
1. Touching panels never share a color.
2. A panel and its mirror, once both are painted, always share a color.
3. A stranded panel is charged once, to the painter whose move removed its last option. No other panel is charged.
4. The computer counts that penalty before it chooses any move.
5. Finishing my rival's mirror pays more than any other way of painting that panel.
6. I paint only with paint that I drafted, and a refused move costs me nothing.
7. The game never gets stuck: it goes on until every panel is painted or stranded, and then it ends.
8. After a take-back, paint, wages, reservations, stranded panels and their charges are exactly as they were on that turn.
9. Hints, reviews and whatever I took back leave no trace in play: the computer answers just as if I'd typed only the picks and moves that stand.
10. A hint is a legal move that no other outscores, penalties counted, and a review calls it good.
11. The program never picks or paints for me when I have a choice.
12. A move that's made for me is legal, and is paid and charged just as if I'd typed it.
13. With ten or fewer panels left, a hint never gives up a win or a draw that I could force.
14. After any take-back, nothing is picked or painted until I type a pick or a move.
15. No message says that a stranded panel is reserved.

## Other rules
- A color that both painters have run out of is no option, so using its last coat can strand panels.
- A reserved panel restricts its neighbors before it's painted.
- Nobody passes by choice. A painter is passed over only when they have no legal move.
- A deal may have too little paint to finish the truck, as truck 9's does. It isn't dealt again.
- The first picker paints first. Painting second, they won 222 of 322 games between journeymen, which is less fair.
- Every truck has at least one bird, one flower and one border.
- A move that strands both panels of a pair is charged for each. Wages can go below zero.
- The apprentice, journeyman and ustad look 0, 2 and 4 moves past their own. The apprentice drafts the fullest pot, and the others rehearse 4 and 12 games with each pot.
- Equal wages are a draw.
- A line that isn't a legal pick or move gets a reason, and costs no turn. A stranded panel is never said to have claimed a color.
- A move that strands its own mirror names no reservation. One that strands only other panels still says what it reserves.
- An empty line is `show`, and `?` is `help`, at every prompt.
- Of equally good moves, a hint names the first that `moves` lists. There's no hint in the draft or after the payslip.
- With `--auto`, each turn on which I have no choice is played for me, even if it strands a panel, unless a take-back has just stopped on it. That's the last pot, my only legal move, or the near one of just two that paint a panel and its mirror in one color.
- Such a turn reads no line, and prints `You have no choice.` in place of the pots or truck and the prompt. `review` numbers the move, and it isn't a hint.
- `undo` goes back to the last pick or move that I typed and that stands, and names only that one. The turns played for me since then go with it, all as one take-back.
- A take-back shows the pots, or the truck and standings, as they stood on that turn. What the computer did before my first pick stays. A take-back can't be taken back.
- `review` numbers my painting moves that still stand from 1. It works in the draft too, where it says that I haven't painted anything yet.
- `retry` takes one number, written just as `review` writes it, so not `03` or `+3`. It goes back to just before that move, and names only that move.
- After the payslip the program waits for `review`, `undo`, `retry`, `help`, `show` or `quit`. Any other line is told that the game is over. A take-back reopens the game.
- If I've had a hint or a take-back, the payslip ends with a count of both. Each hint that named a move counts, even a repeat, and each `undo` or `retry` that went back counts as one. The counts never go down, and cost no wages.
- Coaching doesn't slow a game that doesn't use it, and reviewing a whole game takes a few seconds at most.
- `quit`, or the end of input, exits with 0. Before the payslip, or after a take-back has reopened the game, that leaves it unfinished, with no result. A bad option exits with 2, input that can't be read with 1, and output that can't be written with 101, or 141 for a closed pipe.
- The same seed, options and input repeat the same game.
