# Notes

## Open questions
None.

## Rules that must always hold
1. Touching panels never share a color, and a panel and its mirror, once both are painted, always do.
2. A stranded panel is charged once, to the painter whose move removed its last option, and no other panel is charged. The computer counts that penalty before it chooses any move.
3. A stranded panel is never said to be reserved or to have claimed a color. So a move that opens a pair names its reservation unless it strands that mirror.
4. Finishing my rival's mirror pays more than any other way of painting that panel.
5. I paint only with paint that I drafted, and a refused move costs me nothing.
6. The game never gets stuck: it goes on until every panel is painted or stranded, and then it ends.
7. A hint is a legal move that no other outscores, penalties counted, and a review calls it good. With ten or fewer panels left, it never gives up a win or a draw that I could force.
8. After a take-back, paint, wages, reservations, stranded panels and their charges are exactly as they were on that turn, and nothing is picked or painted until I type a pick or a move.
9. Hints, reviews and whatever I took back leave no trace in play: the computer answers just as if I'd typed only the picks and moves that stand.
10. The program never picks or paints for me when I have a choice. A move that it makes for me is legal, and is paid and charged just as if I'd typed it.

## Other rules
- A deal may have too little paint to finish the truck, as truck 9's does. It isn't dealt again.
- A move that strands both panels of a pair is charged for each. Wages can go below zero.
- An empty line is `show`, and `?` is `help`, at every prompt.
- There's no hint in the draft or after the payslip.
- `review` lists only the moves that still stand. It works in the draft too, where it says that I haven't painted anything yet.
- The coach searches only for a hint or a review, and reviewing a whole game takes a few seconds at most.
- `retry` takes one number, written just as `review` writes it, so not `03` or `+3`.
- A take-back names only the pick or move that it goes back to, and shows the pots, or the truck and standings, as they stood on that turn. What the computer did before my first pick stays. A take-back can't be taken back.
- A turn that's played for me reads no line, and shows neither the pots or truck nor a prompt.
- On the payslip, each hint that named a move counts, even a repeat, and a turn that's played for me isn't one. Each `undo` or `retry` that went back counts as one take-back, however many turns went with it.
- After the payslip, any line but `review`, `undo`, `retry`, `help`, `show` or `quit` is told that the game is over.
- `quit`, or the end of input, exits with 0. Before the payslip, or after a take-back has reopened the game, that leaves it unfinished, with no result. A bad option exits with 2, input that can't be read with 1, and output that can't be written with 101, or 141 for a closed pipe.
