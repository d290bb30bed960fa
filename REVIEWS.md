# Reviews

## 2027-01-08, at fa8376f: no bug found

### What I tried
- 720 sessions on the built program, against a separate model of the rules that reads the truck off the picture. They covered every level and both seats, with and without `--auto`, and mixed random or costly play with refused moves, `moves`, `hint`, `review`, `undo` and `retry`, also after the payslip. Pay, strandings, passes, reasons for refusals, panel labels, standings and payslips all agreed, including draws and wages below zero.
- In those, `--auto` played just the turns with no choice: over 1,000 moves, 17 of which stranded a panel. Each session ended as a fresh game does, given only the picks and moves that stood.
- About 8,800 of the computer's moves, 230 hints and 330 reviewed moves, against a search that tries every move. Apart from the apprentice's moves, these were late in a game.
- The 15 given cases, which match byte for byte.
- Bad options and seeds out of range, a byte order mark, CRLF, invalid UTF-8, NUL, huge `retry` numbers, a 20 MB line, 20,000 take-backs, and the program's own output as input. Closed or unreadable input, a full disk, a closed pipe, and a terminal with and without color. There was no panic, and the exit codes were as NOTES.md says.
- Speed: the slowest reply took 2.4 seconds, with every core busy.

### For the owner to decide
- With `--auto`, retrying a move that was made for you changes nothing, but counts as a take-back. Run `{ sh test/blind_input.sh; echo retry 10; } | tmp/main --seed 0 --auto`. It takes back F9 red, paints it again, and adds `Take-backs: 1.` to the same payslip. This is the second open question in NOTES.md.
- A take-back can't be taken back. After a finished game, `retry 1` typed for `retry 10` drops every move, and `undo` then goes further back, into the draft. That's as the coaching ticket asks, and typing the moves again restores the game.

I also tried truck 9, whose paint can't finish it. So it is with 50 of the first 5,000 seeds, and you've already settled that such a deal stands.

### What's called proved
The claims about the rules, the search and the coach say what README.md says. Those about your turns say less than it did. In a scratch copy I made the program pick and paint for a player who had a choice, swapped the seats, and wiped the record and its counts after each take-back. All 15 claims in src/main.stet were still proved. The committed program does none of that, so only README.md's words need to change.
