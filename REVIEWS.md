# Reviews

## 2027-01-08, at fa8376f: no bug found

### What I tried
- 720 sessions on the built program, against a separate model of the rules that reads the truck off the picture. They covered every level and both seats, with and without `--auto`, and mixed random or costly play with refused moves, `moves`, `hint`, `review`, `undo` and `retry`, also after the payslip. Pay, strandings, passes, reasons for refusals, panel labels, standings and payslips all agreed, including draws and wages below zero.
- In those, `--auto` played just the turns with no choice: over 1,000 moves, 17 of which stranded a panel. Each session ended as a fresh game does, given only the picks and moves that stood.
- About 8,800 of the computer's moves, 230 hints and 330 reviewed moves, against a search that tries every move. Apart from the apprentice's moves, these were late in a game.
- The 15 given cases, which match byte for byte.
- Bad options and seeds out of range, a byte order mark, CRLF, invalid UTF-8, NUL, huge `retry` numbers, a 20 MB line, 20,000 take-backs, and the program's own output as input. Closed or unreadable input, a full disk, a closed pipe, and a terminal with and without color. There was no panic, and the exit codes were as NOTES.md says.
- Speed: the slowest reply took 2.4 seconds, with every core busy.

### For the owner to decide
- With `--auto`, retrying a move that was made for you changes nothing, but counts as a take-back. Run `{ sh test/blind_input.sh; echo retry 10; } | tmp/main --seed 0 --auto`. It takes back F9 red, paints it again, and adds `Take-backs: 1.` to the same payslip. This is the second open question in NOTES.md.
- A take-back can't be taken back. After a finished game, `retry 1` typed for `retry 10` drops every move, and `undo` then goes further back, into the draft. That's as the coaching ticket asks, and typing the moves again restores the game.

I also tried truck 9, whose paint can't finish it. So it is with 50 of the first 5,000 seeds, and you've already settled that such a deal stands.

### What's called proved
The claims about the rules, the search and the coach say what README.md says. Those about your turns say less than it did. In a scratch copy I made the program pick and paint for a player who had a choice, swapped the seats, and wiped the record and its counts after each take-back. All 15 claims in src/main.stet were still proved. The committed program does none of that, so only README.md's words need to change.

## 2027-01-08, at e4b7689: no bug found

### What I tried
I looked where the review above didn't, always on the built program.

- The opening and middle game. In 48 whole games, at every level and in both seats, all 394 of the computer's moves, 423 hints and 423 reviewed moves agreed with a separate search written from README.md's rules.
- Whether the levels and hints are any good, over 60 games at each level, drafting the fullest pot. Taking the best pay won 16 against the apprentice, 2 against the journeyman and none against the ustad. Following every hint won 48, 37 and 21. In all of those, the moves were legal, the payslip's totals were right, and no line passed 80 columns.
- The unpainted pictures of 20,000 seeds, which gave 16,071 different trucks. Each panel is named once and walled in, the panels fill the side, and the far side has the same shapes and motifs in reverse.
- A live terminal: Ctrl-D on an empty or half-typed line, Ctrl-C, backspace, an arrow key, stopping and continuing, resizing, hanging up, non-blocking input and 300 pasted lines.
- Color, in 12 whole games. Each color's name is drawn in that color, none leaks past its line, and the text is the same as in a pipe, apart from trailing spaces. `TERM=dumb` and `NO_COLOR=1` turn it off.
- 24 lines that resemble a pick or a command, such as `[1]`, `N2 $red`, `N2 black` and `undo 2`. Each was refused, and cost no turn. Also repeated, shortened and oddly written options, and replaying 10 random trucks from their printed numbers.

### For the owner to decide
- A hint can throw away a won game, even near the end, because it looks only four moves past its own. Play `--seed 112 --level ustad` with 1, 3, 7, 2, N2 red, N7 red, F2 red and N1 amber. The hint is N5 amber, after which you lose by Rs 300 at best. N6 amber, N8 amber, F5 blue, F8 amber and F7 red win by Rs 900. I searched 875 turns with ten or fewer unpainted panels to the end, and on 11 the hint turned a sure win into a loss against best play. That's the score that the coaching ticket asks for, so it isn't a bug. Should the coach look to the end when so few panels are left?
- A move can be said to reserve the panel that it strands. Play `--seed 13 --level apprentice --second --auto` with 7, 4, 8, F7 amber, N6 blue, F6 blue, N7 amber, F8 amber, N8 amber, F2 blue and N2 blue. It prints `You paint the border N4 amber, reserving F4: Rs 100.` and then `That strands F4!` One of your given cases has just those lines, so I took them as wanted. NOTES.md's "A stranded panel is never said to be reserved" holds for refusals and the picture, but not for this line.

As the issue asked, I didn't check again what README.md calls proved.
