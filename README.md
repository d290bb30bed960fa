# Panels of the Truck

Panels of the Truck is a coloring game that you play against the computer, a line at a time, in a terminal. You're rival painters in a Karachi workshop, decorating the same truck with birds, flowers and borders. You share out the pots of paint, and then take turns painting its panels. Whoever earns the higher wages wins.

## Starting a game

Build the program with `stet build`, and then run `tmp/main`. It takes these options:

- `--seed 55` plays truck 55 and its pots. Without a seed you get a random truck, whose number is printed. The same seed, options and input always repeat the same game.
- `--level` chooses your rival, who is an `apprentice`, a `journeyman` (the default) or an `ustad`. Ustad is Urdu for a master of a craft.
- `--second` lets the computer pick and paint first.
- `--auto` plays your turn for you whenever you have no choice.

On a terminal the truck is in color, unless `NO_COLOR` is set.

## A first game

    stet build
    tmp/main --seed 55 --level apprentice

The program prints its title, the rules and the bare truck, and then the draft begins, in which you take turns picking pots. Below, `>` marks each line that you type. Don't type the `>` itself.

    [1] red x4          [3] amber x2        [5] green x4        [7] blue x3
    [2] red x2          [4] amber x2        [6] green x3        [8] blue x3
    Pick a pot by its number. Each coat paints one panel.
    > 1
    You take pot 1: 4 coats of red.
    The computer takes pot 5: 4 coats of green.

    (your red x4)       [3] amber x2        (rival's green x4)  [7] blue x3
    [2] red x2          [4] amber x2        [6] green x3        [8] blue x3
    Pick a pot by its number. Each coat paints one panel.
    > 3
    You take pot 3: 2 coats of amber.
    The computer takes pot 6: 3 coats of green.

    (your red x4)       (your amber x2)     (rival's green x4)  [7] blue x3
    [2] red x2          [4] amber x2        (rival's green x3)  [8] blue x3
    Pick a pot by its number. Each coat paints one panel.
    > 7
    You take pot 7: 3 coats of blue.
    The computer takes pot 8: 3 coats of blue.

    (your red x4)       (your amber x2)     (rival's green x4)  (your blue x3)
    [2] red x2          [4] amber x2        (rival's green x3)  (rival's blue x3)
    Pick a pot by its number. Each coat paints one panel.
    > 2
    You take pot 2: 2 coats of red.
    The computer takes pot 4: 2 coats of amber.

The program now draws the truck, and shows each painter's wages and paint. You paint a panel by typing its name and a color.

    Your move? Type a panel and a color, or moves, help or quit.
    > N1 red
    You paint the border N1 red, reserving F1: Rs 100.
    The computer paints the bird F3 green, reserving N3: Rs 300.

    .^.^.^.^.^.^.^.^.^.^.^.^.^.^.^.^.^.^.^   ^.^.^.^.^.^.^.^.^.^.^.^.^.^.^.^.^.^.^.
    \*o*o*o*o+------+------+-------------+   +-------------+------+------+o*o*o*o*/
     \*o*o*o*|N1 /\/|N2 /\/|N3      ,,   |   |   ,,      F3|\/\ F2|\/\ F1|*o*o*o*/
      \*o*o*o|RED   |.a.b  | *\*\  ( o>  |   |  <o )  /*/* |  .a.b|  =red|o*o*o*/
       \*o*o*+------+------+ *=\\\_/ )   |   |   ( \_///=* +------+------+*o*o*/
        \====|N4 (@)|N5    |   *\___/    |   |    \___/*   |    F5|(@) F4|====/
        /""""|.agb  | .\|/.|$green ^^    |   |    ^^  GREEN|.\|/. |  .agb|""""\
       /     +------+ -(@)-+------+------+   +------+------+-(@)- +------+     \
      /______|N6 (@)|  \|/ |N7 (@)|N8    |   |    F8|(@) F7| \|/  |(@) F6|______\
     /     - |ragb  |ra.b  |ra.b  | .\|/.|   |.\|/. |  ra.b|  ra.b|  ragb| -     \
    (o       +------+------+------+ -(@)-|   |-(@)- +------+------+------+       o)
    |#  <*>  |N9 /\/\/\/\/\/\/\/\/|  \|/ |   | \|/  |\/\/\/\/\/\/\/\/\ F9|  <*>  #|
    |#       |ragb                |ra.b  |   |  ra.b|                ragb|       #|
    [========+--------------------+------+   +------+--------------------+========]
     !( O )!i!i!i!i!i!i!i!i!i!( O )( O )!i   i!( O )( O )!i!i!i!i!i!i!i!i!i!( O )!
       '-'     near side       '-'  '-'         '-'  '-'        far side     '-'
    You      Rs 100     red x5, amber x2, blue x3
    Computer Rs 300     amber x2, green x6, blue x3
    Your move? Type a panel and a color, or moves, help or quit.
    > quit
    You leave the truck unfinished. Khuda hafiz!

You earned Rs 100 for the border N1. Its mirror, F1, now has to be red too, and the panels that touch either of them can't be. To finish the game, go on painting in place of typing `quit`.

## The rules

There are eight pots, two each of red, amber, green and blue, with two to four coats in each. One coat paints one panel, and you can use only the paint that you picked. Whoever picked first paints first.

- Panels that share an edge must differ in color.
- Each panel on the near side has a mirror on the far side, as N3 has F3. Painting one reserves the other for the same color, which that panel's neighbors then can't use either.
- A border pays Rs 100, a flower Rs 200 and a bird Rs 300. Finishing your rival's mirror pays double, so it's safer to start a pair in a color that they don't have.
- A panel with no possible color is stranded. That costs Rs 300 to whoever blocked its last color, or used up the last coat of it that either painter had.
- If you can paint, you must, so a rival who has only bad moves left is trapped. A painter who has no legal move is passed over.
- When no panel can be painted, the program prints a payslip. The higher wages win, and equal wages are a draw.

On a panel, `.a.b` means that amber and blue are still possible, `RED` that it's painted and `XXX` that it's stranded. `=red` marks the mirror of a panel of yours, and `$green` the mirror of one of the computer's.

You can shorten a move such as `N3 red` to `n3 r`. You can also type `moves` to list what each move would earn, `show` to see the truck again, `help` for the rules, or `quit`. A line that isn't a legal pick or move gets a reason, and costs no turn.

## Your rival

The stronger levels look further ahead before they paint. They also rehearse before they pick a pot, which means playing a few quick games against themselves with each free pot, to see which one turns out best.

| Level | Moves that it looks past its own | Games that it rehearses with each pot |
|-|-|-|
| `apprentice` | 0 | 0, so it takes the fullest pot |
| `journeyman` | 2 | 4 |
| `ustad` | 4 | 12 |

## Coaching

The ustad is also your coach, whichever level you're playing.

- `hint` names the move that the coach scores highest. Of equally good moves, it names the first that `moves` lists.
- `review` numbers your moves from 1, and says of each that it was good, or which move was better and by about how much. That's the gap between the coach's scores for the two, on that move's own turn.
- `undo` takes back the last pick or move that you typed, and all that has happened since. You can repeat it as far as your first pick.
- `retry 3` goes back to just before your third move.

On a turn that begins with ten or fewer panels left, neither painted nor stranded, the coach looks to the end of the game. A move's score is then the change in your lead from that turn to the payslip, penalties counted, if you both play your best. With eleven or more, it looks four moves past yours and guesses at the rest, so an earlier hint or review can be mistaken. When the ustad plays against you, it never looks more than four moves past its own.

The program waits after the payslip, so you can review the game, take a turn back to reopen it, or `quit`. Coaching costs no wages and doesn't change the computer's play, but if you've had any hints or take-backs, the payslip counts both.

## Turns with no choice

With `--auto`, the program says `You have no choice.` and plays your turn when only one pot is left, or you have only one legal move. It does so too when you have just two, which paint a panel and its mirror in the same color, and then it paints the near one. Two colors for one panel are a choice, and so are two panels that aren't mirrors.

The move is yours, so you're paid for it, you're charged if it strands a panel, and `review` numbers it. `undo` goes back past such turns, to the last pick or move that you typed.

A take-back always stops on its turn and asks you, so you can `retry` a move that was made for you. The move that you then make counts as typed. Later turns with no choice are played for you as usual, and so is that one, if you go further back and reach it again.

## What's proved, and what's only tested

A proof covers every case, and a test covers only those that it tries. Each proof here is about one step of a game, such as making a move or working out a hint. That the program takes the right step at the right time is only tested. The proofs don't rule out a crash, and say nothing about what's read or printed.

### The truck and the draft

It's proved that a generated truck's panels never overlap, and include a bird, a flower and a border. It's also proved that the picks alternate, that no pot is taken twice, and that each painter starts with no wages and just the paint that they picked.

It's only tested that generating a truck finishes and fills each side, that the pots are dealt as the rules say, and that the right painter picks first.

### Legal moves and whose turn it is

These are proved:

- Panels that share an edge never share a color, and painted mirror panels always do. Only a shared edge counts as touching.
- A move is refused only if it breaks a rule. Nothing then changes, and the reason that's found is true. Any other move uses one of the painter's own coats.
- After a move, the turn goes to the rival if they can paint, and otherwise stays.
- While a panel can still be painted, the painter whose turn it is has a legal move. Each move leaves fewer such panels, and the painting is finished only when there are none.

It's only tested that the right painter is asked on each turn, and that the move that's made is the one that was chosen. Whole games are also tested against a slow model of the rules.

### Wages and stranded panels

These are proved:

- A panel is stranded exactly when it has no possible color. It's charged once, to the move that removed its last option.
- A move changes its painter's wages by the panel's rate, doubled for a rival's mirror, less Rs 300 for each panel that it strands. It leaves the rival's wages alone.
- No other way of painting a panel pays as much as finishing a rival's mirror.

The rates for a border, a flower and a bird are only tested, and so are the payslip's rows.

### The computer's play

It's proved that the computer picks a free pot, and chooses a legal move with the highest score. Its search ends, and its shortcuts never change a score. A score is the change in its lead, after penalties, if both painters play their best for as many more moves as its level looks ahead. It includes a guess at the rest of the game, which is a third of the difference between the pay for the panels that each could then paint.

It's only tested that you get the level that you asked for, how far each level looks and how often it rehearses. It's also only tested that the computer takes the pot whose rehearsals went best, finds a trap and beats random play.

### Hints and reviews

These are proved:

- A hint is a legal move that no other outscores, by the same kind of score as the computer's. It looks four moves ahead while eleven or more panels are left, and otherwise to the end of the game. A tie goes to the first in the list of legal moves.
- With ten or fewer panels left, the coach's score for a move is exactly the most that you can then be sure to add to your lead by the payslip. So a hint never gives up a win, a draw or any lead that you could force.
- A review calls a move good exactly when no other outscores it by Rs 50 or more, so it always calls a hint good. Otherwise it names the hint, and the gap to the nearest Rs 100.

It's only tested that the coach is asked about the right turns, and that asking doesn't change the game. So are the numbers that a review gives your moves, how long it takes, and which hints are counted.

### Taking turns back

These are proved:

- Saving a turn of yours keeps the pots or the game just as they stood, with the computer's random numbers. Nothing that you type on your turn uses up one of those numbers.
- `undo` fetches the last saved turn that wasn't played for you, and `retry` the saved move with that number, just as it was saved. They drop that turn and the later ones, and keep the earlier ones.
- An `undo` or `retry` that goes back adds one to the count of take-backs, and leaves the count of hints alone.

Starting play again from the fetched turn is only tested. The tests check that nothing is picked or painted until you type a pick or a move, and that the game then goes and looks just as a fresh one does, given only the picks and moves that stand. It's also only tested that each turn stays saved until you take it back, and that the payslip's counts never go down.

### Playing with `--auto`

It's proved that the program tells correctly whether you have a choice. When you don't, `--auto` takes the last pot or makes a legal move, the near one of a pair, without asking, unless a take-back has just stopped on that turn. Recognizing that turn is only tested.

It's only tested that on every other turn you're asked, and the pick or move is the one that you typed. It's also only tested that `--auto` is on for the whole game just when you give it, and that the game then goes and pays as it does when you type the same picks and moves.

### What you type and see

All of this is only tested: reading commands and options, the prompts and messages, the picture and its colors, and the exit codes. The tests compare all that whole games print, at each level and with `--auto`, and check that no message or picture says that a stranded panel is reserved.

### Checked as it runs

A bug would stop the program if it previewed or reviewed an illegal move, gave a hint in a finished game, picked a pot that was taken, or started painting before the draft was over.

## Changing the program

Start with src/main.stet, which runs the turns. The comment at the top of each module says what it's for, and the one in src/main.tests says where to find each feature's tests. NOTES.md has the rules that must always hold. To check a change, run `stet prove --thorough` and then `stet test --thorough --scripts`.
