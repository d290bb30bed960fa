# Panels of the Truck

A coloring duel on a Karachi truck, played against the computer a line at a time in the terminal.

    .^.^.^.^.^.^.^.^.^.^.^.^.^.^.^.^.^.^.^   ^.^.^.^.^.^.^.^.^.^.^.^.^.^.^.^.^.^.^.
    \*o*o*o*o+------+------+-------------+   +-------------+------+------+o*o*o*o*/
     \*o*o*o*|N1 (@)|N2 /\/|N3 /\/\/\/\/\|   |/\/\/\/\/\ F3|\/\ F2|(@) F1|*o*o*o*/
      \*o*o*o|.a.b  |RED   |AMBER        |   |       $amber|   RED|  .a.b|o*o*o*/
       \*o*o*+------+------+------+------+   +------+------+------+------+*o*o*/
        \====|N4 /\/|N5      ,,   |N6 (@)|   |(@) F6|   ,,      F5|\/\ F4|====/
        /""""|GREEN | *\*\  ( o>  |r.gb  |   |  r.gb|  <o )  /*/* |=green|""""\
       /     +------+ *=\\\_/ )   +------+   +------+   ( \_///=* +------+     \
      /______|N7    |   *\___/    |N8 /\/|   |\/\ F8|    \___/*   |    F7|______\
     /     - | .\|/.|XXXXXXXXXXXXX|rag.  |   |  rag.|XXXXXXXXXXXXX|.\|/. | -     \
    (o       | -(@)-+-------------+------+   +------+-------------+-(@)- |       o)
    |#  <*>  |  \|/ |N9 /\/\/\/\/\/\/\/\/|   |\/\/\/\/\/\/\/\/\ F9| \|/  |  <*>  #|
    |#       |ra..  |$blue               |   |                BLUE|  ra..|       #|
    [========+------+--------------------+   +--------------------+------+========]
     !( O )!i!i!i!i!i!i!i!i!i!( O )( O )!i   i!( O )( O )!i!i!i!i!i!i!i!i!i!( O )!
       '-'     near side       '-'  '-'         '-'  '-'        far side     '-'

## Running it

    stet build
    tmp/main                                  # a random truck
    tmp/main --seed 8 --level ustad --second  # truck 8, and the best rival goes first
    tmp/main --auto                           # don't ask me when I have no choice

The levels are `apprentice`, `journeyman` (the default) and `ustad`. On a terminal the truck is in color, unless `NO_COLOR` is set.

## Playing

First you take turns picking eight pots, by their numbers. There are two each of red, amber, green and blue, with two to four coats in each. Then you take turns painting, a coat to a panel, by typing a move such as `N3 red` or `n3 r`. Whoever picked first paints first. You can also type `moves`, which lists what each move would earn, `show`, `help` or `quit`.

- Panels that share an edge must differ. Painting a panel reserves its mirror on the other side (N3 and F3) for the same color, which the mirror's neighbors then can't use either.
- A border pays Rs 100, a flower Rs 200 and a bird Rs 300. Finishing your rival's mirror pays double, so it's safer to start a pair in a color that they don't have.
- A panel with no possible color is stranded, and costs Rs 300 to whoever blocked its last color or used up the last coat that it needed.
- If you can paint, you must, so a rival who has only bad moves left is trapped. When no panel can be painted, the higher wages win.

On a panel, `.a.b` means that amber and blue are still possible, `RED` that it's painted and `XXX` that it's stranded. `=green` mirrors a panel of yours, and `$blue` one of the computer's.

## Coaching

- `hint` names the move that the ustad scores highest, whichever level you're playing.
- `undo` takes back your last pick or move, and all that the computer did since. Repeat it to go as far as your first pick.
- `review` numbers your moves, and says of each that it was good, or which move was better and by about how much. That's the gap between the ustad's scores for the two, on that move's own turn.
- `retry 3` goes back to just before your third move.

On a turn that begins with ten or fewer panels left, neither painted nor stranded, the ustad looks to the end of the game. A move's score is then the change in your lead from that turn to the payslip, penalties counted, if you both play your best. With eleven or more, it looks four moves past yours and guesses at the rest, so an earlier hint or review can be mistaken. The ustad looks further as a coach than as a rival: when it plays against you, it never looks more than four moves past its own.

The program waits after the payslip, so you can review the game and try again, or `quit`. Coaching costs no wages and doesn't change the computer's play, but the payslip counts your hints and take-backs.

## Turns with no choice

With `--auto`, the program says `You have no choice.` and plays your turn when only one pot is left, or you have only one legal move. It does so too when you have just two, which paint a panel and its mirror in the same color, and then it paints the near one. Two colors for one panel are a choice, and so are two panels that aren't mirrors.

The move is yours: you're paid for it, you're charged if it strands a panel, and `review` numbers it. `undo` goes back past such turns, to the last pick or move that you typed.

A take-back always stops on its turn and asks you, so you can `retry` a move that was made for you. The move that you then make counts as typed. Later turns with no choice are played for you as usual, and so is that one, if you go further back and reach it again.

## What's proved

Each proof is about one step of a game, such as making a move or working out a hint. That the program takes the right step at the right time is only tested. The proofs don't rule out a crash, and say nothing about what's read or printed.

- Panels that share an edge never share a color, and painted mirror panels always do. Only a shared edge counts as touching.
- A generated truck's panels never overlap, and include a bird, a flower and a border.
- The picks alternate, and no pot is taken twice. Each painter starts with no wages, and with just the paint in the pots that they picked.
- A panel is stranded exactly when it has no possible color. It's charged once, to the move that removed its last option.
- A move changes its painter's wages by the panel's rate, doubled for a rival's mirror, less Rs 300 for each panel that it strands. It leaves the rival's wages alone. No other way of painting a panel pays as much as finishing a rival's mirror.
- A move is refused only if it breaks a rule, and then nothing changes. Any other uses one of the painter's own coats. The reason for a refusal is true, though putting it into words is only tested.
- After a move, the turn goes to the rival if they can paint, and otherwise stays. While a panel can still be painted, the painter whose turn it is has a legal move. Each move leaves fewer such panels, and the painting is finished only when there are none.
- On its turn, the computer chooses a legal move with the highest score. Its search ends, and its shortcuts never change a score. A score is the change in its lead, after penalties, if both painters play their best for as many more moves as its level looks ahead. It includes a guess at the rest of the game: a third of the difference between the pay for the panels that each could then paint.
- In the draft, the computer picks a free pot. Which one is only tested.
- A hint is a legal move that no other outscores, by that same score. It looks four moves ahead while eleven or more panels are left, and otherwise to the end of the game. A tie goes to the first in the list of legal moves.
- With ten or fewer panels left, the coach's score for a move is exactly the most that you can then be sure to add to your lead by the payslip. So a hint never gives up a win, a draw or any lead that you could force.
- A review calls a move good exactly when no other outscores it by Rs 50 or more, so it always calls a hint good. Otherwise it names the hint, and the gap to the nearest Rs 100.
- `--auto` tells correctly whether you have a choice. When you don't, it takes the last pot or makes a legal move, the near one of a pair, without asking, unless a take-back has just stopped on that turn. Telling which turn that is, and that nothing is picked or painted for you on other turns, are only tested.
- Saving a turn of yours keeps the pots or the game just as they stood, with the computer's random numbers. Nothing that you type on your turn uses up one of those numbers.
- `undo` fetches the last saved turn that wasn't played for you, and `retry` the move with that number, just as it was saved. They drop that turn and the later ones, and keep the earlier ones. Starting play again from there is only tested.
- An `undo` or `retry` that goes back adds one to the count of take-backs, and never lowers the count of hints.

## What's only tested

- All that whole games print, at each level. That covers who picks first, who's asked on each turn, passing your options to the computer, how far each level looks and how often it rehearses, making the move that was chosen, and saying who's passed over.
- That whenever you have a choice, and always without `--auto`, you're asked, and the pick or move is the one that you typed.
- That each turn of yours is saved until you take it back, which hints count, and that the payslip's counts never go down.
- That after any take-back, nothing is picked or painted until you type a pick or a move, which then counts as typed.
- That after a take-back the game plays on just as a fresh one does, and shows the same, given only the picks and moves that stand, and that hints and reviews don't change it.
- That `--auto` is on for the whole game just when you give it, what its turns print, and that the game then goes and pays as it does when you type the same picks and moves.
- That hints and reviews are asked about the right turns, how moves are numbered, how long a review takes, and the prompt after the payslip.
- Each motif's rate, and whole games again, against a slow model of the rules.
- That the computer drafts the pot whose rehearsals went best, finds a trap and beats random play.
- That generating a truck finishes and fills each side, and dealing the pots.
- That no message or picture says that a stranded panel is reserved.
- Reading commands, the messages, the payslip's rows, the picture and its colors, and the exit codes.

## What's checked as it runs

A bug would stop the program if it previewed or reviewed an illegal move, gave a hint in a finished game, picked a pot that was taken, or started painting before the draft was over.
