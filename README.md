# Panels of the Truck

A coloring duel on a Karachi truck, played against the computer a line at a time in the terminal.

    .^.^.^.^.^.^.^.^.^.^.^.^.^.^.^.^.^.^.^   ^.^.^.^.^.^.^.^.^.^.^.^.^.^.^.^.^.^.^.
    \*o*o*o*o+------+------+-------------+   +-------------+------+------+o*o*o*o*/
     \*o*o*o*|N1 (@)|N2 /\/|N3 /\/\/\/\/\|   |/\/\/\/\/\ F3|\/\ F2|(@) F1|*o*o*o*/
      \*o*o*o|.a.b  |RED   |AMBER        |   |       $amber|   RED|  .a.b|o*o*o*/
       \*o*o*+------+------+------+------+   +------+------+------+------+*o*o*/
        \====|N4 /\/|N5      ,,   |N6 (@)|   |(@) F6|   ,,      F5|\/\ F4|====/
        /""""|GREEN | *\*\  ( o>  |r.gb  |   |  r.gb|  <o )  /*/* |=green|""""\
       /     +------+ *=\\\_/ )   +------+   +------+   ( \_///=* +------+     \
      /______|N7    |   *\___/    |N8 /\/|   |\/\ F8|    \___/*   |    F7|______\
     /     - | .\|/.|XXXXXXXXXXXXX|rag.  |   |  rag.|XXXXXXXXXXXXX|.\|/. | -     \
    (o       | -(@)-+-------------+------+   +------+-------------+-(@)- |       o)
    |#  <*>  |  \|/ |N9 /\/\/\/\/\/\/\/\/|   |\/\/\/\/\/\/\/\/\ F9| \|/  |  <*>  #|
    |#       |ra..  |$blue               |   |                BLUE|  ra..|       #|
    [========+------+--------------------+   +--------------------+------+========]
     !( O )!i!i!i!i!i!i!i!i!i!( O )( O )!i   i!( O )( O )!i!i!i!i!i!i!i!i!i!( O )!
       '-'     near side       '-'  '-'         '-'  '-'        far side     '-'

## Running it

    stet build
    tmp/main                                  # a random truck
    tmp/main --seed 8 --level ustad --second  # truck 8, and the best rival goes first

The levels are `apprentice`, `journeyman` (the default) and `ustad`. On a terminal the truck is in color, unless `NO_COLOR` is set.

## Playing

First you take turns picking eight pots, by their numbers. There are two each of red, amber, green and blue, with two to four coats in each. Then you take turns painting, a coat to a panel, by typing a move such as `N3 red` or `n3 r`. Whoever picked first paints first. You can also type `moves`, which lists what each move would earn, `show`, `help` or `quit`.

- Panels that share an edge must differ. Painting a panel reserves its mirror on the other side (N3 and F3) for the same color, which the mirror's neighbors then can't use either.
- A border pays Rs 100, a flower Rs 200 and a bird Rs 300. Finishing your rival's mirror pays double, so it's safer to start a pair in a color that they don't have.
- A panel with no possible color is stranded, and costs Rs 300 to whoever blocked its last color or used up the last coat that it needed.
- If you can paint, you must, so a rival who has only bad moves left is trapped. When no panel can be painted, the higher wages win.

On a panel, `.a.b` means that amber and blue are still possible, `RED` that it's painted and `XXX` that it's stranded. `=green` mirrors a panel of yours, and `$blue` one of the computer's.

## What's proved

- Touching panels never share a color, and painted mirror panels always do. Working out which panels touch is only tested.
- A panel is stranded exactly when it has no possible color. It's charged once, to the move that removed its last option.
- A move changes its painter's wages by the panel's rate, doubled for a rival's mirror, less Rs 300 for each panel that it strands. It leaves the rival's wages alone.
- A move is refused only if it breaks a rule, and then nothing changes. Any other uses one of the painter's own coats.
- While a panel can still be painted, the painter whose turn it is has a legal move.
- The computer chooses a legal move with the highest score, where a score is the change in its wages, after penalties, plus its forecast for the rest of the game. The forecast is only tested.

## What's only tested

- Whole games, including whose turn it is and each motif's rate, against a slow model of the rules.
- The computer's forecast, against a search with no shortcuts, and on a trap that it has to find.
- Generating trucks, the draft, reading commands, and all that's printed.
