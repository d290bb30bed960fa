import ./fixtures { after, square_game }

// Three mirrors wait for red, and the computer has the last coat.
fn last_red_coat() -> Game {
  after(square_game([2, 1, 0, 0], [2, 0, 0, 2]), [(0, :red), (2, :red), (6, :red)])
}

test "the standings show wages and the paint that's left" {
  expect standings(last_red_coat()) == """
    You      Rs 400     amber x1
    Computer Rs 200     red x1, blue x2
    """
}

test "a move's report names its pay and the panels that it strands" {
  move = Move { panel: 9, color: :red }
  step = last_red_coat().preview(move)
  expect move_made(step.game, :computer, move, step.receipt) == """
    The computer paints the flower F1 red, finishing your mirror: Rs 400.
      That strands F3, F7! The computer pays Rs 600.
    """
}

test "the list of moves counts penalties, and warns of them" {
  lines = legal_moves(last_red_coat()).lines().map(line => "{line}")
  expect lines.has("N2 flower  blue 200")
  expect lines.has("F1 flower  red -200!")
  expect lines.has("N5 flower  red -1000!    blue 200")
}

test "the payslip adds up" {
  game =
    after(square_game([2, 0, 0, 0], [2, 0, 0, 1]), [(0, :red), (9, :red), (2, :red), (4, :blue)])
  expect payslip(after(game, [(11, :red)])) == """
    Wages, in rupees       You  Computer
    New panels             400       200
    Own mirrors              0         0
    Rival's mirrors          0       800
    Stranded panels          0    -3,900
    Total                  400    -2,900
    You win by Rs 3,300. Shabash!
    """
}

expect verdict(-100) == "The computer wins by Rs 100."
expect verdict(0).starts_with("It's a draw.")
expect rules().lines().all(line => line.size < 80)
