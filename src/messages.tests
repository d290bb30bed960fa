import random
import ./fixtures { after, last_red_coat, pots_holding, random_game, square_game, well_stocked }
import ./picture
import ./truck { Panel }

test "the standings show wages and the paint that's left" {
  expect standings(last_red_coat()) == """
    You      Rs 400     amber x1
    Computer Rs 200     red x1, blue x2
    """
}

test "the standings say when a painter has run out" {
  expect standings(after(square_game([1, 0, 0, 0], [4, 0, 4, 0]), [(0, :red)])) == """
    You      Rs 200     no paint left
    Computer Rs 0       red x4, green x4
    """
}

test "the pots are shown by number until they're taken, and then by owner" {
  var picks = Draft(pots_holding([4, 2, 2, 2, 2, 4, 4, 3]), :player)
  picks.pick(0)
  picks.pick(7)
  expect pot_picked(picks, :player, 0) == "You take pot 1: 4 coats of red."
  expect pot_picked(picks, :computer, 7) == "The computer takes pot 8: 3 coats of blue."
  expect pots(picks) == """
    (your red x4)       [3] amber x2        [5] green x2        [7] blue x4
    [2] red x2          [4] amber x2        [6] green x4        (rival's blue x3)
    """
}

// The player and then the computer have each opened a pair, N1 in red and N3 in blue.
fn two_pairs_open() -> Game { after(well_stocked(), [(0, :red), (2, :blue)]) }

fn report(game: Game, panel: Panel, color: Color) -> Text {
  step = game.preview(Move { panel, color })
  move_made(step.game, game.turn, Move { panel, color }, step.receipt)
}

test "a move's report says whose mirror it finishes, or which panel it reserves" {
  mine = two_pairs_open()
  expect report(mine, 17, :green) == "You paint the flower F9 green, reserving N9: Rs 200."
  expect report(mine, 9, :red) == "You paint the flower F1 red, finishing your own mirror: Rs 200."
  expect report(mine, 11, :blue)
    == "You paint the flower F3 blue, finishing the computer's mirror: Rs 400."

  theirs = after(mine, [(8, :green)])
  expect report(theirs, 6, :red) == "The computer paints the flower N7 red, reserving F7: Rs 200."
  expect report(theirs, 11, :blue)
    == "The computer paints the flower F3 blue, finishing its own mirror: Rs 200."
}

// What the player is told, when they have no amber and N5 has all four colors around it.
fn reason_given(panel: Panel, color: Color) -> Text {
  start = square_game([9, 0, 9, 9], [9, 9, 9, 9])
  game = after(start, [(1, :red), (3, :amber), (5, :green), (7, :blue)])
  move = Move { panel, color }
  move_refused(move, game.refusal(move) else panic("the move is legal"))
}

test reason_given {
  1, :blue   => "N2 is already painted."
  13, :red   => "F5 is stranded. No color can go there."
  10, :blue  => "F2 is reserved for red, to match its mirror."
  12, :red   => "F4 is reserved for amber, to match its mirror."
  2, :green  => "N3 touches N6, which has claimed green."
  11, :red   => "F3 touches F2, which has claimed red."
  12, :amber => "You have no amber paint."
}

test passed_over {
  :player   => "You can't paint anything now."
  :computer => "The computer can't paint anything now."
}

test "a move's report names its pay and the panels that it strands" {
  move = Move { panel: 9, color: :red }
  step = last_red_coat().preview(move)
  expect move_made(step.game, :computer, move, step.receipt) == """
    The computer paints the flower F1 red, finishing your mirror: Rs 400.
      That strands F3, F7! The computer pays Rs 600.
    """
}

test "a move that strands only other panels still says what it reserves" {
  game = after(well_stocked(), [(1, :red), (3, :amber), (5, :green)])
  expect report(game, 7, :blue) == """
    The computer paints the flower N8 blue, reserving F8: Rs 200.
      That strands N5, F5! The computer pays Rs 600.
    """
}

// The color that a panel is waiting for, if its mirror is painted and somebody could still match
// it.
fn reservation(game: Game, panel: Panel) -> Color? {
  color = try game.surfaces[truck.mirror(panel)].color()
  if Painter.all.any(painter => game.is_legal(painter, Move { panel, color })) {
    color
  } else {
    none
  }
}

// Checks what's said of a move, whether it's refused or made.
fn expect_true_reservation(game: Game, move: Move) {
  if game.refusal(move) is some(reason) {
    is_reserved = reservation(game, move.panel) is some(color) and color != move.color
    expect move_refused(move, reason).contains("reserv") == is_reserved
    return
  }

  mirror = truck.mirror(move.panel)
  said = report(game, move.panel, move.color)
  if reservation(game.preview(move).game, mirror) is none {
    expect not said.contains("reserv")
  } else {
    expect said.contains(", reserving {panel_name(mirror)}: ")
  }
}

test "reports, refusals and pictures show a reservation just when it can be kept" (seed: u32) {
  var rng = random.new(seed)
  var game = random_game(edit rng)
  while rng.choice(game.legal_moves()) is some(move) {
    _ = game.paint(move)
    drawing = picture.draw(game.truck, game.surfaces, false).join("\n")
    for color in Color.all {
      var reserved_count = 0
      for panel in 0..panel_count {
        expect_true_reservation(game, Move { panel, color })
        if reservation(game, panel) == color { reserved_count += 1 }
      }

      expect drawing.count("={color.name}") + drawing.count("${color.name}") == reserved_count
    }
  }
}

test "the list of moves counts penalties, and warns of them" {
  lines = legal_moves(last_red_coat()).lines().map(line => "{line}")
  expect lines.has("N2 flower  blue 200")
  expect lines.has("F1 flower  red -200!")
  expect lines.has("N5 flower  red -1000!    blue 200")
}

test "a review's line calls a move good, or names a better one" {
  expect move_reviewed(1, Move { panel: 4, color: :red }, :good) == "Move 1, N5 red: good."
  remark = Remark.beaten_by(Move { panel: 6, color: :green }, 1200)
  expect move_reviewed(2, Move { panel: 10, color: :blue }, remark)
    == "Move 2, F2 blue: N7 green was better by about Rs 1,200."
}

test "the payslip adds up" {
  game =
    after(square_game([2, 0, 0, 0], [2, 0, 0, 1]), [(0, :red), (9, :red), (2, :red), (4, :blue)])
  expect payslip(after(game, [(11, :red)])) == """
    Wages, in rupees       You  Computer
    New panels             400       200
    Own mirrors              0         0
    Rival's mirrors          0       800
    Stranded panels          0    -3,900
    Total                  400    -2,900
    You win by Rs 3,300. Shabash!
    """
}

test "the payslip has a row for finishing your own mirror" {
  game = after(two_pairs_open(), [(9, :red)])
  expect payslip(game).lines()[2] == "Own mirrors            200         0"
}

expect verdict(-100) == "The computer wins by Rs 100."
expect verdict(0).starts_with("It's a draw.")
expect rules().lines().all(line => line.size < 80)

test "the rules quote the rates and the penalty" {
  expect rules().contains("A border /\\/ pays Rs 100, a flower (@) Rs 200 and a bird Rs 300.")
  expect rules().contains("no possible color costs you Rs 300.")
}

test "the rules end with the coaching commands" {
  expect rules().lines().last()
    == "Coaching:    hint, undo, review, or retry 3 to go back to your third move"
}
