import ./fixtures { square_game }

fn Game.play(edit self, moves: [(Panel, Color)]) {
  for (panel, color) in moves { @paint(Move { panel, color }) }
}

fn well_stocked() -> Game { square_game([9, 9, 9, 9], [9, 9, 9, 9]) }

test "a panel restricts its neighbors on both sides, and reserves its mirror" {
  var game = well_stocked()
  game.play([(0, :red)])
  expect game.refusal(Move { panel: 0, color: :blue }) == Refusal.already_painted
  expect game.refusal(Move { panel: 1, color: :red }) == Refusal.clashes_with(0)
  expect game.refusal(Move { panel: 10, color: :red }) == Refusal.clashes_with(9)
  expect game.refusal(Move { panel: 9, color: :blue }) == Refusal.reserved_for(:red)
  expect game.refusal(Move { panel: 9, color: :red }) is none
  expect game.refusal(Move { panel: 4, color: :red }) is none  // It only shares a corner.
}

test "a rival's mirror pays triple, and your own pays the plain rate" {
  var game = well_stocked()
  game.play([(0, :red), (9, :red)])
  expect (game.wages(:player), game.wages(:computer)) == (200, 600)
  game.play([(1, :blue), (2, :red), (10, :blue)])
  expect (game.wages(:player), game.wages(:computer)) == (600, 800)
}

test "the fourth color around a design strands both of its panels, and they're charged once" {
  var game = well_stocked()
  game.play([(1, :red), (3, :amber), (5, :green), (7, :blue)])
  expect game.surfaces[4] == :stranded(:computer) and game.surfaces[13] == :stranded(:computer)
  expect (game.wages(:player), game.wages(:computer)) == (400, 400 - 600)
  expect game.refusal(Move { panel: 4, color: :red }) == Refusal.is_stranded

  game.play([(10, :red), (12, :amber)])
  expect (game.wages(:player), game.wages(:computer)) == (600, 0)
}

test "the last coat of a color strands the mirrors that wait for it" {
  var game = square_game([1, 9, 9, 9], [1, 9, 9, 9])
  game.play([(0, :red)])
  expect game.surfaces[9].allows(:red)  // The computer could still paint it.
  game.play([(8, :red)])
  expect game.surfaces[9] == :stranded(:computer) and game.surfaces[17] == :stranded(:computer)
  expect (game.wages(:player), game.wages(:computer)) == (200, 200 - 600)
}

test "you can't use your rival's paint, and a painter who can't move is passed over" {
  var game = square_game([9, 0, 0, 0], [0, 0, 0, 2])
  expect game.paint(Move { panel: 0, color: :blue }) fails Refusal.out_of_paint
  game.play([(0, :red), (4, :blue), (9, :red), (13, :blue), (2, :red)])
  expect game.turn == :player and not game.is_over()
}
