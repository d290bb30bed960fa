import ./fixtures { after, square_game }

test "a hint turns down double pay that would strand two panels" {
  // Three mirrors wait for red, and the painter has the last coat.
  game = after(square_game([2, 1, 0, 0], [2, 0, 0, 2]), [(0, :red), (2, :red), (6, :red)])
  expect game.preview(Move { panel: 9, color: :red }).receipt.net() == 400 - 600
  expect hint(game).color == :blue
}
