import random
import ./fixtures { after, random_game, square_game }

// A search with no shortcuts, which reads the wages and not the receipts.
pub fn plain_lead(game: Game, painter: Painter, lookahead: Int) -> Int {
  if lookahead == 0 or game.is_over() {
    return game.wages(painter) - game.wages(painter.rival()) + estimate(game, painter)
  }

  leads = game.legal_moves().map(move => {
    plain_lead(after(game, [(move.panel, move.color)]), painter, lookahead - 1)
  })

  (if game.turn == painter { leads.max() } else { leads.min() }) else panic("there's a move")
}

// The plain search can only afford to look far when there are few moves.
pub fn affordable_lookahead(game: Game, edit rng: random.Rng) -> Size {
  choices = game.legal_moves().size
  if choices <= 6 { 4 } else if choices <= 24 { 2 } else { rng.below(2) }
}

test "the first best move is the first that a plain search scores highest" {
  var rng = random.new(each(0..12))
  var game = random_game(edit rng)
  while rng.choice(game.legal_moves()) is some(random_move) {
    moves = game.legal_moves()
    lookahead = affordable_lookahead(game, edit rng)
    leads =
      moves.map(move => plain_lead(after(game, [(move.panel, move.color)]), game.turn, lookahead))
    expect moves.find(first_best_move(game, lookahead))
      == leads.find_where(lead => lead == leads.max())
    _ = game.paint(random_move)
  }
}

test "the estimate is a third of the difference between the pay that each painter has on offer" {
  game = after(square_game([4, 0, 0, 0], [1, 0, 0, 4]), [(0, :red)])

  // The player's red can't go on N1's or F1's neighbors. The computer can paint all 17 bare panels,
  // and F1 would pay it double.
  expect estimate(game, :computer) == (16 * 200 + 400 - 13 * 200) / 3
  expect estimate(game, :player) == -estimate(game, :computer)
}
