import random
import ./fixtures { after, random_game, square_game }

test "a hint turns down double pay that would strand two panels" {
  // Three mirrors wait for red, and the painter has the last coat.
  game = after(square_game([2, 1, 0, 0], [2, 0, 0, 2]), [(0, :red), (2, :red), (6, :red)])
  expect game.preview(Move { panel: 9, color: :red }).receipt.net() == 400 - 600
  expect hint(game).color == :blue
}

test "a review calls the hint good, and rounds any other move's gap to the nearest Rs 100" {
  var gaps = Set<Int>()
  for seed in 0..8 {
    var rng = random.new(seed)
    var game = random_game(edit rng)
    while rng.choice(game.legal_moves()) is some(random_move) {
      // Early positions take too long to search.
      if game.legal_moves().size <= 16 { gaps.extend(expect_reviews(game)) }
      _ = game.paint(random_move)
    }
  }

  // The games include a gap that's rounded down to nothing, and one that's rounded up.
  expect gaps.any(gap => 0 < gap < 50) and gaps.any(gap => gap % 100 > 50)
}

// Checks the review of each legal move, and returns their exact gaps.
fn expect_reviews(game: Game) -> List<Int> {
  best = hint(game)
  expect review(game, best) == :good
  game.legal_moves().map(move => {
    gap = computer.worth(game, best, 4) - computer.worth(game, move, 4)
    rupees = gap - gap % 100 + if gap % 100 < 50 { 0 } else { 100 }
    expect review(game, move) == if rupees == 0 { :good } else { :beaten_by(best, rupees) }
    gap
  })
}
