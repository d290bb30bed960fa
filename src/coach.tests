import random
import ./draft { Painter }
import ./fixtures { last_red_coat, random_game }

test "a hint turns down double pay that would strand two panels" {
  game = last_red_coat()
  expect game.preview(Move { panel: 9, color: :red }).receipt.net() == 400 - 600
  expect hint(game).color == :blue
}

test "a review calls the hint good, and rounds any other move's gap to the nearest Rs 100" {
  set_time_limit(120s)
  var gaps = Set<Int>()
  for seed in [0, 1, 2, 3, 4, 5, 6, 7, 26] {
    var rng = random.new(seed)
    var game = random_game(edit rng)
    while rng.choice(game.legal_moves()) is some(random_move) {
      // Early positions take too long to search.
      if game.legal_moves().size <= 16 { gaps.extend(expect_reviews(game)) }
      _ = game.paint(random_move)
    }
  }

  // The games include a gap that's rounded down to nothing, and one that's rounded up.
  expect gaps.any(gap => 0 < gap < 50) and gaps.any(gap => gap % 100 > 50)
}

// Checks the review of each legal move, and returns their exact gaps.
fn expect_reviews(game: Game) -> List<Int> {
  best = hint(game)
  expect review(game, best) == :good

  // No game lasts more than 18 moves.
  depth = if game.surfaces.count(surface => surface is :bare(_)) <= 10 { 18 } else { 4 }
  top = search.worth(game, best, depth)
  game.legal_moves().map(move => {
    gap = top - search.worth(game, move, depth)
    rupees = gap - gap % 100 + if gap % 100 < 50 { 0 } else { 100 }
    expect review(game, move) == if rupees == 0 { :good } else { :beaten_by(best, rupees) }
    gap
  })
}

// The painter's lead on the payslip after best play, found by playing out every possible game.
fn final_lead(game: Game, painter: Painter) -> Int {
  if game.is_over() { return game.wages(painter) - game.wages(painter.rival()) }
  leads = game.legal_moves().map(move => final_lead(game.preview(move).game, painter))
  (if game.turn == painter { leads.max() } else { leads.min() }) else panic("there's a move")
}

test "late in a game, hints and reviews go by the payslip" (seed: u32) {
  var rng = random.new(seed)
  var game = random_game(edit rng)
  while rng.choice(game.legal_moves()) is some(move) {
    // Playing out every game takes too long with more panels.
    if game.panels_left() <= 7 {
      moves = game.legal_moves()
      leads = moves.map(other => final_lead(game.preview(other).game, game.turn))
      best = leads.find_where(lead => lead == leads.max()) else panic("there's a move")
      gap = leads[best] - final_lead(game.preview(move).game, game.turn)
      expect hint(game) == moves[best]
      expect review(game, move) == if gap == 0 { :good } else { :beaten_by(moves[best], gap) }
    }

    _ = game.paint(move)
  }
}
