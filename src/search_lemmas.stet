// Lemmas that show that the search's shortcuts don't change the forecast, and that a search to
// the end of the game is exact.
part of search

spec fn step_score(step: Preview, painter: Painter, lookahead: Int) -> Int {
  require lookahead >= 0

  step.receipt.pay - 300 * step.receipt.stranded.size + forecast(step.game, painter, lookahead)
}

// Each step is a legal move's, and only moves that have a near twin are left out.
spec fn are_steps_of(game: Game, steps: [Preview]) -> Bool {
  (every step in steps {
    any move: Move {
      game.is_legal(game.turn, move) and step == game.preview(move)
    }
  })
    and every move: Move {
      if game.is_legal(game.turn, move) and not has_near_twin(game, move) {
        steps.has(game.preview(move))
      }
    }
}

proof fn no_move_beats_the_forecast(game: Game, move: Move, lookahead: Int) {
  require lookahead > 0, game.is_legal(game.turn, move)
  claim score(game, move, lookahead - 1) <= forecast(game, game.turn, lookahead)

  moves = game.legal_moves()
  scores = moves.map(other => score(game, other, lookahead - 1))
  prove moves.has(move)
  prove scores[moves.find(move) else 0] == score(game, move, lookahead - 1)
}

spec fn position_of(scores: [Int], wanted: Int) -> Int {
  require scores.has(wanted)
  claim 0 <= result < scores.size and scores[result] == wanted

  if scores[0] == wanted { 0 } else { 1 + position_of(scores[1..], wanted) }
}

// A move that earns the forecast.
spec fn best_move(game: Game, lookahead: Int) -> Move {
  opaque

  require lookahead > 0, not game.is_over()
  claim game.is_legal(game.turn, result)
  claim score(game, result, lookahead - 1) == forecast(game, game.turn, lookahead)

  moves = game.legal_moves()
  scores = moves.map(move => score(game, move, lookahead - 1))
  moves[position_of(scores, largest(scores))]
}

// A guess is at most Rs 3,600, which is a third of the top pay for every panel.
proof fn forecast_is_bounded(game: Game, painter: Painter, lookahead: Int) {
  require lookahead >= 0
  decreases lookahead
  claim forecast(game, painter, lookahead).abs() <= stake(game) + 3600

  if lookahead > 0 and not game.is_over() {
    move = best_move(game, lookahead)
    forecast_is_bounded(game.preview(move).game, game.turn, lookahead - 1)
  }
}

proof fn swapping_keeps_the_offers(a: Game, b: Game, pair: Panel, painter: Painter) {
  require are_swapped(a, b, pair)
  claim offers(a, painter) == offers(b, painter)

  prove every panel in 0..panel_count {
    offer(b, painter, panel) == offer(a, painter, swapped(panel, pair))
  }

  before = range_list(0, panel_count).map(panel => offer(a, painter, panel))
  after = range_list(0, panel_count).map(panel => offer(b, painter, panel))
  prove after
    == before.with_item_at(pair, before[mirror(pair)]).with_item_at(mirror(pair), before[pair])
}

proof fn swapping_keeps_the_score(a: Game, b: Game, pair: Panel, move: Move, lookahead: Int) {
  require lookahead >= 0, are_swapped(a, b, pair), a.is_legal(a.turn, move)
  decreases (lookahead, 1)
  claim b.is_legal(b.turn, move.swapped(pair))
  claim score(a, move, lookahead) == score(b, move.swapped(pair), lookahead)

  next_a = a.preview(move).game
  next_b = b.preview(move.swapped(pair)).game
  game.swapping_lasts(a, b, pair, move, next_a, next_b)
  game.swapping_keeps_the_lead(a, b, pair, a.turn)
  swapping_keeps_the_forecast(next_a, next_b, pair, a.turn, lookahead)
}

proof fn swapping_keeps_the_forecast(
  a: Game,
  b: Game,
  pair: Panel,
  painter: Painter,
  lookahead: Int,
) {
  require lookahead >= 0, are_swapped(a, b, pair)
  decreases (lookahead, 0)
  claim forecast(a, painter, lookahead) == forecast(b, painter, lookahead)

  if lookahead == 0 or a.is_over() {
    swapping_keeps_the_offers(a, b, pair, painter)
  } else {
    // The best move in a does just as well, swapped, in b.
    swapping_keeps_the_score(a, b, pair, best_move(a, lookahead), lookahead - 1)
    no_move_beats_the_forecast(b, best_move(a, lookahead).swapped(pair), lookahead)

    // The same goes the other way.
    swapping_keeps_the_score(b, a, pair, best_move(b, lookahead), lookahead - 1)

    // So neither forecast is above the other.
    no_move_beats_the_forecast(a, best_move(b, lookahead).swapped(pair), lookahead)
  }
}

proof fn the_steps_are_enough(start: Game, steps: [Preview], lookahead: Int) {
  require lookahead > 0, not start.is_over(), are_steps_of(start, steps)

  spec exact = forecast(start, start.turn, lookahead)
  claim every step in steps { step_score(step, start.turn, lookahead - 1) <= exact }
  claim any step in steps { step_score(step, start.turn, lookahead - 1) == exact }

  prove every move: Move {
    if start.is_legal(start.turn, move) {
      step_score(start.preview(move), start.turn, lookahead - 1) <= exact
    }
  } by {
    no_move_beats_the_forecast(start, move, lookahead)
  }

  best = best_move(start, lookahead)
  if has_near_twin(start, best) {
    game.a_bare_pair_is_symmetric(start, best.panel)
    swapping_keeps_the_score(start, start, best.panel, best, lookahead - 1)
  }

  kept = if has_near_twin(start, best) { best.swapped(best.panel) } else { best }
  prove start.is_legal(start.turn, kept) and not has_near_twin(start, kept)
}

// With a move of lookahead for each panel that's left, a score is the most that a move's painter
// can be sure to add to their lead by the payslip.
pub proof fn a_full_score_is_exact(game: Game, move: Move, lookahead: Int, lead: Int) {
  require game.is_legal(game.turn, move), lookahead >= bare_count(game.surfaces)
  claim can_force(game.preview(move).game, game.turn, lead)
    == (game.lead(game.turn) + score(game, move, lookahead) >= lead)

  a_full_forecast_is_exact(game.preview(move).game, game.turn, lookahead, lead)
}

proof fn a_full_forecast_is_exact(game: Game, painter: Painter, lookahead: Int, lead: Int) {
  require lookahead >= bare_count(game.surfaces)
  decreases lookahead
  claim can_force(game, painter, lead)
    == (game.lead(painter) + forecast(game, painter, lookahead) >= lead)

  if game.is_over() {
    prove guess(game, painter) == 0
  } else {
    prove lookahead > 0
    prove every move: Move {
      if game.is_legal(game.turn, move) {
        gain = score(game, move, lookahead - 1)
        can_force(game.preview(move).game, painter, lead)
          == (game.lead(painter) + (if painter == game.turn { gain } else { -gain }) >= lead)
      }
    } by {
      a_full_forecast_is_exact(game.preview(move).game, painter, lookahead - 1, lead)
    }

    prove every move: Move {
      if game.is_legal(game.turn, move) {
        score(game, move, lookahead - 1) <= forecast(game, game.turn, lookahead)
      }
    } by {
      no_move_beats_the_forecast(game, move, lookahead)
    }

    prove game.is_legal(game.turn, best_move(game, lookahead))
  }
}
