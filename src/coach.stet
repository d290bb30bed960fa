// The coach's advice, which is the same whichever level is being played. It draws no random
// numbers, so asking for it can't change the computer's play.
import ./computer { Level }
import ./game { Game, Move, bare_count, can_force }
import ./search { is_best, is_first_with_its_score, score }

const max_endgame_panels = 10

// The coach looks as far as the ustad does, until few enough panels are left to look to the end.
// Each move paints one of them, so the game can't outlast that many moves.
fn lookahead(game: Game) -> Size {
  claim result == if bare_count(game.surfaces) <= 10 { bare_count(game.surfaces) } else { 4 }

  left = game.panels_left()
  if left <= max_endgame_panels { left } else { Level.ustad.lookahead }
}

pub fn hint(game: Game) -> Move {
  require not game.is_over()
  claim is_best(game, result, lookahead(game))
    and is_first_with_its_score(game, result, lookahead(game))

  // With ten or fewer panels left, it gives up no lead that could be forced, so no win or draw.
  claim every lead: Int {
    if bare_count(game.surfaces) <= 10 and can_force(game, game.turn, lead) {
      can_force(game.preview(result).game, game.turn, lead)
    }
  }

  prove every move: Move, lead: Int {
    if bare_count(game.surfaces) <= 10 and game.is_legal(game.turn, move) {
      can_force(game.preview(move).game, game.turn, lead)
        == (game.lead(game.turn) + score(game, move, lookahead(game)) >= lead)
    }
  } by {
    search.a_full_score_is_exact(game, move, lookahead(game), lead)
  }

  search.first_best_move(game, lookahead(game))
}

// `rupees` is roughly how much more the hint scores than the move that was made.
pub type Remark = good | beaten_by(hint: Move, rupees: Int)

pub fn review(game: Game, move: Move) -> Remark {
  require game.is_legal(game.turn, move)

  // A move is good if nothing outscores it by as much as Rs 50, so a hint always is.
  claim if is_best(game, move, lookahead(game)) { result is :good }
  claim (result is :good) == every other: Move {
    if game.is_legal(game.turn, other) {
      score(game, other, lookahead(game)) - score(game, move, lookahead(game)) < 50
    }
  }

  // Otherwise it names the hint, which really is better, and the gap to the nearest Rs 100.
  claim if result is :beaten_by(better, rupees) {
    is_best(game, better, lookahead(game))
      and is_first_with_its_score(game, better, lookahead(game))
      and rupees > 0
      and rupees % 100 == 0
      and (score(game, better, lookahead(game)) - score(game, move, lookahead(game)) - rupees).abs()
        <= 50
  }

  best = hint(game)
  gap = search.worth(game, best, lookahead(game)) - search.worth(game, move, lookahead(game))
  rupees = (gap + 50) / 100 * 100
  if rupees == 0 { :good } else { :beaten_by(best, rupees) }
}
