// The coach's advice. It judges moves as the ustad does, whichever level is being played, and draws
// no random numbers, so asking for it can't change the computer's play.
import ./computer { Level, is_best, is_first_with_its_score, score }
import ./game { Game, Move, bare_count, can_force }

const lookahead = Level.ustad.lookahead

pub fn hint(game: Game) -> Move {
  require not game.is_over()
  claim is_best(game, result, 4) and is_first_with_its_score(game, result, 4)

  // With ten or fewer panels left, it gives up no lead that could be forced, so no win or draw.
  claim every lead: Int {
    if bare_count(game.surfaces) <= 10 and can_force(game, game.turn, lead) {
      can_force(game.preview(result).game, game.turn, lead)
    }
  }

  computer.first_best_move(game, lookahead)
}

// `rupees` is roughly how much more the hint scores than the move that was made.
pub type Remark = good | beaten_by(hint: Move, rupees: Int)

pub fn review(game: Game, move: Move) -> Remark {
  require game.is_legal(game.turn, move)

  // A move is good if nothing outscores it by as much as Rs 50, so a hint always is.
  claim if is_best(game, move, 4) { result is :good }
  claim (result is :good) == every other: Move {
    if game.is_legal(game.turn, other) { score(game, other, 4) - score(game, move, 4) < 50 }
  }

  // Otherwise it names the hint, which really is better, and the gap to the nearest Rs 100.
  claim if result is :beaten_by(better, rupees) {
    is_best(game, better, 4)
      and is_first_with_its_score(game, better, 4)
      and rupees > 0
      and rupees % 100 == 0
      and (score(game, better, 4) - score(game, move, 4) - rupees).abs() <= 50
  }

  best = hint(game)
  gap = computer.worth(game, best, lookahead) - computer.worth(game, move, lookahead)
  rupees = (gap + 50) / 100 * 100
  if rupees == 0 { :good } else { :beaten_by(best, rupees) }
}
