// The coach's advice. It judges moves as the ustad does, whichever level is being played, and draws
// no random numbers, so asking for it can't change the computer's play.
import ./computer { Level }
import ./game { Game, Move }

const lookahead = Level.ustad.lookahead

pub fn hint(game: Game) -> Move {
  require not game.is_over()

  computer.first_best_move(game, lookahead)
}

// `rupees` is roughly how much more the hint scores than the move that was made.
pub type Remark = good | beaten_by(hint: Move, rupees: Int)

pub fn review(game: Game, move: Move) -> Remark {
  require game.is_legal(game.turn, move)

  best = hint(game)
  gap = computer.worth(game, best, lookahead) - computer.worth(game, move, lookahead)
  rupees = (gap + 50) / 100 * 100
  if rupees == 0 { :good } else { :beaten_by(best, rupees) }
}
