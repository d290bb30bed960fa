// The coach's advice. It judges moves as the ustad does, whichever level is being played, and draws
// no random numbers, so asking for it can't change the computer's play.
import ./computer { Level }
import ./game { Game, Move }

pub fn hint(game: Game) -> Move {
  require not game.is_over()

  computer.first_best_move(game, Level.ustad.lookahead)
}
