// The computer's levels, and its choice of a move. Looking ahead through each painter's remaining
// options is how it finds traps: positions in which every move that's left to its rival is a costly
// one. Its picks in the draft are in rehearsal.stet.
import random
import ./game { Game, Move }
import ./search { is_best, score, worth }

// `lookahead` is how many moves it considers after its own, and `rehearsals` is how many games it
// tries with each pot. With no rehearsals, it takes the fullest pot.
pub table Level | lookahead: Size | rehearsals: Size {
  apprentice    | 0               | 0
  journeyman    | 2               | 4
  ustad         | 4               | 12
}

// Returns the best move for the painter whose turn it is, or none if the game is over. Chance only
// decides between moves that are worth the same.
pub fn choose_move(game: Game, lookahead: Size, edit rng: random.Rng) -> Move? {
  claim (result is none) == game.is_over()
  claim if result is some(chosen) { is_best(game, chosen, lookahead) }
  claim terminates

  var moves = game.legal_moves()
  rng.shuffle(edit moves)
  prove every move: Move { moves.has(move) == game.is_legal(game.turn, move) }
  best = try moves.max_by(move => worth(game, move, lookahead))
  prove every move in moves { score(game, move, lookahead) <= score(game, best, lookahead) }

  best
}
