// The computer's play. It looks ahead through each painter's remaining options, which is how it
// finds traps: positions in which every move that's left to its rival is a costly one.
import random
import ./draft { Draft, Painter, PotIndex }
import ./game { Game, Move }
import ./search { is_best, score, worth }
import ./truck { Truck }

// `lookahead` is how many moves it considers after its own, and `rehearsals` is how many games it
// tries with each pot. With no rehearsals, it takes the fullest pot.
pub table Level | lookahead: Size | rehearsals: Size {
  apprentice    | 0               | 0
  journeyman    | 2               | 4
  ustad         | 4               | 12
}

// Returns the best move for the painter whose turn it is, or none if the game is over. Chance only
// decides between moves that are worth the same.
pub fn choose_move(game: Game, lookahead: Size, edit rng: random.Rng) -> Move? {
  claim (result is none) == game.is_over()
  claim if result is some(chosen) { is_best(game, chosen, lookahead) }
  claim terminates

  var moves = game.legal_moves()
  rng.shuffle(edit moves)
  prove every move: Move { moves.has(move) == game.is_legal(game.turn, move) }
  best = try moves.max_by(move => worth(game, move, lookahead))
  prove every move in moves { score(game, move, lookahead) <= score(game, best, lookahead) }

  best
}

// Returns the best pot for the painter whose pick it is, or none if the draft is over. It rehearses
// a few quick games with each pot, so it notices when a color is worth keeping from its rival.
pub fn choose_pot(truck: Truck, draft: Draft, rehearsals: Size, edit rng: random.Rng) -> PotIndex? {
  claim (result is none) == (draft.turn() is none)
  claim if result is some(pot) { draft.owners[pot] is none }

  painter = try draft.turn()
  shuffled_pots(draft, edit rng).max_by(pot => {
    var lead = 0
    for _ in 0..rehearsals { lead += rehearse(truck, draft, pot, painter, edit rng) }
    (lead, draft.pots[pot].coats)
  })
}

fn shuffled_pots(draft: Draft, edit rng: random.Rng) -> List<PotIndex> {
  var pots = draft.free_pots()
  rng.shuffle(edit pots)
  pots
}

// Takes the pot, drafts the rest from the fullest down, and plays the game with a short lookahead.
// Returns how much more than their rival the painter earns.
fn rehearse(
  truck: Truck,
  before: Draft,
  pot: PotIndex,
  painter: Painter,
  edit rng: random.Rng,
) -> Int {
  var draft = copy before
  var next: PotIndex? = pot
  while next is some(index) {
    draft.pick(index) catch _ { panic("the computer tries only free pots") }
    next = shuffled_pots(draft, edit rng).max_by(free => draft.pots[free].coats)
  }

  var game = Game.after_draft(truck, draft)
  while choose_move(game, 1, edit rng) is some(move) { game = game.preview(move).game }
  game.wages(painter) - game.wages(painter.rival())
}
