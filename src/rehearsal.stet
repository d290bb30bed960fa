// The computer's picks in the draft. A rehearsal is a quick game that it plays against itself, to
// see how taking a pot would turn out.
import random
import ./computer { choose_move }
import ./draft { Draft, Painter, PotIndex }
import ./game { Game }
import ./truck { Truck }

// Returns the best pot for the painter whose pick it is, or none if the draft is over. It rehearses
// a few quick games with each pot, so it notices when a color is worth keeping from its rival.
pub fn choose_pot(truck: Truck, draft: Draft, rehearsals: Size, edit rng: random.Rng) -> PotIndex? {
  claim (result is none) == (draft.turn() is none)
  claim if result is some(pot) { draft.owners[pot] is none }

  painter = try draft.turn()
  shuffled_pots(draft, edit rng).max_by(pot => {
    var lead = 0
    for _ in 0..rehearsals { lead += rehearse(truck, draft, pot, painter, edit rng) }
    (lead, draft.pots[pot].coats)
  })
}

fn shuffled_pots(draft: Draft, edit rng: random.Rng) -> List<PotIndex> {
  var pots = draft.free_pots()
  rng.shuffle(edit pots)
  pots
}

// Takes the pot, drafts the rest from the fullest down, and plays the game with a short lookahead.
// Returns how much more than their rival the painter earns.
fn rehearse(
  truck: Truck,
  before: Draft,
  pot: PotIndex,
  painter: Painter,
  edit rng: random.Rng,
) -> Int {
  var draft = copy before
  var next: PotIndex? = pot
  while next is some(index) {
    draft.pick(index) catch _ { panic("the computer tries only free pots") }
    next = shuffled_pots(draft, edit rng).max_by(free => draft.pots[free].coats)
  }

  var game = Game.after_draft(truck, draft)
  while choose_move(game, 1, edit rng) is some(move) { game = game.preview(move).game }
  game.wages(painter) - game.wages(painter.rival())
}
