// The computer's play. It looks ahead through each painter's remaining options, which is how it
// finds traps: positions in which every move that's left to its rival is a costly one.
part minimax

import random
import ./draft { Color, Draft, Painter, PotIndex }
import ./game { Game, Move, Preview, are_swapped, bare_count, can_force, pay, swapped }
import ./truck { Panel, Truck, mirror, panel_count, side_of }

// `lookahead` is how many moves it considers after its own, and `rehearsals` is how many games it
// tries with each pot. With no rehearsals, it takes the fullest pot.
pub table Level | lookahead: Size | rehearsals: Size {
  apprentice    | 0               | 0
  journeyman    | 2               | 4
  ustad         | 4               | 12
}

// More than any game can pay.
const unbounded = 1_000_000

// Returns the best move for the painter whose turn it is, or none if the game is over. Chance only
// decides between moves that are worth the same.
pub fn choose_move(game: Game, lookahead: Size, edit rng: random.Rng) -> Move? {
  claim (result is none) == game.is_over()
  claim if result is some(chosen) { is_best(game, chosen, lookahead) }
  claim terminates

  var moves = game.legal_moves()
  rng.shuffle(edit moves)
  prove every move: Move { moves.has(move) == game.is_legal(game.turn, move) }
  best = try moves.max_by(move => worth(game, move, lookahead))
  prove every move in moves { score(game, move, lookahead) <= score(game, best, lookahead) }

  best
}

// Returns the best move without leaving anything to chance: a tie goes to the first that's listed.
pub fn first_best_move(game: Game, lookahead: Size) -> Move {
  require not game.is_over()
  claim is_best(game, result, lookahead) and is_first_with_its_score(game, result, lookahead)
  claim terminates

  moves = game.legal_moves()
  var best = 0, top = worth(game, moves[0], lookahead)
  for index in 1..moves.size {
    invariant 0 <= best < index and top == score(game, moves[best], lookahead)
    invariant every done in 0..index { score(game, moves[done], lookahead) <= top }
    invariant every earlier in 0..best { score(game, moves[earlier], lookahead) < top }

    // The search can give up on a move as soon as it's known to be no better.
    step = game.preview(moves[index])
    net = step.receipt.net()
    proof forecast_is_bounded(step.game, game.turn, lookahead)
    proof forecast_is_bounded(game.preview(moves[best]).game, game.turn, lookahead)
    later = outlook(step.game, game.turn, lookahead, top - net, unbounded)
    if net + later > top {
      best = index
      top = net + later
    }
  }

  moves[best]
}

pub spec fn is_best(game: Game, move: Move, lookahead: Size) -> Bool {
  game.is_legal(game.turn, move) and every other: Move {
    if game.is_legal(game.turn, other) {
      score(game, other, lookahead) <= score(game, move, lookahead)
    }
  }
}

// Each legal move that's listed before this one scores less.
pub spec fn is_first_with_its_score(game: Game, move: Move, lookahead: Size) -> Bool {
  moves = game.legal_moves()
  any at in 0..moves.size {
    moves[at] == move and every earlier in 0..at {
      score(game, moves[earlier], lookahead) < score(game, move, lookahead)
    }
  }
}

// What a legal move adds to its painter's lead in wages, and so after its penalties, plus what they
// stand to gain afterwards.
pub spec fn score(game: Game, move: Move, lookahead: Int) -> Int {
  require game.is_legal(game.turn, move), lookahead >= 0
  decreases (lookahead, 1)

  next = game.preview(move).game
  next.lead(game.turn) - game.lead(game.turn) + forecast(next, game.turn, lookahead)
}

// How much more than their rival a painter will earn from here, if both play their best for
// `lookahead` moves. It tries every legal move.
spec fn forecast(game: Game, painter: Painter, lookahead: Int) -> Int {
  require lookahead >= 0
  decreases (lookahead, 0)

  if lookahead == 0 or game.is_over() { return guess(game, painter) }
  best = largest(game.legal_moves().map(move => score(game, move, lookahead - 1)))
  if painter == game.turn { best } else { -best }
}

spec fn largest(scores: [Int]) -> Int {
  require scores.size > 0
  claim scores.has(result) and every other in scores { other <= result }

  if scores.size == 1 { scores[0] } else { max(scores[0], largest(scores[1..])) }
}

pub fn worth(game: Game, move: Move, lookahead: Size) -> Int {
  require game.is_legal(game.turn, move)
  claim result == score(game, move, lookahead)

  step = game.preview(move)
  proof forecast_is_bounded(step.game, game.turn, lookahead)
  step.receipt.net() + outlook(step.game, game.turn, lookahead, -unbounded, unbounded)
}

// Works out the forecast by an alpha-beta search. The result is exact if it's between `low` and
// `high`, and otherwise the forecast is at least as far outside them.
fn outlook(game: Game, painter: Painter, lookahead: Size, low: Int, high: Int) -> Int {
  decreases (lookahead, if painter == game.turn { 0 } else { 1 })
  proved require low < high
  proved require low < unbounded - stake(game) and high > stake(game) - unbounded
  claim if result > low { forecast(game, painter, lookahead) >= result }
  claim if result < high { forecast(game, painter, lookahead) <= result }

  if painter != game.turn { return -outlook(game, game.turn, lookahead, -high, -low) }
  if lookahead == 0 or game.is_over() { return estimate(game, painter) }

  steps = steps_to_try(game)
  spec exact = forecast(game, painter, lookahead)
  proof the_steps_are_enough(game, steps, lookahead)
  proof forecast_is_bounded(game, painter, lookahead)

  var best = -unbounded
  for index, step in steps {
    invariant best < high and (best <= low or best <= exact)
    invariant every done in 0..index { step_score(steps[done], painter, lookahead - 1) <= best }

    net = step.receipt.net()
    later = outlook(step.game, painter, lookahead - 1, max(low, best) - net, high - net)
    best = max(best, net + later)
    if best >= high { break }
  }

  best
}

// The most that the rest of a game could change a lead by, if every move stranded every panel.
spec fn stake(game: Game) -> Int { 300 * panel_count * bare_count(game.surfaces) }

fn steps_to_try(game: Game) -> List<Preview> {
  claim are_steps_of(game, result)

  moves = game.legal_moves().filter(move => not has_near_twin(game, move))
  prove every move: Move {
    moves.has(move) == (game.is_legal(game.turn, move) and not has_near_twin(game, move))
  }

  var steps = moves.map(move => game.preview(move))

  // Trying the promising moves first lets the search skip more of the others.
  steps.sort_by_int(step => -step.receipt.net() - estimate(step.game, game.turn))
  steps
}

// Opening a pair on the far side comes to the same as opening it on the near side.
fn has_near_twin(game: Game, move: Move) -> Bool {
  side_of(move.panel) is :far and game.surfaces[mirror(move.panel)] is :bare(_)
}

// A guess at the same amount where the search stops. It's discounted, so that pay in hand counts
// for more than pay on offer.
fn estimate(game: Game, painter: Painter) -> Int {
  claim result == guess(game, painter)

  (work_on_offer(game, painter) - work_on_offer(game, painter.rival())) / 3
}

// The pay for all the panels that a painter has an option on.
fn work_on_offer(game: Game, painter: Painter) -> Int {
  claim result == offers(game, painter)

  var total = 0
  for panel in 0..panel_count {
    invariant total == range_list(0, panel).sum(done => offer(game, painter, done))

    if Color.all.any(color => game.is_legal(painter, Move { panel, color })) {
      total += pay(game.truck.design(panel).motif, game.job_at(painter, panel))
    }
  }

  total
}

spec fn guess(game: Game, painter: Painter) -> Int {
  (offers(game, painter) - offers(game, painter.rival())) / 3
}

spec fn offers(game: Game, painter: Painter) -> Int {
  range_list(0, panel_count).sum(panel => offer(game, painter, panel))
}

// What a panel would pay a painter, or nothing if they can't paint it.
spec fn offer(game: Game, painter: Painter, panel: Int) -> Int {
  claim 0 <= result <= 600

  if not (0 <= panel < panel_count) { return 0 }
  if not any color: Color { game.is_legal(painter, Move { panel, color }) } { return 0 }
  is_rivals = game.surfaces[mirror(panel)] is :painted(coat) and coat.painter != painter
  game.truck.design(panel).motif.rupees * (if is_rivals { 2 } else { 1 })
}

// Returns the best pot for the painter whose pick it is, or none if the draft is over. It rehearses
// a few quick games with each pot, so it notices when a color is worth keeping from its rival.
pub fn choose_pot(truck: Truck, draft: Draft, rehearsals: Size, edit rng: random.Rng) -> PotIndex? {
  claim (result is none) == (draft.turn() is none)
  claim if result is some(pot) { draft.owners[pot] is none }

  painter = try draft.turn()
  shuffled_pots(draft, edit rng).max_by(pot => {
    var lead = 0
    for _ in 0..rehearsals { lead += rehearse(truck, draft, pot, painter, edit rng) }
    (lead, draft.pots[pot].coats)
  })
}

fn shuffled_pots(draft: Draft, edit rng: random.Rng) -> List<PotIndex> {
  var pots = draft.free_pots()
  rng.shuffle(edit pots)
  pots
}

// Takes the pot, drafts the rest from the fullest down, and plays the game with a short lookahead.
// Returns how much more than their rival the painter earns.
fn rehearse(
  truck: Truck,
  before: Draft,
  pot: PotIndex,
  painter: Painter,
  edit rng: random.Rng,
) -> Int {
  var draft = copy before
  var next: PotIndex? = pot
  while next is some(index) {
    draft.pick(index) catch _ { panic("the computer tries only free pots") }
    next = shuffled_pots(draft, edit rng).max_by(free => draft.pots[free].coats)
  }

  var game = Game.after_draft(truck, draft)
  while choose_move(game, 1, edit rng) is some(move) { game = game.preview(move).game }
  game.wages(painter) - game.wages(painter.rival())
}
