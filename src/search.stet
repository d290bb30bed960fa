// Scores moves by looking ahead, for both the computer and the coach. `score` says what a move is
// worth, by plain minimax, and `worth` works that out quickly. Nothing here is left to chance.
part search_lemmas

import ./draft { Color, Painter }
import ./game { Game, Move, Preview, are_swapped, bare_count, can_force, pay, swapped }
import ./truck { Panel, mirror, panel_count, side_of }

// More than any game can pay.
const unbounded = 1_000_000

// Returns the best move without leaving anything to chance: a tie goes to the first that's listed.
pub fn first_best_move(game: Game, lookahead: Size) -> Move {
  require not game.is_over()
  claim is_best(game, result, lookahead) and is_first_with_its_score(game, result, lookahead)
  claim terminates

  moves = game.legal_moves()
  var best = 0, top = worth(game, moves[0], lookahead)
  for index in 1..moves.size {
    invariant 0 <= best < index and top == score(game, moves[best], lookahead)
    invariant every done in 0..index { score(game, moves[done], lookahead) <= top }
    invariant every earlier in 0..best { score(game, moves[earlier], lookahead) < top }

    // The search can give up on a move as soon as it's known to be no better.
    step = game.preview(moves[index])
    net = step.receipt.net()
    proof forecast_is_bounded(step.game, game.turn, lookahead)
    proof forecast_is_bounded(game.preview(moves[best]).game, game.turn, lookahead)
    later = outlook(step.game, game.turn, lookahead, top - net, unbounded)
    if net + later > top {
      best = index
      top = net + later
    }
  }

  moves[best]
}

pub spec fn is_best(game: Game, move: Move, lookahead: Size) -> Bool {
  game.is_legal(game.turn, move) and every other: Move {
    if game.is_legal(game.turn, other) {
      score(game, other, lookahead) <= score(game, move, lookahead)
    }
  }
}

// Each legal move that's listed before this one scores less.
pub spec fn is_first_with_its_score(game: Game, move: Move, lookahead: Size) -> Bool {
  moves = game.legal_moves()
  any at in 0..moves.size {
    moves[at] == move and every earlier in 0..at {
      score(game, moves[earlier], lookahead) < score(game, move, lookahead)
    }
  }
}

// What a legal move adds to its painter's lead in wages, and so after its penalties, plus what they
// stand to gain afterwards.
pub spec fn score(game: Game, move: Move, lookahead: Int) -> Int {
  require game.is_legal(game.turn, move), lookahead >= 0
  decreases (lookahead, 1)

  next = game.preview(move).game
  next.lead(game.turn) - game.lead(game.turn) + forecast(next, game.turn, lookahead)
}

// How much more than their rival a painter will earn from here, if both play their best for
// `lookahead` moves. It tries every legal move.
spec fn forecast(game: Game, painter: Painter, lookahead: Int) -> Int {
  require lookahead >= 0
  decreases (lookahead, 0)

  if lookahead == 0 or game.is_over() { return guess(game, painter) }
  best = largest(game.legal_moves().map(move => score(game, move, lookahead - 1)))
  if painter == game.turn { best } else { -best }
}

spec fn largest(scores: [Int]) -> Int {
  require scores.size > 0
  claim scores.has(result) and every other in scores { other <= result }

  if scores.size == 1 { scores[0] } else { max(scores[0], largest(scores[1..])) }
}

pub fn worth(game: Game, move: Move, lookahead: Size) -> Int {
  require game.is_legal(game.turn, move)
  claim result == score(game, move, lookahead)

  step = game.preview(move)
  proof forecast_is_bounded(step.game, game.turn, lookahead)
  step.receipt.net() + outlook(step.game, game.turn, lookahead, -unbounded, unbounded)
}

// Works out the forecast by an alpha-beta search. The result is exact if it's between `low` and
// `high`, and otherwise the forecast is at least as far outside them.
fn outlook(game: Game, painter: Painter, lookahead: Size, low: Int, high: Int) -> Int {
  decreases (lookahead, if painter == game.turn { 0 } else { 1 })
  proved require low < high
  proved require low < unbounded - stake(game) and high > stake(game) - unbounded
  claim if result > low { forecast(game, painter, lookahead) >= result }
  claim if result < high { forecast(game, painter, lookahead) <= result }

  if painter != game.turn { return -outlook(game, game.turn, lookahead, -high, -low) }
  if lookahead == 0 or game.is_over() { return estimate(game, painter) }

  steps = steps_to_try(game)
  spec exact = forecast(game, painter, lookahead)
  proof the_steps_are_enough(game, steps, lookahead)
  proof forecast_is_bounded(game, painter, lookahead)

  var best = -unbounded
  for index, step in steps {
    invariant best < high and (best <= low or best <= exact)
    invariant every done in 0..index { step_score(steps[done], painter, lookahead - 1) <= best }

    net = step.receipt.net()
    later = outlook(step.game, painter, lookahead - 1, max(low, best) - net, high - net)
    best = max(best, net + later)
    if best >= high { break }
  }

  best
}

// The most that the rest of a game could change a lead by, if every move stranded every panel.
spec fn stake(game: Game) -> Int { 300 * panel_count * bare_count(game.surfaces) }

fn steps_to_try(game: Game) -> List<Preview> {
  claim are_steps_of(game, result)

  moves = game.legal_moves().filter(move => not has_near_twin(game, move))
  prove every move: Move {
    moves.has(move) == (game.is_legal(game.turn, move) and not has_near_twin(game, move))
  }

  var steps = moves.map(move => game.preview(move))

  // Trying the promising moves first lets the search skip more of the others.
  steps.sort_by_int(step => -step.receipt.net() - estimate(step.game, game.turn))
  steps
}

// Opening a pair on the far side comes to the same as opening it on the near side.
fn has_near_twin(game: Game, move: Move) -> Bool {
  side_of(move.panel) is :far and game.surfaces[mirror(move.panel)] is :bare(_)
}

// A guess at the same amount where the search stops. It's discounted, so that pay in hand counts
// for more than pay on offer.
fn estimate(game: Game, painter: Painter) -> Int {
  claim result == guess(game, painter)

  (work_on_offer(game, painter) - work_on_offer(game, painter.rival())) / 3
}

// The pay for all the panels that a painter has an option on.
fn work_on_offer(game: Game, painter: Painter) -> Int {
  claim result == offers(game, painter)

  var total = 0
  for panel in 0..panel_count {
    invariant total == range_list(0, panel).sum(done => offer(game, painter, done))

    if Color.all.any(color => game.is_legal(painter, Move { panel, color })) {
      total += pay(game.truck.design(panel).motif, game.job_at(painter, panel))
    }
  }

  total
}

spec fn guess(game: Game, painter: Painter) -> Int {
  (offers(game, painter) - offers(game, painter.rival())) / 3
}

spec fn offers(game: Game, painter: Painter) -> Int {
  range_list(0, panel_count).sum(panel => offer(game, painter, panel))
}

// What a panel would pay a painter, or nothing if they can't paint it.
spec fn offer(game: Game, painter: Painter, panel: Int) -> Int {
  claim 0 <= result <= 600

  if not (0 <= panel < panel_count) { return 0 }
  if not any color: Color { game.is_legal(painter, Move { panel, color }) } { return 0 }
  is_rivals = game.surfaces[mirror(panel)] is :painted(coat) and coat.painter != painter
  game.truck.design(panel).motif.rupees * (if is_rivals { 2 } else { 1 })
}
