// The coach's advice, which is the same whichever level is being played. It draws no random
// numbers, so asking for it can't change the computer's play.
import ./computer { Level }
import ./game { Game, Move, bare_count, can_force }
import ./search { is_best, is_first_with_its_score, score }

const max_endgame_panels = 10

pub fn hint(game: Game) -> Move {
  require not game.is_over()
  claim is_hint(game, result)

  // In the endgame, it gives up no lead that could be forced, so no win or draw.
  claim every lead: Int {
    if is_endgame(game) and can_force(game, game.turn, lead) {
      can_force(game.preview(result).game, game.turn, lead)
    }
  }

  depth = search_depth(game)
  prove every move: Move, lead: Int {
    if is_endgame(game) and game.is_legal(game.turn, move) {
      can_force(game.preview(move).game, game.turn, lead)
        == (game.lead(game.turn) + score(game, move, depth) >= lead)
    }
  } by {
    search.a_full_score_is_exact(game, move, depth, lead)
  }

  search.first_best_move(game, depth)
}

// `rupees` is roughly how much more the hint scores than the move that was made.
pub type Remark = good | beaten_by(hint: Move, rupees: Int)

pub fn review(game: Game, move: Move) -> Remark {
  require game.is_legal(game.turn, move)

  // A move is good if nothing outscores it by as much as Rs 50, so a hint always is.
  claim if is_best(game, move, promised_depth(game)) { result is :good }
  claim (result is :good) == every other: Move {
    if game.is_legal(game.turn, other) { advantage(game, other, move) < 50 }
  }

  // Otherwise it names the hint, which really is better, and the gap to the nearest Rs 100.
  claim if result is :beaten_by(better, rupees) {
    is_hint(game, better)
      and rupees > 0
      and rupees % 100 == 0
      and (advantage(game, better, move) - rupees).abs() <= 50
  }

  depth = search_depth(game)
  best = hint(game)
  gap = search.worth(game, best, depth) - search.worth(game, move, depth)
  rupees = (gap + 50) / 100 * 100
  if rupees == 0 { :good } else { :beaten_by(best, rupees) }
}

// The coach looks as far as the ustad does, until few enough panels are left to look to the end.
// Each move paints one of them, so the game can't outlast that many moves.
fn search_depth(game: Game) -> Size {
  claim result == promised_depth(game)

  left = game.panels_left()
  if left <= max_endgame_panels { left } else { Level.ustad.lookahead }
}

// These two spell out the 10 and the 4 that README.md promises. If they used the code's names for
// them, a change to max_endgame_panels or to the ustad's level would change the promise too, and
// still be proved.
spec fn is_endgame(game: Game) -> Bool { bare_count(game.surfaces) <= 10 }

spec fn promised_depth(game: Game) -> Size {
  if is_endgame(game) { bare_count(game.surfaces) } else { 4 }
}

// No legal move outscores this one, and of those that tie with it, it's listed first.
spec fn is_hint(game: Game, move: Move) -> Bool {
  depth = promised_depth(game)
  is_best(game, move, depth) and is_first_with_its_score(game, move, depth)
}

// How much more one move scores than another.
spec fn advantage(game: Game, move: Move, other: Move) -> Int {
  require game.is_legal(game.turn, move), game.is_legal(game.turn, other)

  depth = promised_depth(game)
  score(game, move, depth) - score(game, other, depth)
}
