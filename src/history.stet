// The player's turns that still stand, each with all that's needed to go back to it, and how much
// coaching they've had.
import random
import ./draft { Draft, PotIndex }
import ./game { Game, Move }

// A pick or a move, with the pots or the game as they stood just before it.
pub type Action = pick(Draft, PotIndex) | paint(Game, Move)

pub data Turn {
  action: Action,
  rng: random.Rng,  // the computer's random numbers, so that play goes on from here in the same way
  is_typed: Bool,   // false if --auto played the turn
}

pub type History {
  pub readonly turns: List<Turn>,  // the oldest first
  pub readonly hints: Size,
  pub readonly take_backs: Size,
}
  claim every method { @hints >= old @hints and @take_backs >= old @take_backs }

pub fn History.new() -> History { History { turns: [], hints: 0, take_backs: 0 } }

pub fn History.count_hint(edit self) {
  claim self == History { ..old self, hints: old @hints + 1 }

  @hints += 1
}

pub fn History.record(edit self, take turn: Turn) {
  claim @turns == old @turns + [turn]
  claim @hints == old @hints and @take_backs == old @take_backs

  @turns.push(turn)
}

// Takes back the last turn that the player typed, and those played for them since. Returns the
// typed turn, or none if there isn't one.
pub fn History.undo(edit self) -> Turn? {
  claim is_take_back(old self, result, self)
  claim match result {
    some(turn) => turn.is_typed and (old @turns)[@turns.size + 1..].all(later => not later.is_typed)
    none => (old @turns).all(turn => not turn.is_typed)
  }

  @take_back(try @turns.find_last_where(turn => turn.is_typed))
}

// Takes back a move, counting from 1, and all the later ones. Returns that move's turn, or none if
// there's no such move.
pub fn History.retry(edit self, number: Int) -> Turn? {
  claim is_take_back(old self, result, self)
  claim match result {
    some(turn) => turn.action is :paint(_, _) and move_count(@turns) == number - 1
    none => not (1 <= number <= move_count(old @turns))
  }

  var moves_seen = 0
  for index in 0..@turns.size {
    if @turns[index].action is :paint(_, _) {
      moves_seen += 1
      if moves_seen == number { return @take_back(index) }
    }
  }

  none
}

fn History.take_back(edit self, index: Size) -> Turn {
  turn = @turns[index]
  @turns.truncate(index)
  @take_backs += 1
  turn
}

// The turn is just as it was recorded, it's gone along with the later ones, and the earlier ones
// stay. That counts as one take-back. If there's no turn, nothing has changed.
spec fn is_take_back(before: History, taken: Turn?, after: History) -> Bool {
  turn = taken else return after == before
  kept = after.turns.size
  kept < before.turns.size
    and before.turns[..kept + 1] == after.turns + [turn]
    and after.take_backs == before.take_backs + 1
    and after.hints == before.hints
}

spec fn move_count(turns: [Turn]) -> Int { turns.count(turn => turn.action is :paint(_, _)) }
