// The player's picks and moves that still stand, each with all that's needed to go back to it, and
// how much coaching they've had.
import random
import ./draft { Draft, PotIndex }
import ./game { Game, Move }

pub type Stage = drafting(Draft) | painting(Game)

// All that the rest of a game depends on. It includes the computer's random numbers, so that play
// goes on from here in the same way every time.
pub data Position { stage: Stage, rng: random.Rng }

// A turn of the player's: how things stood when it began, and what they chose.
pub type Turn = pick(PickTurn) | paint(PaintTurn)
pub data PickTurn { draft: Draft, rng: random.Rng, pot: PotIndex }
pub data PaintTurn { game: Game, rng: random.Rng, move: Move }

pub fn Turn.start(self) -> Position {
  match self {
    :pick(turn) => Position { stage: :drafting(turn.draft), rng: turn.rng }
    :paint(turn) => Position { stage: :painting(turn.game), rng: turn.rng }
  }
}

pub type History {
  pub readonly picks: List<PickTurn>,
  pub readonly moves: List<PaintTurn>,
  pub readonly hints: Size,
  pub readonly take_backs: Size,
}

pub fn History.new() -> History { History { picks: [], moves: [], hints: 0, take_backs: 0 } }

pub fn History.count_hint(edit self) { @hints += 1 }

pub fn History.record(edit self, take turn: Turn) {
  match take turn {
    :pick(pick) => @picks.push(pick)
    :paint(move) => @moves.push(move)
  }
}

// Takes back the last turn and returns it, or returns none if there isn't one.
pub fn History.undo(edit self) -> Turn? {
  turn: Turn = if @moves.pop() is some(move) { :paint(move) } else { :pick(try @picks.pop()) }
  @take_backs += 1
  turn
}

// Takes back a move, counting from 1, and all the later ones. Returns that move's turn, or none if
// there's no such move.
pub fn History.retry(edit self, number: Int) -> Turn? {
  if not (1 <= number <= @moves.size) { return none }
  @moves.truncate(number)
  @undo()
}
