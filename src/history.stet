// The player's picks and moves that still stand, each with all that's needed to go back to it, and
// how much coaching they've had.
import random
import ./draft { Draft, PotIndex }
import ./game { Game, Move }

pub type Stage = drafting(Draft) | painting(Game)

// All that the rest of a game depends on. It includes the computer's random numbers, so that play
// goes on from here in the same way every time.
pub data Position { stage: Stage, rng: random.Rng }

// A turn of the player's: how things stood when it began, and what they chose. `is_auto` says that
// they had no choice, and the program played it for them.
pub type Turn = pick(PickTurn) | paint(PaintTurn)
pub data PickTurn { draft: Draft, rng: random.Rng, pot: PotIndex, is_auto: Bool = false }
pub data PaintTurn { game: Game, rng: random.Rng, move: Move, is_auto: Bool = false }

pub fn Turn.start(self) -> Position {
  match self {
    :pick(turn) => Position { stage: :drafting(turn.draft), rng: turn.rng }
    :paint(turn) => Position { stage: :painting(turn.game), rng: turn.rng }
  }
}

pub type History {
  pub readonly picks: List<PickTurn>,
  pub readonly moves: List<PaintTurn>,
  pub readonly hints: Size,
  pub readonly take_backs: Size,
}
  claim every method { @hints >= old @hints and @take_backs >= old @take_backs }

pub fn History.new() -> History { History { picks: [], moves: [], hints: 0, take_backs: 0 } }

pub fn History.count_hint(edit self) {
  claim self == History { ..old self, hints: old @hints + 1 }

  @hints += 1
}

pub fn History.record(edit self, take turn: Turn) {
  claim @picks == if turn is :pick(pick) { old @picks + [pick] } else { old @picks }
  claim @moves == if turn is :paint(move) { old @moves + [move] } else { old @moves }
  claim @hints == old @hints and @take_backs == old @take_backs

  match take turn {
    :pick(pick) => @picks.push(pick)
    :paint(move) => @moves.push(move)
  }
}

// Takes back the last turn that the player typed, and those played for them since. Returns the
// typed turn, or none if there isn't one.
pub fn History.undo(edit self) -> Turn? {
  // The turn is just as it was recorded, and the earlier ones stay as they are.
  claim match result {
    some(:paint(move)) => @moves.size < (old @moves).size
      and (old @moves)[..@moves.size + 1] == @moves + [move]
      and @picks == old @picks
    some(:pick(pick)) => @picks.size < (old @picks).size
      and (old @picks)[..@picks.size + 1] == @picks + [pick]
      and @moves.is_empty()
    none => self == old self
  }

  // It was typed, and no later one was.
  claim match result {
    some(:paint(move)) =>
      not move.is_auto and (old @moves)[@moves.size + 1..].all(turn => turn.is_auto)
    some(:pick(pick)) => not pick.is_auto
      and (old @picks)[@picks.size + 1..].all(turn => turn.is_auto)
      and (old @moves).all(turn => turn.is_auto)
    none => (old @picks).all(turn => turn.is_auto) and (old @moves).all(turn => turn.is_auto)
  }

  claim @hints == old @hints
  claim @take_backs == old @take_backs + if result is none { 0 } else { 1 }

  if @moves.find_last_where(turn => not turn.is_auto) is some(last) { return @retry(last + 1) }
  index = try @picks.find_last_where(turn => not turn.is_auto)
  pick = @picks[index]
  @picks.truncate(index)
  @moves.clear()
  @take_backs += 1
  :pick(pick)
}

// Takes back a move, counting from 1, and all the later ones. Returns that move's turn, or none if
// there's no such move.
pub fn History.retry(edit self, number: Int) -> Turn? {
  claim if 1 <= number <= (old @moves).size {
    result == Turn.paint((old @moves)[number - 1])
      and @moves == (old @moves)[..number - 1]
      and @take_backs == old @take_backs + 1
  } else {
    result is none and self == old self
  }

  claim @picks == old @picks and @hints == old @hints

  if not (1 <= number <= @moves.size) { return none }
  move = @moves[number - 1]
  @moves.truncate(number - 1)
  @take_backs += 1
  :paint(move)
}
