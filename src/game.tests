import random
import ./fixtures { after, random_game, square_game, well_stocked }

test "a panel restricts its neighbors on both sides, and reserves its mirror" {
  game = after(well_stocked(), [(0, :red)])
  expect game.refusal(Move { panel: 0, color: :blue }) == Refusal.already_painted
  expect game.refusal(Move { panel: 1, color: :red }) == Refusal.clashes_with(0)
  expect game.refusal(Move { panel: 10, color: :red }) == Refusal.clashes_with(9)
  expect game.refusal(Move { panel: 9, color: :blue }) == Refusal.reserved_for(:red)
  expect game.refusal(Move { panel: 9, color: :red }) is none
  expect game.refusal(Move { panel: 4, color: :red }) is none  // It only shares a corner.
}

test "a rival's mirror pays double, and your own pays the plain rate" {
  var game = after(well_stocked(), [(0, :red), (9, :red)])
  expect (game.wages(:player), game.wages(:computer)) == (200, 400)
  game = after(game, [(1, :blue), (2, :red), (10, :blue)])
  expect (game.wages(:player), game.wages(:computer)) == (600, 600)
}

test "the fourth color around a design strands both of its panels, and they're charged once" {
  var game = after(well_stocked(), [(1, :red), (3, :amber), (5, :green), (7, :blue)])
  expect game.surfaces[4] == :stranded(:computer) and game.surfaces[13] == :stranded(:computer)
  expect (game.wages(:player), game.wages(:computer)) == (400, 400 - 600)
  expect game.refusal(Move { panel: 4, color: :red }) == Refusal.is_stranded

  game = after(game, [(10, :red), (12, :amber)])
  expect (game.wages(:player), game.wages(:computer)) == (600, 0)
}

test "the last coat of a color strands the mirrors that wait for it" {
  var game = after(square_game([1, 9, 9, 9], [1, 9, 9, 9]), [(0, :red)])
  expect game.surfaces[9].allows(:red)  // The computer could still paint it.
  game = after(game, [(8, :red)])
  expect game.surfaces[9] == :stranded(:computer) and game.surfaces[17] == :stranded(:computer)
  expect (game.wages(:player), game.wages(:computer)) == (200, 200 - 600)
}

test "a stranded panel isn't blamed for a refusal" {
  game = after(square_game([2, 9, 9, 9], [1, 9, 9, 9]), [(0, :red), (2, :red), (11, :red)])
  expect game.surfaces[9] == :stranded(:player)
  expect game.refusal(Move { panel: 12, color: :red }) == Refusal.out_of_paint

  // A neighbor that really is red is still named.
  expect game.refusal(Move { panel: 3, color: :red }) == Refusal.clashes_with(0)
  expect game.refusal(Move { panel: 10, color: :red }) == Refusal.clashes_with(11)
}

test "you can't use your rival's paint, and a painter who can't move is passed over" {
  var game = square_game([9, 0, 0, 0], [0, 0, 0, 2])
  expect game.paint(Move { panel: 0, color: :blue }) fails Refusal.out_of_paint
  game = after(game, [(0, :red), (4, :blue), (9, :red), (13, :blue), (2, :red)])
  expect game.turn == :player and not game.is_over()
}

// The player's turn, once these designs are finished on both sides, in a check of green and blue.
// That leaves the player with just this much red and amber.
fn endgame(finished: [Panel], red: Size, amber: Size) -> Game {
  greens = finished.count(panel => panel % 2 == 0)
  var game = square_game([red, amber, greens, finished.size - greens], [9, 9, 9, 9])
  for panel in finished {
    color: Color = if panel % 2 == 0 { :green } else { :blue }
    game = after(game, [(panel, color), (mirror(panel), color)])
  }

  game
}

test "a panel and its mirror in one color are no choice, but two colors are" {
  finished: List<Panel> = [0, 1, 2, 3, 4, 5, 6, 7]
  expect endgame(finished, red: 1, amber: 0).forced_move() == Move { panel: 8, color: :red }
  expect endgame(finished, red: 1, amber: 1).forced_move() is none
}

test "an only move is forced, even on the far side, and a finished game has none" {
  var game = after(endgame([1, 2, 3, 4, 5, 6, 7], red: 2, amber: 0), [(0, :red), (8, :amber)])
  expect game.forced_move() == Move { panel: 9, color: :red }
  game = after(game, [(9, :red), (17, :amber)])
  expect game.is_over() and game.forced_move() is none
}

test "two panels that aren't mirrors are a choice, even in one color" {
  game = after(endgame([1, 2, 3, 4, 5, 6, 7], red: 2, amber: 0), [
    (each(0, 9), :red),
    (each(8, 17), :red),
  ])
  expect game.legal_moves().size == 2 and game.forced_move() is none
}

// A slow model, written from the rules' words. It keeps only the moves, and works out the rest.
data Entry { painter: Painter, panel: Int, color: Color }
data Model { truck: Truck, shelves: [Shelf; 2], history: List<Entry> = [] }

fn Model.coats(self, painter: Painter, color: Color) -> Int {
  used = @history.count(entry => entry.painter == painter and entry.color == color)
  @shelves[Int(painter)][Int(color)] - used
}

fn Model.is_painted(self, panel: Int) -> Bool { @history.any(entry => entry.panel == panel) }

fn are_neighbors(a: truck.Design, b: truck.Design) -> Bool {
  for a_column in a.column..a.column + a.width {
    for a_row in a.row..a.row + a.height {
      for b_column in b.column..b.column + b.width {
        for b_row in b.row..b.row + b.height {
          if a != b and (a_column - b_column).abs() + (a_row - b_row).abs() == 1 { return true }
        }
      }
    }
  }

  false
}

fn Model.may_paint(self, painter: Painter, panel: Int, color: Color) -> Bool {
  if @is_painted(panel) or @coats(painter, color) == 0 { return false }
  @history.all(entry => {
    if entry.panel % 9 == panel % 9 { return entry.color == color }
    entry.color != color
      or not are_neighbors(@truck.designs[entry.panel % 9], @truck.designs[panel % 9])
  })
}

fn Model.moves(self, painter: Painter) -> List<Move> {
  var moves = List<Move>()
  for panel in 0..18 {
    for color in Color.all {
      if @may_paint(painter, panel, color) { moves.push(Move { panel, color }) }
    }
  }

  moves
}

fn Model.stranded_count(self) -> Int {
  moves = @moves(:player) + @moves(:computer)
  var count = 0
  for panel in 0..18 {
    if not @is_painted(panel) and not moves.any(move => move.panel == panel) { count += 1 }
  }

  count
}

// Makes the move, and returns its pay less its penalties.
fn Model.paint(edit self, painter: Painter, move: Move) -> Int {
  rate = match @truck.designs[move.panel % 9].motif {
    :border => 100
    :flower => 200
    :bird => 300
  }

  is_rivals = @history.any(entry => entry.panel % 9 == move.panel % 9 and entry.painter != painter)
  stranded_before = @stranded_count()
  @history.push(Entry { painter, panel: move.panel, color: move.color })
  (if is_rivals { 2 * rate } else { rate }) - 300 * (@stranded_count() - stranded_before)
}

test "whole games agree with the model on every move, refusal, turn and wage" (seed: u32) {
  var rng = random.new(seed)
  var game = random_game(edit rng)
  var model = Model { truck: game.truck, shelves: game.shelves }
  var turn = game.turn, wages = [0, 0]
  while rng.choice(model.moves(turn)) is some(move) {
    expect game.turn == turn and not game.is_over()
    for panel in 0..18 {
      for color in Color.all {
        var tried = copy game
        if model.may_paint(turn, panel, color) {
          expect game.refusal(Move { panel, color }) is none
        } else {
          expect tried.paint(Move { panel, color }) fails _
          expect tried == game
        }
      }
    }

    expect game.legal_moves() == model.moves(turn)
    net = model.paint(turn, move)
    expect game.paint(move).net() == net
    wages[Int(turn)] += net
    expect [game.wages(:player), game.wages(:computer)] == wages
    if not model.moves(turn.rival()).is_empty() { turn = turn.rival() }
  }

  expect game.is_over()
}

test "a game starts unpainted, with the paint that each painter drafted" (first: Painter) {
  var rng = random.new(8)
  layout = truck.generate(edit rng)
  var picks = Draft(draft.deal(edit rng), first)
  for pot in [0, 2, 1, 3, 4, 6, 5, 7] { picks.pick(pot) }

  game = Game.after_draft(layout, picks)
  expect game.turn == first and game.surfaces == unpainted
  expect Color.all.map(color => game.coats(first, color)) == [6, 0, 6, 0]
  expect Color.all.map(color => game.coats(first.rival(), color)) == [0, 4, 0, 7]
}
