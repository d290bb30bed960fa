// Trucks and games that several modules' tests use.
import random
import ./draft { Color, Draft, Painter, Pot, Shelf, pot_count }
import ./game { Game, Move }
import ./truck { Design, Panel, Truck }

// Nine equal flowers, numbered in reading order:
//
//   0 1 2     9 10 11
//   3 4 5    12 13 14
//   6 7 8    15 16 17
pub fn square_truck() -> Truck {
  flower = Design { motif: :flower, column: 0, row: 0, width: 1, height: 1 }
  var designs = [flower; truck.design_count]
  for index, edit design in designs {
    design = Design { ..flower, column: index % 3, row: index / 3 }
  }

  Truck(designs)
}

// A game on the square truck, in which the player moves first. A shelf is red, amber, green, blue.
pub fn square_game(player: Shelf, computer: Shelf) -> Game {
  Game(square_truck(), player, computer, :player)
}

// Two pots each of red, amber, green and blue, with these numbers of coats.
pub fn pots_holding(coats: [Int; pot_count]) -> [Pot; pot_count] {
  var pots = [Pot { color: :red, coats: 2 }; pot_count]
  for index, edit pot in pots {
    pot = Pot { color: Color.all[index / 2], coats: coats[index] }
  }

  pots
}

// A generated truck, after a random draft.
pub fn random_game(edit rng: random.Rng) -> Game {
  first = Painter.all[rng.below(2)]
  var picks = Draft(draft.deal(edit rng), first)
  while rng.choice(picks.free_pots()) is some(index) { picks.pick(index) }
  Game.after_draft(truck.generate(edit rng), picks)
}

// The game once these moves are made, each by the painter whose turn it is.
pub fn after(start: Game, moves: [(Panel, Color)]) -> Game {
  var game = start
  for (panel, color) in moves { _ = game.paint(Move { panel, color }) }
  game
}

// Neither painter will run out of any color.
pub fn well_stocked(layout: Truck = square_truck()) -> Game {
  Game(layout, [9, 9, 9, 9], [9, 9, 9, 9], :player)
}

// Three mirrors wait for red, and the computer, whose turn it is, has the last coat.
pub fn last_red_coat() -> Game {
  after(square_game([2, 1, 0, 0], [2, 0, 0, 2]), [(0, :red), (2, :red), (6, :red)])
}
