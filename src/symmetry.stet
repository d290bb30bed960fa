// Proves that swapping a panel with its mirror makes no difference to how a game plays. That's why
// the search need only open a pair on one side.
part of game

pub spec fn swapped(panel: Panel, pair: Panel) -> Panel {
  if panel == pair or panel == mirror(pair) { mirror(panel) } else { panel }
}

pub spec fn Move.swapped(self, pair: Panel) -> Move {
  Move { panel: swapped(@panel, pair), color: @color }
}

spec fn surfaces_are_swapped(a: Surfaces, b: Surfaces, pair: Panel) -> Bool {
  b[pair] == a[mirror(pair)] and b[mirror(pair)] == a[pair] and every panel in 0..panel_count {
    if panel != pair and panel != mirror(pair) { b[panel] == a[panel] }
  }
}

// The games are the same, except that the panel `pair` has changed places with its mirror.
pub spec fn are_swapped(a: Game, b: Game, pair: Panel) -> Bool {
  a.truck == b.truck
    and a.turn == b.turn
    and (every painter: Painter, color: Color {
      a.coats(painter, color) == b.coats(painter, color)
    })
    and surfaces_are_swapped(a.surfaces, b.surfaces, pair)
}

pub proof fn a_bare_pair_is_symmetric(game: Game, pair: Panel) {
  require game.surfaces[pair] is :bare(_) and game.surfaces[mirror(pair)] is :bare(_)
  claim are_swapped(game, game, pair)
}

pub proof fn swapping_keeps_the_lead(a: Game, b: Game, pair: Panel, painter: Painter) {
  require are_swapped(a, b, pair)
  claim a.lead(painter) == b.lead(painter)

  swapping_keeps_earnings(a.surfaces, b.surfaces, pair, painter)
}

proof fn swapping_keeps_earnings(a: Surfaces, b: Surfaces, pair: Panel, painter: Painter) {
  require surfaces_are_swapped(a, b, pair)
  claim earned(a, painter) == earned(b, painter)
}

proof fn swapping_keeps_a_move(
  a: Surfaces,
  b: Surfaces,
  pair: Panel,
  a_shelf: Shelf,
  b_shelf: Shelf,
) {
  require surfaces_are_swapped(a, b, pair)
  require every color: Color { a_shelf[Int(color)] == b_shelf[Int(color)] }
  claim has_move(a, a_shelf) == has_move(b, b_shelf)
}

proof fn swapping_keeps_a_strokes_effect(a: Game, b: Game, pair: Panel, move: Move, panel: Panel) {
  require are_swapped(a, b, pair)
  claim surface_after(a, move, panel) == surface_after(b, move.swapped(pair), swapped(panel, pair))
}

// Swapped moves keep two games swapped.
pub proof fn swapping_lasts(a: Game, b: Game, pair: Panel, move: Move, next_a: Game, next_b: Game) {
  require are_swapped(a, b, pair)
  require leads_to(a, move, next_a) and leads_to(b, move.swapped(pair), next_b)
  claim are_swapped(next_a, next_b, pair)

  prove every panel in 0..panel_count {
    next_a.surfaces[panel] == next_b.surfaces[swapped(panel, pair)]
  } by {
    swapping_keeps_a_strokes_effect(a, b, pair, move, panel)
  }

  rival = Int(a.turn.rival())
  prove every painter: Painter, color: Color {
    next_a.coats(painter, color) == next_b.coats(painter, color)
  }

  swapping_keeps_a_move(
    next_a.surfaces,
    next_b.surfaces,
    pair,
    next_a.shelves[rival],
    next_b.shelves[rival],
  )
}
