import random

fn dealt(seed: u32, first: Painter) -> Draft {
  var rng = random.new(seed)
  Draft(deal(edit rng), first)
}

test "there are two pots of each color" (seed: u32, color: Color) {
  expect dealt(seed, :player).pots.count(pot => pot.color == color) == 2
}

test "the picks alternate, and each painter gets the paint of their own picks" (
  seed: u32,
  first: Painter,
) {
  var draft = dealt(seed, first), rng = random.new(seed)
  var coats = Map<(Painter, Color), Int>()
  second = first.rival()
  for painter in [first, second, first, second, first, second, first, second] {
    expect draft.turn() == painter
    index = rng.choice(draft.free_pots()) else panic("a pot is left")
    draft.pick(index)
    pot = draft.pots[index]
    coats.get_or_insert((painter, pot.color), 0) += pot.coats
  }

  expect draft.turn() is none
  for painter in Painter.all {
    for color in Color.all {
      expect draft.shelf(painter)[Int(color)] == (coats.get((painter, color)) else 0)
    }
  }
}

test "a pot can't be taken twice, and trying costs no turn" {
  var draft = dealt(1, :player)
  draft.pick(3)
  expect draft.pick(3) fails PotTaken {}
  expect draft.owners[3] == Painter.player
  expect draft.turn() == Painter.computer
}

test "only the last pot is forced" (seed: u32, first: Painter) {
  var draft = dealt(seed, first), rng = random.new(seed), order = draft.free_pots()
  rng.shuffle(edit order)
  for pot in order[..7] {
    expect draft.forced_pot() is none
    draft.pick(pot)
  }

  expect draft.forced_pot() == order[7]
  draft.pick(order[7])
  expect draft.forced_pot() is none
}
