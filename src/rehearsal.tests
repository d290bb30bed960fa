import ./computer { Level }
import ./fixtures { pots_holding, square_truck }

test "it drafts only free pots, and takes the fullest if it doesn't rehearse" {
  var rng = random.new(each(0..3))
  rehearsals = each(0, 1)
  layout = truck.generate(edit rng)
  var picks = Draft(draft.deal(edit rng), :computer)
  while choose_pot(layout, picks, rehearsals, edit rng) is some(pot) {
    if rehearsals == 0 {
      expect picks.free_pots().all(other => picks.pots[other].coats <= picks.pots[pot].coats)
    }

    expect picks.pick(pot) succeeds
  }

  expect picks.turn() is none
}

test "it takes the pot whose rehearsals went best, and of those the fullest" {
  var rng = random.new(each(0..4))
  layout = truck.generate(edit rng)
  var picks = Draft(draft.deal(edit rng), each(Painter.all))
  for pot in shuffled_pots(picks, edit rng).first_items(4) { picks.pick(pot) }

  // A copy of the generator repeats the same rehearsals.
  var replay = copy rng, scores = Map<Int, (Int, Int)>()
  for pot in shuffled_pots(picks, edit replay) {
    leads = List.filled_by(3, _ => rehearse(layout, picks, pot, picks.first, edit replay))
    scores[pot] = (leads.sum(), picks.pots[pot].coats)
  }

  pot = choose_pot(layout, picks, 3, edit rng) else panic("four pots are left")
  expect scores.get(pot) == scores.values().max()
}

test "in a rehearsal, both painters take the fullest pots and then look one move ahead" {
  var rng = random.new(each(0..6))
  layout = truck.generate(edit rng)
  var picks = Draft(draft.deal(edit rng), :computer), replay = copy rng
  lead = rehearse(layout, picks, 0, :computer, edit rng)

  picks.pick(0)
  while choose_pot(layout, picks, 0, edit replay) is some(pot) { picks.pick(pot) }
  var game = Game.after_draft(layout, picks)
  while choose_move(game, 1, edit replay) is some(move) { _ = game.paint(move) }
  expect lead == game.wages(:computer) - game.wages(:player)
}

test "of two equally full pots, it takes the one that wins the game" {
  var rng = random.new(each(0..10))
  var picks = Draft(pots_holding([4, 3, 2, 3, 4, 3, 3, 4]), each(Painter.all))
  for pot in [4, 5, 0, 2, 6, 7] { picks.pick(pot) }

  // Taking all the red nearly always wins. Taking amber, and sharing every color, loses heavily.
  expect choose_pot(square_truck(), picks, Level.journeyman.rehearsals, edit rng) == 1
  expect rehearse(square_truck(), picks, 3, picks.first, edit rng) < 0
}
