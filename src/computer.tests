import random
import ./fixtures { after, last_red_coat, pots_holding, random_game, square_game, square_truck }
import ./search { affordable_lookahead, plain_lead }

fn chosen(game: Game, level: Level, seed: u32) -> Move {
  var rng = random.new(seed)
  choose_move(game, level.lookahead, edit rng) else panic("the game isn't over")
}

test "it finishes a rival's mirror when that's safe" (seed: u32) {
  game = after(square_game([4, 4, 0, 0], [4, 0, 4, 0]), [(0, :red)])
  expect chosen(game, :apprentice, seed) == Move { panel: 9, color: :red }
}

test "it turns down double pay that would strand two panels" (level: Level, seed: u32) {
  game = last_red_coat()
  expect game.preview(Move { panel: 9, color: :red }).receipt.net() == 400 - 600
  expect chosen(game, level, seed).color == :blue
}

test "it gives up double pay to set a trap" {
  game = after(square_game([1, 0, 0, 2], [1, 0, 2, 2]), [(3, :blue), (5, :blue), (10, :red)])
  expect game.preview(Move { panel: 1, color: :red }).receipt.net() == 400

  // It opens a third blue pair, which leaves the player with the last blue coat and nothing else.
  trap = game.preview(chosen(game, each(Level.journeyman, Level.ustad), 1))
  expect trap.receipt.net() == 200 and trap.game.turn == :player
  expect trap.game.legal_moves().all(reply => trap.game.preview(reply).receipt.net() < 0)
}

test "it chooses as well as a plain search does" {
  var rng = random.new(each(0..12))
  var game = random_game(edit rng)
  while rng.choice(game.legal_moves()) is some(random_move) {
    lookahead = affordable_lookahead(game, edit rng)
    move = choose_move(game, lookahead, edit rng) else panic("the game isn't over")
    expect plain_lead(after(game, [(move.panel, move.color)]), game.turn, lookahead)
      == plain_lead(game, game.turn, lookahead + 1)
    _ = game.paint(random_move)
  }

  expect choose_move(game, 2, edit rng) is none
}

test "even the apprentice beats random play" {
  var wins = 0
  for seed in 0..100 {
    var rng = random.new(seed)
    var game = random_game(edit rng)
    while rng.choice(game.legal_moves()) is some(random_move) {
      _ = game.paint(if game.turn is :player { random_move } else { chosen(game, :apprentice, 1) })
    }

    if game.wages(:computer) > game.wages(:player) { wins += 1 }
  }

  expect wins >= 75
}

test "it drafts only free pots, and takes the fullest if it doesn't rehearse" {
  var rng = random.new(each(0..3))
  rehearsals = each(0, 1)
  layout = truck.generate(edit rng)
  var picks = Draft(draft.deal(edit rng), :computer)
  while choose_pot(layout, picks, rehearsals, edit rng) is some(pot) {
    if rehearsals == 0 {
      expect picks.free_pots().all(other => picks.pots[other].coats <= picks.pots[pot].coats)
    }

    expect picks.pick(pot) succeeds
  }

  expect picks.turn() is none
}

test "it takes the pot whose rehearsals went best, and of those the fullest" {
  var rng = random.new(each(0..4))
  layout = truck.generate(edit rng)
  var picks = Draft(draft.deal(edit rng), each(Painter.all))
  for pot in shuffled_pots(picks, edit rng).first_items(4) { picks.pick(pot) }

  // A copy of the generator repeats the same rehearsals.
  var replay = copy rng, scores = Map<Int, (Int, Int)>()
  for pot in shuffled_pots(picks, edit replay) {
    leads = List.filled_by(3, _ => rehearse(layout, picks, pot, picks.first, edit replay))
    scores[pot] = (leads.sum(), picks.pots[pot].coats)
  }

  pot = choose_pot(layout, picks, 3, edit rng) else panic("four pots are left")
  expect scores.get(pot) == scores.values().max()
}

test "in a rehearsal, both painters take the fullest pots and then look one move ahead" {
  var rng = random.new(each(0..6))
  layout = truck.generate(edit rng)
  var picks = Draft(draft.deal(edit rng), :computer), replay = copy rng
  lead = rehearse(layout, picks, 0, :computer, edit rng)

  picks.pick(0)
  while choose_pot(layout, picks, 0, edit replay) is some(pot) { picks.pick(pot) }
  var game = Game.after_draft(layout, picks)
  while choose_move(game, 1, edit replay) is some(move) { _ = game.paint(move) }
  expect lead == game.wages(:computer) - game.wages(:player)
}

test "of two equally full pots, it takes the one that wins the game" {
  var rng = random.new(each(0..10))
  var picks = Draft(pots_holding([4, 3, 2, 3, 4, 3, 3, 4]), each(Painter.all))
  for pot in [4, 5, 0, 2, 6, 7] { picks.pick(pot) }

  // Taking all the red nearly always wins. Taking amber, and sharing every color, loses heavily.
  expect choose_pot(square_truck(), picks, Level.journeyman.rehearsals, edit rng) == 1
  expect rehearse(square_truck(), picks, 3, picks.first, edit rng) < 0
}
