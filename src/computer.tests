import random
import ./fixtures { after, last_red_coat, random_game, square_game }
import ./search { affordable_lookahead, plain_lead }

fn chosen(game: Game, level: Level, seed: u32) -> Move {
  var rng = random.new(seed)
  choose_move(game, level.lookahead, edit rng) else panic("the game isn't over")
}

test "it finishes a rival's mirror when that's safe" (seed: u32) {
  game = after(square_game([4, 4, 0, 0], [4, 0, 4, 0]), [(0, :red)])
  expect chosen(game, :apprentice, seed) == Move { panel: 9, color: :red }
}

test "it turns down double pay that would strand two panels" (level: Level, seed: u32) {
  game = last_red_coat()
  expect game.preview(Move { panel: 9, color: :red }).receipt.net() == 400 - 600
  expect chosen(game, level, seed).color == :blue
}

test "it gives up double pay to set a trap" {
  game = after(square_game([1, 0, 0, 2], [1, 0, 2, 2]), [(3, :blue), (5, :blue), (10, :red)])
  expect game.preview(Move { panel: 1, color: :red }).receipt.net() == 400

  // It opens a third blue pair, which leaves the player with the last blue coat and nothing else.
  trap = game.preview(chosen(game, each(Level.journeyman, Level.ustad), 1))
  expect trap.receipt.net() == 200 and trap.game.turn == :player
  expect trap.game.legal_moves().all(reply => trap.game.preview(reply).receipt.net() < 0)
}

test "it chooses as well as a plain search does" {
  var rng = random.new(each(0..12))
  var game = random_game(edit rng)
  while rng.choice(game.legal_moves()) is some(random_move) {
    lookahead = affordable_lookahead(game, edit rng)
    move = choose_move(game, lookahead, edit rng) else panic("the game isn't over")
    expect plain_lead(after(game, [(move.panel, move.color)]), game.turn, lookahead)
      == plain_lead(game, game.turn, lookahead + 1)
    _ = game.paint(random_move)
  }

  expect choose_move(game, 2, edit rng) is none
}

test "even the apprentice beats random play" {
  var wins = 0
  for seed in 0..100 {
    var rng = random.new(seed)
    var game = random_game(edit rng)
    while rng.choice(game.legal_moves()) is some(random_move) {
      _ = game.paint(if game.turn is :player { random_move } else { chosen(game, :apprentice, 1) })
    }

    if game.wages(:computer) > game.wages(:player) { wins += 1 }
  }

  expect wins >= 75
}
