// Runs one game, a line at a time. This is the only module that reads or prints.
import cli
import io
import random
import terminal
import ./coach
import ./commands { Anytime, Command }
import ./computer { Level }
import ./draft { Draft, Painter, PotIndex }
import ./game { Game, Move }
import ./history { History, Turn }
import ./messages
import ./picture
import ./rehearsal
import ./search
import ./truck { Truck }

// Panels of the Truck: a coloring duel on a Karachi truck.
data Options {
  seed: u32?,                  // which truck and pots to play with (random if left out)
  level: Level = :journeyman,  // how well the computer plays
  second: Bool,                // let the computer pick and paint first
  auto: Bool,                  // play your turn for you whenever you have no choice
}

Options is cli.Cli { seed as "--seed N", level as "--level" }

// The player quit before the game was over.
type WalkedOut {}

// The player took a turn back. `play` catches this, and starts again from where that turn began.
type WentBack { to: Turn }

unique type Session {
  input: io.Reader,
  rng: random.Rng,
  level: Level,
  in_color: Bool,
  has_auto_option: Bool,
  history: History,
}

// The end of input counts as quitting.
fn Session.ask(edit self, prompt: Str) -> Command? {
  Console.print(prompt)
  line = @input.read_line() else return :quit
  commands.parse(line)
}

fn Session.show_truck(self, layout: Truck, surfaces: game.Surfaces) {
  Console.print("")
  for line in picture.draw(layout, surfaces, @in_color) { Console.print(line) }
}

fn Session.review(self) {
  var number = 0
  for turn in @history.turns {
    :paint(game, move) = turn.action else continue
    number += 1
    Console.print(messages.move_reviewed(number, move, coach.review(game, move)))
  }

  if number == 0 { Console.print("You haven't painted anything yet.") }
}

// A take-back doesn't return. It fails with WentBack, to leave the turn that's being played.
fn Session.obey(edit self, command: Anytime) {
  match command {
    :help => Console.print(messages.rules())
    :review => @review()
    :undo => match @history.undo() {
      some(turn) => fail WentBack { to: turn }
      none => Console.print("There's nothing to take back.")
    }
    :retry(typed) => if typed is some(number) and @history.retry(number) is some(turn) {
      fail WentBack { to: turn }
    } else {
      Console.print("Retry which move? Type review to see their numbers.")
    }
  }
}

fn Session.run_draft(edit self, layout: Truck, edit picks: Draft) {
  while picks.turn() is some(painter) {
    pot = match painter {
      :player => @player_pot(layout, picks)
      :computer => rehearsal.choose_pot(layout, picks, @level.rehearsals, edit @rng)
        else panic("the draft isn't over")
    }

    make_pick(edit picks, painter, pot)
  }
}

fn make_pick(edit picks: Draft, painter: Painter, pot: PotIndex) {
  picks.pick(pot) catch _ { panic("only a free pot is chosen") }
  Console.print(messages.pot_picked(picks, painter, pot))
}

fn Session.player_pot(edit self, layout: Truck, picks: Draft, must_ask: Bool = false) -> PotIndex {
  // With --auto the last pot is taken without asking, unless `must_ask` is set. On any other turn,
  // the player chooses.
  spec is_forced = (old @has_auto_option)
    and not must_ask
    and any pot: PotIndex { picks.is_last_pot(pot) }
  claim if is_forced {
    succeeds and picks.is_last_pot(result) and Session.ask never called
  }

  claim if succeeds and not is_forced {
    any Session.ask_for_pot(_, _, _) returned pot { pot == result }
  }

  // Whatever is asked, the computer's random numbers are left alone, and only the pick is recorded.
  claim @rng == old @rng
  claim if succeeds {
    turn = Turn { action: :pick(picks, result), rng: @rng, is_typed: not is_forced }
    @history.turns == old @history.turns + [turn]
  }

  forced = if @has_auto_option and not must_ask { picks.forced_pot() } else { none }
  if forced is not none { Console.print(messages.no_choice) }
  pot = forced else @ask_for_pot(layout, picks)
  @history.record(Turn { action: :pick(picks, pot), rng: @rng, is_typed: forced is none })
  pot
}

fn Session.ask_for_pot(edit self, layout: Truck, picks: Draft) -> PotIndex {
  Console.print("\n{messages.pots(picks)}")
  loop {
    match @ask("Pick a pot by its number. Each coat paints one panel.") {
      some(:pick(pot)) if picks.owners[pot] is none => return pot
      some(:pick(pot)) => Console.print("Pot {pot + 1} is taken.")
      some(:paint(_) | :hint) => Console.print("Painting starts when all the pots are taken.")
      some(:moves) => Console.print(messages.pots(picks))
      some(:show) => {
        @show_truck(layout, game.unpainted)
        Console.print(messages.pots(picks))
      }
      some(:anytime(command)) => @obey(command)
      some(:quit) => fail WalkedOut {}
      none => Console.print("That isn't a pot's number. Type help for the rules.")
    }
  }
}

fn Session.run_painting(edit self, edit game: Game) {
  claim if succeeds { game.is_over() }

  while not game.is_over() {
    move = @next_move(game)
    make_move(edit game, move)
  }
}

fn make_move(edit game: Game, move: Move) {
  painter = game.turn
  receipt = game.paint(move) catch _ { panic("only a legal move is chosen") }
  Console.print(messages.move_made(game, painter, move, receipt))
  if game.turn == painter and not game.is_over() {
    Console.print(messages.passed_over(painter.rival()))
  }
}

fn Session.next_move(edit self, game: Game) -> Move {
  claim if succeeds { game.is_legal(game.turn, result) }
  claim if game.turn is :computer {
    succeeds and search.is_best(game, result, (old @level).lookahead)
  }

  match game.turn {
    :player => @player_move(game)
    :computer => computer.choose_move(game, @level.lookahead, edit @rng)
      else panic("the painter whose turn it is has a move")
  }
}

fn Session.show_game(self, game: Game) {
  @show_truck(game.truck, game.surfaces)
  Console.print(messages.standings(game))
}

fn Session.player_move(edit self, game: Game, must_ask: Bool = false) -> Move {
  claim if succeeds { game.is_legal(game.turn, result) }

  // With --auto and no choice, a legal move is made without asking, unless `must_ask` is set.
  // Otherwise the player chooses.
  spec is_forced =
    (old @has_auto_option) and not must_ask and not game.has_choice() and not game.is_over()
  claim if is_forced {
    succeeds and result == game.forced_move() and Session.ask never called
  }

  claim if succeeds and not is_forced {
    any Session.ask_for_move(_, _) returned move { move == result }
  }

  // Whatever is asked, the computer's random numbers are left alone, and only the move is recorded.
  claim @rng == old @rng
  claim if succeeds {
    turn = Turn { action: :paint(game, result), rng: @rng, is_typed: not is_forced }
    @history.turns == old @history.turns + [turn]
  }

  forced = if @has_auto_option and not must_ask { game.forced_move() } else { none }
  if forced is not none { Console.print(messages.no_choice) }
  move = forced else @ask_for_move(game)
  @history.record(Turn { action: :paint(game, move), rng: @rng, is_typed: forced is none })
  move
}

fn Session.ask_for_move(edit self, game: Game) -> Move {
  @show_game(game)
  loop {
    match @ask("Your move? Type a panel and a color, or moves, help or quit.") {
      some(:paint(move)) => match game.refusal(move) {
        none => return move
        some(reason) => Console.print(messages.move_refused(move, reason))
      }
      some(:moves) => Console.print(messages.legal_moves(game))
      some(:hint) => {
        @history.count_hint()
        Console.print(messages.hint(coach.hint(game)))
      }
      some(:show) => @show_game(game)
      some(:anytime(command)) => @obey(command)
      some(:quit) => fail WalkedOut {}
      some(:pick(_)) | none => Console.print("That isn't a move. One looks like N3 red.")
    }
  }
}

fn Session.show_payslip(self, game: Game) {
  @show_truck(game.truck, game.surfaces)
  Console.print("\n{messages.payslip(game)}")
  if @history.hints > 0 or @history.take_backs > 0 {
    Console.print("Hints: {@history.hints}. Take-backs: {@history.take_backs}.")
  }
}

fn Session.run_game_over(edit self, game: Game) {
  @show_payslip(game)
  loop {
    match @ask("Game over. Type review, undo, retry and a number, or quit.") {
      some(:show) => @show_payslip(game)
      some(:anytime(command)) => @obey(command)
      some(:quit) => break
      some(:pick(_) | :paint(_) | :moves | :hint) | none => Console.print("The game is over.")
    }
  }

  Console.print("Khuda hafiz!")
}

fn Session.play_from_draft(edit self, layout: Truck, start: Draft) {
  var picks = copy start
  @run_draft(layout, edit picks)
  @play_from_painting(Game.after_draft(layout, picks))
}

fn Session.play_from_painting(edit self, start: Game) {
  var game = copy start
  @run_painting(edit game)
  @run_game_over(game)
}

// Plays on from the start of a turn that was taken back. The player is asked on that turn even if
// they have no choice, or --auto would at once play it again.
fn Session.play_again(edit self, layout: Truck, turn: Turn) {
  Console.print(messages.taken_back(turn.action))
  @rng = turn.rng
  match turn.action {
    :pick(start, _) => {
      var picks = copy start
      make_pick(edit picks, :player, @player_pot(layout, start, must_ask: true))
      @play_from_draft(layout, picks)
    }
    :paint(start, _) => {
      var game = copy start
      make_move(edit game, @player_move(start, must_ask: true))
      @play_from_painting(game)
    }
  }
}

fn play(options: Options) {
  seed = options.seed else u32(Random.below(100_000))
  var rng = random.new(seed)
  layout = truck.generate(edit rng)
  picks = Draft(draft.deal(edit rng), if options.second { :computer } else { :player })
  in_color = terminal.palette(:output) is not (:plain | :no_color)
  var session = Session {
    input: io.stdin(),
    rng,
    level: options.level,
    in_color,
    has_auto_option: options.auto,
    history: History(),
  }

  Console.print("PANELS OF THE TRUCK - truck {seed}, against the {options.level.name}\n")
  Console.print(messages.rules())
  session.show_truck(layout, game.unpainted)

  var taken_back: Turn? = none
  loop {
    {
      match taken_back {
        none => session.play_from_draft(layout, picks)
        some(turn) => session.play_again(layout, turn)
      }

      return
    } catch WentBack(back) {
      taken_back = back.to
    }
  }
}

fn main() -> u8 {
  options = cli.read<Options>("panels") catch e { return cli.report(e) }
  play(options) catch e {
    match e {
      WalkedOut(_) => Console.print("You leave the truck unfinished. Khuda hafiz!")
      io.Error(reason) => return io.report(1, "panels: {reason}")
    }
  }

  0
}
