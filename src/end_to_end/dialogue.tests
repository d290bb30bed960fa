// A Dialogue predicts every byte of a game that's played straight through, from the rules, the
// computer and the messages, without main. Use `expect_game` to check what main prints on each
// turn, and in what order. It takes nothing back, so for take-backs use a Lesson (lesson.tests).
import random
import server/scenarios { run_command }
import ../computer
import ../draft { Color, Draft, Painter, PotIndex }
import ../game { Game, Move }
import ../main { with_tool }
import ../messages
import ../picture
import ../rehearsal
import ../truck { Truck }
import ./transcript { end_prompt, move_prompt, only_choice, pot_prompt }

// What a player types in a game, and all that the program should print.
pub data Dialogue { typed: Text = "", printed: Text = "" }

fn Dialogue.print(edit self, text: Str) { @printed.add("{text}\n") }

fn Dialogue.answer(edit self, prompt: Str, line: Str) {
  @print(prompt)
  @typed.add("{line}\n")
}

// A question or a mistake, which gets a reply and costs no turn.
fn Dialogue.aside(edit self, prompt: Str, line: Str, reply: Str) {
  @answer(prompt, line)
  @print(reply)
}

fn drawing(layout: Truck, surfaces: game.Surfaces) -> Text {
  "\n" + picture.draw(layout, surfaces, false).join("\n")
}

// The player asks every question and makes every kind of mistake, and then picks a pot.
fn Dialogue.pick(edit self, layout: Truck, picks: Draft, pot: PotIndex) {
  pots = messages.pots(picks)
  @print("\n{pots}")
  @aside(pot_prompt, "help", messages.rules())
  @aside(pot_prompt, "moves", pots)
  @aside(pot_prompt, "", "{drawing(layout, game.unpainted)}\n{pots}")
  @aside(pot_prompt, "n1 red", "Painting starts when all the pots are taken.")
  @aside(pot_prompt, "hint", "Painting starts when all the pots are taken.")
  @aside(pot_prompt, "review", "You haven't painted anything yet.")
  @aside(pot_prompt, "retry 1", "Retry which move? Type review to see their numbers.")
  @aside(pot_prompt, "9", "That isn't a pot's number. Type help for the rules.")
  for index, owner in picks.owners {
    if owner is not none {
      @aside(pot_prompt, "{index + 1}", "Pot {index + 1} is taken.")
    }
  }

  @answer(pot_prompt, "{pot + 1}")
}

fn typed_move(move: Move) -> Text { "{truck.panel_name(move.panel)} {move.color.name}" }

// The player asks every question and tries each wrong color on a panel, and then paints it.
fn Dialogue.paint(edit self, duel: Game, move: Move) {
  position = "{drawing(duel.truck, duel.surfaces)}\n{messages.standings(duel)}"
  @print(position)
  @aside(move_prompt, "help", messages.rules())
  @aside(move_prompt, "moves", messages.legal_moves(duel))
  @aside(move_prompt, "show", position)
  @aside(move_prompt, "1", "That isn't a move. One looks like N3 red.")
  for color in Color.all {
    tried = Move { ..move, color }
    if duel.refusal(tried) is some(reason) {
      @aside(move_prompt, typed_move(tried), messages.move_refused(tried, reason))
    }
  }

  @answer(move_prompt, typed_move(move))
}

// The player asks every question and tries to play on, and then quits.
fn Dialogue.leave(edit self, duel: Game) {
  ending = "{drawing(duel.truck, duel.surfaces)}\n\n{messages.payslip(duel)}"
  @print(ending)
  for line in ["hint", "moves", "N1 red", "3", "again"] {
    @aside(end_prompt, line, "The game is over.")
  }

  @aside(end_prompt, "help", messages.rules())
  @aside(end_prompt, "show", ending)
  @aside(end_prompt, "", ending)
  @aside(end_prompt, "retry 17", "Retry which move? Type review to see their numbers.")
  @aside(end_prompt, "quit", "Khuda hafiz!")
}

// How hard the computer should think at each level. This doesn't read the program's own table.
pub table Rival | option: Str          | lookahead: Size | rehearsals: Size {
  apprentice    | "--level apprentice" | 0               | 0
  journeyman    | ""                   | 2               | 4
  ustad         | "--level ustad"      | 4               | 12
}

// A whole game, in which the player picks and paints at random.
pub fn expected_game(
  seed: u32,
  rival: Rival,
  first: Painter,
  has_auto_option: Bool = false,
) -> Dialogue {
  var dialogue = Dialogue {}, rng = random.new(seed), whim = random.new(seed)
  layout = truck.generate(edit rng)
  dialogue.print("PANELS OF THE TRUCK - truck {seed}, against the {rival.name}\n")
  dialogue.print("{messages.rules()}\n{drawing(layout, game.unpainted)}")

  var picks = Draft(draft.deal(edit rng), first)
  while picks.turn() is some(painter) {
    choice: PotIndex? = match painter {
      :player => whim.choice(picks.free_pots())
      :computer => rehearsal.choose_pot(layout, picks, rival.rehearsals, edit rng)
    }

    pot = choice else panic("a pot is left")
    only = only_choice(picks.free_pots().map(free => "{free + 1}"))
    if painter is :player and has_auto_option and only is not none {
      dialogue.print("You have no choice.")
    } else if painter is :player {
      dialogue.pick(layout, picks, pot)
    }

    picks.pick(pot)
    dialogue.print(messages.pot_picked(picks, painter, pot))
  }

  var duel = Game.after_draft(layout, picks), previous = first.rival()
  while not duel.is_over() {
    painter = duel.turn
    match (previous, painter) {
      (:player, :player) => dialogue.print("The computer can't paint anything now.")
      (:computer, :computer) => dialogue.print("You can't paint anything now.")
      else => {}
    }

    choice: Move? = match painter {
      :player => whim.choice(duel.legal_moves())
      :computer => computer.choose_move(duel, rival.lookahead, edit rng)
    }

    var move = choice else panic("a move is left")
    only = only_choice(duel.legal_moves().map(legal => typed_move(legal)))
    if painter is :player and has_auto_option and only is some(line) {
      dialogue.print("You have no choice.")
      move = duel.legal_moves().first_where(legal => typed_move(legal) == line)
        else panic("it's one of them")
    } else if painter is :player {
      dialogue.paint(duel, move)
    }

    receipt = duel.paint(move)
    dialogue.print(messages.move_made(duel, painter, move, receipt))
    previous = painter
  }

  dialogue.leave(duel)
  dialogue
}

pub fn expect_game(seed: u32, rival: Rival, first: Painter, has_auto_option: Bool = false) {
  dialogue = expected_game(seed, rival, first, has_auto_option)
  seat = if first is :computer { "--second" } else { "" }
  auto = if has_auto_option { "--auto" } else { "" }
  with_tool(() => {
    run = run_command("--seed {seed} {rival.option} {seat} {auto}", input: dialogue.typed)
    expect run.exit_code == 0 and run.stderr == ""
    expect run.stdout == dialogue.printed
  })
}
