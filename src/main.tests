// These tests run the real main on a simulated machine. Most use the apprentice, which is quick.
import server/scenarios { becomes_true, run_command, start_command }

fn with_tool(scene: fn()) { scenarios.run(main, autostart: false, scene) }

const every_pot = "1\n2\n3\n4\n5\n6\n7\n8\n"

// Plays a whole game blind, by trying every pot and then every move. One round is enough, since a
// move that has been refused never becomes legal.
fn blind_input() -> Text {
  var moves = ""
  for number in 1..=9 {
    for side in ["N", "F"] {
      for color in ["red", "amber", "green", "blue"] { moves.add("{side}{number} {color}\n") }
    }
  }

  every_pot + moves
}

fn number_in(word: Str) -> Int {
  word.trim_suffix(".").replace(",", "").to_int() else panic("expected an amount")
}

// Adds up what the lines about one painter's moves said that they earned and paid.
fn announced_wages(output: Str, paints: Str, pays: Str) -> Int {
  var total = 0
  for line in output.lines() {
    amount = line.cut_last(' ').1 else continue
    if line.starts_with(paints) { total += number_in(amount) }
    if line.contains(pays) { total -= number_in(amount) }
  }

  total
}

test "a whole game ends with wages that match the moves that were announced" with scenarios {
  arguments = "--level apprentice --seed {each(0..10)} {each("", "--second")}"
  with_tool(() => {
    run = run_command(arguments, input: blind_input())
    expect run.exit_code == 0 and run.stderr == ""

    player = announced_wages(run.stdout, "You paint ", "! You pay ")
    rival = announced_wages(run.stdout, "The computer paints ", "! The computer pays ")
    [total, verdict] = run.stdout.lines().last_items(2) else panic("expected a payslip")
    expect total.words().list() == ["Total", player.with_commas(), rival.with_commas()]
    expect verdict.starts_with("You win") == (player > rival)
    expect verdict.starts_with("The computer wins") == (player < rival)
  })
}

fn comes_first(output: Str, earlier: Str, later: Str) -> Bool {
  output.find_bytes(later) is some(at) and output[..at].contains(earlier)
}

test "a seed repeats a game, and --second gives the computer the first pick and move"
    with scenarios {
  with_tool(() => {
    run = run_command("--level apprentice --seed 7", input: blind_input())
    expect run == run_command("--level apprentice --seed 7", input: blind_input())
    expect comes_first(run.stdout, "You take", "computer takes")
    expect comes_first(run.stdout, "You paint", "computer paints")

    second = run_command("--level apprentice --seed 7 --second", input: blind_input()).stdout
    expect comes_first(second, "computer takes", "You take")
    expect comes_first(second, "computer paints", "You paint")
  })
}

test "mistakes and questions cost no turn" with scenarios {
  with_tool(() => {
    noise = "help\nmoves\nshow\n\nn1 pink\n9\n"
    plain = run_command("--level apprentice --seed 8", input: blind_input()).stdout
    noisy = run_command(
      "--level apprentice --seed 8",
      input: "n1 red\n" + noise + blind_input().replace("N2 red\n", noise + "N2 red\n"),
    ).stdout
    expect noisy.lines().last_items(24) == plain.lines().last_items(24)
    for message in [
      "Painting starts when all the pots are taken.",
      "That isn't a pot's number.",
      "That isn't a move.",
      "N1 is already painted.",
      "Amounts are in rupees",
    ] {
      expect noisy.contains(message)
    }
  })
}

test "quitting, or the end of input, stops the game with no wages" with scenarios {
  input = each("", every_pot) + each("", "quit\nn1 red\n")
  with_tool(() => {
    run = run_command("--level apprentice --seed 8", input: input)
    expect run.exit_code == 0 and not run.stdout.contains("You paint")
    expect run.stdout.ends_with("You leave the truck unfinished. Khuda hafiz!\n")
  })
}

test "it answers each line as it's typed" with scenarios {
  with_tool(() => {
    process = start_command("--level apprentice --seed 8")
    expect becomes_true(1s, () => process.stdout().ends_with("Each coat paints one panel.\n"))
    process.type_text("1\n")
    expect becomes_true(1s, () => process.stdout().contains("You take pot 1: 4 coats of red."))
    process.type_text("quit\n")
    expect process.wait_for_exit(1s) == 0
  })
}

test "only a terminal gets color, unless NO_COLOR is set" with scenarios {
  has_terminal = each(false, true)
  setting = each("", "NO_COLOR=1")
  with_tool(() => {
    process = start_command("TERM=xterm {setting} --seed 8", has_terminal: has_terminal)
    process.type_text("quit\n")
    expect process.wait_for_exit(1s) == 0
    output = if has_terminal { process.terminal_output() } else { process.stdout() }
    expect output.contains("far side")
    expect output.contains("\u{1b}[") == (has_terminal and setting == "")
  })
}

test "bad options are refused" with scenarios {
  arguments = each("--seed -1", "--seed 4294967296", "--level wizard", "extra")
  with_tool(() => { expect run_command(arguments).exit_code == 2 })
}
