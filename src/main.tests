// These tests run the real main on a simulated machine, and cover its options, input and output.
// The tests of play do so too, and most use the apprentice, which is quick. They're in end_to_end/:
//
//   plain_games, hints, take_backs, auto   the tests, by feature
//   transcript                             the harness for given lines with known replies
//   dialogue                               the harness that predicts all that a random game prints
//   lesson                                 the harness that compares a coached game to a plain one
import server/scenarios { becomes_true, run_command, start_command }
import ./end_to_end/transcript { every_pot }

pub fn with_tool(scene: fn()) { scenarios.run(main, autostart: false, scene) }

test "a game with no seed names a random one, which repeats it" with scenarios {
  with_tool(() => {
    first = run_command("").stdout
    expect run_command("").stdout != first
    seed = first.cut(',').0.words().last() else panic("expected a title")
    expect run_command("--seed {seed}").stdout == first
  })
}

test "quitting, or the end of input, stops the game with no wages" with scenarios {
  input = each("", every_pot) + each("", "quit\nn1 red\n")
  with_tool(() => {
    run = run_command("--level apprentice --seed 8", input: input)
    expect run.exit_code == 0 and not run.stdout.contains("You paint")
    expect run.stdout.ends_with("You leave the truck unfinished. Khuda hafiz!\n")
  })
}

test "it answers each line as it's typed" with scenarios {
  with_tool(() => {
    process = start_command("--level apprentice --seed 8")
    expect becomes_true(1s, () => process.stdout().ends_with("Each coat paints one panel.\n"))
    process.type_text("1\n")
    expect becomes_true(1s, () => process.stdout().contains("You take pot 1: 4 coats of red."))
    process.type_text("quit\n")
    expect process.wait_for_exit(1s) == 0
  })
}

test "lines may end with CR LF, and the last needs no ending" with scenarios {
  arguments = "--seed 1069 --level apprentice"
  lines =
    "3,1,2,6,N1 red,F1 red,N2 amber,N3 red,N5 amber,N6 green,N7 green,N9 amber,F3 red,F9 amber"
  with_tool(() => {
    run = run_command(arguments, input: lines.replace(",", "\r\n"))
    expect run.exit_code == 0
      and run.stdout.contains("1,500     1,800\nThe computer wins by Rs 300.")
    expect run == run_command(arguments, input: lines.replace(",", "\n") + "\n")
  })
}

test "only a terminal gets color, unless NO_COLOR is set" with scenarios {
  has_terminal = each(false, true)
  setting = each("", "NO_COLOR=1")
  with_tool(() => {
    process = start_command("TERM=xterm {setting} --seed 8", has_terminal: has_terminal)
    process.type_text("quit\n")
    expect process.wait_for_exit(1s) == 0
    output = if has_terminal { process.terminal_output() } else { process.stdout() }
    expect output.contains("far side")
    expect output.contains("\u{1b}[") == (has_terminal and setting == "")
  })
}

test "bad options are refused" with scenarios {
  arguments = each("--seed -1", "--seed 4294967296", "--level wizard", "extra")
  with_tool(() => { expect run_command(arguments).exit_code == 2 })
}

test "a seed that's too large is blamed on its option, and no game starts" with scenarios {
  with_tool(() => {
    run = run_command("--seed 4294967296", input: "1\n")
    expect run.exit_code == 2 and run.stdout == "" and run.stderr.contains("--seed")
  })
}
