// Games with no coaching and no --auto, from the draft to the prompt after the payslip.
import server/scenarios { run_command }
import ../draft { Painter }
import ../main { with_tool }
import ../messages
import ./dialogue { Rival, expect_game, expected_game }
import ./transcript { blind_input, end_prompt, replies, retry_which }

// What a game printed up to the end of its payslip. The rest of a blind input is refused after
// that.
fn up_to_payslip(output: Str) -> Str { output.cut_text(end_prompt).0 }

fn number_in(word: Str) -> Int {
  word.trim_suffix(".").replace(",", "").to_int() else panic("expected an amount")
}

// Adds up what the lines about one painter's moves said that they earned and paid.
fn announced_wages(output: Str, paints: Str, pays: Str) -> Int {
  var total = 0
  for line in output.lines() {
    amount = line.cut_last(' ').1 else continue
    if line.starts_with(paints) { total += number_in(amount) }
    if line.contains(pays) { total -= number_in(amount) }
  }

  total
}

fn comes_first(output: Str, earlier: Str, later: Str) -> Bool {
  output.find_bytes(later) is some(at) and output[..at].contains(earlier)
}

test "a whole game prints just what it should" with scenarios {
  expect_game(u32(each(0..4)), :apprentice, each(Painter.all))
}

test "those games pass over each painter" {
  printed =
    [0, 1, 2, 3].map(seed => expected_game(u32(seed), :apprentice, :player).printed).join("")
  expect printed.contains("You can't paint") and printed.contains("The computer can't paint")
}

test "the stronger levels rehearse and look ahead in a real game" with scenarios {
  set_time_limit(120s)
  expect_game(8, each(Rival.journeyman, Rival.ustad), :player)
}

test "a whole game ends with wages that match the moves that were announced" with scenarios {
  arguments = "--level apprentice --seed {each(0..10)} {each("", "--second")}"
  with_tool(() => {
    run = run_command(arguments, input: blind_input())
    expect run.exit_code == 0 and run.stderr == ""

    player = announced_wages(run.stdout, "You paint ", "! You pay ")
    rival = announced_wages(run.stdout, "The computer paints ", "! The computer pays ")
    [total, verdict] =
      up_to_payslip(run.stdout).lines().last_items(2) else panic("expected a payslip")
    expect total.words().list() == ["Total", player.with_commas(), rival.with_commas()]
    expect verdict.starts_with("You win") == (player > rival)
    expect verdict.starts_with("The computer wins") == (player < rival)
  })
}

test "a seed repeats a game, and --second gives the computer the first pick and move"
    with scenarios {
  with_tool(() => {
    run = run_command("--level apprentice --seed 7", input: blind_input())
    expect run == run_command("--level apprentice --seed 7", input: blind_input())
    expect comes_first(run.stdout, "You take", "computer takes")
    expect comes_first(run.stdout, "You paint", "computer paints")

    second = run_command("--level apprentice --seed 7 --second", input: blind_input()).stdout
    expect comes_first(second, "computer takes", "You take")
    expect comes_first(second, "computer paints", "You paint")
  })
}

test "mistakes and questions cost no turn" with scenarios {
  with_tool(() => {
    noise = "help\nmoves\nshow\n\nn1 pink\n9\n"
    plain = run_command("--level apprentice --seed 8", input: blind_input()).stdout
    noisy = run_command(
      "--level apprentice --seed 8",
      input: "n1 red\n" + noise + blind_input().replace("N2 red\n", noise + "N2 red\n"),
    ).stdout
    expect up_to_payslip(noisy).lines().last_items(24)
      == up_to_payslip(plain).lines().last_items(24)
    for message in [
      "Painting starts when all the pots are taken.",
      "That isn't a pot's number.",
      "That isn't a move.",
      "N1 is already painted.",
      "Amounts are in rupees",
    ] {
      expect noisy.contains(message)
    }
  })
}

test "in the draft, each mistake gets its reason and each question its answer" with scenarios {
  with_tool(() => {
    said = replies("--seed 55 --level apprentice", "?,1,1,9,N1 red,moves,,retry,quit")
    pots = """
      (your red x4)       [3] amber x2        (rival's green x4)  [7] blue x3
      [2] red x2          [4] amber x2        [6] green x3        [8] blue x3

      """
    expect said[..6] == [
      "{messages.rules()}\n",
      "You take pot 1: 4 coats of red.\nThe computer takes pot 5: 4 coats of green.\n\n{pots}",
      "Pot 1 is taken.\n",
      "That isn't a pot's number. Type help for the rules.\n",
      "Painting starts when all the pots are taken.\n",
      pots,
    ]
    expect said[6].contains("far side") and said[6].ends_with(pots)
    expect said[7..] == [retry_which, "You leave the truck unfinished. Khuda hafiz!\n"]
  })
}

test "in the painting, each refused move gets its reason" with scenarios {
  with_tool(() => {
    said = replies(
      "--seed 55 --level apprentice",
      "1,3,7,2,3,N1 pink,?,N1 green,N1 red,N1 red,N2 red,N3 red,N2 amber,N9 red,N4 blue,N5 red,"
        + "F1 red,F9 red,N7 amber,?,quit",
    )
    expect said[4] == "That isn't a move. One looks like N3 red.\n" and said[5] == said[4]
    expect said[6] == "{messages.rules()}\n"
    expect said[7] == "You have no green paint.\n"
    expect said[8].lines()[..2] == [
      "You paint the border N1 red, reserving F1: Rs 100.",
      "The computer paints the bird F3 green, reserving N3: Rs 300.",
    ]
    expect said[9..12] == [
      "N1 is already painted.\n",
      "N2 touches N1, which has claimed red.\n",
      "N3 is reserved for green, to match its mirror.\n",
    ]
    expect said[15] == "N5 is stranded. No color can go there.\n"
    expect said[18].ends_with("300     2,400\nThe computer wins by Rs 2,100.\n")
    expect said[19..] == [said[6], "Khuda hafiz!\n"]
  })
}

test "neither painter is said to reserve a mirror that they strand" with scenarios {
  with_tool(() => {
    alone = replies(
      "--seed 2 --level apprentice",
      "1,3,5,8,N6 amber,F7 blue,N9 blue,N8 green,F2 red,N4 amber,F5 green,N1 blue",
    )
    expect alone[11].lines()[..4] == [
      "You paint the border N1 blue: Rs 100.",
      "  That strands F1! You pay Rs 300.",
      "The computer paints the border N3 green: Rs 100.",
      "  That strands F3! The computer pays Rs 300.",
    ]

    with_another = replies(
      "--seed 21 --level apprentice --second",
      "3,4,8,2,F7 amber,F2 amber,F4 red,N7 amber,F8 red,F6 amber",
    )
    expect with_another[9].lines()[..2]
      == ["You paint the border F6 amber: Rs 100.", "  That strands N2, N6! You pay Rs 600."]
  })
}

test "after the payslip, the end of input says goodbye" with scenarios {
  with_tool(() => {
    said = replies(
      "--seed 9 --level apprentice",
      "1,3,2,4,N1 red,F1 red,N3 red,N5 amber,F3 red,F5 amber,N9 amber,F9 amber,"
        + "hint,moves,N1 red,3,help,show,retry 17",
    )
    expect said[11].ends_with("You win by Rs 500. Shabash!\n")
    expect said[12..16].all(reply => reply == "The game is over.\n")
    expect said[16] == "{messages.rules()}\n"
    expect said[17].contains("far side") and said[11].ends_with(said[17])
    expect said[18..] == [retry_which, "Khuda hafiz!\n"]
  })
}
