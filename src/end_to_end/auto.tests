// Turns with no choice, which --auto plays for the player, and taking those turns back.
import random
import server/scenarios { run_command }
import ../draft { Painter }
import ../main { with_tool }
import ../messages
import ./dialogue { expect_game }
import ./lesson { Lesson, pick_count }
import ./transcript { choices_in, last_view, nothing_to_take_back, replies, retry_which }

// A game in which the player has no choice of the last pot, or of the two moves after these.
const truck_49 = "--seed 49 --level apprentice --second"
const truck_49_moves = "N7 green,N2 red,N6 blue,N9 red,F5 blue,F9 red,F2 red,F8 green"

test "--help lists --auto" with scenarios {
  with_tool(() => { expect run_command("--help").stdout.contains("\n  --auto ") })
}

test "a whole game with --auto prints just what it should" with scenarios {
  expect_game(u32(each(0..8)), :apprentice, each(Painter.all), has_auto_option: true)
}

test "--auto takes the last pot" with scenarios {
  set_time_limit(120s)
  with_tool(() => {
    said = replies("--auto --seed 3 --second", "1,3,7,quit")
    expect said[2].lines()[1..5] == [
      "The computer takes pot 2: 4 coats of red.",
      "You have no choice.",
      "You take pot 4: 3 coats of amber.",
      "The computer paints the bird N2 green, reserving F2: Rs 300.",
    ]
    expect said[3..] == ["You leave the truck unfinished. Khuda hafiz!\n"]
  })
}

test "--auto makes an only move, and a review numbers it" with scenarios {
  set_time_limit(120s)
  with_tool(() => {
    said = replies(
      "--seed 16 --level apprentice --auto",
      "4,2,6,5,N4 amber,N1 green,N8 green,F8 green,F1 green,F2 red,N5 green,F6 red,review,quit",
    )
    expect said[11].contains("Rs 200.\nYou have no choice.\nYou paint the border F5 green,")
    expect said[11].ends_with("The computer wins by Rs 300.\n")
    expect said[12].lines()[4..] == [
      "Move 5, F1 green: N7 red was better by about Rs 500.",
      "Move 6, F2 red: good.",
      "Move 7, N5 green: good.",
      "Move 8, F6 red: good.",
      "Move 9, F5 green: good.",
    ]
  })
}

test "--auto paints the near one of a pair, which isn't a hint" with scenarios {
  with_tool(() => {
    said = replies(
      "--seed 4 --level apprentice --auto",
      "7,5,1,8,F2 blue,N2 blue,F7 red,N9 green,F6 green,F1 red,N8 blue,hint,F8 blue",
    )
    expect said[11] == "The ustad would paint N3 green.\n"
    expect said[12].contains("Rs 200.\nYou have no choice.\nYou paint the border N3 green,")
    expect said[12].ends_with("The computer wins by Rs 600.\nHints: 1. Take-backs: 0.\n")
  })
}

test "--auto makes a move that strands a panel, and it's charged" with scenarios {
  with_tool(() => {
    said = replies(
      "--seed 13 --level apprentice --second --auto",
      "7,4,8,F7 amber,N6 blue,F6 blue,N7 amber,F8 amber,N8 amber,F2 blue,N2 blue",
    )
    expect said[10].lines()[1..5] == [
      "The computer can't paint anything now.",
      "You have no choice.",
      "You paint the border N4 amber: Rs 100.",
      "  That strands F4! You pay Rs 300.",
    ]
    expect said[10].ends_with("1,000     1,400\nThe computer wins by Rs 400.\n")
  })
}

test "--auto plays one turn after another, and ends as typing them does" with scenarios {
  set_time_limit(120s)
  with_tool(() => {
    said = replies("{truck_49} --auto", "1,2,7,{truck_49_moves},review")
    expect said[10].lines()[2..7] == [
      "You have no choice.",
      "You paint the border N3 red, reserving F3: Rs 100.",
      "The computer can't paint anything now.",
      "You have no choice.",
      "You paint the border F3 red, finishing your own mirror: Rs 100.",
    ]
    expect said[11].contains("Move 5, F5 blue: N1 green was better by about Rs 1,100.\n")
    expect said[11].ends_with("Move 9, N3 red: good.\nMove 10, F3 red: good.\n")

    typed = replies(truck_49, "1,2,7,6,{truck_49_moves},N3 red,F3 red")
    expect not typed.any(reply => reply.contains("no choice"))
    expect typed[13].ends_with("1,800     1,800\nIt's a draw. You split a pot of chai.\n")
    expect said[10].ends_with(typed[13])
  })
}

test "--auto still asks while there's a choice" with scenarios {
  with_tool(() => {
    colors = replies(
      "--seed 2 --level apprentice --auto",
      "1,3,5,8,F6 red,N4 amber,F5 blue,F3 green,N9 amber,F7 red,F1 blue,N8 green",
    )
    expect not colors.any(reply => reply.contains("no choice"))
    expect colors[11].ends_with("The computer wins by Rs 1,400.\n")

    panels = replies(
      "--seed 18 --level apprentice --auto",
      "5,1,6,4,F4 green,N4 green,N2 red,F8 amber,F6 red,F1 green,F7 green,F5 amber,N1 green",
    )
    expect panels.find_where(reply => reply.contains("no choice")) == 12
    expect panels[12].contains("You have no choice.\nYou paint the border N7 green,")
    expect panels[12].ends_with("The computer wins by Rs 200.\n")
  })
}

test "undo goes back past the turns that were played for me, as far as my first pick"
    with scenarios {
  with_tool(() => {
    said = replies("{truck_49} --auto", "1,2,7,{truck_49_moves},undo,F8 green" + ",undo".repeat(12))
    expect said[11] == "You take back F8 green.\n{last_view(said[9])}"
    expect said[12] == "{said[10]}Hints: 0. Take-backs: 1.\n"
    expect said[20] == "You take back N7 green.\n{last_view(said[2])}"
    expect said[21] == "You take back pot 7.\n{last_view(said[1])}"
    expect said[23].starts_with("You take back pot 1.\n")
    expect said[24] == nothing_to_take_back
  })
}

test "undo goes past the last pot into the draft, and the new last pot is taken for me"
    with scenarios {
  set_time_limit(120s)
  with_tool(() => {
    said = replies(
      "--seed 3 --level apprentice --second --auto",
      "1,3,5,hint,N1 amber,retry 1,undo,8,review,"
        + "F2 red,N5 blue,N1 green,F4 amber,F7 green,N3 amber,N6 blue",
    )
    expect said[2].contains("You have no choice.\nYou take pot 8: 2 coats of blue.\n")
    expect said[3] == "The ustad would paint F2 red.\n"
    expect said[5] == "You take back N1 amber.\n{last_view(said[2])}"
    expect said[6] == "You take back pot 5.\n{last_view(said[1])}"
    expect said[7].contains("You have no choice.\nYou take pot 5: 2 coats of green.\n")
    expect said[8] == "You haven't painted anything yet.\n"
    expect said[15].contains("You have no choice.\nYou paint the border N8 red,")
    expect said[15].ends_with("You win by Rs 600. Shabash!\nHints: 1. Take-backs: 2.\n")
  })
}

test "retry counts the moves that were made for me, and stops on one to ask" with scenarios {
  with_tool(() => {
    typed = replies(truck_49, "1,2,7,6,{truck_49_moves},N3 red")
    said = replies(
      "{truck_49} --auto",
      "1,2,7,{truck_49_moves},retry 11,retry 10,retry 10,retry 9,retry 8,F8 green,retry 10,quit",
    )
    expect said[11] == retry_which and said[13] == retry_which
    expect said[12] == "You take back F3 red.\n{last_view(typed[12])}"
    expect said[12].ends_with("You      Rs 1,700   red x3\nComputer Rs 1,800   amber x6\n")
    expect said[14] == "You take back N3 red.\n{last_view(typed[11])}"
    expect said[15] == "You take back F8 green.\n{last_view(said[9])}"
    expect said[17..] == [said[12], "You leave the truck unfinished. Khuda hafiz!\n"]
  })
}

test "a retried turn with no choice waits for a move, which then counts as typed" with scenarios {
  with_tool(() => {
    said = replies(
      "{truck_49} --auto",
      "1,2,7,{truck_49_moves},retry 9,moves,N3 green,show,F3 red,undo,undo",
    )
    expect choices_in(said[12]) == ["N3 red", "F3 red"]
    expect said[13] == "You have no green paint.\n"
    expect said[11] == "You take back N3 red.\n{said[14]}"
    expect said[15].lines()[..4] == [
      "You paint the border F3 red, reserving N3: Rs 100.",
      "The computer can't paint anything now.",
      "You have no choice.",
      "You paint the border N3 red, finishing your own mirror: Rs 100.",
    ]
    expect said[16] == "You take back F3 red.\n{said[14]}"
    expect said[17] == "You take back F8 green.\n{last_view(said[9])}"
  })
}

test "retried moves with no choice are undone one at a time, once they're typed" with scenarios {
  set_time_limit(120s)
  with_tool(() => {
    said = replies(
      "{truck_49} --auto",
      "1,2,7,{truck_49_moves},retry 9,review,help,retry 9,N3 red,retry 10,F3 red,undo,undo,quit",
    )
    expect said[11].starts_with("You take back N3 red.\n")
    expect said[12].ends_with("Move 8, F8 green: good.\n")
    expect said[13..15] == ["{messages.rules()}\n", retry_which]
    expect said[15].contains("You have no choice.\nYou paint the border F3 red,")
    expect said[15].ends_with("You split a pot of chai.\nHints: 0. Take-backs: 1.\n")
    expect said[16].starts_with("You take back F3 red.\n")
    expect said[17].ends_with("You split a pot of chai.\nHints: 0. Take-backs: 2.\n")
    expect said[18..] == [said[16], said[11], "You leave the truck unfinished. Khuda hafiz!\n"]
  })
}

test "a retried turn is played for me again if I reach it from further back" with scenarios {
  with_tool(() => {
    said = replies("{truck_49} --auto", "1,2,7,{truck_49_moves},retry 10,hint,undo,F8 green")
    expect said[12] == "The ustad would paint F3 red.\n"
    expect said[13] == "You take back F8 green.\n{last_view(said[9])}"
    expect said[14] == "{said[10]}Hints: 1. Take-backs: 2.\n"
  })
}

test "with --auto, undoing each choice of a game leaves no trace in play" with scenarios {
  set_time_limit(120s)
  seed = each(0..4)
  arguments = "--level apprentice --seed {seed} {each("", "--second")}"
  with_tool(() => {
    var lesson = Lesson { arguments, has_auto_option: true }, whim = random.new(seed)
    for _ in 0..2 {
      lesson.finish_game(edit whim)
      while not lesson.standing.is_empty() { lesson.undo() }
      lesson.say("undo", nothing_to_take_back)
    }

    lesson.expect_replies()
  })
}

test "with --auto, every take-back stops on its turn until a choice is typed" with scenarios {
  set_time_limit(120s)
  seed = each(0..8)
  arguments = "--level apprentice --seed {seed} {each("", "--second")}"
  with_tool(() => {
    var lesson = Lesson { arguments, has_auto_option: true }, whim = random.new(seed)
    for _ in 0..6 {
      // The turns with no choice come late in a game.
      lesson.finish_game(edit whim)
      lesson.retry(lesson.standing.size - pick_count - whim.below(3))
      for _ in 0..whim.below(4) {
        question = whim.choice(["show", "moves", "9", "retry 17"]) else panic("there are four")
        lesson.say(question, lesson.fresh(question).1)
        if whim.below(2) == 0 {
          lesson.choose(whim.choice(lesson.choices()) else panic("the game isn't over"))
        }

        lesson.undo()
      }
    }

    lesson.expect_replies()
  })
}
