// Take-backs by undo and retry. Those of turns that --auto played are tested in auto.tests.
import random
import server/scenarios
import ../main { with_tool }
import ./lesson { Lesson }
import ./transcript { last_view, nothing_to_take_back, replies, retry_which }

test "undo takes back picks as far as the first, and the computer then picks as it did"
    with scenarios {
  set_time_limit(120s)
  with_tool(() => {
    said = replies("--seed 8 --second", "undo,hint,1, UNDO ,6,undo,1,undo,undo,quit")
    pots = """

      [1] red x4          [3] amber x2        [5] green x3        [7] blue x4
      [2] red x2          [4] amber x2        [6] green x3        (rival's blue x3)

      """
    expect said[0] == nothing_to_take_back and said[8] == nothing_to_take_back
    expect said[1] == "Painting starts when all the pots are taken.\n"
    expect said[2].contains("The computer takes pot 6") and said[6] == said[2]
    expect said[3] == "You take back pot 1.\n{pots}" and said[7] == said[3]
    expect said[4].contains("The computer takes pot 7")
    expect said[5] == "You take back pot 6.\n{pots}"
  })
}

test "undo goes out of the painting and into the draft" with scenarios {
  arguments = "--seed 3 --level apprentice --second"
  with_tool(() => {
    said = replies(arguments, "7,1,3,8,N1 red,undo,undo,undo,8,5,review,N1 red")
    expect said[5] == "You take back N1 red.\n{last_view(said[3])}"
    expect said[6] == "You take back pot 8.\n{last_view(said[2])}"
    expect said[7] == "You take back pot 3.\n{last_view(said[1])}"
    expect said[9].contains("The computer paints the bird N2 amber")
    expect said[10] == "You haven't painted anything yet.\n"
    expect said[8..] == replies(arguments, "7,1,8,5,review,N1 red")[2..]
  })
}

test "a take-back frees stranded panels, and retry takes only a number from the review"
    with scenarios {
  set_time_limit(120s)
  with_tool(() => {
    said = replies(
      "--seed 1672 --level apprentice",
      "5,2,1,4,N2 red,F9 red,N6 red,n9 r,review,undo,N9 red,"
        + "retry 5,retry 0,retry,retry 04,retry 1 2,Retry  4,review,retry 1,review",
    )
    expect said[7].contains("That strands F2, F6! You pay Rs 600.")
    expect said[8].lines() == [
      "Move 1, N2 red: N7 red was better by about Rs 200.",
      "Move 2, F9 red: good.",
      "Move 3, N6 red: N8 green was better by about Rs 200.",
      "Move 4, N9 red: N3 amber was better by about Rs 600.",
    ]
    expect said[9] == "You take back N9 red.\n{last_view(said[6])}"
    expect said[10] == said[7]
    expect said[11..16].all(reply => reply == retry_which)
    expect said[16] == said[9]
    expect said[17].lines() == said[8].lines()[..3]
    expect said[18] == "You take back N2 red.\n{last_view(said[3])}"
    expect said[19].starts_with("You haven't painted anything yet.")
  })
}

test "a finished game can be reviewed, and retried to a different end" with scenarios {
  set_time_limit(120s)
  with_tool(() => {
    said = replies(
      "--seed 31 --level apprentice",
      "3,8,4,2,N5 red,N7 amber,F7 amber,N1 amber,N3 red,N6 blue,F1 amber,N9 blue,"
        + "review,retry 5,hint,N3 amber,N6 blue,F1 amber,N9 blue,F3 amber,quit",
    )
    expect said[11].ends_with("The computer wins by Rs 800.\n")
    expect said[12].lines() == [
      "Move 1, N5 red: N7 amber was better by about Rs 200.",
      "Move 2, N7 amber: good.",
      "Move 3, F7 amber: good.",
      "Move 4, N1 amber: good.",
      "Move 5, N3 red: N2 blue was better by about Rs 1,300.",
      "Move 6, N6 blue: good.",
      "Move 7, F1 amber: N2 blue was better by about Rs 100.",
      "Move 8, N9 blue: good.",
    ]
    expect said[13] == "You take back N3 red.\n{last_view(said[7])}"
    expect said[14] == "The ustad would paint N2 blue.\n"
    expect said[19].ends_with("You win by Rs 200. Shabash!\nHints: 1. Take-backs: 1.\n")
    expect said[20] == "Khuda hafiz!\n"
  })
}

test "a take-back reopens the game, one move at a time when the computer was passed over"
    with scenarios {
  with_tool(() => {
    said = replies(
      "--seed 207 --level apprentice",
      "5,6,3,1,N3 red,N2 amber,N4 red,N6 amber,N1 green,F1 green,N5 green,N9 green,F5 green,"
        + "F9 green,undo,F9 green,retry 10,undo,F5 green,F9 green,hint,,undo,quit",
    )
    expect said[13].ends_with("The computer wins by Rs 1,300.\n")
    expect said[14] == "You take back F9 green.\n{last_view(said[12])}"
    expect said[15] == "{said[13]}Hints: 0. Take-backs: 1.\n"
    expect said[16] == said[14]
    expect said[17] == "You take back F5 green.\n{last_view(said[11])}"
    expect said[18] == said[12]
    expect said[19] == "{said[13]}Hints: 0. Take-backs: 3.\n"
    expect said[20] == "The game is over.\n"
    expect said[21].contains("far side") and said[19].ends_with(said[21])
    expect said[22..] == [said[14], "You leave the truck unfinished. Khuda hafiz!\n"]
  })
}

test "hints and take-backs leave no trace in play" with scenarios {
  set_time_limit(120s)
  seed = each(0..4)
  arguments = "--level apprentice --seed {seed} {each("", "--second")}"
  with_tool(() => {
    var lesson = Lesson { arguments }, whim = random.new(seed)
    while lesson.typed.size < 40 or not lesson.expected.any(reply => reply.contains("Wages, in")) {
      lesson.act(edit whim)
    }

    expect lesson.take_backs > 0
    lesson.expect_replies()
  })
}
