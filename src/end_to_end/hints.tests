// Hints and reviews: what they say, how far they look, and which hints the payslip counts.
import server/scenarios
import ../main { with_tool }
import ./transcript { replies }

test "a hint names the ustad's move, and a review compares each move with it" with scenarios {
  set_time_limit(120s)
  with_tool(() => {
    said = replies("--seed 21", "5,1,7,3,hint,Hint,n5 red,N1 amber,hint,review")
    expect said[4] == "The ustad would paint N5 red.\n" and said[5] == said[4]
    expect said[6].starts_with("You paint the border N5 red")
    expect said[8] == "The ustad would paint N3 green.\n"
    expect said[9].lines()
      == ["Move 1, N5 red: good.", "Move 2, N1 amber: N6 amber was better by about Rs 300."]
  })
}

test "a late hint keeps a win, and a review says what another move gave up" with scenarios {
  set_time_limit(120s)
  with_tool(() => {
    said = replies(
      "--seed 112 --level ustad",
      "1,3,7,2,N2 red,N7 red,F2 red,N1 amber,hint,N5 amber,review",
    )
    expect said[8] == "The ustad would paint N6 amber.\n"
    expect said[10].lines() == [
      "Move 1, N2 red: good.",
      "Move 2, N7 red: good.",
      "Move 3, F2 red: good.",
      "Move 4, N1 amber: good.",
      "Move 5, N5 amber: N6 amber was better by about Rs 1,200.",
    ]
  })
}

test "with eleven panels left, the coach still looks only four moves ahead" with scenarios {
  set_time_limit(120s)
  with_tool(() => {
    said = replies(
      "--seed 1 --level apprentice --second",
      "3,8,7,2,N3 amber,F7 blue,F9 red,hint,N1 blue,hint,review",
    )
    expect said[7] == "The ustad would paint N1 blue.\n"
    expect said[9] == "The ustad would paint N6 blue.\n"
    expect said[10].lines() == [
      "Move 1, N3 amber: N3 blue was better by about Rs 300.",
      "Move 2, F7 blue: good.",
      "Move 3, F9 red: N2 blue was better by about Rs 300.",
      "Move 4, N1 blue: good.",
    ]
  })
}

test "stranded panels don't count among those that are left" with scenarios {
  set_time_limit(120s)
  with_tool(() => {
    said = replies(
      "--seed 39 --level apprentice --second",
      "5,2,6,8,N6 red,N8 blue,N9 green,hint,N1 red,review",
    )
    expect said[6].contains("That strands")
    expect said[7] == "The ustad would paint N4 green.\n"
    expect said[9].lines() == [
      "Move 1, N6 red: N1 green was better by about Rs 200.",
      "Move 2, N8 blue: N3 green was better by about Rs 100.",
      "Move 3, N9 green: N3 green was better by about Rs 600.",
      "Move 4, N1 red: N4 green was better by about Rs 100.",
    ]
  })
}

test "each hint that names a move counts, and nothing that's refused does" with scenarios {
  with_tool(() => {
    said = replies(
      "--seed 9 --level apprentice",
      "undo,hint,1,3,2,4,N1 red,F1 red,N3 red,N5 amber,F3 red,F5 amber,N9 amber,"
        + "retry 8,hint,hint,F9 amber,hint,show,undo,F9 amber",
    )
    expect said[16].ends_with("You win by Rs 500. Shabash!\nHints: 2. Take-backs: 0.\n")
    expect said[18].ends_with("You win by Rs 500. Shabash!\nHints: 2. Take-backs: 0.\n")
    expect said[20].ends_with("You win by Rs 500. Shabash!\nHints: 2. Take-backs: 1.\n")
  })
}
