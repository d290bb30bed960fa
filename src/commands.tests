test "any move can be typed as it's shown, or by its color's first letter" (move: Move) {
  panel = truck.panel_name(move.panel)
  expect parse("{panel} {move.color.name}") == Command.paint(move)
  expect parse(" {panel.lower_ascii()}\t {move.color.name[..1].upper_ascii()} ")
    == Command.paint(move)
}

expect parse("1") == Command.pick(0)
expect parse("8") == Command.pick(7)
expect parse("  ") == Command.show
expect parse("Moves") == Command.moves
expect parse(" Hint ") == Command.hint
expect parse(" UNDO ") == Command.anytime(:undo)
expect parse("Review") == Command.anytime(:review)
expect parse("?") == Command.anytime(:help)
expect parse("QUIT") == Command.quit

expect parse("Retry  4") == Command.anytime(:retry(4))
expect parse("retry 10") == Command.anytime(:retry(10))

test "retry has no number unless there's just one, written as a review writes it" {
  rest = each("", "0", "04", "+4", "-4", "4,", "4.0", "1 2", "red", "99999999999999999999")
  expect parse("retry {rest}") == Command.anytime(:retry(none))
  expect parse(concat(["retry ", [255]])) == Command.anytime(:retry(none))
}

test "near misses aren't commands" {
  expect parse(each("0", "9", "-1", "99999999999999999999", "quit now", "n1", "red")) is none
  expect parse(each("n0 red", "n10 red", "n red", "x1 red", "é1 red", "né red")) is none
  expect parse(each("n1 pink", "n1 reddish", "n1 red red")) is none
  expect parse(each("hint me", "undo 2", "review 1", "retry3")) is none
  expect parse([255, ' ', 'r']) is none
}

test "no line makes it panic" (line: List<u8>, start: Text, end: Text) {
  expect parse(line) succeeds
  expect parse("n{start} {end}") succeeds
}
