import random
import ./fixtures { after, random_game, square_game, well_stocked }

test "a truck with painted, reserved, stranded and open panels" {
  var rng = random.new(8)
  start = well_stocked(truck.generate(edit rng))
  game = after(start, [(1, :red), (2, :amber), (3, :green), (17, :blue), (10, :red)])
  expect draw(game.truck, game.surfaces, false).join("\n") + "\n" == expected_picture.utf8_lossy()
}

const expected_picture: [u8] = embed "../test/picture.txt"

test "a mirror is drawn as stranded, and no longer as reserved, once its color runs out" {
  game = after(square_game([1, 9, 9, 9], [1, 9, 9, 9]), [(0, :red), (8, :red)])
  text = draw(game.truck, game.surfaces, false).join("\n")
  expect text.count("|XXXXXX|") == 2
  expect not text.contains("=red") and not text.contains("$red")
}

fn without_escape_codes(line: Str) -> Text {
  var text = ""
  for index, part in line.split('\u{1b}').list() {
    text.add(if index == 0 { part } else { part.cut('m').1 else panic("an unfinished code") })
  }

  text.trim_end()
}

test "a picture names every panel, fits 80 columns, and says the same in color" (seed: u32) {
  var rng = random.new(seed)
  var game = random_game(edit rng)
  for _ in 0..rng.below(19) {
    if rng.choice(game.legal_moves()) is some(move) { _ = game.paint(move) }
  }

  lines = draw(game.truck, game.surfaces, false)
  expect lines.all(line => line.size < 80)
  expect draw(game.truck, game.surfaces, true).map(line => without_escape_codes(line)) == lines
  for panel in 0..panel_count { expect lines.join("\n").count(truck.panel_name(panel)) == 1 }
}

test "paint, reservations and options are drawn in their own color" {
  (color, ansi) = each((Color.red, 1), (Color.green, 2), (Color.amber, 3), (Color.blue, 4))
  game = after(well_stocked(), [(0, color)])
  text = draw(game.truck, game.surfaces, true).join("\n")
  expect text.contains("\u{1b}[0;30;10{ansi}m{color.name.upper_ascii()}")
  expect text.contains("\u{1b}[0;9{ansi}m={color.name}")
  expect text.contains("\u{1b}[0;9{ansi}m{color.name[..1]}")
}
