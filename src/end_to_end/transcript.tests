// Types given lines into the real main, and splits what it prints into a reply for each. Use
// `replies` for an example with known lines and known answers, which is what most tests are.
// For games that are played at random, see dialogue.tests and lesson.tests.
import server/scenarios { run_command }
import ../draft { Color }

pub const pot_prompt = "Pick a pot by its number. Each coat paints one panel."
pub const move_prompt = "Your move? Type a panel and a color, or moves, help or quit."
pub const end_prompt = "Game over. Type review, undo, retry and a number, or quit."

pub const nothing_to_take_back = "There's nothing to take back.\n"
pub const retry_which = "Retry which move? Type review to see their numbers.\n"

pub const every_pot = "1\n2\n3\n4\n5\n6\n7\n8\n"

// Plays a whole game blind, by trying every pot and then every move. One round is enough, since a
// move that has been refused never becomes legal.
pub fn blind_input() -> Text {
  var moves = ""
  for number in 1..=9 {
    for side in ["N", "F"] {
      for color in ["red", "amber", "green", "blue"] { moves.add("{side}{number} {color}\n") }
    }
  }

  every_pot + moves
}

// Plays a game, and returns what followed each line that was typed. `lines` has a comma after each
// line but the last.
pub fn replies(arguments: Str, lines: Str) -> List<Text> { copy screens(arguments, lines)[1..] }

// The same, starting with what's printed before the first prompt.
pub fn screens(arguments: Str, lines: Str) -> List<Text> {
  run = run_command(arguments, input: lines.replace(",", "\n") + "\n")
  expect run.exit_code == 0 and run.stderr == ""

  var parts: List<Text> = [""]
  for line in run.stdout.lines() {
    if line == pot_prompt or line == move_prompt or line == end_prompt {
      parts.push("")
    } else {
      parts[parts.size - 1].add("{line}\n")
    }
  }

  parts
}

// The pots or the truck that a reply ends with, without the picks and moves that led to it.
pub fn last_view(reply: Str) -> Text { "\n{reply.split_text("\n\n").last() else panic("no view")}" }

// The picks or moves that a reply to `moves` offers.
pub fn choices_in(listing: Str) -> List<Text> {
  var choices = List<Text>()
  for line in listing.lines() {
    for word in line.words() {
      if word.starts_with("[") { choices.push(word[1..2]) }
      if line[0] is 'N' | 'F' and Color.from_name(word) is not none {
        choices.push("{line[..2]} {word}")
      }
    }
  }

  choices
}

// What --auto should play, given the lines that could be typed: the last pot, an only move, or the
// near one of a pair in one color. It goes by their text, so as to share no code with the program.
pub fn only_choice(choices: [Text]) -> Text? {
  match choices {
    [only] => only
    [near, far] if far == near.replace("N", "F") => near
    else => none
  }
}
