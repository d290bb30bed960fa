// Reads what the player types.
import ./draft { Color, PotIndex }
import ./game { Move }
import ./truck { DesignIndex, Panel, Side }

pub type Command = pick(PotIndex) | paint(Move) | moves | hint | show | quit | anytime(Anytime)

// The commands that do the same thing at every prompt.
pub type Anytime =
  | undo
  | review
  | retry(number: Int?)  // none unless it's followed by just one number
  | help

// Returns none if the line isn't a command. Case and extra spaces don't matter.
pub fn parse(line: [u8]) -> Command? {
  text = line.utf8_lossy().lower_ascii()
  match text.words().list() {
    [] | ["show"] => :show
    ["moves"] => :moves
    ["hint"] => :hint
    ["undo"] => :anytime(:undo)
    ["review"] => :anytime(:review)
    ["retry", word] => :anytime(:retry(move_number(word)))
    ["retry", ..] => :anytime(:retry(none))
    ["help"] | ["?"] => :anytime(:help)
    ["quit"] => :quit
    [number] => :pick(try PotIndex.of(try position(number)))
    [panel, color] => :paint(Move { panel: try parse_panel(panel), color: try parse_color(color) })
    else => none
  }
}

// A move's number has to be written as a review writes it, with no sign or leading zero.
fn move_number(word: Str) -> Int? {
  if word.starts_with("0") { none } else { word.parse_digits(10) }
}

// Players count from 1, and no pot or panel needs a second digit.
fn position(word: Str) -> Int? {
  if word.size == 1 and word[0] is '1'..='9' { Int(word[0] - '1') } else { none }
}

fn parse_panel(word: Str) -> Panel? {
  side = try Side.all.first_where(side => word.get(0) == side.name[0])
  truck.panel_at(side, try DesignIndex.of(try position(word[1..])))
}

// The start of a color's name is enough.
fn parse_color(word: Str) -> Color? { Color.all.first_where(color => color.name.starts_with(word)) }
