// Draws both sides of the truck, tail to tail, within 80 columns.
import ./draft { Color }
import ./game { Options, Surfaces }
import ./truck { Design, Panel, Side, Truck, mirror, panel_count }

const picture_width = 79
const picture_height = 16

// A grid cell's size in characters, including one of its two walls.
const cell_width = 7
const cell_height = 3

// Where the body's top corner is, behind the cab.
const body_x = 9
const body_y = 1

// The near side, apart from its panels. The far side is this in reverse.
const chassis = [
  `.^.^.^.^.^.^.^.^.^.^.^.^.^.^.^.^.^.^.^`,
  `\*o*o*o*o`,
  ` \*o*o*o*`,
  `  \*o*o*o`,
  `   \*o*o*`,
  `    \====`,
  `    /""""`,
  `   /`,
  `  /______`,
  ` /     -`,
  `(o`,
  `|#  <*>`,
  `|#`,
  `[========`,
  ` !( O )!i!i!i!i!i!i!i!i!i!( O )( O )!i`,
  `   '-'                     '-'  '-'`,
]

const bird = [`        ,,`, ` *\*\  ( o>`, ` *=\\\_/ )`, `   *\___/`, `       ^^`]

const tall_flower = ["", ` .\|/.`, ` -(@)-`, `  \|/`]
const small_flower = `   (@)`

type Ink = plain | trim | letter(Color) | fill(Color)
data Cell { char: Char, ink: Ink }
type Canvas { rows: [[Cell; picture_width]; picture_height] }

// Returns the picture's lines. Color adds nothing that the letters don't say.
pub fn draw(truck: Truck, surfaces: Surfaces, in_color: Bool) -> List<Text> {
  var canvas = Canvas { rows: [[Cell { char: ' ', ink: :plain }; picture_width]; picture_height] }
  for side in Side.all {
    for y, line in chassis { canvas.put_art(side, 0, y, line, :trim) }
    canvas.put_label(side, body_x + 2, picture_height - 1, "{side.name} side", :plain)
  }

  for panel in 0..panel_count { canvas.put_panel(panel, truck.design(panel), surfaces) }
  canvas.rows.map(row => row_text(row, in_color))
}

fn Canvas.put_panel(edit self, panel: Panel, design: Design, surfaces: Surfaces) {
  side = truck.side_of(panel)
  x = body_x + design.column * cell_width + 1
  y = body_y + design.row * cell_height + 1
  width = design.width * cell_width - 1
  height = design.height * cell_height - 1
  ink: Ink = if surfaces[panel].color() is some(color) { :fill(color) } else { :plain }

  @put_frame(side, x, y, width, height)
  art = art_of(design.motif, width, height)
  for line in 0..height {
    @put_art(side, x, y + line, (art.get(line) else "").pad_end(width), ink)
  }

  @put_label(side, x, y, truck.panel_name(panel), ink)

  bottom = y + height - 1
  match (surfaces[panel], surfaces[mirror(panel)]) {
    (:painted(coat), _) => @put_label(side, x, bottom, coat.color.name.upper_ascii(), ink)
    (:stranded(_), _) => @put_label(side, x, bottom, "X".repeat(width), ink)
    (:bare(_), :painted(coat)) => {
      mark = if coat.painter is :computer { "$" } else { "=" }
      @put_label(side, x, bottom, "{mark}{coat.color.name}", :letter(coat.color))
    }
    (:bare(options), _) => @put_options(side, x, bottom, options)
  }
}

fn art_of(motif: truck.Motif, width: Int, height: Int) -> List<Text> {
  match motif {
    :bird => bird.map(line => "{line}")
    :flower if height > tall_flower.size => tall_flower.map(line => "{line}")
    :flower => [small_flower]
    :border => ["   " + `/\`.repeat(width).first_bytes(width - 3)]
  }
}

// Draws the walls around an inside that starts at (x, y). A neighbor's corner may be on a wall.
fn Canvas.put_frame(edit self, side: Side, x: Int, y: Int, width: Int, height: Int) {
  for row in y - 1..=y + height {
    for column in x - 1..=x + width {
      is_upright = column == x - 1 or column == x + width
      is_level = row == y - 1 or row == y + height
      edit cell = @rows[row][left_edge(side, column, 1)]
      if is_upright and is_level {
        cell.char = '+'
      } else if (is_upright or is_level) and cell.char != '+' {
        cell.char = if is_upright { '|' } else { '-' }
      }
    }
  }
}

fn Canvas.put_options(edit self, side: Side, x: Int, y: Int, options: Options) {
  start = left_edge(side, x, options.size)
  for index, color in Color.all {
    @rows[y][start + index] = if options[index] {
      Cell { char: Char(color.name[0]), ink: :letter(color) }
    } else {
      Cell { char: '.', ink: :plain }
    }
  }
}

// Art is reversed on the far side.
fn Canvas.put_art(edit self, side: Side, x: Int, y: Int, art: Str, ink: Ink) {
  for offset, char in art.char_list() {
    shown = if side is :far { flipped(char) } else { char }
    @rows[y][left_edge(side, x + offset, 1)] = Cell { char: shown, ink }
  }
}

// A label moves to the mirrored place on the far side, but still reads from left to right.
fn Canvas.put_label(edit self, side: Side, x: Int, y: Int, label: Str, ink: Ink) {
  start = left_edge(side, x, label.size)
  for offset, char in label.char_list() { @rows[y][start + offset] = Cell { char, ink } }
}

// Where something starts in the picture, if it's `x` characters from the front of the truck.
fn left_edge(side: Side, x: Int, width: Int) -> Int {
  if side is :near { x } else { picture_width - x - width }
}

fn flipped(char: Char) -> Char {
  for (left, right) in [('/', '\\'), ('(', ')'), ('<', '>'), ('[', ']')] {
    if char == left { return right }
    if char == right { return left }
  }

  char
}

table ansi_number(color: Color) -> Int {
  :red   => 1
  :amber => 3
  :green => 2
  :blue  => 4
}

fn escape_code(ink: Ink) -> Text {
  match ink {
    :plain => "\u{1b}[0m"
    :trim => "\u{1b}[0;95m"
    :letter(color) => "\u{1b}[0;9{ansi_number(color)}m"
    :fill(color) => "\u{1b}[0;30;10{ansi_number(color)}m"
  }
}

fn row_text(row: [Cell], in_color: Bool) -> Text {
  var text = "", ink = Ink.plain
  for cell in row {
    if in_color and cell.ink != ink {
      ink = cell.ink
      text.add(escape_code(ink))
    }

    text.push_char(cell.char)
  }

  if ink != :plain { text.add(escape_code(:plain)) }
  text.trim_end()
}
