// The truck's layout. One side is a grid that's divided into rectangular designs, and the other
// side is its mirror image, so each design appears on two panels.
import random

pub const grid_size = 4
pub const design_count = 9
pub const panel_count = 2 * design_count

// The near side's panels come first, and then the far side's in the same order.
pub type Panel = Int where 0 <= it < panel_count
pub type DesignIndex = Int where 0 <= it < design_count
pub type Side = near | far
type Position = Int where 0 <= it < grid_size
type Span = Int where 1 <= it <= grid_size

pub table Motif | rupees: Int {
  border        | 100
  flower        | 200
  bird          | 300
}

// Columns count from the cab, and rows from the roof.
pub data Design { motif: Motif, column: Position, row: Position, width: Span, height: Span }
pub data Truck { designs: [Design; design_count] }

pub fn panel_at(side: Side, index: DesignIndex) -> Panel {
  match side {
    :near => index
    :far => index + design_count
  }
}

pub fn side_of(panel: Panel) -> Side {
  if panel < design_count { :near } else { :far }
}

pub fn design_index(panel: Panel) -> DesignIndex {
  if panel < design_count { panel } else { panel - design_count }
}

pub fn mirror(panel: Panel) -> Panel {
  claim side_of(result) != side_of(panel) and design_index(result) == design_index(panel)

  if panel < design_count { panel + design_count } else { panel - design_count }
}

// Returns the name that players see and type, such as N3 or F3.
pub fn panel_name(panel: Panel) -> Text {
  letter = if side_of(panel) is :near { "N" } else { "F" }
  "{letter}{design_index(panel) + 1}"
}

pub fn Design.covers(self, column: Int, row: Int) -> Bool {
  @column <= column < @column + @width and @row <= row < @row + @height
}

// Designs touch along an edge. Meeting at a corner doesn't count.
pub fn Design.touches(self, other: Design) -> Bool {
  shared_columns = min(@column + @width, other.column + other.width) - max(@column, other.column)
  shared_rows = min(@row + @height, other.row + other.height) - max(@row, other.row)
  (shared_columns == 0 and shared_rows > 0) or (shared_rows == 0 and shared_columns > 0)
}

pub fn Truck.design(self, panel: Panel) -> Design { @designs[design_index(panel)] }

// Says whether two panels touch, or would if they were on the same side.
pub fn Truck.designs_touch(self, a: Panel, b: Panel) -> Bool { @design(a).touches(@design(b)) }

table Shape  | motif: Motif | width: Span | height: Span {
  rosette    | :flower      | 1           | 1
  stem       | :flower      | 1           | 2
  tile       | :border      | 1           | 1
  strip      | :border      | 2           | 1
  long_strip | :border      | 3           | 1
  showpiece  | :bird        | 2           | 2
}

// Tiles a side at random until a tiling has the right number of designs, and every motif.
pub fn generate(edit rng: random.Rng) -> Truck {
  loop {
    designs = tile_side(edit rng)
    has_every_motif = Motif.all.all(motif => designs.any(design => design.motif == motif))
    if designs.size == design_count and has_every_motif {
      var truck = Truck { designs: [designs[0]; design_count] }
      for index, design in designs { truck.designs[index] = design }
      return truck
    }
  }
}

fn tile_side(edit rng: random.Rng) -> List<Design> {
  var designs = List<Design>()
  for row in 0..grid_size {
    for column in 0..grid_size {
      if designs.any(design => design.covers(column, row)) { continue }
      choices = Shape.all
        .map(shape => Design {
          motif: shape.motif,
          column,
          row,
          width: shape.width,
          height: shape.height,
        })
        .filter(design => fits(design, designs))
      designs.push(rng.choice(choices) else panic("a rosette fits in any free cell"))
    }
  }

  designs
}

// Designs are placed in reading order, so one that's in the way always reaches the top row.
fn fits(design: Design, placed: [Design]) -> Bool {
  if design.column + design.width > grid_size or design.row + design.height > grid_size {
    return false
  }

  for column in design.column..design.column + design.width {
    if placed.any(other => other.covers(column, design.row)) { return false }
  }

  true
}
