// The truck's layout. One side is a grid that's divided into rectangular designs, and the other
// side is its mirror image, so each design appears on two panels.
import random

pub const grid_size = 4
pub const design_count = 9
pub const panel_count = 2 * design_count

// The near side's panels come first, and then the far side's in the same order.
pub type Panel = Int where 0 <= it < panel_count
pub type DesignIndex = Int where 0 <= it < design_count
pub type Side = near | far
type Position = Int where 0 <= it < grid_size
type Span = Int where 1 <= it <= grid_size

pub table Motif | rupees: Int {
  border        | 100
  flower        | 200
  bird          | 300
}

// Columns count from the cab, and rows from the roof.
pub data Design { motif: Motif, column: Position, row: Position, width: Span, height: Span }

pub type Truck { pub readonly designs: [Design; design_count] }
  claim are_apart(@designs)

// No two of the designs share a cell.
pub spec fn are_apart(designs: [Design]) -> Bool {
  every a in 0..designs.size, b in 0..designs.size {
    if a != b { not overlap(designs[a], designs[b]) }
  }
}

pub spec fn overlap(a: Design, b: Design) -> Bool {
  any column: Int, row: Int { has_cell(a, column, row) and has_cell(b, column, row) }
}

// A cell of one design is directly beside, above or below a cell of the other.
pub spec fn share_edge(a: Design, b: Design) -> Bool {
  any column in a.column..a.column + a.width, row in a.row..a.row + a.height {
    is_next_to(b, column, row)
  }
}

pub spec fn is_next_to(design: Design, column: Int, row: Int) -> Bool {
  has_cell(design, column - 1, row)
    or has_cell(design, column + 1, row)
    or has_cell(design, column, row - 1)
    or has_cell(design, column, row + 1)
}

pub spec fn has_cell(design: Design, column: Int, row: Int) -> Bool {
  0 <= column - design.column < design.width and 0 <= row - design.row < design.height
}

pub fn Truck.new(designs: [Design; design_count]) -> Truck {
  proved require are_apart(designs)

  Truck { designs }
}

pub fn panel_at(side: Side, index: DesignIndex) -> Panel {
  match side {
    :near => index
    :far => index + design_count
  }
}

pub fn side_of(panel: Panel) -> Side {
  if panel < design_count { :near } else { :far }
}

pub fn design_index(panel: Panel) -> DesignIndex {
  if panel < design_count { panel } else { panel - design_count }
}

pub fn mirror(panel: Panel) -> Panel {
  claim side_of(result) != side_of(panel) and design_index(result) == design_index(panel)

  if panel < design_count { panel + design_count } else { panel - design_count }
}

// Returns the name that players see and type, such as N3 or F3.
pub fn panel_name(panel: Panel) -> Text {
  letter = if side_of(panel) is :near { "N" } else { "F" }
  "{letter}{design_index(panel) + 1}"
}

pub fn Design.covers(self, column: Int, row: Int) -> Bool {
  @column <= column < @column + @width and @row <= row < @row + @height
}

// Designs touch along an edge. Meeting at a corner doesn't count.
pub fn Design.touches(self, other: Design) -> Bool {
  claim result == (share_edge(self, other) and not overlap(self, other))

  // If the two meet at all, they do so at this design's nearest cell to the other's top corner.
  spec column = other.column.clamp(@column, @column + @width - 1)
  spec row = other.row.clamp(@row, @row + @height - 1)
  prove if is_next_to(other, column, row) { share_edge(self, other) }

  shared_columns = min(@column + @width, other.column + other.width) - max(@column, other.column)
  shared_rows = min(@row + @height, other.row + other.height) - max(@row, other.row)
  (shared_columns == 0 and shared_rows > 0) or (shared_rows == 0 and shared_columns > 0)
}

pub fn Truck.design(self, panel: Panel) -> Design {
  claim result == @designs[panel % design_count]

  @designs[design_index(panel)]
}

// Says whether two panels touch, or would if they were on the same side.
pub fn Truck.designs_touch(self, a: Panel, b: Panel) -> Bool { @design(a).touches(@design(b)) }

// A panel touches neither itself nor its mirror.
pub proof fn touching_is_sharing_an_edge(truck: Truck, a: Panel, b: Panel) {
  claim truck.designs_touch(a, b)
    == (a != b and a != mirror(b) and share_edge(truck.design(a), truck.design(b)))
}

table Shape  | motif: Motif | width: Span | height: Span {
  rosette    | :flower      | 1           | 1
  stem       | :flower      | 1           | 2
  tile       | :border      | 1           | 1
  strip      | :border      | 2           | 1
  long_strip | :border      | 3           | 1
  showpiece  | :bird        | 2           | 2
}

// Tiles a side at random until a tiling has the right number of designs, and every motif.
pub fn generate(edit rng: random.Rng) -> Truck {
  claim every motif: Motif { result.designs.any(design => design.motif == motif) }

  loop {
    designs = tile_side(edit rng)
    has_every_motif = Motif.all.all(motif => designs.any(design => design.motif == motif))
    if designs.size == design_count and has_every_motif {
      var array = [designs[0]; design_count]
      for index, design in designs { array[index] = design }

      return Truck(array)
    }
  }
}

fn tile_side(edit rng: random.Rng) -> List<Design> {
  claim are_apart(result)

  var designs = List<Design>()
  for row in 0..grid_size {
    invariant are_apart(designs) and every design in designs { design.row <= row }

    for column in 0..grid_size {
      invariant are_apart(designs) and every design in designs { design.row <= row }

      if designs.any(design => design.covers(column, row)) { continue }
      choices = Shape.all
        .map(shape => Design {
          motif: shape.motif,
          column,
          row,
          width: shape.width,
          height: shape.height,
        })
        .filter(design => fits(design, designs))
      designs.push(rng.choice(choices) else panic("a rosette fits in any free cell"))
    }
  }

  designs
}

// Designs are placed in reading order, so one that's in the way always reaches the top row.
fn fits(design: Design, placed: [Design]) -> Bool {
  claim if result {
    every other in placed {
      if other.row <= design.row { not overlap(design, other) and not overlap(other, design) }
    }
  }

  if design.column + design.width > grid_size or design.row + design.height > grid_size {
    return false
  }

  for column in design.column..design.column + design.width {
    if placed.any(other => other.covers(column, design.row)) { return false }
  }

  true
}
