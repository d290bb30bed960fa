import random

fn generated(seed: u32) -> Truck {
  var rng = random.new(seed)
  generate(edit rng)
}

test "the designs cover each cell of a side once, and nothing outside it" (seed: u32) {
  truck = generated(seed)
  for row in 0..8 {
    for column in 0..8 {
      expected = if row < 4 and column < 4 { 1 } else { 0 }
      expect truck.designs.count(design => design.covers(column, row)) == expected
    }
  }
}

test "designs touch exactly when two of their cells are side by side" (seed: u32) {
  truck = generated(seed)
  for a in truck.designs {
    for b in truck.designs {
      var is_beside = false
      for row in 0..4 {
        for column in 0..4 {
          is_next_to_b =
            [(0, 1), (1, 0), (0, -1), (-1, 0)].any(((x, y)) => b.covers(column + x, row + y))
          if a != b and a.covers(column, row) and is_next_to_b { is_beside = true }
        }
      }

      expect a.touches(b) == is_beside
    }
  }
}

test "every truck has a bird, a flower and a border" (seed: u32, motif: Motif) {
  expect generated(seed).designs.any(design => design.motif == motif)
}

test "seeds give many different trucks" {
  var trucks = List<Truck>()
  for seed in 0..100 { trucks.push_unique(generated(u32(seed))) }
  expect trucks.size >= 90
}

expect panel_name(0) == "N1"
expect panel_name(mirror(0)) == "F1"
expect panel_name(panel_at(:far, 8)) == "F9"
