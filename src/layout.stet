// Lays out a crooked field from a seed.
//
// Every field sets the same trap. Its north end is regular enough to teach the oxen where to turn.
// Then it narrows, so that those places come too late, and widens again, so that the new ones come
// too early.
import random { Rng }
import ./field { Field, columns, rows }
import ./geometry { Cell }

pub const field_count = 9999

pub type Seed = Int where 1 <= it <= field_count

// A side hedge runs straight from one bend to the next, and `depth` is how many columns it takes.
data Bend { row: Int, depth: Int }

pub fn crooked_field(seed: Seed) -> Field {
  // There's always room for the team at the gate.
  claim result.is_open_between(8, 19, 1, 2)

  var rng = random.new(seed)
  narrows_in_east = rng.chance(0.5)
  (deep, shallow) = (rng.between(11, 15), rng.between(4, 7))
  west = side_hedge(edit rng, if narrows_in_east { shallow } else { deep })
  east = side_hedge(edit rng, if narrows_in_east { deep } else { shallow })
  (southwest, southeast) = if rng.chance(0.5) { (1, 5) } else { (5, 1) }

  // One tree stands in the open, and one where the team has learned to turn.
  headland_row = rng.between(30, 32)
  headland_column = if narrows_in_east {
    depth_at(west, headland_row) + 3
  } else {
    columns - depth_at(east, headland_row) - 4
  }

  trees = [
    Cell { column: rng.between(24, 36), row: 15 + 2 * rng.below(4) },
    Cell { column: headland_column, row: headland_row },
  ]

  Field(cell => {
    south = southwest + (southeast - southwest) * cell.column / columns
    is_inside = 1 <= cell.row < rows - south
      and depth_at(west, cell.row) <= cell.column < columns - depth_at(east, cell.row)

    if not is_inside {
      :hedge
    } else if trees.any(tree => shades(tree, cell)) {
      :tree
    } else {
      :sod
    }
  })
}

// The waist lasts four furrows, which is just long enough to teach the lead pair both its ends.
fn side_hedge(edit rng: Rng, waist_depth: Int) -> List<Bend> {
  waist = rng.between(15, 17)
  [
    Bend { row: 0, depth: rng.between(3, 4) },
    Bend { row: waist - 4, depth: rng.between(2, 3) },
    Bend { row: waist, depth: waist_depth },
    Bend { row: waist + 8, depth: waist_depth + rng.between(-1, 1) },
    Bend { row: waist + 11, depth: rng.between(2, 4) },
    Bend { row: rows, depth: rng.between(2, 7) },
  ]
}

fn depth_at(hedge: [Bend], row: Int) -> Int {
  next = hedge.find_where(bend => bend.row > row) else panic("a hedge runs to the last row")
  (above, below) = (hedge[next - 1], hedge[next])
  above.depth + (below.depth - above.depth) * (row - above.row) / (below.row - above.row)
}

// A tree covers five columns of two rows.
fn shades(tree: Cell, cell: Cell) -> Bool {
  (cell.column - tree.column).abs() <= 2 and tree.row <= cell.row <= tree.row + 1
}
