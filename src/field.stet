// The ground, and the score for plowing it.
import ./geometry { Cell, Point, cell_height, cell_width }

pub const columns = 60
pub const rows = 40

// The way that a furrow runs, seen from above and read from west to east.
pub type Grain = level | falling | upright | rising

pub type Ground = hedge | tree | sod | furrow(Grain)

pub type Field { cells: List<Ground>, pub readonly score: Size }
  claim @cells.size == columns * rows
  // **Each cell scores once.** The score is the number of cells that have a furrow.
  claim @score == @cells.count(ground => ground is :furrow(_))

pub fn Field.new(ground_at: fn(Cell) -> Ground) -> Field {
  claim every cell: Cell {
    if 0 <= cell.column < columns and 0 <= cell.row < rows { result.at(cell) == ground_at(cell) }
  }

  cells = List.filled_by(columns * rows, index => {
    ground_at(Cell { column: index % columns, row: index / columns })
  })

  Field { cells, score: cells.count(ground => ground is :furrow(_)) }
}

// Whether a point is within the edges of a field, even if it's in a hedge or a tree.
pub fn has_point(at: Point) -> Bool {
  0 <= at.x < columns * cell_width and 0 <= at.y < rows * cell_height
}

fn index_of(cell: Cell) -> Int? {
  if 0 <= cell.column < columns and 0 <= cell.row < rows {
    cell.row * columns + cell.column
  } else {
    none
  }
}

// Everything beyond the field's edge is hedge.
pub fn Field.at(self, cell: Cell) -> Ground {
  if index_of(cell) is some(index) { @cells[index] } else { :hedge }
}

pub fn Field.is_open(self, cell: Cell) -> Bool { @at(cell) is :sod | :furrow(_) }

// Whether there's no hedge or tree in a block of cells, including its edges.
pub spec fn Field.is_open_between(self, west: Int, east: Int, north: Int, south: Int) -> Bool {
  every cell: Cell {
    if west <= cell.column <= east and north <= cell.row <= south { @at(cell) is :sod | :furrow(_) }
  }
}

// The number of cells that could be plowed, and haven't been.
pub fn Field.missed(self) -> Size { @cells.count(ground => ground is :sod) }

// The share of the open ground that's plowed, rounded down.
pub fn Field.percent_plowed(self) -> Int {
  if @score == 0 { 0 } else { 100 * @score / (@score + @missed()) }
}

pub spec fn Field.is_only_plowed_since(self, before: Field) -> Bool {
  every cell: Cell {
    @at(cell) == before.at(cell)
      or (before.at(cell) is :sod | :furrow(_) and @at(cell) is :furrow(_))
  }
}

// Plowing a furrow again only changes the way that it runs.
pub fn Field.plow(edit self, cell: Cell, grain: Grain) {
  claim @score == old @score + if (old self).at(cell) is :sod { 1 } else { 0 }
  claim @at(cell) == if (old self).is_open(cell) { :furrow(grain) } else { (old self).at(cell) }
  claim every other: Cell { other == cell or @at(other) == (old self).at(other) }

  index = index_of(cell) else return
  match @cells[index] {
    :hedge | :tree => return
    :sod => @score += 1
    :furrow(_) => {}
  }

  @cells[index] = :furrow(grain)
}
