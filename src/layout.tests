fn width(land: Field, row: Int) -> Int {
  List.filled_by(columns, column => land.at(Cell { column, row })).count(at => at is not :hedge)
}

test "a field is hedged all round, narrows, widens again and has trees" (seed: Seed) {
  land = crooked_field(seed)
  expect width(land, 0) == 0 and width(land, rows - 1) == 0
  var tree_cells = 0
  for row in 0..rows {
    expect land.at(Cell { column: 0, row }) is :hedge
    expect land.at(Cell { column: columns - 1, row }) is :hedge
    for column in 0..columns {
      if land.at(Cell { column, row }) is :tree { tree_cells += 1 }
    }
  }

  expect width(land, 20) + 5 <= min(width(land, 5), width(land, 32))
  expect tree_cells >= 15 and land.score == 0
}

test "a seed always gives the same field, and the next gives another" {
  expect crooked_field(7) == crooked_field(7) and crooked_field(7) != crooked_field(8)
}
