import ./geometry { Point }

fn map_of(land: Field, places: [Turn]) -> List<Text> {
  var frame = Frame.new((field.columns, map_rows))
  draw_map(edit frame, land, places)
  frame.text().lines().map(line => Text(line))
}

test "the map shows each missed cell, in the right half of its row" {
  missed = [(1, 0), (2, 1), (3, 0), (3, 1), (59, 39)]
  land = Field(cell => if missed.has((cell.column, cell.row)) { :sod } else { :furrow(:level) })
  map = map_of(land, [])
  expect map[0].starts_with("═▀▄█═") and map[19].ends_with("═▄")
  expect map[1..19].all(line => line == "═".repeat(60))
}

test "a habit is a lettered line across the furrows, which hides no missed ground" {
  land = Field(cell => if cell.row == 0 { :sod } else { :furrow(:level) })
  habit = Turn { place: Point { x: 40, y: 128 }, facing: :east, side: :right, sweep: 6 }
  map = map_of(land, [habit])
  expect map[0].starts_with("▀▀▀▀") and map[1].starts_with("══┊═") and map[2].starts_with("══A═")
  expect map_of(land, [Turn { ..habit, facing: :north }])[2].starts_with("┈┈A┈")
}
