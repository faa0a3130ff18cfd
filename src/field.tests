const middle = Cell { column: 30, row: 20 }

test "a cell scores once, however often and whichever way it's plowed" {
  var field = Field(_ => :sod)
  for grain in Grain.all {
    field.plow(middle, grain)
    expect field.score == 1 and field.at(middle) == :furrow(grain)
  }

  expect field.missed() == 2399
}

test "hedges, trees and the land beyond the edge score nothing" {
  var field = Field(cell => if cell == middle { each(Ground.hedge, Ground.tree) } else { :sod })
  for (column, row) in [(30, 20), (-1, 5), (60, 5), (5, -1), (5, 40)] {
    field.plow(Cell { column, row }, :level)
  }

  expect field.score == 0 and not field.is_open(middle)
}

test "the share that's plowed counts only open ground, and is 100 only when none is missed" {
  var field = Field(cell => if cell.row == 0 and cell.column < 3 { :sod } else { :hedge })
  for column, percent in [33, 66, 100] {
    field.plow(Cell { column, row: 0 }, :level)
    expect field.percent_plowed() == percent
  }
}
