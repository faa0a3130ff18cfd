import ./helpers { after_walk }

test "a season is five days on fields in a row, and 1 follows 9999" {
  var season = Season.new(9998)
  for seed in [9998, 9999, 1, 2, 3] {
    expect not season.is_finished() and season.dawn() == Day.new(seed)
    season = after_walk(season, 0)
  }

  expect season.is_finished() and season.total() == 0
}

test "each day is recorded with its own lead pair, and the order lasts" {
  var season = after_walk(Season.new(7), 30)
  season.swap_with_lead(2)
  season = after_walk(after_walk(season, 0), 30)
  expect season.days.map(outcome => (outcome.score, outcome.percent_plowed, outcome.lead))
    == [(26, 1, :quick), (0, 0, :duke), (26, 1, :duke)]
  expect season.total() == 52
}
