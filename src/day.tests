fn Day.wait(edit self, beats: Int) {
  for _ in 0..beats { @tick() }
}

test "the sun and the team wait for the first call" {
  var today = Day.new(1)
  today.call(:whoa)
  today.wait(100)
  expect today == Day.new(1)
}

test "every field has room for the team to set off, and it plows two rows" (seed: Seed) {
  var today = Day.new(seed)
  today.call(:on)
  today.wait(10 * beats_per_step)
  expect today.field.score == 2 * 13
  for row in [1, 2] {
    expect today.field.at(Cell { column: 10, row }) == :furrow(:level)
  }
}

test "whoa stops the team but not the sun, and any other call starts it again" {
  var today = Day.new(1)
  today.call(:on)
  today.wait(9)
  today.call(:whoa)
  stood = today.team
  today.wait(100)
  expect today.team == stood and today.beats_left == beats_in_day - 109

  today.call(each(Call.on, Call.turn(:right)))
  today.tick()
  expect today.team.plow != stood.plow
}

test "whoa in the middle of a turn only puts it off" {
  (side, rows_south) = each((Side.left, -1), (Side.right, 1))
  var today = Day { field: Field(_ => :sod), team: Team.new(Point { x: 104, y: 640 }) }
  today.call(:turn(side))
  today.wait(each(0..9))
  today.call(:whoa)
  today.wait(20)
  today.call(:on)
  today.wait(30)
  lead = today.team.pairs[0].pose
  expect geometry.forward(lead.heading) == Point { x: 0, y: 16 * rows_south }
  expect (lead.at.y - 640).sign() == rows_south
}

test "a team that stands square after half an about-turn takes two calls to come round" {
  var today = Day.new(1)
  for _ in 0..2 { today.call(:turn(:left)) }
  while today.team.pairs[0].pose.heading != -3 { today.tick() }

  // It's facing the north hedge, and stops there either way.
  today.call(:turn(:right))
  if each(false, true) { today.call(:whoa) }
  today.wait(40)
  expect today.gait is :balked | :standing

  for _ in 0..2 { today.call(:turn(:left)) }
  today.wait(100)
  expect geometry.compass(today.team.pairs[0].pose.heading) == :south
}

test "a team that's left alone balks at the hedge until sunset" {
  var today = Day.new(1)
  today.call(:on)
  today.wait(beats_in_day - 1)
  expect today.gait is :balked and not today.is_over()
  today.tick()
  expect today.is_over()
}

test "a plow that's dragged through a tree snags, and leaves the tree standing" {
  tree = Cell { column: 10, row: 2 }
  land = Field(cell => if cell == tree { :tree } else { :sod })
  var today = Day { field: land, team: Team.new(gate) }
  today.call(:on)
  today.wait(4 * beats_per_step + 1)
  expect today.gait is :snagged
  today.wait(beats_per_snag - 1)
  expect today.gait is :snagged
  today.tick()
  expect today.gait is :walking and today.field.at(tree) is :tree
}

test "a furrow runs the way that the plow moved" {
  expect grain(Point { x: -16, y: 4 }) is :level and grain(Point { x: 1, y: -9 }) is :upright
  expect grain(Point { x: -8, y: -8 }) is :falling and grain(Point { x: 8, y: -8 }) is :rising
}

// The beats that it takes to walk the next twenty steps.
fn Day.time_to_walk(edit self) -> Int {
  start = @beats_left
  for _ in 0..20 {
    lead = @team.pairs[0].pose
    while @team.pairs[0].pose == lead { @tick() }
  }

  start - @beats_left
}

fn Day.turn_at_end_of(edit self, furrow: Int) {
  (column, side) = if furrow % 2 == 0 { (45, Side.right) } else { (10, Side.left) }
  while @team.pairs[0].pose.at.cell().column != column { @tick() }
  for _ in 0..2 { @call(:turn(side)) }
}

// Turns about twice at each end of a meadow, so that the lead pair has a habit in column 45.
fn day_with_habits() -> Day {
  var today = Day { field: Field(_ => :sod), team: Team.new(gate) }
  today.call(:on)
  for furrow in 0..4 { today.turn_at_end_of(furrow) }
  today
}

fn Day.wait_for_swing(edit self) {
  while @team.pairs[0].mind.head() is none { @tick() }
}

test "a warning is timed from when the heads swing, even while the team stands" {
  var today = day_with_habits()
  today.wait_for_swing()
  expect today.beats_since_swing[0] == 0
  today.wait(5)
  today.call(:whoa)
  today.wait(7)
  expect today.beats_since_swing[0] == 12
}

test "turns get quicker as the pairs come to expect them" {
  var today = Day { field: Field(_ => :sod), team: Team.new(gate) }, times = List<Int>()
  today.call(:on)
  for furrow in 0..10 {
    today.turn_at_end_of(furrow)
    times.push(today.time_to_walk())
  }

  expect times == [84, 84, 84, 84, 78, 78, 66, 66, 60, 60]
}
