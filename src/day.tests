import ./helpers { meadow }

// A day whose team has just had its first call, at the gate.
fn set_off(take land: Field, call: Call = :on) -> Day {
  var today = Day { field: land, team: Team.new(gate) }
  today.call(call)
  today
}

// A team that has just taken its first step from the gate, at a trot.
fn trot_into(take land: Field) -> Day {
  var today = set_off(land, :trot)
  today.tick()
  today
}

// This is in the plow's way, but not the oxen's.
const tree = Cell { column: 10, row: 2 }

fn meadow_with_tree() -> Field {
  Field(cell => if cell == tree { :tree } else { :sod })
}

fn Day.wait(edit self, beats: Int) {
  for _ in 0..beats { @tick() }
}

fn Day.wait_for_swing(edit self) {
  while @team.pairs[0].mind.head() is none { @tick() }
}

// The beats that each of some steps takes, starting with the one that's under way.
fn Day.time_steps(edit self, steps: Int) -> List<Int> {
  var times = List<Int>()
  for _ in 0..steps {
    (start, lead) = (@beats_left, @team.pairs[0].pose)
    while @team.pairs[0].pose == lead { @tick() }
    times.push(start - @beats_left)
  }

  times
}

fn Day.turn_at_end_of(edit self, furrow: Int) {
  (column, side) = if furrow % 2 == 0 { (45, Side.right) } else { (10, Side.left) }
  while @team.pairs[0].pose.at.cell().column != column { @tick() }
  for _ in 0..2 { @call(:turn(side)) }
}

// Plows to and fro in a meadow. Four furrows give the lead pair a habit in column 45.
fn after_furrows(furrows: Int) -> Day {
  var today = set_off(meadow())
  for furrow in 0..furrows { today.turn_at_end_of(furrow) }
  today
}

test "the sun and the team wait for the first call" {
  var today = Day.new(1)
  today.call(:whoa)
  today.wait(100)
  expect today == Day.new(1)
}

test "every field has room for the team to set off, and it plows two rows" (seed: Seed) {
  var today = Day.new(seed)
  today.call(:on)
  today.wait(10 * beats_per_step)
  expect today.field.score == 2 * 13
  for row in [1, 2] {
    expect today.field.at(Cell { column: 10, row }) == :furrow(:level)
  }
}

test "whoa stops the team but not the sun, and any other call starts it again" {
  var today = Day.new(1)
  today.call(each(Call.on, Call.trot))
  today.wait(9)
  today.call(:whoa)
  stood = today.team
  today.wait(100)
  expect today.team == stood and today.beats_left == beats_in_day - 109

  today.call(each(Call.on, Call.turn(:right), Call.trot))
  today.tick()
  expect today.team.plow != stood.plow
}

test "whoa in the middle of a turn only puts it off" {
  (side, rows_south) = each((Side.left, -1), (Side.right, 1))
  var today = Day { field: meadow(), team: Team.new(Point { x: 104, y: 640 }) }
  today.call(:turn(side))
  today.wait(each(0..9))
  today.call(:whoa)
  today.wait(20)
  today.call(:on)
  today.wait(30)
  lead = today.team.pairs[0].pose
  expect geometry.forward(lead.heading) == Point { x: 0, y: 16 * rows_south }
  expect (lead.at.y - 640).sign() == rows_south
}

test "a team that stands square after half an about-turn takes two calls to come round" {
  var today = Day.new(1)
  for _ in 0..2 { today.call(:turn(:left)) }
  while today.team.pairs[0].pose.heading != -3 { today.tick() }

  // It's facing the north hedge, and stops there either way.
  today.call(:turn(:right))
  if each(false, true) { today.call(:whoa) }
  today.wait(40)
  expect today.gait is :balked | :standing

  for _ in 0..2 { today.call(:turn(:left)) }
  today.wait(100)
  expect geometry.compass(today.team.pairs[0].pose.heading) == :south
}

test "a team that's left alone balks at the hedge until sunset" {
  var today = Day.new(1)
  today.call(:on)
  today.wait(beats_in_day - 1)
  expect today.gait is :balked and not today.is_over()
  today.tick()
  expect today.is_over()
}

test "a plow that's dragged through a tree snags, and leaves the tree standing" {
  var today = set_off(meadow_with_tree())
  today.wait(4 * beats_per_step + 1)
  expect today.gait is :snagged
  today.wait(beats_per_snag - 1)
  expect today.gait is :snagged
  today.tick()
  expect today.gait is :walking and today.field.at(tree) is :tree
}

test "a furrow runs the way that the plow moved" {
  expect grain(Point { x: -16, y: 4 }) is :level and grain(Point { x: 1, y: -9 }) is :upright
  expect grain(Point { x: -8, y: -8 }) is :falling and grain(Point { x: 8, y: -8 }) is :rising
}

test "a warning is timed from when the heads swing, even while the team stands" {
  var today = after_furrows(4)
  today.wait_for_swing()
  expect today.beats_since_swing[0] == 0
  today.wait(5)
  today.call(:whoa)
  today.wait(7)
  expect today.beats_since_swing[0] == 12
}

test "turns get quicker as the pairs come to expect them" {
  var today = set_off(meadow()), times = List<Int>()
  for furrow in 0..10 {
    today.turn_at_end_of(furrow)
    times.push(today.time_steps(20).sum())
  }

  expect times == [84, 84, 84, 84, 78, 78, 66, 66, 60, 60]
}

test "a trot takes two steps in three beats, however often it's called" {
  var today = trot_into(meadow())
  for _ in 0..5 {
    today.call(each(Call.on, Call.trot))
    expect today.time_steps(2) == [2, 1]
  }
}

test "a snag takes as long at a trot, which goes on afterward" {
  var today = trot_into(meadow_with_tree())
  expect today.time_steps(7) == [2, 1, 2, 1, 8, 2, 1]
}

test "a trot that's called with a turn waits until the last pair has been dragged round" {
  var today = trot_into(meadow())
  for call in [Call.turn(:right), Call.turn(:right), Call.trot] { today.call(call) }
  expect today.time_steps(18) == [2, 4, 4, 4, 5, 5, 5, 5, 5, 5, 5, 5, 5, 4, 4, 4, 1, 2]
}

test "a team that's called round from a hedge shuffles as slowly, and then trots" {
  var today = trot_into(Field(cell => if cell.column > 25 { :hedge } else { :sod }))
  today.wait(20)
  expect today.gait is :balked and not today.is_trotting

  for call in [Call.turn(:right), Call.trot] { today.call(call) }
  expect today.time_steps(3) == [1, 10, 10] and today.is_trotting
}

test "left and right end a trot, even if they add nothing to the turn" {
  var today = trot_into(meadow())
  turn = Call.turn(each(Side.all))
  for _ in 0..3 {
    today.call(:trot)
    today.call(turn)
    expect not today.is_trotting
  }
}

// The lead pair's heads have just swung, nine steps short of its habit's place.
fn trot_to_warning() -> Day {
  var today = after_furrows(4)
  today.call(:trot)
  today.wait_for_swing()
  today
}

test "a trot walks just enough of a warning to make it last over a second" {
  var today = trot_to_warning()
  times = today.time_steps(10)
  expect times[..6].sum() == 9 and times[6..] == [3, 3, 3, 3]
  expect today.team.is_turning_unasked and today.is_trotting
}

test "a warning that has had its second is trotted to its end" {
  var today = trot_to_warning()
  today.call(:whoa)
  today.wait(20)
  today.call(:trot)
  expect today.time_steps(10)[1..].all(beats => beats < 3) and today.team.is_turning_unasked
}

test "on brings back the pace of a trot that a warning had slowed" {
  var today = trot_to_warning()
  _ = today.time_steps(7)
  today.call(:on)
  expect today.time_steps(5) == [3, 2, 1, 2, 1] and today.team.unasked_turns == 0
}

test "a turn that every pair expects is walked only until the lead pair is round" {
  var today = after_furrows(9)
  today.call(:trot)
  times = today.time_steps(17)
  expect times[1..7].all(beats => beats == 3) and times[7..].sum() == 15
}
