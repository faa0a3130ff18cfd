import ./geometry { Point }

fn pose(column: Int, heading: Int = 0) -> Pose {
  Pose { at: Point { x: column * pace, y: 64 }, heading }
}

// A lead pair that has turned right from the east in column 50, this many times.
fn trained(times: Int) -> Mind {
  var mind = Mind(Memory(:quick))
  for _ in 0..times {
    mind.observe(pose(50), pose(50, 6))
    mind.observe(pose(50, 6), pose(49, 6))
  }

  mind
}

// Walks east, and returns the column where the pair turns unasked.
fn Mind.walk(edit self, from: Int, to: Int) -> Int? {
  for column in from..to {
    if @act() is not none { return column }
    @observe(pose(column), pose(column + 1))
  }

  none
}

test "one turn isn't enough to act on" {
  var mind = trained(each(0, 1))
  expect mind.walk(0, 45) is none and mind.head() is none and mind.walk(45, 60) is none
}

test "the head swings nine steps before the place, and the turn comes at it" {
  var mind = trained(2)
  expect mind.walk(0, 40) is none and mind.head() is none
  expect mind.walk(40, 41) is none and mind.head() == :right
  expect mind.walk(41, 60) == 50 and mind.head() is none
}

test "a place that's too near for a fair warning goes by" {
  (start, turns_at) = each((43, some(50)), (44, none))
  var mind = trained(2)
  expect mind.walk(start, 60) == turns_at
}

test "a habit from the east doesn't apply from the west" {
  var mind = trained(2)
  for column in reverse 1..70 {
    mind.observe(pose(column, 6), pose(column - 1, 6))
    expect mind.head() is none
  }
}

test "on stops the turn at any point in the warning, but a strong habit comes back next time" {
  called_at = each(41..=50)
  var mind = trained(3)
  expect mind.walk(0, called_at) is none
  mind.hear_on()
  expect mind.walk(called_at, 60) is none and mind.memory.turns.count(turn => turn is not none) == 2
  expect mind.walk(0, 60) == 50
}

test "on changes nothing while no head is swung" {
  var mind = trained(2)
  mind.hear_on()
  expect mind == trained(2)
}

test "a turn that's called ends the warning" {
  var mind = trained(2)
  _ = mind.walk(0, 45)
  mind.observe(pose(45), pose(46, -1))
  expect mind.head() is none and mind.act() is none
}

test "of two opposite habits at one place, the older wins" {
  older = each(Side.all)
  var mind = Mind(Memory(:quick))
  for bend in [6, 6, -6, -6].map(sweep => sweep * older.sign) {
    mind.observe(pose(50), pose(50, bend))
    mind.observe(pose(50, bend), pose(49, bend))
  }

  expect mind.memory.habits().size == 2
  expect mind.walk(0, 45) is none and mind.head() == older and mind.walk(45, 60) == 50
}

// A pair has a habit in column 50, and then makes some about-turns elsewhere. Last, it makes a
// quarter turn that leaves it facing east in column 40.
fn after_quarter_turn(about_turns: Int) -> Mind {
  var mind = trained(2)
  for _ in 0..about_turns {
    mind.observe(pose(5, 6), pose(5, 0))
    mind.observe(pose(5), pose(6))
  }

  mind.observe(pose(40, -3), pose(40))
  mind
}

test "a quarter turn comes to count during a warning, unless it's a sidestep's first half" {
  var mind = after_quarter_turn(0)
  expect mind.walk(40, 43) is none and mind.head() == :right and mind.memory.turns.size == 2
  if each(false, true) {
    mind.observe(pose(43), pose(43, -3))
    for _ in 0..4 { mind.observe(pose(43, -3), pose(43, -3)) }
    expect mind == trained(2)
  } else {
    expect mind.walk(43, 44) is none and mind.memory.turns.size == 3 and mind.walk(44, 60) == 50
  }
}

test "no pair warns of a habit that its last quarter turn is about to push out" {
  (about_turns, head) = each((5, some(Side.right)), (6, none))
  var mind = after_quarter_turn(about_turns)
  for column in 40..50 {
    expect mind.walk(column, column + 1) is none and mind.head() == head
  }
}
