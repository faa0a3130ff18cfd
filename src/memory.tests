// Walks through a turn that begins in this column, and four steps out of it.
fn Memory.turn_at(edit self, column: Int, from: Heading = 0, bend: Int = about_turn, y: Int = 64) {
  at = Point { x: column * pace, y }
  for done in 0..bend.abs() {
    heading = from + done * bend.sign()
    @observe(Pose { at: at.plus(Point { x: done, y: done }), heading }, heading + bend.sign())
  }

  for _ in 0..4 { @observe(Pose { at, heading: from + bend }, from + bend) }
}

fn Memory.habit_columns(self) -> List<Int> { @habits().map(habit => habit.place.x / pace) }

test "a turn is remembered where it began, with its side and its size" {
  var memory = Memory(:quick)
  memory.turn_at(50, from: 6, bend: -3)
  expect memory.turns
    == [Turn { place: Point { x: 800, y: 64 }, facing: :west, side: :left, sweep: 3 }]
}

test "a sidestep isn't remembered" {
  var memory = Memory(:quick)
  memory.turn_at(50, bend: 2)
  memory.turn_at(52, from: 2, bend: -2)
  expect memory.turns.is_empty()
}

test "each pair needs its own number of turns, in any furrows, to form a habit" {
  (temper, needs) = each((Temper.quick, 2), (Temper.lark, 3), (Temper.duke, 3), (Temper.stone, 4))
  var memory = Memory(temper)
  for furrow in 0..needs {
    expect memory.habits().is_empty()
    memory.turn_at(50 + furrow, y: 128 * furrow)
  }

  expect memory.habit_columns() == [49 + needs]
}

test "turns agree only if they're within four steps, from the same direction, to the same side" {
  (column, from, bend, habits) =
    each((54, 0, 6, 1), (46, 12, 3, 1), (55, 0, 6, 0), (45, 0, 6, 0), (50, 6, 6, 0), (50, 0, -6, 0))
  var memory = Memory(:quick)
  memory.turn_at(50)
  memory.turn_at(column, from, bend)
  expect memory.habits().size == habits
}

test "an old habit lasts beside a new one until its turns are no longer recent" {
  var memory = Memory(:quick)
  for column in [50, 50, 40, 40, 40, 40, 40, 40] { memory.turn_at(column) }
  expect memory.habit_columns() == [50, 40]
  memory.turn_at(40)
  expect memory.habit_columns() == [40]
}

test "one turn a little short of a habit's place doesn't wipe the habit out" {
  var memory = Memory(:stone)
  for column in [52, 52, 52, 52, 51, 51] { memory.turn_at(column) }
  expect memory.habit_columns() == [51]
  memory.turn_at(47)
  expect memory.habit_columns() == [51]
}

test "doubt wears a habit down, and leaves the others" {
  var memory = Memory(:quick)
  for column in [40, 40, 50, 50, 50] { memory.turn_at(column) }
  habit = memory.habits()[1]
  memory.doubt(habit)
  expect memory.habit_columns() == [40, 50]
  memory.doubt(habit)
  expect memory.habit_columns() == [40]
}

test "forgetting newer turns doesn't keep older ones recent" {
  var memory = Memory(:quick)
  for column in [50, 50, 40] { memory.turn_at(column) }
  for _ in 0..6 {
    expect memory.habit_columns() == [50]
    memory.turn_at(40)
    memory.doubt(memory.habits().last() else panic("two turns make a habit"))
  }

  expect memory.habits().is_empty()
}

test "a turn is a surprise unless it's near a habit" {
  (column, is_surprised) = each((48, false), (30, true))
  var memory = Memory(:quick)
  for _ in 0..2 { memory.turn_at(50) }
  expect not memory.is_surprised()
  memory.observe(Pose { at: Point { x: column * pace, y: 64 }, heading: 0 }, 1)
  expect memory.is_surprised() == is_surprised
}

test "a turn that reverses out of another counts from where the pair first faces square" {
  var memory = Memory(:quick)
  memory.turn_at(50, from: -2, bend: 8)
  expect memory.turns
    == [Turn { place: Point { x: 802, y: 66 }, facing: :east, side: :right, sweep: 6 }]
}

// Some steps that all bend to one side, or go straight. Three of them make a quarter turn.
data Stretch { side: Side?, steps: Steps }
type Steps = Int where 1 <= it <= 7

// The turn in the steps from `start` up to `end`, whose place is the number of its first step.
data Span { start: Int, end: Int, turn: Turn }

// A turn runs from where the pair faces square, for as long as its steps bend the same way.
fn turns_in(bends: [Int]) -> List<Span> {
  var spans = List<Span>(), start = 0
  while start < bends.size {
    var end = start + 1
    if geometry.side_of(bends[start]) is some(side)
        and geometry.compass(bends[..start].sum()) is some(facing) {
      while bends.get(end) == bends[start] { end += 1 }
      turn = Turn { place: Point { x: start, y: 0 }, facing, side, sweep: end - start }
      spans.push(Span { start, end, turn })
    }

    start = end
  }

  spans
}

// A quarter turn and then a quarter turn back, with at most three straight steps between.
fn is_sidestep(out: Span, back: Span, bends: [Int]) -> Bool {
  out.turn.sweep == 3
    and back.turn.sweep == 3
    and out.turn.side != back.turn.side
    and out.end <= back.start <= out.end + 3
    and bends[out.end..back.start].all(bend => bend == 0)
}

test "on any path, a pair remembers its last turns of a quarter or more, apart from sidesteps" (
  path: List<(Stretch, Bool)>,
  temper: Temper,
) {
  // About half of the stretches are three steps long, so that sidesteps are common.
  bends = path.flat_map(((stretch, is_three)) => {
    List.filled(if is_three { 3 } else { stretch.steps }, stretch.side?.sign else 0)
  }) + [0, 0, 0, 0]

  var memory = Memory(temper)
  for x, bend in bends {
    heading = bends[..x].sum()
    memory.observe(Pose { at: Point { x, y: 0 }, heading }, heading + bend)
  }

  spans = turns_in(bends)
  counted = spans.filter(span => {
    span.turn.sweep >= 3
      and not spans.any(other => is_sidestep(span, other, bends) or is_sidestep(other, span, bends))
  })

  expect memory.turns == counted.last_items(temper.span).map(span => some(span.turn))
}

// Takes a step for each mark, which bends left, bends right or goes straight.
fn Memory.walk(edit self, marks: Str) {
  var heading = 0
  for mark in marks.chars {
    bend = if mark == '<' { -1 } else if mark == '>' { 1 } else { 0 }
    @observe(Pose { at: Point { x: 0, y: 0 }, heading }, heading + bend)
    heading += bend
  }
}

test "a quarter turn counts at the step that makes it too late for a sidestep, and not before" {
  marks = each(">>>----", ">>>->", ">>>---<<<<", ">>><<>", ">>><-", ">>><<<----<<<----")
  var early = Memory(:quick), late = Memory(:quick)
  early.walk(marks[..marks.size - 1])
  late.walk(marks)
  expect early.turns.is_empty()
    and early.kept_overnight() == Memory(:quick)
    and late.turns.size == 1
}

test "a sidestep ages no turn, even in a memory that's full" {
  var memory = Memory(:quick)
  for column in 0..8 { memory.turn_at(column) }
  before = memory
  memory.walk(each(">>><<<----", "<<<--->>>----", ">><<----", ">>><<<>>>----"))
  expect memory == before
}
