import ./geometry { Point, Pose, pace }
import ./memory { Memory, Temper }
import ./mind { Mind }

fn map_of(land: Field, habits: [Turn], hour: Hour = :sunset) -> List<Text> {
  var frame = Frame.new((field.columns, map_rows))
  draw_map(edit frame, land, habits, hour)
  frame.text().lines().map(line => Text(line))
}

test "the map shows each missed cell, in the right half of its row" {
  missed = [(1, 0), (2, 1), (3, 0), (3, 1), (59, 39)]
  land = Field(cell => if missed.has((cell.column, cell.row)) { :sod } else { :furrow(:level) })
  map = map_of(land, [])
  expect map[0].starts_with("═▀▄█═") and map[19].ends_with("═▄")
  expect map[1..19].all(line => line == "═".repeat(60))
}

test "a habit is a lettered line across the furrows, which hides no missed ground" {
  land = Field(cell => if cell.row == 0 { :sod } else { :furrow(:level) })
  habit = Turn { place: Point { x: 40, y: 128 }, facing: :east, side: :right, sweep: 6 }
  map = map_of(land, [habit])
  expect map[0].starts_with("▀▀▀▀") and map[1].starts_with("══┊═") and map[2].starts_with("══A═")
  expect map_of(land, [Turn { ..habit, facing: :north }])[2].starts_with("┈┈A┈")
}

test "in the morning, a line down the field stops at each hedge and tree" {
  land =
    Field(cell => if cell.row == 0 { :hedge } else if cell.row is 7 | 8 { :tree } else { :sod })
  (y, top) = each((128, "▄┊A▀▄┊"), (256, "▄┊┊▀A┊"))
  habit = Turn { place: Point { x: 40, y }, facing: :east, side: :right, sweep: 6 }
  column = map_of(land, [habit], :morning).map(line => "{line.char_list()[2]}").join("")
  expect column == top + "┊".repeat(14)
}

test "in the morning, a line across the field shows wherever its own row is open" {
  land = Field(cell => if cell.row == 0 or cell.column == 4 { :hedge } else { :sod })
  (y, line) = each((48, "┈┈A┈#┈"), (16, "▄▄A▄#▄"))
  habit = Turn { place: Point { x: 40, y }, facing: :north, side: :right, sweep: 3 }
  expect map_of(land, [habit], :morning)[0].replace("%", "#").starts_with(line)
}

test "two habits that begin at one place each have a letter on the map" {
  habit = Turn { place: Point { x: 40, y: 128 }, facing: :east, side: :right, sweep: 6 }
  map = map_of(Field(_ => :furrow(:level)), [habit, Turn { ..habit, facing: :north }])
  expect map[2].starts_with("┈BA┈")
}

test "a column has room for its letter even if a habit on every row begins there" {
  across = List.filled_by(map_rows, row => {
    Turn { place: Point { x: 40, y: 64 * row }, facing: :north, side: :right, sweep: 3 }
  })

  map = map_of(Field(_ => :furrow(:level)), across + [Turn { ..across[5], facing: :east }])
  for row in 0..map_rows { expect map[row].contains(letter(row)) }
  expect map[5].starts_with("┈FU┈")
}

// A place in a corner of the map, so that many fall together.
data Spot { column: Near, row: Near, facing: Compass }
type Near = Int where 0 <= it <= 3

test "wherever the habits are, each has its letter once, on its own line" (spots: List<Spot>) {
  // A line has twenty cells at least, so there's room on it for twenty letters.
  habits = spots.first_items(20).map(spot => Turn {
    place: Point { x: 16 * spot.column, y: 32 * spot.row },
    facing: spot.facing,
    side: :left,
    sweep: 3,
  })

  ground = each(Ground.sod, Ground.furrow(:level))
  map = map_of(Field(_ => ground), habits)
  for index, habit in habits {
    name = letter(index)
    expect map.sum(line => line.count(name)) == 1
    if habit.facing is :east | :west {
      expect map.any(line => "{line.char_list()[spots[index].column]}" == name)
    } else {
      expect map[spots[index].row / 2].contains(name)
    }
  }
}

fn pose(steps: Int, heading: Int) -> Pose {
  Pose { at: Point { x: steps * pace, y: steps * pace }, heading }
}

// A pair with this many habits, from as few turns as can be: two habits share the turns between
// them. Each pair faces its own way, so that no two share a letter.
fn pair_with(temper: Temper, habits: Int, bend: Int) -> Pair {
  var mind = Mind(Memory(temper))
  heading = 3 * Int(temper)
  for habit in 0..habits {
    start = 20 * (habit / 2)
    places = if habit % 2 == 0 {
      List.filled(temper.needs - 1, start + 4) + [start]
    } else {
      [start + 8]
    }

    for place in places {
      mind.observe(pose(place, heading), pose(place, heading + bend))
      for _ in 0..4 {
        mind.observe(pose(place, heading + bend), pose(place, heading + bend))
      }
    }
  }

  expect mind.memory.habits().size == habits
  Pair { pose: pose(0, 0), mind }
}

// Draws the list in the room that it has beside the map, and returns each pair's part of it.
fn listed(pairs: [Pair]) -> List<Text> {
  var session = ui.Session.new((20, map_rows))
  frame = session.render((edit provider) => with ui.View = edit provider {
    ui.row(height: :fixed(map_rows), () => list_pairs(pairs, lettered_habits(pairs)))
  })

  frame.text().split_text("\n\n").map(part => Text(part)).filter(part => not part.is_blank())
}

// The most habits that each pair's memory has room for.
const most_habits = [5, 4, 6, 6]

test "however many habits the pairs have, each is listed whole under its pair" (
  wanted: [u8; 4],
  side: Side,
  is_about: Bool,
) {
  counts = each(List.filled_by(4, i => wanted[i] % (most_habits[i] + 1)), copy most_habits[..])
  bend = side.sign * if is_about { 6 } else { 3 }
  parts = listed(Temper.all.map(temper => pair_with(temper, counts[Int(temper)], bend)))
  expect parts.size == 4

  var next_letter = 0
  for i, part in parts {
    expect part.count("×{Temper.all[i].needs}") == counts[i] and not part.contains("…")
    for _ in 0..counts[i] {
      expect part.contains(" {letter(next_letter)} {["►", "▼", "◄", "▲"][i]} ")
      next_letter += 1
    }
  }
}

test "the list is written out while it fits, and is in short once it doesn't" {
  (bend, long, short) =
    each((-3, "left", "L"), (3, "right", "R"), (-6, "about left", "LL"), (6, "about right", "RR"))

  (last, row) = each((1, " A ► {long} ×2"), (2, "{" A ► {short}×2".pad_end(10)} B ► {short}×2"))
  parts = listed(Temper.all.map(temper => pair_with(temper, [4, 4, 4, last][Int(temper)], bend)))
  expect parts[0].lines()[1].trim_end() == row
}

// A turn in the middle of the field, where those of different pairs are often a few steps apart.
data Lesson { x: Offset, y: Offset, facing: Compass, side: Side }
type Offset = Int where 0 <= it <= 11

fn taught(temper: Temper, lessons: [Lesson]) -> Pair {
  var mind = Mind(Memory(temper))
  for lesson in lessons {
    at = Point { x: 400 + 12 * lesson.x, y: 400 + 12 * lesson.y }
    from = Pose { at, heading: 3 * Int(lesson.facing) }
    to = Pose { at, heading: from.heading + 6 * lesson.side.sign }
    for _ in 0..temper.needs {
      mind.observe(from, to)
      mind.observe(to, to)
    }
  }

  Pair { pose: pose(0, 0), mind }
}

// The letters in one pair's part of the list.
fn letters_in(part: Str) -> List<Char> {
  marks = part.char_list()
  var letters = List<Char>()
  for i, mark in marks {
    if mark is '►' | '▼' | '◄' | '▲' { letters.push(marks[i - 2]) }
  }

  letters
}

test "each listed habit has its letter and its line on its own column or row" (
  lessons: [[Lesson; 4]; 4],
  hour: Hour,
) {
  pairs = Temper.all.map(temper => taught(temper, lessons[Int(temper)]))
  land = Field(_ => if hour is :morning { :sod } else { :furrow(:level) })
  map = map_of(land, lettered_habits(pairs), hour).map(line => line.char_list())
  var meanings = Map<Char, (Compass, Side, Int)>()
  for i, part in listed(pairs) {
    (habits, names) = (pairs[i].mind.memory.habits(), letters_in(part))
    expect names.size == habits.size
    for j, habit in habits {
      (column, row) = (habit.place.x / 16, habit.place.y / 32)
      (own, line) = if habit.facing is :east | :west {
        (column, map.map(marks => marks[column]))
      } else {
        (row, map[row / 2])
      }

      expect line.has(names[j]) and line.all(mark => mark is '┊' | '┈' | 'A'..='Z')
      meaning = (habit.facing, habit.side, own)
      expect meanings.get_or_insert(names[j], meaning) == meaning
    }
  }

  expect map.sum(marks => marks.count(mark => mark is 'A'..='Z')) == meanings.size
}
