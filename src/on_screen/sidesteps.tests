// No pair learns a habit from a sidestep.
import ../day { Day }
import ../geometry { Cell }
import ../season { Season }
import ./screen { Screen }

// Goes round two corners of field 156, and sidesteps where its tree is.
fn Screen.sidestep_on_third_side(edit self) {
  @press("\rw")
  @call_at([(47, "d")])
  @walk_to_row(15)
  @press("d")
  @walk_to(39)
  @drive("d", 3)
  @press("a")
  @unyoke_at(18)
}

test "a sidestep on two days is no habit on the third" {
  var screen = Screen.open(Season.new(156))
  for _ in 0..2 {
    screen.sidestep_on_third_side()
    expect screen.shows(["Score 188 "])
    screen.press("n")
  }

  expect screen.side_panel().starts_with("1 Quick & Nimble\nA ► right ×2\nB ▼ right ×2\n2 Lark")
  expect screen.text().count("no habits") == 3

  screen.press("\rw")
  expect screen.walk_until(0, pair => pair.pose.heading == 1).0 == 47
  _ = screen.walk_until(0, pair => pair.pose.heading == 3 and pair.pose.at.cell().row == 15)
  screen.drive("", 1)
  expect screen.day().team.pairs[0].pose.heading == 4
  _ = screen.time_to_balk()
  expect screen.day().team.pairs[0].pose.at.cell() == Cell { column: 16, row: 16 }
  screen.press("u")
  expect screen.shows(["Score 185 ", "2 turns unasked"])
}

test "a turn back six steps after the first call makes a sidestep, and one after seven doesn't" {
  (steps, score, habits) = each((6, 76, "no habits"), (7, 79, "A ► right ×2\nB ▼ left ×2"))
  var screen = Screen.open(Season.new(7))
  pace_key = each("w", "t")
  for _ in 0..2 {
    screen.press("\r{pace_key}")
    screen.walk_to(25)
    screen.drive("d{pace_key}", steps)
    screen.press("a{pace_key}")
    screen.unyoke_at(48)
    expect screen.shows(["Score {score} "])
    screen.press("n")
  }

  expect screen.side_panel().starts_with("1 Quick & Nimble\n{habits}\n2 Lark")
  expect screen.text().count("no habits") == if steps == 6 { 4 } else { 3 }
}

test "no pair remembers any of three quick quarter turns" {
  var screen = Screen.open(Season.new(7))
  for _ in 0..2 {
    screen.press("\rw")
    screen.walk_to(40)
    screen.drive("d", 4)
    screen.drive("a", 4)
    screen.press("d")
    screen.walk_to_row(14)
    screen.press("u")
    expect screen.shows(["Score 108 "])
    screen.press("n")
  }

  expect screen.shows(["Day 3 of 5"]) and screen.text().count("no habits") == 4
  expect screen.saves.size == 2
  expect screen.saves[1].roster.memories.all(memory => memory.turns.is_empty())
}
