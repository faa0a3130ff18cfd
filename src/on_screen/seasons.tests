// Mornings, what the team keeps overnight, replays, saves and the harvest.
import ../day { Day }
import ../geometry { Cell, about_turn }
import ../season { Season }
import ./screen { Screen, after_lesson, gate_of, morning_of }

fn Screen.order(edit self) -> List<Text> {
  @side_panel().lines().filter(line => line.contains("&")).map(line => Text(line))
}

// The words of each line, with one space between them.
fn Screen.rows(edit self) -> List<Text> {
  @text().lines().map(line => line.words().list().join(" ")).filter(line => not line.is_empty())
}

test "a season opens on a map, where the sun waits and calls do nothing until Enter" {
  var screen = Screen.open(Season.new(7))
  text = screen.text()
  expect text.lines()[0].contains("Field 7     Day 1 of 5  dawn ☼")
  expect text.count("no habits") == 4 and text.contains("Enter") and not text.contains("…")

  screen.press("wadst\x1b[A\x1b[Dpunr15")
  screen.wait(20)
  expect screen.game == morning_of(Season.new(7))

  screen.press("\r")
  screen.wait(20)
  expect screen.day() == Day.new(7)
  expect screen.text().contains("Day 1 of 5") and screen.text().contains("to begin")
}

test "2, 3 and 4 swap a pair with the lead on the morning map, and nowhere else" {
  (keys, order) = each(("2", "LQDS"), ("3", "DLQS"), ("4", "SLDQ"), ("44", "QLDS"), ("24", "SQDL"))
  var screen = Screen.open(Season.new(7))
  for more in [keys, "\r2", "w3", "u4"] {
    screen.press(more)
    expect screen.order().map(title => Text(title[..3]))
      == List.filled_by(4, i => "{i + 1} {order[i..i + 1]}")
  }
}

test "what the team learns one day, it does unasked the next" {
  var screen = after_lesson()
  expect screen.shows(["Day 1 of 5", "Score 148 ", "Season total 148", "n next day"])
  screen.press("n")
  screen.expect_second_day()
}

test "a pair that's moved to the back keeps its habit, and can only tug" {
  var screen = after_lesson()
  screen.press("n4")
  order = screen.order()
  expect order == ["1 Stone & Solomon", "2 Lark & Linnet", "3 Duke & Diamond", "4 Quick & Nimble"]
  expect screen.side_panel().ends_with("4 Quick & Nimble\nA ► about right ×2")

  screen.press("\rw")
  expect screen.walk_until(3, pair => pair.mind.head() == :right).1 == 31
  expect screen.lit_cells().size == 2 and screen.card(3).contains("right in 9")
  expect screen.walk_until(3, pair => pair.tug?.side == :right).0 == 40
  screen.press("2")
  screen.wait(50)
  expect screen.day().gait is :balked and screen.order() == order
  expect screen.day().team.pairs[0].pose.at.cell() == Cell { column: 54, row: 2 }

  screen.press("un")
  expect screen.shows(["Day 3 of 5"]) and screen.order() == order
}

test "a turn that's cut short by unyoking teaches nothing" {
  var screen = Screen.open(Season.new(7))
  screen.begin_lesson()
  screen.drive("", each(1..about_turn))
  screen.press("un")
  expect screen.text().count("no habits") == 4 and screen.line_columns().is_empty()

  screen.press("\rw")
  while screen.day().gait is not :balked {
    screen.tick()
    expect screen.day().team.pairs.all(pair => pair.mind.head() is none and pair.pose.heading == 0)
  }
}

test "a replay replaces the earlier try, even if it's worse" {
  var screen = after_lesson()
  screen.press("r")
  expect screen.game == morning_of(Season.new(7))
  screen.press(each("\ru", "\rpu"))
  expect screen.shows(["Day 1 of 5", "Season total 0"])
  screen.press("n")
  expect screen.shows(["Day 2 of 5"]) and screen.text().count("no habits") == 4
  screen.press("\r")
  expect screen.shows(["to begin"])
}

test "a replay has that morning's memories and the order that was chosen" {
  var screen = after_lesson()
  screen.press("n3")
  morning = screen.game
  screen.begin_lesson()
  screen.unyoke_at(25)
  screen.press("r")
  expect screen.game == morning

  screen.press("3")
  screen.expect_second_day()
}

test "a day is saved once, as soon as it ends, and opens as the morning that n gives" {
  var screen = Screen.open(Season.new(7))
  screen.press("4")
  screen.begin_lesson()
  screen.wait_for_dusk()
  expect screen.shows(["Day 1 of 5"]) and screen.saves.is_empty()

  if each(true, false) { screen.wait(1) } else { screen.press(each("u", "pu")) }
  expect screen.saves.size == 1 and not screen.text().contains("saved")
  screen.wait(5)
  screen.press("uwn")
  expect screen.saves.size == 1 and screen.game == morning_of(screen.saves[0])
}

test "a day that wasn't saved says so, and is saved with the next" {
  var screen = Screen.open(Season.new(7))
  screen.can_save = false
  screen.begin_lesson()
  screen.unyoke_at(25)
  expect screen.shows(["The day wasn't saved", "Season total 148", "n next day", "q quit"])

  screen.can_save = true
  screen.press("n")
  screen.expect_second_day()
  expect not screen.text().contains("saved") and screen.saves.map(season => season.total()) == [224]
}

test "without a season nothing is saved, and a season's keys do nothing" {
  var screen = Screen()
  screen.press("2\r3wu4\rn")
  expect screen.saves.is_empty() and screen.game == gate_of(8)
  expect not screen.text().contains("Day")
}

test "after five days there's a table, where only q does anything" {
  var screen = Screen.open(Season.new(9998))
  screen.press("\run\run\run\run\ru")
  expect screen.shows(["Day 5 of 5", "n harvest"])
  screen.press(each("n", "r\run"))
  screen.press("nr234\rwtpu")
  expect screen.rows() == [
    "Harvest",
    "Day Field Score Plowed Unasked turns Lead pair",
    "1 9998 0 0% 0 Quick & Nimble",
    "2 9999 0 0% 0 Quick & Nimble",
    "3 1 0 0% 0 Quick & Nimble",
    "4 2 0 0% 0 Quick & Nimble",
    "5 3 0 0% 0 Quick & Nimble",
    "Total 0",
    "q quit",
  ]

  screen.press("q")
  expect screen.session.has_quit()
}

test "the table has each day's own figures and lead pair" {
  var screen = after_lesson()
  screen.press("n")
  screen.expect_second_day()
  screen.press("n4\run\run2\run")
  expect screen.rows()[2..8] == [
    "1 7 148 8% 0 Quick & Nimble",
    "2 8 76 4% 1 Quick & Nimble",
    "3 9 0 0% 0 Stone & Solomon",
    "4 10 0 0% 0 Stone & Solomon",
    "5 11 0 0% 0 Lark & Linnet",
    "Total 224",
  ]
}
