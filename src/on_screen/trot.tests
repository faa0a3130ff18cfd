// How fast a trot is, and what starts and ends one.
import ../day { Day, beats_in_day }
import ../geometry { about_turn }
import ../season { Season }
import ./screen { Screen, about_to_turn, after_lesson, is_nearly }

// The daylight that goes while the lead pair gets from one column to another.
fn Screen.time_between(edit self, from: Int, to: Int) -> Duration {
  @walk_to(from)
  start = @day().beats_left
  @walk_to(to)
  day.beat * (start - @day().beats_left)
}

test "t trots the first furrow in half the time, under the same sun" {
  (key, time) = each(("t", 2.7s), ("w", 5.4s))
  var screen = Screen()
  expect screen.day().team.pairs[0].pose.at.cell().column == 18
  expect screen.shows(["←/a left", "whoa   t trot   p pause", "q quit"])

  screen.press(key)
  expect screen.says_trot() == (key == "t")
  expect is_nearly(screen.time_to_balk(), time) and screen.shows(["Score 78 ", "balks"])
  expect screen.day().team.pairs[0].pose.at.cell().column == 54

  var beats = beats_in_day - screen.day().beats_left
  while not screen.day().is_over() {
    screen.tick()
    beats += 1
  }

  expect day.beat * beats == 210s
}

test "on, a pause and a second t don't end a trot" {
  var screen = Screen()
  screen.press("t")
  screen.call_at([(25, "w"), (30, "p")])
  screen.wait(10)
  expect screen.shows(["Paused"])
  screen.press("p")
  screen.call_at([(40, "t")])
  _ = screen.time_to_balk()
  expect is_nearly(day.beat * (beats_in_day - screen.day().beats_left), 2.7s)
}

test "whoa ends a trot, and t starts a standing team unless it's pressed in a pause" {
  (key, time) = each(("w", 3.6s), ("t", 1.8s))
  var screen = Screen()
  screen.press("t")
  screen.call_at([(30, "s")])
  screen.wait(10)
  screen.press("ptp")
  screen.wait(10)
  expect screen.shows(["The team stands"])

  screen.press(key)
  expect is_nearly(screen.time_to_balk(), time)
}

test "a turn ends a trot, and t straight after it takes effect once the team is round" {
  (keys, time) = each(("dd", 1.5s), ("ddt", 0.75s))
  var screen = Screen()
  screen.press("t")
  screen.call_at([(40, keys)])
  screen.drive("", about_turn)
  expect is_nearly(screen.time_between(40, 30), 2.35s)
  expect is_nearly(screen.time_between(28, 18), time) and screen.says_trot() == (keys == "ddt")
}

test "a team that balked at a trot comes back at a walk" {
  var screen = Screen()
  screen.press("t")
  _ = screen.time_to_balk()
  screen.press("dd")
  expect is_nearly(screen.time_between(30, 20), 1.5s)
}

test "a trot teaches what a walk does, and a replay begins at a walk" {
  var screen = Screen.open(Season.new(7))
  screen.press("\rt")
  screen.call_at([(40, "ddt"), (20, "aat"), (40, "ddt"), (25, "u")])
  expect screen.shows(["Score 148 "]) and screen.text().count("no habits") == 3
  expect screen.side_panel().contains("1 Quick & Nimble\nA ► about right ×2\n2 Lark")
  expect screen.saves == after_lesson().saves

  screen.press("rt\r")
  screen.wait(20)
  expect screen.day() == Day.new(7)
  screen.press("w")
  expect is_nearly(screen.time_to_balk(), 5.4s)
}

test "t does nothing on the sunset map, and the next day begins at a walk" {
  var screen = if each(true, false) { Screen.open(Season.new(7)) } else { Screen() }
  screen.press("\rtsu")
  sunset = screen.game
  screen.press("t")
  expect screen.game == sunset

  screen.press("n\rtun\rw")
  expect screen.shows(["Field 9 "]) and is_nearly(screen.time_between(20, 30), 1.5s)
}

test "a warning takes the line from the trot, and on gives it back" {
  var screen = about_to_turn(0, :east, :right, pace_key: "t")
  expect screen.shows(["The lead pair looks right"]) and not screen.says_trot()
  screen.press("w")
  expect screen.says_trot()
}
