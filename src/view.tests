// A Session runs the view with no terminal.
import ./geometry { about_turn }

data Screen { app: App, session: ui.Session }

fn Screen.new(size: (Int, Int) = (80, 24)) -> Screen {
  var screen = Screen { app: App.new(7), session: ui.Session.new(size) }
  _ = screen.text()
  screen
}

fn Screen.text(edit self) -> Text {
  @session.render((edit provider) => with ui.View = edit provider { show(edit @app) }).text()
}

fn Screen.press(edit self, keys: Str) {
  @session.send_keys(keys)
  _ = @text()
}

fn Screen.wait(edit self, beats: Int) {
  for _ in 0..beats {
    @session.advance(day.beat)
    _ = @text()
  }
}

test "the first screen has the field, all eight oxen, the plow and the keys" {
  var screen = Screen()
  text = screen.text()
  expect text.contains("Field 7") and text.contains("##") and text.contains("@")
  expect text.count("■►") == 8 and text.contains("whoa")
}

test "arrows and letters make the same calls" {
  (keys, aim) = each(("a", -3), ("\x1b[D", -3), ("dd", about_turn), ("\x1b[C", 3), ("\x1b[A", 0))
  var screen = Screen()
  screen.press(keys)
  expect screen.app.day.team.aim == aim and screen.app.day.gait is :walking
  screen.press(each("s", "\x1b[B"))
  expect screen.text().contains("The team stands")
}

test "the team plows as time passes, and the score shows it" {
  var screen = Screen()
  screen.press("w")
  screen.wait(30)
  expect screen.text().contains("Score 26 (1%)") and screen.text().contains("═════")
}

test "the view follows the team south" {
  var screen = Screen()
  screen.press("d")
  screen.wait(200)
  expect screen.app.day.team.pairs[0].pose.at.cell().row > 24
  expect screen.text().count("▼─▼") == 4
}

test "a pause stops the sun and takes no calls" {
  var screen = Screen()
  screen.press("wp")
  before = screen.app.day
  screen.press("d")
  screen.wait(5)
  expect screen.app.day == before and screen.text().contains("Paused")
  screen.press("p")
  screen.wait(5)
  expect screen.app.day.beats_left == before.beats_left - 5
}

test "the day waits while the terminal is too small, and q still quits" {
  var screen = Screen()
  screen.press("w")
  screen.session.resize(each((79, 24), (80, 23)))
  _ = screen.text()  // The real loop draws at a resize, before any more time passes.
  screen.wait(5)
  expect screen.text().contains("80 columns") and screen.app.day.beats_left == beats_in_day
  screen.press("q")
  expect screen.session.has_quit()
}

test "a screen of any size can be drawn" (columns: u8, rows: u8) {
  _ = Screen((Int(columns), Int(rows)))
}

// Plays without drawing until the lead pair is in this column.
fn Screen.walk_to(edit self, column: Int) {
  while @app.day.team.pairs[0].pose.at.cell().column != column { @app.day.tick() }
}

// Turns twice at each end, in columns 45 and 12.
fn Screen.teach(edit self) {
  @press("w")
  for (column, keys) in [(45, "dd"), (12, "aa"), (45, "dd"), (12, "aa")] {
    @walk_to(column)
    @press(keys)
  }
}

test "the lead pair's heads swing on the field and on its card, and then it turns" {
  var screen = Screen()
  screen.teach()
  screen.walk_to(35)
  expect screen.text().count("■►") == 8 and screen.text().contains("2 habits")

  screen.walk_to(36)
  text = screen.text()
  expect text.count("■▼") == 2 and text.count("( oo)►") == 2 and text.contains("right in 9")
  expect text.contains("The lead pair looks right")

  screen.walk_to(46)
  expect screen.text().contains("The oxen turn before you ask")
    and screen.text().contains("knew it")
}

test "on straightens the heads, and the team walks past the place" {
  var screen = Screen()
  screen.teach()
  screen.walk_to(44)
  screen.press("w")
  expect screen.text().count("■►") == 8 and screen.text().contains("if you say so")
  screen.walk_to(50)
  expect screen.app.day.team.unasked_turns == 0
}

test "at sunset the map appears, with the score and the habits of the pairs that learned" {
  var screen = Screen()
  screen.teach()
  screen.walk_to(20)
  screen.press("s")
  while screen.app.day.beats_left > 1 { screen.app.day.tick() }
  expect not screen.text().contains("missed")

  screen.wait(1)
  (text, land) = (screen.text(), screen.app.day.field)
  expect text.contains("{land.score} plowed") and text.contains("{land.missed()} missed")
  expect text.contains("A ► about right ×2") and text.contains("B ◄ about left ×2")
  expect text.count("no habits") == 3
}

test "u ends the day early, even in a pause, and then r or n begins a fresh one" {
  (start, key, seed) = each((7, "r", 7), (7, "n", 8), (9999, "n", 1))
  var screen = Screen()
  screen.app = App.new(start)
  screen.press(each("wu", "wpu"))
  expect screen.text().contains("missed")
  screen.press(key)
  expect screen.app == App.new(seed) and screen.text().contains("to begin")
}
