import colors
import ./day { Call }
import ./on_screen/screen {
  Screen, Wait, about_to_turn, after_lesson, gate_of, is_nearly, morning_of,
}
import ./roster { Roster }

test "the first screen has the field, all eight oxen, the plow and the keys" {
  var screen = Screen()
  text = screen.text()
  expect text.contains("Field 7") and text.contains("##") and text.contains("@")
  expect text.count("■►") == 8 and text.contains("whoa")
}

test "the team plows as time passes, and the score shows it" {
  var screen = Screen()
  screen.press("w")
  screen.wait(30)
  expect screen.text().contains("Score 26 (1%)") and screen.text().contains("═════")
}

test "the view follows the team south" {
  var screen = Screen()
  screen.press("d")
  screen.wait(200)
  expect screen.day().team.pairs[0].pose.at.cell().row > 24
  expect screen.text().count("▼─▼") == 4
}

test "a screen of any size can be drawn" (columns: u8, rows: u8) {
  _ = Screen((Int(columns), Int(rows)))
}

test "at sunset the map appears, with the score and the habits of the pairs that learned" {
  var screen = Screen()
  screen.teach()
  screen.walk_to(20)
  screen.press("s")
  screen.wait_for_dusk()
  expect not screen.text().contains("missed")

  screen.wait(1)
  (text, land) = (screen.text(), screen.day().field)
  expect text.contains("{land.score} plowed") and text.contains("{land.missed()} missed")
  expect text.contains("A ► about right ×2") and text.contains("B ◄ about left ×2")
  expect text.count("no habits") == 3
}

test "a day of plowing round and round ends with every habit listed" {
  var screen = Screen()
  screen.drive("w", 10)
  for corner in 0..24 {
    is_expected = screen.day().team.pairs[0].mind.head() is not none
    screen.drive(if is_expected { "" } else { "d" }, if corner % 2 == 0 { 12 } else { 21 })
  }

  screen.drive("", 8)
  screen.press("u")
  expect screen.day().team.pairs.map(pair => pair.mind.memory.habits().size) == [4, 2, 4, 4]

  // The legend has one more of these.
  expect screen.text().count("×") == 14 + 1
}

test "cards and lists are numbered from the front, and a pair keeps its names and its color" {
  var screen = Screen(), roster = Roster.untrained()
  coats = screen.day().team.pairs.map(pair => figures.coat(pair))
  roster.swap_with_lead(3)
  screen.game = :free_play(:plowing(7, Plowing { day: Day.new(7, roster) }))
  screen.press(each("", "u"))
  titles = screen.frame().runs().flat_map(runs => runs.filter(run => run.text.contains("&")))
  expect titles.map(run => Text(run.text.trim()))
    == ["1 Stone & Solomon", "2 Lark & Linnet", "3 Duke & Diamond", "4 Quick & Nimble"]
  expect titles.map(run => run.style.color) == [3, 1, 2, 0].map(pair => coats[pair])
}

test "the pairs' names are on black on every screen, whatever the terminal's background is" {
  var screen = after_lesson()
  screen.press(each("", "n", "n\r"))
  if screen.day().gait is :at_gate and each(false, true) {
    screen.press("\rw")
    _ = screen.walk_until(0, pair => pair.mind.head() is not none)
  }

  titles = screen.frame().runs().flat_map(runs => runs.filter(run => run.text.contains("&")))
  expect titles.size == 4 and titles.all(run => run.style.background == :numbered(16))
}

// A color as it's sent to a terminal with these colors, where two of the game's may be the same.
fn sent_as(color: tui.Color, palette: colors.ColorSupport) -> Text {
  tui.format_runs([tui.Run { text: "x", style: Style { color } }], palette)
}

// Text is either all in the terminal's own colors, or in two different ones of the game's.
fn Screen.expect_legible(edit self) {
  var styles = List<Style>()
  for runs in @frame().runs() {
    for run in runs {
      if not run.text.is_blank() { styles.push_unique(run.style) }
    }
  }

  for style in styles {
    if style.color is :usual and style.background is :usual { continue }
    expect style.color is not :usual and style.background is not :usual
    for palette in [colors.ColorSupport.ansi16, :ansi256] {
      expect sent_as(style.color, palette) != sent_as(style.background, palette)
    }
  }
}

test "whatever is pressed, no text is lost in its background" (presses: List<(u8, Wait)>) {
  var screen = after_lesson()
  screen.expect_legible()
  screen.press("n")
  for (choice, beats) in presses.first_items(20) {
    screen.expect_legible()
    events = screen.session.active_events()
    screen.session.send_event(events[choice % events.size])
    screen.expect_legible()
    if screen.session.has_quit() { return }
    for _ in 0..beats { screen.tick() }
  }
}

test "no text is lost in its background in a warning, after a failed save or at the harvest" {
  var screen = about_to_turn(each(0..4), :east, :right)
  screen.expect_legible()

  screen = Screen.open(Season.new(7))
  screen.can_save = false
  for keys in ["\ru", "n\run\run\run\run"] {
    screen.press(keys)
    screen.expect_legible()
  }

  expect screen.shows(["Harvest"])
}

test "habits in three nearby columns have three lines, whichever pair leads" {
  var screen = Screen.open(Season.new(7))
  screen.press("4\rw")
  screen.call_at([
    (40, "dd"),
    (20, "aa"),
    (40, "dd"),
    (14, "aa"),
    (36, "dd"),
    (8, "aa"),
    (44, "dd"),
  ])
  while screen.day().gait is not :balked { screen.tick() }
  screen.press("u")
  expect screen.shows(["Score 357 "])

  for key in ["", "n", "4"] {
    screen.press(key)
    letters = screen.letters()
    expect letters.keys().sorted() == [36, 40, 44] and screen.line_columns() == Set.of([36, 40, 44])
    for card in screen.side_panel().split_text("&").list()[1..] {
      listed = letters.keys()
        .sorted()
        .filter(column => card.contains("\n{letters.get(column) else ' '} ►"))
      expect listed == if card.starts_with(" Solomon") { [40] } else { [36, 44] }
    }
  }
}
