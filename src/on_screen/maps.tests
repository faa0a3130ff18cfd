// The score and the habits, as the maps show them.
import ../season { Season }
import ./screen { Screen }

test "at sunset the map appears, with the score and the habits of the pairs that learned" {
  var screen = Screen()
  screen.teach()
  screen.walk_to(20)
  screen.press("s")
  screen.wait_for_dusk()
  expect not screen.text().contains("missed")

  screen.wait(1)
  (text, land) = (screen.text(), screen.day().field)
  expect text.contains("{land.score} plowed") and text.contains("{land.missed()} missed")
  expect text.contains("A ► about right ×2") and text.contains("B ◄ about left ×2")
  expect text.count("no habits") == 3
}

test "a day of plowing round and round ends with every habit listed" {
  var screen = Screen()
  screen.drive("w", 10)
  for corner in 0..24 {
    is_expected = screen.day().team.pairs[0].mind.head() is not none
    screen.drive(if is_expected { "" } else { "d" }, if corner % 2 == 0 { 12 } else { 21 })
  }

  screen.drive("", 8)
  screen.press("u")
  expect screen.day().team.pairs.map(pair => pair.mind.memory.habits().size) == [4, 2, 4, 4]

  // The legend has one more of these.
  expect screen.text().count("×") == 14 + 1
}

test "habits in three nearby columns have three lines, whichever pair leads" {
  var screen = Screen.open(Season.new(7))
  screen.press("4\rw")
  screen.call_at([
    (40, "dd"),
    (20, "aa"),
    (40, "dd"),
    (14, "aa"),
    (36, "dd"),
    (8, "aa"),
    (44, "dd"),
  ])
  while screen.day().gait is not :balked { screen.tick() }
  screen.press("u")
  expect screen.shows(["Score 357 "])

  for key in ["", "n", "4"] {
    screen.press(key)
    letters = screen.letters()
    expect letters.keys().sorted() == [36, 40, 44] and screen.line_columns() == Set.of([36, 40, 44])
    for card in screen.side_panel().split_text("&").list()[1..] {
      listed = letters.keys()
        .sorted()
        .filter(column => card.contains("\n{letters.get(column) else ' '} ►"))
      expect listed == if card.starts_with(" Solomon") { [40] } else { [36, 44] }
    }
  }
}
