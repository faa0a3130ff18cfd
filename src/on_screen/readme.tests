// The two examples in README.md, which call at each hedge so that they need no timing.
import ../season { Season }
import ./screen { Screen }

fn Screen.plow_to_hedge(edit self, keys: Str) {
  @press(keys)
  _ = @time_to_balk()
}

test "the first day goes as README.md shows" {
  var screen = Screen()
  expect screen.shows([`Call "on" to begin.`])
  screen.plow_to_hedge("w")
  expect screen.shows([
    "Score 78 (4%)",
    "#%#% ═══════════════════════════════════════■► ■► ■► ■► %##%   (___)   (___)",
    "###% ════════════════════════════════════@═V■► ■► ■► ■► ##%# ══(o o)═══(o o)══",
    "The lead pair balks, with no room ahead. Call left or right.",
  ])

  for keys in ["dd", "aa", "dd"] { screen.plow_to_hedge(keys) }
  expect screen.shows(["Score 260 "]) and screen.card(0).contains("1 habit")

  screen.press("aa")
  _ = screen.walk_until(0, pair => pair.mind.head() is not none)
  expect screen.shows([
    "right in 9",
    `The lead pair looks right, and means to turn. Call "on" to keep straight.`,
  ])

  screen.drive("", 10)
  expect screen.shows(["The oxen turn before you ask."])
  screen.press("u")
  expect screen.shows(["missed", "The oxen made 1 turn unasked."])
}

test "the season goes as README.md shows" {
  var screen = Screen.open(Season.new(7))
  expect screen.shows(["Field 7     Day 1 of 5"])
  for keys in ["\rw", "dd", "aa", "dd"] { screen.plow_to_hedge(keys) }
  screen.press("u")
  expect screen.shows(["Season total 260"])
  screen.press("n")
  expect screen.shows(["Field 8     Day 2 of 5"])
  expect screen.side_panel().starts_with("1 Quick & Nimble\nA ► about right ×2\n")
}
