// The calls, the pause, the end of a day and quitting.
import ../day { Call, Day, beats_in_day }
import ../geometry { about_turn }
import ../season { Season }
import ./screen { Screen, gate_of, is_nearly }

test "arrows and letters make the same calls" {
  (keys, aim) = each(("a", -3), ("\x1b[D", -3), ("dd", about_turn), ("\x1b[C", 3), ("\x1b[A", 0))
  var screen = Screen()
  screen.press(keys)
  expect screen.day().team.aim == aim and screen.day().gait is :walking
  screen.press(each("s", "\x1b[B"))
  expect screen.text().contains("The team stands")
}

test "the clock beats twenty times a second, however many keys are pressed" {
  var screen = Screen()
  for _ in 0..100 {
    screen.press("wadw")
    screen.session.advance(10ms)
    _ = screen.text()
  }

  expect screen.day().beats_left == beats_in_day - 20
}

test "a pause stops the sun and takes no calls" {
  var screen = Screen()
  screen.press("wp")
  before = copy screen.day()
  screen.press("d")
  screen.wait(5)
  expect screen.day() == before and screen.text().contains("Paused")
  screen.press("p")
  screen.wait(5)
  expect screen.day().beats_left == before.beats_left - 5
}

test "a pause at the gate takes no calls, and doesn't outlast its day" {
  var screen = Screen()
  screen.press("ptwd")
  expect screen.shows(["Paused. Press p to go on."])

  screen.press("p")
  screen.wait(20)
  expect screen.shows([`Call "on" to begin.`]) and screen.day() == Day.new(7)

  screen.press("pu")
  expect screen.shows(["Score 0 ", " 0 plowed"])
  screen.press("pr")
  expect screen.shows([`Call "on" to begin.`]) and screen.game == gate_of(7)
}

test "the day waits while the terminal is too small, and q still quits" {
  var screen = Screen()
  screen.press("w")
  screen.session.resize(each((79, 24), (80, 23)))
  _ = screen.text()  // The real loop draws at a resize, before any more time passes.
  screen.wait(5)
  expect screen.text().contains("80 columns") and screen.day().beats_left == beats_in_day
  screen.press("q")
  expect screen.session.has_quit()
}

test "u ends the day early, even in a pause, and then r or n begins a fresh one" {
  (start, key, seed) = each((7, "r", 7), (7, "n", 8), (9999, "n", 1))
  var screen = Screen()
  screen.game = gate_of(start)
  screen.press(each("wu", "wpu"))
  expect screen.text().contains("missed")
  screen.press(key)
  expect screen.game == gate_of(seed) and screen.text().contains("to begin")
}

const question = "Quit and lose today's plowing? y quit, p go on"

test "q in mid-furrow asks first, and p goes on at the same pace" {
  var screen = Screen()
  screen.press("t")
  screen.call_at([(30, each("qq", "pq"))])
  asked = screen.game
  screen.press("au\rwtnr2\x1b[D")
  screen.wait(20)
  expect screen.shows([question]) and screen.game == asked and not screen.session.has_quit()

  screen.press("p")
  expect screen.says_trot() and is_nearly(screen.time_to_balk(), 1.8s)
  expect screen.day().team.pairs[0].pose.at.cell().column == 54 and screen.shows(["Score 78 "])

  screen.press("ypyp")
  expect not screen.session.has_quit() and screen.shows(["balks"])
  screen.press("qy")
  expect screen.session.has_quit()
}

test "q quits at once at the gate and on a map" {
  var screen = if each(true, false) { Screen.open(Season.new(7)) } else { Screen() }
  screen.press(each("", "\r", "\rs", "\rp", "\rwu", "\rwpu", "\rwqpu", "\rwun"))
  expect not screen.session.has_quit()
  screen.press("q")
  expect screen.session.has_quit()
}

test "q quits at once in a terminal that's too small, even if it has asked" {
  var screen = Screen()
  screen.press(each("w", "wq"))
  screen.session.resize(each((79, 24), (1, 1), (0, 0)))
  _ = screen.text()
  screen.press("q")
  expect screen.session.has_quit()
}

test "the question outlasts a terminal that's too small, where only q does anything" {
  var screen = Screen()
  screen.press("t")
  screen.wait(20)
  screen.press("q")
  asked = screen.frame().runs()

  screen.session.resize((60, 20))
  screen.press("ypu")
  screen.wait(5)
  screen.session.resize((80, 24))
  expect screen.frame().runs() == asked and screen.shows([question])
  expect not screen.session.has_quit()

  screen.press("p")
  expect screen.says_trot()
  _ = screen.time_to_balk()
  expect screen.shows(["Score 78 ", "balks"])
}

test "whatever is pressed, a day's plowing is given up only by a y that answers the question" (
  presses: [(u8, Bool); 30],
) {
  var screen = Screen.open(Season.new(7))
  screen.press("\rw")
  for (choice, waits) in presses {
    keys = "qqyppwasdtunr\r"
    key = keys[choice % keys.size..][..1]
    (was_asked, before) = (screen.shows([question]), copy screen.day())
    screen.press(key)
    if screen.session.has_quit() {
      expect if was_asked {
        key == "y"
      } else {
        key == "q" and (before.is_over() or before.gait is :at_gate)
      }

      return
    }

    if waits { screen.wait(1) }
    if was_asked and key != "p" { expect screen.day() == before and screen.shows([question]) }
  }
}
