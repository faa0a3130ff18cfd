// Text can be read whatever the colors of the terminal are.
import colors
import extra/tui { Style }
import ../season { Season }
import ./screen { Screen, Wait, about_to_turn, after_lesson }

test "the pairs' names are on black on every screen, whatever the terminal's background is" {
  var screen = after_lesson()
  screen.press(each("", "n", "n\r"))
  if screen.day().gait is :at_gate and each(false, true) {
    screen.press("\rw")
    _ = screen.walk_until(0, pair => pair.mind.head() is not none)
  }

  titles = screen.frame().runs().flat_map(runs => runs.filter(run => run.text.contains("&")))
  expect titles.size == 4 and titles.all(run => run.style.background == :numbered(16))
}

// A color as it's sent to a terminal with these colors, where two of the game's may be the same.
fn sent_as(color: tui.Color, palette: colors.ColorSupport) -> Text {
  tui.format_runs([tui.Run { text: "x", style: Style { color } }], palette)
}

// Text is either all in the terminal's own colors, or in two different ones of the game's.
fn Screen.expect_legible(edit self) {
  var styles = List<Style>()
  for runs in @frame().runs() {
    for run in runs {
      if not run.text.is_blank() { styles.push_unique(run.style) }
    }
  }

  for style in styles {
    if style.color is :usual and style.background is :usual { continue }
    expect style.color is not :usual and style.background is not :usual
    for palette in [colors.ColorSupport.ansi16, :ansi256] {
      expect sent_as(style.color, palette) != sent_as(style.background, palette)
    }
  }
}

test "whatever is pressed, no text is lost in its background" (presses: List<(u8, Wait)>) {
  var screen = after_lesson()
  screen.expect_legible()
  screen.press("n")
  for (choice, beats) in presses.first_items(20) {
    screen.expect_legible()
    events = screen.session.active_events()
    screen.session.send_event(events[choice % events.size])
    screen.expect_legible()
    if screen.session.has_quit() { return }
    for _ in 0..beats { screen.tick() }
  }
}

test "no text is lost in its background in a warning, after a failed save or at the harvest" {
  var screen = about_to_turn(each(0..4), :east, :right)
  screen.expect_legible()

  screen = Screen.open(Season.new(7))
  screen.can_save = false
  for keys in ["\ru", "n\run\run\run\run"] {
    screen.press(keys)
    screen.expect_legible()
  }

  expect screen.shows(["Harvest"])
}
