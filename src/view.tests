import colors
import ./day { Call }
import ./geometry { Cell, Compass, Side, about_turn }
import ./on_screen/screen { Screen, about_to_turn, after_lesson, gate_of, is_nearly, morning_of }
import ./roster { Roster }

test "the first screen has the field, all eight oxen, the plow and the keys" {
  var screen = Screen()
  text = screen.text()
  expect text.contains("Field 7") and text.contains("##") and text.contains("@")
  expect text.count("■►") == 8 and text.contains("whoa")
}

test "the team plows as time passes, and the score shows it" {
  var screen = Screen()
  screen.press("w")
  screen.wait(30)
  expect screen.text().contains("Score 26 (1%)") and screen.text().contains("═════")
}

test "the view follows the team south" {
  var screen = Screen()
  screen.press("d")
  screen.wait(200)
  expect screen.day().team.pairs[0].pose.at.cell().row > 24
  expect screen.text().count("▼─▼") == 4
}

test "a screen of any size can be drawn" (columns: u8, rows: u8) {
  _ = Screen((Int(columns), Int(rows)))
}

test "the lead pair's heads swing on the field and on its card, and then it turns" {
  var screen = Screen()
  screen.teach()
  screen.walk_to(35)
  expect screen.text().count("■►") == 8 and screen.text().contains("2 habits")

  screen.walk_to(36)
  text = screen.text()
  expect text.count("■▼") == 2 and text.count("( oo)►") == 2 and text.contains("right in 9")
  expect text.contains("The lead pair looks right")

  screen.walk_to(46)
  expect screen.text().contains("The oxen turn before you ask")
    and screen.text().contains("knew it")
}

test "on straightens the heads, and the team walks past the place" {
  var screen = Screen()
  screen.teach()
  screen.walk_to(44)
  screen.press("w")
  expect screen.text().count("■►") == 8 and screen.text().contains("if you say so")
  screen.walk_to(50)
  expect screen.day().team.unasked_turns == 0
}

table swung_head(facing: Compass, side: Side) -> Char {
  :east  | :left  => '▲'
  :east  | :right => '▼'
  :south | :left  => '►'
  :south | :right => '◄'
  :west  | :left  => '▼'
  :west  | :right => '▲'
  :north | :left  => '◄'
  :north | :right => '►'
}

test "every pair's heads light up and swing to the side of its turn, whichever way it faces" {
  (pair, facing, side) = (each(0..4), each(Compass.all), each(Side.all))
  var screen = about_to_turn(pair, facing, side)
  for steps_left in reverse 0..=9 {
    (lit, pairs) = (screen.lit_cells(), screen.day().team.pairs)
    (left, right) = pairs[pair].oxen()
    for ox in [left, right] { expect lit.get(ox.cell()) == swung_head(facing, side) }
    expect lit.size == 2 * pairs.count(other => other.mind.head() is not none)

    card = screen.card(pair)
    expect card.count(if side is :left { "◄(oo )" } else { "( oo)►" }) == 2
    expect card.contains("{side.name} in {steps_left}")
    if pair == 0 {
      expect screen.text().contains("The lead pair looks {side.name}")
    }

    screen.drive("", 1)
    bend = screen.day().team.pairs[pair].pose.heading - pairs[pair].pose.heading
    expect geometry.side_of(bend) == if steps_left == 0 { some(side) } else { none }
  }
}

test "a player who takes a second to see the heads swing can still stop any pair's turn" {
  (pair, key) = (each(0..4), each("w", "\x1b[A"))
  var screen = about_to_turn(pair, :east, :right, pace_key: each("", "t"))
  for _ in 0..100 {
    screen.session.advance(10ms)
    expect screen.card(pair).contains("right in")
  }

  screen.press(key)
  expect screen.lit_cells().is_empty() and screen.card(pair).contains("if you say so")
}

test "nobody is told to overrule a pair that rightly expects the team's turn" {
  var screen = about_to_turn(0, :east, each(Side.all))
  for _ in 0..20 {
    screen.drive("", 1)
    expect screen.day().team.pairs.all(pair => pair.tug is none)
    expect not screen.text().contains("keep them in line")
  }
}

test "a turn that the player has overruled isn't put down to the oxen" {
  var screen = about_to_turn(0, :east, :right)
  screen.drive("", 10)
  expect screen.text().contains("The oxen turn before you ask")
  screen.drive("aaaa", 1)
  expect not screen.text().contains("The oxen turn before you ask")
}

// Plays on with no calls, and says whether a pair that's warning now goes on to tug. It's none if a
// hedge or the lead pair's own habit gets in first.
fn tug_follows(today: Day) -> Bool? {
  var oxen = copy today.team
  var warners = [1, 2, 3].filter(i => oxen.pairs[i].mind.head() is not none)
  while not warners.is_empty() {
    if oxen.step(today.field) is not :walked or oxen.unasked_turns != today.team.unasked_turns {
      return none
    }

    if warners.any(i => oxen.pairs[i].tug is not none) { return true }
    warners.retain(i => oxen.pairs[i].mind.head() is not none)
  }

  false
}

// Some beats pass, and then a call is made.
data Order { after: Wait, call: Call }
type Wait = Int where 0 <= it <= 40

test "on is advised for the pairs behind just when one would otherwise tug" (
  facing: Compass,
  side: Side,
  orders: List<Order>,
) {
  var today = copy about_to_turn(0, facing, side).day()
  for order in orders.first_items(12) {
    for _ in 0..order.after {
      today.tick()
      is_advised = news(today).contains("keep them in line")
      is_quiet = news(today) is "" | "The team trots."
      if (is_advised or is_quiet) and tug_follows(today) is some(tugs) { expect is_advised == tugs }
    }

    today.call(order.call)
  }
}

test "at sunset the map appears, with the score and the habits of the pairs that learned" {
  var screen = Screen()
  screen.teach()
  screen.walk_to(20)
  screen.press("s")
  screen.wait_for_dusk()
  expect not screen.text().contains("missed")

  screen.wait(1)
  (text, land) = (screen.text(), screen.day().field)
  expect text.contains("{land.score} plowed") and text.contains("{land.missed()} missed")
  expect text.contains("A ► about right ×2") and text.contains("B ◄ about left ×2")
  expect text.count("no habits") == 3
}

test "a day of plowing round and round ends with every habit listed" {
  var screen = Screen()
  screen.drive("w", 10)
  for corner in 0..24 {
    is_expected = screen.day().team.pairs[0].mind.head() is not none
    screen.drive(if is_expected { "" } else { "d" }, if corner % 2 == 0 { 12 } else { 21 })
  }

  screen.drive("", 8)
  screen.press("u")
  expect screen.day().team.pairs.map(pair => pair.mind.memory.habits().size) == [4, 2, 4, 4]

  // The legend has one more of these.
  expect screen.text().count("×") == 14 + 1
}

test "cards and lists are numbered from the front, and a pair keeps its names and its color" {
  var screen = Screen(), roster = Roster.untrained()
  coats = screen.day().team.pairs.map(pair => figures.coat(pair))
  roster.swap_with_lead(3)
  screen.game = :free_play(:plowing(7, Plowing { day: Day.new(7, roster) }))
  screen.press(each("", "u"))
  titles = screen.frame().runs().flat_map(runs => runs.filter(run => run.text.contains("&")))
  expect titles.map(run => Text(run.text.trim()))
    == ["1 Stone & Solomon", "2 Lark & Linnet", "3 Duke & Diamond", "4 Quick & Nimble"]
  expect titles.map(run => run.style.color) == [3, 1, 2, 0].map(pair => coats[pair])
}

test "the pairs' names are on black on every screen, whatever the terminal's background is" {
  var screen = after_lesson()
  screen.press(each("", "n", "n\r"))
  if screen.day().gait is :at_gate and each(false, true) {
    screen.press("\rw")
    _ = screen.walk_until(0, pair => pair.mind.head() is not none)
  }

  titles = screen.frame().runs().flat_map(runs => runs.filter(run => run.text.contains("&")))
  expect titles.size == 4 and titles.all(run => run.style.background == :numbered(16))
}

// A color as it's sent to a terminal with these colors, where two of the game's may be the same.
fn sent_as(color: tui.Color, palette: colors.ColorSupport) -> Text {
  tui.format_runs([tui.Run { text: "x", style: Style { color } }], palette)
}

// Text is either all in the terminal's own colors, or in two different ones of the game's.
fn Screen.expect_legible(edit self) {
  var styles = List<Style>()
  for runs in @frame().runs() {
    for run in runs {
      if not run.text.is_blank() { styles.push_unique(run.style) }
    }
  }

  for style in styles {
    if style.color is :usual and style.background is :usual { continue }
    expect style.color is not :usual and style.background is not :usual
    for palette in [colors.ColorSupport.ansi16, :ansi256] {
      expect sent_as(style.color, palette) != sent_as(style.background, palette)
    }
  }
}

test "whatever is pressed, no text is lost in its background" (presses: List<(u8, Wait)>) {
  var screen = after_lesson()
  screen.expect_legible()
  screen.press("n")
  for (choice, beats) in presses.first_items(20) {
    screen.expect_legible()
    events = screen.session.active_events()
    screen.session.send_event(events[choice % events.size])
    screen.expect_legible()
    if screen.session.has_quit() { return }
    for _ in 0..beats { screen.tick() }
  }
}

test "no text is lost in its background in a warning, after a failed save or at the harvest" {
  var screen = about_to_turn(each(0..4), :east, :right)
  screen.expect_legible()

  screen = Screen.open(Season.new(7))
  screen.can_save = false
  for keys in ["\ru", "n\run\run\run\run"] {
    screen.press(keys)
    screen.expect_legible()
  }

  expect screen.shows(["Harvest"])
}

test "habits in three nearby columns have three lines, whichever pair leads" {
  var screen = Screen.open(Season.new(7))
  screen.press("4\rw")
  screen.call_at([
    (40, "dd"),
    (20, "aa"),
    (40, "dd"),
    (14, "aa"),
    (36, "dd"),
    (8, "aa"),
    (44, "dd"),
  ])
  while screen.day().gait is not :balked { screen.tick() }
  screen.press("u")
  expect screen.shows(["Score 357 "])

  for key in ["", "n", "4"] {
    screen.press(key)
    letters = screen.letters()
    expect letters.keys().sorted() == [36, 40, 44] and screen.line_columns() == Set.of([36, 40, 44])
    for card in screen.side_panel().split_text("&").list()[1..] {
      listed = letters.keys()
        .sorted()
        .filter(column => card.contains("\n{letters.get(column) else ' '} ►"))
      expect listed == if card.starts_with(" Solomon") { [40] } else { [36, 44] }
    }
  }
}
