import colors
import ./day { Call }
import ./geometry { Cell, Compass, Side, about_turn }
import ./on_screen/screen { Screen, about_to_turn, after_lesson, gate_of, is_nearly, morning_of }
import ./roster { Roster }

test "the first screen has the field, all eight oxen, the plow and the keys" {
  var screen = Screen()
  text = screen.text()
  expect text.contains("Field 7") and text.contains("##") and text.contains("@")
  expect text.count("■►") == 8 and text.contains("whoa")
}

test "the team plows as time passes, and the score shows it" {
  var screen = Screen()
  screen.press("w")
  screen.wait(30)
  expect screen.text().contains("Score 26 (1%)") and screen.text().contains("═════")
}

test "the view follows the team south" {
  var screen = Screen()
  screen.press("d")
  screen.wait(200)
  expect screen.day().team.pairs[0].pose.at.cell().row > 24
  expect screen.text().count("▼─▼") == 4
}

test "a screen of any size can be drawn" (columns: u8, rows: u8) {
  _ = Screen((Int(columns), Int(rows)))
}

test "the lead pair's heads swing on the field and on its card, and then it turns" {
  var screen = Screen()
  screen.teach()
  screen.walk_to(35)
  expect screen.text().count("■►") == 8 and screen.text().contains("2 habits")

  screen.walk_to(36)
  text = screen.text()
  expect text.count("■▼") == 2 and text.count("( oo)►") == 2 and text.contains("right in 9")
  expect text.contains("The lead pair looks right")

  screen.walk_to(46)
  expect screen.text().contains("The oxen turn before you ask")
    and screen.text().contains("knew it")
}

test "on straightens the heads, and the team walks past the place" {
  var screen = Screen()
  screen.teach()
  screen.walk_to(44)
  screen.press("w")
  expect screen.text().count("■►") == 8 and screen.text().contains("if you say so")
  screen.walk_to(50)
  expect screen.day().team.unasked_turns == 0
}

table swung_head(facing: Compass, side: Side) -> Char {
  :east  | :left  => '▲'
  :east  | :right => '▼'
  :south | :left  => '►'
  :south | :right => '◄'
  :west  | :left  => '▼'
  :west  | :right => '▲'
  :north | :left  => '◄'
  :north | :right => '►'
}

test "every pair's heads light up and swing to the side of its turn, whichever way it faces" {
  (pair, facing, side) = (each(0..4), each(Compass.all), each(Side.all))
  var screen = about_to_turn(pair, facing, side)
  for steps_left in reverse 0..=9 {
    (lit, pairs) = (screen.lit_cells(), screen.day().team.pairs)
    (left, right) = pairs[pair].oxen()
    for ox in [left, right] { expect lit.get(ox.cell()) == swung_head(facing, side) }
    expect lit.size == 2 * pairs.count(other => other.mind.head() is not none)

    card = screen.card(pair)
    expect card.count(if side is :left { "◄(oo )" } else { "( oo)►" }) == 2
    expect card.contains("{side.name} in {steps_left}")
    if pair == 0 {
      expect screen.text().contains("The lead pair looks {side.name}")
    }

    screen.drive("", 1)
    bend = screen.day().team.pairs[pair].pose.heading - pairs[pair].pose.heading
    expect geometry.side_of(bend) == if steps_left == 0 { some(side) } else { none }
  }
}

test "a player who takes a second to see the heads swing can still stop any pair's turn" {
  (pair, key) = (each(0..4), each("w", "\x1b[A"))
  var screen = about_to_turn(pair, :east, :right, pace_key: each("", "t"))
  for _ in 0..100 {
    screen.session.advance(10ms)
    expect screen.card(pair).contains("right in")
  }

  screen.press(key)
  expect screen.lit_cells().is_empty() and screen.card(pair).contains("if you say so")
}

test "nobody is told to overrule a pair that rightly expects the team's turn" {
  var screen = about_to_turn(0, :east, each(Side.all))
  for _ in 0..20 {
    screen.drive("", 1)
    expect screen.day().team.pairs.all(pair => pair.tug is none)
    expect not screen.text().contains("keep them in line")
  }
}

test "a turn that the player has overruled isn't put down to the oxen" {
  var screen = about_to_turn(0, :east, :right)
  screen.drive("", 10)
  expect screen.text().contains("The oxen turn before you ask")
  screen.drive("aaaa", 1)
  expect not screen.text().contains("The oxen turn before you ask")
}

// Plays on with no calls, and says whether a pair that's warning now goes on to tug. It's none if a
// hedge or the lead pair's own habit gets in first.
fn tug_follows(today: Day) -> Bool? {
  var oxen = copy today.team
  var warners = [1, 2, 3].filter(i => oxen.pairs[i].mind.head() is not none)
  while not warners.is_empty() {
    if oxen.step(today.field) is not :walked or oxen.unasked_turns != today.team.unasked_turns {
      return none
    }

    if warners.any(i => oxen.pairs[i].tug is not none) { return true }
    warners.retain(i => oxen.pairs[i].mind.head() is not none)
  }

  false
}

// Some beats pass, and then a call is made.
data Order { after: Wait, call: Call }
type Wait = Int where 0 <= it <= 40

test "on is advised for the pairs behind just when one would otherwise tug" (
  facing: Compass,
  side: Side,
  orders: List<Order>,
) {
  var today = copy about_to_turn(0, facing, side).day()
  for order in orders.first_items(12) {
    for _ in 0..order.after {
      today.tick()
      is_advised = news(today).contains("keep them in line")
      is_quiet = news(today) is "" | "The team trots."
      if (is_advised or is_quiet) and tug_follows(today) is some(tugs) { expect is_advised == tugs }
    }

    today.call(order.call)
  }
}

test "at sunset the map appears, with the score and the habits of the pairs that learned" {
  var screen = Screen()
  screen.teach()
  screen.walk_to(20)
  screen.press("s")
  screen.wait_for_dusk()
  expect not screen.text().contains("missed")

  screen.wait(1)
  (text, land) = (screen.text(), screen.day().field)
  expect text.contains("{land.score} plowed") and text.contains("{land.missed()} missed")
  expect text.contains("A ► about right ×2") and text.contains("B ◄ about left ×2")
  expect text.count("no habits") == 3
}

test "a day of plowing round and round ends with every habit listed" {
  var screen = Screen()
  screen.drive("w", 10)
  for corner in 0..24 {
    is_expected = screen.day().team.pairs[0].mind.head() is not none
    screen.drive(if is_expected { "" } else { "d" }, if corner % 2 == 0 { 12 } else { 21 })
  }

  screen.drive("", 8)
  screen.press("u")
  expect screen.day().team.pairs.map(pair => pair.mind.memory.habits().size) == [4, 2, 4, 4]

  // The legend has one more of these.
  expect screen.text().count("×") == 14 + 1
}

test "cards and lists are numbered from the front, and a pair keeps its names and its color" {
  var screen = Screen(), roster = Roster.untrained()
  coats = screen.day().team.pairs.map(pair => figures.coat(pair))
  roster.swap_with_lead(3)
  screen.game = :free_play(:plowing(7, Plowing { day: Day.new(7, roster) }))
  screen.press(each("", "u"))
  titles = screen.frame().runs().flat_map(runs => runs.filter(run => run.text.contains("&")))
  expect titles.map(run => Text(run.text.trim()))
    == ["1 Stone & Solomon", "2 Lark & Linnet", "3 Duke & Diamond", "4 Quick & Nimble"]
  expect titles.map(run => run.style.color) == [3, 1, 2, 0].map(pair => coats[pair])
}

fn Screen.order(edit self) -> List<Text> {
  @side_panel().lines().filter(line => line.contains("&")).map(line => Text(line))
}

test "a season opens on a map, where the sun waits and calls do nothing until Enter" {
  var screen = Screen.open(Season.new(7))
  text = screen.text()
  expect text.lines()[0].contains("Field 7     Day 1 of 5  dawn ☼")
  expect text.count("no habits") == 4 and text.contains("Enter") and not text.contains("…")

  screen.press("wadst\x1b[A\x1b[Dpunr15")
  screen.wait(20)
  expect screen.game == morning_of(Season.new(7))

  screen.press("\r")
  screen.wait(20)
  expect screen.day() == Day.new(7)
  expect screen.text().contains("Day 1 of 5") and screen.text().contains("to begin")
}

test "2, 3 and 4 swap a pair with the lead on the morning map, and nowhere else" {
  (keys, order) = each(("2", "LQDS"), ("3", "DLQS"), ("4", "SLDQ"), ("44", "QLDS"), ("24", "SQDL"))
  var screen = Screen.open(Season.new(7))
  for more in [keys, "\r2", "w3", "u4"] {
    screen.press(more)
    expect screen.order().map(title => Text(title[..3]))
      == List.filled_by(4, i => "{i + 1} {order[i..i + 1]}")
  }
}

test "what the team learns one day, it does unasked the next" {
  var screen = after_lesson()
  expect screen.shows(["Day 1 of 5", "Score 148 ", "Season total 148", "n next day"])
  screen.press("n")
  screen.expect_second_day()
}

test "a pair that's moved to the back keeps its habit, and can only tug" {
  var screen = after_lesson()
  screen.press("n4")
  order = screen.order()
  expect order == ["1 Stone & Solomon", "2 Lark & Linnet", "3 Duke & Diamond", "4 Quick & Nimble"]
  expect screen.side_panel().ends_with("4 Quick & Nimble\nA ► about right ×2")

  screen.press("\rw")
  expect screen.walk_until(3, pair => pair.mind.head() == :right).1 == 31
  expect screen.lit_cells().size == 2 and screen.card(3).contains("right in 9")
  expect screen.walk_until(3, pair => pair.tug?.side == :right).0 == 40
  screen.press("2")
  screen.wait(50)
  expect screen.day().gait is :balked and screen.order() == order
  expect screen.day().team.pairs[0].pose.at.cell() == Cell { column: 54, row: 2 }

  screen.press("un")
  expect screen.shows(["Day 3 of 5"]) and screen.order() == order
}

test "a turn that's cut short by unyoking teaches nothing" {
  var screen = Screen.open(Season.new(7))
  screen.begin_lesson()
  screen.drive("", each(1..about_turn))
  screen.press("un")
  expect screen.text().count("no habits") == 4 and screen.line_columns().is_empty()

  screen.press("\rw")
  while screen.day().gait is not :balked {
    screen.tick()
    expect screen.day().team.pairs.all(pair => pair.mind.head() is none and pair.pose.heading == 0)
  }
}

test "a replay replaces the earlier try, even if it's worse" {
  var screen = after_lesson()
  screen.press("r")
  expect screen.game == morning_of(Season.new(7))
  screen.press(each("\ru", "\rpu"))
  expect screen.shows(["Day 1 of 5", "Season total 0"])
  screen.press("n")
  expect screen.shows(["Day 2 of 5"]) and screen.text().count("no habits") == 4
  screen.press("\r")
  expect screen.shows(["to begin"])
}

test "a replay has that morning's memories and the order that was chosen" {
  var screen = after_lesson()
  screen.press("n3")
  morning = screen.game
  screen.begin_lesson()
  screen.unyoke_at(25)
  screen.press("r")
  expect screen.game == morning

  screen.press("3")
  screen.expect_second_day()
}

// The words of each line, with one space between them.
fn Screen.rows(edit self) -> List<Text> {
  @text().lines().map(line => line.words().list().join(" ")).filter(line => not line.is_empty())
}

test "after five days there's a table, where only q does anything" {
  var screen = Screen.open(Season.new(9998))
  screen.press("\run\run\run\run\ru")
  expect screen.shows(["Day 5 of 5", "n harvest"])
  screen.press(each("n", "r\run"))
  screen.press("nr234\rwtpu")
  expect screen.rows() == [
    "Harvest",
    "Day Field Score Plowed Unasked turns Lead pair",
    "1 9998 0 0% 0 Quick & Nimble",
    "2 9999 0 0% 0 Quick & Nimble",
    "3 1 0 0% 0 Quick & Nimble",
    "4 2 0 0% 0 Quick & Nimble",
    "5 3 0 0% 0 Quick & Nimble",
    "Total 0",
    "q quit",
  ]

  screen.press("q")
  expect screen.session.has_quit()
}

test "the table has each day's own figures and lead pair" {
  var screen = after_lesson()
  screen.press("n")
  screen.expect_second_day()
  screen.press("n4\run\run2\run")
  expect screen.rows()[2..8] == [
    "1 7 148 8% 0 Quick & Nimble",
    "2 8 76 4% 1 Quick & Nimble",
    "3 9 0 0% 0 Stone & Solomon",
    "4 10 0 0% 0 Stone & Solomon",
    "5 11 0 0% 0 Lark & Linnet",
    "Total 224",
  ]
}

test "a day is saved once, as soon as it ends, and opens as the morning that n gives" {
  var screen = Screen.open(Season.new(7))
  screen.press("4")
  screen.begin_lesson()
  screen.wait_for_dusk()
  expect screen.shows(["Day 1 of 5"]) and screen.saves.is_empty()

  if each(true, false) { screen.wait(1) } else { screen.press(each("u", "pu")) }
  expect screen.saves.size == 1 and not screen.text().contains("saved")
  screen.wait(5)
  screen.press("uwn")
  expect screen.saves.size == 1 and screen.game == morning_of(screen.saves[0])
}

test "a day that wasn't saved says so, and is saved with the next" {
  var screen = Screen.open(Season.new(7))
  screen.can_save = false
  screen.begin_lesson()
  screen.unyoke_at(25)
  expect screen.shows(["The day wasn't saved", "Season total 148", "n next day", "q quit"])

  screen.can_save = true
  screen.press("n")
  screen.expect_second_day()
  expect not screen.text().contains("saved") and screen.saves.map(year => year.total()) == [224]
}

test "without a season nothing is saved, and a season's keys do nothing" {
  var screen = Screen()
  screen.press("2\r3wu4\rn")
  expect screen.saves.is_empty() and screen.game == gate_of(8)
  expect not screen.text().contains("Day")
}

test "the pairs' names are on black on every screen, whatever the terminal's background is" {
  var screen = after_lesson()
  screen.press(each("", "n", "n\r"))
  if screen.day().gait is :at_gate and each(false, true) {
    screen.press("\rw")
    _ = screen.walk_until(0, pair => pair.mind.head() is not none)
  }

  titles = screen.frame().runs().flat_map(runs => runs.filter(run => run.text.contains("&")))
  expect titles.size == 4 and titles.all(run => run.style.background == :numbered(16))
}

// A color as it's sent to a terminal with these colors, where two of the game's may be the same.
fn sent_as(color: tui.Color, palette: colors.ColorSupport) -> Text {
  tui.format_runs([tui.Run { text: "x", style: Style { color } }], palette)
}

// Text is either all in the terminal's own colors, or in two different ones of the game's.
fn Screen.expect_legible(edit self) {
  var styles = List<Style>()
  for runs in @frame().runs() {
    for run in runs {
      if not run.text.is_blank() { styles.push_unique(run.style) }
    }
  }

  for style in styles {
    if style.color is :usual and style.background is :usual { continue }
    expect style.color is not :usual and style.background is not :usual
    for palette in [colors.ColorSupport.ansi16, :ansi256] {
      expect sent_as(style.color, palette) != sent_as(style.background, palette)
    }
  }
}

test "whatever is pressed, no text is lost in its background" (presses: List<(u8, Wait)>) {
  var screen = after_lesson()
  screen.expect_legible()
  screen.press("n")
  for (choice, beats) in presses.first_items(20) {
    screen.expect_legible()
    events = screen.session.active_events()
    screen.session.send_event(events[choice % events.size])
    screen.expect_legible()
    if screen.session.has_quit() { return }
    for _ in 0..beats { screen.tick() }
  }
}

test "no text is lost in its background in a warning, after a failed save or at the harvest" {
  var screen = about_to_turn(each(0..4), :east, :right)
  screen.expect_legible()

  screen = Screen.open(Season.new(7))
  screen.can_save = false
  for keys in ["\ru", "n\run\run\run\run"] {
    screen.press(keys)
    screen.expect_legible()
  }

  expect screen.shows(["Harvest"])
}

test "habits in three nearby columns have three lines, whichever pair leads" {
  var screen = Screen.open(Season.new(7))
  screen.press("4\rw")
  screen.call_at([
    (40, "dd"),
    (20, "aa"),
    (40, "dd"),
    (14, "aa"),
    (36, "dd"),
    (8, "aa"),
    (44, "dd"),
  ])
  while screen.day().gait is not :balked { screen.tick() }
  screen.press("u")
  expect screen.shows(["Score 357 "])

  for key in ["", "n", "4"] {
    screen.press(key)
    letters = screen.letters()
    expect letters.keys().sorted() == [36, 40, 44] and screen.line_columns() == Set.of([36, 40, 44])
    for card in screen.side_panel().split_text("&").list()[1..] {
      listed = letters.keys()
        .sorted()
        .filter(column => card.contains("\n{letters.get(column) else ' '} ►"))
      expect listed == if card.starts_with(" Solomon") { [40] } else { [36, 44] }
    }
  }
}
