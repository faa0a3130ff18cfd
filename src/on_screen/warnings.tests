// Swung heads, the advice to call "on", and what that call does.
import ../day { Call, Day }
import ../geometry { Compass, Side }
import ../news
import ./screen { Screen, Wait, about_to_turn }

test "the lead pair's heads swing on the field and on its card, and then it turns" {
  var screen = Screen()
  screen.teach()
  screen.walk_to(35)
  expect screen.text().count("■►") == 8 and screen.text().contains("2 habits")

  screen.walk_to(36)
  text = screen.text()
  expect text.count("■▼") == 2 and text.count("( oo)►") == 2 and text.contains("right in 9")
  expect text.contains("The lead pair looks right")

  screen.walk_to(46)
  expect screen.text().contains("The oxen turn before you ask")
    and screen.text().contains("knew it")
}

table swung_head(facing: Compass, side: Side) -> Char {
  :east  | :left  => '▲'
  :east  | :right => '▼'
  :south | :left  => '►'
  :south | :right => '◄'
  :west  | :left  => '▼'
  :west  | :right => '▲'
  :north | :left  => '◄'
  :north | :right => '►'
}

test "every pair's heads light up and swing to the side of its turn, whichever way it faces" {
  (pair, facing, side) = (each(0..4), each(Compass.all), each(Side.all))
  var screen = about_to_turn(pair, facing, side)
  for steps_left in reverse 0..=9 {
    (lit, pairs) = (screen.lit_cells(), screen.day().team.pairs)
    (left, right) = pairs[pair].oxen()
    for ox in [left, right] { expect lit.get(ox.cell()) == swung_head(facing, side) }
    expect lit.size == 2 * pairs.count(other => other.mind.head() is not none)

    card = screen.card(pair)
    expect card.count(if side is :left { "◄(oo )" } else { "( oo)►" }) == 2
    expect card.contains("{side.name} in {steps_left}")
    if pair == 0 {
      expect screen.text().contains("The lead pair looks {side.name}")
    }

    screen.drive("", 1)
    bend = screen.day().team.pairs[pair].pose.heading - pairs[pair].pose.heading
    expect geometry.side_of(bend) == if steps_left == 0 { some(side) } else { none }
  }
}

test "on straightens the heads, and the team walks past the place" {
  var screen = Screen()
  screen.teach()
  screen.walk_to(44)
  screen.press("w")
  expect screen.text().count("■►") == 8 and screen.text().contains("if you say so")
  screen.walk_to(50)
  expect screen.day().team.unasked_turns == 0
}

test "a player who takes a second to see the heads swing can still stop any pair's turn" {
  (pair, key) = (each(0..4), each("w", "\x1b[A"))
  var screen = about_to_turn(pair, :east, :right, pace_key: each("", "t"))
  for _ in 0..100 {
    screen.session.advance(10ms)
    expect screen.card(pair).contains("right in")
  }

  screen.press(key)
  expect screen.lit_cells().is_empty() and screen.card(pair).contains("if you say so")
}

test "a turn that the player has overruled isn't put down to the oxen" {
  var screen = about_to_turn(0, :east, :right)
  screen.drive("", 10)
  expect screen.text().contains("The oxen turn before you ask")
  screen.drive("aaaa", 1)
  expect not screen.text().contains("The oxen turn before you ask")
}

test "nobody is told to overrule a pair that rightly expects the team's turn" {
  var screen = about_to_turn(0, :east, each(Side.all))
  for _ in 0..20 {
    screen.drive("", 1)
    expect screen.day().team.pairs.all(pair => pair.tug is none)
    expect not screen.text().contains("keep them in line")
  }
}

// Plays on with no calls, and says whether a pair that's warning now goes on to tug. It's none if a
// hedge or the lead pair's own habit gets in first.
fn tug_follows(today: Day) -> Bool? {
  var oxen = copy today.team
  var warners = [1, 2, 3].filter(i => oxen.pairs[i].mind.head() is not none)
  while not warners.is_empty() {
    if oxen.step(today.field) is not :walked or oxen.unasked_turns != today.team.unasked_turns {
      return none
    }

    if warners.any(i => oxen.pairs[i].tug is not none) { return true }
    warners.retain(i => oxen.pairs[i].mind.head() is not none)
  }

  false
}

// Some beats pass, and then a call is made.
data Order { after: Wait, call: Call }

test "on is advised for the pairs behind just when one would otherwise tug" (
  facing: Compass,
  side: Side,
  orders: List<Order>,
) {
  var today = copy about_to_turn(0, facing, side).day()
  for order in orders.first_items(12) {
    for _ in 0..order.after {
      today.tick()
      is_advised = news.latest(today).contains("keep them in line")
      is_quiet = news.latest(today) is "" | "The team trots."
      if (is_advised or is_quiet) and tug_follows(today) is some(tugs) { expect is_advised == tugs }
    }

    today.call(order.call)
  }
}
