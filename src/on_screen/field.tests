// The field and the cards, as they show during a day.
import ../app { Plowing }
import ../day { Day }
import ../roster { Roster }
import ./screen { Screen }
import ../styles

test "the first screen has the field, all eight oxen, the plow and the keys" {
  var screen = Screen()
  text = screen.text()
  expect text.contains("Field 7") and text.contains("##") and text.contains("@")
  expect text.count("■►") == 8 and text.contains("whoa")
}

test "the team plows as time passes, and the score shows it" {
  var screen = Screen()
  screen.press("w")
  screen.wait(30)
  expect screen.text().contains("Score 26 (1%)") and screen.text().contains("═════")
}

test "the view follows the team south" {
  var screen = Screen()
  screen.press("d")
  screen.wait(200)
  expect screen.day().team.pairs[0].pose.at.cell().row > 24
  expect screen.text().count("▼─▼") == 4
}

test "cards and lists are numbered from the front, and a pair keeps its names and its color" {
  var screen = Screen(), roster = Roster.untrained()
  coats = screen.day().team.pairs.map(pair => styles.coat(pair))
  roster.swap_with_lead(3)
  screen.game = :free_play(:plowing(7, Plowing { day: Day.new(7, roster) }))
  screen.press(each("", "u"))
  titles = screen.frame().runs().flat_map(runs => runs.filter(run => run.text.contains("&")))
  expect titles.map(run => Text(run.text.trim()))
    == ["1 Stone & Solomon", "2 Lark & Linnet", "3 Duke & Diamond", "4 Quick & Nimble"]
  expect titles.map(run => run.style.color) == [3, 1, 2, 0].map(pair => coats[pair])
}

test "a screen of any size can be drawn" (columns: u8, rows: u8) {
  _ = Screen((Int(columns), Int(rows)))
}
