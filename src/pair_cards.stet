// The cards beside the field, which show each pair's faces and what it has in mind.
import extra/term_ui as ui
import extra/tui { Style }
import ./geometry { Side }
import ./memory { Temper }
import ./team { Pair, Team }
import ./styles

// The left ox comes first. By custom it has the shorter name, so that each knows its own.
pub table names(temper: Temper) -> Str {
  :quick => "Quick & Nimble"
  :lark  => "Lark & Linnet"
  :duke  => "Duke & Diamond"
  :stone => "Stone & Solomon"
}

table horns(head: Side?) -> Str {
  none         => "   (___)   (___)"
  some(:left)  => "  (___)   (___)"
  some(:right) => "    (___)   (___)"
}

table faces(head: Side?) -> Str {
  none         => " ══(o o)═══(o o)══"
  some(:left)  => " ◄(oo )══◄(oo )═══"
  some(:right) => " ═══( oo)►══( oo)►"
}

// Pairs are numbered from the front.
pub fn title(index: Int, pair: Pair) {
  ui.label(" {index + 1} {names(pair.mind.memory.temper)}", style: Style {
    ..styles.on_black(styles.coat(pair)),
    bold: true,
  })
}

pub fn show(oxen: Team) {
  for index, pair in oxen.pairs {
    head = pair.mind.head()
    coat = styles.on_black(styles.coat(pair))
    title(index, pair)
    ui.label(horns(head), style: coat)
    ui.label(faces(head), style: coat)
    ui.label(
      " {thought(pair)} ",
      style: if head is none { Style { dim: true } } else { styles.alert },
      align: :center,
    )
    ui.label("")
  }
}

fn thought(pair: Pair) -> Text {
  if pair.mind.urge is :warning(warning) {
    return "{warning.habit.side.name} in {warning.steps_left}"
  }

  if pair.tug is some(tug) { return "tugging {tug.side.name}" }
  if pair.mind.urge is :heeding(_) { return "if you say so" }
  if pair.mind.memory.is_surprised() { return "dragged round" }
  if pair.mind.memory.making is not none { return "knew it" }

  habits = pair.mind.memory.habits().size
  if habits == 0 { "no habits" } else { habits.with_noun("habit", "habits") }
}
