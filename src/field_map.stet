// The map at either end of the day: the furrows, the unplowed ground and the team's habits.
import extra/term_ui as ui
import extra/tui { Frame, Run, Style }
import ./day { Day }
import ./field { Field, Ground }
import ./geometry { Cell, Compass, Side }
import ./memory { Turn }
import ./pair_cards
import ./scenery
import ./team { Pair }
import ./styles

// Each row of the map shows two rows of the field, so that all of it fits on the screen.
const map_rows = field.rows / 2

const missed_style = styles.on_black(:numbered(112))

// Habits' lines run over the sod in the morning, and over the furrows at sunset.
type Hour = morning | sunset

pub fn show_morning(today: Day) {
  show_map(today, :morning)
  show_legend([
    Symbol { mark: "██", style: missed_style, meaning: "{today.field.missed()} to plow" },
  ])
  ui.label("Morning. The pair in front will turn the team, and the others can only tug.")
}

pub fn show_sunset(today: Day) {
  show_map(today, :sunset)
  show_legend([
    Symbol {
      mark: "══",
      style: scenery.style(:furrow(:level)),
      meaning: "{today.field.score} plowed",
    },
    Symbol { mark: "██", style: missed_style, meaning: "{today.field.missed()} missed" },
  ])

  turns = today.team.unasked_turns.with_noun("turn", "turns")
  ui.label("{verdict(today.field.percent_plowed())} The oxen made {turns} unasked.")
}

// One kind of ground in a legend.
data Symbol { mark: Text, style: Style, meaning: Text }

// Explains the ground, and then the habits.
fn show_legend(ground: [Symbol]) {
  var runs = List<Run>()
  for symbol in ground {
    runs.push(Run { text: symbol.mark, style: symbol.style })
    runs.push(Run { text: " {symbol.meaning}   " })
  }

  runs.push(Run { text: "A", style: styles.alert })
  runs.push(Run { text: " habit: facing, turn, × times remembered" })
  ui.styled_text(runs, wraps: false)
}

fn show_map(today: Day, hour: Hour) {
  lettered = lettered_habits(today.team.pairs)
  ui.row(height: :fixed(map_rows), () => {
    ui.canvas(
      width: :fixed(field.columns),
      (edit frame) => draw_map(edit frame, today.field, lettered, hour),
    )
    list_pairs(today.team.pairs, lettered)
  })
}

table verdict(percent: Int) -> Str {
  0..=24  => "The rooks go hungry."
  25..=49 => "A thin harvest, and talk at the alehouse."
  50..=69 => "Bread for the winter, just."
  70..=84 => "An honest day's plowing."
  else    => "The best furrows in the parish."
}

// Whether two habits face the same way and turn to the same side, on the same column or row.
fn shares_line(a: Turn, b: Turn) -> Bool {
  (here, there) = (a.place.cell(), b.place.cell())
  a.facing == b.facing
    and a.side == b.side
    and if a.facing is :east | :west { here.column == there.column } else { here.row == there.row }
}

// The first habit on each line. Its letter stands for all the habits that share that line.
fn lettered_habits(pairs: [Pair]) -> List<Turn> {
  var lettered = List<Turn>()
  for pair in pairs {
    for habit in pair.mind.memory.habits() {
      if not lettered.any(other => shares_line(other, habit)) { lettered.push(habit) }
    }
  }

  lettered
}

fn letter(index: Int) -> Text { "{Char(u8(Int('A') + index))}" }

table pointer(facing: Compass) -> Str {
  :east  => "►"
  :south => "▼"
  :west  => "◄"
  :north => "▲"
}

// Each habit has a row if there's room. Otherwise they go two to a row, which always fits, since no
// pair's memory holds enough turns for more than six.
fn list_pairs(pairs: [Pair], lettered: [Turn]) {
  rows_needed = pairs.sum(pair => 1 + max(1, pair.mind.memory.habits().size)) + pairs.size - 1
  ui.column(width: :fill, gap: 1, () => {
    for index, pair in pairs {
      ui.column(() => {
        pair_cards.title(index, pair)
        list_habits(pair, lettered, rows_needed > map_rows)
      })
    }
  })
}

fn list_habits(pair: Pair, lettered: [Turn], is_crowded: Bool) {
  entries = pair.mind.memory.habits().map(habit => {
    index =
      lettered.find_where(other => shares_line(other, habit)) else panic("every habit has a line")
    turn = turn_name(habit.side, habit.is_about(), is_crowded)
    " {letter(index)} {pointer(habit.facing)} {turn}×{pair.mind.memory.evidence(habit)}"
  })

  if entries.is_empty() { ui.label("   no habits", style: Style { dim: true }) }
  for row in entries.chunks(if is_crowded { 2 } else { 1 }) {
    ui.row(() => {
      for entry in row { ui.label(entry, width: :fill) }
    })
  }
}

// In short, a turn is written as the calls that would make it.
table turn_name(side: Side, is_about: Bool, is_short: Bool) -> Str {
  :left  | false | false => "left "
  :right | false | false => "right "
  :left  | true  | false => "about left "
  :right | true  | false => "about right "
  :left  | false | true  => "L"
  :right | false | true  => "R"
  :left  | true  | true  => "LL"
  :right | true  | true  => "RR"
}

fn halves(land: Field, column: Int, map_row: Int) -> (Ground, Ground) {
  (land.at(Cell { column, row: 2 * map_row }), land.at(Cell { column, row: 2 * map_row + 1 }))
}

fn draw_map(edit frame: Frame, land: Field, lettered: [Turn], hour: Hour) {
  for row in 0..map_rows {
    for column in 0..field.columns {
      put_halves(edit frame, Cell { column, row }, halves(land, column, row))
    }
  }

  for habit in lettered { put_line(edit frame, land, habit, hour) }
  put_letters(edit frame, lettered)
}

// Every missed cell is shown, as a half block. Otherwise a tree or a hedge wins over a furrow.
fn put_halves(edit frame: Frame, at: Cell, both: (Ground, Ground)) {
  match both {
    (:sod, :sod) => put_missed(edit frame, at, "█", :sod)
    (:sod, lower) => put_missed(edit frame, at, "▀", lower)
    (upper, :sod) => put_missed(edit frame, at, "▄", upper)
    (:furrow(_), lower) => scenery.put_ground(edit frame, at, lower)
    (upper, _) => scenery.put_ground(edit frame, at, upper)
  }
}

fn put_missed(edit frame: Frame, at: Cell, block: Str, behind: Ground) {
  frame.put(at.column, at.row, block, Style { ..missed_style, background: scenery.shade(behind) })
}

// The cell of the map where a habit's turn begins.
fn start_of(habit: Turn) -> Cell {
  at = habit.place.cell()
  Cell { ..at, row: at.row / 2 }
}

// A habit applies in every furrow, so it's a line across them.
fn line_of(habit: Turn) -> List<Cell> {
  start = start_of(habit)
  if habit.facing is :east | :west {
    List.filled_by(map_rows, row => Cell { ..start, row })
  } else {
    List.filled_by(field.columns, column => Cell { ..start, column })
  }
}

fn put_line(edit frame: Frame, land: Field, habit: Turn, hour: Hour) {
  for at in line_of(habit) {
    behind = ground_behind_line(land, habit, at, hour) else continue
    style = Style { color: styles.alert.color, background: scenery.shade(behind) }
    frame.put(at.column, at.row, if habit.facing is :east | :west { "┊" } else { "┈" }, style)
  }
}

// None where the line doesn't show. At sunset it hides no missed ground. In the morning it stops
// where it meets a hedge or a tree, and one that only runs beside it still colors the cell.
fn ground_behind_line(land: Field, habit: Turn, at: Cell, hour: Hour) -> Ground? {
  (upper, lower) = halves(land, at.column, at.row)
  runs_beside =
    habit.facing is :north | :south and land.is_open(Cell { ..at, row: habit.place.cell().row })

  match (hour, upper, lower) {
    (:sunset, :furrow(_), :furrow(_)) => upper
    (:morning, :sod, :sod) => upper
    (:morning, :sod, _) if runs_beside => lower
    (:morning, _, :sod) if runs_beside => upper
    else => none
  }
}

// Each letter goes on its habit's line, as near the start of the turn as the other letters allow.
// Those on columns go first, since the letters of many rows could fill a column.
fn put_letters(edit frame: Frame, lettered: [Turn]) {
  var taken = List<Cell>()
  named = List.filled_by(lettered.size, index => (letter(index), lettered[index]))
  for (name, habit) in named.sorted_by(((_, turn)) => turn.facing is :north | :south) {
    start = start_of(habit)
    at = line_of(habit).min_by(cell => {
      (taken.has(cell), (cell.column - start.column).abs() + (cell.row - start.row).abs())
    }) else panic("a line crosses the map")

    frame.put(at.column, at.row, name, styles.alert)
    taken.push(at)
  }
}
