// The tests in this folder play the game through its keys and read its screen, with a file for each
// kind of rule. This one has what they share: a Screen, which runs the view with no terminal.
import extra/term_ui as ui
import extra/tui { Frame }
import ../app { FreePlay, SeasonPlay }
import ../day { Day }
import ../field
import ../geometry { Cell, Compass, Side, about_turn }
import ../layout { Seed }
import ../season { Season }
import ../team { Pair }
import ../view

// As in main, but with no file.
pub type Game = free_play(FreePlay) | season(SeasonPlay)

pub fn gate_of(seed: Seed) -> Game { :free_play(FreePlay.new(seed)) }

pub fn morning_of(season: Season) -> Game { :season(SeasonPlay.open(season)) }

// `saves` has each season that the game has saved.
pub data Screen { game: Game, session: ui.Session, saves: List<Season> = [], can_save: Bool = true }

pub fn Screen.new(size: (Int, Int) = (80, 24)) -> Screen {
  var screen = Screen { game: gate_of(7), session: ui.Session.new(size) }
  _ = screen.text()
  screen
}

pub fn Screen.open(season: Season) -> Screen {
  var screen = Screen()
  screen.game = morning_of(season)
  _ = screen.text()
  screen
}

pub fn Screen.frame(edit self) -> Frame {
  @session.render((edit provider) => with ui.View = edit provider {
    match edit @game {
      :free_play(play) => view.show_free_play(edit play)
      :season(play) => view.show_season(edit play, season => {
        if @can_save { @saves.push(season) }
        @can_save
      })
    }
  })
}

// The day that's on the screen.
pub fn Screen.day(self) -> read Day {
  match @game {
    :free_play(:plowing(_, plowing)) | :season(:plowing(_, plowing)) => plowing.day
    :free_play(:evening(_, today)) => today
    :season(:morning(morning)) => morning.day
    :season(:evening(evening)) => evening.day
    :season(:harvest(_)) => panic("the harvest has no day")
  }
}

// Playing.

pub fn Screen.press(edit self, keys: Str) {
  @session.send_keys(keys)
  _ = @text()
}

// A few beats, for a test to draw.
pub type Wait = Int where 0 <= it <= 40

pub fn Screen.wait(edit self, beats: Int) {
  for _ in 0..beats {
    @session.advance(day.beat)
    _ = @text()
  }
}

// Lets a beat pass without drawing.
pub fn Screen.tick(edit self) {
  match edit @game {
    :free_play(:plowing(_, plowing)) => plowing.day.tick()
    :season(:plowing(_, plowing)) => plowing.day.tick()
    else => {}
  }
}

// Plays without drawing until the lead pair is in this column.
pub fn Screen.walk_to(edit self, column: Int) {
  while @day().team.pairs[0].pose.at.cell().column != column { @tick() }
}

// Plays without drawing until the lead pair is in this row.
pub fn Screen.walk_to_row(edit self, row: Int) {
  while @day().team.pairs[0].pose.at.cell().row != row { @tick() }
}

// Plays without drawing until something is true of a pair, and returns the column where it last
// wasn't and the one where it is.
pub fn Screen.walk_until(edit self, pair: Int, is_so: fn(Pair) -> Bool) -> (Int, Int) {
  loop {
    was = @day().team.pairs[pair].pose.at.cell().column
    @tick()
    expect not @day().is_over()
    if is_so(@day().team.pairs[pair]) {
      return (was, @day().team.pairs[pair].pose.at.cell().column)
    }
  }
}

// Plays without drawing until the next beat is the day's last.
pub fn Screen.wait_for_dusk(edit self) {
  while @day().beats_left > 1 { @tick() }
}

// Makes some calls, and then plays without drawing until the team has walked this many steps.
pub fn Screen.drive(edit self, keys: Str, steps: Int) {
  @press(keys)
  for _ in 0..steps {
    from = @day().team.pairs[0].pose.at
    while @day().team.pairs[0].pose.at == from {
      expect @day().gait is :walking and not @day().is_over()
      @tick()
    }
  }
}

// Makes each set of calls when the lead pair comes to its column.
pub fn Screen.call_at(edit self, calls: [(Int, Str)]) {
  for (column, keys) in calls {
    @walk_to(column)
    @press(keys)
  }
}

pub fn Screen.unyoke_at(edit self, column: Int) { @call_at([(column, "u")]) }

pub fn Screen.time_to_balk(edit self) -> Duration {
  start = @day().beats_left
  while @day().gait is not :balked {
    expect @day().gait is :walking and not @day().is_over()
    @wait(1)
  }

  day.beat * (start - @day().beats_left)
}

// Whether two times differ by no more than a step at a walk.
pub fn is_nearly(time: Duration, wanted: Duration) -> Bool {
  wanted - 150ms <= time <= wanted + 150ms
}

// Reading the screen.

pub fn Screen.text(edit self) -> Text { @frame().text() }

pub fn Screen.shows(edit self, texts: [Str]) -> Bool {
  text = @text()
  texts.all(wanted => text.contains(wanted)) and not text.contains("…")
}

pub fn Screen.says_trot(edit self) -> Bool { @text().lines()[22].trim() == "The team trots." }

// What's beside the field or the map, without its blank lines.
pub fn Screen.side_panel(edit self) -> Text {
  beside = @text().lines()[1..21].map(line => {
    Text(line.pad_end(80).char_list()[field.columns..].map(mark => "{mark}").join("").trim())
  })

  beside.filter(line => not line.is_empty()).join("\n")
}

pub fn Screen.card(edit self, pair: Int) -> Text {
  @text().lines()[1 + 5 * pair..5 + 5 * pair].join("\n")
}

// The characters on the field that are lit up as a warning.
pub fn Screen.lit_cells(edit self) -> Map<Cell, Char> {
  var lit = Map<Cell, Char>()
  for row, runs in @frame().runs() {
    var column = 0
    for run in runs {
      for mark in run.text.chars {
        if run.style.reverse and column < field.columns {
          lit[Cell { column, row: row - 1 }] = mark
        }

        column += 1
      }
    }
  }

  lit
}

// Each letter and each piece of a habit's line on the map, with its column.
fn Screen.habit_marks(edit self) -> List<(Int, Char)> {
  var marks = List<(Int, Char)>()
  for line in @text().lines()[1..21] {
    for column, mark in line.char_list().first_items(field.columns) {
      if mark is '┊' | '┈' | 'A'..='Z' { marks.push((column, mark)) }
    }
  }

  marks
}

pub fn Screen.line_columns(edit self) -> Set<Int> {
  Set.of(@habit_marks().map(((column, _)) => column))
}

// The letters on the map, by column.
pub fn Screen.letters(edit self) -> Map<Int, Char> {
  Map.of_pairs(@habit_marks().filter(((_, mark)) => mark is 'A'..='Z'))
}

// Teaching the team a habit.

// Turns twice at each end, in columns 45 and 12.
pub fn Screen.teach(edit self) {
  @press("w")
  @call_at([(45, "dd"), (12, "aa"), (45, "dd"), (12, "aa")])
}

// Drives four laps, which teaches every pair to turn about to this side when it faces this way.
// Then lets the team go on by itself, until the heads of this pair have just swung for that turn.
pub fn about_to_turn(pair: Int, facing: Compass, side: Side, pace_key: Str = "") -> Screen {
  var screen = Screen()
  screen.drive("d", 8)
  screen.drive(if facing is :east | :west { "a" } else { "" }, 8)
  for _ in 0..8 {
    screen.drive(if side is :left { "aa" } else { "dd" }, about_turn + 12)
  }

  screen.press(pace_key)
  for wants_warning in [false, true] {
    while screen.is_warning(pair, facing) != wants_warning { screen.drive("", 1) }
  }

  screen
}

fn Screen.is_warning(self, pair: Int, facing: Compass) -> Bool {
  oxen = @day().team.pairs[pair]
  oxen.mind.head() is not none and geometry.compass(oxen.pose.heading) == facing
}

// The lesson teaches Quick & Nimble to turn about in column 40. This plays it from the morning map
// as far as the calls for its last about-turn.
pub fn Screen.begin_lesson(edit self) {
  @press("\rw")
  @call_at([(40, "dd"), (20, "aa"), (40, "dd")])
}

pub fn after_lesson() -> Screen {
  var screen = Screen.open(Season.new(7))
  screen.begin_lesson()
  screen.unyoke_at(25)
  screen
}

// The day after the lesson, from its morning to its sunset. The team turns in column 40 unasked.
pub fn Screen.expect_second_day(edit self) {
  expect @shows(["Field 8 ", "Day 2 of 5", "Enter"]) and @line_columns() == Set.of([40])
  expect @side_panel().starts_with("1 Quick & Nimble\nA ► about right ×2\n2 Lark")
  expect @text().count("no habits") == 3 and @text().count("┊") >= 12

  @press("\rw")
  expect @walk_until(0, pair => pair.mind.head() == :right).1 == 31
  expect @walk_until(0, pair => pair.pose.heading == 1).0 == 40
  @unyoke_at(25)
  expect @shows(["Score 76 ", "Season total 224", "1 turn unasked"])
  expect @text().count("► about right ×3") == 3
  expect @side_panel().ends_with("4 Stone & Solomon\nno habits")
}
