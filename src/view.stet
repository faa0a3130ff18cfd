// What the screen shows, and what each key does.
import extra/term_ui as ui
import extra/tui { Frame, Key, Style }
import ./app { App }
import ./day { Call, Day, beats_in_day }
import ./field_map
import ./figures
import ./harvest
import ./pair_cards
import ./scenery
import ./season { Season }
import ./team { Team }
import ./field

const width = 80
const least_height = 24

// The rows above and below the field.
const margin = 3

const call_keys: [(Key, Char, Call); 4] = [
  (:left, 'a', :turn(:left)),
  (:right, 'd', :turn(:right)),
  (:up, 'w', :on),
  (:down, 's', :whoa),
]

// This runs again after every key or timer, so the state changes only inside a handler. `save`
// is called once at each sunset of a season, and returns whether it worked.
pub fn show(edit app: App, save: fn(Season) -> Bool) {
  ui.with_size((columns, rows) => {
    is_too_small = columns < width or rows < least_height
    if ui.is_pressed(:char('q')) {
      if app.day.is_under_way() and not is_too_small {
        app.pause = :asking_to_quit
      } else {
        ui.quit()
      }
    }

    // The day waits while the player can't see it.
    if is_too_small {
      return ui.text("The field needs {width} columns and {least_height} rows. Press q to quit.")
    }

    height = min(rows, field.rows + margin)
    ui.row(() => {
      ui.spacer()
      ui.column(width: :fixed(width), height: :fixed(height), () => {
        if app.season is some(year) and year.is_finished() {
          harvest_home(year)
        } else if app.is_morning {
          morning(edit app)
        } else if app.day.is_over() {
          evening(edit app)
        } else {
          plowing(edit app, save)
        }
      })

      ui.spacer()
    })
  })
}

fn morning(edit app: App) {
  for (key, pair) in [('2', 1), ('3', 2), ('4', 3)] {
    if ui.is_pressed(:char(key)) { app.swap_with_lead(pair) }
  }

  if ui.is_pressed(:enter) { app.is_morning = false }

  top_line(app)
  field_map.show_morning(app.day)
  show_keys("Enter to the gate   2/3/4 swap that pair with the lead   q quit")
}

fn plowing(edit app: App, save: fn(Season) -> Bool) {
  if ui.is_pressed(:char('p')) {
    app.pause = if app.pause is none { :plain } else { none }
  }

  if app.pause == :asking_to_quit {
    if ui.is_pressed(:char('y')) { ui.quit() }
  } else if ui.is_pressed(:char('u')) {
    app.day.unyoke()
  }

  if app.pause is none {
    for (key, letter, call) in call_keys {
      if ui.is_pressed(key) or ui.is_pressed(:char(letter)) { app.day.call(call) }
    }

    if ui.is_pressed(:char('t')) { app.day.call(:trot) }
    if ui.every("beat", day.beat) { app.day.tick() }
  }

  // The day has just ended, since the next pass will be the evening's.
  if app.day.is_over() and app.season_tonight() is some(tonight) {
    app.has_save_failed = not save(tonight)
  }

  top_line(app)
  ui.row(height: :fill, () => {
    ui.canvas(width: :fixed(field.columns), (edit frame) => draw_field(edit frame, app.day))
    ui.column(width: :fill, () => pair_cards.show(app.day.team))
  })

  // The question takes the place of the keys, which do nothing until it's answered.
  if app.pause == :asking_to_quit {
    ui.label("Quit and lose today's plowing? y quit, p go on", style: Style { bold: true })
    return show_keys("")
  }

  ui.label(if app.pause is none { news(app.day) } else { "Paused. Press p to go on." })
  show_keys("←/a left   →/d right   ↑/w on   ↓/s whoa   t trot   p pause   u unyoke   q quit")
}

fn evening(edit app: App) {
  if ui.is_pressed(:char('r')) { return app.replay() }
  if ui.is_pressed(:char('n')) { return app.go_on() }

  top_line(app)
  field_map.show_sunset(app.day)
  tonight = app.season_tonight() else return show_keys("n next field   r this field again   q quit")
  ui.row(() => {
    show_keys("n {if tonight.is_finished() { "harvest" } else { "next day" }}   r replay   q quit")
    ui.spacer()
    if app.has_save_failed { ui.label(" The day wasn't saved. ", style: figures.alert) }
    ui.spacer()
    ui.label("Season total {tonight.total()}", style: Style { bold: true })
  })
}

fn harvest_home(year: Season) {
  harvest.show(year)
  ui.label("")
  show_keys("q quit")
}

fn show_keys(keys: Str) { ui.label(keys, style: Style { dim: true }) }

fn top_line(app: App) {
  land = app.day.field
  ui.row(() => {
    ui.label("Field {app.seed}", style: Style { bold: true }, width: :fixed(12))
    if app.season is some(so_far) {
      ui.label(
        "Day {so_far.days.size + 1} of {season.length}",
        style: Style { bold: true },
        width: :fixed(12),
      )
    }

    sky(app.day, if app.season is none { field.columns - 11 } else { field.columns - 23 })
    ui.label("Score {land.score} ({land.percent_plowed()}%)", style: Style { bold: true })
  })
}

// The sun crosses the top line from dawn to sunset.
fn sky(today: Day, columns: Int) {
  span = columns - 14
  ahead = (today.beats_left * span).ceil_div(beats_in_day)
  path = "dawn {"·".repeat(span - ahead)}☼{"─".repeat(ahead)} sunset"
  ui.label(path, style: figures.on_black(:yellow), width: :fixed(columns))
}

// Shows the rows around the lead pair.
fn draw_field(edit frame: Frame, today: Day) {
  var whole = scenery.picture(today.field)
  figures.put_team(edit whole, today.field, today.team)
  lead_row = today.team.pairs[0].pose.at.cell().row
  top = max(0, min(lead_row - frame.rows / 2, field.rows - frame.rows))
  for row, runs in whole.runs() { frame.put_row(0, row - top, runs) }
}

fn news(today: Day) -> Text {
  match today.gait {
    :at_gate => "Call \"on\" to begin. Left and right are the oxen's own, a quarter turn each."
    :walking => mischief(today.team) else if today.is_trotting { "The team trots." } else { "" }
    :snagged => "The plow snags on roots. Swing early and wide, since it cuts the corners."
    :standing => "The team stands, but the sun doesn't."
    :balked => "The lead pair balks, with no room ahead. Call left or right."
  }
}

// What the oxen are up to of their own accord, with the most pressing first.
fn mischief(oxen: Team) -> Text? {
  if oxen.pairs[0].mind.head() is some(side) {
    return "The lead pair looks {side.name}, and means to turn. Call \"on\" to keep straight."
  }

  if oxen.pairs.any(pair => pair.tug is not none) {
    return "A pair behind pulls for its old turning place, and drags the plow off its line."
  }

  if oxen.is_turning_unasked { return "The oxen turn before you ask." }
  for pair in 1..team.pair_count {
    if oxen.will_tug(pair) {
      return "Heads are swinging behind the lead. Call \"on\" to keep them in line."
    }
  }

  none
}
