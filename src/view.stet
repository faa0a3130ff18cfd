// What each screen shows. A view lets keys.stet act on the latest key, and then draws the result.
import extra/term_ui as ui
import extra/tui { Frame, Style }
import ./app { Evening, FreePlay, Morning, Plowing, SeasonPlay }
import ./day { Day, beats_in_day }
import ./field
import ./field_map
import ./figures
import ./harvest
import ./keys
import ./layout { Seed }
import ./news
import ./pair_cards
import ./scenery
import ./season { Season, days_in_season }
import ./styles

const width = 80
const least_height = 24

// The rows above and below the field.
const margin = 3

const heading_width = 12

pub fn show_free_play(edit play: FreePlay) {
  in_window(() => {
    keys.in_free_play(edit play)
    match play {
      :plowing(seed, plowing) => {
        free_play_top_line(seed, plowing.day)
        show_plowing(plowing)
      }
      :evening(seed, today) => {
        free_play_top_line(seed, today)
        field_map.show_sunset(today)
        show_keys("n next field   r this field again   q quit")
      }
    }
  })
}

// `save` is called once at each sunset, and returns whether it worked.
pub fn show_season(edit play: SeasonPlay, save: fn(Season) -> Bool) {
  in_window(() => {
    keys.in_season(edit play, save)
    match play {
      :morning(morning) => show_morning(morning)
      :plowing(season, plowing) => {
        season_top_line(season, plowing.day)
        show_plowing(plowing)
      }
      :evening(evening) => show_evening(evening)
      :harvest(season) => show_harvest(season)
    }
  })
}

// Centers a screen. In a terminal that's too small it isn't run, so the day waits.
fn in_window(screen: fn()) {
  ui.with_size((columns, rows) => {
    if columns < width or rows < least_height {
      keys.quit_on_q()
      return ui.text("The field needs {width} columns and {least_height} rows. Press q to quit.")
    }

    ui.row(() => {
      ui.spacer()
      ui.column(width: :fixed(width), height: :fixed(min(rows, field.rows + margin)), screen)
      ui.spacer()
    })
  })
}

fn show_morning(morning: Morning) {
  season_top_line(morning.season, morning.day)
  field_map.show_morning(morning.day)
  show_keys("Enter to the gate   2/3/4 swap that pair with the lead   q quit")
}

fn show_plowing(plowing: Plowing) {
  ui.row(height: :fill, () => {
    ui.canvas(width: :fixed(field.columns), (edit frame) => draw_field(edit frame, plowing.day))
    ui.column(width: :fill, () => pair_cards.show(plowing.day.team))
  })

  // The question takes the place of the keys, which do nothing until it's answered.
  if plowing.pause == :asking_to_quit {
    ui.label("Quit and lose today's plowing? y quit, p go on", style: Style { bold: true })
    return show_keys("")
  }

  ui.label(
    if plowing.pause is none { news.latest(plowing.day) } else { "Paused. Press p to go on." }
  )
  show_keys("←/a left   →/d right   ↑/w on   ↓/s whoa   t trot   p pause   u unyoke   q quit")
}

fn show_evening(evening: Evening) {
  season_top_line(evening.season, evening.day)
  field_map.show_sunset(evening.day)
  tonight = evening.tonight
  ui.row(() => {
    show_keys("n {if tonight.is_finished() { "harvest" } else { "next day" }}   r replay   q quit")
    ui.spacer()
    if not evening.is_saved { ui.label(" The day wasn't saved. ", style: styles.alert) }
    ui.spacer()
    ui.label("Season total {tonight.total()}", style: Style { bold: true })
  })
}

fn show_harvest(season: Season) {
  harvest.show(season)
  ui.label("")
  show_keys("q quit")
}

fn show_keys(help: Str) { ui.label(help, style: Style { dim: true }) }

fn free_play_top_line(seed: Seed, today: Day) { top_line(["Field {seed}"], today) }

fn season_top_line(season: Season, today: Day) {
  index = season.days.size
  top_line(["Field {season.field_on(index)}", "Day {index + 1} of {days_in_season}"], today)
}

// The sky takes whatever room the headings leave above the field.
fn top_line(headings: [Text], today: Day) {
  land = today.field
  ui.row(() => {
    for heading in headings {
      ui.label(heading, style: Style { bold: true }, width: :fixed(heading_width))
    }

    sky(today, field.columns + 1 - heading_width * headings.size)
    ui.label("Score {land.score} ({land.percent_plowed()}%)", style: Style { bold: true })
  })
}

// The sun crosses the top line from dawn to sunset.
fn sky(today: Day, columns: Int) {
  span = columns - 14
  ahead = (today.beats_left * span).ceil_div(beats_in_day)
  path = "dawn {"·".repeat(span - ahead)}☼{"─".repeat(ahead)} sunset"
  ui.label(path, style: styles.on_black(:yellow), width: :fixed(columns))
}

// Shows the rows around the lead pair.
fn draw_field(edit frame: Frame, today: Day) {
  var whole = scenery.picture(today.field)
  figures.put_team(edit whole, today.field, today.team)
  lead_row = today.team.pairs[0].pose.at.cell().row
  top = max(0, min(lead_row - frame.rows / 2, field.rows - frame.rows))
  for row, runs in whole.runs() { frame.put_row(0, row - top, runs) }
}
