// oxen [--field N] [--season FILE]
//
// Runs the game on the terminal until the player quits.
import cli
import file_changes { Snapshot }
import io
import screen_io { ScreenIo }
import terminal
import extra/term_ui as ui
import ./app { FreePlay, SeasonPlay }
import ./layout { Seed }
import ./season { Season }
import ./season_file { SeasonFile }
import ./view

// Plow a crooked field with eight oxen who learn your turning places.
data Options {
  field: Seed?,       // plow field N, and not a random one
  season: cli.File?,  // play five days with one team, and keep them in FILE
}

Options is cli.Cli { field as "--field N", season as "--season FILE" }

// **Nothing is wiped out unseen.** Each of these looks at a file before it changes it.
claim never uses files except [
  files.read,
  io.save_new,
  Snapshot.replace_if_unchanged,
  Snapshot.remove_if_unchanged,
]

// How long the program has to finish after a signal such as SIGTERM.
const time_to_stop = 5s

// What lasts from one key to the next.
type Game = free_play(FreePlay) | season(SeasonPlay, SeasonFile)

fn show(edit game: Game) {
  match edit game {
    :free_play(screen) => view.show_free_play(edit screen)
    :season(screen, file) => view.show_season(edit screen, season => try_save(edit file, season))
  }
}

// Takes over the terminal, runs the view until it ends, and then puts the terminal back.
fn run_on_screen(edit game: Game, edit has_begun: Bool) -> ui.Ending {
  (ending, received) = terminal.full_screen(time_to_stop, screen => with ScreenIo = screen.io() {
    has_begun = true
    ui.run(
      edit game,
      ui.Options { uses_mouse: false },
      (edit draft, edit provider) => with ui.View = edit provider { show(edit draft) },
    )
  })

  // If a signal stopped the program, it exits by that signal once main has returned.
  if received is some(signal) { Signals.exit_with_signal(signal) }
  ending
}

// The screen has no room to say why a save failed. What's logged shows once it has been put back.
fn try_save(edit file: SeasonFile, season: Season) -> Bool {
  as_cleanup(() => file.save(season)) catch e {
    unsaved: LogLine = "oxen: day {season.days.size} wasn't saved at sunset"
    match e {
      season_file.Changed(_) => Log.line("{unsaved}: {file.path.display()} has changed")
      io.Error(reason) => Log.line("{unsaved}: {reason}")
    }

    return false
  }

  true
}

// Returns the exit code, and whether the game got as far as the screen.
fn play(take start: Game) -> (u8, Bool) {
  var game = start, has_begun = false
  ending = run_on_screen(edit game, edit has_begun) catch e {
    return (io.report(1, "oxen: can't use the terminal: {e}"), has_begun)
  }

  match ending {
    :quit => (0, true)
    :interrupted => (130, true)  // as a shell reports Ctrl-C
  }
}

fn first_field(options: Options) -> Seed {
  options.field else (1 + Random.below(layout.field_count))
}

fn start_season(path: Path, first: Seed) -> u8 {
  season = Season.new(first)
  file = season_file.create(path, season) catch e {
    return io.report(1, "oxen: can't start a season: {e}")
  }

  // Without a terminal, take the file back, so that the same command can be tried again.
  (code, has_begun) = play(:season(SeasonPlay.open(season), file))
  if not has_begun {
    file.remove() catch e { Log.line("oxen: {e}") }
  }

  code
}

fn resume_season(path: Path) -> u8 {
  (file, season) = season_file.open(path) catch e {
    return match e {
      season_file.NotASeason(_) =>
        io.report(1, "oxen: {path.display()} isn't a whole, valid season")
      io.Error(reason) => io.report(1, "oxen: can't open the season: {reason}")
    }
  }

  play(:season(SeasonPlay.open(season), file)).0
}

fn main() -> u8 {
  options = cli.read<Options>("oxen") catch e { return cli.report(e) }
  file = options.season?.path() else return play(:free_play(FreePlay.new(first_field(options)))).0
  exists = io.exists(file) catch e { return io.report(1, "oxen: can't open the season: {e}") }

  if not exists { return start_season(file, first_field(options)) }
  if options.field is none { return resume_season(file) }
  cli.report(cli.invalid("oxen", "--field is only for a new season, and {file.display()} exists"))
}
