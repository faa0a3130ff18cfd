// oxen [--field N] [--season FILE]
//
// Runs the game on the terminal until the player quits.
import cli
import file_changes { Snapshot }
import io
import screen_io { ScreenIo }
import terminal
import extra/term_ui as ui
import ./app { App }
import ./layout { Seed }
import ./season { Season }
import ./season_file
import ./view

// Plow a crooked field with eight oxen who learn your turning places.
data Options {
  field: Seed?,       // plow field N, and not a random one
  season: cli.File?,  // play five days with one team, and keep them in FILE
}

Options is cli.Cli { field as "--field N", season as "--season FILE" }

// **Nothing is wiped out unseen.** Each of these looks at what's in a file's place before it writes.
claim never uses files except [
  files.read, io.save_new, Snapshot.replace_if_unchanged, Snapshot.remove_if_unchanged,
]

// How long the program has to finish after a signal such as SIGTERM.
const time_to_stop = 5s

// Takes over the terminal, runs the view until it ends, and then puts the terminal back.
fn run_on_screen(edit app: App, file: Path?, edit has_begun: Bool) -> ui.Ending {
  (ending, received) = terminal.full_screen(time_to_stop, screen => with ScreenIo = screen.io() {
    has_begun = true
    ui.run(
      edit app,
      ui.Options { uses_mouse: false },
      (edit draft, edit provider) => with ui.View = edit provider {
        view.show(edit draft, year => try_save(file else panic("a season has a file"), year))
      },
    )
  })

  // If a signal stopped the program, it exits by that signal once main has returned.
  if received is some(signal) { Signals.exit_with_signal(signal) }
  ending
}

// The screen has no room to say why a save failed. What's logged shows once it has been put back.
fn try_save(file: Path, year: Season) -> Bool {
  as_cleanup(() => season_file.save(file, year)) catch e {
    Log.line("oxen: day {year.days.size} wasn't saved at sunset: {e}")
    return false
  }

  true
}

// Returns the exit code, and whether the game got as far as the screen.
fn play(take app: App, file: Path?) -> (u8, Bool) {
  var state = app, has_begun = false
  ending = run_on_screen(edit state, file, edit has_begun) catch e {
    return (io.report(1, "oxen: can't use the terminal: {e}"), has_begun)
  }

  match ending {
    :quit => (0, true)
    :interrupted => (130, true)  // as a shell reports Ctrl-C
  }
}

fn first_field(options: Options) -> Seed {
  options.field else (1 + Random.below(layout.field_count))
}

fn start_season(file: Path, first: Seed) -> u8 {
  year = Season.new(first)
  season_file.create(file, year) catch e { return io.report(1, "oxen: can't start a season: {e}") }

  // Without a terminal, take the file back, so that the same command can be tried again.
  (code, has_begun) = play(App.open(year), file)
  if not has_begun {
    io.remove(file) catch e { Log.line("oxen: {e}") }
  }

  code
}

fn resume_season(file: Path) -> u8 {
  year = season_file.read(file) catch e {
    return match e {
      season_file.NotASeason(_) =>
        io.report(1, "oxen: {file.display()} isn't a whole, valid season")
      io.Error(reason) => io.report(1, "oxen: can't open the season: {reason}")
    }
  }

  play(App.open(year), file).0
}

fn main() -> u8 {
  options = cli.read<Options>("oxen") catch e { return cli.report(e) }
  file = options.season?.path() else return play(App.new(first_field(options)), none).0
  exists = io.exists(file) catch e { return io.report(1, "oxen: can't open the season: {e}") }

  if not exists { return start_season(file, first_field(options)) }
  if options.field is none { return resume_season(file) }
  cli.report(cli.invalid("oxen", "--field is only for a new season, and {file.display()} exists"))
}
