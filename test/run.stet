// Types into the built program, PROGRAM, on a terminal of its own, and checks what it draws.
//
// Keep this to starting, a key or two and quitting. Test whole screens with a ui.Session.
import exec
import io
import net
import settings
import tasks
import extra/tui

// Plays the program's output on `screen`, which is a terminal emulator, until that shows `text`.
fn wait_for(terminal: net.Conn, edit screen: tui.Pane, text: Str) {
  while not screen.frame(0).text().contains(text) {
    output = tasks.limit_waits(10s, () => terminal.next()) catch _ { none }
    _ = screen.push(output else panic("it didn't show {text}, but {screen.frame(0).text()}"))
  }
}

// Each step types its keys, and then waits for its text. Then `quit` has to end the game.
fn play(program: exec.Command, steps: [(Str, Str)], quit: Str = "q") {
  options = exec.Start {
    input: :terminal,
    output: :terminal,
    rows: 24,
    columns: 80,
    input_permit: exec.any_input(),
  }

  :started(child) = exec.start(program, options) else panic("it didn't start")
  terminal = Exec.stream(child, :input) else panic("it has no terminal")
  var screen = tui.Pane.new(80, 24, 0)
  for (keys, text) in steps {
    terminal.add(keys.bytes)
    wait_for(terminal, edit screen, text)
  }

  terminal.add(quit.bytes)

  // Read to the end, since it can't end while the terminal's buffer is full.
  while tasks.limit_waits(10s, () => terminal.next()) is not none {}
  if not exec.wait_for_end(child) is :exited(0) { panic("it didn't end cleanly") }
}

fn main() {
  program = settings.program("PROGRAM") else panic("PROGRAM isn't set")
  play(program, [("", "Field "), ("w", "balk"), ("u", "missed")])
  play(
    program,
    [("", "t trot"), ("t", "The team trots."), ("", "balk"), ("q", "Quit and lose")],
    "y",
  )

  io.with_temp_folder(folder => {
    season = exec.any_command(program.words() + ["--season", "{folder.display()}/season.json"])
    play(season, [("", "Day 1 of 5"), ("4\ru", "Season total 0")])
    play(season, [("", "Day 2 of 5"), ("", "1 Stone & Solomon"), ("\run".repeat(4), "Harvest")])
    play(season, [("", "Harvest")])
  })
}
