// These tests run whole seasons through the real main, on a simulated machine with a disk.
import extra/tui
import server/scenarios {
  HostProcess, becomes_true, main_host, read_file, remove_file, run_command, set_disk_fault,
  start_command, wait, write_file,
}
import ./main

data Game { process: HostProcess, pane: tui.Pane, bytes_shown: Size = 0 }

fn Game.new(arguments: Str, expected: Str) -> Game {
  process = start_command("--season oxen.json {arguments}", has_terminal: true)
  var game = Game { process, pane: tui.Pane.new(80, 24, 0) }
  game.press("", expected)
  game
}

fn Game.screen(edit self) -> Text {
  output = @process.terminal_output()
  _ = @pane.push(output.bytes[@bytes_shown..])
  @bytes_shown = output.size
  @pane.frame(0).text()
}

// Types the keys, and waits for the screen to show the text.
fn Game.press(edit self, keys: Str, expected: Str) {
  @process.type_text(keys)
  expect becomes_true(1s, () => @screen().contains(expected))
}

fn Game.quit(self, keys: Str = "q") {
  @process.type_text(keys)
  expect @process.wait_for_exit(1s) == 0
}

// Plays until a head that faces this way is in this column.
fn Game.walk_to(edit self, column: Int, head: Char) {
  for _ in 0..400 {
    wait(50ms)
    if @screen().lines()[1..22].any(line => line.char_list().get(column) == head) { return }
  }

  expect false
}

// Types some keys, and then sets off from the morning map.
fn Game.plow_a_little(edit self, keys: Str) {
  @process.type_text("{keys}\rw")
  @walk_to(25, '►')
}

fn Game.play_lesson(edit self) {
  @process.type_text("\rw")
  for (column, head, keys) in [(40, '►', "dd"), (20, '◄', "aa"), (40, '►', "dd"), (25, '◄', "u")] {
    @walk_to(column, head)
    @process.type_text(keys)
  }

  @press("", "Season total 148")
}

fn Game.play_second_day(edit self) {
  @press("", "Field 8     Day 2 of 5")
  expect @screen().contains("1 Quick & Nimble") and @screen().contains("A ► about right ×2")
  @process.type_text("\rw")
  @walk_to(25, '◄')
  @press("u", "Season total 224")
  expect @screen().count("► about right ×3") == 3
}

test "quitting before a sunset leaves the season as it was last saved" with scenarios {
  scenarios.run(main.main, autostart: false, () => {
    Game("--field 7", "Day 1 of 5").quit()
    var game = Game("", "Field 7     Day 1 of 5")
    game.play_lesson()
    if each(false, true) {
      game.plow_a_little("r")
      game.quit("qy")
    } else {
      game.quit()
    }

    game = Game("", "Day 2 of 5")
    saved = read_file("oxen.json")
    game.plow_a_little("4")
    game.quit("qy")
    expect read_file("oxen.json") == saved

    game = Game("", "Day 2 of 5")
    game.play_second_day()
    game.quit()
  })
}

test "a replay replaces the saved day, and a finished season opens on its table" with scenarios {
  scenarios.run(main.main, autostart: false, () => {
    var game = Game("--field 9998", "Day 1 of 5")
    game.plow_a_little("")
    game.press("ur\run\run\run\run\run", "Harvest")
    harvest = game.screen()
    expect harvest.lines().any(line => line.words().list() == ["Total", "0"])
    game.quit()

    game = Game("", "Harvest")
    expect game.screen() == harvest
    game.quit()
  })
}

test "each day that ends in one burst of keys is saved" with scenarios {
  scenarios.run(main.main, autostart: false, () => {
    Game("--field 7", "Day 1 of 5").quit("3\run\ruq")
    var game = Game("", "Field 9     Day 3 of 5")
    expect ["1 Duke", "2 Lark", "3 Quick", "4 Stone"].all(title => game.screen().contains(title))
    game.quit()
  })
}

test "a save that fails is made up for at the next sunset" with scenarios {
  scenarios.run(main.main, autostart: false, () => {
    var game = Game("--field 7", "Day 1 of 5")
    before = read_file("oxen.json")
    set_disk_fault(each(:full, :error))
    game.play_lesson()
    expect game.screen().contains("The day wasn't saved") and read_file("oxen.json") == before

    set_disk_fault(:ok)
    game.press("n", "Day 2 of 5")
    game.play_second_day()
    game.quit()

    game = Game("", "Day 3 of 5")
    game.press("\ru", "Season total 224")
    game.quit()
  })
}

fn expect_refusal(arguments: Str, exit_code: Int, file: Str) {
  before = main_host().edit_disk(disk => copy disk.files)
  refusal = run_command("--season {file} {arguments}", has_terminal: true)
  output = refusal.stdout + refusal.stderr
  expect refusal.exit_code == exit_code and output.contains(file) and not output.contains("\x1b")
  expect main_host().edit_disk(disk => copy disk.files) == before
}

test "a refusal names the file, and changes nothing" with scenarios {
  scenarios.run(main.main, autostart: false, () => {
    Game("", "Day 1 of 5").quit()
    real = read_file("oxen.json") else panic("a new season is saved at once")
    expect_refusal("--field 3", 2, "oxen.json")
    expect_refusal("", 1, "nowhere/oxen.json")
    for contents in ["hello", "", real[..real.size / 2]] {
      write_file("bad/oxen.json", contents)
      expect_refusal("", 1, "bad/oxen.json")
      expect_refusal("--field 3", 2, "bad/oxen.json")
    }

    expect_refusal("", 1, "bad")
  })
}

test "with no terminal, a new season isn't kept and an old one is" with scenarios {
  scenarios.run(main.main, autostart: false, () => {
    expect run_command("--season oxen.json").exit_code == 1 and read_file("oxen.json") is none
    Game("", "Day 1 of 5").quit()
    before = read_file("oxen.json")
    expect run_command("--season oxen.json").exit_code == 1 and read_file("oxen.json") == before
  })
}

test "whatever fails during a save, the file has the old season or the new" with scenarios {
  set_time_limit(120s)
  scenarios.run(main.main, autostart: false, () => {
    var game = Game("--field 7", "Day 1 of 5")
    game.press("\r", "to begin")
    before = read_file("oxen.json")
    simulate(() => {
      game.process.type_text("u")
      wait(1s)
    })

    was_saved = game.screen().contains("Season total") and not game.screen().contains("saved")
    game.process.signal(:kill)
    is_old = read_file("oxen.json") == before
    expect not (was_saved and is_old)
    Game("", if is_old { "Day 1 of 5" } else { "Day 2 of 5" }).quit()
  })
}

test "of two games that save at once, one keeps all its days and the other is told" with scenarios {
  set_time_limit(120s)
  scenarios.run(main.main, autostart: false, () => {
    games = [Game("--field 7", "Day 1 of 5"), Game("", "Day 1 of 5")]
    simulate(only: [], () => {
      games[0].process.type_text("2\run\ruq")
      games[1].process.type_text("3\ruq")
      for game in games { expect game.process.wait_for_exit(5s) == 0 }
    })

    var game = Game("", "of 5")
    screen = game.screen()
    told = games.map(ended => ended.was_told_of_change())
    expect (screen.contains("Day 3") and screen.contains("1 Lark") and told == [false, true])
      or (screen.contains("Day 2") and screen.contains("1 Duke") and told == [true, false])
    game.quit()
  })
}

fn Game.printed(self) -> Text { @process.terminal_output() + @process.stderr() }

fn Game.was_told_of_change(self) -> Bool { @printed().contains("oxen.json has changed") }

test "a second game doesn't wipe out the days that the first has saved" with scenarios {
  scenarios.run(main.main, autostart: false, () => {
    var first = Game("--field 7", "Day 1 of 5"), second = Game("", "Day 1 of 5")
    first.press("\run\run\run", "Day 4 of 5")
    first.quit()
    saved = read_file("oxen.json")

    second.press("\ru", "Season total")
    expect read_file("oxen.json") == saved and second.screen().contains("The day wasn't saved.")
    second.quit()
    expect second.was_told_of_change()
    Game("", "Day 4 of 5").quit()
  })
}

test "a file that's replaced during a day is left alone at sunset" with scenarios {
  scenarios.run(main.main, autostart: false, () => {
    var game = Game("--field 7", "Day 1 of 5")
    game.press("\r", "to begin")
    contents = each<Text>("hello", "", "x".repeat(2 << 20))
    write_file("oxen.json", contents)
    game.press("u", "Season total")
    expect read_file("oxen.json") == contents and game.screen().contains("The day wasn't saved.")
    game.quit()
    expect game.was_told_of_change()
  })
}

test "a failed save is shown on its own sunset map, and only a sunset tries again" with scenarios {
  scenarios.run(main.main, autostart: false, () => {
    var game = Game("--field 7", "Day 1 of 5")
    write_file("oxen.json", "hello")
    game.press("\ru", "The day wasn't saved.")

    // A simulated terminal shows the log at once, over the game, so Ctrl-L has to draw it afresh.
    game.process.type_text("\x0c")
    remove_file("oxen.json")
    game.process.type_text("p2\r")
    wait(1s)
    expect game.screen().contains("The day wasn't saved.") and read_file("oxen.json") is none

    game.press("r", "Morning.")
    expect not game.screen().contains("saved") and read_file("oxen.json") is none

    game.press("\ru", "Season total")
    expect not game.screen().contains("saved")
    game.quit()
    expect game.process.terminal_output().count("wasn't saved at sunset") == 1
    expect game.printed().contains("day 1 wasn't saved at sunset: oxen.json has changed")
    Game("", "Day 2 of 5").quit()
  })
}

test "a fifth day that wasn't saved is in the harvest, and isn't saved later" with scenarios {
  scenarios.run(main.main, autostart: false, () => {
    var game = Game("--field 7", "Day 1 of 5")
    game.press("\run".repeat(4), "Day 5 of 5")
    four_days = read_file("oxen.json") else panic("each sunset is saved")
    write_file("oxen.json", "hello")
    game.press("\ru", "The day wasn't saved.")

    write_file("oxen.json", four_days)
    game.press("n", "Harvest")
    expect game.screen().count("Quick & Nimble") == 5
    game.quit()
    expect game.printed().contains("day 5 wasn't saved")
    Game("", "Field 11    Day 5 of 5").quit()
  })
}

// What may happen to a file that two games have open. At a sunset, a game puts a new pair in the
// lead or doesn't, and afterward it goes on or replays.
type Happening =
  | sunset(is_second_game: Bool, swaps: Bool, replays: Bool)
  | overwritten
  | reformatted
  | restored(version: u8)
  | removed

test "a game saves just when the file is gone, or is as that game last read or wrote it" (
  happenings: [Happening; 5],
) with scenarios {
  set_time_limit(120s)
  scenarios.run(main.main, autostart: false, () => {
    var games = [Game("--field 7", "Day 1 of 5"), Game("", "Day 1 of 5")]
    var versions: List<Text> = [read_file("oxen.json") else panic("a new season is saved at once")]
    var last_seen = [versions[0], versions[0]]
    for happening in happenings {
      before = read_file("oxen.json")
      match happening {
        :overwritten => write_file("oxen.json", "hello")
        :reformatted => write_file("oxen.json", "{before else ""}\n")
        :restored(version) => write_file("oxen.json", versions[version % versions.size])
        :removed => if before is not none { remove_file("oxen.json") }
        :sunset(is_second_game, swaps, replays) => {
          i = if is_second_game { 1 } else { 0 }
          games[i].press(if swaps { "2\ru" } else { "\ru" }, "Season total")
          now = read_file("oxen.json") else panic("a file that's gone is written afresh")
          if before is none or before == last_seen[i] {
            expect not games[i].screen().contains("saved")
            expect games[i].screen().contains("Day {now.count("score")} of 5")
            last_seen[i] = now
            versions.push(now)
          } else {
            expect now == before and games[i].screen().contains("The day wasn't saved.")
          }

          games[i].process.type_text(if replays { "r" } else { "n" })
          expect becomes_true(1s, () => not games[i].screen().contains("Season total"))
        }
      }
    }

    for game in games { game.quit() }
  })
}

test "a game doesn't take a save of its own that half worked for a change" with scenarios {
  scenarios.run(main.main, autostart: false, () => {
    var game = Game("--field 7", "Day 1 of 5")
    before = read_file("oxen.json")

    // The second sync comes after the new season has taken the old one's place.
    syncs = each(0, 1)
    set_disk_fault(:error_after(syncs))
    game.press("\ru", "The day wasn't saved")
    expect (read_file("oxen.json") == before) == (syncs == 0)

    set_disk_fault(:ok)
    game.press("n\ru", "Day 2 of 5")
    expect game.screen().contains("Season total") and not game.screen().contains("saved")
    game.quit()
    Game("", "Day 3 of 5").quit()
  })
}
