// What each key does on each screen, and when the game's clock runs.
//
// These functions run several times for every key or timer, so they change nothing unless one of
// those has just come.
import extra/term_ui as ui
import extra/tui { Key }
import ./app { Evening, FreePlay, Plowing, SeasonPlay }
import ./day { Call }
import ./season { Season }

const call_keys: [(Key, Call); 9] = [
  (:left, :turn(:left)),
  (:char('a'), :turn(:left)),
  (:right, :turn(:right)),
  (:char('d'), :turn(:right)),
  (:up, :on),
  (:char('w'), :on),
  (:down, :whoa),
  (:char('s'), :whoa),
  (:char('t'), :trot),
]

pub fn in_free_play(edit play: FreePlay) {
  match edit play {
    :plowing(seed, plowing) => {
      while_plowing(edit plowing)
      if plowing.day.is_over() { play = :evening(seed, plowing.day) }
    }
    :evening(seed, _) => {
      quit_on_q()
      if is_typed('r') {
        play = FreePlay.new(seed)
      } else if is_typed('n') {
        play = FreePlay.on_field_after(seed)
      }
    }
  }
}

pub fn in_season(edit play: SeasonPlay, save: fn(Season) -> Bool) {
  match edit play {
    :morning(morning) => {
      quit_on_q()
      for (digit, pair) in [('2', 1), ('3', 2), ('4', 3)] {
        if is_typed(digit) { morning.swap_with_lead(pair) }
      }

      if ui.is_pressed(:enter) { play = morning.go_to_gate() }
    }
    :plowing(season, plowing) => {
      while_plowing(edit plowing)
      if plowing.day.is_over() { play = :evening(Evening.begin(season, plowing.day, save)) }
    }
    :evening(evening) => {
      quit_on_q()
      if is_typed('r') { play = evening.replay() } else if is_typed('n') { play = evening.go_on() }
    }
    :harvest(_) => quit_on_q()
  }
}

fn while_plowing(edit plowing: Plowing) {
  // `q` asks first if there's plowing to lose. `y` answers it, and so does `p`, as in any pause.
  if not plowing.day.is_under_way() {
    quit_on_q()
  } else if is_typed('q') {
    plowing.pause = :asking_to_quit
  }

  if is_typed('p') {
    plowing.pause = if plowing.pause is none { :plain } else { none }
  }

  if plowing.pause == :asking_to_quit {
    if is_typed('y') { ui.quit() }
    return
  }

  if is_typed('u') { plowing.day.unyoke() }
  if plowing.pause is not none { return }

  for (key, call) in call_keys {
    if ui.is_pressed(key) { plowing.day.call(call) }
  }

  if ui.every("beat", day.beat) { plowing.day.tick() }
}

pub fn quit_on_q() {
  if is_typed('q') { ui.quit() }
}

fn is_typed(letter: Char) -> Bool { ui.is_pressed(:char(letter)) }
