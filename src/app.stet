// The state of the program. This module knows nothing about the screen.
import ./day { Day }
import ./layout { Seed }

pub data App { seed: Seed, day: Day, is_paused: Bool = false }

pub fn App.new(seed: Seed) -> App {
  claim every pair in result.day.team.pairs {
    pair.mind.urge is :calm
      and pair.mind.memory.turns.is_empty()
      and pair.mind.memory.making is none
  }

  App { seed, day: Day.new(seed) }
}
