// The state of the program. This module knows nothing about the screen.
import ./day { Day }
import ./layout { Seed }

pub data App { seed: Seed, day: Day, is_paused: Bool = false }

pub fn App.new(seed: Seed) -> App { App { seed, day: Day.new(seed) } }
