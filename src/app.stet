// The state of the program. This module knows nothing about the screen.
import ./field { Field }
import ./layout { Seed }

pub data App { seed: Seed, field: Field }

pub fn App.new(seed: Seed) -> App { App { seed, field: layout.crooked_field(seed) } }
