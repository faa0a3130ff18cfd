// The line below the field, which says what the team is doing and advises a call.
import ./day { Day }
import ./team { Team }

pub fn latest(today: Day) -> Text {
  match today.gait {
    :at_gate => "Call \"on\" to begin. Left and right are the oxen's own, a quarter turn each."
    :walking => mischief(today.team) else if today.is_trotting { "The team trots." } else { "" }
    :snagged => "The plow snags on roots. Swing early and wide, since it cuts the corners."
    :standing => "The team stands, but the sun doesn't."
    :balked => "The lead pair balks, with no room ahead. Call left or right."
  }
}

// What the oxen are up to of their own accord, with the most pressing first.
fn mischief(oxen: Team) -> Text? {
  if oxen.pairs[0].mind.head() is some(side) {
    return "The lead pair looks {side.name}, and means to turn. Call \"on\" to keep straight."
  }

  if oxen.pairs.any(pair => pair.tug is not none) {
    return "A pair behind pulls for its old turning place, and drags the plow off its line."
  }

  if oxen.is_turning_unasked { return "The oxen turn before you ask." }
  for pair in 1..team.pair_count {
    if oxen.will_tug(pair) {
      return "Heads are swinging behind the lead. Call \"on\" to keep them in line."
    }
  }

  none
}
