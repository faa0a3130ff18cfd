// What the tests of several modules share.
import ./field { Field }
import ./season { Season }

// A field with no hedge or tree in it.
pub fn meadow() -> Field { Field(_ => :sod) }

// The season after one more day, on which the team walks straight on for some beats and is unyoked.
pub fn after_walk(season: Season, beats: Int) -> Season {
  var today = season.dawn()
  today.call(:on)
  for _ in 0..beats { today.tick() }
  today.unyoke()
  season.after(today)
}
