// The state of the program. This module knows nothing about the screen.
import ./day { Day }
import ./layout { Seed }
import ./season { Season }
import ./team { PairIndex }

// The pause that `q` makes asks whether to give up the day.
pub type Pause = plain | asking_to_quit

pub data App {
  seed: Seed,
  day: Day,
  pause: Pause? = none,
  // The season as it stood this morning. Today joins it only when the player goes on.
  season: Season? = none,
  is_morning: Bool = false,
  has_save_failed: Bool = false,
}

pub fn App.new(seed: Seed) -> App {
  claim every pair in result.day.team.pairs {
    pair.mind.urge is :calm
      and pair.mind.memory.turns.is_empty()
      and pair.mind.memory.making is none
      and pair.mind.memory.held is none
  }

  App { seed, day: Day.new(seed) }
}

// Whether a season's next day is about to begin, with nothing left over from any other try.
pub spec fn App.is_morning_of(self, season: Season) -> Bool {
  @season == some(season) and @is_morning and @day.team.is_fresh_from(season.roster)
}

// A season that's finished has no use for the day that this sets out.
pub fn App.open(season: Season) -> App {
  claim result.is_morning_of(season)

  App { seed: season.field_on(season.days.size), day: season.dawn(), season, is_morning: true }
}

pub fn App.swap_with_lead(edit self, pair: PairIndex) {
  require @is_morning
  claim if old @season is some(before) {
    @season is some(now)
      and now.days == before.days
      and now.roster.has_swapped(before.roster, pair)
      and @is_morning_of(now)
  }

  var season = copy @season else panic("only a season has mornings")
  season.swap_with_lead(pair)
  self = App.open(season)
}

// The season with today in it, once the sun has set. It's what is saved, and what tomorrow opens.
pub fn App.season_tonight(self) -> Season? {
  require @day.is_over()
  claim match @season {
    some(before) => result is some(now) and now.follows(before, @day)
    none => result is none
  }

  @season.map(so_far => so_far.after(@day))
}

// Goes on from sunset to the next field.
pub fn App.go_on(edit self) {
  require @day.is_over()
  claim if (old self).season_tonight() is some(season) {
    self == App.open(season) and @is_morning_of(season)
  }

  self = if @season_tonight() is some(season) {
    App.open(season)
  } else {
    App.new(@seed % layout.field_count + 1)
  }
}

// Goes back to the start of the day. **The try that's replaced leaves nothing behind.**
pub fn App.replay(edit self) {
  claim if old @season is some(season) { self == App.open(season) and @is_morning_of(season) }

  self = if @season is some(season) { App.open(season) } else { App.new(@seed) }
}
