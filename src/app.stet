// Which screen is showing, with what that screen needs, and how the game gets from one to the next.
// This module knows nothing about keys or drawing.
import ./day { Day }
import ./layout { Seed }
import ./season { Season }
import ./team { PairIndex }

// The game without a season, which has nothing to save.
pub type FreePlay = plowing(Seed, Plowing) | evening(Seed, Day)

// Until the harvest, each screen has the season as it stood that morning. Today joins it only when
// the player goes on.
pub type SeasonPlay =
  | morning(Morning)
  | plowing(Season, Plowing)
  | evening(Evening)
  | harvest(Season)

// From the gate until sunset.
pub data Plowing { day: Day, pause: Pause? = none }

// The pause that `q` makes asks whether to give up the day.
pub type Pause = plain | asking_to_quit

pub fn FreePlay.new(seed: Seed) -> FreePlay {
  claim result is :plowing(_, plowing) and every pair in plowing.day.team.pairs {
    pair.mind.urge is :calm
      and pair.mind.memory.turns.is_empty()
      and pair.mind.memory.making is none
      and pair.mind.memory.held is none
  }

  :plowing(seed, Plowing { day: Day.new(seed) })
}

pub fn FreePlay.on_field_after(seed: Seed) -> FreePlay {
  FreePlay.new(seed % layout.field_count + 1)
}

// Whether this is a season's next morning, or its harvest if it has no more.
pub spec fn SeasonPlay.is_start_of(self, season: Season) -> Bool {
  if season.is_finished() {
    self == :harvest(season)
  } else {
    self is :morning(morning) and morning.season == season
  }
}

pub fn SeasonPlay.open(take season: Season) -> SeasonPlay {
  claim result.is_start_of(season)

  if season.is_finished() { :harvest(season) } else { :morning(Morning(season)) }
}

pub type Morning { pub readonly season: Season, pub readonly day: Day }
  // Nothing is left over from any other day or try.
  claim @day.team.is_fresh_from(@season.roster)

fn Morning.new(take season: Season) -> Morning { Morning { day: season.dawn(), season } }

pub fn Morning.swap_with_lead(edit self, pair: PairIndex) {
  claim @season.days == (old @season).days
  claim @season.roster.has_swapped((old @season).roster, pair)

  var season = copy @season
  season.swap_with_lead(pair)
  self = Morning(season)
}

pub fn Morning.go_to_gate(self) -> SeasonPlay {
  claim result is :plowing(season, plowing) and season == @season and plowing.day == @day

  :plowing(copy @season, Plowing { day: copy @day })
}

pub type Evening {
  pub readonly season: Season,
  pub readonly day: Day,
  // The season with today in it. It's what is saved, and what tomorrow opens.
  pub readonly tonight: Season,
  pub readonly is_saved: Bool,
}
  claim @tonight.follows(@season, @day)

// The evening begins with the day's one save. `save` returns whether it worked.
pub fn Evening.begin(take season: Season, take day: Day, save: fn(Season) -> Bool) -> Evening {
  require day.is_over()
  claim result.season == season and result.day == day

  tonight = season.after(day)
  is_saved = save(tonight)
  Evening { season, day, tonight, is_saved }
}

pub fn Evening.go_on(self) -> SeasonPlay {
  claim result == SeasonPlay.open(@tonight) and result.is_start_of(@tonight)

  SeasonPlay.open(copy @tonight)
}

// Goes back to the start of the day. **The try that's replaced leaves nothing behind.**
pub fn Evening.replay(self) -> SeasonPlay {
  claim result == SeasonPlay.open(@season) and result.is_start_of(@season)

  SeasonPlay.open(copy @season)
}
