// Five days with one team, on five fields in a row.
import json { Json }
import ./day { Day }
import ./field
import ./layout { Seed }
import ./memory { Temper }
import ./roster { Roster }
import ./team { PairIndex }

pub const days_in_season = 5

// How one day went.
pub data Outcome { score: Score, percent_plowed: Percent, unasked_turns: Size, lead: Temper }

type Score = Int where 0 <= it <= field.columns * field.rows
type Percent = Int where 0 <= it <= 100

// A season as it stands between two days. Playing a day doesn't change it, so a try that's replaced
// leaves nothing behind.
pub type Season {
  pub readonly first_field: Seed,
  // The days that are over.
  pub readonly days: List<Outcome>,
  pub readonly roster: Roster,
}
  claim @days.size <= days_in_season
  // A team brings nothing to its first day.
  claim @days.size > 0 or every memory in @roster.memories { memory.turns.is_empty() }

pub Season is Json { is_saved = true }

pub fn Season.new(first_field: Seed) -> Season {
  claim result.first_field == first_field and result.days.is_empty()

  Season { first_field, days: [], roster: Roster.untrained() }
}

pub fn Season.is_finished(self) -> Bool { @days.size == days_in_season }

// The field for a day, counting from 0.
pub fn Season.field_on(self, index: Size) -> Seed {
  claim if index <= 5 {
    result == @first_field + index or result == @first_field + index - 9999
  }

  (@first_field - 1 + index) % layout.field_count + 1
}

pub fn Season.total(self) -> Int { @days.sum(outcome => outcome.score) }

// The next day, with the team at the gate.
pub fn Season.dawn(self) -> Day {
  claim result.team.is_fresh_from(@roster)

  Day.new(@field_on(@days.size), @roster)
}

pub fn Season.swap_with_lead(edit self, pair: PairIndex) {
  claim @roster.has_swapped(old @roster, pair)
  claim @days == old @days and @first_field == old @first_field

  @roster.swap_with_lead(pair)
}

// Whether this is another season with one more day. **The day counts once,** and the pairs keep
// what they remembered at its end.
pub spec fn Season.follows(self, before: Season, today: Day) -> Bool {
  @first_field == before.first_field
    and @days.size == before.days.size + 1
    and @days[..before.days.size] == before.days
    and @days[before.days.size].score == today.field.score
    and @roster.matches(today.team)
}

// The season once the next day has ended like this.
pub fn Season.after(self, today: Day) -> Season {
  require today.is_over() and not @is_finished()
  claim result.follows(self, today)
  claim result.total() == @total() + today.field.score

  outcome = Outcome {
    score: today.field.score,
    percent_plowed: today.field.percent_plowed(),
    unasked_turns: today.team.unasked_turns,
    lead: today.team.pairs[0].mind.memory.temper,
  }

  Season { first_field: @first_field, days: @days + [outcome], roster: Roster.of(today.team) }
}
