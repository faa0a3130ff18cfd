// The team between one day and the next: the order of its pairs, and what each remembers.
import json { Json }
import ./memory { Memory }
import ./team { PairIndex, Team, pair_count }

// The lead pair comes first.
pub type Roster { pub readonly memories: [Memory; pair_count] }
  // Each pair is there once, and has no turn that's yet to count.
  claim every i in 0..pair_count {
    every j in 0..i { @memories[i].temper != @memories[j].temper }
  }
  claim every memory in @memories {
    memory.making is none and memory.held is none and memory.is_within_field()
  }

pub Roster is Json

pub fn Roster.untrained() -> Roster {
  claim every i in 0..pair_count {
    Int(result.memories[i].temper) == i and result.memories[i].turns.is_empty()
  }

  Roster { memories: [Memory(:quick), Memory(:lark), Memory(:duke), Memory(:stone)] }
}

// Whether this has the team's pairs in the team's order, each with exactly the turns it remembers.
pub spec fn Roster.matches(self, oxen: Team) -> Bool {
  every i in 0..pair_count {
    @memories[i].temper == oxen.pairs[i].mind.memory.temper
      and @memories[i].turns == oxen.pairs[i].mind.memory.turns
  }
}

// What a team keeps overnight.
pub fn Roster.of(oxen: Team) -> Roster {
  proved require oxen.remembers_only_the_field()
  claim result.matches(oxen)

  kept = oxen.pairs.map(pair => pair.mind.memory.kept_overnight())
  Roster { memories: [kept[0], kept[1], kept[2], kept[3]] }
}

// Whether a pair has changed places with the lead pair, and nothing else has changed.
pub spec fn Roster.has_swapped(self, before: Roster, pair: PairIndex) -> Bool {
  every i in 0..pair_count {
    @memories[i] == before.memories[if i == 0 { pair } else if i == pair { 0 } else { i }]
  }
}

pub fn Roster.swap_with_lead(edit self, pair: PairIndex) {
  claim @has_swapped(old self, pair)

  @memories.swap(0, pair)
}
