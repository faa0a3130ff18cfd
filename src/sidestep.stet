// **No pair remembers a sidestep,** since dodging a tree is no reason to turn there again. A
// sidestep is a quarter turn, at most three straight steps and a quarter turn back.
//
// 1. A quarter turn doesn't count when it ends. The pair *holds* it, in case a turn back follows.
// 2. It counts at the first step that makes it too late for that. That's a fourth straight step, a
//    turn the same way, or a turn back that goes past a quarter or stops short of one.
// 3. If the turn back does come, the first half is dropped. The second is held in its place and
//    never counts, so a third quick quarter turn makes a sidestep too.
// 4. The pairs behind walk the lead pair's track, which leaves out its shuffles, so they can't
//    always tell a sidestep by their own steps. So `Team.step` marks the track where the lead pair
//    `has_sidestepped`, and `Pair.follow` calls `drop_uncounted_quarters` at each step to or from a
//    mark.
// 5. A turn that's held may count during a warning, and push out the oldest turn. So a pair warns
//    only of a habit that it will still have `once_held_turn_counts`.
part of memory

// The most straight steps that a sidestep has between its two quarter turns.
const sidestep_gap = 3

// A quarter turn that's held. If it was a turn back itself, it `is_sidestep` whatever follows.
pub data Quarter { turn: Turn, straight_steps: Size, is_sidestep: Bool }

// A quarter turn that has just ended, which replaces any that was held.
fn Quarter.new(turn: Turn, held: Quarter?) -> Quarter {
  Quarter { turn, straight_steps: 0, is_sidestep: held is not none }
}

// Holds a quarter turn for one more step, unless that step has made it too late for a sidestep.
fn Memory.hold_or_count(edit self, quarter: Quarter, heading: Heading) {
  proved require quarter.turn.sweep == quarter_turn

  is_square = geometry.compass(heading) is not none
  if @making is some(back) and back.side != quarter.turn.side and back.sweep <= quarter_turn {
    @held = quarter
  } else if @making is none and is_square and quarter.straight_steps < sidestep_gap {
    @held = Quarter { ..quarter, straight_steps: quarter.straight_steps + 1 }
  } else if not quarter.is_sidestep {
    @remember(quarter.turn)
  }
}

// Points 1 to 3, for claims. `ended` is any turn of a quarter or less that the step has ended.
spec fn Memory.has_held_or_counted(self, before: Memory, ended: Turn?, from: Pose) -> Bool {
  latest = if ended is some(turn) and turn.sweep == 3 {
    some(Quarter { turn, straight_steps: 0, is_sidestep: before.held is not none })
  } else {
    before.held
  }

  quarter = latest else return @turns == before.turns and @held is none
  is_too_late = if @making is some(turn) {
    turn.side == quarter.turn.side or turn.sweep > 3
  } else {
    quarter.straight_steps >= 3 or geometry.compass(from.heading) is none
  }

  if is_too_late {
    @held is none
      and if quarter.is_sidestep {
        @turns == before.turns
      } else {
        @has_added(before, quarter.turn)
      }
  } else {
    @turns == before.turns
      and @held is some(now)
      and now == Quarter { ..quarter, straight_steps: now.straight_steps }
      and now.straight_steps == quarter.straight_steps + if @making is none { 1 } else { 0 }
  }
}

// Whether a step with this bend shows that the pair has just made a sidestep.
pub fn Memory.has_sidestepped(self, bend: Int) -> Bool {
  claim result == (@held is not none and @making?.sweep == 3 and @has_turn_ended(bend))

  @held is not none
    and @making is some(back)
    and back.sweep == quarter_turn
    and geometry.side_of(bend) != some(back.side)
}

// Drops the turn that's held, and one in the making that has come to just a quarter.
pub fn Memory.drop_uncounted_quarters(edit self) {
  claim @has_dropped_quarters(old self)

  @held = none
  if @making?.sweep == quarter_turn { @making = none }
}

pub spec fn Memory.has_dropped_quarters(self, before: Memory) -> Bool {
  @temper == before.temper
    and @turns == before.turns
    and @held is none
    and @making == if before.making?.sweep == 3 { none } else { before.making }
}

// The memory as it will be if the pair keeps straight on until a held turn counts.
pub fn Memory.once_held_turn_counts(self) -> Memory {
  var later = Memory { temper: @temper, turns: @turns, held: none }
  if @held is some(quarter) and not quarter.is_sidestep { later.remember(quarter.turn) }
  later
}
