// What a pair of oxen remembers of its turns, and the habits that it draws from them.
part sidestep

import json { Json }
import ./field
import ./geometry { Compass, Heading, Point, Pose, Side, about_turn, pace, quarter_turn }

// A pair remembers its last `span` turns, and takes up a habit when `needs` of them agree. Each
// is named for its left ox. The later ones are slower to learn, and slower to forget.
pub table Temper | span: Size | needs: Size {
  quick          | 8          | 2
  lark           | 10         | 3
  duke           | 12         | 3
  stone          | 16         | 4
}

// The claims about recent turns take their limits from that table, so it's held to the rules here.
claim every temper: Temper {
  temper.span == [8, 10, 12, 16][Int(temper)] and temper.needs == [2, 3, 3, 4][Int(temper)]
}

// `place` is where the turn began, and `sweep` is how far it went, in twelfths of a circle.
pub data Turn { place: Point, facing: Compass, side: Side, sweep: Int }

pub fn Turn.is_about(self) -> Bool { @sweep >= about_turn }

const tolerance = 4 * pace

// Oxen judge a place by how far along the furrow it is, so turns in different furrows can agree.
pub fn Turn.agrees_with(self, other: Turn) -> Bool {
  // The claims about evidence rest on this function, so it has a claim of its own.
  spec gap = if @facing is :east | :west {
    @place.x - other.place.x
  } else {
    @place.y - other.place.y
  }

  claim result == (@side == other.side and @facing == other.facing and -64 <= gap <= 64)

  @facing == other.facing
    and @side == other.side
    and -tolerance <= @facing.distance(@place, other.place) <= tolerance
}

pub type Memory {
  pub readonly temper: Temper,
  // The pair's last turns, with the oldest first. One that it has been made to forget leaves a gap,
  // so that the turns before it still grow old.
  pub readonly turns: List<Turn?>,
  // The turn that the pair is in the middle of.
  pub readonly making: Turn? = none,
  // A quarter turn that's kept out of `turns` for now. sidestep.stet says why, and for how long.
  pub readonly held: Quarter? = none,
}
  claim @turns.size <= @temper.span
  // A swerve of less than a quarter isn't remembered.
  claim every remembered in @turns {
    if remembered is some(turn) { turn.sweep >= 3 }
  }
  claim if @held is some(quarter) { quarter.turn.sweep == 3 }
  // The only turn that's made meanwhile is one back, which hasn't gone past a quarter.
  claim if @held is some(quarter) and @making is some(back) {
    back.side != quarter.turn.side and back.sweep <= 3
  }

pub Memory is Json

pub fn Memory.new(temper: Temper) -> Memory { Memory { temper, turns: [] } }

// Whether each turn that the pair remembers, holds or is making began within the edges of a field.
pub fn Memory.is_within_field(self) -> Bool {
  @turns.all(turn => is_within_field(turn))
    and is_within_field(@making)
    and is_within_field(@held?.turn)
}

fn is_within_field(remembered: Turn?) -> Bool {
  turn = remembered else return true
  field.has_point(turn.place)
}

// A night loses any turn that hadn't come to count.
pub fn Memory.kept_overnight(self) -> Memory {
  Memory { temper: @temper, turns: @turns, held: none }
}

fn Turn.is_backed_by(self, remembered: Turn?) -> Bool {
  remembered is some(other) and @agrees_with(other)
}

// The remembered turns that agree with this one.
pub fn Memory.evidence(self, turn: Turn) -> Size {
  claim result == @turns.count(other => other is some(made) and turn.agrees_with(made))

  @turns.count(other => turn.is_backed_by(other))
}

// Whether enough turns agree with this one to make a habit of it.
fn Memory.is_practiced(self, turn: Turn) -> Bool { @evidence(turn) >= @temper.needs }

// A habit is a practiced turn that no later practiced one agrees with. The oldest comes first.
pub fn Memory.habits(self) -> List<Turn> {
  claim every habit in result { @evidence(habit) >= @temper.needs >= 2 }

  // **No habit is lost without cause.** Where enough turns agree, the pair has a habit to that side
  // from that direction. A later turn can move it, but can't do away with it.
  claim every remembered in @turns {
    if remembered is some(turn) and @evidence(turn) >= @temper.needs {
      result.any(habit => habit.side == turn.side and habit.facing == turn.facing)
    }
  }

  var habits = List<Turn>()
  for i, remembered in @turns {
    // Each practiced turn so far has its habit, or leaves that to one that's still to come.
    invariant every j in 0..i {
      if @turns[j] is some(turn) and @is_practiced(turn) {
        habits.any(habit => habit.side == turn.side and habit.facing == turn.facing)
          or @turns[i..].any(later => {
            later is some(other)
              and @is_practiced(other)
              and other.side == turn.side
              and other.facing == turn.facing
          })
      }
    }

    turn = remembered else continue
    is_replaced = @turns[i + 1..].any(later => {
      later is some(other) and turn.agrees_with(other) and @is_practiced(other)
    })

    if @is_practiced(turn) and not is_replaced { habits.push(turn) }
  }

  habits
}

// Whether the pair is in a turn that none of its habits prepared it for.
pub fn Memory.is_surprised(self) -> Bool {
  @making is some(turn) and not @habits().any(habit => habit.agrees_with(turn))
}

// Whether a step with this bend ends a turn that the pair is making.
spec fn Memory.has_turn_ended(self, bend: Int) -> Bool {
  @making is some(turn) and bend * turn.side.sign <= 0
}

// **One turn, one memory.** This is all that a step does to a memory. A turn is added once, at the
// step that makes it count, and each turn before it then moves one place nearer to being forgotten.
pub spec fn Memory.is_one_step_after(self, before: Memory, from: Pose, to: Heading) -> Bool {
  opaque
  bend = to - from.heading
  if @temper != before.temper or not @follows_bend(before, from, bend) { return false }

  // More than a quarter counts as soon as it ends.
  ended = if before.has_turn_ended(bend) { before.making } else { none }
  if ended is some(turn) and turn.sweep > 3 { return @has_added(before, turn) and @held is none }

  @has_held_or_counted(before, ended, from)
}

spec fn Memory.has_added(self, before: Memory, turn: Turn) -> Bool {
  @turns == before.turns.last_items(@temper.span - 1) + [some(turn)]
}

// A turn begins where a pair that faces square bends, and goes on while it bends the same way.
spec fn Memory.follows_bend(self, before: Memory, from: Pose, bend: Int) -> Bool {
  turn = @making
    else return (before.making is none or before.has_turn_ended(bend))
      and (bend == 0 or geometry.compass(from.heading) is none)

  if before.making is some(begun) and not before.has_turn_ended(bend) {
    turn == Turn { ..begun, sweep: turn.sweep } and turn.sweep == begun.sweep + bend.abs()
  } else {
    turn.place == from.at
      and geometry.compass(from.heading) == some(turn.facing)
      and 0 < turn.sweep
      and turn.sweep == bend * turn.side.sign
  }
}

// **No turn is imagined.** This follows from `is_one_step_after`, and would show up a slip there.
pub proof fn imagines_no_turn(now: Memory, before: Memory, from: Pose, to: Heading) {
  require now.is_one_step_after(before, from, to)

  // A pair remembers only a turn that it was making, and begins one only where its heading changes.
  claim every turn in now.turns {
    before.turns.has(turn)
      or before.making == turn
      or (before.held is some(quarter) and turn == some(quarter.turn))
  }

  claim if now.making is some(turn) {
    (to - from.heading) * turn.side.sign > 0
      and (turn.place == from.at or (before.making is some(begun) and turn.place == begun.place))
  }

  // No step adds more than one piece of evidence. It adds none unless it ends a turn, or lets go of
  // one that was held.
  claim every remembered in now.turns {
    if remembered is some(turn) {
      may_add =
        before.has_turn_ended(to - from.heading) or (before.held is not none and now.held is none)
      now.evidence(turn) <= before.evidence(turn) + if may_add { 1 } else { 0 }
    }
  }
}

// A step on the field leaves no memory of anywhere else.
pub proof fn stays_within_field(now: Memory, before: Memory, from: Pose, to: Heading) {
  claim if now.is_one_step_after(before, from, to)
      and before.is_within_field()
      and field.has_point(from.at) {
    now.is_within_field()
  }
}

// Whether nothing has changed, except that some turns may have been forgotten.
pub spec fn Memory.has_only_forgotten(self, before: Memory) -> Bool {
  @temper == before.temper
    and @making == before.making
    and @held == before.held
    and @turns.size == before.turns.size
    and every i in 0..@turns.size { @turns[i] is none or @turns[i] == before.turns[i] }
}

// Follows one step of the pair's own. A turn is remembered once it has ended and can't be part of a
// sidestep.
pub fn Memory.observe(edit self, from: Pose, to: Heading) {
  claim @is_one_step_after(old self, from, to)

  bend = to - from.heading
  var quarter = @held.take()
  if edit @making is some(turn) and geometry.side_of(bend) == some(turn.side) {
    turn.sweep += bend.abs()
  } else {
    if @making.take() is some(ended) {
      if ended.sweep > quarter_turn { @remember(ended) }
      if ended.sweep == quarter_turn { quarter = Quarter(ended, quarter) }
    }

    if geometry.side_of(bend) is some(side) and geometry.compass(from.heading) is some(facing) {
      @making = Turn { place: from.at, facing, side, sweep: bend.abs() }
    }
  }

  if quarter is some(last) { @hold_or_count(last, from.heading) }
}

fn Memory.remember(edit self, turn: Turn) {
  proved require turn.sweep >= quarter_turn

  if @turns.size >= @temper.span { _ = @turns.remove(0) }
  @turns.push(turn)
}

// Weakens a habit, by forgetting the oldest turn that it rests on.
pub fn Memory.doubt(edit self, habit: Turn) {
  claim @has_only_forgotten(old self)

  if @turns.find_where(turn => habit.is_backed_by(turn)) is some(oldest) { @turns[oldest] = none }
}
