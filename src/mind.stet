// When a pair of oxen acts on a habit, and how it warns of that first.
import ./geometry { Pose, Side, pace }
import ./memory { Memory, Turn }

// A pair swings its head this many steps before a habit's place. If it comes on the place with less
// room than the least, it lets it go by.
const usual_warning = 9
const least_warning = 6

// `steps_shown` counts the steps that have been walked with the head swung.
pub data Warning { habit: Turn, steps_shown: Size, steps_left: Size }

// A pair that was told to keep on is `heeding` for some steps, until the place is behind it.
pub type Urge = calm | warning(Warning) | heeding(Size)

pub type Mind { pub readonly memory: Memory, pub readonly urge: Urge = :calm }
  claim if @urge is :warning(warning) {
    @memory.evidence(warning.habit) >= @memory.temper.needs
      and @memory.once_held_turn_counts().evidence(warning.habit) >= @memory.temper.needs
      and @memory.making is none
      and least_warning <= warning.steps_shown + warning.steps_left <= usual_warning
  }
  claim every method except [observe, drop_uncounted_quarters] {
    @memory.has_only_forgotten(old @memory)
  }

pub fn Mind.new(take memory: Memory) -> Mind { Mind { memory } }

// The side that the pair's heads are swung to.
pub fn Mind.head(self) -> Side? {
  if @urge is :warning(warning) { warning.habit.side } else { none }
}

// Whether the pair's heads swung at its last step.
pub fn Mind.has_just_swung(self) -> Bool { @urge is :warning(warning) and warning.steps_shown == 0 }

// **Evidence and warning.** This is what has to be true before a pair turns unasked. Its heads have
// been swung that way for six steps, and it remembers enough turns that way near one place.
pub spec fn Mind.may_turn(self, side: Side) -> Bool {
  @head() == some(side)
    and @urge is :warning(warning)
    and warning.steps_shown >= 6
    and warning.steps_left == 0
    and @memory.evidence(warning.habit) >= @memory.temper.needs >= 2
}

// Whether a pair that warns is facing its habit's place, with as many steps to go as it thinks.
// Once the warning has run out, it may be `steps_late` past that place.
pub spec fn Mind.is_on_course(self, pose: Pose, steps_late: Int) -> Bool {
  :warning(warning) = @urge else return true
  to_go = warning.habit.facing.exact_distance(pose.at, warning.habit.place)
  least = if warning.steps_left == 0 { -steps_late } else { warning.steps_left }
  geometry.compass(pose.heading) == some(warning.habit.facing)
    and least * pace <= to_go < (warning.steps_left + 1) * pace
}

// Returns the habit that the pair acts on now, if its warning has run out.
pub fn Mind.act(edit self) -> Turn? {
  claim if result is some(habit) { (old self).may_turn(habit.side) }

  :warning(warning) = @urge else return none
  if warning.steps_left > 0 { return none }
  habit = warning.habit
  @urge = :calm
  habit
}

// A warning is counted from its start, a step at a time, and never changes its side.
pub spec fn Mind.has_counted_one_step(self, before: Mind) -> Bool {
  :warning(now) = @urge else return true
  now.steps_shown == 0
    or (before.urge is :warning(was)
      and now.habit == was.habit
      and now.steps_shown <= was.steps_shown + 1
      and now.steps_left >= was.steps_left - 1)
}

// Follows one step of the pair's own.
pub fn Mind.observe(edit self, from: Pose, to: Pose) {
  claim @memory.is_one_step_after(old @memory, from, to.heading)
  claim @has_counted_one_step(old self)

  // The count keeps pace with the walk. A pair is late only if it walks on after its warning ran
  // out.
  spec had_run_out = (old @urge) is :warning(was) and was.steps_left == 0
  claim if from.leads_to(to.at) and (old self).is_on_course(from, 0) {
    @is_on_course(to, 1) and (had_run_out or @is_on_course(to, 0))
  }

  @memory.observe(from, to.heading)
  if @urge is :warning(warning) and to.heading == from.heading {
    if warning.steps_left > 0 {
      @urge = :warning(Warning {
        ..warning,
        steps_shown: warning.steps_shown + 1,
        steps_left: warning.steps_left - 1,
      })
    }

    return
  }

  @urge = if to.heading != from.heading {
    :calm
  } else if @urge is :heeding(steps) and steps > 0 {
    :heeding(steps - 1)
  } else {
    look_ahead(@memory, to)
  }
}

// For a pair that comes to the end of a sidestep of the lead pair's. See sidestep.stet.
pub fn Mind.drop_uncounted_quarters(edit self) {
  claim @memory.has_dropped_quarters(old @memory) and @urge == old @urge

  @memory.drop_uncounted_quarters()
}

// A pair warns only of a habit that it has now, and will still have once any held turn counts.
fn look_ahead(memory: Memory, pose: Pose) -> Urge {
  claim if result is :warning(warning) {
    memory.evidence(warning.habit) >= memory.temper.needs
      and memory.once_held_turn_counts().evidence(warning.habit) >= memory.temper.needs
      and warning.steps_shown == 0
      and least_warning <= warning.steps_left <= usual_warning
  }

  for habit in memory.once_held_turn_counts().habits() {
    steps_left = habit.facing.distance(pose.at, habit.place).floor_div(pace)
    if geometry.compass(pose.heading) == some(habit.facing)
        and least_warning <= steps_left <= usual_warning
        and memory.evidence(habit) >= memory.temper.needs {
      return :warning(Warning { habit, steps_shown: 0, steps_left })
    }
  }

  :calm
}

// A pair that's told "on" gives up the turn that it was warning of, and trusts that habit less.
pub fn Mind.hear_on(edit self) {
  claim @head() is none

  :warning(warning) = @urge else return
  habit = warning.habit
  @urge = :heeding(warning.steps_left)
  @memory.doubt(habit)
}
