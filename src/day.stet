// One day's plowing: the player's calls, the team's pace and the sun.
import ./field { Field, Grain }
import ./geometry { Cell, Point, Side }
import ./layout { Seed }
import ./roster { Roster }
import ./team { PairIndex, Team, pair_count }

// The game's clock ticks in beats.
pub const beat = 50ms
pub const beats_in_day = 4200

claim beat * 20 == 1s and beat * beats_in_day == 210s

const beats_per_step = 3
const beats_per_shuffle = 10
const beats_per_snag = 8

// A warning lasts more than this, which is a second, so that there's time to call "on".
const beats_to_react = 20

// Where the plow lies at dawn, in the northwest corner.
const gate = Point { x: 88, y: 64 }

pub type Call = turn(Side) | on | whoa | trot

// What the team is doing, where `walking` is at either pace. The sun waits for the first call.
pub type Gait = at_gate | walking | snagged | standing | balked

pub type Day {
  pub readonly field: Field,
  pub readonly team: Team,
  pub readonly gait: Gait = :at_gate,
  pub readonly beats_left: Size = beats_in_day,
  // This stays true through any steps of a trot that have to be walked.
  pub readonly is_trotting: Bool = false,
  // A trot splits the three beats of a step between a long step and a short one.
  is_short_step_next: Bool = false,
  // How much longer the last step takes.
  beats_to_next_step: Size = 0,
  // How long it is since each pair's heads last swung.
  beats_since_swing: [Size; pair_count] = [0; pair_count],
}
  claim @team.fits_in(@field)
  // So a day can't end with a season that would be refused when it's opened.
  claim @team.remembers_only_the_field()
  // Every warning would last over a second if the rest of it were walked.
  claim every i in 0..pair_count {
    if @team.pairs[i].mind.urge is :warning(warning) {
      @beats_since_swing[i] + @beats_to_next_step + 3 * warning.steps_left > 20
    }
  }
  // A furrow stays a furrow, so it can't score again, and hedges and trees stay as they are.
  claim every method { @field.is_only_plowed_since(old @field) }
  // Nothing puts the sun back or makes it wait again, and nothing is plowed once it has set.
  claim every method { @beats_left <= old @beats_left }
  claim every method { old @gait is :at_gate or @gait is not :at_gate }
  claim every method { old @beats_left > 0 or @field == old @field }
  // Only a call starts a trot, and a team that has stopped isn't in one.
  claim every pub method except [call] { old @is_trotting or not @is_trotting }
  claim if @is_trotting { @gait is :walking | :snagged }
  // Only the clock moves the team. No call hurries the next step, or adds to a warning.
  claim every pub method except [tick] {
    @beats_to_next_step == old @beats_to_next_step
      and @is_short_step_next == old @is_short_step_next
  }
  claim every pub method except [tick] {
    every i in 0..pair_count {
      @team.pairs[i].pose == (old @team).pairs[i].pose
        and @team.pairs[i].tug == (old @team).pairs[i].tug
        and @has_warned_at_most(0, old self, i)
    }
  }

// **No ox is ever in a hedge or a tree.**
pub proof fn oxen_stand_on_open_ground(today: Day, pair: PairIndex) {
  claim if today.team.pairs[pair].oxen() returns oxen {
    today.field.at(oxen.0.cell()) is :sod | :furrow(_)
      and today.field.at(oxen.1.cell()) is :sod | :furrow(_)
  }
}

// A pair's heads have been swung for at least this many beats.
spec fn Day.beats_warned(self, pair: PairIndex) -> Int {
  if @team.pairs[pair].mind.head() is none { 0 } else { @beats_since_swing[pair] }
}

// This ties `beats_warned` to the clock. It grows no faster than beats pass, and only while the
// heads stay swung to one side.
spec fn Day.has_warned_at_most(self, beats: Int, since: Day, pair: PairIndex) -> Bool {
  @beats_warned(pair) == 0
    or (@team.pairs[pair].mind.head() == since.team.pairs[pair].mind.head()
      and @beats_warned(pair) <= since.beats_warned(pair) + beats)
}

// **Time to call on.** A pair may turn unasked only once it has warned of that for a full second.
spec fn Day.may_turn(self, pair: PairIndex, side: Side) -> Bool {
  @team.may_turn(pair, side) and @beats_warned(pair) >= 20
}

// Whether each unasked turn or tug that has just begun is one that its pair was allowed.
spec fn Day.has_turned_only_with_cause(self, before: Day) -> Bool {
  (@team.aim >= before.team.aim or before.may_turn(0, :left))
    and (@team.aim <= before.team.aim or before.may_turn(0, :right))
    and every i in 0..pair_count {
      if before.team.pairs[i].tug is none and @team.pairs[i].tug is some(tug) {
        before.may_turn(i, tug.side)
      }
    }
}

// Whether the team and the ground are as they were, and the last step is this much nearer its end.
spec fn Day.has_only_waited(self, beats: Int, before: Day) -> Bool {
  @team == before.team
    and @field == before.field
    and @gait == before.gait
    and @is_short_step_next == before.is_short_step_next
    and @beats_to_next_step == max(before.beats_to_next_step - beats, 0)
}

// **The pace.** Whether the step that has just begun takes as long as it should. A trot halves only
// a plain step straight ahead, and only swung heads can keep it from that.
spec fn Day.has_kept_pace(self, before: Day) -> Bool {
  (lead, lead_was) = (@team.pairs[0].pose, before.team.pairs[0].pose)
  is_snagged = not @field.is_open(@team.plow.cell())
  dragged = @team.pairs.count(pair => pair.mind.memory.is_surprised())
  at_a_walk = if lead.at == lead_was.at {
    10
  } else if is_snagged {
    8 + dragged
  } else {
    3 + dragged
  }

  is_walked = @beats_to_next_step == at_a_walk and @is_short_step_next == before.is_short_step_next
  if not @is_trotting or lead.heading != lead_was.heading or is_snagged or dragged > 0 {
    return is_walked
  }

  is_trotted = @beats_to_next_step == (if before.is_short_step_next { 1 } else { 2 })
    and @is_short_step_next != before.is_short_step_next

  is_trotted or (is_walked and any pair in @team.pairs { pair.mind.head() is not none })
}

// **A trot changes only the time.** What a step does to the team and the ground depends on those
// two alone, and not on the pace or the clock.
spec fn Day.is_one_step_from(self, oxen: Team, land: Field) -> Bool {
  var stepped = oxen, plowed = land
  if stepped.step(land) is :walked and stepped.plow != oxen.plow {
    cut(edit plowed, stepped.plow, stepped.plow.minus(oxen.plow))
  }

  @team == stepped and @field == plowed
}

pub fn Day.new(seed: Seed, roster: Roster = Roster.untrained()) -> Day {
  claim result.team.is_fresh_from(roster)
  claim result.beats_left == beats_in_day and result.gait is :at_gate and not result.is_trotting

  Day { field: layout.crooked_field(seed), team: Team.new(gate, roster) }
}

pub fn Day.is_over(self) -> Bool { @beats_left == 0 }

// Whether the sun has started, and hasn't set.
pub fn Day.is_under_way(self) -> Bool { @gait is not :at_gate and not @is_over() }

// Ends the day early.
pub fn Day.unyoke(edit self) { @beats_left = 0 }

// Every call but whoa also gets a standing team moving.
pub fn Day.call(edit self, call: Call) {
  claim match call {
    :turn(side) => @team.has_obeyed(old @team, side)
    :on => @team.aim == (old @team).aim and every pair in @team.pairs { pair.mind.head() is none }
    :whoa | :trot => @team == old @team
  }

  claim (@gait is :walking | :snagged) == (call is not :whoa)
  claim @is_trotting == (call is :trot or (call is :on and old @is_trotting))
  claim @field == old @field and @beats_left == old @beats_left

  if call is not :on { @is_trotting = call is :trot }
  match call {
    :turn(side) => @team.call_turn(side)
    :on => @team.call_on()
    :trot => {}
    :whoa => {
      if @gait is not :at_gate { @gait = :standing }
      return
    }
  }

  if @gait is not :snagged { @gait = :walking }
}

// Lets one beat pass.
pub fn Day.tick(edit self) {
  spec beats_passed = if (old self).is_under_way() { 1 } else { 0 }
  spec is_step_due =
    beats_passed > 0 and (old @gait) is :walking | :snagged and old @beats_to_next_step <= 1

  // **The sun.** It moves at every beat from the first call until sunset.
  claim @beats_left == old @beats_left - beats_passed

  // **The pace.** A team on the move tries a step as soon as the last has had its time. At any
  // other beat, it only waits.
  claim if is_step_due {
    @is_one_step_from(old @team, old @field)
  } else {
    @has_only_waited(beats_passed, old self)
  }

  claim @team.pairs[0].pose == (old @team).pairs[0].pose or @has_kept_pace(old self)

  // **The trot.** Of all that a beat can bring, only a balk ends it.
  claim @is_trotting == (old @is_trotting and @gait is not :balked)

  // **The warning.** It's timed by this clock, and comes before any unasked turn or tug.
  claim every i in 0..pair_count { @has_warned_at_most(1, old self, i) }
  claim @has_turned_only_with_cause(old self)

  if @is_over() or @gait is :at_gate { return }
  for i in 0..pair_count { @beats_since_swing[i] += 1 }
  if @beats_to_next_step > 0 { @beats_to_next_step -= 1 }
  if @beats_to_next_step == 0 and @gait is :walking | :snagged { @step() }
  @beats_left -= 1
}

fn Day.step(edit self) {
  require not @is_over()
  proved require @beats_to_next_step == 0

  // These add no rule to those of `tick`. They spare its proof from looking into the team's step.
  claim @is_one_step_from(old @team, old @field)
  claim @team.pairs[0].pose == (old @team).pairs[0].pose or @has_kept_pace(old self)
  claim @is_trotting == (old @is_trotting and @gait is not :balked)
  claim every i in 0..pair_count { @has_warned_at_most(0, old self, i) }
  claim if @team.aim != (old @team).aim {
    (old @team).may_turn(0, if @team.aim < (old @team).aim { :left } else { :right })
      and (old @beats_since_swing)[0] > 20
  }

  claim every i in 0..pair_count {
    if (old @team).pairs[i].tug is none and @team.pairs[i].tug is some(tug) {
      (old @team).may_turn(i, tug.side) and (old @beats_since_swing)[i] > 20
    }
  }

  (plow_was, heading_was) = (@team.plow, @team.pairs[0].pose.heading)
  match @team.step(@field) {
    :balked => (@gait, @is_trotting) = (:balked, false)
    :shuffled => @beats_to_next_step = beats_per_shuffle
    :walked => {
      // All that the clock needs to know of the step.
      prove @team.pairs[0].pose.at != (old @team).pairs[0].pose.at
      prove every i in 0..pair_count {
        @team.pairs[i].mind.has_counted_one_step((old @team).pairs[i].mind)
      }

      for i, pair in @team.pairs {
        if pair.mind.has_just_swung() { @beats_since_swing[i] = 0 }
      }

      if @team.plow != plow_was { cut(edit @field, @team.plow, @team.plow.minus(plow_was)) }
      is_snagged = not @field.is_open(@team.plow.cell())
      @gait = if is_snagged { :snagged } else { :walking }
      @beats_to_next_step = if is_snagged { beats_per_snag } else { beats_per_step }

      // This is how habits help. Each pair that has to be dragged round a turn slows the team.
      @beats_to_next_step += @team.pairs.count(pair => pair.mind.memory.is_surprised())

      // A snag, a pair that's dragged round or a turn of the lead pair's is never trotted.
      is_easy = @beats_to_next_step == beats_per_step and @team.pairs[0].pose.heading == heading_was
      if @is_trotting and is_easy { @hurry_step() }
    }
  }
}

// Trots the step that has just begun, unless that would leave a warning too short.
fn Day.hurry_step(edit self) {
  beats = if @is_short_step_next { 1 } else { 2 }
  for i, pair in @team.pairs {
    :warning(warning) = pair.mind.urge else continue
    rest_at_a_walk = warning.steps_left * beats_per_step
    if @beats_since_swing[i] + beats + rest_at_a_walk <= beats_to_react { return }
  }

  @beats_to_next_step = beats
  @is_short_step_next = not @is_short_step_next
}

// The plow turns a square of ground, which is four columns by two rows.
fn cut(edit land: Field, plow: Point, motion: Point) {
  claim land.is_only_plowed_since(old land)

  corner = plow.minus(Point { x: 24, y: 16 }).cell()
  for south in 0..2 {
    for east in 0..4 {
      land.plow(Cell { column: corner.column + east, row: corner.row + south }, grain(motion))
    }
  }
}

fn grain(motion: Point) -> Grain {
  (across, down) = (motion.x.abs(), motion.y.abs())
  if across > 2 * down { return :level }
  if down > 2 * across { return :upright }
  if motion.x.sign() == motion.y.sign() { :falling } else { :rising }
}
