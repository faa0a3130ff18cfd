// Four pairs of oxen on one chain, and the plow behind them.
//
// The lead pair picks the way and the others walk in its track. The plow is only dragged, so it
// cuts every corner.
import ./field { Field }
import ./geometry {
  Cell, Heading, Point, Pose, Side, about_turn, cell_height, cell_width, pace, quarter_turn,
}
import ./memory
import ./mind { Mind }
import ./roster { Roster }

pub const pair_count = 4

pub type PairIndex = Int where 0 <= it < pair_count

// The number of steps from one pair to the next.
const spacing = 3
const track_size = 10

// Five columns, or two and a half rows.
const chain_length = 80
const plow_chain_length = 64

// A pair behind the lead can't turn the team. When it turns unasked, it shoulders out of line until
// the chain hauls it back. At each stage it's some steps to the side, and turned out or in.
const tug_stages: [(Int, Int); 7] = [(1, 1), (2, 1), (2, 0), (2, 0), (2, 0), (2, -1), (1, -1)]

pub data Tug { side: Side, stage: Size }

pub data Pair { pose: Pose, mind: Mind, tug: Tug? = none }

// Where the left ox and the right ox stand.
pub fn Pair.oxen(self) -> (Point, Point) {
  // **The yoke holds.** The two oxen are in different cells, with only the yoke between them.
  claim result.0.cell() != result.1.cell()
  claim (result.0.cell().column - result.1.cell().column).abs() <= 2
  claim (result.0.cell().row - result.1.cell().row).abs() <= 1
  claim result.0.is_within(pace, @pose.at) and result.1.is_within(pace, @pose.at)

  half_yoke = geometry.sideways(@pose.heading, :right)
  (@pose.at.minus(half_yoke), @pose.at.plus(half_yoke))
}

// A pair can't act on a warning while it's still tugging, which may make it one step late.
spec fn Pair.is_on_course(self, on_track: Pose) -> Bool {
  opaque
  tug = @tug else return @mind.is_on_course(on_track, 1)
  @mind.is_on_course(on_track, 0)
    and tug.stage < tug_stages.size
    and if @mind.urge is :warning(warning) {
      tug.stage + warning.steps_left >= tug_stages.size - 1
    } else {
      true
    }
}

// A place on the lead pair's track. sidestep.stet says why the end of a sidestep is marked.
data Footprint { pose: Pose, ends_sidestep: Bool = false }

pub type Team {
  // The lead pair comes first.
  pub readonly pairs: [Pair; pair_count],
  pub readonly plow: Point,
  // Where the lead pair is, and then where it was before each of its last steps.
  track: [Footprint; track_size],
  // The heading that the lead pair is turning to, or is on.
  pub readonly aim: Heading,
  // The heading that it had when it last had no turn to make.
  last_straight: Heading,
  pub readonly is_turning_unasked: Bool = false,
  pub readonly unasked_turns: Size = 0,
}
  // **The chain holds.** Each pair is within five columns and two and a half rows of the one ahead.
  claim every i in 1..pair_count { @pairs[i].pose.at.is_within(80, @pairs[i - 1].pose.at) }
  // **The plow follows.** It's within four columns and two rows of the last pair.
  claim @plow.is_within(64, @pairs[pair_count - 1].pose.at)
  // A pair faces along the lead pair's track, unless it's tugging.
  claim every i in 0..pair_count {
    @pairs[i].pose.heading == @track[i * spacing].pose.heading
      or (i > 0 and @pairs[i].tug is not none)
  }
  claim @pairs[0].pose == @track[0].pose and @pairs[0].tug is none
  // The track is made of steps, and one that sets off along a row or a column goes a full pace.
  claim every i in 1..track_size { @track[i].pose.leads_to(@track[i - 1].pose.at) }
  // The team aims along a row or a column, and never more than an about-turn round.
  claim @aim.floor_mod(quarter_turn) == 0 and @last_straight.floor_mod(quarter_turn) == 0
  claim (@aim - @last_straight).abs() <= about_turn
  claim (@track[0].pose.heading - @last_straight).abs() < about_turn
  claim @pairs[0].mind.head() is none or @track[0].pose.heading == @last_straight
  // **A turn that's over doesn't count.** A team that faces its aim takes two calls either way.
  claim @aim != @track[0].pose.heading or @last_straight == @aim
  // Each pair has its own temper, and keeps its place in the team all day.
  claim every i in 0..pair_count {
    every j in 0..i { @pairs[i].mind.memory.temper != @pairs[j].mind.memory.temper }
  }
  claim every pub method {
    every i in 0..pair_count {
      @pairs[i].mind.memory.temper == (old @pairs)[i].mind.memory.temper
    }
  }
  // Each pair counts down to the place that it warns of.
  claim every i in 0..pair_count { @pairs[i].is_on_course(@track[i * spacing].pose) }
  // Once a call has changed the aim, the turn is the player's.
  claim every pub method except [step] { @aim == old @aim or not @is_turning_unasked }
  // Only a step teaches a pair anything.
  claim every pub method except [step] {
    @track == old @track and every i in 0..pair_count {
      @pairs[i].mind.memory.has_only_forgotten((old @pairs)[i].mind.memory)
    }
  }

// **Only where it has turned before.** A pair may turn unasked when it has warned of a habit, and
// the track has brought it within a step of that habit's place, facing the same way.
pub spec fn Pair.may_turn(self, on_track: Pose, side: Side) -> Bool {
  @mind.may_turn(side)
    and @mind.urge is :warning(warning)
    and geometry.compass(on_track.heading) == some(warning.habit.facing)
    and warning.habit.facing.exact_distance(on_track.at, warning.habit.place).abs() <= 16
}

pub spec fn Team.may_turn(self, pair: PairIndex, side: Side) -> Bool {
  @pairs[pair].may_turn(@track[pair * spacing].pose, side)
}

// Whether every pair and all of its track are due east of the plow, by four to thirteen columns.
pub spec fn Team.is_lined_up_from(self, plow: Point) -> Bool {
  (every i in 0..pair_count { @pairs[i].pose == @track[i * spacing].pose })
    and every i in 0..track_size {
      @track[i].pose.at.y == plow.y and 64 <= @track[i].pose.at.x - plow.x <= 208
    }
}

// Whether the team has just what's on a roster: no other turn, and no warning, tug or call.
pub spec fn Team.is_fresh_from(self, roster: Roster) -> Bool {
  @aim == @pairs[0].pose.heading and @unasked_turns == 0 and every i in 0..pair_count {
    @pairs[i].mind.memory == roster.memories[i]
      and @pairs[i].mind.urge is :calm
      and @pairs[i].tug is none
  }
}

// A team that stands in a line, facing east.
pub fn Team.new(plow: Point, roster: Roster = Roster.untrained()) -> Team {
  claim result.is_lined_up_from(plow)
  claim result.is_fresh_from(roster)

  var track = [Footprint { pose: Pose { at: plow, heading: 0 } }; track_size]
  for i in 0..track_size {
    track[i].pose.at.x += plow_chain_length + (track_size - 1 - i) * pace
  }

  pairs = [
    Pair { pose: track[0].pose, mind: Mind(roster.memories[0]) },
    Pair { pose: track[spacing].pose, mind: Mind(roster.memories[1]) },
    Pair { pose: track[2 * spacing].pose, mind: Mind(roster.memories[2]) },
    Pair { pose: track[3 * spacing].pose, mind: Mind(roster.memories[3]) },
  ]

  Team { pairs, plow, track, aim: 0, last_straight: 0 }
}

// **A call is obeyed.** It moves the aim a quarter turn to its side. The one exception is a team
// that's still in the middle of an about-turn to that side, which carries on with it.
pub spec fn Team.has_obeyed(self, before: Team, side: Side) -> Bool {
  @pairs == before.pairs
    and if before.aim - before.last_straight == side.sign * 6 {
      @aim == before.aim and (@aim - @pairs[0].pose.heading) * side.sign > 0
    } else {
      @aim == before.aim + side.sign * 3
    }
}

// Asks for a quarter turn. Calls add up, but never to more than an about-turn, so that the team
// doesn't go on circling after a key that was held down is let go.
pub fn Team.call_turn(edit self, side: Side) {
  claim @has_obeyed(old self, side)

  aim = @aim + side.sign * quarter_turn
  if (aim - @last_straight).abs() > about_turn { return }

  @aim = aim
  @is_turning_unasked = false
  if aim == @track[0].pose.heading { @last_straight = aim }
}

// Tells every pair whose heads are swung to keep straight on.
pub fn Team.call_on(edit self) {
  claim every pair in @pairs { pair.mind.head() is none }
  claim @aim == old @aim

  for i in 0..pair_count { @pairs[i].mind.hear_on() }
}

// Whether all the ground within a pace of a point is open.
pub spec fn is_open_around(land: Field, at: Point) -> Bool {
  land.is_open_between(
    (at.x - pace).floor_div(cell_width),
    (at.x + pace).floor_div(cell_width),
    (at.y - pace).floor_div(cell_height),
    (at.y + pace).floor_div(cell_height),
  )
}

// Whether each pair has room where it stands, and on the track that it has yet to follow.
pub spec fn Team.fits_in(self, land: Field) -> Bool {
  (every i in 0..pair_count { is_open_around(land, @pairs[i].pose.at) })
    and every i in 0..track_size { is_open_around(land, @track[i].pose.at) }
}

pub spec fn Team.remembers_only_the_field(self) -> Bool {
  every i in 0..pair_count { @pairs[i].mind.memory.is_within_field() }
}

// Whether a pair can stand here, whichever way it faces.
fn has_room(land: Field, at: Point) -> Bool {
  claim result == is_open_around(land, at)

  corner = at.minus(Point { x: pace, y: pace }).cell()
  [0, 1, 2].all(east => [0, 1].all(south => {
    land.is_open(Cell { column: corner.column + east, row: corner.row + south })
  }))
}

// Where there's no room to step, the lead pair shuffles round on the spot if it's turning, and
// otherwise balks.
pub type Progress = walked | shuffled | balked

// All that one step along the track may do to a pair. It learns from that step once, and counts it
// once toward a warning. It starts a tug only with cause, and a tug keeps its side and runs out.
spec fn Pair.has_walked(self, before: Pair, from: Footprint, to: Footprint) -> Bool {
  opaque
  var kept = before.mind.memory
  if from.ends_sidestep or to.ends_sidestep { kept.drop_uncounted_quarters() }
  is_tug_allowed = match (before.tug, @tug) {
    (_, none) => true
    (none, some(tug)) => before.may_turn(from.pose, tug.side)
    (some(was), some(tug)) => tug.side == was.side and tug.stage == was.stage + 1
  }

  to.pose.at.is_a_step_from(from.pose.at)
    and @mind.memory.is_one_step_after(kept, from.pose, to.pose.heading)
    and @mind.has_counted_one_step(before.mind)
    and is_tug_allowed
}

// The footprint that a pair's next step is from. The marks on the track aren't for the lead pair.
spec fn Team.footprint_of(self, pair: PairIndex) -> Footprint {
  if pair == 0 { Footprint { pose: @pairs[0].pose } } else { @track[pair * spacing] }
}

// **A step of warning is a step walked.** Unless the team moves on, no warning grows and no tug
// starts.
spec fn Team.has_moved_pairs(self, before: Team, progress: Progress) -> Bool {
  (lead, lead_was) = (@pairs[0], before.pairs[0])
  match progress {
    :walked => every i in 0..pair_count {
      @pairs[i].has_walked(before.pairs[i], before.footprint_of(i), @track[i * spacing])
    }
    :shuffled => lead.pose.at == lead_was.pose.at
      and lead.mind.head() is none
      and lead.mind.memory.is_one_step_after(lead_was.mind.memory, lead_was.pose, lead.pose.heading)
      and every i in 1..pair_count { @pairs[i] == before.pairs[i] }
    :balked => @pairs == before.pairs
  }
}

// Whether none of the track between a pair and the lead runs to this side of the pair's own
// heading.
spec fn Team.has_kept_from(self, side: Side, pair: PairIndex) -> Bool {
  every i in 0..pair * spacing {
    (@track[i].pose.heading - @track[pair * spacing].pose.heading) * side.sign <= 0
  }
}

// **A habit that's right does no harm.** No pair tugs for a turn that those ahead of it have made.
spec fn Team.has_no_needless_tug(self, before: Team) -> Bool {
  every i in 1..pair_count {
    if before.pairs[i].tug is none and @pairs[i].tug is some(tug) {
      before.has_kept_from(tug.side, i)
    }
  }
}

// The track is the way that the lead pair really went, so the others learn only real turns. The end
// of each sidestep is marked where it happened, and nothing else is.
spec fn Team.has_kept_track(self, before: Team, progress: Progress) -> Bool {
  if progress is :balked { return @track == before.track }

  lead = before.track[0]
  ends_sidestep = lead.ends_sidestep
    or before.pairs[0].mind.memory.has_sidestepped((@aim - lead.pose.heading).sign())

  if progress is :shuffled {
    @track[0].ends_sidestep == ends_sidestep
      and every i in 1..track_size { @track[i] == before.track[i] }
  } else {
    not @track[0].ends_sidestep
      and @track[1] == Footprint { ..lead, ends_sidestep }
      and every i in 2..track_size { @track[i] == before.track[i - 1] }
  }
}

pub fn Team.step(edit self, land: Field) -> Progress {
  spec lead_was = (old @pairs)[0].pose

  // **No turn without cause.** Apart from a call, only a lead pair that may turn unasked changes
  // the team's aim. The lead pair only ever turns toward that aim, and no hedge stops it turning.
  claim if geometry.side_of(@aim - old @aim) is some(side) { (old self).may_turn(0, side) }
  claim @track[0].pose.heading == lead_was.heading + (@aim - lead_was.heading).sign()

  // The team walks whenever there's room, and never where there isn't.
  claim (result is :walked) == is_open_around(
    land,
    lead_was.at.plus(geometry.stride(lead_was.heading, @track[0].pose.heading)),
  )
  claim if (old self).fits_in(land) { @fits_in(land) }

  claim @has_moved_pairs(old self, result)
  claim @has_no_needless_tug(old self)
  claim @has_kept_track(old self, result)
  claim if (old self).fits_in(land) and (old self).remembers_only_the_field() {
    @remembers_only_the_field()
  } by {
    step_stays_within_field(self, old self, result, land)
  }

  lead = @track[0].pose
  if @aim == lead.heading { @let_lead_choose() }

  heading = lead.heading + (@aim - lead.heading).sign()
  next = Pose { at: lead.at.plus(geometry.stride(lead.heading, heading)), heading }
  is_clear = has_room(land, next.at)
  if not is_clear and heading == lead.heading { return :balked }

  if heading == @aim { @last_straight = heading }
  if @pairs[0].mind.memory.has_sidestepped(heading - lead.heading) {
    @track[0].ends_sidestep = true
  }

  if not is_clear {
    @track[0].pose.heading = heading
    @pairs[0].pose.heading = heading
    @pairs[0].mind.observe(lead, @track[0].pose)
    return :shuffled
  }

  @walk_to(next, land)
  :walked
}

// The lead pair steps to its next place, the others follow in its track, and the plow comes last.
fn Team.walk_to(edit self, next: Pose, land: Field) {
  spec lead = (old @track)[0].pose
  proved require lead.leads_to(next.at) and is_open_around(land, next.at)
  proved require next.heading == lead.heading + (@aim - lead.heading).sign()
  proved require next.heading != @aim or @last_straight == @aim
  proved require if @pairs[0].mind.urge is :warning(warning) {
    warning.steps_left > 0 or next.heading != lead.heading
  }

  claim @track[0] == Footprint { pose: next }
  claim every i in 1..track_size { @track[i] == (old @track)[i - 1] }
  claim @has_moved_pairs(old self, :walked) and @has_no_needless_tug(old self)
  claim if (old self).fits_in(land) { @fits_in(land) }

  track_was = @track
  for i in reverse 1..track_size { @track[i] = @track[i - 1] }
  @track[0] = Footprint { pose: next }
  @pairs[0].lead(next)
  for i in 1..pair_count {
    invariant @pairs[i - 1].pose.at.is_within(2 * pace, @track[(i - 1) * spacing].pose.at)

    // The pairs that are still to move are as they were.
    invariant every j in 1..pair_count { j < i or @pairs[j] == (old @pairs)[j] }
    invariant every j in 0..i {
      @pairs[j].has_walked((old @pairs)[j], (old self).footprint_of(j), @track[j * spacing])
        and @pairs[j].is_on_course(@track[j * spacing].pose)
    }

    invariant every j in 0..i {
      (@pairs[j].pose.heading == @track[j * spacing].pose.heading or @pairs[j].tug is not none)
        and (j == 0 or @pairs[j].pose.at.is_within(chain_length, @pairs[j - 1].pose.at))
    }

    // No pair so far has begun a tug for a turn that's on the track ahead of it.
    invariant every j in 1..i {
      if (old @pairs)[j].tug is none and @pairs[j].tug is some(tug) {
        (old self).has_kept_from(tug.side, j)
      }
    }

    // Each pair so far stands where it has room.
    invariant if (old self).fits_in(land) {
      every j in 0..i { is_open_around(land, @pairs[j].pose.at) }
    }

    (from, to) = (track_was[i * spacing], @track[i * spacing])
    @pairs[i].follow(from, to, track_was[..i * spacing], @aim)
    ahead = @pairs[i - 1].pose.at
    @pairs[i].take_place(land, to.pose, ahead, ahead.minus(@track[(i - 1) * spacing].pose.at))

    // Taking its place changed only where it stands.
    prove @pairs[i].has_walked((old @pairs)[i], from, to) and @pairs[i].is_on_course(to.pose)
  }

  @plow = dragged(@plow, @pairs[pair_count - 1].pose.at)
}

// While it has no call to answer, the lead pair may turn the whole team out of habit.
fn Team.let_lead_choose(edit self) {
  proved require @aim == @track[0].pose.heading

  @is_turning_unasked = false
  habit = @pairs[0].mind.act() else return
  @aim += habit.side.sign * if habit.is_about() { about_turn } else { quarter_turn }
  @is_turning_unasked = true
  @unasked_turns += 1
}

// The lead pair takes one step. It never walks straight past a warning that has run out.
fn Pair.lead(edit self, to: Pose) {
  proved require @tug is none and @is_on_course(@pose) and @pose.leads_to(to.at)
  proved require if @mind.urge is :warning(warning) {
    warning.steps_left > 0 or to.heading != @pose.heading
  }

  claim @has_walked(old self, Footprint { pose: old @pose }, Footprint { pose: to })
    and @is_on_course(to)

  @mind.observe(@pose, to)
  @pose = to
}

// Whether the team has turned to this side on the track ahead of a pair, or is aiming to.
fn turns_to(side: Side, from: Pose, ahead: [Footprint], aim: Heading) -> Bool {
  geometry.side_of(aim - from.heading) == some(side)
    or ahead.any(step => geometry.side_of(step.pose.heading - from.heading) == some(side))
}

// Whether a pair's warning will end in a tug if the team keeps to its aim. It won't if the track
// bends before the habit's place, or goes the habit's way after it.
pub fn Team.will_tug(self, pair: PairIndex) -> Bool {
  :warning(warning) = @pairs[pair].mind.urge else return false
  (from, ahead) = (@track[pair * spacing].pose, @track[..pair * spacing])
  reaches_place = ahead.last_items(warning.steps_left)
      .all(step => step.pose.heading == from.heading)
    and (warning.steps_left <= ahead.size or @aim == from.heading)

  pair > 0 and reaches_place and not turns_to(warning.habit.side, from, ahead, @aim)
}

// A pair behind the lead acts on its habit by tugging, unless the team is turning that way anyway.
fn Pair.follow(edit self, from: Footprint, to: Footprint, ahead: [Footprint], aim: Heading) {
  proved require @is_on_course(from.pose) and from.pose.leads_to(to.pose.at)
  claim @has_walked(old self, from, to) and @is_on_course(to.pose)
  claim if old @tug is none and @tug is some(tug) {
    every i in 0..ahead.size {
      (ahead[i].pose.heading - from.pose.heading) * tug.side.sign <= 0
    }
  }

  if @tug is some(tug) {
    @tug = if tug.stage + 1 < tug_stages.size { Tug { ..tug, stage: tug.stage + 1 } } else { none }
  } else if @mind.act() is some(habit) and not turns_to(habit.side, from.pose, ahead, aim) {
    @tug = Tug { side: habit.side, stage: 0 }
  }

  if from.ends_sidestep or to.ends_sidestep { @mind.drop_uncounted_quarters() }
  @mind.observe(from.pose, to.pose)
}

// A pair stands on the track, unless it's tugging or the pair ahead hauls it off. It gets off the
// track only as far as the hedges and the chain allow.
fn Pair.take_place(edit self, land: Field, on_track: Pose, ahead: Point, haul: Point) {
  claim @pose == on_track
    or (is_open_around(land, @pose.at) and @pose.at.is_within(chain_length, ahead))
  claim @pose.at == on_track.at.plus(haul) or @pose.at.is_within(2 * pace, on_track.at)
  claim @pose.heading == on_track.heading or @tug is not none

  var wanted = Pose { ..on_track, at: on_track.at.plus(haul) }
  if @tug is some(tug) {
    (steps_out, swerve) = tug_stages[tug.stage]
    out = geometry.sideways(on_track.heading, tug.side)
    wanted = Pose {
      at: on_track.at.plus(Point { x: out.x * steps_out, y: out.y * steps_out }),
      heading: on_track.heading + tug.side.sign * swerve,
    }
  }

  is_allowed = has_room(land, wanted.at) and wanted.at.is_within(chain_length, ahead)
  @pose = if is_allowed { wanted } else { on_track }
}

// The plow lies still while its chain is slack, and otherwise slides straight toward the hitch.
fn dragged(plow: Point, hitch: Point) -> Point {
  claim result.is_within(64, hitch)

  chain = hitch.minus(plow)
  length = (chain.x * chain.x + chain.y * chain.y).isqrt()

  // So scaling the chain down can't leave either part of it too long.
  prove -length <= chain.x <= length and -length <= chain.y <= length
  if length <= plow_chain_length { return plow }
  hitch.minus(Point {
    x: chain.x * plow_chain_length / length,
    y: chain.y * plow_chain_length / length,
  })
}

// The rest proves that a team on the field remembers no place beyond it.

proof fn step_stays_within_field(now: Team, before: Team, progress: Progress, land: Field) {
  require now.has_moved_pairs(before, progress)
  require before.fits_in(land) and before.remembers_only_the_field()
  claim now.remembers_only_the_field()

  prove every i in 0..pair_count { now.pairs[i].mind.memory.is_within_field() } by {
    open_ground_is_on_field(land, before.track[i * spacing].pose.at)
    walk_stays_within_field(
      now.pairs[i],
      before.pairs[i],
      before.footprint_of(i),
      now.track[i * spacing],
    )
    memory.stays_within_field(
      now.pairs[0].mind.memory,
      before.pairs[0].mind.memory,
      before.pairs[0].pose,
      now.pairs[0].pose.heading,
    )
  }
}

proof fn open_ground_is_on_field(land: Field, at: Point) {
  claim if is_open_around(land, at) { field.has_point(at) }

  prove if is_open_around(land, at) { land.at(at.cell()) is :sod | :furrow(_) }
}

proof fn walk_stays_within_field(now: Pair, before: Pair, from: Footprint, to: Footprint) {
  claim if now.has_walked(before, from, to)
      and before.mind.memory.is_within_field()
      and field.has_point(from.pose.at) {
    now.mind.memory.is_within_field()
  }
}
