// Whole days, played only through the calls that a player has, and judged only by what shows.
import ./day { Call, Day, beats_in_day }
import ./geometry { Cell, Point, Pose, Side, about_turn }
import ./layout { Seed }
import ./season { Season }
import ./team { PairIndex }

fn lead(today: Day) -> Pose { today.team.pairs[0].pose }

// How many columns the lead pair has before it meets a hedge, in its own rows or the next two.
fn room_ahead(today: Day) -> Int {
  (at, east) = (lead(today).at.cell(), geometry.forward(lead(today).heading).x.sign())
  var room = 0
  while [-1, 0, 1, 2].all(south => {
    today.field.at(Cell { column: at.column + east * (room + 1), row: at.row + south })
      is not :hedge
  }) {
    room += 1
  }

  room
}

// A plowman who works to and fro toward the south, and turns back at a tree. If he's watchful, he
// also calls "on" when the lead pair means to turn well short of the hedge.
fn plowman_calls(today: Day, is_watchful: Bool) -> List<Call> {
  heading = lead(today).heading
  if today.gait is :at_gate | :standing { return [:on] }
  if today.team.aim != heading { return [] }
  if heading.floor_mod(about_turn) != 0 { return [:turn(:right)] }

  faces_east = heading.floor_mod(12) == 0
  is_past_middle = faces_east == (lead(today).at.cell().column > 30)
  means_to_turn = today.team.pairs[0].mind.head() is not none
  room = room_ahead(today)
  if (is_past_middle and room <= 3 and not means_to_turn) or today.gait is :balked {
    return List.filled(2, Call.turn(if faces_east { :right } else { :left }))
  }

  if is_watchful and means_to_turn and room > 16 { [:on] } else { [] }
}

fn plow_to_the_south(seed: Seed, is_watchful: Bool) -> Day {
  var today = Day.new(seed)
  while not today.is_over() and lead(today).at.cell().row < 33 {
    for call in plowman_calls(today, is_watchful) { today.call(call) }
    today.tick()
  }

  today
}

test "habits do much of the turning, but cost ground unless the plowman overrules them" {
  seed = each(1..=8)
  (watched, unwatched) = (plow_to_the_south(seed, true), plow_to_the_south(seed, false))
  expect watched.team.unasked_turns >= 4 and watched.field.score > unwatched.field.score

  // There's daylight left for the headlands.
  expect watched.field.percent_plowed() >= 60 and watched.beats_left > beats_in_day / 5
}

// These figures come from the game as it was before it had a trot.
test "a day at a walk plows the same ground in the same light as ever" {
  (seed, score, beats_left) = each((1, 1185, 1232), (2, 1100, 1777), (7, 1162, 1334))
  today = plow_to_the_south(seed, true)
  expect today.field.score == score and today.beats_left == beats_left
}

data SeenTurn { side: Side, from: Pose }

// What an onlooker has seen of one pair. It may turn unasked where it made `needs` of its last
// `span` turns.
data Witness {
  span: Int,
  needs: Int,
  head: Side? = none,
  steps_with_head: Int = 0,
  beats_with_head: Int = 0,
  turning: SeenTurn? = none,
  // The side of the last quarter turn, and the straight steps since, while a turn back could
  // follow.
  quarter: (Side, Int)? = none,
  // That turn, unless it's half of a sidestep already.
  in_doubt: SeenTurn? = none,
  turns: List<SeenTurn> = [],
  unasked_turns: Int = 0,
  sidesteps: Int = 0,
}

fn Witness.see_head(edit self, head: Side?) {
  if head != @head { (@head, @steps_with_head, @beats_with_head) = (head, 0, 0) }
}

fn Witness.see_step(edit self, from: Pose, to: Pose) {
  if to.at != from.at { @steps_with_head += 1 }
  bend = to.heading - from.heading
  if @turning is some(turn) and bend * turn.side.sign <= 0 {
    @see_end_of(turn, (from.heading - turn.from.heading).abs())
  }

  if @turning is none and bend != 0 and from.heading % 3 == 0 {
    @turning = SeenTurn { side: if bend < 0 { :left } else { :right }, from }
  }

  (side, straight_steps) = @quarter else return
  if @turning is some(turn) {
    if turn.side == side or (to.heading - turn.from.heading).abs() > 3 { @rule_out_sidestep() }
  } else if straight_steps < 3 {
    @quarter = (side, straight_steps + 1)
  } else {
    @rule_out_sidestep()
  }
}

fn Witness.see_end_of(edit self, turn: SeenTurn, sweep: Int) {
  @turning = none
  if sweep == 3 {
    if @quarter is not none { @sidesteps += 1 }
    @in_doubt = if @quarter is none { turn } else { none }
    @quarter = (turn.side, 0)
  } else {
    @rule_out_sidestep()
    if sweep > 3 { @turns.push(turn) }
  }
}

// Where the lead pair ended a sidestep, a pair behind keeps no quarter turn that's yet to count.
fn Witness.pass_sidestep(edit self, heading: Int) {
  (@quarter, @in_doubt) = (none, none)
  if @turning is some(turn) and (heading - turn.from.heading).abs() == 3 { @turning = none }
}

fn Witness.rule_out_sidestep(edit self) {
  @quarter = none
  if @in_doubt.take() is some(turn) { @turns.push(turn) }
}

fn Witness.see_unasked_turn(edit self, side: Side, from: Pose) {
  expect @head == side and @steps_with_head >= 6 and @beats_with_head > 20
  recent = @turns.last_items(@span)
  expect recent.count(turn => turn.side == side and is_abreast(turn.from, from)) >= @needs
  @unasked_turns += 1
}

// `trail` is each place where the lead pair has stood, with the latest first. The others follow it,
// three steps apart. `sidestep_ends` counts places from the trail's other end.
data Onlooker { witnesses: List<Witness>, trail: Deque<Pose>, sidestep_ends: List<Int> = [] }

fn Onlooker.new() -> Onlooker {
  tempers = [(8, 2), (10, 3), (12, 3), (16, 4)]
  Onlooker { witnesses: tempers.map(((span, needs)) => Witness { span, needs }), trail: Deque() }
}

// Of the days before, only the turns that had come to count are kept.
fn Onlooker.come_to_gate(edit self, start: Pose) {
  (@trail, @sidestep_ends) = (Deque(), [])
  for back in 0..10 {
    @trail.push_back(Pose { ..start, at: start.at.minus(Point { x: 16 * back, y: 0 }) })
  }

  @witnesses =
    @witnesses.map(seen => Witness { span: seen.span, needs: seen.needs, turns: seen.turns })
}

fn Onlooker.watch_beat(edit self, edit today: Day) {
  before = copy today.team
  was = [@trail[0], @trail[3], @trail[6], @trail[9]]
  (place, sidesteps) = (@trail.size, @witnesses[0].sidesteps)
  today.tick()
  if lead(today).at == was[0].at { @trail[0] = lead(today) } else { @trail.push_front(lead(today)) }

  for i, pair in today.team.pairs {
    edit witness = @witnesses[i]
    witness.see_head(before.pairs[i].mind.head())
    witness.beats_with_head += 1
    if i == 0 and geometry.side_of(today.team.aim - before.aim) is some(side) {
      witness.see_unasked_turn(side, was[i])
    }

    if before.pairs[i].tug is none and pair.tug is some(tug) {
      witness.see_unasked_turn(tug.side, was[i])
    }

    if @trail[3 * i] != was[i] {
      if i > 0 and @sidestep_ends.any(end => end - (place - 3 * i) is 0 | 1) {
        witness.pass_sidestep(was[i].heading)
      }

      witness.see_step(was[i], @trail[3 * i])
    }

    witness.see_head(pair.mind.head())

    (left, right) = pair.oxen()
    expect today.field.is_open(left.cell()) and today.field.is_open(right.cell())
  }

  if @witnesses[0].sidesteps > sidesteps { @sidestep_ends.push(place) }
}

// The plowman works for some beats, and then a stray call is made.
data Slip { after: u8, call: Call }

// Watches from the gate until this many beats of the day have gone. A plowman in a hurry calls
// "trot" at every beat.
fn Onlooker.watch(edit self, edit today: Day, slips: [Slip], beats: Int, hurries: Bool = false) {
  var slip = 0, since_slip = 0
  @come_to_gate(lead(today))
  while today.beats_left > beats_in_day - beats {
    for call in plowman_calls(today, true) { today.call(call) }
    since_slip += 1
    if slip < slips.size and since_slip > slips[slip].after {
      today.call(slips[slip].call)
      (slip, since_slip) = (slip + 1, 0)
    }

    if hurries { today.call(:trot) }
    score = today.field.score
    @watch_beat(edit today)
    expect score <= today.field.score <= score + 8
  }
}

fn watch_day(seed: Seed, slips: [Slip], hurries: Bool = false) -> Onlooker {
  var today = Day.new(seed), onlooker = Onlooker()
  onlooker.watch(edit today, slips, beats_in_day, hurries)
  expect today.field.score + today.field.missed() == Day.new(seed).field.missed()
  onlooker
}

test "whatever is called, every unasked turn or tug has its warning and its recent turns" (
  seed: Seed,
  slips: List<Slip>,
) {
  _ = watch_day(seed, slips)
}

test "a day at a trot gives every unasked turn or tug its full second of warning" (
  seed: Seed,
  slips: List<Slip>,
) {
  _ = watch_day(seed, slips, hurries: true)
}

test "a day with many calls of on leaves no habit that rests on old turns" {
  waits = [
    13, 14, 3, 16, 0, 7, 17, 10, 15, 17, 4, 3, 10, 19, 12, 9, 31, 63, 3, 12, 79, 1, 14, 24, 1, 7, 3,
    14, 9, 17, 4, 3, 17, 16, 16, 13, 13, 15, 11, 5, 9, 8, 60, 15, 4, 17, 14, 10, 30, 2, 11, 8, 88,
    64, 4, 17, 3, 14, 9, 4, 13, 14, 11, 19, 15, 60, 6, 30, 5, 3, 15, 9, 21, 30, 64, 11, 8, 30, 32,
    7, 60, 3, 7, 16,
  ]

  // An o is on, and a w is whoa.
  calls = "wwwwwwwowwwowwowowwowowoooowwowooowwwowwoowwoowowwooowwoowwoooowwooowoooooowwoooooww"
  _ = watch_day(3767, List.filled_by(waits.size, i => {
    Slip { after: u8(waits[i]), call: if calls[i] == 'o' { :on } else { :whoa } }
  }))
}

test "the onlooker does get to judge every pair, at either pace" {
  hurries = each(false, true)
  days = [1, 2, 3].map(seed => watch_day(seed, [], hurries))
  for pair in 0..4 {
    expect days.any(seen => seen.witnesses[pair].unasked_turns > 0)
  }
}

// A pair is put in the lead, and then the team plows until it's unyoked.
data Plan { lead: PairIndex, slips: List<Slip>, beats: Stint }
type Stint = Int where 0 <= it <= 1500

fn watch_season(seed: Seed, plans: [Plan]) -> Onlooker {
  var season = Season.new(seed), onlooker = Onlooker()
  for plan in plans {
    season.swap_with_lead(plan.lead)
    onlooker.witnesses.swap(0, plan.lead)

    var today = season.dawn()
    onlooker.watch(edit today, plan.slips, plan.beats)
    today.unyoke()
    season = season.after(today)

    // Each pair keeps the last turns that it was seen to finish, apart from any that it forgot.
    for i, witness in onlooker.witnesses {
      (kept, seen) = (season.roster.memories[i].turns, witness.turns.last_items(witness.span))
      expect kept.size == seen.size
      for j, remembered in kept {
        turn = remembered else continue
        expect turn.place == seen[j].from.at and turn.side == seen[j].side
      }
    }
  }

  onlooker
}

test "all season and in any order, every unasked turn or tug has its warning and its own turns" (
  seed: Seed,
  plans: [Plan; 5],
) {
  _ = watch_season(seed, plans)
}

test "the onlooker does get to judge every pair in the lead, on what it learned the day before" {
  first = Plan { lead: 0, slips: [], beats: 1300 }
  second = Plan { lead: each(0..4), slips: [], beats: 150 }
  expect watch_season(7, [first, second]).witnesses[0].unasked_turns > 0
}

// Whether two poses face the same way, within five steps of each other along that way.
fn is_abreast(a: Pose, b: Pose) -> Bool {
  gap = if a.heading % about_turn == 0 { a.at.x - b.at.x } else { a.at.y - b.at.y }
  (a.heading - b.heading) % 12 == 0 and gap.abs() <= 5 * 16
}

// Lets beats pass until the team has taken a step, or has stopped.
fn wait_for_step(edit today: Day) {
  before = lead(today)
  while lead(today) == before and today.gait is :walking | :snagged and not today.is_over() {
    today.tick()
  }
}

// A stray call is made, and then the plowman works for some steps, calling "trot" at each or at
// none.
data Stretch { call: Call, steps: u8, trots: Bool }

test "the same calls at the same places do the same at a trot, and never take longer" (
  seed: Seed,
  stretches: List<Stretch>,
) {
  var walk = Day.new(seed), trot = Day.new(seed)
  for stretch in stretches + [Stretch { call: :on, steps: 255, trots: true }] {
    if stretch.call is not :trot { walk.call(stretch.call) }
    trot.call(stretch.call)
    for _ in 0..stretch.steps {
      for call in plowman_calls(walk, true) {
        walk.call(call)
        trot.call(call)
      }

      if stretch.trots { trot.call(:trot) }
      wait_for_step(edit walk)
      wait_for_step(edit trot)
      if walk.is_over() { return }
      expect trot.team == walk.team and trot.field == walk.field
      expect trot.beats_left >= walk.beats_left
    }
  }
}
