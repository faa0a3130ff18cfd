import ./helpers { meadow }
import ./layout { Seed }

// The team starts on rows 11 and 12, with its lead pair in column 19.
fn new_team() -> Team { Team.new(Point { x: 104, y: 384 }) }

fn Team.lead(self) -> Pose { @pairs[0].pose }

fn Team.walk(edit self, land: Field, steps: Int) {
  for _ in 0..steps { expect @step(land) is :walked }
}

test "left alone, the team walks straight with the plow 13 columns behind the lead" {
  var team = new_team()
  team.walk(meadow(), 10)
  expect team.lead() == Pose { at: Point { x: 472, y: 384 }, heading: 0 }
  expect team.lead().at.minus(team.plow) == Point { x: 13 * 16, y: 0 }
}

test "two calls bring the team back two rows over, and more calls add nothing" {
  var team = new_team()
  (side, calls, land) = (each(Side.all), each(2, 3, 9), meadow())
  team.walk(land, 20)
  for _ in 0..calls { team.call_turn(side) }
  team.walk(land, 36)
  expect team.lead().heading == side.sign * about_turn
  expect team.lead().at.y == 384 + side.sign * 64 and team.plow.y == team.lead().at.y
}

test "the plow cuts the corner that the oxen walk round" {
  var team = new_team(), farthest = 0
  land = meadow()
  team.walk(land, 20)
  start = team.lead().at
  team.call_turn(:right)
  team.call_turn(:right)
  for _ in 0..25 {
    team.walk(land, 1)
    farthest = max(farthest, team.plow.x)
  }

  expect start.x - 48 < farthest < start.x
}

test "the opposite call, two steps into a turn, sidesteps by one row" {
  var team = new_team()
  team.call_turn(:right)
  team.walk(meadow(), 2)
  team.call_turn(:left)
  team.walk(meadow(), 5)
  expect team.lead().heading == 0 and team.lead().at.y == 384 + 32
}

test "the team balks at a hedge, and shuffles round when it's called" {
  land = Field(cell => if cell.column > 25 { :hedge } else { :sod })
  var team = new_team()
  team.walk(land, 5)
  stopped = team
  expect team.step(land) is :balked and team == stopped

  team.call_turn(:left)
  for _ in 0..2 { expect team.step(land) is :shuffled }
  team.walk(land, 4)
  expect team.lead().heading == -quarter_turn
}

// A call, and then a walk of some steps.
data Leg { call: Side?, steps: LegLength }
type LegLength = Int where 0 <= it <= 40

fn expect_never_trapped(seed: Seed, legs: [Leg]) {
  var team = new_team()
  team.expect_never_trapped_on(layout.crooked_field(seed), legs)
}

fn Team.expect_never_trapped_on(edit self, land: Field, legs: [Leg]) {
  for leg in legs {
    if leg.call is some(side) { @call_turn(side) }
    for _ in 0..leg.steps {
      _ = @step(land)
      for pair in @pairs {
        (left, right) = pair.oxen()
        expect land.is_open(left.cell()) and land.is_open(right.cell())
      }
    }
  }

  // Calling on, and turning at each balk, gets the team five columns from wherever it ended up.
  corner = @lead().at
  for _ in 0..100 {
    @call_on()
    if @step(land) is :balked { @call_turn(:right) }
    if not @lead().at.is_within(80, corner) { return }
  }

  expect false
}

test "no ox walks into a hedge or a tree, or is ever trapped" (seed: Seed, legs: List<Leg>) {
  expect_never_trapped(seed, legs)
}

test "no lead pair is trapped by habits from another field" (
  seeds: [Seed; 2],
  legs: List<Leg>,
  lead: PairIndex,
) {
  var roster = Roster.untrained()
  for seed in seeds {
    var team = Team.new(new_team().plow, roster)
    team.expect_never_trapped_on(layout.crooked_field(seed), legs)
    roster = Roster.of(team)
    roster.swap_with_lead(lead)
  }
}

test "a team that has learned to pace up and down by the hedge can be called out of it" {
  (left, right) = (some(Side.left), some(Side.right))
  legs = [
    (left, 6),
    (left, 0),
    (left, 6),
    (left, 0),
    (left, 10),
    (left, 3),
    (right, 9),
    (left, 3),
    (right, 0),
    (right, 9),
    (left, 2),
    (right, 6),
    (left, 0),
    (left, 34),
  ]

  expect_never_trapped(1, legs.map(((call, steps)) => Leg { call, steps }))
}

// Plows to and fro in the meadow, calling each about-turn unless the lead pair gets there first.
// After an even number of furrows the team is facing east, just out of its last turn.
fn Team.plow_furrows(edit self, furrows: Int) {
  land = meadow()
  for furrow in 0..furrows {
    (column, side) = if furrow % 2 == 0 { (45, Side.right) } else { (10, Side.left) }
    while @lead().at.cell().column != column { @walk(land, 1) }
    if @pairs[0].mind.head() is none {
      for _ in 0..2 { @call_turn(side) }
    }

    @walk(land, about_turn)
  }
}

fn trained_team(furrows: Int) -> Team {
  var team = Team.new(Point { x: 104, y: 64 })
  team.plow_furrows(furrows)
  team
}

test "after two turns at each end, the team plows on with no calls, and no pair tugs" {
  var team = trained_team(4)
  land = meadow()
  expect team.unasked_turns == 0
  for _ in 0..10 * (35 + about_turn) {
    team.walk(land, 1)
    expect team.pairs.all(pair => pair.tug is none)
  }

  expect team.unasked_turns == 10 and team.lead().at == Point { x: 168, y: 15 * 64 }
  expect team.pairs.all(pair => pair.mind.memory.habits().size == 2)
}

test "calling a turn that the team has just begun by itself doesn't overdo it" {
  var team = trained_team(4)
  team.walk(meadow(), 36)
  expect team.is_turning_unasked
  for _ in 0..2 { team.call_turn(:right) }
  expect team.aim == about_turn
}

// Drives a trained team past its turning place, and returns how far the plow strays from the line.
fn stray(calls_on: [Int]) -> Int {
  var team = trained_team(8), farthest = 0
  land = meadow()
  team.walk(land, 28)
  for step in 0..20 {
    if calls_on.has(step) { team.call_on() }
    team.walk(land, 1)
    expect team.lead().heading == 0
    farthest = max(farthest, team.plow.y - team.lead().at.y)
  }

  farthest
}

test "pairs that haven't heard on tug the plow off its rows, and those that have don't" {
  expect stray([0]) >= 16
  expect stray([0, 8]) == 0
}

test "a pair tugs to the side that its heads were swung to" {
  // South is on the right going east, and on the left going west.
  (furrows, side) = each((8, Side.right), (9, Side.left))
  var team = trained_team(furrows)
  land = meadow()
  while team.pairs[0].mind.head() is none { team.walk(land, 1) }
  team.call_on()
  while team.pairs[1].mind.head() is none { team.walk(land, 1) }
  expect team.pairs[1].mind.head() == side

  team.walk(land, 11)
  expect team.pairs[1].pose.at.y == team.lead().at.y + 2 * pace
}

fn Team.turn_about_left(edit self, land: Field) {
  for _ in 0..2 { @call_turn(:left) }
  @walk(land, about_turn)
}

// Each lap steps south in column 30, too far for a sidestep, and comes back to a different place in
// the west.
test "pairs that have learned a dogleg take it without a tug" {
  var team = Team.new(Point { x: 104, y: 64 })
  land = meadow()
  for lap in 0..5 {
    while team.lead().at.cell().column < 30 { team.walk(land, 1) }
    if team.pairs[0].mind.head() is none { team.call_turn(:right) }
    for _ in 0..quarter_turn + 4 {
      team.walk(land, 1)
      expect team.pairs.all(pair => pair.tug is none)
    }

    team.call_turn(:left)
    for _ in 0..16 {
      team.walk(land, 1)
      expect team.pairs.all(pair => pair.tug is none)
    }

    team.turn_about_left(land)
    while team.lead().at.cell().column > 6 + 5 * (lap % 3) { team.walk(land, 1) }
    team.turn_about_left(land)
  }

  expect team.unasked_turns == 3
}

// A team at the gate that has made the same quarter turn to the right in column 30 on four days.
fn team_with_quarter_habit() -> Team {
  var team = Team.new(Point { x: 104, y: 64 })
  for _ in 0..4 {
    while team.lead().at.cell().column < 30 { team.walk(meadow(), 1) }
    if team.pairs[0].mind.head() is none { team.call_turn(:right) }
    team.walk(meadow(), 16)
    team = Team.new(Point { x: 104, y: 64 }, Roster.of(team))
  }

  team
}

test "no pair remembers a sidestep that the oxen began" {
  var team = team_with_quarter_habit()
  before = Roster.of(team)
  while not team.is_turning_unasked { team.walk(meadow(), 1) }
  team.walk(meadow(), quarter_turn - 1 + each(0..=3))
  team.call_turn(:left)
  team.walk(meadow(), 20)
  expect team.unasked_turns == 1 and Roster.of(team) == before
}

// Goes out to one side by a quarter turn or less, and comes back. The team may balk on the
// straight.
data Swerve { side: Side, sweep: Sweep, steps_between: Few, steps_after: Few }
type Sweep = Int where 1 <= it <= 3
type Few = Int where 0 <= it <= 3

fn Team.try_steps(edit self, land: Field, steps: Int) {
  for _ in 0..steps { _ = @step(land) }
}

// Walks up to a tree that covers these rows, and begins to swerve some steps short of it.
fn expect_nothing_learned(top: Int, bottom: Int, steps_short: Int, swerves: [Swerve]) {
  land =
    Field(cell => if 22 <= cell.column < 27 and top <= cell.row <= bottom { :tree } else { :sod })
  var team = Team.new(Point { x: 24, y: 384 }), turning: Side? = none
  team.walk(land, 6 - steps_short)
  for swerve in swerves {
    // With no step between, this would only make the last turn back a longer one.
    if turning == swerve.side { continue }

    team.call_turn(swerve.side)
    team.try_steps(land, swerve.sweep + if swerve.sweep == 3 { swerve.steps_between } else { 0 })
    back = if swerve.side is :left { Side.right } else { :left }
    team.call_turn(back)
    team.try_steps(land, swerve.sweep)

    end = team.lead()
    team.try_steps(land, swerve.steps_after)
    turning = if team.lead() == end { back } else { none }
  }

  team.walk(meadow(), 13)
  expect team.lead().heading == 0 and Roster.of(team) == Roster.untrained()
}

test "no pair remembers two short sidesteps along a tree" {
  swerve = Swerve { side: :left, sweep: 3, steps_between: 1, steps_after: 0 }
  expect_nothing_learned(11, 12, 0, [swerve, Swerve { ..swerve, steps_between: 3 }])
}

test "no pair remembers any sidesteps, however the lead pair has to shuffle through them" (
  rows: [Few; 2],
  steps_short: Few,
  swerves: [Swerve; 3],
) {
  expect_nothing_learned(11 - rows[0], 12 + rows[1], 2 * steps_short, swerves)
}
