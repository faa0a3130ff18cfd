import ./day { Day }
import ./geometry { Side }
import ./memory { Temper }

fn Roster.order(self) -> List<Temper> { @memories.map(memory => memory.temper) }

// A day on field 7, just as the lead pair is called round in column 40 for the second time.
fn at_second_turn(start: Roster) -> Day {
  var today = Day.new(7, start)
  today.call(:on)
  for (column, side) in [(40, Side.right), (20, :left), (40, :right)] {
    while today.team.pairs[0].pose.at.cell().column != column { today.tick() }
    for _ in 0..2 { today.call(:turn(side)) }
  }

  today
}

test "a swap moves two pairs, and leaves the others where they were" {
  var roster = Roster.untrained()
  roster.swap_with_lead(3)
  expect roster.order() == [:stone, :lark, :duke, :quick]
  roster.swap_with_lead(1)
  expect roster.order() == [:lark, :stone, :duke, :quick]
}

test "two turns make a habit for Quick & Nimble wherever they stand, and for no other pair" {
  pair = each(0..4)
  var roster = Roster.untrained()
  roster.swap_with_lead(pair)
  var today = at_second_turn(roster)
  for _ in 0..150 { today.tick() }
  expect Roster.of(today.team).memories.map(memory => memory.habits().size)
    == List.filled_by(4, i => if i == pair { 1 } else { 0 })
}

test "a turn that isn't finished is lost overnight" {
  var today = at_second_turn(Roster.untrained())
  for _ in 0..15 { today.tick() }
  expect today.team.pairs[0].mind.memory.making is not none

  var tomorrow = Day.new(8, Roster.of(today.team))
  tomorrow.call(:on)
  for _ in 0..30 { tomorrow.tick() }
  expect tomorrow.team.pairs.all(pair => pair.mind.memory.turns.size == 2)
}

test "a forgotten turn keeps its place overnight, and a warning doesn't last" {
  var today = at_second_turn(Roster.untrained())
  for _ in 0..150 { today.tick() }
  today = Day.new(8, Roster.of(today.team))
  today.call(:on)
  while today.team.pairs[0].mind.head() is none { today.tick() }
  expect Day.new(9, Roster.of(today.team)).team.pairs[0].mind.urge is :calm

  today.call(:on)
  lead = Day.new(9, Roster.of(today.team)).team.pairs[0].mind
  expect lead.urge is :calm
  expect lead.memory.turns.map(turn => turn?.side) == [none, some(:left), some(:right)]
}
