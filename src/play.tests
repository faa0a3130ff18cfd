// Whole days, played only through the calls that a player has, and judged only by what shows.
import ./day { Call, Day, beats_in_day }
import ./geometry { Cell, Pose, Side, about_turn }
import ./layout { Seed }

fn lead(today: Day) -> Pose { today.team.pairs[0].pose }

// How many columns the lead pair has before it meets a hedge, in its own rows or the next two.
fn room_ahead(today: Day) -> Int {
  (at, east) = (lead(today).at.cell(), geometry.forward(lead(today).heading).x.sign())
  var room = 0
  while [-1, 0, 1, 2].all(south => {
    today.field.at(Cell { column: at.column + east * (room + 1), row: at.row + south })
      is not :hedge
  }) {
    room += 1
  }

  room
}

// A plowman who works to and fro toward the south, and turns back at a tree. If he's watchful, he
// also calls "on" when the lead pair means to turn well short of the hedge.
fn plowman_calls(today: Day, is_watchful: Bool) -> List<Call> {
  heading = lead(today).heading
  if today.gait is :at_gate | :standing { return [:on] }
  if today.team.aim != heading { return [] }
  if heading.floor_mod(about_turn) != 0 { return [:turn(:right)] }

  faces_east = heading.floor_mod(12) == 0
  is_past_middle = faces_east == (lead(today).at.cell().column > 30)
  means_to_turn = today.team.pairs[0].mind.head() is not none
  room = room_ahead(today)
  if (is_past_middle and room <= 3 and not means_to_turn) or today.gait is :balked {
    return List.filled(2, Call.turn(if faces_east { :right } else { :left }))
  }

  if is_watchful and means_to_turn and room > 16 { [:on] } else { [] }
}

fn plow_to_the_south(seed: Seed, is_watchful: Bool) -> Day {
  var today = Day.new(seed)
  while not today.is_over() and lead(today).at.cell().row < 33 {
    for call in plowman_calls(today, is_watchful) { today.call(call) }
    today.tick()
  }

  today
}

test "habits do much of the turning, but cost ground unless the plowman overrules them" {
  seed = each(1..=8)
  (watched, unwatched) = (plow_to_the_south(seed, true), plow_to_the_south(seed, false))
  expect watched.team.unasked_turns >= 4 and watched.field.score > unwatched.field.score

  // There's daylight left for the headlands.
  expect watched.field.percent_plowed() >= 60 and watched.beats_left > beats_in_day / 5
}

// What an onlooker has seen of one pair.
data Witness { head: Side? = none, steps_with_head: Int = 0 }

fn Witness.expect_warning(self, side: Side) { expect @head == side and @steps_with_head >= 6 }

// The plowman works for some beats, and then a stray call is made.
data Slip { after: u8, call: Call }

test "whatever is called, every unasked turn has its warning and its earlier turns" (
  seed: Seed,
  slips: List<Slip>,
) {
  var today = Day.new(seed), witnesses = [Witness {}; 4], turns_begun = List<(Side, Pose)>()
  var slip = 0, since_slip = 0, last_bend = 0, is_noted = false
  while not today.is_over() {
    for call in plowman_calls(today, true) { today.call(call) }
    since_slip += 1
    if slip < slips.size and since_slip > slips[slip].after {
      today.call(slips[slip].call)
      (slip, since_slip) = (slip + 1, 0)
    }

    (before, score) = (today.team, today.field.score)
    today.tick()
    expect score <= today.field.score <= score + 8

    from = before.pairs[0].pose
    if geometry.side_of(today.team.aim - before.aim) is some(side) {
      witnesses[0].expect_warning(side)
      expect turns_begun.count(((way, pose)) => way == side and is_abreast(pose, from)) >= 2
    }

    if lead(today) == from { continue }
    bend = lead(today).heading - from.heading
    if bend != last_bend { is_noted = false }
    if not is_noted and from.heading % 3 == 0 and geometry.side_of(bend) is some(side) {
      turns_begun.push((side, from))
      is_noted = true
    }

    last_bend = bend

    for i, pair in today.team.pairs {
      edit witness = witnesses[i]
      if before.pairs[i].tug is none and pair.tug is some(tug) { witness.expect_warning(tug.side) }
      head = pair.mind.head()
      witness = Witness {
        head,
        steps_with_head: if head == witness.head { witness.steps_with_head + 1 } else { 0 },
      }

      (left, right) = pair.oxen()
      expect today.field.is_open(left.cell()) and today.field.is_open(right.cell())
    }
  }

  expect today.field.score + today.field.missed() == Day.new(seed).field.missed()
}

// Whether two poses face the same way, within five steps of each other along that way.
fn is_abreast(a: Pose, b: Pose) -> Bool {
  gap = if a.heading % about_turn == 0 { a.at.x - b.at.x } else { a.at.y - b.at.y }
  (a.heading - b.heading) % 12 == 0 and gap.abs() <= 5 * 16
}
