// Four pairs of oxen on one chain, and the plow behind them.
//
// The lead pair picks the way and the others walk in its track. The plow is only dragged, so it
// cuts every corner.
import ./field { Field }
import ./geometry { Cell, Heading, Point, Pose, Side, about_turn, pace, quarter_turn }

pub const pair_count = 4

// The number of steps from one pair to the next.
const spacing = 3
const track_size = 10

// Five columns, or two and a half rows.
const chain_length = 80
const plow_chain_length = 64

pub data Pair { pose: Pose }

// Where the left ox and the right ox stand.
pub fn Pair.oxen(self) -> (Point, Point) {
  // **The yoke holds.** The two oxen are in different cells, with only the yoke between them.
  claim result.0.cell() != result.1.cell()
  claim (result.0.cell().column - result.1.cell().column).abs() <= 2
  claim (result.0.cell().row - result.1.cell().row).abs() <= 1

  half_yoke = geometry.sideways(@pose.heading, :right)
  (@pose.at.minus(half_yoke), @pose.at.plus(half_yoke))
}

pub type Team {
  // The lead pair comes first.
  pub readonly pairs: [Pair; pair_count],
  pub readonly plow: Point,
  // Where the lead pair is, and then where it was before each of its last steps.
  track: [Pose; track_size],
  // The heading that the lead pair is turning to, or is on.
  pub readonly aim: Heading,
  // The heading that it had when it last walked straight.
  last_straight: Heading,
}
  // **The chain holds.** Each pair is within a chain's length of the one ahead.
  claim every i in 1..pair_count {
    @pairs[i].pose.at.is_within(chain_length, @pairs[i - 1].pose.at)
  }
  claim every i in 1..track_size { @track[i].at.is_within(pace, @track[i - 1].at) }

// A team that stands in a line, facing east.
pub fn Team.new(plow: Point) -> Team {
  var track = [Pose { at: plow, heading: 0 }; track_size]
  for i in 0..track_size {
    track[i].at.x += plow_chain_length + (track_size - 1 - i) * pace
  }

  var pairs = [Pair { pose: track[0] }; pair_count]
  for i in 1..pair_count { pairs[i].pose = track[i * spacing] }

  Team { pairs, plow, track, aim: 0, last_straight: 0 }
}

// Asks for a quarter turn. Calls add up, but never to more than an about-turn, so that a key that's
// held down doesn't send the team round in circles.
pub fn Team.call_turn(edit self, side: Side) {
  aim = @aim + side.sign * quarter_turn
  if (aim - @last_straight).abs() <= about_turn { @aim = aim }
}

// Whether a pair can stand here, whichever way it faces.
fn has_room(land: Field, at: Point) -> Bool {
  corner = at.minus(Point { x: pace, y: pace }).cell()
  [0, 1, 2].all(east => [0, 1].all(south => {
    land.is_open(Cell { column: corner.column + east, row: corner.row + south })
  }))
}

// Where there's no room to step, the lead pair shuffles round on the spot if it's turning, and
// otherwise balks.
pub type Progress = walked | shuffled | balked

pub fn Team.step(edit self, land: Field) -> Progress {
  lead = @track[0]
  heading = lead.heading + (@aim - lead.heading).sign()
  next = Pose { at: lead.at.plus(geometry.stride(lead.heading, heading)), heading }
  is_clear = has_room(land, next.at)
  if not is_clear and heading == lead.heading { return :balked }

  if heading == @aim { @last_straight = heading }
  if not is_clear {
    @track[0].heading = heading
    @pairs[0].pose.heading = heading
    return :shuffled
  }

  for i in reverse 1..track_size { @track[i] = @track[i - 1] }
  @track[0] = next
  for i in 0..pair_count { @pairs[i].pose = @track[i * spacing] }
  @plow = dragged(@plow, @pairs[pair_count - 1].pose.at)
  :walked
}

// The plow lies still while its chain is slack, and otherwise slides straight toward the hitch.
fn dragged(plow: Point, hitch: Point) -> Point {
  chain = hitch.minus(plow)
  length = (chain.x * chain.x + chain.y * chain.y).isqrt()
  if length <= plow_chain_length { return plow }
  hitch.minus(Point {
    x: chain.x * plow_chain_length / length,
    y: chain.y * plow_chain_length / length,
  })
}
