// Places and directions on the field. North is up, so rows and y grow southward.

// A cell of ground, which is one character on the screen.
pub data Cell { column: Int, row: Int }

// A character is twice as tall as it's wide. Points use the same unit both ways, so that a turn is
// round on the screen.
pub const cell_width = 16
pub const cell_height = 32

pub data Point { x: Int, y: Int }

pub fn Point.plus(self, offset: Point) -> Point { Point { x: @x + offset.x, y: @y + offset.y } }

pub fn Point.minus(self, offset: Point) -> Point { Point { x: @x - offset.x, y: @y - offset.y } }

pub fn Point.cell(self) -> Cell {
  Cell { column: @x.floor_div(cell_width), row: @y.floor_div(cell_height) }
}

// Whether another point is this close, both from west to east and from north to south.
pub fn Point.is_within(self, reach: Int, other: Point) -> Bool {
  -reach <= @x - other.x <= reach and -reach <= @y - other.y <= reach
}

pub table Side | sign: Int {
  left         | -1
  right        | 1
}

// The side that a change of heading turns to, or none if there's no change.
pub fn side_of(bend: Int) -> Side? {
  claim if result is some(side) { bend * side.sign > 0 } else { bend == 0 }

  if bend < 0 { :left } else if bend > 0 { :right } else { none }
}

// Twelfths of a circle, clockwise from east. A heading keeps counting past a full circle, so the
// difference between two says which way an ox turned, and how far.
pub type Heading = Int

pub const quarter_turn = 3
pub const about_turn = 6

pub data Pose { at: Point, heading: Heading }

// The length of one step.
pub const pace = 16

// No step is longer than a pace either way, or shorter than a pace in all.
pub spec fn Point.is_a_step_from(self, other: Point) -> Bool {
  (across, down) = ((@x - other.x).abs(), (@y - other.y).abs())
  across <= pace and down <= pace and across + down >= pace
}

// Whether one step from this pose could end at that point.
pub spec fn Pose.leads_to(self, next: Point) -> Bool {
  next.is_a_step_from(@at)
    and if compass(@heading) is some(facing) {
      facing.exact_distance(@at, next) == pace
    } else {
      true
    }
}

// Steps at each 15 degrees from east. Those at 15, 45 and 75 add up to (32, 32), so an about-turn
// brings the team back exactly two rows over.
table southeast_step(angle: Int) -> Point {
  0    => Point { x: 16, y: 0 }
  1    => Point { x: 16, y: 4 }
  2    => Point { x: 14, y: 8 }
  3    => Point { x: 12, y: 12 }
  4    => Point { x: 8, y: 14 }
  else => Point { x: 4, y: 16 }
}

// The step that's taken while turning from one heading to another.
pub fn stride(from: Heading, to: Heading) -> Point {
  claim result.is_a_step_from(Point { x: 0, y: 0 })
  claim if compass(from) is some(facing) and (to - from).abs() <= 1 {
    facing.exact_distance(Point { x: 0, y: 0 }, result) == pace
  }

  angle = (from + to).floor_mod(24)
  step = southeast_step(angle % 6)
  match angle / 6 {
    0 => step
    1 => Point { x: -step.y, y: step.x }
    2 => Point { x: -step.x, y: -step.y }
    else => Point { x: step.y, y: -step.x }
  }
}

// One step straight ahead.
pub fn forward(heading: Heading) -> Point { stride(heading, heading) }

// One step to the side.
pub fn sideways(heading: Heading, side: Side) -> Point {
  // Left and right are the oxen's own. If they face east, north is on their left.
  claim if forward(heading) returns ahead {
    match side {
      :left => result.x == ahead.y and result.y == -ahead.x
      :right => result.x == -ahead.y and result.y == ahead.x
    }
  }

  forward(heading + side.sign * quarter_turn)
}

pub type Compass = east | south | west | north

// None in the middle of a turn.
pub fn compass(heading: Heading) -> Compass? {
  match heading.floor_mod(12) {
    0 => :east
    3 => :south
    6 => :west
    9 => :north
    else => none
  }
}

// How far one point is beyond another in this direction, wherever it is to the side.
pub spec fn Compass.exact_distance(self, from: Point, to: Point) -> Int {
  along = if self is :east | :west { to.x - from.x } else { to.y - from.y }
  if self is :east | :south { along } else { -along }
}

pub fn Compass.distance(self, from: Point, to: Point) -> Int {
  claim result == @exact_distance(from, to)

  match self {
    :east => to.x - from.x
    :south => to.y - from.y
    :west => from.x - to.x
    :north => from.y - to.y
  }
}
