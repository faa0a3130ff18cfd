// How the ground looks. Each kind has its own characters, so the game can be played without color.
import extra/tui { Color, Frame, Style }
import ./field { Field, Grain, Ground, columns }
import ./geometry { Cell }

// The color behind a cell's character.
pub table shade(ground: Ground) -> Color {
  :hedge     => :numbered(22)
  :tree      => :numbered(28)
  :sod       => :numbered(64)
  :furrow(_) => :numbered(94)
}

// Each differs from its shade even on a terminal with 16 colors.
table ink(ground: Ground) -> Color {
  :hedge     => :numbered(29)
  :tree      => :numbered(120)
  :sod       => :numbered(107)
  :furrow(_) => :numbered(52)
}

table furrow_mark(grain: Grain) -> Str {
  :level   => "═"
  :falling => "\u{2572}"
  :upright => "║"
  :rising  => "\u{2571}"
}

fn mark(ground: Ground, cell: Cell) -> Str {
  // This scatters leaves and tufts without an obvious pattern.
  speckle = (cell.column * 61 + cell.row * 97).pow(2) % 1009 % 11
  match ground {
    :hedge => if speckle < 4 { "%" } else { "#" }
    :tree => "♣"
    :sod => if speckle == 1 { "," } else if speckle == 5 { "'" } else { " " }
    :furrow(grain) => furrow_mark(grain)
  }
}

pub fn style(ground: Ground) -> Style { Style { color: ink(ground), background: shade(ground) } }

pub fn put_ground(edit frame: Frame, at: Cell, ground: Ground) {
  frame.put(at.column, at.row, mark(ground, at), style(ground))
}

// Returns a picture of the whole field, with a character for each cell.
pub fn picture(land: Field) -> Frame {
  var frame = Frame.new((columns, field.rows))
  for row in 0..field.rows {
    for column in 0..columns {
      cell = Cell { column, row }
      put_ground(edit frame, cell, land.at(cell))
    }
  }

  frame
}
