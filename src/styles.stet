// The colors that the field, the cards and the maps share.
import extra/tui { Color, Style }
import ./team { Pair }

pub const black: Color = :numbered(16)

// For colored text off the field, since the terminal's own background may be any color.
pub fn on_black(color: Color) -> Style { Style { color, background: black } }

// For what has to stand out: a head that's swung in warning, a habit's letter or a failed save.
pub const alert = Style { color: :numbered(226), background: black, bold: true, reverse: true }

pub fn coat(pair: Pair) -> Color {
  match pair.mind.memory.temper {
    :quick => :numbered(231)
    :lark => :numbered(223)
    :duke => :numbered(216)
    :stone => :numbered(250)
  }
}
