// How the oxen and the plow look on the field.
import extra/tui { Color, Frame, Style }
import ./field { Field }
import ./geometry { Point }
import ./scenery
import ./team { Pair, Team }
import ./styles

// A head points the way that it faces.
table head(twelfths: Int) -> Str {
  0      => "►"
  1 or 2 => "◢"
  3      => "▼"
  4 or 5 => "◣"
  6      => "◄"
  7 or 8 => "◤"
  9      => "▲"
  else   => "◥"
}

fn put(edit frame: Frame, at: Point, text: Str, style: Style) {
  frame.put(at.cell().column, at.cell().row, text, style)
}

// Draws a character over the ground that's there.
fn put_over(edit frame: Frame, land: Field, at: Point, text: Str, color: Color) {
  put(edit frame, at, text, Style {
    color,
    background: scenery.shade(land.at(at.cell())),
    bold: true,
  })
}

// Pairs overlap in a tight turn. So heads go on after bodies, and swung heads go on last, where
// nothing but another warning can hide them.
pub fn put_team(edit frame: Frame, land: Field, oxen: Team) {
  put_plow(edit frame, land, oxen)
  for pair in reverse oxen.pairs { put_bodies(edit frame, land, pair) }
  for pair in reverse oxen.pairs { put_heads(edit frame, land, pair) }
  for pair in reverse oxen.pairs { put_swung_heads(edit frame, pair) }
}

// The plow is drawn at the front of the ground that it has cut, with the plowman behind it.
fn put_plow(edit frame: Frame, land: Field, oxen: Team) {
  chain = oxen.pairs[team.pair_count - 1].pose.at.minus(oxen.plow)
  for eighths in [5, 6] {
    put_over(edit frame, land, along(oxen.plow, chain, eighths), "·", styles.black)
  }

  put_over(edit frame, land, oxen.plow, "@", :numbered(231))
  put(edit frame, along(oxen.plow, chain, 3), "V", Style {
    color: :numbered(231),
    background: :numbered(24),
    bold: true,
  })
}

fn along(start: Point, line: Point, eighths: Int) -> Point {
  start.plus(Point { x: line.x * eighths / 8, y: line.y * eighths / 8 })
}

fn put_bodies(edit frame: Frame, land: Field, pair: Pair) {
  (left, right) = pair.oxen()
  ahead = geometry.forward(pair.pose.heading)
  put_over(edit frame, land, pair.pose.at, "─", styles.coat(pair))

  // There's room for a back behind the head only where the oxen walk along a row.
  if ahead.y == 0 {
    for ox in [left, right] {
      put_over(edit frame, land, ox.minus(ahead), "■", styles.coat(pair))
    }
  }
}

fn put_heads(edit frame: Frame, land: Field, pair: Pair) {
  (left, right) = pair.oxen()
  for ox in [left, right] {
    put_over(edit frame, land, ox, head(pair.pose.heading.floor_mod(12)), styles.coat(pair))
  }
}

fn put_swung_heads(edit frame: Frame, pair: Pair) {
  side = pair.mind.head() else return
  swung = pair.pose.heading + side.sign * geometry.quarter_turn
  (left, right) = pair.oxen()
  for ox in [left, right] { put(edit frame, ox, head(swung.floor_mod(12)), styles.alert) }
}
