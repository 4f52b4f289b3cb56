// A chocolate on a doily, with a letter on each side that can rest against a fence.
import ../rules/piece { Piece }
import ../scene/floor
import ../scene/route { Pose }
import ../scene/vector { Vector, toward }
import ../words
import ./chocolate { Sprite }
import ./ink { Pen }

pub const size = 220.0
const zoom = 2.7
const center = Vector { x: size / 2.0, y: size / 2.0 }

pub fn paint(pen: Pen, sprite: Sprite, piece: Piece) {
  for degrees in 0..360 by 12 {
    ink.disc(pen, center + toward(F64(degrees)) * 98.0, 11.0, ink.cream)
  }

  ink.disc(pen, center, 100.0, ink.cream)
  for side in piece.sides() {
    foot = center + toward(F64(side)) * (floor.gap(piece.shape, side) * zoom + 4.0)
    half = toward(F64(side + 90)) * 42.0
    ink.dashes(pen, [foot - half, foot + half], "#a8763a", 1.5)
    ink.label(pen, words.side_name(piece, side), foot + toward(F64(side)) * 13.0, "#6b4218")
  }

  sprite.paint(pen, Pose { position: center, heading: 0.0 }, zoom: zoom)
}
