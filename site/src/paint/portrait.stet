// A chocolate on a doily, with a letter on each side that can rest against a fence.
import ../rules/angle
import ../rules/piece { Piece, Side }
import ../scene/floor
import ../scene/route { Pose }
import ../scene/vector { Vector, toward }
import ../words
import ./chocolate { Sprite }
import ./ink { Pen }

pub const size = 220.0
const zoom = 2.7
const letter_width = 17.0
const center = Vector { x: size / 2.0, y: size / 2.0 }

pub fn paint(pen: Pen, sprite: Sprite, piece: Piece) {
  for degrees in 0..360 by 12 {
    ink.disc(pen, center + toward(F64(degrees)) * 98.0, 11.0, ink.cream)
  }

  ink.disc(pen, center, 100.0, ink.cream)
  for side in piece.sides() {
    foot = center + toward(F64(side)) * (floor.gap(piece.shape, side) * zoom + 4.0)
    half = toward(F64(side + 90)) * 42.0
    ink.dashes(pen, [foot - half, foot + half], "#a8763a", 1.5)
  }

  // Each letter has a patch of doily, so that no other side's dashes run through it.
  for side, place in letter_places(piece) {
    ink.disc(pen, place, letter_width / 2.0, ink.cream)
    ink.label(pen, words.side_name(piece, side), place, "#6b4218")
  }

  sprite.paint(pen, Pose { position: center, heading: 0.0 }, zoom: zoom)
}

fn beside(piece: Piece, degrees: Int) -> Vector {
  center + toward(F64(degrees)) * (floor.gap(piece.shape, angle.wrap(degrees)) * zoom + 17.0)
}

// Neighbors that would overlap edge away from each other around the piece, a degree at a time.
fn letter_places(piece: Piece) -> Map<Side, Vector> {
  sides = piece.sides()
  var directions = sides.map(side => Int(side))
  for _ in 0..180 {
    crowded = List.filled_by(sides.size, number => number).first_where(number => {
      next = (number + 1) % sides.size
      apart = beside(piece, directions[next]) - beside(piece, directions[number])
      next != number and apart.length() < letter_width
    }) else break

    directions[crowded] -= 1
    directions[(crowded + 1) % sides.size] += 1
  }

  var places = Map<Side, Vector>()
  for number, side in sides { places[side] = beside(piece, directions[number]) }
  places
}
