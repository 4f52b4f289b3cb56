// A piece's ride past every fence, and whether it fits the box at the end.
import ./angle { Angle }
import ./fence { Fence, Passage, Steer }
import ./piece { Piece }

// What happens at each fence to a piece that's dropped with the heading `start`.
pub fn passages(piece: Piece, fences: [Fence], start: Angle) -> List<Passage> {
  claim result.size == fences.size
  claim if fences.size > 0 { result[0] == fences[0].pass(piece, start) }
  claim every at in 1..fences.size { result[at] == fences[at].pass(piece, result[at - 1].heading) }

  var passed = List<Passage>()
  for next in fences {
    passed.push(next.pass(piece, passed.last()?.heading else start))
  }

  passed
}

// The heading with which a piece reaches the end of the belt.
pub fn arrival(piece: Piece, fences: [Fence], start: Angle) -> Angle {
  passages(piece, fences, start).last()?.heading else start
}

// The heading that the box's pockets are cut for. Of those that a fence can leave a piece with, it
// is the nearest to facing forward.
pub fn pocket(piece: Piece) -> Angle {
  headings = piece.sides().flat_map(side => Steer.all.map(steer => steer.release(side)))
  headings.min_by(heading => angle.signed(heading).abs()) else panic("every piece has a side")
}

pub fn is_packed(piece: Piece, fences: [Fence], start: Angle) -> Bool {
  arrival(piece, fences, start) == pocket(piece)
}

// Pieces that leave a fence on the same side behave alike afterward, however they were dropped.
pub proof fn alike_afterward(piece: Piece, fences: [Fence], a: Angle, b: Angle, at: Int) {
  require 0 <= at < fences.size
  require passages(piece, fences, a)[at].side == passages(piece, fences, b)[at].side
  claim every later in at..fences.size {
    passages(piece, fences, a)[later] == passages(piece, fences, b)[later]
  }

  claim is_packed(piece, fences, a) == is_packed(piece, fences, b)
  decreases fences.size - at

  if at + 1 < fences.size { alike_afterward(piece, fences, a, b, at + 1) }
}
