// A piece's ride past every fence, and whether it fits the box at the end.
import ./angle { Angle }
import ./fence { Fence, Passage, Steer }
import ./piece { Piece, ends_settle_alike }

part proofs/ride

// What happens at each fence to a piece that's dropped with the heading `start`.
pub fn passages(piece: Piece, fences: [Fence], start: Angle) -> List<Passage> {
  claim result.size == fences.size
  claim if fences.size > 0 { result[0] == fences[0].pass(piece, start) }
  claim every at in 1..fences.size { result[at] == fences[at].pass(piece, result[at - 1].heading) }

  var passed = List<Passage>()
  for next in fences {
    passed.push(next.pass(piece, passed.last()?.heading else start))
  }

  passed
}

// The heading with which a piece reaches the end of the belt.
pub fn arrival(piece: Piece, fences: [Fence], start: Angle) -> Angle {
  claim result
    == if fences.is_empty() {
      start
    } else {
      passages(piece, fences, start)[fences.size - 1].heading
    }

  claim result == heading_after(piece, fences, start)

  passed = passages(piece, fences, start)
  prove every at in 0..fences.size {
    heading_after(piece, fences[at + 1..], passed[at].heading)
      == heading_after(piece, fences, start)
  }

  passed.last()?.heading else start
}

// The heading that the box's pockets are cut for. Of those that a fence can leave a piece with, it
// is the nearest to facing forward.
pub fn pocket(piece: Piece) -> Angle {
  claim never panics
  claim can_leave_with(piece, result)
  claim every other in 0..360 {
    if can_leave_with(piece, other) { min(result, 360 - result) <= min(other, 360 - other) }
  }

  headings = piece.sides().flat_map(side => Steer.all.map(steer => steer.release(side)))
  prove every side in piece.sides() {
    headings.has(Steer.down.release(side)) and headings.has(Steer.up.release(side))
  }

  prove every other in 0..360 {
    if can_leave_with(piece, other) { headings.has(other) }
  } by {
    prove Steer.up.release(angle.wrap(90 - other)) == other
    prove Steer.down.release(angle.wrap(270 - other)) == other
  }

  headings.min_by(heading => angle.signed(heading).abs()) else panic("every piece has a side")
}

// Whether a piece with this heading has a side that lies along the belt.
spec fn can_leave_with(piece: Piece, heading: Angle) -> Bool {
  piece.rests_on(angle.wrap(90 - heading)) or piece.rests_on(angle.wrap(270 - heading))
}

pub fn is_packed(piece: Piece, fences: [Fence], start: Angle) -> Bool {
  claim never panics
  claim terminates
  claim result == (heading_after(piece, fences, start) == pocket(piece))

  arrival(piece, fences, start) == pocket(piece)
}

// A piece's arrival, in a form that a claim can ask of fences that nobody has built.
pub spec fn heading_after(piece: Piece, fences: [Fence], heading: Angle) -> Angle {
  next = fences.first() else return heading
  heading_after(piece, fences[1..], next.pass(piece, heading).heading)
}

pub proof fn one_after_another(piece: Piece, first: [Fence], second: [Fence], heading: Angle) {
  claim heading_after(piece, first + second, heading)
    == heading_after(piece, second, heading_after(piece, first, heading))

  if first.size > 0 {
    one_after_another(piece, first[1..], second, first[0].pass(piece, heading).heading)
  }
}

// Whether these fences pack the piece however it's dropped.
pub spec fn packs_all(piece: Piece, fences: [Fence]) -> Bool {
  every start in 0..360 { heading_after(piece, fences, start) == pocket(piece) }
}

pub proof fn packs_all_is_true(piece: Piece, fences: [Fence]) {
  claim packs_all(piece, fences) == every start in 0..360 { is_packed(piece, fences, start) }
}

// Pieces that leave a fence on the same side behave alike afterward, however they were dropped.
pub proof fn alike_afterward(piece: Piece, fences: [Fence], a: Angle, b: Angle, at: Int) {
  require 0 <= at < fences.size
  require passages(piece, fences, a)[at].side == passages(piece, fences, b)[at].side
  claim every later in at..fences.size {
    passages(piece, fences, a)[later] == passages(piece, fences, b)[later]
  }

  claim is_packed(piece, fences, a) == is_packed(piece, fences, b)
  decreases fences.size - at

  if at + 1 < fences.size { alike_afterward(piece, fences, a, b, at + 1) }
}

// The factory has no sensors, so no line can pack a piece whose two ends feel the same.
pub proof fn symmetry_cannot_be_packed(piece: Piece, fences: [Fence]) {
  require piece.is_symmetrical()
  claim not packs_all(piece, fences)

  ends_stay_opposite(piece, fences, 0)
}
