// How a piece settles against a fence.
//
// The belt presses the piece toward the fence, just as gravity presses a die toward a table. So the
// piece rolls whichever way brings its balance point closer, and stops when neither way does.
import ./angle { Angle, wrap }
import ./shape { Shape }

part proofs/piece

// A part of the outline that a piece can rest on, which is usually flat but may be a rounded
// corner. It's known by the direction that it faces when the piece faces forward.
pub type Side = Angle

// A shape, with its reach in every direction worked out once.
pub type Piece { pub readonly shape: Shape, reaches: List<Int> }
  claim @reaches.size == 360
  claim every direction in 0..360 { @reaches[direction] == @shape.reach(direction) }

pub fn Piece.new(shape: Shape) -> Piece {
  claim result.shape == shape

  Piece { shape, reaches: List.filled_by(360, direction => shape.reach(direction)) }
}

// Whether the balance point is closer to a fence in direction `a` than to one in direction `b`. A
// tie goes to the smaller angle, so that one side never counts as two.
fn Piece.is_closer(self, a: Angle, b: Angle) -> Bool {
  claim if result { @shape.reach(a) <= @shape.reach(b) } else { @shape.reach(a) >= @shape.reach(b) }

  @reaches[a] < @reaches[b] or (@reaches[a] == @reaches[b] and a < b)
}

pub fn Piece.rests_on(self, side: Side) -> Bool {
  @is_closer(side, wrap(side - 1)) and @is_closer(side, wrap(side + 1))
}

// The sides that can stay against a fence, in clockwise order.
pub fn Piece.sides(self) -> List<Side> {
  claim every side in 0..360 { result.has(side) == @rests_on(side) }
  claim result.size > 0
  claim result.all_distinct(side => side)

  proof angle.no_angle_is_missing()

  // There's a side, since a piece settles somewhere.
  prove @rests_on(@settle(0))
  prove angle.every_angle.all_distinct(side => side)
  angle.every_angle.filter(side => @rests_on(side))
}

// The sides are numbered clockwise, from 0.
pub fn Piece.side_number(self, side: Side) -> Int { @sides().count(other => other < side) }

// Which way the point of contact moves as the piece starts to roll, where 1 is clockwise. A tie
// goes the same way on every corner, so that it can't tell two like corners apart.
pub fn Piece.tipping(self, facing: Angle) -> Int {
  claim result == 1 or result == -1
  claim @shape.reach(wrap(facing + result)) <= @shape.reach(wrap(facing - result))

  if @reaches[wrap(facing + 1)] < @reaches[wrap(facing - 1)] { 1 } else { -1 }
}

// The side that ends up against a fence, when the piece meets it with `facing` turned toward it.
pub fn Piece.settle(self, facing: Angle) -> Side {
  claim terminates
  claim if @rests_on(facing) { result == facing }

  // It rolls one way until it rests, and never climbs over a corner or skips a side.
  claim @comes_to_rest(facing, result)

  // No piece is left teetering: a nudge either way wouldn't bring its balance point closer.
  claim @shape.reach(result) <= @shape.reach(wrap(result - 1))
  claim @shape.reach(result) <= @shape.reach(wrap(result + 1))

  step = @tipping(facing)
  var at = facing
  while @is_closer(wrap(at + step), at) {
    invariant @rolls_down(facing, at, step)
    decreases (@reaches[at] - Int.min_value(), at)

    at = wrap(at + step)
  }

  at
}

// Whether the piece rolls downhill from `facing`, the way that it tips, and stops on this side.
pub spec fn Piece.comes_to_rest(self, facing: Angle, side: Side) -> Bool {
  @rests_on(side) and @rolls_down(facing, side, @tipping(facing))
}

// The outline, the balance point and the incoming angle leave a piece no choice of side.
pub proof fn only_one_side(a: Piece, b: Piece, facing: Angle, side_a: Side, side_b: Side) {
  require a.shape == b.shape
  claim if a.comes_to_rest(facing, side_a) and b.comes_to_rest(facing, side_b) { side_a == side_b }
}

// Whether a half turn leaves the balance point just as far from every fence. That leaves out a
// piece that could lie equally well at 359 degrees and at 0, as a round one can, since it has to
// stop somewhere.
pub spec fn Piece.is_symmetrical(self) -> Bool {
  @shape.reach(359) != @shape.reach(0) and every direction in 0..360 {
    @shape.reach(direction) == @shape.reach(wrap(direction + 180))
  }
}

// A fence treats a symmetrical piece's two ends alike.
pub proof fn ends_settle_alike(piece: Piece, facing: Angle) {
  require piece.is_symmetrical()
  claim piece.settle(wrap(facing + 180)) == wrap(piece.settle(facing) + 180)

  spec (opposite, side) = (wrap(facing + 180), piece.settle(facing))
  prove piece.tipping(opposite) == piece.tipping(facing)
  ends_roll_alike(piece, facing, side, piece.tipping(facing))
  prove piece.comes_to_rest(opposite, wrap(side + 180))
  only_one_side(piece, piece, opposite, piece.settle(opposite), wrap(side + 180))
}

// Whether every degree of the roll from `from` to `to` brings the balance point closer.
spec fn Piece.rolls_down(self, from: Angle, to: Angle, step: Int) -> Bool {
  every at in 0..360 {
    if step == 1 {
      if wrap(at - from) < wrap(to - from) { @is_closer(wrap(at + 1), at) }
    } else {
      if wrap(from - at) < wrap(from - to) { @is_closer(wrap(at - 1), at) }
    }
  }
}
