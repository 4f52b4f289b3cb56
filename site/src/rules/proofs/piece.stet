// The lemmas behind `ends_settle_alike`.
part of piece

proof fn ends_roll_alike(piece: Piece, from: Angle, to: Angle, step: Int) {
  require piece.is_symmetrical() and piece.rolls_down(from, to, step)
  claim piece.rolls_down(wrap(from + 180), wrap(to + 180), step)

  spec (far_from, far_to) = (wrap(from + 180), wrap(to + 180))
  prove every at in 0..360 {
    if step == 1 {
      if wrap(at - far_from) < wrap(to - from) { piece.is_closer(wrap(at + 1), at) }
    } else {
      if wrap(far_from - at) < wrap(from - to) { piece.is_closer(wrap(at - 1), at) }
    }
  } by {
    slopes_alike(piece, at)
    prove wrap(at - far_from) == wrap(wrap(at + 180) - from)
    prove wrap(far_from - at) == wrap(from - wrap(at + 180))
  }
}

proof fn slopes_alike(piece: Piece, at: Angle) {
  spec opposite = wrap(at + 180)

  require piece.is_symmetrical()

  claim piece.is_closer(wrap(at + 1), at) == piece.is_closer(wrap(opposite + 1), opposite)
  claim piece.is_closer(wrap(at - 1), at) == piece.is_closer(wrap(opposite - 1), opposite)
}
