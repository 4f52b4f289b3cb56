// The lemmas behind `symmetry_cannot_be_packed`.
part of ride

proof fn ends_stay_opposite(piece: Piece, fences: [Fence], heading: Angle) {
  require piece.is_symmetrical()
  claim heading_after(piece, fences, angle.wrap(heading + 180))
    == angle.wrap(heading_after(piece, fences, heading) + 180)

  if fences.size > 0 {
    ends_leave_opposite(piece, fences[0], heading)
    ends_stay_opposite(piece, fences[1..], fences[0].pass(piece, heading).heading)
  }
}

proof fn ends_leave_opposite(piece: Piece, next: Fence, heading: Angle) {
  require piece.is_symmetrical()
  claim next.pass(piece, angle.wrap(heading + 180)).heading
    == angle.wrap(next.pass(piece, heading).heading + 180)

  prove next.facing(angle.wrap(heading + 180)) == angle.wrap(next.facing(heading) + 180)

  ends_settle_alike(piece, next.facing(heading))
}
