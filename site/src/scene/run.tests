import ../rules/assortment { Kind }
import ../rules/batch { dozen }
import ../rules/ride
import ../rules/samples { random_mold }
import ./floor

test "pieces on the belt never touch each other" (kind: Kind, built: Line, drops: [Angle; 3]) {
  var moving = Run(Piece(kind.shape()), built, drops)
  while not moving.batch.is_over() {
    moving.advance(10.0)
    riding = moving.poses().filter(pose => pose.position.x < floor.belt_end)
    for number in 1..riding.size {
      expect (riding[number].position - riding[number - 1].position).length() > 60.0
    }
  }
}

test "a piece ends up in the box, and is counted as packed, just when it faces as the pockets do" (
  seed: u32,
  built: Line,
  drops: [Angle; dozen],
) {
  piece = Piece(random_mold(seed).shape())
  pockets = List.filled_by(dozen, place => pocket_position(place))
  var moving = Run(piece, built, drops)
  moving.finish()
  var boxed = 0, binned = 0
  for pose in moving.poses() {
    is_boxed = pockets.any(pocket => (pocket - pose.position).length() < 0.001)
    expect is_boxed == (pose.heading.floor_mod(360.0) == F64(ride.pocket(piece)))
    if is_boxed { boxed += 1 } else if pose.position.x > floor.belt_end { binned += 1 }
  }

  expect (boxed, binned) == (moving.batch.packed, moving.batch.rejected) and boxed + binned == dozen
}
