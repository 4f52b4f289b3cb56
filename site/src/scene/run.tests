import ../rules/assortment { Kind }
import ./floor

test "pieces on the belt never touch each other" (kind: Kind, built: Line, drops: [Angle; 3]) {
  var moving = Run(Piece(kind.shape()), built, drops)
  while not moving.batch.is_over() {
    moving.advance(10.0)
    riding = moving.poses().filter(pose => pose.position.x < floor.belt_end)
    for number in 1..riding.size {
      expect (riding[number].position - riding[number - 1].position).length() > 60.0
    }
  }
}
