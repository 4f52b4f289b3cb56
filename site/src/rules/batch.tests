import ./assortment { Kind }
import ./samples { bar, down, up }

fn tally(batch: Batch) -> (Int, Int, Int) { (batch.packed, batch.rejected, batch.to_come) }

test "each piece is counted once, as it arrives" {
  var batch = Batch(bar(), [down(45)], [0, 180, 90, 200])
  for expected in [(1, 0, 3), (1, 1, 2), (2, 1, 1), (2, 2, 0), (2, 2, 0)] {
    batch.receive()
    expect tally(batch) == expected
  }

  expect batch.is_over() and not batch.filled_the_box()
  expect [0, 1, 2, 3].map(number => batch.place_of(number)) == [0, 0, 1, 1]
}

test "lucky drops don't hide the stubborn exception" {
  batch = Batch(bar(), [down(45)], [0, 0, 0])
  expect batch.riders.map(rider => rider.start) == [0, 0, 135]
}

test "a line that works fills the box when the last piece arrives" {
  var batch = Batch(Piece(Kind.drop.shape()), [down(20), up(70)], [17, 230])
  batch.receive()
  expect not batch.filled_the_box()
  batch.receive()
  expect batch.filled_the_box()
}
