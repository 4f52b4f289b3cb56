import ./assortment { Kind }
import ./line { Line }
import ./samples { bar, down, up }

fn tally(batch: Batch) -> (Int, Int, Int) { (batch.packed, batch.rejected, batch.to_come) }

test "each piece is counted once, as it arrives" {
  var batch = Batch(bar(), [down(45)], [0, 180, 90, 200])
  for expected in [(1, 0, 3), (1, 1, 2), (2, 1, 1), (2, 2, 0), (2, 2, 0)] {
    batch.receive()
    expect tally(batch) == expected
  }

  expect batch.is_over() and not batch.filled_the_box()
  expect [0, 1, 2, 3].map(number => batch.place_of(number)) == [0, 0, 1, 1]
}

test "lucky drops don't hide the stubborn exception" {
  batch = Batch(bar(), [down(45)], [0, 0, 0])
  expect batch.riders.map(rider => rider.start) == [0, 0, 135]
}

test "a line that works fills the box when the last piece arrives" {
  var batch = Batch(Piece(Kind.drop.shape()), [down(20), up(70)], [17, 230])
  batch.receive()
  expect not batch.filled_the_box()
  batch.receive()
  expect batch.filled_the_box()
}

fn ended(take batch: Batch) -> Batch {
  while not batch.is_over() { batch.receive() }
  batch
}

fn angles(batch: Batch) -> List<Angle> { batch.riders.map(rider => rider.start) }

test "a repeat is counted from 0, and with the same fences has the same riders" (
  kind: Kind,
  built: Line,
  changed: Line,
  drops: [Angle; dozen],
) {
  first = ended(Batch(Piece(kind.shape()), built.fences(), drops))
  second = ended(first.again(changed.fences()))
  third = second.again(changed.fences())
  expect third.riders == second.riders and tally(third) == (0, 0, 12)
  expect third.again(built.fences()).riders == first.riders
}

test "a repeat keeps its last piece, though another strand is now the stubborn one, or none is" {
  first = Batch(Piece(Kind.drop.shape()), [down(20), up(45)], [17, 230, 5])
  expect angles(first) == [17, 230, 180]
  expect angles(first.again([down(20), down(45)])) == [17, 230, 180]
  expect angles(first.again([down(20), up(70)])) == [17, 230, 180]
}

test "luck can't fill the box in a repeat, and the last piece comes back afterward" {
  first = ended(Batch(bar(), [up(45)], [10, 80, 200]))
  expect angles(first) == [10, 80, 45] and tally(first) == (1, 2, 0)

  // This fence packs those three, but only 127 of the 360.
  lucky = ended(first.again([down(45)]))
  expect angles(lucky) == [10, 80, 135] and tally(lucky) == (2, 1, 0)
  expect lucky.has_stand_in() and not first.has_stand_in()
  expect lucky.again([down(45)]).riders == lucky.riders
  expect lucky.again([up(45)]).riders == first.riders and lucky.again([up(45)]).last_time == 2
}

test "the Heart's second fence, flipped, packs the pieces on A as well as those on B" (
  drops: [Angle; dozen],
) {
  heart = Piece(Kind.heart.shape())
  [a, b, _] = heart.sides() else panic("it has three sides")
  first = ended(Batch(heart, [down(20), up(40), down(60), down(80)], drops))
  second = first.again([down(20), down(40), down(60), down(80)])
  expect angles(second) == angles(first) and second.last_time == first.packed
  for number, start in angles(first) {
    side = down(20).pass(heart, start).side
    expect first.riders[number].is_packed == (side == b)
    expect second.riders[number].is_packed == (side == a or side == b)
  }
}

type Arrivals = Int where 0 <= it <= 3

test "last time is the count of the latest earlier run that reached its end" (
  kind: Kind,
  drops: [Angle; 3],
  runs: [(Line, Arrivals); 5],
) {
  var batch = Batch(Piece(kind.shape()), [], drops), full_counts = List<Int>()
  for (built, arrivals) in runs {
    expect batch.last_time == full_counts.last()
    for _ in 0..arrivals { batch.receive() }
    if arrivals == 3 { full_counts.push(batch.packed) }
    batch = batch.again(built.fences())
  }
}
