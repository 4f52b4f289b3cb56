import ./assortment { Kind }
import ./line { Line }
import ./samples { bar, down, random_mold, up }

test "the first fence sorts a bar's angles into a strand for each side" {
  all = strands(bar(), [down(45)])
  expect all.map(strand => strand.passages[0].side) == [270, 180, 90, 0]
  expect all.map(strand => strand.starts.size) == [127, 53, 127, 53]
  expect all.map(strand => strand.middle()) == [45, 135, 225, 315]
  expect packed_angles(all) == 127
  expect stubborn(all)?.middle() == 135
}

test "a second fence knocks the bar off its ends, and four strands make two ropes" {
  all = strands(bar(), [down(45), down(45)])
  expect ropes(all, 0).size == 4
  expect ropes(all, 1).map(rope => rope.strands) == [[0, 1], [2, 3]]
  expect ropes(all, 1).map(rope => (rope.passage.heading, rope.angle_count))
    == [(0, 180), (180, 180)]
}

test "with no fences, all but one angle is rejected" {
  all = strands(bar(), [])
  expect packed_angles(all) == 1 and stubborn(all)?.middle() == 180
}

test "a line that works has no exception" {
  all = strands(Piece(Kind.drop.shape()), [down(20), up(70)])
  expect packed_angles(all) == 360 and stubborn(all) is none
}

test "each strand is one arc about its middle, and the packed angles are counted" (
  seed: u32,
  built: Line,
) {
  (piece, fences) = (Piece(random_mold(seed).shape()), built.fences())
  (all, pocket) = (strands(piece, fences), ride.pocket(piece))
  expect packed_angles(all)
    == angle.every_angle.count(start => ride.arrival(piece, fences, start) == pocket)
  for strand in all {
    beginning = strand.middle() - strand.starts.size / 2
    arc = List.filled_by(strand.starts.size, step => angle.wrap(beginning + step))
    expect arc.sorted() == strand.starts
  }
}
