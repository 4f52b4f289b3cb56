import ./mold { Mold }
import ./samples { bar, down, random_mold, sharp, up }
import ./shape { Corner, Point, Shape }

expect fence.settings.size == 26

test "a shallow fence catches a bar's long side, and a steep one its end" {
  expect down(60).pass(bar(), 0) == Passage { side: 270, heading: 0 }
  expect down(65).pass(bar(), 0) == Passage { side: 0, heading: 270 }
  expect up(60).pass(bar(), 0) == Passage { side: 90, heading: 0 }
  expect up(65).pass(bar(), 0) == Passage { side: 0, heading: 90 }
}

test "each fence gets the piece as the last one left it" {
  fences = [down(80), down(80), up(20)]
  expect passages(bar(), fences, 10).map(passage => passage.side) == [0, 90, 270]
  expect passages(bar(), fences, 10).map(passage => passage.heading) == [270, 180, 180]
  expect not is_packed(bar(), fences, 10) and is_packed(bar(), fences, 190)
}

test "with no fences, only a piece that's dropped facing forward is packed" {
  piece = bar()
  expect angle.every_angle.filter(start => is_packed(piece, [], start)) == [0]
}

test "a piece with no level side gets a pocket that's turned a little" {
  corners: List<Corner> = [sharp(0, -60), sharp(50, 50), sharp(-50, 40)]

  // Its base runs 5.7 degrees clockwise of level.
  expect pocket(Piece(Shape { corners, balance: Point { x: 0, y: 10 } })) == 354
}

test "a homemade piece's pocket is the nearest to forward that any fence leaves it" (
  own_mold: Mold,
  seed: u32,
) {
  for made in [own_mold, random_mold(seed)] {
    piece = Piece(made.shape())
    given = angle.every_angle.flat_map(
      start => [down(45), up(45)].map(only => only.pass(piece, start).heading)
    )
    wanted = pocket(piece)
    expect given.has(wanted)
    expect given.map(heading => min(heading, 360 - heading)).min() == min(wanted, 360 - wanted)
  }
}
