import ../rules/fence
import ../rules/piece { Piece }
import ../rules/ride
import ../rules/samples { crowded_mold, down, random_mold }

test "under each fence, the ropes count the pieces that leave it with each heading" (
  seed: u32,
  built: Line,
) {
  piece = Piece(random_mold(seed).shape())
  all = crossings(built, braid.strands(piece, built.fences()))
  expect all.size == built.fences().size
  for station, held in built.stations {
    if held is none { continue }
    passed = built.fences_before(station + 1)
    var counts = Map<Angle, Int>()
    for start in 0..360 {
      counts.get_or_insert(ride.arrival(piece, passed, start), 0) += 1
    }

    crossing =
      all.first_where(it => it.x == floor.pivot_x(station)) else panic("each fence has a crossing")
    expect crossing.ropes.size == counts.size
    expect Map.of(crossing.ropes, rope => (rope.passage.heading, rope.angle_count)) == counts
  }
}

fn expect_tags_to_be_readable(piece: Piece, built: Line) {
  for crossing in crossings(built, braid.strands(piece, built.fences())) {
    tags = crossing.tags()
    from_the_top = crossing.ropes.sorted_by(rope => angle.signed(rope.passage.heading))
    expect tags.map(tag => tag.0) == from_the_top.map(rope => rope.passage.side)
    for number, (_, place) in tags {
      expect 9.0 <= place.y <= height - 9.0
      expect (place.y - crossing.knot(from_the_top[number]).y).abs() < 40.0
      if number > 0 { expect place.y - tags[number - 1].1.y > 17.9 }
    }
  }
}

test "two ropes that leave almost together have letters that can both be read" {
  built = Line { stations: [down(20), down(55), down(45), each(fence.settings), none] }
  expect_tags_to_be_readable(Piece(crowded_mold.shape()), built)
}

test "each rope's letter is near its knot, and clear of the others and the edges" (
  seed: u32,
  built: Line,
) {
  expect_tags_to_be_readable(Piece(random_mold(seed).shape()), built)
}
