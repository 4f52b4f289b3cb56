import ../rules/piece { Piece }
import ../rules/ride
import ../rules/samples { random_mold }

test "under each fence, the ropes count the pieces that leave it with each heading" (
  seed: u32,
  built: Line,
) {
  piece = Piece(random_mold(seed).shape())
  all = crossings(built, braid.strands(piece, built.fences()))
  expect all.size == built.fences().size
  for station, held in built.stations {
    if held is none { continue }
    passed = built.fences_before(station + 1)
    var counts = Map<Angle, Int>()
    for start in 0..360 {
      counts.get_or_insert(ride.arrival(piece, passed, start), 0) += 1
    }

    crossing =
      all.first_where(it => it.x == floor.pivot_x(station)) else panic("each fence has a crossing")
    expect crossing.ropes.size == counts.size
    expect Map.of(crossing.ropes, rope => (rope.passage.heading, rope.angle_count)) == counts
  }
}
