import ../rules/assortment { Kind }
import ../rules/mold { Mold }
import ../rules/samples { down, up }
import ../rules/shape { Shape }
import ./vector { toward }

// The circles at a piece's corners, as centers and radii on the floor.
fn circles(outline: Shape, pose: Pose) -> List<(Vector, F64)> {
  scale = floor.scale_of(outline)
  outline.corners.map(corner => {
    across = toward(pose.heading) * F64(corner.x - outline.balance.x)
    below = toward(pose.heading + 90.0) * F64(corner.y - outline.balance.y)
    (pose.position + (across + below) * scale, F64(corner.radius) * scale)
  })
}

fn expect_a_fair_ride(piece: Piece, built: Line, start: Angle) {
  route = Route(piece, built, start)
  expect route.last().pose.heading.floor_mod(360.0)
    == F64(ride.arrival(piece, built.fences(), start))
  expect route.length().is_near(Route(piece, built, 0).length(), 0.001)
  blades = floor.blades(built)
  for number, point in route.waypoints {
    expect number == 0 or route.waypoints[number - 1].travel < point.travel
    for (center, radius) in circles(piece.shape, point.pose) {
      expect floor.rail <= center.y - radius and center.y + radius <= floor.height - floor.rail
      expect blades.all(blade => blade.distance_to(center) > radius - 0.01)
    }
  }

  for blade in blades {
    expect route.waypoints.any(point => {
      circles(piece.shape, point.pose)
        .any(((center, radius)) => blade.distance_to(center) < radius + 0.01)
    })
  }
}

test "a piece touches each blade, cuts through none, and arrives as the rules say" (
  kind: Kind,
  built: Line,
  start: Angle,
) {
  expect_a_fair_ride(Piece(kind.shape()), built, start)
}

test "the steepest and the shallowest lines fit on the belt" {
  piece = Piece(Kind.all[each(0..Kind.all.size)].shape())
  for same in [down(80), up(80), down(20), up(20)] {
    for start in 0..360 by 30 {
      expect_a_fair_ride(piece, Line { stations: [same; 5] }, start)
    }
  }
}

test "on an empty belt, a piece rides straight down the middle" {
  route = Route(Piece(Kind.fish.shape()), Line {}, 40)
  expect route.pose_at(503.0) == Pose { position: at(547.0, 224.0), heading: 40.0 }
  expect route.pose_at(-5.0).position.x == 44.0 and route.pose_at(5000.0).position.x == 1050.0
}

test "a homemade piece rides as fairly as the others" (own_mold: Mold, built: Line, start: Angle) {
  expect_a_fair_ride(Piece(own_mold.shape()), built, start)
}

test "a piece that rolls the long way around is shown doing so" {
  top_heavy = Mold { lengths: [30, 30, 30, 90, 60, 30, 30, 30], across: 0, down: -24 }
  route =
    Route(Piece(top_heavy.shape()), Line { stations: [down(45), none, none, none, none] }, 252)

  // It rolls through 184 degrees on the blade, and the curl turns it 45 more.
  expect route.last().pose.heading == 23.0
}
