import ./piece { Piece }
import ./ride
import ./solver

test "every pocket faces forward" {
  expect ride.pocket(Piece(Kind.all[each(0..Kind.all.size)].shape())) == 0
}

// These numbers come from a separate search, which tried every line of up to five fences.
test "each chocolate can be packed, and the factory's get harder" {
  expect Kind.all.map(kind => solver.par(Piece(kind.shape())) else 0) == [1, 2, 3, 3, 4, 4, 4, 5, 4]
}

// A model that shares nothing with the rules. The fence pushes on whichever corner touches it, and
// the torque about the balance point turns the piece a little at a time.
fn settle_by_torque(outline: Shape, facing: F64) -> F64 {
  var degrees = facing
  for _ in 0..1000 {
    (cosine, sine) = (degrees.to_radians().cos(), degrees.to_radians().sin())
    touching = outline.corners.max_by(it => F64(it.x) * cosine + F64(it.y) * sine + F64(it.radius))
      else panic("a shape has corners")
    (arm_x, arm_y) = (F64(touching.x - outline.balance.x), F64(touching.y - outline.balance.y))
    degrees += if arm_x * sine > arm_y * cosine { 0.25 } else { -0.25 }
  }

  degrees
}

test "a homemade piece stays on each of its sides under the fence's torque" (own_mold: Mold) {
  piece = Piece(own_mold.shape())
  for side in piece.sides() {
    expect (settle_by_torque(piece.shape, F64(side)) - F64(side)).abs() <= 1.0
  }
}

fn is_within_a_degree(a: F64, b: F64) -> Bool { (a - b + 1.0).floor_mod(360.0) <= 2.0 }

test "each chocolate settles where the fence's torque would turn it" {
  set_time_limit(120s)
  piece = Piece(Kind.all[each(0..Kind.all.size)].shape())
  for facing in 0..360 {
    side = F64(piece.settle(facing))

    // A whole degree stands for all that round to it, and a corner's tipping point may be among
    // them.
    expect [-0.5, 0.5].any(
      off => is_within_a_degree(settle_by_torque(piece.shape, F64(facing) + off), side)
    )
  }
}
