import ./piece { Piece }
import ./ride
import ./samples { random_mold }
import ./solver

test "every pocket faces forward" {
  expect ride.pocket(Piece(Kind.all[each(0..Kind.all.size)].shape())) == 0
}

// These numbers come from a separate search, which tried every line of up to five fences.
test "each chocolate can be packed, and the factory's get harder" {
  expect Kind.all.map(kind => solver.par(Piece(kind.shape())) else 0) == [1, 2, 3, 3, 4, 4, 4, 5, 4]
}

// A model that shares nothing with the rules. The fence pushes on whichever corner touches it, and
// the torque about the balance point turns the piece a little at a time, until it starts to rock.
fn settle_by_torque(outline: Shape, facing: F64) -> F64 {
  var degrees = facing, last_turn = 0.0
  for _ in 0..1440 {
    (cosine, sine) = (degrees.to_radians().cos(), degrees.to_radians().sin())
    touching = outline.corners.max_by(it => F64(it.x) * cosine + F64(it.y) * sine + F64(it.radius))
      else panic("a shape has corners")
    (arm_x, arm_y) = (F64(touching.x - outline.balance.x), F64(touching.y - outline.balance.y))
    turn = if arm_x * sine > arm_y * cosine { 0.25 } else { -0.25 }
    if turn == -last_turn { return degrees + turn / 2.0 }
    degrees += turn
    last_turn = turn
  }

  panic("a piece stops within one full turn")
}

test "a homemade piece stays on each of its sides under the fence's torque" (own_mold: Mold) {
  piece = Piece(own_mold.shape())
  for side in piece.sides() {
    expect (settle_by_torque(piece.shape, F64(side)) - F64(side)).abs() <= 1.0
  }
}

fn is_within_a_degree(a: F64, b: F64) -> Bool { (a - b + 1.0).floor_mod(360.0) <= 2.0 }

test "each chocolate settles where the fence's torque would turn it" {
  set_time_limit(120s)
  piece = Piece(Kind.all[each(0..Kind.all.size)].shape())
  for facing in 0..360 {
    side = F64(piece.settle(facing))

    // A whole degree stands for all that round to it, and a corner's tipping point may be among
    // them.
    expect [-0.5, 0.5].any(
      off => is_within_a_degree(settle_by_torque(piece.shape, F64(facing) + off), side)
    )
  }
}

// The rules see a side only if the piece drops between two whole degrees on the way to it. The last
// of those can be a degree short of the side, and has to be half a degree past the corner's tipping
// point. The eighth is half of the model's own step.
const slightest_hold = 1.0 + 0.5 + 0.125

// The piece may roll past a side that holds it more slightly than that, and past no other.
fn settle_on_a_side(piece: Piece, facing: F64) -> F64 {
  stop = settle_by_torque(piece.shape, facing)
  if piece.sides().any(side => is_within_a_degree(F64(side), stop)) { return stop }
  tipped = [stop - slightest_hold, stop + slightest_hold].first_where(
    nudged => not is_within_a_degree(settle_by_torque(piece.shape, nudged), stop)
  )
  settle_on_a_side(piece, tipped else panic("the rules have missed a firm side"))
}

fn expect_to_roll_with_the_torque(own_mold: Mold) {
  piece = Piece(own_mold.shape())
  for facing in 0..360 {
    side = F64(piece.settle(facing))
    expect [-0.5, 0.5].any(
      off => is_within_a_degree(settle_on_a_side(piece, F64(facing) + off), side)
    )
  }
}

test "a homemade piece rolls to the side that the torque turns it to" (own_mold: Mold, seed: u32) {
  set_time_limit(120s)
  expect_to_roll_with_the_torque(own_mold)
  expect_to_roll_with_the_torque(random_mold(seed))
}

test "so does one whose balance point is at the very center of a corner" {
  expect_to_roll_with_the_torque(Mold {
    lengths: [30; 8],
    across: each(-21, 21),
    down: each(-21, 21),
  })
}

test "a piece rolls past a side that would only just hold it" {
  piece = Piece(Mold { lengths: [82, 79, 66, 90, 89, 40, 35, 32], across: -22, down: -1 }.shape())

  // The side from 66, 0 to 64, 64 faces 1.8 degrees, and the first of those corners is at 0.7.
  expect is_within_a_degree(settle_by_torque(piece.shape, 30.0), 1.8)
  expect piece.settle(30) == 350 and is_within_a_degree(settle_on_a_side(piece, 30.0), 350.0)
}
