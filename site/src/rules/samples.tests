// Shapes and fences that the tests share.
import random
import ./fence { Fence, Slant }
import ./mold { Mold, furthest_shift, longest, shortest }
import ./piece { Piece }
import ./shape { Coordinate, Corner, Point, Shape }

// A bar 160 wide and 80 high. From its middle, the corners are 26.6 degrees off the long axis.
pub fn bar(balance_x: Coordinate = 0) -> Piece {
  corners: List<Corner> = [sharp(-80, -40), sharp(80, -40), sharp(80, 40), sharp(-80, 40)]
  Piece(Shape { corners, balance: Point { x: balance_x, y: 0 } })
}

pub fn sharp(x: Coordinate, y: Coordinate) -> Corner { Corner { x, y, radius: 0 } }

pub fn down(slant: Slant) -> Fence { Fence { steer: :down, slant } }

pub fn up(slant: Slant) -> Fence { Fence { steer: :up, slant } }

// A generated Mold leans toward the ends of its sliders. These are spread evenly along them.
pub fn random_mold(seed: u32) -> Mold {
  var rng = random.new(seed), made = Mold {}
  for edit length in made.lengths { length = shortest + rng.below(longest - shortest + 1) }
  made.across = rng.below(2 * furthest_shift + 1) - furthest_shift
  made.down = rng.below(2 * furthest_shift + 1) - furthest_shift
  made
}

// It has six sides and no par, and sides A and B face almost the same way.
pub const crowded_mold = Mold { lengths: [68, 60, 33, 36, 33, 90, 44, 61], across: -16, down: -12 }
