// Shapes and fences that are simple enough to work out by hand.
import ./fence { Fence, Slant }
import ./piece { Piece }
import ./shape { Coordinate, Corner, Point, Shape }

// A bar 160 wide and 80 high. From its middle, the corners are 26.6 degrees off the long axis.
pub fn bar(balance_x: Coordinate = 0) -> Piece {
  corners: List<Corner> = [sharp(-80, -40), sharp(80, -40), sharp(80, 40), sharp(-80, 40)]
  Piece(Shape { corners, balance: Point { x: balance_x, y: 0 } })
}

pub fn sharp(x: Coordinate, y: Coordinate) -> Corner { Corner { x, y, radius: 0 } }

pub fn down(slant: Slant) -> Fence { Fence { steer: :down, slant } }

pub fn up(slant: Slant) -> Fence { Fence { steer: :up, slant } }
