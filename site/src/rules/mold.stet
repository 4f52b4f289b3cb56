// The player's own chocolate: eight corners on spokes, and a balance point.
import json { Json }
import ./shape { Corner, Point, Shape }

pub const spoke_count = 8
pub const shortest = 30
pub const longest = 90

// This keeps the balance point inside the piece, even if every spoke is at its shortest.
pub const furthest_shift = 24
const corner_radius = 10

pub type Spoke = Int where 0 <= it < spoke_count
pub type Length = Int where shortest <= it <= longest
pub type Shift = Int where -furthest_shift <= it <= furthest_shift

pub data Mold {
  lengths: [Length; spoke_count] = [60, 34, 50, 88, 44, 88, 50, 34],
  across: Shift = 8,
  down: Shift = 8,
}

Mold is Json

// The spokes go clockwise from the top.
pub fn direction(spoke: Int) -> F64 { F64(spoke * 360 / spoke_count - 90) }

pub fn Mold.shape(self) -> Shape {
  corners = List.filled_by(spoke_count, spoke => {
    (radians, length) = (direction(spoke).to_radians(), F64(@lengths[spoke]))
    x = (radians.cos() * length).round().to_int_clamped(-longest, longest)
    y = (radians.sin() * length).round().to_int_clamped(-longest, longest)
    Corner { x, y, radius: corner_radius }
  })

  Shape { corners, balance: Point { x: @across, y: @down } }
}
