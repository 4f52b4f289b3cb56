// A chocolate as it looks from above when it faces forward, with y pointing down.
import json { Json }
import ./angle { Angle }

pub type Coordinate = Int where -100 <= it <= 100
pub type Radius = Int where 0 <= it <= 100

pub data Point { x: Coordinate, y: Coordinate }

// Every corner is a circle. A small one makes a tip, and a large one makes a lobe.
pub data Corner { x: Coordinate, y: Coordinate, radius: Radius }

// The outline runs clockwise around the corners, straight from each circle to the next.
pub data Shape { corners: List<Corner>, balance: Point } where corners.size > 0
Shape is Json

// Reaches are whole millionths of a unit, so that comparing two is exact.
pub const precision = 1_000_000

type Component = Int where -precision <= it <= precision

const cosines: List<Component> = List.filled_by(360, degrees => rounded_cosine(degrees))

fn rounded_cosine(degrees: Int) -> Component {
  (F64(degrees).to_radians().cos() * F64(precision)).round().to_int_clamped(-precision, precision)
}

fn Corner.reach(self, from: Point, direction: Angle) -> Int {
  (cosine, sine) = (cosines[direction], cosines[angle.wrap(direction - 90)])
  (@x - from.x) * cosine + (@y - from.y) * sine + @radius * precision
}

// How far the balance point is from a fence that touches the piece in this direction.
pub fn Shape.reach(self, direction: Angle) -> Int {
  // One corner touches such a fence, and none pokes through it.
  claim any corner in @corners { corner.reach(@balance, direction) == result }
  claim every corner in @corners { corner.reach(@balance, direction) <= result }

  @corners.map(corner => corner.reach(@balance, direction)).max() else panic("a shape has corners")
}
