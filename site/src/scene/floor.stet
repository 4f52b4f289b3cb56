// Where things stand on the factory floor, in the picture's own units.
import ../rules/angle { Angle }
import ../rules/fence { Fence }
import ../rules/line { Line, Station }
import ../rules/shape { Shape }
import ./vector { Vector, at, dot, toward }

pub const width = 1280.0
pub const height = 448.0
pub const rail = 12.0
pub const hopper_x = 44.0
pub const belt_end = 1050.0

// Each station has a strip of the belt, with its pivot toward the far end.
pub const first_strip = 85.0
pub const strip_width = 190.0
const pivot_inset = 130.0

// A blade reaches far enough behind its pivot to catch any piece, even at the shallowest slant.
const tail_length = 126.0
pub const nose_length = 42.0
pub const curl_radius = 12.0

// No part of a piece is further than this from its balance point.
pub const piece_radius = 30.0

// A fence sends its pieces down a lane, give or take the reach of the side that each is on.
const lane_offset = 15.0
const lane_margin = 43.0

pub fn pivot_x(station: Int) -> F64 { first_strip + F64(station) * strip_width + pivot_inset }

// What a shape's units are multiplied by on the belt.
pub fn scale_of(outline: Shape) -> F64 {
  reaches = outline.corners.map(corner => {
    F64(corner.x - outline.balance.x).hypot(F64(corner.y - outline.balance.y)) + F64(corner.radius)
  })

  piece_radius / (reaches.max() else panic("a shape has corners"))
}

// The distance from the balance point to a fence that touches the piece in this direction.
pub fn gap(outline: Shape, direction: Angle) -> F64 {
  F64(outline.reach(direction)) / F64(shape.precision) * scale_of(outline)
}

// A fence in its place.
pub data Blade { fence: Fence, pivot: Vector }

pub fn Blade.along(self) -> Vector { toward(F64(@fence.degrees())) }

pub fn Blade.tail(self) -> Vector { @pivot - @along() * tail_length }

pub fn Blade.distance_to(self, point: Vector) -> F64 {
  nearest = dot(point - @pivot, @along()).clamp(-tail_length, nose_length)
  (point - @pivot - @along() * nearest).length()
}

// The direction from the fence to a piece, where `curled` goes from 0 on the blade to 1 at the tip.
pub fn Blade.outward(self, curled: F64 = 0.0) -> Vector {
  toward(F64(@fence.degrees()) * (1.0 - curled) + 90.0 * F64(@fence.steer.sign))
}

pub fn Blade.curl_center(self) -> Vector {
  @pivot + @along() * nose_length - @outward() * curl_radius
}

// How far a fence moves the lane down the screen.
fn drift(of: Fence) -> F64 {
  blade = Blade { fence: of, pivot: at(0.0, 0.0) }
  blade.curl_center().y + F64(of.steer.sign) * (curl_radius + lane_offset)
}

// Each pivot slides along its gantry to meet the lane. The hopper is in the middle of the belt,
// unless the fences would then steer pieces off the edge.
pub fn pivot(built: Line, station: Station) -> Vector {
  var offset = 0.0, highest = 0.0, lowest = 0.0
  for next in built.fences() {
    offset += drift(next)
    highest = min(highest, offset)
    lowest = max(lowest, offset)
  }

  edge = rail + lane_margin
  hopper_y = (height / 2.0).clamp(edge - highest, height - edge - lowest)
  at(pivot_x(station), hopper_y + built.fences_before(station).sum(drift))
}

pub fn hopper(built: Line) -> Vector { at(hopper_x, pivot(built, 0).y) }

pub fn blades(built: Line) -> List<Blade> {
  var placed = List<Blade>()
  for station, held in built.stations {
    if held is some(found) {
      placed.push(Blade { fence: found, pivot: pivot(built, station) })
    }
  }

  placed
}
