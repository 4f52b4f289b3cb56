// What a pointer on the floor is touching, and how it sets a fence.
import ../rules/fence { Fence }
import ../rules/line { Line, Station, station_count }
import ./floor { Blade }
import ./vector { Vector, dot, toward }

const grabbing_range = 36.0

// Closer to the pivot than this, the slightest move would spin the blade.
const dead_zone = 20.0

// The station whose blade, or whose empty pivot, is nearest to the point, if any is in range.
pub fn station_near(built: Line, point: Vector) -> Station? {
  var nearest: Station? = none
  var range = grabbing_range
  for station in 0..station_count {
    pivot = floor.pivot(built, station)
    distance = match built.stations[station] {
      some(placed) => Blade { fence: placed, pivot }.distance_to(point)
      none => (point - pivot).length()
    }

    if distance < range { (nearest, range) = (station, distance) }
  }

  nearest
}

// The setting whose blade lines up best with the point, from either end.
pub fn fence_through(pivot: Vector, point: Vector) -> Fence? {
  arm = point - pivot
  if arm.length() < dead_zone { return none }
  fence.settings.max_by(setting => dot(arm, toward(F64(setting.degrees()))).abs())
}
