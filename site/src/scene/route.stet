// The path that a piece takes along the belt. The rules say which side it settles on, and this only
// fills in the motion between.
import ../rules/angle { Angle }
import ../rules/line { Line }
import ../rules/piece { Piece, Side }
import ../rules/ride
import ./floor { Blade, gap }
import ./vector { Vector, at, dot, ease, mix }

const steps_per_turn = 24

// Where a piece's balance point is, and how far the piece is turned.
pub data Pose { position: Vector, heading: F64 }

// Time is measured by how far the belt has traveled since the piece was dropped.
data Waypoint { travel: F64, pose: Pose }

pub type Route { waypoints: List<Waypoint> }

pub fn Route.new(piece: Piece, built: Line, start: Angle) -> Route {
  dropped = Pose { position: floor.hopper(built), heading: F64(start) }
  var route = Route { waypoints: [Waypoint { travel: 0.0, pose: dropped }] }
  var heading = start
  blades = floor.blades(built)
  for number, passage in ride.passages(piece, built.fences(), start) {
    route.pass(blades[number], piece, heading, passage.side)
    heading = passage.heading
  }

  route.carry_to(floor.belt_end)
  route
}

fn Route.last(self) -> Waypoint { @waypoints[@waypoints.size - 1] }

pub fn Route.length(self) -> F64 { @last().travel }

pub fn Route.positions(self) -> List<Vector> { @waypoints.map(point => point.pose.position) }

pub fn Route.pose_at(self, travel: F64) -> Pose {
  next = @waypoints.partition_point(point => point.travel <= travel)
  if next == 0 { return @waypoints[0].pose }
  to = @waypoints.get(next) else return @last().pose
  from = @waypoints[next - 1]
  from.pose.moved_toward(to.pose, (travel - from.travel) / (to.travel - from.travel))
}

pub fn Pose.moved_toward(self, other: Pose, share: F64) -> Pose {
  position = @position + (other.position - @position) * share
  Pose { position, heading: mix(@heading, other.heading, share) }
}

fn Route.add(edit self, travel: F64, position: Vector, heading: F64) {
  @waypoints.push(Waypoint { travel, pose: Pose { position, heading } })
}

fn Route.carry_to(edit self, x: F64) {
  Waypoint { travel, pose } = @last()
  @add(travel + x - pose.position.x, at(x, pose.position.y), pose.heading)
}

fn Route.pass(edit self, blade: Blade, piece: Piece, heading: Angle, side: Side) {
  facing = blade.fence.facing(heading)
  from = @last().pose.position
  clearance = dot(from - blade.pivot, blade.outward()) - gap(piece.shape, facing)
  @carry_to(from.x - clearance / blade.outward().x)

  // A steep fence holds pieces back more than a shallow one, but it holds every piece back by the
  // same amount. So they keep their order and their spacing.
  delay = F64(blade.fence.slant)
  time = blade.curl_center().x - @last().pose.position.x + delay
  @slide(blade, piece, facing, side, time - delay / 2.0)
  @round_curl(blade, gap(piece.shape, side), delay / 2.0)
}

// Slides to the blade's nose, while rolling from `facing` onto `side`.
fn Route.slide(edit self, blade: Blade, piece: Piece, facing: Angle, side: Side, time: F64) {
  Waypoint { travel, pose } = @last()
  touched = dot(pose.position - blade.pivot, blade.along())
  way = piece.tipping(facing)
  roll = F64(way * angle.wrap(way * (side - facing)))
  for step in 1..=steps_per_turn {
    share = F64(step) / F64(steps_per_turn)
    rolled = (roll * ease(share / 0.85)).round().to_int_clamped(-360, 360)
    foot = blade.pivot + blade.along() * mix(touched, floor.nose_length, share)
    position = foot + blade.outward() * gap(piece.shape, angle.wrap(facing + rolled))
    @add(travel + time * share, position, pose.heading - F64(rolled))
  }
}

fn Route.round_curl(edit self, blade: Blade, distance: F64, time: F64) {
  Waypoint { travel, pose } = @last()
  for step in 1..=steps_per_turn {
    curled = F64(step) / F64(steps_per_turn)
    position = blade.curl_center() + blade.outward(curled: curled) * (floor.curl_radius + distance)
    @add(travel + time * curled, position, pose.heading - F64(blade.fence.degrees()) * curled)
  }
}
