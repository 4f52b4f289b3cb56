// The rules count in whole degrees, so that two pieces either face the same way or don't.

// Degrees clockwise on the screen. As a direction, 0 is to the right and 90 is down.
pub type Angle = Int where 0 <= it < 360

pub const every_angle: List<Angle> = List.filled_by(360, degrees => wrap(degrees))

pub proof fn no_angle_is_missing() {
  claim every degrees in 0..360 { every_angle.has(degrees) }
}

pub fn wrap(degrees: Int) -> Angle {
  claim (degrees - result) % 360 == 0

  degrees.floor_mod(360)
}

// The same turn by the shorter way around, from -180 to 179.
pub fn signed(degrees: Int) -> Int {
  claim -180 <= result < 180 and (degrees - result) % 360 == 0

  wrap(degrees + 180) - 180
}

expect wrap(-1) == 359 and wrap(360) == 0
expect signed(359) == -1 and signed(179) == 179 and signed(180) == -180
