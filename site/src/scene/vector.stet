// A position or a step in a picture, with y pointing down.
pub data Vector { x: F64, y: F64 }
pub Vector is vector

pub fn at(x: F64, y: F64) -> Vector { Vector { x, y } }

// A step of length 1, this many degrees clockwise from the right.
pub fn toward(degrees: F64) -> Vector { at(degrees.to_radians().cos(), degrees.to_radians().sin()) }

pub fn Vector.length(self) -> F64 { @x.hypot(@y) }

pub fn Vector.degrees(self) -> F64 { @y.atan2(@x).to_degrees() }

pub fn dot(a: Vector, b: Vector) -> F64 { a.x * b.x + a.y * b.y }

pub fn mix(from: F64, to: F64, share: F64) -> F64 { from + (to - from) * share }

// Goes from 0 to 1 as `share` does, but starts and stops gently.
pub fn ease(share: F64) -> F64 {
  t = share.clamp(0.0, 1.0)
  t * t * (3.0 - 2.0 * t)
}
