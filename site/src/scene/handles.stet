// The handles by which a mold is reshaped. Positions are in the shape's units.
import ../rules/mold { Mold, Spoke, furthest_shift }
import ./vector { Vector, at, dot, toward }

const grabbing_range = 20.0

pub type Handle = corner(Spoke) | balance

pub fn position(of: Mold, handle: Handle) -> Vector {
  match handle {
    :corner(spoke) => toward(mold.direction(spoke)) * F64(of.lengths[spoke])
    :balance => at(F64(of.across), F64(of.down))
  }
}

pub fn near(of: Mold, point: Vector) -> Handle? {
  all = List.filled_by(mold.spoke_count, spoke => Handle.corner(spoke)) + [Handle.balance]
  nearest = try all.min_by(handle => (position(of, handle) - point).length())
  if (position(of, nearest) - point).length() < grabbing_range { nearest } else { none }
}

// The mold with one handle moved as near to the point as it can go.
pub fn pulled(take changed: Mold, handle: Handle, point: Vector) -> Mold {
  match handle {
    :corner(spoke) => {
      length = dot(point, toward(mold.direction(spoke))).round()
      changed.lengths[spoke] = length.to_int_clamped(mold.shortest, mold.longest)
    }
    :balance => {
      changed.across = point.x.round().to_int_clamped(-furthest_shift, furthest_shift)
      changed.down = point.y.round().to_int_clamped(-furthest_shift, furthest_shift)
    }
  }

  changed
}
