// The player's own chocolate, with a numbered handle on each corner.
import ../rules/mold { Mold }
import ../scene/floor
import ../scene/handles
import ../scene/route { Pose }
import ../scene/vector { Vector, toward }
import ./chocolate { Sprite }
import ./ink { Pen }

pub const size = 330.0
const center = Vector { x: size / 2.0, y: size / 2.0 }
const magnification = 1.5

pub fn to_shape_units(point: Vector) -> Vector { (point - center) / magnification }

fn from_shape_units(point: Vector) -> Vector { center + point * magnification }

pub fn paint(pen: Pen, shown: Mold) {
  ink.disc(pen, center, size / 2.0, ink.cream)
  for spoke in 0..mold.spoke_count {
    tip = from_shape_units(toward(mold.direction(spoke)) * F64(mold.longest))
    ink.dashes(pen, [center, tip], "#a8763a", 1.5)
  }

  outline = shown.shape()
  pose = Pose { position: from_shape_units(handles.position(shown, :balance)), heading: 0.0 }
  Sprite(:homemade, outline).paint(pen, pose, zoom: magnification / floor.scale_of(outline))
  for spoke in 0..mold.spoke_count {
    handle = from_shape_units(handles.position(shown, :corner(spoke)))
    ink.disc(pen, handle, 10.0, ink.cream)
    ink.label(pen, "{spoke + 1}", handle, ink.panel, size: 12)
  }
}
