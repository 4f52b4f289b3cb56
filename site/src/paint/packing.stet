// The box and the bin at the end of the belt.
import ../rules/angle { Angle }
import ../rules/batch { dozen }
import ../scene/route { Pose }
import ../scene/run
import ../scene/vector { at, toward }
import ./chocolate { Sprite }
import ./ink { Pen }

pub fn paint_box(pen: Pen, sprite: Sprite, pocket: Angle) {
  ink.slab(pen, at(1064.0, 12.0), at(204.0, 265.0), "#9c2748", rounding: 12.0)
  ink.slab(pen, at(1071.0, 19.0), at(190.0, 251.0), "#e6c27a", rounding: 7.0)
  for place in 0..dozen {
    pose = Pose { position: run.pocket_position(place), heading: F64(pocket) }
    sprite.paint_flat(pen, Pose { ..pose, position: pose.position + at(1.0, 1.5) }, "#fbe9bb")
    sprite.paint_flat(pen, pose, "#c49a4e")
  }
}

pub fn paint_bin(pen: Pen) {
  ink.slab(pen, at(1064.0, 290.0), at(204.0, 148.0), "#4f4541", rounding: 12.0)
  ink.slab(pen, at(1071.0, 318.0), at(190.0, 113.0), "#8d837d", rounding: 7.0)
  ink.label(pen, "Rejects", at(1166.0, 305.0), ink.cream)
}

// A rosette on the corner of a full box.
pub fn paint_rosette(pen: Pen) {
  center = at(1257.0, 23.0)
  for degrees in 0..360 by 36 {
    ink.disc(pen, center + toward(F64(degrees)) * 14.0, 6.0, ink.raspberry)
  }

  ink.disc(pen, center, 13.0, ink.cream)
  ink.stroke(
    pen,
    [center + at(-6.0, 0.0), center + at(-2.0, 5.0), center + at(6.0, -5.0)],
    "#9c2748",
    3.0,
  )
}
