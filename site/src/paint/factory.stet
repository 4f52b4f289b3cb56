// The whole factory floor, at one moment.
import browser
import ../rules/angle { Angle }
import ../rules/line { Line }
import ../scene/route { Route }
import ../scene/run { Run }
import ./chocolate { Sprite }
import ./conveyor
import ./ink { Pen }
import ./packing

const ghost_spacing = 75.0
const fading_distance = 30.0

pub data Factory { sprite: Sprite, pocket: Angle, built: Line }

// Between batches, one trial piece rides over and over, so that each change can be seen at once.
pub fn Factory.paint_trial(self, pen: Pen, trial: Route, travel: F64, with_instructions: Bool) {
  @paint_ground(pen, travel)
  if with_instructions { conveyor.paint_instructions(pen) }
  @paint_trail(pen, trial)
  conveyor.paint_stations(pen, @built)
  pen.global_alpha = ((trial.length() - travel) / fading_distance).clamp(0.0, 1.0)
  @sprite.paint(pen, trial.pose_at(travel))
  pen.global_alpha = 1
  conveyor.paint_hopper(pen, @built)
}

pub fn Factory.paint_run(self, pen: Pen, moving: Run) {
  @paint_ground(pen, moving.travel)
  conveyor.paint_stations(pen, @built)
  for pose in moving.poses() { @sprite.paint(pen, pose) }
  conveyor.paint_hopper(pen, @built)
  if moving.batch.filled_the_box() { packing.paint_rosette(pen) }
}

fn Factory.paint_ground(self, pen: Pen, travel: F64) {
  conveyor.paint_belt(pen, travel)
  packing.paint_box(pen, @sprite, @pocket)
  packing.paint_bin(pen)
}

fn Factory.paint_trail(self, pen: Pen, trial: Route) {
  ink.dashes(pen, trial.positions(), "#4d8273", 1.5)
  var ghost = ghost_spacing
  while ghost < trial.length() - fading_distance {
    @sprite.paint_flat(pen, trial.pose_at(ghost), "rgb(30 70 58 / 0.17)")
    ghost += ghost_spacing
  }
}
